// Finds the equipment off the sheet that shares a fuse or a ground point with it.
import ./circuit { Circuit }
import ./paths { Path, carries_current }
import ./tracer { Demand, Tracer }
import ./wiring { LinkId, Wiring }

// `point` is the fuse or the ground link, and `path` is the evidence: its load is the equipment.
// That `has_other_way` if it also has a working path without the point.
pub data Share { point: LinkId, path: Path, has_other_way: Bool }

spec fn is_true_share(car: Wiring, share: Share) -> Bool {
  point = car.links.get(share.point) else return false
  carries_current(car, share.path) and match point.role {
    :fuse(_) => share.path.supply.links.has(share.point)
    :ground => share.path.ground.links.has(share.point)
    else => false
  }
}

pub fn shares(car: Wiring, tracer: Tracer, circuit: Circuit) -> List<Share> {
  claim every share in result { is_true_share(car, share) }

  drawn = Set.of(circuit.paths.flat_map(path => path.links()))
  points = drawn.keys().filter(link => car.links[link].role is :fuse(_) | :ground)
  var found = List<Share>()
  for other in car.equipment() {
    if drawn.has(other) { continue }

    region = tracer.region(car, other)
    for point in points {
      demand: Demand = match car.links[point].role {
        :fuse(_) => :fed_through(point)
        :ground => :grounded_through(point)
        else => panic("a point is a fuse or a ground")
      }

      path = region.find(car, demand) else continue
      has_other_way = region.find(car, :avoiding(point)) is not none
      found.push(Share { point, path, has_other_way })
    }
  }

  found
}
