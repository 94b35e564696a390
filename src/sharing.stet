// Finds the equipment off the sheet that shares a fuse or a ground point with it.
import ./circuit { Circuit }
import ./needs { can_work }
import ./paths { Path, all_links, is_on_a_path }
import ./search { Demand }
import ./tracer { Tracer }
import ./wiring { LinkId, Wiring }

// `point` is the fuse or the ground link, and `path` is the evidence: its load is the equipment.
// `other_way` is a working path of the same equipment without the point, if there is one.
pub data Share { point: LinkId, path: Path, other_way: Path? }

pub spec fn is_true_share(car: Wiring, share: Share) -> Bool {
  point = car.links.get(share.point) else return false
  is_through_point = match point.role {
    :fuse(_) => share.path.supply.links.has(share.point)
    :ground => share.path.ground.links.has(share.point)
    else => false
  }

  is_through_point and can_work(car, share.path) and has_true_other_way(car, share)
}

spec fn has_true_other_way(car: Wiring, share: Share) -> Bool {
  other = share.other_way else return true
  can_work(car, other) and other.load == share.path.load and not all_links(other).has(share.point)
}

pub fn shares(car: Wiring, tracer: Tracer, circuit: Circuit) -> List<Share> {
  claim every share in result { is_true_share(car, share) }

  // The point is on the sheet, and the equipment isn't.
  claim every share in result {
    is_on_a_path(circuit.paths, share.point) and not is_on_a_path(circuit.paths, share.path.load)
  }

  drawn = links_in(circuit.paths)
  points = drawn.keys().filter(link => car.links[link].role is :fuse(_) | :ground)
  var found = List<Share>()
  for other in car.equipment() {
    if drawn.has(other) { continue }

    region = tracer.region(car, other)
    for point in points {
      demand: Demand = match car.links[point].role {
        :fuse(_) => :fed_through(point)
        :ground => :grounded_through(point)
        else => panic("a point is a fuse or a ground")
      }

      path = region.find(car, demand) else continue
      found.push(Share { point, path, other_way: region.find(car, :avoiding(point)) })
    }
  }

  found
}

fn links_in(paths: [Path]) -> Set<LinkId> {
  claim every link: LinkId { result.has(link) == is_on_a_path(paths, link) }

  var links = Set<LinkId>()
  for path in paths { links.extend(path.links()) }

  links
}
