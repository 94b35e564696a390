// The battery's negative lead, which is the wiring between the negative and the ground points.
import graph
import ./statements { Mistake }
import ./wiring { Link, LinkId, NodeId, Wiring, chassis }

pub data Lead {
  // The wires on any way from the negative to the first ground point that it meets, and the links
  // from those points to the chassis. These can't be faulted.
  links: Set<LinkId> = Set(),

  // The nodes that all of those ways pass through, such as a clamp on the battery. Current that
  // went on from one to a ground point would have to come back to it.
  bottlenecks: Set<NodeId> = Set(),

  // The wires to a ground point from the negative, or from a splice or a terminal that's a
  // bottleneck. These are on no path, and their ground points are named beside the battery.
  straps: Set<LinkId> = Set(),
}

// The vehicle's wires as a graph, whose vertex for each node is in `places`. All the ground points
// are one vertex, `body`, so a way to that can't go on past any of them. `outside` is a spare
// vertex, which leads to the negative and to the body.
type Harness { wires: graph.Graph, places: List<Size>, body: Size, outside: Size }

pub fn Lead.new(car: Wiring) -> Lead {
  harness = Harness(car)
  clamps = harness.clamps() else {
    refuse_part_in_lead(car, harness)
    return Lead {}
  }

  wires = harness.wires_to_body(car)
  points = Set.of(wires.filter_map(wire => ground_end(car, car.links[wire])))
  var bottlenecks = copy clamps
  if points.size == 1 { bottlenecks.add_all(points) }

  straps = wires.filter(wire => {
    point = ground_end(car, car.links[wire]) else return false
    start = car.links[wire].other_end(point)
    start == chassis or clamps.has(start)
  })

  Lead {
    links: Set.of(wires + car.links_where(link => link.role is :ground and points.has(link.a))),
    bottlenecks,
    straps: Set.of(straps),
  }
}

// The ground points that are strapped to the battery, in the order of their straps.
pub fn Lead.strapped_points(self, car: Wiring) -> Set<NodeId> {
  Set.of(@straps.filter_map(strap => ground_end(car, car.links[strap])))
}

fn ground_end(car: Wiring, wire: Link) -> NodeId? {
  [wire.a, wire.b].first_where(node => car.is_ground_point(node))
}

fn Harness.new(car: Wiring) -> Harness {
  body = car.nodes.size
  outside = body + 1
  places: List<Size> =
    List.filled_by(body, node => if car.is_ground_point(node) { body } else { Size(node) })
  var edges: List<(Int, Int)> = [(outside, chassis), (outside, body)]
  for link in car.links {
    (a, b) = (places[link.a], places[link.b])
    if link.role is :wire(_) { edges.extend([(a, b), (b, a)]) }
  }

  wires = graph.Graph.from_edges(outside + 1, edges)
    else panic("the wiring list has over a billion parts")
  Harness { wires, places, body, outside }
}

// The splices and terminals on every way from the negative to the body, or none if there's no way.
fn Harness.clamps(self) -> Set<NodeId>? {
  dominators = @wires.dominators(chassis)
  var found = Set<NodeId>(), at = try dominators.immediate_dominator(@body)
  while dominators.immediate_dominator(at) is some(nearer) {
    found.add(at)
    at = nearer
  }

  found
}

// The wires on any way from the negative to the body. A vertex is on such a way unless another one
// cuts it off from both (Menger's theorem), and a wire is on one if both of its ends are.
fn Harness.wires_to_body(self, car: Wiring) -> List<LinkId> {
  dominators = @wires.dominators(@outside)
  car.links_where(link => {
    (a, b) = (@places[link.a], @places[link.b])
    link.role is :wire(_)
      and a != b
      and [a, b].all(end => dominators.immediate_dominator(end) == @outside)
  })
}

// This is for a negative that no wires join to the body. Every ground point is taken to be joined
// straight to it, so a part that's really between the two would be left off each sheet.
fn refuse_part_in_lead(car: Wiring, harness: Harness) {
  if not car.parts.any(part => part.kind == :ground) { return }

  // allow(slow-guard): it checks just the one start, once for each list.
  wired = harness.wires.reachable([chassis]).filter(node => node != chassis)
  parts = wired.map(node => car.part_at(node))

  // A load may only be returning its own current there, so a switch or a fuse is named before it.
  culprit = parts.min_by(part => (part.kind == :splice, part.kind == :load)) else return
  fail Mistake {
    line: none,
    message: "the battery's negative is wired to {culprit.title()}, and not to a ground point: parts in that lead aren't drawn, so wire {car.node_name(chassis)} to a ground point",
  }
}
