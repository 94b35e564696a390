// What works and what a meter reads at one moment, when no contact is moving.
//
// A point is all the nodes that wires, fuses and closed contacts join. A path that bypasses nothing
// is then just one that runs through loads and coils, and meets no point twice.
import graph
import ./paths { conducts }
import ./wiring { Link, LinkId, NodeId, Wiring, chassis, positive }

pub type State = on | weak | off

pub table Reading | text: Str {
  live            | "B+"
  grounded        | "0V"
  between         | "between"
  floating        | "floating"
}

// `points` has, for each node, the one that stands for its point.
pub type Currents { pub readonly points: List<NodeId>, through_series: Gates }

// For each point that some loads join to the battery, its gate. That's the point nearest to the
// battery that all its routes to either terminal pass through, which may be the point itself.
type Gates { by_point: Map<NodeId, Size> }

// `series` has the series loads that are sound.
pub fn Currents.new(car: Wiring, take points: List<NodeId>, series: [LinkId]) -> Currents {
  require points[positive] != points[chassis]
  claim result.points == points

  Currents { through_series: Gates(car, points, series), points }
}

fn Gates.new(car: Wiring, points: [NodeId], loads: [LinkId]) -> Gates {
  // The points are numbered as they're met, so that the time doesn't grow with the vehicle. They
  // start from 1, and 0 is the inside of the battery.
  var numbers = Map.of_pairs([(points[positive], 1), (points[chassis], 2)])
  var edges: List<(Int, Int)> = [(0, 1), (0, 2)]
  for load in loads {
    a = numbers.get_or_insert(points[car.links[load].a], numbers.size + 1)
    b = numbers.get_or_insert(points[car.links[load].b], numbers.size + 1)
    edges.extend([(a, b), (b, a)])
  }

  whole = graph.Graph.from_edges(numbers.size + 1, edges)
    else panic("the wiring list has over a billion parts")
  tree = whole.dominators(0).tree
  var by_point = Map<NodeId, Size>()
  for parent in tree.reachable([0]) {
    for child in tree.successors(parent) {
      gate: Size = if parent == 0 { child } else { by_point[numbers.key_at(parent - 1)] }
      by_point[numbers.key_at(child - 1)] = gate
    }
  }

  Gates { by_point }
}

// Whether those loads lead from one end of the link to the positive and from the other to the
// chassis, with no point in common. They do unless one point cuts off both ends (Menger's theorem).
fn Gates.carries(self, points: [NodeId], link: Link) -> Bool {
  @by_point.get(points[link.a]) is some(a) and @by_point.get(points[link.b]) is some(b) and a != b
}

// Whether this load or coil, which is sound, has a path on which all others are series loads.
pub fn Currents.works(self, link: Link) -> Bool { @through_series.carries(@points, link) }

// The state of each of the loads and coils that are `sound`.
pub fn Currents.states(self, car: Wiring, sound: [LinkId]) -> Map<LinkId, State> {
  // A series load is also on if it's on the path of something that works.
  in_use = sound.filter(id => conducts(car.links[id]) or @works(car.links[id]))
  (through_in_use, through_any) = (Gates(car, @points, in_use), Gates(car, @points, sound))
  Map.of(sound, id => {
    link = car.links[id]
    is_on = if conducts(link) { through_in_use.carries(@points, link) } else { @works(link) }
    state: State = if is_on {
      :on
    } else if through_any.carries(@points, link) {
      :weak
    } else {
      :off
    }

    (id, state)
  })
}

// The reading at each node, where these loads and coils are `sound`.
pub fn Currents.readings(self, car: Wiring, sound: [LinkId]) -> List<Reading> {
  (top, bottom) = (@points[positive], @points[chassis])
  var neighbours = Map<NodeId, List<NodeId>>()
  for id in sound {
    (a, b) = (@points[car.links[id].a], @points[car.links[id].b])
    neighbours.get_or_insert(a, []).push(b)
    neighbours.get_or_insert(b, []).push(a)
  }

  fed = reached(neighbours, top, bottom)
  drained = reached(neighbours, bottom, top)
  @points.map(point => reading(fed.has(point), drained.has(point)))
}

// The points that `from` leads to, without entering `stop`.
fn reached(neighbours: Map<NodeId, List<NodeId>>, from: NodeId, stop: NodeId) -> Set<NodeId> {
  graph.reachable([from], point => (neighbours.get(point) else []).filter(next => next != stop))
}

table reading(reaches_positive: Bool, reaches_chassis: Bool) -> Reading {
  true  | false => :live
  false | true  => :grounded
  true  | true  => :between
  false | false => :floating
}
