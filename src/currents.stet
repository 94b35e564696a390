// What works and what a meter reads at one moment, when no contact is moving.
//
// A point is all the nodes that wires, fuses and closed contacts join. A path that bypasses nothing
// is then just one that runs through loads and coils, and meets no point twice. `links` is a
// vehicle's links, as they're listed or from net to net, and a node is whatever they end at.
import graph
import ./paths { conducts }
import ./wiring { Link, LinkId, NodeId, chassis, positive }

pub type State = on | weak | off

pub table Reading | text: Str {
  live            | "B+"
  grounded        | "0V"
  between         | "between"
  floating        | "floating"
}

// `points` has, for each node, the one that stands for its point.
pub type Currents { pub readonly points: List<NodeId>, through_series: Gates }

// For each point that some loads join to the battery, its gate. That's the point nearest to the
// battery that all its routes to either terminal pass through, which may be the point itself.
//
// Only the points at the ends of those loads are numbered, from 1. The rest have 0, as does the
// inside of the battery, and a gate of 0 means that there's no route.
type Gates { numbers: List<Size>, by_number: List<Size> }

// `series` has the series loads that are sound.
pub fn Currents.new(links: [Link], take points: List<NodeId>, series: [LinkId]) -> Currents {
  require points[positive] != points[chassis]
  claim result.points == points

  Currents { through_series: Gates(links, points, series), points }
}

fn Gates.new(links: [Link], points: [NodeId], loads: [LinkId]) -> Gates {
  var numbers = List.filled(points.size, Size(0)), count: Size = 3
  numbers[points[positive]] = 1
  numbers[points[chassis]] = 2
  var edges: List<(Int, Int)> = [(0, 1), (0, 2)]
  for load in loads {
    (a, b) = (points[links[load].a], points[links[load].b])
    for end in [a, b] {
      if numbers[end] == 0 {
        numbers[end] = count
        count += 1
      }
    }

    edges.extend([(numbers[a], numbers[b]), (numbers[b], numbers[a])])
  }

  whole =
    graph.Graph.from_edges(count, edges) else panic("the wiring list has over a billion parts")
  tree = whole.dominators(0).tree
  var by_number = List.filled(count, Size(0))
  for parent in tree.reachable([0]) {
    for child in tree.successors(parent) {
      by_number[child] = if parent == 0 { Size(child) } else { by_number[parent] }
    }
  }

  Gates { numbers, by_number }
}

// Whether those loads lead from one of these points to the positive and from the other to the
// chassis, with no point in common. They do unless one point cuts off both (Menger's theorem).
fn Gates.carries(self, a: NodeId, b: NodeId) -> Bool {
  (first, second) = (@by_number[@numbers[a]], @by_number[@numbers[b]])
  first != 0 and second != 0 and first != second
}

// Whether a sound load or coil between these nodes has a path on which all others are series loads.
pub fn Currents.works(self, a: NodeId, b: NodeId) -> Bool {
  @through_series.carries(@points[a], @points[b])
}

// The state of each of the loads and coils that are `sound`.
pub fn Currents.states(self, links: [Link], sound: [LinkId]) -> Map<LinkId, State> {
  // A series load is also on if it's on the path of something that works.
  in_use = sound.filter(id => conducts(links[id]) or @works(links[id].a, links[id].b))
  (through_in_use, through_any) = (Gates(links, @points, in_use), Gates(links, @points, sound))
  Map.of(sound, id => {
    link = links[id]
    (a, b) = (@points[link.a], @points[link.b])
    is_on = if conducts(link) { through_in_use.carries(a, b) } else { @works(link.a, link.b) }
    state: State = if is_on { :on } else if through_any.carries(a, b) { :weak } else { :off }

    (id, state)
  })
}

// The reading at each node, where these loads and coils are `sound`.
pub fn Currents.readings(self, links: [Link], sound: [LinkId]) -> List<Reading> {
  (top, bottom) = (@points[positive], @points[chassis])
  var neighbours = Map<NodeId, List<NodeId>>()
  for id in sound {
    (a, b) = (@points[links[id].a], @points[links[id].b])
    neighbours.get_or_insert(a, []).push(b)
    neighbours.get_or_insert(b, []).push(a)
  }

  fed = reached(neighbours, top, bottom)
  drained = reached(neighbours, bottom, top)
  @points.map(point => reading(fed.has(point), drained.has(point)))
}

// The points that `from` leads to, without entering `stop`.
fn reached(neighbours: Map<NodeId, List<NodeId>>, from: NodeId, stop: NodeId) -> Set<NodeId> {
  graph.reachable([from], point => (neighbours.get(point) else []).filter(next => next != stop))
}

table reading(reaches_positive: Bool, reaches_chassis: Bool) -> Reading {
  true  | false => :live
  false | true  => :grounded
  true  | true  => :between
  false | false => :floating
}
