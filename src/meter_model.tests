// A slow model of states and readings, written from the rules in README.md. It shares no code with
// currents.stet or simulation.stet.
import ./wiring { Load, Wiring }

// For each node, the nodes that these links join to it.
fn joined_by(car: Wiring, links: [Int]) -> List<Set<Int>> {
  List.filled_by(car.nodes.size, start => spread(car, start, links, Set()))
}

// The nodes that `start` reaches by these links. It goes no further from one of the `stops`.
fn spread(car: Wiring, start: Int, links: [Int], stops: Set<Int>) -> Set<Int> {
  var found = Set.of([start]), left: List<Int> = [start]
  while left.pop() is some(at) {
    if stops.has(at) { continue }

    for link in links.map(id => car.links[id]) {
      for (near, far) in [(link.a, link.b), (link.b, link.a)] {
        if near == at and found.add(far) { left.push(far) }
      }
    }
  }

  found
}

// There's a state for each load and coil, and a reading for each node.
pub data ModelMoment { states: Map<Int, Text>, readings: List<Text> }

// `whole` has each link that's neither faulty nor an open contact. It's none for a dead short.
pub fn model_moment(car: Wiring, whole: [Int]) -> ModelMoment? {
  joined = joined_by(car, whole.filter(id => car.links[id].role is not :coil | :load(_)))
  if joined[0].has(1) { return none }

  readings = List.filled_by(car.nodes.size, node => {
    if joined[node].has(0) { return "B+" }
    if joined[node].has(1) { return "0V" }

    reached = spread(car, node, whole, joined[0].union(joined[1]))
    text: Text = match (reached.has_any(joined[0]), reached.has_any(joined[1])) {
      (true, true) => "between"
      (true, false) => "B+"
      (false, true) => "0V"
      (false, false) => "floating"
    }

    text
  })

  paths = closed_paths(car, whole, joined)
  var states = Map<Int, Text>()
  for load in car.equipment() {
    counts = paths.filter(path => path.has(load)).map(path => {
      path.count(id => car.links[id].role is :coil | :load(Load { is_series: false, .. }))
    })

    states[load] = if counts.is_empty() {
      "off"
    } else if counts.all(n => n > 1) {
      "weak"
    } else {
      "on"
    }
  }

  ModelMoment { states, readings }
}

// The loads and coils of every path from the battery to the chassis with nothing on it bypassed.
fn closed_paths(car: Wiring, whole: [Int], joined: [Set<Int>]) -> List<List<Int>> {
  var found = List<List<Int>>(), walks: List<(List<Int>, List<Int>)> = [([0], [])]
  while walks.pop() is some((nodes, loads)) {
    at = nodes[nodes.size - 1]
    if joined[at].has(1) {
      found.push(loads)
      continue
    }

    for id in whole.filter(id => car.links[id].role is :coil | :load(_)) {
      for (near, far) in [(car.links[id].a, car.links[id].b), (car.links[id].b, car.links[id].a)] {
        if joined[at].has(near) and not nodes.any(node => joined[far].has(node)) {
          walks.push((nodes + [far], loads + [id]))
        }
      }
    }
  }

  found
}
