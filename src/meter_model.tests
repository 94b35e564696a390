// A slow model of states and readings, written from the rules in README.md. It shares no code with
// currents.stet or simulation.stet.
import random
import ./wiring { Load, Wiring }

// For each node, the nodes that these links join to it.
fn joined_to_each_node(car: Wiring, links: [Int]) -> List<Set<Int>> {
  List.filled_by(car.nodes.size, start => spread(car, start, links, Set()))
}

// The nodes that `start` reaches by these links. It goes no further from one of the `stops`.
fn spread(car: Wiring, start: Int, links: [Int], stops: Set<Int>) -> Set<Int> {
  var found = Set.of([start]), left: List<Int> = [start]
  while left.pop() is some(at) {
    if stops.has(at) { continue }

    for link in links.map(id => car.links[id]) {
      for (near, far) in [(link.a, link.b), (link.b, link.a)] {
        if near == at and found.add(far) { left.push(far) }
      }
    }
  }

  found
}

// There's a state for each load and coil, and a reading for each node.
pub data ModelMoment { states: Map<Int, Text>, readings: List<Text> }

// `whole` has each link that's neither faulty nor an open contact. It's none for a dead short.
pub fn model_moment(car: Wiring, whole: [Int]) -> ModelMoment? {
  joined = joined_to_each_node(car, whole.filter(id => car.links[id].role is not :coil | :load(_)))
  if joined[0].has(1) { return none }

  readings = List.filled_by(car.nodes.size, node => {
    if joined[node].has(0) { return "B+" }
    if joined[node].has(1) { return "0V" }

    reached = spread(car, node, whole, joined[0].union(joined[1]))
    text: Text = match (reached.has_any(joined[0]), reached.has_any(joined[1])) {
      (true, true) => "between"
      (true, false) => "B+"
      (false, true) => "0V"
      (false, false) => "floating"
    }

    text
  })

  paths = closed_paths(car, whole, joined)
  var states = Map<Int, Text>()
  for load in car.equipment() {
    counts = paths.filter(path => path.has(load)).map(path => {
      path.count(id => car.links[id].role is :coil | :load(Load { is_series: false, .. }))
    })

    states[load] = if counts.is_empty() {
      "off"
    } else if counts.all(n => n > 1) {
      "weak"
    } else {
      "on"
    }
  }

  ModelMoment { states, readings }
}

// The loads and coils of every path from the battery to the chassis with nothing on it bypassed.
fn closed_paths(car: Wiring, whole: [Int], joined: [Set<Int>]) -> List<List<Int>> {
  var found = List<List<Int>>(), walks: List<(List<Int>, List<Int>)> = [([0], [])]
  while walks.pop() is some((nodes, loads)) {
    at = nodes[nodes.size - 1]
    if joined[at].has(1) {
      found.push(loads)
      continue
    }

    for id in whole.filter(id => car.links[id].role is :coil | :load(_)) {
      for (near, far) in [(car.links[id].a, car.links[id].b), (car.links[id].b, car.links[id].a)] {
        if joined[at].has(near) and not nodes.any(node => joined[far].has(node)) {
          walks.push((nodes + [far], loads + [id]))
        }
      }
    }
  }

  found
}

// `restless` has the coil of each relay that keeps moving.
pub type ModelEnd = settled(ModelMoment) | shorted | restless(Set<Int>)

// Each setting is a switch and its position, and `opened` has the faulty links.
pub fn model_run(car: Wiring, settings: [(Int, Int)], opened: [Int]) -> ModelEnd {
  var pulled = Set<Int>(), done = 0, history = List<Set<Int>>()
  loop {
    whole = List.filled_by(car.links.size, id => id).filter(id => {
      not opened.has(id) and not stands_open(car, id, settings[..done], pulled)
    })

    moment = model_moment(car, whole) else return :shorted
    next = Set.of(moment.states.keys()
      .filter(id => { car.links[id].role is :coil and moment.states[id] == "on" }))

    if next == pulled {
      if done == settings.size { return :settled(moment) }

      done += 1
      history.clear()
    } else if history.find(next) is some(start) {
      cycle = history[start..]
      moving = car.equipment()
        .map(id => Int(id))
        .filter(id => { cycle.any(round => round.has(id) != next.has(id)) })

      return :restless(Set.of(moving))
    } else {
      history.push(next)
      pulled = next
    }
  }
}

// Whether the link is a contact that's open after these settings, with these coils on.
pub fn stands_open(car: Wiring, id: Int, settings: [(Int, Int)], pulled: Set<Int>) -> Bool {
  :contact(contact) = car.links[id].role else return false
  part = car.nodes[car.links[id].a].part
  position = if contact.coil is some(coil) {
    if pulled.has(coil) { 1 } else { 0 }
  } else {
    settings.last_where(setting => setting.0 == part)?.1 else 0
  }

  not contact.closed_in.has(position)
}

// A few of the vehicle's switches in random positions, as they'd be typed.
pub fn random_settings(edit rng: random.Rng, car: Wiring) -> List<Text> {
  switches = car.parts.filter(part => part.kind == :switch)
  var settings = List<Text>()
  for _ in 0..rng.below(6) {
    part = rng.choice(switches) else break
    settings.push("{part.id}={part.positions[rng.below(part.positions.size)]}")
  }

  settings
}

// Each fault that could be typed for a vehicle that has no negative lead, with what it opens.
pub fn possible_faults(car: Wiring) -> Map<Text, List<Int>> {
  var faults = Map<Text, List<Int>>()
  for id, link in car.links {
    part = car.part_of(id)
    name: Text = match link.role {
      :wire(_) => [link.a, link.b].map(node => car.node_name(node)).sorted().join(",")
      :contact(_) if part.kind == :relay => continue
      else => part.id
    }

    faults.get_or_insert(name, []).push(id)
  }

  faults
}

pub fn random_faults(edit rng: random.Rng, car: Wiring) -> Map<Text, List<Int>> {
  all = possible_faults(car)
  var chosen = Map<Text, List<Int>>()
  for _ in 0..rng.below(4) {
    name = all.key_at(rng.below(all.size))
    chosen[name] = all[name]
  }

  // A lifted ground point is the likeliest way to make something weak.
  if rng.below(2) == 0
      and rng.choice(car.parts.filter(part => part.kind == :ground)) is some(point) {
    chosen[point.id] = all[point.id]
  }

  chosen
}
