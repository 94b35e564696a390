// Small random vehicles, and a slow model of their paths that shares no code with the tracer.
import graph
import random
import ./circuit { Circuit }
import ./reader
import ./tracer { Tracer }
import ./wiring { Load, Wiring }

pub fn read_car(text: Str) -> Wiring {
  reader.read_wiring(text) catch e { panic("line {e.line else 0}: {e.message}") }
}

// In `ends`, each terminal is followed by the splice that it's wired to. That's a high one, a
// lower one, a grounded one or any at all.
table Sample       | keyword: Str | details: Str                    | ends: Str {
  fuse             | "fuse"       | "10A"                           | "1=high 2=lower"
  stray_fuse       | "fuse"       | "5A"                            | "1=any 2=any"
  switch           | "switch"     | ""                              | "1=high 2=lower"
  stray_switch     | "switch"     | ""                              | "1=any 2=any"
  changeover       | "switch"     | "a: 1-2 b: 1-3"                 | "1=lower 2=high 3=any"
  ganged           | "switch"     | "off: a: 1-2 b: 1-2 3-4 c: 1-4" | "1=high 2=lower 3=any 4=any"
  two_speed        | "switch"     | "off: slow: 1-2 fast: 1-2 1-3"  | "1=high 2=lower 3=any"
  relay            | "relay"      | ""                              | "30=high 87=lower 86=high 85=ground"
  changeover_relay | "relay"      | ""                              | "30=lower 87=high 87a=any 86=high 85=any"
  lamp             | "load"       | "lamp"                          | "1=lower 2=ground"
  horn             | "load"       | "horn"                          | "1=high 2=ground"
  motor            | "load"       | "motor"                         | "1=lower 2=any"
  resistor         | "load"       | "resistor series"               | "1=high 2=any"
  gauge            | "load"       | ""                              | "1=high 2=lower"
  sender           | "load"       | "resistor series"               | "1=lower 2=ground"
}

// What a list may say of a wire's insulation, and the colours that it's then drawn in.
pub const insulations: List<(Text, Text)> = [
  ("RD", "red"),
  ("BK", "black"),
  ("RD/WH", "red white"),
  ("WH/RD", "white red"),
  ("bn/YE", "brown yellow"),
  ("OG/GN", "orange green"),
  ("BU/VT", "blue violet"),
  ("GY/PK", "grey pink"),
  ("Gray/purple", "grey violet"),
  ("green", "green"),
  ("sw/ge", ""),
]

// Parts wired to a few splices at random, so that there are loops, bridges and back feeds. A
// few of the wires have a series load in them.
pub fn random_list(seed: u64) -> Text {
  var rng = random.new(seed)
  var text = "battery B\nground G1\nground G2\nwire B.+ J0\nwire J5 G1 BK 1\nwire J6 G2\n"
  for i in 0..7 { text.add("splice J{i}\n") }
  if rng.below(4) == 0 { text.add("wire G1 G2\n") }
  for i in 0..5 + rng.below(8) {
    sample = if i < 2 { Sample.fuse } else { Sample.all[rng.below(Sample.all.size)] }
    high = if i < 2 { 0 } else { rng.below(4) }
    lower = high + 1 + rng.below(min(2, 4 - high))
    text.add("{sample.keyword} P{i} \"Part number {i}\" {sample.details}\n")
    for end in sample.ends.words() {
      (terminal, some(place)) = end.cut('=') else panic("each end has a place")
      splice = match place {
        "high" => high
        "lower" => lower
        "ground" => 5 + rng.below(2)
        else => rng.below(7)
      }

      if rng.below(12) == 0 {
        series = "R{i}x{terminal}"
        text.add(
          "load {series} series\nwire P{i}.{terminal} {series}.1\nwire {series}.2 J{splice}\n"
        )
      } else {
        // No two wires have the same size, so a label that's beside the wrong one shows.
        (insulation, _) = insulations[text.size % insulations.size]
        text.add("wire P{i}.{terminal} J{splice} {insulation} 0.{text.size}\n")
      }
    }
  }

  text
}

// A few loads, and two switches whose positions each close several contacts. These often bypass a
// load or a row of loads, through one contact or through a chain of them.
pub fn random_ganged_list(seed: u64) -> Text {
  var rng = random.new(seed)
  places = ["B.+", "J1", "J2", "J3", "J4", "G"]
  var text = "battery B\nground G\nsplice J1\nsplice J2\nsplice J3\nsplice J4\n"
  for i in 0..5 {
    part = if i < 2 { "load P{i}" } else if i < 4 { "load P{i} series" } else { "fuse P{i}" }
    from = rng.below(5)
    to = min(from + 1 + rng.below(2), 5)
    text.add("{part}\nwire P{i}.1 {places[from]}\nwire P{i}.2 {places[to]}\n")
  }

  for switch in ["S", "T"] {
    var terminals = Set<Int>()
    text.add("switch {switch}")
    for position in ["a", "b", "c"] {
      text.add(" {position}:")
      for _ in 0..1 + rng.below(3) {
        from = rng.below(5)
        to = min(from + 1 + rng.below(2), 5)
        terminals.extend([from, to])
        text.add(" {from}-{to}")
      }
    }

    for terminal in terminals { text.add("\nwire {switch}.{terminal} {places[terminal]}") }
    text.add("\n")
  }

  text
}

// The nodes that wires, fuses and ground points alone join to `start`.
pub fn solidly_joined(car: Wiring, start: Int) -> List<Int> {
  var joined: List<Int> = [start]
  for _ in car.nodes {
    for link in car.links {
      if link.role is :wire(_) | :fuse(_) | :ground and (joined.has(link.a) or joined.has(link.b)) {
        for node in [link.a, link.b] { _ = joined.push_unique(node) }
      }
    }
  }

  joined
}

pub fn is_shorted(car: Wiring) -> Bool { solidly_joined(car, 0).has(1) }

// The links before a load, and those after it.
pub data ModelPath { supply: List<Int>, load: Int, ground: List<Int> }

pub fn ModelPath.links(self) -> List<Int> { @supply + [@load] + @ground }

// Every working path of every load and coil, by trying every way from the battery to the chassis.
// A path is listed once for each load or coil that it runs through.
pub fn model_paths(car: Wiring) -> List<ModelPath> {
  joined = List.filled_by(car.nodes.size, node => solidly_joined(car, node))
  var found = List<ModelPath>(), walks: List<(List<Int>, List<Int>)> = [([0], [])]
  while walks.pop() is some((nodes, links)) {
    blockers =
      links.filter(id => car.links[id].role is :coil | :load(Load { is_series: false, .. }))
    if blockers.size > 1 or not can_all_close(car, links) { continue }

    // A path mustn't come back to wiring that it has left.
    at = nodes[nodes.size - 1]
    last_part = links.find_last_where(id => car.links[id].role is :contact(_) | :coil | :load(_))
    if last_part is some(i) and nodes[..i + 1].any(node => joined[at].has(node)) { continue }

    if at != 1 {
      for id, link in car.links {
        for (near, far) in [(link.a, link.b), (link.b, link.a)] {
          if near == at and not nodes.has(far) { walks.push((nodes + [far], links + [id])) }
        }
      }

      continue
    }

    contacts = links.filter(id => car.links[id].role is :contact(_))
    if contacts.any(contact => working_positions(car, links, contact).is_empty()) { continue }

    for i, id in links {
      if car.links[id].role is :coil | :load(_) {
        found.push(ModelPath { supply: links[..i], load: id, ground: links[i + 1..] })
      }
    }
  }

  found
}

fn can_all_close(car: Wiring, links: [Int]) -> Bool {
  links.all(first => {
    :contact(contact) = car.links[first].role else return true
    contact.closed_in.any(position => links.all(second => {
      :contact(other) = car.links[second].role else return true
      car.part_of(first).id != car.part_of(second).id or other.closed_in.has(position)
    }))
  })
}

// Tries this contact's switch or relay in each position, and names those in which the current runs
// along the whole path.
pub fn working_positions(car: Wiring, path: [Int], contact: Int) -> List<Text> {
  part = car.nodes[car.links[contact].a].part
  own = car.links_where(link => link.role is :contact(_) and car.nodes[link.a].part == part)
  loads = path.filter(id => car.links[id].role is :coil | :load(_))
  var working = List<Text>()
  for position, name in car.parts[part].positions {
    closed = own.filter(id => car.links[id].role is :contact(each) and each.closed_in.has(position))
    is_unbroken = own.all(id => closed.has(id) or not path.has(id))
    conducting = path + closed.map(id => Int(id))
    if is_unbroken and not loads.any(load => has_way_around(car, load, conducting)) {
      working.push(name)
    }
  }

  working
}

// Whether the load's ends are still joined if it's taken out, by these links and the fixed wiring.
fn has_way_around(car: Wiring, load: Int, conducting: [Int]) -> Bool {
  var joined = graph.UnionFind.new()
  for id, link in car.links {
    if link.role is :wire(_) | :fuse(_) | :ground or (id != load and conducting.has(id)) {
      _ = joined.union(link.a, link.b)
    }
  }

  joined.find(car.links[load].a) == joined.find(car.links[load].b)
}

const trainer_list: Str = embed "../examples/trainer.txt"

pub fn trainer() -> Wiring { read_car(trainer_list) }

// A resistor ahead of a motor, and a sender behind a gauge.
pub const blower_and_gauge = """
  battery B
  ground G1
  ground G2
  fuse F1 "Heater and horn" 25A
  fuse F2 "Gauges" 5A
  switch S1 "Blower switch" off: slow: C-L fast: C-H
  load R1 "Blower resistor" resistor series
  load M1 "Blower motor" motor
  switch S2 "Horn button"
  load H1 "Horn" horn
  load P1 "Fuel gauge"
  load B1 "Fuel sender" resistor series
  wire B.+ F1.1
  wire F1.2 S1.C
  wire S1.L R1.1
  wire R1.2 M1.1
  wire S1.H M1.1
  wire M1.2 G1
  wire F1.2 S2.1
  wire S2.2 H1.1
  wire H1.2 G2
  wire B.+ F2.1
  wire F2.2 P1.1
  wire P1.2 B1.1
  wire B1.2 G2
  """

// The load, coil, fuse or ground link of the part with this id.
pub fn link_of(car: Wiring, id: Str) -> Size {
  inside_parts = car.links_where(link => link.role is not :wire(_) | :contact(_))
  inside_parts.first_where(link => car.part_of(link).id == id) else panic("no such part")
}

// The circuit of all the working equipment in a random vehicle, or with `is_single`, of just one
// piece. It's none if that can't be drawn.
pub fn random_circuit(car: Wiring, is_single: Bool) -> Circuit? {
  if is_shorted(car) { return none }

  tracer = Tracer(car) catch _ { panic("the wiring has no short") }
  drawable = car.equipment().filter(link => {
    _ = circuit.extract(car, tracer, [link]) catch _ { return false }
    true
  })

  if drawable.is_empty() { return none }

  picked = if is_single { drawable[..1] } else { drawable[..] }
  circuit.extract(car, tracer, picked) catch _ { panic("each can be drawn by itself") }
}

pub fn trainer_circuit(ids: Str) -> Circuit {
  car = trainer()
  picked = ids.words().map(id => link_of(car, id))
  circuit.extract(car, Tracer(car), picked) catch _ { panic("all of the trainer works") }
}
