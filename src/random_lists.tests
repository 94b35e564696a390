// Wiring lists of small random vehicles, and tests that they're varied enough to find mistakes.
import random
import ./helpers { read_car }
import ./path_model { is_fused_contact, is_shorted, model_bottlenecks, model_paths, wired_paths }
import ./paths { conducts }
import ./wiring { Wiring }

// In `ends`, each terminal is followed by the splice that it's wired to. That's a high one, a
// lower one, a grounded one or any at all.
table Sample       | keyword: Str | details: Str                    | ends: Str {
  fuse             | "fuse"       | "10A"                           | "1=high 2=lower"
  stray_fuse       | "fuse"       | "5A"                            | "1=any 2=any"
  switch           | "switch"     | ""                              | "1=high 2=lower"
  stray_switch     | "switch"     | ""                              | "1=any 2=any"
  changeover       | "switch"     | "a: 1-2 b: 1-3"                 | "1=lower 2=high 3=any"
  ganged           | "switch"     | "off: a: 1-2 b: 1-2 3-4 c: 1-4" | "1=high 2=lower 3=any 4=any"
  two_speed        | "switch"     | "off: slow: 1-2 fast: 1-2 1-3"  | "1=high 2=lower 3=any"
  relay            | "relay"      | ""                              | "30=high 87=lower 86=high 85=ground"
  changeover_relay | "relay"      | ""                              | "30=lower 87=high 87a=any 86=high 85=any"
  lamp             | "load"       | "lamp"                          | "1=lower 2=ground"
  horn             | "load"       | "horn"                          | "1=high 2=ground"
  motor            | "load"       | "motor"                         | "1=lower 2=any"
  resistor         | "load"       | "resistor series"               | "1=high 2=any"
  gauge            | "load"       | ""                              | "1=high 2=lower"
  sender           | "load"       | "resistor series"               | "1=lower 2=ground"
}

// What a list may say of a wire's insulation, and the colours that it's then drawn in.
pub const insulations: List<(Text, Text)> = [
  ("RD", "red"),
  ("BK", "black"),
  ("RD/WH", "red white"),
  ("WH/RD", "white red"),
  ("bn/YE", "brown yellow"),
  ("OG/GN", "orange green"),
  ("BU/VT", "blue violet"),
  ("GY/PK", "grey pink"),
  ("Gray/purple", "grey violet"),
  ("green", "green"),
  ("sw/ge", ""),
]

// Parts wired to a few splices at random, so that there are loops, bridges and back feeds. A
// few of the wires have a series load in them.
pub fn random_list(seed: u64) -> Text {
  var rng = random.new(seed)
  var text = "battery B\nground G1\nground G2\nwire B.+ J0\nwire J5 G1 BK 1\nwire J6 G2\n"
  for i in 0..7 { text.add("splice J{i}\n") }
  if rng.below(4) == 0 { text.add("wire G1 G2\n") }
  for i in 0..5 + rng.below(8) {
    sample = if i < 2 { Sample.fuse } else { Sample.all[rng.below(Sample.all.size)] }
    high = if i < 2 { 0 } else { rng.below(4) }
    lower = high + 1 + rng.below(min(2, 4 - high))
    text.add("{sample.keyword} P{i} \"Part number {i}\" {sample.details}\n")
    for end in sample.ends.words() {
      (terminal, some(place)) = end.cut('=') else panic("each end has a place")
      splice = match place {
        "high" => high
        "lower" => lower
        "ground" => 5 + rng.below(2)
        else => rng.below(7)
      }

      if rng.below(12) == 0 {
        series = "R{i}x{terminal}"
        text.add(
          "load {series} series\nwire P{i}.{terminal} {series}.1\nwire {series}.2 J{splice}\n"
        )
      } else {
        // No two wires have the same size, so a label that's beside the wrong one shows.
        (insulation, _) = insulations[text.size % insulations.size]
        text.add("wire P{i}.{terminal} J{splice} {insulation} 0.{text.size}\n")
      }
    }
  }

  text
}

// A few loads, and two switches whose positions each close several contacts. These often bypass a
// load or a row of loads, through one contact or through a chain of them.
pub fn random_ganged_list(seed: u64) -> Text {
  var rng = random.new(seed)
  places = ["B.+", "J1", "J2", "J3", "J4", "G"]
  var text = "battery B\nground G\nsplice J1\nsplice J2\nsplice J3\nsplice J4\n"
  for i in 0..5 {
    part = if i < 2 { "load P{i}" } else if i < 4 { "load P{i} series" } else { "fuse P{i}" }
    from = rng.below(5)
    to = min(from + 1 + rng.below(2), 5)
    text.add("{part}\nwire P{i}.1 {places[from]}\nwire P{i}.2 {places[to]}\n")
  }

  for switch in ["S", "T"] {
    var terminals = Set<Int>()
    text.add("switch {switch}")
    for position in ["a", "b", "c"] {
      text.add(" {position}:")
      for _ in 0..1 + rng.below(3) {
        from = rng.below(5)
        to = min(from + 1 + rng.below(2), 5)
        terminals.extend([from, to])
        text.add(" {from}-{to}")
      }
    }

    for terminal in terminals { text.add("\nwire {switch}.{terminal} {places[terminal]}") }
    text.add("\n")
  }

  text
}

// Each terminal is an input, which is fed from earlier parts, an output, or one that's wired last,
// to any output at all.
table RelaySample | keyword: Str | details: Str                       | ends: Str {
  fuse            | "fuse"       | ""                                 | "1=in 2=out"
  selector        | "switch"     | "a: 1-2 b: 1-3"                    | "1=in 2=out 3=out"
  key             | "switch"     | "off: a: 1-2 b: 1-2 1-3 c: 1-3"    | "1=in 2=out 3=out"
  relay           | "relay"      | ""                                 | "30=in 87=out 86=any 85=ground"
  changeover      | "relay"      | ""                                 | "30=in 87=out 87a=out 86=any 85=ground"
  two_pole        | "relay"      | "coil: 86-85 off: 1-2 on: 1-2 3-4" | "1=in 2=out 3=any 4=any 86=any 85=ground"
  resistor        | "load"       | "series"                           | "1=in 2=out"
}

// Relays whose coils are fed through selectors, each other and themselves. Parts often have an
// output in common, so that one's contact closes around another's load.
pub fn random_relay_list(seed: u64) -> Text {
  var rng = random.new(seed), places: List<Text> = ["B.+"], loose_ends = List<Text>()
  var text = "battery B\nground G\n"
  var samples: List<RelaySample> = [:selector, :fuse, :resistor, :relay, :changeover]
  for _ in 0..1 + rng.below(4) {
    samples.push(RelaySample.all[rng.below(RelaySample.all.size)])
  }

  rng.shuffle(edit samples[1..])
  for i, sample in samples {
    text.add("{sample.keyword} P{i} {sample.details}\n")
    for end in sample.ends.words() {
      (terminal, some(kind)) = end.cut('=') else panic("each end has a kind")
      place = match kind {
        "any" => {
          loose_ends.push("P{i}.{terminal}")
          continue
        }
        "ground" => "G"
        "in" => places[if rng.below(6) == 0 { 0 } else { rng.below(places.size) }]
        "out" if places.size > 2 and rng.below(3) == 0 => places[1 + rng.below(places.size - 1)]
        else => {
          text.add("splice J{places.size}\n")
          places.push("J{places.size}")
          places[places.size - 1]
        }
      }

      text.add("wire P{i}.{terminal} {place} RD 0.{text.size}\n")
    }
  }

  for place in places[3..] {
    text.add("load E{place} lamp\nwire {place} E{place}.1 RD 0.{text.size}\n")
    text.add("wire E{place}.2 G RD 0.{text.size}\n")
  }

  for end in loose_ends {
    // The selector's two outputs are first. A coil on one often clashes with a contact on the
    // other.
    choices = if rng.below(2) == 0 { 2 } else { places.size - 1 }
    text.add("wire {end} {places[1 + rng.below(choices)]} RD 0.{text.size}\n")
  }

  text
}

// Three lamps whose returns are tangled with the negative lead, as are a fuse and a switch. The
// lead runs through up to two splices or terminals to G0, and other wires may go around those.
pub fn random_lead_list(seed: u64) -> Text {
  var rng = random.new(seed)
  var ends: List<Text> = ["X", "Y", "Z", "E0.2", "F.1", "F.2", "S.1", "S.2"]
  rng.shuffle(edit ends)
  lead: List<Text> = ["B.-"] + ends.first_items(rng.below(3)) + ["G0"]
  var wires = List.filled_by(lead.size - 1, i => (lead[i], lead[i + 1]))
  ends.extend(lead + ["G1", "G2"])
  var text = "battery B\nsplice X\nsplice Y\nsplice Z\nfuse F\nswitch S\n"
  for i in 0..3 {
    text.add("ground G{i}\nload E{i} lamp\n")
    wires.extend([("B.+", "E{i}.1"), ("E{i}.2", ends[rng.below(ends.size)])])
  }

  for _ in 0..rng.below(9) {
    wires.push((ends[rng.below(ends.size)], ends[rng.below(ends.size)]))
  }

  for (from, to) in wires {
    if from != to { text.add("wire {from} {to} BN 0.{text.size}\n") }
  }

  text
}

// The lines that add a fuse across a contact. The other parts' links keep their numbers.
pub fn fuse_across(car: Wiring, contact: Int) -> Text {
  (id, link) = ("Across{contact}", car.links[contact])
  "fuse {id}\nwire {id}.1 {car.node_name(link.a)} RD 1.{contact}\n"
    + "wire {id}.2 {car.node_name(link.b)} RD 2.{contact}\n"
}

// A plain, ganged or relay list, with a fuse across each of up to two contacts.
pub fn random_keep_alive_list(seed: u64) -> Text {
  var rng = random.new(~seed)
  list = [random_list(seed), random_ganged_list(seed), random_relay_list(seed)][rng.below(3)]
  car = read_car(list)
  var contacts = car.links_where(link => link.role is :contact(_))
  rng.shuffle(edit contacts)
  list + contacts.first_items(1 + rng.below(2)).map(contact => fuse_across(car, contact)).join("")
}

// One to three fuses, switches, relays or loads.
pub fn random_parts(car: Wiring, seed: u64) -> Set<Size> {
  var rng = random.new(~seed)
  var parts =
    car.ids.values().filter(part => car.parts[part].kind is :fuse | :switch | :relay | :load)
  rng.shuffle(edit parts)
  Set.of(parts.first_items(1 + rng.below(3)))
}

test "most random vehicles have working paths, and many have a load with several" {
  var working = 0, branching = 0
  for seed in 0..100 {
    car = read_car(random_list(u64(seed)))
    if is_shorted(car) { continue }

    all = model_paths(car)
    if not all.is_empty() { working += 1 }
    if Set.of(all.map(path => path.load)).size < all.size { branching += 1 }
  }

  expect working > 60 and branching > 30
}

test "many random vehicles have a series load before what it serves, and many have one after" {
  var before = 0, after = 0
  for seed in 0..100 {
    car = read_car(random_list(u64(seed)))
    if is_shorted(car) { continue }

    served = model_paths(car).filter(path => not conducts(car.links[path.load]))
    if served.any(path => path.supply.any(link => car.links[link].is_equipment())) { before += 1 }
    if served.any(path => path.ground.any(link => car.links[link].is_equipment())) { after += 1 }
  }

  expect before > 15 and after > 15
}

test "many random relay lists lose a path to its needs, and many keep one through a relay that's on" {
  var lost = 0, kept = 0
  for seed in 0..100 {
    car = read_car(random_relay_list(u64(seed)))
    working = model_paths(car)
    if not working.is_empty() and working.size < wired_paths(car).size { lost += 1 }

    links = working.flat_map(path => path.links()).map(link => car.links[link])
    if links.any(
      link => link.coil() is not none and link.role is :contact(on) and on.closed_in == [1]
    ) {
      kept += 1
    }
  }

  expect lost > 15 and kept > 30
}

test "many random vehicles have a contact beside a fuse before a load, and many have one after" {
  var before = 0, after = 0
  for seed in 0..100 {
    car = read_car(random_keep_alive_list(u64(seed)))
    if is_shorted(car) { continue }

    (all, fused) = (model_paths(car), car.links_where(link => is_fused_contact(car, link)))
    if all.any(path => fused.any(link => path.supply.has(link))) { before += 1 }
    if all.any(path => fused.any(link => path.ground.has(link))) { after += 1 }
  }

  expect before > 30 and after > 10
}

test "many random negative leads have no bottleneck, and many have one, two or three" {
  var counts = Map<Int, Int>()
  for seed in 0..100 {
    counts.increment(model_bottlenecks(read_car(random_lead_list(u64(seed)))).size)
  }

  expect [0, 1, 2, 3].all(size => counts[size] >= 10)
}
