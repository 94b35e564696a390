import random
import ./helpers { read_car }
import ./samples { trainer }

fn setting_of(car: Wiring, text: Str) -> Text {
  exercise = read_options(car, [text], []) catch e { return e.message }
  exercise.settings[0].text(car)
}

// The ends of each link that the fault opens, or why it's refused.
fn opened_by(car: Wiring, text: Str) -> Text {
  exercise = read_options(car, [], [text]) catch e { return e.message }
  links = exercise.faults.keys()[0].map(link => car.links[link])
  links.map(link => "{car.node_name(link.a)}–{car.node_name(link.b)}").join(" ")
}

test "a setting names a switch and one of its positions, in any case" {
  car = trainer()
  expect setting_of(car, "s1=RUN") == "S1=run" and setting_of(car, "S3=off") == "S3=off"
  expect setting_of(car, "S99=on") == "--set S99=on: the list has no part S99"
  expect setting_of(car, "S1=on") == "--set S1=on: S1 has no position on: write off or run or start"
  expect setting_of(car, "k1=on") == "--set k1=on: K1 is a relay, and only a switch can be set"
  expect setting_of(car, "{each("BAT", "F1", "H1", "X1", "G101")}=on").ends_with("can be set")
  expect setting_of(car, each("=", "S1=", "=run", "S1=run=")).starts_with("--set ")
}

test "a fault opens a part, or every wire between two ends" {
  car = trainer()
  expect opened_by(car, "f1") == "F1.1–F1.2" and opened_by(car, "H1") == "H1.1–H1.2"
  expect opened_by(car, "K1") == "K1.86–K1.85"
  expect opened_by(car, "S1") == "S1.30–S1.15 S1.30–S1.50"
  expect opened_by(car, "G101") == "G101–BAT.-"
  expect opened_by(car, each("H1.2,G101", "g101,h1.2")) == "H1.2–G101"

  doubled = read_car("battery B\nfuse F\nwire F.1 F.2\nwire B.+ F.1\nwire F.2 F.1")
  expect opened_by(doubled, "F.1,F.2") == "F.1–F.2 F.2–F.1"
}

test "a fault is refused on a splice, the battery or what isn't listed" {
  car = trainer()
  expect opened_by(car, "x1") == "--fault x1: X1 is a splice, which can't have a fault"
  expect opened_by(car, "BAT") == "--fault BAT: BAT is a battery, which can't have a fault"

  part = each("F99", "F1.1", "")
  expect opened_by(car, part) == "--fault {part}: the list has no part {part}"

  wire = each("F1.1,F1.2", "H1.2,G102", "H1,G101", "G101,BAT.-", "X1,X1", "H1.2,G101,X1", ",")
  expect opened_by(car, wire) == "--fault {wire}: the list has no wire between those ends"
}

test "a fault that's given twice counts once" {
  faults: List<Text> = ["F1", "f1", "H1.2,G101", "G101,H1.2", "S1"]
  expect read_options(trainer(), [], faults).faults.size == 3
}

test "ids and positions may have commas, equals signs and accents in them" {
  car = read_car("battery B\nswitch Ö=1 a=b: ü: 1-2 Ü: 1-3 é:\nfuse F,1\nsplice X,\nwire X, F,1.2")
  expect setting_of(car, "ö=1=A=B") == "Ö=1=a=b" and setting_of(car, "ö=1=É") == "Ö=1=é"
  expect setting_of(car, "Ö=1=Ü") == "Ö=1=Ü"
  expect opened_by(car, "F,1") == "F,1.1–F,1.2"
  expect opened_by(car, each("X,,F,1.2", "F,1.2,X,")) == "X,–F,1.2"
}

fn is_in_lead(car: Wiring, fault: Str) -> Bool {
  opened_by(car, fault)
    == "--fault {fault}: that's in the battery's negative lead, which can't have a fault"
}

test "a fault is refused in the negative lead, and not beside it or beyond it" {
  car = read_car("""
    battery B
    ground G0
    ground G1
    ground G2
    splice X
    load E
    wire G0 B.-
    wire B.- X
    wire X G1
    wire X E.1
    wire E.2 B.-
    wire G0 G2
    """)
  expect ["G0", "B.-,G0", "G0,B.-", "B.-,X", "G1,X", "G1"].all(fault => is_in_lead(car, fault))
  expect ["X,E.1", "E.2,B.-", "E", "G0,G2", "G2"].all(fault => not is_in_lead(car, fault))
}

test "the negative lead matches a search of every way to a ground point" (seed: u64) {
  var rng = random.new(seed), wires: List<(Text, Text)> = [("B.-", "X"), ("X", "G0")]
  ends: List<Text> = ["B.-", "X", "Y", "Z", "E.2", "G0", "G1", "G2"]
  for _ in 0..rng.below(8) {
    (from, to) = (ends[rng.below(ends.size)], ends[rng.below(ends.size)])
    if from != to { wires.push((from, to)) }
  }

  car = read_car(
    "battery B\nsplice X\nsplice Y\nsplice Z\nload E\nground G0\nground G1\nground G2\n"
      + wires.map(((from, to)) => "wire {from} {to}\n").join("")
  )
  either_way = wires + wires.map(((from, to)) => (to, from))
  var lead = Set<Text>(), walks: List<List<Text>> = [["B.-"]]
  while walks.pop() is some(walk) {
    at = walk[walk.size - 1]
    if at.starts_with("G") {
      lead.add(at)
      for i in 1..walk.size {
        lead.extend(["{walk[i - 1]},{walk[i]}", "{walk[i]},{walk[i - 1]}"])
      }
    } else {
      for (from, to) in either_way {
        if from == at and not walk.has(to) { walks.push(walk + [to]) }
      }
    }
  }

  for fault in ends[5..] + either_way.map(((from, to)) => "{from},{to}") {
    expect is_in_lead(car, fault) == lead.has(fault)
  }
}
