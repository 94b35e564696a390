import ./path_model { joined_without_fuses, solidly_joined }
import ./random_lists { random_list }
import ./wiring { positive }

fn mistake_in(lines: Str) -> Text {
  _ = read_wiring("battery B\n{lines}") catch e { return "{e.line else 0}: {e.message}" }
  "no mistake"
}

test "wires may come before their parts, and name them in any case" {
  car = read_wiring("wire b.+ h1.1 RD 2.5\nload H1 \"Horn\" horn\nvehicle \"Van\"\nbattery B")
  expect car.vehicle == "Van" and car.part_of(0).title() == "H1 Horn"
  expect car.links == [
    Link { a: 2, b: 3, role: :load(Load { symbol: :horn, is_series: false }) },
    Link { a: positive, b: 2, role: :wire("RD 2.5") },
  ]
}

test "ids and terminals match in either case, in any alphabet" {
  expect mistake_in("switch Ö1 on: Б-Л\nwire B.+ ö1.б") == "no mistake"
  expect mistake_in("load Ö1\nload ö1") == "3: ö1 is listed twice"
  expect mistake_in("switch S1 on: Б-б").ends_with("such as 30-87, but found Б-б")
}

test "a plain relay is a changeover relay with the usual terminals" {
  car = read_wiring("battery B\nrelay K1")
  expect car.nodes[2..].map(node => node.terminal) == ["86", "85", "30", "87a", "87"]
  expect car.links == [
    Link { a: 2, b: 3, role: :coil },
    Link { a: 4, b: 5, role: :contact(Contact { closed_in: [0], coil: 0 }) },
    Link { a: 4, b: 6, role: :contact(Contact { closed_in: [1], coil: 0 }) },
  ]
}

test "a relay rests in off, wherever that's listed" {
  car = read_wiring("battery B\nrelay K1 on: 3-5 coil: 1-2")
  expect car.links[1].role == :contact(Contact { closed_in: [1], coil: 0 })
}

test "terminals that several positions join have one contact" {
  car = read_wiring("battery B\nswitch S1 off: run: 30-15 start: 15-30 30-50")
  expect car.parts[1].positions == ["off", "run", "start"]
  expect car.links.map(link => link.role) == [
    :contact(Contact { closed_in: [1, 2], coil: none }),
    :contact(Contact { closed_in: [2], coil: none }),
  ]
}

test "a wire's size may be the same as a splice's id" {
  expect mistake_in("splice 10\nwire B.+ 10 RD 10") == "no mistake"
}

test "a mistake names its line" {
  expect read_wiring("") fails Mistake { line: none, message: "the list has no battery" }
  expect mistake_in("battery C") == "2: there's already a battery, on line 1"
  expect mistake_in("lamp E1").starts_with("2: lamp isn't one of")
  expect mistake_in("vehicle Van") == "2: a vehicle takes just a name, in quotes"
  expect mistake_in("vehicle \"Van\"\nvehicle \"Bus\"") == "3: the vehicle already has a name"
  expect mistake_in("splice X\nwire B.+ X.1") == "3: X.1 isn't a terminal: write X"
  expect mistake_in("fuse") == "2: a fuse needs an id"
  expect mistake_in("fuse F1\nload f1") == "3: f1 is listed twice"
  expect mistake_in("fuse F.1") == "2: an id can't have a dot in it, as F.1 does"
  expect mistake_in("ground G1 wing") == "2: didn't expect wing here: a name goes in quotes"
  expect mistake_in("load E1 lamp motor").starts_with("2: didn't expect motor here")
  expect mistake_in("switch S1 1-2") == "2: expected a position such as on: before 1-2"
  expect mistake_in("switch S1 on: 1-2 on:") == "2: on: is listed twice"
  expect mistake_in("switch S1 on: 1-1").ends_with("such as 30-87, but found 1-1")
  expect mistake_in("switch S1 off: on:") == "2: no position joins any terminals"
  expect mistake_in("relay K1 on: 30-87") == "2: a relay needs one coil, such as coil: 86-85"
  expect mistake_in("relay K1 coil: 1-2 up: 3-4") == "2: a relay has only coil:, off: and on:"
  expect mistake_in("wire B.+").starts_with("2: a wire takes its two ends")
  expect mistake_in("wire B.+ F1.1") == "2: F1.1 isn't on any listed part"
  expect mistake_in("fuse F1\nwire B.+ F1") == "3: F1 isn't a terminal: write F1.1 or F1.2"
  expect mistake_in("wire B.+ b.+") == "2: both ends of the wire are at B.+"
  expect mistake_in("fuse F1\nwire B.+ F1.1 F1.2")
    == "3: a wire has only two ends, so F1.2 needs a wire of its own"
}

test "a comma or a missing space in a switch's line is a mistake" {
  expect mistake_in("switch S1 off: run: 30-15 start: 30-15, 30-50")
    == "2: only spaces go between positions and pairs, but found 30-15,"
  expect mistake_in("switch S1 off: run: 30-15 start:30-15 30-50")
    == "2: only spaces go between positions and pairs, but found start:30-15"
}

test "a slip between a line's positions and pairs never makes it another part" {
  (part, details) = each(
    ("switch S1", "off: run: 30-15 start: 30-15 30-50"),
    ("switch S1", "rest: B+-30/51 half-on: B+-X1.2 30/51-L"),
    ("relay K1", "coil: 86-85 on: 30-87 30-87b off: 30-87a"),
  )
  words = details.words().list()
  at = each(1..words.size)
  slip = each(
    "  ",
    "\t",
    ",",
    ", ",
    " ,",
    " , ",
    ";",
    "; ",
    if words[at - 1].ends_with(":") { "" } else { ":" },
  )
  meant = read_wiring("battery B\n{part} {details}")
  typed = "battery B\n{part} {words[..at].join(" ")}{slip}{words[at..].join(" ")}"
  found = read_wiring(typed) catch _ {
    expect slip is not "  " | "\t"
    return
  }

  expect found == meant
}

// The claims take these on trust.
test "a contact has its own relay's coil, and a net is just what's solidly joined" (seed: u64) {
  car = read_wiring(random_list(seed))
  for id, link in car.links {
    :contact(contact) = link.role else continue
    part = car.nodes[link.a].part
    own_coils = car.links_where(other => other.role is :coil and car.nodes[other.a].part == part)
    expect car.nodes[link.b].part == part and contact.coil == own_coils.first()
    expect own_coils.size == if car.part_of(id).kind == :relay { 1 } else { 0 }
  }

  for node, net in car.nets {
    joined = solidly_joined(car, node)
    for other, other_net in car.nets { expect (net == other_net) == joined.has(other) }
  }

  for node, net in car.unfused_nets {
    joined = joined_without_fuses(car, node)
    for other, other_net in car.unfused_nets { expect (net == other_net) == joined.has(other) }
  }
}
