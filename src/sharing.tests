import ./circuit
import ./helpers { link_of, random_circuit, read_car }
import ./path_model { model_paths }
import ./random_lists { random_lead_list, random_list }
import ./samples { trainer }

// Who shares `point` with the circuit of `id`. A star marks one that has another way.
fn sharers(car: Wiring, id: Str, point: Str) -> Text {
  tracer = Tracer(car)
  found = shares(car, tracer, circuit.extract(car, tracer, [link_of(car, id)]))
  found
    .filter(share => share.point == link_of(car, point))
    .map(share => car.part_of(share.path.load).id + if share.other_way is none { "" } else { "*" })
    .join(" ")
}

test "a fuse is shared by what it feeds, and not by what's next to it or shares its ground" {
  expect sharers(trainer(), "H1", "F1") == "H2 E1 E2"
  expect sharers(trainer(), "H1", "G101") == "H2 E1 E2 E3 E4"
}

test "a coil's fuse isn't shared by what the relay switches" {
  expect sharers(trainer(), "H1", "F2") == "K4 K5 K6"
}

test "a lamp with two feeds shares both fuses, but doesn't pass one on to the other's loads" {
  expect sharers(trainer(), "E3", "F3") == "K2 E4*"
  expect sharers(trainer(), "E4", "F4") == ""
}

test "a fuse in the ground path of other equipment isn't in its supply" {
  car = read_car("""
    battery B
    fuse F
    load E1
    load E2
    wire B.+ E1.1
    wire B.+ E2.1
    wire E1.2 F.1
    wire E2.2 F.1
    wire F.2 B.-
    """)
  expect sharers(car, "E1", "F") == ""
}

test "a series load shares a fuse that's before it, and not one that's after it" {
  // E and M have the fuse F in common, but only M's current runs through R and Sender.
  list = """
    battery B
    fuse F
    load E
    load M
    load R series
    load Sender series
    wire B.+ E.1
    wire B.+ R.1
    wire R.2 M.1
    switch S a: 1-2 3-4 b: 5-2 3-6
    wire E.2 S.1
    wire M.2 S.5
    wire S.2 F.1
    wire F.2 S.3
    wire S.4 B.-
    wire S.6 Sender.1
    wire Sender.2 B.-
    """
  expect sharers(read_car(list), "E", "F") == "Sender"
}

test "a series load has another way if any path through it does, whatever that one works" {
  list = """
    battery B
    ground G1
    ground G2
    load Dimmer series
    load E1
    load E2
    load H
    wire B.+ Dimmer.1
    wire Dimmer.2 E1.1
    wire Dimmer.2 E2.1
    wire B.+ H.1
    wire H.2 G1
    wire E1.2 G1
    """
  expect sharers(read_car(list), "H", "G1") == "Dimmer E1"
  expect sharers(read_car("{list}\nwire E2.2 G2"), "H", "G1") == "Dimmer* E1"
}

test "shares match a search of every path" (seed: u64) {
  car = read_car(random_list(seed))
  picked = random_circuit(car, true) else return
  drawn = picked.paths.flat_map(path => path.links())
  all = model_paths(car)
  var expected = Set<(Int, Int, Bool)>()
  for path in all.filter(path => not drawn.has(path.load)) {
    fuses = path.supply.filter(link => car.links[link].role is :fuse(_))
    grounds = path.ground.filter(link => car.links[link].role is :ground)
    for point in (fuses + grounds).filter(link => drawn.has(link)) {
      has_other_way = all.any(other => other.load == path.load and not other.links().has(point))
      expected.add((point, path.load, has_other_way))
    }
  }

  found = shares(car, Tracer(car), picked)
  expect Set.of(
    found.map(share => (Int(share.point), Int(share.path.load), share.other_way is not none))
  ) == expected
  expect found.size == expected.size
}

// All that lies on some way from this end to the negative. This goes by the list's own words, and
// takes the body for a piece of metal that the ground points are bolted to, as it really is.
fn on_ways_back(list: Str, from: Str) -> Set<Text> {
  var joints: List<(Text, Text)> = [("F.1", "F.2"), ("S.1", "S.2")]
  for line in list.lines() {
    match line.words().list() {
      ["wire", a, b, ..] => joints.push((a, b))
      ["ground", point] => joints.push((point, "body"))
      else => {}
    }
  }

  var found = Set<Text>(), walks: List<List<Text>> = [[from]]
  while walks.pop() is some(walk) {
    if walk.last() == "B.-" {
      found.extend(walk)
      continue
    }

    for (near, far) in Set.of(joints + joints.map(((a, b)) => (b, a))) {
      if walk.last() == near and not walk.has(far) { walks.push(walk + [far]) }
    }
  }

  found
}

test "a ground point is drawn for a lamp, or shared by it, only if its current can return that way" (
  seed: u64,
) {
  list = random_lead_list(seed)
  car = read_car(list)
  tracer = Tracer(car)
  for lamp in car.equipment() {
    drawn = circuit.extract(car, tracer, [lamp]) catch _ {
      expect on_ways_back(list, "{car.part_of(lamp).id}.2").is_empty()
      continue
    }

    for path in drawn.paths + shares(car, tracer, drawn).map(share => share.path) {
      real = on_ways_back(list, "{car.part_of(path.load).id}.2")
      points = path.links().filter(link => car.links[link].role is :ground)
      expect points.all(point => real.has(car.part_of(point).id))
    }
  }
}

test "twenty bypassed ballasts on one switch don't slow the search for sharers" {
  var text = "battery B\nload E\nfuse F\nswitch T\nwire E.2 B.-\n", bypasses = ""
  text.add("wire B.+ T.1\nwire T.2 F.1\nwire F.2 E.1\nwire B.+ S.30\nwire S.15 F.2\n")
  for i in 0..20 {
    text.add("load R{i} series\nload C{i}\nwire F.2 R{i}.1\nwire R{i}.2 C{i}.1\n")
    text.add("wire S.b{i} C{i}.1\nwire C{i}.2 B.-\n")
    bypasses.add(" 30-b{i}")
  }

  car = read_car("{text}switch S off: run: 30-15 start: 30-15{bypasses}")
  expect sharers(car, "E", "F") == List.filled_by(20, i => "R{i}* C{i}*").join(" ")
}
