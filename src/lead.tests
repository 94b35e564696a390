import random
import ./path_model { model_bottlenecks }
import ./random_lists { random_lead_list, random_list }
import ./reader { read_wiring }

test "a strap is a wire to a ground point from the negative or from its clamp" {
  (wires, start) = each(("wire G1 B.-", "B.-"), ("wire B.- X\nwire G1 X", "X"))
  car = read_wiring("battery B\nground G1\nground G2\nsplice X\nwire G1 G2\n{wires}")
  straps = car.lead.straps.map(strap => car.links[strap])
  expect straps.map(wire => "{car.node_name(wire.a)} {car.node_name(wire.b)}") == ["G1 {start}"]
  expect car.lead.strapped_points(car).map(point => car.node_name(point)) == ["G1"]
}

test "the bottlenecks are just what the ground points can't reach the negative without" (
  seed: u64,
) {
  car = read_wiring(each(random_list(seed), random_lead_list(seed)))
  expect car.lead.bottlenecks.map(node => Int(node)).sorted() == model_bottlenecks(car)
}

// The ends that a wire in the negative lead may have. X and Y are splices.
const lead_ends: List<Text> = [
  "B.-", "X", "Y", "G0", "G1", "S.1", "S.2", "F.1", "F.2", "K.30", "K.87", "Shunt.1", "Shunt.2",
  "E.2",
]

// Wires that mostly follow on from the negative, or from each other.
fn random_lead(seed: u64) -> List<(Text, Text)> {
  var rng = random.new(seed), met: List<Text> = ["B.-"], wires = List<(Text, Text)>()
  for _ in 0..rng.below(6) {
    starts = if rng.below(4) == 0 { lead_ends[..] } else { met[..] }
    from = starts[rng.below(starts.size)]
    to = lead_ends[rng.below(lead_ends.size)]
    if from == to { continue }

    wires.push((from, to))
    met.push(to)
  }

  wires
}

test "a list is read just if it takes no part to join a wired negative to a ground point" (
  seed: u64,
) {
  wires = random_lead(seed)
  has_grounds = each(true, false)
  point = if has_grounds { "ground" } else { "splice" }
  list = "battery B\nsplice X\nsplice Y\nswitch S\nfuse F\nrelay K\nload Shunt series\nload E\n"
    + "{point} G0\n{point} G1\n"
    + wires.map(((from, to)) => "wire {from} {to}\n").join("")

  var on_negative = Set<Text>()
  on_negative.add("B.-")
  for _ in wires {
    for (from, to) in wires {
      if on_negative.has(from) or on_negative.has(to) { on_negative.extend([from, to]) }
    }
  }

  is_sound =
    not has_grounds or on_negative.size == 1 or on_negative.has("G0") or on_negative.has("G1")
  _ = read_wiring(list) catch e {
    // It names a splice only if nothing else is there.
    ends = on_negative.keys()[1..]
    terminals = ends.filter(end => end.has('.'))
    names = if terminals.is_empty() { ends[..] } else { terminals[..] }
    expect not is_sound and names.any(end => e.message.contains("wired to {end.cut('.').0},"))
    return
  }

  expect is_sound
}

test "a master switch is named before a lamp that's also wired to the negative" {
  parts = "battery B\nground G\nload E\nsplice X\nswitch S"
  _ = read_wiring("{parts}\nwire B.- E.2\nwire B.- X\nwire X S.1\nwire S.2 G") catch e {
    expect e.line is none and e.message.starts_with("the battery's negative is wired to S,")
    return
  }

  panic("it should have been refused")
}
