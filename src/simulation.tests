import random
import ./helpers { link_of, read_car }
import ./meter_model { ModelMoment, model_run, random_faults, random_settings }
import ./random_lists { random_ganged_list, random_list, random_relay_list }

fn worked_out(car: Wiring, settings: [Text], faults: [Text]) -> Settled {
  asked = exercise.read_options(car, settings, faults) catch e { panic("{e.message}") }
  run(car, asked.settings, asked.opened())
}

// Returns how the run ended.
fn check_against_model(list: Str, seed: u64) -> Text {
  var rng = random.new(seed)
  car = read_car(list)
  (settings, faults) = (random_settings(edit rng, car), random_faults(edit rng, car))
  moves = exercise.read_options(car, settings, []).settings.map(it => (Int(it.switch), it.position))
  expected = model_run(car, moves, faults.values().flat_map(links => links))
  found = worked_out(car, settings, faults.keys()) catch trouble {
    :restless(relay) = trouble.cause else {
      expect expected == :shorted
      return "shorted"
    }

    expect expected is :restless(moving) and moving.has(link_of(car, car.parts[relay].id))
    return "restless"
  }

  expect expected == :settled(ModelMoment {
    states: Map.of(car.equipment(), id => (Int(id), "{found.states[id].name}")),
    readings: found.readings.map(reading => "{reading.text}"),
  })

  is_pulled = found.states.any((id, state) => car.links[id].role is :coil and state == :on)
  if is_pulled { "pulled" } else { "at rest" }
}

test "a random vehicle ends up as the slow model does" (seed: u64) {
  for list in [random_list(seed), random_ganged_list(seed), random_relay_list(seed)] {
    _ = check_against_model(list, seed)
  }
}

test "many random vehicles end in each way" {
  var counts = Map<Text, Int>()
  for seed in 0..200 {
    for list in [random_list(u64(seed)), random_relay_list(u64(seed))] {
      counts.increment(check_against_model(list, u64(seed)))
    }
  }

  expect counts.size == 4 and counts.all((_, count) => count >= 10)
}

// The state of the part with this id. The settings and the faults are each a row of words.
fn state_of(list: Str, id: Str, settings: Str, faults: Str = "") -> State {
  car = read_car("battery B\n{list}")
  found =
    worked_out(car, settings.words().map(word => "{word}"), faults.words().map(word => "{word}"))
  found.states[link_of(car, id)]
}

const holding = """
  switch S
  relay K
  wire B.+ S.1
  wire S.2 K.86
  wire B.+ K.30
  wire K.87 K.86
  wire K.85 B.-
  """

test "a relay holds after its button is let go, but not if a fault was there from the start" {
  expect state_of(holding, "K", "S=off") == :off and state_of(holding, "K", "S=on S=off") == :on
  expect state_of(holding, "K", "S=on S=off", each("S", "S.2,K.86", "K.87,K.86", "K")) == :off
}

test "a weak coil neither pulls in nor holds" {
  // T closes across the lamp that's in the coil's way.
  list = holding.replace("K.85 B.-", "K.85 E.1\nload E\nwire E.2 B.-")
    + "\nswitch T\nwire T.1 E.1\nwire T.2 B.-"
  expect state_of(list, "K", "S=on") == :weak and state_of(list, "K", "S=on S=off") == :off
  expect state_of(list, "K", "T=on S=on S=off") == :on
  expect state_of(list, "K", "T=on S=on S=off T=off") == :off
}

test "two relays that lock each other out never settle if they start together" {
  list = """
    switch S off: a: C-A both: C-A C-B
    relay K1
    relay K2
    wire B.+ S.C
    wire S.A K2.30
    wire K2.87a K1.86
    wire S.B K1.30
    wire K1.87a K2.86
    wire K1.85 B.-
    wire K2.85 B.-
    """
  expect state_of(list, "K1", "S=a S=both") == :on and state_of(list, "K2", "S=a S=both") == :off
  expect state_of(list, "K1", "S=both") fails Trouble { cause: :restless(_), .. }
}

test "a short is found though it lasts for just one round" {
  // K2 pulls in a round after K1, and then opens the short that K1 has made.
  list = """
    relay K1
    relay K2
    relay K3
    wire B.+ K1.86
    wire B.+ K3.86
    wire B.+ K3.30
    wire K3.87 K2.86
    wire K1.85 B.-
    wire K2.85 B.-
    wire K3.85 B.-
    wire B.+ K1.30
    wire K1.87 K2.30
    wire K2.87a B.-
    """
  expect state_of(list, "K1", "") fails Trouble { cause: :short(_), after: none, has_faults: false }
  expect state_of(list.replace("K3.87 K2.86", "B.+ K2.86"), "K1", "") == :on
}

test "the relay that's named keeps moving, however many moved before it" {
  var list = "battery B\n", feed = "B.+"
  for i in 0..each(1..12) {
    list.add("relay K{i}\nwire {feed} K{i}.86\nwire K{i}.85 B.-\nwire B.+ K{i}.30\n")
    feed = "K{i}.87"
  }

  car = read_car("{list}relay Z\nwire {feed} Z.30\nwire Z.87a Z.86\nwire Z.85 B.-")
  _ = run(car, [], Set()) catch trouble {
    expect trouble.cause is :restless(relay) and car.parts[relay].id == "Z"
    return
  }

  panic("a buzzer never settles")
}

test "is_consistent refuses readings that differ across a joint, and contacts that don't follow their coil" {
  car = read_car("battery B\n{holding}")
  good = worked_out(car, ["S=on"], [])
  expect good.is_consistent(car, Set())

  var bad = copy good
  match each(0..3) {
    0 => bad.readings[car.find_node("S.1") else panic("it's listed")] = :floating
    1 => bad.states[link_of(car, "K")] = :weak
    else => bad.positions[car.find_part("K") else panic("it's listed")] = off
  }

  expect not bad.is_consistent(car, Set())
}
