import ./helpers { link_of, parts_along, parts_named, read_car }
import ./path_model { involved_in, is_shorted, model_paths, wired_paths }
import ./pick { Pick }
import ./random_lists { random_list, random_parts, random_relay_list }
import ./samples { beam_and_fan, trainer, winch }

fn equipment_in(car: Wiring, id: Str) -> Text {
  circuit = extract(car, Tracer(car), [link_of(car, id)])
  circuit.paths.map(path => car.part_of(path.load).id).join(" ")
}

test "a circuit has the coils of its own relays, and of theirs" {
  expect equipment_in(trainer(), "H1") == "H1 K1"
  expect equipment_in(trainer(), "M1") == "M1 K3 K4"
  expect equipment_in(trainer(), "M3") == "M3 M3 K5 K6"
  expect equipment_in(trainer(), "E3") == "E3"
}

const relay_and_lamp = """
  battery B
  relay K
  load E
  wire B.+ K.30
  wire K.87 E.1
  wire E.2 B.-
  wire K.85 B.-
  """

test "a relay that holds itself in is traced once" {
  car = read_car("{relay_and_lamp}\nswitch Set\nwire B.+ Set.1\nwire Set.2 K.86\nwire K.87 K.86")
  expect equipment_in(car, "E") == "E E K K"
}

test "a circuit is refused if one of its coils can't work" {
  car = read_car(relay_and_lamp)
  expect equipment_in(car, "E") fails DeadEquipment { link: 0, is_wired: false }
}

test "nothing is said to have no working path when one runs through it" (seed: u64) {
  car = read_car(if each(true, false) { random_list(seed) } else { random_relay_list(seed) })
  if is_shorted(car) { return }

  tracer = Tracer(car)
  carrying_current = Set.of(model_paths(car).flat_map(path => path.links()))
  for picked in car.equipment() {
    _ = extract(car, tracer, [picked]) catch DeadEquipment(dead) {
      expect not carrying_current.has(dead.link)
      continue
    }

    expect carrying_current.has(picked)
  }
}

test "a pick is refused just if it, or a coil that it's wired through, can't work" (seed: u64) {
  car = read_car(if each(true, false) { random_list(seed) } else { random_relay_list(seed) })
  if is_shorted(car) { return }

  (tracer, wired) = (Tracer(car), wired_paths(car))
  working = Set.of(model_paths(car).map(path => path.load))
  for picked in car.equipment() {
    involved = involved_in(car, wired, [picked])
    _ = extract(car, tracer, [picked]) catch DeadEquipment(dead) {
      expect involved.has(dead.link) and not working.has(dead.link)
      continue
    }

    expect working.has_all(involved)
  }
}

// The parts that each path runs through.
fn narrowed(car: Wiring, ids: Str, omitted: Str) -> List<Text> {
  picked = Pick(car, ids.words().map(id => link_of(car, id)), parts_named(car, omitted))
  circuit = extract(car, Tracer(car), picked.equipment, picked.omitted)
  circuit.paths.map(path => parts_along(car, path))
}

test "a relay's circuit goes with its last contact, unless the relay was picked" {
  expect narrowed(read_car(beam_and_fan), "M1", "K1") == ["F3 S5 R1 M1 G1"]
  expect narrowed(trainer(), "H1 E3", "F1 H1") == ["F0 F3 S4 S5 E3 G101"]
  expect narrowed(trainer(), "H1 K1", "H1") == ["F0 S1 F2 K1 S2 G201"]
}

test "a path that only meets a wire at an omitted part's terminal stays" {
  expect narrowed(read_car(beam_and_fan), "K1", "S3") == ["F3 K1 S4 G2"]
}

test "a contact is never left without its coil, even where its load has another feed" {
  car = read_car(beam_and_fan)
  (coil, motor) = (link_of(car, "K1"), link_of(car, "M1"))
  _ = narrowed(car, "M1", "S3 S4") catch NoPathLeft(cut_off) {
    expect cut_off == NoPathLeft { link: coil, needed_by: motor }
    expect narrowed(car, "M1", "S3 S4 K1") == ["F3 S5 R1 M1 G1"]
    return
  }

  panic("it should have been refused")
}

test "a holding relay keeps its holding path if the switch that pulls it in is omitted" {
  expect narrowed(read_car(winch), "K1", "S1") == ["K1 K1 S2 G1"]
}

test "a coil that can't work is refused only while one of its contacts is left" {
  car = read_car("{relay_and_lamp}\nswitch S\nwire B.+ S.1\nwire S.2 E.1")
  expect narrowed(car, "E", "S") fails DeadEquipment { link: 0, is_wired: false }
  expect narrowed(car, each("E", "E K"), "K") == ["S E"]
}

test "omitting leaves the other paths, and is refused just if something that's needed has none" (
  seed: u64,
) {
  car = read_car(if each(true, false) { random_list(seed) } else { random_relay_list(seed) })
  if is_shorted(car) { return }

  (tracer, omitted, all) = (Tracer(car), random_parts(car, seed), model_paths(car))
  working = Set.of(all.map(path => path.load))
  left = all.filter(path => not path.runs_through(car, omitted))
  wired_left = wired_paths(car).filter(path => not path.runs_through(car, omitted))
  for picked in car.equipment() {
    if omitted.has(car.owner_of(picked)) { continue }

    needed = involved_in(car, left, [picked])
    dead = involved_in(car, wired_left, [picked]).difference(working)
    cut_off = needed.difference(Set.of(left.map(path => path.load)))
    circuit = extract(car, tracer, [picked], omitted) catch e {
      expect match e {
        DeadEquipment(refused) => dead.has(refused.link)
        NoPathLeft(refused) => dead.is_empty() and cut_off.has(refused.link)
      }

      continue
    }

    expect dead.is_empty() and cut_off.is_empty()
    expect Set.of(circuit.paths.flat_map(path => path.links()).map(link => Int(link)))
      == Set.of(left.filter(path => needed.has(path.load)).flat_map(path => path.links()))
  }
}
