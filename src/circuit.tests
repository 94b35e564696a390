import graph
import ./helpers {
  is_shorted, link_of, model_paths, random_list, random_relay_list, read_car, trainer, wired_paths,
}

fn equipment_in(car: Wiring, id: Str) -> Text {
  circuit = extract(car, Tracer(car), [link_of(car, id)])
  circuit.paths.map(path => car.part_of(path.load).id).join(" ")
}

test "a circuit has the coils of its own relays, and of theirs" {
  expect equipment_in(trainer(), "H1") == "H1 K1"
  expect equipment_in(trainer(), "M1") == "M1 K3 K4"
  expect equipment_in(trainer(), "M3") == "M3 M3 K5 K6"
  expect equipment_in(trainer(), "E3") == "E3"
}

const relay_and_lamp = """
  battery B
  relay K
  load E
  wire B.+ K.30
  wire K.87 E.1
  wire E.2 B.-
  wire K.85 B.-
  """

test "a relay that holds itself in is traced once" {
  car = read_car("{relay_and_lamp}\nswitch Set\nwire B.+ Set.1\nwire Set.2 K.86\nwire K.87 K.86")
  expect equipment_in(car, "E") == "E E K K"
}

test "a circuit is refused if one of its coils can't work" {
  car = read_car(relay_and_lamp)
  expect equipment_in(car, "E") fails DeadEquipment { link: 0, is_wired: false }
}

test "nothing is said to have no working path when one runs through it" (seed: u64) {
  car = read_car(if each(true, false) { random_list(seed) } else { random_relay_list(seed) })
  if is_shorted(car) { return }

  tracer = Tracer(car)
  carrying_current = Set.of(model_paths(car).flat_map(path => path.links()))
  for picked in car.equipment() {
    _ = extract(car, tracer, [picked]) catch dead {
      expect not carrying_current.has(dead.link)
      continue
    }

    expect carrying_current.has(picked)
  }
}

test "a pick is refused just if it, or a coil that it's wired through, can't work" (seed: u64) {
  car = read_car(if each(true, false) { random_list(seed) } else { random_relay_list(seed) })
  if is_shorted(car) { return }

  (tracer, wired) = (Tracer(car), wired_paths(car))
  working = Set.of(model_paths(car).map(path => path.load))
  for picked in car.equipment() {
    involved = graph.reachable([Int(picked)], load => {
      links = wired.filter(path => path.load == load).flat_map(path => path.links())
      links.filter_map(link => car.links[link].coil()).map(coil => Int(coil))
    })

    _ = extract(car, tracer, [picked]) catch dead {
      expect involved.has(dead.link) and not working.has(dead.link)
      continue
    }

    expect working.has_all(involved)
  }
}
