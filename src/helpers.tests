// Reads a list, and looks up its parts and circuits.
import ./circuit { Circuit }
import ./path_model { is_shorted }
import ./paths { Path }
import ./reader
import ./samples { trainer }
import ./tracer { Tracer }
import ./wiring { Wiring }

pub fn read_car(text: Str) -> Wiring {
  reader.read_wiring(text) catch e { panic("line {e.line else 0}: {e.message}") }
}

pub fn parts_named(car: Wiring, ids: Str) -> Set<Size> {
  Set.of(ids.words().map(id => car.find_part(id) else panic("no such part")))
}

// The load, coil, fuse or ground link of the part with this id.
pub fn link_of(car: Wiring, id: Str) -> Size {
  inside_parts = car.links_where(link => link.role is not :wire(_) | :contact(_))
  inside_parts.first_where(link => car.part_of(link).id == id) else panic("no such part")
}

// The ids of the parts that the path runs through, such as "F1 S1 E1 G1".
pub fn parts_along(car: Wiring, path: Path) -> Text {
  inside_parts = path.links().filter(link => car.links[link].role is not :wire(_))
  inside_parts.map(link => car.part_of(link).id).join(" ")
}

// The working paths of the first load in the list, each as the parts that it runs through.
pub fn paths_of_first_load(list: Str) -> List<Text> {
  car = read_car(list)
  load = car.links_where(link => link.role is :load(_))[0]
  Tracer(car).region(car, load).covering_paths(car).map(path => parts_along(car, path))
}

// The circuit of all the working equipment in a random vehicle, or with `is_single`, of just one
// piece. It's none if that can't be drawn.
pub fn random_circuit(car: Wiring, is_single: Bool) -> Circuit? {
  if is_shorted(car) { return none }

  tracer = Tracer(car) catch _ { panic("the wiring has no short") }
  drawable = car.equipment().filter(link => {
    _ = circuit.extract(car, tracer, [link]) catch _ { return false }
    true
  })

  if drawable.is_empty() { return none }

  picked = if is_single { drawable[..1] } else { drawable[..] }
  circuit.extract(car, tracer, picked) catch _ { panic("each can be drawn by itself") }
}

pub fn trainer_circuit(ids: Str) -> Circuit {
  car = trainer()
  picked = ids.words().map(id => link_of(car, id))
  circuit.extract(car, Tracer(car), picked) catch _ { panic("all of the trainer works") }
}
