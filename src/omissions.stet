// The parts that the master leaves off a sheet.
import ./circuit
import ./refusals { Refusal }
import ./tracer { Tracer }
import ./wiring { LinkId, PartId, Wiring }

pub fn read_options(car: Wiring, ids: [Text]) -> Set<PartId> {
  var omitted = Set<PartId>()
  for id in ids {
    found = car.find_part(id)
      else fail Refusal { message: "--omit {id}: the list has no part {id}" }
    part = car.parts[found]
    if part.kind is :battery | :splice | :ground {
      fail Refusal {
        message: "--omit {id}: {part.id} is a {part.kind.name}, and only a fuse, a switch, a relay or a load can be omitted",
      }
    }

    omitted.add(found)
  }

  omitted
}

// The omitted parts that would otherwise have had a symbol, in the list's order.
pub fn left_off(
  car: Wiring,
  tracer: Tracer,
  picked: [LinkId],
  omitted: Set<PartId>,
) -> List<PartId> {
  if omitted.is_empty() { return [] }

  // If the whole sheet would be refused, omitting has taken away something that can't work, and
  // that mustn't go without a word.
  links = circuit.extract(car, tracer, picked).paths.flat_map(path => path.links()) catch _ {
    links_if_set_by_hand(car, tracer, picked)
  }

  inside = links.filter(link => car.is_inside(link, omitted))
  Set.of(inside.map(link => car.owner_of(link))).keys().sorted()
}

// What was picked, and all that would be drawn with it if relays could be set by hand.
fn links_if_set_by_hand(car: Wiring, tracer: Tracer, picked: [LinkId]) -> List<LinkId> {
  wired = circuit.follow_coils(car, picked, (link, _) => tracer.region(car, link).wired_paths(car))
  picked + wired.paths.flat_map(path => path.links())
}
