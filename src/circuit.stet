// Cuts one circuit out of the wiring: the paths of the picked equipment, those of the coils that
// work its relays, those of the coils that work the relays in these, and so on. Any path that runs
// through an omitted part is left out.
import ./needs { can_work }
import ./paths { Path, all_links }
import ./tracer { Tracer }
import ./wiring { LinkId, PartId, Wiring, is_contact_of }

// A load or a coil that belongs on the sheet has no working path. If it `is_wired`, it has paths,
// but their needs can't be met.
pub data DeadEquipment { link: LinkId, is_wired: Bool }

// A load or a coil that belongs on the sheet has working paths, but each runs through an omitted
// part. Unless it was picked, it's a coil, and `needed_by` has a path through one of its contacts.
pub data NoPathLeft { link: LinkId, needed_by: LinkId? }

// Whether the link is one that's drawn as a symbol, and belongs to an omitted part.
pub spec fn is_omitted(car: Wiring, omitted: Set<PartId>, link: Int) -> Bool {
  found = car.links.get(link) else return false
  node = car.nodes.get(found.a) else return false
  found.role is not :wire(_) and omitted.has(node.part)
}

pub spec fn has_path_for(paths: [Path], equipment: Int) -> Bool {
  any path in paths { path.load == equipment }
}

// Whether `coils` has the coil of this link, if it's a relay's contact.
spec fn has_coil(car: Wiring, link: Int, coils: [LinkId]) -> Bool {
  if car.links.get(link) is some(found)
      and found.role is :contact(contact)
      and contact.coil is some(coil) {
    coils.has(coil)
  } else {
    true
  }
}

pub spec fn has_coils(car: Wiring, path: Path, coils: [LinkId]) -> Bool {
  every link in path.supply.links + path.ground.links { has_coil(car, link, coils) }
}

spec fn works_a_contact(car: Wiring, coil: LinkId, paths: [Path]) -> Bool {
  any path in paths {
    any link in path.supply.links + path.ground.links { is_contact_of(car, link, coil) }
  }
}

// `equipment` is what was picked, and then the coils. Each has at least one of the paths.
pub data Circuit { equipment: List<LinkId>, paths: List<Path> }

pub fn extract(
  car: Wiring,
  tracer: Tracer,
  picked: [LinkId],
  omitted: Set<PartId> = Set(),
) -> Circuit {
  claim if succeeds {
    every link in picked { result.equipment.has(link) }
  }

  claim if succeeds {
    every path in result.paths {
      every link in all_links(path) { not is_omitted(car, omitted, link) }
    }
  }

  claim if succeeds {
    every link in result.equipment { has_path_for(result.paths, link) }
  }

  claim if succeeds {
    every path in result.paths { has_coils(car, path, result.equipment) }
  }

  claim if succeeds {
    every path in result.paths { can_work(car, path) and result.equipment.has(path.load) }
  }

  // Nothing else is there but the circuits that work its relays.
  claim if succeeds {
    every link in result.equipment { picked.has(link) or works_a_contact(car, link, result.paths) }
  }

  refuse_dead(car, tracer, picked, omitted)

  follow_coils(car, in_drawing_order(tracer, picked), (link, so_far) => {
    found = tracer.region(car, link).without(car, omitted).covering_paths(car)
    if found.is_empty() {
      if omitted.is_empty() {
        panic("all that a working path can bring in was found to work")
      }

      fail no_path_left(car, link, picked, so_far)
    }

    if found.any(path => path.links().any(other => car.is_inside(other, omitted))) {
      panic("the search found a path through an omitted part")
    }

    found
  })
}

// Traces the `first` equipment, then the coil of each relay contact on the paths that this gives,
// and so on until no new coil is met. `trace` is given a load or a coil, and the paths so far.
pub fn follow_coils<E>(
  car: Wiring,
  first: [LinkId],
  trace: fn(LinkId, [Path]) -> List<Path> fails E,
) -> Circuit {
  var equipment = copy first, paths = List<Path>(), done = 0
  spec var each_gave_a_path = true  // This stays true for `extract`, whose claims need that.
  while done < equipment.size {
    invariant if each_gave_a_path {
      every i in 0..done { has_path_for(paths, equipment[i]) }
    }

    found = trace(equipment[done], paths)
    add_coils(car, found, edit equipment)
    paths.extend(found)
    spec each_gave_a_path =
      each_gave_a_path and found.size > 0 and paths[paths.size - 1].load == equipment[done]
    done += 1
  }

  Circuit { equipment, paths }
}

fn no_path_left(car: Wiring, link: LinkId, picked: [LinkId], paths: [Path]) -> NoPathLeft {
  if picked.has(link) { return NoPathLeft { link, needed_by: none } }

  needing = paths.first_where(path => path.links().any(other => car.links[other].coil() == link))
    else panic("only a contact brings in a coil that wasn't picked")
  NoPathLeft { link, needed_by: needing.load }
}

// No working path needs a relay whose coil can't work, so going by those alone would leave it off
// the sheet without a word. This follows the wired paths instead.
fn refuse_dead(car: Wiring, tracer: Tracer, picked: [LinkId], omitted: Set<PartId>) {
  involved = follow_coils(car, in_drawing_order(tracer, picked), (link, _) => {
    region = tracer.region(car, link)
    left = region.without(car, omitted)

    // The paths are wanted only for their relays, so a region with none is spared the search.
    wired = if left.may_use_relay(car) { left.wired_paths(car) } else { [] }
    if wired.is_empty() and not region.has_wired_path(car) {
      fail DeadEquipment { link, is_wired: false }
    }

    wired
  })

  // A coil comes after what it works, so this names the cause and not its effect.
  for link in involved.equipment.reversed() {
    if tracer.region(car, link).find(car, :anything) is none {
      fail DeadEquipment { link, is_wired: true }
    }
  }
}

// A series load that's picked with something that it serves goes last, so that a motor is drawn the
// same way whether or not its resistor is picked too.
fn in_drawing_order(tracer: Tracer, picked: [LinkId]) -> List<LinkId> {
  claim every link in picked { result.has(link) }
  claim every link in result { picked.has(link) }

  all = Set.of(picked)
  picked.sorted_by(link => tracer.ways.may_serve(link).any(served => all.has(served)))
}

fn add_coils(car: Wiring, paths: [Path], edit equipment: List<LinkId>) {
  claim (old equipment).is_prefix_of(equipment)
  claim every path in paths { has_coils(car, path, equipment) }
  claim every link in equipment {
    (old equipment).has(link) or works_a_contact(car, link, paths)
  }

  for path in paths {
    for link in path.supply.links + path.ground.links {
      if car.links[link].coil() is some(coil) { _ = equipment.push_unique(coil) }
    }
  }
}
