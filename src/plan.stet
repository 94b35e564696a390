// Works out all that a sheet says. Each step has its own claims, and those here join them up.
import ./circuit { Circuit, has_coils, has_path_for, is_omitted }
import ./columns { Columns }
import ./grid { Grid, has_drop }
import ./labels { Label, is_true_label }
import ./layout
import ./needs { can_work }
import ./notes { Section, are_true_letters, are_true_notes }
import ./omissions
import ./paths { Path, all_links, carries_current, is_on_a_path, joins }
import ./pick { Pick }
import ./references { has_coil_of }
import ./sharing { Share, is_true_share }
import ./tracer { Tracer }
import ./wiring { LinkId, PartId, Wiring }

pub data Plan {
  circuit: Circuit,
  columns: Columns,
  grid: Grid,
  shares: List<Share>,
  letters: Map<LinkId, Text>,
  drop_labels: List<Label>,  // There's one for each of the grid's drops.
  path_notes: Section,
  sharing_notes: Section,
  left_off: List<PartId>,  // The omitted parts that the sheet names.
}

pub spec fn has_true_labels(car: Wiring, plan: Plan) -> Bool {
  plan.drop_labels.size == plan.grid.drops.size and every i, drop in plan.grid.drops {
    is_true_label(car, plan.grid, drop, plan.letters.get(drop.link), plan.drop_labels[i])
  }
}

// Whether the grid has each link of the paths, between its own ends, and nothing else.
pub spec fn shows_just(car: Wiring, grid: Grid, paths: [Path]) -> Bool {
  (every path in paths {
    every link in all_links(path) { has_drop(grid, link) }
  })
    and every drop in grid.drops {
      is_on_a_path(paths, drop.link)
        and joins(car, drop.link, drop.top.node, drop.bottom.node)
        and drop.column >= 1
    }
}

fn place(car: Wiring, paths: [Path]) -> (Columns, Grid) {
  proved require every path in paths { carries_current(car, path) }
  claim shows_just(car, result.1, paths)
  claim every numbered in result.0.paths { paths.has(numbered.path) }

  numbered = columns.assign(paths)
  (numbered, layout.arrange(car, numbered))
}

proof fn coils_are_drawn(car: Wiring, extracted: Circuit, grid: Grid) {
  require shows_just(car, grid, extracted.paths)
  require every link in extracted.equipment { has_path_for(extracted.paths, link) }
  require every path in extracted.paths {
    carries_current(car, path) and has_coils(car, path, extracted.equipment)
  }

  claim every link in extracted.equipment { has_drop(grid, link) }
  claim every drop in grid.drops { has_coil_of(car, grid, drop.link) }

  prove every link in extracted.equipment { has_drop(grid, link) }
  prove every path in extracted.paths {
    every link in all_links(path) { has_coil_of(car, grid, link) }
  }
}

pub fn work_out(car: Wiring, picked: Pick) -> Plan {
  claim if succeeds { shows_just(car, result.grid, result.circuit.paths) }

  // `Pick.new` claims that this is all that was picked and not omitted.
  claim if succeeds {
    every link in picked.equipment { has_drop(result.grid, link) }
  }

  claim if succeeds {
    every drop in result.grid.drops { not is_omitted(car, picked.omitted, drop.link) }
  }

  claim if succeeds {
    every drop in result.grid.drops { has_coil_of(car, result.grid, drop.link) }
  }

  // Each path that a note follows is a working one, and all of it is drawn.
  claim if succeeds {
    every numbered in result.columns.paths {
      can_work(car, numbered.path) and result.circuit.paths.has(numbered.path)
    }
  }

  claim if succeeds {
    every share in result.shares {
      is_true_share(car, share)
        and has_drop(result.grid, share.point)
        and not has_drop(result.grid, share.path.load)
    }
  }

  // The labels and the notes go by the same letters.
  claim if succeeds { are_true_letters(result.grid, result.shares, result.letters) }
  claim if succeeds { has_true_labels(car, result) }
  claim if succeeds {
    are_true_notes(car, result.shares, result.letters, result.sharing_notes.notes)
  }

  tracer = Tracer(car)
  extracted = circuit.extract(car, tracer, picked.equipment, picked.omitted)
  (numbered, grid) = place(car, extracted.paths)
  proof coils_are_drawn(car, extracted, grid)
  shares = sharing.shares(car, tracer, extracted)
  letters = notes.letters(car, grid, shares)
  Plan {
    circuit: extracted,
    columns: numbered,
    grid,
    shares,
    letters,
    drop_labels: grid.drops.map(drop => labels.of_drop(car, grid, drop, letters.get(drop.link))),
    path_notes: notes.on_paths(car, tracer, numbered.paths),
    sharing_notes: notes.on_sharing(car, shares, letters),
    left_off: omissions.left_off(car, tracer, picked.matched, picked.omitted),
  }
}
