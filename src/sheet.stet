// Puts a whole lesson sheet together.
import ./circuit { Circuit, has_coils, has_path_for }
import ./columns { Columns }
import ./diagram
import ./grid { Grid, has_drop }
import ./labels
import ./layout
import ./notes
import ./paths { Path, all_links, carries_current, is_on_a_path, joins }
import ./pick { Pick }
import ./references { has_coil_of }
import ./sharing { Share, is_true_share }
import ./svg { Piece }
import ./tracer { Tracer }
import ./wiring { LinkId, Wiring }

const margin = 28
const header_height = 88
const least_notes_width = 620
const most_notes_width = 1000  // Longer lines would be hard to read.

const key =
  "Switches and relays are drawn at rest. Wires that cross are joined only where there's a dot."

// What a sheet has to show, and where that goes on the grid.
data Plan { circuit: Circuit, columns: Columns, grid: Grid, shares: List<Share> }

// Whether the grid has each link of the paths, between its own ends, and nothing else.
spec fn shows_just(car: Wiring, grid: Grid, paths: [Path]) -> Bool {
  (every path in paths {
    every link in all_links(path) { has_drop(grid, link) }
  })
    and every drop in grid.drops {
      is_on_a_path(paths, drop.link)
        and joins(car, drop.link, drop.top.node, drop.bottom.node)
        and drop.column >= 1
    }
}

fn place(car: Wiring, paths: [Path]) -> (Columns, Grid) {
  proved require every path in paths { carries_current(car, path) }
  claim shows_just(car, result.1, paths)
  claim every numbered in result.0.paths { paths.has(numbered.path) }

  numbered = columns.assign(paths)
  (numbered, layout.arrange(car, numbered))
}

proof fn coils_are_drawn(car: Wiring, extracted: Circuit, grid: Grid) {
  require shows_just(car, grid, extracted.paths)
  require every link in extracted.equipment { has_path_for(extracted.paths, link) }
  require every path in extracted.paths {
    carries_current(car, path) and has_coils(car, path, extracted.equipment)
  }

  claim every link in extracted.equipment { has_drop(grid, link) }
  claim every drop in grid.drops { has_coil_of(car, grid, drop.link) }

  prove every link in extracted.equipment { has_drop(grid, link) }
  prove every path in extracted.paths {
    every link in all_links(path) { has_coil_of(car, grid, link) }
  }
}

fn plan_for(car: Wiring, picked: [LinkId]) -> Plan {
  claim if succeeds { shows_just(car, result.grid, result.circuit.paths) }
  claim if succeeds {
    every link in picked { has_drop(result.grid, link) }
  }

  claim if succeeds {
    every drop in result.grid.drops { has_coil_of(car, result.grid, drop.link) }
  }

  // Each path that a note follows is a working one, and all of it is drawn.
  claim if succeeds {
    every numbered in result.columns.paths {
      carries_current(car, numbered.path) and result.circuit.paths.has(numbered.path)
    }
  }

  claim if succeeds {
    every share in result.shares {
      is_true_share(car, share)
        and has_drop(result.grid, share.point)
        and not has_drop(result.grid, share.path.load)
    }
  }

  tracer = Tracer(car)
  extracted = circuit.extract(car, tracer, picked)
  (numbered, grid) = place(car, extracted.paths)
  proof coils_are_drawn(car, extracted, grid)
  shares = sharing.shares(car, tracer, extracted)
  Plan { circuit: extracted, columns: numbered, grid, shares }
}

pub fn make(car: Wiring, picked: Pick) -> Text {
  Plan { columns: numbered, grid, shares, .. } = plan_for(car, picked.equipment)
  letters = notes.letters(car, grid, shares)
  drop_labels = grid.drops.map(drop => labels.of_drop(car, grid, drop, letters.get(drop.link)))
  picture = diagram.draw(car, grid, drop_labels, margin, header_height)

  subtitle = if car.vehicle.is_empty() { "Lesson sheet" } else { "{car.vehicle} · lesson sheet" }
  var pieces: List<Piece> = [
    svg.text(picked.title, :title, margin, 38),
    svg.text(subtitle, :plain, margin, 65),
  ]
  var right = margin + max(svg.width(picked.title, :title), svg.width(subtitle, :plain))
  var bottom = picture.bottom + 16
  pieces.extend(picture.pieces)
  pieces.push(svg.text(key, :quiet, margin, bottom))

  notes_width = (picture.right - margin).clamp(least_notes_width, most_notes_width)
  for section in [notes.on_paths(car, numbered.paths), notes.on_sharing(car, shares, letters)] {
    (section_right, section_bottom) = notes.draw(section, edit pieces, margin, bottom, notes_width)
    right = max(right, section_right)
    bottom = section_bottom
  }

  svg.document(picked.title, max(right, picture.right) + margin, bottom + margin, pieces)
}
