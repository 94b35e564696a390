// Puts a whole lesson sheet together.
import ./diagram { Scale }
import ./findings { Findings }
import ./notes
import ./picture_rules {
  dots_follow, dots_join_only_their_own, is_picture_of, ordinary_pieces_keep_it, references_agree,
  references_follow, shows_readouts,
}
import ./plan { Plan, has_true_labels, shows_just }
import ./readouts
import ./svg { Piece, is_ordinary }
import ./wiring { Wiring }

const margin = 28
const header_height = 88
const least_notes_width = 620
const most_notes_width = 1000  // Longer lines would be hard to read.

const at_rest = "Switches and relays are drawn at rest."
const as_set = "Contacts are drawn as they now stand, as if all were sound."
const crossings = "Wires that cross are joined only where there's a dot."

data Sheet { pieces: List<Piece>, scale: Scale, width: Int, height: Int }

// With what an exercise has `found`, the sheet is that exercise's.
pub fn make(car: Wiring, planned: Plan, found: Findings?, title: Str) -> Text {
  proved require shows_just(car, planned.grid, planned.circuit.paths)
    and has_true_labels(car, planned)

  sheet = compose(car, planned, found, title)
  svg.document(title, sheet.width, sheet.height, sheet.pieces, has_readouts: found is not none)
}

fn compose(car: Wiring, planned: Plan, found: Findings?, title: Str) -> Sheet {
  proved require shows_just(car, planned.grid, planned.circuit.paths)
    and has_true_labels(car, planned)
  claim is_picture_of(car, planned.grid, planned.drop_labels, result.scale, result.pieces)
  claim if found is some(shown) {
    shows_readouts(car, planned.grid, result.scale, shown, result.pieces)
  }

  claim references_agree(car, planned.grid, result.scale, result.pieces) by {
    references_follow(car, planned, result.scale, result.pieces)
  }

  claim dots_join_only_their_own(planned.grid, result.scale, result.pieces) by {
    dots_follow(planned.grid, result.scale, result.pieces)
  }

  picture = diagram.draw(car, planned.grid, planned.drop_labels, found, margin, header_height)

  subtitle = if car.vehicle.is_empty() { "Lesson sheet" } else { "{car.vehicle} · lesson sheet" }
  var pieces: List<Piece> = [
    svg.text(title, :title, margin, 38),
    svg.text(subtitle, :plain, margin, 65),
  ]
  var right = margin + max(svg.width(title, :title), svg.width(subtitle, :plain))
  var bottom = picture.bottom + 16
  pieces.extend(picture.pieces)
  if found is some(shown) {
    pieces.append(readouts.draw(car, planned.grid, picture.scale, shown))
  }

  pieces.push(
    svg.text("{if found is none { at_rest } else { as_set }} {crossings}", :quiet, margin, bottom)
  )

  if not planned.left_off.is_empty() {
    titles = planned.left_off.map(part => car.parts[part].title())
    line = "Omitted from this sheet: {titles.join("; ")}."
    bottom += svg.line_height + 5
    right = max(right, margin + svg.width(line, :plain))
    pieces.push(svg.text(line, :plain, margin, bottom))
  }

  notes_width = (picture.right - margin).clamp(least_notes_width, most_notes_width)
  exercise_notes = found.map(shown => notes.on_exercise(car, shown)) else []
  for section in exercise_notes + [planned.path_notes, planned.sharing_notes] {
    (section_right, section_bottom) = notes.draw(section, edit pieces, margin, bottom, notes_width)
    right = max(right, section_right)
    bottom = section_bottom
  }

  proof ordinary_pieces_keep_it(car, planned, picture.scale, picture.pieces, pieces)
  Sheet {
    pieces,
    scale: picture.scale,
    width: max(right, picture.right) + margin,
    height: bottom + margin,
  }
}
