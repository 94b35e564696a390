// Puts a whole lesson sheet together.
import markup
import ./circuit
import ./columns
import ./diagram
import ./labels
import ./layout
import ./notes
import ./pick { Pick }
import ./sharing
import ./svg
import ./tracer { Tracer }
import ./wiring { Wiring }

const margin = 28
const header_height = 88
const least_notes_width = 620
const most_notes_width = 1000  // Longer lines would be hard to read.

const key =
  "Switches and relays are drawn at rest. Wires that cross are joined only where there's a dot."

pub fn make(car: Wiring, picked: Pick) -> Text {
  tracer = Tracer(car)
  extracted = circuit.extract(car, tracer, picked.equipment)
  numbered = columns.assign(extracted.paths)
  grid = layout.arrange(car, numbered)
  shares = sharing.shares(car, tracer, extracted)
  letters = notes.letters(car, grid, shares)
  drop_labels = grid.drops.map(drop => labels.of_drop(car, grid, drop, letters.get(drop.link)))
  picture = diagram.draw(car, grid, drop_labels, margin, header_height)

  subtitle = if car.vehicle.is_empty() { "Lesson sheet" } else { "{car.vehicle} · lesson sheet" }
  var pieces: List<Html> = [
    svg.text(picked.title, :title, margin, 38),
    svg.text(subtitle, :plain, margin, 65),
  ]
  var right = margin + max(svg.width(picked.title, :title), svg.width(subtitle, :plain))
  var bottom = picture.bottom + 16
  pieces.extend(picture.pieces)
  pieces.push(svg.text(key, :quiet, margin, bottom))

  notes_width = (picture.right - margin).clamp(least_notes_width, most_notes_width)
  for section in [notes.on_paths(car, numbered.paths), notes.on_sharing(car, shares, letters)] {
    (section_right, section_bottom) = notes.draw(section, edit pieces, margin, bottom, notes_width)
    right = max(right, section_right)
    bottom = section_bottom
  }

  svg.document(picked.title, max(right, picture.right) + margin, bottom + margin, pieces)
}
