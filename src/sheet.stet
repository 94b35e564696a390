// Puts a whole lesson sheet together.
import ./circuit
import ./columns
import ./diagram
import ./labels
import ./layout
import ./pick { Pick }
import ./svg
import ./tracer { Tracer }
import ./wiring { Wiring }

const margin = 28
const header_height = 88

pub fn make(car: Wiring, picked: Pick) -> Text {
  tracer = Tracer(car)
  extracted = circuit.extract(car, tracer, picked.equipment)
  numbered = columns.assign(extracted.paths)
  grid = layout.arrange(car, numbered)
  drop_labels = grid.drops.map(drop => labels.of_drop(car, grid, drop))
  picture = diagram.draw(car, grid, drop_labels, margin, header_height)

  subtitle = if car.vehicle.is_empty() { "Lesson sheet" } else { "{car.vehicle} · lesson sheet" }
  header = [svg.text(picked.title, :title, margin, 38), svg.text(subtitle, :plain, margin, 65)]
  right =
    max(picture.right, margin + max(svg.width(picked.title, :title), svg.width(subtitle, :plain)))
  svg.document(picked.title, right + margin, picture.bottom + margin, header[..] + picture.pieces)
}
