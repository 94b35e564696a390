// An exercise's readings and states, each in a box to the left of the line that it belongs to.
import ./currents { Reading }
import ./diagram { Scale, gap, splice_id }
import ./findings { Findings }
import ./grid { Bus, Drop, Grid }
import ./picture_rules { shows_readouts, shows_readouts_of }
import ./svg { Line, Piece, is_ordinary }
import ./symbols
import ./wiring { NodeId, Wiring, chassis, positive }

const box_height = 13
const padding = 4

// From a symbol's middle to a terminal's reading, which is beyond the terminal's number.
pub const rise = symbols.reach + 21

// The height of a symbol with its readings.
pub const band = 2 * (rise + box_height + 2)

// The room that any reading needs. A state needs less, though it's beyond a symbol.
pub fn width() -> Int {
  (Reading.all.map(reading => box_width(Line { text: reading.text, style: :reading })).max() else 0)
    + gap
}

fn box_width(line: Line) -> Int { svg.width(line.text, line.style) + 2 * padding }

fn boxed(line: Line, right: Int, y: Int) -> List<Piece> {
  claim every piece in result { is_ordinary(piece) }

  // Only a column's number may be centred text, so this is set in from the right. A long word's
  // width errs further on the wide side.
  (wide, inset) = (box_width(line), if line.text.size > 4 { 9 } else { 6 })
  [
    svg.rect("{line.style.name}-box", right - wide, y - box_height / 2, wide, box_height),
    svg.text(line.text, line.style, right - inset, y, :end),
  ]
}

fn reading_at(found: Findings, node: NodeId, right: Int, y: Int) -> List<Piece> {
  boxed(Line { text: found.readings[node].text, style: :reading }, right, y)
}

pub fn draw(car: Wiring, grid: Grid, scale: Scale, found: Findings) -> List<Piece> {
  claim every piece in result { is_ordinary(piece) }
  claim shows_readouts(car, grid, scale, found, result)

  svg.Point { x, y: middle } = scale.battery_middle()
  reading_at(found, positive, x - gap, middle - rise)
    + reading_at(found, chassis, x - gap, middle + rise)
    + grid.drops.flat_map(drop => at_symbol(car, scale, found, drop))
    + grid.buses.flat_map(bus => at_splice(car, scale, found, bus))
}

fn at_symbol(car: Wiring, scale: Scale, found: Findings, drop: Drop) -> List<Piece> {
  claim every piece in result { is_ordinary(piece) }
  claim shows_readouts_of(car, scale, found, drop, result)

  link = car.links[drop.link]
  if link.role is :wire(_) { return [] }

  svg.Point { x, y: middle } = scale.middle_of(drop)
  var pieces = reading_at(found, drop.top.node, x - gap, middle - rise)

  // A ground point has just one reading, and the chassis is below it.
  if link.role is not :ground {
    pieces.append(reading_at(found, drop.bottom.node, x - gap, middle + rise))
  }

  if link.is_equipment() {
    state = Line { text: found.states[drop.link].name, style: :state }
    pieces.append(boxed(state, x - symbols.half_width - 2, middle))
  }

  pieces
}

fn at_splice(car: Wiring, scale: Scale, found: Findings, bus: Bus) -> List<Piece> {
  id = splice_id(car, bus) else return []
  right = scale.xs[bus.left] - gap - svg.width(id, :quiet) - padding
  reading_at(found, bus.node, right, scale.ys[bus.row])
}
