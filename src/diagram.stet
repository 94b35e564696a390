// Draws a Grid, with columns and rows that are wide enough for its labels.
import markup
import ./colours
import ./grid { Bus, Drop, Grid }
import ./junctions
import ./labels { Label }
import ./svg { Piece, Point }
import ./symbols
import ./wiring { Wiring, chassis, positive }

pub data Picture { pieces: List<Piece>, right: Int, bottom: Int }

const gap = 8  // between a line and the text beside it
const label_offset = symbols.half_width + gap
const empty_band = 14
const wire_band = 38
const symbol_band = 80
const number_band = 44  // above and below the rails, for the columns' numbers

// Where the grid's columns and rows are. A column's stripe begins `indent` to the left of its line.
type Scale { xs: List<Int>, ys: List<Int>, indent: Int, pitch: Int }

// `drop_labels` has a label for each of the grid's drops.
pub fn draw(car: Wiring, grid: Grid, drop_labels: [Label], left: Int, top: Int) -> Picture {
  battery = labels.of_battery(car)
  scale = measure(car, grid, drop_labels, battery, left, top)
  (top_rail, bottom_rail) = (scale.ys[0], scale.ys[scale.ys.size - 1])
  bottom = bottom_rail + number_band

  var pieces = List<Piece>()
  for column in 1..scale.xs.size { pieces.append(draw_stripe(scale, column, top, bottom)) }

  pieces.append(
    draw_part(
      symbols.battery(),
      battery,
      scale.xs[0],
      top_rail,
      (top_rail + bottom_rail) / 2,
      bottom_rail,
    )
  )
  for i, drop in grid.drops { pieces.append(draw_drop(car, scale, drop, drop_labels[i])) }
  for bus in grid.buses { pieces.append(draw_bus(car, scale, bus)) }
  for dot in junctions.dots(grid) {
    pieces.push(:dot(Point { x: scale.xs[dot.column], y: scale.ys[dot.row] }))
  }

  Picture { pieces, right: scale.xs[scale.xs.size - 1] - scale.indent + scale.pitch, bottom }
}

fn measure(
  car: Wiring,
  grid: Grid,
  drop_labels: [Label],
  battery: Label,
  left: Int,
  top: Int,
) -> Scale {
  var indent = symbols.half_width + 2 * gap, label_width = 90
  for label in drop_labels {
    label_width = max(label_width, svg.widest(label.lines))
    for terminal in [label.top_terminal, label.bottom_terminal] {
      indent = max(indent, svg.width(terminal, :quiet) + 2 * gap)
    }
  }

  var last_row = 0, last_column = 0
  for bus in grid.buses {
    if splice_id(car, bus) is some(id) { indent = max(indent, svg.width(id, :quiet) + 2 * gap) }
    last_row = max(last_row, bus.row)
    last_column = max(last_column, bus.right)
  }

  pitch = indent + label_offset + label_width + gap
  battery_x = left + symbols.half_width
  first_x = battery_x + label_offset + svg.widest(battery.lines) + 2 * gap + indent
  var xs: List<Int> = [battery_x]
  for column in 0..last_column { xs.push(first_x + column * pitch) }

  var bands = List.filled(last_row, empty_band)
  for i, drop in grid.drops {
    least = if car.links[drop.link].role is :wire(_) { wire_band } else { symbol_band }
    bands[drop.band] = max(bands[drop.band], max(least, height(drop_labels[i])))
  }

  bands[0] += max(height(battery) - bands.sum(), 0)
  var ys: List<Int> = [top + number_band]
  for row, band in bands { ys.push(ys[row] + band) }
  Scale { xs, ys, indent, pitch }
}

fn height(label: Label) -> Int { label.lines.size * svg.line_height + 2 * gap }

fn splice_id(car: Wiring, bus: Bus) -> Text? {
  part = car.parts[car.nodes[bus.node].part]
  if part.kind == :splice { part.id } else { none }
}

fn draw_stripe(scale: Scale, column: Int, top: Int, bottom: Int) -> List<Piece> {
  x = scale.xs[column]
  class = if column % 2 == 1 { "odd" } else { "even" }
  var pieces: List<Piece> = [svg.rect(class, x - scale.indent, top, scale.pitch, bottom - top)]
  half = max(11, svg.width("{column}", :reference) / 2 + 4)
  for y in [top + 19, bottom - 19] {
    pieces.push(svg.rect("number", x - half, y - 11, 2 * half, 22))
    pieces.push(svg.text("{column}", :reference, x, y, :middle))
  }

  pieces
}

fn draw_bus(car: Wiring, scale: Scale, bus: Bus) -> List<Piece> {
  (left, y) = (scale.xs[bus.left], scale.ys[bus.row])
  var pieces = List<Piece>(), class = "wire"
  if bus.node == positive {
    class = "positive"
    pieces.push(svg.text("Battery +", :quiet, left, y - 12))
  } else if bus.node == chassis {
    class = "chassis"
    pieces.push(svg.text("Ground", :quiet, left, y + 12))
  }

  if bus.left < bus.right {
    pieces.push(svg.line(class, left, y, scale.xs[bus.right], y))
  }

  if splice_id(car, bus) is some(id) { pieces.push(svg.text(id, :quiet, left - gap, y, :end)) }
  pieces
}

fn draw_drop(car: Wiring, scale: Scale, drop: Drop, label: Label) -> List<Piece> {
  (x, top, bottom) = (scale.xs[drop.column], scale.ys[drop.top.row], scale.ys[drop.bottom.row])
  middle = (scale.ys[drop.band] + scale.ys[drop.band + 1]) / 2
  role = car.links[drop.link].role
  :wire(details) = role else {
    shape = symbols.of_role(role) else panic("all but a wire has a symbol")
    return draw_part(shape, label, x, top, middle, bottom)
  }

  [svg.line("wire", x, top, x, bottom)]
    + colours.sleeve(details, x, top, bottom)
    + svg.paragraph(label.lines, x + gap + 2, middle)
}

fn draw_part(shape: Html, label: Label, x: Int, top: Int, middle: Int, bottom: Int) -> List<Piece> {
  var pieces: List<Piece> = [
    svg.line("wire", x, top, x, middle - symbols.reach),
    svg.line("wire", x, middle + symbols.reach, x, bottom),
    :symbol(shape, Point { x, y: middle }),
  ]
  for (terminal, side) in [(label.top_terminal, -1), (label.bottom_terminal, 1)] {
    y = middle + side * (symbols.reach + 6)
    if not terminal.is_empty() {
      pieces.push(svg.text(terminal, :quiet, x - gap + 2, y, :end))
    }
  }

  pieces + svg.paragraph(label.lines, x + label_offset, middle)
}
