// Draws a Grid, with columns and rows that are wide enough for its labels.
import markup
import ./colours
import ./findings { Findings }
import ./grid { Bus, Drop, Grid }
import ./junctions
import ./labels { Label }
import ./picture_rules {
  belongs, has_room, is_along_bus, is_along_drop, is_number, is_picture_of, keeps_apart, shows_bus,
  shows_upright, shows_dots, shows_drop, shows_number, shows_part,
}
import ./readouts
import ./svg { Piece, Point, is_ordinary }
import ./symbols
import ./wiring { Wiring, chassis, positive }

pub data Picture { pieces: List<Piece>, scale: Scale, right: Int, bottom: Int }

pub const gap = 8  // between a line and the text beside it
pub const label_offset = symbols.half_width + gap
const empty_band = 14
const wire_band = 38
const symbol_band = 80
const number_band = 44  // above and below the rails, for the columns' numbers

// Where the grid's columns and rows are. A column's stripe begins `indent` to the left of its line.
pub data Scale { xs: List<Int>, ys: List<Int>, indent: Int, pitch: Int }

// The middle of the battery's symbol, which is halfway between the rails.
pub fn Scale.battery_middle(self) -> Point {
  Point { x: @xs[0], y: (@ys[0] + @ys[@ys.size - 1]) / 2 }
}

// The middle of a drop's symbol, or of a wire's label.
pub fn Scale.middle_of(self, drop: Drop) -> Point {
  Point { x: @xs[drop.column], y: (@ys[drop.band] + @ys[drop.band + 1]) / 2 }
}

// With what an exercise has `found`, it draws the contacts as they stand, and leaves room for the
// readouts.
pub fn draw(
  car: Wiring,
  grid: Grid,
  drop_labels: [Label],
  found: Findings?,
  left: Int,
  top: Int,
) -> Picture {
  proved require drop_labels.size == grid.drops.size
  claim is_picture_of(car, grid, drop_labels, result.scale, result.pieces)

  battery = labels.of_battery(car)
  scale = measure(car, grid, drop_labels, battery, found is not none, left, top)
  (top_rail, bottom_rail) = (scale.ys[0], scale.ys[scale.ys.size - 1])
  bottom = bottom_rail + number_band
  Point { x, y: middle } = scale.battery_middle()
  pieces = draw_stripes(scale, top, bottom)
    + draw_part(symbols.battery(), battery, x, top_rail, middle, bottom_rail)
    + draw_links(car, grid, scale, drop_labels, found)
    + draw_dots(grid, scale)
  right = scale.xs[scale.xs.size - 1] - scale.indent + scale.pitch
  Picture { pieces, scale, right, bottom }
}

fn measure(
  car: Wiring,
  grid: Grid,
  drop_labels: [Label],
  battery: Label,
  has_readouts: Bool,
  left: Int,
  top: Int,
) -> Scale {
  claim keeps_apart(result.xs) and keeps_apart(result.ys)
  claim every drop in grid.drops { has_room(result, drop) }

  readout_width = if has_readouts { readouts.width() } else { 0 }
  part_band = if has_readouts { readouts.band } else { symbol_band }
  var indent = max(symbols.half_width + 2 * gap, readout_width + gap), label_width = 90
  for label in drop_labels {
    label_width = max(label_width, svg.widest(label.lines))
    for terminal in [label.top_terminal, label.bottom_terminal] {
      indent = max(indent, svg.width(terminal, :quiet) + 2 * gap)
    }
  }

  var last_row = 0, last_column = 0
  for bus in grid.buses {
    if splice_id(car, bus) is some(id) {
      indent = max(indent, readout_width + svg.width(id, :quiet) + 2 * gap)
    }

    last_row = max(last_row, bus.row)
    last_column = max(last_column, bus.right)
  }

  pitch = indent + label_offset + label_width + gap
  battery_x = left + symbols.half_width
  first_x = battery_x + label_offset + svg.widest(battery.lines) + 2 * gap + indent
  var xs: List<Int> = [battery_x]
  for column in 0..last_column {
    invariant keeps_apart(xs) and every x in xs { x < first_x + column * pitch }

    xs.push(first_x + column * pitch)
  }

  var bands = List.filled(last_row, empty_band)
  for i, drop in grid.drops {
    invariant every band in bands { band > 0 }
    invariant every earlier in grid.drops[..i] {
      0 <= earlier.band < bands.size and bands[earlier.band] >= wire_band
    }

    least = if car.links[drop.link].role is :wire(_) { wire_band } else { part_band }
    bands[drop.band] = max(bands[drop.band], max(least, height(drop_labels[i])))
  }

  bands[0] += max(height(battery) - bands.sum(), 0)
  var ys: List<Int> = [top + number_band]
  for row, band in bands {
    invariant keeps_apart(ys) and ys.size == row + 1
    invariant every above in 0..row { ys[above + 1] - ys[above] == bands[above] }

    ys.push(ys[row] + band)
  }

  Scale { xs, ys, indent, pitch }
}

fn height(label: Label) -> Int { label.lines.size * svg.line_height + 2 * gap }

pub fn splice_id(car: Wiring, bus: Bus) -> Text? {
  part = car.part_at(bus.node)
  if part.kind == :splice { part.id } else { none }
}

fn draw_stripes(scale: Scale, top: Int, bottom: Int) -> List<Piece> {
  claim every column in 1..scale.xs.size { shows_number(scale, column, result) }
  claim every piece in result {
    is_ordinary(piece) or any column in 1..scale.xs.size { is_number(scale, column, piece) }
  }

  var pieces = List<Piece>()
  for column in 1..scale.xs.size { pieces.append(draw_stripe(scale, column, top, bottom)) }

  pieces
}

fn draw_stripe(scale: Scale, column: Int, top: Int, bottom: Int) -> List<Piece> {
  claim shows_number(scale, column, result)
  claim every piece in result { is_ordinary(piece) or is_number(scale, column, piece) }

  x = scale.xs[column]
  class = if column % 2 == 1 { "odd" } else { "even" }
  var pieces: List<Piece> = [svg.rect(class, x - scale.indent, top, scale.pitch, bottom - top)]
  half = max(11, svg.width("{column}", :reference) / 2 + 4)
  for y in [top + 19, bottom - 19] {
    pieces.push(svg.rect("number", x - half, y - 11, 2 * half, 22))
    pieces.push(svg.text("{column}", :reference, x, y, :middle))
  }

  pieces
}

fn draw_dots(grid: Grid, scale: Scale) -> List<Piece> {
  claim every piece in result { belongs(grid, scale, piece) }
  claim shows_dots(grid, scale, result)

  junctions.dots(grid)
    .map(dot => Piece.dot(Point { x: scale.xs[dot.column], y: scale.ys[dot.row] }))
}

fn draw_links(
  car: Wiring,
  grid: Grid,
  scale: Scale,
  drop_labels: [Label],
  found: Findings?,
) -> List<Piece> {
  proved require drop_labels.size == grid.drops.size
  proved require keeps_apart(scale.ys) and every drop in grid.drops { has_room(scale, drop) }
  claim every piece in result { belongs(grid, scale, piece) }
  claim every i, drop in grid.drops { shows_drop(car, scale, drop, drop_labels[i].lines, result) }
  claim every bus in grid.buses { shows_bus(scale, bus, result) }

  var pieces = List<Piece>()
  for i, drop in grid.drops {
    invariant every j in 0..i {
      shows_drop(car, scale, grid.drops[j], drop_labels[j].lines, pieces)
    }

    pieces.append(draw_drop(car, scale, drop, drop_labels[i], found))
  }

  pieces + grid.buses.flat_map(bus => draw_bus(car, scale, bus))
}

fn draw_bus(car: Wiring, scale: Scale, bus: Bus) -> List<Piece> {
  claim shows_bus(scale, bus, result)
  claim every piece in result {
    is_ordinary(piece) or (piece is :line(_, from, to) and is_along_bus(scale, bus, from, to))
  }

  (left, y) = (scale.xs[bus.left], scale.ys[bus.row])
  var pieces = List<Piece>(), class = "wire"
  if bus.node == positive {
    class = "positive"
    pieces.push(svg.text("Battery +", :quiet, left, y - 12))
  } else if bus.node == chassis {
    class = "chassis"
    pieces.push(svg.text("Ground", :quiet, left, y + 12))
  }

  if bus.left < bus.right {
    pieces.push(svg.line(class, left, y, scale.xs[bus.right], y))
  }

  if splice_id(car, bus) is some(id) { pieces.push(svg.text(id, :quiet, left - gap, y, :end)) }
  pieces
}

fn draw_drop(car: Wiring, scale: Scale, drop: Drop, label: Label, found: Findings?) -> List<Piece> {
  proved require keeps_apart(scale.ys) and has_room(scale, drop)
  claim every piece in result {
    is_ordinary(piece) or (piece is :line(_, from, to) and is_along_drop(scale, drop, from, to))
  }

  claim shows_drop(car, scale, drop, label.lines, result)

  (top, bottom) = (scale.ys[drop.top.row], scale.ys[drop.bottom.row])
  Point { x, y: middle } = scale.middle_of(drop)
  link = car.links[drop.link]
  :wire(details) = link.role else {
    position = if found is some(shown) { shown.positions[car.owner_of(drop.link)] } else { 0 }
    shape = symbols.of_role(link.role, link.is_closed_in(position))
      else panic("all but a wire has a symbol")
    return draw_part(shape, label, x, top, middle, bottom)
  }

  [svg.line("wire", x, top, x, bottom)]
    + colours.sleeve(details, x, top, bottom)
    + svg.paragraph(label.lines, x + gap + 2, middle)
}

fn draw_part(shape: Html, label: Label, x: Int, top: Int, middle: Int, bottom: Int) -> List<Piece> {
  claim every piece in result {
    is_ordinary(piece)
      or (piece is :line(_, from, to)
        and from.x == x
        and to.x == x
        and ((from.y == top and to.y == middle - symbols.reach)
          or (from.y == middle + symbols.reach and to.y == bottom)))
  }

  claim shows_part(x, middle, label.lines, result)
  claim shows_upright(x, top, middle - symbols.reach, result)
  claim shows_upright(x, middle + symbols.reach, bottom, result)

  var pieces: List<Piece> = [
    svg.line("wire", x, top, x, middle - symbols.reach),
    svg.line("wire", x, middle + symbols.reach, x, bottom),
    :symbol(shape, Point { x, y: middle }),
  ]
  for (terminal, side) in [(label.top_terminal, -1), (label.bottom_terminal, 1)] {
    y = middle + side * (symbols.reach + 6)
    if not terminal.is_empty() {
      pieces.push(svg.text(terminal, :quiet, x - gap + 2, y, :end))
    }
  }

  pieces + svg.paragraph(label.lines, x + label_offset, middle)
}
