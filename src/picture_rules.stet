// What it means for a sheet's pieces to be a true picture of a Grid. Only claims use this.
import ./diagram { Scale, label_offset }
import ./findings { Findings }
import ./grid { Bus, Drop, End, Grid }
import ./junctions { Dot, is_true_dot, needs_dot }
import ./labels { Label, must_refer_to, reference_words }
import ./plan { Plan, has_true_labels }
import ./readouts
import ./svg { Line, Piece, Point, is_in_paragraph, is_ordinary }
import ./symbols
import ./wiring { Wiring }

pub spec fn is_picture_of(
  car: Wiring,
  grid: Grid,
  drop_labels: [Label],
  scale: Scale,
  pieces: [Piece],
) -> Bool {
  keeps_apart(scale.xs)
    and keeps_apart(scale.ys)
    and (every piece in pieces { belongs(grid, scale, piece) })
    and (every column in 1..scale.xs.size { shows_number(scale, column, pieces) })
    and drop_labels.size == grid.drops.size
    and (every i, drop in grid.drops { shows_drop(car, scale, drop, drop_labels[i].lines, pieces) })
    and (every bus in grid.buses { shows_bus(scale, bus, pieces) })
    and shows_dots(grid, scale, pieces)
}

pub spec fn keeps_apart(places: [Int]) -> Bool {
  every i in 0..places.size {
    every j in 0..i { places[j] < places[i] }
  }
}

pub spec fn is_at(scale: Scale, at: Point, column: Int, row: Int) -> Bool {
  scale.xs.get(column) == at.x and scale.ys.get(row) == at.y
}

// Each dot is one of the grid's junctions, and each line is the battery's or one of the grid's. The
// only text that's centred is a column's own number.
pub spec fn belongs(grid: Grid, scale: Scale, piece: Piece) -> Bool {
  match piece {
    :dot(at) => any dot: Dot {
      is_true_dot(grid, dot) and is_at(scale, at, dot.column, dot.row)
    }
    :text(_, _, :middle) => any column in 1..scale.xs.size { is_number(scale, column, piece) }
    :line(_, from, to) => is_upright_in(scale, 0, from, to)
      or (any bus in grid.buses { is_along_bus(scale, bus, from, to) })
      or any drop in grid.drops { is_along_drop(scale, drop, from, to) }
    else => true
  }
}

pub spec fn is_upright_in(scale: Scale, column: Int, from: Point, to: Point) -> Bool {
  scale.xs.get(column) == from.x and from.x == to.x
}

pub spec fn is_along_bus(scale: Scale, bus: Bus, from: Point, to: Point) -> Bool {
  is_at(scale, from, bus.left, bus.row) and is_at(scale, to, bus.right, bus.row)
}

pub spec fn is_along_drop(scale: Scale, drop: Drop, from: Point, to: Point) -> Bool {
  (some(top), some(bottom)) =
    (scale.ys.get(drop.top.row), scale.ys.get(drop.bottom.row)) else return false
  is_upright_in(scale, drop.column, from, to) and top <= from.y <= to.y <= bottom
}

// Whether there's room for a symbol between the drop's ends.
pub spec fn has_room(scale: Scale, drop: Drop) -> Bool {
  (some(above), some(below)) =
    (scale.ys.get(drop.band), scale.ys.get(drop.band + 1)) else return false
  drop.top.row <= drop.band < drop.bottom.row and below - above >= 2 * symbols.reach
}

pub spec fn is_number(scale: Scale, column: Int, piece: Piece) -> Bool {
  piece is :text(line, at, :middle)
    and scale.xs.get(column) == at.x
    and line.text == signed_decimal(column)
}

pub spec fn shows_number(scale: Scale, column: Int, pieces: [Piece]) -> Bool {
  any piece in pieces { is_number(scale, column, piece) }
}

pub spec fn shows_bus(scale: Scale, bus: Bus, pieces: [Piece]) -> Bool {
  bus.left >= bus.right or any piece in pieces {
    piece is :line(_, from, to) and is_along_bus(scale, bus, from, to)
  }
}

// A wire is one line from end to end. A part has a line from each end to its symbol, and its label
// beside that.
pub spec fn shows_drop(
  car: Wiring,
  scale: Scale,
  drop: Drop,
  lines: [Line],
  pieces: [Piece],
) -> Bool {
  x = scale.xs.get(drop.column) else return false
  (some(top), some(bottom)) =
    (scale.ys.get(drop.top.row), scale.ys.get(drop.bottom.row)) else return false
  if car.links.get(drop.link)?.role is some(:wire(_)) {
    return shows_upright(x, top, bottom, pieces)
  }

  (some(above), some(below)) =
    (scale.ys.get(drop.band), scale.ys.get(drop.band + 1)) else return false
  middle = (above + below) / 2
  shows_upright(x, top, middle - symbols.reach, pieces)
    and shows_part(x, middle, lines, pieces)
    and shows_upright(x, middle + symbols.reach, bottom, pieces)
}

pub spec fn shows_upright(x: Int, top: Int, bottom: Int, pieces: [Piece]) -> Bool {
  any piece in pieces {
    piece is :line(_, from, to) and from.x == x and to.x == x and from.y == top and to.y == bottom
  }
}

pub spec fn shows_part(x: Int, y: Int, lines: [Line], pieces: [Piece]) -> Bool {
  (any piece in pieces { piece is :symbol(_, at) and at.x == x and at.y == y })
    and every line in lines {
      any piece in pieces {
        is_in_paragraph(piece, line, x + label_offset, y, lines.size)
      }
    }
}

pub spec fn shows_dots(grid: Grid, scale: Scale, pieces: [Piece]) -> Bool {
  every drop in grid.drops {
    every bus in grid.buses {
      if needs_dot(grid, drop, bus) { shows_dot(scale, drop.column, bus.row, pieces) }
    }
  }
}

pub spec fn shows_dot(scale: Scale, column: Int, row: Int, pieces: [Piece]) -> Bool {
  any piece in pieces { piece is :dot(at) and is_at(scale, at, column, row) }
}

// The rule as an apprentice meets it. Wherever a contact and its coil are drawn, there's a number
// over each one's column, and the label beside the other names that very number.
pub spec fn references_agree(car: Wiring, grid: Grid, scale: Scale, pieces: [Piece]) -> Bool {
  every drop in grid.drops {
    every other in grid.drops {
      if must_refer_to(car, drop.link, other.link) {
        shows_number(scale, other.column, pieces) and every piece in pieces {
          if piece is :text(number, at, :middle) and scale.xs.get(other.column) == at.x {
            is_written_beside(
              scale,
              drop,
              reference_words(car, drop.link, other.link) + number.text,
              pieces,
            )
          }
        }
      }
    }
  }
}

spec fn is_written_beside(scale: Scale, drop: Drop, words: [u8], pieces: [Piece]) -> Bool {
  any piece in pieces {
    piece is :text(line, at, :start)
      and line.text == words
      and scale.xs.get(drop.column) == at.x - label_offset
  }
}

// The rule for dots, in pixels. Any line that touches a dot is a line of that dot's own node.
pub spec fn dots_join_only_their_own(grid: Grid, scale: Scale, pieces: [Piece]) -> Bool {
  every piece in pieces {
    if piece is :dot(at) {
      any dot: Dot {
        is_at(scale, at, dot.column, dot.row)
          and every other in pieces { stays_off_or_joins(grid, scale, dot, at, other) }
      }
    }
  }
}

spec fn stays_off_or_joins(grid: Grid, scale: Scale, dot: Dot, at: Point, piece: Piece) -> Bool {
  :line(_, from, to) = piece else return true
  not (from.x <= at.x <= to.x and from.y <= at.y <= to.y)
    or (any bus in grid.buses { is_along_bus(scale, bus, from, to) and bus.node == dot.node })
    or any drop in grid.drops {
      is_along_drop(scale, drop, from, to)
        and [drop.top, drop.bottom].has(End { node: dot.node, row: dot.row })
    }
}

pub proof fn dots_follow(grid: Grid, scale: Scale, pieces: [Piece]) {
  require keeps_apart(scale.xs),
    keeps_apart(scale.ys),
    every drop in grid.drops { drop.column >= 1 }
  require every piece in pieces { belongs(grid, scale, piece) }
  claim dots_join_only_their_own(grid, scale, pieces)
}

pub proof fn references_follow(car: Wiring, planned: Plan, scale: Scale, pieces: [Piece]) {
  require has_true_labels(car, planned), every drop in planned.grid.drops { drop.column >= 1 }
  require is_picture_of(car, planned.grid, planned.drop_labels, scale, pieces)
  claim references_agree(car, planned.grid, scale, pieces)
}

// Whether each symbol has the reading of its upper terminal to the left of its line and above it,
// and that of its lower one below. A load or a coil has its state level with it.
pub spec fn shows_readouts(
  car: Wiring,
  grid: Grid,
  scale: Scale,
  found: Findings,
  pieces: [Piece],
) -> Bool {
  every drop in grid.drops { shows_readouts_of(car, scale, found, drop, pieces) }
}

pub spec fn shows_readouts_of(
  car: Wiring,
  scale: Scale,
  found: Findings,
  drop: Drop,
  pieces: [Piece],
) -> Bool {
  link = car.links.get(drop.link) else return false
  if link.role is :wire(_) { return true }

  (some(x), some(above), some(below)) = (
    scale.xs.get(drop.column),
    scale.ys.get(drop.band),
    scale.ys.get(drop.band + 1),
  ) else return false
  y = (above + below) / 2
  (found.readings.get(drop.top.node) is some(upper)
      and shows_readout(upper.text, x, y - readouts.rise, pieces))
    and (link.role is :ground
      or (found.readings.get(drop.bottom.node) is some(lower)
        and shows_readout(lower.text, x, y + readouts.rise, pieces)))
    and (link.role is not :coil | :load(_)
      or (found.states.get(drop.link) is some(state) and shows_readout(state.name, x, y, pieces)))
}

pub spec fn shows_readout(words: [u8], x: Int, y: Int, pieces: [Piece]) -> Bool {
  any piece in pieces {
    piece is :text(line, at, :end) and line.text == words and x - 40 < at.x < x and at.y == y
  }
}

// The title and the notes can't spoil the picture.
pub proof fn ordinary_pieces_keep_it(
  car: Wiring,
  planned: Plan,
  scale: Scale,
  picture: [Piece],
  whole: [Piece],
) {
  require is_picture_of(car, planned.grid, planned.drop_labels, scale, picture)
  require every piece in picture { whole.has(piece) }
  require every piece in whole { is_ordinary(piece) or picture.has(piece) }
  claim is_picture_of(car, planned.grid, planned.drop_labels, scale, whole)
}
