import ./grid { End }

// A drop whose ends are nodes with the same numbers as their rows.
fn drop(link: Size, column: Int, top: Size, bottom: Size) -> Drop {
  Drop {
    link,
    column,
    top: End { node: top, row: top },
    bottom: End { node: bottom, row: bottom },
    band: top,
  }
}

fn bus(row: Size, left: Int, right: Int) -> Bus { Bus { node: row, row, left, right } }

// +---o---+
// |   |   |
// o---|---o
// |   |   |
// +---o---+
test "a branch gets a dot, and a bend or a crossing doesn't" {
  grid = Grid {
    buses: [bus(0, 1, 3), bus(1, 1, 3), bus(2, 1, 3)],
    drops: [
      drop(0, 1, 0, 1),
      drop(1, 1, 1, 2),
      drop(2, 2, 0, 2),
      drop(3, 3, 0, 1),
      drop(4, 3, 1, 2),
    ],
  }

  expect dots(grid).map(dot => (dot.column, dot.row)) == [(1, 1), (2, 0), (2, 2), (3, 1)]
}

test "two links in a line get no dot" {
  grid = Grid {
    buses: [bus(0, 1, 1), bus(1, 1, 1), bus(2, 1, 1)],
    drops: [drop(0, 1, 0, 1), drop(1, 1, 1, 2)],
  }

  expect dots(grid).is_empty()
}
