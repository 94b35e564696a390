// Every sheet relies on these checks, so they're tried on wrong grids here.

fn bus(node: Size, row: Int, left: Int, right: Int) -> Bus { Bus { node, row, left, right } }

// A drop from node 0 to node 1.
fn drop(link: Size, column: Int, top: Int, bottom: Int) -> Drop {
  Drop {
    link,
    column,
    top: End { node: 0, row: top },
    bottom: End { node: 1, row: bottom },
    band: top,
  }
}

test "two buses may not touch, or be for the same node" {
  expect buses_are_apart([bus(0, 0, 1, 2), bus(1, 0, 3, 4), bus(2, 1, 1, 4)])
  expect not buses_are_apart([bus(0, 0, 1, 2), bus(1, 0, 2, 4)])
  expect not buses_are_apart([bus(0, 0, 1, 2), bus(0, 1, 1, 2)])
}

test "two drops may not overlap, or be for the same link" {
  expect drops_are_apart([drop(0, 1, 0, 2), drop(1, 1, 2, 3), drop(2, 2, 0, 3)])
  expect not drops_are_apart([drop(0, 1, 0, 2), drop(1, 1, 1, 3)])
  expect not drops_are_apart([drop(0, 1, 0, 2), drop(0, 2, 0, 2)])
}

test "a drop has to end on the buses of its own nodes" {
  expect drops_end_on_buses([drop(0, 1, 0, 2)], [bus(0, 0, 1, 1), bus(1, 2, 1, 3)])
  expect not drops_end_on_buses([drop(0, 1, 0, 2)], [bus(0, 0, 1, 1), bus(1, 2, 2, 3)])
  expect not drops_end_on_buses([drop(0, 1, 0, 2)], [bus(0, 0, 1, 1), bus(7, 2, 1, 3)])
}
