// Where the junction dots go.
import ./grid { Bus, Drop, Grid }
import ./wiring { NodeId }

pub data Dot { node: NodeId, column: Int, row: Int }

// A dot goes where three or four lines of one node meet, and so not at a bend or a crossing.
fn is_junction(bus: Bus, drops: [Drop], column: Int) -> Bool {
  up = drops.any(drop => drop.column == column and drop.bottom.node == bus.node)
  down = drops.any(drop => drop.column == column and drop.top.node == bus.node)
  left = bus.left < column
  right = column < bus.right
  (up and down and (left or right)) or (left and right and (up or down))
}

// Whether all that touches the dot belongs to its node: no other bus runs through it, and any drop
// that reaches it ends there, on that node.
spec fn joins_only_its_node(grid: Grid, dot: Dot) -> Bool {
  (every bus in grid.buses {
    if bus.covers(dot.column, dot.row) { bus.node == dot.node }
  })
    and every drop in grid.drops {
      if drop.column == dot.column and drop.top.row <= dot.row <= drop.bottom.row {
        (drop.top.row == dot.row and drop.top.node == dot.node)
          or (drop.bottom.row == dot.row and drop.bottom.node == dot.node)
      }
    }
}

// How many lines leave this point of a bus: left, right, up and down.
spec fn lines_meeting(grid: Grid, bus: Bus, column: Int) -> Int {
  up = any drop in grid.drops { drop.column == column and drop.bottom.node == bus.node }
  down = any drop in grid.drops { drop.column == column and drop.top.node == bus.node }
  (if up { 1 } else { 0 })
    + (if down { 1 } else { 0 })
    + (if bus.left < column { 1 } else { 0 })
    + (if column < bus.right { 1 } else { 0 })
}

pub spec fn is_true_dot(grid: Grid, dot: Dot) -> Bool {
  joins_only_its_node(grid, dot) and any bus in grid.buses {
    bus.covers(dot.column, dot.row) and lines_meeting(grid, bus, dot.column) >= 3
  }
}

pub spec fn needs_dot(grid: Grid, drop: Drop, bus: Bus) -> Bool {
  (bus.holds(drop.top, drop.column) or bus.holds(drop.bottom, drop.column))
    and lines_meeting(grid, bus, drop.column) >= 3
}

pub fn dots(grid: Grid) -> List<Dot> {
  claim every dot in result { is_true_dot(grid, dot) }

  // No junction goes without its dot.
  claim every drop in grid.drops {
    every bus in grid.buses {
      if needs_dot(grid, drop, bus) {
        result.has(Dot { node: bus.node, column: drop.column, row: bus.row })
      }
    }
  }

  var found = List<Dot>()
  for drop in grid.drops {
    for bus in grid.buses {
      is_attached = bus.holds(drop.top, drop.column) or bus.holds(drop.bottom, drop.column)
      if is_attached and is_junction(bus, grid.drops, drop.column) {
        _ = found.push_unique(Dot { node: bus.node, column: drop.column, row: bus.row })
      }
    }
  }

  found
}
