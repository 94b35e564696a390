// Gives each node a row.
//
// First each node gets a level, such that wires lie below even levels and symbols below odd ones,
// which lines up the symbols across the sheet. Then a level gets as many rows as its buses need.
import graph
import ./columns { Columns, Placement }
import ./grid { Bus, Drop, End, Grid }
import ./wiring { NodeId, Wiring, chassis, positive }

pub fn arrange(car: Wiring, columns: Columns) -> Grid {
  claim result.drops.size == columns.placements.size and every i, drop in result.drops {
    Placement { link: drop.link, column: drop.column, top: drop.top.node, bottom: drop.bottom.node }
      == columns.placements[i]
  }

  levels = assign_levels(car, columns)
  var buses = Map<NodeId, Bus>(), last_rows = List<Int>()
  for level in buses_by_level(columns, levels) {
    first_row = (last_rows.last() else -1) + 1
    var right_ends: List<Int> = [-1]  // of the latest bus in each of this level's rows
    for bus in level.sorted_by(bus => bus.left) {
      free = right_ends.find_where(right => right < bus.left) else right_ends.size
      right_ends.grow_to(free + 1, -1)
      right_ends[free] = bus.right
      buses[bus.node] = Bus { ..bus, row: first_row + free }
    }

    last_rows.push(first_row + right_ends.size - 1)
  }

  drops = columns.placements.map(placed => {
    is_ground = car.links[placed.link].role is :ground
    level = if is_ground {
      levels[chassis] - 1
    } else {
      first_level_for(car, placed, levels[placed.top])
    }

    Drop {
      link: placed.link,
      column: placed.column,
      top: End { node: placed.top, row: buses[placed.top].row },
      bottom: End { node: placed.bottom, row: buses[placed.bottom].row },
      band: last_rows[level],
    }
  })

  Grid { buses: buses.values(), drops }
}

// The first level from `level` down that the link may be drawn just below.
fn first_level_for(car: Wiring, placed: Placement, level: Int) -> Int {
  is_wire = car.links[placed.link].role is :wire(_)
  if is_wire == (level % 2 == 0) { level } else { level + 1 }
}

fn assign_levels(car: Wiring, columns: Columns) -> Map<NodeId, Int> {
  var edges = List<(NodeId, NodeId)>()
  for node, lower_nodes in columns.below { edges.append(lower_nodes.map(lower => (lower, node))) }
  :sorted(top_down) =
    graph.dependency_order(columns.below.keys(), edges) else panic("no node is below itself")

  hanging = columns.placements.group_by(placed => placed.top)
  var levels = Map.of(top_down, node => (node, 0))
  for node in top_down {
    level = levels[node]
    for lower in columns.below[node] { levels[lower] = max(levels[lower], level + 1) }
    for placed in hanging.get(node) else continue {
      levels[placed.bottom] = max(levels[placed.bottom], first_level_for(car, placed, level) + 1)
    }
  }

  // Wires run down to their ground point, so it goes at the foot of the sheet if it can.
  for placed in columns.placements {
    if car.links[placed.link].role is :ground
        and columns.below[placed.top].all(lower => lower == chassis) {
      levels[placed.top] = levels[chassis] - 1
    }
  }

  levels
}

// Each bus reaches all of its node's drops. Their rows aren't set yet.
fn buses_by_level(columns: Columns, levels: Map<NodeId, Int>) -> List<List<Bus>> {
  var buses = Map.of([positive, chassis], node => (node, Bus { node, row: 0, left: 0, right: 0 }))
  for Placement { column, top, bottom, .. } in columns.placements {
    for node in [top, bottom] {
      edit bus = buses.get_or_insert(node, Bus { node, row: 0, left: column, right: column })
      bus.left = min(bus.left, column)
      bus.right = max(bus.right, column)
    }
  }

  var by_level = List.filled(levels[chassis] + 1, List<Bus>())
  for node, bus in buses { by_level[levels[node]].push(bus) }
  by_level
}
