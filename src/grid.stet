// A diagram on a grid of columns and rows. Each node is a horizontal bus, which may be a single
// point, and each link drops from one bus to another. A drop crosses other buses without joining.
import ./wiring { LinkId, NodeId }

pub data Bus { node: NodeId, row: Int, left: Int, right: Int }
pub data End { node: NodeId, row: Int }

// The link's symbol or label goes between the rows `band` and `band + 1`.
pub data Drop { link: LinkId, column: Int, top: End, bottom: End, band: Int }

// These are tested on every sheet, so a slip in the layout can't draw a false connection.
pub data Grid { buses: List<Bus>, drops: List<Drop> }
  where buses_are_apart(buses), drops_are_apart(drops), drops_end_on_buses(drops, buses)

pub fn Bus.covers(self, column: Int, row: Int) -> Bool { row == @row and @left <= column <= @right }

pub fn Bus.holds(self, end: End, column: Int) -> Bool {
  end.node == @node and @covers(column, end.row)
}

// Each node has one bus, and no two buses touch.
fn buses_are_apart(buses: [Bus]) -> Bool {
  for i, a in buses {
    for b in buses[..i] {
      if a.node == b.node or (a.row == b.row and a.left <= b.right and b.left <= a.right) {
        return false
      }
    }
  }

  true
}

// Each link has one drop, and no two drops overlap.
fn drops_are_apart(drops: [Drop]) -> Bool {
  for i, a in drops {
    for b in drops[..i] {
      overlaps = a.column == b.column and a.top.row < b.bottom.row and b.top.row < a.bottom.row
      if a.link == b.link or overlaps { return false }
    }
  }

  true
}

fn drops_end_on_buses(drops: [Drop], buses: [Bus]) -> Bool {
  drops.all(drop => {
    drop.top.row <= drop.band < drop.bottom.row
      and buses.any(bus => bus.holds(drop.top, drop.column))
      and buses.any(bus => bus.holds(drop.bottom, drop.column))
  })
}

pub spec fn has_drop(grid: Grid, link: LinkId) -> Bool {
  any drop in grid.drops { drop.link == link }
}
