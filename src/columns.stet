// Gives each path a column, which holds the links that no earlier path has drawn.
import graph
import ./paths { Path }
import ./routes { Route }
import ./wiring { LinkId, NodeId, chassis, positive }

// A link that's drawn downward from `top` to `bottom`. The battery has column 0 to itself.
pub data Placement { link: LinkId, column: Int, top: NodeId, bottom: NodeId }

// A path has more than one column only if its new stretches have to be side by side, as when a
// motor is reversed.
pub data NumberedPath { path: Path, first_column: Int, last_column: Int }

pub data Columns {
  count: Int,
  paths: List<NumberedPath>,
  placements: List<Placement>,
  below: Map<NodeId, List<NodeId>>,  // What has to be drawn lower than each node. It has no cycle.
}

pub fn assign(paths: [Path]) -> Columns {
  var columns = Columns { count: 0, paths: [], placements: [], below: Map() }
  columns.below[positive] = [chassis]
  columns.below[chassis] = []

  var drawn = Set<LinkId>()
  for path in grouped_by_supply(paths) {
    stretches = columns.new_stretches(path, drawn)
    if stretches.is_empty() { continue }

    columns.add(path, stretches)
    drawn.extend(path.links())
  }

  columns
}

// Puts paths that begin the same way next to each other, so that their feeds needn't cross.
fn grouped_by_supply(paths: [Path]) -> List<Path> {
  var ranks = Map<LinkId, Int>()
  for link in paths.flat_map(path => path.links()) { _ = ranks.get_or_insert(link, ranks.size) }
  paths.sorted_by(path => path.links().map(link => ranks[link]))
}

// Cuts the path at every node that's drawn already, and returns the pieces that aren't.
fn Columns.new_stretches(self, path: Path, drawn: Set<LinkId>) -> List<Route> {
  nodes = path.nodes()
  links = path.links()
  var stretches = List<Route>(), start = 0
  for end in 1..nodes.size {
    if not @below.has(nodes[end]) { continue }

    if not drawn.has(links[start]) {
      stretches.push(Route { nodes: nodes[start..end + 1], links: links[start..end] })
    }

    start = end
  }

  stretches
}

fn Columns.add(edit self, path: Path, stretches: [Route]) {
  first_column = @count + 1
  var lowest: NodeId? = none  // in the column that's being filled
  for stretch in stretches {
    Route { nodes, links } = @downward(stretch)
    for i in 0..links.size { @below.get_or_insert(nodes[i], []).push(nodes[i + 1]) }

    if lowest != nodes[0] {
      if lowest is some(above) and not @leads_down_to(nodes[0], above) {
        @below[above].push(nodes[0])
      } else {
        @count += 1
      }
    }

    for i, link in links {
      @placements.push(Placement { link, column: @count, top: nodes[i], bottom: nodes[i + 1] })
    }

    lowest = nodes[links.size]
  }

  @paths.push(NumberedPath { path, first_column, last_column: @count })
}

// Turns a stretch over if what's drawn already puts its end above its start.
fn Columns.downward(self, stretch: Route) -> Route {
  if not @leads_down_to(stretch.nodes[stretch.links.size], stretch.nodes[0]) { return stretch }

  Route { nodes: stretch.nodes.reversed(), links: stretch.links.reversed() }
}

fn Columns.leads_down_to(self, from: NodeId, to: NodeId) -> Bool {
  graph.reachable([from], node => @below[node]).has(to)
}
