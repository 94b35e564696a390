// Gives each path a column, which holds the links that no earlier path has drawn.
import graph
import ./paths { Path, all_links }
import ./routes { Route }
import ./wiring { LinkId, NodeId, chassis, positive }

// A link that's drawn downward from `top` to `bottom`. The battery has column 0 to itself.
pub data Placement { link: LinkId, column: Int, top: NodeId, bottom: NodeId }

// A path has more than one column only if its new stretches have to be side by side, as when a
// motor is reversed.
pub data NumberedPath { path: Path, first_column: Int, last_column: Int }

pub data Columns {
  count: Int,
  paths: List<NumberedPath>,
  placements: List<Placement>,
  below: Map<NodeId, List<NodeId>>,  // What has to be drawn lower than each node. It has no cycle.
}

spec fn is_placed(placements: [Placement], link: LinkId) -> Bool {
  any placed in placements { placed.link == link }
}

// Whether the path goes by this link from one of these nodes to the other.
spec fn takes_step(path: Path, link: LinkId, from: NodeId, to: NodeId) -> Bool {
  nodes = path.supply.nodes + path.ground.nodes
  any i, taken in all_links(path) {
    taken == link
      and i + 1 < nodes.size
      and ((nodes[i] == from and nodes[i + 1] == to) or (nodes[i] == to and nodes[i + 1] == from))
  }
}

spec fn lies_along(path: Path, stretch: Route) -> Bool {
  stretch.nodes.size == stretch.links.size + 1 and every i, link in stretch.links {
    takes_step(path, link, stretch.nodes[i], stretch.nodes[i + 1])
  }
}

spec fn is_from(paths: [Path], placed: Placement) -> Bool {
  placed.column >= 1
    and any path in paths { takes_step(path, placed.link, placed.top, placed.bottom) }
}

spec fn ends_at_chassis(path: Path) -> Bool {
  nodes = path.supply.nodes + path.ground.nodes
  nodes.size == all_links(path).size + 1 and nodes.last() == chassis
}

pub fn assign(paths: [Path]) -> Columns {
  proved require every path in paths { ends_at_chassis(path) }
  claim every path in paths {
    every link in all_links(path) { is_placed(result.placements, link) }
  }

  claim every placed in result.placements { is_from(paths, placed) }
  claim every numbered in result.paths { paths.has(numbered.path) }

  var columns = Columns { count: 0, paths: [], placements: [], below: Map() }
  columns.below[positive] = [chassis]
  columns.below[chassis] = []

  var drawn = Set<LinkId>()
  grouped = grouped_by_supply(paths)
  for done, path in grouped {
    invariant columns.below.has(chassis) and columns.count >= 0
    invariant every link in drawn { is_placed(columns.placements, link) }
    invariant every earlier in grouped[..done] {
      every link in all_links(earlier) { drawn.has(link) }
    }

    stretches = columns.new_stretches(path, drawn)
    if stretches.is_empty() { continue }

    columns.add(path, stretches)
    drawn.extend(path.links())
  }

  columns
}

// Puts paths that begin the same way next to each other, so that their feeds needn't cross.
fn grouped_by_supply(paths: [Path]) -> List<Path> {
  claim every path in paths { result.has(path) }
  claim every path in result { paths.has(path) }

  var ranks = Map<LinkId, Int>()
  for link in paths.flat_map(path => path.links()) { _ = ranks.get_or_insert(link, ranks.size) }
  paths.sorted_by(path => path.links().map(link => ranks[link]))
}

spec fn is_in(stretches: [Route], link: LinkId) -> Bool {
  any stretch in stretches { stretch.links.has(link) }
}

// Cuts the path at every node that's drawn already, and returns the pieces that aren't.
fn Columns.new_stretches(self, path: Path, drawn: Set<LinkId>) -> List<Route> {
  proved require ends_at_chassis(path) and @below.has(chassis)
  claim every link in all_links(path) { drawn.has(link) or is_in(result, link) }
  claim every stretch in result { lies_along(path, stretch) }

  nodes = path.nodes()
  links = path.links()
  var stretches = List<Route>(), start = 0
  for end in 1..nodes.size {
    invariant every i in 0..start { drawn.has(links[i]) or is_in(stretches, links[i]) }

    if not @below.has(nodes[end]) { continue }

    if not links[start..end].all(link => drawn.has(link)) {
      stretches.push(Route { nodes: nodes[start..end + 1], links: links[start..end] })
    }

    start = end
  }

  stretches
}

fn Columns.add(edit self, path: Path, stretches: [Route]) {
  proved require @count >= 0 and every stretch in stretches { lies_along(path, stretch) }
  claim @count >= 0 and if (old @below).has(chassis) { @below.has(chassis) }
  claim (old @placements).is_prefix_of(@placements)
  claim every stretch in stretches {
    every link in stretch.links { is_placed(@placements, link) }
  }

  claim every placed in @placements {
    (old @placements).has(placed)
      or (placed.column >= 1 and takes_step(path, placed.link, placed.top, placed.bottom))
  }

  claim every numbered in @paths { (old @paths).has(numbered) or numbered.path == path }

  first_column = @count + 1
  var lowest: NodeId? = none  // in the column that's being filled
  for stretch in stretches {
    invariant @count >= 0 and (lowest is none or @count >= 1)

    Route { nodes, links } = @downward(stretch)
    for i in 0..links.size { @below.get_or_insert(nodes[i], []).push(nodes[i + 1]) }

    if lowest != nodes[0] {
      if lowest is some(above) and not @leads_down_to(nodes[0], above) {
        @below[above].push(nodes[0])
      } else {
        @count += 1
      }
    }

    for i, link in links {
      @placements.push(Placement { link, column: @count, top: nodes[i], bottom: nodes[i + 1] })
    }

    lowest = nodes[links.size]
  }

  @paths.push(NumberedPath { path, first_column, last_column: @count })
}

// Turns a stretch over if what's drawn already puts its end above its start.
fn Columns.downward(self, stretch: Route) -> Route {
  claim every link in stretch.links { result.links.has(link) }
  claim every path: Path {
    if lies_along(path, stretch) { lies_along(path, result) }
  }

  if not @leads_down_to(stretch.nodes[stretch.links.size], stretch.nodes[0]) { return stretch }

  Route { nodes: stretch.nodes.reversed(), links: stretch.links.reversed() }
}

fn Columns.leads_down_to(self, from: NodeId, to: NodeId) -> Bool {
  graph.reachable([from], node => @below[node]).has(to)
}
