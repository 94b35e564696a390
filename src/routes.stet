// Routes between two nodes that visit no node twice. This is only about the graph, and knows
// nothing of switches. `all` is a vehicle's links, as they're listed or with some nodes merged, and
// `links` says which of them may be used.
//
// A list with n doubled wires in a row has 2^n routes, so nothing here goes through them all.
import graph
import ./wiring { Link, LinkId, NodeId }

// `links[i]` joins `nodes[i]` to `nodes[i + 1]`.
pub data Route { nodes: List<NodeId>, links: List<LinkId> }

// Says which links lie on any route from one node, the root.
//
// Links are grouped into blocks, where two are in the same block if some loop has both. A route
// can take in any link of a block that it enters, and all routes between two nodes enter the same
// blocks. So one spanning tree gives the answer for every node.
pub type Reach {
  steps: Map<NodeId, TreeStep?>,  // This is none for the root.
  blocks: Map<Size, List<LinkId>>,
  block_of: Map<LinkId, Size>,
}

type TreeStep { link: LinkId, parent: NodeId, depth: Int }

pub fn Reach.new(all: [Link], links: [LinkId], root: NodeId) -> Reach {
  steps = spanning_tree(all, links, root)
  reached = links.filter(link => steps.has(all[link].a))
  numbers = Map.of_pairs(List.filled_by(reached.size, i => (reached[i], Size(i))))

  // Each link that's outside the tree makes a loop with the tree's branches to its two ends.
  var loops = graph.UnionFind.new()
  for link in reached {
    var low = all[link].a, high = all[link].b
    while low != high {
      if (steps[low]?.depth else 0) < (steps[high]?.depth else 0) { swap(edit low, edit high) }
      step = steps[low] else panic("only the root has depth 0")
      _ = loops.union(numbers[link], numbers[step.link])
      low = step.parent
    }
  }

  block_of = Map.of(reached, link => (link, loops.find(numbers[link])))
  var blocks = Map<Size, List<LinkId>>()
  for link, block in block_of { blocks.get_or_insert(block, []).push(link) }
  Reach { steps, blocks, block_of }
}

// For each node that any of these links touches, the ones that do.
pub fn links_by_node(all: [Link], links: [LinkId]) -> Map<NodeId, List<LinkId>> {
  var by_node = Map<NodeId, List<LinkId>>()
  for link in links {
    for node in [all[link].a, all[link].b] { by_node.get_or_insert(node, []).push(link) }
  }

  by_node
}

fn spanning_tree(all: [Link], links: [LinkId], root: NodeId) -> Map<NodeId, TreeStep?> {
  by_node = links_by_node(all, links)
  var steps = Map<NodeId, TreeStep?>(), done = 0
  steps[root] = none
  while done < steps.size {
    parent = steps.key_at(done)
    depth = (steps[parent]?.depth else 0) + 1
    done += 1
    for link in by_node.get(parent) else continue {
      _ = steps.get_or_insert(all[link].other_end(parent), TreeStep { link, parent, depth })
    }
  }

  steps
}

pub fn Reach.has(self, node: NodeId) -> Bool { @steps.has(node) }

// The links that lie on some route from the root to `node`, or none if there's no route.
pub fn Reach.links_to(self, node: NodeId) -> List<LinkId>? {
  if not @has(node) { return none }

  var entered = Set<Size>(), at = node
  while @steps[at] is some(step) {
    entered.add(@block_of[step.link])
    at = step.parent
  }

  entered.keys().flat_map(block => @blocks[block]).sorted()
}

// The shortest route over `links`.
pub fn shortest(all: [Link], links: [LinkId], from: NodeId, to: NodeId) -> Route? {
  (try separate_routes(all, links, [from], [to]))[0]
}

// The shortest route over `links` that takes in `via`.
pub fn through(all: [Link], links: [LinkId], from: NodeId, to: NodeId, via: LinkId) -> Route? {
  if not links.has(via) { return none }

  [head, tail] = try separate_routes(all, links, [from, to], [all[via].a, all[via].b])
    else panic("there's a route for each start")
  Route {
    nodes: head.nodes + tail.nodes.reversed(),
    links: head.links + [via] + tail.links.reversed(),
  }
}

// A route from each start to any one of the ends, such that no two share a node.
//
// This is a flow in which each node carries at most one unit. So a node with the number n is split
// into an entrance 2n + 2 and an exit 2n + 3, after the flow's source 0 and its sink 1.
fn separate_routes(all: [Link], links: [LinkId], starts: [NodeId], ends: [NodeId]) -> List<Route>? {
  var entrances = Map<NodeId, Int>()
  for node in starts + ends + links.flat_map(link => [all[link].a, all[link].b]) {
    _ = entrances.get_or_insert(node, 2 * entrances.size + 2)
  }

  // Edges 2i and 2i + 1 are the two ways along links[i].
  var edges = List<(Int, Int)>()
  for link in links {
    (a, b) = (entrances[all[link].a], entrances[all[link].b])
    edges.extend([(a + 1, b), (b + 1, a)])
  }

  for _, entrance in entrances { edges.push((entrance, entrance + 1)) }
  for start in starts { edges.push((0, entrances[start])) }
  for end in ends { edges.push((entrances[end] + 1, 1)) }

  network = graph.Network.from_edges(2 * entrances.size + 2, edges)
    else panic("the wiring list has over a billion parts")
  ones = List.filled(edges.size, u32(1))
  flow = network.min_cost_flow(0, 1, ones, ones, starts.size)
  if flow.total < starts.size { return none }

  var onward = Map<NodeId, LinkId>()
  for i, link in links {
    if flow.edge_flows[2 * i] > 0 { onward[all[link].a] = link }
    if flow.edge_flows[2 * i + 1] > 0 { onward[all[link].b] = link }
  }

  starts.map(start => follow(all, onward, start))
}

fn follow(all: [Link], onward: Map<NodeId, LinkId>, start: NodeId) -> Route {
  var route = Route { nodes: [start], links: [] }, at = start
  while onward.get(at) is some(link) {
    at = all[link].other_end(at)
    route.links.push(link)
    route.nodes.push(at)
  }

  route
}
