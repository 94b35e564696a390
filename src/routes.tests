type Point = Int where 0 <= it <= 6

fn wires(pairs: [(Point, Point)]) -> List<Link> {
  apart = pairs.first_items(11).filter(((a, b)) => a != b)
  apart.map(((a, b)) => Link { a, b, role: :wire("") })
}

// The slow and obvious way: try every way on.
fn all_routes(mesh: [Link], so_far: Route, to: NodeId) -> List<Route> {
  at = so_far.nodes[so_far.nodes.size - 1]
  if at == to { return [so_far] }

  var found = List<Route>()
  for id, link in mesh {
    for (near, far) in [(link.a, link.b), (link.b, link.a)] {
      if near == at and not so_far.nodes.has(far) {
        longer = Route { nodes: so_far.nodes + [far], links: so_far.links + [id] }
        found.append(all_routes(mesh, longer, to))
      }
    }
  }

  found
}

fn is_shortest_of(found: Route?, candidates: [Route]) -> Bool {
  route = found else return candidates.is_empty()
  candidates.has(route) and candidates.all(other => other.links.size >= route.links.size)
}

test "routes match a search of every route" (pairs: List<(Point, Point)>, from: Point, to: Point) {
  mesh = wires(pairs)
  links = List.filled_by(mesh.size, i => Size(i))
  all = all_routes(mesh, Route { nodes: [from], links: [] }, to)
  expect is_shortest_of(shortest(mesh, links, from, to), all)
  for via in links {
    expect is_shortest_of(
      through(mesh, links, from, to, via),
      all.filter(route => route.links.has(via)),
    )
  }

  used = links.filter(link => all.any(route => route.links.has(link)))
  expect Reach(mesh, links, from).links_to(to) == if all.is_empty() { none } else { some(used) }
}

test "a loop that hangs off a route isn't on it" {
  mesh = wires([(0, 1), (1, 2), (1, 3), (3, 4), (4, 1)])
  expect Reach(mesh, [0, 1, 2, 3, 4], 0).links_to(2) == some([0, 1])
  expect through(mesh, [0, 1, 2, 3, 4], 0, 2, 3) is none
}
