// Narrows a way in which the search has found a path that won't do. Each of the narrower ways
// settles that path's problem differently, and between them they lose no path that would do.
import ./paths { Detour, Path }
import ./routes { Route }
import ./ways { Way }
import ./wiring { LinkId, Wiring }

// Returns none if the path is wired. Otherwise it returns ways that each rule this path out, and
// between them allow every wired path that `way` does.
pub fn of(car: Wiring, way: Way, path: Path) -> List<Way>? {
  if paths.turns_back_at(car, path.ground.nodes) is some(at) {
    return lead_settlements(car, way, path.ground, at)
  }

  for part, allowed in path.closing_positions(car) {
    if allowed.is_empty() {
      return List.filled_by(car.parts[part].positions.size, position => {
        way.keeping(link => not is_open(car, link, part, position))
      })
    }
  }

  Detour { net, links } = path.detour(car) else return bypass_settlements(car, way, path)
  if not links.has(path.load) { return way.without_each(car, links) }

  // The supply and the ground path meet in this net, which only one of them can have.
  var ways = List<Way>()
  if net != car.nets[way.entry] {
    ways.push(Way {
      ..way,
      supply: way.supply.filter(link => not car.touches_net(car.links[link], net)),
    })
  }

  if net != car.nets[way.exit] {
    ways.push(Way {
      ..way,
      ground: way.ground.filter(link => not car.touches_net(car.links[link], net)),
    })
  }

  ways
}

// The ground route meets a bottleneck at `route.nodes[at]` and a ground point after it, which no
// wired path does.
fn lead_settlements(car: Wiring, way: Way, route: Route, at: Int) -> List<Way> {
  // Usually the route ends in a ground link, from that point or a later one to the chassis. A wired
  // path either has no ground link but the bottleneck's own, or keeps off the bottleneck. Those two
  // ways settle it for all the ground points at once, however many there are.
  bottleneck = route.nodes[at]
  if car.links[route.links[route.links.size - 1]].role is :ground {
    return [
      way.keeping(link => car.links[link].role is not :ground or car.links[link].a == bottleneck),
      way.keeping(link => car.links[link].a != bottleneck and car.links[link].b != bottleneck),
    ]
  }

  // Otherwise it leaves the ground points again, and reaches the negative by a fuse that goes
  // around the bottleneck. It has no ground link, so the first of those ways would find it again.
  // Nor can the ground point be left out, since a wired path may meet it before the bottleneck. So
  // this tries doing without each link from the bottleneck on, as no wired path has them all.
  way.without_each(car, route.links[at..])
}

// Each position that closes a part's contacts may also bypass a stretch of the path. Then a wired
// path has to do without one of those contacts, or without a link of one of those stretches.
fn bypass_settlements(car: Wiring, way: Way, path: Path) -> List<Way>? {
  for part, allowed in path.positions(car) {
    if not allowed.is_empty() { continue }

    stretches = path.closing_positions(car)[part].flat_map(position => {
      path.bypassed(car, car.groups[(part, position)])
        else panic("only a bypass rules such a position out")
    })

    return without_one_of(car, way, path, path.contacts_of(car, part) + stretches)
  }

  none
}

// Whether `link` is a contact that's open when `part` is in this position.
fn is_open(car: Wiring, link: LinkId, part: Int, position: Int) -> Bool {
  car.owner_of(link) == part
    and car.links[link].role is :contact(contact)
    and not contact.closed_in.has(position)
}

// The ways that each lack one of these links of the path. A search can't leave out its own load,
// and going by another wire or fuse would settle nothing.
pub fn without_one_of(car: Wiring, way: Way, path: Path, links: [LinkId]) -> List<Way> {
  avoidable =
    Set.of(links).keys().filter(link => link != path.load and not car.links[link].is_solid())
  way.without_each(car, avoidable)
}
