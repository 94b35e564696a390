// Finds the working paths of loads and relay coils.
//
// The search first takes every contact to be closed. If the path that it then finds can't work, it
// tries again without some of the links, once for each way of settling the problem. That goes for
// a path whose needs trial.stet can't meet, too.
import graph
import ./needs { can_work }
import ./paths { Detour, Path }
import ./routes { Route }
import ./trial
import ./ways { Way, Ways }
import ./wiring { LinkId, PartId, Wiring, chassis, positive }

// The battery is joined to the chassis by wires and fuses alone.
pub data Short { route: Route }

pub type Tracer {
  pub readonly ways: Ways,
  coils: Map<PartId, LinkId>,               // For each relay.
  stuck: Set<PartId> = Set(),               // See `find_stuck`.
  holding: Map<PartId, List<Way>> = Map(),  // Ways to try first, while `find_stuck` runs.
}

// The links that might carry a load's current, for each way that it might be fed.
pub type Region { pub readonly load: LinkId, ways: List<Way>, tracer: read Tracer }

// What a path has to do, as well as work.
pub type Demand = anything | fed_through(LinkId) | grounded_through(LinkId) | avoiding(LinkId)

// A search that can go on after it has found a path. The last way in `left` is tried next.
pub type Search { load: LinkId, demand: Demand, left: List<Way>, tried: Set<Way> = Set() }

// A path that a search has found, and the way that it's in.
pub type Candidate { pub readonly path: Path, way: Way }

pub fn Tracer.new(car: Wiring) -> Tracer {
  solid = car.links_where(link => link.is_solid())
  if routes.shortest(car.links, solid, positive, chassis) is some(route) { fail Short { route } }

  coils = Map.of(car.links_where(link => link.role is :coil), coil => (car.owner_of(coil), coil))
  var tracer = Tracer { ways: Ways(car), coils }
  tracer.find_stuck(car)
  tracer
}

// Relays in a ring can hold each other on, and one can hold itself on, but only if they can pull in
// to begin with. So each is taken to be stuck at rest until its coil has a path that works without
// those that still are.
fn Tracer.find_stuck(edit self, car: Wiring) {
  var may_need = List<(PartId, PartId)>()
  for relay, coil in @coils {
    for link in @ways.own[coil].flat_map(way => way.links()) {
      if car.links[link].coil() is not none { may_need.push((relay, car.owner_of(link))) }
    }
  }

  self_fed = Set.of(may_need.filter(((relay, needed)) => relay == needed).map(pair => pair.0))
  for ring in graph.strongly_connected_components(@coils.keys(), may_need) {
    if ring.size > 1 or self_fed.has(ring[0]) { @stuck.extend(ring) }
  }

  loop {
    before = @stuck.size
    for relay in @stuck.keys() {
      coil = @coils[relay]
      if @region(car, coil).find(car, :anything) is none { continue }

      // Whatever needs this relay tries its holding paths first. Otherwise each in a chain of them
      // would be traced back through all the rest.
      @stuck.swap_remove(relay)
      @holding[relay] =
        @ways.own[coil].map(way => way.keeping(link => (car.links[link].coil() else coil) == coil))
    }

    if @stuck.size == before { break }
  }

  @holding.clear()
}

pub fn Tracer.region(self, car: Wiring, load: LinkId) -> Region {
  claim result.load == load

  Region { load, ways: @ways.of(car, load), tracer: self }
}

// Leaves out the paths that run through these parts. The vehicle still has them, so the other paths
// are judged as before, and may need them to work a relay.
pub fn Region.without(self, car: Wiring, parts: Set<PartId>) -> Region {
  claim result.load == @load

  if car.is_inside(@load, parts) { return Region { ..self, ways: [] } }

  ways = @ways.filter_map(way => {
    rest = way.keeping(link => not car.is_inside(link, parts))
    if rest == way { some(rest) } else { rest.trimmed(car) }
  })

  Region { ..self, ways }
}

pub fn Tracer.is_stuck(self, relay: PartId) -> Bool { @stuck.has(relay) }

// A search for the paths of the relay's coil, or none if the relay is stuck at rest.
pub fn Tracer.coil_search(self, car: Wiring, relay: PartId) -> Search? {
  if @is_stuck(relay) { return none }

  var search = @region(car, @coils[relay]).search(:anything)
  if @holding.get(relay) is some(ways) { search.left.extend(ways) }
  search
}

// A working path for the load that meets the demand, or none if there's no such path.
pub fn Region.find(self, car: Wiring, demand: Demand) -> Path? {
  claim if result is some(path) {
    can_work(car, path) and path.load == @load and meets(path, demand)
  }

  var search = @search(demand)
  while search.next(car) is some(candidate) {
    path = candidate.path
    match trial.meet_needs(car, @tracer, path) {
      :blocked(suspects) => search.rule_out(car, candidate, suspects)
      :met(needs) => {
        if not (needs.are_met(car, path) and path.load == @load and meets(path, demand)) {
          panic("the search found a path that doesn't work")
        }

        return path
      }
    }
  }

  none
}

pub fn meets(path: Path, demand: Demand) -> Bool {
  match demand {
    :anything => true
    :fed_through(link) => path.supply.links.has(link)
    :grounded_through(link) => path.ground.links.has(link)
    :avoiding(link) => not path.links().has(link)
  }
}

// Working paths that between them have every link of every working path. Each adds at least one.
pub fn Region.covering_paths(self, car: Wiring) -> List<Path> {
  claim every path in result { can_work(car, path) and path.load == @load }

  @cover(demand => @find(car, demand))
}

// Wired paths that between them have every relay contact of every wired path, whether or not their
// needs can be met. It's empty only if there's no wired path.
pub fn Region.wired_paths(self, car: Wiring) -> List<Path> {
  has_relays = @ways.any(way => way.links().any(link => car.links[link].coil() is not none))
  @cover(demand => if has_relays or demand == :anything { @find_wired(car, demand) } else { none })
}

// Every link of every wired path.
pub fn Region.wired_links(self, car: Wiring) -> List<LinkId> {
  @cover(demand => @find_wired(car, demand)).flat_map(path => path.links())
}

fn Region.find_wired(self, car: Wiring, demand: Demand) -> Path? {
  var search = @search(demand)
  search.next(car)?.path
}

fn Region.cover(self, find: fn(Demand) -> Path?) -> List<Path> {
  first = find(:anything) else return []
  var covered = Set.of(first.links()), found: List<Path> = [first]
  demands = @ways.flat_map(way => {
    way.supply.map(link => (link, Demand.fed_through(link)))
      + way.ground.map(link => (link, Demand.grounded_through(link)))
  })

  for (link, demand) in Set.of(demands) {
    if covered.has(link) { continue }

    path = find(demand) else continue
    covered.extend(path.links())
    found.push(path)
  }

  found
}

fn Region.search(self, demand: Demand) -> Search {
  ways = @ways.filter(way => match demand {
    :fed_through(link) => way.supply.has(link)
    :grounded_through(link) => way.ground.has(link)
    :anything | :avoiding(_) => true
  })

  Search { load: @load, demand, left: ways.reversed() }
}

// The next wired path. A search goes on to others in the same way only after `rule_out`.
pub fn Search.next(edit self, car: Wiring) -> Candidate? {
  while @left.pop() is some(way) {
    if not @tried.add(way) { continue }

    path = propose(car, @load, way, @demand) else continue
    narrower = settlements(car, way, path) else return Candidate { path, way }
    @left.append(narrower.reversed())
  }

  none
}

// Goes on with the paths in the candidate's way that lack at least one of these links.
pub fn Search.rule_out(edit self, car: Wiring, candidate: Candidate, suspects: [LinkId]) {
  Candidate { path, way } = candidate

  // A series load's way may also have paths through a coil. That relay's contacts are free on
  // those, so the links that block this path needn't block them.
  has_other_coil =
    path.relay(car) is none and way.links().any(link => car.links[link].role is :coil)
  links = if has_other_coil { path.links() } else { copy suspects }
  @left.append(way.without_each(car, avoidable(car, path, links)).reversed())
}

// A search can't leave out its own load, and going by another wire or fuse would settle nothing.
fn avoidable(car: Wiring, path: Path, links: [LinkId]) -> List<LinkId> {
  Set.of(links).keys().filter(link => link != path.load and not car.links[link].is_solid())
}

// The shortest supply and the shortest ground path, each found without regard to the other.
fn propose(car: Wiring, load: LinkId, way: Way, demand: Demand) -> Path? {
  match demand {
    :anything => Path {
      supply: try routes.shortest(car.links, way.supply, positive, way.entry),
      load,
      ground: try routes.shortest(car.links, way.ground, way.exit, chassis),
    }
    :fed_through(via) => Path {
      supply: try routes.through(car.links, way.supply, positive, way.entry, via),
      load,
      ground: try routes.shortest(car.links, way.ground, way.exit, chassis),
    }
    :grounded_through(via) => {
      ground = try routes.through(car.links, way.ground, way.exit, chassis, via)
      Path { supply: try routes.shortest(car.links, way.supply, positive, way.entry), load, ground }
    }
    :avoiding(avoided) if avoided == load => none
    :avoiding(avoided) => propose(car, load, way.keeping(link => link != avoided), :anything)
  }
}

// Returns none if the path is wired. Otherwise it returns ways that each rule this path out, and
// between them allow every wired path that `way` does.
fn settlements(car: Wiring, way: Way, path: Path) -> List<Way>? {
  if paths.turns_back_at(car, path.ground.nodes) is some(at) {
    return lead_settlements(car, way, path.ground, at)
  }

  for part, allowed in path.closing_positions(car) {
    if allowed.is_empty() {
      return List.filled_by(car.parts[part].positions.size, position => {
        way.keeping(link => not is_open(car, link, part, position))
      })
    }
  }

  Detour { net, links } = path.detour(car) else return bypass_settlements(car, way, path)
  if not links.has(path.load) { return way.without_each(car, links) }

  // The supply and the ground path meet in this net, which only one of them can have.
  var ways = List<Way>()
  if net != car.nets[way.entry] {
    ways.push(Way {
      ..way,
      supply: way.supply.filter(link => not car.touches_net(car.links[link], net)),
    })
  }

  if net != car.nets[way.exit] {
    ways.push(Way {
      ..way,
      ground: way.ground.filter(link => not car.touches_net(car.links[link], net)),
    })
  }

  ways
}

// The ground route meets a bottleneck at `route.nodes[at]` and a ground point after it, which no
// wired path does.
fn lead_settlements(car: Wiring, way: Way, route: Route, at: Int) -> List<Way> {
  // Usually the route ends in a ground link, from that point or a later one to the chassis. A wired
  // path either has no ground link but the bottleneck's own, or keeps off the bottleneck. Those two
  // ways settle it for all the ground points at once, however many there are.
  bottleneck = route.nodes[at]
  if car.links[route.links[route.links.size - 1]].role is :ground {
    return [
      way.keeping(link => car.links[link].role is not :ground or car.links[link].a == bottleneck),
      way.keeping(link => car.links[link].a != bottleneck and car.links[link].b != bottleneck),
    ]
  }

  // Otherwise it leaves the ground points again, and reaches the negative by a fuse that goes
  // around the bottleneck. It has no ground link, so the first of those ways would find it again.
  // Nor can the ground point be left out, since a wired path may meet it before the bottleneck. So
  // this tries doing without each link from the bottleneck on, as no wired path has them all.
  way.without_each(car, route.links[at..])
}

// Each position that closes a part's contacts may also bypass a stretch of the path. Then a wired
// path has to do without one of those contacts, or without a link of one of those stretches.
fn bypass_settlements(car: Wiring, way: Way, path: Path) -> List<Way>? {
  for part, allowed in path.positions(car) {
    if not allowed.is_empty() { continue }

    stretches = path.closing_positions(car)[part].flat_map(position => {
      path.bypassed(car, car.groups[(part, position)])
        else panic("only a bypass rules such a position out")
    })

    return way.without_each(car, avoidable(car, path, path.contacts_of(car, part) + stretches))
  }

  none
}

// Whether `link` is a contact that's open when `part` is in this position.
fn is_open(car: Wiring, link: LinkId, part: Int, position: Int) -> Bool {
  car.owner_of(link) == part
    and car.links[link].role is :contact(contact)
    and not contact.closed_in.has(position)
}
