// Searches a load's ways for paths that are wired, as paths.stet has it.
//
// The search first takes every contact to be closed. If the path that it then finds isn't wired, it
// tries again in the narrower ways that settlements.stet gives. That goes for a path whose needs
// trial.stet can't meet, too.
import ./paths { Path }
import ./routes
import ./settlements
import ./ways { Way }
import ./wiring { LinkId, Wiring, chassis, positive }

// What a path has to do, as well as work.
pub type Demand = anything | fed_through(LinkId) | grounded_through(LinkId) | avoiding(LinkId)

// A search that can go on after it has found a path. The last way in `left` is tried next.
pub type Search { load: LinkId, demand: Demand, left: List<Way>, tried: Set<Way> = Set() }

// A path that a search has found, and the way that it's in.
pub type Candidate { pub readonly path: Path, way: Way }

pub fn meets(path: Path, demand: Demand) -> Bool {
  match demand {
    :anything => true
    :fed_through(link) => path.supply.links.has(link)
    :grounded_through(link) => path.ground.links.has(link)
    :avoiding(link) => not path.links().has(link)
  }
}

pub fn Search.new(load: LinkId, ways: [Way], demand: Demand) -> Search {
  possible = ways.filter(way => match demand {
    :fed_through(link) => way.supply.has(link)
    :grounded_through(link) => way.ground.has(link)
    :anything | :avoiding(_) => true
  })

  Search { load, demand, left: possible.reversed() }
}

// Tries these ways before any others, from the last to the first.
pub fn Search.try_first(edit self, ways: [Way]) { @left.extend(ways) }

// The next wired path. A search goes on to others in the same way only after `rule_out`.
pub fn Search.next(edit self, car: Wiring) -> Candidate? {
  while @left.pop() is some(way) {
    if not @tried.add(way) { continue }

    path = propose(car, @load, way, @demand) else continue
    narrower = settlements.of(car, way, path) else return Candidate { path, way }
    @left.append(narrower.reversed())
  }

  none
}

// Goes on with the paths in the candidate's way that lack at least one of these links.
pub fn Search.rule_out(edit self, car: Wiring, candidate: Candidate, suspects: [LinkId]) {
  Candidate { path, way } = candidate

  // A series load's way may also have paths through a coil. That relay's contacts are free on
  // those, so the links that block this path needn't block them.
  has_other_coil =
    path.relay(car) is none and way.links().any(link => car.links[link].role is :coil)
  links = if has_other_coil { path.links() } else { copy suspects }
  @left.append(settlements.without_one_of(car, way, path, links).reversed())
}

// The shortest supply and the shortest ground path, each found without regard to the other.
fn propose(car: Wiring, load: LinkId, way: Way, demand: Demand) -> Path? {
  match demand {
    :anything => Path {
      supply: try routes.shortest(car.links, way.supply, positive, way.entry),
      load,
      ground: try routes.shortest(car.links, way.ground, way.exit, chassis),
    }
    :fed_through(via) => Path {
      supply: try routes.through(car.links, way.supply, positive, way.entry, via),
      load,
      ground: try routes.shortest(car.links, way.ground, way.exit, chassis),
    }
    :grounded_through(via) => {
      ground = try routes.through(car.links, way.ground, way.exit, chassis, via)
      Path { supply: try routes.shortest(car.links, way.supply, positive, way.entry), load, ground }
    }
    :avoiding(avoided) if avoided == load => none
    :avoiding(avoided) => propose(car, load, way.keeping(link => link != avoided), :anything)
  }
}
