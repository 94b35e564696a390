// Finds the working paths of loads and relay coils.
//
// ways.stet says where each one's current might go, search.stet finds the wired paths there, and
// trial.stet says which of those can have their needs met.
part stuck_relays

import graph
import ./needs { can_work }
import ./paths { Path }
import ./routes { Route }
import ./search { Demand, Search, meets }
import ./trial
import ./ways { Way, Ways }
import ./wiring { LinkId, PartId, Wiring, chassis, positive }

// The battery is joined to the chassis by wires and fuses alone.
pub data Short { route: Route }

pub type Tracer {
  pub readonly ways: Ways,
  coils: Map<PartId, LinkId>,               // For each relay.
  stuck: Set<PartId> = Set(),               // See `find_stuck`.
  holding: Map<PartId, List<Way>> = Map(),  // Ways to try first, while `find_stuck` runs.
}

// The links that might carry a load's current, for each way that it might be fed.
pub type Region { pub readonly load: LinkId, ways: List<Way>, tracer: read Tracer }

pub fn Tracer.new(car: Wiring) -> Tracer {
  solid = car.links_where(link => link.is_solid())
  if routes.shortest(car.links, solid, positive, chassis) is some(route) { fail Short { route } }

  coils = Map.of(car.links_where(link => link.role is :coil), coil => (car.owner_of(coil), coil))
  var tracer = Tracer { ways: Ways(car), coils }
  tracer.find_stuck(car)
  tracer
}

pub fn Tracer.region(self, car: Wiring, load: LinkId) -> Region {
  claim result.load == load

  Region { load, ways: @ways.of(car, load), tracer: self }
}

// Leaves out the paths that run through these parts. The vehicle still has them, so the other paths
// are judged as before, and may need them to work a relay.
pub fn Region.without(self, car: Wiring, parts: Set<PartId>) -> Region {
  claim result.load == @load

  if car.is_inside(@load, parts) { return Region { ..self, ways: [] } }

  ways = @ways.filter_map(way => {
    rest = way.keeping(link => not car.is_inside(link, parts))
    if rest == way { some(rest) } else { rest.trimmed(car) }
  })

  Region { ..self, ways }
}

// A working path for the load that meets the demand, or none if there's no such path.
pub fn Region.find(self, car: Wiring, demand: Demand) -> Path? {
  claim if result is some(path) {
    can_work(car, path) and path.load == @load and meets(path, demand)
  }

  var search = Search(@load, @ways, demand)
  while search.next(car) is some(candidate) {
    path = candidate.path
    match trial.meet_needs(car, @tracer, path) {
      :blocked(suspects) => search.rule_out(car, candidate, suspects)
      :met(needs) => {
        if not (needs.are_met(car, path) and path.load == @load and meets(path, demand)) {
          panic("the search found a path that doesn't work")
        }

        return path
      }
    }
  }

  none
}

// Working paths that between them have every link of every working path. Each adds at least one.
pub fn Region.covering_paths(self, car: Wiring) -> List<Path> {
  claim every path in result { can_work(car, path) and path.load == @load }

  @cover(demand => @find(car, demand))
}

// Wired paths that between them have every link of every wired path, whether or not their needs can
// be met.
pub fn Region.wired_paths(self, car: Wiring) -> List<Path> {
  @cover(demand => @find_wired(car, demand))
}

pub fn Region.has_wired_path(self, car: Wiring) -> Bool { @find_wired(car, :anything) is not none }

// If this is false, no path runs through a relay's contact. It takes no search.
pub fn Region.may_use_relay(self, car: Wiring) -> Bool {
  @ways.any(way => way.links().any(link => car.links[link].coil() is not none))
}

fn Region.find_wired(self, car: Wiring, demand: Demand) -> Path? {
  var search = Search(@load, @ways, demand)
  search.next(car)?.path
}

fn Region.cover(self, find: fn(Demand) -> Path?) -> List<Path> {
  first = find(:anything) else return []
  var covered = Set.of(first.links()), found: List<Path> = [first]
  demands = @ways.flat_map(way => {
    way.supply.map(link => (link, Demand.fed_through(link)))
      + way.ground.map(link => (link, Demand.grounded_through(link)))
  })

  for (link, demand) in Set.of(demands) {
    if covered.has(link) { continue }

    path = find(demand) else continue
    covered.extend(path.links())
    found.push(path)
  }

  found
}
