// Searches for a way to meet a path's needs, by choosing a position for each part on it and a path
// for the coil of each relay that's then on, whose own needs follow.
//
// A failure says which choices are to blame, and only those are made again. Otherwise one clash
// would take twice as long to find for each switch or feed that has nothing to do with it.
import ./needs { Needs, Positions, joined_nets, with_position }
import ./paths { Path }
import ./tracer { Tracer }
import ./wiring { LinkId, PartId, Wiring, off, on }

// If they can't be met, no path works that has all of these links.
pub type Outcome = met(Needs) | blocked(List<LinkId>)

// The first leg is the path that's being tried, and the rest are those of the coils that it needs.
type Trial { legs: List<Leg>, positions: Positions = Map() }

// `relay` is the one whose coil the path works, and `closing` has each part's positions to try.
type Leg { path: Path, relay: PartId?, closing: Map<PartId, List<Int>> }

// That a part is in its present position, or that the leg with this index has this link.
type Choice = position(PartId) | link(Int, LinkId)

// Choices that can't all be kept.
type Blame = Set<Choice>

// A stuck relay has to stay at rest even on its own coil's path, so that leg is like a load's.
fn Leg.new(car: Wiring, tracer: Tracer, path: Path) -> Leg {
  relay = if path.relay(car) is some(own) and not tracer.is_stuck(own) { some(own) } else { none }
  Leg { path, relay, closing: path.closing_positions(car) }
}

pub fn meet_needs(car: Wiring, tracer: Tracer, path: Path) -> Outcome {
  var trial = Trial { legs: [Leg(car, tracer, path)] }
  if trial.fit(car, tracer, 0) is some(blame) { return :blocked(links_of(blame, 0)) }

  coil_paths = Map.of(trial.legs[1..], leg => (leg.relay else panic("it's a coil's"), leg.path))
  :met(Needs { positions: trial.positions, coil_paths })
}

// For each switch and relay on a working path, the positions with which its needs can be met.
pub fn working_positions(car: Wiring, tracer: Tracer, path: Path) -> Map<PartId, List<Int>> {
  var positions = path.closing_positions(car)
  for part in positions.keys() {
    if positions[part].size == 1 { continue }  // The path works, so it works with that one.

    positions[part].retain(position => {
      var trial = Trial { legs: [Leg(car, tracer, path)] }
      trial.legs[0].closing[part] = [position]
      trial.fit(car, tracer, 0) is none
    })
  }

  positions
}

// Meets the needs of the legs from this one on, and returns none. If it can't, it leaves the trial
// as it was. So do the two methods below.
fn Trial.fit(edit self, car: Wiring, tracer: Tracer, from: Int) -> Blame? {
  for at in from..@legs.size {
    for part in @legs[at].closing.keys() {
      if part == @legs[at].relay { continue }

      position = @positions.get(part) else return @choose_position(car, tracer, at, part)
      if not @legs[at].closing[part].has(position) {
        return Set.of(@contacts(car, at, part) + [Choice.position(part)])
      }
    }
  }

  @blame_for_bypass(car)
}

fn Trial.choose_position(edit self, car: Wiring, tracer: Tracer, at: Int, part: PartId) -> Blame? {
  var blame = Set.of(@contacts(car, at, part))
  for position in copy @legs[at].closing[part] {
    @positions[part] = position
    var why = try if car.parts[part].kind == :relay and position == on {
      @choose_coil_path(car, tracer, at, part)
    } else {
      @fit(car, tracer, at)
    }

    @positions.swap_remove(part)
    if not why.swap_remove(:position(part)) { return why }

    blame.add_all(why)
  }

  blame
}

fn Trial.choose_coil_path(
  edit self,
  car: Wiring,
  tracer: Tracer,
  at: Int,
  relay: PartId,
) -> Blame? {
  var blame = Set.of([Choice.position(relay)])
  var search = tracer.coil_search(car, relay) else return blame
  leg = @legs.size
  while search.next(car) is some(candidate) {
    @legs.push(Leg(car, tracer, candidate.path))
    var why = try @fit(car, tracer, at)
    @legs.truncate(leg)

    suspects = links_of(why, leg)
    if suspects.is_empty() { return why }

    for link in suspects { why.swap_remove(:link(leg, link)) }
    blame.add_all(why)
    search.rule_out(car, candidate, suspects)
  }

  blame
}

// Returns none if no load or coil is bypassed on any leg.
fn Trial.blame_for_bypass(self, car: Wiring) -> Blame? {
  joined = joined_nets(car, @positions)
  for at, leg in @legs {
    has_own_contact = leg.relay is some(relay) and leg.closing.has(relay)
    if not has_own_contact and leg.path.bypassed(car, joined) is none { continue }

    if @blame_on_leg(car, at) is some(blame) { return blame }
  }

  none
}

// A coil's path may have its own relay in either position, so it's bypassed only if it is in each.
fn Trial.blame_on_leg(self, car: Wiring, at: Int) -> Blame? {
  Leg { relay, closing, .. } = @legs[at]
  if relay is some(own) and (closing.has(own) or @positions.has(own)) {
    var blame = Set.of(@contacts(car, at, own))
    for position in closing.get(own) else [off, on] {
      blame.add_all(try @culprits(car, at, with_position(@positions, own, position)))
    }

    return blame
  }

  @culprits(car, at, @positions)
}

// The stretch of this leg that these positions bypass, and just those that it takes to do so.
fn Trial.culprits(self, car: Wiring, at: Int, positions: Positions) -> Blame? {
  path = @legs[at].path
  var stretch = try path.bypassed(car, joined_nets(car, positions)), needed = copy positions
  for part, _ in positions {
    rest = needed.filter((other, _) => other != part)
    stretch = path.bypassed(car, joined_nets(car, rest)) else continue
    needed = rest
  }

  Set.of(
    stretch.map(link => Choice.link(at, link)) + needed.map((part, _) => Choice.position(part))
  )
}

fn Trial.contacts(self, car: Wiring, at: Int, part: PartId) -> List<Choice> {
  @legs[at].path.contacts_of(car, part).map(link => Choice.link(at, link))
}

fn links_of(blame: Blame, leg: Int) -> List<LinkId> {
  blame.filter_map(choice => if choice is :link(at, link) and at == leg {
    some(link)
  } else {
    none
  })
}
