// Works out the whole vehicle: sets its switches one by one, and lets its relays follow.
import graph
import ./currents { Currents, Reading, State }
import ./exercise { Setting }
import ./routes { Route }
import ./wiring { Contact, Link, LinkId, NodeId, PartId, Wiring, chassis, off, on, positive }

// The vehicle when nothing moves any more.
pub data Settled {
  positions: List<Int>,        // For each part. It's 0 for any but a switch or a relay.
  states: Map<LinkId, State>,  // For each load and coil.
  readings: List<Reading>,     // For each node.
}

// The vehicle can't be worked out. `after` is the latest setting, if there has been one.
pub data Trouble { cause: Cause, after: Setting?, has_faults: Bool }
pub type Cause = short(Route) | restless(relay: PartId)

// A vehicle's sound links. There may be thousands of rounds, so these are kept small and in a row.
type Vehicle {
  solid: List<LinkId>,

  // For each node, its net's number. They're numbered in order, so unless the battery is shorted,
  // its terminals are `positive` and `chassis` in `merged` too.
  nets: List<NodeId>,
  net_count: Size,
  merged: List<Link>,  // All the links, from net to net.
  throws: List<Throw>,
  coils: List<Coil>,
  series: List<LinkId>,
}

// A contact that joins two nets when its part is in this position.
type Throw { link: LinkId, a: NodeId, b: NodeId, part: PartId, position: Int }

type Coil { relay: PartId, a: NodeId, b: NodeId }

// The rules that readings must keep, as claims state them. These share no code with
// `is_consistent`.
pub spec fn holds_together(car: Wiring, opened: Set<LinkId>, now: Settled) -> Bool {
  every id, link in car.links {
    (opened.has(id) or reads_alike_if_joined(car, now, link)) and follows_its_coil(car, now, link)
  }
}

spec fn position_at(car: Wiring, now: Settled, node: NodeId) -> Int? {
  now.positions.get((try car.nodes.get(node)).part)
}

spec fn reads_alike_if_joined(car: Wiring, now: Settled, link: Link) -> Bool {
  joins = match link.role {
    :wire(_) | :fuse(_) | :ground => true
    :contact(contact) =>
      position_at(car, now, link.a) is some(position) and contact.closed_in.has(position)
    :coil | :load(_) => false
  }

  not joins or now.readings.get(link.a) == now.readings.get(link.b)
}

spec fn follows_its_coil(car: Wiring, now: Settled, link: Link) -> Bool {
  :contact(Contact { coil: some(coil), .. }) = link.role else return true
  position_at(car, now, link.a) == if now.states.get(coil) is some(:on) { on } else { off }
}

fn Settled.is_consistent(self, car: Wiring, opened: Set<LinkId>) -> Bool {
  claim if result { holds_together(car, opened, self) }

  for id, link in car.links {
    position = @positions[car.owner_of(id)]
    is_joined = not opened.has(id) and (link.is_solid() or link.is_closed_in(position))
    if is_joined and @readings[link.a] != @readings[link.b] { return false }

    coil = link.coil() else continue
    if position != if @states[coil] == :on { on } else { off } { return false }
  }

  true
}

pub fn run(car: Wiring, settings: [Setting], opened: Set<LinkId>) -> Settled {
  claim if succeeds { holds_together(car, opened, result) }

  vehicle = Vehicle(car, opened)
  has_faults = not opened.is_empty()
  var positions = List.filled(car.parts.size, 0)
  var now = vehicle.settle(car, edit positions) catch cause {
    fail Trouble { cause, after: none, has_faults }
  }

  for setting in settings {
    positions[setting.switch] = setting.position
    now = vehicle.settle(car, edit positions) catch cause {
      fail Trouble { cause, after: setting, has_faults }
    }
  }

  sound = car.equipment().filter(link => not opened.has(link))
  var states = now.states(vehicle.merged, sound)
  for link in car.equipment() {
    if opened.has(link) { states[link] = :off }
  }

  by_net = now.readings(vehicle.merged, sound)
  settled = Settled { positions, states, readings: vehicle.nets.map(net => by_net[net]) }
  if not settled.is_consistent(car, opened) { panic("the readings don't agree with the contacts") }

  settled
}

fn Vehicle.new(car: Wiring, opened: Set<LinkId>) -> Vehicle {
  sound = car.links_where(_ => true).filter(link => not opened.has(link))
  solid = sound.filter(link => car.links[link].is_solid())
  var joined = graph.UnionFind.new(), numbers = Map<NodeId, NodeId>()
  for link in solid { _ = joined.union(car.links[link].a, car.links[link].b) }

  nets = joined.labels(car.nodes.size).map(net => numbers.get_or_insert(net, numbers.size))
  merged = car.links_between(nets)
  var throws = List<Throw>(), coils = List<Coil>(), series = List<LinkId>()
  for link in sound {
    Link { a, b, role } = merged[link]
    part = car.owner_of(link)
    match role {
      :contact(contact) => for position in contact.closed_in {
        throws.push(Throw { link, a, b, part, position })
      }
      :coil => coils.push(Coil { relay: part, a, b })
      :load(load) => if load.is_series { series.push(link) }
      :wire(_) | :fuse(_) | :ground => {}
    }
  }

  Vehicle { solid, nets, net_count: numbers.size, merged, throws, coils, series }
}

// Lets the relays all follow their coils together, round by round, until none moves.
fn Vehicle.settle(self, car: Wiring, edit positions: List<Int>) -> Currents {
  // Each round depends only on the one before, so relays that come back to earlier positions never
  // settle. Keeping those of rounds 1, 2, 4, 8 and so on finds that (Brent's method).
  var earlier = copy positions, round = 0, next_kept = 1
  loop {
    now = @currents(car, positions)
    var moved: PartId? = none
    for Coil { relay, a, b } in @coils {
      position = if now.works(a, b) { on } else { off }
      if positions[relay] != position {
        positions[relay] = position
        moved = moved else relay
      }
    }

    first = moved else return now
    if positions == earlier { fail Cause.restless(first) }

    round += 1
    if round == next_kept {
      earlier = positions
      next_kept *= 2
    }
  }
}

fn Vehicle.currents(self, car: Wiring, positions: [Int]) -> Currents {
  var joined = graph.UnionFind.new()
  for throw in @throws {
    if throw.is_made(positions) { _ = joined.union(throw.a, throw.b) }
  }

  points = joined.labels(@net_count)
  if points[@nets[positive]] == points[@nets[chassis]] {
    closed = @throws.filter(throw => throw.is_made(positions)).map(throw => throw.link)
    route = routes.shortest(car.links, @solid + closed, positive, chassis)
      else panic("the two are joined by those links")
    fail Cause.short(route)
  }

  Currents(@merged, points, @series)
}

fn Throw.is_made(self, positions: [Int]) -> Bool { positions[@part] == @position }
