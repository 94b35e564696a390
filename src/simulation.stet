// Works out the whole vehicle: sets its switches one by one, and lets its relays follow.
import graph
import ./currents { Currents, Reading, State }
import ./exercise { Setting }
import ./routes { Route }
import ./wiring { Link, LinkId, NodeId, PartId, Wiring, chassis, off, on, positive }

// The vehicle when nothing moves any more.
pub data Settled {
  switches: List<Int>,         // For each part, which is its position if it's a switch.
  states: Map<LinkId, State>,  // For each load and coil.
  readings: List<Reading>,     // For each node.
}

// The vehicle can't be worked out. `after` is the latest setting, if there has been one.
pub data Trouble { cause: Cause, after: Setting?, has_faults: Bool }
pub type Cause = short(Route) | restless(coil: LinkId)

// A vehicle's sound links. Those that always conduct are joined in `nets`.
type Vehicle {
  nets: graph.UnionFind,
  solid: List<LinkId>,
  contacts: List<LinkId>,
  coils: List<LinkId>,
  series: List<LinkId>,
}

// `pulled` says, for each link, whether it's the coil of a relay that's on.
type Positions { switches: List<Int>, pulled: List<Bool> }

// Whether this is a contact that's closed, or would be if it were sound.
pub fn is_closed(car: Wiring, link: Link, switches: [Int], is_pulled: fn(LinkId) -> Bool) -> Bool {
  :contact(contact) = link.role else return false
  coil = contact.coil else return contact.closed_in.has(switches[car.nodes[link.a].part])
  contact.closed_in.has(if is_pulled(coil) { on } else { off })
}

pub fn run(car: Wiring, settings: [Setting], opened: Set<LinkId>) -> Settled {
  vehicle = Vehicle(car, opened)
  has_faults = not opened.is_empty()
  var positions = Positions {
    switches: List.filled(car.parts.size, 0),
    pulled: List.filled(car.links.size, false),
  }

  var now = vehicle.settle(car, edit positions) catch cause {
    fail Trouble { cause, after: none, has_faults }
  }

  for setting in settings {
    positions.switches[setting.switch] = setting.position
    now = vehicle.settle(car, edit positions) catch cause {
      fail Trouble { cause, after: setting, has_faults }
    }
  }

  sound = car.equipment().filter(link => not opened.has(link))
  var states = now.states(car, sound)
  for link in car.equipment() {
    if opened.has(link) { states[link] = :off }
  }

  Settled { switches: positions.switches, states, readings: now.readings(car, sound) }
}

fn Vehicle.new(car: Wiring, opened: Set<LinkId>) -> Vehicle {
  var vehicle = Vehicle {
    nets: graph.UnionFind.new(),
    solid: [],
    contacts: [],
    coils: [],
    series: [],
  }

  for id, link in car.links {
    if opened.has(id) { continue }

    match link.role {
      :wire(_) | :fuse(_) | :ground => {
        vehicle.solid.push(id)
        _ = vehicle.nets.union(link.a, link.b)
      }
      :contact(_) => vehicle.contacts.push(id)
      :coil => vehicle.coils.push(id)
      :load(load) => if load.is_series { vehicle.series.push(id) }
    }
  }

  vehicle
}

// Lets the relays all follow their coils together, round by round, until none moves.
fn Vehicle.settle(self, car: Wiring, edit positions: Positions) -> Currents {
  // Each round depends only on the one before, so relays that come back to earlier positions never
  // settle. Keeping those of rounds 1, 2, 4, 8 and so on finds that (Brent's method).
  var earlier = copy positions.pulled, round = 0, next_kept = 1
  loop {
    now = @currents(car, positions)
    moving = @coils.filter(coil => now.works(car.links[coil]) != positions.pulled[coil])
    first = moving.first() else return now
    for coil in moving { positions.pulled[coil] = not positions.pulled[coil] }
    if positions.pulled == earlier { fail Cause.restless(first) }

    round += 1
    if round == next_kept {
      earlier = positions.pulled
      next_kept *= 2
    }
  }
}

fn Vehicle.currents(self, car: Wiring, positions: Positions) -> Currents {
  closed = @contacts.filter(id => {
    is_closed(car, car.links[id], positions.switches, coil => positions.pulled[coil])
  })

  var joined = copy @nets
  for id in closed { _ = joined.union(car.links[id].a, car.links[id].b) }

  points = joined.labels(car.nodes.size)
  if points[positive] == points[chassis] {
    route = routes.shortest(car, @solid + closed, positive, chassis)
      else panic("the two are joined by those links")
    fail Cause.short(route)
  }

  Currents(car, points, @series)
}
