// What a path needs of the rest of the vehicle before it works. The search in trial.stet proposes
// how to meet those needs, and `Needs.are_met` judges that.
import graph
import ./paths {
  Path, all_links, bypasses_no_load, carries_current, closes_all, contact_owner, is_wired,
  works_coil_of,
}
import ./wiring { NetGroups, NodeId, PartId, Wiring, off, on }

// A switch or a relay that isn't in this counts as open.
pub type Positions = Map<PartId, Int>

// A position for each switch and relay that's needed, and a path for the coil of each that's on.
pub data Needs { positions: Positions, coil_paths: Map<PartId, Path> }

// The rules for a working path, as claims state them. These share no code with `are_met`.
pub spec fn can_work(car: Wiring, path: Path) -> Bool {
  carries_current(car, path) and any needs: Needs { is_powered_by(car, path, needs) }
}

spec fn is_powered_by(car: Wiring, path: Path, needs: Needs) -> Bool {
  fits(car, path, needs.positions) and every part, position in needs.positions {
    if car.parts.get(part)?.kind == :relay and position != off {
      needs.coil_paths.get(part) is some(coil_path)
        and carries_current(car, coil_path)
        and works_coil_of(car, coil_path, part)
        and fits(car, coil_path, needs.positions)
    }
  }
}

// On a coil's path, that relay may be in either position.
spec fn fits(car: Wiring, path: Path, positions: Positions) -> Bool {
  runs_with(car, path, positions) or any relay: PartId {
    works_coil_of(car, path, relay) and any seen: Positions {
      differs_only_in(relay, seen, positions) and runs_with(car, path, seen)
    }
  }
}

spec fn differs_only_in(relay: PartId, seen: Positions, positions: Positions) -> Bool {
  (seen.get(relay) == off or seen.get(relay) == on)
    and every part: PartId { part == relay or seen.get(part) == positions.get(part) }
}

// Whether these positions close each of the path's contacts, and together bypass nothing on it.
spec fn runs_with(car: Wiring, path: Path, positions: Positions) -> Bool {
  closes_path(car, path, positions) and any joined: NetGroups {
    joins_all_closed(car, positions, joined)
      and bypasses_no_load(car, path.supply.nodes + path.ground.nodes, all_links(path), joined)
  }
}

spec fn closes_path(car: Wiring, path: Path, positions: Positions) -> Bool {
  every link in all_links(path) {
    if contact_owner(car, link) is some(part) {
      positions.get(part) is some(position) and closes_all(car, all_links(path), part, position)
    }
  }
}

// Whether nets that any one of these positions joins are in the same group.
spec fn joins_all_closed(car: Wiring, positions: Positions, joined: NetGroups) -> Bool {
  every part, position in positions {
    if car.groups.get((part, position)) is some(groups) {
      every net, group in groups { joined.has(net) and joined.get(net) == joined.get(group) }
    }
  }
}

pub fn Needs.are_met(self, car: Wiring, path: Path) -> Bool {
  claim if result { is_powered_by(car, path, self) }
  claim if result { can_work(car, path) }

  joined = joined_nets(car, @positions)
  is_complete(car, @positions, joined)
    and works_with(car, path, @positions, joined)
    and @positions.all((part, position) => {
      if car.parts[part].kind != :relay or position == off { return true }

      coil_path = @coil_paths.get(part) else return false
      coil_path.relay(car) == part and works_with(car, coil_path, @positions, joined)
    })
}

fn works_with(car: Wiring, path: Path, positions: Positions, joined: NetGroups) -> Bool {
  claim if result and joins_all_closed(car, positions, joined) {
    carries_current(car, path) and fits(car, path, positions)
  }

  if not is_wired(car, path) { return false }
  if runs(car, path, positions, joined) { return true }

  relay = path.relay(car) else return false
  [off, on].any(position => {
    seen = with_position(positions, relay, position)
    joined_as_seen = joined_nets(car, seen)
    is_complete(car, seen, joined_as_seen) and runs(car, path, seen, joined_as_seen)
  })
}

fn runs(car: Wiring, path: Path, positions: Positions, joined: NetGroups) -> Bool {
  claim if result and joins_all_closed(car, positions, joined) { runs_with(car, path, positions) }

  path.closing_positions(car).all((part, closing) => {
    positions.get(part) is some(position) and closing.has(position)
  }) and path.bypassed(car, joined) is none
}

fn is_complete(car: Wiring, positions: Positions, joined: NetGroups) -> Bool {
  claim if result { joins_all_closed(car, positions, joined) }

  positions.all((part, position) => {
    groups = car.groups.get((part, position)) else return true
    groups.all((net, group) => joined.has(net) and joined.get(net) == joined.get(group))
  })
}

pub fn with_position(positions: Positions, part: PartId, position: Int) -> Positions {
  var changed = copy positions
  changed[part] = position
  changed
}

// The nets that are joined when the contacts of all these positions are closed at once.
pub fn joined_nets(car: Wiring, positions: Positions) -> NetGroups {
  // The nets are numbered as they're met, so that the time doesn't grow with the vehicle.
  var numbers = Map<NodeId, Size>(), joined = graph.UnionFind.new()
  for part, position in positions {
    for net, group in car.groups.get((part, position)) else continue {
      for end in [net, group] { _ = numbers.get_or_insert(end, numbers.size) }
      _ = joined.union(numbers[net], numbers[group])
    }
  }

  Map.of(numbers.keys(), net => (net, numbers.key_at(joined.find(numbers[net]))))
}
