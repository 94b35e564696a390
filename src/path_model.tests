// A slow model of a vehicle's paths, which tries every one. It shares no code with the tracer.
import graph
import ./wiring { Link, Load, Wiring }

// The nodes that wires, fuses and ground points alone join to `start`.
pub fn solidly_joined(car: Wiring, start: Int) -> List<Int> {
  reached_from(car, start, link => link.role is :wire(_) | :fuse(_) | :ground)
}

// The nodes that wires and the chassis alone join to `start`.
pub fn joined_without_fuses(car: Wiring, start: Int) -> List<Int> {
  reached_from(car, start, link => link.role is :wire(_) | :ground)
}

fn reached_from(car: Wiring, start: Int, joins: fn(Link) -> Bool) -> List<Int> {
  var joined: List<Int> = [start]
  for _ in car.nodes {
    for link in car.links {
      if joins(link) and (joined.has(link.a) or joined.has(link.b)) {
        for node in [link.a, link.b] { _ = joined.push_unique(node) }
      }
    }
  }

  joined
}

// Whether it's a contact whose ends are also joined by wires and fuses, but not without a fuse.
pub fn is_fused_contact(car: Wiring, link: Link) -> Bool {
  link.role is :contact(_)
    and solidly_joined(car, link.a).has(link.b)
    and not joined_without_fuses(car, link.a).has(link.b)
}

fn is_ground_point(car: Wiring, node: Int) -> Bool {
  car.parts[car.nodes[node].part].kind == :ground
}

// Whether wires lead from the negative to a ground point without this node.
fn is_grounded_without(car: Wiring, node: Int?) -> Bool {
  reached =
    reached_from(car, 1, link => link.role is :wire(_) and link.a != node and link.b != node)
  reached.any(other => is_ground_point(car, other))
}

// The nodes that every way by wire from the ground points to the negative passes through.
pub fn model_bottlenecks(car: Wiring) -> List<Int> {
  if not is_grounded_without(car, none) { return [] }

  List
    .filled_by(car.nodes.size, node => node)
    .filter(node => node != 1 and not is_grounded_without(car, node))
}

pub fn is_shorted(car: Wiring) -> Bool { solidly_joined(car, 0).has(1) }

// The links before a load, and those after it.
pub data ModelPath { supply: List<Int>, load: Int, ground: List<Int> }

pub fn ModelPath.links(self) -> List<Int> { @supply + [@load] + @ground }

// Whether current goes in at one of a part's terminals and out at another, for any of these parts.
pub fn ModelPath.runs_through(self, car: Wiring, parts: Set<Size>) -> Bool {
  @links().any(id => {
    car.links[id].role is :fuse(_) | :contact(_) | :coil | :load(_) and parts.has(owner(car, id))
  })
}

// Every path that would work if relays could be set by hand, and each part were judged by itself.
// It tries every way from the battery to the chassis, and lists a path once for each load or coil
// that it runs through.
pub fn wired_paths(car: Wiring) -> List<ModelPath> {
  joined = List.filled_by(car.nodes.size, node => solidly_joined(car, node))
  (fused, bottlenecks) =
    (car.links_where(link => is_fused_contact(car, link)), model_bottlenecks(car))
  var found = List<ModelPath>(), walks: List<(List<Int>, List<Int>)> = [([0], [])]
  while walks.pop() is some((nodes, links)) {
    blockers =
      links.filter(id => car.links[id].role is :coil | :load(Load { is_series: false, .. }))
    if blockers.size > 1 or not can_all_close(car, links) { continue }

    // A path mustn't come back to wiring that it has left, except by one contact beside a fuse.
    at = nodes[nodes.size - 1]
    last_part = links.find_last_where(id => {
      car.links[id].role is :contact(_) | :coil | :load(_) and not fused.has(id)
    })

    if last_part is some(i) and nodes[..i + 1].any(node => joined[at].has(node)) { continue }

    // It mustn't go on from a bottleneck to a ground point, or by a strap from a ground point to a
    // bottleneck or the negative.
    if is_ground_point(car, at) {
      if nodes[..links.size].any(node => bottlenecks.has(node)) { continue }
    } else if (at == 1 or bottlenecks.has(at)) and is_ground_point(car, nodes[links.size - 1]) {
      if car.links[links[links.size - 1]].role is :wire(_) { continue }
    }

    if at != 1 {
      for id, link in car.links {
        for (near, far) in [(link.a, link.b), (link.b, link.a)] {
          if near == at and not nodes.has(far) { walks.push((nodes + [far], links + [id])) }
        }
      }

      continue
    }

    contacts = links.filter(id => car.links[id].role is :contact(_))
    if contacts.any(contact => not has_position(car, links, contact)) { continue }

    for i, id in links {
      if car.links[id].role is :coil | :load(_) {
        found.push(ModelPath { supply: links[..i], load: id, ground: links[i + 1..] })
      }
    }
  }

  found
}

fn can_all_close(car: Wiring, links: [Int]) -> Bool {
  links.all(first => {
    :contact(contact) = car.links[first].role else return true
    contact.closed_in.any(position => links.all(second => {
      :contact(other) = car.links[second].role else return true
      car.part_of(first).id != car.part_of(second).id or other.closed_in.has(position)
    }))
  })
}

fn has_position(car: Wiring, path: [Int], contact: Int) -> Bool {
  part = owner(car, contact)
  positions_of(car, part).any(position => runs(car, path, Map.of_pairs([(part, position)])))
}

fn owner(car: Wiring, link: Int) -> Int { car.nodes[car.links[link].a].part }

fn positions_of(car: Wiring, part: Int) -> List<Int> {
  List.filled_by(car.parts[part].positions.size, position => position)
}

// Whether these parts, in these positions, neither break the path nor bypass a load or a coil on
// it.
fn runs(car: Wiring, path: [Int], positions: Map<Int, Int>) -> Bool {
  var conducting = copy path
  for id, link in car.links {
    :contact(contact) = link.role else continue
    position = positions.get(owner(car, id)) else continue
    if contact.closed_in.has(position) { conducting.push(id) } else if path.has(id) { return false }
  }

  loads = path.filter(id => car.links[id].role is :coil | :load(_))
  not loads.any(load => has_way_around(car, load, conducting))
}

// Whether the load's ends are still joined if it's taken out, by these links and the fixed wiring.
fn has_way_around(car: Wiring, load: Int, conducting: [Int]) -> Bool {
  var joined = graph.UnionFind.new()
  for id, link in car.links {
    if link.role is :wire(_) | :fuse(_) | :ground or (id != load and conducting.has(id)) {
      _ = joined.union(link.a, link.b)
    }
  }

  joined.find(car.links[load].a) == joined.find(car.links[load].b)
}

// For each relay that can pull in, the links of each wired path of its coil.
pub type ModelRelays = Map<Int, List<List<Int>>>

// A relay can pull in if its coil has a path that works with those that are known to already, and
// so without its own contacts on.
pub fn model_relays(car: Wiring) -> ModelRelays {
  coil_paths = wired_paths(car)
    .filter(path => car.links[path.load].role is :coil)
    .group_by(path => owner(car, path.load))
  var relays: ModelRelays = Map()
  for _ in 0..coil_paths.size {
    for relay, paths in coil_paths {
      if not relays.has(relay) and paths.any(path => works(car, relays, path.links())) {
        relays[relay] = paths.map(path => path.links())
      }
    }
  }

  relays
}

// Every working path of every load and coil.
pub fn model_paths(car: Wiring) -> List<ModelPath> {
  relays = model_relays(car)
  wired_paths(car).filter(path => works(car, relays, path.links()))
}

// The picked equipment, the coils of the contacts in its paths, those in theirs, and so on.
pub fn involved_in(car: Wiring, paths: [ModelPath], picked: [Size]) -> Set<Int> {
  graph.reachable(picked.map(link => Int(link)), load => {
    links = paths.filter(path => path.load == load).flat_map(path => path.links())
    links.filter_map(link => car.links[link].coil()).map(coil => Int(coil))
  })
}

// The links of every path of the picked equipment, and of every coil that those need, apart from
// paths that run through an omitted part.
pub fn expected_links(car: Wiring, picked: [Size], omitted: Set<Size> = Set()) -> List<Int> {
  left = model_paths(car).filter(path => not path.runs_through(car, omitted))
  wanted = involved_in(car, left, picked)
  Set.of(left.filter(path => wanted.has(path.load)).flat_map(path => path.links())).keys()
}

fn works(car: Wiring, relays: ModelRelays, path: [Int]) -> Bool {
  needs_fit(car, relays, [copy path], Map(), Map())
}

// The positions of this contact's switch or relay with which the path can work.
pub fn working_positions(
  car: Wiring,
  relays: ModelRelays,
  path: [Int],
  contact: Int,
) -> List<Text> {
  part = owner(car, contact)
  positions_of(car, part)
    .filter(
      position => needs_fit(car, relays, [copy path], Map(), Map.of_pairs([(part, position)]))
    )
    .map(position => car.parts[part].positions[position])
}

// Tries every position of each part that the paths need, and every path for the coil of each relay
// that's then on. On the first path, the parts in `pinned` have to be in those positions.
fn needs_fit(
  car: Wiring,
  relays: ModelRelays,
  paths: [List<Int>],
  positions: Map<Int, Int>,
  pinned: Map<Int, Int>,
) -> Bool {
  // More needs only close more contacts, so they can't mend a misfit.
  for i, path in paths {
    fits = as_seen_by(car, relays, path, positions).any(seen => {
      runs(car, path, seen)
        and (i > 0 or pinned.all((part, position) => not seen.has(part) or seen[part] == position))
    })

    if not fits { return false }
  }

  needed = paths.flat_map(path => {
    contacts = path.filter(id => car.links[id].role is :contact(_))
    contacts.map(id => owner(car, id)).filter(part => part != worked_relay(car, relays, path))
  })

  part = needed.first_where(part => not positions.has(part)) else return true
  positions_of(car, part).any(position => {
    more = with_position(positions, part, position)
    if car.parts[part].kind == :switch or car.parts[part].positions[position] == "off" {
      return needs_fit(car, relays, paths, more, pinned)
    }

    coil_paths = relays.get(part) else return false
    coil_paths.any(coil_path => needs_fit(car, relays, paths + [coil_path], more, pinned))
  })
}

// On a coil's path, its own relay may be in either position, so long as it can pull in.
fn as_seen_by(
  car: Wiring,
  relays: ModelRelays,
  path: [Int],
  positions: Map<Int, Int>,
) -> List<Map<Int, Int>> {
  relay = worked_relay(car, relays, path) else return [positions]
  has_own_contact = path.any(id => car.links[id].role is :contact(_) and owner(car, id) == relay)
  if not has_own_contact and not positions.has(relay) { return [positions] }

  positions_of(car, relay).map(position => with_position(positions, relay, position))
}

fn worked_relay(car: Wiring, relays: ModelRelays, path: [Int]) -> Int? {
  relay = owner(car, try path.first_where(id => car.links[id].role is :coil))
  if relays.has(relay) { relay } else { none }
}

fn with_position(take positions: Map<Int, Int>, part: Int, position: Int) -> Map<Int, Int> {
  var changed = positions
  changed[part] = position
  changed
}
