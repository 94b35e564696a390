// Small random vehicles, and a slow model of their paths that shares no code with the tracer.
import graph
import random
import ./circuit { Circuit }
import ./reader
import ./samples { trainer }
import ./tracer { Tracer }
import ./wiring { Link, Load, Wiring }

pub fn read_car(text: Str) -> Wiring {
  reader.read_wiring(text) catch e { panic("line {e.line else 0}: {e.message}") }
}

// In `ends`, each terminal is followed by the splice that it's wired to. That's a high one, a
// lower one, a grounded one or any at all.
table Sample       | keyword: Str | details: Str                    | ends: Str {
  fuse             | "fuse"       | "10A"                           | "1=high 2=lower"
  stray_fuse       | "fuse"       | "5A"                            | "1=any 2=any"
  switch           | "switch"     | ""                              | "1=high 2=lower"
  stray_switch     | "switch"     | ""                              | "1=any 2=any"
  changeover       | "switch"     | "a: 1-2 b: 1-3"                 | "1=lower 2=high 3=any"
  ganged           | "switch"     | "off: a: 1-2 b: 1-2 3-4 c: 1-4" | "1=high 2=lower 3=any 4=any"
  two_speed        | "switch"     | "off: slow: 1-2 fast: 1-2 1-3"  | "1=high 2=lower 3=any"
  relay            | "relay"      | ""                              | "30=high 87=lower 86=high 85=ground"
  changeover_relay | "relay"      | ""                              | "30=lower 87=high 87a=any 86=high 85=any"
  lamp             | "load"       | "lamp"                          | "1=lower 2=ground"
  horn             | "load"       | "horn"                          | "1=high 2=ground"
  motor            | "load"       | "motor"                         | "1=lower 2=any"
  resistor         | "load"       | "resistor series"               | "1=high 2=any"
  gauge            | "load"       | ""                              | "1=high 2=lower"
  sender           | "load"       | "resistor series"               | "1=lower 2=ground"
}

// What a list may say of a wire's insulation, and the colours that it's then drawn in.
pub const insulations: List<(Text, Text)> = [
  ("RD", "red"),
  ("BK", "black"),
  ("RD/WH", "red white"),
  ("WH/RD", "white red"),
  ("bn/YE", "brown yellow"),
  ("OG/GN", "orange green"),
  ("BU/VT", "blue violet"),
  ("GY/PK", "grey pink"),
  ("Gray/purple", "grey violet"),
  ("green", "green"),
  ("sw/ge", ""),
]

// Parts wired to a few splices at random, so that there are loops, bridges and back feeds. A
// few of the wires have a series load in them.
pub fn random_list(seed: u64) -> Text {
  var rng = random.new(seed)
  var text = "battery B\nground G1\nground G2\nwire B.+ J0\nwire J5 G1 BK 1\nwire J6 G2\n"
  for i in 0..7 { text.add("splice J{i}\n") }
  if rng.below(4) == 0 { text.add("wire G1 G2\n") }
  for i in 0..5 + rng.below(8) {
    sample = if i < 2 { Sample.fuse } else { Sample.all[rng.below(Sample.all.size)] }
    high = if i < 2 { 0 } else { rng.below(4) }
    lower = high + 1 + rng.below(min(2, 4 - high))
    text.add("{sample.keyword} P{i} \"Part number {i}\" {sample.details}\n")
    for end in sample.ends.words() {
      (terminal, some(place)) = end.cut('=') else panic("each end has a place")
      splice = match place {
        "high" => high
        "lower" => lower
        "ground" => 5 + rng.below(2)
        else => rng.below(7)
      }

      if rng.below(12) == 0 {
        series = "R{i}x{terminal}"
        text.add(
          "load {series} series\nwire P{i}.{terminal} {series}.1\nwire {series}.2 J{splice}\n"
        )
      } else {
        // No two wires have the same size, so a label that's beside the wrong one shows.
        (insulation, _) = insulations[text.size % insulations.size]
        text.add("wire P{i}.{terminal} J{splice} {insulation} 0.{text.size}\n")
      }
    }
  }

  text
}

// A few loads, and two switches whose positions each close several contacts. These often bypass a
// load or a row of loads, through one contact or through a chain of them.
pub fn random_ganged_list(seed: u64) -> Text {
  var rng = random.new(seed)
  places = ["B.+", "J1", "J2", "J3", "J4", "G"]
  var text = "battery B\nground G\nsplice J1\nsplice J2\nsplice J3\nsplice J4\n"
  for i in 0..5 {
    part = if i < 2 { "load P{i}" } else if i < 4 { "load P{i} series" } else { "fuse P{i}" }
    from = rng.below(5)
    to = min(from + 1 + rng.below(2), 5)
    text.add("{part}\nwire P{i}.1 {places[from]}\nwire P{i}.2 {places[to]}\n")
  }

  for switch in ["S", "T"] {
    var terminals = Set<Int>()
    text.add("switch {switch}")
    for position in ["a", "b", "c"] {
      text.add(" {position}:")
      for _ in 0..1 + rng.below(3) {
        from = rng.below(5)
        to = min(from + 1 + rng.below(2), 5)
        terminals.extend([from, to])
        text.add(" {from}-{to}")
      }
    }

    for terminal in terminals { text.add("\nwire {switch}.{terminal} {places[terminal]}") }
    text.add("\n")
  }

  text
}

// Each terminal is an input, which is fed from earlier parts, an output, or one that's wired last,
// to any output at all.
table RelaySample | keyword: Str | details: Str                       | ends: Str {
  fuse            | "fuse"       | ""                                 | "1=in 2=out"
  selector        | "switch"     | "a: 1-2 b: 1-3"                    | "1=in 2=out 3=out"
  key             | "switch"     | "off: a: 1-2 b: 1-2 1-3 c: 1-3"    | "1=in 2=out 3=out"
  relay           | "relay"      | ""                                 | "30=in 87=out 86=any 85=ground"
  changeover      | "relay"      | ""                                 | "30=in 87=out 87a=out 86=any 85=ground"
  two_pole        | "relay"      | "coil: 86-85 off: 1-2 on: 1-2 3-4" | "1=in 2=out 3=any 4=any 86=any 85=ground"
  resistor        | "load"       | "series"                           | "1=in 2=out"
}

// Relays whose coils are fed through selectors, each other and themselves. Parts often have an
// output in common, so that one's contact closes around another's load.
pub fn random_relay_list(seed: u64) -> Text {
  var rng = random.new(seed), places: List<Text> = ["B.+"], loose_ends = List<Text>()
  var text = "battery B\nground G\n"
  var samples: List<RelaySample> = [:selector, :fuse, :resistor, :relay, :changeover]
  for _ in 0..1 + rng.below(4) {
    samples.push(RelaySample.all[rng.below(RelaySample.all.size)])
  }

  rng.shuffle(edit samples[1..])
  for i, sample in samples {
    text.add("{sample.keyword} P{i} {sample.details}\n")
    for end in sample.ends.words() {
      (terminal, some(kind)) = end.cut('=') else panic("each end has a kind")
      place = match kind {
        "any" => {
          loose_ends.push("P{i}.{terminal}")
          continue
        }
        "ground" => "G"
        "in" => places[if rng.below(6) == 0 { 0 } else { rng.below(places.size) }]
        "out" if places.size > 2 and rng.below(3) == 0 => places[1 + rng.below(places.size - 1)]
        else => {
          text.add("splice J{places.size}\n")
          places.push("J{places.size}")
          places[places.size - 1]
        }
      }

      text.add("wire P{i}.{terminal} {place} RD 0.{text.size}\n")
    }
  }

  for place in places[3..] {
    text.add("load E{place} lamp\nwire {place} E{place}.1 RD 0.{text.size}\n")
    text.add("wire E{place}.2 G RD 0.{text.size}\n")
  }

  for end in loose_ends {
    // The selector's two outputs are first. A coil on one often clashes with a contact on the
    // other.
    choices = if rng.below(2) == 0 { 2 } else { places.size - 1 }
    text.add("wire {end} {places[1 + rng.below(choices)]} RD 0.{text.size}\n")
  }

  text
}

// Three lamps whose returns are tangled with the negative lead, as are a fuse and a switch. The
// lead runs through up to two splices or terminals to G0, and other wires may go around those.
pub fn random_lead_list(seed: u64) -> Text {
  var rng = random.new(seed)
  var ends: List<Text> = ["X", "Y", "Z", "E0.2", "F.1", "F.2", "S.1", "S.2"]
  rng.shuffle(edit ends)
  lead: List<Text> = ["B.-"] + ends.first_items(rng.below(3)) + ["G0"]
  var wires = List.filled_by(lead.size - 1, i => (lead[i], lead[i + 1]))
  ends.extend(lead + ["G1", "G2"])
  var text = "battery B\nsplice X\nsplice Y\nsplice Z\nfuse F\nswitch S\n"
  for i in 0..3 {
    text.add("ground G{i}\nload E{i} lamp\n")
    wires.extend([("B.+", "E{i}.1"), ("E{i}.2", ends[rng.below(ends.size)])])
  }

  for _ in 0..rng.below(9) {
    wires.push((ends[rng.below(ends.size)], ends[rng.below(ends.size)]))
  }

  for (from, to) in wires {
    if from != to { text.add("wire {from} {to} BN 0.{text.size}\n") }
  }

  text
}

// The lines that add a fuse across a contact. The other parts' links keep their numbers.
pub fn fuse_across(car: Wiring, contact: Int) -> Text {
  (id, link) = ("Across{contact}", car.links[contact])
  "fuse {id}\nwire {id}.1 {car.node_name(link.a)} RD 1.{contact}\n"
    + "wire {id}.2 {car.node_name(link.b)} RD 2.{contact}\n"
}

// A plain, ganged or relay list, with a fuse across each of up to two contacts.
pub fn random_keep_alive_list(seed: u64) -> Text {
  var rng = random.new(~seed)
  list = [random_list(seed), random_ganged_list(seed), random_relay_list(seed)][rng.below(3)]
  car = read_car(list)
  var contacts = car.links_where(link => link.role is :contact(_))
  rng.shuffle(edit contacts)
  list + contacts.first_items(1 + rng.below(2)).map(contact => fuse_across(car, contact)).join("")
}

// The nodes that wires, fuses and ground points alone join to `start`.
pub fn solidly_joined(car: Wiring, start: Int) -> List<Int> {
  reached_from(car, start, link => link.role is :wire(_) | :fuse(_) | :ground)
}

// The nodes that wires and the chassis alone join to `start`.
pub fn joined_without_fuses(car: Wiring, start: Int) -> List<Int> {
  reached_from(car, start, link => link.role is :wire(_) | :ground)
}

fn reached_from(car: Wiring, start: Int, joins: fn(Link) -> Bool) -> List<Int> {
  var joined: List<Int> = [start]
  for _ in car.nodes {
    for link in car.links {
      if joins(link) and (joined.has(link.a) or joined.has(link.b)) {
        for node in [link.a, link.b] { _ = joined.push_unique(node) }
      }
    }
  }

  joined
}

// Whether it's a contact whose ends are also joined by wires and fuses, but not without a fuse.
pub fn is_fused_contact(car: Wiring, link: Link) -> Bool {
  link.role is :contact(_)
    and solidly_joined(car, link.a).has(link.b)
    and not joined_without_fuses(car, link.a).has(link.b)
}

fn is_ground_point(car: Wiring, node: Int) -> Bool {
  car.parts[car.nodes[node].part].kind == :ground
}

// Whether wires lead from the negative to a ground point without this node.
fn is_grounded_without(car: Wiring, node: Int?) -> Bool {
  reached =
    reached_from(car, 1, link => link.role is :wire(_) and link.a != node and link.b != node)
  reached.any(other => is_ground_point(car, other))
}

// The nodes that every way by wire from the ground points to the negative passes through.
pub fn model_bottlenecks(car: Wiring) -> List<Int> {
  if not is_grounded_without(car, none) { return [] }

  List
    .filled_by(car.nodes.size, node => node)
    .filter(node => node != 1 and not is_grounded_without(car, node))
}

pub fn is_shorted(car: Wiring) -> Bool { solidly_joined(car, 0).has(1) }

// The links before a load, and those after it.
pub data ModelPath { supply: List<Int>, load: Int, ground: List<Int> }

pub fn ModelPath.links(self) -> List<Int> { @supply + [@load] + @ground }

// Whether current goes in at one of a part's terminals and out at another, for any of these parts.
pub fn ModelPath.runs_through(self, car: Wiring, parts: Set<Size>) -> Bool {
  @links().any(id => {
    car.links[id].role is :fuse(_) | :contact(_) | :coil | :load(_) and parts.has(owner(car, id))
  })
}

// One to three fuses, switches, relays or loads.
pub fn random_parts(car: Wiring, seed: u64) -> Set<Size> {
  var rng = random.new(~seed)
  var parts =
    car.ids.values().filter(part => car.parts[part].kind is :fuse | :switch | :relay | :load)
  rng.shuffle(edit parts)
  Set.of(parts.first_items(1 + rng.below(3)))
}

// Every path that would work if relays could be set by hand, and each part were judged by itself.
// It tries every way from the battery to the chassis, and lists a path once for each load or coil
// that it runs through.
pub fn wired_paths(car: Wiring) -> List<ModelPath> {
  joined = List.filled_by(car.nodes.size, node => solidly_joined(car, node))
  (fused, bottlenecks) =
    (car.links_where(link => is_fused_contact(car, link)), model_bottlenecks(car))
  var found = List<ModelPath>(), walks: List<(List<Int>, List<Int>)> = [([0], [])]
  while walks.pop() is some((nodes, links)) {
    blockers =
      links.filter(id => car.links[id].role is :coil | :load(Load { is_series: false, .. }))
    if blockers.size > 1 or not can_all_close(car, links) { continue }

    // A path mustn't come back to wiring that it has left, except by one contact beside a fuse.
    at = nodes[nodes.size - 1]
    last_part = links.find_last_where(id => {
      car.links[id].role is :contact(_) | :coil | :load(_) and not fused.has(id)
    })

    if last_part is some(i) and nodes[..i + 1].any(node => joined[at].has(node)) { continue }

    // It mustn't go on from a bottleneck to a ground point, or by a strap from a ground point to a
    // bottleneck or the negative.
    if is_ground_point(car, at) {
      if nodes[..links.size].any(node => bottlenecks.has(node)) { continue }
    } else if (at == 1 or bottlenecks.has(at)) and is_ground_point(car, nodes[links.size - 1]) {
      if car.links[links[links.size - 1]].role is :wire(_) { continue }
    }

    if at != 1 {
      for id, link in car.links {
        for (near, far) in [(link.a, link.b), (link.b, link.a)] {
          if near == at and not nodes.has(far) { walks.push((nodes + [far], links + [id])) }
        }
      }

      continue
    }

    contacts = links.filter(id => car.links[id].role is :contact(_))
    if contacts.any(contact => not has_position(car, links, contact)) { continue }

    for i, id in links {
      if car.links[id].role is :coil | :load(_) {
        found.push(ModelPath { supply: links[..i], load: id, ground: links[i + 1..] })
      }
    }
  }

  found
}

fn can_all_close(car: Wiring, links: [Int]) -> Bool {
  links.all(first => {
    :contact(contact) = car.links[first].role else return true
    contact.closed_in.any(position => links.all(second => {
      :contact(other) = car.links[second].role else return true
      car.part_of(first).id != car.part_of(second).id or other.closed_in.has(position)
    }))
  })
}

fn has_position(car: Wiring, path: [Int], contact: Int) -> Bool {
  part = owner(car, contact)
  positions_of(car, part).any(position => runs(car, path, Map.of_pairs([(part, position)])))
}

fn owner(car: Wiring, link: Int) -> Int { car.nodes[car.links[link].a].part }

fn positions_of(car: Wiring, part: Int) -> List<Int> {
  List.filled_by(car.parts[part].positions.size, position => position)
}

// Whether these parts, in these positions, neither break the path nor bypass a load or a coil on
// it.
fn runs(car: Wiring, path: [Int], positions: Map<Int, Int>) -> Bool {
  var conducting = copy path
  for id, link in car.links {
    :contact(contact) = link.role else continue
    position = positions.get(owner(car, id)) else continue
    if contact.closed_in.has(position) { conducting.push(id) } else if path.has(id) { return false }
  }

  loads = path.filter(id => car.links[id].role is :coil | :load(_))
  not loads.any(load => has_way_around(car, load, conducting))
}

// Whether the load's ends are still joined if it's taken out, by these links and the fixed wiring.
fn has_way_around(car: Wiring, load: Int, conducting: [Int]) -> Bool {
  var joined = graph.UnionFind.new()
  for id, link in car.links {
    if link.role is :wire(_) | :fuse(_) | :ground or (id != load and conducting.has(id)) {
      _ = joined.union(link.a, link.b)
    }
  }

  joined.find(car.links[load].a) == joined.find(car.links[load].b)
}

// For each relay that can pull in, the links of each wired path of its coil.
pub type ModelRelays = Map<Int, List<List<Int>>>

// A relay can pull in if its coil has a path that works with those that are known to already, and
// so without its own contacts on.
pub fn model_relays(car: Wiring) -> ModelRelays {
  coil_paths = wired_paths(car)
    .filter(path => car.links[path.load].role is :coil)
    .group_by(path => owner(car, path.load))
  var relays: ModelRelays = Map()
  for _ in 0..coil_paths.size {
    for relay, paths in coil_paths {
      if not relays.has(relay) and paths.any(path => works(car, relays, path.links())) {
        relays[relay] = paths.map(path => path.links())
      }
    }
  }

  relays
}

// Every working path of every load and coil.
pub fn model_paths(car: Wiring) -> List<ModelPath> {
  relays = model_relays(car)
  wired_paths(car).filter(path => works(car, relays, path.links()))
}

// The picked equipment, the coils of the contacts in its paths, those in theirs, and so on.
pub fn involved_in(car: Wiring, paths: [ModelPath], picked: [Size]) -> Set<Int> {
  graph.reachable(picked.map(link => Int(link)), load => {
    links = paths.filter(path => path.load == load).flat_map(path => path.links())
    links.filter_map(link => car.links[link].coil()).map(coil => Int(coil))
  })
}

fn works(car: Wiring, relays: ModelRelays, path: [Int]) -> Bool {
  needs_fit(car, relays, [copy path], Map(), Map())
}

// The positions of this contact's switch or relay with which the path can work.
pub fn working_positions(
  car: Wiring,
  relays: ModelRelays,
  path: [Int],
  contact: Int,
) -> List<Text> {
  part = owner(car, contact)
  positions_of(car, part)
    .filter(
      position => needs_fit(car, relays, [copy path], Map(), Map.of_pairs([(part, position)]))
    )
    .map(position => car.parts[part].positions[position])
}

// Tries every position of each part that the paths need, and every path for the coil of each relay
// that's then on. On the first path, the parts in `pinned` have to be in those positions.
fn needs_fit(
  car: Wiring,
  relays: ModelRelays,
  paths: [List<Int>],
  positions: Map<Int, Int>,
  pinned: Map<Int, Int>,
) -> Bool {
  // More needs only close more contacts, so they can't mend a misfit.
  for i, path in paths {
    fits = as_seen_by(car, relays, path, positions).any(seen => {
      runs(car, path, seen)
        and (i > 0 or pinned.all((part, position) => not seen.has(part) or seen[part] == position))
    })

    if not fits { return false }
  }

  needed = paths.flat_map(path => {
    contacts = path.filter(id => car.links[id].role is :contact(_))
    contacts.map(id => owner(car, id)).filter(part => part != worked_relay(car, relays, path))
  })

  part = needed.first_where(part => not positions.has(part)) else return true
  positions_of(car, part).any(position => {
    more = with_position(positions, part, position)
    if car.parts[part].kind == :switch or car.parts[part].positions[position] == "off" {
      return needs_fit(car, relays, paths, more, pinned)
    }

    coil_paths = relays.get(part) else return false
    coil_paths.any(coil_path => needs_fit(car, relays, paths + [coil_path], more, pinned))
  })
}

// On a coil's path, its own relay may be in either position, so long as it can pull in.
fn as_seen_by(
  car: Wiring,
  relays: ModelRelays,
  path: [Int],
  positions: Map<Int, Int>,
) -> List<Map<Int, Int>> {
  relay = worked_relay(car, relays, path) else return [positions]
  has_own_contact = path.any(id => car.links[id].role is :contact(_) and owner(car, id) == relay)
  if not has_own_contact and not positions.has(relay) { return [positions] }

  positions_of(car, relay).map(position => with_position(positions, relay, position))
}

fn worked_relay(car: Wiring, relays: ModelRelays, path: [Int]) -> Int? {
  relay = owner(car, try path.first_where(id => car.links[id].role is :coil))
  if relays.has(relay) { relay } else { none }
}

fn with_position(take positions: Map<Int, Int>, part: Int, position: Int) -> Map<Int, Int> {
  var changed = positions
  changed[part] = position
  changed
}

pub fn parts_named(car: Wiring, ids: Str) -> Set<Size> {
  Set.of(ids.words().map(id => car.find_part(id) else panic("no such part")))
}

// The load, coil, fuse or ground link of the part with this id.
pub fn link_of(car: Wiring, id: Str) -> Size {
  inside_parts = car.links_where(link => link.role is not :wire(_) | :contact(_))
  inside_parts.first_where(link => car.part_of(link).id == id) else panic("no such part")
}

// The circuit of all the working equipment in a random vehicle, or with `is_single`, of just one
// piece. It's none if that can't be drawn.
pub fn random_circuit(car: Wiring, is_single: Bool) -> Circuit? {
  if is_shorted(car) { return none }

  tracer = Tracer(car) catch _ { panic("the wiring has no short") }
  drawable = car.equipment().filter(link => {
    _ = circuit.extract(car, tracer, [link]) catch _ { return false }
    true
  })

  if drawable.is_empty() { return none }

  picked = if is_single { drawable[..1] } else { drawable[..] }
  circuit.extract(car, tracer, picked) catch _ { panic("each can be drawn by itself") }
}

pub fn trainer_circuit(ids: Str) -> Circuit {
  car = trainer()
  picked = ids.words().map(id => link_of(car, id))
  circuit.extract(car, Tracer(car), picked) catch _ { panic("all of the trainer works") }
}
