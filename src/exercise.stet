// Reads the settings and the faults that the master asks for.
import unicode { name_key }
import ./routes { Reach }
import ./wiring { Link, LinkId, NodeId, PartId, Wiring, chassis }

pub data Setting { switch: PartId, position: Int }

// The links that one fault opens.
pub type Fault = List<LinkId>

// With each fault is how it was first written.
pub data Exercise { settings: List<Setting>, faults: Map<Fault, Text> }

pub data BadOption { message: Text }

// Each setting is such as S1=run, and each fault such as F1 or H1.2,G1.
pub fn read_options(car: Wiring, settings: [Text], faults: [Text]) -> Exercise {
  var exercise = Exercise { settings: [], faults: Map() }
  for text in settings {
    setting = read_setting(car, text) catch e {
      fail BadOption { message: "--set {text}: {e.message}" }
    }

    exercise.settings.push(setting)
  }

  if faults.is_empty() { return exercise }

  lead = negative_lead(car)
  for text in faults {
    fault = read_fault(car, text) catch e {
      fail BadOption { message: "--fault {text}: {e.message}" }
    }

    // Only the battery's strap has no link. The negative is taken to be the chassis, so nothing
    // that's opened between them would show.
    if fault.is_empty() or lead.has_any(Set.of(fault)) {
      fail BadOption {
        message: "--fault {text}: that's in the battery's negative lead, which can't have a fault",
      }
    }

    _ = exercise.faults.get_or_insert(fault, text)
  }

  exercise
}

pub fn Exercise.opened(self) -> Set<LinkId> { Set.of(@faults.keys().flat_map(fault => fault)) }

// Such as "S1=run", in the list's own spelling.
pub fn Setting.text(self, car: Wiring) -> Text {
  part = car.parts[@switch]
  "{part.id}={part.positions[@position]}"
}

// Each way to cut the text in two at a separator, since an id may have that in it too.
fn cuts(text: Str, separator: u8) -> List<(Text, Text)> {
  var found = List<(Text, Text)>()
  for at, byte in text.bytes {
    if byte == separator { found.push((text[..at], text[at + 1..])) }
  }

  found
}

fn part_named(car: Wiring, id: Str) -> PartId {
  car.find_part(id) else fail BadOption { message: "the list has no part {id}" }
}

fn read_setting(car: Wiring, text: Str) -> Setting {
  require text.has('=')

  ways = cuts(text, '=')
  (id, name) = ways.last_where(way => car.find_part(way.0) is not none) else ways[0]
  switch = part_named(car, id)
  part = car.parts[switch]
  if part.kind != :switch {
    fail BadOption { message: "{part.id} is a {part.kind.name}, and only a switch can be set" }
  }

  position = part.positions.find(name)
    else part.positions.find_where(listed => name_key(listed) == name_key(name))
    else fail BadOption {
      message: "{part.id} has no position {name}: write {part.positions.join(" or ")}",
    }

  Setting { switch, position }
}

fn read_fault(car: Wiring, text: Str) -> Fault {
  if text.has(',') and car.find_part(text) is none { return read_wire_fault(car, text) }

  faulty = part_named(car, text)
  part = car.parts[faulty]
  if part.kind is :battery | :splice {
    fail BadOption { message: "{part.id} is a {part.kind.name}, which can't have a fault" }
  }

  car.links_where(link => {
    car.nodes[link.a].part == faulty and link.role is not :wire(_) and link.coil() is none
  })
}

fn read_wire_fault(car: Wiring, text: Str) -> Fault {
  for (from, to) in cuts(text, ',') {
    (some(a), some(b)) = (car.find_node(from), car.find_node(to)) else continue
    wires = car.links_where(link => {
      link.role is :wire(_) and ((link.a, link.b) == (a, b) or (link.a, link.b) == (b, a))
    })

    if not wires.is_empty() or is_strap(car, a, b) or is_strap(car, b, a) { return wires }
  }

  fail BadOption { message: "the list has no wire between those ends" }
}

fn is_strap(car: Wiring, from: NodeId, to: NodeId) -> Bool {
  from == chassis and car.battery_grounds.has(car.nodes[to].part)
}

// The wires on any way from the negative to the first ground point that it meets, and the links
// from those points to the chassis.
fn negative_lead(car: Wiring) -> Set<LinkId> {
  // With all the ground points as one node, a route to that node can't go on past any of them.
  any_ground = car.nodes.size
  ends = List.filled_by(car.nodes.size, node => {
    if car.parts[car.nodes[node].part].kind == :ground { any_ground } else { NodeId(node) }
  })

  merged = Wiring {
    links: car.links.map(link => Link { ..link, a: ends[link.a], b: ends[link.b] }),
  }

  all_wires = car.links_where(link => link.role is :wire(_))
  wires = Reach(merged, all_wires, chassis).links_to(any_ground) else []
  reached = car.links_by_node(wires)
  Set.of(
    wires + car.links_where(link => {
      link.role is :ground and (reached.has(link.a) or is_strap(car, chassis, link.a))
    })
  )
}
