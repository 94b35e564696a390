// Reads the settings and the faults that the master asks for.
import unicode { name_key }
import ./refusals { Refusal }
import ./wiring { LinkId, PartId, Wiring }

pub data Setting { switch: PartId, position: Int }

// The links that one fault opens.
pub type Fault = List<LinkId>

// With each fault is how it was first written.
pub data Exercise { settings: List<Setting>, faults: Map<Fault, Text> }

// Each setting is such as S1=run, and each fault such as F1 or H1.2,G1.
pub fn read_options(car: Wiring, settings: [Text], faults: [Text]) -> Exercise {
  var exercise = Exercise { settings: [], faults: Map() }
  for text in settings {
    setting = read_setting(car, text) catch e {
      fail Refusal { message: "--set {text}: {e.message}" }
    }

    exercise.settings.push(setting)
  }

  for text in faults {
    fault = read_fault(car, text) catch e {
      fail Refusal { message: "--fault {text}: {e.message}" }
    }

    // The negative is taken to be the chassis, so nothing that's opened between them would show.
    if fault.any(link => car.lead.links.has(link)) {
      fail Refusal {
        message: "--fault {text}: that's in the battery's negative lead, which can't have a fault",
      }
    }

    _ = exercise.faults.get_or_insert(fault, text)
  }

  exercise
}

pub fn Exercise.opened(self) -> Set<LinkId> { Set.of(@faults.keys().flat_map(fault => fault)) }

// Such as "S1=run", in the list's own spelling.
pub fn Setting.text(self, car: Wiring) -> Text {
  part = car.parts[@switch]
  "{part.id}={part.positions[@position]}"
}

// Each way to cut the text in two at a separator, since an id may have that in it too.
fn cuts(text: Str, separator: u8) -> List<(Text, Text)> {
  var found = List<(Text, Text)>()
  for at, byte in text.bytes {
    if byte == separator { found.push((text[..at], text[at + 1..])) }
  }

  found
}

fn part_named(car: Wiring, id: Str) -> PartId {
  car.find_part(id) else fail Refusal { message: "the list has no part {id}" }
}

fn read_setting(car: Wiring, text: Str) -> Setting {
  require text.has('=')

  ways = cuts(text, '=')
  (id, name) = ways.last_where(way => car.find_part(way.0) is not none) else ways[0]
  switch = part_named(car, id)
  part = car.parts[switch]
  if part.kind != :switch {
    fail Refusal { message: "{part.id} is a {part.kind.name}, and only a switch can be set" }
  }

  position = part.positions.find(name)
    else part.positions.find_where(listed => name_key(listed) == name_key(name))
    else fail Refusal {
      message: "{part.id} has no position {name}: write {part.positions.join(" or ")}",
    }

  Setting { switch, position }
}

fn read_fault(car: Wiring, text: Str) -> Fault {
  if text.has(',') and car.find_part(text) is none { return read_wire_fault(car, text) }

  faulty = part_named(car, text)
  part = car.parts[faulty]
  if part.kind is :battery | :splice {
    fail Refusal { message: "{part.id} is a {part.kind.name}, which can't have a fault" }
  }

  car
    .links_where(link => link.role is not :wire(_) and link.coil() is none)
    .filter(link => car.owner_of(link) == faulty)
}

fn read_wire_fault(car: Wiring, text: Str) -> Fault {
  for (from, to) in cuts(text, ',') {
    (some(a), some(b)) = (car.find_node(from), car.find_node(to)) else continue
    wires = car.links_where(link => {
      link.role is :wire(_) and ((link.a, link.b) == (a, b) or (link.a, link.b) == (b, a))
    })

    if not wires.is_empty() { return wires }
  }

  fail Refusal { message: "the list has no wire between those ends" }
}
