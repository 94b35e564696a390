// Reads a wiring list, whose format README.md describes.
import unicode { name_key }
import ./lead { Lead }
import ./statements { Mistake, Statement }
import ./wiring {
  Contact, Kind, Link, LinkId, Load, Node, NodeId, Part, PartId, Role, Symbol, Wiring, chassis,
}

type Reader { wiring: Wiring = Wiring {} }

// A position's name, and the pairs of terminals that it joins.
type Position { name: Text, pairs: List<Text> }

const plain_switch: List<Text> = ["off:", "on:", "1-2"]
const plain_relay: List<Text> = ["coil:", "86-85", "off:", "30-87a", "on:", "30-87"]

// Taking one of these as part of a terminal's name would quietly make a new terminal, with no wire.
const separators = ascii_set(",;:")

pub fn read_wiring(text: Str) -> Wiring {
  all = statements.split(text)
  battery = all.first_where(statement => statement.keyword == "battery")
    else fail Mistake { line: none, message: "the list has no battery" }

  var reader = Reader {}
  reader.add_part(battery, :battery)
  for statement in all {
    match statement.keyword {
      "vehicle" => reader.name_vehicle(statement)
      "wire" => {}  // Wires come last, since they may name parts that are listed below them.
      "battery" => if statement.line != battery.line {
        fail statement.mistake("there's already a battery, on line {battery.line}")
      }
      else => {
        kind = Kind.from_name(statement.keyword) else fail statement.mistake(
          "{statement.keyword} isn't one of vehicle, battery, fuse, switch, relay, load, splice, ground and wire"
        )
        reader.add_part(statement, kind)
      }
    }
  }

  for statement in all {
    if statement.keyword == "wire" { reader.add_wire(statement) }
  }

  reader.wiring.lead = Lead(reader.wiring)
  reader.wiring.nets = reader.wiring.find_nets(link => link.is_solid())
  reader.wiring.unfused_nets = reader.wiring.find_nets(link => link.role is :wire(_) | :ground)
  reader.wiring.groups = reader.wiring.find_groups()
  reader.wiring
}

fn Reader.name_vehicle(edit self, statement: Statement) {
  (some(name), []) = (statement.name, statement.words[..])
    else fail statement.mistake("a vehicle takes just a name, in quotes")
  if not @wiring.vehicle.is_empty() { fail statement.mistake("the vehicle already has a name") }

  @wiring.vehicle = name
}

fn Reader.add_part(edit self, statement: Statement, kind: Kind) {
  id = statement.words.first() else fail statement.mistake("a {kind.name} needs an id")
  if id.has('.') {
    fail statement.mistake("an id can't have a dot in it, as {id} does")
  }

  if @wiring.ids.has(name_key(id)) { fail statement.mistake("{id} is listed twice") }

  details = statement.words[1..]
  if kind is :battery | :splice | :ground and details.first() is some(extra) {
    fail statement.mistake("didn't expect {extra} here: a name goes in quotes")
  }

  part = @wiring.parts.size
  @wiring.ids[name_key(id)] = part
  @wiring.parts.push(Part { id, name: statement.name else "", kind })
  match kind {
    :battery => for terminal in ["+", "-"] { _ = @node(part, terminal) }
    :splice => { _ = @node(part, "") }
    :ground => {
      point = @node(part, "")
      @wiring.links.push(Link { a: point, b: chassis, role: :ground })
    }
    :fuse => { _ = @add_link(part, "1", "2", :fuse(details.join(" "))) }
    :load => {
      _ = @add_link(part, "1", "2", :load(read_load(statement, details)))
    }
    :switch => {
      words = if details.is_empty() { plain_switch[..] } else { details }
      @add_contacts(statement, part, read_positions(statement, words), none)
    }
    :relay => {
      words = if details.is_empty() { plain_relay[..] } else { details }
      @add_relay(statement, part, read_positions(statement, words))
    }
  }
}

fn read_load(statement: Statement, details: [Text]) -> Load {
  var symbol: Symbol? = none, is_series = false
  for word in details {
    if word.lower_ascii() == "series" {
      is_series = true
    } else if symbol is none and Symbol.from_name(word.lower_ascii()) is some(named) {
      symbol = named
    } else {
      fail statement.mistake(
        "didn't expect {word} here: a load takes a name in quotes, one of lamp, motor, horn, resistor and box, and the word series"
      )
    }
  }

  Load { symbol: symbol else :box, is_series }
}

// Reads words such as `off: run: 30-15 start: 30-15 30-50`.
fn read_positions(statement: Statement, words: [Text]) -> List<Position> {
  var positions = List<Position>()
  for word in words {
    if word.trim_suffix(":").find_in(separators) is not none {
      fail statement.mistake("only spaces go between positions and pairs, but found {word}")
    }

    if word.strip_suffix(":") is some(name) and not name.is_empty() {
      if positions.any(position => position.name.equals_no_case_ascii(name)) {
        fail statement.mistake("{word} is listed twice")
      }

      positions.push(Position { name, pairs: [] })
    } else if positions.is_empty() {
      fail statement.mistake("expected a position such as on: before {word}")
    } else {
      positions[positions.size - 1].pairs.push(word)
    }
  }

  positions
}

fn read_pair(statement: Statement, pair: Str) -> (Text, Text) {
  if pair.split('-').list() is [a, b]
      and not a.is_empty()
      and not b.is_empty()
      and name_key(a) != name_key(b) {
    return (a, b)
  }

  fail statement.mistake("expected two different terminals such as 30-87, but found {pair}")
}

fn Reader.add_relay(edit self, statement: Statement, part: PartId, groups: [Position]) {
  if groups.any(group => group.name.lower_ascii() is not "coil" | "off" | "on") {
    fail statement.mistake("a relay has only coil:, off: and on:")
  }

  [coil_pair] = pairs_named(groups, "coil")
    else fail statement.mistake("a relay needs one coil, such as coil: 86-85")
  (a, b) = read_pair(statement, coil_pair)
  coil = @add_link(part, a, b, :coil)
  positions = ["off", "on"].map(name => Position { name, pairs: pairs_named(groups, name) })
  @add_contacts(statement, part, positions, coil)
}

fn pairs_named(groups: [Position], name: Str) -> List<Text> {
  groups.filter(group => group.name.equals_no_case_ascii(name)).flat_map(group => group.pairs)
}

// Adds one contact for each pair of terminals, however many positions close it.
fn Reader.add_contacts(
  edit self,
  statement: Statement,
  part: PartId,
  positions: [Position],
  coil: LinkId?,
) {
  var contacts = Map<(NodeId, NodeId), List<Int>>()
  for index, position in positions {
    for pair in position.pairs {
      (first, second) = read_pair(statement, pair)
      a = @node(part, first)
      b = @node(part, second)
      ends = if contacts.has((b, a)) { (b, a) } else { (a, b) }
      _ = contacts.get_or_insert(ends, []).push_unique(index)
    }
  }

  if contacts.is_empty() { fail statement.mistake("no position joins any terminals") }

  @wiring.parts[part].positions = positions.map(position => position.name)
  for (a, b), closed_in in contacts {
    @wiring.links.push(Link { a, b, role: :contact(Contact { closed_in, coil }) })
  }
}

// Returns a terminal's node, which is added if it's new.
fn Reader.node(edit self, part: PartId, terminal: Str) -> NodeId {
  node = @wiring.terminals.get_or_insert((part, name_key(terminal)), @wiring.nodes.size)
  if node == @wiring.nodes.size { @wiring.nodes.push(Node { part, terminal }) }
  node
}

fn Reader.add_link(edit self, part: PartId, first: Str, second: Str, take role: Role) -> LinkId {
  a = @node(part, first)
  b = @node(part, second)
  @wiring.links.push(Link { a, b, role })
  @wiring.links.size - 1
}

fn Reader.add_wire(edit self, statement: Statement) {
  (none, [from, to, ..]) = (statement.name, statement.words[..]) else fail statement.mistake(
    "a wire takes its two ends, and then its colour and size, without quotes"
  )
  a = @wire_end(statement, from)
  b = @wire_end(statement, to)
  if a == b {
    fail statement.mistake("both ends of the wire are at {from}")
  }

  // Taking a third end for a colour would quietly leave a connection out. A number is a size.
  details = statement.words[2..]
  if details.first_where(word => word.to_float() is none and @wiring.find_node(word) is not none)
      is some(third) {
    fail statement.mistake("a wire has only two ends, so {third} needs a wire of its own")
  }

  @wiring.links.push(Link { a, b, role: :wire(details.join(" ")) })
}

fn Reader.wire_end(self, statement: Statement, end: Str) -> NodeId {
  if @wiring.find_node(end) is some(node) { return node }

  (id, _) = end.cut('.')
  part = @wiring.find_part(id) else fail statement.mistake("{end} isn't on any listed part")
  choices = @wiring.nodes.filter(node => node.part == part).map(node => {
    if node.terminal.is_empty() { "{id}" } else { "{id}.{node.terminal}" }
  })

  fail statement.mistake("{end} isn't a terminal: write {choices.join(" or ")}")
}
