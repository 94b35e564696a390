// These tests compare each wire and part on the finished SVG with the wiring list.
import ./helpers { read_car }
import ./lessons { Lesson, lesson, random_lesson, random_worksheet, trainer_lessons }
import ./meter_model { stands_open }
import ./page { Page, Segment, strokes }
import ./random_lists { insulations, random_list, random_relay_list }

// The sleeve's colour, and then that of the stripe that's painted on it.
fn Page.colours_of(self, wire: Segment) -> Text {
  on_wire = @rects.filter(rect => {
    rect.from.x + rect.to.x == 2 * wire.from.x and wire.from.y < rect.from.y < rect.to.y < wire.to.y
  })

  if on_wire is [sleeve, stripe] { expect sleeve.from.x < stripe.from.x < stripe.to.x }
  on_wire.map(rect => rect.class.trim_prefix("sleeve ")).join(" ")
}

// Each wire is drawn once, between its own ends, and with its own label.
fn check_wires(lesson: Lesson) {
  Lesson { car, page, links } = lesson
  var named = Set.of([positive, chassis])
  for link in links.map(link => car.links[link]) {
    named.extend([link.a, link.b].filter(node => {
      link.role is not :wire(_) or car.parts[car.nodes[node].part].kind == :splice
    }))
  }

  listed = links.map(link => car.links[link]).filter_map(link => {
    :wire(details) = link.role else return none
    ends = [link.a, link.b].filter(node => named.has(node)).map(node => car.node_name(node))
    (ends.sorted(), details)
  })

  drawn = page.wires().map(wire => {
    ends = page.names_at(wire.from).keys() + page.names_at(wire.to).keys()
    (ends.sorted(), page.label_of(wire))
  })

  expect drawn.sorted() == listed.sorted()
}

test "each of the trainer's wires has its own ends and label" {
  for each_lesson in trainer_lessons() { check_wires(each_lesson) }
}

test "a random vehicle's wires have their own ends, labels and colours" (
  seed: u64,
  is_single: Bool,
) {
  drawn = random_lesson(seed, is_single) else return
  check_wires(drawn)
  for wire in drawn.page.wires() {
    insulation = drawn.page.label_of(wire).cut(' ').0
    expect drawn.page.colours_of(wire) == (Map.of_pairs(insulations).get(insulation) else "")
  }
}

test "a wire is drawn in the colours that the list gives it" {
  (insulation, colours) = insulations[each(0..insulations.size)]
  page =
    lesson(read_car("battery B\nload E\nwire B.+ E.1 2.5 {insulation}\nwire E.2 B.-"), [0]).page
  expect page.wires().map(wire => page.colours_of(wire)) == [colours, ""]
}

// Whether the other line has an end on each side of this one, if this one went on forever.
fn Segment.splits(self, other: Segment) -> Bool {
  sides = [other.from, other.to].map(end => {
    (@to.x - @from.x) * (end.y - @from.y) - (@to.y - @from.y) * (end.x - @from.x)
  })

  sides[0] * sides[1] < 0
}

// What an apprentice would take a symbol for. A contact is closed if its blade reaches its seat.
fn recognise(drawing: Str) -> Text {
  if drawing.contains("linkage") {
    [seat, blade] = strokes(drawing) else panic("a contact has a stroke from each terminal")
    is_closed = seat.any(a => blade.any(b => a.splits(b) and b.splits(a)))
    mover = if drawing.contains("class='relay'") { "relay" } else { "switch" }
    return "{if is_closed { "closed" } else { "open" }} {mover}"
  }

  for (name, feature) in [
    ("coil", "<rect class='relay'"),
    ("fuse", "<rect class='body'"),
    ("ground", "<circle class='body'"),
    ("lamp", "M-10 -10L10 10M-10 10L10 -10"),
    ("motor", "M-6 6V-6L0 3L6 -6V6"),
    ("horn", "<path class='lit'"),
    ("resistor", "width='14' height='32'"),
    ("box", "width='28' height='28'"),
  ] {
    if drawing.contains(feature) { return name }
  }

  panic("nothing looks like {drawing}")
}

// Each part but the battery, as its terminals, its symbol and its label. That leaves out the
// label's pointers to columns and notes, which have tests of their own.
fn Page.parts(self) -> List<Text> {
  @symbols.filter_map(symbol => {
    seen = @look_at(symbol)
    if seen.id == @battery_id() { return none }

    label = seen.label.filter(line => {
      not [": column ", "shared: note ", "no contacts"].any(pointer => line.contains(pointer))
    })

    terminals = seen.terminals.map(((name, _)) => name).sorted()
    "{terminals.join(" ")} | {recognise(@drawings[symbol])} | {label.join(" ")}"
  })
}

fn check_parts(lesson: Lesson) {
  Lesson { car, page, links } = lesson
  listed = links.map(link => car.links[link]).filter_map(link => {
    part = car.parts[car.nodes[link.a].part]
    (symbol, label): (Text, Text) = match link.role {
      :wire(_) => return none
      :fuse(rating) => ("fuse", "{part.id} {rating} {part.name}")
      :coil => ("coil", "{part.id} coil {part.name}")
      :load(load) => (load.symbol.name, "{part.id} {part.name}")
      :ground => ("ground", "{part.id} {part.name}")
      :contact(contact) => {
        closed = contact.closed_in.map(position => part.positions[position])
        state = if closed.has(part.positions[0]) { "closed" } else { "open" }
        positions = if part.kind == :switch { "closed: {closed.join(", ")}" } else { "" }
        ("{state} {part.kind.name}", "{part.id} {part.name} {positions}")
      }
    }

    terminals = [link.a, link.b].map(node => car.node_name(node)).sorted()
    "{terminals.join(" ")} | {symbol} | {label.words().list().join(" ")}"
  })

  expect page.parts().sorted() == listed.sorted()
}

test "each of the trainer's parts has its own symbol and label" {
  for each_lesson in trainer_lessons() { check_parts(each_lesson) }
}

test "a random vehicle's parts have their own symbols and labels" (seed: u64, is_single: Bool) {
  check_parts(random_lesson(seed, is_single) else return)
}

test "a contact is drawn as it rests, and a switch's says when it's closed" {
  car = read_car("""
    battery B
    load E
    switch S "Selector" rest: 1-2 half: 2-1 1-3 full: 3-1
    relay K on: 30-87 off: 30-87a coil: 86-85
    wire B.+ S.1
    wire S.2 K.87
    wire S.3 K.87a
    wire K.30 E.1
    wire E.2 B.-
    wire B.+ K.86
    wire K.85 B.-
    """)
  expect lesson(car, [0]).page.parts().sorted() == [
    "E.1 E.2 | box | E",
    "K.30 K.87 | open relay | K",
    "K.30 K.87a | closed relay | K",
    "K.85 K.86 | coil | K coil",
    "S.1 S.2 | closed switch | S Selector closed: rest, half",
    "S.1 S.3 | open switch | S Selector closed: half, full",
  ]
}

test "in an exercise, each contact is drawn as it stands, and as if it were sound" (seed: u64) {
  list = if each(true, false) { random_list(seed) } else { random_relay_list(seed) }
  worksheet = random_worksheet(list, seed, false) else return
  (car, page) = (worksheet.car, worksheet.page)
  pulled = Set.of(worksheet.faulty.states.filter((_, state) => state == "on").keys())
  for symbol in page.symbols.filter(at => page.drawings[at].contains("linkage")) {
    stands = recognise(page.drawings[symbol]).cut(' ').0
    ends = Set.of(page.look_at(symbol).terminals.map(((name, _)) => name))
    [contact] = car.links_where(link => {
      link.role is :contact(_) and ends == Set.of([car.node_name(link.a), car.node_name(link.b)])
    }) else panic("one contact has those terminals")

    expect (stands == "open") == stands_open(car, contact, worksheet.moves(), pulled)
  }
}
