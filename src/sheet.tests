// These tests compare what the finished SVG says with the wiring list.
import graph
import ./exercise { Exercise }
import ./helpers { link_of, parts_named, read_car }
import ./lessons {
  Lesson, Worksheet, lesson, random_lesson, random_narrowed_pick, random_worksheet, readings_of,
  sheet_of, trainer_lessons,
}
import ./meter_model { possible_faults }
import ./page { Page, read_page }
import ./path_model { expected_links }
import ./pick { Pick }
import ./random_lists { random_list, random_relay_list }
import ./samples {
  beam_and_fan, blower_and_gauge, buzzer, horn_and_fog, isolator, negative_clamp,
  starter_relay_ignition, trainer, winch,
}

fn sheet_for(car: Wiring, words: Str) -> Text {
  sheet_of(car, pick.pick(car, [words]) else panic("nothing matches {words}"))
}

// The parts in each column, from the top down.
fn Page.parts_by_column(self) -> List<Text> {
  seen = @symbols.sorted_by(symbol => (symbol.x, symbol.y)).map(symbol => @look_at(symbol))
  seen
    .filter(piece => piece.id != @battery_id())
    .group_by(piece => piece.column)
    .map((column, pieces) => "{column}: {pieces.map(piece => piece.label[0]).join(", ")}")
}

fn Page.notes_under(self, heading: Str) -> List<Text> {
  @marks_under(heading).map(mark => @note(mark))
}

fn Page.shares_nothing(self) -> Bool {
  @notes_under("Shared with other equipment")
    == ["No other equipment is fed through these fuses or grounded at these points."]
}

fn Page.battery_label(self) -> List<Text> {
  @look_at(@symbols.min_by(at => at.x) else panic("there's a battery")).label
}

// ---- Connections, dots and column references ----

// Lines are joined at a dot, or where one's end touches another.
fn Page.joined_terminals(self) -> List<List<Text>> {
  var joined = graph.UnionFind.new()
  for at in @dots + @segments.flat_map(segment => [segment.from, segment.to]) {
    meeting = List.filled_by(@segments.size, i => i).filter(i => @segments[i].touches(at))
    for i in meeting { _ = joined.union(meeting[0], i) }

    ways_out =
      meeting.sum(i => if at == @segments[i].from or at == @segments[i].to { 1 } else { 2 })
    expect @dots.has(at) == (ways_out >= 3)
  }

  terminals = @symbols.flat_map(symbol => @look_at(symbol).terminals)
  grouped(terminals.map(((name, at)) => {
    (
      name,
      joined.find(
        @segments.find_where(segment => segment.touches(at)) else panic("{name} has no wire")
      ),
    )
  }))
}

fn grouped(members: [(Text, Size)]) -> List<List<Text>> {
  members
    .group_by(((_, group)) => group)
    .map((_, group) => group.map(((name, _)) => name).sorted())
    .sorted()
}

fn check_connections(car: Wiring, page: Page, links: [Int]) {
  var joined = graph.UnionFind.new(), terminals: List<Size> = [0, 1]
  for wiring.Link { a, b, role } in links.map(link => car.links[link]) {
    if role is :wire(_) { _ = joined.union(a, b) } else { terminals.extend([a, b]) }
  }

  expect page.joined_terminals()
    == grouped(terminals.map(node => (car.node_name(node), joined.find(node))))
}

fn check_references(car: Wiring, page: Page) {
  seen = page.symbols.map(symbol => page.look_at(symbol))
  for relay in car.parts.filter(part => part.kind == :relay) {
    pieces = seen.filter(piece => piece.id == relay.id)
    if pieces.is_empty() { continue }

    [coil] = pieces.filter(piece => piece.label[0] == "{relay.id} coil")
      else panic("{relay.id} needs one coil")
    contacts = pieces.filter(piece => piece != coil)
    expect contacts.all(contact => contact.label.last() == "coil: column {coil.column}")
    expect coil.label.filter(line => line.contains(": column ")).sorted()
      == contacts
        .map(contact => {
          terminals = contact.terminals.map(((name, _)) => name.trim_prefix("{relay.id}.")).sorted()
          "{terminals.join("–")}: column {contact.column}"
        })
        .sorted()
  }
}

fn check_sheet(drawn: Lesson) {
  Lesson { car, page, links } = drawn
  check_connections(car, page, links)
  check_references(car, page)
}

test "each of the trainer's sheets says what its wiring list does" {
  for each_lesson in trainer_lessons() { check_sheet(each_lesson) }
}

test "a random vehicle's sheet says what its wiring list does" (seed: u64, is_single: Bool) {
  check_sheet(random_lesson(seed, is_single) else return)
}

// ---- The heading and the notes ----

test "a sheet is headed by the pick and the vehicle, and names the battery's ground strap" {
  page = read_page(sheet_for(trainer(), "fog"))
  expect page.words[..2].map(words => words.text) == ["Fog", "Trainer hatchback · lesson sheet"]

  expect page.battery_label() == ["BAT", "12 V battery", "grounded at G100"]
  expect not page.symbols.any(symbol => page.look_at(symbol).id == "G100")
}

fn trainer_page(id: Str) -> Page {
  car = trainer()
  read_page(sheet_of(car, Pick(car, [link_of(car, id)])))
}

test "the notes follow each path, and say what else is on its fuses and grounds" {
  horn = trainer_page("H1")
  expect horn.note("2")
    == "K1 Horn relay (coil), when S1 is run or start and S2 is pressed: "
      + "battery + → F0 → S1 30–15 → F2 → K1 coil → S2 1–2 → G201 → ground"
  expect horn.note("B")
    == "Fuse F1 also feeds: H2 Horn, low tone; E1 Fog lamp, left; E2 Fog lamp, right."
  expect trainer_page("E3").note("B")
    == "Fuse F3 also feeds: K2 Fog lamp relay (coil); E4 Headlamp, main beam (also fed another way)."
  expect trainer_page("M3").note("2–3")
    == "M3 Window motor, when K6 is on and K5 is off: "
      + "battery + → F0 → F6 → K6 87–30 → M3 → K5 30–87a → G201 → ground"
}

// ---- Series loads ----

test "a motor that's picked with its resistor is drawn as it is alone" {
  car = if each(true, false) { trainer() } else { read_car(blower_and_gauge) }
  motor = pick.pick(car, ["blower motor"]) else panic("there's a blower motor")
  expect sheet_for(car, "blower") == sheet_of(car, Pick { ..motor, title: "Blower" })
}

test "a series load's sheet has just the paths that run through it" {
  car = read_car(blower_and_gauge)
  expect read_page(sheet_for(car, "blower")).parts_by_column()
    == ["1: F1 25A, S1, M1, G1", "2: S1, R1"]
  expect read_page(sheet_for(car, "fuel")).parts_by_column() == ["1: F2 5A, P1, B1, G2"]

  resistor = read_page(sheet_for(car, "R1"))
  expect resistor.parts_by_column() == ["1: F1 25A, S1, R1, M1, G1"]
  expect resistor.note("1")
    == "M1 Blower motor, when S1 is slow: battery + → F1 → S1 C–L → R1 → M1 → G1 → ground"
}

test "a series load's sheet has the circuits of its relays" {
  car = read_car("""
    battery B
    ground G1
    relay K1 "Pump relay"
    switch S1 "Pump switch"
    load R1 "Ballast resistor" resistor series
    load M1 "Fuel pump" motor
    wire B.+ K1.30
    wire K1.87 R1.1
    wire R1.2 M1.1
    wire M1.2 G1
    wire B.+ S1.1
    wire S1.2 K1.86
    wire K1.85 G1
    """)
  page = read_page(sheet_for(car, "ballast"))
  expect page.parts_by_column() == ["1: K1, R1, M1, G1", "2: S1, K1 coil"]
  check_references(car, page)
}

test "a series load that's off the sheet is named in its notes" {
  horn = read_page(sheet_for(read_car(blower_and_gauge), "horn"))
  expect horn.note("A") == "Fuse F1 also feeds: R1 Blower resistor; M1 Blower motor."
  expect horn.note("B") == "Ground point G2 is also the ground for: P1 Fuel gauge; B1 Fuel sender."
}

// ---- Feeds and back feeds ----

// In start, 30–16 goes around the ballast, and both of the ballast's ends are at the battery.
const ballast_ignition = """
  battery B
  ground G1
  switch S1 "Ignition switch" off: run: 30-15 start: 30-15 30-16
  fuse F1 "Ignition" 10A
  load R1 "Ballast resistor" resistor series
  load T1 "Ignition coil"
  fuse F2 "Wipers" 15A
  load M1 "Wiper motor" motor
  wire B.+ S1.30
  wire S1.15 F1.1
  wire F1.2 R1.1
  wire R1.2 T1.1
  wire S1.16 T1.1
  wire T1.2 G1
  wire S1.15 F2.1
  wire F2.2 M1.1
  wire M1.2 G1
  """

test "the ignition's fuse isn't said to feed the wipers" {
  ignition = read_page(sheet_for(read_car(ballast_ignition), "T1"))
  expect ignition.marks_under("Shared with other equipment").map(mark => ignition.note(mark))
    == ["Ground point G1 is also the ground for: M1 Wiper motor."]
}

test "the wipers aren't fed backward through a bypassed ballast" {
  expect read_page(sheet_for(read_car(ballast_ignition), "M1")).parts_by_column()
    == ["1: S1, F2 15A, M1, G1"]
}

test "the wipers aren't fed backward through the starter relay" {
  wipers = read_page(sheet_for(read_car(starter_relay_ignition), "wiper"))
  expect wipers.parts_by_column() == ["1: S1, F2 15A, S2, M1, G2"]
  expect wipers.note("1")
    == "M1 Wiper motor, when S1 is run or start and S2 is on: "
      + "battery + → S1 30–15 → F2 → S2 1–2 → M1 → G2 → ground"
  expect wipers.shares_nothing()
}

test "the starter relay's fuse feeds the ignition coil, and not the wipers" {
  ignition = read_page(sheet_for(read_car(starter_relay_ignition), "T1"))
  expect ignition.parts_by_column() == ["1: S1, R1, T1, G1", "2: S1, K1 coil", "3: F3 10A, K1"]
  expect ignition.shares_nothing()
}

test "the starter's sheet has the isolator and its fuse, and the clock is fed another way" {
  starter = read_page(sheet_for(read_car(isolator), "M1"))
  expect starter.notes_under("Follow the current") == [
    "M1 Starter motor, when S0 is on and S1 is on: battery + → S0 1–2 → S1 1–2 → M1 → G → ground",
    "M1 Starter motor, when S1 is on: battery + → F9 → S1 1–2 → M1 → G → ground",
  ]
  expect starter.note("A") == "Fuse F9 also feeds: A1 Clock (also fed another way)."
}

// ---- Relays that are stuck, hold or buzz ----

test "a fuse doesn't feed a lamp whose relay can never pull in" {
  car = read_car("""
    battery B
    ground G1
    fuse F1 "Horn and fog" 20A
    switch S1 "Horn button"
    load H1 "Horn" horn
    relay K1 "Fog relay"
    load E1 "Fog lamp" lamp
    wire B.+ F1.1
    wire F1.2 S1.1
    wire S1.2 H1.1
    wire H1.2 G1
    wire F1.2 K1.30
    wire K1.87 E1.1
    wire E1.2 G1
    wire K1.85 G1
    """)
  horn = read_page(sheet_for(car, "H1"))
  expect horn.parts_by_column() == ["1: F1 20A, S1, H1, G1"]
  expect horn.shares_nothing()
}

test "a holding relay stays on after the selector has left the position that pulls it in" {
  car = read_car(winch)
  expect read_page(sheet_for(car, "winch")).notes_under("Follow the current") == [
    "M1 Winch motor, when S1 is work and K1 is on: battery + → S1 C–W → K1 30–87 → M1 → ground",
    "K1 Holding relay (coil), when S1 is arm and S2 is released: "
      + "battery + → S1 C–A → K1 coil → S2 1–2 → G1 → ground",
    "K1 Holding relay (coil), when K1 is on and S2 is released: "
      + "battery + → K1 13–14 → K1 coil → S2 1–2 → G1 → ground",
  ]
}

test "a buzzer's coil is fed through its own resting contact" {
  car = read_car(buzzer)
  expect read_page(sheet_for(car, "E1")).notes_under("Follow the current") == [
    "E1 Warning lamp, when S1 is on and K1 is on: battery + → S1 1–2 → K1 30–87 → E1 → G1 → ground",
    "K1 Interrupter (coil), when S1 is on and K1 is off: "
      + "battery + → S1 1–2 → K1 30–87a → K1 coil → G1 → ground",
  ]
}

// ---- The negative lead ----

test "a radio on the negative clamp and a lamp on the body each have one column, and share nothing" {
  car = read_car(negative_clamp)
  (radio, lamp) = (read_page(sheet_for(car, "A1")), read_page(sheet_for(car, "E1")))
  expect radio.notes_under("Follow the current") == ["A1 Radio, always: battery + → A1 → ground"]
  expect lamp.notes_under("Follow the current") == ["E1 Lamp, always: battery + → E1 → G1 → ground"]
  expect radio.wires().size == 3 and lamp.wires().size == 2
  for page in [radio, lamp] {
    expect page.shares_nothing() and page.battery_label() == ["B", "grounded at G1"]
  }
}

test "a radio on the clamp also returns through the body if another strap avoids the clamp" {
  radio = read_page(sheet_for(read_car("{negative_clamp}\nground G2\nwire B.- G2"), "A1"))
  expect radio.parts_by_column() == ["1: A1", "2: G1"]
  expect radio.note("A")
    == "Ground point G1 is also the ground for: E1 Lamp (also grounded another way)."
  expect radio.battery_label() == ["B", "grounded at G2"]
}

test "a radio on the only ground point that's strapped doesn't share one that's wired to it" {
  car = read_car(negative_clamp.replace("splice XN", "ground XN"))
  expect read_page(sheet_for(car, "A1")).parts_by_column() == ["1: A1, XN"]

  lamp = read_page(sheet_for(car, "E1"))
  expect lamp.notes_under("Shared with other equipment")
    == ["Ground point XN is also the ground for: A1 Radio."]
  expect lamp.marks_under("Follow the current").size == 2
    and lamp.battery_label() == ["B", "grounded at XN"]
}

// ---- Omitting ----

fn narrowed_sheet(car: Wiring, words: Str, omitted: Str) -> Text {
  picked = pick.pick(car, words.words().map(word => "{word}"), parts_named(car, omitted))
  sheet_of(car, picked else panic("nothing matches {words}"))
}

test "the trainer's main beam can be drawn without its flasher" {
  page = read_page(narrowed_sheet(trainer(), "main beam", "S6"))
  expect page.parts_by_column() == ["1: F0 80A, F3 20A, S4, S5, E4, G101"]
  expect page.omitted() == "S6 Flasher"
}

test "the omitted parts that would have been drawn are named, in the list's order" {
  car = read_car(beam_and_fan)
  expect read_page(narrowed_sheet(car, "E1", "S2 S5 f2 s2")).omitted() == "F2 Flasher; S2 Flasher"
  expect read_page(narrowed_sheet(car, "M1", "S3 K1")).omitted() == "K1 Fan relay; S3 Thermostat"
  expect read_page(narrowed_sheet(car, "M1 E1", "E1 F1")).omitted() == "F1 Lighting; E1 Main beam"
}

test "a part that wouldn't have been drawn changes nothing, even if wires meet at its terminal" {
  car = read_car(beam_and_fan.replace("wire S3.2 G2", ""))
  expect narrowed_sheet(car, "M1", each("S3", "E1", "F1 S2")) == sheet_for(car, "M1")
  expect read_page(sheet_for(car, "M1")).omitted() is none
}

test "what has left the sheet is other equipment in the sharing notes" {
  expect read_page(narrowed_sheet(read_car(beam_and_fan), "fan", "K1")).note("A")
    == "Fuse F3 also feeds: K1 Fan relay (coil)."
  expect read_page(narrowed_sheet(read_car(beam_and_fan), "fan motor", "S5")).note("A")
    == "Fuse F3 also feeds: R1 Fan resistor."
}

test "a branch that can't work may be omitted, and is then named" {
  car = read_car(beam_and_fan.replace("wire F3.2 K1.86", "").replace("wire E1.2 G1", ""))
  refusal = narrowed_sheet(car, "M1", "S1") catch e { e.message }
  expect refusal.starts_with("the coil of K1 Fan relay has no working path")
  expect read_page(narrowed_sheet(car, "M1", "S1 K1")).omitted() == "K1 Fan relay"
  expect read_page(narrowed_sheet(car, "R1 E1", "E1")).omitted() == "E1 Main beam"
}

fn Page.ids(self) -> List<Text> { @symbols.map(symbol => @look_at(symbol).id) }

test "a random sheet has no symbol for an omitted part, and names those that it would have had" (
  seed: u64,
  is_single: Bool,
) {
  car = read_car(each(random_list(seed), random_relay_list(seed)))
  Pick { matched, omitted, .. } = random_narrowed_pick(car, seed, is_single) else return
  (whole, narrowed) = (lesson(car, matched).page, lesson(car, matched, omitted))
  check_sheet(narrowed)

  parts = omitted.keys().sorted().map(part => car.parts[part])
  expect parts.all(part => not narrowed.page.ids().has(part.id))

  named = parts.filter(part => whole.ids().has(part.id)).map(part => part.title())
  if named.is_empty() {
    expect narrowed.page == whole
  } else {
    expect narrowed.page.omitted() == named.join("; ")
  }

  numbers = narrowed.page.words.filter(words => words.anchor == "middle").map(words => words.text)
  expect numbers == List.filled_by(numbers.size, i => "{i / 2 + 1}")
}

test "many random omissions take a branch from a sheet, and many take a relay that isn't omitted" {
  var branches = 0, relays = 0
  for seed in 0..100 {
    car = read_car(random_relay_list(u64(seed)))
    Pick { matched, omitted, .. } = random_narrowed_pick(car, u64(seed), false) else continue
    left = expected_links(car, matched, omitted)
    gone = expected_links(car, matched).filter(link => not left.has(link))
    if not gone.is_empty() { branches += 1 }
    if gone.any(link => car.links[link].role is :coil and not car.is_inside(link, omitted)) {
      relays += 1
    }
  }

  expect branches > 30 and relays > 5
}

// ---- What an exercise adds to a sheet ----

fn horn_exercise(settings: [Text], faults: [Text]) -> Text {
  car = read_car(horn_and_fog)
  picked = Pick(car, [link_of(car, "H1")])
  sheet_of(car, picked, exercise.read_options(car, settings, faults))
}

fn worksheet_for(
  seed: u64,
  has_relays: Bool,
  is_single: Bool,
  is_narrowed: Bool = false,
) -> Worksheet? {
  list = if has_relays { random_relay_list(seed) } else { random_list(seed) }
  random_worksheet(list, seed, is_single, is_narrowed)
}

test "an exercise's sheet gives its settings, its count of faults, the other symptoms and a key" {
  page = read_page(horn_exercise(["s3=ON", "S1=run"], ["F1", "f1", "S2"]))
  expect page.text_under("Exercise")
    == "Set in this order: S3=on (Fog switch); S1=run (Ignition switch). "
      + "Any other switch is at rest. 2 faults to find."
  expect page.text_under("Other symptoms") == "E1 Fog lamp: off, should be on."
  expect page.marks_under("Key to the readings (green) and states (purple)")
    == ["B+", "0V", "between", "floating", "on", "weak", "off"]
  expect not page.words.any(words => words.text.contains("drawn at rest"))

  at_rest = read_page(horn_exercise([], ["F1"]))
  expect at_rest.text_under("Exercise") == "Every switch is at rest. 1 fault to find."
  expect at_rest.text_under("Other symptoms") == "None."
  expect read_page(horn_exercise(["S1=run"], []))
    .text_under("Exercise")
    .ends_with(" 0 faults to find.")
}

test "a sheet with no exercise has nothing of one, even in its styles" {
  picture = sheet_for(trainer(), "horn")
  expect picture.contains(">Switches and relays are drawn at rest. Wires that cross are joined")
  expect ["reading", "state", "fault", "symptoms"].all(word => not picture.contains(word))
}

test "an exercise changes no part, column, connection, reference or note" (
  seed: u64,
  has_relays: Bool,
  is_single: Bool,
) {
  Worksheet { car, picked, page, .. } =
    worksheet_for(seed, has_relays, is_single, each(false, true)) else return
  both = [page, read_page(sheet_of(car, picked))].map(
    each_page => (
      each_page.symbols
        .map(symbol => each_page.look_at(symbol))
        .map(seen => (seen.column, seen.label)),
      each_page.wires().map(wire => (each_page.number_over(wire.from.x), each_page.label_of(wire))),
      each_page.joined_terminals(),
      each_page.text_under("Follow the current"),
      each_page.text_under("Shared with other equipment"),
    )
  )

  expect both[0] == both[1]
}

test "the other symptoms are just what the faults change off the sheet" (
  seed: u64,
  has_relays: Bool,
) {
  Worksheet { car, picked, asked, page, faulty, sound } =
    worksheet_for(seed, has_relays, true, each(false, true)) else return
  drawn = page.symbols.map(symbol => page.look_at(symbol).id)
  var named = List<Text>(), listed = List<Text>()
  for link, state in faulty.states {
    part = car.part_of(link)
    if drawn.has(part.id) or state == sound.states[link] { continue }

    change = "{state}, should be {sound.states[link]}"
    named.push("{part.title()}{if part.kind == :relay { " (coil)" } else { "" }}: {change}.")
    listed.push("also {part.id}: {change}")
  }

  expect page.text_under("Other symptoms")
    == if named.is_empty() { "None." } else { named.join(" ") }

  text = readings_of(car, picked, asked)
  expect text.lines().filter(line => line.starts_with("also ")).join("\n") == listed.join("\n")
}

// ---- That a sheet doesn't give a fault away ----

test "an open switch and a broken wire that read alike give the very same sheet" {
  expect horn_exercise(["S3=on"], ["S3"]) == horn_exercise(["S3=on"], ["S3.2,E1.1"])
}

test "any two faults that give the same text give the same sheet" (seed: u64, has_relays: Bool) {
  Worksheet { car, picked, asked, .. } = worksheet_for(seed, has_relays, true) else return
  var sheets = Map<Text, Text>()
  for fault in possible_faults(car).keys() {
    planted = Exercise { ..asked, faults: exercise.read_options(car, [], [fault]).faults }
    text = readings_of(car, picked, planted) catch _ { continue }
    picture = sheet_of(car, picked, planted)
    expect sheets.get_or_insert(text, picture) == picture
  }
}
