// These tests compare the notes on the finished SVG with a search of every path, and with the
// diagram above them.
import ./helpers { link_of, random_circuit, read_car }
import ./lessons { Lesson, lesson, random_lesson, random_narrowed_pick, trainer_lessons }
import ./page { Page }
import ./path_model { ModelPath, ModelRelays, model_paths, model_relays, working_positions }
import ./random_lists {
  random_ganged_list, random_keep_alive_list, random_lead_list, random_list, random_relay_list,
}

fn full_name(car: Wiring, link: Int) -> Text {
  part = car.part_of(link)
  suffix = if car.links[link].role is :coil { "(coil)" } else { "" }
  "{part.id} {part.name} {suffix}".words().list().join(" ")
}

fn expected_conditions(car: Wiring, relays: ModelRelays, links: [Int]) -> Text {
  contacts = links.filter(link => car.links[link].role is :contact(_))
  if contacts.is_empty() { return "always" }

  settings = contacts.group_by(link => car.part_of(link).id).map((id, own) => {
    "{id} is {working_positions(car, relays, links, own[0]).join(" or ")}"
  })

  "when {settings.join(" and ")}"
}

// What the note on this path ought to say, by walking along it from the battery.
fn expected_note(car: Wiring, relays: ModelRelays, path: ModelPath) -> Text {
  var at = 0, worked = path.load, stops = "battery +"
  for id in path.links() {
    link = car.links[id]
    next = if link.a == at { link.b } else { link.a }
    if link.role is :coil or (link.role is :load(load) and not load.is_series) { worked = id }
    if link.role is not :wire(_) { stops.add(" → {car.part_of(id).id}") }
    if link.role is :coil { stops.add(" coil") }
    if link.role is :contact(_) {
      stops.add(" {car.nodes[at].terminal}–{car.nodes[next].terminal}")
    }

    at = next
  }

  "{full_name(car, worked)}, {expected_conditions(car, relays, path.links())}: {stops} → ground"
}

// A mark is a column such as 4, or a range such as 2–3.
fn columns_of(mark: Str) -> List<Text> {
  numbers = mark.split_text("–").map(number => number.to_int() else panic("{mark} isn't a column"))
  List.filled_by(numbers[numbers.size - 1] - numbers[0] + 1, i => "{numbers[0] + i}")
}

// The wires and parts in these columns. A wire goes by its label, and a part by its terminals.
fn Page.drawn_in(self, columns: [Text]) -> List<Text> {
  parts = @symbols.map(symbol => @look_at(symbol)).filter(seen => columns.has(seen.column))
  wires = @wires().filter(wire => columns.has(@number_over(wire.from.x)))
  (
    parts.map(seen => seen.terminals.map(((name, _)) => name).sorted().join(" "))
      + wires.map(wire => @label_of(wire))
  ).sorted()
}

fn as_drawn(car: Wiring, links: [Int]) -> List<Text> {
  links
    .map(id => {
      link = car.links[id]
      :wire(details) =
        link.role else return [link.a, link.b].map(node => car.node_name(node)).sorted().join(" ")
      details
    })
    .sorted()
}

// Whether each note follows a working path, such that its columns hold just what that path adds to
// those before it. Two paths that differ only in their wires have the same note, so both are tried.
fn has_path_for_each(
  lesson: Lesson,
  working: Map<Text, List<ModelPath>>,
  marks: [Text],
  followed: [Int],
) -> Bool {
  mark = marks.first() else return Set.of(followed) == Set.of(lesson.links)
  candidates = working.get(lesson.page.note(mark)) else return false
  drawn = lesson.page.drawn_in(columns_of(mark))
  candidates.any(path => {
    added = path.links().filter(link => not followed.has(link))
    as_drawn(lesson.car, added) == drawn
      and has_path_for_each(lesson, working, marks[1..], followed + added)
  })
}

fn check_paths(lesson: Lesson) {
  Lesson { car, page, .. } = lesson
  relays = model_relays(car)
  working = model_paths(car).group_by(path => expected_note(car, relays, path))
  marks = page.marks_under("Follow the current")
  expect marks.map(mark => page.note(mark)).filter(note => not working.has(note)) == []
  expect marks.flat_map(mark => columns_of(mark))
    == page.words.filter(words => words.anchor == "middle").chunks(2).map(pair => pair[0].text)
  expect has_path_for_each(lesson, working, marks, [])
}

test "each of the trainer's notes follows the working path that's in its columns" {
  for each_lesson in trainer_lessons() { check_paths(each_lesson) }
}

test "each of a random vehicle's notes follows the working path that's in its columns" (
  seed: u64,
  is_single: Bool,
) {
  check_paths(random_lesson(seed, is_single) else return)
}

test "each note follows its working path where switches close several contacts at once" (
  seed: u64,
) {
  car = read_car(random_ganged_list(seed))
  check_paths(lesson(car, (random_circuit(car, false) else return).equipment))
}

test "each note follows its working path where relays work each other and bypass loads" (
  seed: u64,
) {
  car = read_car(random_relay_list(seed))
  check_paths(lesson(car, (random_circuit(car, false) else return).equipment))
}

test "a note has the positions that close all of a switch's contacts on the path" {
  car = read_car("""
    battery B
    load E
    switch S a: 1-2 b: 1-2 3-4 c: 3-4 d: 4-3 2-1
    wire B.+ S.2
    wire S.1 E.2
    wire E.1 S.3
    wire S.4 B.-
    """)
  expect lesson(car, [0]).page.note("1")
    == "E, when S is b or d: battery + → S 2–1 → E → S 3–4 → ground"
}

test "a note leaves out a position that also closes a contact around a load on the path" {
  car = read_car("""
    battery B
    load R series
    load M
    switch S off: slow: C-L fast: C-L C-H
    wire B.+ S.C
    wire S.L R.1
    wire R.2 M.1
    wire S.H M.1
    wire M.2 B.-
    """)
  expect lesson(car, [link_of(car, "R")]).page.note("1")
    == "M, when S is slow: battery + → S C–L → R → M → ground"
}

test "a note leaves out a position in which a relay on the path can't be on" {
  car = read_car("""
    battery B
    load E
    relay K
    switch S off: side: 30-58 head: 30-58 30-56
    wire B.+ S.30
    wire S.58 K.30
    wire K.87 E.1
    wire E.2 B.-
    wire S.56 K.86
    wire K.85 B.-
    """)
  expect lesson(car, [link_of(car, "E")]).page.note("1")
    == "E, when S is head and K is on: battery + → S 30–58 → K 30–87 → E → ground"
}

// What the note on this fuse or ground point ought to say, or none if nothing shares it.
fn expected_sharing(car: Wiring, off_sheet: [ModelPath], point: Int) -> Text? {
  is_ground = car.links[point].role is :ground
  users = off_sheet.filter(path => if is_ground {
    path.ground.has(point)
  } else {
    path.supply.has(point)
  })

  if users.is_empty() { return none }

  names = Set.of(users.map(path => path.load)).keys().sorted().map(load => {
    name = full_name(car, load)
    if off_sheet.all(path => path.load != load or path.links().has(point)) { return name }

    "{name} (also {if is_ground { "grounded" } else { "fed" }} another way)"
  })

  id = car.part_of(point).id
  opening = if is_ground {
    "Ground point {id} is also the ground for"
  } else {
    "Fuse {id} also feeds"
  }

  "{opening}: {names.join("; ")}."
}

// Follows the pointer beside each fuse and ground point to its note. No note may be left over.
fn check_sharing(lesson: Lesson) {
  Lesson { car, page, links } = lesson
  off_sheet = model_paths(car).filter(path => not links.has(path.load))
  seen = page.symbols.map(symbol => page.look_at(symbol))
  var pointed_to = List<Text>()
  for point in links.filter(link => car.links[link].role is :fuse(_) | :ground) {
    piece =
      seen.first_where(piece => piece.id == car.part_of(point).id) else panic("it's on the sheet")
    pointers =
      piece.label.filter_map(line => line.strip_prefix("shared: note ")).map(mark => "{mark}")
    expect pointers.size <= 1
    expect pointers.first().map(mark => page.note(mark)) == expected_sharing(car, off_sheet, point)
    pointed_to.extend(pointers)
  }

  marks = page.marks_under("Shared with other equipment")
  if pointed_to.is_empty() {
    expect marks == [""] and page.note("").starts_with("No other equipment")
  } else {
    expect marks.sorted() == pointed_to.sorted()
    expect marks == List.filled_by(marks.size, i => letter(i))
  }

  // The letters go to the fuses and then the ground points, from left to right.
  lettered = page.symbols
    .sorted_by(at => (page.drawings[at].contains("<circle"), at.x, at.y))
    .flat_map(at => page.look_at(at).label.filter(line => line.starts_with("shared: ")))
  expect lettered == marks.first_items(pointed_to.size).map(mark => "shared: note {mark}")
}

test "the trainer's notes name just what shares each fuse and ground point" {
  for each_lesson in trainer_lessons() { check_sharing(each_lesson) }
}

test "a random vehicle's notes name just what shares each fuse and ground point" (
  seed: u64,
  is_single: Bool,
) {
  check_sharing(random_lesson(seed, is_single) else return)
}

test "the notes name just what shares each fuse and ground point where relays work each other and bypass loads" (
  seed: u64,
) {
  car = read_car(random_relay_list(seed))
  check_sharing(lesson(car, (random_circuit(car, true) else return).equipment))
}

test "the path notes and the sharing notes are right where contacts have fuses across them" (
  seed: u64,
  is_single: Bool,
) {
  car = read_car(random_keep_alive_list(seed))
  drawn = lesson(car, (random_circuit(car, is_single) else return).equipment)
  check_paths(drawn)
  check_sharing(drawn)
}

test "the path notes and the sharing notes are right where loads return to the negative lead" (
  seed: u64,
  is_single: Bool,
) {
  car = read_car(random_lead_list(seed))
  drawn = lesson(car, (random_circuit(car, is_single) else return).equipment)
  check_paths(drawn)
  check_sharing(drawn)
}

test "with parts omitted, the notes still go by the whole vehicle" (seed: u64, is_single: Bool) {
  car = read_car(each(random_list(seed), random_relay_list(seed)))
  picked = random_narrowed_pick(car, seed, is_single) else return
  narrowed = lesson(car, picked.matched, picked.omitted)
  check_paths(narrowed)
  check_sharing(narrowed)
}

test "many random vehicles have a sharer with another way, of each kind" {
  var fed = 0, grounded = 0
  for seed in 0..100 {
    page = (random_lesson(u64(seed), true) else continue).page
    notes = page.marks_under("Shared with other equipment").map(mark => page.note(mark))
    if notes.any(note => note.contains("(also fed another way)")) { fed += 1 }
    if notes.any(note => note.contains("(also grounded another way)")) { grounded += 1 }
  }

  expect fed >= 10 and grounded >= 3
}

test "each of thirty shared fuses has a note of its own" {
  var list = "battery B\nload E\nsplice J0\nwire B.+ J0\nwire J30 E.1\nwire E.2 B.-\n"
  for i in 1..=30 {
    list.add("fuse F{i}\nsplice J{i}\nwire J{i - 1} F{i}.1\nwire F{i}.2 J{i}\n")
    list.add("load E{i}\nwire J{i} E{i}.1\nwire E{i}.2 B.-\n")
  }

  drawn = lesson(read_car(list), [0])
  check_sharing(drawn)
  expect drawn.page.note("AD") == "Fuse F30 also feeds: E30."
}
