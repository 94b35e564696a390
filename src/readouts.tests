// These tests read an exercise's finished SVG, and compare it with the slow model and the text.
import ./lessons { Worksheet, random_worksheet, readings_of, sheet_of }
import ./page { Page, Point, read_page }
import ./pick { Pick }
import ./random_lists { random_list, random_relay_list }
import ./samples { rear_lamps }

fn random_worksheets(seed: u64, is_single: Bool, is_narrowed: Bool = false) -> List<Worksheet> {
  [random_list(seed), random_relay_list(seed), "{rear_lamps}"].filter_map(
    list => random_worksheet(list, seed, is_single, is_narrowed)
  )
}

// What's in the nearest box of this class to the left of a point, at about its height.
fn Page.boxed_left_of(self, class: Str, at: Point) -> Text? {
  box = try @rects
    .filter(rect => rect.class == "{class}-box" and rect.from.y < at.y < rect.to.y)
    .first_where(rect => at.x - 60 < rect.to.x < at.x)
  @words.first_where(words => {
    words.class == class
      and box.from.x < words.at.x < box.to.x
      and box.from.y < words.at.y < box.to.y
  })?.text
}

// The readings by their points' names, and the states by their parts' ids.
data Shown { readings: Map<Text, Text>, states: Map<Text, Text> }

fn read_off(car: Wiring, page: Page) -> Shown {
  var shown = Shown { readings: Map(), states: Map() }, readings = List<(Text, Text)>()
  for symbol in page.symbols {
    seen = page.look_at(symbol)
    is_ground = page.drawings[symbol].contains("<circle class='body'")
    for (name, end) in seen.terminals.first_items(if is_ground { 1 } else { 2 }) {
      beyond = Point { x: end.x, y: end.y + 21 * (end.y - symbol.y).sign() }
      readings.push(
        (name, page.boxed_left_of("reading", beyond) else panic("{name} has no reading"))
      )
    }

    if page.boxed_left_of("state", symbol) is some(state) { shown.states[seen.id] = state }
  }

  for words in page.words.filter(words => words.anchor == "end") {
    if car.parts.any(part => part.kind == :splice and part.id == words.text) {
      at = Point { x: words.at.x, y: words.at.y - 4 }
      readings.push((words.text, page.boxed_left_of("reading", at) else panic("it has no reading")))
    }
  }

  // No box is left over, and a terminal that's drawn twice reads the same each time.
  expect page.rects.count(rect => rect.class == "reading-box") == readings.size
  expect page.rects.count(rect => rect.class == "state-box") == shown.states.size
  for (name, reading) in readings {
    expect shown.readings.get_or_insert(name, reading) == reading
  }

  shown
}

test "each terminal, splice, ground point, load and coil shows what the model says" (
  seed: u64,
  is_single: Bool,
) {
  for Worksheet { car, page, faulty, .. } in random_worksheets(seed, is_single, each(false, true)) {
    shown = read_off(car, page)
    for node, reading in faulty.readings {
      if shown.readings.get(car.node_name(node)) is some(found) { expect found == reading }
    }

    ids = page.symbols.map(symbol => page.look_at(symbol).id)
    drawn = car.equipment().filter(link => ids.has(car.part_of(link).id))
    expect shown.states == Map.of(drawn, link => (car.part_of(link).id, faulty.states[link]))
  }
}

test "the text has the sheet's readings and states, and no others" (seed: u64, is_single: Bool) {
  for Worksheet { car, picked, asked, page, .. } in random_worksheets(
    seed,
    is_single,
    each(false, true),
  ) {
    text = readings_of(car, picked, asked)
    var listed = Shown { readings: Map.of_pairs([("B.+", "B+"), ("B.-", "0V")]), states: Map() }
    for line in text.lines().filter(line => not line.starts_with("also ")) {
      (heading, some(readings)) = line.cut(':') else panic("each line has a colon")
      (id, state) = heading.cut(' ')
      is_switch = car.parts.any(part => part.id == id and part.kind == :switch)
      if state is some(name) and not is_switch { listed.states[id] = name }

      for word in readings.words() {
        match word.cut('=') {
          (terminal, some(reading)) => listed.readings["{id}.{terminal}"] = reading
          (reading, none) => listed.readings[id] = reading
        }
      }
    }

    expect listed == read_off(car, page)
  }
}

test "omitting changes no reading and no state" (seed: u64, is_single: Bool) {
  for Worksheet { car, picked, asked, page, .. } in random_worksheets(seed, is_single, true) {
    whole = read_off(car, read_page(sheet_of(car, Pick(car, picked.matched), asked)))
    narrowed = read_off(car, page)
    expect narrowed.readings.all((name, reading) => whole.readings.get(name) == reading)
    expect narrowed.states.all((id, state) => whole.states.get(id) == state)
  }
}

test "many random exercises show each reading and each state" {
  set_time_limit(120s)
  var counts = Map<Text, Int>()
  for seed in 0..150 {
    for Worksheet { page, .. } in random_worksheets(u64(seed), false) {
      boxed =
        page.words.filter(words => words.anchor == "end" and words.class is "reading" | "state")
      for word in Set.of(boxed.map(words => words.text)) { counts.increment(word) }
    }
  }

  expect counts.size == 7 and counts.filter((_, count) => count < 10) == Map()
}
