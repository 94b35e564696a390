// The notes below the diagram: any exercise, each path in words, and what else shares a fuse or a
// ground point.
import ./columns { NumberedPath }
import ./currents { Reading, State }
import ./findings { Findings }
import ./grid { Grid }
import ./labels
import ./paths { Path }
import ./sharing { Share }
import ./svg { Line, Piece, is_ordinary }
import ./tracer { Tracer }
import ./trial
import ./wiring { LinkId, NodeId, Part, Wiring }

// Its mark is written to the left of it, as a column's number or a letter.
pub data Note { mark: Line, text: Text }
pub data Section { heading: Text, notes: List<Note> }

// Whether each shared point on the grid has a letter, nothing else has one, and no two are alike.
pub spec fn are_true_letters(
  grid: Grid,
  shares: [Share],
  point_letters: Map<LinkId, Text>,
) -> Bool {
  (every drop in grid.drops {
    point_letters.has(drop.link) == any share in shares { share.point == drop.link }
  })
    and (every point, _ in point_letters {
      any drop in grid.drops { drop.link == point }
    })
    and every point, mark in point_letters {
      every other, other_mark in point_letters { point == other or mark != other_mark }
    }
}

// A letter for each shared fuse and then each shared ground point, from left to right.
pub fn letters(car: Wiring, grid: Grid, shares: [Share]) -> Map<LinkId, Text> {
  claim are_true_letters(grid, shares, result)

  shared = Set.of(shares.map(share => share.point))
  points = grid.drops
    .filter(drop => shared.has(drop.link))
    .sorted_by(drop => (car.links[drop.link].role is :ground, drop.column, drop.band))
  Map.of_pairs(List.filled_by(points.size, i => (points[i].link, letter(i))))
}

// A is 1, and AA is 27.
spec fn letter_number(mark: [u8]) -> Int {
  last = mark.last() else return 0
  26 * letter_number(mark[..mark.size - 1]) + last - 64
}

// A to Z, and then AA, AB and so on.
fn letter(index: Size) -> Text {
  claim letter_number(result) == index + 1

  last = "{Char(u8(65 + index % 26))}"
  if index < 26 { last } else { letter(index / 26 - 1) + last }
}

// Whether each letter has one note, which is on that letter's point and has just its shares.
pub spec fn are_true_notes(
  car: Wiring,
  shares: [Share],
  point_letters: Map<LinkId, Text>,
  notes: [Note],
) -> Bool {
  notes.size == max(point_letters.size, 1) and every i, entry in point_letters.entry_list() {
    notes[i].mark.text == entry.value
      and is_note_on(
        car,
        entry.key,
        shares.filter(share => share.point == entry.key),
        notes[i].text,
      )
  }
}

spec fn is_note_on(car: Wiring, point: LinkId, sharers: [Share], text: [u8]) -> Bool {
  link = car.links.get(point) else return false
  id = part_at(car, link.a)?.id else return false
  is_ground = link.role is :ground
  names = sharers.map(share => sharer_words(car, share, is_ground)).join("; ")
  opening = if is_ground {
    "Ground point " + id + " is also the ground for"
  } else {
    "Fuse " + id + " also feeds"
  }

  text == opening + ": " + names + "."
}

spec fn part_at(car: Wiring, node: NodeId) -> Part? {
  car.parts.get((try car.nodes.get(node)).part)
}

spec fn sharer_words(car: Wiring, share: Share, is_ground: Bool) -> [u8] {
  link = car.links.get(share.path.load) else return []
  part = part_at(car, link.a) else return []
  part.id.bytes
    + (if part.name.size > 0 { " " + part.name } else { "" })
    + (if link.role is :coil { " (coil)" } else { "" })
    + (if share.other_way is none {
      ""
    } else if is_ground {
      " (also grounded another way)"
    } else {
      " (also fed another way)"
    })
}

pub fn on_sharing(car: Wiring, shares: [Share], point_letters: Map<LinkId, Text>) -> Section {
  claim are_true_notes(car, shares, point_letters, result.notes)

  by_point = shares.group_by(share => share.point)
  var notes = point_letters.map((point, mark) => Note {
    mark: Line { text: mark, style: :share },
    text: on_point(car, point, by_point[point]),
  })

  if notes.is_empty() {
    notes.push(Note {
      mark: Line { text: "", style: :share },
      text: "No other equipment is fed through these fuses or grounded at these points.",
    })
  }

  Section { heading: "Shared with other equipment", notes }
}

fn on_point(car: Wiring, point: LinkId, sharers: [Share]) -> Text {
  claim is_note_on(car, point, sharers, result)

  id = car.part_of(point).id
  (opening, caveat) = if car.links[point].role is :ground {
    ("Ground point {id} is also the ground for", " (also grounded another way)")
  } else {
    ("Fuse {id} also feeds", " (also fed another way)")
  }

  names = sharers.map(share => {
    equipment_name(car, share.path.load) + if share.other_way is none { "" } else { caveat }
  })

  "{opening}: {names.join("; ")}."
}

fn equipment_name(car: Wiring, link: LinkId) -> Text {
  title = car.part_of(link).title()
  if car.links[link].role is :coil { "{title} (coil)" } else { title }
}

pub fn on_paths(car: Wiring, tracer: Tracer, paths: [NumberedPath]) -> Section {
  notes = paths.map(NumberedPath { path, first_column, last_column } => {
    mark = if first_column == last_column {
      "{first_column}"
    } else {
      "{first_column}–{last_column}"
    }

    Note {
      mark: Line { text: mark, style: :reference },
      text: "{equipment_name(car, path.worked(car))}, {conditions(car, tracer, path)}:\n{stops(car, path).join(" → ")}",
    }
  })

  Section { heading: "Follow the current", notes }
}

fn conditions(car: Wiring, tracer: Tracer, path: Path) -> Text {
  settings = trial.working_positions(car, tracer, path).map((id, allowed) => {
    part = car.parts[id]
    "{part.id} is {labels.position_names(part, allowed).join(" or ")}"
  })

  if settings.is_empty() { "always" } else { "when {settings.join(" and ")}" }
}

fn stops(car: Wiring, path: Path) -> List<Text> {
  nodes = path.nodes()
  var names: List<Text> = ["battery +"]
  for i, link in path.links() {
    id = car.part_of(link).id
    match car.links[link].role {
      :wire(_) => {}
      :contact(_) =>
        names.push("{id} {car.nodes[nodes[i]].terminal}–{car.nodes[nodes[i + 1]].terminal}")
      :coil => names.push("{id} coil")
      :fuse(_) | :load(_) | :ground => names.push(id)
    }
  }

  names + ["ground"]
}

pub fn on_exercise(car: Wiring, found: Findings) -> List<Section> {
  settings = found.settings.map(setting => {
    name = car.parts[setting.switch].name
    if name.is_empty() { setting.text(car) } else { "{setting.text(car)} ({name})" }
  })

  switches: Text = if settings.is_empty() {
    "Every switch is at rest."
  } else {
    "Set in this order: {settings.join("; ")}. Any other switch is at rest."
  }

  symptoms = found.symptoms.map(symptom => "{equipment_name(car, symptom.link)}: {symptom.text()}.")
  [
    unmarked("Exercise", [switches, "{found.fault_count.with_noun("fault")} to find."]),
    unmarked("Other symptoms", if symptoms.is_empty() { ["None."] } else { symptoms }),
    key(),
  ]
}

fn unmarked(heading: Str, texts: [Text]) -> Section {
  Section {
    heading,
    notes: texts.map(text => Note { mark: Line { text: "", style: :plain }, text }),
  }
}

fn key() -> Section {
  readings = Reading.all.map(reading => Note {
    mark: Line { text: reading.text, style: :reading },
    text: meaning_of_reading(reading),
  })

  states = State.all.map(state => Note {
    mark: Line { text: state.name, style: :state },
    text: meaning_of_state(state),
  })

  Section { heading: "Key to the readings (green) and states (purple)", notes: readings + states }
}

table meaning_of_reading(reading: Reading) -> Str {
  :live     => "Battery voltage, measured against the chassis. Readings ignore resistances."
  :grounded => "No voltage, and there's a way to the chassis."
  :between  => "Part of the battery's voltage, with a load or a coil on each side."
  :floating => "There's no way to the battery or to the chassis."
}

table meaning_of_state(state: State) -> Str {
  :on   => "It's working."
  :weak => "Its current has to pass through more equipment than it should. A weak coil doesn't pull in or hold."
  :off  => "No current flows through it."
}

// Draws the section from `top` down, and returns its right edge and its bottom.
pub fn draw(
  section: Section,
  edit pieces: List<Piece>,
  left: Int,
  top: Int,
  width: Int,
) -> (Int, Int) {
  claim (old pieces).is_prefix_of(pieces)
  claim every piece in pieces[(old pieces).size..] { is_ordinary(piece) }

  indent = max(svg.widest(section.notes.map(note => note.mark)) + 10, 34)
  var y = top + 30, right = left + width
  pieces.push(svg.text(section.heading, :heading, left, y))
  y += 4
  for note in section.notes {
    lines = svg.wrap(note.text, :plain, width - indent)
    right = max(right, left + indent + svg.widest(lines))
    y += 5
    pieces.push(svg.text(note.mark.text, note.mark.style, left, y + svg.line_height))
    for line in lines {
      y += svg.line_height
      pieces.push(svg.text(line.text, line.style, left + indent, y))
    }
  }

  (right, y)
}

expect [0, 25, 26, 27, 701, 702].map(i => letter(Size(i))) == ["A", "Z", "AA", "AB", "ZZ", "AAA"]
