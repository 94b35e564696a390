// The notes below the diagram: each path in words, and what else shares a fuse or a ground point.
import markup
import ./columns { NumberedPath }
import ./grid { Grid }
import ./labels
import ./paths { Path }
import ./sharing { Share }
import ./svg { Line }
import ./wiring { LinkId, Wiring }

// Its mark is written to the left of it, as a column's number or a letter.
pub data Note { mark: Line, text: Text }
pub data Section { heading: Text, notes: List<Note> }

// A letter for each shared fuse and then each shared ground point, from left to right.
pub fn letters(car: Wiring, grid: Grid, shares: [Share]) -> Map<LinkId, Text> {
  shared = Set.of(shares.map(share => share.point))
  points = grid.drops
    .filter(drop => shared.has(drop.link))
    .sorted_by(drop => (car.links[drop.link].role is :ground, drop.column, drop.band))
  Map.of_pairs(List.filled_by(points.size, i => (points[i].link, letter(i))))
}

// A to Z, and then AA, AB and so on.
fn letter(index: Size) -> Text {
  last = "{Char(u8(65 + index % 26))}"
  if index < 26 { last } else { letter(index / 26 - 1) + last }
}

pub fn on_sharing(car: Wiring, shares: [Share], point_letters: Map<LinkId, Text>) -> Section {
  by_point = shares.group_by(share => share.point)
  var notes = point_letters.map((point, mark) => {
    id = car.part_of(point).id
    (opening, caveat) = if car.links[point].role is :ground {
      ("Ground point {id} is also the ground for", " (also grounded another way)")
    } else {
      ("Fuse {id} also feeds", " (also fed another way)")
    }

    names = by_point[point].map(share => {
      equipment_name(car, share.path.load) + if share.has_other_way { caveat } else { "" }
    })

    Note { mark: Line { text: mark, style: :share }, text: "{opening}: {names.join("; ")}." }
  })

  if notes.is_empty() {
    notes.push(Note {
      mark: Line { text: "", style: :share },
      text: "No other equipment is fed through these fuses or grounded at these points.",
    })
  }

  Section { heading: "Shared with other equipment", notes }
}

fn equipment_name(car: Wiring, link: LinkId) -> Text {
  title = car.part_of(link).title()
  if car.links[link].role is :coil { "{title} (coil)" } else { title }
}

pub fn on_paths(car: Wiring, paths: [NumberedPath]) -> Section {
  notes = paths.map(NumberedPath { path, first_column, last_column } => {
    mark = if first_column == last_column {
      "{first_column}"
    } else {
      "{first_column}–{last_column}"
    }

    Note {
      mark: Line { text: mark, style: :reference },
      text: "{equipment_name(car, path.worked(car))}, {conditions(car, path)}:\n{stops(car, path).join(" → ")}",
    }
  })

  Section { heading: "Follow the current", notes }
}

fn conditions(car: Wiring, path: Path) -> Text {
  settings = path.positions(car).map((id, allowed) => {
    part = car.parts[id]
    "{part.id} is {labels.position_names(part, allowed).join(" or ")}"
  })

  if settings.is_empty() { "always" } else { "when {settings.join(" and ")}" }
}

fn stops(car: Wiring, path: Path) -> List<Text> {
  nodes = path.nodes()
  var names: List<Text> = ["battery +"]
  for i, link in path.links() {
    id = car.part_of(link).id
    match car.links[link].role {
      :wire(_) => {}
      :contact(_) =>
        names.push("{id} {car.nodes[nodes[i]].terminal}–{car.nodes[nodes[i + 1]].terminal}")
      :coil => names.push("{id} coil")
      :fuse(_) | :load(_) | :ground => names.push(id)
    }
  }

  names + ["ground"]
}

// Draws the section from `top` down, and returns its right edge and its bottom.
pub fn draw(
  section: Section,
  edit pieces: List<Html>,
  left: Int,
  top: Int,
  width: Int,
) -> (Int, Int) {
  indent = max(svg.widest(section.notes.map(note => note.mark)) + 10, 34)
  var y = top + 30, right = left + width
  pieces.push(svg.text(section.heading, :heading, left, y))
  y += 4
  for note in section.notes {
    lines = svg.wrap(note.text, :plain, width - indent)
    right = max(right, left + indent + svg.widest(lines))
    y += 5
    pieces.push(svg.text(note.mark.text, note.mark.style, left, y + svg.line_height))
    for line in lines {
      y += svg.line_height
      pieces.push(svg.text(line.text, line.style, left + indent, y))
    }
  }

  (right, y)
}

expect [0, 25, 26, 27, 701, 702].map(i => letter(Size(i))) == ["A", "Z", "AA", "AB", "ZZ", "AAA"]
