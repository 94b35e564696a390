// The words beside each link.
import ./grid { Drop, Grid, has_drop }
import ./references { has_coil_of }
import ./svg { Line }
import ./wiring { Contact, LinkId, Part, Wiring, is_contact_of }

const max_width = 140

// The lines go on the right of the symbol, and its terminals on the left.
pub data Label { lines: List<Line>, top_terminal: Text = "", bottom_terminal: Text = "" }

// Whether `link` is a contact and `other` is its coil, or the other way round.
pub spec fn must_refer_to(car: Wiring, link: LinkId, other: LinkId) -> Bool {
  is_contact_of(car, link, other)
    or (car.links.get(link)?.role is some(:coil) and is_contact_of(car, other, link))
}

// What's written beside `link` to point to `other`, up to the column's number.
pub spec fn reference_words(car: Wiring, link: LinkId, other: LinkId) -> [u8] {
  if is_contact_of(car, link, other) { return "coil: column " }

  contact = car.links.get(other) else return []
  (some(a), some(b)) = (car.nodes.get(contact.a), car.nodes.get(contact.b)) else return []
  a.terminal.bytes + "–" + b.terminal + ": column "
}

spec fn is_reference(car: Wiring, link: LinkId, other: Drop, line: Line) -> Bool {
  line.style == :reference
    and line.text == reference_words(car, link, other.link) + signed_decimal(other.column)
}

spec fn has_true_references(car: Wiring, grid: Grid, link: LinkId, lines: [Line]) -> Bool {
  (every other in grid.drops {
    if must_refer_to(car, link, other.link) {
      any line in lines { is_reference(car, link, other, line) }
    }
  })
    and every line in lines {
      if line.style == :reference {
        any other in grid.drops {
          must_refer_to(car, link, other.link) and is_reference(car, link, other, line)
        }
      }
    }
}

spec fn has_true_pointer(car: Wiring, link: LinkId, note: Text?, lines: [Line]) -> Bool {
  (every line in lines {
    if line.style == :share {
      note is some(letter) and line.text == "shared: note ".bytes + letter
    }
  })
    and if note is not none and car.links.get(link)?.role is some(:fuse(_) | :ground) {
      any line in lines { line.style == :share }
    } else {
      true
    }
}

// Whether the label has each reference and pointer to a note that it should, and no other.
pub spec fn is_true_label(car: Wiring, grid: Grid, drop: Drop, note: Text?, label: Label) -> Bool {
  has_true_references(car, grid, drop.link, label.lines)
    and has_true_pointer(car, drop.link, note, label.lines)
}

// `note` is the letter of the note on who else shares this fuse or ground point, if anyone does.
pub fn of_drop(car: Wiring, grid: Grid, drop: Drop, note: Text?) -> Label {
  proved require has_coil_of(car, grid, drop.link)
  claim is_true_label(car, grid, drop, note, result)

  pointer: List<Line> = if note is some(letter) {
    [Line { text: "shared: note {letter}", style: :share }]
  } else {
    []
  }

  part = car.part_of(drop.link)
  lines = match car.links[drop.link].role {
    :wire(details) => return Label { lines: svg.wrap(details, :quiet, max_width) }
    :fuse(rating) => named(part, rating) + pointer
    :contact(contact) => named(part) + contact_lines(grid, part, contact)
    :coil => named(part, "coil") + coil_lines(car, grid, drop.link)
    :load(_) => named(part)
    :ground => return Label { lines: named(part) + pointer }
  }

  Label {
    lines,
    top_terminal: car.nodes[drop.top.node].terminal,
    bottom_terminal: car.nodes[drop.bottom.node].terminal,
  }
}

pub fn of_battery(car: Wiring) -> Label {
  straps = car.lead.strapped_points(car).map(point => car.node_name(point))
  strap = if straps.is_empty() { "" } else { "grounded at {straps.join(", ")}" }
  Label {
    lines: named(car.parts[0]) + svg.wrap(strap, :quiet, max_width),
    top_terminal: "+",
    bottom_terminal: "−",
  }
}

fn named(part: Part, detail: Str = "") -> List<Line> {
  claim every line in result { line.style is :id | :plain }

  svg.wrap("{part.id} {detail}", :id, max_width) + svg.wrap(part.name, :plain, max_width)
}

fn contact_lines(grid: Grid, part: Part, contact: Contact) -> List<Line> {
  proved require if contact.coil is some(coil) { has_drop(grid, coil) }

  coil = contact.coil else return svg.wrap(
    "closed: {position_names(part, contact.closed_in).join(", ")}",
    :quiet,
    max_width,
  )

  [Line { text: "coil: column {references.coil_column(grid, coil)}", style: :reference }]
}

fn coil_lines(car: Wiring, grid: Grid, coil: LinkId) -> List<Line> {
  proved require car.links.get(coil)?.role is some(:coil)
  claim has_true_references(car, grid, coil, result)
  claim every line in result { line.style != :share }

  contacts = references.contacts_of(car, grid, coil)
  if contacts.is_empty() {
    return [Line { text: "no contacts on this sheet", style: :quiet }]
  }

  contacts.map(drop => Line {
    text: "{terminals(car, drop.link)}: column {drop.column}",
    style: :reference,
  })
}

// Such as "30–87".
fn terminals(car: Wiring, link: LinkId) -> Text {
  "{car.nodes[car.links[link].a].terminal}–{car.nodes[car.links[link].b].terminal}"
}

pub fn position_names(part: Part, positions: [Int]) -> List<Text> {
  positions.map(position => part.positions[position])
}
