// The words beside each link.
import ./grid { Drop, Grid, has_drop }
import ./references { has_coil_of }
import ./svg { Line }
import ./wiring { Contact, LinkId, Part, Wiring }

const max_width = 140

// The lines go on the right of the symbol, and its terminals on the left.
pub data Label { lines: List<Line>, top_terminal: Text = "", bottom_terminal: Text = "" }

// `note` is the letter of the note on who else shares this fuse or ground point, if anyone does.
pub fn of_drop(car: Wiring, grid: Grid, drop: Drop, note: Text?) -> Label {
  proved require has_coil_of(car, grid, drop.link)

  pointer: List<Line> = if note is some(letter) {
    [Line { text: "shared: note {letter}", style: :share }]
  } else {
    []
  }

  part = car.part_of(drop.link)
  lines = match car.links[drop.link].role {
    :wire(details) => return Label { lines: svg.wrap(details, :quiet, max_width) }
    :fuse(rating) => named(part, rating) + pointer
    :contact(contact) => named(part) + contact_lines(grid, part, contact)
    :coil => named(part, "coil") + coil_lines(car, grid, drop.link)
    :load(_) => named(part)
    :ground => return Label { lines: named(part) + pointer }
  }

  Label {
    lines,
    top_terminal: car.nodes[drop.top.node].terminal,
    bottom_terminal: car.nodes[drop.bottom.node].terminal,
  }
}

pub fn of_battery(car: Wiring) -> Label {
  straps = car.battery_grounds.map(ground => car.parts[ground].id)
  strap = if straps.is_empty() { "" } else { "grounded at {straps.join(", ")}" }
  Label {
    lines: named(car.parts[0]) + svg.wrap(strap, :quiet, max_width),
    top_terminal: "+",
    bottom_terminal: "−",
  }
}

fn named(part: Part, detail: Str = "") -> List<Line> {
  svg.wrap("{part.id} {detail}", :id, max_width) + svg.wrap(part.name, :plain, max_width)
}

fn contact_lines(grid: Grid, part: Part, contact: Contact) -> List<Line> {
  proved require if contact.coil is some(coil) { has_drop(grid, coil) }

  coil = contact.coil else return svg.wrap(
    "closed: {position_names(part, contact.closed_in).join(", ")}",
    :quiet,
    max_width,
  )

  [Line { text: "coil: column {references.coil_column(grid, coil)}", style: :reference }]
}

fn coil_lines(car: Wiring, grid: Grid, coil: LinkId) -> List<Line> {
  contacts = references.contacts_of(car, grid, coil)
  if contacts.is_empty() {
    return [Line { text: "no contacts on this sheet", style: :quiet }]
  }

  contacts.map(drop => Line {
    text: "{terminals(car, drop.link)}: column {drop.column}",
    style: :reference,
  })
}

// Such as "30–87".
fn terminals(car: Wiring, link: LinkId) -> Text {
  "{car.nodes[car.links[link].a].terminal}–{car.nodes[car.links[link].b].terminal}"
}

pub fn position_names(part: Part, positions: [Int]) -> List<Text> {
  positions.map(position => part.positions[position])
}
