// These tests compare each wire and part on the finished SVG with the wiring list.
import ./helpers { insulations, read_car }
import ./page { Lesson, Page, Point, Segment, lesson, random_lesson, trainer_lessons }

fn Page.label_of(self, wire: Segment) -> Text {
  @words
    .filter(words => wire.touches(Point { x: words.at.x - 10, y: words.at.y }))
    .map(words => words.text)
    .join(" ")
}

// The sleeve's colour, and then that of the stripe that's painted on it.
fn Page.colours_of(self, wire: Segment) -> Text {
  on_wire = @rects.filter(rect => {
    rect.from.x + rect.to.x == 2 * wire.from.x and wire.from.y < rect.from.y < rect.to.y < wire.to.y
  })

  if on_wire is [sleeve, stripe] { expect sleeve.from.x < stripe.from.x < stripe.to.x }
  on_wire.map(rect => rect.class.trim_prefix("sleeve ")).join(" ")
}

// Each wire is drawn once, between its own ends, and with its own label.
fn check_wires(lesson: Lesson) {
  Lesson { car, page, links } = lesson
  var named = Set.of([positive, chassis])
  for link in links.map(link => car.links[link]) {
    named.extend([link.a, link.b].filter(node => {
      link.role is not :wire(_) or car.parts[car.nodes[node].part].kind == :splice
    }))
  }

  listed = links.map(link => car.links[link]).filter_map(link => {
    :wire(details) = link.role else return none
    ends = [link.a, link.b].filter(node => named.has(node)).map(node => car.node_name(node))
    (ends.sorted(), details)
  })

  drawn = page.wires().map(wire => {
    ends = page.names_at(wire.from).keys() + page.names_at(wire.to).keys()
    (ends.sorted(), page.label_of(wire))
  })

  expect drawn.sorted() == listed.sorted()
}

test "each of the trainer's wires has its own ends and label" {
  for each_lesson in trainer_lessons() { check_wires(each_lesson) }
}

test "a random vehicle's wires have their own ends, labels and colours" (
  seed: u64,
  is_single: Bool,
) {
  drawn = random_lesson(seed, is_single) else return
  check_wires(drawn)
  for wire in drawn.page.wires() {
    insulation = drawn.page.label_of(wire).cut(' ').0
    expect drawn.page.colours_of(wire) == (Map.of_pairs(insulations).get(insulation) else "")
  }
}

test "a wire is drawn in the colours that the list gives it" {
  (insulation, colours) = insulations[each(0..insulations.size)]
  page =
    lesson(read_car("battery B\nload E\nwire B.+ E.1 2.5 {insulation}\nwire E.2 B.-"), [0]).page
  expect page.wires().map(wire => page.colours_of(wire)) == [colours, ""]
}
