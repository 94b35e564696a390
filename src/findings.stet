// All that an exercise tells the apprentice, which both the sheet and the text are made from.
import printf
import ./currents { Reading, State }
import ./exercise { Exercise, Fault, Setting }
import ./grid { Grid }
import ./simulation { Settled, holds_together }
import ./wiring { LinkId, NodeId, PartId, Wiring, chassis, positive }

// A load or coil off the sheet whose state the faults change.
pub data Symptom { link: LinkId, state: State, should_be: State }

// This mustn't say where the faults are, so that the sheet can't.
pub data Findings {
  settings: List<Setting>,
  fault_count: Int,
  positions: Map<PartId, Int>,     // For each part on the sheet.
  readings: Map<NodeId, Reading>,  // For each symbol's terminals and each splice on the sheet.
  states: Map<LinkId, State>,      // For each load and coil on the sheet.
  symptoms: List<Symptom>,
}

spec fn is_taken_from(found: Findings, now: Settled) -> Bool {
  (every part, position in found.positions { now.positions.get(part) == position })
    and (every node, reading in found.readings { now.readings.get(node) == reading })
    and every link, state in found.states { now.states.get(link) == state }
}

// What's found with all the faults in place, and the faults that leave no sign in that.
pub data Measurement { found: Findings, unseen: List<Fault> }

pub fn measure(car: Wiring, grid: Grid, asked: Exercise) -> Measurement {
  claim if succeeds {
    any now: Settled {
      holds_together(car, asked.opened(), now) and is_taken_from(result.found, now)
    }
  }

  opened = asked.opened()
  sound = simulation.run(car, asked.settings, Set())
  if opened.is_empty() {
    return Measurement { found: compare(car, grid, asked, sound, sound), unseen: [] }
  }

  found = compare(car, grid, asked, simulation.run(car, asked.settings, opened), sound)
  Measurement { unseen: unseen_faults(car, grid, asked, sound, found.text(car)), found }
}

// The faults without any one of which the text would be just the same. `text` is with them all.
fn unseen_faults(
  car: Wiring,
  grid: Grid,
  asked: Exercise,
  sound: Settled,
  text: Str,
) -> List<Fault> {
  asked.faults.keys().filter(fault => {
    rest = asked.opened().difference(Set.of(fault))

    // If the rest would be refused by themselves, this fault does make a difference.
    now = if rest.is_empty() {
      sound
    } else {
      simulation.run(car, asked.settings, rest) catch _ { return false }
    }

    compare(car, grid, asked, now, sound).text(car) == text
  })
}

fn compare(car: Wiring, grid: Grid, asked: Exercise, faulty: Settled, sound: Settled) -> Findings {
  claim is_taken_from(result, faulty)

  drawn = Set.of(grid.drops.map(drop => drop.link))
  symptoms = car.equipment().filter_map(link => {
    (state, should_be) = (faulty.states[link], sound.states[link])
    if drawn.has(link) or state == should_be { return none }

    Symptom { link, state, should_be }
  })

  nodes = test_points(car, grid)
  parts = nodes.map(node => car.nodes[node].part)
  Findings {
    settings: asked.settings,
    fault_count: asked.faults.size,
    positions: Map.of(parts, part => (part, faulty.positions[part])),
    readings: Map.of(nodes, node => (node, faulty.readings[node])),
    states: faulty.states.filter((link, _) => drawn.has(link)),
    symptoms,
  }
}

fn test_points(car: Wiring, grid: Grid) -> List<NodeId> {
  symbols = grid.drops.filter(drop => car.links[drop.link].role is not :wire(_))
  splices = grid.buses.filter(bus => car.part_at(bus.node).kind == :splice)
  [positive, chassis]
    + symbols.flat_map(drop => [drop.top.node, drop.bottom.node])
    + splices.map(bus => bus.node)
}

// Such as "off, should be on".
pub fn Symptom.text(self) -> Text { "{@state.name}, should be {@should_be.name}" }

// A line for each part on the sheet but the battery, and then one for each symptom.
pub fn Findings.text(self, car: Wiring) -> Text {
  by_part = @readings.keys().group_by(node => car.nodes[node].part)
  states = Map.of(@states.keys(), link => (car.owner_of(link), @states[link]))
  var lines = List<Text>()
  for id, part in car.parts {
    if part.kind == :battery { continue }

    nodes = by_part.get(id) else continue
    var heading = part.id
    if part.kind == :switch { heading.add(" {part.positions[@positions[id]]}") }
    if states.get(id) is some(state) { heading.add(" {state.name}") }

    readings = nodes.sorted_by(node => car.nodes[node].terminal).map(node => {
      terminal = car.nodes[node].terminal
      if terminal.is_empty() {
        "{@readings[node].text}"
      } else {
        "{terminal}={@readings[node].text}"
      }
    })

    lines.push("{heading}: {readings.join(" ")}")
  }

  for symptom in @symptoms {
    lines.push("also {car.part_of(symptom.link).id}: {symptom.text()}")
  }

  lines.map(line => printf.replace_control_chars(line) + "\n").join("")
}

// Two sheets of one exercise agree wherever both have a reading or a state, whatever each omits.
pub proof fn sheets_read_alike(car: Wiring, asked: Exercise, one: Grid, other: Grid) {
  claim if measure(car, one, asked) succeeds and measure(car, other, asked) succeeds {
    agree(measure(car, one, asked).found, measure(car, other, asked).found)
  }
}

spec fn agree(one: Findings, other: Findings) -> Bool {
  (every node, reading in one.readings {
    if other.readings.get(node) is some(found) { found == reading }
  })
    and every link, state in one.states {
      if other.states.get(link) is some(found) { found == state }
    }
}
