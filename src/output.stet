// Makes what the command prints or saves. This uses no files, so tests call it just as main does.
import printf
import ./exercise { Exercise, Fault }
import ./findings { Findings, Measurement }
import ./pick { Pick }
import ./plan { Plan }
import ./refusals
import ./sheet
import ./wiring { Wiring }

// What the master wants of the picked circuit.
pub type Request = sheet | exercise_sheet(Exercise) | readings(Exercise)

// What's printed or saved, and the warnings that go with it.
pub data Output { text: Text, warnings: List<Text> = [] }

// A line for each load and relay that can be picked.
pub fn menu(car: Wiring) -> Output {
  lines =
    car.equipment().map(link => printf.replace_control_chars(car.part_of(link).title()) + "\n")
  Output { text: lines.join("") }
}

pub fn make(car: Wiring, picked: Pick, request: Request) -> Output {
  refusals.worded(car, () => {
    planned = plan.work_out(car, picked)
    match request {
      :sheet => Output { text: sheet.make(car, planned, none, picked.title) }
      :exercise_sheet(asked) => {
        (found, warnings) = measure(car, planned, asked)
        Output { text: sheet.make(car, planned, found, picked.title), warnings }
      }
      :readings(asked) => {
        (found, warnings) = measure(car, planned, asked)
        Output { text: found.text(car), warnings }
      }
    }
  })
}

// What the exercise finds, and a warning for each fault that leaves no sign in that.
fn measure(car: Wiring, planned: Plan, asked: Exercise) -> (Findings, List<Text>) {
  Measurement { found, unseen } = findings.measure(car, planned.grid, asked)
  (found, unseen.map(fault => "--fault {asked.faults[fault]}: {why_unseen(car, fault)}"))
}

fn why_unseen(car: Wiring, fault: Fault) -> Text {
  link = car.links[fault[0]]
  place = if link.role is :wire(_) {
    "the wire from {car.node_name(link.a)} to {car.node_name(link.b)}"
  } else {
    car.part_of(fault[0]).title()
  }

  "the fault in {place} leaves no sign with these settings"
}
