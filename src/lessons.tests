// Makes sheets as main does, and pairs each with what the slow models say that it should show.
import random
import ./circuit
import ./exercise { Exercise }
import ./helpers { random_circuit, read_car }
import ./meter_model { ModelMoment, model_run, random_faults, random_settings }
import ./output
import ./page { Page, read_page }
import ./path_model { expected_links }
import ./pick { Pick }
import ./random_lists { random_list, random_parts }
import ./samples { trainer }
import ./tracer { Tracer }
import ./wiring { Wiring }

pub fn sheet_of(car: Wiring, picked: Pick, asked: Exercise? = none) -> Text {
  output.make(car, picked, if asked is some(given) { :exercise_sheet(given) } else { :sheet }).text
}

pub fn readings_of(car: Wiring, picked: Pick, asked: Exercise) -> Text {
  output.make(car, picked, :readings(asked)).text
}

// Its title is short, so that it can't widen the paper and hide something that would run off it.
fn test_pick(car: Wiring, matched: [Size], omitted: Set<Size> = Set()) -> Pick {
  Pick { ..Pick(car, matched, omitted), title: "Test" }
}

// A sheet, with the list that it's from and the links that it ought to show.
pub data Lesson { car: Wiring, page: Page, links: List<Int> }

pub fn lesson(car: Wiring, picked: [Size], omitted: Set<Size> = Set()) -> Lesson {
  picture = sheet_of(car, test_pick(car, picked, omitted)) catch _ {
    panic("the pick can be drawn")
  }

  Lesson { car, page: read_page(picture), links: expected_links(car, picked, omitted) }
}

// One for each load and coil.
pub fn trainer_lessons() -> List<Lesson> {
  car = trainer()
  car.equipment().map(link => lesson(car, [link]))
}

pub fn random_lesson(seed: u64, is_single: Bool) -> Lesson? {
  car = read_car(random_list(seed))
  lesson(car, (try random_circuit(car, is_single)).equipment)
}

// The loads that can be drawn, with some parts omitted. It's none if no try leaves a sheet.
pub fn random_narrowed_pick(car: Wiring, seed: u64, is_single: Bool) -> Pick? {
  drawable = (try random_circuit(car, is_single)).equipment
  equipment = drawable.filter(link => car.links[link].role is :load(_))
  tracer = Tracer(car) catch _ { panic("the wiring has no short") }
  for attempt in 0..5 {
    picked = test_pick(car, equipment, random_parts(car, seed +% u64(attempt)))
    left = circuit.extract(car, tracer, picked.equipment, picked.omitted) catch _ { continue }
    if not left.paths.is_empty() { return picked }
  }

  none
}

// An exercise's sheet, with how the slow model says that it ends, with its faults and without.
pub data Worksheet {
  car: Wiring,
  picked: Pick,
  asked: Exercise,
  page: Page,
  faulty: ModelMoment,
  sound: ModelMoment,
}

pub fn Worksheet.moves(self) -> List<(Int, Int)> { moves_of(@asked) }

fn moves_of(asked: Exercise) -> List<(Int, Int)> {
  asked.settings.map(setting => (Int(setting.switch), setting.position))
}

// It's none if nothing can be drawn, or the exercise is refused, as it has to be just if the model
// doesn't settle.
pub fn random_worksheet(
  list: Str,
  seed: u64,
  is_single: Bool,
  is_narrowed: Bool = false,
) -> Worksheet? {
  var rng = random.new(seed)
  car = read_car(list)
  picked = if is_narrowed {
    try random_narrowed_pick(car, seed, is_single)
  } else {
    test_pick(car, (try random_circuit(car, is_single)).equipment)
  }

  (settings, faults) = (random_settings(edit rng, car), random_faults(edit rng, car))
  asked = exercise.read_options(car, settings, faults.keys()) catch e {
    expect e.message.contains("negative lead") and not car.lead.straps.is_empty()
    return none
  }

  ends = [faults.values().flat_map(links => links), []].map(
    opened => model_run(car, moves_of(asked), opened)
  )
  picture = sheet_of(car, picked, asked) catch _ {
    expect ends.any(end => end is not :settled(_))
    return none
  }

  [:settled(faulty), :settled(sound)] = ends else panic("it should have been refused")
  Worksheet { car, picked, asked, page: read_page(picture), faulty, sound }
}
