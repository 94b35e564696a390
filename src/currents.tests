import random
import ./helpers { read_car }
import ./meter_model { ModelMoment, model_moment }
import ./wiring { Wiring }

// These lists have no contacts, so their points are their nets.
fn moment_of(car: Wiring) -> ModelMoment {
  equipment = car.equipment()
  currents = Currents(car.links, car.nets, equipment.filter(id => conducts(car.links[id])))
  states = currents.states(car.links, equipment)
  ModelMoment {
    states: Map.of(equipment, id => (Int(id), "{states[id].name}")),
    readings: currents.readings(car.links, equipment).map(found => "{found.text}"),
  }
}

// Each load is given by its two ends, and is a series load if a star follows them.
fn mesh(loads: [Text]) -> Wiring {
  var list = "battery B\n"
  for splice in ["p", "q", "r", "s", "t", "u"] { list.add("splice {splice}\n") }
  for i, load in loads {
    words = load.words().list()
    list.add("load L{i} {if words.size == 3 { "series" } else { "" }}\n")
    list.add("wire L{i}.1 {words[0]}\nwire L{i}.2 {words[1]}\n")
  }

  read_car(list)
}

fn states_in(loads: [Text]) -> Text { moment_of(mesh(loads)).states.values().join(" ") }

test "loads in a row are weak, unless all but one are series loads" {
  expect states_in(["B.+ p", "p B.-"]) == "weak weak"
  expect states_in(["B.+ p *", "p q", "q B.- *"]) == "on on on"
  expect states_in(["B.+ p *", "p B.- *"]) == "on on"
  expect states_in(["B.+ p *", "p q", "q B.-"]) == "weak weak weak"
}

test "one good path is enough, and a load that's bypassed or leads nowhere is off" {
  expect states_in(["B.+ p *", "p B.-", "p q", "q B.-"]) == "on on weak weak"
  expect states_in(["B.+ p *", "p B.-", "p q *", "q p", "p p", "p r"]) == "on on off off off off"
}

test "a point reads what it reaches through loads, but not by way of the battery's terminals" {
  readings = moment_of(mesh(["B.+ B.-", "B.+ p", "q B.-", "B.+ r", "r B.-", "r s", "t u"])).readings
  expect readings[..8] == ["B+", "0V", "B+", "0V", "between", "between", "floating", "floating"]
}

test "states and readings match a search of every path, in any mesh of loads" (seed: u64) {
  var rng = random.new(seed)
  ends = ["B.+", "B.-", "p", "q", "r", "s", "t", "u"]
  for _ in 0..10 {
    var loads = List<Text>()
    for _ in 0..4 + rng.below(10) {
      loads.push("{ends[rng.below(8)]} {ends[rng.below(8)]} {["", "*"][rng.below(2)]}")
    }

    car = mesh(loads)
    expect moment_of(car) == model_moment(car, List.filled_by(car.links.size, id => id))
  }
}
