import ./helpers { paths_of_first_load, read_car }
import ./path_model { ModelPath, is_shorted, model_paths }
import ./random_lists {
  fuse_across, random_ganged_list, random_keep_alive_list, random_lead_list, random_list,
  random_parts, random_relay_list,
}

fn as_model(path: Path) -> ModelPath {
  ModelPath {
    supply: path.supply.links.map(link => Int(link)),
    load: path.load,
    ground: path.ground.links.map(link => Int(link)),
  }
}

fn agrees(found: Path?, wanted: [ModelPath]) -> Bool {
  if found is some(path) { wanted.has(as_model(path)) } else { wanted.is_empty() }
}

fn check_against_model(car: Wiring) {
  if is_shorted(car) {
    expect Tracer(car) fails Short { .. }
    return
  }

  tracer = Tracer(car)
  all = model_paths(car)
  for load in car.equipment() {
    own = all.filter(path => path.load == load)
    region = tracer.region(car, load)
    covering = region.covering_paths(car).map(as_model)
    expect covering.all(path => own.has(path))
    expect Set.of(covering.flat_map(path => path.links()))
      == Set.of(own.flat_map(path => path.links()))
    for link in car.links_where(link => link.role is not :wire(_)) {
      expect agrees(region.find(car, :fed_through(link)), own.filter(path => path.supply.has(link)))
      expect agrees(
        region.find(car, :grounded_through(link)),
        own.filter(path => path.ground.has(link)),
      )
      expect agrees(
        region.find(car, :avoiding(link)),
        own.filter(path => not path.links().has(link)),
      )
    }
  }
}

test "the tracer matches a search of every path" (seed: u64) {
  check_against_model(read_car(random_list(seed)))
}

test "the tracer matches a search of every path where switches close several contacts at once" (
  seed: u64,
) {
  check_against_model(read_car(random_ganged_list(seed)))
}

test "the tracer matches a search of every path where relays work each other and bypass loads" (
  seed: u64,
) {
  check_against_model(read_car(random_relay_list(seed)))
}

test "the tracer matches a search of every path where contacts have fuses across them" (seed: u64) {
  check_against_model(read_car(random_keep_alive_list(seed)))
}

test "the tracer matches a search of every path where loads return to the negative lead" (
  seed: u64,
) {
  check_against_model(read_car(random_lead_list(seed)))
}

fn wired_links(car: Wiring, tracer: Tracer, load: LinkId) -> Set<LinkId> {
  Set.of(tracer.region(car, load).wired_paths(car).flat_map(path => path.links()))
}

// This asks the slow model nothing, so it can't share a mistake with it.
test "adding a fuse across a contact never takes that contact off a load's paths" (seed: u64) {
  list = each(random_list(seed), random_ganged_list(seed), random_relay_list(seed))
  car = read_car(list)
  if is_shorted(car) { return }

  tracer = Tracer(car)
  for load in car.equipment() {
    for link in wired_links(car, tracer, load) {
      if car.links[link].role is not :contact(_) { continue }

      fused = read_car(list + fuse_across(car, link))
      expect wired_links(fused, Tracer(fused), load).has(link)
    }
  }
}

test "a region without some parts has just the paths that run through none of them" (seed: u64) {
  car = read_car(
    each(
      random_list(seed),
      random_ganged_list(seed),
      random_relay_list(seed),
      random_keep_alive_list(seed),
    )
  )
  if is_shorted(car) { return }

  (tracer, parts) = (Tracer(car), random_parts(car, seed))
  left = model_paths(car).filter(path => not path.runs_through(car, parts))
  for load in car.equipment() {
    own = left.filter(path => path.load == load)
    covering = tracer.region(car, load).without(car, parts).covering_paths(car).map(as_model)
    expect covering.all(path => own.has(path))
    expect Set.of(covering.flat_map(path => path.links()))
      == Set.of(own.flat_map(path => path.links()))
  }
}

fn traced(list: Str) -> List<Text> { paths_of_first_load("battery B\nground G\n{list}") }

test "a lamp isn't grounded through another, unless that one is marked series" {
  lamps = "wire B.+ E1.1\nwire E1.2 E2.1\nwire E2.2 G\nload E1\nload E2"
  expect traced(lamps) == []
  expect traced("{lamps} series") == ["E1 E2 G"]
}

test "a series load has the paths of all that it serves, but none through two of them" {
  dimmer = "load R series\nload E\nrelay K\nwire B.+ R.1\nwire R.2 E.1\nwire K.85 G"
  expect traced("{dimmer}\nwire E.2 G\nwire R.2 K.86") == ["R E G", "R K G"]
  expect traced("{dimmer}\nwire E.2 K.86") == []
}

test "a series load isn't searched for a way to serve a lamp that's only beside it" {
  car = read_car("""
    battery B
    load R series
    load E
    switch Key
    wire B.+ Key.1
    wire Key.2 R.1
    wire Key.2 E.1
    wire R.2 B.-
    wire E.2 B.-
    """)
  expect Tracer(car).ways.may_serve(0).is_empty()
}

test "current can't cross from one side of a changeover to the other" {
  lamp = "load E\nwire B.+ S.2\nwire S.3 E.1\nwire E.2 G\nswitch S"
  expect traced("{lamp} low: 1-2 high: 1-3") == []
  expect traced("{lamp} low: 1-2 both: 1-2 1-3") == ["S S E G"]
}

test "forty lamps that each have two feeds aren't back feeds for another" {
  var text = "load E\nfuse F1\nfuse F2\nwire B.+ F1.1\nwire B.+ F2.1\nwire F1.2 E.1\nwire E.2 G\n"
  for i in 0..40 {
    text.add("load E{i}\nwire E{i}.2 G\n")
    for fuse in ["F1", "F2"] {
      text.add("switch {fuse}S{i}\nwire {fuse}.2 {fuse}S{i}.1\nwire {fuse}S{i}.2 E{i}.1\n")
    }
  }

  expect traced(text) == ["F1 E G"]
}

test "a lamp with a wire across it has no path" {
  lamp = "load E\nswitch S\nswitch T\nwire B.+ S.1\nwire S.2 E.1\nwire E.2 T.1\nwire T.2 G"
  expect traced(lamp) == ["S E T G"] and traced("{lamp}\nwire E.1 E.2") == []
}

test "one contact carries current beside fuses, before or after the load" {
  parts = "load E\nswitch S\nfuse F1\nfuse F2\nwire S.1 F1.1\nwire F1.2 F2.1\nwire F2.2 S.2"
  expect traced("{parts}\nwire B.+ S.1\nwire S.2 E.1\nwire E.2 G") == ["S E G", "F1 F2 E G"]
  expect traced("{parts}\nwire B.+ E.1\nwire E.2 S.1\nwire S.2 G") == ["E S G", "E F1 F2 G"]
}

test "a contact carries none beside a wire or the chassis, and nor do two beside one fuse" {
  parts = "load E\nswitch S\nfuse F\nwire B.+ F.1\nwire F.2 E.1\nwire E.2 G"
  beside = each(
    "wire F.2 S.1\nwire S.2 E.1",
    "ground G2\nwire G S.1\nwire S.2 G2",
    "switch T\nwire F.1 S.1\nwire S.2 T.1\nwire T.2 F.2",
  )
  expect traced("{parts}\n{beside}") == ["F E G"]
}

test "a lamp has no path if its switch always shorts it" {
  lamp = "load E\nwire B.+ S.1\nwire S.2 E.1\nwire E.2 G\nwire S.3 G\nswitch S off: on: 1-2 2-3"
  expect traced(lamp) == [] and traced("{lamp} safe: 1-2") == ["S E G"]
}

test "forty resistors that one position bypasses aren't back feeds, and don't slow the search" {
  var text = "load E\nwire B.+ S.30\nwire S.15 E.1\nwire E.2 G\n", bypasses = ""
  for i in 0..40 {
    text.add("load R{i} series\nload T{i}\nwire S.15 R{i}.1\nwire R{i}.2 T{i}.1\n")
    text.add("wire S.b{i} T{i}.1\nwire T{i}.2 G\n")
    bypasses.add(" 30-b{i}")
  }

  text.add("switch S off: run: 30-15 start: 30-15{bypasses}\n")
  expect traced(text) == ["S E G"]
}

test "forty isolators with their fuses don't slow the search of a stretch that's bypassed" {
  var text = "load E\nswitch S off: on: 1-2 1-3\nload R series\nwire B.+ S.1\nwire S.2 R.1\n"
  var end: Text = "R.2"
  for i in 0..40 {
    text.add("switch T{i}\nfuse F{i}\nwire {end} T{i}.1\nwire T{i}.1 F{i}.1\nwire F{i}.2 T{i}.2\n")
    end = "T{i}.2"
  }

  text.add("load Last series\nwire {end} Last.1\nwire Last.2 E.1\nwire S.3 E.1\nwire E.2 G")
  expect traced(text) == ["S E G"]
}

const clamp = "load E\nsplice X\nwire B.+ E.1\nwire E.2 X\nwire X B.-\n"

test "a path doesn't go on from the clamp to a ground point, even to leave that by a fuse" {
  lead = "splice Y\nground G2\nwire X G2\nwire X Y\nwire Y G\nfuse F\nwire G F.1\nwire F.2 B.-"
  expect traced("{clamp}{lead}") == ["E"]
  expect traced("{clamp.replace("E.2 X", "E.2 G")}{lead}") == ["E G", "E F", "E"]
}

test "forty ground points in a ring, each with a lead to the clamp, don't slow its search" {
  var text = copy clamp
  for i in 0..40 {
    text.add("ground G{i}\nsplice J{i}\nwire X J{i}\nwire J{i} G{i}\nwire G{i} G{(i + 1) % 40}\n")
  }

  expect traced(text) == ["E"]
}

// Each motor is reversed by two changeovers, which all hang on one switched feed.
fn windows(count: Int) -> Text {
  var text = "switch Key\nwire B.+ Key.1\nground G2\n"
  for i in 0..count {
    text.add("load M{i}\n")
    for (switch, terminal) in [("Up{i}", 1), ("Down{i}", 2)] {
      text.add("switch {switch} rest: c-g pressed: c-f\nwire {switch}.c M{i}.{terminal}\n")
      text.add("wire {switch}.f Key.2\nwire {switch}.g {if i == 0 { "G" } else { "G2" }}\n")
    }
  }

  text
}

test "a reversing motor has a path each way, and forty others don't slow the search" {
  expect traced(windows(41)) == ["Key Up0 M0 Down0 G", "Key Down0 M0 Up0 G"]
}

test "sixty doubled wires in a row need 61 paths, and not 2^60" {
  var text = "load E\nsplice J0\nwire B.+ J0\nwire J60 E.1\nwire E.2 G\n"
  for i in 0..60 {
    text.add("splice J{i + 1}\n" + "wire J{i} J{i + 1}\n".repeat(2))
  }

  expect traced(text).size == 61
}
