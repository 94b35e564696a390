import ./helpers { link_of, paths_of_first_load, read_car }

// These lists each feed the load E.
fn traced(list: Str) -> List<Text> {
  paths_of_first_load("battery B\nload E\nwire E.2 B.-\n{list}")
}

test "two relays hold each other on only if one of them can pull in first" {
  ring = """
    switch S arm: C-A work: C-W
    relay K1 coil: 86-85 on: 30-87 13-14
    relay K2
    wire B.+ S.C
    wire S.W K1.30
    wire K1.87 E.1
    wire B.+ K1.13
    wire K1.14 K2.86
    wire B.+ K2.30
    wire K2.87 K1.86
    wire K1.85 B.-
    wire K2.85 B.-
    """
  expect traced(ring) == []
  expect traced("{ring}\nwire S.A {each("K1", "K2")}.86") == ["S K1 E"]
}

test "a relay holds itself on only if it can pull in first" {
  holding = """
    switch S arm: C-A work: C-W
    relay K coil: 86-85 on: 30-87 13-14
    wire B.+ S.C
    wire S.W K.30
    wire K.87 E.1
    wire B.+ K.13
    wire K.14 K.86
    wire K.85 B.-
    """
  expect traced(holding) == [] and traced("{holding}\nwire S.A K.86") == ["S K E"]

  // This feed is wired, but it needs both of S's positions at once.
  expect traced("{holding}\nrelay L\nwire S.A L.86\nwire L.85 B.-\nwire S.W L.30\nwire L.87 K.86")
    == []

  // A contact that's closed at rest too needn't be on.
  expect traced("{holding.replace("on:", "off: 13-14 on:")}") == ["S K E"]
}

test "two switches that bypass a lamp only together leave it no path through both" {
  list = """
    switch S off: on: 1-2 1-3
    wire B.+ S.1
    wire S.2 T.1
    wire T.2 E.1
    wire S.3 T.3
    wire T.4 B.-
    switch T off: on: 1-2 3-4
    """
  expect traced(list) == [] and traced("{list} safe: 1-2") == ["S T E"]
}

test "a relay whose own contact shorts its coil still buzzes" {
  list = """
    load R series
    relay K coil: 86-85 on: 30-87 86-85
    wire B.+ R.1
    wire R.2 K.86
    wire K.85 B.-
    wire B.+ K.30
    wire K.87 E.1
    """
  expect traced(list) == ["K E"]
}

test "a series load's path through a coil works where the one beside it is blocked" {
  // K2 is on only while K1 is off, and only K1's own coil can have it both ways. Start is
  // what lets K1 pull in.
  car = read_car("""
    battery B
    load R series
    load Beside1 series
    load Beside2 series
    relay K1
    relay K2
    switch S
    switch T
    switch Start
    wire B.+ Start.1
    wire Start.2 K1.86
    wire B.+ K1.30
    wire K1.87a K2.86
    wire K2.85 B.-
    wire K1.87 K2.30
    wire K2.87 R.1
    wire R.2 Beside1.1
    wire R.2 T.1
    wire T.2 K1.86
    wire T.2 Beside2.1
    wire Beside1.2 S.1
    wire Beside2.2 S.1
    wire K1.85 S.1
    wire S.2 B.-
    """)
  found = Tracer(car).region(car, link_of(car, "R")).find(car, :anything)
  expect found?.worked(car) == link_of(car, "K1")
}

test "forty relays in a row, each with two feeds, don't slow the search for a clash" {
  var list = "switch S a: C-A b: C-B both: C-A C-B\nwire B.+ S.C\n", previous = "S.B"
  for i in 0..40 {
    list.add("relay K{i}\nwire {previous} K{i}.30\nwire K{i}.85 B.-\n")
    for feed in ["X{i}", "Y{i}"] {
      list.add("switch {feed} p: 1-2 q: 1-2\nwire {feed}.2 K{i}.86\n")
      list.add("wire {if i == 39 { "S.A" } else { "B.+" }} {feed}.1\n")
    }

    previous = "K{i}.87"
  }

  list.add("wire {previous} E.1")
  expect traced(list).size == 1 and traced(list.replace(" both: C-A C-B", "")) == []
}

test "twenty ballasts that are each bypassed by two relays aren't back feeds, or slow" {
  var list = "switch S off: run: 30-15 start: 30-15 30-50\nwire B.+ S.30\nwire S.15 E.1\n"
  for i in 0..20 {
    list.add("load R{i} series\nsplice J{i}\nwire S.15 R{i}.1\nwire R{i}.2 J{i}\n")
    for relay in ["K{i}", "L{i}"] {
      list.add("relay {relay}\nwire B.+ {relay}.30\nwire {relay}.87 J{i}\n")
      list.add("wire S.50 {relay}.86\nwire {relay}.85 B.-\n")
    }
  }

  expect traced(list) == ["S E"]
}
