// These tests run the real main on a simulated machine.
import random
import server/scenarios { CommandResult, read_file, run_command, write_file }
import ./helpers { random_circuit, read_car }
import ./meter_model { random_faults, random_settings }
import ./random_lists { random_list, random_relay_list }
import ./samples {
  beam_and_fan, blower_and_gauge, buzzer, horn_and_fog, isolator, negative_clamp, rear_lamps,
  starter_relay_ignition, trainer_list, winch,
}

const van = """
  battery B
  load H1 "Horn" horn
  relay K1 "Horn relay"
  wire B.+ K1.30
  wire K1.87 H1.1
  wire H1.2 B.-
  wire B.+ K1.86
  wire K1.85 B.-
  """

// Only G0 is strapped, and a wire leads on from it to G1.
const tail_lamp = """
  battery B
  ground G0 "Battery tray"
  ground G1 "Tail"
  relay K1 "Lamp relay"
  switch S1 "Lamp switch"
  load E1 "Tail lamp" lamp
  load A1
  wire B.- G0
  wire G0 G1
  wire B.+ S1.1
  wire S1.2 K1.86
  wire K1.85 G0
  wire B.+ K1.30
  wire K1.87 E1.1
  wire E1.2 G1
  wire B.+ A1.1
  wire A1.2 G0
  """

// Nothing feeds K1's coil.
const dead_fog_relay = """
  battery B
  ground G1
  relay K1 "Fog relay"
  switch S1 "Override switch"
  load E1 "Fog lamp" lamp
  wire B.+ K1.30
  wire K1.87 E1.1
  wire B.+ S1.1
  wire S1.2 E1.1
  wire E1.2 G1
  wire K1.85 G1
  """

fn with_tool(scene: fn()) {
  scenarios.run(main, autostart: false, files: [("van", van)], scene)
}

fn failed(exit_code: Int, message: Str) -> CommandResult {
  CommandResult { exit_code, stderr: "circuit-sheet: {message}\n" }
}

fn check_readings(list: Str, options: Str, lines: [Text]) {
  with_tool(() => {
    expect run_command("- {options} --readings", input: list)
      == CommandResult { stdout: lines.join("\n") + "\n" }
  })
}

fn no_sign(fault: Str, place: Str) -> Text {
  "circuit-sheet: warning: --fault {fault}: the fault in {place} leaves no sign with these settings\n"
}

// ---- Reading the list, and the menu ----

test "with no pick, the menu lists the loads and relays" with scenarios {
  with_tool(() => {
    expect run_command("van") == CommandResult { stdout: "H1 Horn\nK1 Horn relay\n" }
    expect run_command("-", input: van) == run_command("van")
  })
}

test "the menu is in the list's order, and has just the id of a load with no name" with scenarios {
  with_tool(() => {
    expect run_command("-", input: tail_lamp)
      == CommandResult { stdout: "K1 Lamp relay\nE1 Tail lamp\nA1\n" }
  })
}

test "a name can't send commands to the terminal" with scenarios {
  with_tool(() => {
    expect run_command("-", input: "battery B\nload E1 \"Lamp\u{1b}[2J\"")
      == CommandResult { stdout: "E1 Lamp\u{fffd}[2J\n" }
  })
}

test "a list that can't be read is reported" with scenarios {
  with_tool(() => {
    expect run_command("bus") == failed(2, "\"bus\": no such file or folder")
    expect run_command("-", input: "") == failed(1, "-: the list has no battery")
    expect run_command("-", input: [0xff]) == failed(1, "-: the list isn't UTF-8 text")
    expect run_command("-", input: "battery B\nfuse") == failed(1, "-:2: a fuse needs an id")
  })
}

test "a list with a damaged byte or a lost line is drawn or refused" (position: u16, new_byte: u8?)
    with scenarios {
  var input = copy trainer_list.bytes
  at = Int(position) % input.size
  if new_byte is some(byte) {
    input[at] = byte
  } else {
    input.remove_range(at, at + input[at..].find_or_end('\n'))
  }

  with_tool(() => {
    ended = run_command("- H1 E1 E4 M1 M2 M3", input: input)
    is_drawn = ended.exit_code == 0 and ended.stdout.ends_with("</svg>\n")
    is_refused =
      ended.exit_code == 1 and ended.stdout == "" and ended.stderr.starts_with("circuit-sheet: ")
    expect is_drawn or is_refused
  })
}

// ---- Options that need a pick, or are written wrongly ----

test "saving needs a pick, so a sheet isn't replaced by the menu" with scenarios {
  out = each("horn.svg", "new.svg", "van")
  with_tool(() => {
    write_file("horn.svg", "<svg/>")
    ended = run_command("{each("van", "-", "bus")} {each("-o", "--out")} {out}", input: van)
    expect read_file("horn.svg") == "<svg/>" and read_file("new.svg") is none
    expect read_file("van") == van
    expect ended.exit_code == 2 and ended.stdout == ""
    expect ended.stderr.contains("--out needs a circuit to be picked")
  })
}

test "omitting needs a pick" with scenarios {
  with_tool(() => {
    ended = run_command("- --omit S2", input: beam_and_fan)
    expect ended.exit_code == 2 and ended.stdout == ""
    expect ended.stderr.contains(
      "--omit, --set, --fault and --readings need a circuit to be picked"
    )
  })
}

test "an exercise needs a pick, and a setting needs its equals sign" with scenarios {
  (options, why) = each(
    ("--readings", "need a circuit to be picked"),
    ("--set S1=on", "need a circuit to be picked"),
    ("--fault K1", "need a circuit to be picked"),
    ("horn --set S1=on --set S1", "takes a switch and a position"),
  )
  with_tool(() => {
    ended = run_command("{each("van", "-")} {options}", input: "")
    expect ended.exit_code == 2 and ended.stdout == "" and ended.stderr.contains(why)
  })
}

// ---- Printing and saving ----

test "a sheet is printed or saved" with scenarios {
  with_tool(() => {
    printed = run_command("van horn")
    expect printed.exit_code == 0 and printed.stderr == ""
    expect printed.stdout.starts_with("<svg ") and printed.stdout.ends_with("</svg>\n")
    expect printed.stdout.contains(">coil: column 2<")
      and printed.stdout.contains(">30–87: column 1<")
    expect run_command("van h1 -o horn.svg") == CommandResult {}
    expect read_file("horn.svg") == printed.stdout
  })
}

test "a sheet is never saved over the list, or when it's refused" with scenarios {
  with_tool(() => {
    expect run_command("van horn -o ./van") == failed(2, "--out would overwrite the wiring list")
    expect read_file("van") == van
    expect run_command("van radio -o radio.svg")
      == failed(1, "no load or relay matches \"radio\": leave that out to see what can be picked")
    expect read_file("radio.svg") is none
    expect run_command("van horn -o missing/horn.svg").exit_code == 3
  })
}

test "the list survives, however it arrives and whatever would be saved" with scenarios {
  command = "{each("van", "./van", "-", "copy")} {each("horn", "horn --readings")} -o {each("van", "./van")}"
  with_tool(() => {
    write_file("copy", van)
    ended = run_command(command, input: van)
    expect read_file("van") == van
    expect ended == failed(2, "--out would overwrite the wiring list")
  })
}

test "saving over a list is a wrong command line, even if the list has a mistake" with scenarios {
  with_tool(() => {
    write_file("draft", "fuse")
    expect run_command("draft horn -o draft") == failed(2, "--out would overwrite the wiring list")
  })
}

test "any other file is saved over, even one of the list's size" with scenarios {
  list = each("van", "-")
  earlier = each("", "<svg/>", "x".repeat(van.size))
  with_tool(() => {
    write_file("horn.svg", earlier)
    expect run_command("{list} horn -o horn.svg", input: van) == CommandResult {}
    expect read_file("horn.svg") == run_command("van horn").stdout
  })
}

// ---- Equipment that can't work ----

test "wiring that can't work is refused" with scenarios {
  with_tool(() => {
    expect run_command("- horn", input: "{van}\nwire K1.30 K1.85")
      == failed(1, "the battery is shorted: B.+ to K1.30 to K1.85 to B.-")

    no_coil = run_command("- horn", input: van.replace("wire B.+ K1.86", ""))
    expect no_coil.exit_code == 1 and no_coil.stdout == ""
    expect no_coil.stderr.starts_with(
      "circuit-sheet: the coil of K1 Horn relay has no working path"
    )
  })
}

test "a series load can be picked" with scenarios {
  with_tool(() => {
    for words in ["blower", "R1", "fuel", "horn"] {
      expect run_command("- {words} -o sheet.svg", input: blower_and_gauge) == CommandResult {}
    }
  })
}

test "a series load is refused if no working path runs through it" with scenarios {
  two_positions_at_once = """
    battery B
    ground G1
    switch S1 "Selector" a: 1-2 b: 3-4
    load R1 "Resistor" resistor series
    load M1 "Motor" motor
    wire B.+ S1.1
    wire S1.2 R1.1
    wire R1.2 M1.1
    wire M1.2 S1.3
    wire S1.4 G1
    """
  why = "has no working path from the battery to ground: look for a missing wire, a contact that closes across it, or a load in its way that should be marked series"
  with_tool(() => {
    expect run_command("- R1", input: two_positions_at_once) == failed(1, "R1 Resistor {why}")
    expect run_command("- blower", input: blower_and_gauge.replace("wire R1.2 M1.1", ""))
      == failed(1, "R1 Blower resistor {why}")
  })
}

test "a coil that can't work is refused, though its lamp has a second feed" with scenarios {
  with_tool(() => {
    ended = run_command("- E1 -o sheet.svg", input: dead_fog_relay)
    expect ended.exit_code == 1 and read_file("sheet.svg") is none
    expect ended.stderr.starts_with("circuit-sheet: the coil of K1 Fog relay has no working path")
  })
}

test "a lamp is refused if its relay needs another position of the same switch" with scenarios {
  list = """
    battery B
    ground G1
    switch S1 "Dip switch" dip: 56-56b main: 56-56a
    relay K1 "Spot lamp relay"
    load E1 "Spot lamp" lamp
    wire B.+ S1.56
    wire S1.56a K1.86
    wire K1.85 G1
    wire S1.56b K1.30
    wire K1.87 E1.1
    wire E1.2 G1
    """
  with_tool(() => {
    ended = run_command("- E1 -o sheet.svg", input: list)
    expect ended.exit_code == 1 and read_file("sheet.svg") is none
    expect ended.stderr.starts_with("circuit-sheet: E1 Spot lamp has no working path")
  })
}

test "a coil whose own needs clash is named, whether or not its lamp has a second feed"
    with scenarios {
  list = """
    battery B
    switch S dip: 56-56b main: 56-56a
    relay K1
    relay K2
    load E
    wire B.+ S.56
    wire S.56a K2.86
    wire K2.85 B.-
    wire S.56b K2.30
    wire K2.87 K1.86
    wire K1.85 B.-
    wire B.+ K1.30
    wire K1.87 E.1
    wire E.2 B.-
    """
  second_feed = each("", "switch T\nwire B.+ T.1\nwire T.2 E.1")
  with_tool(() => {
    expect run_command("- E", input: "{list}\n{second_feed}") == failed(
      1,
      "the coil of K1 has no working path from the battery to ground: look for a relay that can't be on while its path is closed, or contacts that together close across it or across a coil that it needs",
    )
  })
}

test "a relay that's fed only through its own contact is refused, and shares nothing"
    with scenarios {
  list = """
    battery B
    ground G1
    fuse F1
    relay K1
    load E1 lamp
    wire B.+ F1.1
    wire F1.2 K1.30
    wire K1.87 K1.86
    wire K1.85 G1
    wire K1.87 E1.1
    wire E1.2 G1
    """
  with_tool(() => {
    ended = run_command("- {each("E1", "K1")} -o sheet.svg", input: list)
    expect ended.exit_code == 1 and ended.stdout == "" and read_file("sheet.svg") is none
    expect ended.stderr.starts_with("circuit-sheet: the coil of K1 has no working path")

    horn = run_command("- H1", input: "{list}\nload H1\nwire F1.2 H1.1\nwire H1.2 G1")
    expect horn.stdout.contains(">No other equipment is fed through these fuses")
  })
}

// ---- Contacts with a fuse across them ----

test "an isolator with a fuse across it is read along with that fuse" with scenarios {
  check_readings(isolator, "M1 --set S0=on --set S1=on", [
    "G: 0V",
    "S0 on: 1=B+ 2=B+",
    "F9: 1=B+ 2=B+",
    "S1 on: 1=B+ 2=B+",
    "M1 on: 1=B+ 2=0V",
  ])
}

test "omitting the keep-alive fuse leaves the path through the isolator" with scenarios {
  check_readings(isolator, "M1 --omit F9 --set S0=on", [
    "G: 0V",
    "S0 on: 1=B+ 2=B+",
    "S1 off: 1=B+ 2=0V",
    "M1 off: 1=0V 2=0V",
  ])
}

// K1 has F9 across it. S1 and S2 together lead from F1 back into the wiring that F9 keeps live.
const main_relay = """
  battery B
  ground G
  relay K1 "Main relay"
  switch S0 "Key"
  fuse F9 "Keep-alive" 3A
  load A1 "Radio"
  fuse F1 "Side lamps" 5A
  switch S1 "Light switch"
  switch S2 "Parking switch"
  load E1 "Side lamp" lamp
  wire B.+ K1.30
  wire B.+ F9.1
  wire K1.87 F9.2
  wire F9.2 A1.1
  wire A1.2 G
  wire B.+ S0.1
  wire S0.2 K1.86
  wire K1.85 G
  wire B.+ F1.1
  wire F1.2 S1.1
  wire S1.2 E1.1
  wire F9.2 S2.1
  wire S2.2 E1.1
  wire E1.2 G
  """

test "a relay with a fuse across it is a feed, and a back feed through two switches isn't"
    with scenarios {
  check_readings(main_relay, "A1 --set S0=on", [
    "G: 0V",
    "K1 on: 30=B+ 85=0V 86=B+ 87=B+",
    "S0 on: 1=B+ 2=B+",
    "F9: 1=B+ 2=B+",
    "A1 on: 1=B+ 2=0V",
  ])
}

test "a coil that can't work is refused, though its contact has a fuse across it" with scenarios {
  with_tool(() => {
    ended = run_command("- A1", input: main_relay.replace("wire K1.85 G", ""))
    expect ended.exit_code == 1
    expect ended.stderr.starts_with("circuit-sheet: the coil of K1 Main relay has no working path")
  })
}

// ---- The negative lead ----

test "a master switch in the negative lead is refused, whatever is picked" with scenarios {
  list = """
    battery B
    switch S0 "Battery master switch"
    ground G0 "Chassis rail"
    ground G1 "Cab"
    fuse F1 "Marker" 5A
    load E1 "Marker lamp" lamp
    wire B.- S0.1 BK 50
    wire S0.2 G0 BK 50
    wire B.+ F1.1
    wire F1.2 E1.1
    wire E1.2 G1
    """
  options = each("E1 -o sheet.svg", "marker -o sheet.svg", "radio -o sheet.svg", "")
  with_tool(() => {
    expect run_command("- {options}", input: list) == failed(
      1,
      "-: the battery's negative is wired to S0 Battery master switch, and not to a ground point: parts in that lead aren't drawn, so wire B.- to a ground point",
    )
    expect read_file("sheet.svg") is none
  })
}

test "a radio on the negative clamp has no reading at the body's ground point" with scenarios {
  check_readings(negative_clamp, "A1", ["XN: 0V", "A1 on: 1=B+ 2=0V"])
}

test "a lamp's readings end at its ground point, however many straps the clamp has" with scenarios {
  list = "{negative_clamp}\n{each("", "ground G2 \"Engine\"\nwire XN G2")}"
  check_readings(list, "E1", ["G1: 0V", "E1 on: 1=B+ 2=0V"])
}

test "a path that has reached the only strapped ground point goes on to no other" with scenarios {
  check_readings(tail_lamp, "A1", ["G0: 0V", "A1 on: 1=B+ 2=0V"])
}

test "a fault in the negative lead is refused" with scenarios {
  with_tool(() => {
    expect run_command("- H1 --set S1=run --fault G0 --readings", input: horn_and_fog)
      == failed(1, "--fault G0: that's in the battery's negative lead, which can't have a fault")
  })
}

test "a fault in a strap is refused, whether that's on the negative or on its clamp"
    with scenarios {
  (list, strap) = each((tail_lamp, "G0,B.-"), (negative_clamp, "XN,G1"))
  with_tool(() => {
    expect run_command("- E1 --fault {strap} --readings", input: list) == failed(
      1,
      "--fault {strap}: that's in the battery's negative lead, which can't have a fault",
    )
  })
}

test "a wire that leads on from the strapped ground point can be faulted" with scenarios {
  with_tool(() => {
    expect run_command("- E1 --set S1=on --fault G0,G1 --readings", input: tail_lamp)
      == CommandResult {
        stdout: "G0: 0V\nG1: 0V\nK1 on: 30=B+ 85=0V 86=B+ 87=B+\nS1 on: 1=B+ 2=B+\nE1 on: 1=B+ 2=0V\n",
        stderr: no_sign("G0,G1", "the wire from G0 to G1"),
      }
  })
}

// ---- Omitting ----

test "the readings leave out an omitted branch, and ignore a part that's off the sheet"
    with scenarios {
  check_readings(beam_and_fan, "E1 --omit S2 --omit S5 --set S1=on", [
    "G1: 0V",
    "F1: 1=B+ 2=B+",
    "S1 on: 1=B+ 2=B+",
    "E1 on: 1=B+ 2=0V",
  ])
}

test "a switch in an omitted branch still lights the lamp" with scenarios {
  check_readings(beam_and_fan, "E1 --omit f2 --set S2=pulled", [
    "G1: 0V",
    "F1: 1=B+ 2=B+",
    "S1 off: 1=B+ 2=B+",
    "E1 on: 1=B+ 2=0V",
  ])
}

test "an omitted relay's coil has a symptom, like other equipment" with scenarios {
  check_readings(beam_and_fan, "M1 --omit K1 --set S3=on --set S5=on --fault F3", [
    "G1: 0V",
    "F3: 1=B+ 2=0V",
    "S5 on: 1=0V 2=0V",
    "R1 off: 1=0V 2=0V",
    "M1 off: 1=0V 2=0V",
    "also K1: off, should be on",
  ])
}

test "an omitted load isn't picked, and wires may still meet at an omitted switch" with scenarios {
  check_readings(beam_and_fan, "fan --omit R1 --omit S3 --set S4=on", [
    "G1: 0V",
    "G2: 0V",
    "F3: 1=B+ 2=B+",
    "K1 on: 30=B+ 85=0V 86=B+ 87=B+",
    "S4 on: 1=0V 2=0V",
    "M1 on: 1=B+ 2=0V",
  ])
}

test "an omitted part can be faulted" with scenarios {
  check_readings(beam_and_fan, "E1 --omit S2 --set S2=pulled --fault S2", [
    "G1: 0V",
    "F1: 1=B+ 2=B+",
    "S1 off: 1=B+ 2=0V",
    "E1 off: 1=0V 2=0V",
  ])
}

test "omitting a relay whose coil can't work leaves its lamp's second feed" with scenarios {
  check_readings(dead_fog_relay, "E1 --omit K1 --set S1=on", [
    "G1: 0V",
    "S1 on: 1=B+ 2=B+",
    "E1 on: 1=B+ 2=0V",
  ])
}

test "omitting is refused for the wrong kind of part, or if it leaves too little" with scenarios {
  none_left = "has no path left: each one runs through an omitted part"
  only = "and only a fuse, a switch, a relay or a load can be omitted"
  (options, why): (Text, Text) = each(
    ("E1 --omit S1 --omit S2", "E1 Main beam {none_left}"),
    ("E1 R1 --omit M1", "R1 Fan resistor {none_left}"),
    ("M1 K1 --omit S3 --omit S4", "the coil of K1 Fan relay {none_left}"),
    (
      "M1 --omit S3 --omit S4",
      "the coil of K1 Fan relay has no path left, but M1 Fan motor still has one through that relay: omit less, or omit the relay too",
    ),
    ("fan --omit m1 --omit R1", "all that was picked is omitted: R1 Fan resistor; M1 Fan motor"),
    ("K1 --omit K1", "all that was picked is omitted: K1 Fan relay"),
    ("E1 --omit S9", "--omit S9: the list has no part S9"),
    ("E1 --omit S2.1", "--omit S2.1: the list has no part S2.1"),
    ("E1 --omit G1", "--omit G1: G1 is a ground, {only}"),
    ("E1 --omit x1", "--omit x1: X1 is a splice, {only}"),
    ("E1 --omit B", "--omit B: B is a battery, {only}"),
  )
  with_tool(() => {
    command = "- {options} {each("", "--readings", "-o sheet.svg")}"
    expect run_command(command, input: "{beam_and_fan}\nsplice X1") == failed(1, why)
    expect read_file("sheet.svg") is none
  })
}

test "omitting the only switch of a coil is refused while its contact is left" with scenarios {
  with_tool(() => {
    expect run_command("- E1 --omit S1", input: tail_lamp) == failed(
      1,
      "the coil of K1 Lamp relay has no path left, but E1 Tail lamp still has one through that relay: omit less, or omit the relay too",
    )
  })
}

// ---- Exercises and their readings ----

test "either a setting or a fault makes the sheet an exercise" with scenarios {
  (options, count) = each(("--set S3=on", "0 faults"), ("--fault F1", "1 fault"))
  with_tool(() => {
    expect run_command("- H1 {options}", input: horn_and_fog).stdout.contains(">{count} to find.<")
    expect run_command("- E1 --set S1=on -o sheet.svg", input: buzzer).exit_code == 1
    expect read_file("sheet.svg") is none
  })
}

test "the readings are of the vehicle at rest if nothing is set, and can be saved" with scenarios {
  with_tool(() => {
    expect run_command("van horn --readings -o readings.txt") == CommandResult {}
    expect read_file("readings.txt") == "H1 on: 1=B+ 2=0V\nK1 on: 30=B+ 85=0V 86=B+ 87=B+\n"
  })
}

test "a blown fuse stops the horn, and the fog lamp off the sheet" with scenarios {
  check_readings(horn_and_fog, "H1 --set S1=run --set S2=pressed --set S3=on --fault F1", [
    "G1: 0V",
    "G2: 0V",
    "F1: 1=B+ 2=0V",
    "F2: 1=B+ 2=B+",
    "S1 run: 15=B+ 30=B+",
    "S2 pressed: 1=0V 2=0V",
    "K1 on: 30=0V 85=0V 86=B+ 87=0V",
    "H1 off: 1=0V 2=0V",
    "also E1: off, should be on",
  ])
}

test "a broken wire leaves both ends of a coil live" with scenarios {
  check_readings(horn_and_fog, "H1 --set s1=RUN --set S2=pressed --fault s2.1,K1.85", [
    "G1: 0V",
    "G2: 0V",
    "F1: 1=B+ 2=B+",
    "F2: 1=B+ 2=B+",
    "S1 run: 15=B+ 30=B+",
    "S2 pressed: 1=0V 2=0V",
    "K1 off: 30=B+ 85=B+ 86=B+ 87=0V",
    "H1 off: 1=0V 2=0V",
  ])
}

test "a lifted ground point makes three lamps glow" with scenarios {
  check_readings(rear_lamps, "E1 E2 --set S1=on --fault G3", [
    "G3: between",
    "F1: 1=B+ 2=B+",
    "F2: 1=B+ 2=B+",
    "S1 on: 1=B+ 2=B+",
    "S2 off: 1=B+ 2=between",
    "X58: between",
    "E1 weak: 1=B+ 2=between",
    "E2 weak: 1=between 2=between",
    "also E3: weak, should be off",
  ])
}

test "a ballast that a relay bypasses is off" with scenarios {
  check_readings(starter_relay_ignition, "T1 --set S1=start", [
    "G1: 0V",
    "F3: 1=B+ 2=B+",
    "S1 start: 15=B+ 30=B+ 50=B+",
    "K1 on: 30=B+ 85=0V 86=B+ 87=B+",
    "R1 off: 1=B+ 2=B+",
    "T1 on: 1=B+ 2=0V",
  ])
}

test "a relay holds from one setting to the next" with scenarios {
  check_readings(winch, "M1 --set S1=arm --set S1=work", [
    "G1: 0V",
    "S1 work: A=B+ C=B+ W=B+",
    "S2 released: 1=0V 2=0V",
    "K1 on: 13=B+ 14=B+ 30=B+ 85=0V 86=B+ 87=B+",
    "M1 on: 1=B+ 2=0V",
  ])
}

test "terminals are sorted by character code, and a part that only joins wires has no line"
    with scenarios {
  list = """
    load E\u{1b}
    battery B
    switch S on: b-15 15-B+ B+-1 1-Z spare: b-9
    load Other
    wire B.+ Other.1
    wire Other.1 S.b
    wire S.Z E\u{1b}.2
    wire E\u{1b}.1 B.-
    """
  check_readings(list, "E\u{1b} --fault S", [
    "E\u{fffd} off: 1=0V 2=0V",
    "S on: 1=floating 15=floating B+=floating Z=0V b=B+",
  ])
}

test "a coil off the sheet has an also line, as does what it works" with scenarios {
  with_tool(() => {
    ended =
      run_command("- E1 --set S1=run --set S2=pressed --fault F2 --readings", input: horn_and_fog)
    expect ended.stdout.ends_with("2=0V\nalso K1: off, should be on\nalso H1: off, should be on\n")
  })
}

// ---- Exercises that can't be worked out ----

test "a buzzer is refused, even if a fault would stop it" with scenarios {
  with_tool(() => {
    expect run_command("- E1 --set S1=on {each("", "--fault K1")} --readings", input: buzzer)
      == failed(1, "after S1=on, the relays never settle: K1 Interrupter keeps moving")
  })
}

test "a dead short is refused, whether a setting or a fault makes it" with scenarios {
  list = "{van}\nswitch S\nwire K1.87a S.1\nwire S.2 B.-"
  with_tool(() => {
    expect run_command("- horn --set S=on --readings", input: list).exit_code == 0
    expect run_command("- horn --set S=on --set S=off --fault K1 --readings", input: list)
      == failed(
        1,
        "after S=on and with the faults in place, the battery is shorted: B.+ to K1.30 to K1.87a to S.1 to S.2 to B.-",
      )
    expect run_command("- horn --readings", input: "{van}\nwire K1.87a B.-") == failed(
      1,
      "with the switches at rest, the battery is shorted: B.+ to K1.30 to K1.87a to B.-",
    )
  })
}

test "a dead short off the sheet is refused, after the setting that makes it" with scenarios {
  list = "{tail_lamp}\nswitch S2 \"Test switch\"\nwire K1.87 S2.1\nwire S2.2 G1"
  with_tool(() => {
    expect run_command("- A1 --set S2=on --set S1=on --readings", input: list) == failed(
      1,
      "after S1=on, the battery is shorted: B.+ to K1.30 to K1.87 to S2.1 to S2.2 to G1 to B.-",
    )
  })
}

// ---- Faults that leave no sign ----

test "a fault that changes no reading gets a warning, and one with a symptom doesn't"
    with scenarios {
  with_tool(() => {
    expect run_command(
      "- M1 --set S0=on --set S1=on --fault A1 --fault F9 --readings",
      input: isolator,
    )
      == CommandResult {
        stdout: "G: 0V\nS0 on: 1=B+ 2=B+\nF9: 1=B+ 2=B+\nS1 on: 1=B+ 2=B+\nM1 on: 1=B+ 2=0V\n"
          + "also A1: off, should be on\n",
        stderr: no_sign("F9", "F9 Keep-alive"),
      }
  })
}

test "a sheet is still saved, with one warning for each fault that leaves no sign" with scenarios {
  command = "- H1 --set S1=run --set S2=pressed --fault f5 --fault G101,e1.2 --fault F5 -o task.svg"
  with_tool(() => {
    expect run_command(command, input: trainer_list) == CommandResult {
      stderr: no_sign("f5", "F5 Blower") + no_sign("G101,e1.2", "the wire from E1.2 to G101"),
    }

    expect read_file("task.svg") is some(saved) and saved.contains(">2 faults to find.<")
  })
}

test "two faults that hide each other each get a warning" with scenarios {
  with_tool(() => {
    expect run_command("- H1 --set S3=on --fault E1 --fault S3", input: horn_and_fog).stderr
      == no_sign("E1", "E1 Fog lamp") + no_sign("S3", "S3 Fog switch")
  })
}

test "a fault without which the exercise would be refused gets no warning" with scenarios {
  // With K1's coil open, its resting contact shorts the battery, unless S is open too.
  list = "{van}\nswitch S\nwire K1.87a S.1\nwire S.2 B.-"
  with_tool(() => {
    ended = run_command("- horn --set S=on --fault K1 --fault S --readings", input: list)
    expect ended.exit_code == 0 and ended.stderr == ""
  })
}

test "a fault gets a warning just if the readings would be the same without it" (seed: u64)
    with scenarios {
  var rng = random.new(seed)
  list = each(random_list(seed), random_relay_list(seed))
  car = read_car(list)
  load = car.part_of((random_circuit(car, true) else return).equipment[0]).id
  command = "- {load}" + random_settings(edit rng, car).map(setting => " --set {setting}").join("")
  faults = random_faults(edit rng, car).keys().map(fault => " --fault {fault}")
  with_tool(() => {
    ended = run_command("{command}{faults.join("")} --readings", input: list)
    if ended.exit_code == 1 { return }

    unseen = faults.filter(fault => {
      others = faults.filter(other => other != fault).join("")
      run_command("{command}{others} --readings", input: list).stdout == ended.stdout
    })

    expect ended.exit_code == 0
    expect ended.stderr.lines().map(line => "{line.cut_text(": the fault in ").0}")
      == unseen.map(fault => "circuit-sheet: warning:{fault}")
    expect run_command("{command}{faults.join("")}", input: list).stderr == ended.stderr
  })
}
