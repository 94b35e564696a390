# Car circuit lesson sheets

`circuit-sheet` cuts one working circuit out of a vehicle's wiring list, along with the circuits
that work its relays, and draws it as an SVG in numbered columns from battery to ground. Relay coils
and contacts name each other's columns. Notes below follow each path in words, and name the other
equipment that shares a fuse or a ground point. It can also leave off a side branch, set the
switches, plant faults and show what a meter reads.

    stet release -o out/circuit-sheet                            # builds it

    out/circuit-sheet examples/trainer.txt                       # lists what can be picked
    out/circuit-sheet examples/trainer.txt horn -o horn.svg      # the loads with "horn" in their names
    out/circuit-sheet examples/trainer.txt main beam > beam.svg  # a name has to have all the words
    out/circuit-sheet examples/trainer.txt M1 M3 -o motors.svg   # by their ids

It exits with 1 if the list, the pick, an omission or the exercise is refused, 2 for a wrong command
line or a list that can't be read, and 3 if the output can't be written. However the list is given,
it exits with 2 if `--out` names a file with the same bytes, even a copy, and leaves that untouched.
`--out` with no pick exits with 2 too, and writes nothing.

## The wiring list

It has a part or a wire on each line, in any order. [examples/trainer.txt](examples/trainer.txt) is
a whole car, and this is a whole list:

    battery BAT
    fuse F1 "Horn fuse" 15A
    relay K1 "Horn relay"
    switch S1 "Horn button"
    load H1 "Horn" horn
    ground G1 "Left wing"

    wire BAT.+ F1.1 RD 2.5    # its two ends, and then any colour and size
    wire F1.2 K1.30 RD/WH 2.5
    wire K1.87 H1.1
    wire H1.2 G1
    wire F1.2 K1.86
    wire K1.85 S1.1
    wire S1.2 G1

| Line | Terminals | |
|-|-|-|
| `vehicle "Name"` | | Goes under the title. |
| `battery ID` | `ID.+` `ID.-` | There's one, and its negative is the chassis. See the limit below. |
| `fuse ID 15A` | `ID.1` `ID.2` | The rating is optional. |
| `switch ID` | `ID.1` `ID.2` | Open until it's switched on. |
| `switch ID off: run: 30-15 start: 30-15 30-50` | as named | Each position, and the terminals that it joins. It rests in the first. |
| `relay ID` | `ID.86` `ID.85` `ID.30` `ID.87` `ID.87a` | Short for `coil: 86-85 off: 30-87a on: 30-87`. Write that out for other terminals or more contacts. |
| `load ID lamp` | `ID.1` `ID.2` | Its symbol is `lamp`, `motor`, `horn`, `resistor` or, by default, `box`. Add `series` if another load's current runs through it, as with a blower's resistor. Picking it draws the paths that run through it. |
| `splice ID` | `ID` | A place where wires meet. They may also meet at a terminal. |
| `ground ID` | `ID` | A point on the chassis. |
| `wire END END RD/WH 1.5` | | Drawn in colour for BK, BN, RD, OG, YE, GN, BU, VT, GY, WH and PK, or their English names. |

Any part can have a `"Name"` after its id. Ids and terminals match in upper or lower case. The name
of a terminal or a position can't have a comma, a semicolon or a colon in it.

Parts in the battery's negative lead, such as a master switch, aren't drawn. So if a list has a
ground point and any wire on the negative, wires and splices alone have to join the negative to a
ground point, or the list is refused.

A wire from the negative to a ground point is a strap, which is named beside the battery and not
drawn. Where every way by wire from the ground points to the negative passes through one splice or
terminal, such as a clamp on the battery:
- A wire from that point to a ground point is a strap too.
- A path that has reached that point never goes on to a ground point. So a radio on the clamp is
  drawn with its wire to the battery, and shares no ground point.

The second of these also holds where that one point is itself a ground point. If another strap avoids
the point, both ways are real, and both are drawn.

## Working paths

Sheets, sharing notes and refusals go by the paths that can work.
- A path needs a position for each switch and relay on it. If a relay has to be on, the path also
  needs one working path of that relay's coil, with all that this needs in turn.
- Those needs have to fit together: one position for each switch and relay, and with all of those
  contacts closed at once, no load or coil bypassed on any of these paths.
- On a coil's path, that relay's own contacts may be in either position, so holding relays and
  buzzers work. But a relay can't pull in if its coil's every path needs its own contacts on.
- A single contact carries current even where wires and one or more fuses also join its ends, before
  or after the load. So a battery isolator is drawn along with its keep-alive fuse.

Otherwise a path never comes back to wiring that it has left, so these stay off the sheet:
- a contact whose ends are joined by wires or the chassis alone, such as a master switch between two
  ground points
- a back feed into live wiring through two or more contacts, as from one fuse through a light switch
  and a parking switch to the output of another fuse

Unlike an exercise's readings, this isn't a simulation of the whole vehicle. A relay at rest needs
nothing, even if its coil would be live, and switches and relays that a path doesn't need count as
open. So a note can give "run or start" for a ballast resistor that a starter relay bypasses in
start.

## Leaving off a side branch

This draws the hatchback's main beam without its flasher:

    out/circuit-sheet examples/trainer.txt main beam --omit S6 -o beam.svg

The flasher's fuse F4 and its wires go too, which leaves one column. Under the drawing, it says:

    Omitted from this sheet: S6 Flasher.
    Follow the current
    1  E4 Headlamp, main beam, when S4 is head and S5 is main:
       battery + → F0 → F3 → S4 30–56 → S5 56–56a → E4 → G101 → ground

`--omit ID` leaves off every path that runs through that fuse, switch, relay or load. It needs a
pick, may be repeated, ignores case and works with the other options.
- Wires and parts that were there only for those paths go too, and so does the circuit of a relay
  that wasn't picked and has no contact left.
- A path that only meets another wire at the part's terminal doesn't run through it.
- An omitted load or relay counts as not picked.
- One line names the omitted parts, in the list's order. A part that wouldn't have been on the sheet
  is accepted, and isn't named.
- The vehicle still has the part, so it can be set or faulted. Readings, symptoms and sharing notes
  go by the whole vehicle, and a load or coil that has left the sheet is other equipment.
  `--readings` has lines for the parts that remain.

It's refused for:
- an unknown id, a splice, a ground point or the battery
- a picked load or relay with no path left, or a pick that's all omitted
- a relay that has a contact left but no path for its coil, as with `horn --omit S2`, since a contact
  is never drawn without its coil

## Fault-finding exercises

This turns the key, presses the horn button and blows the fuse F1, and saves the apprentice's sheet:

    out/circuit-sheet examples/trainer.txt H1 --set S1=run --set S2=pressed --fault F1 -o task.svg

It's the usual sheet, with a reading at each terminal, splice and ground point, and a state beside
each load and coil. Contacts are drawn as they now stand, a faulty switch's as if it were sound. The
sheet gives the settings, a key, the "Other symptoms" off the sheet and how many faults there are,
but never where. With `--readings` in place of `-o task.svg`, it prints the same as text:

    G101: 0V
    G201: 0V
    F0: 1=B+ 2=B+
    X1: B+
    S1 run: 15=B+ 30=B+
    X15: B+
    F1: 1=B+ 2=0V
    F2: 1=B+ 2=B+
    K1 on: 30=0V 85=0V 86=B+ 87=0V
    S2 pressed: 1=0V 2=0V
    H1 off: 1=0V 2=0V
    also H2: off, should be on

| Option | |
|-|-|
| `--set S1=run` | Moves a switch. The others rest. |
| `--fault F1` | Opens a fuse, a load, a relay's coil or all of a switch's contacts, or lifts a ground point off the chassis with its wires still joined. |
| `--fault H1.2,G101` | Breaks every wire between those ends, in either order. |
| `--readings` | Gives text in place of the SVG. |

They all need a pick. The first three may be repeated, ignore case, and may name things off the
sheet. The whole vehicle is worked out, with the faults there from the start:
- A load or coil is `on` if a closed path from battery to ground runs through it, with nothing on it
  bypassed and at most one load or coil that isn't `series`. It's `weak` if all its paths have more.
  Otherwise it's `off`.
- Relays begin at rest. At first, and after each setting in order, they all follow their coils
  together, round by round, until none moves. Only an `on` coil pulls in or holds.
- A point reads `B+` or `0V` if wires, fuses and closed contacts join it to the positive or the
  chassis. Any other goes by which of those two it reaches through loads and coils, stopping at
  either: `B+`, `0V`, `between` for both, or `floating` for neither.

**Readings ignore resistances.** `between` could be any part of the battery's voltage, and a real
coil that's `weak` behind a large lamp might still pull in.

A fault that nobody could find gets a warning on standard error, for a sheet too. That's each fault
without which `--readings` would print just the same, keeping the other faults. The exit code is
still 0, and the output is unchanged. With `--fault F5` in place of `--fault F1` above, it says:

    circuit-sheet: warning: --fault F5: the fault in F5 Blower leaves no sign with these settings

An exercise is refused for:
- an unknown part, position or wire, a setting of anything but a switch, or a fault on a splice or
  the battery
- a fault in the negative lead, which is any wire on a way from the negative to the first ground
  point that it meets, or that point
- a dead short in any round, or relays that never settle, with the faults or without them

## Limits

Besides those above:
- **A load that can never work may be drawn as working,** and named as sharing a fuse, since a relay
  at rest needs nothing. That happens behind a resting contact whose coil is live whenever the contact
  is fed. `--readings` does show it `off`.
- **`--omit` can leave a circuit that can't work as drawn.** A motor may be fed in run, with its
  relay's coil left with only a path in start. The sheet names the omitted part, but doesn't say that
  the motor needs it.
- **A slip in the list can thin a sheet without a word.** If a blower's resistor isn't marked `series`,
  the motor's sheet has only its fast speed. Lamps that have no ground wire aren't named as sharing
  their fuse.
- **A shared fuse in the ground path isn't noted,** though it puts out all that returns through it.
- **A master switch between two ground points is ignored,** in an exercise too. Equipment stays `on`
  with it open.
- **One buzzer anywhere refuses an exercise** whose settings make it buzz, even if it has nothing to do
  with the picked circuit.
- **The search can take minutes on a short list,** and says nothing meanwhile. In 176 lines with eight
  reversing motors that were all wrongly marked `series`, an unrelated lamp took 79 seconds. One random
  tangle of 13 parts, with six relays, was stopped after 7 minutes.

## How sure it is

**Proved,** for any sheet that's drawn. These proofs start from the parts and wires as they were read,
and stop at the list of lines, dots, symbols and text that's then written out as SVG. They say where
a part's symbol and label go. That it's the right symbol, with the right id and name, and that there's
no stray one, is only tested.
- The sheet has all that was picked and not omitted, and the coil of each relay contact on it. Its
  layout has every wire and part of the paths that were found for those, and no others.
- Each of those wires and parts is drawn in a column, with lines that reach the connections at its
  own two ends. A part has a symbol there, with its label beside it.
- Each column is numbered. A contact's label names the number over its coil's column, and a coil's
  label names the number over each of its contacts, with that contact's terminals. Neither has any
  other column reference.
- A junction dot goes wherever three or four lines of one connection meet and nowhere else, and no
  other connection's line touches it. Each line is the battery's, or lies where the layout put a
  wire, a part or a connection.
- Each fuse or ground point that was found to be shared has its own lettered note. The note names
  just the equipment that was found to share it, none of which is on the sheet, and says "another
  way" just where a second path was found. That the note is printed, and printed whole, is only
  tested.
- In an exercise, each symbol but the battery's has the readings that were found for its terminals
  beside it, and each load and coil has the state that was found. Finding them is only tested, and
  so is showing a splice's reading.
- Omitting changes no reading and no state: two sheets of one exercise are given the same ones for
  the parts that both have.

The proofs about lines, references and dots rest on the check of the layout below.

It's also proved that `--out` saves over a file only after seeing that it doesn't hold the bytes that
were read as the list, and only once a circuit has been drawn or read. Another program could still
change that file in between.

**Checked on every run,** and the program stops rather than draw a sheet that fails
- Each path is unbroken from battery to ground, never comes back to wiring that it has left except
  by one contact with a fuse across it, and has at most one coil or load that isn't marked `series`.
  It meets no ground point after a point that every way to the negative was found to pass through.
- Each path's needs fit together: each relay that has to be on has such a path through its coil, with
  the same positions, and no load or coil on any of them is bypassed. This goes by the whole vehicle,
  so with `--omit`, the coil's path that fits may be one that's left off the sheet. That a relay can
  pull in to begin with is only tested.
- No path on the sheet runs through an omitted part. It's proved that no such part then gets a place
  in the layout. That the finished SVG has no symbol for it is only tested.
- Equipment is named as sharing a fuse only if one such path reaches it through that fuse, and as
  sharing a ground point only if one leaves it through that point. It's marked "another way" only if
  it also has such a path without that fuse or point.
- In the layout, nothing is placed twice, no two lines run together, and each wire and part ends on
  its own connections.
- In an exercise, points that are joined by sound wires, fuses and closed contacts read the same, and
  a relay's contacts are on exactly when its coil is. It's proved that the readings, states and
  positions that are handed to the sheet and the text keep this rule. Printing them as text, and
  drawing a contact open or closed, are only tested.

It's proved that every path behind a column or a note keeps the first two of these rules, which
`can_work` in [src/needs.stet](src/needs.stet) states without using the check's code.

**Only tested**
- Reading the list and picking from it. That includes which coil a contact belongs to, which
  terminals are joined by wires alone or by wires and fuses, and which are joined in each position of
  a switch. It also includes refusing a part in the negative lead, and finding the points that every
  way to the negative passes through.
- That a strap is named and not drawn, and that equipment's current can really return through each
  ground point that it's drawn with or shares. Random negative leads are compared with a search that
  keeps the body apart from the negative.
- That a contact with a fuse across it is drawn. A fuse is put across each contact of each path in
  random vehicles, and the contact has to stay.
- That relays which feed only their own or each other's coils stay at rest, and that a sheet is
  refused for a coil that can't work even where its load has another feed.
- That no path, no sharing equipment and no "another way" is missed, and that a circuit is refused
  only when it should be. So is the rule that no load is said to have no working path when one runs
  through it. Random vehicles are compared with a search of every path.
- That `--omit` keeps every other path, is refused only when it should be, and names just the right
  parts under the drawing. Random vehicles with random parts omitted are compared with the same
  search, and with their whole sheets.
- An exercise's readings, states, symptoms and refusals. Random vehicles with random settings and
  faults are compared with a slow model that tries every path.
- That just the faults which leave no sign get a warning. Random exercises are run again without each
  of their faults.
- That an exercise's text and sheet show the same readings and states, that the sheet has the same
  parts, columns, references and notes as without, and that two faults which give the same text give
  the same sheet.
- The finished SVG. The tests read it back for the trainer and for random vehicles, and compare it
  with the list:
  - its connections, dots and column references
  - each wire's ends, label and colours
  - each part's symbol and label, whether a contact is open or closed, and a switch's "closed:" positions
  - each "Follow the current" note's order of parts, switch positions and columns
  - each sharing note's letter and words
- That no text or reading's box overlaps other text, a line or a symbol, or runs off its column or
  the paper. This goes by Arial's widths for ASCII and a few other characters. Other fonts and
  scripts aren't tested.

One circuit from a list of 20,000 lines takes well under a second. The search is slower where many
switches or series loads form loops with each other, and no limit is set on its time. Eight window
motors that are all marked `series`, each with two reversing switches, take over a second, and each
one more takes four times as long. With more switches it's far slower, as "Limits" says. A chain of
relays that each work the next takes half a second for 300, and 5 seconds for 1,000. With `--omit`,
the whole circuit is traced as well, to find which parts to name, so omitting doesn't make a slow
circuit quick.

An exercise adds little to that. Each round works out the whole vehicle, so in 20,000 lines, 1,500
settings or a chain of 5,000 relays off the sheet add up to half a second. The exercise is worked out
once more for each fault, to see whether it leaves a sign, so 1,000 faults with one setting take a
second and a half. Relays are known never to settle only once they're all back in earlier positions,
and that has no time limit either. Rings of relays that each flash at their own rate take as many
rounds as the product of their lengths.
