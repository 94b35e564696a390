# Car circuit lesson sheets

An apprentice auto electrician learns faster from one clear circuit than from a whole car's wiring.
The master writes a vehicle's wiring list and picks something, such as the horn. `circuit-sheet` then
draws that circuit, and those that work its relays, as an SVG lesson sheet. It can also leave off a
side branch, or plant faults and show what a meter would read.

## Drawing a sheet

These commands build the program, and draw the horns of the trainer, which is the small made-up car in
[examples/trainer.txt](examples/trainer.txt):

    stet release -o out/circuit-sheet
    out/circuit-sheet examples/trainer.txt horn -o horn.svg

Open horn.svg in a browser. Each path from battery to ground has a numbered column, and a relay's coil
and contacts name each other's columns. Notes below follow each path in words, and name the other
equipment that shares a fuse or a ground point.

You pick by ids, or by words that a name has to have. Without `-o` the sheet is printed, and with no
pick you get a list of what can be picked.

    out/circuit-sheet examples/trainer.txt M1 M3 -o motors.svg
    out/circuit-sheet examples/trainer.txt main beam > beam.svg
    out/circuit-sheet examples/trainer.txt

## Writing a wiring list

A list has a part or a wire on each line, in any order. This is a whole one:

    battery BAT
    fuse F1 "Horn fuse" 15A
    relay K1 "Horn relay"
    switch S1 "Horn button"
    load H1 "Horn" horn
    ground G1 "Left wing"

    wire BAT.+ F1.1 RD 2.5    # its two ends, and then any colour and size
    wire F1.2 K1.30 RD/WH 2.5
    wire K1.87 H1.1
    wire H1.2 G1
    wire F1.2 K1.86
    wire K1.85 S1.1
    wire S1.2 G1

| Line | Terminals | Meaning |
|-|-|-|
| `vehicle "Name"` | | The name goes under the title. |
| `battery ID` | `ID.+` `ID.-` | There's one, and its negative is the chassis. |
| `fuse ID 15A` | `ID.1` `ID.2` | The rating is optional. |
| `switch ID` | `ID.1` `ID.2` | It's open until it's switched on. |
| `switch ID off: run: 30-15 start: 30-15 30-50` | as named | Each position lists the terminals that it joins. The switch rests in the first. |
| `relay ID` | `ID.86` `ID.85` `ID.30` `ID.87` `ID.87a` | This is short for `coil: 86-85 off: 30-87a on: 30-87`. Write that out for other terminals or more contacts. |
| `load ID lamp` | `ID.1` `ID.2` | Its symbol is `lamp`, `motor`, `horn`, `resistor` or, by default, `box`. Add `series` if another load's current runs through it, as with a blower's resistor. Picking it then draws the paths that run through it. |
| `splice ID` | `ID` | Wires meet here. They may also meet at a terminal. |
| `ground ID` | `ID` | This is a point on the chassis. |
| `wire END END RD/WH 1.5` | | It's drawn in colour for BK, BN, RD, OG, YE, GN, BU, VT, GY, WH and PK, or their English names. |

Any part can have a `"Name"` after its id. Ids and terminals match in upper or lower case. The name
of a terminal or a position can't have a comma, a semicolon or a colon in it.

If a list has a ground point and any wire on the negative, then wires and splices alone have to join
the two, or it's refused. A wire from the negative to a ground point is a strap, which is named beside
the battery and not drawn.

## Leaving off a side branch

This draws the trainer's main beam without its flasher:

    out/circuit-sheet examples/trainer.txt main beam --omit S6 -o beam.svg

The flasher's fuse F4 and its wires go too, which leaves one column. Under the drawing, it says:

    Omitted from this sheet: S6 Flasher.
    Follow the current
    1  E4 Headlamp, main beam, when S4 is head and S5 is main:
       battery + → F0 → F3 → S4 30–56 → S5 56–56a → E4 → G101 → ground

`--omit ID` leaves off every path that runs through that fuse, switch, relay or load, and an omitted
load or relay counts as not picked. The vehicle still has the part, so readings and sharing notes go
by the whole vehicle. A sheet is refused if all of the pick is omitted, or if something picked has no
path left. It's also refused if a contact is left with no path for its coil, as with `horn --omit S2`.

## Setting a fault-finding exercise

This turns the trainer's key, presses the horn button, blows the fuse F1 and saves the apprentice's
sheet:

    out/circuit-sheet examples/trainer.txt H1 --set S1=run --set S2=pressed --fault F1 -o task.svg

It's the usual sheet, with a reading at each terminal, splice and ground point, and a state beside
each load and coil. It also gives the settings, a key, the "Other symptoms" off the sheet and how many
faults there are, but never where. With `--readings` in place of `-o task.svg`, it prints this:

    G101: 0V
    G201: 0V
    F0: 1=B+ 2=B+
    X1: B+
    S1 run: 15=B+ 30=B+
    X15: B+
    F1: 1=B+ 2=0V
    F2: 1=B+ 2=B+
    K1 on: 30=0V 85=0V 86=B+ 87=0V
    S2 pressed: 1=0V 2=0V
    H1 off: 1=0V 2=0V
    also H2: off, should be on

| Option | Meaning |
|-|-|
| `--set S1=run` | This moves a switch. The others rest. |
| `--fault F1` | This opens a fuse, a load, a relay's coil or all of a switch's contacts. For a ground point, it lifts that off the chassis with its wires still joined. |
| `--fault H1.2,G101` | This breaks every wire between those ends, in either order. |

Like `--omit`, these may be repeated, ignore case, and may name things off the sheet. The whole
vehicle is worked out, with the faults there from the start:
- A load or coil is `on` if a closed path from battery to ground runs through it, with nothing on it
  bypassed and at most one load or coil that isn't `series`. It's `weak` if all its paths have more.
  Otherwise it's `off`.
- A point reads `B+` or `0V` if wires, fuses and closed contacts join it to the positive or the
  chassis. Any other goes by which of those two it reaches through loads and coils, stopping at
  either. It reads `between` for both, and `floating` for neither.

An exercise is refused for a fault in the battery's negative lead, a dead short, or relays that never
settle. If the readings would be just the same without one of the faults, you still get the output,
and a warning on standard error. With `--fault F5` in place of `--fault F1` above, it says:

    circuit-sheet: warning: --fault F5: the fault in F5 Blower leaves no sign with these settings

## Working paths

Sheets, sharing notes and refusals go by the paths that can work. [NOTES.md](NOTES.md) has the finer
rules for these, and for the options above.
- A path has at most one load or coil that isn't marked `series`.
- It needs a position for each switch and relay on it. If a relay has to be on, the path also needs
  one working path of that relay's coil, with all that this needs in turn.
- Those needs have to fit together. Each switch and relay has one position, and with all of those
  contacts closed at once, no load or coil on any of these paths is bypassed.
- On a coil's path, that relay's own contacts may be in either position, so holding relays and
  buzzers work. But a relay can't pull in if its coil's every path needs its own contacts on.
- A path never comes back to wiring that it has left, except by a single contact with a fuse across
  it. So a battery isolator is drawn along with its keep-alive fuse.
- If every way by wire from the ground points to the negative passes through one point, such as a
  clamp on the battery, a path that has reached that point goes on to no other ground point.

## Exit codes

The program exits with 1 if the list, the pick, an omission or the exercise is refused, and with 3 if
the output can't be written. It exits with 2 for a list that can't be read, or a wrong command line.
That includes `-o` (or `--out`), `--omit`, `--set`, `--fault` or `--readings` with no pick, and `-o`
naming any file with the same bytes as the list. It then writes nothing.

## Limits

- **A sheet isn't a simulation, as an exercise's readings are.** A relay at rest needs nothing, even
  if its coil would be live, and switches and relays that a path doesn't need count as open. So a note
  can give "run or start" for a ballast resistor that a relay bypasses in start. A load behind a
  resting contact whose coil is always live with it is drawn as working, and named as sharing a fuse.
- **Readings ignore resistances.** `between` could be any part of the battery's voltage, and a real
  coil that's `weak` behind a large lamp might still pull in.
- **A master switch on the negative side isn't drawn.** One in the negative lead gets the list
  refused. One between two ground points is ignored, so equipment stays `on` with it open.
- **`--omit` can leave a circuit that can't work as drawn.** A motor may be fed in run, with its
  relay's coil left with only a path in start. The sheet doesn't say that it needs the omitted part.
- **A slip in the list can thin a sheet without a word.** If a blower's resistor isn't marked `series`,
  the motor's sheet has only its fast speed. Lamps with no ground wire aren't named as sharing a fuse.
- **A shared fuse in the ground path isn't noted,** though it puts out all that returns through it.
- **One buzzer anywhere refuses an exercise** whose settings make it buzz, even if it has nothing to do
  with the picked circuit.
- **The search for paths has no time limit,** and says nothing meanwhile. One circuit from 20,000
  lines takes well under a second, and a chain of 1,000 relays takes 5 seconds. Loops of switches or
  series loads are far slower, and `--omit` doesn't help. One list with eight reversing motors
  wrongly marked `series` took 79 seconds, and a random tangle of 13 parts was stopped after 7 minutes.
- **An exercise has no time limit either,** though it usually adds little. In 20,000 lines, 1,000
  faults take a second and a half. Rings of relays that each flash at their own rate take as many
  rounds to refuse as the product of their lengths.

## What is proved, and what is only tested

**These are proved** for any sheet that's drawn. The proofs start from the parts and wires as they were
read, and stop at the list of lines, dots, symbols and text that's then written out as SVG.
- The sheet has all that was picked and not omitted, and the coil of each relay contact on it. Its
  layout has every wire and part of the paths that were found for those, and no others.
- Each of those is drawn in a numbered column, with lines that reach the connections at its own two
  ends. A part has a symbol there, with a label beside it.
- A contact's label names its coil's column, and a coil's label names the column and terminals of each
  of its contacts. Neither has any other column reference.
- A junction dot goes wherever three or four lines of one connection meet and nowhere else, and no
  other connection's line touches it. Each line is the battery's, or lies where the layout put a wire,
  a part or a connection.
- Each fuse or ground point that was found to be shared has its own lettered note. The note names just
  the equipment that was found to share it, none of which is on the sheet, and says "another way" just
  where a second path was found.
- In an exercise, each symbol but the battery's has the readings that were found for its terminals,
  and each load and coil has the state that was found. Omitting changes none of those.

It's also proved that `-o` saves only once a circuit has been drawn or read, and saves over a file only
after seeing that it doesn't hold the list's bytes. Another program could still change it in between.

**These are checked on every run,** and the program stops rather than draw a sheet that fails. It's
proved that what passes the checks keeps these rules.
- Each path behind a column or a note is unbroken from battery to ground, and keeps the rules under
  "Working paths", apart from the one that a relay has to be able to pull in. That goes by the whole
  vehicle, whatever is omitted. `can_work` in [src/needs.stet](src/needs.stet) states those rules.
- No path on the sheet runs through an omitted part, and so no such part has a place in the layout.
- Equipment is named as sharing a fuse only if a working path reaches it through that fuse, and a
  ground point only if one leaves it through that point. It's marked "another way" only if it also has
  a working path without that fuse or point.
- In the layout, nothing is placed twice, no two lines run together, and each wire and part ends on
  its own connections. The proofs about lines, references and dots rest on this.
- In an exercise, points that are joined by sound wires, fuses and closed contacts read the same, and
  a relay's contacts are on exactly when its coil is.

**Everything else is only tested,** mostly by comparing random vehicles with slow models that try
every path.
- Reading the list and matching the picked words are only tested. That includes which coil a contact
  belongs to, which terminals are joined, and all that's worked out about the negative lead and its
  straps. The proofs take these on trust.
- It's only tested that no path, sharing equipment or "another way" is missed, that a relay which
  can't pull in stays at rest, and that a sheet is refused just when it should be. The same goes for
  the paths that `--omit` keeps, and the parts that it names.
- An exercise's readings, states, symptoms, refusals and warnings are only tested, beyond the check
  above. So is showing them as text or at a splice, and that a sheet never gives a fault away.
- The finished SVG is only tested, by reading it back and comparing it with the list. That covers the
  right symbols, labels and colours, with none stray or omitted, open and closed contacts, and the
  notes as they're printed.
- It's only tested that no text overlaps anything, or runs off its column or the paper. This goes by
  Arial's widths for ASCII and a few other characters, and other fonts and scripts aren't tested.

`stet prove` checks the proofs, and `stet test --scripts` runs the tests.
