# Car circuit lesson sheets

`circuit-sheet` cuts one working circuit out of a vehicle's wiring list, along with the circuits
that work its relays, and draws it as an SVG in numbered columns from battery to ground. Relay coils
and contacts name each other's columns. Notes below follow each path in words, and name the other
equipment that shares a fuse or a ground point.

    stet release -o out/circuit-sheet                            # builds it

    out/circuit-sheet examples/trainer.txt                       # lists what can be picked
    out/circuit-sheet examples/trainer.txt horn -o horn.svg      # the loads with "horn" in their names
    out/circuit-sheet examples/trainer.txt main beam > beam.svg  # a name has to have all the words
    out/circuit-sheet examples/trainer.txt M1 M3 -o motors.svg   # by their ids

It exits with 1 if the list or the pick is refused, 2 for a wrong command line or a list that can't
be read, and 3 if the output can't be written.

## The wiring list

It has a part or a wire on each line, in any order. [examples/trainer.txt](examples/trainer.txt) is
a whole car, and this is a whole list:

    battery BAT
    fuse F1 "Horn fuse" 15A
    relay K1 "Horn relay"
    switch S1 "Horn button"
    load H1 "Horn" horn
    ground G1 "Left wing"

    wire BAT.+ F1.1 RD 2.5    # its two ends, and then any colour and size
    wire F1.2 K1.30 RD/WH 2.5
    wire K1.87 H1.1
    wire H1.2 G1
    wire F1.2 K1.86
    wire K1.85 S1.1
    wire S1.2 G1

| Line | Terminals | |
|-|-|-|
| `vehicle "Name"` | | Goes under the title. |
| `battery ID` | `ID.+` `ID.-` | There's one, and its negative is the chassis. |
| `fuse ID 15A` | `ID.1` `ID.2` | The rating is optional. |
| `switch ID` | `ID.1` `ID.2` | Open until it's switched on. |
| `switch ID off: run: 30-15 start: 30-15 30-50` | as named | Each position, and the terminals that it joins. It rests in the first. |
| `relay ID` | `ID.86` `ID.85` `ID.30` `ID.87` `ID.87a` | Short for `coil: 86-85 off: 30-87a on: 30-87`. Write that out for other terminals or more contacts. |
| `load ID lamp` | `ID.1` `ID.2` | Its symbol is `lamp`, `motor`, `horn`, `resistor` or, by default, `box`. Add `series` if another load's current runs through it, as with a blower's resistor. Picking it draws the paths that run through it. |
| `splice ID` | `ID` | A place where wires meet. They may also meet at a terminal. |
| `ground ID` | `ID` | A point on the chassis. |
| `wire END END RD/WH 1.5` | | Drawn in colour for BK, BN, RD, OG, YE, GN, BU, VT, GY, WH and PK, or their English names. |

Any part can have a `"Name"` after its id. Ids and terminals match in upper or lower case.

## How sure it is

**Proved**
- The circuit that's cut out has a path for all that was picked, and for the coil of each relay
  contact in it. Whether a circuit is rightly refused is only tested.
- The column worked out for a contact's reference is the one that its coil is placed in, and a coil
  refers to exactly those of its contacts that are placed.
- A junction dot goes wherever three or four lines of one connection meet and nowhere else, and no
  other connection's line touches it. This rests on the check of the layout below.

**Checked on every run,** and the program stops rather than draw a sheet that fails
- Each path is unbroken from battery to ground, needs no switch or relay in two positions, and has
  at most one coil or load that isn't marked `series`.
- Equipment is named as sharing a fuse only if one such path reaches it through that fuse, and as
  sharing a ground point only if one leaves it through that point.
- Each contact that's placed has its coil placed, nothing is placed twice, and no two lines run together.

**Only tested**
- Reading the list and picking from it.
- That no path and no sharing equipment is missed, and so that no load is said to have no working
  path when one runs through it. Random vehicles are compared with a search of every path.
- Turning all this into pixels and words. The tests read the SVG back by its lines, dots and labels,
  and compare its connections, column references and sharing notes with the list.

One circuit from a list of 20,000 lines takes well under a second. The search is slower where many
switches or series loads form loops with each other, and no limit is set on its time.
