# Reviews

## 2027-01-09, after `--omit`

### Bug
**`--out` overwrites a list that's piped in as `/dev/stdin`.**

    cp examples/trainer.txt car.txt
    cat car.txt | circuit-sheet /dev/stdin horn -o car.txt

- Right answer: exit 2, with car.txt untouched. NOTES.md says that `--out` is refused if it "has the
  same bytes as a list on standard input". That's what happens with `-` in place of `/dev/stdin`, and
  with `/dev/stdin < car.txt`.
- What it did: it exited 0 without a word, and the SVG replaced the list. With no pick, the menu did.

### Known gaps, for the owner to decide
README.md or NOTES.md allows each of these, but they could hurt a user. Each was seen.
1. **`--omit` can leave a circuit that can't work as drawn.** With this list, `M1 --omit S2` draws M1
   "when S1 is run and K1 is on", and K1's coil only "when S1 is start". It names S2 as omitted, but
   doesn't say that the motor can't run without it.

       battery B
       ground G
       switch S1 off: run: 30-15 start: 30-50
       switch S2
       relay K1
       load M1
       wire B.+ S1.30
       wire S1.15 K1.30
       wire K1.87 M1.1
       wire M1.2 G
       wire S1.50 K1.86
       wire B.+ S2.1
       wire S2.2 K1.86
       wire K1.85 G

2. **A slip in the list can thin a sheet without a word.** Take `series` off the trainer's R1, and M2's
   sheet has only the fast speed. Take out the fog lamps' ground wires, and the horn's sheet no
   longer says that F1 is shared, though their supply still passes through it.
3. **A master switch between two ground points is ignored.** Add `switch S0`, `wire G100 S0.1` and
   `wire S0.2 G102` to the trainer. S0 isn't on the horn's sheet, and the horn is `on` with it open.
4. **One buzzer anywhere refuses an exercise.** Add `relay K9`, `wire X15 K9.30`,
   `wire K9.87a K9.86` and `wire K9.85 G201` to the trainer, and `horn --set S1=run --readings` is
   refused, though K9 has nothing to do with the horn.
5. **The search can take minutes on a short list,** and says nothing meanwhile. In 176 lines, four
   window motors with master and passenger switches and four seat motors were on two fuses behind one
   relay. With all eight marked `series`, an unrelated panel lamp took 79 s, where README.md suggests
   a second or two. Unmarked, as they should be, it took 0.1 s. One random tangle of 13 parts, with
   six relays, was stopped after 7 minutes. No list that a master would need was slow.

### What was tried, and was right
- About 16,000 random vehicles against a new brute-force model, with random picks, omissions,
  settings and faults: the wires drawn, refusals, sharing notes, omitted line, readings, states and
  symptoms. There was no difference and no panic.
- A whole car, with windows, seats, locks, mirrors, hazards, wipers, series and parallel fans and
  interlocked relays, run 35,000 times with up to two wires dropped, moved or added. None panicked or
  took over 2 s. Its indicator exercise and its mirror sheet were looked at in a browser.
- Lists that are cut short, doubled, in CR LF, CR or UTF-16, or have markup and control characters in
  their names; the SVG piped back in; `--out` through soft and hard links; odd and repeated options.

## 2027-01-09, a second look

The code is as it was above, and that review's bug is still there.

### Bugs, worst first
**1. A switch with a fuse across it is left off the sheet without a word.** This is a battery isolator
with the usual keep-alive fuse for the clock:

    battery B
    ground G
    switch S0 "Battery isolator"
    fuse F9 "Keep-alive" 3A
    switch S1 "Starter button"
    load M1 "Starter motor" motor
    load A1 "Clock"
    wire B.+ S0.1
    wire B.+ F9.1
    wire F9.2 S0.2
    wire S0.2 S1.1
    wire S1.2 M1.1
    wire M1.2 G
    wire S0.2 A1.1
    wire A1.2 G

- Right answer: M1's sheet has S0 as well as F9, and the clock is "also fed another way". S0 carries
  the starter's current, so rule 5 in NOTES.md asks for it, and its path meets all of README.md's
  "Working paths". NOTES.md leaves out a back feed into live wiring, but this is the main feed. A
  plain wire across F9 does get its column, and the clock then gets its mark.
- What it did, with these arguments:
  - `M1` exited 0 with one column, "battery + → F9 → S1 1–2 → M1 → G → ground". So the lesson is that
    the starter runs through a 3 A fuse. S0 is nowhere on the sheet, and the clock has no mark.
  - `M1 --omit F9` exited 1 with "M1 Starter motor has no path left: each one runs through an omitted
    part". That's false, as `M1 --set S0=on --set S1=on --fault F9 --readings` shows with `M1 on`.
  - With a relay in place of S0, neither its contact nor its coil was drawn.

**2. Equipment that's wired to the battery's negative clamp is said to share a ground point.**

    battery B
    splice XN "Negative clamp"
    ground G1 "Body"
    load E1 "Lamp" lamp
    load A1 "Radio"
    wire B.- XN
    wire XN G1
    wire B.+ E1.1
    wire E1.2 G1
    wire B.+ A1.1
    wire A1.2 XN

- Right answer: G1 isn't on the radio's sheet, and the radio doesn't share it. The body reaches
  the negative only through XN, so the radio's current can't return through G1, and rule 4 forbids
  the note. With `wire A1.2 B.-` for the last line, the lamp's sheet rightly has no note.
- What it did: `E1` said "Ground point G1 is also the ground for: A1 Radio (also grounded another
  way)". `A1` drew a second column, "battery + → A1 → G1 → ground", which no current can take. It also
  said that the lamp is "also grounded another way", though its only ground wire goes to G1.

### Known gaps, for the owner to decide
README.md or NOTES.md allows each of these, or doesn't rule it out. Each was seen.
1. **A load that can never work is drawn as working, and named as sharing a fuse,** since a relay at
   rest needs nothing. Add `relay K9`, `load E9`, `wire X15 K9.86`, `wire K9.85 G201`,
   `wire F5.2 K9.30`, `wire K9.87a E9.1` and `wire E9.2 G201` to the trainer. E9's sheet says "when S1
   is run or start and K9 is off", which can't happen, and `--readings` has it `off` in all three key
   positions. M2's sheet says that F5 also feeds E9, where SPEC.md asks that a supply "really passes".
2. **A shared fuse in the ground path isn't noted.** With two lamps that both return through F1, one's
   sheet draws F1 and says "No other equipment is fed through these fuses or grounded at these
   points". But `--fault F1` puts out both.
3. **An exercise can ask for a fault that leaves no trace.** On the trainer,
   `H1 --set S1=run --set S2=pressed --fault F5` differs from the sound sheet only in "1 fault to
   find". The master isn't warned, so a mistyped id makes an exercise that nobody can solve.
4. **Forgetting the pick replaces a saved sheet.** `circuit-sheet car.txt -o horn.svg` exits 0 without
   a word, and horn.svg is then the menu, as plain text.

### What was tried, and was right
- 30,000 random vehicles, with three-pin relays, coils that share a terminal with a contact, crossover
  switches and returns to the negative. None panicked or took 10 s. About 18,000 gave a sheet, and
  each was well-formed XML. Its parts and sharing notes stayed the same with the lines shuffled and
  the wires turned round. Wherever an exercise with no faults had the load `on`, it was also `on` in a
  vehicle with only the sheet's parts.
- Fifteen kinds of real circuit, each with 2 to 24 stages, such as two-way lighting, chained lock
  switches, interlocks with overrides, stepped resistors, series and parallel heaters, a lamp test and
  holding relays that release each other. Each took under a second. A chain or a ring of 1,000 lamps
  took about 2 s at most. Ground points that are all wired in a row are slow, but only in numbers that
  no vehicle has: 0.1 s for 50, 6 s for 200, and over 40 s for 1,000.
- A wiper with its park switch, a three-pin horn relay and a window with two switches, looked at in a
  browser. The first two had Cyrillic ids, and Polish, Hebrew, Arabic and emoji names. Nothing
  overlapped.
- Options before the list and among the picked words, empty and non-UTF-8 arguments, and `--out` to a
  folder, a device, a dangling link and the list by a roundabout path.
