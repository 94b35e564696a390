# Reviews

## 2027-01-09, after `--omit`

### Bug
**`--out` overwrites a list that's piped in as `/dev/stdin`.**

    cp examples/trainer.txt car.txt
    cat car.txt | circuit-sheet /dev/stdin horn -o car.txt

- Right answer: exit 2, with car.txt untouched. NOTES.md says that `--out` is refused if it "has the
  same bytes as a list on standard input". That's what happens with `-` in place of `/dev/stdin`, and
  with `/dev/stdin < car.txt`.
- What it did: it exited 0 without a word, and the SVG replaced the list. With no pick, the menu did.

### Known gaps, for the owner to decide
README.md or NOTES.md allows each of these, but they could hurt a user. Each was seen.
1. **`--omit` can leave a circuit that can't work as drawn.** With this list, `M1 --omit S2` draws M1
   "when S1 is run and K1 is on", and K1's coil only "when S1 is start". It names S2 as omitted, but
   doesn't say that the motor can't run without it.

       battery B
       ground G
       switch S1 off: run: 30-15 start: 30-50
       switch S2
       relay K1
       load M1
       wire B.+ S1.30
       wire S1.15 K1.30
       wire K1.87 M1.1
       wire M1.2 G
       wire S1.50 K1.86
       wire B.+ S2.1
       wire S2.2 K1.86
       wire K1.85 G

2. **A slip in the list can thin a sheet without a word.** Take `series` off the trainer's R1, and M2's
   sheet has only the fast speed. Take out the fog lamps' ground wires, and the horn's sheet no
   longer says that F1 is shared, though their supply still passes through it.
3. **A master switch between two ground points is ignored.** Add `switch S0`, `wire G100 S0.1` and
   `wire S0.2 G102` to the trainer. S0 isn't on the horn's sheet, and the horn is `on` with it open.
4. **One buzzer anywhere refuses an exercise.** Add `relay K9`, `wire X15 K9.30`,
   `wire K9.87a K9.86` and `wire K9.85 G201` to the trainer, and `horn --set S1=run --readings` is
   refused, though K9 has nothing to do with the horn.
5. **The search can take minutes on a short list,** and says nothing meanwhile. In 176 lines, four
   window motors with master and passenger switches and four seat motors were on two fuses behind one
   relay. With all eight marked `series`, an unrelated panel lamp took 79 s, where README.md suggests
   a second or two. Unmarked, as they should be, it took 0.1 s. One random tangle of 13 parts, with
   six relays, was stopped after 7 minutes. No list that a master would need was slow.

### What was tried, and was right
- About 16,000 random vehicles against a new brute-force model, with random picks, omissions,
  settings and faults: the wires drawn, refusals, sharing notes, omitted line, readings, states and
  symptoms. There was no difference and no panic.
- A whole car, with windows, seats, locks, mirrors, hazards, wipers, series and parallel fans and
  interlocked relays, run 35,000 times with up to two wires dropped, moved or added. None panicked or
  took over 2 s. Its indicator exercise and its mirror sheet were looked at in a browser.
- Lists that are cut short, doubled, in CR LF, CR or UTF-16, or have markup and control characters in
  their names; the SVG piped back in; `--out` through soft and hard links; odd and repeated options.
