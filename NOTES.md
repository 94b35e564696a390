# Notes

## Open questions about the spec
- **If a picked `series` load feeds a relay's coil, are that coil's other feeds drawn?** We say no,
  unless one of the relay's contacts is on the sheet. Only the paths through the load were picked.
- **Should a load be refused if the only position that feeds it also shorts the battery?** We say
  yes, since no current would run through it.
- **Should a relay follow its coil?** We say no: any relay may be on or off, and each switch or relay
  is judged for a bypass by itself. That can put a wrong name in a sharing note:
  - If a starter relay bypasses a ballast resistor, the ignition's fuse is said to feed the wipers
    backward through the ballast, though the key feeds them directly whenever that relay is on.
  - Lamps behind a relay whose coil can't work are named as sharing their fuse, though picking them
    is refused.
- **Should a master switch in the battery's negative lead be drawn?** We say no. The negative is the
  chassis, so a switch, a fuse or a shunt between it and a ground point is left off the sheet without
  a warning, and a note can say "always".
- **Should the search give up after a time?** We set no limit. Six window motors that are all marked
  `series`, each with two reversing switches, take about 4 seconds, and eight take over a minute.

## Rules that must always hold
1. Every relay contact on a sheet has its coil drawn too.
2. A contact names the very column that its coil is in, and a coil names the very columns of its
   contacts on the sheet.
3. Only connected wires get a junction dot, and wires that aren't connected never look joined.
4. Other equipment is named as sharing a fuse only when its supply really passes through that
   fuse, and as sharing a ground point only when its current really returns through it.
5. A sheet shows every wire and part that can carry the picked circuit's current, once, and
   nothing else but the circuits that work its relays.
6. No path needs a switch or a relay to be in two positions at once, or in a position whose own
   contacts bypass a load or a coil on that path.
7. No load is said to have no working path when a working path runs through it.
8. A note in "Follow the current" gives a working path's parts in the order that the current meets
   them, and just the positions that close its contacts without bypassing a load or a coil on it.
9. A contact is drawn as it rests, and each wire and part has its own label, clear of all else.

## Other rules that a user would notice
- Equipment with two feeds shares the fuse in each of them, and the note marks it "also fed another
  way".
- Notes are lettered from left to right, first for the fuses and then for the ground points.
- A relay coil counts as other equipment. A load that the relay switches doesn't share the coil's
  fuse, since its own current never passes through it.
- A path runs through a second load only if the master marks that load `series`.
- A back feed isn't a supply if it leads into wiring that the path has already made live, as from one
  fuse through two switches to the output of another. One into wiring that would otherwise be dead
  is a supply.
- A sheet is refused if one of its relays has a coil that can't work.
- There are no diodes, so every part conducts both ways.
- Nothing is drawn twice. A path's column has only what no column to its left has, and joins those
  sideways for the rest. A path that would add nothing gets no column, and one that reverses a motor
  may need two.
- The two sides of a changeover are drawn as two contacts.
- Any relay may be on or off, whatever its coil is doing at the time. So one that's fed only through
  its own contact is still drawn.
- Picked words match a relay's name only if they match no load's. Picking a relay draws its coil.
- A list is refused if wires and fuses alone join the battery to ground, whichever circuit is
  picked. A short that needs a switch closed is left off the sheet, and a position that makes one by
  itself works no path through that switch.
- A `series` load's paths are all the working paths that run through it, whichever load or coil they
  work. Picking it draws just those, with the circuits of the relays whose contacts are in them. Off
  the sheet, it shares a fuse that comes before it on one of those paths, and a ground point that
  comes after it, and "another way" is judged by the same paths.
- A path's note is headed by the load or coil that it works, even if a `series` load was picked.
- A `series` load that's picked with something that it may serve is drawn after the rest of the pick.
- Equipment with no working path is refused if it's picked, and isn't named in the sharing notes.
- A fuse in the ground path of other equipment isn't noted as shared with it.
- A wire from the battery's negative to a ground point is named beside the battery, and not drawn.
- A splice is labelled with its id alone.
- `--out` is refused if it's the wiring list itself, or has the same bytes as a list on standard
  input.
