# Notes

## Rules that must always hold

**What a sheet shows**

1. A sheet shows every wire and part that can carry the picked circuit's current, once, and nothing
   else but the circuits that work its relays. That includes a contact with a fuse across it. With
   `--omit`, it goes for just the paths that run through no omitted part, so such a part has no symbol.
2. Every relay contact on a sheet has its coil drawn too, and a coil that can't work is never dropped
   from a sheet silently.
3. A contact names the very column that its coil is in, and a coil names the very columns of its
   contacts on the sheet.
4. Only connected wires get a junction dot, and wires that aren't connected never look joined.
5. A contact is drawn as it rests, or with `--set` or `--fault` as it now stands, and a faulty
   switch's as if sound. Each wire and part has its own label, and that and each reading are clear of
   all else.
6. No part in the battery's negative lead is left off a sheet without a word.

**Paths and notes**

7. A path works only if all its needs fit together, as README.md says under "Working paths". That
   decides what's drawn, what's refused, who shares, and "another way". No load is said to have no
   working path when one runs through it.
8. Other equipment is named as sharing a fuse only when its supply really passes through that fuse,
   and as sharing a ground point only when its current really returns through it, with each relay
   that it needs able to pull in.
9. A note in "Follow the current" gives a working path's parts in the order that the current meets
   them, and just the positions with which that path can work.

**Exercises**

10. Points joined by sound wires, fuses and closed contacts read the same, and a relay's contacts are
    on exactly when its coil is.
11. The sheet and the text show the same readings and states, and omitting changes none of them.
12. `--set` and `--fault` change none of a sheet's parts, columns, references or notes.
13. A sheet never says where a fault is. Two faults that give the same readings, states and symptoms
    give the same sheet.
14. No readings are given for a fault in the negative lead, or for a vehicle that has a dead short in
    any round or relays that never settle, with or without its faults.

**Saving**

15. `--out` never overwrites the list that was read, however that was given.

## Other rules that a user would notice

**Picking and refusing**
- Picked words match a relay's name only if they match no load's. Picking a relay draws its coil.
- Equipment with no working path is refused if it's picked, and isn't named in the sharing notes.
- A sheet is refused for a coil that can't work if that relay would be on it were relays set by hand,
  even where the load has another feed. The refusal names that coil, and not the load behind it.
- A list is refused if wires and fuses alone join the battery to ground, whichever circuit is
  picked. A short that needs a switch closed is left off the sheet, and a position that makes one by
  itself works no path through that switch. So a load is refused if only such a position feeds it.

**Feeds**
- There are no diodes, so every part conducts both ways.
- A back feed isn't a supply if it leads through two or more contacts into wiring that the path has
  already made live, as from one fuse through a light switch and a parking switch to the output of
  another. One into wiring that would otherwise be dead is a supply, and so is one through a single
  contact.
- A contact has a fuse across it if wires and one or more fuses join its ends, before or after the
  load. One whose ends are joined by wires or the chassis alone carries no current.
- A contact with a fuse across it conducts like a second fuse. So a path may run through several such
  contacts, or out through the fuse and back through the contact, if no terminal is met twice.

**Relays**
- Relays that feed each other's coils hold each other on only if each can pull in without being on
  already, perhaps with the switches in other positions. Otherwise they're stuck at rest, and their
  coils can't work.
- A relay whose own resting contact closes across its coil isn't stuck, unless the coil's path runs
  through that relay's contacts. Its sheet is drawn, and its readings show that it stays off.

**Series loads**
- A `series` load's paths are all the working paths that run through it, whichever load or coil they
  work. Its sheet has the circuits of the relays whose contacts are in them.
- Off the sheet, it shares a fuse that comes before it on one of those paths, and a ground point that
  comes after it, and "another way" is judged by the same paths.
- If a picked `series` load feeds a relay's coil, that coil's other feeds aren't drawn, unless one of
  the relay's contacts is on the sheet. Its own path through the coil stays if `--omit` takes those.
- A path's note is headed by the load or coil that it works, even if a `series` load was picked.
- A `series` load that's picked with something that it may serve is drawn after the rest of the pick.

**The negative lead**
- A list whose negative lead is refused is refused with no pick too. Where several parts are wired to
  the negative, a switch, a fuse or a relay is named before a load.
- A part with both its ends on the chassis isn't refused. A master switch beside a strap from the
  negative to a ground point carries no current and is on no sheet.
- The lead is each wire on a way from the negative to the first ground point that it meets, and that
  point.
- If all of those ways pass through one splice or terminal, a wire from there to a ground point is a
  strap too. So a radio on the clamp is drawn with its wire to the battery, and shares no ground point.
- If another strap avoids that point, both ways are real, and both are drawn. Only wires decide this,
  so a fuse or a switch that goes around the point doesn't count as another strap.
- A wire from one ground point to another is never a strap, and is beyond the negative lead. With only
  G0 strapped and a wire from G0 to G1, that wire is drawn for equipment on G1, and both it and G1 can
  be faulted.
- A wire from a load to the battery's negative can be faulted, unless it's also on the way to a
  ground point.

**Columns and labels**
- A path's column has only what no column to its left has, and joins those sideways for the rest. A
  path that would add nothing gets no column, and one that reverses a motor may need two.
- The two sides of a changeover are drawn as two contacts.
- A splice is labelled with its id alone.

**Notes on a sheet**
- A note lists positions only for the parts on its own path, and for each part by itself. So with
  "S1 is a or b and S2 is c or d", each position works, but perhaps not each pair.
- Sharing notes are lettered from left to right, first for the fuses and then for the ground points.
- Equipment with two feeds shares the fuse in each of them, and the note marks it "also fed another
  way".
- A relay coil counts as other equipment. A load that the relay switches doesn't share the coil's
  fuse, since its own current never passes through it.

**Omitting**
- Only a fuse, a switch, a relay or a load can be omitted. Any other part, or an unknown id, is refused.
- A path that only meets another wire at an omitted part's terminal doesn't run through that part.
- The circuit of a relay that wasn't picked goes with its last contact. A load or coil that has left
  the sheet is other equipment, in the sharing notes and the symptoms.
- An omitted part can still be set or faulted. `--readings` has lines for the parts that remain.
- `--omit` never adds a path. Which paths work, and with which positions, goes by the whole vehicle.
- A sheet's title goes by what's left of the pick. Words pick the same things with `--omit` as
  without, so they don't fall back on a relay when all the loads that they match are omitted.
- Where a contact is left with no path for its coil, the refusal names the coil. Omitting the relay
  too draws any other feeds.
- A holding relay may be left with only its holding path. The vehicle still has the switch that pulls
  it in, and the sheet names that switch as omitted.
- Equipment that can't work is no reason to refuse a sheet if it's omitted, or if it's a coil whose
  contacts were only in omitted paths.
- An omitted part is named under the drawing if it would have a symbol with no `--omit` at all. If
  that sheet would be refused, it's named if it was picked or would be there were relays set by hand.
  Any other is accepted, and isn't named.
- The omitted parts are named in the list's order, on one line, so a long line widens the sheet.

**Faults and readings**
- Only a switch can be set, and a splice or the battery can't be faulted. Those are refused, as is an
  unknown part, position or wire.
- Relays begin at rest. At first, and after each setting in order, they all follow their coils
  together, round by round, until none moves. Only an `on` coil pulls in or holds.
- An id may have a comma in it, so `--fault A,B` means the part of that name if there is one.
- A fault that's given twice counts once, and so does one that breaks several wires or contacts.
- A fault gets a warning if `--readings` would print just the same without it, keeping the other
  faults. So two faults that hide each other each get one, and a fault gets none if the exercise would
  be refused without it.
- Warnings go by the sheet that's left after `--omit`, come only once the output is written, and leave
  the exit code at 0.
- `--readings` is refused wherever the exercise's sheet would be, and by itself it reads the vehicle
  at rest.
- The battery's terminals show their readings on the sheet. The ground point that's only named beside
  the battery has no reading and no line of text, and nor has a part whose terminal only joins wires.
