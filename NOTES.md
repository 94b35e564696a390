# Notes

## Open questions about the spec
- **Can a relay pull in if its coil is fed only through its own "on" contact?** We say yes, since on
  a coil's path the relay's own contacts may be in either position. So a holding relay whose start
  wire is missing from the list is still drawn, and what it switches is still named as sharing.
- **Can relays that feed each other's coils hold each other on?** We say yes, but only if each can
  pull in without being on already. They may pull in with the switches in other positions.
- **Should a part be refused if both its ends are already on the chassis?** We say no. A master switch
  between two ground points, or beside a strap from the negative to one, is bypassed as the list
  stands, so it carries no current and is on no sheet.

## Rules that must always hold
1. Every relay contact on a sheet has its coil drawn too.
2. A contact names the very column that its coil is in, and a coil names the very columns of its
   contacts on the sheet.
3. Only connected wires get a junction dot, and wires that aren't connected never look joined.
4. Other equipment is named as sharing a fuse only when its supply really passes through that
   fuse, and as sharing a ground point only when its current really returns through it, with each
   relay that it needs able to pull in.
5. A sheet shows every wire and part that can carry the picked circuit's current, once, and
   nothing else but the circuits that work its relays.
6. A path works only if all its needs fit together, as README.md says under "Working paths". That
   decides what's drawn, what's refused, who shares, and "another way".
7. No load is said to have no working path when a working path runs through it.
8. A note in "Follow the current" gives a working path's parts in the order that the current meets
   them, and just the positions with which that path can work.
9. A contact is drawn as it rests, and each wire and part has its own label, clear of all else.
10. No part in the battery's negative lead is left off a sheet without a word.
11. A coil that can't work is never dropped from a sheet silently.

## Other rules that a user would notice
- Equipment with two feeds shares the fuse in each of them, and the note marks it "also fed another
  way".
- Notes are lettered from left to right, first for the fuses and then for the ground points.
- A relay coil counts as other equipment. A load that the relay switches doesn't share the coil's
  fuse, since its own current never passes through it.
- A path runs through a second load only if the master marks that load `series`.
- A back feed isn't a supply if it leads into wiring that the path has already made live, as from one
  fuse through two switches to the output of another. One into wiring that would otherwise be dead
  is a supply.
- A sheet is refused for a coil that can't work if that relay would be on it were relays set by hand,
  even where the load has another feed. The refusal names that coil, and not the load behind it.
- There are no diodes, so every part conducts both ways.
- Nothing is drawn twice. A path's column has only what no column to its left has, and joins those
  sideways for the rest. A path that would add nothing gets no column, and one that reverses a motor
  may need two.
- The two sides of a changeover are drawn as two contacts.
- A note lists positions only for the parts on its own path, and for each part by itself. So with
  "S1 is a or b and S2 is c or d", each position works, but perhaps not each pair.
- Picked words match a relay's name only if they match no load's. Picking a relay draws its coil.
- A list is refused if wires and fuses alone join the battery to ground, whichever circuit is
  picked. A short that needs a switch closed is left off the sheet, and a position that makes one by
  itself works no path through that switch. So a load is refused if only such a position feeds it.
- A list whose negative lead is refused is refused with no pick too. Where several parts are wired to
  the negative, a switch, a fuse or a relay is named before a load.
- A `series` load's paths are all the working paths that run through it, whichever load or coil they
  work. Picking it draws just those, with the circuits of the relays whose contacts are in them. Off
  the sheet, it shares a fuse that comes before it on one of those paths, and a ground point that
  comes after it, and "another way" is judged by the same paths.
- If a picked `series` load feeds a relay's coil, that coil's other feeds aren't drawn, unless one of
  the relay's contacts is on the sheet.
- A path's note is headed by the load or coil that it works, even if a `series` load was picked.
- A `series` load that's picked with something that it may serve is drawn after the rest of the pick.
- Equipment with no working path is refused if it's picked, and isn't named in the sharing notes.
- A fuse in the ground path of other equipment isn't noted as shared with it.
- A wire from the battery's negative to a ground point is named beside the battery, and not drawn.
- The search has no time limit.
- A splice is labelled with its id alone.
- `--out` is refused if it's the wiring list itself, or has the same bytes as a list on standard
  input.
