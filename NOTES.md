# Notes

## Open questions about the spec
None.

## Rules that must always hold
1. No lot holds more cars than it has spaces, counting its garage's.
2. A reserved space serves only its owner, even while it stands empty.
3. Nobody parks in a lot that their building may not use, or beyond its walking limit.
4. Parked and unplaced cars add up to demand, for every building in every hour.
5. I'm told of a shortage only when no rearrangement within walking limits would fit those cars.
6. The answer on the screen is for the plan as it is now, and never for an earlier one.
7. I don't lose my plan without being told: not to a typo, a what-if, a crash or a second window.
   One that couldn't be saved is never lost while a file can be written beside it, and never
   replaces anyone else's.
8. Apart from undo and redo, a building or lot goes only when I've chosen Remove for it.
9. When I'm told that a garage is needed, with no "may" or `?`, no distances that I could enter for
   the blank walks would make it smaller.
10. Long names never hide a table, which row I'm on, how short a group is, or when.
11. Adding the proposal leaves just the shortage that it promised, and no other garages within the
    Rooms would leave less at any hour. No proposed garage could be one space smaller and still park
    as many cars.
12. No garage is ever larger than its Room.
13. An export is written whole or not at all, and its every number is the one that Cars shows for
    that hour.
14. While I have undone changes, the screen says so.

## Other rules that a user would notice
These are the ones that neither SPEC.md nor README.md gives.

### Fitting cars
- Sizes are in square feet or homes, and distances in feet. A walk of exactly the limit is allowed.
- A reservation holds at all hours, even if its owner can't use the lot.
- Owners fill their reserved spaces first, and shorter walks get shared spaces first. Cars are then
  moved only to make room, so the total walk isn't always the least possible.
- A short group's description says so if a member's walk is missing. The verdict, a what-if and the
  sentence on Garages each count their missing walks, once each.

### Housing and garages
- Homes on a former lot bring cars by the pattern for homes.
- A lot that's made housing keeps its numbers, so it can be made parking again, but no screen marks
  it as usable. Several can be housing at once.
- A what-if switches one lot from the plan as it is, and its wording goes by that switched plan.
- While any garage counts, Overview names the lots that have one.
- Garage starts at 0. A file from before garages opens with that, and a Room of 500, on every lot.
- If the proposal leaves a shortage, its sentence names the first worst hour.
- On Garages, Space and `a` are each one undo step, or none if they add nothing. Space works out its
  row first if it has to, and an `a` that comes too soon says why it added nothing.

### Editing and undo
- Sizes, distances and spaces go up to 999,999,999, rates to 999.99 and percentages to 100.
- `x` names the building or lot, with Keep chosen. Left and Right choose, Enter carries out the
  choice, Esc keeps, and letters, digits and space do nothing. Keeping adds no undo step, and a
  removal adds one.
- Undo goes back as far as the start of this run. The count of undone changes is on a row above the
  key line or the notice, and an undo has no other notice. The count goes when everything is redone,
  or at the next change.

### Long names, at 80 by 24 and larger
- The selected group on Overview and the what-if's group on Housing show the shortage, its worst
  hour, all its hours and any word of missing walks. If that doesn't fit, fewer names are listed,
  ending "and N more", with the hours on a row of their own. Then names are cut with "…", and last
  the chart or the table gives up rows.
- Cars keeps its heading and at least five rows, totals included, or all of them if there are fewer.
  The sentence about a group has up to two fifths of the rows, and keeps the group's number, its
  shortage and any word of missing walks. It lists fewer names to fit, and then cuts them.
- The tables on Housing and Garages show all their columns while their numbers are below a million.
  A lot's name is cut there only if the table wouldn't otherwise fit, counting the last column,
  which is kept for the marks that say there's more.
- Below every table of buildings or lots, a caption gives the name of the cursor's row, whole and
  unbroken if that fits on one line. A caption is cut, down to just that name, to leave the table
  five rows.
- So that no dialog covers the count of undone changes, a title or a refusal in one is cut after 8
  rows. The reason after NOT SAVED is cut after 4.
- In a notice, the name of a file that's exported, a building or a lot is cut with "…" at 160
  columns.

### Exporting
- An export's name may lead out of the folder where the program was started, and no folder is made
  for it. A blank name is refused, and so is a folder, a pipe, a device, or this plan's file even
  before the first save.
- An export that's refused or fails says "Not exported:", and leaves the name to be corrected. One
  that's written counts its rows, and then the verdict's missing walks if it has any. Neither adds
  an undo step.
- An export has a line feed after each line, its rows in the order of Cars, and no commas in
  numbers. A name with a comma, a double quote or a line break is quoted.

### Saving
- The plan's file isn't written before the first change. A file that can't be read as a plan is left
  alone, and the program exits with 1.
- A window that has said that another program changed the file says so until it ends.
- If saving still fails at the end, by `q`, Ctrl-C or a signal, the last message says why and names
  the copy. A plan that's printed instead is JSON. Either way the program exits with 1, or by the
  signal.
- After a signal, such as the terminal closing, the program finishes the keys that it has read and
  saves, however long that takes.
