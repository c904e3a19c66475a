# Notes

## Open questions about the spec
None.

## Rules that must always hold
1. No lot holds more cars than it has spaces, counting its garage's.
2. A reserved space serves only its owner, even while it stands empty.
3. Nobody parks in a lot that their building may not use, or beyond its walking limit.
4. Parked and unplaced cars add up to demand, for every building in every hour.
5. I'm told of a shortage only when no rearrangement within walking limits would fit those cars.
6. The answer on the screen is for the plan as it is now, and never for an earlier one.
7. I don't lose my plan without being told: not to a typo, a what-if, a crash or a second window.
8. Apart from undo and redo, a building or lot goes only when I've chosen Remove for it.
9. When I'm told that a garage is needed, with no "may" or `?`, no distances that I could enter for
   the blank walks would make it smaller.
10. Long names never hide how short a group is, or when.
11. Adding the proposal leaves just the shortage that it promised, and no other garages within the
    Rooms would leave less at any hour.
12. No proposed garage could be one space smaller and still park as many cars.
13. No garage is ever larger than its Room.
14. Every exported number is the one that Cars shows for that hour.
15. An export is written whole, or not at all.
16. A plan that couldn't be saved is never lost while a file can be written beside it, and never
    replaces anyone else's.
17. While I have undone changes, the screen says so.
18. Long names never hide a table, or which row I'm on.

## Other rules that a user would notice
- A weekend is one typical day, so a plan has 48 hours.
- Each hour is fitted by itself, so a car needn't stay in one lot from hour to hour.
- The program is meant for up to about 300 buildings and 60 lots. Larger plans still open, and need
  no tuning.
- Sizes are in square feet or homes, and distances in feet. A walk of exactly the limit is allowed.
- Buildings of one use share its pattern. Demand is size × rate × the hour's percent, rounded up to
  a whole car for each building.
- Sizes, distances and spaces go up to 999,999,999, rates to 999.99 and percentages to 100.
- A walk that hasn't been entered can't be used, and a shortage that it touches says so.
- A walk is missing when it's allowed but not entered, starts from a member of a group that's short
  at any hour, and goes to a lot that's parking and has spaces or a garage. While any is, the
  verdict says that a garage "may be needed" and counts each once. A what-if does the same for its
  own switched plan, and each figure in Housing's table that rests on missing walks ends in `?`.
- On Garages, such a walk is also missing if it goes to a site whose Room is above its Garage. While
  any is, each number in the last three columns ends in `?`, and the sentence counts the walks.
- A reservation holds at all hours, even if its owner can't use the lot.
- Owners fill their reserved spaces first, and shorter walks get shared spaces first. Cars are then
  moved only to make room, so the total walk isn't always the least possible.
- A group is the buildings that compete for the same full lots. Which member's cars are shown as
  unplaced is arbitrary, but the group's total isn't.
- The verdict's garage is one figure, a floor for the whole district. It's enough if every building
  of every short group may use it and can walk to it. Garages says where to build, and how much.
- A garage adds shared spaces to a lot, with that lot's walks and permissions. They count wherever
  the lot's do, but reservations must fit in the lot's own Spaces. A vacant site is a lot with none.
- Room is the largest garage that a site could take. It starts at 500, also in old files, and 0
  rules the site out. Garage starts at 0, and only my edits change it.
- While any garage counts, the verdict says "Another garage" or "No other garage", and Overview
  names the lots. A what-if's wording goes by its own switched plan.
- Add alone is the fewest further spaces on one site that park as many cars, at every hour, as
  filling its Room would. Then short is the most cars unplaced in any hour after adding just those.
- The proposal parks as many cars, at every hour, as filling every Room would. Sites rank by the
  further cars that Add alone would park over the 48 hours, and ties go to the earlier lot. The
  lowest-ranked site gets as few spaces as any such proposal could give it, then the next lowest,
  and so on. If it leaves a shortage, its sentence names the first worst hour.
- On Garages, Space adds the row's Add alone and `a` adds the proposal. Each is one undo step, or
  none if it adds nothing.
- Garages answers keys while it works, and shows "…" for what isn't ready. Space works out its row
  first if it has to. Until the proposal is ready, `a` adds nothing and says why.
- Homes on a former lot bring their own cars, by the pattern for homes, and may have spaces of their
  own. The lot's spaces, garage and reservations go, and it's no longer a site for a garage.
- A lot that's made housing keeps its numbers, so it can be made parking again, but no screen marks
  it as usable. Several can be housing at once, and a what-if switches one lot from the plan as it
  is.
- At 80 by 24 and larger, the selected group on Overview and the what-if's group on Housing show the
  shortage, its worst hour, all its hours and any word of missing walks. If that doesn't fit, fewer
  names are listed, ending "and N more", with the hours on a row of their own. Then names are cut
  with "…", and last the chart or the table gives up rows.
- At 80 by 24 and larger, Cars keeps its heading and at least five rows, totals included, or all of
  them if there are fewer. The sentence about a group has up to two fifths of the rows, and keeps
  the group's number, its shortage and any word of missing walks. It lists fewer names to fit, and
  then cuts them.
- At 80 by 24 and larger, the tables on Housing and Garages show all their columns while their
  numbers are below a million. A lot's name is cut there only if the table wouldn't otherwise fit,
  counting the last column, which is kept for the marks that say there's more.
- Below every table of buildings or lots, a caption gives the name of the cursor's row, whole and
  unbroken if that fits on one line. A caption is cut, down to just that name, to leave the table
  five rows.
- An edit is refused if it's out of range, or leaves a lot with more reservations than its own
  spaces or with a Garage above its Room.
- `x` asks first, naming the building or lot, with Keep chosen. Left and Right choose, Enter carries
  out the choice, Esc keeps, and letters, digits and space do nothing. Keeping adds no undo step,
  and a removal adds one.
- Undo goes back as far as the start of this run. While there's anything to redo, every screen says
  "Undone: 1 change. U redoes.", or "2 changes" and so on, on a row above the key line or the
  notice. An undo has no other notice. The words go when everything is redone, or at the next
  change.
- So that no dialog covers that row, a title or a refusal in one is cut after 8 rows. The reason
  after NOT SAVED is cut after 4.
- On Overview and Cars, `e` asks for a file name, and offers `cars.csv` or the last name that an
  export was written to in this run. Exporting adds no undo step.
- An export's name is used as typed, from the folder where the program was started. Nothing is
  trimmed, added or expanded, it may lead out of that folder, and no folder is made for it.
- An export replaces the file that's there without asking. But by rule 7, it's refused if that's
  this plan's file, even before the first save, or any other file that holds a plan.
- An export that's refused or fails says "Not exported:" and why, changes no file, and leaves the
  name to be corrected. A blank name is refused, and so is a folder, a pipe or a device. If the disk
  fails and the file can't then be read back, the reason says that it may be the old one or the new.
- An export is CSV in UTF-8, with a line feed after each line, and a row for each hour and building
  in the order of Cars. It has no totals and no commas in numbers, and a cell is empty where Cars
  has a dot or nothing. A name with a comma, a double quote or a line break is quoted. Names
  are otherwise exported as they are, with no `'` added to one that looks like a formula.
- After an export, the screen counts its rows, and then the verdict's missing walks if it has any.
- In a notice, the name of a file that's exported, a building or a lot is cut with "…" at 160
  columns.
- Each change is saved before it's shown, and the plan's file isn't written before the first one.
  A file that can't be read as a plan is left alone, and the program exits with 1.
- While saving fails, the screen says NOT SAVED. Once a window has said that another program changed
  the file, it never writes there again, whatever becomes of the file, and says so until it ends.
  Other failures, such as a full disk, are retried.
- If saving still fails at the end, by `q`, Ctrl-C or a signal, the plan is written whole to a new
  file. That has the plan's name with `.unsaved-1` added, or the first number that nothing has. The
  last message says why saving failed, and names the copy. Only if the copy can't be written, as
  when its name would be too long, is the plan printed as JSON. Either way the program exits with 1,
  or by the signal.
- After a signal, such as the terminal closing, the program finishes the keys that it has read and
  saves, however long that takes.
