# Reviews

## 2027-01-09: independent review

### What was tried
The built program was run on a pseudo-terminal with the sample, an empty plan, long and odd names,
30,000 random keys, and plans of 300 and 1,000 buildings. Its file was cut short, doubled, given bad
numbers, reached through links, put in a missing folder and shared by two windows. The terminal was
closed just after a change. The tests were run with damaged input for three minutes, and the rules
that README.md calls proved were read against their claims.

No fault was found in the demand, the fitting, the groups or the what-ifs, and nothing panicked.

### Bugs, worst first
All five are fixed, and each has a test that failed before.

1. **A second window overwrote the first one's saved plan.** Open a file twice. Set a lot to 400
   spaces in the first window, and to 500 and then 600 in the second, which says NOT SAVED. Set 500
   in the first, and quit it. The file should keep 500 (rule 7 in NOTES.md). It got 600, with no
   warning.
2. **A change that was on the screen was lost.** With 1,000 buildings, make a lot housing, wait
   until that shows, and close the terminal a second later. It should have been saved within a
   quarter second. It never was.
3. **A lot that was housing was marked as usable.** In the sample, make Depot housing. Nobody else
   can park there, but Walks gave it a ✓, Reserved gave no `!`, and Lots showed 70 shared spaces.
4. **The Cars screen couldn't tell long names apart.** "Municipal Parking Lot 1" and "Municipal
   Parking Lot 2" both read "Municipal Parking Lot…" at any width, so it didn't say where cars were.
5. **The last message about a failed save was garbled.** With `no/x.json`, in a folder that doesn't
   exist, it had `\x22` for each quote.

### Put to the owner
Each was tried, and is described as it was then. The owner has since settled all six, and NOTES.md
has the rules: 3, 4 and 6 were mended, and the others stay as they were built.

1. **Should parked cars stay put?** Take two lots of 100. Homes with 100 cars reach both, an office
   with 100 reaches only the first, and a restaurant with 100 only the second. The verdict is "No
   garage is needed", which takes every resident moving their car twice a day. If they don't, it's
   at least 50 short. The alternative is to fit a whole day at once, which needs to know how long
   cars stay. Until then, reserving the residents' spaces keeps them in place.
2. **Should the verdict say where a garage would have to be?** An office and a restaurant that are
   far apart, and each 50 short at different hours, give "at least 50 spaces". They need 50 in each
   place. The alternative is a figure for each area. Adding the garage as a lot does test a site.
3. **Should the verdict say that walks are missing?** A walk that isn't entered can't be used, so a
   half-entered plan says "A garage is needed". Only the sentence about a group says why, and a
   what-if shows that for just its worst group. The alternative is a warning in the verdict's line.
4. **Should removing ask first?** On Buildings, typing `Annex` and Enter without first pressing
   Enter removes the building, because of its `x`. The notice goes at the next key, the change is
   saved, and undo ends when the program does. The alternative is a question, or a backup file.
5. **How large can a downtown be?** With 300 buildings and 60 lots an edit takes up to 0.8 seconds.
   Housing then does that work for each lot, and until it's done, a key there takes 1 to 3 seconds.
   With 1,000 and 150 those are 14 seconds and up to a minute, and an edit that's still being worked
   out when the terminal closes is lost. Nearly all of the time is in `fit.search`. If such plans
   matter, it needs tuning, and the what-ifs need a thread of their own.
6. **Is 80 by 24 enough for long names?** With eight names of 35 characters in a group, the end of
   its description is cut off on Overview and Housing. The alternative is to list fewer names.

## 2027-01-09: review after garages and exporting

### What was tried
The built program was run on a pseudo-terminal. For 600 random small plans, with reservations,
housing, garages, Rooms, blank walks and ties, the verdict, every row of the export, Housing,
Garages and the saved proposal were compared with a separate search of every set of buildings. All
agreed. Twelve shapes of downtown at 300 by 60 took up to 0.7 seconds for an edit and 3.7 for
Garages. Exports were sent to odd names, links, devices and plans, cut off by signals and by a limit
on file size, and made from two windows at once, and each file was whole or untouched. Odd and
pasted numbers and names were typed, as were 40,000 random keys while the terminal was resized.
Nothing panicked. Files that the user may not write weren't tried, since the review ran as root.

### Bugs
One, which is small. No wrong number was found.

1. **Long names push the whole table off Cars.** At 80 by 24, take ten offices of 50,000 sq ft and
   ten lots of 50 spaces, with every walk 100 feet and every name 62 characters long, such as
   "Building 0 of the Consolidated Mutual Life Insurance Company,". Press `c`. It should show where
   the cars are, as README.md says of Cars. It shows no heading and no row, however the cursor is
   moved, and the sentence about the group fills the screen. With names of 50 characters, three rows
   are left. With 30 buildings and 12 lots, the last row goes at about 72 characters.

### For the owner to decide
Each was tried. None breaks a rule outright.

1. **Should a word that's typed without Enter be able to undo?** In the sample, set the Wharf to 91.
   On Buildings, move to Use and type `restaurant`. Its `u` undoes the 91, that's saved, and the
   next letter clears "Undone." After one more edit, redo can't bring it back. Likewise, `office`
   and Enter there exports over `cars.csv`. The alternative is to keep the notice of an undo until
   the next change, or to let letters start typing in a cell that holds words.
2. **Should an export spare a plan that's damaged?** Copy a plan to `town.json`, and delete its last
   brace, write a size as `70000.5` or add a field `"note"`. Export to `town.json`. The plan, which
   could have been mended by hand, is replaced with no warning, though an intact one is refused. The
   alternative is to refuse any file that starts as JSON does.
3. **Should the proposal look for the smallest total?** Take three vacant sites. An office of 20,000
   sq ft reaches West and Middle, and a restaurant of 5,000 reaches East and Middle. 40 homes reach
   only West, and 40 only East. With the sample's patterns it proposes 189 spaces: 85 on West and
   104 on East. But 152 park every car: 48, 48, and 56 on Middle. That follows the ranking in
   NOTES.md, and README.md warns of it, but the screen doesn't. The alternative is to say so there,
   or to search for the least total.
4. **Should an export guard against formulas?** This is the open question in NOTES.md. Buildings
   named `=1+1` and `-Diner` are written just so, and a spreadsheet may show a result or an error in
   place of the name. It matters most for a plan that came from someone else.
5. **Should Enter on a group take the cursor to it?** In the sample, set the walking limits of Bank
   Tower and City Hall to 0. On Overview, choose "126 short at weekday 10:00: City Hall" and press
   Enter. Cars opens at that hour, but says "Group 1 is 196 short: Bank Tower." In a large plan, the
   chosen group's rows may not be on the screen at all.

## 2027-01-09: second review after garages and exporting

### What was tried
This looked where the last review didn't, with the built program on a pseudo-terminal and in tmux.
- **Editing.** About 3,600 random edits, removals, undos and redos were made on scrolled tables, and
  after each, the saved file matched a separate model. For 120 runs of 70 keys, sending them in one
  burst left the same screen and files as typing them one at a time.
- **Permissions.** With file modes enforced, a read-only plan, export or folder and an unreadable
  export were each refused with the reason, and no file changed.
- **Files.** The plan was deleted and reformatted while open, and its folder renamed and deleted.
  Files had a byte-order mark, CRLF, Latin-1, a doubled field, an exponent, a million `[` or a hard
  link. An export was sent to another window's unsaved plan. A printed plan was opened again.
- **Finishing.** Garages finished at once for 500 plans of up to 45 by 16, with chains of lots and
  numbers up to 999,999,999. At 300 by 60, with 206 short groups or with saving failing, a move took
  at most 5 ms, apart from Housing.
- **The terminal.** The program was stopped and resumed, given pipes for its input and output, and
  shown Japanese, Arabic, emoji and escape codes in names.

No wrong number was found, and nothing panicked.

### Bugs
One, which is small. The last review's bug on Cars hasn't been fixed yet.

1. **Garages doesn't say which site a figure is for, if long names start alike.** Name the sample's
   lots "Municipal Parking Lot 1" to "Municipal Parking Lot 4", press `g`, and move to the 11 under
   Proposed. The screen should name lot 3, since it's there to say where to build, and NOTES.md has
   names cut only to fit. All four rows read "Municipal Parking Lot…", even at 200 columns, and the
   caption is blank. Only moving to Room or Garage shows the name.

### For the owner to decide
Each was tried. None breaks a rule outright.

1. **Is printing enough to rescue a large plan that can't be saved?** Open a plan of 300 by 60, add
   a blank line to its file from outside, make an edit, and press `q`. It quits without asking, and
   prints about 760 KB. With its default history, tmux kept only the last 155 KB, so the edit was
   lost. The program won't start with its output sent to a file. Moving the plan's file aside before
   quitting does let it save, but nothing says so. The alternative is to ask first, or to save under
   another name.
2. **Should a window that says NOT SAVED be able to save later by itself?** Open a file that the
   program has saved in two windows, with Main St at 280. Set it to 400 in the first, and to 500 in
   the second, which says NOT SAVED. Undo in the first. Within a second the file has 500, while the
   first window shows 280 with no warning, and both exit with 0. The alternative is to stop retrying
   once another program has changed the file.
3. **Should a spreadsheet's habits work when typing a number?** On Wharf's Spaces, `45`, Down or
   Tab, `30` and Enter sets 4,530, since those keys don't end the entry. On Depot's 70, `+20` and
   Enter sets 20. Both show before Enter, and can be undone. The alternative is for Down and Tab to
   set the value and move on.
4. **Should undo have a limit?** At 300 by 60, memory grew from 17 MB to about 470 MB over 1,000
   presses of `+`. Such a plan has 18,000 walks to enter, so a long sitting could take gigabytes.
   The alternative is to keep only so many steps, or only what each one changed.
5. **Should two lots be able to share a name?** In the sample, on Lots, press `a` and Esc, remove
   Main St, and press `a` and Esc again. Both new lots are "Lot 5", and so are two of the export's
   columns. The alternative is to offer a name that's free, and to refuse one that's taken.
