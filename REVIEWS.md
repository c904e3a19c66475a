# Reviews

## 2027-01-09: independent review

### What was tried
The built program was run on a pseudo-terminal with the sample, an empty plan, long and odd names,
30,000 random keys, and plans of 300 and 1,000 buildings. Its file was cut short, doubled, given bad
numbers, reached through links, put in a missing folder and shared by two windows. The terminal was
closed just after a change. The tests were run with damaged input for three minutes, and the rules
that README.md calls proved were read against their claims.

No fault was found in the demand, the fitting, the groups or the what-ifs, and nothing panicked.

### Bugs, worst first
All five are fixed, and each has a test that failed before.

1. **A second window overwrote the first one's saved plan.** Open a file twice. Set a lot to 400
   spaces in the first window, and to 500 and then 600 in the second, which says NOT SAVED. Set 500
   in the first, and quit it. The file should keep 500 (rule 7 in NOTES.md). It got 600, with no
   warning.
2. **A change that was on the screen was lost.** With 1,000 buildings, make a lot housing, wait
   until that shows, and close the terminal a second later. It should have been saved within a
   quarter second. It never was.
3. **A lot that was housing was marked as usable.** In the sample, make Depot housing. Nobody else
   can park there, but Walks gave it a ✓, Reserved gave no `!`, and Lots showed 70 shared spaces.
4. **The Cars screen couldn't tell long names apart.** "Municipal Parking Lot 1" and "Municipal
   Parking Lot 2" both read "Municipal Parking Lot…" at any width, so it didn't say where cars were.
5. **The last message about a failed save was garbled.** With `no/x.json`, in a folder that doesn't
   exist, it had `\x22` for each quote.

### Put to the owner
Each was tried, and is described as it was then. The owner has since settled all six, and NOTES.md
has the rules: 3, 4 and 6 were mended, and the others stay as they were built.

1. **Should parked cars stay put?** Take two lots of 100. Homes with 100 cars reach both, an office
   with 100 reaches only the first, and a restaurant with 100 only the second. The verdict is "No
   garage is needed", which takes every resident moving their car twice a day. If they don't, it's
   at least 50 short. The alternative is to fit a whole day at once, which needs to know how long
   cars stay. Until then, reserving the residents' spaces keeps them in place.
2. **Should the verdict say where a garage would have to be?** An office and a restaurant that are
   far apart, and each 50 short at different hours, give "at least 50 spaces". They need 50 in each
   place. The alternative is a figure for each area. Adding the garage as a lot does test a site.
3. **Should the verdict say that walks are missing?** A walk that isn't entered can't be used, so a
   half-entered plan says "A garage is needed". Only the sentence about a group says why, and a
   what-if shows that for just its worst group. The alternative is a warning in the verdict's line.
4. **Should removing ask first?** On Buildings, typing `Annex` and Enter without first pressing
   Enter removes the building, because of its `x`. The notice goes at the next key, the change is
   saved, and undo ends when the program does. The alternative is a question, or a backup file.
5. **How large can a downtown be?** With 300 buildings and 60 lots an edit takes up to 0.8 seconds.
   Housing then does that work for each lot, and until it's done, a key there takes 1 to 3 seconds.
   With 1,000 and 150 those are 14 seconds and up to a minute, and an edit that's still being worked
   out when the terminal closes is lost. Nearly all of the time is in `fit.search`. If such plans
   matter, it needs tuning, and the what-ifs need a thread of their own.
6. **Is 80 by 24 enough for long names?** With eight names of 35 characters in a group, the end of
   its description is cut off on Overview and Housing. The alternative is to list fewer names.
