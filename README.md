# Parking Shared by the Hour

This is a planning table for the terminal, which tells a redevelopment planner whether a downtown
needs a new garage. Offices fill their parking by day and restaurants by night, so adding up their
separate needs overstates the total. The program fits the cars of offices, homes and restaurants
into shared lots for 48 hours: those of one typical weekday, and of one typical day of the weekend.
It names the groups of buildings that run short, proposes where to build garages and how large, and
shows what happens if a lot becomes housing.

## An example
In a terminal of at least 80 by 24, build the program from this folder and start it. Building takes
a minute or two, since it runs the proofs and the tests.

    stet release
    out/main

There's no parking.json yet, so it opens a sample downtown, which is 11 spaces short. The second
line is the verdict. Below the chart are the groups, which are buildings that compete for the same
full lots.

     Overview  Cars  Buildings  Lots  Walks  Reserved  Patterns  Housing  Garages
    A garage is needed: at least 11 spaces, for weekend 20:00.
    ────────────────────────────────────────────────────────────────────────────────
    Separate needs add up to 762 spaces. Shared, the peak is 570 (weekday 12:00).
           Weekday                  Weekend                   At weekend 20:00
       600 ╌╌╌╌╌╌╌╌╌╌╌╌▓▓╌╌╌╌╌╌╌╌╌╌ ╌╌╌╌╌╌╌╌╌╌╌╌╌╌╌╌╌╌╌╌╌╌╌╌  ▓ Restaurants      204
                    ▓██▓▓██▓                                  █ Offices            0
                   █████████▓▓                                ▒ Homes            163
                   ██████████▓▓▓▓               ▓     ▓▓▓▓▓▓    All cars         367
                  ████████████▓▓▓▓▓ ▓       ▓▓▓▓▓▓▓▓▓▓▓▓▓▓▓▓  ╌ Spaces           600
           ▒▒▒▒▒▒▒▒█████████▒▒▒▒▒▒▒ ▒▒▒▒▒▒▒▒▒▒▒█████▒▒▒▒▒▒▒▒  ! Unplaced          11
           ▒▒▒▒▒▒▒▒▒▒▒▒▒▒▒▒▒▒▒▒▒▒▒▒ ▒▒▒▒▒▒▒▒▒▒▒▒▒▒▒▒▒▒▒▒▒▒▒▒
           ────────────!─────!!!─── ───────────────────!▲!!─
           0     6     12    18     0     6     12    18
    Groups that run short: 2
    11 short at weekend 20:00: River Lofts, Dock Grill
      No room left in Depot, Wharf. Short on weekend 19:00–23:00.
    2 short at weekday 18:00: Mill Studios, River Lofts, Dock Grill
      No room left in Depot, Wharf. Short on weekday 12:00–13:00, 18:00–21:00.

1. Press Enter to see where every car is at that hour. The screen says "Group 1 is 11 short: River
   Lofts, Dock Grill."
2. Press `g` for Garages. It proposes 11 spaces at the Depot, and says "Add 11 spaces on 1 site, and
   every car parks."
3. Press `a` to add them, which ends the shortage. The verdict is now "No other garage is needed:
   every car parks, at every hour."
4. Press `q` to quit. The plan is in parking.json, and `out/main` opens it the next time.

## Making your own plan
Run `out/main --empty town.json` to start a plan with no buildings or lots, and `out/main town.json`
to open it again. Add your buildings and lots, and then enter the walks between them. The rates and
patterns that it starts with are made up, so put in your own. Each change is saved before it's
shown.

| Key | Screen | What it has |
|-|-|-|
| `o` | Overview | Demand through both days, and the groups that run short. `e` exports the cars |
| `c` | Cars | Where every car is at one hour. `,` and `.` change the hour, and `d` the day. `e` exports all 48 hours |
| `b` | Buildings | Uses, sizes and walking limits. `a` adds one, and `x` asks whether to remove one |
| `l` | Lots | Spaces, and garages. `a` adds a lot, such as a vacant site, and `x` asks whether to remove one |
| `w` | Walks | Feet from each building to each lot. Space allows or forbids the lot |
| `r` | Reserved | Spaces that are kept for one building |
| `p` | Patterns | Each use's peak rate, and its percent of that at each hour, for all buildings of that use |
| `h` | Housing | The garage needed if each lot becomes homes. Space makes the switch, or takes it back |
| `g` | Garages | Where to build, and how large. Space adds the row's Add alone, and `a` the whole proposal |

Move with the arrows, and type a number or press Enter to edit. `u` undoes, `?` lists every key and
`q` quits. **Letters typed outside an edit box are commands**, so press Enter before you type a
name. The `u` in a stray word undoes your last change. While there's anything to redo, every screen
says so, as in "Undone: 1 change. U redoes."

### Missing walks
A walk that isn't entered can't be used. It's *missing* if it's allowed, starts from a building
that's ever in a short group, and goes to a parking lot that has spaces or a garage. While any walk
is missing, the verdict is only that a garage "may be needed", and the figures on Housing that rest
on it end in `?`. Enter or forbid the walk on Walks.

### Garages
A garage adds shared spaces to a lot, with that lot's walks and permissions. A vacant site is a lot
with no spaces, and a lot that's housing isn't a site.

| Column | What it is |
|-|-|
| Room | The largest garage that the site could take. It starts at 500, and 0 rules the site out |
| Garage | Its spaces in your plan. Only your edits change it |
| Add alone | The fewest further spaces here that park as many cars, at every hour, as filling this Room would |
| Then short | The most cars unplaced in any hour after adding just those |
| Proposed | The further spaces here under the proposal |

The proposal parks as many cars, at every hour, as filling every Room would. Sites rank by the
further cars that Add alone would park over the 48 hours, and ties go to the earlier lot. The
lowest-ranked site gets as few spaces as it could, then the next lowest, and so on.

On this screen, a short building's blank walk to a site with Room left is missing too, and the
numbers in the last three columns then end in `?`. A large plan shows "…" for a few seconds while
it's worked out. The keys still work, but `a` adds nothing until the proposal is shown.

### Exporting
On Overview or Cars, `e` asks for a file name, and Enter writes the Cars table for all 48 hours as
CSV. Esc cancels. It offers `cars.csv`, or the name that you last exported to in this run.

    Day,Hour,Building,Demand,Parked,Unplaced,Group,Main St,Elm St,Depot,Wharf
    weekend,20:00,Dock Grill,96,85,11,1,,,70,15

There's a row for each hour and building, and no totals. A cell is empty where Cars has a dot or
nothing. The file's name is used just as it's typed, from the folder where you started the program.
**The file that's there is replaced without asking**, unless it's this plan's file or holds another
plan. If the export can't be written, the screen says why, and no file changes.

### If it says NOT SAVED
The screen says why. If another program or window has changed the file, this window never writes
there again. Other failures, such as a full disk, are retried.

If it still says NOT SAVED when you quit or close the terminal, the plan is written beside its file,
as `town.json.unsaved-1` or the first number that's free. That copy replaces nothing, and opens like
any plan. Only if it can't be written is the plan printed instead.

## What's proved, and what's only tested
The proofs hold for any plan, and are about how the answers are worked out in the code that runs.
They don't rule out a hang or a crash. The keys, the screens and the files are tested, mostly with
random plans and keys as well as worked examples.

### The cars are counted and parked by the rules
It's proved, for each of the 48 hours, that:
- A building's demand is its size × its use's rate × the hour's percent, rounded up to a whole
  car. Its parked and unplaced cars add up to that.
- No lot holds more cars than it and its garage have spaces, and reserved spaces serve only their
  owners. Cars park only in lots that their building may use, within its walking limit.
- The numbers that Cars and the export are given for a building are those that were fitted.

It's only tested that the fitting finishes, and that it prefers reserved spaces and short walks.

### A shortage is real
It's proved that:
- No rearrangement would park more cars, or leave fewer of a short group's cars unplaced.
- Every unplaced car is in just one group. A group is short by at least one car, its members are
  linked by lots with shared spaces, and any of them could be the one with an unplaced car.
- The list of groups has each that's ever short, once and worst first, with just its hours and its
  largest shortage.
- The verdict says that no garage is needed just when every car parks, that one "may be needed" just
  when a walk is missing, and "other" or "Another" just when a lot that's parking has a garage.
- The shortage is the most cars that are unplaced in any hour. If no walk is missing, no distances
  for the blank walks would make it smaller.

It's only tested that the verdict prints that shortage and its hour, and that a garage of that size
is just enough if everyone can walk to it. So are the total of the separate needs, the count of
missing walks, and the "may" and `?` on Housing and Garages.

### Housing and garages do what they say
It's proved that:
- A lot that's made housing loses its spaces, garage and reservations, and the rest of the plan is
  kept. Its homes bring their own cars, and the spaces that are built with them serve nobody else.
- A what-if has the shortage, the groups and the missing walks that making the switch would give.
- Add alone, Then short and the proposal are worked out as they're described above.
- The proposal fits in the Rooms, puts nothing on housing, and leaves just the shortage that it
  promised. No other garages within the Rooms would leave less at any hour, and with one space fewer
  on any proposed site, more cars would be unplaced.

Garages counts unplaced cars by a quicker method that isn't proved itself. A proved check confirms
each count as the program runs, and if it can't, the hour is fitted in the usual way. It's only
tested that this work finishes, that keys are answered meanwhile, and that Space and `a` add what's
shown.

### The answer is for your plan as it is now
It's proved that:
- The 48 hours, the what-ifs and the figures for Garages follow every edit, undo and redo.
- Undo and redo skip no version, and a refused edit changes nothing.
- Adding or removing a building or a lot keeps every other walk, reservation, Room, garage and
  housing site with its owner.

Each edit, and each file that's opened, is checked as the program runs. It's refused if a number is
out of range, a lot's reservations don't fit in its own spaces, or a garage doesn't fit in its Room.
The check of the last two is proved to refuse just the plans that break one, or whose lists don't
line up.

It's only tested that what you type is read rightly and goes to the cursor's value alone, and that
no keys remove a building or a lot unless you choose Remove.

### The screens and the files have those answers
This is only tested:
- The screens show the proved numbers, mark the walks and reservations that can be used, and count
  the changes that are undone. At 80 by 24 and larger, long names don't hide a table, the cursor's
  row, a group's shortage or its hours.
- A change is in the file by the time that it's on the screen, and a plan that couldn't be saved is
  left in a new file and changes no other. That's tried with kills, power cuts, a full disk and
  several windows.
- An export has the numbers that Cars shows, is written whole or not at all, and never replaces a
  plan that can be read.
- At 300 buildings and 60 lots, the verdict, the export and the proposal agree with a separate
  solver.

## Known limits
### In the answers
- Each hour is fitted by itself, so parked cars can change lots on the hour. A district whose cars
  stay put may need more spaces. Reserving spaces keeps residents' cars in place.
- The verdict's figure is a floor for the whole district. Short groups that are far apart may need
  more, so see Garages for where to build and how much.
- The proposal's total needn't be the least possible. Other sites might do the same with fewer
  spaces in all.
- On Cars and in an export, which member of a group has the unplaced cars is arbitrary. The group's
  total isn't.
- A group that gains or loses a building counts as another, so one building can be in several of
  Overview's entries.

### In editing
- Down and Tab don't end a number. Typing `150`, Down, `500` and Enter sets one value to 150,500.
- Two lots or buildings can share a name.
- Undo has no limit, so memory grows with each edit of a large plan. A thousand edits at 300
  buildings and 60 lots took about 470 MB.
- The program is meant for plans of up to about that size, where an edit takes 0.3 to 0.8 seconds
  and Garages takes 1 to 3 to fill in. Housing does an edit's work for each lot, and is slow to
  answer keys until it's done. Larger plans still open, but with 1,000 buildings and 150 lots an
  edit took about 14 seconds, and Garages about 40.

### In files
- An export is UTF-8 with no byte-order mark, so tell your spreadsheet that if accents look wrong.
  Names are written as they are, so a spreadsheet may take one such as `=A` for a formula.
- An export replaces a plan that can't be read, such as one that was cut short, like any other file.
- A disk that keeps failing during an export can leave a hidden temporary file, or a doubt whether
  the file is the old one or the new. The screen tells you of that doubt.
- If the terminal is closed while it says NOT SAVED, and no copy can be written either, the unsaved
  changes are lost.
- A file from before garages opens as it is, but once it's saved again, earlier versions of the
  program can't open it.
