# Parking Shared by the Hour

A planning table for the terminal. It fits the cars of offices, homes and restaurants into shared
lots for every hour of a weekday and a weekend, and says whether a garage is needed, which groups of
buildings run short, where to build garages and how large, and what happens if a lot becomes
housing.

    A garage is needed: at least 11 spaces, for weekend 20:00.
    ─────────────────────────────────────────────────────────────────────────────
    Separate needs add up to 762 spaces. Shared, the peak is 570 (weekday 12:00).
           Weekday                  Weekend
       600 ╌╌╌╌╌╌╌╌╌╌╌╌▓▓╌╌╌╌╌╌╌╌╌╌ ╌╌╌╌╌╌╌╌╌╌╌╌╌╌╌╌╌╌╌╌╌╌╌╌  ▓ Restaurants
                    ▓██▓▓██▓                                  █ Offices
                   █████████▓▓                                ▒ Homes
                   ██████████▓▓▓▓               ▓     ▓▓▓▓▓▓
                  ████████████▓▓▓▓▓ ▓       ▓▓▓▓▓▓▓▓▓▓▓▓▓▓▓▓
           ▒▒▒▒▒▒▒▒█████████▒▒▒▒▒▒▒ ▒▒▒▒▒▒▒▒▒▒▒█████▒▒▒▒▒▒▒▒
           ▒▒▒▒▒▒▒▒▒▒▒▒▒▒▒▒▒▒▒▒▒▒▒▒ ▒▒▒▒▒▒▒▒▒▒▒▒▒▒▒▒▒▒▒▒▒▒▒▒
           ────────────!─────!!!─── ───────────────────!▲!!─
    11 short at weekend 20:00: River Lofts, Dock Grill
      No room left in Depot, Wharf. Short on weekend 19:00–23:00.

## Running it
Build it with `stet release`, and run it in a terminal of at least 80 by 24.

    out/main                      # opens parking.json, or a sample downtown if there's none yet
    out/main --empty town.json    # starts town.json with no buildings or lots

Changes are saved as you make them. The sample's rates and patterns are made up, so put in your own.
It's meant for up to about 300 buildings and 60 lots. Larger plans still open, but are slow.

| Key | Screen | What it has |
|-|-|-|
| `o` | Overview | Demand through both days, and the groups that run short. `e` exports the cars |
| `c` | Cars | Where every car is at one hour. `,` and `.` change the hour, and `d` the day. `e` exports all 48 hours |
| `b` | Buildings | Uses, sizes and walking limits. `a` adds one, and `x` asks whether to remove one |
| `l` | Lots | Spaces, and garages. `a` adds a lot, such as a vacant site, and `x` asks whether to remove one |
| `w` | Walks | Feet from each building to each lot. Space allows or forbids the lot |
| `r` | Reserved | Spaces that are kept for one building |
| `p` | Patterns | Each use's peak rate, and its percent of that at each hour |
| `h` | Housing | The garage needed if each lot becomes homes. Space makes the switch, or takes it back |
| `g` | Garages | Where to build, and how large. Space adds the row's Add alone, and `a` the whole proposal |

Move with the arrows, and type a number or press Enter to edit. `u` undoes, `?` lists every key and
`q` quits. To try it, press `l`, End and Right, type `91` and press Enter. With 91 spaces at the
Wharf, the sample needs no garage.

**Letters typed outside an edit box are commands**, so press Enter before you type a name. The `u`
in a stray word undoes your last change. While there's anything to redo, every screen says so, as in
"Undone: 1 change. U redoes."

A walk that isn't entered can't be used. While a building that runs short has such a walk to a lot
with spaces, the answer is only that a garage "may be needed", and the figures on Housing that rest
on it end in `?`. Enter or forbid the walk on Walks.

### If it says NOT SAVED
The screen says why. If another program or window has changed the file, this window never writes
there again. Other failures, such as a full disk, are retried.

If it still says NOT SAVED when you quit or close the terminal, the plan is written beside its file,
as `town.json.unsaved-1` or the first number that's free. That copy replaces nothing, and opens like
any plan. Only if it can't be written is the plan printed instead.

### Garages
A garage adds shared spaces to a lot, with that lot's walks and permissions. A vacant site is a lot
with no spaces, and a lot that's housing isn't a site. In the sample, press `g` and then `a`.

| Column | What it is |
|-|-|
| Room | The largest garage that the site could take. It starts at 500, and 0 rules the site out |
| Garage | Its spaces in your plan. Only your edits change it |
| Add alone | The fewest further spaces here that park as many cars, at every hour, as filling this Room would |
| Then short | The most cars unplaced in any hour after adding just those |
| Proposed | The further spaces here under the proposal |

The proposal parks as many cars, at every hour, as filling every Room would. Sites rank by the
further cars that Add alone would park over the 48 hours, and ties go to the earlier lot. The
lowest-ranked site gets as few spaces as it could, then the next lowest, and so on. No proposed
garage could be smaller, but **the total needn't be the least possible**: other sites might do the
same with fewer spaces in all.

On this screen, a short building's blank walk to a site with room left is missing too, and the
figures then end in `?`. A large plan shows "…" for a few seconds while it's worked out. The keys
still work, but `a` adds nothing until the proposal is shown.

A file from before garages opens as it is. Once it's saved again, earlier versions can't open it.

### Exporting
On Overview or Cars, `e` asks for a file name, and Enter writes the Cars table for all 48 hours as
CSV. Esc cancels. It offers `cars.csv`, or the name that you last exported to in this run.

    Day,Hour,Building,Demand,Parked,Unplaced,Group,Main St,Elm St,Depot,Wharf
    weekend,20:00,Dock Grill,96,85,11,1,,,70,15

There's a row for each hour and building, and no totals. A cell is empty where Cars has a dot or
nothing. The file is UTF-8 with no byte-order mark, so tell your spreadsheet that if accents look
wrong. Names are written as they are, so a spreadsheet may take one such as `=A` for a formula.

The file's name is used as typed, from the folder where you started the program. **The file that's
there is replaced without asking**, unless it's this plan's file or holds another plan. A plan that
can't be read, such as one that was cut short, is replaced like any other file. If the export can't
be written, the screen says why, and no file changes. Only a disk that keeps failing can leave a
hidden temporary file, or a doubt whether the file is the old one or the new, and the screen tells
you of that doubt.

## What's proved
The proofs are about how the answers are worked out, in the code that runs. They don't cover the
keys, the screens or the files, which are only tested, and they don't rule out a hang or a crash.
The answers rest on two assumptions:
- Parked cars can change lots on the hour, since each hour is fitted by itself. A district whose
  cars stay put may need more room. Reserving spaces keeps residents' cars in place.
- A walk that isn't entered can't be used. Entering it may shrink a shortage or change the proposal.

For any district, and each of its 48 hours (src/rules.stet):
- A building's demand is its size × its use's rate × the hour's percent, rounded up to a whole car.
- No lot holds more cars than it and its garage have spaces, and reserved spaces serve only their
  owners.
- Cars park only in lots that their building may use, within its walking limit.
- Each building's parked and unplaced cars add up to its demand.
- Every unplaced car belongs to just one group that's reported short, and no rearrangement within
  those rules would leave fewer of that group's cars unplaced, or park more cars in all.
- A group is short by at least one car, and the groups' shortages add up to the unplaced cars.
- Any member of a group could be left with an unplaced car, with just as many cars parked in all.
- A group is never two unrelated shortages: its members are linked by lots that have shared spaces.

For both days together (src/study.stet):
- The size of the garage that's needed is the most cars that are unplaced in any hour. No fewer
  spaces would do, but short groups that are far apart may need more.
- The verdict says that no garage is needed just when every car parks at every hour. It says "No
  other garage" or "Another garage" just when the plan has a garage on a lot that isn't housing.
- It says that a garage "may be needed" just when a walk is missing. That's a walk that's allowed
  but not entered, from a building that's ever in a short group to a parking lot that has spaces or
  a garage. If none is missing, no distances for the plan's blank walks would make the garage
  smaller (src/blanks.stet).
- The Overview's list has each group that's ever short, once, and worst first. Each has just the
  hours at which it's short, and its largest shortage. A group that gains or loses a building counts
  as another, so one building can be in several entries.

For a building's row at any hour, as both Cars and the export get it (src/tally.stet):
- Its numbers and its group are those that were fitted for that hour, and a lot has no number just
  when the building can't use it.
- Its cars in the lots add up to Parked, and Parked and Unplaced add up to Demand.

For any plan and any edits (src/housing_rules.stet, src/plan.stet and src/draft.stet):
- A lot that's made housing loses its spaces, garage and reservations, and its homes are added as a
  building with cars of its own. The spaces that are built with them serve nobody else. Every other
  building, walk, lot and reservation is as it was.
- Adding or removing a building or a lot keeps every other walk, reservation, Room, garage and
  housing site with its owner.
- No garage is ever larger than its Room, since an edit or a file that has one is refused.
- The 48 hours, the what-ifs on Housing and the figures for Garages are always those of the plan as
  it is now, after any edit, undo or redo.
- A lot's what-if has the garage, the groups and the missing walks that you'd get by making just
  that lot housing, or parking again.
- Undo and redo step through the plan's versions without skipping one, and a refused edit changes
  nothing.

For any plan's garages (src/garages.stet and src/promises.stet):
- Add alone, Then short, the sites' ranks and the proposal are just as they're described above.
- The proposal fits in the Rooms, and puts nothing on a lot that's housing.
- Adding it leaves just the shortage that it promised at every hour, and no other garages within the
  Rooms would leave less at any hour.
- With even one space fewer on any proposed site, more cars would be unplaced at some hour. Other
  sites might still do the same with fewer spaces in all.

## What's only tested
- That the fitting always finishes, and that it prefers reserved spaces and short walks. Small
  districts are compared with a search of every arrangement.
- That a garage of the size that's named is just enough, if everyone can walk to it, and the total
  of the separate needs. That total is only proved to be no less than any hour's demand.
- Reading what's typed, and that a key edits the value that the cursor is on and no other.
- That a building or lot goes only when Remove is chosen for it, which is tried with random keys.
- That every screen counts the changes that are undone, which is tried with random keys and names.
- That the screens show the proved numbers, including the verdict's size and hour, and the sentences
  that describe a group. For random plans, the Cars screen is added up, and the screens after some
  edits are compared with those of the same plan just opened. The marks for walks and reservations
  are compared with what was fitted.
- How many walks are missing, and the "may" and `?` on Housing. For random plans they're compared
  with a plain count, and with the garage once every blank walk is 0 feet.
- That Garages shows the proved figures, its sentence, and that Space and `a` add what's shown. Its
  missing walks are compared with a plain count, and when there are none, with the same screen once
  every blank walk is 0 feet. That its work finishes, and that it answers keys meanwhile.
- That long names don't hide a group's shortage or its hours, or any column on Housing or Garages,
  that every table of buildings or lots stays in view and names the cursor's row, and that Cars
  keeps five rows. Those are tried with random plans and names at 80 by 24 and larger.
- Saving, which is tried with kills, power cuts, a full disk and several windows, and that a change
  is in the file by the time that it's on the screen.
- That a plan that couldn't be saved is left in a new file and changes no other, which is tried with
  random edits, each way of ending, names that are taken and several windows that end at once.
- That a window never writes to a file again once it has said that another program changed it, even
  if the file is put back or removed.
- That an export has every row, in order, with the numbers that Cars shows. For random plans, the
  CSV is read back and compared with the screen at all 48 hours.
- That an export is written whole or not at all, and never over a plan that can be read, which is
  tried with power cuts, a full or failing disk, links and two windows.
- Size. A downtown of 300 buildings and 60 lots is compared with a separate solver. An edit at
  that size takes 0.3 to 0.8 seconds. With 1,000 buildings and 150 lots it took about 14 seconds.
  The Housing screen does that work again for each lot, and is slow to answer keys until it's done.
  Garages takes 1 to 3 seconds to fill in, or about 40 at the larger size. Exporting the 14,400 rows
  of 300 buildings takes about 0.1 seconds.

## What's checked at run time
Numbers' ranges, that a lot's reservations fit in its own spaces and that its garage fits in its
Room are checked at each edit and as a file is opened. The check of the last two is proved to refuse
just the plans that break one, or whose lists don't line up.

Garages counts unplaced cars by a quicker method that isn't proved itself (src/waves.stet). A proved
check confirms each count, and if it can't, the hour is fitted in the usual way.
