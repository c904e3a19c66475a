# Parking Shared by the Hour

A planning table for the terminal. It fits the cars of offices, homes and restaurants into shared
lots for every hour of a weekday and a weekend, and says whether a garage is needed, which groups of
buildings run short, and what happens if a lot becomes housing.

    A garage is needed: at least 11 spaces, for weekend 20:00.
    ─────────────────────────────────────────────────────────────────────────────
    Separate needs add up to 762 spaces. Shared, the peak is 570 (weekday 12:00).
           Weekday                  Weekend
       600 ╌╌╌╌╌╌╌╌╌╌╌╌▓▓╌╌╌╌╌╌╌╌╌╌ ╌╌╌╌╌╌╌╌╌╌╌╌╌╌╌╌╌╌╌╌╌╌╌╌  ▓ Restaurants
                    ▓██▓▓██▓                                  █ Offices
                   █████████▓▓                                ▒ Homes
                   ██████████▓▓▓▓               ▓     ▓▓▓▓▓▓
                  ████████████▓▓▓▓▓ ▓       ▓▓▓▓▓▓▓▓▓▓▓▓▓▓▓▓
           ▒▒▒▒▒▒▒▒█████████▒▒▒▒▒▒▒ ▒▒▒▒▒▒▒▒▒▒▒█████▒▒▒▒▒▒▒▒
           ▒▒▒▒▒▒▒▒▒▒▒▒▒▒▒▒▒▒▒▒▒▒▒▒ ▒▒▒▒▒▒▒▒▒▒▒▒▒▒▒▒▒▒▒▒▒▒▒▒
           ────────────!─────!!!─── ───────────────────!▲!!─
    11 short at weekend 20:00: River Lofts, Dock Grill
      No room left in Depot, Wharf. Short on weekend 19:00–23:00.

## Running it
Build it with `stet release`, and run it in a terminal of at least 80 by 24.

    out/main                      # opens parking.json, or a sample downtown if there's none yet
    out/main --empty town.json    # starts town.json with no buildings or lots

Changes are saved as you make them. The sample's rates and patterns are made up, so put in your own.

| Key | Screen | What it has |
|-|-|-|
| `o` | Overview | Demand through both days, and the groups that run short |
| `c` | Cars | Where every car is at one hour. `,` and `.` change the hour, and `d` the day |
| `b` | Buildings | Uses, sizes and walking limits. `a` adds one, and `x` removes one |
| `l` | Lots | Spaces. `a` adds a lot, such as a garage to try, and `x` removes one |
| `w` | Walks | Feet from each building to each lot. Space allows or forbids the lot |
| `r` | Reserved | Spaces that are kept for one building |
| `p` | Patterns | Each use's peak rate, and its percent of that at each hour |
| `h` | Housing | The garage needed if each lot becomes homes. Space makes the switch, or takes it back |

Move with the arrows, and type a number or press Enter to edit. `u` undoes, `?` lists every key and
`q` quits. To try it, press `l`, End and Right, type `91` and press Enter. With 91 spaces at the
Wharf, the sample needs no garage.

## What's proved
For any district, and each of its 48 hours:
- No lot holds more cars than it has spaces, and reserved spaces serve only their owners.
- Cars park only in lots that their building may use, within its walking limit.
- Each building's parked and unplaced cars add up to its demand.
- Every unplaced car belongs to a group that's reported short, and no rearrangement within those
  rules would leave fewer of that group's cars unplaced, or fewer cars in all.
- The garage's size is the most cars that are unplaced in any hour.
- The 48 fitted hours are always those of the plan as it is now, after any edit, undo or redo.

The rules are written out in src/rules.stet. The proofs are about the fitting itself, in
src/fit.stet, and don't rely on a check of its answer at run time.

## What's only tested
- Turning sizes and patterns into demand, and turning a lot into housing.
- That the fitting always finishes, and that the groups don't overlap and name no building that
  isn't part of the shortage. Small districts are compared with a search of every arrangement.
- Gathering the hours' groups into one list, and keeping the Housing screen's what-ifs up to date.
- The screens, editing, undo and saving, which is tried with crashes, a full disk and two windows.
- Size. A downtown of 300 buildings and 60 lots is compared with a separate solver. An edit there
  takes about 0.2 seconds. With 1,000 buildings and 150 lots it took about 10 seconds.

Numbers' ranges, and that a lot's reservations fit in it, are checked at each edit and as a file is
opened.
