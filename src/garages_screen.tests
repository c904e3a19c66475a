import ./app { Screen }
import ./crowding { Crowding, riverside, squeezed }
import ./district { Count }
import ./helpers { district_of, plan_of, random_plan }
import ./keyboard { down, end, remove, right, up }
import ./missing_walks { count_missing_walks, with_blanks_filled }
import ./plan { Plan }
import ./sessions {
  app_of, depot_garage_after, no_other_garage, one_undone, sample_app, screen_after, settled_screen,
  type_keys, wharf,
}

// The keys that go to the Depot's room.
const depot_room = "g" + down.repeat(2) + right

// A column of the table on Garages, from the top.
fn column(lines: [Text], title: Str) -> Text {
  from_right =
    ["Proposed", "Then short", "Add alone", "Garage", "Room"].find(title) else panic("no {title}")
  top = lines.find("Lot Room Garage Add alone Then short Proposed") else panic("there's no table")
  rows = lines[top + 1..]
  end_row = rows.find("") else panic("the table doesn't end")
  rows[..end_row].map(row => Text(row.words().list().reversed()[from_right])).join(" ")
}

// An office and a restaurant, each of which can walk to only one of two lots.
fn apart() -> App {
  var district = district_of([20, 20], [[100, 3000], [3000, 100]])
  (district.lots[0].name, district.lots[1].name) = ("North", "South")
  district.buildings[0].size = 25_000
  (district.buildings[1].use, district.buildings[1].size) = (:restaurant, 5000)
  for edit building in district.buildings { building.reach.limit = 600 }
  app_of(plan_of(district))
}

test "Garages comes after Housing, and a room and a garage are edited like spaces" {
  expect screen_after("h\t") == screen_after("g")
  expect screen_after("{depot_room}1,200\r+").any(line => line.starts_with("Depot 1,201 0"))
  expect screen_after("{depot_room}{right}12\r-")[1] == no_other_garage
  expect screen_after("{depot_room}{right}12\r--")[1].starts_with("Another garage is needed")
}

test "an edit that leaves a garage above its room is refused" {
  keys = each("10\r", "11\r-", "11\r{right}+", "{right}501\r")
  expect depot_garage_after(depot_room + keys)
    .any(line => line.contains("Not changed: Depot would have a garage larger than its room"))
}

test "the sample's proposal goes to the earlier of two sites that tie" {
  lines = screen_after("g")
  expect column(lines, "Room") == "500 500 500 500" and column(lines, "Garage") == "0 0 0 0"
  expect column(lines, "Add alone") == "0 0 11 11"
  expect column(lines, "Then short") == "11 11 none none"
  expect column(lines, "Proposed") == "0 0 11 0"
  expect lines.has("Add 11 spaces on 1 site, and every car parks.")
  expect screen_after("{wharf}90\rg").has("Add 1 space on 1 site, and every car parks.")
}

test "rooms that are too small leave a shortage, which the proposal names" {
  var app = sample_app()
  lines = type_keys(edit app, "{depot_room}4\r{down}5\r")
  expect column(lines, "Add alone") == "0 0 4 5" and column(lines, "Proposed") == "0 0 4 5"
  expect column(lines, "Then short") == "11 11 7 6"
  expect lines.has("Add 9 spaces on 2 sites. That leaves 2 short at weekend 20:00.")

  added = type_keys(edit app, "a")
  expect added.has("No site with room would help.")
  expect added[1] == "Another garage is needed: at least 2 spaces, for weekend 20:00."
  expect column(type_keys(edit app, "u"), "Garage") == "0 0 0 0"
}

test "the lowest-ranked site gets the fewest spaces that it could" {
  lines = screen_after("h g")
  expect column(lines, "Add alone") == "housing 249 173 81"
  expect column(lines, "Then short") == "housing 11 108 183"
  expect column(lines, "Proposed") == "housing 239 11 0"
  expect lines.has("Add 250 spaces on 2 sites, and every car parks.")
}

test "buildings that are far apart need more than the verdict's floor, and a garage isn't resized" {
  var app = apart()
  lines = type_keys(edit app, "g")
  expect lines[1] == "A garage is needed: at least 61 spaces, for weekday 12:00."
  expect column(lines, "Add alone") == "50 40" and column(lines, "Then short") == "40 50"
  expect lines.has("Add 90 spaces on 2 sites, and every car parks.")

  added = type_keys(edit app, " ")
  expect added[1] == "Another garage is needed: at least 40 spaces, for weekend 19:00."
  expect column(added, "Proposed") == "0 40"
  expect column(type_keys(edit app, "b{right.repeat(2)}1,000\rg"), "Garage") == "50 0"
}

test "a vacant site that both can walk to is filled first, and outlasts another lot's removal" {
  var app = apart()
  lines = type_keys(edit app, "laMiddle\rw{right.repeat(3)}600\r{down}600\rg")
  expect column(lines, "Proposed") == "0 0 61"

  smaller = type_keys(edit app, "{end}{right}45\r")
  expect smaller.has("Middle 45 0 45 16 45") and column(smaller, "Proposed") == "5 11 45"

  removed = type_keys(edit app, "al{up.repeat(2)}{remove}g")
  expect column(removed, "Room") == "500 45" and column(removed, "Garage") == "11 45"
}

test "a lot that's housing isn't a site, but keeps its numbers" {
  var app = sample_app(), session = ui.Session.new((80, 24))
  sites = settled_screen(edit app, edit session, "gah").lines()[5..9]
  expect sites.map(row => Text(row.words().last() else "")).join(" ") == "239 132 81 101"

  lines = type_keys(edit app, "{down.repeat(2)} g")
  expect lines.has("Depot 500 11 housing housing housing")
  expect column(lines, "Proposed") == "0 0 housing 81"
  expect column(type_keys(edit app, "{down.repeat(2)} a"), "Garage") == "0 0 11 81"
  expect type_keys(edit app, "uh ")[1] == no_other_garage
}

// The sample's Garages, which gives up a row to say that a change was undone.
fn garages_with_one_undone(moves: Str = "") -> List<Text> {
  var app = sample_app()
  var lines = type_keys(edit app, "g{moves}", size: (80, 23))
  lines.insert(22, one_undone)
  lines
}

test "Space adds what the row could do alone, as one undo step or none" {
  expect screen_after("g").any(line => line.starts_with("Wharf 500 0 11 none"))
  expect screen_after("g{end} ").any(line => line.starts_with("Wharf 500 11 0 none"))
  expect screen_after("g{end}  u") == garages_with_one_undone(end)
  expect screen_after("g u").has("Nothing to undo.")
}

test "a adds the proposal, as one undo step or none" {
  lines = screen_after("ga")
  expect lines[1] == no_other_garage and lines.has("Nothing to add.")
  expect screen_after("gal") == depot_garage_after("l")
  expect screen_after("gaau") == garages_with_one_undone()
  expect screen_after("gaauu").has("Nothing to undo.")
}

test "the key line and the help list the keys that add garages" {
  expect screen_after("g{right}")[23].contains("space add alone a add all")
  expect screen_after("g?").count(line => line.contains("(Garages)")) == 2
}

test "on Garages, a blank walk to a vacant site is missing while the site has room" {
  var app = apart()
  lines = type_keys(edit app, "laMiddle\rg")
  expect lines[1] == "A garage is needed: at least 61 spaces, for weekday 12:00."
  expect column(lines, "Add alone") == "50? 40? 0?" and column(lines, "Proposed") == "50? 40? 0?"
  expect column(lines, "Then short") == "40? 50? 61?"
  expect lines.has("Add 90 spaces on 2 sites, and every car parks. Walks not entered: 2.")

  ruled_out = type_keys(edit app, "{end}{right}0\r")
  expect not ruled_out[..23].any(line => line.contains("?") or line.contains("not entered"))
  expect type_keys(edit app, "500\r{right}10\r")[1]
    == "Another garage may be needed: 61 short at weekday 12:00. Walks not entered: 2."
}

test "a word on Garages has no ?, even with walks missing" {
  expect screen_after("laVacant\rg").has("Depot 500 0 11? none 11?")
  expect screen_after("laVacant\rh g").has("Main St 500 0 housing housing housing")
}

fn garages_of(plan: Plan) -> List<Text> {
  var app = app_of(plan)
  type_keys(edit app, "g", size: (200, 24))[..23]
}

test "Garages counts its missing walks, and with none, no distances would change it" (seed: Int) {
  plan = random_plan(seed)
  (lines, count) = (garages_of(plan), count_missing_walks(plan, is_on_garages: true))
  if count == 0 {
    expect lines == garages_of(with_blanks_filled(plan))
  } else {
    expect lines[22].ends_with(". Walks not entered: {count}.")
  }

  for title in ["Add alone", "Then short", "Proposed"] {
    for text in column(lines, title).words() {
      expect text.ends_with("?") == (count > 0 and text != "none" and text != "housing")
    }
  }
}

// Too large for one turn's work. Each of 40 offices has a vacant site of its own.
fn office_park() -> App {
  distances =
    List.filled_by(40, at => List<Count>.filled_by(40, lot => if lot == at { 100 } else { 900 }))

  var district = district_of(List.filled(40, 0), distances)
  for edit building in district.buildings { building.size = 10_000 }
  app_of(plan_of(district))
}

test "while Garages works, it answers keys, and adds nothing that isn't worked out" {
  var app = office_park()
  lines = type_keys(edit app, "g{end}")
  expect lines.has("P40 500 0 … … …") and lines[22] == "…"
  expect type_keys(edit app, "a")
    .has("Not changed: the proposal wasn't ready. Press a again once it's shown.")
  expect app.draft.plan == office_park().draft.plan

  expect type_keys(edit app, " ").has("P40 500 28 0 1,092 …")
}

test "Garages fills in by itself, then rests, and starts again after an edit" {
  var app = App { ..office_park(), screen: :garages }, session = ui.Session.new((80, 24))
  expect settled_screen(edit app, edit session).contains("Add 1,120 spaces on 40 sites, and every")
  expect session.next_timeout() is none

  expect type_keys(edit app, "{right}27\r")[22] == "…"
  expect settled_screen(edit app, edit session)
    .contains("Add 1,119 spaces on 40 sites. That leaves 1 short at weekday 10:00.")
}

test "no other screen does any of Garages' work" {
  var app = sample_app()
  _ = type_keys(edit app, "{each(Screen.all.filter(screen => screen != :garages)).key}{down}")
  expect not app.draft.trials.has_begun()
}

// The rest are about long names. long_names.tests has those that try other screens too.

test "whatever the names, Garages shows all its columns and its whole sentence" (
  seed: Int,
  crowding: Crowding,
) {
  var app = crowding.app(seed, :garages)
  screen = crowding.screen(edit app)
  expect screen.contains(squeezed(wording.proposal(garages.propose(app.draft.trials))))
  if not crowding.has_large_numbers {
    expect screen.contains("LotRoomGarageAddaloneThenshortProposed")
  }
}

test "Garages' columns all fit with the largest numbers below a million" {
  var plan = riverside()
  (plan.district.buildings[0].use, plan.district.buildings[0].size) = (:homes, 830_000)
  for edit lot in plan.district.lots { lot.room = 0 }
  (plan.district.lots[0].room, plan.district.lots[0].garage) = (999_999, 100_000)
  plan.district.buildings[0].reach.walks[2].feet = none
  plan.district.lots[1].room = 100_000
  var app = app_of(plan)
  expect type_keys(edit app, "g")
    .has("Municipal Surface Parking L… 999,999 100,000 895,860? none 895,860?")
}
