import ./crowding {
  Crowding, Lettering, Listing, count_listed, expect_group, expect_row_named, numbered_lots,
  riverside, squeezed,
}
import ./district { Name }
import ./draft { Draft }
import ./helpers { random_plan }
import ./keyboard {
  Edit, Edits, Press, Presses, clear, down, escape, left, remove, right, shift_tab, up,
}
import ./sample
import ./sessions {
  app_of, depot_garage_after, depot_housing, no_garage, no_other_garage, one_undone, render,
  sample_app, screen_after, settled_screen, type_keys, wharf, with_annex,
}

fn time_after(keys: Str) -> Text {
  var app = sample_app()
  _ = type_keys(edit app, keys)
  "{app.time}"
}

test "keys step through the hours of both days" {
  expect time_after(",") == "weekend 19:00" and time_after("....") == "weekday 00:00"
  expect time_after("d") == "weekday 20:00" and time_after("d..t") == "weekend 20:00"
}

test "Tab and Shift-Tab go around the screens" {
  var app = sample_app()
  _ = type_keys(edit app, "\t")
  expect app.screen == :cars
  _ = type_keys(edit app, "{shift_tab}{shift_tab}")
  expect app.screen == Screen.all.last()
}

test "typing a number changes the answer, and it can be undone and redone" {
  expect screen_after("{wharf}91\r").has(no_garage)
  expect screen_after("{wharf}91\ru").has("Wharf 80 0 30 50")
  expect screen_after("{wharf}91\ruU").has("Wharf 91 0 30 61")
  expect screen_after("u").has("Nothing to undo.")
}

test "a shortage of just one car is shown" {
  lines = screen_after("{wharf}90\ro,,")
  expect lines.has("A garage is needed: at least 1 space, for weekend 20:00.")
  expect lines.any(line => line.ends_with("─▲─!!──"))
  expect screen_after("{wharf}90\r{depot_housing}").has("Depot parking 30 20 500 1 71")
}

test "Esc leaves the value as it was" {
  expect screen_after("{wharf}91{escape}").has("Wharf 80 0 30 50")
}

test "a refused value says why, and stays to be corrected" {
  refusal = "Not changed: Wharf would have more reservations than its 9"
  expect screen_after("{wharf}9\r").any(line => line.contains(refusal))
  expect screen_after("{wharf}9\r1\r").has(no_garage)
}

test "+ and - move a number by its step, and stop at the end of its range" {
  size = "b" + right.repeat(2)
  expect screen_after("{size}++-").has("Bank Tower office 71,000 sq ft 800 199")
  expect screen_after("{size}0\r-")
    .has("Not changed: that isn't a whole number from 0 to 999,999,999.")
}

test "a name can have the letters that are keys" {
  expect screen_after("b\r{clear}quo cab\r").has("quo cab office 70,000 sq ft 800 196")
}

test "Enter steps through the uses" {
  expect screen_after("b{right}\r\r").has("Bank Tower restaurant 70,000 sq ft 800 840")
  expect screen_after("b{right}\r\r\r") == screen_after("b{right}")
}

test "the walks say which lots can be used" {
  expect screen_after("w").has("Elm Court 450 no 200 ✓ 700 far 1,000 far")
  expect screen_after("w{right}\r{clear}\r").has("Bank Tower ? 600 ✓ 1,100 far 1,400 far")
}

test "a shorter walk brings a lot into reach, unless it's not allowed" {
  grill_to_elm = "w" + down.repeat(6) + right.repeat(2)
  expect screen_after("{grill_to_elm}600\r").has(no_garage)
  expect not screen_after("{grill_to_elm}601\r").has(no_garage)
  expect not screen_after("{grill_to_elm}600\r ").has(no_garage)
}

test "spaces that are reserved out of reach are marked, and still kept from the others" {
  lines = screen_after("r{right.repeat(4)}5\r")
  expect lines.has("Bank Tower 20 0 0 ! 5")
  expect lines.has("A garage is needed: at least 16 spaces, for weekend 20:00.")
}

test "a pattern's rate and hours change the demand" {
  weekend_restaurants = "p" + right.repeat(6)
  expect screen_after("{weekend_restaurants}15\rc").has("Dock Grill 120 85 35 1 · · 70 15")
  expect screen_after("{weekend_restaurants}{down.repeat(21)}50\rc")
    .has("Dock Grill 48 48 0 · · 33 15")
}

test "a walking limit or a percentage is set for the row and the column that it's typed in" {
  var app = sample_app(), expected = sample.plan()
  _ = type_keys(edit app, "b{down.repeat(2)}{right.repeat(4)}123\r")
  _ = type_keys(edit app, "h{down}{right.repeat(4)}456\r")
  _ = type_keys(edit app, "p{down.repeat(8)}{right.repeat(2)}78\r")
  expected.district.buildings[2].reach.limit = 123
  expected.housing[1].reach.limit = 456
  expected.patterns.homes.weekday.percents[7] = 78
  expect app.draft.plan.value == expected
}

test "a garage can be tried as a new lot" {
  garage = "laGarage\r{right}11\r"
  expect screen_after(garage).has("Garage 11 0 0 11") and not screen_after(garage).has(no_garage)
  expect screen_after("{garage}w{down.repeat(6)}{right.repeat(5)}100\r").has(no_garage)
}

test "removing a building or a lot keeps the others' walks and reservations" {
  expect screen_after("b{remove}r").has("City Hall 0 10 0 0")
    and screen_after("b{remove}l").has("Main St 280 0 0 280")
  expect screen_after("l{remove}w").has("Bank Tower 600 ✓ 1,100 far 1,400 far")
  expect screen_after("l{remove}").has("Removed Main St. Press u to undo.")
}

test "the question names what's under the cursor, and shows its answers however long that is" {
  expect screen_after("b{down}x").any(line => line.contains("Remove City Hall?"))
  lines = screen_after("l\r{" Annex".repeat(400)}\rx")
  expect lines.any(line => line.contains("Remove Main St Annex"))
  expect lines.any(line => line.contains("Keep Remove"))
}

test "every screen works with no buildings, no lots or neither" {
  (no_buildings, no_lots) = ("b{remove.repeat(7)}x", "l{remove.repeat(4)}x")
  emptied = each(no_buildings, no_lots, no_buildings + no_lots)
  keys = emptied + "{each(Screen.all).key}{down}{right}+\r"
  expect screen_after(keys)[1].contains("garage is needed")
}

test "whatever keys are pressed, on a screen of any size, undo brings the first plan back" (
  choices: List<u8>,
  columns: u8,
  rows: u8,
) {
  var app = sample_app(), session = ui.Session.new((Int(columns), Int(rows)))
  _ = render(edit app, edit session)
  for choice in choices.first_items(60) {
    events = session.active_events()
    session.send_event(events[choice % events.size])
    _ = render(edit app, edit session)
  }

  while app.draft.undo() {}
  expect app.draft.plan.value == sample.plan()
}

fn names_in(app: App) -> List<Text> {
  district = app.draft.plan.district
  district.buildings.map(building => Text(building.name)) + district.lots.map(lot => Text(lot.name))
}

fn is_chosen(frame: tui.Frame, answer: Str) -> Bool {
  ui.highlighted_text(frame).lines().any(line => line.trim().ends_with(answer))
}

test "apart from undo and redo, a building or a lot goes just when Remove is chosen for it" (
  presses: Presses,
) {
  var app = App { ..sample_app(), screen: each(:buildings, :lots) }
  var session = ui.Session.new((80, 24))
  var frame = render(edit app, edit session)
  for key in presses.flat_map(press => press.keys()) {
    (before, asked) = (copy app, copy frame)
    frame = render(edit app, edit session, key)
    if session.has_quit() and not asked.text().contains("Keep") { break }

    if is_chosen(asked, "Remove") and key == "\r" {
      (was, now) = (names_in(before), names_in(app))
      gone = was.find_where(
        name => now.count(other => other == name) < was.count(other => other == name)
      )
      expect now.size == was.size - 1
      expect gone is some(at) and asked.text().contains("Remove {was[at]}?")
    } else if is_chosen(asked, "Remove") or is_chosen(asked, "Keep") {
      expect app.draft == before.draft and not session.has_quit()
      if key == left or key == right {
        expect is_chosen(frame, if key == left { "Keep" } else { "Remove" })
      } else if key == "\r" or key == escape {
        expect not frame.text().contains("Keep")
      } else {
        expect frame.text() == asked.text()
        expect ui.highlighted_text(frame) == ui.highlighted_text(asked)
      }
    } else {
      expect names_in(app).size >= names_in(before).size or key == "u" or key == "U"
      expect not is_chosen(frame, "Remove")
    }
  }
}

test "after any edits, the answers are those of the same plan just opened" (
  seed: Int,
  edits: Edits,
) {
  var app = app_of(random_plan(seed)), session = ui.Session.new((80, 24))
  for change in edits {
    _ = render(edit app, edit session, change.keys)

    // A plan that's just been opened has nothing undone, and so needs no row to say so.
    undone = undone_words(app.draft)
    var fresh_session = ui.Session.new((80, if undone is none { 24 } else { 23 }))
    for screen in "ochg".chars {
      shown = settled_screen(edit app, edit session, "{screen}")
      var fresh = App { ..app, draft: Draft.new(app.draft.plan.value) }
      expect shown.lines().filter(line => line.trim_end() != undone)
        == settled_screen(edit fresh, edit fresh_session).lines()
    }
  }
}

test "the homes that could be built on a lot have walks of their own" {
  expect screen_after("w").has("Homes on Depot 950 far 500 ✓ on site 400 ✓")
  expect screen_after("w{down.repeat(9)}{right}300\r")
    .has("Homes on Depot 300 ✓ 500 ✓ on site 400 ✓")
  expect screen_after("l{remove}aNew\rw").has("Homes on Depot 500 ✓ on site 400 ✓ ?")
}

test "? lists the keys, and Esc closes the list" {
  expect screen_after("?").any(line => line.contains("undo or redo"))
  expect screen_after("?{escape}") == screen_after("")
}

test "each screen's keys fit on its last line" {
  expect screen_after("{each(Screen.all).key}{right.repeat(2)}")[23].ends_with("? help q quit")
}

test "wherever a screen has a number for a building and a lot, it names both in full" (
  row: u8,
  column: u8,
  length: u8,
) {
  (building, lot, words) = (Int(row) % 7, Int(column) % 4, "Old ".repeat(length % 12))
  (key, first_lot_column) = each(("c", 5), ("w", 1), ("r", 1))
  var plan = sample.plan()
  for at, edit other in plan.district.buildings { other.name = "{words}Bank Building {at}" }
  for at, edit other in plan.district.lots { other.name = "{words}Parking Lot {at}" }
  var app = app_of(plan)
  keys = key + down.repeat(building) + right.repeat(first_lot_column + lot)

  // The sentence about a short group has names too, so this looks at an hour that has none.
  text = type_keys(edit app, ",,,{keys}").join(" ")
  expect text.contains(plan.district.buildings[building].name)
  expect text.contains(plan.district.lots[lot].name)
}

test "the largest numbers are shown whole, on every screen" {
  huge = "b{right}\r{right}999999999\rp{right.repeat(2)}999.99\r"
  expect screen_after("{huge}b").has("Bank Tower homes 999,999,999 homes 800 999,989,999,001")
  expect screen_after("{huge}{each(Screen.all).key}")[1]
    .starts_with("A garage is needed: at least 999,990,")
}

test "any name that a file can hold is drawn, on every screen" (name: Name, screen: Screen) {
  var plan = sample.plan()
  plan.district.buildings[6].name = name
  plan.district.lots[3].name = "{name}東京\u{301}\x1b[2J\n".repeat(3)
  var app = app_of(plan, screen)
  expect type_keys(edit app, "").size == 24
}

test "a group of long names shows when it's short, and says how many names are left out" {
  // The what-if's group has the new homes too, and the site counts as a lot only if it has spaces.
  (key, shortage, members, lots) =
    each(("o", "64 short at weekday 10:00", 8, 8), ("h", "92 short at weekday 15:00", 9, 7))
  var app = app_of(riverside())
  lines = type_keys(edit app, key)
  expect lines.any(line => line.starts_with(shortage))
  expect lines.any(line => line.contains("Short on weekday 08:00–17:00."))
  expect count_listed(lines.join(" "), shortage, " No room", "Riverside") == members
  expect count_listed(lines.join(" "), "No room", ". Short on", "Municipal") == lots
}

test "a name that fills its rows, line breaks and scattered hours leave a group's hours in view" {
  crowding = each(
    Crowding { lettering: :wide, building_length: 73 },
    Crowding { lettering: :control, building_length: 5 },
    Crowding { lettering: :words, is_short_every_other_hour: true, has_failed_to_save: true },
  )

  var app = crowding.app(0, each(:overview, :housing))
  screen = crowding.screen(edit app)
  plan = if app.screen == :housing { app.draft.plan.switched(0) } else { app.draft.plan.value }
  study = plan.study()
  expect_group(screen, study.district, study.short_groups()[0])
}

test "a garage's spaces count wherever its lot's do, but can't be reserved" {
  expect depot_garage_after("").any(line => line.ends_with("Spaces 611"))
  expect depot_garage_after("c").has("Spaces 280 170 81 80")
  expect depot_garage_after("l").has("Lot Spaces Garage Reserved Shared")
  expect depot_garage_after("l").has("Depot 70 11 0 81")
  expect depot_garage_after("r{right.repeat(3)}70\rl").has("Depot 70 11 70 11")
  expect depot_garage_after("r{right.repeat(3)}71\r")
    .any(line => line.contains("Not changed: Depot would have more reservations than its 70"))
}

test "while a garage counts, the verdict is about another, and Overview names it" {
  expect depot_garage_after("")[1] == no_other_garage
  expect depot_garage_after("").has("With garages on Depot.")
  expect depot_garage_after("{wharf}-")[1]
    == "Another garage is needed: at least 1 space, for weekend 20:00."
  expect depot_garage_after(with_annex)[1]
    == "Another garage may be needed: 28 short at weekday 10:00. Walks not entered: 4."
  expect not screen_after("").any(line => line.contains("With garages"))
}

test "e asks for a file name on Overview and Cars alone, and their key lines list it" {
  screen = each(Screen.all)
  has_key = screen is :overview | :cars
  expect screen_after("{screen.key}")[23].contains("e export") == has_key
  expect screen_after("{screen.key}e").any(line => line.contains("cars.csv")) == has_key
  expect screen_after("{screen.key}e{escape}") == screen_after("{screen.key}")
  expect screen_after("{screen.key}?").any(line => line.contains("e export the cars"))
}

fn says_undone(lines: [Text]) -> Bool { lines.any(line => line.contains("Undone")) }

test "a stray word's undo is on every screen, until it's redone or there's another change" {
  var app = sample_app()
  _ = type_keys(edit app, "l{down.repeat(2)}{right}71\r{down}91\r")
  expect type_keys(edit app, "b{right}restaurant").has(one_undone)
  for screen in Screen.all { expect type_keys(edit app, "{screen.key}").has(one_undone) }

  lines = type_keys(edit app, "u")
  expect lines.has("Undone: 2 changes. U redoes.") and lines[23].ends_with("q quit")
  redone = type_keys(edit app, "UU")
  expect not says_undone(redone) and redone[1] == no_garage
  expect type_keys(edit app, "u").has(one_undone)
  expect not says_undone(type_keys(edit app, "l{up.repeat(3)}281\r"))
}

// A slow model, which redoes until it can't.
fn undone_words(take draft: Draft) -> Text? {
  var count = 0
  while draft.redo() { count += 1 }
  match count {
    0 => none
    1 => one_undone
    else => "Undone: {count} changes. U redoes."
  }
}

type Stroke = press(Press) | change(Edit) | screen(Screen) | undo | help
type Strokes = List<Stroke> where it.size <= 12

fn Stroke.keys(self) -> List<Text> {
  match self {
    :press(press) => press.keys()
    :change(change) => [Text(change.keys)]
    :screen(screen) => ["{screen.key}"]
    :undo => ["u"]
    :help => ["?"]
  }
}

test "after any keys, the screen counts what there is to redo, and keeps its key line" (
  seed: Int,
  crowding: Crowding,
  strokes: Strokes,
) {
  var app = crowding.app(seed, :overview)
  _ = type_keys(edit app, "p{right}+++u")
  for keys in strokes.flat_map(stroke => stroke.keys()) {
    lines = type_keys(edit app, keys)
    if undone_words(app.draft) is some(words) {
      expect lines.has(words)
    } else {
      expect not says_undone(lines)
    }

    has_dialog = app.typing is not none or app.removal is not none or app.exporting is not none
    if app.notice.is_empty() and not has_dialog and not app.is_help_open {
      expect lines[23].ends_with("q quit")
    }
  }
}

test "no dialog or notice covers what's undone, however long its words are" {
  var plan = sample.plan()
  plan.district.lots[0].name = each(Lettering.all).piece.repeat(255) + "Lot"
  var app = app_of(plan)
  if each(true, false) { app.save_problem = "folder/".repeat(500) }
  keys = each("\r", "1\r", "x", "?", "r{right}\r", "g{right}{right}501\r", "g{right}{right}-")
  expect type_keys(edit app, "l{right}+u{keys}").has(one_undone)

  var exporting = App { ..app, typing: none, removal: none, is_help_open: false }
  exporting.finish_export("cars.csv", "folder/".repeat(500))
  expect type_keys(edit exporting, "").has(one_undone)
}

test "Garages and Housing show lots' names whole where they fit" {
  var app = numbered_lots("Municipal Parking Lot")
  garages_lines = type_keys(edit app, "g")
  expect garages_lines.has("Lot Room Garage Add alone Then short Proposed")
  expect garages_lines.has("Municipal Parking Lot 3 500 0 11 none 11")

  housing_lines = type_keys(edit app, "h", size: (200, 24))
  for number in 1..=4 {
    expect garages_lines.any(line => line.starts_with("Municipal Parking Lot {number} 500 "))
    expect housing_lines.any(line => line.starts_with("Municipal Parking Lot {number} parking "))
  }
}

test "where Garages or Lots has to cut the names, the cursor's is given in every column" {
  var app = numbered_lots("Municipal Surface Parking Lot No.")
  lines = type_keys(edit app, "g")
  expect lines.has("Lot Room Garage Add alone Then short Proposed")
  expect type_keys(edit app, "{each("g", "l")}{down.repeat(2)}{right.repeat(each(0..6))}")
    .any(line => line.contains("Municipal Surface Parking Lot No. 3"))
  expect lines.has("Municipal Surface Parking Lot N… 500 0 11 none 11")
}

test "wherever the cursor is, a table is in view and the screen names the cursor's row" (
  seed: Int,
  crowding: Crowding,
  listing: Listing,
) {
  // Most drawn names are far longer than a line, so this tries those around a line's length too.
  names = each(crowding, Crowding {
    ..crowding,
    building_length: crowding.building_length % 12,
    lot_length: crowding.lot_length % 12,
  })

  var app = names.app(seed, listing.screen)
  lines = names.lines(edit app)
  expect_row_named(listing, app, lines, names.size().0)
}

test "a name that just fills a line is whole in every table and column" {
  (listing, moves) = (each(Listing.all), right.repeat(each(0..7)))
  var plan = sample.plan()
  plan.district.buildings[0].name = "Bank " + "Tower ".repeat(12) + "One"
  plan.district.lots[0].name = "Main " + "Cross ".repeat(12) + "Lot"
  var app = app_of(plan, listing.screen)
  lines = type_keys(edit app, moves)
  expect_row_named(listing, app, lines, 80)
}

test "a notice with a long name in it is whole, and leaves the table in view" (crowding: Crowding) {
  (listing, keys, ending) = each(
    (Listing.lots, "{right}-", "would have more reservations than its 20 spaces."),
    (Listing.garages, "{right}-", "would have a garage larger than its room for 0."),
    (Listing.lots, remove, ". Press u to undo."),
  )

  var plan = sample.plan()
  for at, edit lot in plan.district.lots {
    lot.name = "P{at}{crowding.lettering.piece.repeat(crowding.lot_length)}"
  }

  edit first = plan.district.lots[0]
  (first.spaces, first.reserved[0], first.room, first.garage) = (21, 21, 1, 1)
  var app = app_of(plan, listing.screen)
  lines = type_keys(edit app, keys)
  expect squeezed(lines.join("")).ends_with(squeezed(ending))
  expect_row_named(listing, app, lines, 80)
}

test "Garages and Housing cut a name only once the table is as wide as the screen" (
  length: u8,
  extra_columns: u8,
) {
  (screen, last_title) = each((Screen.garages, "Proposed"), (Screen.housing, "If housing"))
  (words, columns) = ("P".repeat(length), 80 + Int(extra_columns))
  var app = App { ..numbered_lots("P{words}"), screen }, session = ui.Session.new((columns, 24))
  lines = settled_screen(edit app, edit session).lines().map(line => Text(line.trim_end()))
  top = lines.find_where(line => line.ends_with(last_title)) else panic("there's no heading")

  // The last column is kept for the marks that say there's more.
  expect lines[top + 1].starts_with("P{words} 1 ") or lines[top].size == columns - 1
}
