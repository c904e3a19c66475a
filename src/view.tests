import ./crowding {
  Crowding, Lettering, Listing, count_listed, expect_group, expect_row_named, numbered_lots,
  riverside, squeezed,
}
import ./district { Name }
import ./draft { Draft }
import ./helpers { random_plan }
import ./keyboard { Edit, Edits, Press, down, remove, right, shift_tab, up }
import ./sample
import ./sessions {
  app_of, depot_garage_after, depot_housing, no_garage, no_other_garage, one_undone, render,
  sample_app, screen_after, settled_screen, type_keys, wharf, with_annex,
}

fn time_after(keys: Str) -> Text {
  var app = sample_app()
  _ = type_keys(edit app, keys)
  "{app.time}"
}

test "keys step through the hours of both days" {
  expect time_after(",") == "weekend 19:00" and time_after("....") == "weekday 00:00"
  expect time_after("d") == "weekday 20:00" and time_after("d..t") == "weekend 20:00"
}

test "Tab and Shift-Tab go around the screens" {
  var app = sample_app()
  _ = type_keys(edit app, "\t")
  expect app.screen == :cars
  _ = type_keys(edit app, "{shift_tab}{shift_tab}")
  expect app.screen == Screen.all.last()
}

test "a shortage of just one car is shown" {
  lines = screen_after("{wharf}90\ro,,")
  expect lines.has("A garage is needed: at least 1 space, for weekend 20:00.")
  expect lines.any(line => line.ends_with("─▲─!!──"))
  expect screen_after("{wharf}90\r{depot_housing}").has("Depot parking 30 20 500 1 71")
}

test "every screen works with no buildings, no lots or neither" {
  (no_buildings, no_lots) = ("b{remove.repeat(7)}x", "l{remove.repeat(4)}x")
  emptied = each(no_buildings, no_lots, no_buildings + no_lots)
  keys = emptied + "{each(Screen.all).key}{down}{right}+\r"
  expect screen_after(keys)[1].contains("garage is needed")
}

test "whatever keys are pressed, on a screen of any size, undo brings the first plan back" (
  choices: List<u8>,
  columns: u8,
  rows: u8,
) {
  var app = sample_app(), session = ui.Session.new((Int(columns), Int(rows)))
  _ = render(edit app, edit session)
  for choice in choices.first_items(60) {
    events = session.active_events()
    session.send_event(events[choice % events.size])
    _ = render(edit app, edit session)
  }

  while app.draft.undo() {}
  expect app.draft.plan.value == sample.plan()
}

test "after any edits, the answers are those of the same plan just opened" (
  seed: Int,
  edits: Edits,
) {
  var app = app_of(random_plan(seed)), session = ui.Session.new((80, 24))
  for change in edits {
    _ = render(edit app, edit session, change.keys)

    // A plan that's just been opened has nothing undone, and so needs no row to say so.
    undone = undone_words(app.draft)
    var fresh_session = ui.Session.new((80, if undone is none { 24 } else { 23 }))
    for screen in "ochg".chars {
      shown = settled_screen(edit app, edit session, "{screen}")
      var fresh = App { ..app, draft: Draft.new(app.draft.plan.value) }
      expect shown.lines().filter(line => line.trim_end() != undone)
        == settled_screen(edit fresh, edit fresh_session).lines()
    }
  }
}

test "each screen's keys fit on its last line" {
  expect screen_after("{each(Screen.all).key}{right.repeat(2)}")[23].ends_with("? help q quit")
}

test "wherever a screen has a number for a building and a lot, it names both in full" (
  row: u8,
  column: u8,
  length: u8,
) {
  (building, lot, words) = (Int(row) % 7, Int(column) % 4, "Old ".repeat(length % 12))
  (key, first_lot_column) = each(("c", 5), ("w", 1), ("r", 1))
  var plan = sample.plan()
  for at, edit other in plan.district.buildings { other.name = "{words}Bank Building {at}" }
  for at, edit other in plan.district.lots { other.name = "{words}Parking Lot {at}" }
  var app = app_of(plan)
  keys = key + down.repeat(building) + right.repeat(first_lot_column + lot)

  // The sentence about a short group has names too, so this looks at an hour that has none.
  text = type_keys(edit app, ",,,{keys}").join(" ")
  expect text.contains(plan.district.buildings[building].name)
  expect text.contains(plan.district.lots[lot].name)
}

test "the largest numbers are shown whole, on every screen" {
  huge = "b{right}\r{right}999999999\rp{right.repeat(2)}999.99\r"
  expect screen_after("{huge}b").has("Bank Tower homes 999,999,999 homes 800 999,989,999,001")
  expect screen_after("{huge}{each(Screen.all).key}")[1]
    .starts_with("A garage is needed: at least 999,990,")
}

test "any name that a file can hold is drawn, on every screen" (name: Name, screen: Screen) {
  var plan = sample.plan()
  plan.district.buildings[6].name = name
  plan.district.lots[3].name = "{name}東京\u{301}\x1b[2J\n".repeat(3)
  var app = app_of(plan, screen)
  expect type_keys(edit app, "").size == 24
}

test "a group of long names shows when it's short, and says how many names are left out" {
  // The what-if's group has the new homes too, and the site counts as a lot only if it has spaces.
  (key, shortage, members, lots) =
    each(("o", "64 short at weekday 10:00", 8, 8), ("h", "92 short at weekday 15:00", 9, 7))
  var app = app_of(riverside())
  lines = type_keys(edit app, key)
  expect lines.any(line => line.starts_with(shortage))
  expect lines.any(line => line.contains("Short on weekday 08:00–17:00."))
  expect count_listed(lines.join(" "), shortage, " No room", "Riverside") == members
  expect count_listed(lines.join(" "), "No room", ". Short on", "Municipal") == lots
}

test "a name that fills its rows, line breaks and scattered hours leave a group's hours in view" {
  crowding = each(
    Crowding { lettering: :wide, building_length: 73 },
    Crowding { lettering: :control, building_length: 5 },
    Crowding { lettering: :words, is_short_every_other_hour: true, has_failed_to_save: true },
  )

  var app = crowding.app(0, each(:overview, :housing))
  screen = crowding.screen(edit app)
  plan = if app.screen == :housing { app.draft.plan.switched(0) } else { app.draft.plan.value }
  study = plan.study()
  expect_group(screen, study.district, study.short_groups()[0])
}

test "while a garage counts, the verdict is about another, and Overview names it" {
  expect depot_garage_after("")[1] == no_other_garage
  expect depot_garage_after("").has("With garages on Depot.")
  expect depot_garage_after("{wharf}-")[1]
    == "Another garage is needed: at least 1 space, for weekend 20:00."
  expect depot_garage_after(with_annex)[1]
    == "Another garage may be needed: 28 short at weekday 10:00. Walks not entered: 4."
  expect not screen_after("").any(line => line.contains("With garages"))
}

fn says_undone(lines: [Text]) -> Bool { lines.any(line => line.contains("Undone")) }

test "a stray word's undo is on every screen, until it's redone or there's another change" {
  var app = sample_app()
  _ = type_keys(edit app, "l{down.repeat(2)}{right}71\r{down}91\r")
  expect type_keys(edit app, "b{right}restaurant").has(one_undone)
  for screen in Screen.all { expect type_keys(edit app, "{screen.key}").has(one_undone) }

  lines = type_keys(edit app, "u")
  expect lines.has("Undone: 2 changes. U redoes.") and lines[23].ends_with("q quit")
  redone = type_keys(edit app, "UU")
  expect not says_undone(redone) and redone[1] == no_garage
  expect type_keys(edit app, "u").has(one_undone)
  expect not says_undone(type_keys(edit app, "l{up.repeat(3)}281\r"))
}

// A slow model, which redoes until it can't.
fn undone_words(take draft: Draft) -> Text? {
  var count = 0
  while draft.redo() { count += 1 }
  match count {
    0 => none
    1 => one_undone
    else => "Undone: {count} changes. U redoes."
  }
}

type Stroke = press(Press) | change(Edit) | screen(Screen) | undo | help
type Strokes = List<Stroke> where it.size <= 12

fn Stroke.keys(self) -> List<Text> {
  match self {
    :press(press) => press.keys()
    :change(change) => [Text(change.keys)]
    :screen(screen) => ["{screen.key}"]
    :undo => ["u"]
    :help => ["?"]
  }
}

test "after any keys, the screen counts what there is to redo, and keeps its key line" (
  seed: Int,
  crowding: Crowding,
  strokes: Strokes,
) {
  var app = crowding.app(seed, :overview)
  _ = type_keys(edit app, "p{right}+++u")
  for keys in strokes.flat_map(stroke => stroke.keys()) {
    lines = type_keys(edit app, keys)
    if undone_words(app.draft) is some(words) {
      expect lines.has(words)
    } else {
      expect not says_undone(lines)
    }

    has_dialog = app.typing is not none or app.removal is not none or app.exporting is not none
    if app.notice.is_empty() and not has_dialog and not app.is_help_open {
      expect lines[23].ends_with("q quit")
    }
  }
}

test "no dialog or notice covers what's undone, however long its words are" {
  var plan = sample.plan()
  plan.district.lots[0].name = each(Lettering.all).piece.repeat(255) + "Lot"
  var app = app_of(plan)
  if each(true, false) { app.save_problem = "folder/".repeat(500) }
  keys = each("\r", "1\r", "x", "?", "r{right}\r", "g{right}{right}501\r", "g{right}{right}-")
  expect type_keys(edit app, "l{right}+u{keys}").has(one_undone)

  var exporting = App { ..app, typing: none, removal: none, is_help_open: false }
  exporting.finish_export("cars.csv", "folder/".repeat(500))
  expect type_keys(edit exporting, "").has(one_undone)
}

test "Garages and Housing show lots' names whole where they fit" {
  var app = numbered_lots("Municipal Parking Lot")
  garages_lines = type_keys(edit app, "g")
  expect garages_lines.has("Lot Room Garage Add alone Then short Proposed")
  expect garages_lines.has("Municipal Parking Lot 3 500 0 11 none 11")

  housing_lines = type_keys(edit app, "h", size: (200, 24))
  for number in 1..=4 {
    expect garages_lines.any(line => line.starts_with("Municipal Parking Lot {number} 500 "))
    expect housing_lines.any(line => line.starts_with("Municipal Parking Lot {number} parking "))
  }
}

test "where Garages or Lots has to cut the names, the cursor's is given in every column" {
  var app = numbered_lots("Municipal Surface Parking Lot No.")
  lines = type_keys(edit app, "g")
  expect lines.has("Lot Room Garage Add alone Then short Proposed")
  expect type_keys(edit app, "{each("g", "l")}{down.repeat(2)}{right.repeat(each(0..6))}")
    .any(line => line.contains("Municipal Surface Parking Lot No. 3"))
  expect lines.has("Municipal Surface Parking Lot N… 500 0 11 none 11")
}

test "wherever the cursor is, a table is in view and the screen names the cursor's row" (
  seed: Int,
  crowding: Crowding,
  listing: Listing,
) {
  // Most drawn names are far longer than a line, so this tries those around a line's length too.
  names = each(crowding, Crowding {
    ..crowding,
    building_length: crowding.building_length % 12,
    lot_length: crowding.lot_length % 12,
  })

  var app = names.app(seed, listing.screen)
  lines = names.lines(edit app)
  expect_row_named(listing, app, lines, names.size().0)
}

test "a name that just fills a line is whole in every table and column" {
  (listing, moves) = (each(Listing.all), right.repeat(each(0..7)))
  var plan = sample.plan()
  plan.district.buildings[0].name = "Bank " + "Tower ".repeat(12) + "One"
  plan.district.lots[0].name = "Main " + "Cross ".repeat(12) + "Lot"
  var app = app_of(plan, listing.screen)
  lines = type_keys(edit app, moves)
  expect_row_named(listing, app, lines, 80)
}

test "a notice with a long name in it is whole, and leaves the table in view" (crowding: Crowding) {
  (listing, keys, ending) = each(
    (Listing.lots, "{right}-", "would have more reservations than its 20 spaces."),
    (Listing.garages, "{right}-", "would have a garage larger than its room for 0."),
    (Listing.lots, remove, ". Press u to undo."),
  )

  var plan = sample.plan()
  for at, edit lot in plan.district.lots {
    lot.name = "P{at}{crowding.lettering.piece.repeat(crowding.lot_length)}"
  }

  edit first = plan.district.lots[0]
  (first.spaces, first.reserved[0], first.room, first.garage) = (21, 21, 1, 1)
  var app = app_of(plan, listing.screen)
  lines = type_keys(edit app, keys)
  expect squeezed(lines.join("")).ends_with(squeezed(ending))
  expect_row_named(listing, app, lines, 80)
}

test "Garages and Housing cut a name only once the table is as wide as the screen" (
  length: u8,
  extra_columns: u8,
) {
  (screen, last_title) = each((Screen.garages, "Proposed"), (Screen.housing, "If housing"))
  (words, columns) = ("P".repeat(length), 80 + Int(extra_columns))
  var app = App { ..numbered_lots("P{words}"), screen }, session = ui.Session.new((columns, 24))
  lines = settled_screen(edit app, edit session).lines().map(line => Text(line.trim_end()))
  top = lines.find_where(line => line.ends_with(last_title)) else panic("there's no heading")

  // The last column is kept for the marks that say there's more.
  expect lines[top + 1].starts_with("P{words} 1 ") or lines[top].size == columns - 1
}
