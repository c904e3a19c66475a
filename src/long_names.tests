// What long or odd names must leave in view, on several screens at once. The tests of just one
// screen are with that screen.
import extra/term_ui as ui
import ./app { App, Screen }
import ./crowding {
  Crowding, Lettering, Listing, count_listed, expect_group, expect_row_named, numbered_lots,
  riverside, squeezed,
}
import ./district { Name }
import ./keyboard { down, remove, right }
import ./sample
import ./sessions { app_of, one_undone, settled_screen, type_keys }

test "any name that a file can hold is drawn, on every screen" (name: Name, screen: Screen) {
  var plan = sample.plan()
  plan.district.buildings[6].name = name
  plan.district.lots[3].name = "{name}東京\u{301}\x1b[2J\n".repeat(3)
  var app = app_of(plan, screen)
  expect type_keys(edit app, "").size == 24
}

test "a group of long names shows when it's short, and says how many names are left out" {
  // The what-if's group has the new homes too, and the site counts as a lot only if it has spaces.
  (key, shortage, members, lots) =
    each(("o", "64 short at weekday 10:00", 8, 8), ("h", "92 short at weekday 15:00", 9, 7))
  var app = app_of(riverside())
  lines = type_keys(edit app, key)
  expect lines.any(line => line.starts_with(shortage))
  expect lines.any(line => line.contains("Short on weekday 08:00–17:00."))
  expect count_listed(lines.join(" "), shortage, " No room", "Riverside") == members
  expect count_listed(lines.join(" "), "No room", ". Short on", "Municipal") == lots
}

test "a name that fills its rows, line breaks and scattered hours leave a group's hours in view" {
  crowding = each(
    Crowding { lettering: :wide, building_length: 73 },
    Crowding { lettering: :control, building_length: 5 },
    Crowding { lettering: :words, is_short_every_other_hour: true, has_failed_to_save: true },
  )

  var app = crowding.app(0, each(:overview, :housing))
  screen = crowding.screen(edit app)
  plan = if app.screen == :housing { app.draft.plan.switched(0) } else { app.draft.plan.value }
  study = plan.study()
  expect_group(screen, study.district, study.short_groups()[0])
}

test "wherever a screen has a number for a building and a lot, it names both in full" (
  row: u8,
  column: u8,
  length: u8,
) {
  (building, lot, words) = (Int(row) % 7, Int(column) % 4, "Old ".repeat(length % 12))
  (key, first_lot_column) = each(("c", 5), ("w", 1), ("r", 1))
  var plan = sample.plan()
  for at, edit other in plan.district.buildings { other.name = "{words}Bank Building {at}" }
  for at, edit other in plan.district.lots { other.name = "{words}Parking Lot {at}" }
  var app = app_of(plan)
  keys = key + down.repeat(building) + right.repeat(first_lot_column + lot)

  // The sentence about a short group has names too, so this looks at an hour that has none.
  text = type_keys(edit app, ",,,{keys}").join(" ")
  expect text.contains(plan.district.buildings[building].name)
  expect text.contains(plan.district.lots[lot].name)
}

test "wherever the cursor is, a table is in view and the screen names the cursor's row" (
  seed: Int,
  crowding: Crowding,
  listing: Listing,
) {
  // Most drawn names are far longer than a line, so this tries those around a line's length too.
  names = each(crowding, Crowding {
    ..crowding,
    building_length: crowding.building_length % 12,
    lot_length: crowding.lot_length % 12,
  })

  var app = names.app(seed, listing.screen)
  lines = names.lines(edit app)
  expect_row_named(listing, app, lines, names.size().0)
}

test "a name that just fills a line is whole in every table and column" {
  (listing, moves) = (each(Listing.all), right.repeat(each(0..7)))
  var plan = sample.plan()
  plan.district.buildings[0].name = "Bank " + "Tower ".repeat(12) + "One"
  plan.district.lots[0].name = "Main " + "Cross ".repeat(12) + "Lot"
  var app = app_of(plan, listing.screen)
  lines = type_keys(edit app, moves)
  expect_row_named(listing, app, lines, 80)
}

test "a notice with a long name in it is whole, and leaves the table in view" (crowding: Crowding) {
  (listing, keys, ending) = each(
    (Listing.lots, "{right}-", "would have more reservations than its 20 spaces."),
    (Listing.garages, "{right}-", "would have a garage larger than its room for 0."),
    (Listing.lots, remove, ". Press u to undo."),
  )

  var plan = sample.plan()
  for at, edit lot in plan.district.lots {
    lot.name = "P{at}{crowding.lettering.piece.repeat(crowding.lot_length)}"
  }

  edit first = plan.district.lots[0]
  (first.spaces, first.reserved[0], first.room, first.garage) = (21, 21, 1, 1)
  var app = app_of(plan, listing.screen)
  lines = type_keys(edit app, keys)
  expect squeezed(lines.join("")).ends_with(squeezed(ending))
  expect_row_named(listing, app, lines, 80)
}

test "no dialog or notice covers what's undone, however long its words are" {
  var plan = sample.plan()
  plan.district.lots[0].name = each(Lettering.all).piece.repeat(255) + "Lot"
  var app = app_of(plan)
  if each(true, false) { app.save_problem = "folder/".repeat(500) }
  keys = each("\r", "1\r", "x", "?", "r{right}\r", "g{right}{right}501\r", "g{right}{right}-")
  expect type_keys(edit app, "l{right}+u{keys}").has(one_undone)

  var exporting = App { ..app, dialog: none, notice: "" }
  exporting.finish_export("cars.csv", "folder/".repeat(500))
  expect type_keys(edit exporting, "").has(one_undone)
}

test "Garages and Housing show lots' names whole where they fit" {
  var app = numbered_lots("Municipal Parking Lot")
  garages_lines = type_keys(edit app, "g")
  expect garages_lines.has("Lot Room Garage Add alone Then short Proposed")
  expect garages_lines.has("Municipal Parking Lot 3 500 0 11 none 11")

  housing_lines = type_keys(edit app, "h", size: (200, 24))
  for number in 1..=4 {
    expect garages_lines.any(line => line.starts_with("Municipal Parking Lot {number} 500 "))
    expect housing_lines.any(line => line.starts_with("Municipal Parking Lot {number} parking "))
  }
}

test "where Garages or Lots has to cut the names, the cursor's is given in every column" {
  var app = numbered_lots("Municipal Surface Parking Lot No.")
  lines = type_keys(edit app, "g")
  expect lines.has("Lot Room Garage Add alone Then short Proposed")
  expect type_keys(edit app, "{each("g", "l")}{down.repeat(2)}{right.repeat(each(0..6))}")
    .any(line => line.contains("Municipal Surface Parking Lot No. 3"))
  expect lines.has("Municipal Surface Parking Lot N… 500 0 11 none 11")
}

test "Garages and Housing cut a name only once the table is as wide as the screen" (
  length: u8,
  extra_columns: u8,
) {
  (screen, last_title) = each((Screen.garages, "Proposed"), (Screen.housing, "If housing"))
  (words, columns) = ("P".repeat(length), 80 + Int(extra_columns))
  var app = App { ..numbered_lots("P{words}"), screen }, session = ui.Session.new((columns, 24))
  lines = settled_screen(edit app, edit session).lines().map(line => Text(line.trim_end()))
  top = lines.find_where(line => line.ends_with(last_title)) else panic("there's no heading")

  // The last column is kept for the marks that say there's more.
  expect lines[top + 1].starts_with("P{words} 1 ") or lines[top].size == columns - 1
}
