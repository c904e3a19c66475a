import ./crowding { Crowding, count_listed, expect_group, riverside, squeezed }
import ./keyboard { down, left, right }
import ./sessions { app_of, sample_app, screen_after, type_keys, wharf }

test "the overview compares separate needs with shared ones, and lists the groups" {
  lines = screen_after("")
  expect lines.has("Separate needs add up to 762 spaces. Shared, the peak is 570 (weekday 12:00).")
  expect lines.has("11 short at weekend 20:00: River Lofts, Dock Grill")
  expect lines.has("No room left in Depot, Wharf. Short on weekend 19:00–23:00.")
  expect lines.any(line => line.ends_with("Restaurants 204"))
  expect lines.any(line => line.ends_with("─!▲!!─"))
}

test "Left and Right go around both days, and no group is listed once every car parks" {
  var app = sample_app()
  for (keys, time) in [
    (right.repeat(3), "weekend 23:00"),
    (Text(right), "weekday 00:00"),
    (Text(left), "weekend 23:00"),
  ] {
    expect type_keys(edit app, keys).any(line => line.ends_with("At {time}"))
  }

  expect type_keys(edit app, "c").has("Every car is parked.")
  expect type_keys(edit app, "{wharf}91\ro").has("No group of buildings runs short.")
}

test "Enter on a group shows its cars at its worst hour" {
  expect screen_after("d.\r").any(line => line.starts_with("Cars at weekend 20:00."))
}

test "Enter shows the group that's selected, and not the first" {
  lines = screen_after("baAnnex\r{right.repeat(2)}10000\ro{down}\r")
  expect lines.has("Group 1 is 11 short: River Lofts, Dock Grill. No room left in Depot, Wharf.")
}

test "a new building can't park until it has a walk" {
  lines = screen_after("baAnnex\r{right.repeat(2)}10000\ro")
  expect lines.has("28 short at weekday 10:00: Annex")
  expect lines.any(line => line.starts_with("No lot is in reach."))
}

// The rest are about long names. long_names.tests has those that try Housing too.

test "whatever the names, the selected group shows how short it is, and when" (
  seed: Int,
  crowding: Crowding,
) {
  var app = crowding.app(seed, :overview)
  screen = crowding.screen(edit app)
  expect screen.contains(squeezed(wording.verdict(app.draft.study)))
  if app.draft.study.short_groups().get(app.cursor().row) is some(short) {
    expect_group(screen, app.draft.study.district, short)
  }
}

test "Overview says how many garages it has no room to name" {
  var plan = riverside()
  for edit lot in plan.district.lots { lot.garage = 1 }
  var app = app_of(plan)
  text = type_keys(edit app, "").join(" ")
  expect count_listed(text, "With garages on", ". Separate", "Municipal") == 8
}

test "however long an export's name is, its notice is whole and leaves the group in view" (
  seed: Int,
  crowding: Crowding,
) {
  var app = crowding.app(seed, :overview)
  app.finish_export(crowding.lettering.piece.repeat(400), none)
  screen = squeezed(type_keys(edit app, "").join(""))
  study = app.draft.study
  expect screen.contains("Exported{48 * study.district.buildings.size}rowsto")
  expect screen.contains("….Walksnotentered:") == (study.missing_walks() > 0)
  if study.short_groups().first() is some(short) { expect_group(screen, study.district, short) }
}
