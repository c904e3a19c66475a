import ./crowding { Crowding, expect_group, riverside, squeezed }
import ./helpers { random_plan }
import ./keyboard { clear, down, right }
import ./sample
import ./sessions {
  app_of, depot_garage_after, depot_housing, render, sample_app, screen_after, settled_screen,
  tidy_lines, type_keys, with_annex,
}

test "each lot's two columns have the garage with it as parking and as housing" (seed: Int) {
  plan = random_plan(seed)
  var draft = Draft.new(plan)
  for lot in 0..plan.housing.size { draft.work_out_what_if(lot) }
  form = housing_form(draft)
  for lot, row in form.rows {
    for (title, is_built) in [("If parking", false), ("If housing", true)] {
      var other = copy plan
      other.housing[lot].is_built = is_built
      column = form.titles.find(title) else panic("there's no column {title}")
      study = other.study()
      expect row[column]
        == :finding(wording.shortage_figure(study.worst_shortage(), study.missing_walks()))
    }
  }
}

test "a what-if names the garage and the groups, and leaves the plan alone" {
  var app = sample_app()
  lines = type_keys(edit app, depot_housing)

  // The lofts' 65 cars and the grill's 96 would have only the Wharf's 80 spaces.
  expect lines.has("If Depot becomes 30 homes, a garage needs at least 81 spaces.")
  expect lines.has("81 short at weekend 20:00: River Lofts, Dock Grill")
  expect lines.has("Depot parking 30 20 500 11 81")
  expect app.draft.plan.value == sample.plan()
}

test "a what-if describes the worst of its groups, and Overview then has them all" {
  lines = screen_after("h")
  expect lines.has("If Main St becomes 120 homes, a garage needs at least 250 spaces.")
  expect lines.has("That's the worst of 6 groups. Press space, then o, to see them all.")

  overview = screen_after("h o")
  expect overview.has("Groups that run short: 6")
  expect overview.any(line => line.starts_with("250 short at weekday 12:00"))
}

test "a lot that's made housing shows on every screen, and can be made parking again" {
  expect screen_after("{depot_housing} ").has("Depot HOUSING 30 20 500 11 81")
  lines = screen_after("{depot_housing} c")
  expect lines.has("A garage is needed: at least 81 spaces, for weekend 20:00.")
  expect lines.has("With housing on Depot.")
    and lines.any(line => line.starts_with("Homes on Depot 33 33 0"))
  expect screen_after("{depot_housing}  c") == screen_after("c")
}

test "a lot that's made housing isn't shown as parking that can be used" {
  expect screen_after("{depot_housing} w").has("Dock Grill 1,500 far 1,000 far 550 ⌂ 200 ✓")
  expect screen_after("{depot_housing} r{down}{right.repeat(3)}5\r").has("City Hall 0 10 ! 5 0")
  expect screen_after("{depot_housing} l").has("Depot 70 0 0 HOUSING")
}

test "the other lots' what-ifs fill in by themselves" {
  var app = App { ..sample_app(), screen: :housing }, session = ui.Session.new((80, 24))
  for _ in 0..4 {
    _ = render(edit app, edit session)
    session.advance(1ms)
  }

  expect app.draft.what_ifs.all(what_if => what_if is not none)
}

test "each what-if counts its own missing walks, and marks the figures that rest on them" {
  var app = sample_app(), session = ui.Session.new((80, 24))
  lines = tidy_lines(settled_screen(edit app, edit session, "{with_annex}h"))
  expect lines[5..9] == [
    "Main St parking 120 80 500 28? 265?",
    "Elm St parking 80 50 500 28? 158?",
    "Depot parking 30 20 500 28? 86?",
    "Wharf parking 40 25 500 28? 112?",
  ]

  expect lines.join(" ").contains(
    "If Main St becomes 120 homes, a garage may be needed: 265 short. Walks not entered: 3."
  )
  expect screen_after("{with_annex}h ")
    .join(" ")
    .contains("If Main St stays parking, a garage may be needed: 28 short. Walks not entered: 4.")
}

test "a lot that's housing loses its garage, and each what-if is worded for its own plan" {
  expect depot_garage_after("h")
    .has("If Main St becomes 120 homes, another garage needs at least 239 spaces.")
  expect depot_garage_after(depot_housing)
    .has("If Depot becomes 30 homes, a garage needs at least 81 spaces.")
  expect depot_garage_after("{with_annex}h")
    .join(" ")
    .contains("homes, another garage may be needed")

  lines = depot_garage_after("{depot_housing} ")
  expect lines[1] == "A garage is needed: at least 81 spaces, for weekend 20:00."
  expect lines.has("If Depot stays parking, no other garage is needed.")
  expect depot_garage_after("{depot_housing} ot") == screen_after("{depot_housing} ot")
  expect depot_garage_after("{depot_housing} l").has("Depot 70 11 0 HOUSING")
}

// The rest are about long names. long_names.tests has those that try other screens too.

test "a lot's long name is cut to keep all of Housing's columns, and is whole in its what-if" {
  lines = screen_after("l\r{clear}Church Street Lot\rh")
  expect lines.has("Lot Now Homes Own spaces Walk limit If parking If housing")
  expect lines.has("Church Street … parking 120 80 500 11 250")
  expect lines.any(line => line.starts_with("If Church Street Lot becomes 120 homes"))
}

test "whatever the names, a what-if shows how short it is, and when, below a whole table" (
  seed: Int,
  crowding: Crowding,
) {
  var app = crowding.app(seed, :housing)
  screen = crowding.screen(edit app)
  lot = app.cursor().row
  if lot >= app.draft.plan.housing.size { return }

  study = app.draft.plan.switched(lot).study()
  if study.short_groups().first() is some(short) { expect_group(screen, study.district, short) }
  if study.missing_walks() > 0 {
    garage = study.worst_shortage().with_commas()
    expect screen.contains(squeezed("{garage} short. Walks not entered: {study.missing_walks()}."))
  }

  if not crowding.has_large_numbers {
    expect screen.contains("LotNowHomesOwnspacesWalklimitIfparkingIfhousing")
  }
}

test "Housing's columns all fit with the largest numbers below a million" {
  var plan = riverside()
  for edit site in plan.housing {
    (site.homes, site.own_spaces, site.reach.limit) = (999_999, 999_999, 999_999)
  }

  plan.district.buildings[0].reach.walks[1].feet = none
  var app = app_of(plan)
  expect type_keys(edit app, "h").has("Municipal Su… parking 999,999 999,999 999,999 64? 199,868?")
}
