import ./crowding { Crowding, Listing, expect_row_named, squeezed }
import ./district { Name }
import ./helpers { district_of, plan_of, random_plan }
import ./keyboard { clear, down, right }
import ./plan { Plan }
import ./sessions { app_of, screen_after, type_keys }

// A dot stands for no cars.
fn number_in(cell: Cell) -> Int {
  if cell.text == "·" { return 0 }
  cell.text.replace(",", "").to_int() else panic("not a number: {cell.text}")
}

test "the numbers that are shown for any plan keep the rules" (seed: Int, time: Time) {
  study = random_plan(seed).study()
  District { buildings, lots } = study.district
  rows = cars_sheet(study, time).rows
  [all, empty_shared, empty_reserved, spaces] =
    rows[buildings.size..] else panic("there are four rows of totals")
  by_building = rows[..buildings.size]

  for at, row in by_building {
    (cars, parked, left) = (number_in(row[1]), number_in(row[2]), number_in(row[3]))
    expect row[0].text == buildings[at].name and cars == study.patterns.cars(buildings[at], time)
    expect parked + left == cars and row[5..].sum(number_in) == parked
    group = study.at(time).fit.shortages.find_where(shortage => shortage.group[at])
    expect row[4].text.to_int() == group.map(index => index + 1)
  }

  for column in 1..all.size {
    if column != 4 {
      expect number_in(all[column]) == by_building.sum(row => number_in(row[column]))
    }
  }

  for at, lot in lots {
    var in_own_spaces = 0
    for owner, row in by_building {
      in_own_spaces += min(number_in(row[5 + at]), lot.reserved[owner])
    }

    in_shared_spaces = number_in(all[5 + at]) - in_own_spaces
    expect number_in(spaces[5 + at]) == lot.spaces + lot.garage
    expect number_in(empty_reserved[5 + at]) == lot.reserved.sum() - in_own_spaces
    expect 0 <= number_in(empty_shared[5 + at]) == lot.shared_spaces() - in_shared_spaces
  }
}

test "the worst hour shows who is short, and where every car and space is" {
  lines = screen_after("c")

  // The lofts' 65 cars and the grill's 96 can only reach the 150 spaces at Depot and Wharf.
  expect lines.has("A garage is needed: at least 11 spaces, for weekend 20:00.")
  expect lines.has("Group 1 is 11 short: River Lofts, Dock Grill. No room left in Depot, Wharf.")
  expect lines.has("Dock Grill 96 85 11 1 · · 70 15")
  expect lines.has("All buildings 367 356 11 46 160 70 80")
  expect lines.has("Empty, shared 214 0 0 0") and lines.has("Empty, reserved 20 10 0 0")
}

test "the cars' screen describes the group that the cursor is in" {
  annex = "baAnnex\r{right}\r{right}10\rc"
  expect screen_after(annex).any(line => line.starts_with("Group 1 is 11 short: River Lofts"))
  expect screen_after(annex + down.repeat(7))
    .any(line => line.starts_with("Group 2 is 11 short: Annex."))
}

// The rest are about long names. long_names.tests has those that try every table.

test "the cars' screen says which lot a column is for, even if its title is cut" {
  names = "l\r{clear}Municipal Parking Lot 1\r{down}\r{clear}Municipal Parking Lot 2\r"
  expect screen_after("{names}c{down}{right.repeat(6)}").has("City Hall: Municipal Parking Lot 2")
}

test "whatever the names, the cars' screen shows its hour and how short a group is" (
  seed: Int,
  crowding: Crowding,
) {
  var app = crowding.app(seed, :cars)
  screen = crowding.screen(edit app)
  shortages = app.draft.study.at(app.time).fit.shortages
  expect screen.contains(squeezed("Cars at {app.time}."))
  expect shortages.is_empty()
    or shortages.any(shortage => screen.contains("is{shortage.cars.with_commas()}short:"))
}

// Offices of 50,000 sq ft that can all walk to lots of 50 spaces, and so are one short group.
fn one_group(building_names: [Name], lot_names: [Name]) -> Plan {
  (buildings, lots) = (building_names.size, lot_names.size)
  var district = district_of(List.filled(lots, 50), List.filled(buildings, List.filled(lots, 100)))
  for at, edit building in district.buildings {
    (building.name, building.size) = (building_names[at], 50_000)
  }

  for at, edit lot in district.lots { lot.name = lot_names[at] }
  plan_of(district, homes: 10)
}

test "a group of twenty long names leaves Cars its table, and Down reaches every row" {
  company = "of the Consolidated Mutual Life Insurance Company,"
  var app = app_of(
    one_group(
      List<Name>.filled_by(10, at => "Building {at} {company}"),
      List<Name>.filled_by(10, at => "Lot {at} {company} North"),
    )
  )

  for at in 0..14 {
    lines = type_keys(edit app, if at == 0 { "c" } else { down })
    expect lines.any(line => line.starts_with("Cars at weekday 10:00."))
    expect lines.any(line => line.starts_with("Building Demand Parked Unplaced Group"))
    expect lines.count(line => line.starts_with("Building ") and line.contains("… 140 ")) >= 5
    expect lines.any(line => line.starts_with("Group 1 is 900 short: Building 0 of the"))
    expect at >= 10 or lines.any(line => line.starts_with("Building {at} of the Con… 140 "))
    expect app.cursor().row == at
  }
}

type Dozen = Int where 0 <= it <= 12

test "whatever the names, Cars has its heading, five rows and all that its sentence has to say" (
  crowding: Crowding,
  more_buildings: Dozen,
  lots: Dozen,
  has_blank_walk: Bool,
  has_exported: Bool,
) {
  (piece, buildings) = (crowding.lettering.piece, more_buildings + 1)
  var plan = one_group(
    List<Name>.filled_by(
      buildings,
      at => "B{at.zero_pad(2)}-{piece.repeat(crowding.building_length)}",
    ),
    List<Name>.filled_by(lots, at => "P{at}{piece.repeat(crowding.lot_length)}"),
  )

  is_missing = has_blank_walk and lots > 0
  if is_missing { plan.district.buildings[0].reach.walks[0].feet = none }
  for edit building in plan.district.buildings {
    building.size = if crowding.has_large_numbers { 999_999_999 } else { 500_000 }
  }

  var app = crowding.open(plan, :cars)
  _ = crowding.lines(edit app)
  if has_exported { app.finish_export(piece.repeat(400), none) }
  lines = type_keys(edit app, "", size: crowding.size())

  // Five rows in order follow the heading. The cursor's name starts both its row and the caption.
  starts = Listing.cars.row_names(app).map(name => Text(name.cut('-').0))
  top = lines.find_where(line => line.starts_with("Building")) else panic("no heading")
  first = starts.find_where(start => lines[top + 1].starts_with(start)) else panic("no row")
  for at in 0..5 { expect lines[top + 1 + at].starts_with(starts[first + at]) }
  expect lines[top + 1..].count(line => line.starts_with(starts[app.cursor().row])) >= 2
  expect_row_named(:cars, app, lines, crowding.size().0)

  // A building that can reach no lot is a group of its own.
  (screen, shortages) = (squeezed(lines.join("")), app.draft.study.at(app.time).fit.shortages)
  at = shortages.find_where(shortage => shortage.group.get(app.cursor().row) == true) else 0
  expect screen.contains("Group{at + 1}is{shortages[at].cars.with_commas()}short:")
  expect screen.contains(squeezed("Some walks aren't entered yet."))
    == (is_missing and shortages[at].group[0])
}
