import ./helpers { random_plan }

// A dot stands for no cars.
fn number_in(cell: Cell) -> Int {
  if cell.text == "·" { return 0 }
  cell.text.replace(",", "").to_int() else panic("not a number: {cell.text}")
}

test "the numbers that are shown for any plan keep the rules" (seed: Int, time: Time) {
  study = random_plan(seed).study()
  District { buildings, lots } = study.district
  rows = cars_sheet(study, time).rows
  [all, empty_shared, empty_reserved, spaces] =
    rows[buildings.size..] else panic("there are four rows of totals")
  by_building = rows[..buildings.size]

  for at, row in by_building {
    (cars, parked, left) = (number_in(row[1]), number_in(row[2]), number_in(row[3]))
    expect row[0].text == buildings[at].name and cars == study.patterns.cars(buildings[at], time)
    expect parked + left == cars and row[5..].sum(number_in) == parked
    group = study.at(time).fit.shortages.find_where(shortage => shortage.group[at])
    expect row[4].text.to_int() == group.map(index => index + 1)
  }

  for column in 1..all.size {
    if column != 4 {
      expect number_in(all[column]) == by_building.sum(row => number_in(row[column]))
    }
  }

  for at, lot in lots {
    var in_own_spaces = 0
    for owner, row in by_building {
      in_own_spaces += min(number_in(row[5 + at]), lot.reserved[owner])
    }

    in_shared_spaces = number_in(all[5 + at]) - in_own_spaces
    expect number_in(spaces[5 + at]) == lot.spaces + lot.garage
    expect number_in(empty_reserved[5 + at]) == lot.reserved.sum() - in_own_spaces
    expect 0 <= number_in(empty_shared[5 + at]) == lot.shared_spaces() - in_shared_spaces
  }
}
