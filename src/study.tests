import ./district { Count, Lot, Walk }
import ./helpers { district_of, random_plan }
import ./sample

// An office that peaks at 280 cars and a restaurant that peaks at 120, beside one lot.
fn office_and_restaurant(spaces: Count) -> Study {
  var district = district_of([spaces], [[100], [100]])
  district.buildings[0].size = 100_000
  district.buildings[1].use = :restaurant
  district.buildings[1].size = 10_000
  Study.of(district, sample.patterns())
}

fn weekday(hour: demand.Hour) -> Time { Time { day: :weekday, hour } }

test "sharing needs fewer spaces than the separate needs add up to" {
  study = office_and_restaurant(327)
  expect study.separate_needs() == 400
  expect study.busiest_hour().time == weekday(12) and study.busiest_hour().demand == [252, 75]
  expect study.worst_shortage() == 0 and study.short_groups().is_empty()
}

test "one space fewer needs a garage of one" {
  expect office_and_restaurant(326).worst_shortage() == 1
}

test "a group is listed once, with all of its hours and the first of its worst" {
  expect office_and_restaurant(320).short_groups() == [
    ShortGroup {
      group: [true, true],
      times: [weekday(12), weekday(13), weekday(14)],
      worst: weekday(12),
      cars: 7,
    },
  ]
}

test "groups are listed worst first, and a building can be in several at different hours" {
  // The office and the restaurant share a lot, and the ten homes have none.
  var district = district_of([100], [[100], [100], [501]])
  district.buildings[0].size = 100_000
  (district.buildings[1].use, district.buildings[1].size) = (:restaurant, 10_000)
  (district.buildings[2].use, district.buildings[2].size) = (:homes, 10)
  groups = Study.of(district, sample.patterns()).short_groups()
  expect groups.map(short => (short.group, "{short.worst}", short.cars)) == [
    ([true, true, false], "weekday 12:00", 227),
    ([false, true, false], "weekend 19:00", 20),
    ([false, false, true], "weekday 00:00", 12),
  ]
}

test "the worst hour is the first of those that tie" {
  var district = district_of([0], [[100]])
  district.buildings[0].size = 100_000
  expect Study.of(district, sample.patterns()).worst_hour().time == weekday(10)
}

// Adds a lot that everyone can walk to.
fn with_lot_for_all(study: Study, spaces: Count) -> Study {
  var district = copy study.district
  district.lots.push(Lot {
    name: "Garage",
    spaces,
    reserved: List.filled(district.buildings.size, 0),
  })

  for edit building in district.buildings { building.reach.walks.push(Walk { feet: 0 }) }
  Study.of(district, study.patterns)
}

test "a garage of the size that's named is just enough" {
  study = Study.of(sample.district(), sample.patterns())
  needed = study.worst_shortage()
  expect needed > 0
  expect with_lot_for_all(study, needed).worst_shortage() == 0
  expect with_lot_for_all(study, needed - 1).worst_shortage() == 1
}

test "for any plan, a garage of the size that's named is just enough" (seed: Int) {
  study = random_plan(seed).study()
  needed = study.worst_shortage()
  expect with_lot_for_all(study, needed).worst_shortage() == 0
  if needed > 0 {
    expect with_lot_for_all(study, needed - 1).worst_shortage() == 1
  }
}

test "an empty district needs no garage" {
  expect Study.of(District {}, sample.patterns()).worst_shortage() == 0
}

test "in any plan, a garage is just like more spaces in its lot" (seed: Int) {
  plan = random_plan(seed)
  var paved = copy plan
  for edit lot in paved.district.lots { (lot.spaces, lot.garage) = (lot.spaces + lot.garage, 0) }
  expect plan.study().hours == paved.study().hours
  expect plan.study().missing_walks() == paved.study().missing_walks()
}

test "the largest lot can have the largest garage" {
  var district = district_of([999_999_999], [[100]])
  (district.lots[0].room, district.lots[0].garage) = (999_999_999, 999_999_999)
  (district.buildings[0].use, district.buildings[0].size) = (:homes, 999_999_999)
  expect Study.of(district, sample.patterns()).worst_shortage() == 0
}
