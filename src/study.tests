import ./district { Count, Lot, Walk }
import ./helpers { district_of }
import ./sample

// An office that peaks at 280 cars and a restaurant that peaks at 120, beside one lot.
fn office_and_restaurant(spaces: Count) -> Study {
  var district = district_of([spaces], [[100], [100]])
  district.buildings[0].size = 100_000
  district.buildings[1].use = :restaurant
  district.buildings[1].size = 10_000
  Study.of(district, sample.patterns())
}

fn weekday(hour: demand.Hour) -> Time { Time { day: :weekday, hour } }

test "sharing needs fewer spaces than the separate needs add up to" {
  study = office_and_restaurant(327)
  expect study.separate_needs() == 400
  expect study.busiest_hour().time == weekday(12) and study.busiest_hour().demand == [252, 75]
  expect study.garage_spaces() == 0 and study.short_groups().is_empty()
}

test "one space fewer needs a garage of one" {
  expect office_and_restaurant(326).garage_spaces() == 1
}

test "a group is listed once, with all of its hours and the first of its worst" {
  expect office_and_restaurant(320).short_groups() == [
    ShortGroup {
      group: [true, true],
      times: [weekday(12), weekday(13), weekday(14)],
      worst: weekday(12),
      cars: 7,
    },
  ]
}

test "the worst hour is the first of those that tie" {
  var district = district_of([0], [[100]])
  district.buildings[0].size = 100_000
  expect Study.of(district, sample.patterns()).worst_hour().time == weekday(10)
}

// The sample, with a garage that everyone can walk to.
fn with_garage(spaces: Count) -> Study {
  var district = sample.district()
  district.lots.push(Lot { name: "Garage", spaces, reserved: List.filled(7, 0) })
  for edit building in district.buildings { building.reach.walks.push(Walk { feet: 0 }) }
  Study.of(district, sample.patterns())
}

test "a garage of the size that's named is just enough" {
  needed = Study.of(sample.district(), sample.patterns()).garage_spaces()
  expect needed > 0
  expect with_garage(needed).garage_spaces() == 0 and with_garage(needed - 1).garage_spaces() == 1
}

test "an empty district needs no garage" {
  expect Study.of(District {}, sample.patterns()).garage_spaces() == 0
}
