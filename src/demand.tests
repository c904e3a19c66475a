import ./district { Count, Reach }
import ./sample

fn building(use: Use, size: Count) -> Building {
  Building { name: "Any", use, size, reach: Reach { limit: 0, walks: [] } }
}

const weekday_morning = Time { day: :weekday, hour: 10 }
const weekend_evening = Time { day: :weekend, hour: 20 }

test "offices fill by day, and restaurants by night" {
  patterns = sample.patterns()
  office = building(:office, 100_000)
  restaurant = building(:restaurant, 10_000)
  expect patterns.cars(office, weekday_morning) == 280
  expect patterns.cars(office, weekend_evening) == 0
  expect patterns.cars(restaurant, weekday_morning) == 15
  expect patterns.cars(restaurant, weekend_evening) == 120
  expect patterns.peak_cars(office) == 280 and patterns.peak_cars(restaurant) == 120
}

test "homes are counted one by one" {
  expect sample.patterns().cars(building(:homes, 100), Time { day: :weekday, hour: 2 }) == 120
}

test "part of a car is rounded up, and an empty building brings none" {
  expect sample.patterns().cars(building(:office, 1), weekday_morning) == 1
  expect sample.patterns().peak_cars(building(each(Use.all), 0)) == 0
}

test "a rate's decimals count, and only what's left over is rounded up" {
  (use, size, rate, percent, cars) = each<(Use, Count, Rate, Percent, Cars)>(
    (:homes, 100, 1.15, 100, 115),
    (:homes, 100, 0.07, 100, 7),
    (:homes, 101, 0.07, 100, 8),
    (:homes, 1, 0.01, 1, 1),
    (:office, 80_000, 2.75, 35, 77),
    (:office, 80_001, 2.75, 35, 78),
    (:restaurant, 2500, 10.01, 40, 11),
    (:restaurant, 2500, 10.01, 0, 0),
  )

  var patterns = sample.patterns()
  patterns.of(use, :weekend) = Pattern { rate, percents: [percent; 24] }
  expect patterns.cars(building(use, size), weekend_evening) == cars
}

test "the largest building at the highest rate doesn't overflow" {
  var patterns = sample.patterns()
  patterns.of(:homes, :weekend).rate = 999.99
  expect patterns.peak_cars(building(:homes, 999_999_999)) == 999_989_999_001
}

test "each time has a place of its own" (time: Time) { expect all_times()[time.position()] == time }

expect "{Time { day: :weekend, hour: 7 }}" == "weekend 07:00"
