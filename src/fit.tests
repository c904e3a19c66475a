import ./helpers { district_of }

const far = 501

test "the shortest walk gets a lot first, and the rest go on to the next" {
  cars = park_nearest_first(district_of([10, 10], [[200, 300], [100, 400]]), [8, 6]).cars
  expect cars.parked == [[4, 4], [6, 0]] and cars.unplaced == [0, 0]
}

test "a lot that's too far or not allowed stays empty" {
  var district = district_of([5, 10, 10], [[500, far, 100]])
  district.buildings[0].reach.walks[2].is_allowed = false
  cars = park_nearest_first(district, [8]).cars
  expect cars.parked == [[5, 0, 0]] and cars.unplaced == [3]
}

test "an empty reserved space isn't lent to a neighbor" {
  var district = district_of([10], [[100], [100]])
  district.lots[0].reserved[0] = 6
  cars = park_nearest_first(district, [1, 9]).cars
  expect cars.parked == [[1], [4]] and cars.unplaced == [0, 5]
}

test "an owner fills its reserved spaces before a nearer shared lot" {
  var district = district_of([10, 10], [[100, 400]])
  district.lots[1].reserved[0] = 3
  expect park_nearest_first(district, [5]).cars.parked == [[2, 3]]
}

test "spaces that are reserved beyond their owner's walk serve nobody" {
  var district = district_of([10], [[far], [100]])
  district.lots[0].reserved[0] = 4
  expect park_nearest_first(district, [4, 10]).cars.unplaced == [4, 4]
}
