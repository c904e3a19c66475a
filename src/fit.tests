import ./helpers { Sketch, district_of }

const far = 501

test "the shortest walk gets a lot first, and the rest go on to the next" {
  cars = fit(district_of([10, 10], [[200, 300], [100, 400]]), [8, 6]).cars
  expect cars.parked == [[4, 4], [6, 0]] and cars.unplaced == [0, 0]
}

test "a lot that's too far or not allowed stays empty" {
  var district = district_of([5, 10, 10], [[500, far, 100]])
  district.buildings[0].reach.walks[2].is_allowed = false
  cars = fit(district, [8]).cars
  expect cars.parked == [[5, 0, 0]] and cars.unplaced == [3]
}

test "an empty reserved space isn't lent to a neighbor" {
  var district = district_of([10], [[100], [100]])
  district.lots[0].reserved[0] = 6
  cars = fit(district, [1, 9]).cars
  expect cars.parked == [[1], [4]] and cars.unplaced == [0, 5]
}

test "an owner fills its reserved spaces before a nearer shared lot" {
  var district = district_of([10, 10], [[100, 400]])
  district.lots[1].reserved[0] = 3
  expect fit(district, [5]).cars.parked == [[2, 3]]
}

test "spaces that are reserved beyond their owner's walk serve nobody" {
  var district = district_of([10], [[far], [100]])
  district.lots[0].reserved[0] = 4
  expect fit(district, [4, 10]).cars.unplaced == [4, 4]
}

test "neighbors move along to make room, and no more of them than need to" {
  // C can only use P1, where A is. A can only move to P2, where B is.
  district = district_of([5, 5, 9], [[100, 200, far], [far, 100, 200], [300, far, far]])
  cars = fit(district, [5, 5, 3]).cars
  expect cars.parked == [[2, 3, 0], [0, 2, 3], [3, 0, 0]] and cars.unplaced == [0, 0, 0]
}

test "a neighbor that has to move goes to the nearest lot with room" {
  district = district_of([5, 9, 9, 9], [[100, 400, 200, 300], [300, far, far, far]])
  expect fit(district, [5, 3]).cars.parked == [[2, 0, 3, 0], [3, 0, 0, 0]]
}

test "a district with no lots or no buildings can be fitted" {
  expect fit(district_of([], [[]]), [7]).cars.unplaced == [7]
  expect fit(district_of([7], []), []).cars.unplaced.is_empty()
}

test "as many cars are parked as by trying every arrangement" (sketch: Sketch) {
  expect fit(sketch.district(), sketch.cars()).cars.unplaced.sum() == sketch.fewest_unplaced()
}

test "buildings that compete through a neighbor are one group, and others are apart" {
  // B links P1 and P2. D is short by itself, and E has room to spare.
  district = district_of(
    [5, 5, 2, 9],
    [
      [100, far, far, far],
      [200, 200, far, far],
      [far, 100, far, far],
      [far, far, 100, far],
      [300, far, far, 100],
    ],
  )
  expect fit(district, [4, 5, 4, 3, 6]).shortages == [
    Shortage { group: [true, true, true, false, false], cars: 3 },
    Shortage { group: [false, false, false, true, false], cars: 1 },
  ]
}

test "a building that fits in its reserved spaces isn't part of its neighbor's shortage" {
  var district = district_of([10], [[100], [100]])
  district.lots[0].reserved[0] = 6
  expect fit(district, [6, 5]).shortages == [Shortage { group: [false, true], cars: 1 }]
}

test "each unplaced car is in one shortage" (sketch: Sketch) {
  Fit { cars, shortages } = fit(sketch.district(), sketch.cars())
  expect shortages.sum(shortage => shortage.cars) == cars.unplaced.sum()
  expect shortages.all(shortage => shortage.cars > 0)
  for building in 0..4 {
    expect shortages.count(shortage => shortage.group[building]) <= 1
  }
}

test "a building is named just when one car fewer from it would ease the shortage" (
  sketch: Sketch,
) {
  shortages = fit(sketch.district(), sketch.cars()).shortages
  fewest = sketch.fewest_unplaced()
  for building in 0..4 {
    var smaller = copy sketch
    if smaller.demand[building] > 0 { smaller.demand[building] -= 1 }
    expect shortages.any(shortage => shortage.group[building])
      == (smaller.fewest_unplaced() < fewest)
  }
}

test "a group is all the short buildings that shared spaces link, and no others" (sketch: Sketch) {
  district = sketch.district()
  shortages = fit(district, sketch.cars()).shortages
  for Shortage { group, .. } in shortages {
    var linked = List.filled_by(4, building => group.find(true) == building)
    for _ in 0..4 {
      for lot in 0..3 {
        users = List
          .filled_by(4, building => building)
          .filter(
            building => district.buildings[building].reach.can_use(lot)
              and shortages.any(shortage => shortage.group[building])
          )
        if sketch.shared_spaces[lot] > 0 and users.any(user => linked[user]) {
          for user in users { linked[user] = true }
        }
      }
    }

    expect linked == group
  }
}
