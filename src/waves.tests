import ./helpers { Few, Sketch, district_of }

test "with any garages, the waves alone park as many cars as trying every arrangement" (
  sketch: Sketch,
  garages: [Few; 3],
) {
  var district = sketch.district(), larger = copy sketch
  for lot, spaces in garages {
    larger.shared_spaces[lot] = min(sketch.shared_spaces[lot] + spaces, 3)
    district.lots[lot].garage = larger.shared_spaces[lot] - sketch.shared_spaces[lot]
  }

  earlier = fit.fit(sketch.district(), sketch.cars()).cars
  var parking = resumed(district, sketch.cars(), earlier)
  short = settle(district, edit parking)
  expect is_final(district, parking, short)
  expect fewest_unplaced(district, sketch.cars(), earlier) == larger.fewest_unplaced()
}

test "the count is right even if the waves can't finish" {
  // A's car is in the one shared space that B could use, and its own space stands empty.
  var district = district_of([1, 1], [[100, 100], [100, 501]])
  district.lots[1].reserved[0] = 1
  earlier = Arrangement { parked: [[1, 0], [0, 0]], unplaced: [0, 1] }
  expect fewest_unplaced(district, [1, 1], earlier) == 0
}
