import ./sample

test "a lot can be used up to the walking limit, if it's allowed and its distance is known" {
  walks = [Walk { feet: 500 }, Walk { feet: 501 }, Walk { feet: 1, is_allowed: false }, Walk {}]
  reach = Reach { limit: 500, walks: copy walks[..] }
  expect reach.can_use(0)
  expect not reach.can_use(each(1, 2, 3))
}

test "every space of a lot can be reserved, but no more" {
  var district = sample.district()
  district.lots[0] = Lot { name: "Yard", spaces: 10, reserved: [4, 6, 0, 0, 0, 0, 0] }
  district.check()
  district.lots[0].reserved[2] = 1
  expect district.check() fails :overbooked("Yard", 10)
}

test "a district whose lists don't line up is refused" {
  var district = sample.district()
  district.lots[0].reserved.clear()
  expect district.check() fails :wrong_reservation_count(_)
  district.buildings[0].reach.walks.clear()
  expect district.check() fails :wrong_walk_count(_)
}

test "a garage can fill its room, but no more" {
  var district = sample.district()
  district.lots[2].garage = 500
  district.check()
  district.lots[2].room = 499
  expect district.check() fails :garage_too_large("Depot", 499)
}
