import ./demand { Time }
import ./helpers { random_plan }
import ./plan { Plan }
import ./sample

const night = Time { day: :weekday, hour: 3 }

test "with nothing built, the district is as it was" {
  expect sample.plan().study().district == sample.district()
}

test "a lot's spaces and reservations go, and its homes bring cars" {
  var plan = sample.plan()
  plan.housing[3] = Housing { ..plan.housing[3], is_built: true, homes: 10, own_spaces: 0 }
  study = plan.study()
  expect study.district.lots[3].spaces == 0 and study.district.buildings[7].name == "Homes on Wharf"

  // The lofts' 72 cars and 12 new ones have only the 70 spaces at Depot.
  expect study.at(night).unplaced() == 14
}

test "the spaces on a site serve only its own residents" {
  var plan = sample.plan()
  plan.housing[3] = Housing { ..plan.housing[3], is_built: true, homes: 10, own_spaces: 500 }
  study = plan.study()
  expect study.at(night).fit.cars.parked.map(row => row[3]) == [0, 0, 0, 0, 0, 0, 0, 12]
  expect study.at(night).unplaced() == 2
}

test "any lots can be built on, and nobody else can then use them" (is_built: [Bool; 4]) {
  var plan = sample.plan()
  for at, edit site in plan.housing { site.is_built = is_built[at] }
  district = plan.study().district
  expect district.buildings.size == 7 + is_built.count(built => built)
  for at, lot in district.lots {
    users = district.buildings.filter(building => building.reach.can_use(at))
    if is_built[at] {
      expect users.map(user => user.name) == [name_on(lot.name)]
      expect lot.spaces == plan.housing[at].own_spaces and lot.shared_spaces() == 0
    } else {
      expect lot.spaces == plan.district.lots[at].spaces
      expect lot.shared_spaces() == plan.district.lots[at].shared_spaces()
    }
  }
}

// What a planner would do without the Housing screen: enter the homes as a building and their own
// spaces as a lot that only they have a walk to, and then remove the old lots.
fn built_by_hand(take plan: Plan) -> Plan {
  sites = copy plan.housing
  for lot, site in sites {
    if not site.is_built { continue }
    plan.housing[lot].is_built = false
    plan.add_building()
    plan.add_lot()
    edit homes = plan.district.buildings.last() else panic("it was just added")
    (homes.use, homes.size, homes.reach.limit) = (:homes, site.homes, site.reach.limit)
    for other, walk in site.reach.walks { homes.reach.walks[other] = walk }
    homes.reach.walks[plan.housing.size - 1] = Walk { feet: 0 }
    plan.district.lots[plan.housing.size - 1].spaces = site.own_spaces
  }

  for lot, site in reverse sites {
    if site.is_built { plan.remove_lot(lot) }
  }

  plan
}

test "any plan's housing gives the same answers as entering it by hand" (seed: Int) {
  plan = random_plan(seed)
  (built, by_hand) = (plan.study(), built_by_hand(plan).study())
  for time in demand.all_times() {
    expect built.at(time).demand == by_hand.at(time).demand
    expect built.at(time).unplaced() == by_hand.at(time).unplaced()
  }
}

test "a flaw isn't hidden by building on the lot" {
  var plan = sample.plan()
  plan.housing[3].is_built = true
  plan.district.lots[3].spaces = 29
  expect plan.study() fails :overbooked("Wharf", 29)
}

test "housing has to line up with the lots" {
  var plan = sample.plan()
  plan.housing[0].reach.walks.clear()
  expect plan.study() fails :wrong_walk_count("Homes on Main St")
  plan.housing.clear()
  expect plan.study() fails :wrong_housing_count
}
