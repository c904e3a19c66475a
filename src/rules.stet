// How many cars come, and what makes an arrangement of them lawful, in the brief's terms. Nothing
// here runs, and nothing here calls the code that it judges.
import ./demand { Cars, Patterns, Time }
import ./district { Building, District, Lot }

// `cars` is size × rate × the hour's percent, rounded up. A rate is for one home, or for 1,000
// square feet.
pub spec fn is_demand(patterns: Patterns, building: Building, time: Time, cars: Int) -> Bool {
  (week, size_per_rate) = match building.use {
    :office => (patterns.office, 1000)
    :homes => (patterns.homes, 1)
    :restaurant => (patterns.restaurant, 1000)
  }

  pattern = if time.day == :weekday { week.weekday } else { week.weekend }

  // The rate and the percentage are both in hundredths.
  one_car = size_per_rate * 100 * 100
  exact = building.size * pattern.rate.units * pattern.percents[time.hour]
  (cars - 1) * one_car < exact <= cars * one_car
}

// Where one hour's cars are. `parked` has a row for each building, with a number for each lot.
pub data Arrangement { parked: List<List<Int>>, unplaced: List<Int> }

pub spec fn cars_in(parked: [List<Int>], building: Int, lot: Int) -> Int {
  if 0 <= building < parked.size and 0 <= lot < parked[building].size {
    parked[building][lot]
  } else {
    0
  }
}

pub spec fn reserved_for(district: District, building: Int, lot: Int) -> Int {
  if 0 <= lot < district.lots.size and 0 <= building < district.lots[lot].reserved.size {
    district.lots[lot].reserved[building]
  } else {
    0
  }
}

// A garage's spaces count wherever its lot's do.
pub spec fn capacity(lot: Lot) -> Int { lot.spaces + lot.garage }

pub spec fn may_park(district: District, building: Int, lot: Int) -> Bool {
  if not 0 <= building < district.buildings.size { return false }
  reach = district.buildings[building].reach
  0 <= lot < reach.walks.size
    and reach.walks[lot].is_allowed
    and reach.walks[lot].feet is some(feet)
    and feet <= reach.limit
}

// A building's cars in a lot, beyond those that its reserved spaces there can hold.
pub spec fn overflow(district: District, parked: [List<Int>], building: Int, lot: Int) -> Int {
  max(cars_in(parked, building, lot) - reserved_for(district, building, lot), 0)
}

pub spec fn shared_taken(district: District, parked: [List<Int>], lot: Int) -> Int {
  range_list(0, district.buildings.size).sum(building => overflow(district, parked, building, lot))
}

// Parked and unplaced cars add up to each building's demand, and none of the numbers is negative.
pub spec fn adds_up(district: District, demand: [Cars], cars: Arrangement) -> Bool {
  demand.size == district.buildings.size
    and cars.parked.size == demand.size
    and cars.unplaced.size == demand.size
    and every building in 0..demand.size {
      cars.parked[building].size == district.lots.size
        and cars.unplaced[building] >= 0
        and cars.parked[building].sum() + cars.unplaced[building] == demand[building]
        and every lot in 0..district.lots.size { cars.parked[building][lot] >= 0 }
    }
}

// Cars are only in lots that their building may use and will walk to.
pub spec fn keeps_walking_limits(district: District, cars: Arrangement) -> Bool {
  every building in 0..district.buildings.size {
    every lot in 0..district.lots.size {
      if cars_in(cars.parked, building, lot) > 0 { may_park(district, building, lot) }
    }
  }
}

// The cars that aren't in their own building's spaces fit in the spaces that nobody has reserved.
pub spec fn keeps_reservations(district: District, cars: Arrangement) -> Bool {
  every at, lot in district.lots {
    shared_taken(district, cars.parked, at) <= capacity(lot) - lot.reserved.sum()
  }
}

pub spec fn is_lawful(district: District, demand: [Cars], cars: Arrangement) -> Bool {
  adds_up(district, demand, cars)
    and keeps_walking_limits(district, cars)
    and keeps_reservations(district, cars)
}

pub spec fn is_member(group: [Bool], building: Int) -> Bool {
  0 <= building < group.size and group[building]
}

pub spec fn overlap(first: [Bool], second: [Bool]) -> Bool {
  any building in 0..first.size { first[building] and is_member(second, building) }
}

// No building is in two of the groups.
pub spec fn are_disjoint(groups: [List<Bool>]) -> Bool {
  every later in 0..groups.size {
    every earlier in 0..later { not overlap(groups[earlier], groups[later]) }
  }
}

pub spec fn member_unplaced(group: [Bool], cars: Arrangement, building: Int) -> Int {
  if is_member(group, building) and building < cars.unplaced.size {
    cars.unplaced[building]
  } else {
    0
  }
}

// How many of a group's cars are unplaced.
pub spec fn left_out(group: [Bool], cars: Arrangement) -> Int {
  range_list(0, group.size).sum(building => member_unplaced(group, cars, building))
}

// However the cars are arranged, at least `count` of the group's are unplaced.
pub spec fn is_unavoidable(district: District, demand: [Cars], group: [Bool], count: Int) -> Bool {
  every other: Arrangement {
    if is_lawful(district, demand, other) { left_out(group, other) >= count }
  }
}

// `other` is lawful and parks as many cars, and one of those that it leaves out is the building's.
pub spec fn goes_without_instead(
  district: District,
  demand: [Cars],
  cars: Arrangement,
  building: Int,
  other: Arrangement,
) -> Bool {
  is_lawful(district, demand, other)
    and other.unplaced.sum() == cars.unplaced.sum()
    and 0 <= building < other.unplaced.size
    and other.unplaced[building] > 0
}

pub spec fn could_go_without(
  district: District,
  demand: [Cars],
  cars: Arrangement,
  building: Int,
) -> Bool {
  any other: Arrangement {
    goes_without_instead(district, demand, cars, building, other)
  }
}

// Any member could be the one to go without, so one car fewer from it would ease the shortage.
pub spec fn has_no_bystander(
  district: District,
  demand: [Cars],
  cars: Arrangement,
  group: [Bool],
) -> Bool {
  every building in 0..group.size {
    if group[building] { could_go_without(district, demand, cars, building) }
  }
}

// Both may park in some lot that has shared spaces.
pub spec fn compete(district: District, first: Int, second: Int) -> Bool {
  any at, lot in district.lots {
    capacity(lot) > lot.reserved.sum()
      and may_park(district, first, at)
      and may_park(district, second, at)
  }
}

// Some members of the group are in `part`, and none of them competes with a member that isn't.
pub spec fn splits(district: District, group: [Bool], part: [Bool]) -> Bool {
  overlap(group, part)
    and (any b in 0..group.size { group[b] and not is_member(part, b) })
    and every inside in 0..group.size {
      every outside in 0..group.size {
        if group[inside]
            and group[outside]
            and is_member(part, inside)
            and not is_member(part, outside) {
          not compete(district, inside, outside)
        }
      }
    }
}

// The group isn't two shortages that have nothing to do with each other.
pub spec fn is_connected(district: District, group: [Bool]) -> Bool {
  opaque
  every part: List<Bool> { not splits(district, group, part) }
}

// One of its walks, to a lot that has spaces, is neither entered nor forbidden.
pub spec fn has_blank_walk(district: District, building: Int) -> Bool {
  0 <= building < district.buildings.size
    and any lot, walk in district.buildings[building].reach.walks {
      walk.is_allowed
        and walk.feet is none
        and lot < district.lots.size
        and capacity(district.lots[lot]) > 0
    }
}

// No lawful arrangement leaves fewer cars unplaced.
pub spec fn parks_the_most(district: District, demand: [Cars], cars: Arrangement) -> Bool {
  every other: Arrangement {
    if is_lawful(district, demand, other) { other.unplaced.sum() >= cars.unplaced.sum() }
  }
}

// The harm that the rule about reservations must never allow: more cars in a lot than it has
// spaces.
pub proof fn no_lot_overflows(district: District, demand: [Cars], cars: Arrangement, lot: Int) {
  require district.is_sound(), is_lawful(district, demand, cars), 0 <= lot < district.lots.size
  claim range_list(0, demand.size).sum(building => cars_in(cars.parked, building, lot))
    <= capacity(district.lots[lot])

  sum_by_position(
    district.lots[lot].reserved.map(count => Int(count)),
    b => reserved_for(district, b, lot),
  )
}

pub proof fn sum_by_position(numbers: [Int], number_at: fn(Int) -> Int) {
  require every at in 0..numbers.size { number_at(at) == numbers[at] }
  claim range_list(0, numbers.size).sum(number_at) == numbers.sum()
}
