// Why a shortage is real. If a group fills every space that it can reach, and no outsider is in the
// shared ones, then no other arrangement parks more of its cars. Nothing here runs.
import ./demand { Cars }
import ./district { District }
import ./rules {
  Arrangement, cars_in, is_lawful, is_member, left_out, may_park, overflow, reserved_for,
  shared_taken,
}

// The lot has no room for the building, and everyone in its shared spaces is in the group.
pub spec fn is_blocked(
  district: District,
  parked: [List<Int>],
  group: [Bool],
  building: Int,
  lot: Int,
) -> Bool {
  is_full_for(district, parked, building, lot) and holds_only(district, parked, group, lot)
}

pub spec fn is_full_for(district: District, parked: [List<Int>], building: Int, lot: Int) -> Bool {
  0 <= lot < district.lots.size
    and cars_in(parked, building, lot) >= reserved_for(district, building, lot)
    and shared_taken(district, parked, lot)
      == rules.capacity(district.lots[lot]) - district.lots[lot].reserved.sum()
}

pub spec fn holds_only(district: District, parked: [List<Int>], group: [Bool], lot: Int) -> Bool {
  every other in 0..district.buildings.size {
    if overflow(district, parked, other, lot) > 0 { is_member(group, other) }
  }
}

pub spec fn is_stuck(district: District, parked: [List<Int>], group: [Bool]) -> Bool {
  group.size == district.buildings.size and every building in 0..group.size {
    every lot in 0..district.lots.size {
      if group[building] and may_park(district, building, lot) {
        is_blocked(district, parked, group, building, lot)
      }
    }
  }
}

pub spec fn member_cars(group: [Bool], cars: Arrangement, building: Int, lot: Int) -> Int {
  if is_member(group, building) { cars_in(cars.parked, building, lot) } else { 0 }
}

pub spec fn group_in_lot(group: [Bool], cars: Arrangement, lot: Int) -> Int {
  range_list(0, group.size).sum(building => member_cars(group, cars, building, lot))
}

spec fn member_parked(group: [Bool], cars: Arrangement, lot_count: Int, building: Int) -> Int {
  range_list(0, lot_count).sum(lot => member_cars(group, cars, building, lot))
}

// No lot can hold more of a stuck group's cars than it does already.
proof fn lot_holds_no_more(
  district: District,
  demand: [Cars],
  ours: Arrangement,
  other: Arrangement,
  group: [Bool],
  lot: Int,
) {
  require is_lawful(district, demand, ours), is_lawful(district, demand, other)
  require is_stuck(district, ours.parked, group), 0 <= lot < district.lots.size
  claim group_in_lot(group, other, lot) <= group_in_lot(group, ours, lot)

  buildings = range_list(0, group.size)
  if buildings.first_where(b => is_member(group, b) and may_park(district, b, lot)) is some(user) {
    prove is_blocked(district, ours.parked, group, user, lot)
    prove shared_taken(district, other.parked, lot) <= shared_taken(district, ours.parked, lot)

    // A member can only gain cars here by taking more of the shared spaces.
    sum_le(
      buildings,
      b => member_cars(group, other, b, lot) + overflow(district, ours.parked, b, lot),
      b => member_cars(group, ours, b, lot) + overflow(district, other.parked, b, lot),
    )
  } else {
    // No member may park here, so neither arrangement has any of their cars in it.
    sum_le(buildings, b => member_cars(group, other, b, lot), b => member_cars(group, ours, b, lot))
  }
}

pub spec fn member_demand(group: [Bool], demand: [Cars], building: Int) -> Int {
  if is_member(group, building) and building < demand.size { demand[building] } else { 0 }
}

// The group's cars in every lot, and those left out, add up to its demand.
pub proof fn group_adds_up(district: District, demand: [Cars], cars: Arrangement, group: [Bool]) {
  require rules.adds_up(district, demand, cars), group.size == demand.size
  claim range_list(0, district.lots.size).sum(lot => group_in_lot(group, cars, lot))
      + left_out(group, cars)
    == range_list(0, group.size).sum(b => member_demand(group, demand, b))

  lot_count = district.lots.size
  prove every b in 0..group.size {
    member_parked(group, cars, lot_count, b) + rules.member_unplaced(group, cars, b)
      == member_demand(group, demand, b)
  }

  sum_by_rows_or_columns(
    range_list(0, group.size),
    range_list(0, lot_count),
    (b, lot) => member_cars(group, cars, b, lot),
    b => member_parked(group, cars, lot_count, b),
    lot => group_in_lot(group, cars, lot),
  )
}

proof fn no_rearrangement_helps(
  district: District,
  demand: [Cars],
  ours: Arrangement,
  other: Arrangement,
  group: [Bool],
) {
  require is_lawful(district, demand, ours), is_lawful(district, demand, other)
  require is_stuck(district, ours.parked, group)
  claim left_out(group, other) >= left_out(group, ours)

  lots = range_list(0, district.lots.size)
  prove every lot in lots {
    group_in_lot(group, other, lot) <= group_in_lot(group, ours, lot)
  } by {
    lot_holds_no_more(district, demand, ours, other, group, lot)
  }

  group_adds_up(district, demand, ours, group)
  group_adds_up(district, demand, other, group)
}

pub proof fn stuck_is_unavoidable(
  district: District,
  demand: [Cars],
  ours: Arrangement,
  group: [Bool],
) {
  require is_lawful(district, demand, ours), is_stuck(district, ours.parked, group)
  claim rules.is_unavoidable(district, demand, group, left_out(group, ours))

  prove every other: Arrangement {
    if is_lawful(district, demand, other) { left_out(group, other) >= left_out(group, ours) }
  } by {
    no_rearrangement_helps(district, demand, ours, other, group)
  }
}

pub spec fn is_in_any(groups: [List<Bool>], building: Int) -> Bool {
  any group in groups { is_member(group, building) }
}

// Stuck groups are stuck together too, so if they have every unplaced car, the total can't fall.
pub proof fn stuck_is_best(
  district: District,
  demand: [Cars],
  ours: Arrangement,
  groups: [List<Bool>],
) {
  require is_lawful(district, demand, ours),
    every group in groups { is_stuck(district, ours.parked, group) }
  require every building, count in ours.unplaced {
    if count > 0 { is_in_any(groups, building) }
  }

  claim rules.parks_the_most(district, demand, ours)

  buildings = range_list(0, demand.size)
  together = buildings.map(building => is_in_any(groups, building))
  prove is_stuck(district, ours.parked, together)
  rules.sum_by_position(ours.unplaced, b => rules.member_unplaced(together, ours, b))
  prove every other: Arrangement {
    if is_lawful(district, demand, other) { other.unplaced.sum() >= ours.unplaced.sum() }
  } by {
    no_rearrangement_helps(district, demand, ours, other, together)
    rules.sum_by_position(other.unplaced, b => other.unplaced.get(b) else 0)
    sum_le(
      buildings,
      b => rules.member_unplaced(together, other, b),
      b => other.unplaced.get(b) else 0,
    )
  }
}

// Some member has a car unplaced.
pub spec fn is_short(cars: Arrangement, group: [Bool]) -> Bool {
  any building, count in cars.unplaced { count > 0 and is_member(group, building) }
}

pub proof fn short_leaves_some_out(cars: Arrangement, group: [Bool]) {
  require is_short(cars, group), every count in cars.unplaced { count >= 0 }
  claim left_out(group, cars) > 0
}

// If disjoint groups have every unplaced car, their shortages add up to the total.
pub proof fn shortages_add_up(
  district: District,
  demand: [Cars],
  cars: Arrangement,
  groups: [List<Bool>],
) {
  require rules.adds_up(district, demand, cars), rules.are_disjoint(groups)
  require every group in groups { group.size == demand.size }
  require every building, count in cars.unplaced {
    if count > 0 { is_in_any(groups, building) }
  }

  claim groups.sum(group => left_out(group, cars)) == cars.unplaced.sum()

  sum_by_rows_or_columns(
    groups,
    range_list(0, demand.size),
    (group, b) => rules.member_unplaced(group, cars, b),
    group => left_out(group, cars),
    b => cars.unplaced.get(b) else 0,
  )
}
