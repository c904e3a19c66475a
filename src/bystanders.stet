// Why a group names no bystander. The search adds a building only when a member could take one of
// its shared spaces, and then that building would be the one to go without. Nothing here runs.
import ./demand { Cars }
import ./district { District }
import ./rules { Arrangement, is_lawful, is_member, may_park, overflow, shared_taken }

// In `other`, the building goes without, no more cars are unplaced, and only members' cars have
// moved.
spec fn is_trade(
  district: District,
  demand: [Cars],
  ours: Arrangement,
  group: [Bool],
  building: Int,
  other: Arrangement,
) -> Bool {
  rules.goes_without_instead(district, demand, ours, building, other)
    and every b, row in ours.parked {
      is_member(group, b) or (b < other.parked.size and other.parked[b] == row)
    }
}

spec fn can_trade(
  district: District,
  demand: [Cars],
  ours: Arrangement,
  group: [Bool],
  building: Int,
) -> Bool {
  any other: Arrangement { is_trade(district, demand, ours, group, building, other) }
}

pub spec fn all_can_trade(
  district: District,
  demand: [Cars],
  ours: Arrangement,
  group: [Bool],
) -> Bool {
  opaque
  every building in 0..group.size {
    if group[building] { can_trade(district, demand, ours, group, building) }
  }
}

// A search starts from one building that has a car unplaced.
pub proof fn first_can_trade(
  district: District,
  demand: [Cars],
  ours: Arrangement,
  group: [Bool],
  start: Int,
) {
  require is_lawful(district, demand, ours), 0 <= start < demand.size, ours.unplaced[start] > 0
  require every b, is_in in group { is_in == (b == start) }
  claim all_can_trade(district, demand, ours, group)
}

// Parks `count` of the building's unplaced cars in the lot, or takes cars out if it's negative.
spec fn with_added(cars: Arrangement, building: Int, lot: Int, count: Int) -> Arrangement {
  if not (0 <= building < min(cars.parked.size, cars.unplaced.size)
      and 0 <= lot < cars.parked[building].size) {
    return cars
  }

  (parked, unplaced) = (cars.parked[building][lot] + count, cars.unplaced[building] - count)
  if not (0 <= parked <= Int.max_value() and 0 <= unplaced <= Int.max_value()) { return cars }
  Arrangement {
    parked: cars.parked.with_item_at(building, cars.parked[building].with_item_at(lot, parked)),
    unplaced: cars.unplaced.with_item_at(building, unplaced),
  }
}

proof fn adding_keeps_count(
  district: District,
  demand: [Cars],
  cars: Arrangement,
  building: Int,
  lot: Int,
  count: Int,
) {
  require rules.adds_up(district, demand, cars),
    0 <= building < demand.size,
    0 <= lot < district.lots.size
  require -cars.parked[building][lot] <= count <= cars.unplaced[building]

  spec next = with_added(cars, building, lot, count)
  claim next.parked == cars.parked.with_item_at(
    building,
    cars.parked[building].with_item_at(lot, cars.parked[building][lot] + count),
  )
  claim next.unplaced == cars.unplaced.with_item_at(building, cars.unplaced[building] - count)
  claim rules.adds_up(district, demand, next)
  claim every l in 0..district.lots.size {
    shared_taken(district, next.parked, l) - overflow(district, next.parked, building, l)
      == shared_taken(district, cars.parked, l) - overflow(district, cars.parked, building, l)
  } by {
    sum_differs_at(
      range_list(0, district.buildings.size),
      building,
      b => overflow(district, next.parked, b, l),
      b => overflow(district, cars.parked, b, l),
    )
  }
}

// The building takes one of the neighbor's shared spaces in the lot.
proof fn trade_one_space(
  district: District,
  demand: [Cars],
  ours: Arrangement,
  group: [Bool],
  other: Arrangement,
  building: Int,
  neighbor: Int,
  lot: Int,
) {
  require is_lawful(district, demand, ours), group.size == demand.size, is_member(group, building)
  require is_trade(district, demand, ours, group, building, other)
  require 0 <= neighbor < group.size, not group[neighbor], 0 <= lot < district.lots.size
  require may_park(district, building, lot), overflow(district, ours.parked, neighbor, lot) > 0
  claim can_trade(district, demand, ours, group.with_item_at(neighbor, true), neighbor)

  prove other.parked[neighbor] == ours.parked[neighbor]

  freed = with_added(other, neighbor, lot, -1)
  adding_keeps_count(district, demand, other, neighbor, lot, -1)
  taken = with_added(freed, building, lot, 1)
  adding_keeps_count(district, demand, freed, building, lot, 1)
  prove rules.keeps_walking_limits(district, taken)
  prove rules.keeps_reservations(district, taken)

  // One car left and one came, so `taken` is the arrangement in which the neighbor goes without.
  prove is_trade(district, demand, ours, group.with_item_at(neighbor, true), neighbor, taken)
}

pub proof fn neighbor_can_trade(
  district: District,
  demand: [Cars],
  ours: Arrangement,
  group: [Bool],
  building: Int,
  neighbor: Int,
  lot: Int,
) {
  require is_lawful(district, demand, ours), group.size == demand.size, is_member(group, building)
  require all_can_trade(district, demand, ours, group)
  require 0 <= neighbor < group.size, not group[neighbor], 0 <= lot < district.lots.size
  require may_park(district, building, lot), overflow(district, ours.parked, neighbor, lot) > 0

  spec larger = group.with_item_at(neighbor, true)
  claim all_can_trade(district, demand, ours, larger)

  prove can_trade(district, demand, ours, group, building)
  prove every other: Arrangement {
    if is_trade(district, demand, ours, group, building, other) {
      can_trade(district, demand, ours, larger, neighbor)
    }
  } by {
    trade_one_space(district, demand, ours, group, other, building, neighbor, lot)
  }

  prove every b in 0..group.size {
    every other: Arrangement {
      if is_trade(district, demand, ours, group, b, other) {
        is_trade(district, demand, ours, larger, b, other)
      }
    }
  }
}

pub proof fn traders_are_no_bystanders(
  district: District,
  demand: [Cars],
  ours: Arrangement,
  group: [Bool],
) {
  require all_can_trade(district, demand, ours, group)
  claim rules.has_no_bystander(district, demand, ours, group)
}
