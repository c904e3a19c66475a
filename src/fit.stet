// Fits one hour's cars into the lots. It parks them nearest first, and then makes room for those
// that are left by moving others along, as a maximum flow does with augmenting paths.
import ./bottleneck { is_in_any, is_short, is_stuck }
import ./bystanders
import ./connected
import ./demand { Cars }
import ./district { District }
import ./parking { Parking }
import ./rules { Arrangement }

// Says for each building of the district whether it's a member.
pub type Group = List<Bool>

// Buildings that compete for the same full lots, and how many of their cars can't park. Which
// member goes without is arbitrary, but the number for the whole group isn't.
pub data Shortage { group: Group, cars: Int }

pub data Fit { cars: Arrangement, shortages: List<Shortage> }

// A building, and a lot for its cars.
data Step { building: Size, lot: Size }

type Search =
  // Each building takes shared spaces from the next, and the last one's lot has room.
  | chain(List<Step>)
  // No room can be made by moving any of these buildings' cars.
  | stuck(Group)

// The arrangement is lawful and parks as many cars as any. Every unplaced car is in just one
// shortage, and no shortage is empty, can be eased, names a bystander or is really two.
pub spec fn Fit.is_right(self, district: District, demand: [Cars]) -> Bool {
  rules.is_lawful(district, demand, @cars)
    and rules.parks_the_most(district, demand, @cars)
    and (every building, count in @cars.unplaced {
      if count > 0 {
        any shortage in @shortages { rules.is_member(shortage.group, building) }
      }
    })
    and rules.are_disjoint(@shortages.map(shortage => shortage.group))
    and @shortages.sum(shortage => shortage.cars) == @cars.unplaced.sum()
    and every shortage in @shortages {
      shortage.group.size == district.buildings.size
        and shortage.cars > 0
        and shortage.cars == rules.left_out(shortage.group, @cars)
        and rules.is_unavoidable(district, demand, shortage.group, shortage.cars)
        and is_stuck(district, @cars.parked, shortage.group)
        and rules.has_no_bystander(district, demand, @cars, shortage.group)
        and rules.is_connected(district, shortage.group)
    }
}

pub fn fit(district: District, demand: [Cars]) -> Fit {
  proved require district.is_sound() and demand.size == district.buildings.size
  claim result.is_right(district, demand)

  var parking = park_nearest_first(district, demand)
  loop {
    // The groups that are reported come from a round in which no car moved.
    var groups = List<Group>(), has_moved = false
    for building in 0..demand.size {
      while parking.cars.unplaced[building] > 0 and not groups.any(group => group[building]) {
        invariant has_moved or explains(district, parking.cars, groups, building)
        invariant has_moved or every b in 0..demand.size {
          if is_in_any(groups, b) { rules.could_go_without(district, demand, parking.cars, b) }
        }

        match search(district, parking, building) {
          :chain(steps) => {
            shift(district, edit parking, steps)
            has_moved = true
          }
          :stuck(group) => groups = merged(groups, group)
        }
      }
    }

    if not has_moved {
      proof bottleneck.stuck_is_best(district, demand, parking.cars, groups)
      proof bottleneck.shortages_add_up(district, demand, parking.cars, groups)
      return Fit { cars: parking.cars, shortages: shortages(district, parking, groups) }
    }
  }
}

// What holds of each group that a search finds, and of two that overlap once they're joined.
spec fn is_shortage(district: District, cars: Arrangement, group: [Bool]) -> Bool {
  opaque
  is_short(cars, group)
    and is_stuck(district, cars.parked, group)
    and rules.is_connected(district, group)
}

spec fn are_shortages(district: District, cars: Arrangement, groups: [Group]) -> Bool {
  every group in groups { is_shortage(district, cars, group) }
}

// The groups are separate shortages, and have each of the first `count` buildings that has an
// unplaced car.
spec fn explains(district: District, cars: Arrangement, groups: [Group], count: Int) -> Bool {
  rules.are_disjoint(groups)
    and are_shortages(district, cars, groups)
    and every building, unplaced in cars.unplaced {
      if building < count and unplaced > 0 { is_in_any(groups, building) }
    }
}

// Owners fill their reserved spaces, and then the shortest walks get the shared ones.
fn park_nearest_first(district: District, demand: [Cars]) -> Parking {
  proved require district.is_sound() and demand.size == district.buildings.size
  claim result.is_sound(district) and result.demand == demand

  var parking = Parking.new(district, demand)
  steps = steps_by_distance(district)
  for Step { building, lot } in steps {
    parking.park(district, building, lot, district.lots[lot].reserved[building])
  }

  for Step { building, lot } in steps { parking.park(district, building, lot, demand[building]) }

  parking
}

fn steps_by_distance(district: District) -> List<Step> {
  var walks = List<(Int, Step)>()
  for at, building in district.buildings {
    for lot, walk in building.reach.walks {
      if building.reach.can_use(lot) and walk.feet is some(feet) {
        walks.push((feet, Step { building: at, lot }))
      }
    }
  }

  walks.sort_by_int(((feet, _)) => feet)
  walks.map(((_, step)) => step)
}

// Looks breadth first for a way to make room for `start`, so that few others have to move.
fn search(district: District, parking: Parking, start: Size) -> Search {
  proved require parking.is_sound(district)
  proved require start < parking.demand.size and parking.cars.unplaced[start] > 0
  claim if result is :stuck(group) {
    is_shortage(district, parking.cars, group)
      and group.size == district.buildings.size
      and rules.is_member(group, start)
      and rules.has_no_bystander(district, parking.demand, parking.cars, group)
  }

  spec parked = parking.cars.parked
  var is_reached = List.filled(district.buildings.size, false)
  var displaced_by = List<Step?>.filled(district.buildings.size, none)
  var is_lot_tried = List.filled(district.lots.size, false)
  var queue: List<Size> = [start], next: Size = 0
  is_reached[start] = true
  proof bystanders.first_can_trade(district, parking.demand, parking.cars, is_reached, start)
  while next < queue.size {
    invariant belong_together(district, parking, is_reached)
    invariant every b in queue { b < is_reached.size and is_reached[b] }
    invariant is_reached[start] and next <= queue.size
    invariant every b, reached in is_reached {
      if reached { queue.has(b) }
    }

    invariant every l, tried in is_lot_tried {
      if tried { bottleneck.holds_only(district, parked, is_reached, l) }
    }

    invariant every at in 0..next { is_tried(district, parked, is_lot_tried, queue[at]) }

    building = queue[next]
    if nearest_room(district, parking, building) is some(lot) {
      return :chain(chain_to(Step { building, lot }, displaced_by))
    }

    for lot in 0..district.lots.size {
      invariant every l in 0..lot {
        if rules.may_park(district, building, l) { is_lot_tried[l] }
      }

      if is_lot_tried[lot] or not district.buildings[building].reach.can_use(lot) { continue }
      for other in 0..district.buildings.size {
        if not is_reached[other] and parking.overflow(district, other, lot) > 0 {
          proof bystanders.neighbor_can_trade(
            district, parking.demand, parking.cars, is_reached, building, other, lot,
          )
          proof connected.stays_with_neighbor(
            district, parking.demand, parking.cars, is_reached, building, other, lot,
          )
          is_reached[other] = true
          displaced_by[other] = Step { building, lot }
          queue.push(other)
        }
      }

      is_lot_tried[lot] = true
    }

    next += 1
  }

  proof bystanders.traders_are_no_bystanders(district, parking.demand, parking.cars, is_reached)
  :stuck(is_reached)
}

fn nearest_room(district: District, parking: Parking, building: Size) -> Size? {
  proved require parking.is_sound(district)
  claim if result is none {
    every lot in 0..district.lots.size {
      if rules.may_park(district, building, lot) {
        bottleneck.is_full_for(district, parking.cars.parked, building, lot)
      }
    }
  }

  var nearest: Size? = none, shortest = Int.max_value()
  for lot, walk in district.buildings[building].reach.walks {
    invariant if nearest is none {
      shortest == Int.max_value() and every l in 0..lot {
        if rules.may_park(district, building, l) {
          bottleneck.is_full_for(district, parking.cars.parked, building, l)
        }
      }
    }

    if parking.open_spaces(district, building, lot) > 0
        and walk.feet is some(feet)
        and feet < shortest {
      (nearest, shortest) = (lot, feet)
    }
  }

  nearest
}

fn chain_to(last: Step, displaced_by: [Step?]) -> List<Step> {
  var steps: List<Step> = [last]
  while displaced_by[steps[steps.size - 1].building] is some(step) { steps.push(step) }
  steps.reversed()
}

// Moves as many cars along the chain as its narrowest link allows.
fn shift(district: District, edit parking: Parking, steps: [Step]) {
  proved require parking.is_sound(district)
  claim parking.is_sound(district) and parking.demand == old parking.demand

  (first, last) = (steps[0], steps[steps.size - 1])
  var count = min(
    parking.cars.unplaced[first.building],
    parking.open_spaces(district, last.building, last.lot),
  )
  for at in 1..steps.size {
    count = min(count, parking.overflow(district, steps[at].building, steps[at - 1].lot))
  }

  for at in 1..steps.size {
    parking.unpark(district, steps[at].building, steps[at - 1].lot, count)
  }

  for Step { building, lot } in steps { parking.park(district, building, lot, count) }
}

// Adds a group, joining it with any that share a building with it.
fn merged(groups: [Group], found: Group) -> List<Group> {
  proved require every group in groups { group.size == found.size }
  claim every group in result { group.size == found.size }
  claim every at in 0..found.size {
    is_in_any(result, at) == (found[at] or is_in_any(groups, at))
  }

  claim if rules.are_disjoint(groups) { rules.are_disjoint(result) }
  claim every district: District {
    every cars: Arrangement {
      if is_shortage(district, cars, found) and are_shortages(district, cars, groups) {
        are_shortages(district, cars, result)
      }
    }
  }

  var apart = List<Group>(), joined = copy found
  for done, group in groups {
    invariant joined.size == found.size and every at in 0..found.size {
      if found[at] { joined[at] }
    }

    // Each building is where it was, or in `joined`. This is spelled out to keep the search short.
    invariant every at in 0..found.size {
      (joined[at] or is_in_any(apart, at)) == (found[at] or is_in_any(groups[..done], at))
    }

    if (any at in 0..found.size { found[at] and group[at] }) {
      joined = union(joined, group)
    } else {
      apart.push(group)
    }
  }

  apart + [joined]
}

fn union(first: Group, second: Group) -> Group {
  proved require first.size == second.size and rules.overlap(first, second)
  claim result.size == first.size
    and every at, is_in in result { is_in == (first[at] or second[at]) }
  claim every district: District {
    every cars: Arrangement {
      if is_shortage(district, cars, first) and is_shortage(district, cars, second) {
        is_shortage(district, cars, result)
      }
    }
  } by {
    connected.stays_when_joined(district, first, second, result)
  }

  List.filled_by(first.size, at => first[at] or second[at])
}

fn shortages(district: District, parking: Parking, groups: [Group]) -> List<Shortage> {
  proved require parking.is_sound(district)
  proved require are_shortages(district, parking.cars, groups)
  claim result.size == groups.size and every at, shortage in result {
    shortage.group == groups[at]
      and shortage.cars > 0
      and shortage.cars == rules.left_out(shortage.group, parking.cars)
      and rules.is_unavoidable(district, parking.demand, shortage.group, shortage.cars)
  }

  prove every group in groups {
    rules.is_unavoidable(district, parking.demand, group, rules.left_out(group, parking.cars))
  } by {
    bottleneck.stuck_is_unavoidable(district, parking.demand, parking.cars, group)
  }

  prove every group in groups { rules.left_out(group, parking.cars) > 0 } by {
    bottleneck.short_leaves_some_out(parking.cars, group)
  }

  groups.map(group => Shortage { group, cars: unplaced_in(group, parking.cars) })
}

fn unplaced_in(group: Group, cars: Arrangement) -> Int {
  claim result == rules.left_out(group, cars)

  var total = 0
  for building, is_member in group {
    if is_member { total += cars.unplaced[building] }
  }

  total
}

// Each lot that the building may use is full for it, and has been searched for cars to move.
spec fn is_tried(
  district: District,
  parked: [List<Int>],
  is_lot_tried: [Bool],
  building: Int,
) -> Bool {
  every lot, tried in is_lot_tried {
    if rules.may_park(district, building, lot) {
      tried and bottleneck.is_full_for(district, parked, building, lot)
    }
  }
}

// Each building that a search has reached could go without, and is linked to the others.
spec fn belong_together(district: District, parking: Parking, is_reached: [Bool]) -> Bool {
  bystanders.all_can_trade(district, parking.demand, parking.cars, is_reached)
    and rules.is_connected(district, is_reached)
}
