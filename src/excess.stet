// Why an hour is short by the largest excess of any group. No arrangement leaves out less than a
// group's excess, and one in which the group is stuck leaves out just that. Nothing here runs.
import ./bottleneck { group_in_lot, is_in_any, is_stuck, member_cars }
import ./demand { Cars }
import ./district { Count, District }
import ./fit { Fit }
import ./garage_rules {
  differ_in_garages, excess, is_enlarged, leaves, own_spaces, reaches, relief, relief_at,
  usable_spaces,
}
import ./rules { Arrangement, is_lawful, is_member, left_out, overflow }

// The group has every unplaced car, and no room can be made for it.
pub spec fn is_final(district: District, demand: [Cars], cars: Arrangement, group: [Bool]) -> Bool {
  is_lawful(district, demand, cars)
    and is_stuck(district, cars.parked, group)
    and every building, count in cars.unplaced {
      if count > 0 { is_member(group, building) }
    }
}

// No group's excess is more than `count`, and some group's is just that.
pub spec fn is_short_by(district: District, demand: [Cars], count: Int) -> Bool {
  (every group: List<Bool> {
    if group.size == demand.size { excess(district, demand, group) <= count }
  })
    and any group: List<Bool> {
      group.size == demand.size and excess(district, demand, group) == count
    }
}

proof fn lot_holds_its_usable_spaces(
  district: District,
  demand: [Cars],
  cars: Arrangement,
  group: [Bool],
  lot: Int,
) {
  require is_lawful(district, demand, cars),
    group.size == demand.size,
    0 <= lot < district.lots.size
  claim group_in_lot(group, cars, lot) <= usable_spaces(district, group, lot)
  claim if is_stuck(district, cars.parked, group) {
    group_in_lot(group, cars, lot) == usable_spaces(district, group, lot)
  }

  buildings = range_list(0, group.size)
  if reaches(district, group, lot) {
    sum_le(
      buildings,
      b => member_cars(group, cars, b, lot),
      b => own_spaces(district, group, b, lot) + overflow(district, cars.parked, b, lot),
    )
    if is_stuck(district, cars.parked, group) {
      sum_same(
        buildings,
        b => member_cars(group, cars, b, lot),
        b => own_spaces(district, group, b, lot) + overflow(district, cars.parked, b, lot),
      )
    }
  } else {
    sum_same(buildings, b => member_cars(group, cars, b, lot), _ => 0)
  }
}

proof fn excess_is_left_out(district: District, demand: [Cars], cars: Arrangement, group: [Bool]) {
  require is_lawful(district, demand, cars), group.size == demand.size
  claim excess(district, demand, group) <= left_out(group, cars)
  claim if is_stuck(district, cars.parked, group) {
    excess(district, demand, group) == left_out(group, cars)
  }

  lots = range_list(0, district.lots.size)
  prove every lot in lots {
    group_in_lot(group, cars, lot) <= usable_spaces(district, group, lot)
      and if is_stuck(district, cars.parked, group) {
        group_in_lot(group, cars, lot) == usable_spaces(district, group, lot)
      }
  } by {
    lot_holds_its_usable_spaces(district, demand, cars, group, lot)
  }

  bottleneck.group_adds_up(district, demand, cars, group)
}

pub proof fn final_is_short_by(
  district: District,
  demand: [Cars],
  cars: Arrangement,
  short: List<Bool>,
) {
  require is_final(district, demand, cars, short)
  claim is_short_by(district, demand, cars.unplaced.sum())

  prove every group: List<Bool> {
    if group.size == demand.size { excess(district, demand, group) <= cars.unplaced.sum() }
  } by {
    excess_is_left_out(district, demand, cars, group)
  }

  excess_is_left_out(district, demand, cars, short)
}

pub proof fn fit_is_short_by(district: District, demand: [Cars], hour: Fit) {
  require hour.is_right(district, demand)
  claim is_short_by(district, demand, hour.cars.unplaced.sum())

  groups = hour.shortages.map(shortage => shortage.group)
  together = range_list(0, demand.size).map(building => is_in_any(groups, building))
  prove is_stuck(district, hour.cars.parked, together)
  final_is_short_by(district, demand, hour.cars, together)
}

// A garage takes its spaces off the excess of each group that can use it.
pub proof fn garages_relieve(
  before: District,
  added: [Count],
  after: District,
  demand: [Cars],
  group: [Bool],
) {
  require differ_in_garages(before, after), added.size == before.lots.size
  require every at, lot in before.lots { after.lots[at].garage <= lot.garage + added[at] }
  claim excess(after, demand, group) >= excess(before, demand, group) - relief(before, added, group)
  claim if is_enlarged(before, added, after) {
    excess(after, demand, group) == excess(before, demand, group) - relief(before, added, group)
  }

  lots = range_list(0, before.lots.size)
  prove every lot in lots {
    usable_spaces(after, group, lot)
      == usable_spaces(before, group, lot)
        + if reaches(before, group, lot) {
          after.lots[lot].garage - before.lots[lot].garage
        } else {
          0
        }
  }
}

pub proof fn enlarged_is_short_by(
  before: District,
  added: [Count],
  after: District,
  demand: [Cars],
  count: Int,
) {
  require is_enlarged(before, added, after), is_short_by(after, demand, count)
  claim leaves(before, demand, added, count)

  prove every group: List<Bool> {
    excess(after, demand, group) == excess(before, demand, group) - relief(before, added, group)
  } by {
    garages_relieve(before, added, after, demand, group)
  }
}

pub proof fn garages_make_no_shortage(district: District, demand: [Cars], added: [Count]) {
  require is_short_by(district, demand, 0), added.size == district.lots.size
  claim leaves(district, demand, added, 0)

  nobody = range_list(0, demand.size).map(_ => false)
  prove excess(district, demand, nobody) == 0 and relief(district, added, nobody) == 0
}
