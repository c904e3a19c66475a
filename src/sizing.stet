// Why two trials are enough to size a site. Each further space there takes one car off the excess
// of the groups that can use it, and leaves the others alone. Nothing here runs.
import ./demand { Cars }
import ./district { Count, District }
import ./garage_rules { excess, leaves, reaches, relief, relief_at }
import ./study { Study }
import ./trials { would_leave }

// Any further spaces that are within `limits`, and leave just `unplaced`, go to the limit on this
// lot.
pub spec fn is_fewest(study: Study, limits: [Count], lot: Int, unplaced: [Int]) -> Bool {
  0 <= lot < limits.size and every other: List<Count> {
    if is_within(other, limits) and would_leave(study, other, unplaced) {
      other[lot] == limits[lot]
    }
  }
}

pub spec fn is_within(added: [Count], limits: [Count]) -> Bool {
  added.size == limits.size and every lot, spaces in added { spaces <= limits[lot] }
}

// `spaces` is the most by which any hour's unplaced cars fall.
pub spec fn is_largest_gain(before: [Int], after: [Int], spaces: Int) -> Bool {
  before.size == after.size
    and spaces >= 0
    and (every at, cars in before { cars - after[at] <= spaces })
    and (spaces == 0 or any at, cars in before { cars - after[at] == spaces })
}

proof fn relief_of_one_site(
  district: District,
  added: [Count],
  lot: Int,
  spaces: Count,
  group: [Bool],
) {
  require added.size == district.lots.size, 0 <= lot < added.size
  claim relief(district, added.with_item_at(lot, spaces), group)
    == relief(district, added, group)
      + if reaches(district, group, lot) { spaces - added[lot] } else { 0 }

  sum_differs_at(
    range_list(0, added.size),
    lot,
    l => relief_at(district, added.with_item_at(lot, spaces), group, l),
    l => relief_at(district, added, group, l),
  )
}

// The hour has `before` cars unplaced with nothing added on the lot, and `after` with all of
// `full`. In between, each space parks one more car until no more would help.
proof fn each_space_parks_a_car(
  district: District,
  demand: [Cars],
  full: [Count],
  lot: Int,
  before: Int,
  after: Int,
  spaces: Count,
) {
  require 0 <= lot < full.size
  require leaves(district, demand, full.with_item_at(lot, 0), before),
    leaves(district, demand, full, after)
  claim before - after <= full[lot]
  claim if spaces <= full[lot] {
    leaves(district, demand, full.with_item_at(lot, spaces), max(before - spaces, after))
  }

  prove every group: List<Bool> {
    relief(district, full.with_item_at(lot, 0), group)
      == relief(district, full, group) - if reaches(district, group, lot) { full[lot] } else { 0 }
  } by {
    relief_of_one_site(district, full, lot, 0, group)
  }

  prove every group: List<Bool> {
    relief(district, full.with_item_at(lot, spaces), group)
      == relief(district, full, group)
        + if reaches(district, group, lot) { spaces - full[lot] } else { 0 }
  }
}

proof fn smaller_leaves_more(
  district: District,
  demand: [Cars],
  smaller: [Count],
  more: Int,
  larger: [Count],
  fewer: Int,
) {
  require is_within(smaller, larger)
  require leaves(district, demand, smaller, more), leaves(district, demand, larger, fewer)
  claim more >= fewer

  prove every group: List<Bool> {
    relief(district, smaller, group) <= relief(district, larger, group)
  }
}

pub proof fn largest_gain_is_fewest(
  study: Study,
  full: [Count],
  lot: Int,
  before: [Int],
  after: [Int],
  spaces: Count,
) {
  require 0 <= lot < full.size, is_largest_gain(before, after, spaces)
  require would_leave(study, full.with_item_at(lot, 0), before), would_leave(study, full, after)

  spec sized = full.with_item_at(lot, spaces)
  claim spaces <= full[lot] and would_leave(study, sized, after)
  claim is_fewest(study, sized, lot, after)

  prove every at in 0..48 { before[at] - after[at] <= full[lot] }

  prove every at in 0..48 {
    leaves(study.district, study.hours[at].demand, sized, after[at])
  } by {
    each_space_parks_a_car(
      study.district,
      study.hours[at].demand,
      full,
      lot,
      before[at],
      after[at],
      spaces,
    )
  }

  prove every other: List<Count> {
    if is_within(other, sized) and would_leave(study, other, after) { other[lot] == spaces }
  } by {
    prove every at in 0..48 { before[at] - other[lot] <= after[at] } by {
      demand = study.hours[at].demand
      each_space_parks_a_car(study.district, demand, full, lot, before[at], after[at], other[lot])
      smaller_leaves_more(
        study.district,
        demand,
        other,
        after[at],
        full.with_item_at(lot, other[lot]),
        max(before[at] - other[lot], after[at]),
      )
    }
  }
}
