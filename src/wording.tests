import ./district { Walk }
import ./helpers { district_of }
import ./sample

fn periods_at(positions: [Size]) -> Text { periods(positions.map(at => demand.all_times()[at])) }

test "hours in a row are one period, which ends with its day" {
  expect periods_at([9, 10, 11, 14]) == "weekday 09:00–12:00, 14:00–15:00"
  expect periods_at([23, 24, 25]) == "weekday 23:00–24:00 and weekend 00:00–02:00"
}

test "a group's cause names the lots that it can use" {
  district = district_of([1, 1, 1], [[100, 501, 501], [501, 501, 100], [501, 501, 501]])
  expect cause(district, [true, true, false]) == "No room left in P1, P3."
  expect cause(district, [false, false, true]) == "No lot is in reach."
}

test "a walk that isn't known is named as a possible cause" {
  var district = district_of([1, 1], [[100, 100]])
  district.buildings[0].reach.walks[1].feet = none
  expect cause(district, [true]) == "No room left in P1. Some walks aren't entered yet."
}

test "an unknown walk isn't blamed if its lot is forbidden or has no spaces" {
  var district = district_of([1, 1, 0], [[100, 100, 100]])
  district.buildings[0].reach.walks[1] = Walk { is_allowed: false }
  district.buildings[0].reach.walks[2] = Walk {}
  expect cause(district, [true]) == "No room left in P1."
}

test "a what-if says which way the lot is switched, and that even one space is needed" {
  var plan = sample.plan()
  switched = WhatIf {
    district: plan.district,
    worst_shortage: 0,
    missing_walks: 0,
    short_groups: [],
  }

  expect what_if(plan, 2, switched) == "If Depot becomes 30 homes, no garage is needed."
  plan.toggle_built(2)
  expect what_if(plan, 2, WhatIf { ..switched, worst_shortage: 1 })
    == "If Depot stays parking, a garage needs at least 1 space."
}

test "a long list of names is cut short" {
  district = district_of([], List.filled(11, []))
  expect members(district, List.filled(11, true)) == "A, B, C, D, E, F, G, H and 3 more"
  expect members(district, List.filled_by(11, at => at < 10)) == "A, B, C, D, E, F, G, H, I, J"
}

test "a vacant site is named once it has a garage" {
  var district = district_of([0], [[100]])
  expect cause(district, [true]) == "No lot is in reach."
  district.lots[0].garage = 1
  expect cause(district, [true]) == "No room left in P1."
}

test "a proposal's sentence names the first of its worst hours" {
  var unplaced = List.filled(48, 1)
  (unplaced[9], unplaced[30]) = (1200, 1200)
  expect proposal(Proposal { added: [1000, 0, 1], unplaced })
    == "Add 1,001 spaces on 2 sites. That leaves 1,200 short at weekday 09:00."
}

test "a line break that was pasted into an export's name adds no row to its notice" {
  notice = exported(sample.plan().study(), "a{each("\n", "\u{b}", "\u{85}", "\u{2028}")}b")
  expect tui.wrap([tui.Run { text: notice }], 80).size == 1
}

test figure {
  none, 2 => "…"
  1200, 0 => "1,200"
  0, 2    => "0?"
}

test shortage_figure {
  none, 2 => "…"
  1200, 2 => "1,200?"
  0, 2    => "none"
}
