import ./sample

test "a trial has no answer until all its hours are fitted, however they're split up" {
  var trials = Trials.new(Frozen.of(sample.plan().study())), plan = sample.plan()
  plan.district.lots[2].garage = 4
  (added, fits_per_run): (Added, Size) = ([0, 0, 4, 0], each(1, 2, 48))
  expect trials.unplaced(added) fails Untried { .. }

  var counts: List<Int>? = none
  while counts is none {
    var allowance = fits_per_run
    trials.run(added, edit allowance)
    counts = trials.unplaced(added) catch _ { none }
    expect counts is not none or allowance == 0
  }

  expect counts == plan.study().hours.map(hour => hour.unplaced())
}
