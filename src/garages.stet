// Where further garage spaces would help, and how many. Each answer fails with the trial that it's
// waiting for, until `work` has run them all.
import ./district { Count }
import ./sizing { is_fewest, is_within }
import ./study { Study }
import ./trials { Added, Trials, Untried, would_leave }

// What one site could do by itself. `cars_gained` is summed over the 48 hours.
pub data Alone { spaces: Count, then_short: Int, cars_gained: Int }

// The further spaces for each lot, and the cars that they'd leave unplaced at each hour.
pub data Proposal { added: Added, unplaced: List<Int> }

// How much `work` does at a time, as walks in the districts that it fits. That's a hundredth of a
// second or so, and all that a small plan needs.
const walks_per_turn = 400_000

// Its spaces are the fewest that park as many cars, at every hour, as filling the room would.
spec fn Alone.is_right(self, study: Study, lot: Size) -> Bool {
  nothing = List<Count>.filled(study.district.lots.size, 0)
  lot < nothing.size and any before: List<Int> {
    any after: List<Int> {
      would_leave(study, nothing, before)
        and would_leave(study, nothing.with_item_at(lot, spare_rooms(study)[lot]), after)
        and would_leave(study, nothing.with_item_at(lot, @spaces), after)
        and is_fewest(study, nothing.with_item_at(lot, @spaces), lot, after)
        and @spaces <= spare_rooms(study)[lot]
        and after.max() == @then_short
        and @cars_gained == before.sum() - after.sum()
    }
  }
}

// It parks as many cars, at every hour, as filling every room would, and has no space to spare.
pub spec fn Proposal.is_right(self, study: Study) -> Bool {
  is_within(@added, spare_rooms(study))
    and would_leave(study, spare_rooms(study), @unplaced)
    and would_leave(study, @added, @unplaced)
    and every lot in 0..@added.size { is_fewest(study, @added, lot, @unplaced) }
}

// No such proposal gives a lot of `order` fewer spaces, unless it gives an earlier one more.
spec fn Proposal.spares_in_order(self, study: Study, order: [Size]) -> Bool {
  every other: List<Count> {
    if is_within(other, spare_rooms(study)) and would_leave(study, other, @unplaced) {
      every turn, lot in order {
        if lot < other.size and other.size == @added.size and other[lot] < @added[lot] {
          any earlier in order[..turn] { earlier < other.size and other[earlier] > @added[earlier] }
        }
      }
    }
  }
}

pub spec fn spare_rooms(study: Study) -> [Count] {
  study.district.lots.map(lot => max(lot.room - lot.garage, 0))
}

pub fn alone(trials: Trials, lot: Size) -> Alone {
  claim if succeeds { result.is_right(trials.study, lot) }

  lots = trials.study.district.lots
  nothing = List<Count>.filled(lots.size, 0)
  filled = with_spaces(nothing, lot, lots[lot].spare_room())
  (before, after) = (trials.unplaced(nothing), trials.unplaced(filled))
  spaces = largest_gain(before, after)
  proof sizing.largest_gain_is_fewest(trials.study, filled, lot, before, after, spaces)
  Alone {
    spaces,
    then_short: after.max() else panic("a trial has 48 hours"),
    cars_gained: before.sum() - after.sum(),
  }
}

// Fills every room, and then takes back from each site in turn all that the others can do without.
pub fn propose(trials: Trials) -> Proposal {
  claim if succeeds { result.is_right(trials.study) }
  claim if succeeds {
    lowest_ranked_first(trials) returns order and result.spares_in_order(trials.study, order)
  }

  order = lowest_ranked_first(trials)
  var added = trials.study.district.lots.map(lot => lot.spare_room())
  prove added == spare_rooms(trials.study)
  unplaced = trials.unplaced(added)
  for turn, lot in order {
    // The same cars are unplaced throughout.
    invariant is_within(added, spare_rooms(trials.study))
      and would_leave(trials.study, added, unplaced)

    // A site that's been sized stays as small as it can be.
    invariant every earlier in order[..turn] { is_fewest(trials.study, added, earlier, unplaced) }
    invariant every later in order[turn..] { added[later] == spare_rooms(trials.study)[later] }
    invariant Proposal { added, unplaced }.spares_in_order(trials.study, order[..turn])

    without = trials.unplaced(with_spaces(copy added, lot, 0))
    spaces = largest_gain(without, unplaced)
    proof sizing.largest_gain_is_fewest(trials.study, added, lot, without, unplaced, spaces)
    added[lot] = spaces
  }

  Proposal { added, unplaced }
}

fn lowest_ranked_first(trials: Trials) -> List<Size> {
  claim if succeeds {
    (every lot in 0..trials.study.district.lots.size { result.has(lot) })
      and (every lot in result { lot < trials.study.district.lots.size })
  }

  claim if succeeds {
    every later in 0..result.size {
      every earlier in 0..later {
        alone(trials, result[earlier]) returns lower
          and alone(trials, result[later]) returns higher
          and (lower.cars_gained < higher.cars_gained
            or (lower.cars_gained == higher.cars_gained and result[earlier] > result[later]))
      }
    }
  }

  count = trials.study.district.lots.size
  gains = List.filled_by(count, lot => alone(trials, lot).cars_gained)
  List<Size>.filled_by(count, lot => lot).sorted_by(lot => (gains[lot], -lot))
}

// The most by which any hour's unplaced cars fall. If one site's spaces did that, it needs just
// this many.
fn largest_gain(before: [Int], after: [Int]) -> Count {
  require before.size == after.size
  claim sizing.is_largest_gain(before, after, result)

  var spaces = 0
  for hour, cars in before { spaces = max(spaces, cars - after[hour]) }
  spaces
}

fn with_spaces(take added: Added, lot: Size, spaces: Count) -> Added {
  added[lot] = spaces
  added
}

// Runs some of the trials that answers are waiting for, starting with those for `first_lot` if
// there is such a lot.
pub fn work(edit trials: Trials, first_lot: Size) {
  district = trials.study.district
  var allowance: Size =
    walks_per_turn.ceil_div((district.buildings.size + 1) * (district.lots.size + 1))
  while allowance > 0 and next_trial(trials, first_lot) is some(added) {
    trials.run(added, edit allowance)
  }
}

pub fn is_finished(trials: Trials) -> Bool { next_trial(trials, 0) is none }

fn next_trial(trials: Trials, first_lot: Size) -> Added? {
  count = trials.study.district.lots.size
  for step in 0..count {
    _ = alone(trials, (first_lot + step) % count) catch Untried { added } { return added }
  }

  _ = propose(trials) catch Untried { added } { return added }
  none
}
