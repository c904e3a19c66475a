// Where further garage spaces would help, and how many. Each answer fails with the trial that it's
// waiting for, until `work` has run them all.
import ./district { Count }
import ./study { Study }
import ./trials { Added, Trials, Untried }

// What one site could do by itself. `cars_gained` is summed over the 48 hours.
pub data Alone { spaces: Count, then_short: Int, cars_gained: Int }

// The further spaces for each lot, and the cars that they'd leave unplaced at each hour.
pub data Proposal { added: Added, unplaced: List<Int> }

// How much `work` does at a time, as walks in the districts that it fits. That's a hundredth of a
// second or so, and all that a small plan needs.
const walks_per_turn = 400_000

pub fn alone(trials: Trials, lot: Size) -> Alone {
  lots = trials.study.district.lots
  nothing = List<Count>.filled(lots.size, 0)
  filled = with_spaces(nothing, lot, lots[lot].spare_room())
  (before, after) = (trials.unplaced(nothing), trials.unplaced(filled))
  Alone {
    spaces: fewest_spaces(before, after),
    then_short: after.max() else panic("a trial has 48 hours"),
    cars_gained: before.sum() - after.sum(),
  }
}

// Fills every room, and then takes back from each site in turn all that the others can do without.
pub fn propose(trials: Trials) -> Proposal {
  order = lowest_ranked_first(trials)
  var added = trials.study.district.lots.map(lot => lot.spare_room())
  unplaced = trials.unplaced(added)
  for lot in order {
    added[lot] = 0
    added[lot] = fewest_spaces(trials.unplaced(added), unplaced)
  }

  Proposal { added, unplaced }
}

fn lowest_ranked_first(trials: Trials) -> List<Size> {
  count = trials.study.district.lots.size
  gains = List.filled_by(count, lot => alone(trials, lot).cars_gained)
  List<Size>.filled_by(count, lot => lot).sorted_by(lot => (gains[lot], -lot))
}

// The fewest spaces on one site that take the unplaced cars from `before` to `after`, if some
// number does. At each hour, every space parks one more car until no more would help.
fn fewest_spaces(before: [Int], after: [Int]) -> Count {
  var spaces = 0
  for hour, cars in before { spaces = max(spaces, cars - after[hour]) }
  spaces
}

fn with_spaces(take added: Added, lot: Size, spaces: Count) -> Added {
  added[lot] = spaces
  added
}

// The walks that are missing for the verdict, and those like them that go to a site with room.
pub fn missing_walks(study: Study) -> Int {
  var count = 0
  for at, building in study.district.buildings {
    if not study.is_ever_short(at) { continue }
    for position, lot in study.district.lots {
      could_help = lot.all_spaces() > 0 or lot.spare_room() > 0
      if could_help and building.reach.walks[position].is_blank() { count += 1 }
    }
  }

  count
}

// Runs some of the trials that answers are waiting for, starting with those for `first_lot` if
// there is such a lot.
pub fn work(edit trials: Trials, first_lot: Size) {
  district = trials.study.district
  var allowance: Size =
    walks_per_turn.ceil_div((district.buildings.size + 1) * (district.lots.size + 1))
  while allowance > 0 and next_trial(trials, first_lot) is some(added) {
    trials.run(added, edit allowance)
  }
}

pub fn is_finished(trials: Trials) -> Bool { next_trial(trials, 0) is none }

fn next_trial(trials: Trials, first_lot: Size) -> Added? {
  count = trials.study.district.lots.size
  for step in 0..count {
    _ = alone(trials, (first_lot + step) % count) catch Untried { added } { return added }
  }

  _ = propose(trials) catch Untried { added } { return added }
  none
}
