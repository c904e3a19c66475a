import random
import ./district { Use }
import ./helpers { district_of, plan_of, random_plan }
import ./plan { Plan }

fn finished(plan: Plan) -> Trials {
  var trials = Trials.new(Frozen.of(plan.study()))
  while not is_finished(trials) { work(edit trials, 0) }
  trials
}

// What follows is a slow model of Add alone and the proposal, as README.md describes them. It
// studies each plan from scratch.
fn unplaced(plan: Plan) -> List<Int> { plan.study().hours.map(hour => hour.unplaced()) }

fn with_garage_size(take plan: Plan, lot: Size, spaces: Count) -> Plan {
  plan.district.lots[lot].garage = spaces
  plan
}

// Adds one space at a time to a lot of `plan`, until as many cars park as with that lot's room
// full.
fn count_up(plan: Plan, lot: Size) -> Count {
  site = plan.district.lots[lot]
  goal = unplaced(with_garage_size(plan, lot, site.room))
  var further = 0
  while unplaced(with_garage_size(plan, lot, site.garage + further)) != goal { further += 1 }
  further
}

fn slow_alone(plan: Plan, lot: Size) -> Alone {
  spaces = count_up(plan, lot)
  after = unplaced(with_garage_size(plan, lot, plan.district.lots[lot].garage + spaces))
  Alone {
    spaces,
    then_short: after.max() else panic("there are 48 hours"),
    cars_gained: unplaced(plan).sum() - after.sum(),
  }
}

test "each site's figures are those that adding one space at a time finds" (seed: Int) {
  plan = random_plan(seed)
  trials = finished(plan)
  for lot in 0..plan.housing.size { expect alone(trials, lot) == slow_alone(plan, lot) }
}

// Starts from full rooms. While a site has as few spaces as any proposal could give it, those that
// rank above it may as well be full.
fn slow_proposal(plan: Plan) -> Proposal {
  var trial = copy plan, added = Added.filled(plan.housing.size, 0)
  for edit lot in trial.district.lots { lot.garage = lot.room }
  goal = unplaced(trial)

  gains = List.filled_by(plan.housing.size, lot => slow_alone(plan, lot).cars_gained)
  var highest_first = List<Size>()
  for _ in gains {
    var best: Size? = none
    for lot, gain in gains {
      if not highest_first.has(lot) and (best is not some(other) or gain > gains[other]) {
        best = lot
      }
    }

    highest_first.push(best else panic("a lot is left"))
  }

  for lot in highest_first.reversed() {
    trial = with_garage_size(trial, lot, plan.district.lots[lot].garage)
    added[lot] = count_up(trial, lot)
    trial.district.lots[lot].garage += added[lot]
  }

  Proposal { added, unplaced: goal }
}

// Few of `random_plan`'s sites compete. Here most do, and the rooms are small enough to run out.
fn crowded_plan(seed: Int) -> Plan {
  var rng = random.new(seed)
  distances = List.filled_by(4, _ => List<Count>.filled_by(4, _ => 200 + rng.below(500)))
  var district = district_of(List<Count>.filled_by(4, _ => rng.below(4)), distances)
  for edit building in district.buildings {
    building.use = Use.all[rng.below(3)]
    building.size =
      building.use.size_per_rate * rng.below(if building.use == :restaurant { 2 } else { 6 })
  }

  for edit lot in district.lots {
    lot.reserved[rng.below(4)] = rng.below(lot.spaces + 1)
    lot.room = rng.below(12)
  }

  plan_of(district)
}

test "the proposal is the one that adding a space at a time finds" (seed: Int) {
  plan = each(random_plan(seed), crowded_plan(seed))
  expect propose(finished(plan)) == slow_proposal(plan)
}

test "the proposal does what it promises, no garages do better, and it has no space to spare" (
  seed: Int,
  sizes: [u8; 4],
) {
  plan = each(random_plan(seed), crowded_plan(seed))
  proposal = propose(finished(plan))
  var built = copy plan, other = copy plan
  built.district.add_to_garages(proposal.added)
  expect unplaced(built) == proposal.unplaced

  for at, edit lot in other.district.lots { lot.garage = sizes[at] % (lot.room + 1) }
  for hour, cars in unplaced(other) { expect cars >= proposal.unplaced[hour] }

  for at, lot in built.district.lots {
    if proposal.added[at] > 0 {
      expect unplaced(with_garage_size(built, at, lot.garage - 1)).sum() > proposal.unplaced.sum()
    }
  }
}
