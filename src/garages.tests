import ./helpers { random_plan }
import ./plan { Plan }

fn finished(plan: Plan) -> Trials {
  var trials = Trials.new(Frozen.of(plan.study()))
  while not is_finished(trials) { work(edit trials, 0) }
  trials
}

// What follows is a slow model in the ticket's words, which studies each plan from scratch.
fn unplaced(plan: Plan) -> List<Int> { plan.study().hours.map(hour => hour.unplaced()) }

fn with_garage(take plan: Plan, lot: Size, spaces: Count) -> Plan {
  plan.district.lots[lot].garage = spaces
  plan
}

// Adds one space at a time to a lot of `plan`, until as many cars park as with that lot's room
// full.
fn count_up(plan: Plan, lot: Size) -> Count {
  site = plan.district.lots[lot]
  goal = unplaced(with_garage(plan, lot, site.room))
  var further = 0
  while unplaced(with_garage(plan, lot, site.garage + further)) != goal { further += 1 }
  further
}

fn slow_alone(plan: Plan, lot: Size) -> Alone {
  spaces = count_up(plan, lot)
  after = unplaced(with_garage(plan, lot, plan.district.lots[lot].garage + spaces))
  Alone {
    spaces,
    then_short: after.max() else panic("there are 48 hours"),
    cars_gained: unplaced(plan).sum() - after.sum(),
  }
}

test "each site's figures are those that adding one space at a time finds" (seed: Int) {
  plan = random_plan(seed)
  trials = finished(plan)
  for lot in 0..plan.housing.size { expect alone(trials, lot) == slow_alone(plan, lot) }
}
