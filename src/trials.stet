// The cars that would be unplaced with larger garages. Each trial is a whole study, so it's fitted
// a few hours at a time, and kept.
import ./district { Count }
import ./excess
import ./garage_rules { leaves }
import ./study { Study }
import ./waves

// Further spaces for each lot's garage.
pub type Added = List<Count>

// An answer has to wait until these spaces have been tried.
pub data Untried { added: Added }

pub type Trials {
  pub readonly study: Frozen<Study>,
  // The cars that each trial leaves unplaced, for the hours that are fitted so far.
  fitted: Map<Added, List<Int>> = Map(),
}
  claim every added, counts in @fitted { begins_trial(@study, added, counts) }

spec fn begins_trial(study: Study, added: [Count], counts: [Int]) -> Bool {
  counts.size <= study.hours.size
    and every at, count in counts { leaves(study.district, study.hours[at].demand, added, count) }
}

// With the further spaces, these are the cars that would be unplaced at each of the 48 hours.
pub spec fn would_leave(study: Study, added: [Count], counts: [Int]) -> Bool {
  counts.size == 48 and begins_trial(study, added, counts)
}

pub fn Trials.new(take study: Frozen<Study>) -> Trials { Trials { study } }

pub fn Trials.has_begun(self) -> Bool { not @fitted.is_empty() }

pub fn Trials.unplaced(self, added: Added) -> List<Int> {
  claim if succeeds { would_leave(@study, added, result) }

  if @fitted.get(added) is some(counts) and counts.size == 48 { return counts }
  fail Untried { added }
}

// Goes on with a trial until it's finished or `allowance`, a number of fits, is used up.
pub fn Trials.run(edit self, added: Added, edit allowance: Size) {
  var district = copy @study.district
  district.add_to_garages(added)
  district.check() catch flaw { panic("a trial stays within the rooms, but {flaw}") }

  edit counts = @fitted.get_or_insert(added, [])
  while counts.size < 48 and allowance > 0 {
    invariant begins_trial(@study, added, counts)

    hour = @study.hours[counts.size]
    if hour.unplaced() == 0 {
      proof excess.fit_is_short_by(@study.district, hour.demand, hour.fit)
      proof excess.garages_make_no_shortage(@study.district, hour.demand, added)
      counts.push(0)
    } else {
      count = waves.fewest_unplaced(district, hour.demand, hour.fit.cars)
      proof excess.enlarged_is_short_by(@study.district, added, district, hour.demand, count)
      counts.push(count)
      allowance -= 1
    }
  }
}
