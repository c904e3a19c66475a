// The state of the interface, and what the planner can do to it. This module knows nothing about
// the terminal.
import ./demand { Time }
import ./sheet { Cursor }
import ./study { Study }

pub data App {
  // The state is copied at each key, so this is shared.
  study: Frozen<Study>,
  time: Time,
  cursor: Cursor = Cursor {},
}

// It opens at the hour that most needs a look.
pub fn App.new(take study: Study) -> App {
  time = study.tightest_time()
  App { study: Frozen.of(study), time }
}

// The weekend follows the weekday, and then the weekday comes around again.
pub fn App.step_time(edit self, hours: Int) {
  @time = demand.all_times()[(@time.position() + hours).floor_mod(48)]
}
