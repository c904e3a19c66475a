// The state of the interface, and what the planner can do to it. This module knows nothing about
// the terminal.
import ./demand { Time }
import ./draft { Draft }
import ./sheet { Cursor }

// A screen's key is the first letter of its title.
pub table Screen | title: Str | key: Char {
  overview       | "Overview" | 'o'
  cars           | "Cars"     | 'c'
}

pub data App {
  draft: Draft,
  time: Time,
  screen: Screen = :overview,
  cursors: List<Cursor> = List.filled(Screen.all.size, Cursor {}),
}

// It opens at the hour that most needs a look.
pub fn App.new(take draft: Draft) -> App {
  time = draft.study.tightest_time()
  App { draft, time }
}

// Each screen keeps its own place.
pub fn App.cursor(self) -> edit Cursor { @cursors[Int(@screen)] }

pub fn App.step_screen(edit self, by: Int) {
  @screen = Screen.all[(Int(@screen) + by).floor_mod(Screen.all.size)]
}

// The weekend follows the weekday, and then the weekday comes around again.
pub fn App.step_time(edit self, hours: Int) {
  @time = demand.all_times()[(@time.position() + hours).floor_mod(48)]
}
