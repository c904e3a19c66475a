// Runs the whole view with no terminal, for the tests of each screen.
import extra/term_ui as ui
import extra/tui { Frame }
import ./app { App, Screen }
import ./draft { Draft }
import ./keyboard { down, right }
import ./plan { Plan }
import ./sample
import ./view

pub fn app_of(take plan: Plan, screen: Screen = :overview) -> App {
  App { ..App.new(Draft.new(plan)), screen }
}

pub fn sample_app() -> App { app_of(sample.plan()) }

// Types any keys, and returns what's then drawn.
pub fn render(edit app: App, edit session: ui.Session, keys: Str = "") -> Frame {
  session.send_keys(keys, uses_alt: false)
  session.render((edit provider) => with ui.View = edit provider { view.show(edit app) })
}

// The screen's lines, with each run of spaces cut to one.
pub fn tidy_lines(screen: Str) -> List<Text> {
  screen.lines().map(line => line.words().list().join(" "))
}

// Types the keys in a new session, and returns the screen's tidy lines.
pub fn type_keys(edit app: App, keys: Str, size: (Int, Int) = (80, 24)) -> List<Text> {
  var session = ui.Session.new(size)
  tidy_lines(render(edit app, edit session, keys).text())
}

// The same, for the sample.
pub fn screen_after(keys: Str) -> List<Text> {
  var app = sample_app()
  type_keys(edit app, keys)
}

// Types any keys, waits for the what-ifs or the garages to fill in, and returns the screen.
pub fn settled_screen(edit app: App, edit session: ui.Session, keys: Str = "") -> Text {
  var frame = render(edit app, edit session, keys)
  for _ in 0..app.draft.what_ifs.size {
    session.advance(1ms)
    frame = render(edit app, edit session)
  }

  frame.text()
}

pub const no_garage = "No garage is needed: every car parks, at every hour."
pub const no_other_garage = "No other garage is needed: every car parks, at every hour."
pub const one_undone = "Undone: 1 change. U redoes."

// The keys that go to the Wharf's spaces.
pub const wharf = "l" + down.repeat(3) + right

// The keys that go to the Depot on Housing.
pub const depot_housing = "h" + down.repeat(2)

// The Wharf has enough spaces for the sample, and there's a new office with no walks.
pub const with_annex = wharf + "91\rbaAnnex\r" + right.repeat(2) + "10000\r"

// The sample, with a garage at the Depot that just ends its shortage.
pub fn depot_garage_after(keys: Str) -> List<Text> {
  var plan = sample.plan()
  plan.district.lots[2].garage = 11
  var app = app_of(plan)
  type_keys(edit app, keys)
}
