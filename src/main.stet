// parking [FILE]
//
// A planning table for parking that's shared by the hour. The plan is saved in FILE as it changes.
import cli
import io
import json
import screen_io { ScreenIo }
import system
import terminal
import extra/term_ui as ui
import ./app { App }
import ./district { District }
import ./draft { Draft }
import ./export
import ./export_file
import ./plan { Plan }
import ./plan_file { PlanFile }
import ./sample
import ./view

// Fits a downtown's cars into shared lots, hour by hour.
// The plan is kept in FILE, which is parking.json unless you name another.
data Options {
  file: cli.File?,
  empty: Bool,  // start a new FILE with no buildings or lots, and not with the sample
}

Options is cli.Cli { file as "FILE" }

// How long the program has to finish after a signal such as SIGHUP. A large plan may have many
// seconds of work in hand, and to be stopped during that would lose an unsaved plan.
const time_to_stop: Duration = forever
const retry_interval = 250ms

// With the mouse off, numbers can be selected and copied. No key uses Alt, so a quick key after Esc
// is read by itself.
const screen_options = ui.Options { uses_mouse: false, uses_alt: false }

// `tried` is the plan that a save was last tried for, or at first the one that was opened.
type State { app: App, file: PlanFile, tried: Frozen<Plan> }

fn State.open(options: Options) -> State {
  var file = PlanFile.new(options.file?.path() else "parking.json")
  app = if file.load() is some(draft) { App.new(draft) } else { new_app(options.empty) }
  State { tried: app.draft.plan, app, file }
}

fn new_app(is_empty: Bool) -> App {
  if is_empty {
    plan = Plan { district: District {}, patterns: sample.patterns(), housing: [] }
    App { ..App.new(Draft.new(plan)), screen: :buildings }
  } else {
    App {
      ..App.new(Draft.new(sample.plan())),
      notice: "This is a sample plan, which is saved once you change it.",
    }
  }
}

fn State.has_changed(self) -> Bool { @app.draft.plan != @tried }
fn State.has_failed(self) -> Bool { @app.save_problem is not none }

fn State.save(edit self) {
  (@tried, @app.save_problem) = (@app.draft.plan, none)
  @file.save(@tried) catch e { @app.save_problem = "{e}" }
}

// Puts a plan that couldn't be saved somewhere else, and says where.
fn State.rescue(self) -> Text {
  path = @file.save_copy(@app.draft.plan) catch _ {
    Console.print(json.encode(@app.draft.plan.value))
    return "printed above"
  }

  "in \"{path.display().trim_prefix("./")}\""
}

// Writes the export whose name has just been entered, if there is one.
fn State.export_if_asked(edit self) {
  some(:exporting(exporting)) = @app.dialog else return
  if not exporting.is_entered { return }

  var problem: Text? = none
  export_file.save(exporting.name, export.csv_text(@app.draft.study), @file.path) catch e {
    problem = "{e}"
  }

  @app.finish_export(exporting.name, problem)
}

// Takes over the terminal, runs the view until it ends, and then puts the terminal back.
fn run_on_screen(edit state: State) -> ui.Ending {
  (ending, received) = terminal.full_screen(time_to_stop, screen => with ScreenIo = screen.io() {
    ui.run(
      edit state,
      screen_options,
      (edit current, edit provider) => with ui.View = edit provider {
        view.show(edit current.app)

        // A change is saved before it's drawn. On a timer, it could wait behind a slow what-if.
        if current.has_changed() { current.save() }
        if current.has_failed() and ui.every("retry", retry_interval) { current.save() }
        current.export_if_asked()
      },
    )
  })

  // If a signal stopped the program, it exits by that signal once main has returned.
  if received is some(signal) { Signals.exit_with_signal(signal) }
  ending
}

fn main() -> u8 {
  options = cli.read<Options>("parking") catch e { return cli.report(e) }
  var state = State.open(options) catch e {
    return io.report(1, "parking: can't open the plan: {e}")
  }

  ending = run_on_screen(edit state) catch e {
    Log.line("parking: can't use the terminal: {e}")
    none
  }

  // The planner's work is kept however the program ended. A signal may have cut the last save
  // short.
  if state.has_failed() { state.save() }
  if state.app.save_problem is some(problem) {
    outcome = state.rescue()
    message = system.unquoted_line("the plan couldn't be saved, so it's {outcome}: {problem}")
    return io.report(1, "parking: {message}")
  }

  match ending {
    some(:quit) => 0
    some(:interrupted) => 130  // as a shell reports Ctrl-C
    none => 1
  }
}
