// What every screen shows, and the keys that they share.
import extra/term_ui as ui
import extra/tui { Style }
import ./app { App, Item, Screen }
import ./cars_screen
import ./dialogs
import ./form { Form }
import ./input_screens
import ./garages_screen
import ./housing_screen
import ./overview_screen
import ./wording

// Why saving failed may have a long path in it, which mustn't push the rest off the screen.
const most_problem_rows = 4

// This runs again after every key, so it changes the state only inside a handler.
pub fn show(edit app: App) {
  ui.intercept_keys(_ => {
    app.clear_messages()
    false
  })

  tabs(edit app)
  color: tui.Color = if app.draft.study.worst_shortage() == 0 { :green } else { :red }
  ui.text(wording.verdict(app.draft.study), style: Style { color, bold: true })
  if wording.built_lots(app.draft.plan) is some(built) {
    ui.label(built, style: Style { color: :magenta })
  }

  if app.save_problem is some(problem) {
    ui.column(
      height: :at_most(most_problem_rows),
      () => ui.text("NOT SAVED: {problem}", style: Style { color: :red, reverse: true }),
    )
  }

  ui.separator()
  ui.column(height: :fill, () => show_screen(edit app))

  if app.screen is :overview | :cars {
    time_keys(edit app)
    if ui.is_pressed(:char('e'), help: "export") { app.ask_to_export() }
  }

  if ui.is_pressed(:char('u'), help: "undo") { app.undo() }
  if ui.is_pressed(:char('U')) { app.redo() }
  if ui.is_pressed(:char('?'), help: "help") { app.dialog = :help }
  if ui.is_pressed(:char('q'), help: "quit") { ui.quit() }

  undone = app.draft.undone_count()
  if undone > 0 {
    ui.label(wording.undone(undone), style: Style { color: :yellow, bold: true })
  }

  if app.notice.is_empty() {
    ui.key_help()
  } else {
    ui.text(app.notice, style: Style { color: :yellow })
  }

  dialogs.show(edit app)
}

fn show_screen(edit app: App) {
  match app.screen {
    :overview => overview_screen.show(edit app)
    :cars => cars_screen.show(edit app)
    :buildings => show_items(input_screens.buildings(app.draft), :building, edit app)
    :lots => show_items(input_screens.lots(app.draft), :lot, edit app)
    :walks => _ = form.show(input_screens.walks(app.draft), edit app)
    :reserved => _ = form.show(input_screens.reserved(app.draft), edit app)
    :patterns => _ = form.show(input_screens.patterns(), edit app)
    :housing => housing_screen.show(edit app)
    :garages => garages_screen.show(edit app)
  }
}

// A form with a row for each building or lot, where they're added and removed.
fn show_items(items: Form, item: Item, edit app: App) {
  row = form.show(items, edit app)
  if ui.is_pressed(:char('a'), help: "add") { app.add(item) }
  if row is some(at) and ui.is_pressed(:char('x'), help: "remove") { app.ask_to_remove(item, at) }
}

fn tabs(edit app: App) {
  var runs = List<tui.Run>()
  for screen in Screen.all {
    style = Style { reverse: screen == app.screen }
    runs.push(tui.Run { text: " ", style })
    runs.push(tui.Run {
      text: screen.title[..1],
      style: Style { ..style, bold: true, underline: true },
    })

    runs.push(tui.Run { text: "{screen.title[1..]} ", style })
    if ui.is_pressed(:char(screen.key)) { app.screen = screen }
  }

  ui.styled_text(runs, wraps: false)
  if ui.is_pressed(:tab) { app.step_screen(1) }
  if ui.is_pressed(:tab, mods: :shift) { app.step_screen(-1) }
}

fn time_keys(edit app: App) {
  if ui.is_pressed(:char(','), help: "back") { app.step_time(-1) }
  if ui.is_pressed(:char('.'), help: "next") { app.step_time(1) }
  if ui.is_pressed(:char('d'), help: "day") { app.step_time(24) }
  if ui.is_pressed(:char('t'), help: "tightest") { app.time = app.draft.study.tightest_time() }
}
