// What every screen shows, and the keys that they share.
import extra/term_ui as ui
import extra/tui { Style }
import ./app { Answer, App, Screen }
import ./cars_screen
import ./form
import ./forms
import ./garages_screen
import ./housing_screen
import ./overview_screen
import ./wording

const help: [(Str, Str); 15] = [
  ("tab", "next screen, or press a screen's first letter"),
  ("arrows", "move, as do Page Up, Page Down, Home and End"),
  ("0-9", "type a new number"),
  ("enter", "edit a cell, or see the cars of a short group"),
  ("+ -", "change a number by one step"),
  ("space", "allow a lot (Walks), or make it housing (Housing)"),
  ("space", "add the lot's Add alone to its garage (Garages)"),
  ("a", "add the whole proposal (Garages)"),
  ("a x", "add or remove (Buildings, Lots)"),
  (", .", "an hour earlier or later (Overview, Cars)"),
  ("d t", "the other day, or the tightest hour"),
  ("e", "export the cars of all 48 hours (Overview, Cars)"),
  ("u U", "undo or redo"),
  ("q", "quit (changes are saved as you make them)"),
  ("esc", "close this help"),
]

// Why saving failed may have a long path in it, which mustn't push the rest off the screen.
const most_problem_rows = 4

// This runs again after every key, so it changes the state only inside a handler.
pub fn show(edit app: App) {
  ui.intercept_keys(_ => {
    app.notice.clear()
    false
  })

  tabs(edit app)
  color: tui.Color = if app.draft.study.garage_spaces() == 0 { :green } else { :red }
  ui.text(wording.verdict(app.draft.study), style: Style { color, bold: true })
  if wording.built_lots(app.draft.plan) is some(built) {
    ui.label(built, style: Style { color: :magenta })
  }

  if app.save_problem is some(problem) {
    ui.column(
      height: :at_most(most_problem_rows),
      () => ui.text("NOT SAVED: {problem}", style: Style { color: :red, reverse: true }),
    )
  }

  ui.separator()
  ui.column(height: :fill, () => show_screen(edit app))

  if app.screen is :overview | :cars {
    time_keys(edit app)
    if ui.is_pressed(:char('e'), help: "export") { app.ask_to_export() }
  }

  if ui.is_pressed(:char('u'), help: "undo") { app.undo() }
  if ui.is_pressed(:char('U')) { app.redo() }
  if ui.is_pressed(:char('?'), help: "help") { app.is_help_open = true }
  if ui.is_pressed(:char('q'), help: "quit") { ui.quit() }

  undone = app.draft.undone_count()
  if undone > 0 {
    ui.label(wording.undone(undone), style: Style { color: :yellow, bold: true })
  }

  if app.notice.is_empty() or app.typing is not none or app.exporting is not none {
    ui.key_help()
  } else {
    ui.text(app.notice, style: Style { color: :yellow })
  }

  form.typing_dialog(edit app)
  removal_dialog(edit app)
  export_dialog(edit app)
  if app.is_help_open { help_dialog(edit app) }
}

fn show_screen(edit app: App) {
  match app.screen {
    :overview => overview_screen.show(edit app)
    :cars => cars_screen.show(edit app)
    :buildings => {
      row = form.show(forms.buildings(app.draft), edit app)
      if ui.is_pressed(:char('a'), help: "add") { app.add_building() }
      if row is some(at) and ui.is_pressed(:char('x'), help: "remove") {
        app.ask_to_remove(:building(at))
      }
    }
    :lots => {
      row = form.show(forms.lots(app.draft), edit app)
      if ui.is_pressed(:char('a'), help: "add") { app.add_lot() }
      if row is some(at) and ui.is_pressed(:char('x'), help: "remove") {
        app.ask_to_remove(:lot(at))
      }
    }
    :walks => _ = form.show(forms.walks(app.draft), edit app)
    :reserved => _ = form.show(forms.reserved(app.draft), edit app)
    :patterns => _ = form.show(forms.patterns(), edit app)
    :housing => housing_screen.show(edit app)
    :garages => garages_screen.show(edit app)
  }
}

fn tabs(edit app: App) {
  var runs = List<tui.Run>()
  for screen in Screen.all {
    style = Style { reverse: screen == app.screen }
    runs.push(tui.Run { text: " ", style })
    runs.push(tui.Run {
      text: screen.title[..1],
      style: Style { ..style, bold: true, underline: true },
    })

    runs.push(tui.Run { text: "{screen.title[1..]} ", style })
    if ui.is_pressed(:char(screen.key)) { app.screen = screen }
  }

  ui.styled_text(runs, wraps: false)
  if ui.is_pressed(:tab) { app.step_screen(1) }
  if ui.is_pressed(:tab, mods: :shift) { app.step_screen(-1) }
}

fn time_keys(edit app: App) {
  if ui.is_pressed(:char(','), help: "back") { app.step_time(-1) }
  if ui.is_pressed(:char('.'), help: "next") { app.step_time(1) }
  if ui.is_pressed(:char('d'), help: "day") { app.step_time(24) }
  if ui.is_pressed(:char('t'), help: "tightest") { app.time = app.draft.study.tightest_time() }
}

// The answers aren't buttons, since a space in a stray word would press one.
fn removal_dialog(edit app: App) {
  edit removal = app.removal else return
  var is_entered = false, is_canceled = false
  ui.dialog("removal", "Remove", width: :fixed(64), () => {
    // However long the name is, the answers stay in view.
    ui.column(height: :at_most(12), () => ui.text("Remove {removal.name(app.draft.plan)}?"))
    ui.row(
      gap: 2,
      () => for answer in Answer.all {
        ui.label(" {answer.title} ", style: Style { reverse: answer == removal.answer })
      },
    )

    ui.label("← → choose  enter confirm  esc keep", style: Style { dim: true })
    if ui.is_pressed(:left) { removal.answer = :keep }
    if ui.is_pressed(:right) { removal.answer = :remove }
    is_entered = ui.is_pressed(:enter)
    is_canceled = ui.is_pressed(:escape)
  })

  if is_entered { app.finish_removal() }
  if is_canceled { app.removal = none }
}

fn export_dialog(edit app: App) {
  edit exporting = app.exporting else return
  var is_canceled = false
  ui.dialog("export", "Export", width: :fixed(64), () => {
    ui.text("File name for the cars of all 48 hours, as CSV", style: Style { color: :cyan })
    if ui.text_input("name", edit exporting.name) { exporting.is_entered = true }
    is_canceled = ui.is_pressed(:escape)
    if not app.notice.is_empty() { form.dialog_text(app.notice, :red) }
    ui.label("enter export  esc cancel  ctrl-u clear", style: Style { dim: true })
  })

  if is_canceled { app.exporting = none }
}

fn help_dialog(edit app: App) {
  ui.dialog("help", "Keys", width: :fixed(64), () => {
    for (keys, meaning) in help { ui.label(keys.pad_end(8) + meaning) }
    if ui.is_pressed(:escape) or ui.is_pressed(:char('?')) or ui.is_pressed(:char('q')) {
      app.is_help_open = false
    }
  })
}
