// What every screen shows, and the keys that they share.
import extra/term_ui as ui
import extra/tui { Style }
import ./app { App }
import ./cars_screen
import ./wording

// This runs again after every key, so it changes the state only inside a handler.
pub fn show(edit app: App) {
  color: tui.Color = if app.study.garage_spaces() == 0 { :green } else { :red }
  ui.label(wording.verdict(app.study), style: Style { color, bold: true })
  ui.separator()
  cars_screen.show(edit app)
  time_keys(edit app)
  if ui.is_pressed(:char('q'), help: "quit") { ui.quit() }
  ui.key_help()
}

fn time_keys(edit app: App) {
  if ui.is_pressed(:char(','), help: "earlier") { app.step_time(-1) }
  if ui.is_pressed(:char('.'), help: "later") { app.step_time(1) }
  if ui.is_pressed(:char('d'), help: "other day") { app.step_time(24) }
  if ui.is_pressed(:char('t'), help: "tightest hour") { app.time = app.study.tightest_time() }
}
