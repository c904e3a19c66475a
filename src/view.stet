// What the screen shows, and what each key does.
import extra/term_ui as ui
import ./app { App }

pub fn show(edit app: App) {
  for building in app.district.buildings {
    ui.label("{building.name}: {building.size.with_commas()} {building.use.unit}")
  }

  ui.spacer()
  if ui.is_pressed(:char('q'), help: "quit") { ui.quit() }
  ui.key_help()
}
