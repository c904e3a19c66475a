// What sharing saves, how demand runs through both days, and the groups that run short.
import extra/term_ui as ui
import extra/tui { Style }
import ./app { App }
import ./chart
import ./district { District }
import ./study { ShortGroup }
import ./wording

pub fn show(edit app: App) {
  ui.text(wording.sharing(app.draft.study))
  ui.canvas(height: :weighted(3), (edit frame) => chart.draw(edit frame, app.draft.study, app.time))
  if ui.is_pressed(:left) { app.step_time(-1) }
  if ui.is_pressed(:right) { app.step_time(1) }

  groups = app.draft.study.short_groups()
  if groups.is_empty() { return ui.label("No group of buildings runs short.") }

  ui.label("Groups that run short: {groups.size}", style: Style { bold: true })
  selected = ui.list(
    "groups",
    groups.size,
    app.cursor().row,
    takes_focus: false,
    height: :weighted(2),
    at => { show_group(app.draft.study.district, groups[at]) },
  )
  app.cursor().row = selected
  if ui.is_pressed(:enter, help: "its cars") {
    (app.screen, app.time) = (:cars, groups[selected].worst)
  }
}

pub fn show_group(district: District, short: ShortGroup) {
  members = wording.members(district, short.group)
  ui.text("{short.cars.with_commas()} short at {short.worst}: {members}", style: Style {
    color: :red,
  })

  ui.column(padding: (2, 0), () => {
    ui.text("{wording.cause(district, short.group)} Short on {wording.periods(short.times)}.")
  })
}
