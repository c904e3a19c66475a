// What sharing saves, how demand runs through both days, and the groups that run short.
import extra/term_ui as ui
import extra/tui { Style }
import ./app { App }
import ./chart
import ./district { District }
import ./group_summary
import ./layout
import ./passage { Paragraph }
import ./study { ShortGroup }
import ./wording

const most_garage_rows = 2

pub fn show(edit app: App) {
  if app.draft.study.district.has_garage() { name_garages(app.draft.study.district) }
  ui.text(wording.sharing(app.draft.study))
  if ui.is_pressed(:left) { app.step_time(-1) }
  if ui.is_pressed(:right) { app.step_time(1) }

  groups = app.draft.study.short_groups()
  ui.with_size((columns, rows) => {
    ui.canvas((edit frame) => chart.draw(edit frame, app.draft.study, app.time))
    if groups.is_empty() { return ui.label("No group of buildings runs short.") }

    ui.label("Groups that run short: {groups.size}", style: Style { bold: true })
    show_groups(edit app, groups, columns, rows - 1)
  })
}

fn name_garages(district: District) {
  ui.with_size(
    height: :fit,
    (columns, _) => passage.show(passage.fitted(columns, most_garage_rows, brevity => [
      Paragraph { text: wording.garage_lots(district, brevity), style: Style { color: :magenta } },
    ])),
  )
}

fn show_groups(edit app: App, groups: [ShortGroup], columns: Size, rows: Int) {
  district = app.draft.study.district

  // The list keeps its last column for a scrollbar.
  width = max(columns - 1, 0)
  current = groups[min(app.cursor().row, groups.size - 1)]
  height = passage.rows_within(
    layout.groups(rows),
    width,
    brevity => group_summary.paragraphs(district, current, brevity),
  )
  selected = ui.list(
    "groups",
    groups.size,
    app.cursor().row,
    takes_focus: false,
    height: :fixed(max(height, 0)),
    at => passage.show(
      passage.fitted(
        width,
        height,
        brevity => group_summary.paragraphs(district, groups[at], brevity),
      )
    ),
  )
  app.cursor().row = selected
  if ui.is_pressed(:enter, help: "cars") {
    (app.screen, app.time) = (:cars, groups[selected].worst)
  }
}
