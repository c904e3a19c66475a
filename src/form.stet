// A sheet whose cells can be edited.
import extra/term_ui as ui
import extra/tui { Style }
import ./app { App }
import ./caption { Caption }
import ./demand { Percent }
import ./field { Field }
import ./layout
import ./plan { Plan, Walker }
import ./sheet { Cell, Cursor, Sheet }

pub type Entry = editable(Field) | fixed(Text) | finding(Text)

pub data Form {
  intro: Text,
  titles: List<Text>,
  rows: List<List<Entry>>,
  keeps_columns: Bool = false,
  // The first column has the names of buildings or lots.
  has_names: Bool = true,
}

const muted = Style { dim: true }

// Returns the row that the cursor is in, or none if there are no rows.
pub fn show(form: Form, edit app: App) -> Size? {
  show_with_caption(form, form.caption(app.draft.plan, app.cursor()), edit app)
}

// The same, for a screen that has already made the form's caption, to measure it.
pub fn show_with_caption(form: Form, caption: Caption, edit app: App) -> Size? {
  grid = Sheet {
    titles: form.titles,
    rows: form.rows.map(row => row.map(entry => cell(app.draft.plan, entry))),
    keeps_columns: form.keeps_columns,
  }

  ui.text(form.intro)
  ui.with_size((columns, rows) => {
    sheet.show(grid, edit app.cursor())
    caption.show(columns, layout.caption(app.screen, rows, form.rows.size))
  })

  if form.rows.is_empty() { return none }
  Cursor { row, column } = grid.nearest(app.cursor().row, app.cursor().column)
  if form.rows[row][column] is :editable(field) { edit_keys(edit app, field) }
  row
}

pub fn Form.caption(self, plan: Plan, cursor: Cursor) -> Caption {
  if @rows.is_empty() { return Caption {} }

  Cursor { row, column } = cursor.within(@rows.size, @titles.size)
  title: Text? = if @rows[row][column] is :editable(field) { field.title(plan) } else { none }
  if not @has_names { return Caption { text: title else "" } }

  row_name = cell(plan, @rows[row][0]).text
  text = title else return Caption.of_cell(row_name, column, @titles[column])
  Caption { row_name, text: if column == 0 { "{text}: {row_name}" } else { text } }
}

fn cell(plan: Plan, entry: Entry) -> Cell {
  match entry {
    :fixed(text) => Cell { text, style: muted }
    :finding(text) => Cell { text, style: Style { bold: true } }
    :editable(:distance(walker, lot)) => walk_cell(plan, walker, lot)
    :editable(:reserved(building, lot)) => reservation_cell(plan, building, lot)
    :editable(:percent(use, day, hour)) => percent_cell(plan.patterns.of(use, day).percents[hour])
    :editable(field) => Cell { text: field.value(plan) }
  }
}

fn walk_cell(plan: Plan, walker: Walker, lot: Size) -> Cell {
  reach = plan.reach(walker)
  walk = reach.walks[lot]
  feet = walk.feet?.with_commas() else "?"
  if not walk.is_allowed {
    return Cell { text: "{feet}  no", style: Style { color: :red } }
  }

  if walk.feet is none {
    return Cell { text: "{feet}    ", style: Style { color: :yellow } }
  }

  if not reach.can_use(lot) { return Cell { text: "{feet} far", style: muted } }
  if plan.housing[lot].is_built { return Cell { text: "{feet}   ⌂", style: muted } }
  Cell { text: "{feet}   ✓", style: Style { color: :green } }
}

fn reservation_cell(plan: Plan, building: Size, lot: Size) -> Cell {
  count = plan.district.lots[lot].reserved[building]
  if count == 0 { return Cell { text: "0", style: muted } }
  if plan.reach(:building(building)).can_use(lot) and not plan.housing[lot].is_built {
    return Cell { text: count.with_commas() }
  }

  Cell { text: "! {count.with_commas()}", style: Style { color: :yellow } }
}

// The bar has five cells of eight steps each.
fn percent_cell(percent: Percent) -> Cell {
  steps = percent * 40 / 100
  bar = "█".repeat(steps / 8) + ["", "▏", "▎", "▍", "▌", "▋", "▊", "▉"][steps % 8]
  Cell { text: "{percent} {bar}{" ".repeat(5 - bar.char_count())}" }
}

fn edit_keys(edit app: App, field: Field) {
  if field is :use(building) {
    if ui.is_pressed(:enter, help: "next use") or ui.is_pressed(:char(' ')) {
      app.change((edit plan) => plan.next_use(building))
    }

    return
  }

  if ui.is_pressed(:enter, help: "edit") { app.start_typing(field, field.value(app.draft.plan)) }
  if field is :distance(walker, lot) and ui.is_pressed(:char(' '), help: "allow or not") {
    app.change((edit plan) => plan.toggle_allowed(walker, lot))
  }

  step = field.step(app.draft.plan) else return
  if ui.is_pressed(:char('+'), help: "more") or ui.is_pressed(:char('=')) {
    app.change((edit plan) => field.nudge(edit plan, step))
  }

  if ui.is_pressed(:char('-'), help: "less") {
    app.change((edit plan) => field.nudge(edit plan, -step))
  }

  // As in a spreadsheet, typing a number replaces the old one. Without the point, .5 would
  // become 5.
  for char in "0123456789.".chars {
    if ui.is_pressed(:char(char)) { app.start_typing(field, "{char}") }
  }
}
