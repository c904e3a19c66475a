// A sheet whose cells can be edited.
import extra/term_ui as ui
import extra/tui { Style }
import ./app { App }
import ./field { Field }
import ./plan { Plan }
import ./sheet { Cell, Sheet }

pub type Entry = editable(Field) | fixed(Text)

pub data Form { intro: Text, titles: List<Text>, rows: List<List<Entry>> }

const muted = Style { dim: true }

pub fn show(form: Form, edit app: App) {
  grid = Sheet {
    titles: form.titles,
    rows: form.rows.map(row => row.map(entry => cell(app.draft.plan, entry))),
  }

  ui.text(form.intro)
  sheet.show(grid, edit app.cursor())

  at = grid.nearest(app.cursor().row, app.cursor().column)
  if not form.rows.is_empty() and form.rows[at.row][at.column] is :editable(field) {
    ui.label(field.title(app.draft.plan), style: Style { color: :cyan })
    edit_keys(edit app, field)
  } else {
    ui.label("")
  }
}

fn cell(plan: Plan, entry: Entry) -> Cell {
  match entry {
    :fixed(text) => Cell { text, style: muted }
    :editable(field) => Cell { text: field.value(plan) }
  }
}

fn edit_keys(edit app: App, field: Field) {
  if field is :use(building) {
    if ui.is_pressed(:enter, help: "next use") or ui.is_pressed(:char(' ')) {
      app.change((edit plan) => plan.next_use(building))
    }

    return
  }

  if ui.is_pressed(:enter, help: "edit") { app.start_typing(field, field.value(app.draft.plan)) }
  step = field.step(app.draft.plan) else return
  if ui.is_pressed(:char('+'), help: "more") or ui.is_pressed(:char('=')) {
    app.change((edit plan) => field.nudge(edit plan, step))
  }

  if ui.is_pressed(:char('-'), help: "less") {
    app.change((edit plan) => field.nudge(edit plan, -step))
  }

  // As in a spreadsheet, typing a number replaces the old one. Without the point, .5 would
  // become 5.
  for char in "0123456789.".chars {
    if ui.is_pressed(:char(char)) { app.start_typing(field, "{char}") }
  }
}

pub fn typing_dialog(edit app: App) {
  edit typing = app.typing else return
  var is_entered = false, is_canceled = false
  ui.dialog("typing", "Edit", width: :fixed(64), () => {
    ui.text(typing.field.title(app.draft.plan), style: Style { color: :cyan })
    is_entered = ui.text_input("value", edit typing.text)
    is_canceled = ui.is_pressed(:escape)
    if not app.notice.is_empty() { ui.text(app.notice, style: Style { color: :red }) }
    ui.label("enter set  esc cancel  ctrl-u clear", style: muted)
  })

  if is_entered { app.finish_typing() }
  if is_canceled { app.typing = none }
}
