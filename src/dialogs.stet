// The box that opens over a screen, to edit a value, remove something, export or list the keys.
import extra/term_ui as ui
import extra/tui { Style }
import ./app { Answer, App, Dialog, Exporting, Removal, Typing }
import ./plan { Plan }

const width = 64

// However long a name is, a dialog with a title and a refusal stays clear of the screen's last two
// rows, and the question before a removal leaves its answers in view.
const most_text_rows = 8
const most_question_rows = 12

const prompt = Style { color: :cyan }
const muted = Style { dim: true }

const help: [(Str, Str); 15] = [
  ("tab", "next screen, or press a screen's first letter"),
  ("arrows", "move, as do Page Up, Page Down, Home and End"),
  ("0-9", "type a new number"),
  ("enter", "edit a cell, or see the cars of a short group"),
  ("+ -", "change a number by one step"),
  ("space", "allow a lot (Walks), or make it housing (Housing)"),
  ("space", "add the lot's Add alone to its garage (Garages)"),
  ("a", "add the whole proposal (Garages)"),
  ("a x", "add or remove (Buildings, Lots)"),
  (", .", "an hour earlier or later (Overview, Cars)"),
  ("d t", "the other day, or the tightest hour"),
  ("e", "export the cars of all 48 hours (Overview, Cars)"),
  ("u U", "undo or redo"),
  ("q", "quit (changes are saved as you make them)"),
  ("esc", "close this help"),
]

table title(dialog: Dialog) -> Text {
  :typing(_)    => "Edit"
  :removal(_)   => "Remove"
  :exporting(_) => "Export"
  :help         => "Keys"
}

// Esc closes any dialog. Each kind draws its own contents, and returns true when it's confirmed.
pub fn show(edit app: App) {
  edit dialog = app.dialog else return
  name = title(dialog)
  var is_confirmed = false, is_canceled = false
  ui.dialog(name, name, width: :fixed(width), () => {
    is_confirmed = match edit dialog {
      :typing(typing) => show_typing(edit typing, app.draft.plan)
      :removal(removal) => show_removal(edit removal, app.draft.plan)
      :exporting(exporting) => show_exporting(edit exporting)
      :help => show_help()
    }

    is_canceled = ui.is_pressed(:escape)
  })

  if is_confirmed { app.confirm_dialog() }
  if is_canceled { app.dialog = none }
}

fn show_typing(edit typing: Typing, plan: Plan) -> Bool {
  show_cut(typing.field.title(plan), most_text_rows, prompt)
  ask_for_text(edit typing.text, typing.refusal, action: "set")
}

fn show_exporting(edit exporting: Exporting) -> Bool {
  ui.text("File name for the cars of all 48 hours, as CSV", prompt)
  ask_for_text(edit exporting.name, exporting.refusal, action: "export")
}

// Returns true at Enter, which does the `action`.
fn ask_for_text(edit text: Text, refusal: Text?, action: Str) -> Bool {
  is_entered = ui.text_input("text", edit text)
  if refusal is some(why) { show_cut(why, most_text_rows, Style { color: :red }) }
  ui.label("enter {action}  esc cancel  ctrl-u clear", style: muted)
  is_entered
}

// The answers aren't buttons, since a space in a stray word would press one.
fn show_removal(edit removal: Removal, plan: Plan) -> Bool {
  show_cut("Remove {removal.name(plan)}?", most_question_rows, Style {})
  ui.row(
    gap: 2,
    () => for answer in Answer.all {
      ui.label(" {answer.title} ", style: Style { reverse: answer == removal.answer })
    },
  )

  ui.label("← → choose  enter confirm  esc keep", style: muted)
  if ui.is_pressed(:left) { removal.answer = :keep }
  if ui.is_pressed(:right) { removal.answer = :remove }
  ui.is_pressed(:enter)
}

fn show_help() -> Bool {
  for (keys, meaning) in help { ui.label(keys.pad_end(8) + meaning) }
  ui.is_pressed(:char('?')) or ui.is_pressed(:char('q'))
}

fn show_cut(text: Str, most_rows: Size, style: Style) {
  ui.column(height: :at_most(most_rows), () => ui.text(text, style))
}
