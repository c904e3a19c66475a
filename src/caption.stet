// The words below a table, about the cell that the cursor is on. A table may cut its names, which
// can then look alike, so a caption gives its row's name.
import extra/term_ui as ui
import extra/tui { Style }
import ./passage

// `row_name` is none if the table's rows aren't buildings or lots.
pub data Caption { row_name: Text? = none, text: Text = "" }

const style = Style { color: :cyan }

// For a cell that has no description of its own.
pub fn Caption.of_cell(row_name: Str, column: Size, title: Str) -> Caption {
  Caption { row_name, text: if column == 0 { Text(row_name) } else { "{row_name}: {title}" } }
}

// The rows that it takes, if it's given enough.
pub fn Caption.height(self, columns: Size) -> Int {
  lines = passage.lines(@text, columns)
  if @is_name_broken(lines) { lines.size + 1 } else { lines.size }
}

// If wrapping or cutting the text could break the name, the name goes first, on a row of its own.
// That first row is taken even if there are none to spare, or there's nothing to put in it, so that
// the table stays still as the cursor moves.
pub fn Caption.show(self, columns: Size, most_rows: Int) {
  if @text.is_empty() { return ui.label("") }

  lines = passage.lines(@text, columns)
  if lines.size <= most_rows and not @is_name_broken(lines) { return ui.text(@text, style) }

  ui.label(@row_name else "", style)
  if most_rows > 1 {
    ui.column(height: :at_most(most_rows - 1), () => ui.text(@text, style))
  }
}

fn Caption.is_name_broken(self, lines: [Text]) -> Bool {
  @row_name is some(name) and not lines.any(line => line.contains(name))
}
