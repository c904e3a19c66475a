// The words below a table, about the cell that the cursor is on. A table may cut its names, which
// can then look alike, so a caption always gives its row's name.
import extra/term_ui as ui
import extra/tui { Run, Style }

pub data Caption { row_name: Text, text: Text }

const style = Style { color: :cyan }

// For a cell that has no description of its own.
pub fn Caption.of_cell(row_name: Str, column: Size, title: Str) -> Caption {
  Caption { row_name, text: if column == 0 { Text(row_name) } else { "{row_name}: {title}" } }
}

// The rows that it takes, if it's given enough.
pub fn Caption.height(self, columns: Size) -> Int {
  lines = @lines(columns)
  if lines.any(line => line.contains(@row_name)) { lines.size } else { lines.size + 1 }
}

// If wrapping or cutting the text could break the name, the name goes first, on a row of its own.
// It gets that row even if there are none to spare.
pub fn Caption.show(self, columns: Size, spare_rows: Int) {
  lines = @lines(columns)
  if lines.size <= spare_rows and lines.any(line => line.contains(@row_name)) {
    return ui.text(@text, style)
  }

  ui.label(@row_name, style)
  if spare_rows > 1 {
    ui.column(height: :at_most(spare_rows - 1), () => ui.text(@text, style))
  }
}

fn Caption.lines(self, columns: Size) -> List<Text> {
  tui.wrap([Run { text: @text }], max(columns, 1)).map(runs => runs.map(run => run.text).join(""))
}
