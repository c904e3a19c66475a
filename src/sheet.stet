// A table with a cursor on one cell. It scrolls both ways, and keeps its titles and its first
// column in view.
import extra/term_ui as ui
import extra/tui { Frame, Style }

pub data Cell { text: Text, style: Style = Style {} }

// Each row has a cell for each title. With `keeps_columns`, the names in the first column take all
// the width that the other columns leave, and no more.
pub data Sheet { titles: List<Text>, rows: List<List<Cell>>, keeps_columns: Bool = false }

pub data Cursor { row: Size = 0, column: Size = 0 }

// This only ever cuts a name, since no number is as wide.
const max_column_width = 22
const min_name_width = 8
const gap = 2

// The nearest place in a table of this size, which may have shrunk since the cursor last moved.
pub fn Cursor.within(self, rows: Size, columns: Size) -> Cursor {
  Cursor { row: min(@row, max(rows - 1, 0)), column: min(@column, max(columns - 1, 0)) }
}

pub fn Sheet.nearest(self, row: Int, column: Int) -> Cursor {
  Cursor { row: max(row, 0), column: max(column, 0) }.within(@rows.size, @titles.size)
}

pub fn show(sheet: Sheet, edit cursor: Cursor) {
  at = sheet.nearest(cursor.row, cursor.column)
  ui.canvas((edit frame) => draw(edit frame, sheet, at))

  if ui.is_pressed(:up) { cursor = sheet.nearest(at.row - 1, at.column) }
  if ui.is_pressed(:down) { cursor = sheet.nearest(at.row + 1, at.column) }
  if ui.is_pressed(:left) { cursor = sheet.nearest(at.row, at.column - 1) }
  if ui.is_pressed(:right) { cursor = sheet.nearest(at.row, at.column + 1) }
  if ui.is_pressed(:page_up) { cursor = sheet.nearest(at.row - 10, at.column) }
  if ui.is_pressed(:page_down) { cursor = sheet.nearest(at.row + 10, at.column) }
  if ui.is_pressed(:home) { cursor = sheet.nearest(0, at.column) }
  if ui.is_pressed(:end) { cursor = sheet.nearest(sheet.rows.size, at.column) }
}

fn draw(edit frame: Frame, sheet: Sheet, cursor: Cursor) {
  // The top row has the titles, and the last column has the marks that say there's more.
  (height, table_width) = (max(frame.rows - 1, 0), frame.columns - 1)
  widths = sheet.widths(table_width)
  first_row = (cursor.row - height / 2).clamp(0, max(sheet.rows.size - height, 0))
  end_row = min(first_row + height, sheet.rows.size)
  columns = visible_columns(widths, cursor.column, table_width)

  var x = 0
  for column in columns {
    width = widths[column]
    title = Cell { text: sheet.titles[column], style: Style { bold: true, underline: true } }
    put_cell(edit frame, x, 0, title, width, is_first: column == 0)
    for row in first_row..end_row {
      var cell = copy sheet.rows[row][column]
      cell.style.reverse = cursor == Cursor { row, column }
      put_cell(edit frame, x, row - first_row + 1, cell, width, is_first: column == 0)
    }

    x += width + gap
  }

  mark = Style { color: :cyan }
  if columns.size > 1 and columns[1] > 1 { frame.put(widths[0], 0, "‹", mark) }
  if columns[columns.size - 1] < widths.size - 1 { frame.put(frame.columns - 1, 0, "›", mark) }
  if first_row > 0 { frame.put(frame.columns - 1, 1, "↑", mark) }
  if end_row < sheet.rows.size { frame.put(frame.columns - 1, height, "↓", mark) }
}

fn Sheet.widths(self, table_width: Int) -> List<Int> {
  var widths = List.filled_by(@titles.size, column => min(@width(column), max_column_width))
  for_names = table_width - widths[1..].sum(width => gap + width)
  if @keeps_columns and for_names >= min_name_width { widths[0] = min(@width(0), for_names) }
  widths
}

fn Sheet.width(self, column: Size) -> Int {
  var widest = tui.display_width(@titles[column])
  for row in @rows { widest = max(widest, tui.display_width(row[column].text)) }
  widest
}

// The first column, and as many whole ones around the cursor as fit. Part of a number would
// mislead.
fn visible_columns(widths: [Int], cursor: Size, table_width: Int) -> List<Size> {
  var first = max(cursor, 1), end = first, used = widths[0]
  fits = end < widths.size and used + gap + widths[end] <= table_width
  if not fits { return [0] }

  used += gap + widths[end]
  end += 1
  while first > 1 and used + gap + widths[first - 1] <= table_width {
    first -= 1
    used += gap + widths[first]
  }

  while end < widths.size and used + gap + widths[end] <= table_width {
    used += gap + widths[end]
    end += 1
  }

  var columns: List<Size> = [0]
  for column in first..end { columns.push(column) }
  columns
}

// The first column is aligned to the left, and the others to the right.
fn put_cell(edit frame: Frame, x: Int, y: Int, cell: Cell, width: Size, is_first: Bool) {
  text = tui.truncate(cell.text, width)
  padding = " ".repeat(width - tui.display_width(text))
  frame.put(x, y, if is_first { text + padding } else { padding + text }, cell.style)
}
