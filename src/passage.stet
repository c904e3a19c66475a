// Paragraphs that have names in them, shortened to fit the rows that they're given. Each passage
// comes as a function that writes it as briefly as it's asked to.
import extra/term_ui as ui
import extra/tui { Run, Style }
import ./layout { Share }
import ./wording { Brevity }

pub data Paragraph { text: Text, style: Style = Style {}, indent: Size = 0 }

// Before a name is cut to less than this, the passage asks for more rows.
const legible_width = 12

// The rows to give a passage. That's its usual share, unless it needs more even with its names
// shortened.
pub fn rows_within(share: Share, columns: Size, write: fn(Brevity) -> List<Paragraph>) -> Int {
  whole = height(write(:in_full), columns)
  if whole <= share.usual { return share.usual }

  brief = height(write(:shortened(1, legible_width)), columns)
  max(share.usual, min(min(whole, brief), share.most))
}

// Lists fewer names until the passage fits, and then cuts the ones that are left.
pub fn fitted(columns: Size, rows: Int, write: fn(Brevity) -> List<Paragraph>) -> List<Paragraph> {
  whole = write(:in_full)
  if height(whole, columns) <= rows { return whole }

  for names in reverse 1..wording.most_names {
    paragraphs = write(:shortened(names, Size.largest()))
    if height(paragraphs, columns) <= rows { return paragraphs }
  }

  var name_width = 1, too_wide = columns * rows
  while name_width + 1 < too_wide {
    middle = (name_width + too_wide) / 2
    if height(write(:shortened(1, middle)), columns) <= rows {
      name_width = middle
    } else {
      too_wide = middle
    }
  }

  write(:shortened(1, name_width))
}

pub fn show(paragraphs: [Paragraph]) {
  for paragraph in paragraphs {
    ui.column(padding: (paragraph.indent, 0), () => ui.text(paragraph.text, style: paragraph.style))
  }
}

pub fn height(paragraphs: [Paragraph], columns: Size) -> Int {
  paragraphs.sum(paragraph => text_height(paragraph.text, columns - 2 * paragraph.indent))
}

pub fn text_height(text: Str, columns: Int) -> Int { wrapped(text, columns).size }

pub fn lines(text: Str, columns: Int) -> List<Text> {
  wrapped(text, columns).map(runs => runs.map(run => run.text).join(""))
}

// The rows that `ui.text` wraps it into.
fn wrapped(text: Str, columns: Int) -> List<List<Run>> { tui.wrap([Run { text }], max(columns, 1)) }
