// How each screen shares out its rows, and so who gives way to whom. Headings, intros and the
// sentence on Garages have no names in them, and take what they need. Of the rest, each of these is
// served before the ones below it:
//
// 1. The least of a table: its titles, the cursor's row, and the caption's first row to name that.
// 2. The selected group on Overview, and the what-if on Housing.
// 3. The rest of a table's first five rows.
// 4. The sentence on Cars.
// 5. The rest of the caption.
// 6. The rest of the table, or the chart, which takes whatever is left.
import ./app { Screen }

// A passage always gets its `usual` rows, and up to `most` if it can't be shortened to fit those.
pub data Share { usual: Int, most: Int }

const title_rows = 1
const least_caption_rows = 1
const least_table_rows = title_rows + 1 + least_caption_rows
const first_table_rows = 5

// On Garages the caption is kept short, so that a long name doesn't crowd the table and its
// sentence.
const most_caption_rows_on_garages = 3

// Overview's list of groups, out of the rows that it shares with the chart.
pub fn groups(rows: Int) -> Share { Share { usual: two_fifths(rows), most: rows } }

// Housing's what-if, out of the rows that it shares with the table and a caption of this height.
// It usually has as many as the table does.
pub fn what_if(rows: Int, caption_height: Int) -> Share {
  Share { usual: (rows - caption_height) / 2, most: rows - least_table_rows }
}

// The most for the sentence on Cars, out of the rows that it shares with a table and its caption.
pub fn cars_sentence(rows: Int, table_size: Size) -> Int {
  min(two_fifths(rows), below_first_rows(rows, table_size) - least_caption_rows)
}

// The most for a caption, out of the rows that it shares with a table. It takes its first row even
// if this is less than 1.
pub fn caption(screen: Screen, rows: Int, table_size: Size) -> Int {
  spare = below_first_rows(rows, table_size)
  if screen == :garages { min(spare, most_caption_rows_on_garages) } else { spare }
}

fn two_fifths(rows: Int) -> Int { (2 * rows).ceil_div(5) }

fn below_first_rows(rows: Int, table_size: Size) -> Int {
  rows - title_rows - min(table_size, first_table_rows)
}
