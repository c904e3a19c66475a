import ./keyboard { down, end, right }

// A sheet of 20 rows and 10 columns, on a screen with room for only a few of them.
fn frame_after(keys: Str) -> Frame {
  sheet = Sheet {
    titles: List.filled_by(10, column => "c{column}"),
    rows: List.filled_by(20, row => List.filled_by(10, column => Cell { text: "{row}.{column}" })),
  }

  var cursor = Cursor {}, session = ui.Session.new((20, 3))
  session.send_keys(keys)
  session.render((edit provider) => with ui.View = edit provider { show(sheet, edit cursor) })
}

fn lines_after(keys: Str) -> List<Text> {
  frame_after(keys).text().lines().map(line => Text(line.trim_end()))
}

test "only whole columns are shown, with marks where there's more" {
  expect lines_after("") == ["c0      c1    c2   ›", "0.0    0.1   0.2", "1.0    1.1   1.2   ↓"]
}

test "the titles and the first column stay while the rest scrolls" {
  expect lines_after(end + right.repeat(12))
    == ["c0  ‹   c8    c9", "18.0  18.8  18.9   ↑", "19.0  19.8  19.9"]
}

test "the arrows move the cursor" {
  expect ui.highlighted_text(frame_after(down + right.repeat(4))).trim() == "1.4"
}
