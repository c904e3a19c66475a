// Both days' demand as stacked bars, against the number of spaces.
import extra/tui { Frame, Style }
import ./demand { Day, Time }
import ./district { Use }
import ./study { FittedHour, Study }

const axis_width = 7
const legend_width = 23

// The uses differ in texture as well as color, for a terminal that has none.
table mark(use: Use) -> (Str, tui.Color) {
  :homes      => ("▒", :green)
  :office     => ("█", :blue)
  :restaurant => ("▓", :yellow)
}

// From the bottom of a bar to its top.
const layers: [Use; 3] = [:homes, :office, :restaurant]

const alarm = Style { color: :red, bold: true }
const muted = Style { dim: true }

// The top row has the days' titles. Under the bars are a row of marks and a row of hours.
pub fn draw(edit frame: Frame, study: Study, selected: Time) {
  height = frame.rows - 3
  if height < 1 { return }

  bar_width = max((frame.columns - axis_width - legend_width - 2) / 48, 1)
  day_width = 24 * bar_width + 1
  spaces = study.district.lots.sum(lot => lot.all_spaces())
  top = max(max(spaces, study.busiest_hour().demand.sum()), 1)

  // The line for the spaces is in the highest row that as many cars would fill.
  spaces_row = height + 1 - max((2 * spaces * height + top) / (2 * top), 1)
  if top < 1_000_000 {
    frame.put(0, 1, "{top}".pad_start(axis_width - 1), muted)
    frame.put(0, spaces_row, "{spaces}".pad_start(axis_width - 1), muted)
  }

  for day in Day.all {
    left = axis_width + Int(day) * day_width
    frame.put(left, 0, day.title, Style { bold: true })
    frame.put(left, spaces_row, "╌".repeat(24 * bar_width), muted)
    for hour in 0..24 {
      time = Time { day, hour }
      x = left + hour * bar_width
      draw_bar(edit frame, study, study.at(time), x, bar_width, height, top)
      if hour % 6 == 0 { frame.put(x, height + 2, "{hour}", muted) }

      is_short = study.at(time).unplaced() > 0
      sign = if time == selected { "▲" } else if is_short { "!" } else { "─" }
      style = if is_short { alarm } else { Style { dim: time != selected } }
      frame.put(x, height + 1, sign.repeat(bar_width), style)
    }
  }

  draw_legend(edit frame, study, study.at(selected), axis_width + 2 * day_width + 1, spaces)
}

// Each cell shows the use whose layer is at its middle.
fn draw_bar(
  edit frame: Frame,
  study: Study,
  hour: FittedHour,
  x: Int,
  width: Size,
  height: Int,
  top: Int,
) {
  var level = 0, cars = 0
  for use in layers {
    cars += cars_of(study, hour, use)
    (glyph, color) = mark(use)
    while (2 * level + 1) * top <= 2 * cars * height {
      frame.put(x, height - level, glyph.repeat(width), Style { color })
      level += 1
    }
  }
}

fn draw_legend(edit frame: Frame, study: Study, hour: FittedHour, x: Int, spaces: Int) {
  frame.put(x, 0, "At {hour.time}", Style { bold: true })
  for at, use in layers.reversed() {
    (glyph, color) = mark(use)
    frame.put(x, 1 + at, glyph, Style { color })
    frame.put(x + 2, 1 + at, entry(use.title, cars_of(study, hour, use)), Style {})
  }

  frame.put(x, 4, "  {entry("All cars", hour.demand.sum())}", Style { bold: true })
  frame.put(x, 5, "╌ {entry("Spaces", spaces)}", muted)
  frame.put(
    x,
    6,
    "! {entry("Unplaced", hour.unplaced())}",
    if hour.unplaced() > 0 { alarm } else { muted },
  )
}

// A number that's too long is left out, since the edge of the screen would cut it.
fn entry(title: Str, count: Int) -> Text {
  number = if count < 10_000_000 { count.with_commas() } else { "…" }
  title.pad_end(11) + number.pad_start(9)
}

fn cars_of(study: Study, hour: FittedHour, use: Use) -> Int {
  var total = 0
  for at, building in study.district.buildings {
    if building.use == use { total += hour.demand[at] }
  }

  total
}
