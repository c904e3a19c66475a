// Plans that crowd a screen, mostly with long names, and what each screen still has to show.
import extra/tui { Style }
import ./app { App, Screen }
import ./demand { Day }
import ./district { District, Use }
import ./helpers { district_of, plan_of, random_plan }
import ./keyboard { down, end, right, up }
import ./plan { Plan }
import ./sample
import ./sessions { app_of, type_keys }
import ./study { ShortGroup }
import ./wording

// Eight offices that share eight lots, all with long names.
pub fn riverside() -> Plan {
  var district = district_of(List.filled(8, 20), List.filled(8, List.filled(8, 100)))
  for at, edit building in district.buildings {
    building.name = "Riverside Professional Building No{at + 1}"
    (building.size, building.reach.limit) = (10_000, 600)
  }

  for at, edit lot in district.lots { lot.name = "Municipal Surface Parking Lot No. {at + 1}" }
  plan_of(district, homes: 10)
}

// The sample, with its lots named "{words} 1" to "{words} 4".
pub fn numbered_lots(words: Str) -> App {
  var plan = sample.plan()
  for at, edit lot in plan.district.lots { lot.name = "{words} {at + 1}" }
  app_of(plan)
}

pub table Lettering | piece: Str {
  words             | "Old Mill "
  unbroken          | "Riverside"
  wide              | "東京e\u{301}"
  control           | "a\tb\n\x1b"
}

pub type Offset = Int where 0 <= it <= 7

// All that takes room on a screen, besides the plan that it starts from.
pub data Crowding {
  lettering: Lettering,
  building_length: u8 = 0,
  lot_length: u8 = 0,
  has_large_numbers: Bool = false,
  is_short_every_other_hour: Bool = false,
  has_failed_to_save: Bool = false,
  has_undone: Bool = false,
  extra_size: (Offset, Offset)? = none,
  cursor: (Offset, Offset) = (0, 0),
  comes_from_below: Bool = false,
}

pub fn Crowding.app(self, seed: Int, screen: Screen) -> App {
  var plan = random_plan(seed)
  for at, edit building in plan.district.buildings {
    building.name = "B{at}{@lettering.piece.repeat(@building_length)}"
    if @has_large_numbers { building.size *= 40_000 }
  }

  for at, edit lot in plan.district.lots {
    lot.name = "P{at}{@lettering.piece.repeat(@lot_length)}"
    if @has_large_numbers { plan.housing[at].homes = 999_999 }
  }

  for use in Use.all {
    for day in Day.all {
      for hour, edit percent in plan.patterns.of(use, day).percents {
        if @is_short_every_other_hour { percent = hour % 2 * 100 }
      }
    }
  }

  @open(plan, screen)
}

pub fn Crowding.open(self, plan: Plan, screen: Screen) -> App {
  var app = app_of(plan, screen)
  if @has_failed_to_save { app.save_problem = "another program has changed the file" }
  if @has_undone {
    app.change((edit other) => other.add_lot())
    app.undo()
  }

  app
}

pub fn Crowding.size(self) -> (Int, Int) {
  (columns, rows) = @extra_size else (0, 0)
  (80 + 5 * columns, 24 + rows)
}

// Moves the cursor, and returns the screen's lines.
pub fn Crowding.lines(self, edit app: App) -> List<Text> {
  to_row = if @comes_from_below { end + up.repeat(@cursor.0) } else { down.repeat(@cursor.0) }
  type_keys(edit app, to_row + right.repeat(@cursor.1), size: @size())
}

// The same without spaces, line breaks or a scrollbar, so that a sentence is found wherever it's
// wrapped.
pub fn Crowding.screen(self, edit app: App) -> Text { squeezed(@lines(edit app).join("")) }

pub fn squeezed(text: Str) -> Text { text.replace(" ", "").replace("┃", "") }

// How many names the list between the two texts stands for. Each name has `word` once.
pub fn count_listed(text: Str, before: Str, after: Str, word: Str) -> Int {
  list = (text.cut_text(before).1 else panic("no {before}")).cut_text(after).0
  more = list.cut_text(" and ").1 else return list.count(word)
  list.count(word) + (more.trim_suffix(" more").to_int() else panic("no number in {more}"))
}

pub fn expect_group(screen: Str, district: District, short: ShortGroup) {
  has_blanks = wording.cause(district, short.group).ends_with("Some walks aren't entered yet.")
  warning = if has_blanks { "Some walks aren't entered yet." } else { "" }
  expect screen.contains(squeezed("{short.cars.with_commas()} short at {short.worst}:"))
  expect screen.contains(squeezed("{warning} Short on {wording.periods(short.times)}."))
}

pub table Listing | screen: Screen | first_title: Str {
  cars            | :cars          | "Building"
  buildings       | :buildings     | "Building"
  lots            | :lots          | "Lot"
  walks           | :walks         | "Building"
  reserved        | :reserved      | "Building"
  housing         | :housing       | "Lot"
  garages         | :garages       | "Lot"
}

pub fn Listing.row_names(self, app: App) -> List<Text> {
  lots = app.draft.plan.district.lots.map(lot => Text(lot.name))
  buildings = app.draft.plan.district.buildings.map(building => Text(building.name))
  match self {
    :cars => app.draft.study.district.buildings.map(building => Text(building.name))
      + ["All buildings", "Empty, shared", "Empty, reserved", "Spaces"]
    :buildings | :reserved => buildings
    :walks => buildings + lots.map(name => "Homes on {name}")
    :lots | :housing | :garages => lots
  }
}

// The screen has the table's heading and the cursor's row, and on one line the row's whole name, or
// if that can't fit, its start.
pub fn expect_row_named(listing: Listing, app: App, lines: [Text], columns: Int) {
  name = listing.row_names(app).get(app.cursor().row) else return
  heading = lines.find_where(line => line.starts_with(listing.first_title))
  expect heading is some(top)
    and lines[top + 1..].any(line => line.starts_with(name.first_bytes(2)))

  var drawn = tui.Frame.new((columns, 1))
  drawn.put(0, 0, tui.truncate(name.trim_end(), columns), Style {})
  words = drawn.text().words().list().join(" ")
  expect lines.any(line => line.contains(words))
}
