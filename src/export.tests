import extra/term_ui as ui
import ./app { App }
import ./cars_screen
import ./district { District, Name }
import ./draft { Draft }
import ./helpers { district_of, random_plan }
import ./sample

fn total(text: Str, title: Str) -> Int {
  var reader = csv.named_reader(text, ','), sum = 0
  while reader.next() {
    sum += reader.get(title)?.to_int() else panic("no number for {title}")
  }

  sum
}

test "the sample has a row for each hour and building, and no totals" {
  text = csv_text(sample.plan().study())
  lines = text.lines()
  expect text.count("\n") == 337 and text.ends_with("\n") and not text.contains("\r")
  expect lines[0] == "Day,Hour,Building,Demand,Parked,Unplaced,Group,Main St,Elm St,Depot,Wharf"
  expect lines[1] == "weekday,00:00,Bank Tower,0,0,0,,0,0,,"
  expect lines.has("weekend,20:00,Dock Grill,96,85,11,1,,,70,15")
  expect lines[336].starts_with("weekend,23:00,Dock Grill,")
  expect (total(text, "Demand"), total(text, "Unplaced")) == (15037, 40)
}

test "a garage's spaces count" {
  var plan = sample.plan()
  plan.district.lots[2].garage = 11
  expect total(csv_text(plan.study()), "Unplaced") == 0
}

test "the homes on a former lot have rows of their own" {
  var plan = sample.plan()
  plan.toggle_built(2)
  text = csv_text(plan.study())
  expect row_count(plan.study()) == 384 and total(text, "Unplaced") == 1511
  expect text.lines().has("weekend,20:00,Homes on Depot,33,33,0,,,13,20,0")
}

test "a name with a comma or a quote is quoted, and a number has no comma" {
  var district = district_of([20, 20], [[100, 501], [501, 100]])
  (district.lots[0].name, district.lots[1].name) = ("North", "Café Row")
  (district.buildings[0].name, district.buildings[0].size) = (`Smith, "Jr" & Co`, 500_000)
  (district.buildings[1].name, district.buildings[1].size) = ("Diner", 5000)
  district.buildings[1].use = :restaurant

  text = csv_text(Study.of(district, sample.patterns()))
  lines = text.lines()
  expect lines[0].ends_with("Group,North,Café Row")
  expect lines[25] == `weekday,12:00,"Smith, ""Jr"" & Co",1260,20,1240,1,20,`
  expect lines[26] == "weekday,12:00,Diner,38,20,18,2,,20"
}

test "a lot with no walks is empty in every row" {
  var plan = sample.plan()
  plan.add_lot()
  plan.district.lots[4].spaces = 5
  expect csv.rows(csv_text(plan.study()), ',')[1..].map(cells => cells[11]) == List.filled(336, "")
}

test "with no buildings or lots, there's just the heading" {
  expect csv_text(Study.of(District {}, sample.patterns()))
    == "Day,Hour,Building,Demand,Parked,Unplaced,Group\n"
}

test "any name is read back as it is, and keeps to its own cell" (generated: Name) {
  name: Name = each(generated, "=1+1", " two\r\nlines, \"quoted\" ")
  var district = district_of([1], [[100]])
  (district.buildings[0].name, district.lots[0].name) = (name, name)
  rows = csv.rows(csv_text(Study.of(district, sample.patterns())), ',')
  expect rows.size == 49 and rows[0][7..] == [Text(name)]
  expect rows[1..].all(cells => cells.size == 8 and cells[2] == name)
}

// The words of each line that's drawn on Cars.
fn shown_on_cars(edit app: App) -> List<List<Text>> {
  var session = ui.Session.new((120, 24))
  frame =
    session.render((edit provider) => with ui.View = edit provider { cars_screen.show(edit app) })

  frame.text().lines().map(line => line.words().map(word => Text(word)))
}

// The cells as Cars would draw them. It has nothing for no group, and a dot for an unusable lot.
fn as_on_cars(cells: [Text]) -> List<Text> {
  var words = cells[2].words().map(word => Text(word))
  for column in 3..cells.size {
    if cells[column].to_int() is some(number) {
      words.push(number.with_commas())
    } else {
      expect cells[column] == "" and column >= 6
      if column > 6 { words.push("·") }
    }
  }

  words
}

test "for any plan, every row is the one that's drawn on Cars at its hour" (
  seed: Int,
  has_large_numbers: Bool,
) {
  var plan = random_plan(seed)
  for edit building in plan.district.buildings {
    if has_large_numbers { building.size *= 1000 }
  }

  var app = App.new(Draft.new(plan))
  (rows, count) =
    (csv.rows(csv_text(app.draft.study), ','), app.draft.study.district.buildings.size)
  expect rows.size == 1 + 48 * count == 1 + row_count(app.draft.study)

  app.time = Time { day: :weekday, hour: 0 }
  for hour in 0..48 {
    shown = shown_on_cars(edit app)
    expect shown[1] == rows[0][2..]
    for building in 0..count {
      cells = rows[1 + hour * count + building]
      expect shown[0][..4].join(" ") == "Cars at {cells[0]} {cells[1]}."
      expect shown[2 + building] == as_on_cars(cells)
    }

    app.step_time(1)
  }
}
