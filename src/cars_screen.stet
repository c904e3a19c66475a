// Where every car is at one hour.
import extra/term_ui as ui
import extra/tui { Style }
import ./app { App }
import ./caption { Caption }
import ./demand { Time }
import ./district { District }
import ./fit { Shortage }
import ./layout
import ./passage { Paragraph }
import ./sheet { Cell, Cursor, Sheet }
import ./study { FittedHour, Study }
import ./tally { Tally }
import ./wording { Brevity }

const alarm = Style { color: :red, bold: true }
const muted = Style { dim: true }

pub fn show(edit app: App) {
  ui.label("Cars at {app.time}. A dot marks a lot that the building can't use.")
  cars = cars_sheet(app.draft.study, app.time)
  ui.with_size((columns, rows) => show_cars(edit app, cars, columns, rows))
}

fn show_cars(edit app: App, cars: Sheet, columns: Size, rows: Size) {
  sheet.show(cars, edit app.cursor())
  Cursor { row, column } = cars.nearest(app.cursor().row, app.cursor().column)
  sentence = passage.fitted(columns, layout.cars_sentence(rows, cars.rows.size), brevity => [
    describe_shortage(app.draft.study, app.time, row, brevity),
  ])

  above_sentence = rows - passage.height(sentence, columns)
  Caption.of_cell(cars.rows[row][0].text, column, cars.titles[column])
    .show(columns, layout.caption(:cars, above_sentence, cars.rows.size))
  passage.show(sentence)
}

// Describes the group of the building in the cursor's row, or else the first group.
fn describe_shortage(study: Study, time: Time, row: Size, brevity: Brevity) -> Paragraph {
  shortages = study.at(time).fit.shortages
  if shortages.is_empty() { return Paragraph { text: "Every car is parked." } }
  at = shortages.find_where(shortage => shortage.group.get(row) == true) else 0
  Shortage { group, cars } = shortages[at]
  members = wording.members(study.district, group, brevity)
  cause = wording.cause(study.district, group, brevity)
  Paragraph {
    text: "Group {at + 1} is {cars.with_commas()} short: {members}. {cause}",
    style: alarm,
  }
}

fn cars_sheet(study: Study, time: Time) -> Sheet {
  buildings = study.district.buildings
  rows = List.filled_by(
    buildings.size,
    at => building_row(buildings[at].name, Tally.of(study, time, at)),
  )
  Sheet { titles: tally.titles(study), rows: rows + total_rows(study.district, study.at(time)) }
}

fn building_row(name: Str, cars: Tally) -> List<Cell> {
  var cells: List<Cell> = [
    Cell { text: name, style: if cars.group is none { Style {} } else { alarm } },
    number(cars.demand),
    number(cars.parked),
    unplaced(cars.unplaced),
    Cell { text: if cars.group is some(group) { "{group}" } else { "" }, style: alarm },
  ]

  for in_lot in cars.in_lots {
    cells.push(if in_lot is some(count) { number(count) } else { Cell { text: "·", style: muted } })
  }

  cells
}

fn total_rows(district: District, hour: FittedHour) -> List<List<Cell>> {
  parked = hour.fit.cars.parked
  var all: List<Cell> = [
    Cell { text: "All buildings" },
    number(hour.demand.sum()),
    number(parked.sum(row => row.sum())),
    unplaced(hour.unplaced()),
    Cell { text: "" },
  ]

  var shared = heading("Empty, shared"), reserved = heading("Empty, reserved")
  var spaces = heading("Spaces")
  for at, lot in district.lots {
    cars = parked.sum(row => row[at])
    var empty_reserved = 0
    for building, count in lot.reserved { empty_reserved += max(count - parked[building][at], 0) }
    all.push(number(cars))
    shared.push(number(lot.all_spaces() - cars - empty_reserved))
    reserved.push(number(empty_reserved))
    spaces.push(number(lot.all_spaces()))
  }

  for edit cell in all { cell.style.bold = true }
  [all, shared, reserved, spaces]
}

// The start of a row that only has numbers for the lots.
fn heading(title: Str) -> List<Cell> {
  var cells: List<Cell> = [Cell { text: title, style: muted }]
  cells.grow_by(4, Cell { text: "" })
  cells
}

fn number(count: Int) -> Cell { Cell { text: count.with_commas() } }

fn unplaced(count: Int) -> Cell {
  Cell { text: count.with_commas(), style: if count > 0 { alarm } else { muted } }
}
