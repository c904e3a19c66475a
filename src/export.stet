// The Cars screen at all 48 hours, as a table for a spreadsheet.
import csv
import ./demand { Time }
import ./study { Study }
import ./tally { Tally }

// The rows below the heading.
pub fn row_count(study: Study) -> Int { study.hours.size * study.district.buildings.size }

// Names are written as they are. `csv.Writer.for_people` would put a ' before some.
pub fn csv_text(study: Study) -> Text {
  var text = "", heading: List<Text> = ["Day", "Hour"]
  csv.add_exact_row(edit text, heading + tally.titles(study), ',', line_ending: :lf)
  for time in demand.all_times() {
    for at, building in study.district.buildings {
      cells = row(time, building.name, Tally.of(study, time, at))
      csv.add_exact_row(edit text, cells, ',', line_ending: :lf)
    }
  }

  text
}

fn row(time: Time, name: Str, cars: Tally) -> List<Text> {
  var cells: List<Text> = [
    time.day.name,
    "{time.hour.zero_pad(2)}:00",
    name,
    "{cars.demand}",
    "{cars.parked}",
    "{cars.unplaced}",
    number_or_blank(cars.group),
  ]

  for in_lot in cars.in_lots { cells.push(number_or_blank(in_lot)) }
  cells
}

fn number_or_blank(number: Int?) -> Text {
  if number is some(value) { "{value}" } else { "" }
}
