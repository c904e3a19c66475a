// A study's findings, as sentences.
import ./demand { Day, Time }
import ./district { District }
import ./fit { Group }
import ./study { Study }

pub fn verdict(study: Study) -> Text {
  needed = study.garage_spaces()
  if needed == 0 {
    return "No garage is needed: every car parks, at every hour."
  }

  "A garage is needed: at least {needed.with_noun("space", "spaces")}, for {study.worst_hour().time}."
}

pub fn sharing(study: Study) -> Text {
  busiest = study.busiest_hour()
  separate = study.separate_needs().with_noun("space", "spaces")
  "Separate needs add up to {separate}. Shared, the peak is {busiest.demand.sum().with_commas()} ({busiest.time})."
}

// Joins hours that are in a row, as in "weekday 09:00–12:00, 14:00–15:00".
pub fn periods(times: [Time]) -> Text {
  var days = List<Text>()
  for day in Day.all {
    var spans = List<(Int, Int)>()
    for time in times {
      if time.day != day { continue }
      if edit spans.last() is some(span) and span.1 == time.hour {
        span.1 += 1
      } else {
        spans.push((time.hour, time.hour + 1))
      }
    }

    texts = spans.map(((from, to)) => "{from.zero_pad(2)}:00–{to.zero_pad(2)}:00")
    if not texts.is_empty() { days.push("{day.name} {texts.join(", ")}") }
  }

  days.join(" and ")
}

pub fn members(district: District, group: Group) -> Text {
  var names = List<Text>()
  for at, building in district.buildings {
    if group[at] { names.push(building.name) }
  }

  names.join(", ")
}

// Why the group is short.
pub fn cause(district: District, group: Group) -> Text {
  var names = List<Text>()
  for at, lot in district.lots {
    if (any building in 0..group.size {
      group[building] and district.buildings[building].reach.can_use(at)
    }) {
      names.push(lot.name)
    }
  }

  if names.is_empty() { "No lot is in reach." } else { "No room left in {names.join(", ")}." }
}
