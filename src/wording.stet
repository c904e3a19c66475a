// A study's findings, as sentences.
import ./district { District }
import ./fit { Group }
import ./study { Study }

pub fn verdict(study: Study) -> Text {
  needed = study.garage_spaces()
  if needed == 0 {
    return "No garage is needed: every car parks, at every hour."
  }

  "A garage is needed: at least {needed.with_noun("space", "spaces")}, for {study.worst_hour().time}."
}

pub fn members(district: District, group: Group) -> Text {
  var names = List<Text>()
  for at, building in district.buildings {
    if group[at] { names.push(building.name) }
  }

  names.join(", ")
}

// Why the group is short.
pub fn cause(district: District, group: Group) -> Text {
  var names = List<Text>()
  for at, lot in district.lots {
    if (any building in 0..group.size {
      group[building] and district.buildings[building].reach.can_use(at)
    }) {
      names.push(lot.name)
    }
  }

  if names.is_empty() { "No lot is in reach." } else { "No room left in {names.join(", ")}." }
}
