// A study's findings, as sentences.
import printf
import extra/tui
import ./demand { Day, Time }
import ./district { District, Flaw }
import ./export
import ./fit { Group }
import ./garages { Proposal }
import ./plan { Plan }
import ./study { Study }
import ./what_if { WhatIf }

// A long list would push the rest off the screen. The Cars screen marks every member of a group.
pub const most_names = 10

// A list that's longer gives the space of its last two names to "and N more".
const names_in_longer_list = most_names - 2

// A longer name in a notice, or one with line breaks, could push a table or a short group off the
// screen.
const most_notice_name_width = 160

// Words that don't fit in full are shortened, to so many names in each list, of so many columns
// each.
pub type Brevity = in_full | shortened(names: Size, name_width: Size)

fn Brevity.cut(self, name: Str) -> Text {
  if self is :shortened(_, name_width) { tui.truncate(name, name_width) } else { Text(name) }
}

// What stands in for a figure or a sentence that's still being worked out.
pub const not_ready = "…"

// Whether a shortage calls for a garage. It only may while walks are missing.
type Need = not_needed | may_be_needed | needed

fn Need.of(shortage: Int, missing_walks: Int) -> Need {
  if shortage == 0 { :not_needed } else if missing_walks > 0 { :may_be_needed } else { :needed }
}

const no_garage = "No garage is needed: every car parks, at every hour."
const no_other_garage = "No other garage is needed: every car parks, at every hour."

pub fn verdict(study: Study) -> Text {
  claim (result == no_garage or result == no_other_garage) == every hour in study.hours {
    every cars in hour.fit.cars.unplaced { cars == 0 }
  }

  claim (result.starts_with("A garage may") or result.starts_with("Another garage may"))
    == (study.missing_walks() > 0)
  claim (result == no_other_garage or result.starts_with("Another"))
    == any lot in study.district.lots { lot.garage > 0 }

  (worst, missing, has_garage) =
    (study.worst_hour(), study.missing_walks(), study.district.has_garage())
  (short, time) = (worst.unplaced(), worst.time)
  prove has_garage == any lot in study.district.lots { lot.garage > 0 }
  garage = if has_garage { "Another garage" } else { "A garage" }
  match Need.of(short, missing) {
    :not_needed => if has_garage { no_other_garage } else { no_garage }
    :may_be_needed =>
      "{garage} may be needed: {short.with_commas()} short at {time}. {not_entered(missing)}"
    :needed => "{garage} is needed: at least {short.with_noun("space", "spaces")}, for {time}."
  }
}

fn not_entered(walks: Int) -> Text { "Walks not entered: {walks.with_commas()}." }

// The sentence, and then the count of missing walks if there are any.
pub fn with_missing_walks(sentence: Str, missing_walks: Int) -> Text {
  if missing_walks > 0 { "{sentence} {not_entered(missing_walks)}" } else { Text(sentence) }
}

// A number in the table on Housing or Garages, which is none until it's worked out. One that rests
// on missing walks ends in ?.
pub fn figure(count: Int?, missing_walks: Int) -> Text {
  number = count?.with_commas() else return not_ready
  if missing_walks > 0 { "{number}?" } else { number }
}

// The same for a shortage. No walk could make one of 0 any smaller, so that's never in doubt.
pub fn shortage_figure(cars: Int?, missing_walks: Int) -> Text {
  if cars == 0 { "none" } else { figure(cars, missing_walks) }
}

pub fn undone(changes: Int) -> Text {
  "Undone: {changes.with_noun("change", "changes")}. U redoes."
}

pub fn exported(study: Study, name: Str) -> Text {
  rows = export.row_count(study).with_commas()
  with_missing_walks("Exported {rows} rows to {in_notice(name)}.", study.missing_walks())
}

pub fn removed(name: Str) -> Text { "Removed {in_notice(name)}. Press u to undo." }

pub fn refused(flaw: Flaw) -> Text {
  shortened: Flaw = match flaw {
    :overbooked(name, spaces) => :overbooked(in_notice(name), spaces)
    :garage_too_large(name, room) => :garage_too_large(in_notice(name), room)
    else => flaw
  }

  "Not changed: {shortened}."
}

fn in_notice(name: Str) -> Text {
  tui.truncate(printf.replace_control_chars(name), most_notice_name_width)
}

pub fn sharing(study: Study) -> Text {
  busiest = study.busiest_hour()
  separate = study.separate_needs().with_noun("space", "spaces")
  "Separate needs add up to {separate}. Shared, the peak is {busiest.demand.sum().with_commas()} ({busiest.time})."
}

// Joins hours that are in a row, as in "weekday 09:00–12:00, 14:00–15:00".
pub fn periods(times: [Time]) -> Text {
  var days = List<Text>()
  for day in Day.all {
    var spans = List<(Int, Int)>()
    for time in times {
      if time.day != day { continue }
      if edit spans.last() is some(span) and span.1 == time.hour {
        span.1 += 1
      } else {
        spans.push((time.hour, time.hour + 1))
      }
    }

    texts = spans.map(((from, to)) => "{from.zero_pad(2)}:00–{to.zero_pad(2)}:00")
    if not texts.is_empty() { days.push("{day.name} {texts.join(", ")}") }
  }

  days.join(" and ")
}

pub fn members(district: District, group: Group, brevity: Brevity = :in_full) -> Text {
  var names = List<Text>()
  for at, building in district.buildings {
    if group[at] { names.push(building.name) }
  }

  listed(names, brevity)
}

// Why the group is short.
pub fn cause(district: District, group: Group, brevity: Brevity = :in_full) -> Text {
  var names = List<Text>()
  for at, lot in district.lots {
    if lot.all_spaces() == 0 { continue }
    var is_in_reach = false
    for position, building in district.buildings {
      if group[position] and building.reach.can_use(at) { is_in_reach = true }
    }

    if is_in_reach { names.push(lot.name) }
  }

  full = if names.is_empty() {
    "No lot is in reach."
  } else {
    "No room left in {listed(names, brevity)}."
  }

  for at, is_member in group {
    if is_member and district.blank_walks(at) > 0 { return "{full} Some walks aren't entered yet." }
  }

  full
}

// A reminder that the answer isn't for the district as it stands today.
pub fn built_lots(plan: Plan) -> Text? {
  var names = List<Text>()
  for at, site in plan.housing {
    if site.is_built { names.push(plan.district.lots[at].name) }
  }

  if names.is_empty() { none } else { "With housing on {listed(names, :in_full)}." }
}

// The lots whose garages are in the answer.
pub fn garage_lots(district: District, brevity: Brevity) -> Text {
  names = district.lots.filter(lot => lot.garage > 0).map(lot => Text(lot.name))
  "With garages on {listed(names, brevity)}."
}

pub fn proposal(proposed: Proposal) -> Text {
  (spaces, sites) =
    (proposed.added.sum(count => Int(count)), proposed.added.count(count => count > 0))
  worst = proposed.unplaced.find_max_by(cars => cars) else panic("a proposal has 48 hours")
  short = proposed.unplaced[worst]
  if sites == 0 {
    return if short == 0 { "Nothing to add." } else { "No site with room would help." }
  }

  add = "Add {spaces.with_noun("space", "spaces")} on {sites.with_noun("site", "sites")}"
  if short == 0 { return "{add}, and every car parks." }
  "{add}. That leaves {short.with_commas()} short at {demand.all_times()[worst]}."
}

pub fn what_if(plan: Plan, lot: Size, switched: WhatIf, brevity: Brevity = :in_full) -> Text {
  WhatIf { district, worst_shortage, missing_walks, .. } = switched
  site = plan.housing[lot]
  change = if site.is_built {
    "stays parking"
  } else {
    "becomes {site.homes.with_noun("home", "homes")}"
  }

  (garage, none_at_all) = if district.has_garage() {
    ("another garage", "no other garage")
  } else {
    ("a garage", "no garage")
  }

  need = match Need.of(worst_shortage, missing_walks) {
    :not_needed => "{none_at_all} is needed."
    :may_be_needed =>
      "{garage} may be needed: {worst_shortage.with_commas()} short. {not_entered(missing_walks)}"
    :needed => "{garage} needs at least {worst_shortage.with_noun("space", "spaces")}."
  }

  "If {brevity.cut(plan.district.lots[lot].name)} {change}, {need}"
}

fn listed(names: [Text], brevity: Brevity) -> Text {
  var count = if names.size <= most_names { names.size } else { names_in_longer_list }
  if brevity is :shortened(most, _) { count = min(count, most) }
  shown = names[..count].map(name => brevity.cut(name)).join(", ")
  if count == names.size { shown } else { "{shown} and {names.size - count} more" }
}
