// When a walk is missing, and what that does to the verdict and the what-ifs. The tests of how
// Housing and Garages mark their figures are with those screens.
import ./helpers { random_plan }
import ./keyboard { down, left, right }
import ./plan { Plan }
import ./sessions { app_of, no_garage, screen_after, type_keys, with_annex }

// A slow model, which counts in the plan as it was entered and not in the district that's fitted.
pub fn count_missing_walks(plan: Plan, is_on_garages: Bool = false) -> Int {
  reaches = plan.district.buildings.map(building => building.reach)
    + plan.housing.filter(site => site.is_built).map(site => site.reach)
  var missing = Set<(Int, Int)>()
  for short in plan.study().short_groups() {
    for member, reach in reaches {
      for lot, walk in reach.walks {
        site = plan.district.lots[lot]
        has_room = is_on_garages and site.room > site.garage
        has_parking =
          not plan.housing[lot].is_built and (site.spaces > 0 or site.garage > 0 or has_room)
        if short.group[member] and walk.is_allowed and walk.feet is none and has_parking {
          _ = missing.add((member, lot))
        }
      }
    }
  }

  missing.size
}

// Every blank walk is made as short as it could be.
pub fn with_blanks_filled(take plan: Plan) -> Plan {
  for edit building in plan.district.buildings {
    for edit walk in building.reach.walks { walk.feet = walk.feet else 0 }
  }

  for edit site in plan.housing {
    for edit walk in site.reach.walks { walk.feet = walk.feet else 0 }
  }

  plan
}

test "with walks missing, a garage only may be needed" {
  expect screen_after(with_annex)[1]
    == "A garage may be needed: 28 short at weekday 10:00. Walks not entered: 4."
}

test "a walk that's too far or forbidden isn't missing" {
  too_far = "{with_annex}w{down.repeat(7)}{right}601\r"
  forbidden = too_far + "{right} ".repeat(3)
  expect screen_after(too_far)[1].ends_with("Walks not entered: 3.")
  expect screen_after(forbidden)[1] == "A garage is needed: at least 28 spaces, for weekday 10:00."
  expect screen_after("{forbidden}{left.repeat(3)}100\r")[1] == no_garage
}

test "a blank walk is missing only from a building that runs short, to a lot that has spaces" {
  garage = "laGarage\r{right}200\r"
  expect screen_after("laGarage\r")[1]
    == "A garage is needed: at least 11 spaces, for weekend 20:00."
  expect screen_after(garage)[1]
    == "A garage may be needed: 11 short at weekend 20:00. Walks not entered: 3."
  expect screen_after("{garage}w{down.repeat(6)}{right.repeat(5)}100\r")[1] == no_garage
}

test "a verdict with large numbers still ends with its missing walks" {
  expect screen_after("{with_annex}{left}\r{right}999999999\r")
    .join(" ")
    .contains("A garage may be needed: 1,199,999,999 short at weekday 00:00. Walks not entered: 4.")
}

// The verdict, and a lot's what-if and its two figures, each with the plan that it's about.
fn findings(plan: Plan, lot: Size) -> List<(Text, Plan)> {
  var app = app_of(plan)
  lines = type_keys(edit app, "h{down.repeat(lot)}", size: (200, 40))
  var found: List<(Text, Plan)> = [(lines[1], plan)]
  if lot >= plan.housing.size { return found }

  sentence = lines.first_where(line => line.starts_with("If P{lot} ")) else panic("no what-if")
  row = lines.first_where(line => line.starts_with("P{lot} ")) else panic("no row")
  found.push((sentence, plan.switched(lot)))
  for (column, is_built) in [(5, false), (6, true)] {
    var other = copy plan
    other.housing[lot].is_built = is_built
    found.push((Text(row.words().list()[column]), other))
  }

  found
}

type LotIndex = Int where 0 <= it <= 3

test "no distances for the blank walks would shrink a garage that's shown as sure" (
  seed: Int,
  lot: LotIndex,
) {
  for (text, plan) in findings(random_plan(seed), lot) {
    if not text.contains("may") and not text.ends_with("?") {
      expect with_blanks_filled(plan).study().worst_shortage() == plan.study().worst_shortage()
    }
  }
}

test "each finding is in doubt just when its own plan has walks missing, and counts them" (
  seed: Int,
  lot: LotIndex,
) {
  for (text, plan) in findings(random_plan(seed), lot) {
    count = count_missing_walks(plan)
    expect (text.ends_with("?") or text.ends_with("Walks not entered: {count}.")) == (count > 0)
  }
}
