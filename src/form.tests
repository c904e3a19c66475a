import ./draft { Draft }
import ./input_screens
import ./helpers { random_plan }
import ./keyboard { down, right }
import ./sample
import ./sessions { no_garage, sample_app, screen_after, type_keys, wharf }

fn texts(plan: Plan, form: Form) -> List<List<Text>> {
  form.rows.map(row => row.map(entry => cell(plan, entry).text))
}

test "any plan's marks and shared spaces are those that its cars were fitted by" (seed: Int) {
  plan = random_plan(seed)
  draft = Draft.new(plan)
  fitted = draft.study.district
  (walks, reserved) =
    (texts(plan, input_screens.walks(draft)), texts(plan, input_screens.reserved(draft)))
  lots = texts(plan, input_screens.lots(draft))
  for at, lot in plan.district.lots {
    shared = lots[at][4].to_int() else 0
    expect shared == fitted.lots[at].shared_spaces()
    for building, count in lot.reserved {
      can_use = fitted.buildings[building].reach.can_use(at)
      expect walks[building][at + 1].ends_with("✓") == can_use
      expect reserved[building][at + 1].starts_with("!") == (count > 0 and not can_use)
    }
  }
}

test "the marks of the homes on any lot are those that they'd be fitted by" (seed: Int) {
  plan = random_plan(seed)
  walks = texts(plan, input_screens.walks(Draft.new(plan)))
  for site, row in walks[plan.district.buildings.size..] {
    var built = copy plan
    built.housing[site].is_built = true
    fitted = built.study().district
    homes = fitted.buildings.first_where(building => building.name == row[0]) else panic("no homes")
    for lot, text in row[1..] {
      expect (text.ends_with("✓") or text == "on site") == homes.reach.can_use(lot)
    }
  }
}

test "typing a number changes the answer, and it can be undone and redone" {
  expect screen_after("{wharf}91\r").has(no_garage)
  expect screen_after("{wharf}91\ru").has("Wharf 80 0 30 50")
  expect screen_after("{wharf}91\ruU").has("Wharf 91 0 30 61")
  expect screen_after("u").has("Nothing to undo.")
}

test "+ and - move a number by its step, and stop at the end of its range" {
  size = "b" + right.repeat(2)
  expect screen_after("{size}++-").has("Bank Tower office 71,000 sq ft 800 199")
  expect screen_after("{size}0\r-")
    .has("Not changed: that isn't a whole number from 0 to 999,999,999.")
}

test "a walking limit or a percentage is set for the row and the column that it's typed in" {
  var app = sample_app(), expected = sample.plan()
  _ = type_keys(edit app, "b{down.repeat(2)}{right.repeat(4)}123\r")
  _ = type_keys(edit app, "h{down}{right.repeat(4)}456\r")
  _ = type_keys(edit app, "p{down.repeat(8)}{right.repeat(2)}78\r")
  expected.district.buildings[2].reach.limit = 123
  expected.housing[1].reach.limit = 456
  expected.patterns.homes.weekday.percents[7] = 78
  expect app.draft.plan.value == expected
}
