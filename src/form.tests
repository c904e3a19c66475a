import ./draft { Draft }
import ./forms
import ./helpers { random_plan }

fn texts(plan: Plan, form: Form) -> List<List<Text>> {
  form.rows.map(row => row.map(entry => cell(plan, entry).text))
}

test "any plan's marks and shared spaces are those that its cars were fitted by" (seed: Int) {
  plan = random_plan(seed)
  draft = Draft.new(plan)
  fitted = draft.study.district
  (walks, reserved) = (texts(plan, forms.walks(draft)), texts(plan, forms.reserved(draft)))
  lots = texts(plan, forms.lots(draft))
  for at, lot in plan.district.lots {
    shared = lots[at][4].to_int() else 0
    expect shared == fitted.lots[at].shared_spaces()
    for building, count in lot.reserved {
      can_use = fitted.buildings[building].reach.can_use(at)
      expect walks[building][at + 1].ends_with("✓") == can_use
      expect reserved[building][at + 1].starts_with("!") == (count > 0 and not can_use)
    }
  }
}

test "the marks of the homes on any lot are those that they'd be fitted by" (seed: Int) {
  plan = random_plan(seed)
  walks = texts(plan, forms.walks(Draft.new(plan)))
  for site, row in walks[plan.district.buildings.size..] {
    var built = copy plan
    built.housing[site].is_built = true
    fitted = built.study().district
    homes = fitted.buildings.first_where(building => building.name == row[0]) else panic("no homes")
    for lot, text in row[1..] {
      expect (text.ends_with("✓") or text == "on site") == homes.reach.can_use(lot)
    }
  }
}
