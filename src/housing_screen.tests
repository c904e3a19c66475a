import ./helpers { random_plan }

test "each lot's two columns have the garage with it as parking and as housing" (seed: Int) {
  plan = random_plan(seed)
  var draft = Draft.new(plan)
  for lot in 0..plan.housing.size { draft.work_out(lot) }
  form = housing_form(draft)
  for lot, row in form.rows {
    for (title, is_built) in [("If parking", false), ("If housing", true)] {
      var other = copy plan
      other.housing[lot].is_built = is_built
      column = form.titles.find(title) else panic("there's no column {title}")
      study = other.study()
      expect row[column] == :finding(garage(study.garage_spaces(), study.missing_walks()))
    }
  }
}
