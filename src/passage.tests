import ./helpers { district_of }

// Names four buildings, in 46 columns if none is left out or cut.
fn four_names(brevity: Brevity) -> List<Paragraph> {
  var district = district_of([], List.filled(4, []))
  for at, edit building in district.buildings { building.name = "Riverside{at}" }
  [Paragraph { text: wording.members(district, List.filled(4, true), brevity) }]
}

fn in_one_row(columns: Size) -> Text { fitted(columns, 1, four_names)[0].text }

test in_one_row {
  46 => "Riverside0, Riverside1, Riverside2, Riverside3"
  45 => "Riverside0, Riverside1, Riverside2 and 1 more"
  44 => "Riverside0, Riverside1 and 2 more"
  21 => "Riverside0 and 3 more"
  20 => "Riversid… and 3 more"
}

test "a passage takes spare rows only if it can't be shortened enough" {
  (spare, no_spare) = (Share { usual: 1, most: 9 }, Share { usual: 1, most: 0 })
  expect rows_within(spare, 46, four_names) == 1 and rows_within(spare, 21, four_names) == 1
  expect rows_within(spare, 20, four_names) == 2 and rows_within(no_spare, 20, four_names) == 1
}
