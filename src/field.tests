import ./helpers { random_plan }
import ./sample

const fields: List<Field> = [
  :building_name(1),
  :use(1),
  :size(1),
  :walk_limit(:building(1)),
  :walk_limit(:homes_on(1)),
  :lot_name(2),
  :spaces(2),
  :room(2),
  :garage(2),
  :distance(:building(1), 2),
  :distance(:homes_on(1), 2),
  :homes(2),
  :own_spaces(2),
  :reserved(1, 2),
  :rate(:homes, :weekend),
  :percent(:homes, :weekend, 7),
]

fn value_after(field: Field, typed: Str) -> Text {
  var plan = sample.plan()
  field.set(edit plan, typed)
  field.value(plan)
}

test "typing a field's own value changes nothing" {
  field = each(fields)
  var plan = sample.plan()
  field.set(edit plan, field.value(plan))
  expect plan == sample.plan()
}

test "a field takes a new value, and the others keep theirs" {
  field = each(fields)
  var plan = sample.plan()
  field.set(edit plan, if field is :use(_) { "homes" } else { "7" })
  expect fields.filter(other => other.value(plan) != other.value(sample.plan())) == [field]
}

fn all_fields(plan: Plan) -> List<Field> {
  var all = List<Field>(), walkers = List<Walker>()
  for at in 0..plan.district.buildings.size {
    all.append([:building_name(at), :use(at), :size(at)])
    walkers.push(:building(at))
    for lot in 0..plan.housing.size { all.push(:reserved(at, lot)) }
  }

  for lot in 0..plan.housing.size {
    all.append([
      :lot_name(lot),
      :spaces(lot),
      :room(lot),
      :garage(lot),
      :homes(lot),
      :own_spaces(lot),
    ])
    walkers.push(:homes_on(lot))
  }

  for walker in walkers {
    all.push(:walk_limit(walker))
    for lot in 0..plan.housing.size { all.push(:distance(walker, lot)) }
  }

  for use in Use.all {
    for day in Day.all {
      all.append([:rate(use, day), :percent(use, day, 0), :percent(use, day, 23)])
    }
  }

  all
}

test "in any plan, an edit changes only its own field" (seed: Int, choice: u16) {
  before = random_plan(seed)
  all = all_fields(before)
  field = all[choice % all.size]
  typed = if field is :use(_) { "homes" } else { "77" }
  var plan = copy before
  field.set(edit plan, typed)
  expect field.value(plan).trim_suffix(".00") == typed
  expect all.all(other => other == field or other.value(plan) == other.value(before))

  // Permissions and switches aren't fields, so this shows that they were left alone too.
  field.set(edit plan, field.value(before))
  expect plan == before
}

test "numbers are read as people write them" {
  expect value_after(:size(0), each(" 12500 ", "12,500")) == "12,500"
  expect value_after(:percent(:office, :weekday, 9), "85%") == "85"
  expect value_after(:rate(:office, :weekday), "2.5") == "2.50"
  expect value_after(:rate(:office, :weekday), ".5") == "0.50"
  expect value_after(:distance(:building(0), 0), "") == ""
}

test "a bad count is refused" {
  expect value_after(
    :size(0),
    each("", "-1", "2,5", "1.5", "ten", "1000000000", "9".repeat(30)),
  ) fails :not_a_count
}

test "a bad rate is refused" {
  expect value_after(
    :rate(:homes, :weekday),
    each("", ".", "-1", "2,5", "1.234", "1000"),
  ) fails :not_a_rate
}

test "a bad name, use or percentage is refused" {
  expect value_after(:lot_name(0), " \u{a0}") fails :not_a_name
  expect value_after(:use(0), "zoo") fails :not_a_use
  expect value_after(:percent(:homes, :weekday, 0), each("101", "-1", "")) fails :not_a_percent
}

test "any text is refused, or gives a value that reads back" (choice: u8, typed: Text) {
  field = fields[choice % fields.size]
  value = value_after(field, typed) catch _ { return }
  expect value_after(field, value) == value
}
