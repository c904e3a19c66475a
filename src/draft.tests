import ./district { Count }
import ./helpers { random_plan }
import ./sample

fn with_wharf(spaces: Count) -> Plan {
  var plan = sample.plan()
  plan.district.lots[3].spaces = spaces
  plan
}

test "the answer follows each change, undo and redo" {
  var draft = Draft.new(with_wharf(80))
  draft.replace(with_wharf(85))
  draft.replace(with_wharf(91))
  expect draft.study.worst_shortage() == 0
  expect draft.undo() and draft.study.worst_shortage() == 6
  expect draft.undo() and draft.study.worst_shortage() == 11
  expect not draft.undo()
  expect draft.redo() and draft.plan.value == with_wharf(85)
}

test "a change ends the chance to redo" {
  var draft = Draft.new(with_wharf(80))
  draft.replace(with_wharf(85))
  expect draft.undo()
  draft.replace(with_wharf(90))
  expect not draft.redo()
}

test "a plan that's flawed or the same leaves nothing to undo" {
  var draft = Draft.new(with_wharf(80))
  expect draft.replace(with_wharf(29)) fails :overbooked("Wharf", 29)
  draft.replace(with_wharf(80))
  expect draft.plan.value == with_wharf(80) and not draft.undo()
}

test "a what-if is dropped at each change, undo and redo" {
  var draft = Draft.new(with_wharf(80))
  draft.work_out_what_if(2)
  before = draft.what_ifs[2]?.worst_shortage else panic("it was just worked out")
  draft.replace(with_wharf(81))
  draft.work_out_what_if(2)
  expect draft.what_ifs[2]?.worst_shortage == before - 1
  expect draft.undo() and draft.what_ifs[2] is none
  draft.work_out_what_if(2)
  expect draft.redo() and draft.what_ifs[2] is none
}

test "any plan's what-ifs say what making the switch then does" (seed: Int) {
  var draft = Draft.new(random_plan(seed))
  for lot in 0..draft.plan.housing.size {
    draft.work_out_what_if(lot)
    foretold = copy draft.what_ifs[lot] else panic("it was just worked out")
    var plan = copy draft.plan.value
    plan.housing[lot].is_built = not plan.housing[lot].is_built
    draft.replace(plan)
    expect foretold.worst_shortage == draft.study.worst_shortage()
    expect foretold.short_groups == draft.study.short_groups()
    expect foretold.district == draft.study.district
  }
}

type Step = open(seed: u8) | overbook | undo | redo
type Steps = List<Step> where it.size <= 12

test "edits, undo and redo agree with a plain list of versions" (steps: Steps) {
  var draft = Draft.new(sample.plan()), versions: List<Plan> = [sample.plan()], at = 0
  for step in steps {
    match step {
      :open(seed) => {
        plan = random_plan(seed)
        draft.replace(plan)
        if plan != versions[at] {
          at += 1
          versions.truncate(at)
          versions.push(plan)
        }
      }
      :overbook => { expect draft.replace(with_wharf(29)) fails :overbooked(_, _) }
      :undo => {
        expect draft.undo() == (at > 0)
        at = max(at - 1, 0)
      }
      :redo => {
        expect draft.redo() == (at < versions.size - 1)
        at = min(at + 1, versions.size - 1)
      }
    }

    expect draft.plan.value == versions[at]
  }
}
