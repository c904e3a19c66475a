// The plan that's being worked on, with its study and its earlier versions. Every change goes
// through here.
import ./plan { Plan }
import ./study { Study }

// The whole state is copied at each key, so its large parts are shared.
pub type Draft {
  pub readonly plan: Frozen<Plan>,
  pub readonly study: Frozen<Study>,
  past: List<Frozen<Plan>> = [],
  future: List<Frozen<Plan>> = [],
}
  // The study is never out of date.
  claim @study.district == @plan.redeveloped() and @study.patterns == @plan.patterns

pub fn Draft.new(take plan: Plan) -> Draft {
  study = plan.study()
  Draft { plan: Frozen.of(plan), study: Frozen.of(study) }
}

// Fails, and changes nothing, if the new plan has a flaw.
pub fn Draft.replace(edit self, take plan: Plan) {
  claim if succeeds { @plan.value == plan } else { self == old self }

  if plan == @plan.value { return }
  previous = @plan
  @open(Frozen.of(plan))
  @past.push(previous)
  @future.clear()
}

// Returns false if there's nothing to undo.
pub fn Draft.undo(edit self) -> Bool {
  plan = @past.pop() else return false
  @future.push(@plan)
  @open(plan) catch flaw { panic("an earlier plan had no flaw, but now {flaw}") }
  true
}

// Returns false if there's nothing to redo.
pub fn Draft.redo(edit self) -> Bool {
  plan = @future.pop() else return false
  @past.push(@plan)
  @open(plan) catch flaw { panic("an undone plan had no flaw, but now {flaw}") }
  true
}

fn Draft.open(edit self, take plan: Frozen<Plan>) {
  @study = Frozen.of(plan.study())
  @plan = plan
}
