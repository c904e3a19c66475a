// The plan that's being worked on, with its study and its earlier versions. Every change goes
// through here.
import ./garages
import ./plan { Plan }
import ./study { Study }
import ./trials { Trials }
import ./what_if { WhatIf }

// The whole state is copied at each key, so its large parts are shared.
pub type Draft {
  pub readonly plan: Frozen<Plan>,
  pub readonly study: Frozen<Study>,
  // One for each lot, which is none until `work_out_what_if` is called.
  pub readonly what_ifs: List<Frozen<WhatIf>?>,
  // There are none until `try_garages` is called.
  pub readonly trials: Trials,
  past: List<Frozen<Plan>> = [],
  future: List<Frozen<Plan>> = [],
}
  // The study is never out of date, and nor is any what-if or trial.
  claim @plan.has_study(@study) and @study.value == @plan.study()
  claim @trials.study == @study
  claim @what_ifs.size == @plan.housing.size and every lot, kept in @what_ifs {
    if kept is some(what_if) { what_if.value == WhatIf.of(@plan, lot) }
  }

  // Every version can be opened again.
  claim every plan in @past { plan.is_sound() }
  claim every plan in @future { plan.is_sound() }

pub fn Draft.new(take plan: Plan) -> Draft {
  claim succeeds == plan.is_sound()
  claim if succeeds {
    result.plan.value == plan and result.past.is_empty() and result.future.is_empty()
  }

  study = Frozen.of(plan.study())
  what_ifs = List<Frozen<WhatIf>?>.filled(plan.housing.size, none)
  Draft { plan: Frozen.of(plan), study, what_ifs, trials: Trials.new(study) }
}

// Fails, and changes nothing, if the new plan has a flaw.
pub fn Draft.replace(edit self, take plan: Plan) {
  claim succeeds == plan.is_sound()
  claim if succeeds { @plan.value == plan } else { self == old self }

  // The plan that's replaced is never lost.
  claim if succeeds {
    if plan == old @plan.value {
      self == old self
    } else {
      @past == old @past + [old @plan] and @future.is_empty()
    }
  }

  if plan == @plan.value { return }
  previous = @plan
  @open(Frozen.of(plan))
  @past.push(previous)
  @future.clear()
}

// Returns false if there's nothing to undo.
pub fn Draft.undo(edit self) -> Bool {
  claim result == not (old @past).is_empty()
  claim if result {
    @past + [@plan] == old @past and @future == old @future + [old @plan]
  } else {
    self == old self
  }

  plan = @past.pop() else return false
  @future.push(@plan)
  @open(plan) catch flaw { panic("an earlier plan had no flaw, but now {flaw}") }
  true
}

// Returns false if there's nothing to redo.
pub fn Draft.redo(edit self) -> Bool {
  claim result == not (old @future).is_empty()
  claim if result {
    @future + [@plan] == old @future and @past == old @past + [old @plan]
  } else {
    self == old self
  }

  plan = @future.pop() else return false
  @past.push(@plan)
  @open(plan) catch flaw { panic("an undone plan had no flaw, but now {flaw}") }
  true
}

// How many changes there are to redo.
pub fn Draft.undone_count(self) -> Size { @future.size }

pub fn Draft.work_out_what_if(edit self, lot: Size) {
  claim @what_ifs[lot] is not none
  claim self == Draft { ..old self, what_ifs: @what_ifs }

  if @what_ifs[lot] is none { @what_ifs[lot] = Frozen.of(WhatIf.of(@plan, lot)) }
}

// Does a moment's work toward the answers on Garages, starting with this lot's.
pub fn Draft.try_garages(edit self, lot: Size) {
  claim identical(self, Draft { ..old self, trials: @trials })

  garages.work(edit @trials, lot)
}

fn Draft.open(edit self, take plan: Frozen<Plan>) {
  @study = Frozen.of(plan.study())
  @what_ifs = List.filled(plan.housing.size, none)
  @trials = Trials.new(@study)
  @plan = plan
}
