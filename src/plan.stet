// All that the planner enters.
import ./demand { Patterns }
import ./district { District, Use }
import ./study { Study }

pub data Plan { district: District, patterns: Patterns }

pub fn Plan.study(self) -> Study { Study.of(@district, @patterns) }

pub fn Plan.next_use(edit self, building: Size) {
  edit use = @district.buildings[building].use
  use = Use.all[(Int(use) + 1) % Use.all.size]
}

pub fn Plan.toggle_allowed(edit self, building: Size, lot: Size) {
  edit walk = @district.buildings[building].reach.walks[lot]
  walk.is_allowed = not walk.is_allowed
}
