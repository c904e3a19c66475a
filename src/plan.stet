// All that the planner enters.
import json { Json }
import ./demand { Patterns }
import ./district { Building, District, Flaw, Lot, Reach, Use, Walk }
import ./housing { Housing }
import ./housing_rules
import ./study { Study }

const usual_walk_limit = 600

// `district` is as it stands today, and `housing` has what could be built on each of its lots.
pub data Plan { district: District, patterns: Patterns, housing: List<Housing> }

pub Plan is Json { is_saved = true }

// Whose walks they are: a building's, or those of the homes that could be built on a lot.
pub type Walker = building(Size) | homes_on(Size)

pub fn Plan.reach(self, walker: Walker) -> edit Reach {
  match walker {
    :building(at) => @district.buildings[at].reach
    :homes_on(lot) => @housing[lot].reach
  }
}

pub fn Plan.name(self, walker: Walker) -> Text {
  match walker {
    :building(at) => @district.buildings[at].name
    :homes_on(lot) => housing.name_on(@district.lots[lot].name)
  }
}

// The plan has no flaw.
pub spec fn Plan.is_sound(self) -> Bool {
  @district.is_sound() and housing_rules.line_up(@district, @housing)
}

// The study is for this plan's patterns, and for its district with its housing built.
pub spec fn Plan.has_study(self, study: Study) -> Bool {
  housing_rules.is_redevelopment(@district, @housing, study.district)
    and study.patterns == @patterns
}

pub fn Plan.study(self) -> Study {
  claim succeeds == @is_sound()
  claim if succeeds { @has_study(result) }

  @district.check()
  if @housing.size != @district.lots.size { fail Flaw.wrong_housing_count }
  for at, site in @housing {
    if site.reach.walks.size != @district.lots.size {
      fail Flaw.wrong_walk_count(@name(:homes_on(at)))
    }
  }

  Study.of(housing.redeveloped(@district, @housing), @patterns)
}

pub fn Plan.next_use(edit self, building: Size) {
  edit use = @district.buildings[building].use
  use = Use.all[(Int(use) + 1) % Use.all.size]
}

pub fn Plan.toggle_allowed(edit self, walker: Walker, lot: Size) {
  edit walk = @reach(walker).walks[lot]
  walk.is_allowed = not walk.is_allowed
}

// The new building is empty, and its walks aren't known yet.
pub fn Plan.add_building(edit self) {
  reach = @unknown_reach()
  name = "Building {@district.buildings.size + 1}"
  @district.buildings.push(Building { name, use: :office, size: 0, reach })
  for edit lot in @district.lots { lot.reserved.push(0) }
}

// Its reserved spaces become shared.
pub fn Plan.remove_building(edit self, at: Size) {
  _ = @district.buildings.remove(at)
  for edit lot in @district.lots { _ = lot.reserved.remove(at) }
}

// The new lot has no spaces, and the walks to it aren't known yet.
pub fn Plan.add_lot(edit self) {
  name = "Lot {@district.lots.size + 1}"
  @district.lots.push(Lot { name, spaces: 0, reserved: List.filled(@district.buildings.size, 0) })
  for edit building in @district.buildings { building.reach.walks.push(Walk {}) }
  for edit site in @housing { site.reach.walks.push(Walk {}) }
  @housing.push(Housing { homes: 0, reach: @unknown_reach() })
}

pub fn Plan.remove_lot(edit self, at: Size) {
  _ = @district.lots.remove(at)
  for edit building in @district.buildings { _ = building.reach.walks.remove(at) }
  _ = @housing.remove(at)
  for edit site in @housing { _ = site.reach.walks.remove(at) }
}

fn Plan.unknown_reach(self) -> Reach {
  Reach { limit: usual_walk_limit, walks: List.filled(@district.lots.size, Walk {}) }
}

// Makes the lot housing, or parking again.
pub fn Plan.toggle_built(edit self, lot: Size) {
  @housing[lot].is_built = not @housing[lot].is_built
}
