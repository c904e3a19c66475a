// All that the planner enters.
import json { Json }
import ./demand { Patterns }
import ./district { Building, District, Flaw, Lot, Reach, Use, Walk }
import ./housing { Housing }
import ./housing_rules
import ./study { Study }

const usual_walk_limit = 600

// `district` is as it stands today, and `housing` has what could be built on each of its lots.
pub data Plan { district: District, patterns: Patterns, housing: List<Housing> }

pub Plan is Json { is_saved = true }

// Whose walks they are: a building's, or those of the homes that could be built on a lot.
pub type Walker = building(Size) | homes_on(Size)

pub fn Plan.reach(self, walker: Walker) -> edit Reach {
  match walker {
    :building(at) => @district.buildings[at].reach
    :homes_on(lot) => @housing[lot].reach
  }
}

pub fn Plan.name(self, walker: Walker) -> Text {
  match walker {
    :building(at) => @district.buildings[at].name
    :homes_on(lot) => housing.name_on(@district.lots[lot].name)
  }
}

// The plan has no flaw.
pub spec fn Plan.is_sound(self) -> Bool {
  @district.is_sound() and housing_rules.line_up(@district, @housing)
}

// The study is for this plan's patterns, and for its district with its housing built.
pub spec fn Plan.has_study(self, study: Study) -> Bool {
  housing_rules.is_redevelopment(@district, @housing, study.district)
    and study.patterns == @patterns
}

pub fn Plan.study(self) -> Study {
  claim succeeds == @is_sound()
  claim if succeeds { @has_study(result) }

  @district.check()
  if @housing.size != @district.lots.size { fail Flaw.wrong_housing_count }
  for at, site in @housing {
    if site.reach.walks.size != @district.lots.size {
      fail Flaw.wrong_walk_count(@name(:homes_on(at)))
    }
  }

  Study.of(housing.redeveloped(@district, @housing), @patterns)
}

pub fn Plan.next_use(edit self, building: Size) {
  edit use = @district.buildings[building].use
  use = Use.all[(Int(use) + 1) % Use.all.size]
}

pub fn Plan.toggle_allowed(edit self, walker: Walker, lot: Size) {
  edit walk = @reach(walker).walks[lot]
  walk.is_allowed = not walk.is_allowed
}

// This plan is `larger` without one building. Every other building has the same walks, and the same
// reservation in each lot.
pub spec fn Plan.lacks_only_building(self, larger: Plan, at: Int) -> Bool {
  larger.is_sound()
    and 0 <= at < larger.district.buildings.size
    and @patterns == larger.patterns
    and @housing == larger.housing
    and @district.buildings == larger.district.buildings.without(at)
    and @district.lots.size == larger.district.lots.size
    and every position, lot in @district.lots {
      other = larger.district.lots[position]
      lot == Lot { ..other, reserved: lot.reserved } and lot.reserved == other.reserved.without(at)
    }
}

// This plan is `larger` without one lot. Every other lot has the same reservations and housing
// site, and everyone has the same walk to it.
pub spec fn Plan.lacks_only_lot(self, larger: Plan, at: Int) -> Bool {
  larger.is_sound()
    and 0 <= at < larger.district.lots.size
    and @patterns == larger.patterns
    and @district.lots == larger.district.lots.without(at)
    and @district.buildings.size == larger.district.buildings.size
    and (every position, building in @district.buildings {
      other = larger.district.buildings[position]
      building == Building { ..other, reach: building.reach }
        and lacks_only_walk(building.reach, other.reach, at)
    })
    and @housing.size == larger.housing.size - 1
    and every lot, site in @housing {
      other = larger.housing.without(at)[lot]
      site == Housing { ..other, reach: site.reach }
        and lacks_only_walk(site.reach, other.reach, at)
    }
}

spec fn lacks_only_walk(reach: Reach, larger: Reach, lot: Int) -> Bool {
  0 <= lot < larger.walks.size
    and reach.limit == larger.limit
    and reach.walks == larger.walks.without(lot)
}

spec fn is_unknown(reach: Reach) -> Bool {
  every walk in reach.walks { walk.feet is none }
}

// The new building is empty, and its walks aren't known yet.
pub fn Plan.add_building(edit self) {
  claim if (old self).is_sound() {
    @is_sound() and (old self).lacks_only_building(self, (old self).district.buildings.size)
  }

  claim @district.buildings.last() is some(added) and added.size == 0 and is_unknown(added.reach)
  claim every lot in @district.lots { lot.reserved.last() == 0 }

  reach = @unknown_reach()
  name = "Building {@district.buildings.size + 1}"
  @district.buildings.push(Building { name, use: :office, size: 0, reach })
  for edit lot in @district.lots { lot.reserved.push(0) }
}

// Its reserved spaces become shared.
pub fn Plan.remove_building(edit self, at: Size) {
  claim if (old self).is_sound() { @is_sound() and @lacks_only_building(old self, at) }

  _ = @district.buildings.remove(at)
  for edit lot in @district.lots { _ = lot.reserved.remove(at) }
}

// The new lot has no spaces, and the walks to it aren't known yet.
pub fn Plan.add_lot(edit self) {
  claim if (old self).is_sound() {
    @is_sound() and (old self).lacks_only_lot(self, (old self).district.lots.size)
  }

  claim @district.lots.last() is some(added) and added.spaces == 0 and added.garage == 0
  claim @housing.last() is some(site) and not site.is_built and is_unknown(site.reach)
  claim every building in @district.buildings { building.reach.walks.last() == Walk {} }
  claim every site in @housing { site.reach.walks.last() == Walk {} }

  name = "Lot {@district.lots.size + 1}"
  @district.lots.push(Lot { name, spaces: 0, reserved: List.filled(@district.buildings.size, 0) })
  for edit building in @district.buildings { building.reach.walks.push(Walk {}) }
  for edit site in @housing { site.reach.walks.push(Walk {}) }
  @housing.push(Housing { homes: 0, reach: @unknown_reach() })
}

pub fn Plan.remove_lot(edit self, at: Size) {
  claim if (old self).is_sound() { @is_sound() and @lacks_only_lot(old self, at) }

  _ = @district.lots.remove(at)
  for edit building in @district.buildings { _ = building.reach.walks.remove(at) }
  _ = @housing.remove(at)
  for edit site in @housing { _ = site.reach.walks.remove(at) }
}

fn Plan.unknown_reach(self) -> Reach {
  Reach { limit: usual_walk_limit, walks: List.filled(@district.lots.size, Walk {}) }
}

// This plan is `before` with one lot switched between parking and housing.
spec fn Plan.is_switch_of(self, before: Plan, lot: Int) -> Bool {
  @district == before.district
    and @patterns == before.patterns
    and @housing.size == before.housing.size
    and every at, site in before.housing {
      @housing[at] == if at == lot { Housing { ..site, is_built: not site.is_built } } else { site }
    }
}

// Makes the lot housing, or parking again.
pub fn Plan.toggle_built(edit self, lot: Size) {
  claim @is_switch_of(old self, lot)

  @housing[lot].is_built = not @housing[lot].is_built
}

pub fn Plan.switched(self, lot: Size) -> Plan {
  claim result.is_switch_of(self, lot)

  var next = copy self
  next.toggle_built(lot)
  next
}
