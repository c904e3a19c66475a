// All that the planner enters.
import ./demand { Patterns }
import ./district { Building, District, Lot, Reach, Use, Walk }
import ./study { Study }

const usual_walk_limit = 600

pub data Plan { district: District, patterns: Patterns }

pub fn Plan.study(self) -> Study { Study.of(@district, @patterns) }

pub fn Plan.next_use(edit self, building: Size) {
  edit use = @district.buildings[building].use
  use = Use.all[(Int(use) + 1) % Use.all.size]
}

pub fn Plan.toggle_allowed(edit self, building: Size, lot: Size) {
  edit walk = @district.buildings[building].reach.walks[lot]
  walk.is_allowed = not walk.is_allowed
}

// The new building is empty, and its walks aren't known yet.
pub fn Plan.add_building(edit self) {
  reach = Reach { limit: usual_walk_limit, walks: List.filled(@district.lots.size, Walk {}) }
  name = "Building {@district.buildings.size + 1}"
  @district.buildings.push(Building { name, use: :office, size: 0, reach })
  for edit lot in @district.lots { lot.reserved.push(0) }
}

// Its reserved spaces become shared.
pub fn Plan.remove_building(edit self, at: Size) {
  _ = @district.buildings.remove(at)
  for edit lot in @district.lots { _ = lot.reserved.remove(at) }
}

// The new lot has no spaces, and the walks to it aren't known yet.
pub fn Plan.add_lot(edit self) {
  name = "Lot {@district.lots.size + 1}"
  @district.lots.push(Lot { name, spaces: 0, reserved: List.filled(@district.buildings.size, 0) })
  for edit building in @district.buildings { building.reach.walks.push(Walk {}) }
}

pub fn Plan.remove_lot(edit self, at: Size) {
  _ = @district.lots.remove(at)
  for edit building in @district.buildings { _ = building.reach.walks.remove(at) }
}
