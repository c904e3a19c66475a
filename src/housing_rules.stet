// What it means for lots to become housing. Nothing here runs, and nothing here calls the code that
// it judges.
import ./district { Building, District, Walk }
import ./housing { Housing }
import ./rules { may_park, reserved_for }

// Each lot has a site, and each site has a walk to each lot.
pub spec fn line_up(district: District, sites: [Housing]) -> Bool {
  sites.size == district.lots.size
    and every site in sites { site.reach.walks.size == district.lots.size }
}

// Where a lot's homes are among the buildings: after the old ones, in the order of their lots.
pub spec fn position_of_homes(before: District, sites: [Housing], lot: Int) -> Int {
  before.buildings.size + sites[..lot.clamp(0, sites.size)].count(site => site.is_built)
}

// `after` is `before` with homes on the sites that are built, and with nothing else changed.
pub spec fn is_redevelopment(before: District, sites: [Housing], after: District) -> Bool {
  before.is_sound()
    and line_up(before, sites)
    and after.is_sound()
    and after.lots.size == before.lots.size
    and after.buildings.size == position_of_homes(before, sites, sites.size)
    and (every at, building in before.buildings { is_kept(building, sites, after.buildings[at]) })
    and every lot, site in sites {
      if site.is_built {
        is_built_on(before, sites, after, lot)
      } else {
        is_still_parking(before, after, lot)
      }
    }
}

// The distance is the same, and the only change is that a lot that's built on can't be used.
pub spec fn is_walk_kept(before: Walk, site: Housing, after: Walk) -> Bool {
  after.feet == before.feet and after.is_allowed == (before.is_allowed and not site.is_built)
}

pub spec fn is_kept(before: Building, sites: [Housing], after: Building) -> Bool {
  after.name == before.name
    and after.use == before.use
    and after.size == before.size
    and after.reach.limit == before.reach.limit
    and before.reach.walks.size == sites.size
    and after.reach.walks.size == sites.size
    and every lot, site in sites {
      is_walk_kept(before.reach.walks[lot], site, after.reach.walks[lot])
    }
}

// The lot keeps its spaces, room, garage and reservations, and the new homes have none there.
pub spec fn is_still_parking(before: District, after: District, lot: Int) -> Bool {
  0 <= lot < before.lots.size
    and lot < after.lots.size
    and after.lots[lot].name == before.lots[lot].name
    and after.lots[lot].spaces == before.lots[lot].spaces
    and after.lots[lot].room == before.lots[lot].room
    and after.lots[lot].garage == before.lots[lot].garage
    and every building, count in after.lots[lot].reserved {
      count == reserved_for(before, building, lot)
    }
}

// The lot's spaces, garage and reservations are gone, and it has no room for a garage. It has only
// the homes' own spaces, kept for them.
pub spec fn is_built_on(before: District, sites: [Housing], after: District, lot: Int) -> Bool {
  homes = position_of_homes(before, sites, lot)
  0 <= lot < sites.size
    and lot < before.lots.size
    and lot < after.lots.size
    and homes < after.buildings.size
    and are_homes_on(before, sites, lot, after.buildings[homes])
    and after.lots[lot].name == before.lots[lot].name
    and after.lots[lot].spaces == sites[lot].own_spaces
    and after.lots[lot].room == 0
    and after.lots[lot].garage == 0
    and every building, count in after.lots[lot].reserved {
      count == if building == homes { sites[lot].own_spaces } else { 0 }
    }
}

// Their use and size are what give them cars, by `rules.is_demand`.
pub spec fn are_homes_on(before: District, sites: [Housing], lot: Int, homes: Building) -> Bool {
  if not (0 <= lot < sites.size and line_up(before, sites)) { return false }
  homes.name == "Homes on " + before.lots[lot].name
    and homes.use == :homes
    and homes.size == sites[lot].homes
    and homes.reach.limit == sites[lot].reach.limit
    and homes.reach.walks.size == sites.size
    and every other, walk in homes.reach.walks {
      if other == lot {
        walk.feet == 0 and walk.is_allowed
      } else {
        is_walk_kept(sites[lot].reach.walks[other], sites[other], walk)
      }
    }
}

// The harm that building must never do: a neighbor is still counted as parking on the site.
pub proof fn only_residents_park_on_a_site(
  before: District,
  sites: [Housing],
  after: District,
  building: Int,
  lot: Int,
) {
  require is_redevelopment(before, sites, after), 0 <= lot < sites.size, sites[lot].is_built
  claim may_park(after, building, lot) == (building == position_of_homes(before, sites, lot))

  if before.buildings.size <= building < after.buildings.size {
    other = lot_of_homes(before, sites, building, sites.size)
    prove is_built_on(before, sites, after, other)
  }
}

// Each new building is the homes on one of the first `count` lots.
pub spec fn lot_of_homes(before: District, sites: [Housing], building: Int, count: Int) -> Int {
  claim if 0 <= count <= sites.size
      and before.buildings.size <= building < position_of_homes(before, sites, count) {
    0 <= result < count
      and sites[result].is_built
      and position_of_homes(before, sites, result) == building
  }

  if count <= 0 or position_of_homes(before, sites, count - 1) <= building { return count - 1 }
  lot_of_homes(before, sites, building, count - 1)
}

// With nothing built, the answer is for the district just as the planner entered it.
pub proof fn nothing_built_changes_nothing(before: District, sites: [Housing], after: District) {
  require is_redevelopment(before, sites, after), every site in sites { not site.is_built }
  claim after == before
}
