// Why a garage is sure once no walk is missing. A short group's blank walks then lead only to lots
// that are forbidden or have no spaces, so it's just as stuck whatever is entered. Nothing here
// runs.
import ./bottleneck { is_stuck }
import ./demand { Cars }
import ./district { Building, District, Reach }
import ./fit { Fit }
import ./housing { Housing }
import ./housing_rules { is_built_on, lot_of_homes }
import ./plan { Plan }
import ./rules { Arrangement, has_blank_walk, is_member, may_park }
import ./study { Study }

// `after` has any distances, or still none, for the walks that were blank. The rest is the same.
spec fn fills_reach(before: Reach, after: Reach) -> Bool {
  after.limit == before.limit
    and after.walks.size == before.walks.size
    and every lot, walk in before.walks {
      after.walks[lot].is_allowed == walk.is_allowed
        and (walk.feet is none or after.walks[lot].feet == walk.feet)
    }
}

spec fn fills_building(before: Building, after: Building) -> Bool {
  after.use == before.use and after.size == before.size and fills_reach(before.reach, after.reach)
}

spec fn fills_district(before: District, after: District) -> Bool {
  after.lots == before.lots
    and after.buildings.size == before.buildings.size
    and every at, building in before.buildings { fills_building(building, after.buildings[at]) }
}

spec fn fills_plan(before: Plan, after: Plan) -> Bool {
  after.patterns == before.patterns
    and fills_district(before.district, after.district)
    and after.housing.size == before.housing.size
    and every lot, site in before.housing {
      after.housing[lot] == Housing { ..site, reach: after.housing[lot].reach }
        and fills_reach(site.reach, after.housing[lot].reach)
    }
}

// The harm: the planner is told that a garage is needed, and entering the blank walks shrinks it.
pub proof fn a_sure_garage_never_shrinks(plan: Plan, study: Study, filled: Plan, restudy: Study) {
  require plan.has_study(study), filled.has_study(restudy), fills_plan(plan, filled)
  claim if study.missing_walks() == 0 { restudy.worst_shortage() >= study.worst_shortage() }

  housing_keeps_fills(plan, study.district, filled, restudy.district)
  prove every at, hour in study.hours { restudy.hours[at].demand == hour.demand }
  prove every at, hour in study.hours {
    if study.missing_walks() == 0 {
      restudy.hours[at].fit.cars.unplaced.sum() >= hour.fit.cars.unplaced.sum()
    }
  } by {
    if study.missing_walks() == 0 {
      stays_best(study.district, restudy.district, hour.demand, hour.fit)
    }
  }
}

proof fn housing_keeps_fills(plan: Plan, built: District, filled: Plan, rebuilt: District) {
  require housing_rules.is_redevelopment(plan.district, plan.housing, built)
  require housing_rules.is_redevelopment(filled.district, filled.housing, rebuilt)
  require fills_plan(plan, filled)
  claim fills_district(built, rebuilt)

  prove every lot in 0..=plan.housing.size {
    housing_rules.position_of_homes(plan.district, plan.housing, lot)
      == housing_rules.position_of_homes(filled.district, filled.housing, lot)
  }

  prove every at, building in built.buildings {
    fills_building(building, rebuilt.buildings[at])
  } by {
    if at >= plan.district.buildings.size {
      lot = lot_of_homes(plan.district, plan.housing, at, plan.housing.size)
      prove is_built_on(plan.district, plan.housing, built, lot)
      prove is_built_on(filled.district, filled.housing, rebuilt, lot)
    }
  }
}

// The hour's arrangement still parks as many cars as any.
proof fn stays_best(district: District, filled: District, demand: [Cars], hour: Fit) {
  require district.is_sound(), fills_district(district, filled), hour.is_right(district, demand)
  require every shortage in hour.shortages {
    every building in 0..district.buildings.size {
      not (is_member(shortage.group, building) and has_blank_walk(district, building))
    }
  }

  claim rules.parks_the_most(filled, demand, hour.cars)

  prove every shortage in hour.shortages { is_stuck(filled, hour.cars.parked, shortage.group) } by {
    stays_stuck(district, filled, demand, hour.cars, shortage.group)
  }

  bottleneck.stuck_is_best(
    filled,
    demand,
    hour.cars,
    hour.shortages.map(shortage => shortage.group),
  )
}

proof fn stays_stuck(
  district: District,
  filled: District,
  demand: [Cars],
  cars: Arrangement,
  group: [Bool],
) {
  require district.is_sound(), fills_district(district, filled)
  require rules.is_lawful(district, demand, cars), is_stuck(district, cars.parked, group)
  require every building in 0..group.size {
    not (group[building] and has_blank_walk(district, building))
  }

  claim is_stuck(filled, cars.parked, group)

  // A member can only gain a lot that has no spaces, which is full for everyone.
  prove every building in 0..group.size {
    every lot in 0..district.lots.size {
      if group[building] and may_park(filled, building, lot) {
        may_park(district, building, lot) or rules.capacity(district.lots[lot]) == 0
      }
    }
  }

  prove every lot in 0..district.lots.size {
    if rules.capacity(district.lots[lot]) == 0 {
      rules.shared_taken(district, cars.parked, lot) == 0
        and district.lots[lot].reserved.sum() == 0
        and every building in 0..group.size {
          rules.reserved_for(district, building, lot) == 0
            and rules.overflow(district, cars.parked, building, lot) == 0
        }
    }
  }
}
