// The harms that a proposal must never do, stated of the plans that the planner could go on to make
// and the studies that they'd then be shown. Nothing here runs.
import ./district { Count, District, Lot }
import ./excess
import ./garage_rules { differ_in_garages, is_enlarged, leaves }
import ./garages { Proposal, spare_rooms }
import ./housing_rules { is_built_on, lot_of_homes }
import ./plan { Plan }
import ./sizing { is_within }
import ./study { Study }
import ./trials { would_leave }

// `other` is the same plan with garages of any size. If it has a study, they're within their rooms.
spec fn has_other_garages(plan: Plan, other: Plan) -> Bool {
  other.patterns == plan.patterns
    and other.housing == plan.housing
    and differ_in_garages(plan.district, other.district)
}

spec fn has_added(plan: Plan, added: [Count], next: Plan) -> Bool {
  has_other_garages(plan, next) and is_enlarged(plan.district, added, next.district)
}

spec fn unplaced(study: Study) -> [Int] { study.hours.map(hour => hour.fit.cars.unplaced.sum()) }

// The harm: the proposal is refused, or puts a garage on a lot that's housing.
pub proof fn a_proposal_fits_its_sites(plan: Plan, study: Study, proposal: Proposal, next: Plan) {
  require plan.has_study(study), proposal.is_right(study), has_added(plan, proposal.added, next)
  claim next.is_sound()
  claim every lot, site in plan.housing {
    if site.is_built { proposal.added[lot] == 0 }
  }
}

// The harm: the planner adds the proposal, and is left with another shortage than it promised.
pub proof fn a_proposal_comes_true(
  plan: Plan,
  study: Study,
  proposal: Proposal,
  next: Plan,
  restudy: Study,
) {
  require plan.has_study(study), proposal.is_right(study)
  require has_added(plan, proposal.added, next), next.has_study(restudy)
  claim unplaced(restudy) == proposal.unplaced

  added_is_tried(plan, study, proposal.added, next, restudy)
}

// The harm: some other garages, larger here and smaller there, would have parked more cars.
pub proof fn no_garages_do_better(
  plan: Plan,
  study: Study,
  proposal: Proposal,
  other: Plan,
  restudy: Study,
) {
  require plan.has_study(study), proposal.is_right(study)
  require has_other_garages(plan, other), other.has_study(restudy)
  claim every at, cars in unplaced(restudy) { cars >= proposal.unplaced[at] }

  housing_keeps_garages(plan, study, other, restudy)
  prove every at, hour in restudy.hours {
    hour.fit.cars.unplaced.sum() >= proposal.unplaced[at]
  } by {
    excess.fit_is_short_by(restudy.district, hour.demand, hour.fit)
    prove every group: List<Bool> {
      garage_rules.excess(restudy.district, hour.demand, group)
        >= garage_rules.excess(study.district, hour.demand, group)
          - garage_rules.relief(study.district, spare_rooms(study), group)
    } by {
      excess.garages_relieve(
        study.district,
        spare_rooms(study),
        restudy.district,
        hour.demand,
        group,
      )
    }
  }
}

// The harm: the planner builds a space that no car needs.
pub proof fn no_space_is_wasted(
  plan: Plan,
  study: Study,
  proposal: Proposal,
  fewer: List<Count>,
  next: Plan,
  restudy: Study,
) {
  require plan.has_study(study), proposal.is_right(study)
  require is_within(fewer, proposal.added), fewer != proposal.added
  require has_added(plan, fewer, next), next.has_study(restudy)
  claim any at, cars in unplaced(restudy) { cars > proposal.unplaced[at] }

  added_is_tried(plan, study, fewer, next, restudy)
  no_garages_do_better(plan, study, proposal, next, restudy)
}

// What a trial says is what the plan's own study says, once the spaces are added to it.
proof fn added_is_tried(plan: Plan, study: Study, added: [Count], next: Plan, restudy: Study) {
  require plan.has_study(study), is_within(added, spare_rooms(study))
  require has_added(plan, added, next), next.has_study(restudy)
  claim would_leave(study, added, unplaced(restudy))

  housing_keeps_garages(plan, study, next, restudy)
  prove every hour in restudy.hours {
    leaves(study.district, hour.demand, added, hour.fit.cars.unplaced.sum())
  } by {
    excess.fit_is_short_by(restudy.district, hour.demand, hour.fit)
    excess.enlarged_is_short_by(
      study.district,
      added,
      restudy.district,
      hour.demand,
      hour.fit.cars.unplaced.sum(),
    )
  }
}

proof fn housing_keeps_garages(plan: Plan, study: Study, other: Plan, restudy: Study) {
  require plan.has_study(study), other.has_study(restudy), has_other_garages(plan, other)
  claim differ_in_garages(study.district, restudy.district)
  claim every at, hour in study.hours { restudy.hours[at].demand == hour.demand }

  prove every at, building in study.district.buildings {
    restudy.district.buildings[at] == building
  } by {
    if at >= plan.district.buildings.size {
      lot = lot_of_homes(plan.district, plan.housing, at, plan.housing.size)
      prove is_built_on(plan.district, plan.housing, study.district, lot)
      prove is_built_on(other.district, other.housing, restudy.district, lot)
    }
  }
}
