// How many cars further garage spaces would leave unplaced, stated without fitting any. An hour is
// short by the most that any group's cars outnumber the spaces that it can use, as src/excess.stet
// proves. Nothing here runs, and nothing here calls the code that it judges.
import ./bottleneck { member_demand }
import ./demand { Cars }
import ./district { Count, District, Lot }
import ./rules { capacity, is_member, may_park, reserved_for }

// The two are the same, apart from the sizes of their garages.
pub spec fn differ_in_garages(before: District, after: District) -> Bool {
  after.buildings == before.buildings
    and after.lots.size == before.lots.size
    and every at, lot in before.lots {
      after.lots[at] == Lot { ..lot, garage: after.lots[at].garage }
    }
}

pub spec fn is_enlarged(before: District, added: [Count], after: District) -> Bool {
  differ_in_garages(before, after)
    and added.size == before.lots.size
    and every at, lot in before.lots { after.lots[at].garage == lot.garage + added[at] }
}

// Some member may park in the lot.
pub spec fn reaches(district: District, group: [Bool], lot: Int) -> Bool {
  any building in 0..group.size { group[building] and may_park(district, building, lot) }
}

pub spec fn own_spaces(district: District, group: [Bool], building: Int, lot: Int) -> Int {
  if is_member(group, building) and may_park(district, building, lot) {
    reserved_for(district, building, lot)
  } else {
    0
  }
}

// The lot's spaces that the group can use: those that are reserved for it, and the shared ones.
pub spec fn usable_spaces(district: District, group: [Bool], lot: Int) -> Int {
  if not (0 <= lot < district.lots.size and reaches(district, group, lot)) { return 0 }
  range_list(0, group.size).sum(building => own_spaces(district, group, building, lot))
    + capacity(district.lots[lot])
    - district.lots[lot].reserved.sum()
}

// How far the group's cars outnumber the spaces that it can use.
pub spec fn excess(district: District, demand: [Cars], group: [Bool]) -> Int {
  range_list(0, group.size).sum(building => member_demand(group, demand, building))
    - range_list(0, district.lots.size).sum(lot => usable_spaces(district, group, lot))
}

pub spec fn relief_at(district: District, added: [Count], group: [Bool], lot: Int) -> Int {
  if 0 <= lot < added.size and reaches(district, group, lot) { added[lot] } else { 0 }
}

// The further spaces that the group can use.
pub spec fn relief(district: District, added: [Count], group: [Bool]) -> Int {
  range_list(0, district.lots.size).sum(lot => relief_at(district, added, group, lot))
}

// With the further spaces, `count` of the hour's cars would be unplaced.
pub spec fn leaves(district: District, demand: [Cars], added: [Count], count: Int) -> Bool {
  added.size == district.lots.size
    and (every group: List<Bool> {
      if group.size == demand.size {
        excess(district, demand, group) - relief(district, added, group) <= count
      }
    })
    and any group: List<Bool> {
      group.size == demand.size
        and excess(district, demand, group) - relief(district, added, group) == count
    }
}
