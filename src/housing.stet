// Turning lots into housing.
import ./district { Building, Count, District, Lot, Reach, Walk }
import ./housing_rules { is_built_on, is_kept, is_still_parking, line_up, position_of_homes }

// What would be built on a lot. `own_spaces` are on the site, and only for its residents. The walk
// to the site itself is ignored.
pub data Housing { is_built: Bool = false, homes: Count, own_spaces: Count = 0, reach: Reach }

pub fn name_on(lot_name: Str) -> Text { "Homes on {lot_name}" }

// `sites` has an entry for each lot. The buildings and lots keep their positions, and the new homes
// come after the other buildings.
pub fn redeveloped(district: District, sites: [Housing]) -> District {
  proved require district.is_sound() and line_up(district, sites)
  claim housing_rules.is_redevelopment(district, sites, result)

  var next = copy district
  for edit building in next.buildings { close_built_lots(edit building.reach, sites) }

  for at, site in sites {
    invariant next.buildings.size == position_of_homes(district, sites, at)

    invariant every lot in 0..sites.size {
      if lot < at and sites[lot].is_built {
        is_built_on(district, sites, next, lot)
      } else {
        is_still_parking(district, next, lot)
      }
    }

    if site.is_built {
      build(edit next, at, homes_on(district, sites, at), site.own_spaces)
    }
  }

  next
}

fn close_built_lots(edit reach: Reach, sites: [Housing]) {
  proved require reach.walks.size == sites.size
  claim reach.limit == old reach.limit and reach.walks.size == sites.size
  claim every lot, site in sites {
    housing_rules.is_walk_kept((old reach).walks[lot], site, reach.walks[lot])
  }

  for lot, edit walk in reach.walks {
    if sites[lot].is_built { walk.is_allowed = false }
  }
}

fn homes_on(district: District, sites: [Housing], lot: Size) -> Building {
  proved require line_up(district, sites)
  claim housing_rules.are_homes_on(district, sites, lot, result)

  var reach = copy sites[lot].reach
  close_built_lots(edit reach, sites)
  reach.walks[lot] = Walk { feet: 0 }
  Building { name: name_on(district.lots[lot].name), use: :homes, size: sites[lot].homes, reach }
}

// Adds the homes, and leaves the lot with only their own spaces, and no room for a garage.
fn build(edit district: District, lot: Size, take homes: Building, own_spaces: Count) {
  proved require district.is_sound() and homes.reach.walks.size == district.lots.size
  claim district.is_sound() and district.buildings == (old district).buildings + [homes]
  claim district.lots.size == (old district).lots.size and every at, was in (old district).lots {
    now = district.lots[at]
    now.name == was.name
      and if at == lot {
        now.spaces == own_spaces
          and now.room == 0
          and now.garage == 0
          and every b, count in now.reserved {
            count == if b == was.reserved.size { own_spaces } else { 0 }
          }
      } else {
        now == Lot { ..was, reserved: now.reserved } and now.reserved == was.reserved + [0]
      }
  }

  district.lots[lot].spaces = own_spaces
  (district.lots[lot].room, district.lots[lot].garage) = (0, 0)
  district.lots[lot].reserved = List.filled(district.buildings.size, 0)
  for at, edit other in district.lots {
    other.reserved.push(if at == lot { own_spaces } else { 0 })
  }

  district.buildings.push(homes)
}
