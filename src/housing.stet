// Turning lots into housing.
import ./district { Building, Count, District, Reach, Walk }

// What would be built on a lot. `own_spaces` are on the site, and only for its residents. The walk
// to the site itself is ignored.
pub data Housing { is_built: Bool = false, homes: Count, own_spaces: Count = 0, reach: Reach }

pub fn name_on(lot_name: Str) -> Text { "Homes on {lot_name}" }

// `sites` has an entry for each lot. The buildings and lots keep their positions, and the new homes
// come after the other buildings.
pub fn redeveloped(district: District, sites: [Housing]) -> District {
  var next = copy district
  for at, site in sites {
    if site.is_built { close_lot(edit next, at) }
  }

  for at, site in sites {
    if not site.is_built { continue }
    var reach = copy site.reach
    for other, edit walk in reach.walks {
      if sites[other].is_built { walk.is_allowed = false }
    }

    reach.walks[at] = Walk { feet: 0 }
    name = name_on(district.lots[at].name)
    next.buildings.push(Building { name, use: :homes, size: site.homes, reach })
    next.lots[at].spaces = site.own_spaces
    for other, edit lot in next.lots {
      lot.reserved.push(if other == at { site.own_spaces } else { 0 })
    }
  }

  next
}

fn close_lot(edit district: District, at: Size) {
  district.lots[at].reserved = List.filled(district.buildings.size, 0)
  for edit building in district.buildings { building.reach.walks[at].is_allowed = false }
}
