// Small districts for tests.
import ./district { Building, Count, District, Lot, Reach, Walk }

// `distances` has a row for each building, whose walking limit is 500 feet. The buildings are
// offices named A, B and so on, and the lots are P1, P2 and so on.
pub fn district_of(spaces: [Count], distances: [List<Count>]) -> District {
  var district = District {}
  for at, row in distances {
    reach = Reach { limit: 500, walks: row.map(feet => Walk { feet }) }
    district.buildings.push(Building { name: "{Char(u8(65 + at))}", use: :office, size: 0, reach })
  }

  for at, count in spaces {
    reserved = List<Count>.filled(distances.size, 0)
    district.lots.push(Lot { name: "P{at + 1}", spaces: count, reserved })
  }

  district
}
