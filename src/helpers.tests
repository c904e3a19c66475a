// Small districts for tests.
import ./demand { Cars }
import ./district { Building, Count, District, Lot, Reach, Walk }

// `distances` has a row for each building, whose walking limit is 500 feet. The buildings are
// offices named A, B and so on, and the lots are P1, P2 and so on.
pub fn district_of(spaces: [Count], distances: [List<Count>]) -> District {
  var district = District {}
  for at, row in distances {
    reach = Reach { limit: 500, walks: row.map(feet => Walk { feet }) }
    district.buildings.push(Building { name: "{Char(u8(65 + at))}", use: :office, size: 0, reach })
  }

  for at, count in spaces {
    reserved = List<Count>.filled(distances.size, 0)
    district.lots.push(Lot { name: "P{at + 1}", spaces: count, reserved })
  }

  district
}

type Few = Int where 0 <= it <= 3

table Way      | walk: Walk {
  near         | Walk { feet: 100 }
  farther      | Walk { feet: 300 }
  at_the_limit | Walk { feet: 500 }
  too_far      | Walk { feet: 501 }
  forbidden    | Walk { feet: 100, is_allowed: false }
  unknown      | Walk {}
}

// What a generated test makes a district from. Its numbers are small, so that buildings compete.
pub data Sketch {
  demand: [Few; 4],
  shared_spaces: [Few; 3],
  ways: [[Way; 3]; 4],
  is_reserved: [[Bool; 3]; 4],
}

pub fn Sketch.district(self) -> District {
  var district = district_of([0, 0, 0], [[0, 0, 0], [0, 0, 0], [0, 0, 0], [0, 0, 0]])
  for at, edit lot in district.lots {
    for building in 0..4 {
      district.buildings[building].reach.walks[at] = @ways[building][at].walk
      if @is_reserved[building][at] { lot.reserved[building] = 1 }
    }

    lot.spaces = @shared_spaces[at] + lot.reserved.sum()
  }

  district
}

pub fn Sketch.cars(self) -> List<Cars> { @demand.map(count => Cars(count)) }

// A slow model, which tries each car in each kind of space. It returns the fewest cars that can be
// left unplaced.
pub fn Sketch.fewest_unplaced(self) -> Int {
  if @demand.find_where(count => count > 0) is some(building) {
    var rest = copy self
    rest.demand[building] -= 1
    var tries: List<Sketch> = []
    for lot in 0..3 {
      if @ways[building][lot] is :too_far | :forbidden | :unknown { continue }
      var next = copy rest
      if next.is_reserved[building][lot] {
        next.is_reserved[building][lot] = false
      } else if next.shared_spaces[lot] > 0 {
        next.shared_spaces[lot] -= 1
      } else {
        continue
      }

      tries.push(next)
    }

    // The building's cars are alike, so once one is left out, the rest can be too.
    rest.demand[building] = 0
    var fewest = @demand[building] + rest.fewest_unplaced()
    for next in tries {
      if fewest > 0 { fewest = min(fewest, next.fewest_unplaced()) }
    }

    return fewest
  }

  0
}
