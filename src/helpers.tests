// Small districts and plans for tests.
import random { Rng }
import ./demand { Cars, Day, Hundredths, Rate }
import ./district { Building, Count, District, Lot, Reach, Use, Walk }
import ./housing { Housing }
import ./plan { Plan }
import ./sample

// `distances` has a row for each building, whose walking limit is 500 feet. The buildings are
// offices named A, B and so on, and the lots are P1, P2 and so on.
pub fn district_of(spaces: [Count], distances: [List<Count>]) -> District {
  var district = District {}
  for at, row in distances {
    reach = Reach { limit: 500, walks: row.map(feet => Walk { feet }) }
    district.buildings.push(Building { name: "{Char(u8(65 + at))}", use: :office, size: 0, reach })
  }

  for at, count in spaces {
    reserved = List<Count>.filled(distances.size, 0)
    district.lots.push(Lot { name: "P{at + 1}", spaces: count, reserved })
  }

  district
}

// The district with the sample's patterns. Each lot could take as many `homes`, which would have
// the first building's walks.
pub fn plan_of(take district: District, homes: Count = 0) -> Plan {
  site = Housing { homes, reach: district.buildings[0].reach }
  Plan { housing: List.filled(district.lots.size, site), district, patterns: sample.patterns() }
}

pub type Few = Int where 0 <= it <= 3

table Way      | walk: Walk {
  near         | Walk { feet: 100 }
  farther      | Walk { feet: 300 }
  at_the_limit | Walk { feet: 500 }
  too_far      | Walk { feet: 501 }
  forbidden    | Walk { feet: 100, is_allowed: false }
  unknown      | Walk {}
}

// What a generated test makes a district from. Its numbers are small, so that buildings compete.
pub data Sketch {
  demand: [Few; 4],
  shared_spaces: [Few; 3],
  ways: [[Way; 3]; 4],
  is_reserved: [[Bool; 3]; 4],
}

pub fn Sketch.district(self) -> District {
  var district = district_of([0, 0, 0], [[0, 0, 0], [0, 0, 0], [0, 0, 0], [0, 0, 0]])
  for at, edit lot in district.lots {
    for building in 0..4 {
      district.buildings[building].reach.walks[at] = @ways[building][at].walk
      if @is_reserved[building][at] { lot.reserved[building] = 1 }
    }

    lot.spaces = @shared_spaces[at] + lot.reserved.sum()
  }

  district
}

pub fn Sketch.cars(self) -> List<Cars> { @demand.map(count => Cars(count)) }

// A slow model, which tries each car in each kind of space. It returns the fewest cars that can be
// left unplaced.
pub fn Sketch.fewest_unplaced(self) -> Int {
  if @demand.find_where(count => count > 0) is some(building) {
    var rest = copy self
    rest.demand[building] -= 1
    var tries: List<Sketch> = []
    for lot in 0..3 {
      if @ways[building][lot] is :too_far | :forbidden | :unknown { continue }
      var next = copy rest
      if next.is_reserved[building][lot] {
        next.is_reserved[building][lot] = false
      } else if next.shared_spaces[lot] > 0 {
        next.shared_spaces[lot] -= 1
      } else {
        continue
      }

      tries.push(next)
    }

    // The building's cars are alike, so once one is left out, the rest can be too.
    rest.demand[building] = 0
    var fewest = @demand[building] + rest.fewest_unplaced()
    for next in tries {
      if fewest > 0 { fewest = min(fewest, next.fewest_unplaced()) }
    }

    return fewest
  }

  0
}

// Up to five buildings and four lots, with fractional rates, and some garages and vacant sites.
// Most such plans run short at some hours.
pub fn random_plan(seed: Int) -> Plan {
  var rng = random.new(seed)
  (building_count, lot_count) = (rng.below(6), rng.below(5))
  var plan = Plan { district: District {}, patterns: sample.patterns(), housing: [] }
  for at in 0..building_count {
    use = Use.all[rng.below(3)]
    size = rng.below(20 * use.size_per_rate)
    reach = random_reach(edit rng, lot_count)
    plan.district.buildings.push(Building { name: "B{at}", use, size, reach })
  }

  for at in 0..lot_count {
    reserved = List<Count>.filled_by(building_count, _ => max(rng.below(12) - 6, 0))
    plan.district.lots.push(Lot { name: "P{at}", spaces: reserved.sum() + rng.below(30), reserved })
    plan.housing.push(Housing {
      is_built: rng.below(3) == 0,
      homes: rng.below(20),
      own_spaces: rng.below(10),
      reach: random_reach(edit rng, lot_count),
    })
  }

  for use in Use.all {
    for day in Day.all {
      edit pattern = plan.patterns.of(use, day)
      pattern.rate = Rate(Hundredths.units(rng.below(300)))
      for edit percent in pattern.percents { percent = rng.below(101) }
    }
  }

  for edit lot in plan.district.lots {
    lot.room = [0, 500, rng.below(10), rng.below(30)][rng.below(4)]
    if rng.below(3) == 0 { lot.garage = min(rng.below(10), lot.room) }
    if rng.below(6) == 0 {
      (lot.spaces, lot.reserved) = (0, List.filled(building_count, 0))
    }
  }

  plan
}

fn random_reach(edit rng: Rng, lot_count: Size) -> Reach {
  walks = List.filled_by(lot_count, _ => Way.all[rng.below(Way.all.size)].walk)
  Reach { limit: 499 + rng.below(3), walks }
}
