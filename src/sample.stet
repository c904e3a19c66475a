// A made-up downtown, for a new plan to start from.
import ./demand { Pattern, Patterns, Percent, Rate, Week }
import ./district { Building, Count, District, Lot, Name, Reach, Use, Walk }
import ./housing { Housing }
import ./plan { Plan }

pub fn plan() -> Plan {
  Plan {
    district: district(),
    patterns: patterns(),
    housing: [
      Housing { homes: 120, own_spaces: 80, reach: reach(500, [0, 450, 950, 1300]) },
      Housing { homes: 80, own_spaces: 50, reach: reach(500, [450, 0, 500, 900]) },
      Housing { homes: 30, own_spaces: 20, reach: reach(500, [950, 500, 0, 400]) },
      Housing { homes: 40, own_spaces: 25, reach: reach(500, [1300, 900, 400, 0]) },
    ],
  }
}

pub fn district() -> District {
  var buildings: List<Building> = [
    building("Bank Tower", :office, 70_000, reach(800, [150, 600, 1100, 1400])),
    building("City Hall", :office, 45_000, reach(800, [500, 250, 750, 1200])),
    building("Mill Studios", :office, 20_000, reach(800, [1300, 850, 400, 300])),
    building("Elm Court", :homes, 90, reach(500, [450, 200, 700, 1000])),
    building("River Lofts", :homes, 60, reach(500, [1400, 950, 450, 100])),
    building("Market Hall", :restaurant, 9000, reach(600, [550, 300, 500, 1000])),
    building("Dock Grill", :restaurant, 8000, reach(600, [1500, 1000, 550, 200])),
  ]

  // The bank doesn't let residents stay overnight in the lot beside it.
  buildings[3].reach.walks[0].is_allowed = false

  District {
    buildings,
    lots: [
      Lot { name: "Main St", spaces: 280, reserved: [20, 0, 0, 0, 0, 0, 0] },
      Lot { name: "Elm St", spaces: 170, reserved: [0, 10, 0, 45, 0, 0, 0] },
      Lot { name: "Depot", spaces: 70, reserved: [0, 0, 0, 0, 0, 0, 0] },
      Lot { name: "Wharf", spaces: 80, reserved: [0, 0, 0, 0, 30, 0, 0] },
    ],
  }
}

fn building(take name: Name, use: Use, size: Count, take reach: Reach) -> Building {
  Building { name, use, size, reach }
}

fn reach(limit: Count, distances: [Count]) -> Reach {
  Reach { limit, walks: distances.map(feet => Walk { feet }) }
}

// Typical shapes, and not a survey of any real place. Each has the hours before noon, and then the
// rest.
pub fn patterns() -> Patterns {
  Patterns {
    office: Week {
      weekday: pattern(
        2.80,
        [0, 0, 0, 0, 0, 0, 5, 30, 75, 95, 100, 100],
        [90, 90, 100, 100, 90, 50, 25, 10, 5, 3, 1, 0],
      ),
      weekend: pattern(
        0.40,
        [0, 0, 0, 0, 0, 0, 0, 20, 60, 80, 90, 100],
        [90, 80, 60, 40, 20, 10, 5, 0, 0, 0, 0, 0],
      ),
    },
    homes: Week {
      weekday: pattern(
        1.20,
        [100, 100, 100, 100, 100, 100, 95, 85, 70, 60, 55, 55],
        [55, 55, 55, 60, 65, 75, 85, 90, 95, 98, 100, 100],
      ),
      weekend: pattern(
        1.20,
        [100, 100, 100, 100, 100, 100, 100, 95, 90, 80, 75, 70],
        [70, 70, 70, 70, 75, 80, 80, 85, 90, 95, 100, 100],
      ),
    },
    restaurant: Week {
      weekday: pattern(
        10.00,
        [15, 5, 0, 0, 0, 0, 0, 5, 10, 10, 15, 40],
        [75, 70, 45, 30, 40, 70, 95, 100, 100, 90, 65, 35],
      ),
      weekend: pattern(
        12.00,
        [35, 15, 0, 0, 0, 0, 0, 5, 15, 25, 35, 45],
        [60, 60, 50, 45, 45, 65, 90, 100, 100, 95, 85, 60],
      ),
    },
  }
}

fn pattern(rate: Rate, morning: [Percent; 12], rest: [Percent; 12]) -> Pattern {
  var percents: [Percent; 24] = [0; 24]
  for hour in 0..12 {
    percents[hour] = morning[hour]
    percents[hour + 12] = rest[hour]
  }

  Pattern { rate, percents }
}
