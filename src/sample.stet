// A made-up downtown, for a new plan to start from.
import ./district { Building, Count, District, Lot, Name, Reach, Use, Walk }

pub fn district() -> District {
  var buildings: List<Building> = [
    building("Bank Tower", :office, 70_000, reach(800, [150, 600, 1100, 1400])),
    building("City Hall", :office, 45_000, reach(800, [500, 250, 750, 1200])),
    building("Mill Studios", :office, 20_000, reach(800, [1300, 850, 400, 300])),
    building("Elm Court", :homes, 90, reach(500, [450, 200, 700, 1000])),
    building("River Lofts", :homes, 60, reach(500, [1400, 950, 450, 100])),
    building("Market Hall", :restaurant, 9000, reach(600, [550, 300, 500, 1000])),
    building("Dock Grill", :restaurant, 8000, reach(600, [1500, 1000, 550, 200])),
  ]

  // The bank doesn't let residents stay overnight in the lot beside it.
  buildings[3].reach.walks[0].is_allowed = false

  District {
    buildings,
    lots: [
      Lot { name: "Main St", spaces: 240, reserved: [20, 0, 0, 0, 0, 0, 0] },
      Lot { name: "Elm St", spaces: 160, reserved: [0, 10, 0, 45, 0, 0, 0] },
      Lot { name: "Depot", spaces: 70, reserved: [0, 0, 0, 0, 0, 0, 0] },
      Lot { name: "Wharf", spaces: 80, reserved: [0, 0, 0, 0, 30, 0, 0] },
    ],
  }
}

fn building(take name: Name, use: Use, size: Count, take reach: Reach) -> Building {
  Building { name, use, size, reach }
}

fn reach(limit: Count, distances: [Count]) -> Reach {
  Reach { limit, walks: distances.map(feet => Walk { feet }) }
}
