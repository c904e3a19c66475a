// One hour's cars while they're being fitted. Only `add` changes where they are, so however a
// search moves them, the arrangement stays lawful.
import ./demand { Cars }
import ./district { District }
import ./rules { Arrangement }

pub type Parking {
  pub readonly demand: List<Cars>,
  pub readonly cars: Arrangement,
  pub readonly free: List<Int>,  // Each lot's empty shared spaces.
}

pub spec fn Parking.is_sound(self, district: District) -> Bool {
  district.is_sound()
    and rules.is_lawful(district, @demand, @cars)
    and @free.size == district.lots.size
    and every at, lot in district.lots {
      @free[at]
        == rules.capacity(lot) - lot.reserved.sum() - rules.shared_taken(district, @cars.parked, at)
    }
}

// No car is parked yet.
pub fn Parking.new(district: District, demand: [Cars]) -> Parking {
  proved require district.is_sound() and demand.size == district.buildings.size
  claim result.is_sound(district) and result.demand == demand

  parked = List.filled(demand.size, List.filled(district.lots.size, 0))
  Parking {
    demand: copy demand,
    cars: Arrangement { parked, unplaced: demand.map(cars => Int(cars)) },
    free: district.lots.map(lot => lot.shared_spaces()),
  }
}

// How many of the lot's shared spaces the building's cars are in.
pub fn Parking.overflow(self, district: District, building: Size, lot: Size) -> Int {
  max(@cars.parked[building][lot] - district.lots[lot].reserved[building], 0)
}

// How many more of the building's cars the lot can take.
pub fn Parking.open_spaces(self, district: District, building: Size, lot: Size) -> Int {
  if not district.buildings[building].reach.can_use(lot) { return 0 }
  @free[lot] + max(district.lots[lot].reserved[building] - @cars.parked[building][lot], 0)
}

// Parks as many of the building's unplaced cars as fit in the lot, up to `at_most`.
pub fn Parking.park(edit self, district: District, building: Size, lot: Size, at_most: Size) {
  proved require @is_sound(district)
  claim @is_sound(district) and @demand == old @demand

  count = min(at_most, min(@cars.unplaced[building], @open_spaces(district, building, lot)))
  @add(district, building, lot, count)
}

// Takes up to `at_most` of the building's cars out of the lot's shared spaces.
pub fn Parking.unpark(edit self, district: District, building: Size, lot: Size, at_most: Size) {
  proved require @is_sound(district)
  claim @is_sound(district) and @demand == old @demand

  @add(district, building, lot, -min(at_most, @overflow(district, building, lot)))
}

fn Parking.add(edit self, district: District, building: Size, lot: Size, count: Int) {
  require building < district.buildings.size, lot < district.lots.size
  proved require @is_sound(district)
  proved require -@cars.parked[building][lot] <= count <= @cars.unplaced[building]
  proved require count <= @open_spaces(district, building, lot)
  claim @is_sound(district) and @demand == old @demand

  spec before = @cars.parked
  @free[lot] += @overflow(district, building, lot)
  @cars.parked[building][lot] += count
  @cars.unplaced[building] -= count
  @free[lot] -= @overflow(district, building, lot)

  // In each lot, only this building's share of the shared spaces can have changed.
  prove every l in 0..district.lots.size {
    rules.shared_taken(district, @cars.parked, l)
        - rules.overflow(district, @cars.parked, building, l)
      == rules.shared_taken(district, before, l) - rules.overflow(district, before, building, l)
  } by {
    sum_differs_at(
      range_list(0, district.buildings.size),
      building,
      b => rules.overflow(district, @cars.parked, b, l),
      b => rules.overflow(district, before, b, l),
    )
  }
}
