// Fits one hour's cars into the lots.
import ./demand { Cars }
import ./district { District }
import ./parking { Parking }

// A building, and a lot for its cars.
data Step { building: Size, lot: Size }

// Owners fill their reserved spaces, and then the shortest walks get the shared ones.
pub fn park_nearest_first(district: District, demand: [Cars]) -> Parking {
  proved require district.is_sound() and demand.size == district.buildings.size
  claim result.is_sound(district) and result.demand == demand

  var parking = Parking.new(district, demand)
  steps = steps_by_distance(district)
  for Step { building, lot } in steps {
    invariant parking.is_sound(district) and parking.demand == demand

    parking.park(district, building, lot, district.lots[lot].reserved[building])
  }

  for Step { building, lot } in steps {
    invariant parking.is_sound(district) and parking.demand == demand

    parking.park(district, building, lot, demand[building])
  }

  parking
}

fn steps_by_distance(district: District) -> List<Step> {
  var walks = List<(Int, Step)>()
  for at, building in district.buildings {
    for lot, walk in building.reach.walks {
      if building.reach.can_use(lot) and walk.feet is some(feet) {
        walks.push((feet, Step { building: at, lot }))
      }
    }
  }

  walks.sort_by_int(((feet, _)) => feet)
  walks.map(((_, step)) => step)
}
