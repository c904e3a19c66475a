// Counts an hour's unplaced cars many times faster than `fit`, since it names no groups and takes
// no care over walks. One search from all the unplaced cars finds how many moves away each lot is,
// and then a wave of moves brings every empty space toward them.
import ./bottleneck
import ./demand { Cars }
import ./district { District }
import ./excess
import ./fit { Group }
import ./parking { Parking }
import ./rules { Arrangement }

// How many moves it takes to get from an unplaced car to each building's cars, and to each lot.
data Distances { buildings: List<Int?>, lots: List<Int?>, nearest_lots_first: List<Size> }

// `earlier` is where the cars were before some garages grew. The waves are trusted only if they end
// with the unplaced cars stuck, as they do when owners were using their reserved spaces first.
pub fn fewest_unplaced(district: District, demand: [Cars], earlier: Arrangement) -> Int {
  proved require district.is_sound() and demand.size == district.buildings.size
  claim excess.is_short_by(district, demand, result)

  var parking = resumed(district, demand, earlier)
  short = settle(district, edit parking)
  if is_final(district, parking, short) {
    proof excess.final_is_short_by(district, demand, parking.cars, short)
    return parking.cars.unplaced.sum()
  }

  fitted = fit.fit(district, demand)
  proof excess.fit_is_short_by(district, demand, fitted)
  fitted.cars.unplaced.sum()
}

fn resumed(district: District, demand: [Cars], earlier: Arrangement) -> Parking {
  proved require district.is_sound() and demand.size == district.buildings.size
  claim result.is_sound(district) and result.demand == demand

  var parking = Parking.new(district, demand)
  for building, row in earlier.parked {
    for lot, count in row {
      if count > 0 { parking.park(district, building, lot, count) }
    }
  }

  parking
}

// The group has every unplaced car, and has all the shared spaces that it can reach.
fn is_final(district: District, parking: Parking, group: Group) -> Bool {
  proved require parking.is_sound(district)
  claim if result {
    excess.is_final(district, parking.demand, parking.cars, group)
  }

  if group.size != district.buildings.size { return false }
  for building, cars in parking.cars.unplaced {
    if cars > 0 and not group[building] { return false }
  }

  for lot in 0..district.lots.size {
    if not is_closed(district, parking, group, lot) { return false }
  }

  true
}

// Either no member can use the lot, or it has no room for them and no outsider to move.
fn is_closed(district: District, parking: Parking, group: Group, lot: Size) -> Bool {
  proved require parking.is_sound(district)
  proved require group.size == district.buildings.size and lot < district.lots.size
  claim if result {
    every building in 0..group.size {
      if group[building] and rules.may_park(district, building, lot) {
        bottleneck.is_blocked(district, parking.cars.parked, group, building, lot)
      }
    }
  }

  var is_used = false, has_outsider = false
  for building, is_member in group {
    invariant every b in 0..building {
      if group[b] and rules.may_park(district, b, lot) {
        is_used and bottleneck.is_full_for(district, parking.cars.parked, b, lot)
      }
    }

    invariant has_outsider or every b in 0..building {
      group[b] or rules.overflow(district, parking.cars.parked, b, lot) == 0
    }

    if not is_member {
      if parking.overflow(district, building, lot) > 0 { has_outsider = true }
    } else if district.buildings[building].reach.can_use(lot) {
      if parking.open_spaces(district, building, lot) > 0 { return false }
      is_used = true
    }
  }

  not (is_used and has_outsider)
}

// Returns the buildings that are still short. Cars only move away from the unplaced ones, so no
// distance ever shrinks, and the waves come to an end.
fn settle(district: District, edit parking: Parking) -> Group {
  proved require parking.is_sound(district)
  claim parking.is_sound(district) and parking.demand == old parking.demand

  loop {
    distances = measure(district, parking)
    if distances.nearest_lots_first.all(lot => parking.free[lot] == 0) {
      return distances.buildings.map(moves => moves is not none)
    }

    for lot in reverse distances.nearest_lots_first { fill(district, edit parking, distances, lot) }
  }
}

fn measure(district: District, parking: Parking) -> Distances {
  var buildings = List<Int?>.filled(district.buildings.size, none)
  var lots = List<Int?>.filled(district.lots.size, none)
  var queue = List<(Size, Int)>(), next: Size = 0, nearest_lots_first = List<Size>()
  for building, cars in parking.cars.unplaced {
    if cars > 0 {
      buildings[building] = 0
      queue.push((building, 0))
    }
  }

  while next < queue.size and nearest_lots_first.size < lots.size {
    (building, moves) = queue[next]
    next += 1
    for lot in 0..lots.size {
      if lots[lot] is not none or not district.buildings[building].reach.can_use(lot) { continue }
      lots[lot] = moves + 1
      nearest_lots_first.push(lot)
      for other in 0..buildings.size {
        if buildings[other] is none and parking.overflow(district, other, lot) > 0 {
          buildings[other] = moves + 1
          queue.push((other, moves + 1))
        }
      }
    }
  }

  Distances { buildings, lots, nearest_lots_first }
}

// Fills the lot's empty spaces with cars that are unplaced, or are in lots one move nearer to
// those.
fn fill(district: District, edit parking: Parking, distances: Distances, lot: Size) {
  proved require parking.is_sound(district)
  claim parking.is_sound(district) and parking.demand == old parking.demand

  nearer = distances.lots[lot].map(moves => moves - 1)
  for building, moves in distances.buildings {
    if parking.free[lot] == 0 { return }
    if moves != nearer or parking.open_spaces(district, building, lot) == 0 { continue }
    parking.park(district, building, lot, parking.cars.unplaced[building])
    for from, from_moves in distances.lots {
      if from_moves == nearer and parking.overflow(district, building, from) > 0 {
        count = parking.open_spaces(district, building, lot)
        parking.unpark(district, building, from, count)
        parking.park(district, building, lot, count)
      }
    }
  }
}
