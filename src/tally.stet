// A building's numbers for one hour. Cars and the export both take theirs from here.
import ./demand { Time }
import ./rules
import ./study { Study }

pub data Tally {
  demand: Int,
  parked: Int,
  unplaced: Int,
  // The hour's short groups are numbered from 1.
  group: Int?,
  // Its cars in each lot, or none for a lot that it can't use.
  in_lots: List<Int?>,
}

pub fn Tally.of(study: Study, time: Time, building: Size) -> Tally {
  require building < study.district.buildings.size
  spec fitted = study.hours[time.position()]
  claim result.demand == fitted.demand[building]
  claim result.unplaced == fitted.fit.cars.unplaced[building]
  claim result.in_lots.size == study.district.lots.size and every lot, cars in result.in_lots {
    (cars is not none) == rules.may_park(study.district, building, lot)
      and (cars else 0) == fitted.fit.cars.parked[building][lot]
  }

  claim every at, shortage in fitted.fit.shortages {
    shortage.group[building] == (result.group == at + 1)
  }

  claim if result.group is some(number) { 1 <= number <= fitted.fit.shortages.size }

  // The harm: a row that doesn't add up, or has unplaced cars and no group to explain them.
  claim result.parked + result.unplaced == result.demand
  claim result.in_lots.sum(cars => cars else 0) == result.parked
  claim result.unplaced == 0 or result.group is not none

  hour = study.at(time)
  (reach, parked) = (study.district.buildings[building].reach, hour.fit.cars.parked[building])
  Tally {
    demand: hour.demand[building],
    parked: parked.sum(),
    unplaced: hour.fit.cars.unplaced[building],
    group: hour.fit.shortages.find_where(shortage => shortage.group[building]).map(at => at + 1),
    in_lots: List<Int?>.filled_by(parked.size, lot => if reach.can_use(lot) {
      parked[lot]
    } else {
      none
    }),
  }
}

// The headings of a building's name and its numbers.
pub fn titles(study: Study) -> List<Text> {
  var titles: List<Text> = ["Building", "Demand", "Parked", "Unplaced", "Group"]
  for lot in study.district.lots { titles.push(lot.name) }
  titles
}
