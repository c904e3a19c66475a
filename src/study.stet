// A district fitted for every hour of a weekday and a weekend, and what that says about a garage.
import ./demand { Cars, Patterns, Time }
import ./district { District }
import ./fit { Fit, Group }
import ./rules

// `demand` has each building's cars.
pub data FittedHour { time: Time, demand: List<Cars>, fit: Fit }

pub type Study {
  pub readonly district: District,
  pub readonly patterns: Patterns,
  pub readonly hours: List<FittedHour>,
}
  // Every hour is there, and is fitted for this district and these patterns.
  claim @district.is_sound() and @hours.size == 48
  claim every at, hour in @hours {
    hour.time.position() == at and hour.is_right(@district, @patterns)
  }

// A group that runs short at some `times`, and most of all at `worst`, by `cars`.
pub data ShortGroup { group: Group, times: List<Time>, worst: Time, cars: Int }

spec fn FittedHour.is_right(self, district: District, patterns: Patterns) -> Bool {
  @fit.is_right(district, @demand) and every at, building in district.buildings {
    rules.is_demand(patterns, building, @time, @demand[at])
  }
}

pub fn FittedHour.unplaced(self) -> Int { @fit.cars.unplaced.sum() }

pub fn Study.of(district: District, patterns: Patterns) -> Study {
  claim succeeds == district.is_sound()
  claim if succeeds { result.district == district and result.patterns == patterns }

  district.check()
  hours = demand.all_times().map(time => fit_hour(district, patterns, time))
  Study { district, patterns, hours }
}

fn fit_hour(district: District, patterns: Patterns, time: Time) -> FittedHour {
  proved require district.is_sound()
  claim result.time == time and result.is_right(district, patterns)

  cars = district.buildings.map(building => patterns.cars(building, time))
  FittedHour { time, demand: cars, fit: fit.fit(district, cars) }
}

pub fn Study.at(self, time: Time) -> read FittedHour {
  claim result.time == time and @hours.has(result)

  @hours[time.position()]
}

// The first of the hours that leave the most cars unplaced.
pub fn Study.worst_hour(self) -> read FittedHour {
  claim @hours.has(result)
  claim every hour in @hours {
    hour.fit.cars.unplaced.sum() <= result.fit.cars.unplaced.sum()
  }

  @hours.max_by(hour => hour.unplaced()) else panic("a study has 48 hours")
}

// The first of the hours that bring the most cars.
pub fn Study.busiest_hour(self) -> read FittedHour {
  claim @hours.has(result)
  claim every hour in @hours { hour.demand.sum() <= result.demand.sum() }

  @hours.max_by(hour => hour.demand.sum()) else panic("a study has 48 hours")
}

// The worst hour, or the busiest if no hour is short.
pub fn Study.tightest_time(self) -> Time {
  if @garage_spaces() > 0 { @worst_hour().time } else { @busiest_hour().time }
}

// The fewest new spaces that would fit every car. It's enough if each short group can walk to them.
pub fn Study.garage_spaces(self) -> Int {
  claim every hour in @hours { hour.fit.cars.unplaced.sum() <= result }
  claim any hour in @hours { hour.fit.cars.unplaced.sum() == result }

  @worst_hour().unplaced()
}

// The spaces that it would take to give each building parking for its own peak.
pub fn Study.separate_needs(self) -> Int {
  // Sharing never looks worse than not sharing.
  claim every hour in @hours { hour.demand.sum() <= result }

  prove every hour in @hours {
    hour.demand == @district.buildings.map(building => @patterns.cars(building, hour.time))
  }

  @district.buildings.sum(building => Int(@patterns.peak_cars(building)))
}

// Each set of buildings that ever runs short together, the worst first.
pub fn Study.short_groups(self) -> List<ShortGroup> {
  var by_group = Map<Group, ShortGroup>()
  for hour in @hours {
    for shortage in hour.fit.shortages {
      first = ShortGroup { group: shortage.group, times: [], worst: hour.time, cars: shortage.cars }
      edit short = by_group.get_or_insert(shortage.group, first)
      short.times.push(hour.time)
      if shortage.cars > short.cars { (short.worst, short.cars) = (hour.time, shortage.cars) }
    }
  }

  by_group.values().sorted_by(short => -short.cars)
}
