// A district fitted for every hour of a weekday and a weekend, and what that says about a garage.
import ./demand { Cars, Patterns, Time }
import ./district { District, UsefulLots }
import ./fit { Fit, Group }
import ./rules

// `demand` has each building's cars.
pub data FittedHour { time: Time, demand: List<Cars>, fit: Fit }

pub type Study {
  pub readonly district: District,
  pub readonly patterns: Patterns,
  pub readonly hours: List<FittedHour>,
}
  // Every hour is there, and is fitted for this district and these patterns.
  claim @district.is_sound() and @hours.size == 48
  claim every at, hour in @hours {
    hour.time.position() == at and hour.is_right(@district, @patterns)
  }

// A group that runs short at some `times`, and most of all at `worst`, by `cars`.
pub data ShortGroup { group: Group, times: List<Time>, worst: Time, cars: Int }

spec fn FittedHour.is_right(self, district: District, patterns: Patterns) -> Bool {
  @fit.is_right(district, @demand) and every at, building in district.buildings {
    rules.is_demand(patterns, building, @time, @demand[at])
  }
}

spec fn FittedHour.is_short(self, group: [Bool]) -> Bool {
  any shortage in @fit.shortages { shortage.group == group }
}

// It has just the hours at which this group is short, in order. It's short by `cars` at `worst`,
// and never by more.
spec fn ShortGroup.sums_up(self, hours: [FittedHour]) -> Bool {
  @times == hours.filter(hour => hour.is_short(@group)).map(hour => hour.time)
    and (any hour in hours {
      hour.time == @worst and any shortage in hour.fit.shortages {
        shortage.group == @group and shortage.cars == @cars
      }
    })
    and every hour in hours {
      every shortage in hour.fit.shortages {
        if shortage.group == @group { shortage.cars <= @cars }
      }
    }
}

pub fn FittedHour.unplaced(self) -> Int { @fit.cars.unplaced.sum() }

pub fn Study.of(district: District, patterns: Patterns) -> Study {
  claim succeeds == district.is_sound()
  claim if succeeds { result.district == district and result.patterns == patterns }

  district.check()
  hours = demand.all_times().map(time => fit_hour(district, patterns, time))
  Study { district, patterns, hours }
}

fn fit_hour(district: District, patterns: Patterns, time: Time) -> FittedHour {
  proved require district.is_sound()
  claim result.time == time and result.is_right(district, patterns)

  cars = district.buildings.map(building => patterns.cars(building, time))
  FittedHour { time, demand: cars, fit: fit.fit(district, cars) }
}

pub fn Study.at(self, time: Time) -> read FittedHour {
  claim result.time == time and @hours.has(result)

  @hours[time.position()]
}

// The first of the hours that leave the most cars unplaced.
pub fn Study.worst_hour(self) -> read FittedHour {
  claim @hours.has(result)
  claim every hour in @hours {
    hour.fit.cars.unplaced.sum() <= result.fit.cars.unplaced.sum()
  }

  @hours.max_by(hour => hour.unplaced()) else panic("a study has 48 hours")
}

// The first of the hours that bring the most cars.
pub fn Study.busiest_hour(self) -> read FittedHour {
  claim @hours.has(result)
  claim every hour in @hours { hour.demand.sum() <= result.demand.sum() }

  @hours.max_by(hour => hour.demand.sum()) else panic("a study has 48 hours")
}

// The worst hour, or the busiest if no hour is short.
pub fn Study.tightest_time(self) -> Time {
  if @worst_shortage() > 0 { @worst_hour().time } else { @busiest_hour().time }
}

// The most cars that are unplaced in any hour. No fewer new spaces would fit every car, and that
// many are enough if each short group can walk to them.
pub fn Study.worst_shortage(self) -> Int {
  claim every hour in @hours { hour.fit.cars.unplaced.sum() <= result }
  claim any hour in @hours { hour.fit.cars.unplaced.sum() == result }

  @worst_hour().unplaced()
}

// The blank walks of the buildings that ever run short. Entering one might make the garage smaller.
// A lot that's housing has none, since only its own homes are allowed there.
pub fn Study.missing_walks(self, useful: UsefulLots = :with_spaces) -> Int {
  claim result >= 0
  claim if useful == :with_spaces {
    (result > 0) == any building in 0..@district.buildings.size { @misses_a_walk(building) }
  }

  // The verdict asks at every key, and a large plan has many walks to look through.
  if @hours.all(hour => hour.fit.shortages.is_empty()) { return 0 }

  var count = 0
  for building in 0..@district.buildings.size {
    blank = @district.blank_walks(building, useful)
    if blank > 0 and @is_ever_short(building) { count += blank }
  }

  count
}

spec fn Study.misses_a_walk(self, building: Int) -> Bool {
  rules.has_blank_walk(@district, building) and any hour in @hours {
    any shortage in hour.fit.shortages { rules.is_member(shortage.group, building) }
  }
}

fn Study.is_ever_short(self, building: Size) -> Bool {
  @hours.any(hour => hour.fit.shortages.any(shortage => shortage.group[building]))
}

// The spaces that it would take to give each building parking for its own peak.
pub fn Study.separate_needs(self) -> Int {
  // Sharing never looks worse than not sharing.
  claim every hour in @hours { hour.demand.sum() <= result }

  prove every hour in @hours {
    hour.demand == @district.buildings.map(building => @patterns.cars(building, hour.time))
  }

  @district.buildings.sum(building => Int(@patterns.peak_cars(building)))
}

// Each set of buildings that ever runs short together, the worst first.
pub fn Study.short_groups(self) -> List<ShortGroup> {
  claim every short in result { short.sums_up(@hours) }
  claim every hour in @hours {
    every shortage in hour.fit.shortages {
      any short in result { short.group == shortage.group }
    }
  }

  claim every later in 0..result.size {
    every earlier in 0..later {
      result[earlier].group != result[later].group and result[earlier].cars >= result[later].cars
    }
  }

  // The harm: a garage is needed and nobody is named, or somebody is named for nothing.
  claim result.is_empty() == every hour in @hours { hour.fit.cars.unplaced.sum() == 0 }

  var by_group = Map<Group, ShortGroup>()
  for at, hour in @hours {
    invariant every group, short in by_group {
      short.group == group and short.sums_up(@hours[..at])
    }

    invariant every earlier in @hours[..at] {
      every shortage in earlier.fit.shortages { by_group.has(shortage.group) }
    }

    proof groups_differ(hour, @district, @patterns)
    for done, shortage in hour.fit.shortages {
      invariant every group, short in by_group {
        short.group == group
          and if hour.fit.shortages[..done].any(s => s.group == group) {
            short.sums_up(@hours[..at + 1])
          } else {
            short.sums_up(@hours[..at])
          }
      }

      invariant every earlier in @hours[..at] {
        every s in earlier.fit.shortages { by_group.has(s.group) }
      }

      invariant every s in hour.fit.shortages[..done] { by_group.has(s.group) }

      first = ShortGroup { group: shortage.group, times: [], worst: hour.time, cars: shortage.cars }
      edit short = by_group.get_or_insert(shortage.group, first)
      short.times.push(hour.time)
      if shortage.cars > short.cars { (short.worst, short.cars) = (hour.time, shortage.cars) }
    }
  }

  by_group.values().sorted_by(short => -short.cars)
}

// No group has two shortages in one hour.
proof fn groups_differ(hour: FittedHour, district: District, patterns: Patterns) {
  require hour.is_right(district, patterns)
  claim every later, shortage in hour.fit.shortages {
    every earlier in 0..later { hour.fit.shortages[earlier].group != shortage.group }
  }
}
