// How many cars a building brings at each hour.
import ./district { Building, Use }
import ./rules

pub table Day | title: Str {
  weekday     | "Weekday"
  weekend     | "Weekend"
}

pub type Hour = Int where 0 <= it <= 23
pub type Percent = Int where 0 <= it <= 100

pub type Hundredths = Decimal(2)

// Cars at the peak, for each home or each 1,000 square feet.
pub type Rate = Hundredths where 0 <= it <= 999.99

// The most is what the largest building brings at the highest rate.
pub type Cars = Int where 0 <= it <= 1_000_000_000_000

pub data Time { day: Day, hour: Hour }

pub Time is Shown {
  fn text(self) -> Text { "{@day.name} {@hour.zero_pad(2)}:00" }
}

// One use's demand on one day: its peak rate, and the share of that which is there at each hour.
pub data Pattern { rate: Rate, percents: [Percent; 24] }

pub data Week { weekday: Pattern, weekend: Pattern }
pub data Patterns { office: Week, homes: Week, restaurant: Week }

// The weekday's hours, and then the weekend's.
pub fn all_times() -> List<Time> {
  claim result.size == 48 and every at, time in result { time.position() == at }
  claim every time: Time { result[time.position()] == time }

  List.filled_by(48, at => Time { day: if at < 24 { :weekday } else { :weekend }, hour: at % 24 })
}

// Where this time is in `all_times()`.
pub fn Time.position(self) -> Size { Int(@day) * 24 + @hour }

pub fn Patterns.of(self, use: Use, day: Day) -> edit Pattern {
  match (use, day) {
    (:office, :weekday) => @office.weekday
    (:office, :weekend) => @office.weekend
    (:homes, :weekday) => @homes.weekday
    (:homes, :weekend) => @homes.weekend
    (:restaurant, :weekday) => @restaurant.weekday
    (:restaurant, :weekend) => @restaurant.weekend
  }
}

// Part of a car still needs a whole space, so this rounds up.
pub fn Patterns.cars(self, building: Building, time: Time) -> Cars {
  claim never panics
  claim rules.is_demand(self, building, time, result)

  pattern = @of(building.use, time.day)

  // The rate and the percentage are both in hundredths.
  scale = 100 * 100 * building.use.size_per_rate
  (building.size * pattern.rate.units * pattern.percents[time.hour]).ceil_div(scale)
}

// The harm that rounding must never do: a building that grows seems to need less parking.
pub proof fn growing_never_frees_a_space(
  patterns: Patterns,
  small: Building,
  large: Building,
  time: Time,
) {
  require small.use == large.use, small.size <= large.size
  claim patterns.cars(small, time) <= patterns.cars(large, time)
}

// What the building would need if it shared with nobody.
pub fn Patterns.peak_cars(self, building: Building) -> Cars {
  claim never panics
  claim every time: Time { @cars(building, time) <= result }
  claim any time: Time { @cars(building, time) == result }

  var peak: Cars = 0
  for time in all_times() { peak = max(peak, @cars(building, time)) }
  peak
}
