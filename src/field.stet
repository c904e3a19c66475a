// The values of a plan that can be edited, and how each is read from what the planner types.
import unicode
import ./demand { Day, Hour, Hundredths, Percent, Rate }
import ./district { Count, District, Name, Use }
import ./plan { Plan, Walker }

pub type Field =
  | building_name(Size)
  | use(Size)
  | size(Size)
  | walk_limit(Walker)
  | lot_name(Size)
  | spaces(Size)
  | room(lot: Size)
  | garage(lot: Size)
  | distance(Walker, lot: Size)
  | reserved(building: Size, lot: Size)
  | homes(lot: Size)
  | own_spaces(lot: Size)
  | rate(Use, Day)
  | percent(Use, Day, Hour)

pub table Typo  | message: Str {
  no_number_yet | "there's no number to change yet, so type one"
  not_a_name    | "a name can't be blank"
  not_a_use     | "that isn't office, homes or restaurant"
  not_a_count   | "that isn't a whole number from 0 to 999,999,999"
  not_a_percent | "that isn't a whole percentage from 0 to 100"
  not_a_rate    | "that isn't a rate from 0 to 999.99, with at most two decimals"
}

pub fn Field.title(self, plan: Plan) -> Text {
  District { buildings, lots } = plan.district
  match self {
    :building_name(_) => "The building's name"
    :use(at) => "What {buildings[at].name} is used for"
    :size(at) => "Size of {buildings[at].name}, in {buildings[at].use.unit}"
    :walk_limit(walker) => "Longest walk from {plan.name(walker)}, in feet"
    :lot_name(_) => "The lot's name"
    :spaces(at) => "Spaces in {lots[at].name}, reserved or not"
    :room(lot) => "Spaces in the largest garage that {lots[lot].name} could take"
    :garage(lot) => "Spaces in the garage on {lots[lot].name}"
    :distance(walker, lot) => "Feet from {plan.name(walker)} to {lots[lot].name}"
    :reserved(building, lot) => "Spaces in {lots[lot].name} for {buildings[building].name} alone"
    :homes(lot) => "Homes that would be built on {lots[lot].name}"
    :own_spaces(lot) =>
      "Spaces that would be built with {plan.name(:homes_on(lot))}, for them alone"
    :rate(use, day) => "{use.title}: cars for each {if use == :homes { "home" } else { "1,000 sq ft" }} at the {day.name} peak"
    :percent(use, day, hour) => "{use.title}: percent of the peak at {demand.Time { day, hour }}"
  }
}

// What + adds to a number. This is none if the field isn't one.
pub fn Field.step(self, plan: Plan) -> Hundredths? {
  match self {
    :building_name(_) | :use(_) | :lot_name(_) => none
    :size(at) => if plan.district.buildings[at].use == :homes { 5 } else { 1000 }
    :walk_limit(_) | :distance(_, _) => 50
    :spaces(_) | :room(_) | :garage(_) | :reserved(_, _) | :own_spaces(_) => 1
    :homes(_) => 5
    :rate(_, _) => 0.1
    :percent(_, _, _) => 5
  }
}

// Adds to a number, and fails as `set` does if that takes it out of range.
pub fn Field.nudge(self, edit plan: Plan, by: Hundredths) {
  number = Hundredths.read(@value(plan).replace(",", "")) else fail Typo.no_number_yet
  @set(edit plan, (number + by).text().without_trailing_zeros())
}

// The value, as `set` reads it.
pub fn Field.value(self, plan: Plan) -> Text {
  District { buildings, lots } = plan.district
  match self {
    :building_name(at) => buildings[at].name
    :use(at) => buildings[at].use.name
    :size(at) => buildings[at].size.with_commas()
    :walk_limit(walker) => plan.reach(walker).limit.with_commas()
    :lot_name(at) => lots[at].name
    :spaces(at) => lots[at].spaces.with_commas()
    :room(lot) => lots[lot].room.with_commas()
    :garage(lot) => lots[lot].garage.with_commas()
    :distance(walker, lot) => plan.reach(walker).walks[lot].feet?.with_commas() else ""
    :reserved(building, lot) => lots[lot].reserved[building].with_commas()
    :homes(lot) => plan.housing[lot].homes.with_commas()
    :own_spaces(lot) => plan.housing[lot].own_spaces.with_commas()
    :rate(use, day) => plan.patterns.of(use, day).rate.text()
    :percent(use, day, hour) => "{plan.patterns.of(use, day).percents[hour]}"
  }
}

pub fn Field.set(self, edit plan: Plan, typed: Str) {
  text = unicode.trim(typed)
  match self {
    :building_name(at) => plan.district.buildings[at].name = read_name(text)
    :use(at) => plan.district.buildings[at].use = Use.from_name(text) else fail Typo.not_a_use
    :size(at) => plan.district.buildings[at].size = read_count(text)
    :walk_limit(walker) => plan.reach(walker).limit = read_count(text)
    :lot_name(at) => plan.district.lots[at].name = read_name(text)
    :spaces(at) => plan.district.lots[at].spaces = read_count(text)
    :room(lot) => plan.district.lots[lot].room = read_count(text)
    :garage(lot) => plan.district.lots[lot].garage = read_count(text)
    :distance(walker, lot) => {
      feet: Count? = if text.is_empty() { none } else { read_count(text) }
      plan.reach(walker).walks[lot].feet = feet
    }
    :reserved(building, lot) => plan.district.lots[lot].reserved[building] = read_count(text)
    :homes(lot) => plan.housing[lot].homes = read_count(text)
    :own_spaces(lot) => plan.housing[lot].own_spaces = read_count(text)
    :rate(use, day) => plan.patterns.of(use, day).rate = read_rate(text)
    :percent(use, day, hour) => plan.patterns.of(use, day).percents[hour] = read_percent(text)
  }
}

fn read_name(text: Str) -> Name { Name.of(Text(text)) else fail Typo.not_a_name }

// Commas have to be in the right places, so that "2,5" isn't taken for 25.
fn read_count(text: Str) -> Count {
  number = text.replace(",", "").to_int() else fail Typo.not_a_count
  if text.has(',') and text != number.with_commas() { fail Typo.not_a_count }
  Count.of(number) else fail Typo.not_a_count
}

fn read_percent(text: Str) -> Percent {
  number = text.trim_suffix("%").to_int() else fail Typo.not_a_percent
  Percent.of(number) else fail Typo.not_a_percent
}

fn read_rate(text: Str) -> Rate {
  number = Hundredths.read(text) else fail Typo.not_a_rate
  Rate.of(number) else fail Typo.not_a_rate
}
