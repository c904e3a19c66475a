// The buildings and lots of a district, and which building can park where.
import ./garage_rules
import ./rules

// A size, a distance or a number of spaces. Nine digits keep every product of them within an Int.
pub type Count = Int where 0 <= it <= 999_999_999

pub type Name = Text where not it.is_blank(), "can't be blank"

// A use's parking rate is for a building whose size is `size_per_rate`.
pub table Use | title: Str    | unit: Str | size_per_rate: Int {
  office      | "Offices"     | "sq ft"   | 1000
  homes       | "Homes"       | "homes"   | 1
  restaurant  | "Restaurants" | "sq ft"   | 1000
}

// The way from a building to a lot. `feet` is none until the planner has entered it.
pub data Walk { feet: Count? = none, is_allowed: Bool = true }

// How far a building's people will walk, and its walk to each lot of the district.
pub data Reach { limit: Count, walks: List<Walk> }

pub data Building { name: Name, use: Use, size: Count, reach: Reach }

pub data Lot {
  name: Name,
  spaces: Count,
  // How many of its own `spaces` are kept for each building of the district.
  reserved: List<Count>,
  // The largest garage that the site could take.
  room: Count = 500,
  // Further spaces, which are all shared.
  garage: Count = 0,
}

pub data District { buildings: List<Building> = [], lots: List<Lot> = [] }

// The lots that a blank walk is worth entering for. The verdict and the what-ifs go by the spaces
// that are there, while Garages also goes by those that could be built.
pub type UsefulLots = with_spaces | with_spaces_or_room

pub type Flaw =
  | wrong_walk_count(Text)
  | wrong_reservation_count(Text)
  | wrong_housing_count
  | overbooked(Text, Count)
  | garage_too_large(Text, Count)

pub Flaw is Shown {
  fn text(self) -> Text {
    match self {
      :wrong_walk_count(name) => "{name} needs one walk for each lot"
      :wrong_reservation_count(name) => "{name} needs one reservation for each building"
      :wrong_housing_count => "each lot needs one entry for housing"
      :overbooked(name, spaces) => "{name} would have more reservations than its {spaces} spaces"
      :garage_too_large(name, room) => "{name} would have a garage larger than its room for {room}"
    }
  }
}

// It's allowed, but not entered.
pub fn Walk.is_blank(self) -> Bool { @is_allowed and @feet is none }

pub fn Reach.can_use(self, lot: Size) -> Bool {
  walk = @walks[lot]
  walk.is_allowed and walk.feet is some(feet) and feet <= @limit
}

pub fn Lot.all_spaces(self) -> Int { @spaces + @garage }

// The spaces that aren't reserved.
pub fn Lot.shared_spaces(self) -> Int { @all_spaces() - @reserved.sum() }

// How much larger its garage could be.
pub fn Lot.spare_room(self) -> Count { @room - @garage }

fn UsefulLots.has(self, lot: Lot) -> Bool {
  lot.all_spaces() > 0 or (self == :with_spaces_or_room and lot.spare_room() > 0)
}

// `added` has the further spaces for each lot.
pub fn District.add_to_garages(edit self, added: [Count]) {
  require added.size == @lots.size
  claim garage_rules.is_enlarged(old self, added, self)

  for at, edit lot in @lots { lot.garage += added[at] }
}

pub fn District.has_garage(self) -> Bool { @lots.any(lot => lot.garage > 0) }

// How many of the building's walks are allowed but not entered, and go to a useful lot.
pub fn District.blank_walks(self, building: Size, useful: UsefulLots = :with_spaces) -> Int {
  claim result >= 0
  claim if useful == :with_spaces { (result > 0) == rules.has_blank_walk(self, building) }

  var count = 0
  for lot, walk in @buildings[building].reach.walks {
    if walk.is_blank() and useful.has(@lots[lot]) { count += 1 }
  }

  count
}

pub spec fn District.is_sound(self) -> Bool {
  (every building in @buildings { building.reach.walks.size == @lots.size })
    and every lot in @lots {
      lot.reserved.size == @buildings.size
        and lot.reserved.sum() <= lot.spaces
        and lot.garage <= lot.room
    }
}

pub fn District.check(self) {
  claim succeeds == @is_sound()

  for building in @buildings {
    if building.reach.walks.size != @lots.size { fail Flaw.wrong_walk_count(building.name) }
  }

  for lot in @lots {
    if lot.reserved.size != @buildings.size { fail Flaw.wrong_reservation_count(lot.name) }
    if lot.reserved.sum() > lot.spaces { fail Flaw.overbooked(lot.name, lot.spaces) }
    if lot.garage > lot.room { fail Flaw.garage_too_large(lot.name, lot.room) }
  }
}
