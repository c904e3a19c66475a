import ./helpers { random_plan }

// Every walk, reservation and housing site, by the names of its owner and its lot.
fn belongings(plan: Plan) -> List<(Text, Text, Text)> {
  var found = List<(Text, Text, Text)>()
  for at, lot in plan.district.lots {
    site = plan.housing[at]
    found.push(
      (
        "",
        lot.name,
        "{lot.spaces} {lot.room} {lot.garage} {site.is_built} {site.homes} {site.own_spaces} {site.reach.limit}",
      )
    )
    for owner, building in plan.district.buildings {
      found.push(
        (building.name, lot.name, "{walk_text(building.reach.walks[at])} {lot.reserved[owner]}")
      )
    }

    for owner, homes in plan.housing {
      found.push((plan.district.lots[owner].name, lot.name, walk_text(homes.reach.walks[at])))
    }
  }

  found
}

fn walk_text(walk: Walk) -> Text { "{walk.feet else -1} {walk.is_allowed}" }

fn belongings_without(plan: Plan, name: Str) -> List<(Text, Text, Text)> {
  belongings(plan).filter(((owner, lot, _)) => owner != name and lot != name)
}

test "removing any building or lot leaves everything else with its owner" (seed: Int) {
  plan = random_plan(seed)
  for at, building in plan.district.buildings {
    var smaller = copy plan
    smaller.remove_building(at)
    expect belongings(smaller) == belongings_without(plan, building.name)
  }

  for at, lot in plan.district.lots {
    var smaller = copy plan
    smaller.remove_lot(at)
    expect belongings(smaller) == belongings_without(plan, lot.name)
  }
}

test "a new building and a new lot change no answer, and removing them gives the plan back" (
  seed: Int,
) {
  plan = random_plan(seed)
  var larger = copy plan
  larger.add_building()
  larger.add_lot()
  expect larger.study().hours.map(hour => hour.unplaced())
    == plan.study().hours.map(hour => hour.unplaced())
  larger.remove_building(plan.district.buildings.size)
  larger.remove_lot(plan.district.lots.size)
  expect larger == plan
}

test "allowing or forbidding a lot changes that one permission" (seed: Int) {
  before = random_plan(seed)
  for lot in 0..before.housing.size {
    for at in 0..before.district.buildings.size {
      var plan = copy before
      plan.toggle_allowed(:building(at), lot)
      edit walk = plan.district.buildings[at].reach.walks[lot]
      walk.is_allowed = not walk.is_allowed
      expect plan == before
    }

    for at in 0..before.housing.size {
      var plan = copy before
      plan.toggle_allowed(:homes_on(at), lot)
      edit walk = plan.housing[at].reach.walks[lot]
      walk.is_allowed = not walk.is_allowed
      expect plan == before
    }
  }
}
