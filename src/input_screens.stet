// What's on each screen that edits the plan.
import ./demand { Day }
import ./district { District, Use }
import ./draft { Draft }
import ./field { Field }
import ./form { Entry, Form }

pub fn buildings(draft: Draft) -> Form {
  var rows = List<List<Entry>>()
  for at, building in draft.plan.district.buildings {
    rows.push([
      :editable(:building_name(at)),
      :editable(:use(at)),
      :editable(:size(at)),
      :fixed(building.use.unit),
      :editable(:walk_limit(:building(at))),
      :fixed(draft.plan.patterns.peak_cars(building).with_commas()),
    ])
  }

  Form {
    intro: "Each building's size, and how far its people will walk from a car.",
    titles: ["Building", "Use", "Size", "Unit", "Walk limit (ft)", "Peak cars"],
    rows,
  }
}

pub fn lots(draft: Draft) -> Form {
  var rows = List<List<Entry>>()
  for at, lot in draft.plan.district.lots {
    is_built = draft.plan.housing[at].is_built
    rows.push([
      :editable(:lot_name(at)),
      :editable(:spaces(at)),
      :fixed(lot.garage.with_commas()),
      :fixed(lot.reserved.sum().with_commas()),
      if is_built { :finding("HOUSING") } else { :fixed(lot.shared_spaces().with_commas()) },
    ])
  }

  Form {
    intro: "Each lot's spaces. A vacant site is a lot with none. Press g to plan garages.",
    titles: ["Lot", "Spaces", "Garage", "Reserved", "Shared"],
    rows,
  }
}

// Below the buildings are the homes that could be built on each lot.
pub fn walks(draft: Draft) -> Form {
  var form = by_lot(
    draft.plan.district,
    "Feet to each lot. ✓ can be used, far is too far, no isn't allowed, ⌂ is housing.",
    (building, lot) => :distance(:building(building), lot),
  )

  lot_count = draft.plan.district.lots.size
  for site in 0..lot_count {
    var row: List<Entry> = [:fixed(draft.plan.name(:homes_on(site)))]
    for lot in 0..lot_count {
      row.push(
        if lot == site { :fixed("on site") } else { :editable(:distance(:homes_on(site), lot)) }
      )
    }

    form.rows.push(row)
  }

  form
}

pub fn reserved(draft: Draft) -> Form {
  by_lot(
    draft.plan.district,
    "Spaces kept for one building at all hours. ! marks those that it can't use.",
    (building, lot) => :reserved(building, lot),
  )
}

// A row for each building, and a column for each lot.
fn by_lot(district: District, intro: Str, field_at: fn(Size, Size) -> Field) -> Form {
  var titles: List<Text> = ["Building"], rows = List<List<Entry>>()
  for lot in district.lots { titles.push(lot.name) }
  for at in 0..district.buildings.size {
    var row: List<Entry> = [:editable(:building_name(at))]
    for lot in 0..district.lots.size { row.push(:editable(field_at(at, lot))) }
    rows.push(row)
  }

  Form { intro, titles, rows }
}

pub fn patterns() -> Form {
  var titles: List<Text> = ["Hour"], rows: List<List<Entry>> = [[:fixed("Rate")]]
  for hour in 0..24 { rows.push([:fixed("{hour.zero_pad(2)}:00")]) }
  for day in Day.all {
    for use in Use.all {
      titles.push(if day == :weekday { Text(use.title) } else { "{use.title}*" })
      rows[0].push(:editable(:rate(use, day)))
      for hour in 0..24 { rows[hour + 1].push(:editable(:percent(use, day, hour))) }
    }
  }

  Form {
    intro: "Each use's peak rate, and its percent at each hour. * is the weekend.",
    titles,
    rows,
    has_names: false,
  }
}
