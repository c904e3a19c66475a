// What's on each screen that edits the plan.
import ./draft { Draft }
import ./form { Entry, Form }

pub fn buildings(draft: Draft) -> Form {
  var rows = List<List<Entry>>()
  for at, building in draft.plan.district.buildings {
    rows.push([
      :editable(:building_name(at)),
      :editable(:use(at)),
      :editable(:size(at)),
      :fixed(building.use.unit),
      :editable(:walk_limit(at)),
      :fixed(draft.plan.patterns.peak_cars(building).with_commas()),
    ])
  }

  Form {
    intro: "Each building's size, and how far its people will walk from a car.",
    titles: ["Building", "Use", "Size", "Unit", "Walk limit (ft)", "Peak cars"],
    rows,
  }
}

pub fn lots(draft: Draft) -> Form {
  var rows = List<List<Entry>>()
  for at, lot in draft.plan.district.lots {
    rows.push([
      :editable(:lot_name(at)),
      :editable(:spaces(at)),
      :fixed(lot.reserved.sum().with_commas()),
      :fixed(lot.shared_spaces().with_commas()),
    ])
  }

  Form {
    intro: "Each lot's spaces. To try a garage, add it as a lot and enter its walks.",
    titles: ["Lot", "Spaces", "Reserved", "Shared"],
    rows,
  }
}
