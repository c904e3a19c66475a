// Where to build garages, and how large.
import ./app { App }
import ./draft { Draft }
import ./form { Entry, Form }

// The caption has a lot's name in it, which mustn't push the rest off the screen.
const most_caption_rows = 3

pub fn show(edit app: App) {
  _ = form.show(garages_form(app.draft), edit app, caption_height: :at_most(most_caption_rows))
}

fn garages_form(draft: Draft) -> Form {
  var rows = List<List<Entry>>()
  for lot in 0..draft.plan.district.lots.size {
    rows.push([:editable(:lot_name(lot)), :editable(:room(lot)), :editable(:garage(lot))])
  }

  Form {
    intro: "The room for a garage on each lot, the garage in the plan, and what to add.",
    titles: ["Lot", "Room", "Garage"],
    rows,
    keeps_columns: true,
  }
}
