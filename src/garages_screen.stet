// Where to build garages, and how large.
import extra/term_ui as ui
import ./app { App }
import ./draft { Draft }
import ./form { Entry, Form }
import ./garages

// The caption has a lot's name in it, which mustn't push the rest off the screen.
const most_caption_rows = 3

const not_ready = "…"

pub fn show(edit app: App) {
  // The first turn's work is done now, and the rest between keys.
  if not garages.is_finished(app.draft.trials) {
    if not app.draft.trials.has_begun() or ui.every("garages", 1ms) {
      app.draft.try_garages(app.cursor().row)
    }
  }

  row = form.show(garages_form(app.draft), edit app, caption_height: :at_most(most_caption_rows))
  if row is some(lot) and ui.is_pressed(:char(' '), help: "add alone") { app.add_alone(lot) }
}

fn garages_form(draft: Draft) -> Form {
  var rows = List<List<Entry>>()
  for lot, site in draft.plan.housing {
    var row: List<Entry> = [
      :editable(:lot_name(lot)),
      :editable(:room(lot)),
      :editable(:garage(lot)),
    ]
    if site.is_built {
      row.grow_by(2, :fixed("housing"))
    } else {
      for text in findings(draft, lot) { row.push(:finding(text)) }
    }

    rows.push(row)
  }

  Form {
    intro: "The room for a garage on each lot, the garage in the plan, and what to add.",
    titles: ["Lot", "Room", "Garage", "Add alone", "Then short"],
    rows,
    keeps_columns: true,
  }
}

fn findings(draft: Draft, lot: Size) -> List<Text> {
  alone = garages.alone(draft.trials, lot) catch _ { return [not_ready, not_ready] }
  [
    alone.spaces.with_commas(),
    if alone.then_short == 0 { "none" } else { alone.then_short.with_commas() },
  ]
}
