// Where to build garages, and how large.
import extra/term_ui as ui
import extra/tui { Style }
import ./app { App }
import ./draft { Draft }
import ./form { Entry, Form }
import ./garages { Alone, Proposal }
import ./wording

pub fn show(edit app: App) {
  // The first turn's work is done now, and the rest between keys.
  if not garages.is_finished(app.draft.trials) {
    if not app.draft.trials.has_begun() or ui.every("garages", 1ms) {
      app.draft.try_garages(app.cursor().row)
    }
  }

  proposal: Proposal? = garages.propose(app.draft.trials) catch _ { none }
  missing_walks = app.draft.study.missing_walks(:with_spaces_or_room)
  sites = garages_form(app.draft, proposal, missing_walks)
  row = form.show(sites, edit app)
  ui.separator()
  sentence = proposal.map(found => wording.proposal(found)) else wording.not_ready
  ui.text(wording.with_missing_walks(sentence, missing_walks), style: Style { bold: true })

  if row is some(lot) and ui.is_pressed(:char(' '), help: "add alone") { app.add_alone(lot) }
  if ui.is_pressed(:char('a'), help: "add all") { app.add_proposal() }
}

fn garages_form(draft: Draft, proposal: Proposal?, missing_walks: Int) -> Form {
  var rows = List<List<Entry>>()
  for lot, site in draft.plan.housing {
    var row: List<Entry> = [
      :editable(:lot_name(lot)),
      :editable(:room(lot)),
      :editable(:garage(lot)),
    ]
    if site.is_built {
      row.grow_by(3, :fixed("housing"))
    } else {
      alone: Alone? = garages.alone(draft.trials, lot) catch _ { none }
      row.push(:finding(wording.figure(alone?.spaces, missing_walks)))
      row.push(:finding(wording.shortage_figure(alone?.then_short, missing_walks)))
      row.push(:finding(wording.figure(proposal?.added[lot], missing_walks)))
    }

    rows.push(row)
  }

  Form {
    intro: "The room for a garage on each lot, the garage in the plan, and what to add.",
    titles: ["Lot", "Room", "Garage", "Add alone", "Then short", "Proposed"],
    rows,
    keeps_columns: true,
  }
}
