// Where to build garages, and how large.
import extra/term_ui as ui
import extra/tui { Style }
import ./app { App }
import ./draft { Draft }
import ./form { Entry, Form }
import ./garages { Alone, Proposal }
import ./wording

const not_ready = "…"

pub fn show(edit app: App) {
  // The first turn's work is done now, and the rest between keys.
  if not garages.is_finished(app.draft.trials) {
    if not app.draft.trials.has_begun() or ui.every("garages", 1ms) {
      app.draft.try_garages(app.cursor().row)
    }
  }

  proposal: Proposal? = garages.propose(app.draft.trials) catch _ { none }
  missing_walks = app.draft.study.missing_walks(:with_spaces_or_room)
  sites = garages_form(app.draft, proposal, is_in_doubt: missing_walks > 0)
  row = form.show(sites, edit app)
  ui.separator()
  ui.text(summary(proposal, missing_walks), style: Style { bold: true })

  if row is some(lot) and ui.is_pressed(:char(' '), help: "add alone") { app.add_alone(lot) }
  if ui.is_pressed(:char('a'), help: "add all") { app.add_proposal() }
}

fn garages_form(draft: Draft, proposal: Proposal?, is_in_doubt: Bool) -> Form {
  var rows = List<List<Entry>>()
  for lot, site in draft.plan.housing {
    var row: List<Entry> = [
      :editable(:lot_name(lot)),
      :editable(:room(lot)),
      :editable(:garage(lot)),
    ]
    if site.is_built {
      row.grow_by(3, :fixed("housing"))
    } else {
      alone: Alone? = garages.alone(draft.trials, lot) catch _ { none }
      row.push(figure(alone?.spaces, is_in_doubt))
      row.push(
        if alone?.then_short == 0 {
          :finding("none")
        } else {
          figure(alone?.then_short, is_in_doubt)
        }
      )
      row.push(figure(proposal?.added[lot], is_in_doubt))
    }

    rows.push(row)
  }

  Form {
    intro: "The room for a garage on each lot, the garage in the plan, and what to add.",
    titles: ["Lot", "Room", "Garage", "Add alone", "Then short", "Proposed"],
    rows,
    keeps_columns: true,
  }
}

fn figure(count: Int?, is_in_doubt: Bool) -> Entry {
  number = count?.with_commas() else return :finding(not_ready)
  :finding(if is_in_doubt { "{number}?" } else { number })
}

fn summary(proposal: Proposal?, missing_walks: Int) -> Text {
  sentence = proposal.map(found => wording.proposal(found)) else not_ready
  if missing_walks > 0 { "{sentence} {wording.not_entered(missing_walks)}" } else { sentence }
}
