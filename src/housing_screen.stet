// What happens if a lot becomes housing.
import extra/term_ui as ui
import extra/tui { Style }
import ./app { App }
import ./draft { Draft }
import ./form { Entry, Form }
import ./group_summary
import ./layout
import ./passage { Paragraph }
import ./plan { Plan }
import ./what_if { WhatIf }
import ./wording { Brevity }

pub fn show(edit app: App) {
  // Each what-if is a whole study. The selected one is worked out now, and the others between keys.
  lot_count = app.draft.plan.district.lots.size
  if lot_count == 0 {
    _ = form.show(housing_form(app.draft), edit app)
    return
  }

  lot = min(app.cursor().row, lot_count - 1)
  app.draft.work_out_what_if(lot)
  if app.draft.what_ifs.find_where(what_if => what_if is none) is some(next) {
    if ui.every("what if", 1ms) { app.draft.work_out_what_if(next) }
  }

  ui.with_size((columns, rows) => show_sites(edit app, lot, columns, rows))
  is_built = app.draft.plan.housing[lot].is_built
  if ui.is_pressed(:char(' '), help: if is_built { "back to parking" } else { "make it housing" }) {
    app.change((edit plan) => plan.toggle_built(lot))
  }
}

fn show_sites(edit app: App, lot: Size, columns: Size, rows: Size) {
  (plan, sites) = (app.draft.plan, housing_form(app.draft))
  what_if = app.draft.what_ifs[lot] else panic("the selected lot's what-if is worked out first")
  caption = sites.caption(plan, app.cursor())

  // The intro and a separator have rows of their own.
  share =
    layout.what_if(rows - passage.text_height(sites.intro, columns) - 1, caption.height(columns))
  height = passage.rows_within(share, columns, brevity => describe(plan, lot, what_if, brevity))
  paragraphs = passage.fitted(columns, height, brevity => describe(plan, lot, what_if, brevity))

  _ = form.show_with_caption(sites, caption, edit app)
  ui.separator()
  ui.column(height: :fixed(max(height, 0)), () => passage.show(paragraphs))
}

fn housing_form(draft: Draft) -> Form {
  var rows = List<List<Entry>>()
  now = wording.shortage_figure(draft.study.worst_shortage(), draft.study.missing_walks())
  for lot, site in draft.plan.housing {
    switched = if draft.what_ifs[lot] is some(what_if) {
      wording.shortage_figure(what_if.worst_shortage, what_if.missing_walks)
    } else {
      wording.not_ready
    }

    rows.push([
      :editable(:lot_name(lot)),
      if site.is_built { :finding("HOUSING") } else { :fixed("parking") },
      :editable(:homes(lot)),
      :editable(:own_spaces(lot)),
      :editable(:walk_limit(:homes_on(lot))),
      :finding(if site.is_built { switched } else { now }),
      :finding(if site.is_built { now } else { switched }),
    ])
  }

  Form {
    intro: "What could be built on each lot, and the garage that's needed either way.",
    titles: ["Lot", "Now", "Homes", "Own spaces", "Walk limit", "If parking", "If housing"],
    rows,
    keeps_columns: true,
  }
}

fn describe(plan: Plan, lot: Size, what_if: WhatIf, brevity: Brevity) -> List<Paragraph> {
  sentence = wording.what_if(plan, lot, what_if, brevity)
  var paragraphs: List<Paragraph> = [Paragraph { text: sentence, style: Style { bold: true } }]
  [worst, ..] = what_if.short_groups else return paragraphs
  paragraphs += group_summary.paragraphs(what_if.district, worst, brevity)
  if what_if.short_groups.size > 1 {
    paragraphs.push(Paragraph {
      text: "That's the worst of {what_if.short_groups.size} groups. Press space, then o, to see them all.",
    })
  }

  paragraphs
}
