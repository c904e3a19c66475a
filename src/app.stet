// The state of the interface, and what the planner can do to it. This module knows nothing about
// the terminal.
import ./demand { Time }
import ./draft { Draft }
import ./field { Field, Typo }
import ./garages
import ./plan { Plan }
import ./sheet { Cursor }
import ./wording

// A screen's key is the first letter of its title.
pub table Screen | title: Str  | key: Char {
  overview       | "Overview"  | 'o'
  cars           | "Cars"      | 'c'
  buildings      | "Buildings" | 'b'
  lots           | "Lots"      | 'l'
  walks          | "Walks"     | 'w'
  reserved       | "Reserved"  | 'r'
  patterns       | "Patterns"  | 'p'
  housing        | "Housing"   | 'h'
  garages        | "Garages"   | 'g'
}

// `refusal` says why the text wasn't accepted, until the next key.
pub data Typing { field: Field, text: Text, refusal: Text? = none }

// What can be added to a plan, or removed from it.
pub type Item = building | lot

pub table Answer | title: Str {
  keep           | "Keep"
  remove         | "Remove"
}

// The question that's asked before anything is removed, and the answer that's chosen so far.
pub data Removal { item: Item, at: Size, answer: Answer = :keep }

// The name that's being typed for an export. Once it's entered, main writes the file.
pub data Exporting { name: Text, is_entered: Bool = false, refusal: Text? = none }

pub type Dialog = typing(Typing) | removal(Removal) | exporting(Exporting) | help

pub data App {
  draft: Draft,
  time: Time,
  screen: Screen = :overview,
  cursors: List<Cursor> = List.filled(Screen.all.size, Cursor {}),
  dialog: Dialog? = none,
  // The name that the next export offers.
  export_name: Text = "cars.csv",
  // The bottom line says why the last key did nothing, or what it did, until the next key.
  notice: Text = "",
  // Why the last save failed. This stays until one succeeds.
  save_problem: Text? = none,
}

// It opens at the hour that most needs a look.
pub fn App.new(take draft: Draft) -> App {
  time = draft.study.tightest_time()
  App { draft, time }
}

// Each screen keeps its own place.
pub fn App.cursor(self) -> edit Cursor { @cursors[Int(@screen)] }

pub fn App.step_screen(edit self, by: Int) {
  @screen = Screen.all[(Int(@screen) + by).floor_mod(Screen.all.size)]
}

// The weekend follows the weekday, and then the weekday comes around again.
pub fn App.step_time(edit self, hours: Int) {
  @time = demand.all_times()[(@time.position() + hours).floor_mod(48)]
}

// Takes down what was said about the last key.
pub fn App.clear_messages(edit self) {
  @notice.clear()
  if edit @dialog is some(:typing(typing)) { typing.refusal = none }
  if edit @dialog is some(:exporting(exporting)) { exporting.refusal = none }
}

// Edits the plan. If the edit is refused, the plan stays as it was and the notice says why.
pub fn App.change(edit self, apply: fn(edit Plan) fails Typo) {
  if @try_change(apply) is some(refusal) { @notice = refusal }
}

// Returns why the edit was refused, or none if it was made.
fn App.try_change(edit self, apply: fn(edit Plan) fails Typo) -> Text? {
  claim result is none or @draft == old @draft

  var plan = copy @draft.plan.value
  apply(edit plan) catch typo { return "Not changed: {typo.message}." }
  @draft.replace(plan) catch flaw { return wording.refused(flaw) }
  none
}

// Does what the open dialog is for, and closes it unless there's more to do there.
pub fn App.confirm_dialog(edit self) {
  // The harm: the plan changes though nothing was typed, and Remove wasn't chosen.
  claim @draft == old @draft
    or (old @dialog) is some(:typing(_))
    or ((old @dialog) is some(:removal(asked)) and asked.answer == :remove)

  dialog = @dialog.take() else return
  match dialog {
    :typing(typing) => @finish_typing(typing)
    :removal(removal) => @finish_removal(removal)
    :exporting(exporting) => @dialog = :exporting(Exporting { ..exporting, is_entered: true })
    :help => {}
  }
}

pub fn App.start_typing(edit self, field: Field, text: Str) {
  @dialog = :typing(Typing { field, text })
}

// Text that's refused stays, to be corrected.
fn App.finish_typing(edit self, typing: Typing) {
  refusal = @try_change((edit plan) => typing.field.set(edit plan, typing.text)) else return
  @dialog = :typing(Typing { ..typing, refusal })
}

// An undo needs no notice, since the screen counts what there is to redo.
pub fn App.undo(edit self) {
  if not @draft.undo() { @notice = "Nothing to undo." }
}

pub fn App.redo(edit self) {
  @notice = if @draft.redo() { "Redone." } else { "Nothing to redo." }
}

// Adds one at the end, and asks for its name.
pub fn App.add(edit self, item: Item) {
  district = @draft.plan.district
  (row, name): (Size, Field) = match item {
    :building => (district.buildings.size, :building_name(district.buildings.size))
    :lot => (district.lots.size, :lot_name(district.lots.size))
  }

  @change((edit plan) => match item {
    :building => plan.add_building()
    :lot => plan.add_lot()
  })

  @cursor() = Cursor { row }
  @start_typing(name, "")
}

// One site's trials take about as long as an edit, so this finishes them if it has to.
pub fn App.add_alone(edit self, lot: Size) {
  loop {
    alone = garages.alone(@draft.trials, lot) catch _ {
      @draft.try_garages(lot)
      continue
    }

    return @change((edit plan) => plan.district.lots[lot].garage += alone.spaces)
  }
}

// A large plan's proposal takes too long to wait for with the keys held up.
pub fn App.add_proposal(edit self) {
  proposal = garages.propose(@draft.trials) catch _ {
    @notice = "Not changed: the proposal wasn't ready. Press a again once it's shown."
    return
  }

  @change((edit plan) => plan.district.add_to_garages(proposal.added))
}

pub fn App.ask_to_export(edit self) { @dialog = :exporting(Exporting { name: @export_name }) }

// `problem` is why the file wasn't written. The name then stays, to be corrected.
pub fn App.finish_export(edit self, name: Str, problem: Text?) {
  claim @draft == old @draft

  if problem is some(why) {
    @dialog = :exporting(Exporting { name, refusal: "Not exported: {why}." })
  } else {
    (@dialog, @export_name) = (none, name)
    @notice = wording.exported(@draft.study, name)
  }
}

pub fn Removal.name(self, plan: Plan) -> Text {
  match @item {
    :building => plan.district.buildings[@at].name
    :lot => plan.district.lots[@at].name
  }
}

pub fn App.ask_to_remove(edit self, item: Item, at: Size) {
  @dialog = :removal(Removal { item, at })
}

// Carries out the answer that's chosen.
fn App.finish_removal(edit self, removal: Removal) {
  claim removal.answer == :remove or @draft == old @draft

  if removal.answer == :keep { return }

  @notice = wording.removed(removal.name(@draft.plan))
  @change((edit plan) => match removal.item {
    :building => plan.remove_building(removal.at)
    :lot => plan.remove_lot(removal.at)
  })
}
