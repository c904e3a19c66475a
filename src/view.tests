// What every screen shares: the tabs, the hour, the verdict, the key line and undo. Each screen's
// own tests are beside its module.
import ./crowding { Crowding }
import ./draft { Draft }
import ./helpers { random_plan }
import ./keyboard { Edit, Edits, Press, down, remove, right, shift_tab, up }
import ./sample
import ./sessions {
  app_of, depot_garage_after, depot_housing, no_garage, no_other_garage, one_undone, render,
  sample_app, screen_after, settled_screen, type_keys, wharf, with_annex,
}

test "Tab and Shift-Tab go around the screens" {
  var app = sample_app()
  _ = type_keys(edit app, "\t")
  expect app.screen == :cars
  _ = type_keys(edit app, "{shift_tab}{shift_tab}")
  expect app.screen == Screen.all.last()
}

fn time_after(keys: Str) -> Text {
  var app = sample_app()
  _ = type_keys(edit app, keys)
  "{app.time}"
}

test "keys step through the hours of both days" {
  expect time_after(",") == "weekend 19:00" and time_after("....") == "weekday 00:00"
  expect time_after("d") == "weekday 20:00" and time_after("d..t") == "weekend 20:00"
}

test "each screen's keys fit on its last line" {
  expect screen_after("{each(Screen.all).key}{right.repeat(2)}")[23].ends_with("? help q quit")
}

test "a shortage of just one car is shown" {
  lines = screen_after("{wharf}90\ro,,")
  expect lines.has("A garage is needed: at least 1 space, for weekend 20:00.")
  expect lines.any(line => line.ends_with("─▲─!!──"))
  expect screen_after("{wharf}90\r{depot_housing}").has("Depot parking 30 20 500 1 71")
}

test "while a garage counts, the verdict is about another, and Overview names it" {
  expect depot_garage_after("")[1] == no_other_garage
  expect depot_garage_after("").has("With garages on Depot.")
  expect depot_garage_after("{wharf}-")[1]
    == "Another garage is needed: at least 1 space, for weekend 20:00."
  expect depot_garage_after(with_annex)[1]
    == "Another garage may be needed: 28 short at weekday 10:00. Walks not entered: 4."
  expect not screen_after("").any(line => line.contains("With garages"))
}

test "the largest numbers are shown whole, on every screen" {
  huge = "b{right}\r{right}999999999\rp{right.repeat(2)}999.99\r"
  expect screen_after("{huge}b").has("Bank Tower homes 999,999,999 homes 800 999,989,999,001")
  expect screen_after("{huge}{each(Screen.all).key}")[1]
    .starts_with("A garage is needed: at least 999,990,")
}

test "every screen works with no buildings, no lots or neither" {
  (no_buildings, no_lots) = ("b{remove.repeat(7)}x", "l{remove.repeat(4)}x")
  emptied = each(no_buildings, no_lots, no_buildings + no_lots)
  keys = emptied + "{each(Screen.all).key}{down}{right}+\r"
  expect screen_after(keys)[1].contains("garage is needed")
}

test "after any edits, the answers are those of the same plan just opened" (
  seed: Int,
  edits: Edits,
) {
  var app = app_of(random_plan(seed)), session = ui.Session.new((80, 24))
  for change in edits {
    _ = render(edit app, edit session, change.keys)

    // A plan that's just been opened has nothing undone, and so needs no row to say so.
    undone = undone_words(app.draft)
    var fresh_session = ui.Session.new((80, if undone is none { 24 } else { 23 }))
    for screen in "ochg".chars {
      shown = settled_screen(edit app, edit session, "{screen}")
      var fresh = App { ..app, draft: Draft.new(app.draft.plan.value) }
      expect shown.lines().filter(line => line.trim_end() != undone)
        == settled_screen(edit fresh, edit fresh_session).lines()
    }
  }
}

test "whatever keys are pressed, on a screen of any size, undo brings the first plan back" (
  choices: List<u8>,
  columns: u8,
  rows: u8,
) {
  var app = sample_app(), session = ui.Session.new((Int(columns), Int(rows)))
  _ = render(edit app, edit session)
  for choice in choices.first_items(60) {
    events = session.active_events()
    session.send_event(events[choice % events.size])
    _ = render(edit app, edit session)
  }

  while app.draft.undo() {}
  expect app.draft.plan.value == sample.plan()
}

fn says_undone(lines: [Text]) -> Bool { lines.any(line => line.contains("Undone")) }

test "a stray word's undo is on every screen, until it's redone or there's another change" {
  var app = sample_app()
  _ = type_keys(edit app, "l{down.repeat(2)}{right}71\r{down}91\r")
  expect type_keys(edit app, "b{right}restaurant").has(one_undone)
  for screen in Screen.all { expect type_keys(edit app, "{screen.key}").has(one_undone) }

  lines = type_keys(edit app, "u")
  expect lines.has("Undone: 2 changes. U redoes.") and lines[23].ends_with("q quit")
  redone = type_keys(edit app, "UU")
  expect not says_undone(redone) and redone[1] == no_garage
  expect type_keys(edit app, "u").has(one_undone)
  expect not says_undone(type_keys(edit app, "l{up.repeat(3)}281\r"))
}

// A slow model, which redoes until it can't.
fn undone_words(take draft: Draft) -> Text? {
  var count = 0
  while draft.redo() { count += 1 }
  match count {
    0 => none
    1 => one_undone
    else => "Undone: {count} changes. U redoes."
  }
}

type Stroke = press(Press) | change(Edit) | screen(Screen) | undo | help
type Strokes = List<Stroke> where it.size <= 12

fn Stroke.keys(self) -> List<Text> {
  match self {
    :press(press) => press.keys()
    :change(change) => [Text(change.keys)]
    :screen(screen) => ["{screen.key}"]
    :undo => ["u"]
    :help => ["?"]
  }
}

test "after any keys, the screen counts what there is to redo, and keeps its key line" (
  seed: Int,
  crowding: Crowding,
  strokes: Strokes,
) {
  var app = crowding.app(seed, :overview)
  _ = type_keys(edit app, "p{right}+++u")
  for keys in strokes.flat_map(stroke => stroke.keys()) {
    lines = type_keys(edit app, keys)
    if undone_words(app.draft) is some(words) {
      expect lines.has(words)
    } else {
      expect not says_undone(lines)
    }

    if app.notice.is_empty() and app.dialog is none { expect lines[23].ends_with("q quit") }
  }
}
