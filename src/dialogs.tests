import ./app { Screen }
import ./keyboard { Presses, clear, down, escape, left, right }
import ./sessions { no_garage, render, sample_app, screen_after, wharf }

test "Esc leaves the value as it was" {
  expect screen_after("{wharf}91{escape}").has("Wharf 80 0 30 50")
}

test "a refused value says why, and stays to be corrected" {
  refusal = "Not changed: Wharf would have more reservations than its 9"
  expect screen_after("{wharf}9\r").any(line => line.contains(refusal))
  expect screen_after("{wharf}9\r1\r").has(no_garage)
}

test "Down doesn't end a number" {
  lines = screen_after("l{down.repeat(2)}{right}150{down}500\r")
  expect lines.has("Depot 150,500 0 0 150,500") and lines.has("Wharf 80 0 30 50")
}

test "a name can have the letters that are keys" {
  expect screen_after("b\r{clear}quo cab\r").has("quo cab office 70,000 sq ft 800 196")
}

test "the question names what's under the cursor, and shows its answers however long that is" {
  expect screen_after("b{down}x").any(line => line.contains("Remove City Hall?"))
  lines = screen_after("l\r{" Annex".repeat(400)}\rx")
  expect lines.any(line => line.contains("Remove Main St Annex"))
  expect lines.any(line => line.contains("Keep Remove"))
}

fn names_in(app: App) -> List<Text> {
  district = app.draft.plan.district
  district.buildings.map(building => Text(building.name)) + district.lots.map(lot => Text(lot.name))
}

fn is_chosen(frame: tui.Frame, answer: Str) -> Bool {
  ui.highlighted_text(frame).lines().any(line => line.trim().ends_with(answer))
}

test "apart from undo and redo, a building or a lot goes just when Remove is chosen for it" (
  presses: Presses,
) {
  var app = App { ..sample_app(), screen: each(:buildings, :lots) }
  var session = ui.Session.new((80, 24))
  var frame = render(edit app, edit session)
  for key in presses.flat_map(press => press.keys()) {
    (before, asked) = (copy app, copy frame)
    frame = render(edit app, edit session, key)
    if session.has_quit() and not asked.text().contains("Keep") { break }

    if is_chosen(asked, "Remove") and key == "\r" {
      (was, now) = (names_in(before), names_in(app))
      gone = was.find_where(
        name => now.count(other => other == name) < was.count(other => other == name)
      )
      expect now.size == was.size - 1
      expect gone is some(at) and asked.text().contains("Remove {was[at]}?")
    } else if is_chosen(asked, "Remove") or is_chosen(asked, "Keep") {
      expect app.draft == before.draft and not session.has_quit()
      if key == left or key == right {
        expect is_chosen(frame, if key == left { "Keep" } else { "Remove" })
      } else if key == "\r" or key == escape {
        expect not frame.text().contains("Keep")
      } else {
        expect frame.text() == asked.text()
        expect ui.highlighted_text(frame) == ui.highlighted_text(asked)
      }
    } else {
      expect names_in(app).size >= names_in(before).size or key == "u" or key == "U"
      expect not is_chosen(frame, "Remove")
    }
  }
}

test "e asks for a file name on Overview and Cars alone, and their key lines list it" {
  screen = each(Screen.all)
  has_key = screen is :overview | :cars
  expect screen_after("{screen.key}")[23].contains("e export") == has_key
  expect screen_after("{screen.key}e").any(line => line.contains("cars.csv")) == has_key
  expect screen_after("{screen.key}e{escape}") == screen_after("{screen.key}")
  expect screen_after("{screen.key}?").any(line => line.contains("e export the cars"))
}

test "? lists the keys, and Esc closes the list" {
  expect screen_after("?").any(line => line.contains("undo or redo"))
  expect screen_after("?{escape}") == screen_after("")
}
