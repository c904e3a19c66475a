// These tests run the real main on a simulated machine, where waiting takes no time.
import tasks
import extra/tui
import server/scenarios {
  HostProcess, becomes_true, read_file, run_command, start_command, write_file,
}
import ./helpers { Edits }

// The keys that go from a new screen to the spaces of the first lot.
const to_spaces = "l\x1b[C"

fn on_machine(scene: fn()) { scenarios.run(main, autostart: false, scene) }

fn screen(program: HostProcess) -> Text {
  var pane = tui.Pane.new(80, 24, 0)
  _ = pane.push(program.terminal_output().bytes)
  pane.frame(0).text()
}

// Types the keys, and waits for the screen to show the text. `becomes_true` looks too seldom to
// catch the moment when it does.
fn press(program: HostProcess, keys: Str, expected: Str) {
  program.type_text(keys)
  for _ in 0..200 {
    if screen(program).contains(expected) { break }
    _ = tasks.sleep(10ms)
  }

  expect screen(program).contains(expected)
}

fn start(arguments: Str = "") -> HostProcess {
  program = start_command(arguments, has_terminal: true)
  expect becomes_true(2s, () => screen(program).contains("garage"))
  program
}

fn saved_plan(name: Str = "parking.json") -> Plan? { json.try_decode<Plan>(try read_file(name)) }

fn saved_spaces(name: Str = "parking.json") -> Int? {
  plan = try saved_plan(name)
  plan.district.lots[0].spaces
}

test "a change is saved, and is there the next time" with scenarios {
  on_machine(() => {
    first = start("town.json")
    first.type_text("{to_spaces}333\rq")
    expect first.wait_for_exit(2s) == 0 and saved_spaces("town.json") == 333
    press(start("town.json --empty"), "l", "333")
  })
}

test "a plan that was written by hand can be changed, and is saved" with scenarios {
  on_machine(() => {
    write_file("parking.json", json.encode(sample.plan()))
    program = start()
    program.type_text("{to_spaces}333\rq")
    expect program.wait_for_exit(2s) == 0 and saved_spaces() == 333
  })
}

test "an undo is saved too, even back to the plan that was opened" with scenarios {
  on_machine(() => {
    program = start()
    program.type_text("{to_spaces}333\r")
    expect becomes_true(2s, () => saved_spaces() == 333)
    program.type_text("uq")
    expect program.wait_for_exit(2s) == 0 and saved_spaces() == 280
  })
}

test "a kill loses nothing, even if keys keep coming" with scenarios {
  on_machine(() => {
    program = start()
    program.type_text(to_spaces)
    for _ in 0..20 {
      program.type_text("+")
      _ = tasks.sleep(50ms)
    }

    program.signal(:kill)
    expect saved_spaces() == 280 + 20
  })
}

// On a large plan, the next what-if takes longer than the program is given to stop after a hangup.
// Computing takes no time here, so a kill stands in for that.
test "a lot that's shown as housing stays so if the program is stopped at once" with scenarios {
  on_machine(() => {
    program = start()
    press(program, "h ", "With housing on Main St.")
    program.signal(:kill)
    expect screen(start()).contains("With housing on Main St.")
  })
}

test "after any edits, the plan is in the file by the time that it's on the screen" (edits: Edits)
    with scenarios {
  on_machine(() => {
    write_file("parking.json", json.encode(sample.plan()))
    program = start()

    // This is given the same keys, and has no file.
    var twin = App.new(Draft.new(sample.plan())), session = ui.Session.new((80, 24))
    for change in edits {
      // Not every edit changes the Overview, so it's the return to it that shows the keys were
      // read.
      press(program, "c", "Cars at")
      session.send_keys("c{change.keys}o", uses_alt: false)
      frame =
        session.render((edit provider) => with ui.View = edit provider { view.show(edit twin) })
      press(program, "{change.keys}o", frame.text())
      expect saved_plan() == twin.draft.plan.value
    }
  })
}

test "just looking writes no file" with scenarios {
  on_machine(() => {
    program = start()
    program.type_text("chq")
    expect program.wait_for_exit(2s) == 0 and read_file("parking.json") is none
  })
}

test "a stray x removes nothing, writes no file and leaves nothing to undo" with scenarios {
  keys = each("Annex\r", "xyq \r", "x\x1b[C\x1b")
  on_machine(() => {
    program = start()
    press(program, "b{keys}u", "Nothing to undo.")
    for building in sample.district().buildings { expect screen(program).contains(building.name) }
    expect read_file("parking.json") is none
  })
}

test "a lot goes once Remove is chosen, and one undo brings all of it back" with scenarios {
  on_machine(() => {
    program = start()
    press(program, "l\x1b[Fx", "Remove Wharf?")
    press(program, "\x1b[C\r", "Removed Wharf.")
    expect saved_plan()?.district.lots == sample.district().lots[..3]
    press(program, "u", "Undone.")
    expect saved_plan() == sample.plan()
  })
}

test "an empty plan starts with no buildings" with scenarios {
  on_machine(() => { expect not screen(start("--empty")).contains("Bank Tower") })
}

test "Ctrl-C saves, but isn't a success" with scenarios {
  on_machine(() => {
    program = start()
    program.type_text("{to_spaces}333\r\x03")
    expect program.wait_for_exit(2s) == 130 and saved_spaces() == 333
  })
}

test "a change outlasts a signal" with scenarios {
  on_machine(() => {
    program = start()
    press(program, "{to_spaces}333\r", "313")
    program.signal(each(:term, :hup))
    expect becomes_true(2s, () => saved_spaces() == 333)
  })
}

test "a second window doesn't overwrite the first, and prints its plan instead" with scenarios {
  on_machine(() => {
    (first, second) = (start(), start())
    first.type_text("{to_spaces}333\r")
    expect becomes_true(2s, () => saved_spaces() == 333)
    press(second, "{to_spaces}444\r", "NOT SAVED: another program has changed the file")
    second.type_text("q")
    expect second.wait_for_exit(2s) == 1 and second.terminal_output().contains(`"spaces":444`)
    expect saved_spaces() == 333
  })
}

test "a change that the second window couldn't save gives it no right to the file" with scenarios {
  on_machine(() => {
    (first, second) = (start(), start())
    first.type_text("{to_spaces}333\r")
    expect becomes_true(2s, () => saved_spaces() == 333)
    press(second, "{to_spaces}444\r", "NOT SAVED")
    press(second, "555\r", "535")

    // The planner makes the refused change again, in the window that can save it.
    first.type_text("444\rq")
    expect first.wait_for_exit(2s) == 0
    second.type_text("q")
    expect (second.wait_for_exit(2s), saved_spaces()) == (1, 444)
  })
}

test "of two windows that save at once, one is kept and the other is told" with scenarios {
  on_machine(() => {
    (first, second) = (start(), start())
    first.type_text("{to_spaces}333\rq")
    second.type_text("{to_spaces}444\rq")
    outcome = (first.wait_for_exit(5s), second.wait_for_exit(5s), saved_spaces())
    expect outcome == (0, 1, 333) or outcome == (1, 0, 444)
  })
}

test "a full disk is reported, and the plan is saved once there's room" with scenarios {
  on_machine(() => {
    program = start()
    scenarios.main_host().edit_disk(disk => disk.free_bytes = 0)
    press(program, "{to_spaces}333\r", "NOT SAVED")
    scenarios.main_host().edit_disk(disk => disk.free_bytes = 1 << 30)
    expect becomes_true(
      2s,
      () => saved_spaces() == 333 and not screen(program).contains("NOT SAVED"),
    )
  })
}

test "a save that still fails at the end says why, in plain words" with scenarios {
  on_machine(() => {
    program = start("nowhere/town.json")
    program.type_text("{to_spaces}333\rq")
    expect program.wait_for_exit(2s) == 1
    expect program.terminal_output().contains(`above: "nowhere/town.json": no such file or folder`)
  })
}

test "an undo after a failed save is saved, which ends the warning" with scenarios {
  on_machine(() => {
    program = start()
    scenarios.main_host().edit_disk(disk => disk.free_bytes = 0)
    press(program, "{to_spaces}333\r", "NOT SAVED")
    press(program, "u", "Undone.")
    scenarios.main_host().edit_disk(disk => disk.free_bytes = 1 << 30)
    program.type_text("q")
    expect program.wait_for_exit(2s) == 0 and saved_spaces() == 280
  })
}

test "a file that can't be read isn't taken for a missing one" with scenarios {
  on_machine(() => {
    write_file("town/parking.json", json.encode(sample.plan()))
    result = run_command("town")
    expect result.exit_code == 1 and result.stderr.contains("can't open the plan")
  })
}

test "a file that isn't a sound plan is refused, and left alone" with scenarios {
  good = json.encode(sample.plan())
  bad = each(
    "shopping list",
    "",
    good.replace(`"spaces":280`, `"spaces":-1`),
    good.replace(`"spaces":280`, `"spaces":19`),
    good.replace(`"spaces":280`, `"spaces":280,"floors":2`),
    good.replace(`[20,0,`, `[20,`),
    good.replace(`"garage":0`, `"garage":501`),
  )

  on_machine(() => {
    write_file("parking.json", bad)
    result = run_command("")
    expect result.exit_code == 1 and result.stderr.contains("can't open the plan")
    expect read_file("parking.json") == bad
  })
}

test "it says so if there's no terminal" with scenarios {
  on_machine(() => {
    result = run_command("")
    expect result.exit_code == 1 and result.stderr.contains("can't use the terminal")
  })
}

test "a file from before garages gets its proposal, which is there the next time" with scenarios {
  on_machine(() => {
    write_file("parking.json", json.encode(sample.plan()).replace(`,"room":500,"garage":0`, ""))
    first = start()
    press(first, "g", "Add 11 spaces on 1 site, and every car parks.")
    first.type_text("aq")
    expect first.wait_for_exit(2s) == 0

    second = start()
    for text in ["No other garage is needed", "With garages on Depot.", "611"] {
      press(second, "", text)
    }

    press(second, "l", "Depot        70      11         0      81")
    press(second, "r\x1b[C\x1b[C\x1b[C71\r", "Not changed: Depot would have more reservations")
    press(second, "\x1bg", "Nothing to add.")
    press(second, "\x1b[B\x1b[B\x1b[C10\r", "Not changed: Depot would have a garage larger")
  })
}
