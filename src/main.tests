// These tests run the real main on a simulated machine, where waiting takes no time.
import tasks
import extra/tui
import server/scenarios {
  HostProcess, becomes_true, read_file, run_command, start_command, write_file,
}
import ./keyboard { Edit, Edits, clear, ctrl_c, down, end, escape, left, right }
import ./sessions

// The keys that go from a new screen to the spaces of the first lot.
const to_spaces = "l{right}"

fn on_machine(scene: fn()) { scenarios.run(main, autostart: false, scene) }

fn screen(program: HostProcess) -> Text {
  var pane = tui.Pane.new(80, 24, 0)
  _ = pane.push(program.terminal_output().bytes)
  pane.frame(0).text()
}

// Types the keys, and waits for the screen to show the text. `becomes_true` looks too seldom to
// catch the moment when it does.
fn press(program: HostProcess, keys: Str, expected: Str) {
  program.type_text(keys)
  for _ in 0..200 {
    if screen(program).contains(expected) { break }
    _ = tasks.sleep(10ms)
  }

  expect screen(program).contains(expected)
}

// For keys that take something off the screen, and so leave no text to wait for.
fn screen_after(program: HostProcess, keys: Str) -> Text {
  program.type_text(keys)
  _ = tasks.sleep(1s)
  screen(program)
}

fn start(arguments: Str = "") -> HostProcess {
  program = start_command(arguments, has_terminal: true)
  expect becomes_true(2s, () => screen(program).contains("garage"))
  program
}

fn saved_plan(name: Str = "parking.json") -> Plan? { json.try_decode<Plan>(try read_file(name)) }

fn saved_spaces(name: Str = "parking.json") -> Int? {
  plan = try saved_plan(name)
  plan.district.lots[0].spaces
}

// The interface with no file. It's given the same keys as the program, to say what should be saved.
type Twin { app: App = sessions.sample_app(), session: ui.Session = ui.Session.new((80, 24)) }

fn Twin.screen_after(edit self, keys: Str) -> Text {
  sessions.render(edit @app, edit @session, keys).text()
}

test "the example in README.md finds the sample's shortage, and ends it" with scenarios {
  on_machine(() => {
    program = start()
    press(program, "", "A garage is needed: at least 11 spaces, for weekend 20:00.")
    press(program, "\r", "Group 1 is 11 short: River Lofts, Dock Grill.")
    press(program, "g", "Add 11 spaces on 1 site, and every car parks.")
    press(program, "a", sessions.no_other_garage)
    program.type_text("q")
    expect program.wait_for_exit(2s) == 0 and screen(start()).contains(sessions.no_other_garage)
  })
}

test "a change is saved, and is there the next time" with scenarios {
  on_machine(() => {
    first = start("town.json")
    first.type_text("{to_spaces}333\rq")
    expect first.wait_for_exit(2s) == 0 and saved_spaces("town.json") == 333
    press(start("town.json --empty"), "l", "333")
  })
}

test "a plan that was written by hand can be changed, and is saved" with scenarios {
  on_machine(() => {
    write_file("parking.json", json.encode(sample.plan()))
    program = start()
    program.type_text("{to_spaces}333\rq")
    expect program.wait_for_exit(2s) == 0 and saved_spaces() == 333
  })
}

test "an undo is saved too, even back to the plan that was opened" with scenarios {
  on_machine(() => {
    program = start()
    program.type_text("{to_spaces}333\r")
    expect becomes_true(2s, () => saved_spaces() == 333)
    program.type_text("uq")
    expect program.wait_for_exit(2s) == 0 and saved_spaces() == 280
  })
}

test "a kill loses nothing, even if keys keep coming" with scenarios {
  on_machine(() => {
    program = start()
    program.type_text(to_spaces)
    for _ in 0..20 {
      program.type_text("+")
      _ = tasks.sleep(50ms)
    }

    program.signal(:kill)
    expect saved_spaces() == 280 + 20
  })
}

// On a large plan the next what-if takes seconds, and a change mustn't wait behind it to be saved.
// Computing takes no time here, so the kill comes as soon as the change is shown.
test "a lot that's shown as housing stays so if the program is stopped at once" with scenarios {
  on_machine(() => {
    program = start()
    press(program, "h ", "With housing on Main St.")
    program.signal(:kill)
    expect screen(start()).contains("With housing on Main St.")
  })
}

test "after any edits, the plan is in the file by the time that it's on the screen" (edits: Edits)
    with scenarios {
  on_machine(() => {
    write_file("parking.json", json.encode(sample.plan()))
    program = start()
    var twin = Twin {}
    for change in edits {
      // Not every edit changes the Overview, so it's the return to it that shows the keys were
      // read.
      press(program, "c", "Cars at")
      press(program, "{change.keys}o", twin.screen_after("c{change.keys}o"))
      expect saved_plan() == twin.app.draft.plan.value
    }
  })
}

test "just looking writes no file" with scenarios {
  on_machine(() => {
    program = start()
    program.type_text("chq")
    expect program.wait_for_exit(2s) == 0 and read_file("parking.json") is none
  })
}

test "q and ? close the help, which other keys leave open, and no file is written" with scenarios {
  on_machine(() => {
    program = start()
    press(program, "?", "close this help")
    expect not screen_after(program, "q").contains("close this help")
    expect screen_after(program, "?l").contains("close this help")

    closed = screen_after(program, "?")
    expect closed.contains("Separate needs add up") and not closed.contains("close this help")
    program.type_text("q")
    expect program.wait_for_exit(2s) == 0 and read_file("parking.json") is none
  })
}

test "a refusal is in the edit box until the next key, and writes no file" with scenarios {
  on_machine(() => {
    program = start()
    refused = screen_after(program, "l{end}{right}9\r")
    expect refused.contains("│ Not changed: Wharf would have") and refused.count("Not changed") == 1

    corrected = screen_after(program, "1")
    expect corrected.contains("enter set") and not corrected.contains("Not changed")
    expect sessions.tidy_lines(screen_after(program, escape)).has("Wharf 80 0 30 50")
    program.type_text("q")
    expect program.wait_for_exit(2s) == 0 and read_file("parking.json") is none
  })
}

test "a stray x removes nothing, writes no file and leaves nothing to undo" with scenarios {
  keys = each("Annex\r", "xyq \r", "x{right}{escape}")
  on_machine(() => {
    program = start()
    press(program, "b{keys}u", "Nothing to undo.")
    for building in sample.district().buildings { expect screen(program).contains(building.name) }
    expect read_file("parking.json") is none
  })
}

test "a lot goes once Remove is chosen, and one undo brings all of it back" with scenarios {
  on_machine(() => {
    program = start()
    press(program, "l{end}x", "Remove Wharf?")
    press(program, "{right}\r", "Removed Wharf.")
    expect saved_plan()?.district.lots == sample.district().lots[..3]
    press(program, "u", "Undone: 1 change.")
    expect saved_plan() == sample.plan()
  })
}

test "an empty plan starts with no buildings" with scenarios {
  on_machine(() => { expect not screen(start("--empty")).contains("Bank Tower") })
}

test "Ctrl-C saves, but isn't a success" with scenarios {
  on_machine(() => {
    program = start()
    program.type_text("{to_spaces}333\r{ctrl_c}")
    expect program.wait_for_exit(2s) == 130 and saved_spaces() == 333
  })
}

test "a change outlasts a signal" with scenarios {
  on_machine(() => {
    program = start()
    press(program, "{to_spaces}333\r", "313")
    program.signal(each(:term, :hup))
    expect becomes_true(2s, () => saved_spaces() == 333)
  })
}

test "a second window doesn't overwrite the first, and leaves a copy instead" with scenarios {
  on_machine(() => {
    (first, second) = (start(), start())
    first.type_text("{to_spaces}333\r")
    expect becomes_true(2s, () => saved_spaces() == 333)
    press(second, "{to_spaces}444\r", "NOT SAVED: another program has changed the file")
    second.type_text("q")
    expect second.wait_for_exit(2s) == 1 and saved_spaces("parking.json.unsaved-1") == 444
    expect saved_spaces() == 333
  })
}

test "a change that the second window couldn't save gives it no right to the file" with scenarios {
  on_machine(() => {
    (first, second) = (start(), start())
    first.type_text("{to_spaces}333\r")
    expect becomes_true(2s, () => saved_spaces() == 333)
    press(second, "{to_spaces}444\r", "NOT SAVED")
    press(second, "555\r", "535")

    // The planner makes the refused change again, in the window that can save it.
    first.type_text("444\rq")
    expect first.wait_for_exit(2s) == 0
    second.type_text("q")
    expect (second.wait_for_exit(2s), saved_spaces()) == (1, 444)
  })
}

test "a window that says NOT SAVED doesn't save once the other one undoes" with scenarios {
  on_machine(() => {
    maker = start("town.json")
    maker.type_text("{to_spaces}+-q")
    expect maker.wait_for_exit(2s) == 0 and saved_spaces("town.json") == 280

    (first, second) = (start("town.json"), start("town.json"))
    press(first, "{to_spaces}400\r", "380")
    press(second, "{to_spaces}500\r", "NOT SAVED")
    press(first, "u", "260")
    _ = tasks.sleep(2s)
    expect saved_spaces("town.json") == 280 and screen(second).contains("NOT SAVED")

    first.type_text("q")
    expect first.wait_for_exit(2s) == 0 and read_file("town.json.unsaved-1") is none
    second.type_text("q")
    expect second.wait_for_exit(2s) == 1
    expect saved_spaces("town.json") == 280 and saved_spaces("town.json.unsaved-1") == 500
  })
}

test "of two windows that save at once, one is kept and the other is told" with scenarios {
  on_machine(() => {
    (first, second) = (start(), start())
    first.type_text("{to_spaces}333\rq")
    second.type_text("{to_spaces}444\rq")
    outcome = (first.wait_for_exit(5s), second.wait_for_exit(5s), saved_spaces())
    expect outcome == (0, 1, 333) or outcome == (1, 0, 444)
  })
}

test "a full disk is reported, and the plan is saved once there's room" with scenarios {
  on_machine(() => {
    program = start()
    scenarios.main_host().edit_disk(disk => disk.free_bytes = 0)
    press(program, "{to_spaces}333\r", "NOT SAVED")
    scenarios.main_host().edit_disk(disk => disk.free_bytes = 1 << 30)
    expect becomes_true(
      2s,
      () => saved_spaces() == 333 and not screen(program).contains("NOT SAVED"),
    )
  })
}

test "a save that still fails at the end says why, in plain words" with scenarios {
  on_machine(() => {
    program = start("nowhere/town.json")
    program.type_text("{to_spaces}333\rq")
    expect program.wait_for_exit(2s) == 1
    expect program.terminal_output().contains(`above: "nowhere/town.json": no such file or folder`)
    expect has_printed_plan(program)
  })
}

fn all_saved_spaces(name: Str) -> List<Int>? {
  plan = try saved_plan(name)
  plan.district.lots.map(lot => Int(lot.spaces))
}

// Changes the file as another program might, and returns what it then holds.
fn add_blank_line(name: Str) -> Text {
  contents = read_file(name) else panic("{name} wasn't written")
  write_file(name, "{contents}\n")
  "{contents}\n"
}

fn has_printed_plan(program: HostProcess) -> Bool {
  program.terminal_output().contains(`"spaces":`)
}

test "quitting or closing the terminal while it says NOT SAVED leaves a copy" with scenarios {
  on_machine(() => {
    first = start("town.json")
    press(first, "{to_spaces}281\r", "261")
    theirs = add_blank_line("town.json")
    press(first, "{down.repeat(3)}91\r", "NOT SAVED")
    first.type_text("q")
    expect first.wait_for_exit(2s) == 1 and not has_printed_plan(first)
    expect first.terminal_output()
      .contains(`saved, so it's in "town.json.unsaved-1": another program has changed the file`)
    expect all_saved_spaces("town.json.unsaved-1") == [281, 170, 70, 91]
    expect screen(start("town.json.unsaved-1")).contains("No garage is needed")
    expect read_file("town.json") == theirs

    (second, first_copy) = (start("town.json"), read_file("town.json.unsaved-1"))
    theirs_again = add_blank_line("town.json")
    press(second, "{to_spaces}{down.repeat(2)}75\r", "NOT SAVED")
    second.signal(:hup)
    expect second.wait_for_exit(2s) == 129
    expect all_saved_spaces("town.json.unsaved-2") == [281, 170, 75, 80]
    expect read_file("town.json") == theirs_again and read_file("town.json.unsaved-1") == first_copy
  })
}

// What stops the plan's own file from being saved, while others can be written beside it.
type Trouble = changed_elsewhere | denied | replaced_by_folder

fn Trouble.begin(self, name: Str) {
  match self {
    :changed_elsewhere => _ = add_blank_line(name)
    :denied => scenarios.main_host().edit_disk(disk => disk.denied = [Text(name)])
    :replaced_by_folder => {
      scenarios.remove_file(name)
      write_file("{name}/notes", "someone's notes")
    }
  }
}

table Exit | code: Int {
  quit     | 1
  ctrl_c   | 1
  hangup   | 129
  sigterm  | 143
}

fn Exit.carry_out(self, program: HostProcess) {
  match self {
    :quit => program.type_text("q")
    :ctrl_c => program.type_text(ctrl_c)
    :hangup => program.signal(:hup)
    :sigterm => program.signal(:term)
  }
}

fn all_files() -> Map<Text, List<u8>> {
  var files = Map<Text, List<u8>>()
  scenarios.main_host().edit_disk(disk => files = disk.files)
  files
}

test "however it ends, a plan that couldn't be saved is in one new file, and no other changes" (
  edits: Edits,
  trouble: Trouble,
  exit: Exit,
  is_taken: [Bool; 3],
) with scenarios {
  on_machine(() => {
    write_file("town.json", json.encode(sample.plan()))
    program = start("town.json")
    trouble.begin("town.json")
    for at in 0..3 {
      if is_taken[at] { write_file("town.json.unsaved-{at + 1}", "someone's work") }
    }

    before = all_files()
    keys = "{to_spaces}333\r{left}{edits.map(change => Text(change.keys)).join("")}c"
    press(program, keys, "Cars at")
    expect screen(program).contains("NOT SAVED")
    exit.carry_out(program)
    expect program.wait_for_exit(5s) == exit.code and not has_printed_plan(program)

    var twin = Twin {}
    _ = twin.screen_after(keys)
    name = "town.json.unsaved-{(is_taken.find(false) else 3) + 1}"
    expect saved_plan(name) == twin.app.draft.plan.value
      and program.terminal_output().contains(name)
    var others = all_files()
    others.retain((path, _) => not path.ends_with(name))
    expect others == before
  })
}

// What may come after a window has found its file changed.
type Sequel = file_restored | file_removed | file_replaced | keys(Edit)
type Sequels = List<Sequel> where it.size <= 6

test "once a window has said that the file was changed, it says so to the end and writes only a copy" (
  sequels: Sequels,
) with scenarios {
  on_machine(() => {
    original = json.encode(sample.plan())
    write_file("town.json", original)
    program = start("town.json")
    var theirs: Text? = add_blank_line("town.json")
    press(program, "{to_spaces}333\r{left}", "NOT SAVED")
    for sequel in sequels {
      match sequel {
        :file_restored => theirs = original
        :file_removed => theirs = none
        :file_replaced => theirs = "someone's work"
        :keys(change) => program.type_text(change.keys)
      }

      if theirs is some(text) {
        write_file("town.json", text)
      } else {
        scenarios.remove_file("town.json")
      }

      _ = tasks.sleep(300ms)
      expect read_file("town.json") == theirs
      expect screen(program).contains("NOT SAVED: another program has changed the file")
    }

    program.type_text("q")
    expect program.wait_for_exit(2s) == 1 and read_file("town.json") == theirs
    expect saved_plan("town.json.unsaved-1") is not none
  })
}

test "windows that end at once with unsaved plans each leave a copy of their own" with scenarios {
  on_machine(() => {
    programs = List.filled_by(3, _ => start())
    write_file("parking.json", "someone's work")
    for at, program in programs { program.type_text("{to_spaces}30{at}\rq") }
    for program in programs { expect program.wait_for_exit(5s) == 1 }
    for at, program in programs {
      name = ["1", "2", "3"]
        .map(number => "parking.json.unsaved-{number}")
        .first_where(name => program.terminal_output().contains(name))
      expect name is some(named) and saved_spaces(named) == 300 + at
    }
  })
}

test "an undo after a failed save is saved, which ends the warning" with scenarios {
  on_machine(() => {
    program = start()
    scenarios.main_host().edit_disk(disk => disk.free_bytes = 0)
    press(program, "{to_spaces}333\r", "NOT SAVED")
    press(program, "u", "Undone: 1 change.")
    scenarios.main_host().edit_disk(disk => disk.free_bytes = 1 << 30)
    program.type_text("q")
    expect program.wait_for_exit(2s) == 0 and saved_spaces() == 280
  })
}

test "a file that can't be read isn't taken for a missing one" with scenarios {
  on_machine(() => {
    write_file("town/parking.json", json.encode(sample.plan()))
    result = run_command("town")
    expect result.exit_code == 1 and result.stderr.contains("can't open the plan")
  })
}

test "a file that isn't a sound plan is refused, and left alone" with scenarios {
  good = json.encode(sample.plan())
  bad = each(
    "shopping list",
    "",
    good.replace(`"spaces":280`, `"spaces":-1`),
    good.replace(`"spaces":280`, `"spaces":19`),
    good.replace(`"spaces":280`, `"spaces":280,"floors":2`),
    good.replace(`[20,0,`, `[20,`),
    good.replace(`"garage":0`, `"garage":501`),
  )

  on_machine(() => {
    write_file("parking.json", bad)
    result = run_command("")
    expect result.exit_code == 1 and result.stderr.contains("can't open the plan")
    expect read_file("parking.json") == bad
  })
}

test "it says so if there's no terminal" with scenarios {
  on_machine(() => {
    result = run_command("")
    expect result.exit_code == 1 and result.stderr.contains("can't use the terminal")
  })
}

test "a file from before garages gets its proposal, which is there the next time" with scenarios {
  on_machine(() => {
    write_file("parking.json", json.encode(sample.plan()).replace(`,"room":500,"garage":0`, ""))
    first = start()
    press(first, "g", "Add 11 spaces on 1 site, and every car parks.")
    first.type_text("aq")
    expect first.wait_for_exit(2s) == 0

    second = start()
    for text in ["No other garage is needed", "With garages on Depot.", "611"] {
      press(second, "", text)
    }

    press(second, "l", "Depot        70      11         0      81")
    press(second, "r{right.repeat(3)}71\r", "Not changed: Depot would have more reservations")
    press(second, "{escape}g", "Nothing to add.")
    press(second, "{down}{down}{right}10\r", "Not changed: Depot would have a garage larger")
  })
}

fn exported_lines(name: Str = "cars.csv") -> List<Text> {
  text = read_file(name) else panic("{name} wasn't written")
  text.lines().map(line => Text(line))
}

test "e and Enter export with no undo step, and the next export writes over it" with scenarios {
  on_machine(() => {
    program = start()
    press(program, "e\r", "Exported 336 rows to cars.csv.")
    expect read_file("cars.csv") == export.csv_text(sample.plan().study())
    expect not screen(program).contains("Walks not entered")
    press(program, "u", "Nothing to undo.")
    expect read_file("parking.json") is none

    press(program, "gace\r", "Exported 336 rows to cars.csv.")
    expect exported_lines().size == 337
    expect exported_lines().has("weekend,20:00,Dock Grill,96,96,0,,,,81,15")
  })
}

test "an export counts the rows of homes on a former lot" with scenarios {
  on_machine(() => {
    press(start(), "h{down}{down} oe\r", "Exported 384 rows to cars.csv.")
    expect exported_lines().has("weekend,20:00,Homes on Depot,33,33,0,,,13,20,0")
  })
}

test "an export says how many walks are missing" with scenarios {
  on_machine(() => {
    keys = "laYard\r{right}5\roe\r"
    press(start(), keys, "Exported 336 rows to cars.csv. Walks not entered: 3.")
    expect exported_lines()[0].ends_with("Wharf,Yard")
  })
}

test "an empty plan exports just its heading" with scenarios {
  on_machine(() => {
    press(start("--empty"), "oe\r", "Exported 0 rows to cars.csv.")
    expect read_file("cars.csv") == "Day,Hour,Building,Demand,Parked,Unplaced,Group\n"
  })
}

test "a name that fails stays to be corrected, and one that works is offered next" with scenarios {
  on_machine(() => {
    program = start()
    press(program, "e{escape}u", "Nothing to undo.")
    press(program, "e{clear}nowhere/cars.csv\r", `Not exported: "nowhere/cars.csv": no such file`)
    expect screen(program).count("nowhere/cars.csv") == 2
    press(program, "{clear}\r", "Not exported: the name can't be blank.")
    expect read_file("cars.csv") is none

    press(program, "quay study.csv\r", "Exported 336 rows to quay study.csv.")
    expect exported_lines("quay study.csv").size == 337
    press(program, "e", "esc cancel")
    expect screen(program).contains("quay study.csv")

    // Neither a name that failed nor one that was canceled is offered.
    press(program, "/x\r", "Not exported:")
    press(program, "{escape}e\r", "Exported 336 rows to quay study.csv.")
  })
}

test "after any edits, an export is of the plan as it is now" (edits: Edits) with scenarios {
  on_machine(() => {
    write_file("parking.json", json.encode(sample.plan()))
    program = start()
    program.type_text("e\r{edits.map(change => Text(change.keys)).join("")}ce\rq")
    expect program.wait_for_exit(10s) == 0
    plan = saved_plan() else panic("the plan is in its file")
    expect read_file("cars.csv") == export.csv_text(plan.study())
  })
}

test "an export doesn't replace this window's plan, or another's" with scenarios {
  on_machine(() => {
    (first, second) = (start(), start("town.json"))
    press(first, "e{clear}parking.json\r", "Not exported: that's the file that this plan is")
    press(first, "{escape}{to_spaces}333\r", "313")
    press(second, "e{clear}parking.json\r", "Not exported: that file holds a plan")
    expect saved_spaces() == 333
  })
}

test "of two windows that export at once, one's whole file is kept" with scenarios {
  on_machine(() => {
    (first, second) = (start(), start("town.json --empty"))
    first.type_text("e\rq")
    second.type_text("oe\rq")
    expect (first.wait_for_exit(5s), second.wait_for_exit(5s)) == (0, 0)
    expect read_file("cars.csv") == export.csv_text(sample.plan().study())
      or read_file("cars.csv") == "Day,Hour,Building,Demand,Parked,Unplaced,Group\n"
  })
}
