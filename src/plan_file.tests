import file_details
import sim
import system { FakeDisk }
import ./district { Count }
import ./helpers { random_plan }
import ./sample

with Fs, Disk, FileInfo, FileControl = FakeDisk.new()

fn with_spaces(spaces: Count) -> Plan {
  var plan = sample.plan()
  plan.district.lots[0].spaces = spaces
  plan
}

fn reloaded(path: Path = "plan.json") -> Plan? {
  var file = PlanFile.new(path)
  draft = try file.load()
  draft.plan.value
}

test "every part of a plan is read back" {
  var plan = sample.plan(), file = PlanFile.new("plan.json")
  plan.add_lot()
  plan.toggle_built(1)
  plan.district.buildings[0].name = "Café \"東\""
  file.save(plan)
  expect reloaded() == plan
}

test "any plan is read back, whatever its names" (seed: Int, name: district.Name) {
  var plan = random_plan(seed), file = PlanFile.new("plan.json")
  for edit building in plan.district.buildings { building.name = name }
  file.save(plan)
  expect reloaded() == plan
}

test "another window's change is kept, even if it goes back to a version of ours" {
  var ours = PlanFile.new("plan.json"), theirs = PlanFile.new("plan.json")
  ours.save(with_spaces(100))
  ours.save(with_spaces(200))
  _ = theirs.load()
  theirs.save(with_spaces(100))
  expect ours.save(with_spaces(300)) fails ChangedElsewhere {}
  expect reloaded() == with_spaces(100)
}

type Act = save | reopen | remove_file

// There are few plans, so that the windows often arrive at the same one.
data Turn { window: Int where 0 <= it <= 2, spaces: Count where 100 <= it <= 103, act: Act }
type Turns = List<Turn> where it.size <= 20

test "a window replaces just the plan that it last opened or saved, and none once it's refused" (
  turns: Turns,
) {
  var windows = List.filled_by(3, _ => PlanFile.new("plan.json"))
  var seen = List<Plan?>.filled(3, none), was_refused = List.filled(3, false)
  for Turn { window, spaces, act } in turns {
    (before, plan) = (reloaded(), with_spaces(spaces))
    if act == :remove_file {
      io.remove("plan.json")
    } else if act == :reopen {
      windows[window] = PlanFile.new("plan.json")
      _ = windows[window].load()
      (seen[window], was_refused[window]) = (before, false)
    } else if not was_refused[window]
        and (before is none or before == seen[window] or before == plan) {
      windows[window].save(plan)
      expect reloaded() == plan
      seen[window] = plan
    } else {
      expect windows[window].save(plan) fails ChangedElsewhere {}
      expect reloaded() == before
      was_refused[window] = true
    }
  }
}

test "another window's change is kept, even if a full disk once stopped us from making it" {
  var ours = PlanFile.new("plan.json"), theirs = PlanFile.new("plan.json")
  ours.save(with_spaces(100))
  _ = theirs.load()
  Disk.free_bytes = 0
  for spaces in [200, 300] { expect ours.save(with_spaces(spaces)) fails io.Error { .. } }
  Disk.free_bytes = 1 << 30
  theirs.save(with_spaces(200))
  expect ours.save(with_spaces(300)) fails ChangedElsewhere {}
  expect reloaded() == with_spaces(200)
}

test "after a crash or a power cut, the file has the old plan or the new one" {
  var first = PlanFile.new("plan.json")
  first.save(with_spaces(100))
  simulate(() => sim.with_crashes(() => {
    var file = PlanFile.new("plan.json")
    _ = file.load() catch _ { return }
    file.save(with_spaces(200)) catch _ {}
  }))

  Disk.restart(Sim.below(9))
  expect reloaded() == with_spaces(100) or reloaded() == with_spaces(200)
}

test "a save that failed isn't later taken for someone else's" {
  var file = PlanFile.new("plan.json")
  simulate(() => {
    for spaces in 100..103 {
      file.save(with_spaces(spaces)) catch io.Error(_) {}
    }
  })

  file.save(with_spaces(200))
  expect reloaded() == with_spaces(200)
}

test "a copy takes the first name that's free, whatever has the others" {
  io.make_folders("plan.json.unsaved-1")
  file_details.make_symlink("nothing", "plan.json.unsaved-2")
  io.save("plan.json.unsaved-3", "")
  io.save("plan.json.unsaved-5", "")
  path = PlanFile.new("plan.json").save_copy(with_spaces(100))
  expect io.is_same_file(path, "plan.json.unsaved-4")
  expect reloaded("plan.json.unsaved-4") == with_spaces(100) and not io.exists("nothing")
}

test "a copy that can't be written makes no file or folder" {
  (path, free_bytes) = each(("no/plan.json", 1 << 30), ("plan.json", 100))
  Disk.free_bytes = free_bytes
  expect PlanFile.new(system.any_path(path)).save_copy(sample.plan()) fails io.Error { .. }
  expect io.list_names(".").is_empty()
}

test "whatever fails, a copy is whole or isn't there, and one that's named outlasts a power cut" {
  var is_named = false
  simulate(() => {
    _ = PlanFile.new("plan.json").save_copy(with_spaces(100)) catch _ { return }
    is_named = true
  })

  Disk.restart(Sim.below(9))
  found = reloaded("plan.json.unsaved-1")
  expect found == with_spaces(100) or (found is none and not is_named)
}

test "a file from before garages opens with room for 500 on each lot, and no garage" {
  old_file = json.encode(sample.plan()).replace(`,"room":500,"garage":0`, "")
  expect not old_file.contains("room") and not old_file.contains("garage")
  io.save("plan.json", old_file)
  plan = reloaded() else panic("it was just saved")
  expect plan == sample.plan()
  expect plan.district.lots.all(lot => lot.room == 500 and lot.garage == 0)
}
