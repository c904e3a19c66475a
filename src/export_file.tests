import sim
import system { FakeDisk }
import ./plan_file { PlanFile }
import ./sample

with Fs, Disk, FileInfo, FileControl = FakeDisk.new()

fn export_to(name: Str, contents: Str = "new\n") { save(name, contents, "plan.json") }

fn save_plan(path: Path) {
  var file = PlanFile.new(path)
  file.save(sample.plan())
}

test "the name is used as it's typed, and the file that's there is replaced" {
  name =
    each("cars.csv", "quay study.csv", " cars ", "~", "plan.json.csv", "out/cars.csv", "out/../x")
  io.make_folders("out")
  export_to(name, "an earlier and longer export\n")
  export_to(name)
  expect io.read_text(system.any_path(name)) == "new\n"
}

test "a blank name is refused" {
  expect export_to(each("", "  ", "\u{a0}")) fails Refusal.blank_name
  expect io.list_names(".").is_empty()
}

test "no folder is made or replaced" {
  expect export_to("nowhere/cars.csv") fails io.Error { reason: :missing, .. }
  io.make_folders("out")
  expect export_to("out") fails io.Error { reason: :is_folder, .. }
  expect io.list_names(".") == ["out"] and io.list_names("out").is_empty()
}

test "the plan's own file is refused by any name, even before the first save" {
  io.make_folders("out")
  file_details.make_symlink("plan.json", "link.csv")
  if each(true, false) { save_plan("plan.json") }
  before = copy Fs.files
  expect export_to(
    each("plan.json", "./plan.json", "out/../plan.json", "link.csv")
  ) fails Refusal.own_plan
  expect Fs.files == before
}

test "a plan that's opened through a link has its file refused too" {
  file_details.make_symlink("cars.csv", "plan.json")
  expect export_to("cars.csv") fails Refusal.own_plan
}

test "another plan's file is refused" {
  save_plan("town.json")
  before = copy Fs.files
  expect export_to("town.json") fails Refusal.other_plan
  expect Fs.files == before
}

test "a plan that can't be saved can still be exported" {
  save("cars.csv", "new\n", "nowhere/plan.json")
  expect io.read_text("cars.csv") == "new\n"
}

test "a full disk leaves the old export, and nothing beside it" {
  export_to("cars.csv", "old\n")
  before = copy Fs.files
  Disk.free_bytes = each(0, 2)
  expect export_to("cars.csv") fails io.Error { reason: :full, .. }
  expect Fs.files == before
}

test "whatever fails, the file is whole, and what's said of it is true" {
  if each(true, false) { export_to("cars.csv", "old\n") }
  before = copy Fs.files
  var after = copy before
  after["cars.csv"] = copy "new\n".bytes
  var expected: List<Map<Text, List<u8>>> = [after]
  simulate(() => export_to("cars.csv") catch e {
    expected = if e is InDoubt(_) { [before, after] } else { [before] }
  })

  // A disk that fails may also refuse to remove the hidden file that was being written.
  Fs.files.retain((name, _) => not name.starts_with(".cars.csv."))
  expect expected.has(Fs.files)
}

test "one failure of the disk leaves no doubt" {
  export_to("cars.csv", "old\n")
  Fs.failing_changes = [each(0..12)]
  var expected = "new\n"
  export_to("cars.csv") catch io.Error(_) { expected = "old\n" }
  Fs.failing_changes = []
  expect io.read_text("cars.csv") == expected
}

test "after a power cut, the file has the old export or all of the new one" {
  export_to("cars.csv", "old\n")
  Disk.power_loss_after = each(0..12)
  export_to("cars.csv") catch _ {}
  Disk.restart(each(0..10))
  expect io.read_text("cars.csv") is "old\n" | "new\n"
}
