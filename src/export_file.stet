// Puts an export in the file that the planner names.
import file_details
import io
import system
import unicode
import ./plan_file

pub table Refusal | message: Str {
  blank_name      | "the name can't be blank"
  own_plan        | "that's the file that this plan is saved in"
  other_plan      | "that file holds a plan, which would be lost"
}

pub Refusal is Shown {
  fn text(self) -> Text { @message }
}

// The disk failed as the file was being replaced, and again when it was read back.
pub data InDoubt {}

pub InDoubt is Shown {
  fn text(self) -> LogLine {
    "the disk is failing, so the file may be the old one or the new"
  }
}

// Replaces the whole file at once, unless it's a plan's. `plan_path` needn't exist yet.
pub fn save(name: Str, contents: Str, plan_path: Path) {
  if unicode.trim(name).is_empty() { fail Refusal.blank_name }

  // The planner typed the name, so it may lead anywhere.
  path = system.any_path(name)
  if is_same_place(path, plan_path) { fail Refusal.own_plan }

  // An update takes turns with another window that's saving its plan there.
  io.update(path, wait: 1s, found => {
    if found is some(bytes) and plan_file.is_plan(bytes) { fail Refusal.other_plan }
    copy contents.bytes
  }) catch io.Error(failure) {
    // A disk can fail after the file has been replaced, and then the export is there.
    if failure.reason != :other or not holds(path, contents) { fail failure }
  }
}

fn holds(path: Path, contents: Str) -> Bool {
  found = io.read(path) catch e {
    if e.reason is :missing { return false }
    fail InDoubt {}
  }

  found == contents.bytes
}

// `io.is_same_file` needs both to exist, and `io.is_within` doesn't follow a link to nothing.
fn is_same_place(first: Path, second: Path) -> Bool {
  io.is_within(file_details.resolve_link(first), file_details.resolve_link(second))
}
