// Keeps a plan in a JSON file.
import io
import json
import ./draft { Draft }
import ./plan { Plan }

pub type PlanFile {
  pub readonly path: Path,
  // What the file held when this window last read it or wrote it.
  known: Frozen<List<u8>>? = none,
  // What the last save tried to write, if it failed. It may still have replaced the file.
  in_doubt: Frozen<List<u8>>? = none,
  // Another program has changed the file, which is then that program's for good.
  is_given_up: Bool = false,
}

pub data ChangedElsewhere {}

pub ChangedElsewhere is Shown {
  fn text(self) -> LogLine { "another program has changed the file" }
}

pub fn PlanFile.new(take path: Path) -> PlanFile { PlanFile { path } }

pub fn is_plan(contents: [u8]) -> Bool {
  _ = json.decode_saved<Plan>(contents) catch _ { return false }
  true
}

// Returns none if there's no file yet.
pub fn PlanFile.load(edit self) -> Draft? {
  contents = io.read(@path) catch io.Error { reason: :missing, .. } { return none }
  draft = Draft.new(json.decode_saved<Plan>(contents))
  @known = Frozen.of(contents)
  draft
}

// Replaces the whole file at once, unless this or an earlier save finds someone else's changes.
pub fn PlanFile.save(edit self, plan: Plan) {
  claim if old @is_given_up { fails and @is_given_up and io.update never called }

  if @is_given_up { fail ChangedElsewhere {} }
  version = Frozen.of(encoded(plan))
  io.update(@path, wait: 1s, contents => {
    in_doubt = @in_doubt.take()
    if contents is some(found) {
      if found != version.value and found != @known?.value and found != in_doubt?.value {
        @is_given_up = true
        fail ChangedElsewhere {}
      }

      @known = Frozen.of(copy found)
    }

    @in_doubt = version
    version.value
  })

  (@known, @in_doubt) = (version, none)
}

// Writes a plan that couldn't be saved to a new file beside this one, and returns that file's path.
pub fn PlanFile.save_copy(self, plan: Plan) -> Path {
  // A copy replaces nothing.
  claim never uses files except [io.save_new]

  contents = encoded(plan)
  var number = 0
  loop {
    number += 1
    path: Path = "{@path}.unsaved-{number}"

    // Another window that's ending may be writing to this name, which is worth waiting for.
    io.save_new(path, contents, wait: 3s) catch io.Error { reason: :exists, .. } { continue }
    return path
  }
}

fn encoded(plan: Plan) -> List<u8> { "{json.pretty(json.encode(plan))}\n".into_bytes() }
