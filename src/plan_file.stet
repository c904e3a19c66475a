// Keeps a plan in a JSON file.
import io
import json
import ./draft { Draft }
import ./plan { Plan }

pub type PlanFile {
  pub readonly path: Path,
  // What the file may hold if nobody else has written it. A save that fails may still have replaced
  // the file, so there can be more than one version.
  own_versions: List<Frozen<List<u8>>> = [],
}

pub data ChangedElsewhere {}

pub ChangedElsewhere is Shown {
  fn text(self) -> LogLine { "another program has changed the file" }
}

pub fn PlanFile.new(take path: Path) -> PlanFile { PlanFile { path } }

// Returns none if there's no file yet.
pub fn PlanFile.load(edit self) -> Draft? {
  contents = io.read(@path) catch io.Error { reason: :missing, .. } { return none }
  draft = Draft.new(json.decode_saved<Plan>(contents))
  @own_versions = [Frozen.of(contents)]
  draft
}

// Replaces the whole file at once, unless that would overwrite someone else's changes.
pub fn PlanFile.save(edit self, plan: Plan) {
  version = Frozen.of("{json.pretty(json.encode(plan))}\n".into_bytes())
  if not @own_versions.any(own => own.value == version.value) { @own_versions.push(version) }
  io.update(@path, wait: 1s, contents => {
    if contents is some(found) and not @own_versions.any(own => own.value == found) {
      fail ChangedElsewhere {}
    }

    version.value
  })

  @own_versions = [version]
}
