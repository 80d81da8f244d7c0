// The file that a plan is kept in.
import file_changes { Snapshot }
import ./plan { Plan }

pub type PlanFile {
  // What the file holds, which is none if it isn't there yet.
  pub readonly saved: Plan?,
  snapshot: Snapshot,
}

// A file that's missing isn't a failure, but one that isn't a valid plan is.
pub fn PlanFile.open(path: Path) -> PlanFile {
  snapshot = file_changes.snapshot(path)
  saved = if snapshot.bytes is some(bytes) { Plan.from_json(bytes) } else { none }
  PlanFile { saved, snapshot }
}

// This fails with :changed if anyone else has written the file since, so their work is never lost.
pub fn PlanFile.save(edit self, path: Path, drawn: Plan) {
  if @saved == drawn { return }
  bytes = drawn.to_json().into_bytes()
  @snapshot.replace_if_unchanged(path, bytes)
  @snapshot = Snapshot { bytes }
  @saved = drawn
}
