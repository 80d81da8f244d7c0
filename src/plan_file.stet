// The file that a plan is kept in, and those that are written beside it.
import file_changes { Snapshot }
import io
import system { Setting }
import ./plan { Plan }

pub type PlanFile {
  // The plan that was read or last saved. It's none if there's no file yet, or if a save that
  // failed has replaced it.
  pub readonly saved: Plan?,
  snapshot: Snapshot,
  // What a save that failed was writing. It may have reached the file all the same.
  attempt: List<u8>? = none,
}
  claim is_plan_or_nothing(@snapshot.bytes) and is_plan_or_nothing(@attempt)

// Whether a file is missing, reads as a valid plan, or is a plan as this program writes one.
pub spec fn is_plan_or_nothing(contents: List<u8>?) -> Bool {
  bytes = contents else return true
  (Plan.from_json(bytes) returns _) or any drawn: Plan { drawn.to_json().bytes == bytes }
}

// A file that's missing isn't a failure, but one that isn't a valid plan is.
pub fn PlanFile.open(path: Path) -> PlanFile {
  claim never uses files except [file_changes.snapshot]

  snapshot = file_changes.snapshot(path)
  saved = if snapshot.bytes is some(bytes) { Plan.from_json(bytes) } else { none }
  PlanFile { saved, snapshot }
}

pub fn PlanFile.has_saved(self, drawn: Plan) -> Bool { @attempt is none and @saved == drawn }

// What's at the path now. A pipe or a device that has taken its place could be read forever.
fn read_again(path: Path) -> Snapshot {
  if io.stat(path) is some(found) and found.kind is not :file { fail io.error(path, :not_file) }
  file_changes.snapshot(path)
}

// Looks at what a failed save left, so that our own writing isn't taken for someone else's.
fn PlanFile.settle_attempt(edit self, path: Path) {
  if @attempt is none { return }
  now = read_again(path)
  if now.bytes == @attempt {
    @snapshot = now
    @saved = none
  }

  if now.bytes == @snapshot.bytes { @attempt = none }
}

// This fails with :changed if anyone else has written the file since, so their work is never lost.
pub fn PlanFile.save(edit self, path: Path, drawn: Plan) {
  claim never uses files except [io.stat, file_changes.snapshot, Snapshot.replace_if_unchanged]
  claim before Snapshot.replace_if_unchanged(seen, target, bytes, _) {
    target == path and is_plan_or_nothing(seen.bytes) and bytes == drawn.to_json().bytes
  }

  claim if succeeds { @has_saved(drawn) }
  claim if succeeds and (old self).saved != drawn { Snapshot.replace_if_unchanged returned _ }

  // After a failure another save is always due, even if the change is undone.
  claim if fails {
    every other: Plan { not @has_saved(other) }
  }

  @settle_attempt(path)
  if @has_saved(drawn) { return }
  bytes = drawn.to_json().into_bytes()
  @attempt = bytes
  @snapshot.replace_if_unchanged(path, bytes)
  @snapshot = Snapshot { bytes }
  @saved = drawn
  @attempt = none
}

// Whether a file with these contents opens as this plan.
pub fn opens_as(contents: List<u8>?, drawn: Plan) -> Bool {
  bytes = contents else return false
  found = Plan.from_json(bytes) catch _ { return false }
  found == drawn
}

// Like `save`, but then reads the file back, since it may have changed after an earlier save.
pub fn PlanFile.save_and_check(edit self, path: Path, drawn: Plan) {
  claim never uses files except [PlanFile.save, io.stat, file_changes.snapshot]
  claim if succeeds {
    last file_changes.snapshot(source, _) returned now
      and source == path
      and opens_as(now.bytes, drawn)
  }

  // Whoever changed the file may have written this very plan.
  @save(path, drawn) catch io.Error { reason: :changed, .. } {}
  if not opens_as(read_again(path).bytes, drawn) { fail io.error(path, :changed) }
}

// Writes the plan to a new file beside `path`, under the first name that's free, and returns that.
pub fn rescue(path: Path, drawn: Plan) -> Path {
  claim never uses files except [io.save_new]
  claim if succeeds {
    any io.save_new(target, bytes, _) returned _ {
      target == result and bytes == drawn.to_json().bytes
    }
  }

  var number = 1
  loop {
    target: Path = if number == 1 { "{path}.rescued" } else { "{path}.rescued-{number}" }
    io.save_new(target, drawn.to_json()) catch io.Error { reason: :exists, .. } {
      number += 1
      continue
    }

    return target
  }
}

// Puts the panel list in a text file beside the plan, and returns its name. That's the first name
// that's free or already holds just this list, since no file but the plan may be overwritten.
pub fn write_list(plan_name: Setting, list: Str) -> Path {
  claim never uses files except [files.read, io.save_new]
  claim if succeeds { has_list(result, list) }

  var number = 0
  loop {
    number += 1
    target = list_path(plan_name, number)
    if is_kept_for_plan(target, "{plan_name}") { continue }
    if holds(target, list) { return target }
    io.save_new(target, list) catch io.Error { reason: :exists, .. } { continue }
    return target
  }
}

// Whether the whole list, and nothing else, has been saved in this file or read from it.
spec fn has_list(path: Path, list: Str) -> Bool {
  (any io.save_new(target, bytes, _) returned _ { target == path and bytes == list.bytes })
    or any io.read(source, _) returned bytes { source == path and bytes == list.bytes }
}

// For room.json, these are room.txt, room-2.txt and so on.
fn list_path(plan_name: Setting, number: Int) -> Path {
  base = plan_name.with_extension(if number == 1 { "txt" } else { "" })
    else fail io.error("{plan_name}", :invalid)

  if number == 1 { "{base}" } else { "{base}-{number}.txt" }
}

// A plan that's called room.txt may have no file yet. Some disks take room.TXT for the same name.
fn is_kept_for_plan(target: Path, plan_path: Path) -> Bool {
  target.display().equals_no_case_ascii(plan_path.display()) and not io.exists(plan_path)
}

// What can't be read isn't known to hold the list. A pipe or a device could be read forever.
fn holds(path: Path, list: Str) -> Bool {
  claim if result {
    any io.read(source, _) returned bytes { source == path and bytes == list.bytes }
  }

  (io.stat(path)?.kind == :file and io.read(path, max_bytes: list.size) == list.bytes) catch _ {
    false
  }
}
