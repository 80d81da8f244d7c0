import io
import system { FakeDisk }
import tasks
import ./example

with Fs, Disk, FileInfo, FileControl = FakeDisk.new()

const path: Path = "room.json"

fn with_panels(panel_width: plan.PositiveCm) -> Plan {
  Plan { ..example.living_room(), panel_width }
}

// The file, opened again after it was saved with panels of 1 cm.
fn saved_file() -> PlanFile {
  var file = PlanFile.open(path)
  file.save(path, with_panels(1))
  PlanFile.open(path)
}

fn try_to_save(edit file: PlanFile, drawn: Plan) -> Bool {
  file.save(path, drawn) catch _ { return false }
  true
}

test "a power cut leaves the old plan or the new one, and the new one if the save succeeded" {
  var file = saved_file()
  Disk.power_loss_after = each(0..10)
  succeeded = try_to_save(edit file, with_panels(2))
  Disk.restart(each(0..10))
  found = PlanFile.open(path).saved
  expect found == with_panels(2) or (found == with_panels(1) and not succeeded)
}

test "whichever steps of two saves fail, the next one works, even if the change was undone" {
  var file = saved_file()
  for panel_width in [2, each(1, 2, 3)] {
    Fs.failing_changes = [each(0..8)]
    succeeded = try_to_save(edit file, with_panels(panel_width))
    expect file.has_saved(with_panels(panel_width)) == succeeded
  }

  Fs.failing_changes = []

  next = with_panels(each(1, 2, 3))
  expect file.save(path, next) succeeds
  expect PlanFile.open(path).saved == next
  Disk.restart(each(0, 1))
  expect PlanFile.open(path).saved == next
}

test "on a full disk, undoing the change that couldn't be saved is enough" {
  var file = saved_file()
  Fs.free_bytes = 0
  expect file.save(path, with_panels(2)) fails io.Error { reason: :full, .. }
  expect file.save(path, with_panels(1)) succeeds
}

test "what someone else saves after a failed save is still left alone" {
  var file = saved_file()
  Fs.failing_changes = [each(0..8)]
  if try_to_save(edit file, with_panels(2)) { return }
  Fs.failing_changes = []

  io.save(path, "shopping list")
  expect file.save(path, with_panels(each(1, 2, 3))) fails io.Error { reason: :changed, .. }
  expect io.read(path) == "shopping list"
}

test "a file that appears after the program has started is left alone" {
  var file = PlanFile.open(path)
  contents = each("", "shopping list")
  io.save(path, contents)
  expect file.save(path, with_panels(1)) fails io.Error { reason: :changed, .. }
  expect io.read(path) == contents
}

test "of three copies that save at once, just one succeeds, and the file has its plan" {
  opened = saved_file()
  results = simulate(only: [], () => tasks.map_index(3, at => {
    var file = copy opened
    try_to_save(edit file, with_panels(10 + at))
  }))

  expect results.count(succeeded => succeeded) == 1
  expect PlanFile.open(path).saved == with_panels(10 + (results.find(true) else panic("one did")))
}

test "three copies that rescue at once each get a file of their own" {
  io.save("room.json.rescued", "keep me")
  names = simulate(only: [], () => tasks.map_index(3, at => rescue(path, with_panels(10 + at))))
  for at, name in names { expect PlanFile.open(name).saved == with_panels(10 + at) }
  expect Fs.files.size == 4 and io.read("room.json.rescued") == "keep me"
}

test "a rescue that has succeeded survives a power cut" {
  name = rescue(path, with_panels(1))
  Disk.restart(each(0..10))
  expect PlanFile.open(name).saved == with_panels(1)
}
