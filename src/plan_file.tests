import file_details
import io
import system { FakeDisk }
import tasks
import ./example

with Fs, Disk, FileInfo, FileControl = FakeDisk.new()

const path: Path = "room.json"

fn with_panels(panel_width: plan.PositiveCm) -> Plan {
  Plan { ..example.living_room(), panel_width }
}

// The file, opened again after it was saved with panels of 1 cm.
fn saved_file() -> PlanFile {
  var file = PlanFile.open(path)
  file.save(path, with_panels(1))
  PlanFile.open(path)
}

fn try_to_save(edit file: PlanFile, drawn: Plan) -> Bool {
  file.save(path, drawn) catch _ { return false }
  true
}

test "a power cut leaves the old plan or the new one, and the new one if the save succeeded" {
  var file = saved_file()
  Disk.power_loss_after = each(0..10)
  succeeded = try_to_save(edit file, with_panels(2))
  Disk.restart(each(0..10))
  found = PlanFile.open(path).saved
  expect found == with_panels(2) or (found == with_panels(1) and not succeeded)
}

test "whichever steps of two saves fail, the next one works, even if the change was undone" {
  var file = saved_file()
  for panel_width in [2, each(1, 2, 3)] {
    Fs.failing_changes = [each(0..8)]
    succeeded = try_to_save(edit file, with_panels(panel_width))
    expect file.has_saved(with_panels(panel_width)) == succeeded
  }

  Fs.failing_changes = []

  next = with_panels(each(1, 2, 3))
  expect file.save(path, next) succeeds
  expect PlanFile.open(path).saved == next
  Disk.restart(each(0, 1))
  expect PlanFile.open(path).saved == next
}

test "on a full disk, undoing the change that couldn't be saved is enough" {
  var file = saved_file()
  Fs.free_bytes = 0
  expect file.save(path, with_panels(2)) fails io.Error { reason: :full, .. }
  expect file.save(path, with_panels(1)) succeeds
}

test "what someone else saves after a failed save is still left alone" {
  var file = saved_file()
  Fs.failing_changes = [each(0..8)]
  if try_to_save(edit file, with_panels(2)) { return }
  Fs.failing_changes = []

  io.save(path, "shopping list")
  expect file.save(path, with_panels(each(1, 2, 3))) fails io.Error { reason: :changed, .. }
  expect io.read(path) == "shopping list"
}

test "a file that appears after the program has started is left alone" {
  var file = PlanFile.open(path)
  contents = each("", "shopping list")
  io.save(path, contents)
  expect file.save(path, with_panels(1)) fails io.Error { reason: :changed, .. }
  expect io.read(path) == contents
}

test "of three copies that save at once, just one succeeds, and the file has its plan" {
  opened = saved_file()
  results = simulate(only: [], () => tasks.map_index(3, at => {
    var file = copy opened
    try_to_save(edit file, with_panels(10 + at))
  }))

  expect results.count(succeeded => succeeded) == 1
  expect PlanFile.open(path).saved == with_panels(10 + (results.find(true) else panic("one did")))
}

test "three copies that rescue at once each get a file of their own" {
  io.save("room.json.rescued", "keep me")
  names = simulate(only: [], () => tasks.map_index(3, at => rescue(path, with_panels(10 + at))))
  for at, name in names { expect PlanFile.open(name).saved == with_panels(10 + at) }
  expect Fs.files.size == 4 and io.read("room.json.rescued") == "keep me"
}

test "a rescue that has succeeded survives a power cut" {
  name = rescue(path, with_panels(1))
  Disk.restart(each(0..10))
  expect PlanFile.open(name).saved == with_panels(1)
}

const panels = "1 solid panel\nIn all: 1 panel\n"

test "the list is named after the plan, and so is the next one" {
  io.make_folders("flats.old")
  (plan_name, first, second): (Setting, Text, Text) = each(
    ("room.json", "room.txt", "room-2.txt"),
    ("room", "room.txt", "room-2.txt"),
    (".room", ".room.txt", ".room-2.txt"),
    ("flats.old/room", "flats.old/room.txt", "flats.old/room-2.txt"),
    ("flats.old/berlin.v2.json", "flats.old/berlin.v2.txt", "flats.old/berlin.v2-2.txt"),
  )
  expect io.read(write_list(plan_name, panels)) == panels
  expect io.read(write_list(plan_name, "other\n")) == "other\n"
  expect Fs.files.size == 2 and Fs.files[first] == panels and Fs.files[second] == "other\n"
}

test "a file with anything else in it is left alone, even if that's a part of the list or more" {
  contents = each("", "my notes", panels[..panels.size - 1], panels + "hay\n", panels.upper_ascii())
  io.save("room.txt", contents)
  expect io.read(write_list("room.json", panels)) == panels
  expect Fs.files["room.txt"] == contents and Fs.files["room-2.txt"] == panels
}

test "a folder, a link and a file that can't be read are passed over" {
  _ = saved_file()
  io.make_folders("room.txt")
  file_details.make_symlink("room.json", "room-2.txt")
  file_details.make_symlink("nowhere", "room-3.txt")
  io.save("room-4.txt", "private")
  file_details.chmod("room-4.txt", 0)
  var expected = copy Fs.files
  expected["room-5.txt"] = copy panels.bytes
  expect write_list("room.json", panels).display() == "./room-5.txt" and Fs.files == expected
}

test "a list that's there already isn't written twice" {
  names = [panels, panels, "other\n", "other\n", panels].map(
    list => write_list("room.json", list).display()
  )
  expect names == ["room.txt", "room.txt", "./room-2.txt", "./room-2.txt", "room.txt"]
  expect Fs.files.size == 2
}

test "the list doesn't take the plan's name, whether or not the plan has been saved" {
  Fs.ignores_case = true
  plan_name: Setting = each("room.txt", "./room.txt", "room.TXT")
  var file = PlanFile.open("{plan_name}")
  if each(false, true) { file.save("{plan_name}", with_panels(1)) }
  expect write_list(plan_name, panels).display() == "./room-2.txt"
  file.save_and_check("{plan_name}", with_panels(2))
  expect io.read("room-2.txt") == panels
}

test "whichever step fails or loses power, a list that's named is whole, and no part of one is left" {
  step = each(0..10)
  if each(false, true) { Fs.failing_changes = [step] } else { Disk.power_loss_after = step }
  name: Text? = write_list("room.json", panels).display() catch _ { none }
  Disk.restart(each(0..10))
  if name is some(written) { expect Fs.files[written] == panels }
  if Fs.files.get("room.txt") is some(contents) { expect contents == panels }
}

test "three copies that write their lists at once each get a file of their own" {
  names = simulate(only: [], () => tasks.map_index(3, at => write_list("room.json", "list {at}\n")))
  for at, name in names { expect io.read(name) == "list {at}\n" }
  expect Fs.files.size == 3
}
