// Pressing k writes the panel list to a file.
import file_details
import io
import ./driver { has_row }
import ./example
import ./helpers { piece, room_with, solid }
import ./main { Exit, Script, put_plan, saved_names, saved_plan, screen_now }

with main

const example_list = """
  6 barred panels, 60 cm wide and 80 cm high
    3 for a side of 140 cm, with 40 cm to spare
    3 for a side of 180 cm
  In all: 6 panels

  """

const narrow_list = """
  7 barred panels, 50 cm wide and 80 cm high
    3 for a side of 140 cm, with 10 cm to spare
    4 for a side of 180 cm, with 20 cm to spare
  In all: 7 panels

  """

// Types each group of keys at once, with a second between groups, and then quits, which has to give
// exit code 0. This returns the screen as it was after each group.
fn screens_after(groups: [Str]) -> List<Text> {
  var script = Script { keys: [], end: 1s * (groups.size + 1) }
  for index, keys in groups { script.keys.push((1s * (index + 1), keys)) }
  (code, screens) = script.run_while(timer => script.keys.map(((time, _)) => {
    timer.wait_until(time + 250ms)
    screen_now()
  }))

  expect code == 0
  screens
}

fn has_line(screen: Str, text: Str) -> Bool { screen.lines().any(line => line.trim_end() == text) }

test "k writes the list from the map, the side view or the list, and says so until the next key" {
  Env.arguments.push("--example")
  screens = screens_after([each("k", "vk", "bk", "kk"), "", each("z", "y", "\x1b[6~", "\x01")])
  expect has_line(screens[0], "Wrote the panel list to room.txt") and screens[1] == screens[0]
  expect not screens[0].contains("to spare") and not screens[2].contains("Wrote")
  expect Fs.files.size == 2 and Fs.files["room.txt"] == example_list
}

test "the list is for the room as it's shown at the key, and undo passes over it" {
  Env.arguments.push("--example")
  _ = screens_after(["s\t\t\t50\rk", "u"])
  expect Fs.files.size == 2 and Fs.files["room.txt"] == narrow_list
  expect saved_plan() == example.living_room()
}

test "each k in a burst of keys writes the list of its own moment, even just before the end" {
  Env.arguments.push("--example")
  (exit, code) = each((Exit.quit, 0), (Exit.ctrl_c, 130))
  script = Script { keys: [(1s, "s\t\t\t50\rkuk")], exit, end: 1s }
  expect script.run() == code and Fs.files.size == 3
  expect Fs.files["room.txt"] == narrow_list and Fs.files["room-2.txt"] == example_list
}

test "the list goes beside the plan, and is named after it" {
  (plan_name, list_name): (Text, Text) =
    each(("flats/berlin.v2.json", "flats/berlin.v2.txt"), ("room", "room.txt"))
  Env.arguments = [plan_name]
  put_plan(room_with(9, 9, [solid(piece(:fence, (1, 1, 6, 1), 0, 80))]), plan_name)
  screens = screens_after(["b", "k"])
  expect screens[0].contains("for a side") and not screens[1].contains("for a side")
  expect has_line(screens[1], "Wrote the panel list to {list_name}")
  expect Fs.files[list_name]
    == "1 solid panel, 60 cm wide and 80 cm high\n  1 for a side of 60 cm\nIn all: 1 panel\n"
}

test "a list that's longer than the screen is written whole" {
  fences = List.filled_by(25, at => piece(:fence, (1, 1 + 2 * at, 6, 1), 0, 50 + at))
  put_plan(room_with(9, 52, fences))
  _ = screens_after([each("k", "bk")])
  text = io.read_text("room.txt")
  lines = text.lines()
  expect lines.size == 51 and lines[50] == "In all: 25 panels"
  for at in 0..25 {
    expect lines[2 * at] == "1 barred panel, 60 cm wide and {74 - at} cm high"
    expect lines[2 * at + 1] == "  1 for a side of 60 cm"
  }
}

test "no list is written if there's no fence, or only one that a wall stands on" {
  walled = [piece(:fence, (1, 1, 6, 1), 0, 80), piece(:wall, (1, 1, 6, 1), 0, 0)]
  put_plan(room_with(9, 9, walled[..each(0, 2)]))
  screens = screens_after([each("k", "bk")])
  expect has_line(screens[0], "No panels are needed") and Fs.files.keys() == ["room.json"]
}

test "if the list can't be written it says why, and the rest goes on as usual" {
  put_plan(example.living_room())
  is_full = each(false, true)
  if is_full { Fs.free_bytes = 20 } else { file_details.chmod(".", 0o555) }
  screens = screens_after(["k", "\x1b[C"])
  reason = if is_full { "the disk is full" } else { "access is denied" }
  expect has_row(screens[0], "The panel list can't be written: room.txt", reason)
  expect screens[1].contains("210, 160 cm") and not screens[1].contains("can't be written")
  expect Fs.files.keys() == ["room.json"]
}

test "k is a letter in a form, closes the help, and does nothing as a piece is drawn or moved" {
  Env.arguments.push("--example")
  to_hideout = "\x1b[D".repeat(6) + "\x1b[A".repeat(6)
  screens = screens_after(["ck", "\rkiosk\r", "{to_hideout}m", "k", "\x1b", "?k"])
  expect screens[0].contains("to the other corner")
  expect screens[2].contains("Moving Hideout") and screens[3] == screens[2]
  expect not screens[5].contains("Keys and marks")
  expect saved_names().last() == "kiosk" and Fs.files.keys() == ["room.json"]
}

test "k overwrites neither another file nor the plan, and names the file that it did write" {
  is_plan = each(false, true)
  Env.arguments = [if is_plan { "room.txt" } else { "room.json" }, "--example"]
  if not is_plan { Fs.files["room.txt"] = copy "hay".bytes }
  expect has_line(screens_after(["k"])[0], "Wrote the panel list to room-2.txt")
  expect Fs.files["room-2.txt"] == example_list
  expect Fs.files["room.txt"] == if is_plan { example.living_room().to_json() } else { "hay" }
}

test "the message of k gives a long path in full" {
  folder = "flats/".repeat(30)
  Env.arguments = ["{folder}room.json"]
  put_plan(example.living_room(), "{folder}room.json")
  screen = screens_after(["k"])[0]
  expect screen.replace("\n", "").contains("{folder}room.txt") and screen.contains("q quit")
}
