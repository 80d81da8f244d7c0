// Plans that earlier versions saved still open.
import ./driver { Driver, has_row }
import ./main { Script, saved_plan }

with main

// What the program saved before he could stand or stretch, with less white space.
const older_plan = """
  \{"room": \{"width": 20, "depth": 10, "ceiling": 250},
   "rabbit": \{"x": 1, "y": 1, "jump_height": 60, "jump_length": 90, "smallest_gap": 9},
   "panel_width": 60,
   "pieces": [
     \{"name": "Fence", "kind": "fence", "x": 10, "y": 0, "width": 1, "depth": 10,
      "low": 0, "high": 100, "opening": "south"},
     \{"name": "Cable", "kind": "cable", "x": 11, "y": 4, "width": 1, "depth": 1,
      "low": 0, "high": 0, "opening": "south"}]}
  """

test "an older plan opens with 40 and 20 cm and bars, and is only rewritten once it's changed" {
  Fs.files["room.json"] = copy older_plan.bytes
  var user = Driver(saved_plan())
  expect has_row(user.press(""), "Cable", "no jumps") and user.press("").contains("high, barred")
  expect has_row(user.press("a"), "How tall he stands", "40 cm")
  expect has_row(user.press(""), "How far he stretches", "20 cm")

  expect Script { keys: [(1s, "a\re\r")], end: 3s }.run() == 0
  expect Fs.files.keys() == ["room.json"] and Fs.files["room.json"] == older_plan

  expect Script { keys: [(1s, "e\t\t\t\tsolid\r")], end: 1s }.run() == 0
  user = Driver(saved_plan())
  expect has_row(user.press(""), "Cable", "safe")
}
