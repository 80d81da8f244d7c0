// These tests run the real main, by the helpers in main.fakes.
import file_details
import random
import ./driver { Driver, has_row }
import ./helpers { piece, room_with, solid }

with main

test "q quits, the terminal is put back, and the next run carries on from the file" {
  expect Script { keys: [(1s, "c\rRouter\r")], end: 1s }.run() == 0 and Terminal.mode is :normal
  expect Script { keys: [(1s, "f\rSofa\r")], end: 1s }.run() == 0
  expect saved_names() == ["Router", "Sofa"]
}

test "Ctrl-C isn't a success, but the plan is saved" {
  script = Script { keys: [(1100ms, "c\r\r")], exit: :ctrl_c, end: 1100ms }
  expect script.run() == 130 and saved_names() == ["Cable"]
}

test "after SIGTERM the terminal is put back and the plan is saved" {
  _ = Script { keys: [(1100ms, "c\r\r")], exit: :sigterm, end: 1200ms }.run()
  expect Terminal.mode is :normal and Signals.exit_signal == :term and saved_names() == ["Cable"]
}

test "it says so if there's no terminal, and makes no file" {
  Terminal.attached = false
  expect main() == 1 and Log.lines.any(line => line.contains("can't use the terminal"))
  expect Fs.files.is_empty()
}

test "--example only starts a new file" {
  Env.arguments.push("--example")
  expect Script { keys: [(1s, "c\rMine\r")], end: 1s }.run() == 0 and saved_names().has("Monstera")
  expect main() == 1 and saved_names().has("Mine")
}

test "a file that isn't a plan is left alone" {
  run_as_written()
  Fs.files["room.json"] = copy "shopping list".bytes
  expect main() == 1 and Fs.files["room.json"] == "shopping list"
}

test "a plan that can't be saved or rescued is printed at the end" {
  Fs.free_bytes = 0
  expect Script { keys: [(1s, "c\rRouter\r")], end: 3s }.run() == 1
  expect Stdout.out.contains("Not saved") and Stdout.out.contains(`"name": "Router"`)
}

test "changes are saved as it runs, and what someone else saves meanwhile isn't overwritten" {
  script = Script { keys: [(1s, "c\rFirst\r"), (3s, "c\rSecond\r")], end: 3s }
  (code, _) = script.run_while(timer => {
    timer.wait_until(2s)
    expect saved_names() == ["First"]
    var other = PlanFile.open("room.json")
    other.save("room.json", example.living_room())
  })

  expect code == 1 and saved_names().has("Monstera")
  expect saved_names("room.json.rescued") == ["First", "Second"]
}

test "after a save fails at any step, the next change is saved" {
  put_plan(Plan.new())
  Fs.failing_changes = [each(0..8)]
  script = Script { keys: [(1s, "c\rFirst\r"), (3s, each("c\rSecond\r", "uc\rSecond\r"))], end: 3s }
  (code, _) = script.run_while(timer => {
    timer.wait_until(2900ms)
    Fs.failing_changes = []  // The first save may have had fewer steps.
  })

  expect code == 0 and saved_names().last() == "Second"
}

test "a file that can't be read is left alone, and isn't taken for a missing one" {
  run_as_written()
  put_plan(example.living_room())
  Fs.denied = ["room.json"]
  expect main() == 1 and Log.lines.any(line => line.contains("can't read the plan"))
  expect Fs.files["room.json"] == example.living_room().to_json()
}

test "the last change is saved if the terminal goes away" {
  _ = Script { keys: [(1100ms, "c\rRouter\r")], exit: :closed_terminal, end: 1200ms }.run()
  expect saved_names() == ["Router"]
}

fn typing(keys: Str, exit: Exit = :quit) -> Script { Script { keys: [(2s, keys)], exit, end: 4s } }

// Opens a room and follows the script, with `meddle` run at `time`. This returns the exit code, and
// the files as `meddle` left them.
fn meddled(
  script: Script,
  time: Duration,
  meddle: concurrent fn() fails io.Error,
  opened: Plan = Plan.new(),
) -> (u8, Map<Text, List<u8>>) {
  put_plan(opened)
  script.run_while(timer => {
    timer.wait_until(time)
    meddle()
    copy Fs.files
  })
}

test "if the file was replaced and the terminal is closed, the plan is rescued under a free name" {
  Fs.files["room.json.rescued"] = copy "keep me".bytes
  script = Script { keys: [(2s, "c\r\r")], exit: :closed_terminal, end: 3s }
  _ = meddled(script, 1s, () => io.save("room.json", "shopping"))
  expect Fs.files["room.json"] == "shopping" and Fs.files["room.json.rescued"] == "keep me"
  expect saved_names("room.json.rescued-2") == ["Cable"] and Signals.exit_signal == :hup
}

table signal_of(exit: Exit) -> unix.SignalKind? {
  :sigterm         => :term
  :sigint          => :int
  :closed_terminal => :hup
  else             => none
}

test "whatever befalls the file and however it ends, the plan is rescued and nothing else changes" {
  (mishap, exit) = (each(Mishap.all), each(Exit.all))
  (taken, free) =
    each((0, "room.json.rescued"), (1, "room.json.rescued-2"), (2, "room.json.rescued-3"))
  if taken >= 1 { Fs.files["room.json.rescued"] = [] }
  if taken >= 2 { io.make_folders("room.json.rescued-2") }

  // That's before the cable is drawn, or after it's saved.
  (code, left) = meddled(typing("c\r\r", exit), each(1s, 3s), () => befall(mishap))
  expect code == 1 and Signals.exit_signal == signal_of(exit)
  expect saved_names("./{free}") == ["Cable"]
  shown: Text = if taken == 0 { free } else { "./{free}" }  // That's how a numbered Path prints.
  expect Log.lines.any(line => line.ends_with(" rescued to {shown}"))
  _ = Fs.files.swap_remove(free)
  expect Fs.files == left
}

test "if the file is deleted after the last save, quitting rescues the plan and says so" {
  (code, _) = meddled(typing("c\r\r"), 3s, () => {
    expect saved_names() == ["Cable"]
    befall(:deleted)
  })

  expect code == 1 and Fs.files.keys() == ["room.json.rescued"]
  expect saved_names("room.json.rescued") == ["Cable"]
  expect Log.lines.any(line => line.contains("room.json.rescued"))
}

test "a plan that has never differed from the one that was opened isn't rescued" {
  mishap = each(Mishap.all)
  script = typing(each("z", "\x1b[C", "m\r", "e\r", "c\r\x1b"))
  (code, left) = meddled(script, 3s, () => befall(mishap), with_desk())
  expect code == 0 and Fs.files == left
}

// The cursor starts on the desk.
fn with_desk() -> Plan {
  Plan { ..Plan.new(), pieces: [piece(:furniture, (18, 14, 12, 6), 70, 74)] }
}

test "a room whose file is deleted is rescued, though its only change is then undone" {
  script = Script {
    keys: [(2s, "c\r\r"), (3500ms, "u")],
    exit: each(:closed_terminal, :quit),
    end: 4s,
  }

  (code, _) = meddled(script, 3s, () => {
    expect saved_names() == ["Furniture", "Cable"]
    befall(:deleted)
  }, with_desk())

  expect Fs.files.keys() == ["room.json.rescued"] and saved_plan("room.json.rescued") == with_desk()
  expect code == 1 and Log.lines.any(line => line.contains("room.json.rescued"))
}

test "if the file is still there, an undone change leaves just that file" {
  script = Script { keys: [(2s, "c\r\r"), (3900ms, "u")], end: 4s }
  (code, _) = meddled(script, 3s, () => { expect saved_names().has("Cable") }, with_desk())
  expect code == 0 and Fs.files.keys() == ["room.json"] and saved_names() == ["Furniture"]
}

test "a room is rescued after a move that was cancelled" {
  (code, _) = meddled(typing("m\x1b[C\x1b"), 3s, () => befall(:deleted), with_desk())
  expect code == 1 and Fs.files.keys() == ["room.json.rescued"]
  expect saved_plan("room.json.rescued") == with_desk()
}

test "after any keys, a room that has ever differed is rescued, and no other is" (
  seed: u64,
  mishap: Mishap,
  exit: Exit,
) {
  actions =
    "→ ← z u m→⎋ m→←\r m→\r m⎋ x o r c\r\r f\r⎋ e\r a70\r a60\r s500\r s400\r".split(' ').list()
  var rng = random.new(seed), keys = ""
  for _ in 0..rng.below(4) { keys.add(actions[rng.below(actions.size)]) }
  keys.add("u".repeat(rng.below(4)))

  var user = Driver(with_desk()), has_differed = false
  for key in keys.chars {
    _ = user.press("{key}")
    if user.state.study.plan != with_desk() { has_differed = true }
  }

  typed = keys.replace("→", "\x1b[C").replace("←", "\x1b[D").replace("⎋", "\x1b")
  (code, left) = meddled(
    typing(typed, exit),
    if rng.below(2) == 0 { 1s } else { 3s },
    () => befall(mishap),
    with_desk(),
  )
  if has_differed {
    expect code == 1 and saved_plan("room.json.rescued") == user.state.study.plan
    _ = Fs.files.swap_remove("room.json.rescued")
  }

  expect Fs.files == left
}

test "the plan is rescued if its file goes back to how it was opened, or can no longer be read" {
  is_unreadable = each(false, true)
  (code, left) = meddled(typing("c\r\r", each(Exit.all)), 3s, () => {
    if is_unreadable {
      Fs.denied = ["room.json"]
    } else {
      io.save("room.json", Plan.new().to_json())
    }
  })

  expect code == 1 and saved_names("room.json.rescued") == ["Cable"]
  expect Fs.files.get("room.json") == left.get("room.json")
}

test "nothing is rescued if the file holds the plan, even if someone else wrote it there" {
  var drawn = Plan.new()
  drawn.rabbit.jump_height = 70
  (code, left) =
    meddled(typing("a70\r"), each(1s, 3s), () => io.save("room.json", " " + drawn.to_json()))
  expect code == 0 and Fs.files == left
}

test "whichever step of a rescue fails, the plan is rescued or printed, and the message says which" {
  step = each(0..12)
  (code, _) = meddled(typing("c\r\r"), 3s, () => {
    befall(:shopping_list)
    Fs.failing_changes = [step]
  })

  expect code == 1 and Fs.files["room.json"] == "shopping"
  if Log.lines.any(line => line.contains("rescued to")) {
    expect saved_names("room.json.rescued") == ["Cable"]
  } else {
    expect Stdout.out.contains(`"name": "Cable"`)
      and Log.lines.any(line => line.contains("printed above"))
  }
}

// What the program saved before he could stand or stretch, with less white space.
const older_plan = """
  \{"room": \{"width": 20, "depth": 10, "ceiling": 250},
   "rabbit": \{"x": 1, "y": 1, "jump_height": 60, "jump_length": 90, "smallest_gap": 9},
   "panel_width": 60,
   "pieces": [
     \{"name": "Fence", "kind": "fence", "x": 10, "y": 0, "width": 1, "depth": 10,
      "low": 0, "high": 100, "opening": "south"},
     \{"name": "Cable", "kind": "cable", "x": 11, "y": 4, "width": 1, "depth": 1,
      "low": 0, "high": 0, "opening": "south"}]}
  """

test "an older plan opens with 40 and 20 cm and bars, and is only rewritten once it's changed" {
  Fs.files["room.json"] = copy older_plan.bytes
  var user = Driver(saved_plan())
  expect has_row(user.press(""), "Cable", "no jumps") and user.press("").contains("high, barred")
  expect has_row(user.press("a"), "How tall he stands", "40 cm")
  expect has_row(user.press(""), "How far he stretches", "20 cm")

  expect Script { keys: [(1s, "a\re\r")], end: 3s }.run() == 0
  expect Fs.files.keys() == ["room.json"] and Fs.files["room.json"] == older_plan

  expect Script { keys: [(1s, "e\t\t\t\tsolid\r")], end: 1s }.run() == 0
  user = Driver(saved_plan())
  expect has_row(user.press(""), "Cable", "safe")
}

const example_list = """
  6 barred panels, 60 cm wide and 80 cm high
    3 for a side of 140 cm, with 40 cm to spare
    3 for a side of 180 cm
  In all: 6 panels

  """

const narrow_list = """
  7 barred panels, 50 cm wide and 80 cm high
    3 for a side of 140 cm, with 10 cm to spare
    4 for a side of 180 cm, with 20 cm to spare
  In all: 7 panels

  """

// Types each group of keys at once, with a second between groups, and then quits, which has to give
// exit code 0. This returns the screen as it was after each group.
fn screens_after(groups: [Str]) -> List<Text> {
  var script = Script { keys: [], end: 1s * (groups.size + 1) }
  for index, keys in groups { script.keys.push((1s * (index + 1), keys)) }
  (code, screens) = script.run_while(timer => script.keys.map(((time, _)) => {
    timer.wait_until(time + 250ms)
    screen_now()
  }))

  expect code == 0
  screens
}

fn has_line(screen: Str, text: Str) -> Bool { screen.lines().any(line => line.trim_end() == text) }

test "k writes the list from the map, the side view or the list, and says so until the next key" {
  Env.arguments.push("--example")
  screens = screens_after([each("k", "vk", "bk", "kk"), "", each("z", "y", "\x1b[6~", "\x01")])
  expect has_line(screens[0], "Wrote the panel list to room.txt") and screens[1] == screens[0]
  expect not screens[0].contains("to spare") and not screens[2].contains("Wrote")
  expect Fs.files.size == 2 and Fs.files["room.txt"] == example_list
}

test "the list is for the room as it's shown at the key, and undo passes over it" {
  Env.arguments.push("--example")
  _ = screens_after(["s\t\t\t50\rk", "u"])
  expect Fs.files.size == 2 and Fs.files["room.txt"] == narrow_list
  expect saved_plan() == example.living_room()
}

test "each k in a burst of keys writes the list of its own moment, even just before the end" {
  Env.arguments.push("--example")
  (exit, code) = each((Exit.quit, 0), (Exit.ctrl_c, 130))
  script = Script { keys: [(1s, "s\t\t\t50\rkuk")], exit, end: 1s }
  expect script.run() == code and Fs.files.size == 3
  expect Fs.files["room.txt"] == narrow_list and Fs.files["room-2.txt"] == example_list
}

test "the list goes beside the plan, and is named after it" {
  (plan_name, list_name): (Text, Text) =
    each(("flats/berlin.v2.json", "flats/berlin.v2.txt"), ("room", "room.txt"))
  Env.arguments = [plan_name]
  put_plan(room_with(9, 9, [solid(piece(:fence, (1, 1, 6, 1), 0, 80))]), plan_name)
  screens = screens_after(["b", "k"])
  expect screens[0].contains("for a side") and not screens[1].contains("for a side")
  expect has_line(screens[1], "Wrote the panel list to {list_name}")
  expect Fs.files[list_name]
    == "1 solid panel, 60 cm wide and 80 cm high\n  1 for a side of 60 cm\nIn all: 1 panel\n"
}

test "a list that's longer than the screen is written whole" {
  fences = List.filled_by(25, at => piece(:fence, (1, 1 + 2 * at, 6, 1), 0, 50 + at))
  put_plan(room_with(9, 52, fences))
  _ = screens_after([each("k", "bk")])
  text = io.read_text("room.txt")
  lines = text.lines()
  expect lines.size == 51 and lines[50] == "In all: 25 panels"
  for at in 0..25 {
    expect lines[2 * at] == "1 barred panel, 60 cm wide and {74 - at} cm high"
    expect lines[2 * at + 1] == "  1 for a side of 60 cm"
  }
}

test "nothing is written if there's no fence, or only one that a wall stands on" {
  walled = [piece(:fence, (1, 1, 6, 1), 0, 80), piece(:wall, (1, 1, 6, 1), 0, 0)]
  put_plan(room_with(9, 9, walled[..each(0, 2)]))
  screens = screens_after([each("k", "bk")])
  expect has_line(screens[0], "No panels are needed") and Fs.files.keys() == ["room.json"]
}

test "if the list can't be written it says why, and the rest goes on as usual" {
  put_plan(example.living_room())
  is_full = each(false, true)
  if is_full { Fs.free_bytes = 20 } else { file_details.chmod(".", 0o555) }
  screens = screens_after(["k", "\x1b[C"])
  reason = if is_full { "the disk is full" } else { "access is denied" }
  expect has_row(screens[0], "The panel list can't be written: room.txt", reason)
  expect screens[1].contains("210, 160 cm") and not screens[1].contains("can't be written")
  expect Fs.files.keys() == ["room.json"]
}

test "k is a letter in a form, closes the help, and does nothing as a piece is drawn or moved" {
  Env.arguments.push("--example")
  to_hideout = "\x1b[D".repeat(6) + "\x1b[A".repeat(6)
  screens = screens_after(["ck", "\rkiosk\r", "{to_hideout}m", "k", "\x1b", "?k"])
  expect screens[0].contains("to the other corner")
  expect screens[2].contains("Moving Hideout") and screens[3] == screens[2]
  expect not screens[5].contains("Keys and marks")
  expect saved_names().last() == "kiosk" and Fs.files.keys() == ["room.json"]
}

test "k overwrites neither another file nor the plan, and names the file that it did write" {
  is_plan = each(false, true)
  Env.arguments = [if is_plan { "room.txt" } else { "room.json" }, "--example"]
  if not is_plan { Fs.files["room.txt"] = copy "hay".bytes }
  expect has_line(screens_after(["k"])[0], "Wrote the panel list to room-2.txt")
  expect Fs.files["room-2.txt"] == example_list
  expect Fs.files["room.txt"] == if is_plan { example.living_room().to_json() } else { "hay" }
}

test "a long path is named in full" {
  folder = "flats/".repeat(30)
  Env.arguments = ["{folder}room.json"]
  put_plan(example.living_room(), "{folder}room.json")
  screen = screens_after(["k"])[0]
  expect screen.replace("\n", "").contains("{folder}room.txt") and screen.contains("q quit")
}

// Draws a cable after 2 s, and presses no more keys until it quits. Saving is spoiled before that,
// and mended later.
fn expect_warning_until_saved(
  spoil: concurrent fn() fails io.Error,
  mend: concurrent fn() fails io.Error,
  path: Path = "room.json",
) {
  (code, _) = Script { keys: [(2s, "c\r\r")], end: 10s }.run_while(timer => {
    timer.wait_until(1s)
    spoil()
    timer.wait_until(4100ms)
    expect screen_now().starts_with("Not saved")
    mend()
    timer.wait_until(5100ms)
    expect saved_names(path) == ["Cable"]
    expect not screen_now().contains("Not saved")
  })

  expect code == 0
}

test "the warning goes with no key, once the plan's folder is made" {
  Env.arguments = ["flats/room.json"]
  expect_warning_until_saved(() => {}, () => io.make_folders("flats"), "flats/room.json")
}

test "the warning goes with no key, once the plan's file is put back" {
  put_plan(Plan.new())
  expect_warning_until_saved(
    () => io.rename("room.json", "away"),
    () => io.rename("away", "room.json"),
  )
}

test "whatever becomes of a save, the screen tells of it without waiting for a key" {
  (mishap, is_mended) = (each(Mishap.all), each(false, true))
  put_plan(Plan.new())
  script = Script {
    // Ctrl-A does nothing, but the screen is worked out again.
    keys: [(2s, "c\r\r"), (3s, each("z", "u", "m\x1b[C", "a", "v", "j")), (7s, "\x01")],
    exit: :ctrl_c,
    end: 8s,
  }

  _ = script.run_while(timer => {
    timer.wait_until(1s)
    befall(mishap)
    timer.wait_until(5800ms)
    if is_mended {
      io.remove("room.json")
      io.save("room.json", Plan.new().to_json())
    }

    timer.wait_until(6800ms)
    unprompted = screen_now()
    expect unprompted.starts_with("Not saved") != is_mended
    timer.wait_until(7800ms)
    expect screen_now() == unprompted
  })
}
