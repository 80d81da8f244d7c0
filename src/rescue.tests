// If the plan's file doesn't hold it at the end, it's rescued to another file.
import io
import random
import unix
import ./driver { Driver }
import ./helpers { piece }
import ./main { Exit, Mishap, Script, befall, put_plan, saved_names, saved_plan }
import ./plan { Plan }

with main

// The cursor starts on the desk.
fn with_desk() -> Plan {
  Plan { ..Plan.new(), pieces: [piece(:furniture, (18, 14, 12, 6), 70, 74)] }
}

fn typing(keys: Str, exit: Exit = :quit) -> Script { Script { keys: [(2s, keys)], exit, end: 4s } }

// Opens a room and follows the script, with `meddle` run at `time`. This returns the exit code, and
// the files as `meddle` left them.
fn meddled(
  script: Script,
  time: Duration,
  meddle: concurrent fn() fails io.Error,
  opened: Plan = Plan.new(),
) -> (u8, Map<Text, List<u8>>) {
  put_plan(opened)
  script.run_while(timer => {
    timer.wait_until(time)
    meddle()
    copy Fs.files
  })
}

test "if the file was replaced and the terminal is closed, the plan is rescued under a free name" {
  Fs.files["room.json.rescued"] = copy "keep me".bytes
  script = Script { keys: [(2s, "c\r\r")], exit: :closed_terminal, end: 3s }
  _ = meddled(script, 1s, () => io.save("room.json", "shopping"))
  expect Fs.files["room.json"] == "shopping" and Fs.files["room.json.rescued"] == "keep me"
  expect saved_names("room.json.rescued-2") == ["Cable"] and Signals.exit_signal == :hup
}

table signal_of(exit: Exit) -> unix.SignalKind? {
  :sigterm         => :term
  :sigint          => :int
  :closed_terminal => :hup
  else             => none
}

test "whatever befalls the file and however it ends, the plan is rescued and nothing else changes" {
  (mishap, exit) = (each(Mishap.all), each(Exit.all))
  (taken, free) =
    each((0, "room.json.rescued"), (1, "room.json.rescued-2"), (2, "room.json.rescued-3"))
  if taken >= 1 { Fs.files["room.json.rescued"] = [] }
  if taken >= 2 { io.make_folders("room.json.rescued-2") }

  // That's before the cable is drawn, or after it's saved.
  (code, left) = meddled(typing("c\r\r", exit), each(1s, 3s), () => befall(mishap))
  expect code == 1 and Signals.exit_signal == signal_of(exit)
  expect saved_names("./{free}") == ["Cable"]
  shown: Text = if taken == 0 { free } else { "./{free}" }  // That's how a numbered Path prints.
  expect Log.lines.any(line => line.ends_with(" rescued to {shown}"))
  _ = Fs.files.swap_remove(free)
  expect Fs.files == left
}

test "if the file is deleted after the last save, quitting rescues the plan and says so" {
  (code, _) = meddled(typing("c\r\r"), 3s, () => {
    expect saved_names() == ["Cable"]
    befall(:deleted)
  })

  expect code == 1 and Fs.files.keys() == ["room.json.rescued"]
  expect saved_names("room.json.rescued") == ["Cable"]
  expect Log.lines.any(line => line.contains("room.json.rescued"))
}

test "a plan that has never differed from the one that was opened isn't rescued" {
  mishap = each(Mishap.all)
  script = typing(each("z", "\x1b[C", "m\r", "e\r", "c\r\x1b"))
  (code, left) = meddled(script, 3s, () => befall(mishap), with_desk())
  expect code == 0 and Fs.files == left
}

test "a room whose file is deleted is rescued, though its only change is then undone" {
  script = Script {
    keys: [(2s, "c\r\r"), (3500ms, "u")],
    exit: each(:closed_terminal, :quit),
    end: 4s,
  }

  (code, _) = meddled(script, 3s, () => {
    expect saved_names() == ["Furniture", "Cable"]
    befall(:deleted)
  }, with_desk())

  expect Fs.files.keys() == ["room.json.rescued"] and saved_plan("room.json.rescued") == with_desk()
  expect code == 1 and Log.lines.any(line => line.contains("room.json.rescued"))
}

test "if the file is still there, an undone change leaves just that file" {
  script = Script { keys: [(2s, "c\r\r"), (3900ms, "u")], end: 4s }
  (code, _) = meddled(script, 3s, () => { expect saved_names().has("Cable") }, with_desk())
  expect code == 0 and Fs.files.keys() == ["room.json"] and saved_names() == ["Furniture"]
}

test "a room is rescued after a move that was cancelled" {
  (code, _) = meddled(typing("m\x1b[C\x1b"), 3s, () => befall(:deleted), with_desk())
  expect code == 1 and Fs.files.keys() == ["room.json.rescued"]
  expect saved_plan("room.json.rescued") == with_desk()
}

test "after any keys, a room that has ever differed is rescued, and no other is" (
  seed: u64,
  mishap: Mishap,
  exit: Exit,
) {
  actions =
    "→ ← z u m→⎋ m→←\r m→\r m⎋ x o r c\r\r f\r⎋ e\r a70\r a60\r s500\r s400\r".split(' ').list()
  var rng = random.new(seed), keys = ""
  for _ in 0..rng.below(4) { keys.add(actions[rng.below(actions.size)]) }
  keys.add("u".repeat(rng.below(4)))

  var user = Driver(with_desk()), has_differed = false
  for key in keys.chars {
    _ = user.press("{key}")
    if user.state.study.plan != with_desk() { has_differed = true }
  }

  typed = keys.replace("→", "\x1b[C").replace("←", "\x1b[D").replace("⎋", "\x1b")
  (code, left) = meddled(
    typing(typed, exit),
    if rng.below(2) == 0 { 1s } else { 3s },
    () => befall(mishap),
    with_desk(),
  )
  if has_differed {
    expect code == 1 and saved_plan("room.json.rescued") == user.state.study.plan
    _ = Fs.files.swap_remove("room.json.rescued")
  }

  expect Fs.files == left
}

test "the plan is rescued if its file goes back to how it was opened, or can no longer be read" {
  is_unreadable = each(false, true)
  (code, left) = meddled(typing("c\r\r", each(Exit.all)), 3s, () => {
    if is_unreadable {
      Fs.denied = ["room.json"]
    } else {
      io.save("room.json", Plan.new().to_json())
    }
  })

  expect code == 1 and saved_names("room.json.rescued") == ["Cable"]
  expect Fs.files.get("room.json") == left.get("room.json")
}

test "nothing is rescued if the file holds the plan, even if someone else wrote it there" {
  var drawn = Plan.new()
  drawn.rabbit.jump_height = 70
  (code, left) =
    meddled(typing("a70\r"), each(1s, 3s), () => io.save("room.json", " " + drawn.to_json()))
  expect code == 0 and Fs.files == left
}

test "whichever step of a rescue fails, the plan is rescued or printed, and the message says which" {
  step = each(0..12)
  (code, _) = meddled(typing("c\r\r"), 3s, () => {
    befall(:shopping_list)
    Fs.failing_changes = [step]
  })

  expect code == 1 and Fs.files["room.json"] == "shopping"
  if Log.lines.any(line => line.contains("rescued to")) {
    expect saved_names("room.json.rescued") == ["Cable"]
  } else {
    expect Stdout.out.contains(`"name": "Cable"`)
      and Log.lines.any(line => line.contains("printed above"))
  }
}

test "a plan that can't be saved or rescued is printed at the end" {
  Fs.free_bytes = 0
  expect Script { keys: [(1s, "c\rRouter\r")], end: 3s }.run() == 1
  expect Stdout.out.contains("Not saved") and Stdout.out.contains(`"name": "Router"`)
}
