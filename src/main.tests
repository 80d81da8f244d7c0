// Starting, saving and ending. The helpers in main.fakes also run main for rescue.tests,
// save_warning.tests, list_file.tests and older_plans.tests.
with main

test "q quits, the terminal is put back, and the next run carries on from the file" {
  expect Script { keys: [(1s, "c\rRouter\r")], end: 1s }.run() == 0 and Terminal.mode is :normal
  expect Script { keys: [(1s, "f\rSofa\r")], end: 1s }.run() == 0
  expect saved_names() == ["Router", "Sofa"]
}

test "Ctrl-C isn't a success, but the plan is saved" {
  script = Script { keys: [(1100ms, "c\r\r")], exit: :ctrl_c, end: 1100ms }
  expect script.run() == 130 and saved_names() == ["Cable"]
}

test "after SIGTERM the terminal is put back and the plan is saved" {
  _ = Script { keys: [(1100ms, "c\r\r")], exit: :sigterm, end: 1200ms }.run()
  expect Terminal.mode is :normal and Signals.exit_signal == :term and saved_names() == ["Cable"]
}

test "with no terminal, the program says so and makes no file" {
  Terminal.attached = false
  expect main() == 1 and Log.lines.any(line => line.contains("can't use the terminal"))
  expect Fs.files.is_empty()
}

test "--example only starts a new file" {
  Env.arguments.push("--example")
  expect Script { keys: [(1s, "c\rMine\r")], end: 1s }.run() == 0 and saved_names().has("Monstera")
  expect main() == 1 and saved_names().has("Mine")
}

test "a file that isn't a plan is left alone" {
  run_as_written()
  Fs.files["room.json"] = copy "shopping list".bytes
  expect main() == 1 and Fs.files["room.json"] == "shopping list"
}

test "a file that can't be read is left alone, and isn't taken for a missing one" {
  run_as_written()
  put_plan(example.living_room())
  Fs.denied = ["room.json"]
  expect main() == 1 and Log.lines.any(line => line.contains("can't read the plan"))
  expect Fs.files["room.json"] == example.living_room().to_json()
}

test "changes are saved as it runs, and what someone else saves meanwhile isn't overwritten" {
  script = Script { keys: [(1s, "c\rFirst\r"), (3s, "c\rSecond\r")], end: 3s }
  (code, _) = script.run_while(timer => {
    timer.wait_until(2s)
    expect saved_names() == ["First"]
    var other = PlanFile.open("room.json")
    other.save("room.json", example.living_room())
  })

  expect code == 1 and saved_names().has("Monstera")
  expect saved_names("room.json.rescued") == ["First", "Second"]
}

test "after a save fails at any step, the next change is saved" {
  put_plan(Plan.new())
  Fs.failing_changes = [each(0..8)]
  script = Script { keys: [(1s, "c\rFirst\r"), (3s, each("c\rSecond\r", "uc\rSecond\r"))], end: 3s }
  (code, _) = script.run_while(timer => {
    timer.wait_until(2900ms)
    Fs.failing_changes = []  // The first save may have had fewer steps.
  })

  expect code == 0 and saved_names().last() == "Second"
}

test "the last change is saved if the terminal goes away" {
  _ = Script { keys: [(1100ms, "c\rRouter\r")], exit: :closed_terminal, end: 1200ms }.run()
  expect saved_names() == ["Router"]
}
