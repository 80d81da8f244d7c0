// "Not saved" comes and goes with no key pressed.
import io
import ./main { Mishap, Script, befall, put_plan, saved_names, screen_now }
import ./plan { Plan }

with main

// Draws a cable after 2 s, and presses no more keys until it quits. Saving is spoiled before that,
// and mended later.
fn expect_warning_until_saved(
  spoil: concurrent fn() fails io.Error,
  mend: concurrent fn() fails io.Error,
  path: Path = "room.json",
) {
  (code, _) = Script { keys: [(2s, "c\r\r")], end: 10s }.run_while(timer => {
    timer.wait_until(1s)
    spoil()
    timer.wait_until(4100ms)
    expect screen_now().starts_with("Not saved")
    mend()
    timer.wait_until(5100ms)
    expect saved_names(path) == ["Cable"]
    expect not screen_now().contains("Not saved")
  })

  expect code == 0
}

test "the warning of a failed save goes with no key, once the plan's folder is made" {
  Env.arguments = ["flats/room.json"]
  expect_warning_until_saved(() => {}, () => io.make_folders("flats"), "flats/room.json")
}

test "the warning of a failed save goes with no key, once the plan's file is put back" {
  put_plan(Plan.new())
  expect_warning_until_saved(
    () => io.rename("room.json", "away"),
    () => io.rename("away", "room.json"),
  )
}

test "whatever becomes of a save, the screen tells of it without waiting for a key" {
  (mishap, is_mended) = (each(Mishap.all), each(false, true))
  put_plan(Plan.new())
  script = Script {
    // Ctrl-A does nothing, but the screen is worked out again.
    keys: [(2s, "c\r\r"), (3s, each("z", "u", "m\x1b[C", "a", "v", "j")), (7s, "\x01")],
    exit: :ctrl_c,
    end: 8s,
  }

  _ = script.run_while(timer => {
    timer.wait_until(1s)
    befall(mishap)
    timer.wait_until(5800ms)
    if is_mended {
      io.remove("room.json")
      io.save("room.json", Plan.new().to_json())
    }

    timer.wait_until(6800ms)
    unprompted = screen_now()
    expect unprompted.starts_with("Not saved") != is_mended
    timer.wait_until(7800ms)
    expect screen_now() == unprompted
  })
}
