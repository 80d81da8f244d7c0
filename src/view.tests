import ./driver { Driver, has_row }
import ./example
import ./helpers { piece, room_with }

test "each hazard is listed with its jumps, and Tab shows the next one's route" {
  var user = Driver(example.living_room())
  screen = user.press("")
  expect screen.contains("He reaches 3 of 5 hazards") and screen.contains("Route to Lamp cable")
  for (name, verdict) in [
    ("Lamp cable", "2 jumps"),
    ("Charger", "4 jumps"),
    ("Monstera", "5 jumps"),
    ("TV cable", "safe"),
    ("Ivy", "safe"),
  ] {
    expect has_row(screen, name, verdict)
  }

  expect screen.contains("going under Sofa")
  expect user.press("\t").contains("Route to Charger")
  expect user.press("\t\t").contains("No chain of moves")
  expect user.press("\t\t").contains("Route to Lamp cable")
}

test "the run and the panels are shown" {
  // The longest is 28 diagonal steps from the TV bench to under the sofa, plus his own 10 cm.
  var user = Driver(example.living_room())
  expect has_row(user.press(""), "without a jump", "180 cm")
    and has_row(user.press(""), "anywhere", "405 cm")
  screen = user.press("b")
  expect screen.contains("6 panels, 60 cm wide and 80 cm high")
  expect screen.contains("3 for a side of 140 cm, with 40 cm to spare")
  expect not user.press("⎋").contains("to spare")
}

test "nothing is called safe if the rabbit or the hazard is inside something" {
  cable = piece(:cable, (5, 5, 1, 1), 0, 0)
  var stuck = Driver(room_with(9, 9, [piece(:wall, (0, 0, 1, 1), 0, 0), cable]))
  expect stuck.press("").contains("doesn't fit") and not stuck.press("").contains("safe")

  var buried = Driver(room_with(9, 9, [piece(:furniture, (4, 4, 3, 3), 0, 40), cable]))
  expect buried.press("").contains("buried?") and not buried.press("").contains("safe")
}

test "all of the help fits on a small terminal, and any key closes it" {
  var user = Driver(example.living_room())
  screen = user.press("?")
  expect screen.contains("move the cursor")
    and screen.contains("can't get on), fence")
    and screen.contains("cable, plant")
  expect not user.press("q").contains("move the cursor") and not user.session.has_quit()
}

test "Page Down scrolls a long route, and Shift-Tab goes back a hazard" {
  var user = Driver(example.living_room())
  expect not user.press("\t\t").contains("Chews Monstera")
  user.session.send_keys("\x1b[6~\x1b[6~\x1b[6~")
  expect user.press("").contains("Chews Monstera")
  user.session.send_keys("\x1b[5~\x1b[5~\x1b[5~")
  expect user.press("").contains("Starts on")
  user.session.send_keys("\x1b[Z")
  expect user.press("").contains("Route to Charger")
}
