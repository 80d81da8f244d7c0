import ./area
import ./driver { Driver, has_row }
import ./example
import ./helpers {
  cable_at, dividing_fence, matted_plan, piece, room_with, uneven_plan, usual_room,
}
import ./model { Model }
import ./plan { Plan }

test "each hazard is listed with its jumps, and Tab shows the next one's route" {
  var user = Driver(example.living_room())
  screen = user.press("")
  expect screen.contains("He reaches 3 of 5 hazards") and screen.contains("Route to Lamp cable")
  for (name, verdict) in [
    ("Lamp cable", "2 jumps"),
    ("Charger", "4 jumps"),
    ("Monstera", "5 jumps"),
    ("TV cable", "safe"),
    ("Ivy", "safe"),
  ] {
    expect has_row(screen, name, verdict)
  }

  expect screen.contains("going under Sofa")
  expect user.press("\t").contains("Route to Charger")
  expect user.press("\t\t").contains("No chain of moves")
  expect user.press("\t\t").contains("Route to Lamp cable")
}

test "the run and the panels are shown" {
  // The longest is 28 diagonal steps from the TV bench to under the sofa, plus his own 10 cm.
  var user = Driver(example.living_room())
  expect has_row(user.press(""), "without a jump", "180 cm")
    and has_row(user.press(""), "anywhere", "405 cm")
  screen = user.press("b")
  expect screen.contains("6 barred panels, 60 cm wide and 80 cm high")
  expect screen.contains("3 for a side of 140 cm, with 40 cm to spare")
  expect not user.press("⎋").contains("to spare")
}

test "nothing is called safe if the rabbit or the hazard is inside something" {
  cable = cable_at(5, 5)
  var stuck = Driver(room_with(9, 9, [piece(:wall, (0, 0, 1, 1), 0, 0), cable]))
  expect stuck.press("").contains("doesn't fit") and not stuck.press("").contains("safe")

  var buried = Driver(room_with(9, 9, [piece(:furniture, (4, 4, 3, 3), 0, 40), cable]))
  expect buried.press("").contains("buried?") and not buried.press("").contains("safe")
}

test "a cable that runs up inside a sofa and its backrest, or inside a wall, isn't called safe" {
  sofa = [piece(:furniture, (4, 4, 3, 3), 0, 45), piece(:furniture, (4, 5, 3, 1), 45, 85)]
  var in_sofa = Driver(room_with(9, 9, sofa + [piece(:cable, (5, 5, 1, 1), 0, 60)]))
  expect has_row(in_sofa.press(""), "Cable", "buried?")

  wall = piece(:wall, (5, 0, 1, 9), 0, 0)
  var in_wall = Driver(room_with(9, 9, [wall, piece(:cable, (5, 5, 1, 1), 0, 250)]))
  expect has_row(in_wall.press(""), "Cable", "buried?")

  var overhead = Driver(room_with(9, 9, [cable_at(5, 5, 250)]))
  expect has_row(overhead.press(""), "Cable", "safe")
}

test "all of the help fits on a small terminal, and any key closes it" {
  var user = Driver(example.living_room())
  screen = user.press("?")
  expect screen.contains("move the cursor")
    and has_row(screen, "│ k ", "write the panel list to a text file beside the plan")
    and screen.contains("can't get on)")
    and screen.contains("barred fence, solid fence, cable, plant")
  expect not user.press("q").contains("move the cursor") and not user.session.has_quit()
}

test "Page Down scrolls a long route, and Shift-Tab goes back a hazard" {
  var user = Driver(example.living_room())
  expect not user.press("\t\t").contains("Chews Monstera")
  user.session.send_keys("\x1b[6~\x1b[6~\x1b[6~")
  expect user.press("").contains("Chews Monstera")
  user.session.send_keys("\x1b[5~\x1b[5~\x1b[5~")
  expect user.press("").contains("Starts on")
  user.session.send_keys("\x1b[Z")
  expect user.press("").contains("Route to Charger")
}

test "a last leap counts as a jump, in the list and in the route" {
  hanging = piece(:cable, (8, 0, 1, 1), 30, 90)
  var user = Driver(room_with(9, 1, [piece(:fence, (4, 0, 1, 1), 0, 40), hanging]))
  expect has_row(user.press(""), "Cable", "2 jumps") and user.press("").contains("2 Leaps 21 cm")
}

fn jumps_in_words(jumps: Int) -> Text {
  match jumps {
    0 => "no jumps"
    1 => "1 jump"
    else => "{jumps} jumps"
  }
}

// The rows beside the map.
fn sidebar_rows(screen: Str, columns: Int) -> List<Text> {
  screen.lines().map(line => {
    var row = ""
    for at, char in line.char_list() {
      if at >= columns - sidebar_columns { row.push_char(char) }
    }

    row.words().list().join(" ")
  })
}

test "in random rooms, the screen says of each hazard what the slow model does" {
  set_time_limit(120s)
  var said = Set<Text>()
  for seed in 0..200 {
    var drawn = if seed < 150 { uneven_plan(u64(seed)) } else { matted_plan(u64(seed)) }
    for index in 0..drawn.pieces.size { drawn.pieces[index].name = "P{index}" }
    slow = Model.new(drawn)
    reached = slow.jumps()
    if reached.is_empty() { continue }

    var user = Driver(drawn, (80, 40))
    hazards = drawn.pieces.filter(part => part.kind.is_hazard)
    count = hazards.count(hazard => slow.jumps_to(hazard, reached) is not none)
    for hazard in hazards {
      rows = sidebar_rows(user.press(""), 80)
      jumps = slow.jumps_to(hazard, reached)
      verdict = if jumps is some(least) {
        jumps_in_words(least)
      } else if slow.is_buried(hazard) {
        "buried?"
      } else {
        "safe"
      }

      said.add(verdict)
      expect rows[1].starts_with("He reaches {count} of {hazards.size} ")
      expect rows[2..2 + hazards.size].count(row => row == "{hazard.name} {verdict}") == 1
      expect rows[2 + hazards.size] == "Route to {hazard.name}"
      hangs = verdict == "safe" and not slow.rests(hazard)
      expect rows.filter(row => row.contains("mid-air"))
        == if hangs { ["It hangs in mid-air at {hazard.low} cm."] } else { [] }

      // The route's jumps are numbered from 1, and the map's numbers come from its trail.
      numbers = List.filled_by(jumps else 0, at => at + 1)
      expect rows.filter_map(row => {
        (number, rest) = row.cut(' ')
        words = try rest
        if words.starts_with("Jumps") or words.starts_with("Leaps") {
          number.to_int()
        } else {
          none
        }
      }) == numbers

      expect user.state.chosen_trail().filter_map(point => point.jump()) == numbers

      // A stretch gives its distance, and its trail ends on the hazard.
      way = slow.best_way(hazard, reached)
      cm = way?.stretch_cm else 0
      expect rows.filter_map(row => (try row.strip_prefix("· Stretches ")).cut(' ').0.to_int())
        == if cm > 0 { [cm] } else { [] }
      if user.state.chosen_trail().last() is some(end) and end.action is :stretch(_, _) {
        tip = end.tip()
        expect hazard.area().contains(area.Area.square(tip.x, tip.y)) and tip.z <= hazard.high
      }

      expect rows.any(row => row.starts_with("· Lowers his nose ")) == (way?.lowers_nose == true)

      _ = user.press("\t")
    }
  }

  expect ["safe", "buried?", "no jumps", "1 jump", "2 jumps"].all(verdict => said.has(verdict))
}

test "the line below the map gives the fewest jumps to each place at the cursor" {
  set_time_limit(120s)
  for seed in 0..60 {
    drawn = uneven_plan(u64(seed))
    slow = Model.new(drawn)
    (spots, reached) = (slow.spots(), slow.jumps())
    if reached.is_empty() { continue }

    var state = App.new(drawn)
    for (x, y) in drawn.room.area().squares() {
      (state.x, state.y) = (x, y)
      verdicts = places_at_cursor(state).split('|').filter_map(place => {
        (_, verdict) = place.cut(':')
        "{(try verdict).trim()}"
      })

      expect verdicts == spots
        .filter(spot => spot.0 == x and spot.1 == y)
        .map(spot => { reached.get(spot).map(jumps_in_words) else "out of reach" })
    }
  }
}

test "the count of panels covers every height, and the page keys reach the end of a long list" {
  pens = List.filled_by(6, at => piece(:pen, (2 + 10 * at, 2, 7, 4), 0, 50 + at))
  var user = Driver(Plan { ..room_with(60, 10, pens), panel_width: 35 })
  expect user.press("").contains("Fence panels: 48 ")
  screen = user.press("b")
  expect screen.contains("8 barred panels, 35 cm wide and 55 cm high")
    and not screen.contains("50 cm high")
  expect has_row(screen, "2 for a side of 40 cm", "with 30 cm to spare")
  expect screen.contains("2 for a side of 70 cm  ")
  user.session.send_keys("\x1b[6~")
  expect user.press("").contains("8 barred panels, 35 cm wide and 50 cm high")
}

test "the list gives a fence and the board along its foot apart, and names each kind" {
  board = helpers.solid(plan.Piece { ..dividing_fence(), high: 30 })
  var user = Driver(usual_room([dividing_fence(), board, cable_at(18, 1)]))
  expect user.press("").contains("Fence panels: 4 ")
  screen = user.press("b")
  expect screen.contains("2 barred panels, 60 cm wide and 100 cm high")
  expect screen.contains("2 solid panels, 60 cm wide and 30 cm high")
}
