import ./driver { Driver, has_row }
import ./example
import ./helpers { room_with }
import ./plan { Cm, PositiveCm }

test "new abilities change the findings at once, and undo brings back the old ones" {
  var user = Driver(example.living_room())
  expect user.press("a51\r").contains("He reaches 0 of 5")
  expect user.press("a60↓90\t7\r").contains("He reaches 4 of 5")
  expect user.press("u").contains("He reaches 0 of 5")
    and user.press("u").contains("He reaches 3 of 5")
  expect user.press("u").contains("nothing to undo")
}

test "a measurement that's out of range is refused, and the form stays open" {
  var user = Driver(example.living_room())
  screen = user.press("a↓↓{each("0", "501", "-1", "7.5", "q", "\x7f", "99999999999999999999")}\r")
  expect screen.contains(`"Smallest gap he fits" has to be`) and user.state.mode is :filling(_)
  _ = user.press("⎋")
  expect user.state.study.plan == example.living_room() and user.state.mode is :browsing
}

test "the room is sized in whole squares, and can't shrink past what's in it" {
  var user = Driver(example.living_room())
  expect user.press("s405\r").contains("a multiple")
  expect user.press("⎋s390\r").contains("Sofa would stick out of the room.")
  expect has_row(user.press("⎋s500↓400↓260↓90\r"), "Fence panels", "4")
  expect user.state.study.plan.room == plan.Room { width: 50, depth: 40, ceiling: 260 }
}

test "the cursor stays in a room that shrinks, and r puts the rabbit there" {
  var user = Driver(Plan.new())
  _ = user.press("s100↓50\rr")
  expect user.state.study.plan.rabbit.x == 9 and user.state.study.plan.rabbit.y == 4
  expect user.press("s90\r").contains("The rabbit would be outside the room.")
}

// The plan after these answers are typed into the first fields of a form.
fn answered(take blank: Form, texts: [Text]) -> Plan {
  var answers = blank
  for text in texts {
    for char in text.chars { answers.type_char(char) }
    answers.go_to_next(1)
  }

  answers.filled_in()
}

test "each answer goes to its own measurement" {
  drawn = answered(Form.for_piece(example.living_room(), 3), ["Öhr ", "11", "44", "150", "70"])
  sofa = example.living_room().pieces[3]
  expect drawn.pieces[3]
    == plan.Piece { ..sofa, name: "Öhr", low: 11, high: 44, width: 15, depth: 7 }
}

test "whatever abilities are typed in are the ones that are searched with and shown" (
  high: Cm,
  far: Cm,
  gap: PositiveCm,
  tall: plan.StandingCm,
  stretch: plan.StretchCm,
) {
  var user = Driver(room_with(3, 3, []))
  screen = user.press("a{high}↓{far}↓{gap}↓{tall}↓{stretch}\r")
  expect screen.contains("He jumps {high} cm high and {far} cm far, fits through {gap} cm")
  expect user.state.study.plan.rabbit == plan.Rabbit {
    x: 0,
    y: 0,
    jump_height: high,
    jump_length: far,
    smallest_gap: gap,
    standing_height: tall,
    stretch_length: stretch,
  }
}

test "every height and length is kept to the centimetre, and isn't changed by opening its form" {
  for cm in 1..=max_cm {
    other = max_cm - cm
    var drawn = example.living_room()
    drawn = answered(Form.for_rabbit(drawn), ["{other}", "{cm}", "{cm}"])
    drawn = answered(Form.for_room(drawn), ["400", "320", "{cm}", "{other + 1}"])
    drawn = answered(Form.for_piece(drawn, 3), ["Sofa", "{other}", "{cm}"])
    expect (drawn.rabbit.jump_height, drawn.rabbit.jump_length, drawn.rabbit.smallest_gap)
      == (other, cm, cm)
    expect (drawn.room.ceiling, drawn.panel_width) == (cm, other + 1)
    expect (drawn.pieces[3].low, drawn.pieces[3].high) == (other, cm)
    for untouched in [Form.for_rabbit(drawn), Form.for_room(drawn), Form.for_piece(drawn, 3)] {
      expect untouched.filled_in() == drawn
    }
  }
}

test "a new fence or pen has bars, can be made solid, and one undo takes that back" {
  var user = Driver(room_with(9, 9, []))
  expect has_row(user.press("{each("n", "p")}→→\r"), "Bars or solid", "bars")
  expect user.press("\r").contains("80 cm high, barred")
  expect user.press("e↑{each("s", "solid", "Solid ")}\r").contains("80 cm high, solid")
  expect has_row(user.press("e"), "Bars or solid", " solid (")
  expect user.press("↓90\r").contains("90 cm high, solid")
  expect user.press("e↑{each("b", "bars")}\r").contains("90 cm high, barred")
  expect user.press("u").contains("90 cm high, solid")
  expect user.press("uu").contains("80 cm high, barred")
}

test "a fence is nothing but barred or solid, and no other piece is asked" {
  var user = Driver(room_with(9, 9, []))
  expect user.press("n\r↑{each("\x7f\x7f\x7f\x7f", "x", "sb", "1")}\r")
    .contains("has to be bars or solid")
  expect user.state.study.plan.pieces.is_empty()
  expect not user.press("⎋{each("f", "h", "t", "w", "c", "l")}\r").contains("Bars or solid")
}

test "he stands up to 100 cm and stretches up to 50, and anything more is refused" {
  var user = Driver(Plan.new())
  screen = user.press("a")
  expect has_row(screen, "How tall he stands", "40 cm")
    and has_row(screen, "How far he stretches", "20 cm")
  expect user.press("↑51\r").contains(`"How far he stretches" has to be`)
  expect user.press("⎋a↑↑101\r").contains(`"How tall he stands" has to be`)
  expect user.state.study.plan == Plan.new() and user.state.history.is_empty()

  _ = user.press("⎋a↑↑100↓50\r")
  expect user.state.study.plan.rabbit
    == plan.Rabbit { ..Plan.new().rabbit, standing_height: 100, stretch_length: 50 }
  _ = user.press("u")
  expect user.state.study.plan == Plan.new()
}
