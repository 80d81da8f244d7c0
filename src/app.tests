import random
import ./driver { Driver }
import ./example
import ./helpers

// The cursor is put on the example's hideout, which is inside the pen.
fn at_hideout() -> Driver {
  var user = Driver(example.living_room())
  (user.state.x, user.state.y) = (12, 9)
  user
}

test "moving the hideout away from the fence makes the room safe, and one undo takes it back" {
  var user = at_hideout()
  expect user.press("m←←←←←←↑↑↑↑↑").contains("90 cm across")  // That's just as far as he jumps.
  expect user.press("↑").contains("He reaches 0 of 5")
  expect user.press("\r").contains("Hideout: 50 × 40 cm")
  _ = user.press("u")
  expect user.state.study.plan == example.living_room()
}

test "a moved piece stops at the wall, and Esc puts it back" {
  var user = at_hideout()
  _ = user.press("m" + "↑".repeat(20))
  expect user.state.study.plan.pieces[1].y == 0 and user.state.y == 1
  _ = user.press("⎋")
  expect user.state.study.plan == example.living_room() and user.state.history.is_empty()
}

test "Space picks among the pieces at the cursor, to edit or delete" {
  var user = at_hideout()
  expect user.press(" ").contains("Pen: 180 × 140 cm, 80 cm high")
  expect user.press("e↓89\r").contains("He reaches 0 of 5")
  expect user.press(" x").contains("Pen: 180") and not user.press("").contains("Hideout")
  expect user.press("xx").contains("There's no piece at the cursor.")
}

test "four turns bring a piece back, and one that would go through a wall is refused" {
  var user = at_hideout()
  _ = user.press("o")
  turned = user.state.study.plan.pieces[1]
  expect turned.area() == Area { left: 10, top: 8, right: 14, bottom: 13 }
    and turned.opening is :north
  _ = user.press("ooo")
  expect user.state.study.plan == example.living_room()
  expect user.press("↑↑↑↑↑↑↑↑↑←←←←←←←←←←o").contains("Pen would stick out of the room.")
}

test "after any keys, the plan is valid, the findings are about it, and it can all be undone" (
  seed: u64,
  columns: u8,
  rows: u8,
) {
  first = helpers.random_plan(seed)
  var user = Driver(first, (columns % 120, rows % 40)), rng = random.new(seed)
  alphabet = "←↑→↓←↑→↓\r\r\r\r\r⎋\t\x7f fhtpnwclemoxurasbzgvjd?012".char_list()
  for _ in 0..60 {
    _ = user.press("{alphabet[rng.below(alphabet.size)]}")
    drawn = user.state.study.plan
    drawn.check()
    expect user.state.study.survey == Survey.of(drawn)
    expect drawn.room.area().contains(user.state.cursor_square())
  }

  _ = user.press("⎋" + "u".repeat(user.state.history.size))
  expect user.state.study.plan == first
}
