import random
import ./driver { Driver, has_row }
import ./example
import ./helpers { cable_at, piece, room_with, usual_room }
import ./model { Model }

// The cursor is put on the example's hideout, which is inside the pen.
fn at_hideout() -> Driver {
  var user = Driver(example.living_room())
  (user.state.x, user.state.y) = (12, 9)
  user
}

test "moving the hideout away from the fence makes the room safe, and one undo takes it back" {
  var user = at_hideout()
  expect user.press("m←←←←←←↑↑↑↑↑").contains("90 cm across")  // That's just as far as he jumps.
  expect user.press("↑").contains("He reaches 0 of 5")
  expect user.press("\r").contains("Hideout: 50 × 40 cm")
  _ = user.press("u")
  expect user.state.study.plan == example.living_room()
}

test "a moved piece stops at the wall, and Esc puts it back" {
  var user = at_hideout()
  _ = user.press("m" + "↑".repeat(20))
  expect user.state.study.plan.pieces[1].y == 0 and user.state.y == 1
  _ = user.press("⎋")
  expect user.state.study.plan == example.living_room() and user.state.history.is_empty()
}

test "Shift moves a piece 50 cm or up to the wall, and the move and a Delete are each one undo" {
  box = piece(:furniture, (10, 5, 3, 2), 0, 45)
  var user = Driver(usual_room([box]))
  expect user.press("m⇒").contains("150, 50 cm")
  expect user.state.study.plan.pieces == [Piece { ..box, x: 15 }]
  expect user.press("⇒").contains("170, 50 cm")
  expect user.state.study.plan.pieces == [Piece { ..box, x: 17 }]

  expect not user.press("m").contains("Moving")
  expect has_row(user.press("\r"), "Height of the top", "45 cm")
  expect not user.press("⎋").contains("Height of the top")
  _ = user.press("⌦")
  expect user.state.study.plan.pieces.is_empty()
  _ = user.press("uu")
  expect user.state.study.plan.pieces == [box]
}

test "a pen is picked on the corner of its fence, but not outside it" {
  var user = Driver(usual_room([piece(:pen, (11, 6, 4, 2), 0, 80)]))
  screen = user.press("")
  expect screen.contains("100, 50 cm  no place for him")
  expect screen.contains("Pen: 40 × 20 cm, 80 cm high, barred")
  expect user.press("←x").contains("There's no piece at the cursor.")
}

test "Space picks among the pieces at the cursor, to edit or delete" {
  var user = at_hideout()
  expect user.press(" ").contains("Pen: 180 × 140 cm, 80 cm high")
  expect user.press("e↓89\r").contains("He reaches 0 of 5")
  expect user.press(" x").contains("Pen: 180") and not user.press("").contains("Hideout")
  expect user.press("xx").contains("There's no piece at the cursor.")
}

test "four turns bring a piece back, and one that would go through a wall is refused" {
  var user = at_hideout()
  _ = user.press("o")
  turned = user.state.study.plan.pieces[1]
  expect turned.area() == Area { left: 10, top: 8, right: 14, bottom: 13 }
    and turned.opening is :north
  _ = user.press("ooo")
  expect user.state.study.plan == example.living_room()
  expect user.press("↑↑↑↑↑↑↑↑↑←←←←←←←←←←o").contains("Pen would stick out of the room.")
}

test "after any keys, the plan is valid, the findings are about it, and it can all be undone" (
  seed: u64,
  columns: u8,
  rows: u8,
) {
  first = helpers.random_plan(seed)
  var user = Driver(first, (columns % 120, rows % 40)), rng = random.new(seed)
  alphabet = "←↑→↓←↑→↓\r\r\r\r\r⎋\t\x7f fhtpnwclemoxurasbzgvjd?012".char_list()
  for _ in 0..60 {
    _ = user.press("{alphabet[rng.below(alphabet.size)]}")
    drawn = user.state.study.plan
    drawn.check()
    expect user.state.study.survey == Survey.of(drawn)
    expect drawn.room.area().contains(user.state.cursor_square())
  }

  _ = user.press("⎋" + "u".repeat(user.state.history.size))
  expect user.state.study.plan == first
}

// A room of 300 by 200 cm. Its first piece is a desk, with the cursor on its north-west corner.
fn at_desk(others: [Piece]) -> Driver {
  var drawn = room_with(30, 20, [piece(:furniture, (10, 6, 12, 6), 70, 74)] + others)
  drawn.rabbit = plan.Rabbit { x: 1, y: 1, jump_height: 60, jump_length: 90, smallest_gap: 9 }
  var user = Driver(drawn)
  (user.state.x, user.state.y) = (10, 6)
  user
}

fn charger(x: Position, y: Position, height: plan.Cm) -> Piece {
  piece(:cable, (x, y, 2, 1), height, height)
}

fn at_charger() -> Driver {
  var user = at_desk([charger(15, 10, 74)])
  (user.state.x, user.state.y) = (15, 10)
  user
}

fn Driver.last_piece(self) -> Piece { @state.study.plan.pieces.last() else panic("it has one") }

test "a charger that's moved off its desk falls to the floor, and one undo puts it back" {
  var user = at_charger()
  expect has_row(user.press(""), "Cable", "safe") and not user.press("").contains("mid-air")
  expect has_row(user.press("m↓↓↓↓↓"), "Cable", "no jumps")
  expect has_row(user.press("\r"), "Cable", "no jumps") and user.last_piece() == charger(15, 15, 0)
  _ = user.press("u")
  expect user.last_piece() == charger(15, 10, 74) and user.state.history.is_empty()
}

test "a charger stays up if it's brought back before Enter, or if one square is still on its desk" {
  var user = at_charger()
  _ = user.press("m↓↓↓↓↓↑↑↑↑↑\r")
  expect user.last_piece() == charger(15, 10, 74)
  _ = user.press("m→→→→→→\r")
  expect user.last_piece() == charger(21, 10, 74)
}

test "a charger falls where it is if its desk is deleted or moved away" {
  var user = at_desk([charger(15, 10, 74)])
  expect has_row(user.press(each("x", "m↓↓↓↓↓↓↓\r")), "Cable", "no jumps")
  expect user.last_piece() == charger(15, 10, 0)
}

test "a charger falls when its desk is made lower, but doesn't rise when it's made higher" {
  var user = at_desk([charger(15, 10, 74)])
  _ = user.press("e↓↓72\r")
  expect user.last_piece() == charger(15, 10, 72)
  expect has_row(user.press("ue↓↓76\r"), "Cable", "buried?")
  expect user.last_piece() == charger(15, 10, 74)
}

test "a plant falls onto the stool under the desk, and a basket goes on hanging" {
  stool = piece(:furniture, (14, 7, 4, 4), 0, 40)
  plant = piece(:plant, (15, 8, 2, 2), 74, 104)
  basket = Piece { ..piece(:plant, (19, 8, 2, 2), 150, 180), name: "Basket" }
  var user = at_desk([stool, plant, basket])
  screen = user.press("x\t")
  expect user.state.study.plan.pieces == [stool, Piece { ..plant, low: 40, high: 70 }, basket]
  expect has_row(screen, "Plant", "1 jump") and has_row(screen, "Basket", "safe")
  expect screen.contains("It hangs in mid-air at 150 cm.")
}

test "a cable rests on a fence and falls when that's deleted, but a new one isn't laid on it" {
  cable = cable_at(10, 2, 100)
  on_floor = Piece { ..cable, low: 0, high: 0 }
  var user = Driver(usual_room([piece(:fence, (10, 0, 1, 10), 0, 100), cable]))
  expect has_row(user.press(""), "Cable", "safe") and not user.press("").contains("mid-air")
  expect has_row(user.press("x"), "Cable", "no jumps") and user.last_piece() == on_floor
  expect has_row(user.press("uc\r\r"), "Cable 2", "no jumps")
  expect user.state.study.plan.pieces[1..] == [cable, Piece { ..on_floor, name: "Cable 2", y: 5 }]
}

test "heights that are typed in a hazard's own form are kept" {
  var user = at_charger()
  expect user.press("e↓90↓95\r").contains("It hangs in mid-air at 90 cm.")
  expect user.last_piece() == Piece { ..charger(15, 10, 90), high: 95 }
}

test "a charger that's shortened off its desk falls, unless its height is typed as well" {
  var user = at_desk([charger(9, 6, 74)])
  _ = user.press("e↓↓↓10\r")
  expect user.last_piece() == Piece { ..charger(9, 6, 0), width: 1 }
  _ = user.press("ue↓74↓↓10\r")
  expect user.last_piece() == Piece { ..charger(9, 6, 74), width: 1 }
}

test "a charger that hangs when the plan is opened stays there, and its route text says so" {
  var user = at_desk([charger(15, 15, 74)])
  expect user.press("").contains("It hangs in mid-air at 74 cm.")
  _ = user.press("x")
  expect user.last_piece() == charger(15, 15, 74)
}

// A random room with unique names, and a plant over each piece. Most of the plants rest.
fn planted_room(seed: u64) -> Plan {
  var drawn = helpers.uneven_plan(seed), rng = random.new(seed)
  slow = Model.new(drawn)
  for part in copy drawn.pieces {
    plant = piece(:plant, (part.x, part.y, min(part.width, 2), 1), 60, 65)
    drawn.pieces.insert(
      rng.below(drawn.pieces.size),
      if rng.below(4) == 0 { plant } else { slow.dropped(plant) },
    )
  }

  for index in 0..drawn.pieces.size { drawn.pieces[index].name = "P{index}" }
  drawn
}

// The keys for some change to the selected piece, which is of `kind`, and whether they type its
// heights.
fn random_change(edit rng: random.Rng, kind: Kind) -> (Text, Bool) {
  var arrows = ""
  for _ in 0..rng.below(6) { arrows.push_char("←↑→↓".char_list()[rng.below(4)]) }
  to_depth = if kind is :pen | :fence { "↑↑" } else { "↑" }
  match rng.below(8) {
    0 | 1 => ("m{arrows}\r", false)
    2 => ("x", false)
    3 => ("o", false)
    4 => ("e{to_depth}{10 + 10 * rng.below(3)}↑{10 + 10 * rng.below(3)}\r", false)
    5 => ("e↓{1 + rng.below(30)}↓{30 + 10 * rng.below(3)}\r", true)
    6 => ("{"fhtpnw".char_list()[rng.below(6)]}{arrows}\r\r", false)
    else => ("s↓↓{70 + rng.below(40)}\r", false)
  }
}

test "after any change, what rested has fallen until it rests, and no other hazard has moved" {
  set_time_limit(120s)
  var falls = 0
  for seed in 0..100 {
    var user = Driver(planted_room(u64(seed))), rng = random.new(u64(seed))
    for _ in 0..12 {
      before = copy user.state.study.plan
      target = before.pieces[rng.below(before.pieces.size)]
      (user.state.x, user.state.y, user.state.layer) = (target.x, target.y, rng.below(3))
      Piece { name: selected, kind, .. } =
        before.pieces[user.state.selected() else panic("the target is there")]
      (keys, types_heights) = random_change(edit rng, kind)
      _ = user.press(keys + "⎋")
      after = copy user.state.study.plan
      (earlier, later) = (Model.new(before), Model.new(after))
      for was in before.pieces.filter(part => part.kind.is_hazard) {
        now = after.pieces.first_where(part => part.name == was.name) else continue
        if was.name == selected and types_heights {
          expect after == before or keys == "e↓{now.low}↓{now.high}\r"
          continue
        }

        held = Piece {
          ..if was.name == selected { now } else { was },
          low: was.low,
          high: was.high,
        }

        expect now == if earlier.rests(was) { later.dropped(held) } else { held }
        if now != held { falls += 1 }
      }

      if after != before and rng.below(2) == 0 {
        _ = user.press("u")
        expect user.state.study.plan == before
      }

      if user.state.study.plan.pieces.is_empty() { break }
    }
  }

  // The changes have to be varied enough to mean something.
  expect falls >= 100
}
