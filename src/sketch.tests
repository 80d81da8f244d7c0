import random
import ./area { Side }
import ./driver { Driver, has_row }
import ./helpers { cable_at, piece, room_with }
import ./moves
import ./world { Place, World }

// The cursor starts at square (5, 5).
fn in_empty_room() -> Driver { Driver(room_with(10, 10, [])) }

test "a piece is drawn from corner to corner, and then measured" {
  var user = in_empty_room()
  expect user.press("f←←↑").contains("Furniture: 30 × 20 cm")
  _ = user.press("\rSofa↓12↓40\r")
  expect user.state.study.plan.pieces
    == [Piece { name: "Sofa", kind: :furniture, x: 3, y: 4, width: 3, depth: 2, low: 12, high: 40 }]
}

test "every kind can be added as it's offered, and canceling adds nothing" {
  var user = in_empty_room()
  _ = user.press("f→⎋c\r⎋")
  expect user.state.study.plan.pieces.is_empty() and user.state.history.is_empty()
  for key in "fhtpnwcl".chars { _ = user.press("{key}\r\r") }
  expect user.state.study.plan.pieces.map(part => part.kind) == Kind.all
}

test "a cable lies on the furniture that it's drawn over, unless the map shows the floor" {
  var user = in_empty_room()
  screen = user.press("f→→\r\rc\r\rgc\r\r")
  expect has_row(screen, "Cable ", "1 jump") and has_row(screen, "Cable 2", "buried?")
}

test "a fence is straight, and a tunnel is open at the ends of its length" {
  var user = in_empty_room()
  _ = user.press("n→↑↑↑\r\rt←←\r\r")
  [fence, tunnel] = user.state.study.plan.pieces else panic("two pieces")
  expect fence.area() == Area { left: 5, top: 2, right: 6, bottom: 6 } and tunnel.opening is :east
}

test "he gets through a tunnel whose length was typed in" {
  // The tunnel fills the only way between two cupboards, and he can't jump onto it.
  var drawn = room_with(20, 10, [
    piece(:furniture, (10, 0, 6, 5), 0, 200),
    piece(:furniture, (10, 7, 6, 3), 0, 200),
    cable_at(19, 5),
  ])
  drawn.rabbit.jump_height = 15
  var user = Driver(drawn)
  screen = user.press("t\r↓↓↓60↓20\r")
  expect has_row(screen, "Cable", "no jumps") and screen.contains("going in Tunnel")
}

test "a tunnel opens as its file says, until its form is submitted" {
  tunnel = Piece { ..piece(:tunnel, (8, 0, 12, 10), 18, 20), opening: :south }
  saved = helpers.usual_room([tunnel, cable_at(15, 8)]).to_json()
  var user = Driver(Plan.from_json(saved))
  expect has_row(user.press(""), "Cable", "safe")  // Both of its ends are against the room's walls.

  screen = user.press("e\r")
  expect user.state.study.plan.pieces[0] == Piece { ..tunnel, opening: :east }
  expect has_row(screen, "Cable", "no jumps") and screen.contains("going in Tunnel")
  expect has_row(user.press("u"), "Cable", "safe")
}

// Whether he can walk in at the middle of one side of a tunnel that stands on its own.
fn can_enter(drawn: Plan, side: Side) -> Bool {
  tunnel = drawn.pieces[0].area()
  outside = tunnel.beside(side, 1)
  from = Place {
    x: (outside.left + outside.right) / 2,
    y: (outside.top + outside.bottom) / 2,
    z: 0,
  }

  moves.can_step(World.of(drawn), from, Place { ..from, x: from.x - side.dx, y: from.y - side.dy })
}

test "however a tunnel is drawn, resized and turned, it's open at its two ends and nowhere else" (
  seed: u64,
) {
  var user = Driver(room_with(40, 40, [])), rng = random.new(seed)
  (west, north) = (rng.below(4), rng.below(4))
  _ = user.press("t" + "←".repeat(west) + "↑".repeat(north) + "\r")
  for step in 0..6 {
    size = "↓↓↓{10 + 10 * rng.below(4)}↓{10 + 10 * rng.below(4)}\r"
    choices: List<Text> = if step == 0 { ["\r", size] } else { ["o", "e" + size] }
    _ = user.press(choices[rng.below(2)])
    drawn = user.state.study.plan
    tunnel = drawn.pieces[0]
    (user.state.x, user.state.y) = (tunnel.x, tunnel.y)

    open = Side.all.filter(side => can_enter(drawn, side))
    expect (open == [:east, :west] and tunnel.width >= tunnel.depth)
      or (open == [:north, :south] and tunnel.depth >= tunnel.width)
  }
}

fn bench(x: plan.Position, top: Cm = 45) -> Piece { piece(:furniture, (x, 0, 6, 4), 7, top) }

// Presses keys from 70, 0 on the first of two benches, and checks the cable that they draw.
fn expect_cable(second: Piece, keys: Str, height: Cm, verdict: Str) {
  var user = Driver(helpers.usual_room([bench(4), second]))
  (user.state.x, user.state.y) = (7, 0)
  screen = user.press(keys)
  cable = user.state.study.plan.pieces[2]
  expect (cable.low, cable.high) == (height, height) and has_row(screen, "Cable", verdict)
}

test "a cable that's drawn along two benches lies on the lower one" {
  expect_cable(bench(10, each(45, 120)), "c→→→→→\r\r", 45, "1 jump")
}

test "a new cable is on the floor if there's floor between the benches, or with g on" {
  expect_cable(bench(11), "c→→→→→\r\r", 0, "no jumps")
  expect_cable(bench(10), "gc→→→→→\r\r", 0, "safe")
}

test "a new cable goes by the size that's typed, unless a height is typed too" {
  expect_cable(bench(11), "c→→→→→\r↓↓↓30\r", 45, "1 jump")
  expect_cable(bench(11), "c\r↓↓↓60\r", 0, "no jumps")
  expect_cable(bench(11), "c\r↓45↓↓60\r", 45, "1 jump")
  expect_cable(bench(10), "c→→→→→\r↓0↓0\r", 0, "safe")
  expect_cable(bench(10), "gc\r↓↓↓60\r", 0, "safe")
}

test "a cable that's moved off a bench and back doesn't rise" {
  expect_cable(bench(10), "c\r\rm↓↓↓↓↓\rm↑↑↑↑↑\r", 0, "safe")
}

// The height of what's seen from above on a square, leaving out walls and fences.
fn highest_top(drawn: Plan, x: Int, y: Int) -> Int {
  space = World.of(drawn)
  List
      .filled_by(drawn.room.ceiling + 1, z => z)
      .last_where(z => space.is_grounded(Place { x, y, z }))
    else panic("there's a floor")
}

test "a new hazard lies in the open on some square and hangs over none, be its size drawn or typed" {
  set_time_limit(120s)
  var spanning = 0
  for seed in 0..300 {
    var rng = random.new(u64(seed)), drawn = helpers.uneven_plan(u64(seed))
    for x in 0..8 by 2 {
      drawn.pieces.push(piece(:furniture, (x, 0, 2, 1 + rng.below(6)), 5, 6 + rng.below(60)))
    }

    var user = Driver(drawn)
    (x, y, width, depth) = (rng.below(6), rng.below(5), 1 + rng.below(3), 1 + rng.below(2))
    (user.state.x, user.state.y) = (x, y)
    (key, tall) = if seed % 2 == 0 { ("c", 0) } else { ("l", 30) }
    _ = user.press(
      if seed % 3 == 0 {
        "{key}{"→".repeat(rng.below(3))}\r↓↓↓{10 * width}↓{10 * depth}\r"
      } else {
        "{key}{"→".repeat(width - 1)}{"↓".repeat(depth - 1)}\r\r"
      }
    )

    hazard = user.state.study.plan.pieces[drawn.pieces.size]
    expect (hazard.x, hazard.y, hazard.width, hazard.depth) == (x, y, width, depth)
    tops = hazard.area().squares().map(square => highest_top(drawn, square.0, square.1))
    expect tops.has(hazard.low) and tops.all(top => hazard.low <= top)
    expect hazard.high == min(hazard.low + tall, drawn.room.ceiling)
    if hazard.low > 0 and tops.any(top => top != hazard.low) { spanning += 1 }
  }

  // Enough of them have to lie across several tops.
  expect spanning >= 30
}
