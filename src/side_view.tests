import ./driver { Driver }
import ./example
import ./helpers { piece, room_with, solid }

test "the side view shows him going over a fence and under a sofa" {
  pieces = [
    piece(:fence, (2, 0, 1, 1), 0, 45),
    piece(:furniture, (5, 0, 3, 1), 15, 60),
    piece(:cable, (7, 0, 1, 1), 0, 0),
  ]
  var user = Driver(room_with(8, 1, pieces))
  space = World.of(user.state.study.plan)
  frame = draw(space, pieces, pieces[2], user.state.chosen_trail(), 0, 26, 7)
  expect frame.text().lines().map(line => copy line.trim_end()) == [
    "",
    " 45     *******    ░░░░░░░",
    "      ↑   ##   ↓   ░░░░░░░",
    "      ↑   ##   ↓   ░░░░░░░",
    "  0 R•••  ##   1•••••••••~",
    "    ██████████████████████",
    "          Fence  Furniture",
  ]
}

test "v shows the side view, but the map while drawing or if there's no route" {
  var user = Driver(example.living_room())
  expect user.press("v").contains("↓") and not user.press("f").contains("↓")
  expect user.press("⎋").contains("↓") and not user.press("\t\t\t").contains("↓")
}

test "j acts out the route to its end, and any key stops it" {
  var user = Driver(example.living_room())
  _ = user.press("{each("", "v")}j")
  for at in 0..user.state.chosen_trail().size {
    expect user.state.replay == at
    user.session.advance(90ms)
    _ = user.press("")
  }

  expect user.state.replay is none
  expect user.press("j\t\t\tj").contains("There's no route to follow.")
    and user.state.replay is none
}

test "the side view shows a fence standing on the roof of a tunnel that goes through it" {
  pieces = [
    Piece { ..piece(:tunnel, (2, 0, 3, 1), 15, 30), opening: :east },
    piece(:fence, (3, 0, 1, 1), 0, 100),
    piece(:cable, (7, 0, 1, 1), 0, 0),
  ]
  var user = Driver(room_with(8, 1, pieces))
  expect not user.state.chosen_trail().is_empty()
  space = World.of(user.state.study.plan)
  frame = draw(space, pieces, pieces[2], user.state.chosen_trail(), 0, 28, 7)
  expect frame.text().lines().map(line => copy line.trim_end()) == [
    "             ###",
    "             ###",
    "             ###",
    "          =========",
    "  0 R••••••••••••••••••••••~",
    "    ████████████████████████",
    "          Tunnel",
  ]
}

test "the side view shows a solid board in front of the bars that it's on" {
  fences: List<Piece> = [
    piece(:fence, (2, 0, 1, 1), 0, 45),
    solid(piece(:fence, (2, 0, 1, 1), 0, 15)),
  ]
  pieces = each(fences, fences.reversed()) + [piece(:cable, (7, 0, 1, 1), 0, 0)]
  var user = Driver(room_with(8, 1, pieces))
  space = World.of(user.state.study.plan)
  frame = draw(space, pieces, pieces[2], user.state.chosen_trail(), 0, 26, 7)
  expect frame.text().lines()[1..5].map(line => copy line.trim_end())
    == [" 45     *******", "      ↑   ##   ↓", "      ↑   ##   ↓", "  0 R•••  ▓▓   1•••••••••~"]
}
