import ./driver { Driver }
import ./example
import ./helpers { piece, room_with, solid }

test "the side view shows him going over a fence and under a sofa" {
  pieces = [
    piece(:fence, (2, 0, 1, 1), 0, 45),
    piece(:furniture, (5, 0, 3, 1), 15, 60),
    piece(:cable, (7, 0, 1, 1), 0, 0),
  ]
  var user = Driver(room_with(8, 1, pieces))
  space = World.of(user.state.study.plan)
  frame = draw(space, pieces, pieces[2], user.state.chosen_trail(), 0, 26, 7)
  expect frame.text().lines().map(line => copy line.trim_end()) == [
    "",
    " 45     *******    ░░░░░░░",
    "      ↑   ##   ↓   ░░░░░░░",
    "      ↑   ##   ↓   ░░░░░░░",
    "  0 R•••  ##   1•••••••••~",
    "    ██████████████████████",
    "          Fence  Furniture",
  ]
}

test "v shows the side view, but the map while drawing or if there's no route" {
  var user = Driver(example.living_room())
  expect user.press("v").contains("↓") and not user.press("f").contains("↓")
  expect user.press("⎋").contains("↓") and not user.press("\t\t\t").contains("↓")
}

test "j acts out the route to its end, and any key stops it" {
  var user = Driver(example.living_room())
  _ = user.press("{each("", "v")}j")
  for at in 0..user.state.chosen_trail().size {
    expect user.state.replay == at
    user.session.advance(90ms)
    _ = user.press("")
  }

  expect user.state.replay is none
  expect user.press("j\t\t\tj").contains("There's no route to follow.")
    and user.state.replay is none
}

test "the side view shows a fence standing on the roof of a tunnel that goes through it" {
  pieces = [
    Piece { ..piece(:tunnel, (2, 0, 3, 1), 15, 30), opening: :east },
    piece(:fence, (3, 0, 1, 1), 0, 100),
    piece(:cable, (7, 0, 1, 1), 0, 0),
  ]
  var user = Driver(room_with(8, 1, pieces))
  expect not user.state.chosen_trail().is_empty()
  space = World.of(user.state.study.plan)
  frame = draw(space, pieces, pieces[2], user.state.chosen_trail(), 0, 28, 7)
  expect frame.text().lines().map(line => copy line.trim_end()) == [
    "             ###",
    "             ###",
    "             ###",
    "          =========",
    "  0 R••••••••••••••••••••••~",
    "    ████████████████████████",
    "          Tunnel",
  ]
}

test "the side view shows a solid board in front of the bars that it's on" {
  fences: List<Piece> = [
    piece(:fence, (2, 0, 1, 1), 0, 45),
    solid(piece(:fence, (2, 0, 1, 1), 0, 15)),
  ]
  pieces = each(fences, fences.reversed()) + [piece(:cable, (7, 0, 1, 1), 0, 0)]
  var user = Driver(room_with(8, 1, pieces))
  space = World.of(user.state.study.plan)
  frame = draw(space, pieces, pieces[2], user.state.chosen_trail(), 0, 26, 7)
  expect frame.text().lines()[1..5].map(line => copy line.trim_end())
    == [" 45     *******", "      ↑   ##   ↓", "      ↑   ##   ↓", "  0 R•••  ▓▓   1•••••••••~"]
}

// He stands up, and stretches over a board and through the bars above it.
fn at_board(squares: plan.Squares) -> Driver {
  fence = piece(:fence, (squares - 2, 0, 1, 1), 0, 100)
  var drawn = room_with(squares, 1, [
    fence,
    solid(Piece { ..fence, high: 30 }),
    piece(:plant, (squares - 1, 0, 1, 1), 0, 50),
  ])

  (drawn.rabbit.standing_height, drawn.rabbit.stretch_length) = (40, 20)
  Driver(drawn)
}

// The rows above the floor, when he's `to_go` points from the end of the route.
fn side_rows(user: Driver, to_go: Size, columns: Size) -> List<Text> {
  (drawn, points) = (user.state.study.plan, user.state.chosen_trail())
  hazard = drawn.pieces[drawn.pieces.size - 1]
  frame = draw(World.of(drawn), drawn.pieces, hazard, points, points.size - 1 - to_go, columns, 7)
  frame.text().lines()[..5].map(line => copy line.trim_end())
}

test "the side view shows him standing up and stretching, a point at a time as he's watched" {
  user = at_board(4)
  expect side_rows(user, 4, 19) == [
    "             ###",
    " 33       ▲  ###",
    " 30       │→→→→→→→♣",
    "          │  ▓▓▓",
    "  0 R•••••│  ▓▓▓",
  ]
  expect side_rows(user, 2, 19) == [
    "             ###",
    " 33       R  ###",
    " 30       R→→→→→→→♣",
    "          R  ▓▓▓",
    "  0 ••••••R  ▓▓▓",
  ]
  expect side_rows(user, 1, 19)[2] == " 30       R═════→→♣"
  expect side_rows(user, 0, 19)[2] == " 30       R═══════♣"
}

test "standing and stretching still show at the end of a walk that's longer than the view is wide" {
  expect side_rows(at_board(200), 200, 19) == [
    "               ##",
    " 33          ▲ ##",
    " 30          │→→→→♣",
    "             │ ▓▓",
    "  0 R••••••••│ ▓▓",
  ]
}

test "the side view shows him standing up with no stretch, and stretching from a leap" {
  var drawn = room_with(2, 1, [piece(:plant, (1, 0, 1, 1), 39, 90)])
  (drawn.rabbit.standing_height, drawn.rabbit.stretch_length) = (40, 20)
  expect side_rows(Driver(drawn), 2, 13) == [
    "",
    " 40       ▲ ♣",
    "          │",
    "          │",
    "  0 R•••••│",
  ]

  drawn.pieces = [piece(:furniture, (1, 0, 1, 1), 0, 57), piece(:plant, (1, 0, 1, 1), 57, 90)]
  expect side_rows(Driver(drawn), 2, 13) == [
    " 57    1→→→→♣",
    "    ↑     ░░░",
    "    ↑     ░░░",
    "    ↑     ░░░",
    "  0 R••   ░░░",
  ]
}

test "watching him shows him stand up and then stretch, slowly enough to be seen" {
  var user = at_board(4), beats = Map<Int, Int>()
  _ = user.press("←←{each("", "v")}j")  // The cursor would hide his nose on the map.
  for _ in 0..30 {
    at = user.state.replay else break
    beats.increment(at)
    expect user.press("").contains("═") == (at >= 3)
    user.session.advance(90ms)
    _ = user.press("")
  }

  expect beats.values() == [1, 1, 5, 5, 5] and user.state.replay is none
}

// He stretches from a mat through bars, to a cable that's at `height`.
fn on_mat(squares: plan.Squares, top: plan.Cm, height: plan.Cm) -> Driver {
  var drawn = room_with(squares, 1, [
    piece(:furniture, (0, 0, squares - 2, 1), 0, top),
    piece(:fence, (squares - 2, 0, 1, 1), 0, 100),
    piece(:cable, (squares - 1, 0, 1, 1), height, height),
  ])

  drawn.rabbit.stretch_length = 20
  Driver(drawn)
}

test "the side view shows him lowering his nose, however little and however long the walk" {
  expect side_rows(on_mat(4, 1, 0), 4, 19)[3..] == ["  1 R•••→→→→→→→→→→↓", "  0 ░░░░░░###     ~"]
  expect side_rows(on_mat(4, 1, 0), 1, 19)[3] == "  1 •••R════════→→↓"
  expect side_rows(on_mat(4, 1, 0), 0, 19)[3] == "  1 •••R══════════║"
  expect side_rows(on_mat(4, 10, 9), 4, 19)[3] == "  9 R•••→→→→→→→→→↓~"
  expect side_rows(on_mat(200, 1, 0), 200, 19)[3..]
    == ["  1 R••••••••→→→→→↓", "  0 ░░░░░░░░░##   ~"]
}
