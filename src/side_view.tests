import ./app { App }
import ./driver { Driver }
import ./example
import ./helpers { cable_at, piece, room_with, solid }
import ./plan { Plan }

// The side view of the route to the last piece, with him at the point `at` of its trail. Five rows
// are above the floor, and the names are below it.
fn whole_view(drawn: Plan, columns: Size, at: Size = 0) -> List<Text> {
  points = App.new(drawn).chosen_trail()
  hazard = drawn.pieces[drawn.pieces.size - 1]
  frame = draw(World.of(drawn), drawn.pieces, hazard, points, at, columns, 7)
  frame.text().lines().map(line => copy line.trim_end())
}

fn side_rows(drawn: Plan, columns: Size, at: Size = 0) -> List<Text> {
  copy whole_view(drawn, columns, at)[..5]
}

test "the side view shows him going over a fence and under a sofa" {
  pieces = [
    piece(:fence, (2, 0, 1, 1), 0, 45),
    piece(:furniture, (5, 0, 3, 1), 15, 60),
    cable_at(7, 0),
  ]
  expect whole_view(room_with(8, 1, pieces), 26) == [
    "",
    " 45     *******    ░░░░░░░",
    "      ↑   ##   ↓   ░░░░░░░",
    "      ↑   ##   ↓   ░░░░░░░",
    "  0 R•••  ##   1•••••••••~",
    "    ██████████████████████",
    "          Fence  Furniture",
  ]
}

test "v shows the side view, but the map while drawing or if there's no route" {
  var user = Driver(example.living_room())
  expect user.press("v").contains("↓") and not user.press("f").contains("↓")
  expect user.press("⎋").contains("↓") and not user.press("\t\t\t").contains("↓")
}

test "j acts out the route to its end, and any key stops it" {
  var user = Driver(example.living_room())
  _ = user.press("{each("", "v")}j")
  for at in 0..user.state.chosen_trail().size {
    expect user.state.replay == at
    user.session.advance(90ms)
    _ = user.press("")
  }

  expect user.state.replay is none
  expect user.press("j\t\t\tj").contains("There's no route to follow.")
    and user.state.replay is none
}

test "the side view shows a fence standing on the roof of a tunnel that goes through it" {
  pieces = [
    Piece { ..piece(:tunnel, (2, 0, 3, 1), 15, 30), opening: :east },
    piece(:fence, (3, 0, 1, 1), 0, 100),
    cable_at(7, 0),
  ]
  expect whole_view(room_with(8, 1, pieces), 28) == [
    "             ###",
    "             ###",
    "             ###",
    "          =========",
    "  0 R••••••••••••••••••••••~",
    "    ████████████████████████",
    "          Tunnel",
  ]
}

test "the side view shows a solid board in front of the bars that it's on" {
  fences: List<Piece> = [
    piece(:fence, (2, 0, 1, 1), 0, 45),
    solid(piece(:fence, (2, 0, 1, 1), 0, 15)),
  ]
  pieces = each(fences, fences.reversed()) + [cable_at(7, 0)]
  expect side_rows(room_with(8, 1, pieces), 26)[1..]
    == [" 45     *******", "      ↑   ##   ↓", "      ↑   ##   ↓", "  0 R•••  ▓▓   1•••••••••~"]
}

// He stands up, and stretches over a board and through the bars above it.
fn at_board(squares: plan.Squares) -> Plan {
  fence = piece(:fence, (squares - 2, 0, 1, 1), 0, 100)
  var drawn = room_with(squares, 1, [
    fence,
    solid(Piece { ..fence, high: 30 }),
    piece(:plant, (squares - 1, 0, 1, 1), 0, 50),
  ])

  (drawn.rabbit.standing_height, drawn.rabbit.stretch_length) = (40, 20)
  drawn
}

test "the side view shows him standing up and stretching, a point at a time as he's watched" {
  drawn = at_board(4)
  expect side_rows(drawn, 19) == [
    "             ###",
    " 33       ▲  ###",
    " 30       │→→→→→→→♣",
    "          │  ▓▓▓",
    "  0 R•••••│  ▓▓▓",
  ]
  expect side_rows(drawn, 19, at: 2) == [
    "             ###",
    " 33       R  ###",
    " 30       R→→→→→→→♣",
    "          R  ▓▓▓",
    "  0 ••••••R  ▓▓▓",
  ]
  expect side_rows(drawn, 19, at: 3)[2] == " 30       R═════→→♣"
  expect side_rows(drawn, 19, at: 4)[2] == " 30       R═══════♣"
}

test "standing and stretching still show at the end of a walk that's longer than the view is wide" {
  expect side_rows(at_board(200), 19) == [
    "               ##",
    " 33          ▲ ##",
    " 30          │→→→→♣",
    "             │ ▓▓",
    "  0 R••••••••│ ▓▓",
  ]
}

test "the side view shows him standing up with no stretch, and stretching from a leap" {
  var drawn = room_with(2, 1, [piece(:plant, (1, 0, 1, 1), 39, 90)])
  (drawn.rabbit.standing_height, drawn.rabbit.stretch_length) = (40, 20)
  expect side_rows(drawn, 13) == [
    "",
    " 40       ▲ ♣",
    "          │",
    "          │",
    "  0 R•••••│",
  ]

  drawn.pieces = [piece(:furniture, (1, 0, 1, 1), 0, 57), piece(:plant, (1, 0, 1, 1), 57, 90)]
  expect side_rows(drawn, 13) == [
    " 57    1→→→→♣",
    "    ↑     ░░░",
    "    ↑     ░░░",
    "    ↑     ░░░",
    "  0 R••   ░░░",
  ]
}

test "watching him shows him stand up and then stretch, slowly enough to be seen" {
  var user = Driver(at_board(4)), beats = Map<Int, Int>()
  _ = user.press("←←{each("", "v")}j")  // The cursor would hide his nose on the map.
  for _ in 0..30 {
    at = user.state.replay else break
    beats.increment(at)
    expect user.press("").contains("═") == (at >= 3)
    user.session.advance(90ms)
    _ = user.press("")
  }

  expect beats.values() == [1, 1, 5, 5, 5] and user.state.replay is none
}

// He stretches from a mat through bars, to a cable that's at `height`.
fn on_mat(squares: plan.Squares, top: plan.Cm, height: plan.Cm) -> Plan {
  var drawn = room_with(squares, 1, [
    piece(:furniture, (0, 0, squares - 2, 1), 0, top),
    piece(:fence, (squares - 2, 0, 1, 1), 0, 100),
    cable_at(squares - 1, 0, height),
  ])

  drawn.rabbit.stretch_length = 20
  drawn
}

test "the side view shows him lowering his nose, however little and however long the walk" {
  expect side_rows(on_mat(4, 1, 0), 19)[3..] == ["  1 R•••→→→→→→→→→→↓", "  0 ░░░░░░###     ~"]
  expect side_rows(on_mat(4, 1, 0), 19, at: 3)[3] == "  1 •••R════════→→↓"
  expect side_rows(on_mat(4, 1, 0), 19, at: 4)[3] == "  1 •••R══════════║"
  expect side_rows(on_mat(4, 10, 9), 19)[3] == "  9 R•••→→→→→→→→→↓~"
  expect side_rows(on_mat(200, 1, 0), 19)[3..] == ["  1 R••••••••→→→→→↓", "  0 ░░░░░░░░░##   ~"]
}
