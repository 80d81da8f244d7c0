import unicode
import ./driver { Driver }
import ./helpers { cable_at, piece, room_with, solid }
import ./plan { Plan }

fn sofa_behind_fence() -> Plan {
  room_with(10, 2, [
    piece(:fence, (3, 0, 1, 2), 0, 40),
    piece(:furniture, (6, 1, 4, 1), 12, 55),
    cable_at(9, 1),
  ])
}

fn picture(state: App, columns: Size, rows: Size) -> List<Text> {
  draw(state, columns, rows).text().lines().map(line => copy line)
}

test "the map shows where he walks, where he jumps and what he goes under" {
  expect picture(App { ..App.new(sofa_behind_fence()), x: 0, y: 1 }, 22, 4) == [
    "██████████████████████",
    "█R·●·*·*#1:●:●:●:●:::█",
    "█[]····##::::Furnit○~█",
    "██████████████████████",
  ]
}

test "a room that doesn't fit close up is shown from afar" {
  expect picture(App { ..App.new(sofa_behind_fence()), x: 1, y: 1 }, 12, 3)
    == ["████████████", "█R▄**1●●●●○█", "████████████"]
}

test "the map scrolls to keep the cursor in view" {
  for (x, y) in [(0, 0), (99, 0), (50, 50), (99, 99)] {
    state = App { ..App.new(room_with(100, 100, [])), x, y }
    expect draw(state, 30, 10).text().contains(if y % 2 == 0 { "▀" } else { "▄" })
    expect draw(App { ..state, is_zoomed: true }, 30, 10).text().contains("[]")
  }
}

test "the cursor tells the floor under a sofa from its seat, and stops at the walls" {
  var user = Driver(sofa_behind_fence())
  expect user.press("→→→→→→↓↓")
    .contains("90, 10 cm  the floor under Furniture: 1 jump | Furniture: out of reach")
}

test "d shows his longest runs, at home and beyond" {
  state = App { ..App.new(sofa_behind_fence()), x: 0, y: 1, shows_runs: true }
  expect picture(state, 22, 4)[1] == "█R·30»·##»:»:60»:»:»:█"
}

test "the map tells solid fences from barred ones, and g brings out a board at the foot of one" {
  fence = piece(:fence, (2, 0, 1, 1), 0, 90)
  pieces: List<Piece> = [
    fence,
    solid(Piece { ..fence, high: 30 }),
    Piece { ..fence, x: 4 },
    solid(Piece { ..fence, x: 4 }),
    solid(piece(:pen, (7, 0, 1, 1), 0, 90)),
  ]
  state = App { ..App.new(room_with(10, 1, each(pieces, pieces.reversed()))), x: 9 }
  expect picture(state, 22, 3)[1] == "█R···##  ▓▓  ▓▓  ▓▓[]█"
  expect picture(App { ..state, shows_floor: true }, 22, 3)[1] == "█R···▓▓  ▓▓  ▓▓  ▓▓[]█"
}

test "the map shows where he stands up and which way he stretches, and him doing it" {
  var drawn =
    room_with(7, 7, [piece(:pen, (2, 2, 3, 3), 0, 90), piece(:plant, (6, 3, 1, 1), 20, 30)])
  drawn.rabbit = plan.Rabbit { ..Plan.new().rabbit, x: 3, y: 3 }
  var state = App { ..App.new(drawn), x: 0, y: 0 }
  expect picture(state, 16, 9)[4] == "█  ##··R·▲·→#→♣█"
  expect [1, 2, 3, 4].map(at => picture(App { ..state, replay: at }, 16, 9)[4]) == [
    "█  ##··●·R·→#→♣█",
    "█  ##··●·▲·→#→♣█",
    "█  ##··●·▲·═#→♣█",
    "█  ##··●·▲·═#═♣█",
  ]

  for (x, y, arrow, nose) in [(3, 0, "↑", "║"), (3, 6, "↓", "║"), (0, 3, "←", "═")] {
    (drawn.pieces[1].x, drawn.pieces[1].y) = (x, y)
    state = App { ..App.new(drawn), x: 0, y: 0 }
    expect picture(state, 16, 9)[y + 1].contains("{arrow}♣")
    expect picture(App { ..state, replay: 4 }, 16, 9)[y + 1].contains("{nose}♣")
  }
}

fn door_arrows(screen: Str) -> List<Char> {
  screen.char_list().filter(char => char is '▴' | '▸' | '▾' | '◂')
}

test "one arrow points in at a hideout's door, turns with it, and goes behind a fence" {
  var user = Driver(helpers.usual_room([piece(:hideout, (9, 4, 3, 3), 25, 28)]))
  expect picture(user.state, 42, 12)[7..9] == [
    "█··················^^^^^^················█",
    "█·····················▴··················█",
  ]
  expect door_arrows(user.press("")) == ['▴']
  for arrow in "▸▾◂▴".chars { expect door_arrows(user.press("o")) == [arrow] }
  expect door_arrows(user.press("←↓↓n→→\r\r")).is_empty()
}

// The screen at 80 by 24, with the pieces in either order and with g on or off.
fn screen_of(width: plan.Squares, depth: plan.Squares, pieces: List<Piece>) -> Text {
  var user = Driver(room_with(width, depth, each(pieces, pieces.reversed())))
  user.press(each("", "g"))
}

// The room's own north and south walls are two of these.
fn rows_of_wall(screen: Str) -> Size {
  screen.lines().count(line => line.starts_with("█".repeat(42)))
}

test "from afar, a wall shows in the cells that it shares with a sofa and a rug" {
  screen = screen_of(40, 32, [
    piece(:wall, (0, 11, 40, 1), 0, 0),
    piece(:furniture, (4, 3, 20, 8), 0, 45),
    piece(:furniture, (26, 5, 12, 6), 0, 1),
  ])
  expect rows_of_wall(screen) == 3
}

test "close up, a wall shows over a rug, a tunnel and a pen, and a carpet's name leaves a pen whole" {
  screen = screen_of(20, 16, [
    piece(:wall, (0, 3, 20, 1), 0, 0),
    piece(:furniture, (1, 1, 6, 5), 0, 1),
    piece(:tunnel, (10, 1, 2, 5), 18, 20),
    piece(:pen, (14, 4, 4, 4), 0, 80),
    piece(:pen, (6, 11, 4, 3), 0, 80),
    Piece { ..piece(:furniture, (1, 9, 14, 7), 0, 1), name: "Living room carpet" },
  ])
  expect rows_of_wall(screen) == 3
  expect screen.lines()[13..18].map(line => line.char_list()[5..29].map(char => "{char}").join(""))
    == [
      "░░░░░░############░░░░░░",
      "░░░░░░##░░░░░░░░##░░░░░░",
      "░░Livi## room ca##et 1░░",
      "░░░░░░##░░░░░░░░##░░░░░░",
      "░░░░░░############░░░░░░",
    ]
}

// What's in each cell of a row. A wide letter is in both of its cells.
fn cells_of(line: Str) -> List<Text> {
  unicode.graphemes(line)
    .list()
    .flat_map(letter => List.filled(tui.display_width(letter), "{letter}"))
}

// The pieces that have any part on some squares.
fn pieces_on(drawn: Plan, squares: Area) -> List<Piece> {
  drawn.pieces.filter(part => {
    areas: List<Area> = if part.kind is :pen { part.area().ring() } else { [part.area()] }
    areas.any(area => area.overlaps(squares))
  })
}

test "in random rooms, nothing that's drawn hides a wall, and only a piece as tall hides a fence" {
  set_time_limit(120s)
  names: List<Text> = [
    "Living room carpet",
    "客厅的大地毯",
    "a🐇🐇🐇🐇",
    "\u{301}e\u{301}",
    "a\tb",
    "S",
  ]
  for seed in 0..400 {
    var drawn = helpers.uneven_plan(u64(seed))
    drawn.pieces.retain(part => not part.kind.is_hazard)
    for index, edit part in drawn.pieces {
      part.name = names[(seed + index) % names.size]
      if part.kind is :wall { (part.low, part.high) = (0, 0) }
    }

    // The rabbit and the cursor show on top, in the first square.
    (drawn.rabbit.x, drawn.rabbit.y) = (0, 0)
    state = App { ..App.new(drawn), x: 0, y: 0, shows_floor: seed % 2 == 0 }
    for (across, down) in [(2, 1), (1, 2)] {
      (columns, rows) = (8 * across + 2, 6 / down + 2)
      for row, line in picture(state, columns, rows) {
        expect cells_of(line).size == columns
        for column, glyph in cells_of(line) {
          (x, y) = ((column - 1).floor_div(across), (row - 1) * down)
          if (x, y) == (0, 0) { continue }
          squares = Area { left: x, top: y, right: x + 1, bottom: y + down }
          here = pieces_on(drawn, squares)
          tallest = here.max_by(part => (part.high, part.kind is not :pen | :fence))
          if not drawn.room.area().contains(squares) or here.any(part => part.kind is :wall) {
            expect glyph == "█"
          } else if tallest?.kind is some(:pen | :fence) {
            expect glyph == "#" or glyph == "▓"
          }
        }
      }
    }
  }
}

test "hazards, routes, runs, the rabbit and the cursor show on top of a wall" {
  pieces = [piece(:wall, (0, 1, 10, 1), 0, 0), piece(:cable, (3, 0, 2, 1), 0, 0)]
  state = App { ..App.new(room_with(10, 2, pieces)), x: 9, y: 0 }
  expect picture(state, 12, 3)[1] == "█R●●●~████▀█"
  expect picture(App { ..state, shows_runs: true }, 12, 3)[1] == "█R»»»100»»▀█"
}
