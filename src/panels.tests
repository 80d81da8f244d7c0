import random
import ./helpers { piece, room_with, solid }
import ./plan { Kind }

// Each height, and how many 60 cm panels it takes.
fn counts(pieces: [Piece]) -> List<(Int, Int)> {
  panels_needed(room_with(40, 40, pieces)).map(order => (Int(order.height), order.panels()))
}

test "each side of a pen is built from whole panels" {
  expect counts([piece(:pen, (5, 5, 18, 12), 0, 80)]) == [(80, 10)]
  expect counts([piece(:pen, (5, 5, 19, 13), 0, 80)]) == [(80, 14)]
  expect counts([piece(:furniture, (5, 5, 19, 13), 0, 80)]) == []
}

test "a side against a wall needs no panels" {
  expect counts([piece(:pen, each((0, 0, 18, 12), (22, 28, 18, 12)), 0, 80)]) == [(80, 5)]
  expect counts([piece(:pen, (5, 5, 18, 12), 0, 80), piece(:wall, (4, 0, 1, 40), 0, 0)])
    == [(80, 8)]
}

test "a shared side is bought once, at the greater height" {
  pens = [piece(:pen, (0, 0, 6, 12), 0, 60), piece(:pen, (7, 0, 6, 12), 0, 90)]

  // The taller pen's south side is 70 cm, since it takes in the corner between them.
  expect counts(each(pens, pens.reversed())) == [(90, 6), (60, 1)]
}

test "fences that continue each other share panels, and ones that cross don't" {
  expect counts([piece(:fence, (0, 5, 3, 1), 0, 80), piece(:fence, (3, 5, 3, 1), 0, 80)])
    == [(80, 1)]
  expect counts([piece(:fence, (0, 5, 6, 1), 0, 80), piece(:fence, (3, 2, 1, 6), 0, 80)])
    == [(80, 2)]
}

test "a pen's side and the fence that carries on from it reach from wall to wall" {
  pieces = [piece(:pen, (0, 0, 18, 12), 0, 80), piece(:fence, (19, 12, 18, 1), 0, 80)]
  lengths = panels_needed(room_with(37, 20, pieces)).flat_map(order => order.lengths)
  expect lengths.map(length => (Int(length.cm), Int(length.panels))).sorted()
    == [(120, 2), (370, 7)]
}

test "pens need the corners where they touch, and no others" {
  first = piece(:pen, (2, 2, 6, 6), 0, 80)
  expect counts([first, piece(:pen, (10, 2, 6, 6), 0, 70)]) == [(80, 6), (70, 6)]
  expect counts([first, piece(:pen, (11, 2, 6, 6), 0, 70)]) == [(80, 4), (70, 4)]
}

test "a wall saves only the squares that it stands on, and nothing else saves any" {
  fence = each(piece(:fence, (2, 5, 12, 1), 0, 80), piece(:fence, (5, 2, 1, 12), 0, 80))
  beside = each((0, 4, 20, 1), (0, 6, 20, 1), (4, 0, 1, 20), (6, 0, 1, 20))
  if not piece(:wall, beside, 0, 0).area().overlaps(fence.area()) {
    expect counts([fence, piece(:wall, beside, 0, 0)]) == [(80, 2)]
  }

  cover = each(Kind.furniture, Kind.hideout, Kind.tunnel, Kind.cable, Kind.plant)
  expect counts([fence, piece(cover, (0, 0, 20, 20), 0, 90)]) == [(80, 2)]
  expect counts([fence, piece(:wall, (0, 0, 20, 20), 0, 0)]) == []
}

// Each length's kind and centimetres, as they're listed.
fn lengths(pieces: [Piece]) -> List<Text> {
  panels_needed(room_with(40, 40, pieces)).flat_map(order => {
    order.lengths.map(length => "{order.fencing.name} {length.cm}")
  })
}

test "a length ends where the kind changes, and a line that both share is bought in both" {
  fence = piece(:fence, (0, 5, 3, 1), 0, 80)
  expect lengths([solid(fence), Piece { ..fence, x: 3, width: 2 }]) == ["bars 20", "solid 30"]
  expect lengths([solid(fence), Piece { ..fence, x: 1, width: 4 }]) == ["bars 40", "solid 30"]
}

test "a pen takes in its corner whichever kind lies beyond it" {
  (pen, fence) = (piece(:pen, (0, 0, 18, 12), 0, 80), piece(:fence, (19, 12, 5, 1), 0, 80))
  expect lengths([pen, solid(fence)]) == ["bars 120", "bars 190", "solid 50"]
  expect lengths([solid(pen), fence]) == ["bars 50", "solid 120", "solid 190"]
}

// A small room that's crowded with pens, fences, walls and other things.
fn fenced_plan(seed: u64) -> Plan {
  var rng = random.new(seed), drawn = room_with(9, 7, [])
  drawn.panel_width = 1 + rng.below(70)
  for _ in 0..rng.below(9) {
    kinds = if rng.below(3) == 0 {
      Kind.all.filter(_ => true)
    } else {
      [Kind.pen, :fence, :fence, :wall]
    }

    kind = kinds[rng.below(kinds.size)]
    (x, y) = (rng.below(9), rng.below(7))
    var width = 1 + rng.below(9 - x), depth = 1 + rng.below(7 - y)
    if kind is :fence | :wall and not (kind is :wall and rng.below(4) == 0) {
      if rng.below(2) == 0 { width = 1 } else { depth = 1 }
    }

    drawn.pieces.push(piece(kind, (x, y, width, depth), 0, 79 + rng.below(3)))
  }

  // Half of the rooms have both kinds of fence.
  if seed % 2 == 1 {
    for edit part in drawn.pieces { part.fencing = Fencing.all[rng.below(2)] }
  }

  drawn
}

// Whether the map shows fence on a square. This, `slow_height` and `slow_list` are written from
// NOTES.md, and call none of the program's code.
fn shows_fence(drawn: Plan, x: Int, y: Int) -> Bool {
  if not (0 <= x < drawn.room.width and 0 <= y < drawn.room.depth) { return false }
  var is_shown = false
  for part in drawn.pieces {
    across = max(part.x - x, x + 1 - part.x - part.width)
    squares_away = max(across, max(part.y - y, y + 1 - part.y - part.depth))
    if part.kind is :wall and squares_away <= 0 { return false }
    if part.kind is :fence and squares_away <= 0 { is_shown = true }
    if part.kind is :pen and squares_away == 1 { is_shown = true }
  }

  is_shown
}

// The height of one kind of fence that a square needs in one direction, or 0.
fn slow_height(drawn: Plan, fencing: Fencing, x: Int, y: Int, runs_east: Bool) -> Int {
  var height = 0
  for part in drawn.pieces {
    is_in_columns = part.x <= x < part.x + part.width
    is_in_rows = part.y <= y < part.y + part.depth
    if part.kind is :wall and is_in_columns and is_in_rows { return 0 }
    is_there = match part.kind {
      :fence => is_in_columns and is_in_rows and runs_east == (part.depth == 1)
      :pen if runs_east => (y == part.y - 1 or y == part.y + part.depth)
        and (is_in_columns
          or (x == part.x - 1 and shows_fence(drawn, x - 1, y))
          or (x == part.x + part.width and shows_fence(drawn, x + 1, y)))
      :pen => (x == part.x - 1 or x == part.x + part.width)
        and (is_in_rows
          or (y == part.y - 1 and shows_fence(drawn, x, y - 1))
          or (y == part.y + part.depth and shows_fence(drawn, x, y + 1)))
      else => false
    }

    if is_there and part.fencing == fencing { height = max(height, part.high) }
  }

  height
}

// The height, length and panels of each length of one kind, found by reading along every row and
// column.
fn slow_list(drawn: Plan, fencing: Fencing) -> List<(Int, Int, Int)> {
  (width, depth) = (drawn.room.width, drawn.room.depth)
  rows =
    List.filled_by(depth, y => List.filled_by(width, x => slow_height(drawn, fencing, x, y, true)))
  columns =
    List.filled_by(width, x => List.filled_by(depth, y => slow_height(drawn, fencing, x, y, false)))
  var lengths = List<(Int, Int, Int)>()
  for line in rows + columns {
    for same in line.chunks_by(height => height) {
      var panels = 0
      while panels * drawn.panel_width < 10 * same.size { panels += 1 }
      if same[0] > 0 { lengths.push((same[0], 10 * same.size, panels)) }
    }
  }

  lengths.sorted()
}

test "random pens, fences and walls need just what reading along each row and column finds" {
  fencing = each(Fencing.all)
  for seed in 0..3000 {
    drawn = fenced_plan(u64(seed))
    drawn.check()
    whole_list = panels_needed(drawn)
    expect whole_list.map(order => -order.height).is_sorted()
    orders = whole_list.filter(order => order.fencing == fencing)
    expected = slow_list(drawn, fencing)
    expect orders
        .flat_map(order => {
          order.lengths.map(length => (Int(order.height), Int(length.cm), Int(length.panels)))
        })
        .sorted()
      == expected

    // There's one order for each height, from the tallest down.
    expect orders.map(order => (Int(order.height), order.panels()))
      == [81, 80, 79]
        .map(
          height => (height, expected.sum(length => if length.0 == height { length.2 } else { 0 }))
        )
        .filter(order => order.1 > 0)
  }
}

type Small = Int where 1 <= it <= 12

test "at each height, there's enough panel for all the fence that's drawn that tall" (
  fences: List<(Small, Small, Small, Small)>,
  panel_width: PositiveCm,
) {
  pieces = fences.map(((x, y, width, height)) => piece(:fence, (x, y % 3, width, 1), 0, height))
  orders = panels_needed(Plan { ..room_with(40, 40, pieces), panel_width })
  for height in 1..=12 {
    tall_enough = pieces.filter(fence => fence.high >= height)
    squares = Set.of(tall_enough.flat_map(fence => fence.area().squares())).size
    bought = orders.filter(order => order.height >= height)
    expect bought.sum(order => order.lengths.sum(length => length.cm)) == 10 * squares
    expect bought.sum(order => order.panels()) * panel_width >= 10 * squares
  }
}
