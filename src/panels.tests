import ./helpers { piece, room_with }

// Each height, and how many 60 cm panels it takes.
fn counts(pieces: [Piece]) -> List<(Int, Int)> {
  panels_needed(room_with(40, 40, pieces)).map(order => (Int(order.height), order.panels()))
}

test "each side of a pen is built from whole panels" {
  expect counts([piece(:pen, (5, 5, 18, 12), 0, 80)]) == [(80, 10)]
  expect counts([piece(:pen, (5, 5, 19, 13), 0, 80)]) == [(80, 14)]
  expect counts([piece(:furniture, (5, 5, 19, 13), 0, 80)]) == []
}

test "a side against a wall needs no panels" {
  expect counts([piece(:pen, each((0, 0, 18, 12), (22, 28, 18, 12)), 0, 80)]) == [(80, 5)]
  expect counts([piece(:pen, (5, 5, 18, 12), 0, 80), piece(:wall, (4, 0, 1, 40), 0, 0)])
    == [(80, 8)]
}

test "a shared side is bought once, at the greater height" {
  pens = [piece(:pen, (0, 0, 6, 12), 0, 60), piece(:pen, (7, 0, 6, 12), 0, 90)]
  expect counts(each(pens, pens.reversed())) == [(90, 5), (60, 1)]
}

test "fences that continue each other share panels, and ones that cross don't" {
  expect counts([piece(:fence, (0, 5, 3, 1), 0, 80), piece(:fence, (3, 5, 3, 1), 0, 80)])
    == [(80, 1)]
  expect counts([piece(:fence, (0, 5, 6, 1), 0, 80), piece(:fence, (3, 2, 1, 6), 0, 80)])
    == [(80, 2)]
}

type Small = Int where 1 <= it <= 12

test "at each height, there's enough panel for all the fence that's drawn that tall" (
  fences: List<(Small, Small, Small, Small)>,
  panel_width: PositiveCm,
) {
  pieces = fences.map(((x, y, length, height)) => piece(:fence, (x, y % 3, length, 1), 0, height))
  orders = panels_needed(Plan { ..room_with(40, 40, pieces), panel_width })
  for height in 1..=12 {
    tall_enough = pieces.filter(fence => fence.high >= height)
    squares = Set.of(tall_enough.flat_map(fence => fence.area().squares())).size
    bought = orders.filter(order => order.height >= height)
    expect bought.sum(order => order.stretches.sum(stretch => stretch.cm)) == 10 * squares
    expect bought.sum(order => order.panels()) * panel_width >= 10 * squares
  }
}
