import ./helpers { piece, room_with, uneven_plan }

fn problem_with(added: Piece) -> Text {
  room_with(10, 10, [added]).check() catch e { return e.message }
  ""
}

test "a piece may touch the walls and the ceiling, but not pass them" {
  expect problem_with(piece(:furniture, (0, 0, 10, 10), 0, 250)) == ""
  expect problem_with(piece(:furniture, each((1, 0, 10, 1), (0, 9, 1, 2)), 0, 40))
    == "Furniture would stick out of the room."
  expect problem_with(piece(:plant, (0, 0, 1, 1), 0, 251))
    == "Plant would be higher than the ceiling."
}

test "measurements have to make sense for the kind of piece" {
  expect problem_with(piece(each(Kind.furniture, Kind.hideout, Kind.tunnel), (0, 0, 2, 2), 40, 40))
    .ends_with("needs a top that's above the gap beneath it.")
  expect problem_with(piece(:pen, (0, 0, 2, 2), 0, 0)) == "Pen needs a height."
  expect problem_with(piece(:fence, (0, 0, 2, 2), 0, 60)) == "Fence has to be a straight line."
  expect problem_with(piece(:cable, (0, 0, 2, 1), 5, 4))
    == "Cable has its highest point below its lowest."
  expect problem_with(piece(:cable, (0, 0, 2, 1), 5, 5)) == ""
  expect problem_with(Piece { ..piece(:wall, (0, 0, 1, 1), 0, 0), name: " " })
    == "Every piece needs a name."
}

test "a plan reads back as it was saved, unless it's invalid" (pieces: List<Piece>) {
  saved = room_with(max_squares, max_squares, pieces)
  saved.check() catch _ {
    expect Plan.from_json(saved.to_json()) fails Invalid { .. }
    return
  }

  expect Plan.from_json(saved.to_json()) == saved
}

test "every part of a valid plan reads back, whatever its pieces are called" (
  seed: u64,
  name: Text,
  panel_width: PositiveCm,
) {
  var saved = Plan { ..uneven_plan(seed, scale: 4), panel_width }
  saved.pieces[0].name = "Öhr \"{name}\""
  expect Plan.from_json(saved.to_json()) == saved
}

test "a damaged file is refused" {
  saved = Plan.new().to_json()
  expect Plan.from_json(saved) == Plan.new()
  damaged = each(
    saved.replace(`"x": 2`, `"x": 40`),
    saved.replace(`"smallest_gap": 9`, `"smallest_gap": 0`),
    saved.replace(`"x": 2`, `"x": 2, "ears": 2`),
    saved.replace("}", ""),
  )
  expect Plan.from_json(damaged) fails Invalid { .. }
}
