import ./helpers { cable_at, piece, room_with }

fn findings_in(pieces: [Piece]) -> List<Finding> {
  space = World.of(room_with(20, 5, pieces))
  find_escapes(search.explore(space, space.places_at(0, 0)[0]), pieces)
}

// The jumps to each hazard, which are none if it's safe.
fn jumps_to_hazards(pieces: [Piece]) -> List<Int?> {
  findings_in(pieces).map(finding => finding.route.map(route => route.jumps()))
}

test "a cable under the sofa and a plant on its seat are reached separately" {
  cable = cable_at(6, 2)
  expect jumps_to_hazards([
    piece(:furniture, (5, 1, 3, 3), 10, 45),
    cable,
    piece(:plant, (6, 2, 1, 1), 45, 70),
  ]) == [0, 1]
  expect jumps_to_hazards([
    piece(:furniture, (5, 1, 3, 3), 9, 45),
    cable,
    piece(:plant, (6, 2, 1, 1), 45, 70),
  ]) == [none, 1]
  expect jumps_to_hazards([
    piece(:furniture, (5, 1, 3, 3), 50, 51),
    cable,
    piece(:plant, (6, 2, 1, 1), 51, 70),
  ]) == [0, none]
}

test "he goes from a stool to a chair to the table" {
  stool = piece(:furniture, (2, 0, 2, 2), 0, 30)
  chair = piece(:furniture, (7, 3, 2, 2), 60, 70)
  desk = piece(:furniture, (13, 0, 5, 5), 110, 115)
  plant = piece(:plant, (17, 0, 1, 1), 115, 140)
  expect jumps_to_hazards([stool, chair, desk, plant]) == [3]
  expect jumps_to_hazards([each(stool, chair), desk, plant]) == [none]
}

test "a cable that hangs above him takes a leap" {
  expect jumps_to_hazards([piece(:cable, (3, 3, 1, 1), 9, 90)]) == [0]
  expect jumps_to_hazards([piece(:cable, (3, 3, 1, 1), each(10, 59), 90)]) == [1]
  expect jumps_to_hazards([piece(:cable, (3, 3, 1, 1), 60, 90)]) == [none]
}

test "a long cable is listed once, by its end that takes fewest jumps" {
  pieces = [piece(:furniture, (1, 0, 15, 2), 0, 20), piece(:cable, (1, 0, 19, 1), 0, 20)]
  [Finding { piece: 1, route: some(route) }] = findings_in(pieces) else panic("one route")
  expect route.jumps() == 0 and route.end == Place { x: 16, y: 0, z: 0 }
}

test "two hazards with one name in one place are both listed, even where he starts" {
  cable = cable_at(0, 0)
  expect jumps_to_hazards([cable, cable]) == [0, 0]
  expect findings_in([]).is_empty()
}

test "a tunnel takes him through a gap in the fence" {
  fences = [piece(:fence, (8, 0, 1, 2), 0, 99), piece(:fence, (8, 3, 1, 2), 0, 99)]
  cable = cable_at(19, 0)
  expect jumps_to_hazards(
    fences + [Piece { ..piece(:tunnel, (6, 2, 5, 1), 15, 99), opening: :east }, cable]
  ) == [0]
  expect jumps_to_hazards(
    fences + [Piece { ..piece(:hideout, (6, 2, 5, 1), 15, 99), opening: :west }, cable]
  ) == [none]
}
