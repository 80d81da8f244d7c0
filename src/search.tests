import ./helpers { piece, room_with }
import ./plan { Piece }

fn reach_in(pieces: [Piece]) -> Reach {
  space = World.of(room_with(20, 3, pieces))
  explore(space, space.places_at(0, 0)[0])
}

fn jumps_to(pieces: [Piece], x: Position, z: plan.Cm) -> Size? {
  reach_in(pieces).jumps_by_place().get(Place { x, y: 0, z })
}

test "he walks everywhere in an empty room" {
  jumps = reach_in([]).jumps_by_place()
  expect jumps.size == 60 and jumps.all((_, count) => count == 0)
}

test "a box lets him over a fence that's too high from the floor" {
  fence = piece(:fence, (10, 0, 1, 3), 0, 80)
  expect jumps_to([fence], 19, 0) is none
  expect jumps_to([fence, piece(:furniture, (5, 2, 1, 1), 0, 30)], 19, 0) == 2
  expect jumps_to([fence, piece(:furniture, (5, 2, 1, 1), 0, 29)], 19, 0) is none
  expect jumps_to([fence, piece(:furniture, (4, 2, 1, 1), 0, 30)], 19, 0) is none
}

test "he gets under a sofa whose seat is out of reach, and out on its other side" {
  sofa = piece(:furniture, (5, 0, 8, 3), 10, 55)
  expect jumps_to([sofa], 19, 0) == 0 and jumps_to([sofa], 8, 55) is none
}

test "a long walk around is better than one jump" {
  reach = reach_in([piece(:fence, (1, 0, 1, 2), 0, 20)])
  path = reach.path_to(reach.places.find(Place { x: 2, y: 0, z: 0 }) else panic("it's a place"))
  expect path.size == 6 and path.all(move => move.gait is :step)
}

test "of the ways with one jump, he takes the one with the shortest jump" {
  reach = reach_in([piece(:fence, (5, 0, 1, 3), 0, 20)])
  path = reach.path_to(reach.places.find(Place { x: 19, y: 0, z: 0 }) else panic("it's a place"))
  expect path.filter(move => move.gait is not :step)
    == [Move { from: Place { x: 4, y: 0, z: 0 }, to: Place { x: 6, y: 0, z: 0 }, gait: :jump(20) }]
}
