import ./helpers { piece, room_with, uneven_plan }
import ./model { Model }
import ./plan { Kind }

// The heights at which a rabbit who fits through `gap` can rest at a square.
fn levels(pieces: [Piece], x: Int, y: Int, gap: PositiveCm = 10) -> List<Int> {
  var drawn = room_with(10, 10, pieces)
  drawn.rabbit.smallest_gap = gap
  World.of(drawn).places_at(x, y).map(place => place.z)
}

test "the space under a sofa and its seat are two places, if he fits under it" {
  sofa = piece(:furniture, (2, 2, 4, 4), 10, 45)
  expect levels([sofa], 3, 3) == [0, 45]
  expect levels([sofa], 3, 3, gap: 11) == [45]
  expect levels([sofa], 6, 3) == [0]
}

test "each shelf with enough room above it is a place" {
  shelves = [(240, 241), (60, 62), (30, 32), (70, 72)].map(((low, high)) => {
    piece(:furniture, (0, 0, 2, 2), Cm(low), Cm(high))
  })

  expect levels(shelves, 0, 0) == [0, 32, 72]
}

test "he can't stand on a fence or a wall, or outside the room" {
  expect levels([piece(each(Kind.fence, Kind.wall), (3, 0, 1, 9), 0, 30)], 3, 3) == []
  expect levels([], 10, 3) == [] and levels([], 3, 10) == []
}

test "a pen's fence stands around its inside" {
  pen = piece(:pen, (2, 2, 3, 3), 0, 80)
  for x in 0..10 {
    for y in 0..10 {
      is_fence = max((x - 3).abs(), (y - 3).abs()) == 2
      expect levels([pen], x, y).is_empty() == is_fence
    }
  }
}

test "a large rabbit doesn't fit in a narrow slot or a narrow tunnel" {
  cabinet = piece(:furniture, (1, 0, 5, 10), 0, 90)
  expect levels([cabinet], 0, 3, gap: 10) == [0]
  expect levels([cabinet], 0, 3, gap: 11) == [90]

  tunnel = piece(:tunnel, (2, 2, 1, 6), 20, 22)
  expect levels([tunnel], 2, 4, gap: 10) == [0, 22]
  expect levels([tunnel], each(1, 2), 4, gap: 11) == [22]
}

test "in random rooms, a hazard is enclosed just when no centimetre of it is in the open" {
  for seed in 0..200 {
    drawn = uneven_plan(u64(seed))
    (space, slow) = (World.of(drawn), Model.new(drawn))

    // Whatever matters happens at the ends of a piece, or at the ceiling.
    heights = drawn.pieces.flat_map(part => [part.low, part.high]) + [drawn.room.ceiling]
    for part in drawn.pieces {
      for high in heights.filter(height => height >= part.low) {
        hazard = piece(:cable, (part.x, part.y, min(part.width, 2), 1), part.low, high)
        for tried in [hazard, Piece { ..hazard, low: high }] {
          expect space.encloses(tried) == slow.is_buried(tried)
        }
      }
    }
  }
}
