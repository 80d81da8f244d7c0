// Short ways to write plans in tests.
import random
import ./area { Side }
import ./plan { Cm, Fencing, Kind, Piece, Plan, Position, Rabbit, Room, Squares }

// `at` is x, y, width and depth.
pub fn piece(kind: Kind, at: (Position, Position, Squares, Squares), low: Cm, high: Cm) -> Piece {
  Piece { name: kind.title, kind, x: at.0, y: at.1, width: at.2, depth: at.3, low, high }
}

pub fn solid(take fence: Piece) -> Piece { Piece { ..fence, fencing: :solid } }

// The rabbit starts in the north-west corner. He jumps 50 cm high and 60 cm far, and fits through
// 10 cm. He doesn't stand up or stretch.
pub fn room_with(width: Squares, depth: Squares, pieces: [Piece]) -> Plan {
  Plan {
    room: Room { width, depth, ceiling: 250 },
    rabbit: Rabbit {
      x: 0,
      y: 0,
      jump_height: 50,
      jump_length: 60,
      smallest_gap: 10,
      standing_height: 0,
      stretch_length: 0,
    },
    panel_width: 60,
    pieces: copy pieces,
  }
}

// A room of 200 by 100 cm. The rabbit starts at 10, 10, with the abilities that a new plan gives
// him.
pub fn usual_room(pieces: [Piece]) -> Plan {
  Plan { ..room_with(20, 10, pieces), rabbit: Rabbit { ..Plan.new().rabbit, x: 1, y: 1 } }
}

// This divides the usual room at 100 cm, and is too high for him to jump.
pub fn dividing_fence() -> Piece { piece(:fence, (10, 0, 1, 10), 0, 100) }

// A cable of one square.
pub fn cable_at(x: Position, y: Position, height: Cm = 0) -> Piece {
  piece(:cable, (x, y, 1, 1), height, height)
}

// The plan with a rabbit who only gets what he touches as he lies or leaps.
pub fn without_craning(drawn: Plan) -> Plan {
  Plan { ..drawn, rabbit: Rabbit { ..drawn.rabbit, standing_height: 0, stretch_length: 0 } }
}

// A small, crowded and valid plan, in which every height is a multiple of 5.
pub fn random_plan(seed: u64) -> Plan {
  var rng = random.new(seed), drawn = room_with(8, 6, [])
  drawn.room.ceiling = 70 + 5 * rng.below(8)
  drawn.rabbit = Rabbit {
    x: rng.below(7),
    y: rng.below(5),
    jump_height: 5 * rng.below(8),
    jump_length: 5 * rng.below(9),
    smallest_gap: 5 + 5 * rng.below(3),
  }

  for _ in 0..4 + rng.below(10) {
    kind = if rng.below(3) == 0 { Kind.furniture } else { Kind.all[rng.below(Kind.all.size)] }
    (x, y) = (rng.below(8), rng.below(6))
    width = 1 + rng.below(min(8 - x, 3))
    depth = if kind is :fence and width > 1 { 1 } else { 1 + rng.below(6 - y) }
    low = 5 * rng.below(7)
    high = low + 5 * rng.below(6) + if kind.is_hazard { 0 } else { 5 }
    drawn.pieces.push(Piece {
      ..piece(kind, (x, y, width, depth), low, high),
      opening: Side.all[rng.below(4)],
    })
  }

  for edit part in drawn.pieces { part.fencing = Fencing.all[rng.below(2)] }
  drawn.rabbit.standing_height = 5 * rng.below(8)
  drawn.rabbit.stretch_length = rng.below(51)
  drawn
}

// Such a plan with its heights multiplied by `scale`, which is at most 4. Each measurement is then
// moved by a centimetre or two, so that many things just fit or just don't.
pub fn uneven_plan(seed: u64, scale: Int = 1) -> Plan {
  var rng = random.new(~seed), drawn = random_plan(seed)
  drawn.room.ceiling = drawn.room.ceiling * scale + rng.below(5)
  edit rabbit = drawn.rabbit
  rabbit.jump_height = max(rabbit.jump_height * scale + rng.below(5) - 2, 0)
  rabbit.jump_length += rng.below(5)
  rabbit.smallest_gap += rng.below(5) - 2
  for edit part in drawn.pieces {
    part.low = max(part.low * scale + rng.below(5) - 2, 0)
    part.high =
      max(part.high * scale + rng.below(5) - 2, part.low + if part.kind.is_hazard { 0 } else { 1 })
  }

  drawn.rabbit.standing_height = min(drawn.rabbit.standing_height * scale + rng.below(5), 100)
  drawn
}

// A random room in which he's put on a mat, and most things are within a few centimetres of its
// top.
pub fn matted_plan(seed: u64) -> Plan {
  var rng = random.new(seed + 2), drawn = uneven_plan(seed)
  drawn.pieces.truncate(4)
  for edit part in drawn.pieces {
    part.low = rng.below(10)
    part.high = part.low + 1 + rng.below(8)
  }

  (drawn.rabbit.x, drawn.rabbit.smallest_gap) = (rng.below(3), 1 + rng.below(25))
  drawn.rabbit.stretch_length = min(rng.below(70), 50)
  drawn.pieces.push(piece(:furniture, (0, 0, 3 + rng.below(3), 6), 0, 1 + rng.below(14)))
  if seed % 3 != 0 { drawn.pieces.push(piece(:fence, (4, 0, 1, 6), 0, 65)) }
  for _ in 0..6 {
    (x, y, low) = (rng.below(8), rng.below(5), max(rng.below(12) - 5, 0))
    drawn.pieces.push(
      piece(:cable, (x, y, 1 + rng.below(min(8 - x, 3)), 1 + rng.below(2)), low, low + rng.below(3))
    )
  }

  drawn
}
