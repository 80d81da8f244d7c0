// Short ways to write plans in tests.
import ./plan { Cm, Kind, Piece, Plan, Position, Rabbit, Room, Squares }

// `at` is x, y, width and depth.
pub fn piece(kind: Kind, at: (Position, Position, Squares, Squares), low: Cm, high: Cm) -> Piece {
  Piece { name: kind.title, kind, x: at.0, y: at.1, width: at.2, depth: at.3, low, high }
}

// The rabbit starts in the north-west corner. He jumps 50 cm high and 60 cm far, and fits through
// 10 cm.
pub fn room_with(width: Squares, depth: Squares, pieces: [Piece]) -> Plan {
  Plan {
    room: Room { width, depth, ceiling: 250 },
    rabbit: Rabbit { x: 0, y: 0, jump_height: 50, jump_length: 60, smallest_gap: 10 },
    panel_width: 60,
    pieces: copy pieces,
  }
}
