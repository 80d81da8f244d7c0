// A living room in Berlin. Its pen would hold the rabbit if his hideout weren't so near the fence.
import ./plan { Cm, Kind, Piece, Plan, Position, Squares }

// `at` is x, y, width and depth.
fn piece(
  name: Str,
  kind: Kind,
  at: (Position, Position, Squares, Squares),
  low: Cm,
  high: Cm,
) -> Piece {
  Piece { name, kind, x: at.0, y: at.1, width: at.2, depth: at.3, low, high, opening: :west }
}

pub fn living_room() -> Plan {
  Plan {
    ..Plan.new(),
    pieces: [
      piece("Pen", :pen, (0, 0, 18, 14), 0, 80),
      piece("Hideout", :hideout, (11, 8, 5, 4), 25, 28),
      piece("Tunnel", :tunnel, (1, 10, 7, 2), 16, 18),
      piece("Sofa", :furniture, (24, 0, 16, 8), 12, 45),
      piece("Backrest", :furniture, (24, 0, 16, 2), 45, 85),
      piece("Desk", :furniture, (27, 26, 13, 6), 70, 74),
      piece("Chair", :furniture, (31, 20, 5, 4), 42, 46),
      piece("Stand", :furniture, (19, 28, 5, 4), 0, 110),
      piece("TV bench", :furniture, (0, 28, 11, 4), 7, 45),
      piece("Books", :furniture, (0, 18, 5, 8), 0, 200),
      piece("Lamp cable", :cable, (32, 6, 8, 1), 0, 0),
      piece("Charger", :cable, (35, 30, 5, 1), 74, 74),
      piece("Monstera", :plant, (20, 30, 2, 2), 110, 170),
      piece("TV cable", :cable, (2, 31, 7, 1), 0, 0),
      piece("Ivy", :plant, (1, 22, 2, 2), 200, 220),
    ],
  }
}
