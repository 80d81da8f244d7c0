// New pieces, with likely measurements for the user to correct.
import ./area { Area }
import ./plan { Cm, Kind, Piece, Plan }

// The area between two corner squares. A fence keeps to the longer of its two directions.
pub fn span(kind: Kind, anchor: Area, cursor: Area) -> Area {
  whole = anchor.joined(cursor)
  if kind is not :fence { return whole }
  if whole.width() >= whole.depth() {
    Area { ..whole, top: anchor.top, bottom: anchor.bottom }
  } else {
    Area { ..whole, left: anchor.left, right: anchor.right }
  }
}

// A hazard's are measured from whatever it lies on.
table usual_heights(kind: Kind) -> (Int, Int) {
  :furniture      => (0, 45)
  :hideout        => (25, 28)
  :tunnel         => (18, 20)
  :pen or :fence  => (0, 80)
  :wall or :cable => (0, 0)
  :plant          => (0, 30)
}

// The lowest of the surfaces that `part` has, seen from above. Each is a top or the floor.
fn surface_under(drawn: Plan, part: Area) -> Cm {
  supports = drawn.pieces
    .filter(piece => piece.kind is :furniture | :hideout | :tunnel and piece.area().overlaps(part))
    .sorted_by(piece => piece.high)
  tops = part.squares().map(((x, y)) => {
    supports.last_where(piece => piece.area().contains(Area.square(x, y)))?.high else 0
  })

  tops.min() else panic("a piece has a square")
}

fn unused_name(drawn: Plan, kind: Kind) -> Text {
  var name: Text = kind.title, number = 1
  while drawn.pieces.any(piece => piece.name == name) {
    number += 1
    name = "{kind.title} {number}"
  }

  name
}

// A tunnel is open at the ends of its length. A square one keeps the direction that it had.
pub fn open_lengthwise(take piece: Piece) -> Piece {
  match (piece.kind, piece.opening) {
    (:tunnel, :north | :south) if piece.width > piece.depth => Piece { ..piece, opening: :east }
    (:tunnel, :east | :west) if piece.depth > piece.width => Piece { ..piece, opening: :south }
    else => piece
  }
}

// A hazard goes on top of the furniture that it's drawn over, unless `is_on_floor`.
pub fn at_usual_height(drawn: Plan, take piece: Piece, is_on_floor: Bool) -> Piece {
  base = if piece.kind.is_hazard and not is_on_floor {
    surface_under(drawn, piece.area())
  } else {
    0
  }

  (low, high) = usual_heights(piece.kind)
  Piece { ..piece, low: base + low, high: min(base + high, drawn.room.ceiling) }
}

pub fn new_piece(drawn: Plan, kind: Kind, part: Area, is_on_floor: Bool) -> Piece {
  outline = open_lengthwise(Piece {
    name: unused_name(drawn, kind),
    kind,
    x: part.left,
    y: part.top,
    width: part.width(),
    depth: part.depth(),
  })

  at_usual_height(drawn, outline, is_on_floor)
}
