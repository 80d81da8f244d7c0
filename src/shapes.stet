// What each kind of piece blocks and what it holds up, for claims. It's written from README.md and
// NOTES.md, and must use none of the program's code.
import ./area { Side }
import ./plan { Piece, Plan }

// A box of space, such as the rabbit's body part of the way through a move. Its sides are measured
// in `parts` of a square, and its heights in centimetres.
pub spec data Body {
  parts: Int,
  west: Int,
  north: Int,
  east: Int,
  south: Int,
  feet: Int,
  head: Int,
}

pub spec fn Body.has_size(self) -> Bool { 0 < @parts and @west < @east and @north < @south }

// Whether, seen from above, it overlaps the rectangle between these lines of the grid.
pub spec fn Body.is_over(self, west: Int, north: Int, east: Int, south: Int) -> Bool {
  @west < east * @parts
    and west * @parts < @east
    and @north < south * @parts
    and north * @parts < @south
}

pub spec fn Body.is_over_piece(self, piece: Piece) -> Bool {
  @is_over(piece.x, piece.y, piece.x + piece.width, piece.y + piece.depth)
}

pub spec fn Body.is_level_with(self, low: Int, high: Int) -> Bool { low < @head and @feet < high }

pub spec fn Body.is_over_square(self, x: Int, y: Int) -> Bool { @is_over(x, y, x + 1, y + 1) }

pub spec fn covers(piece: Piece, x: Int, y: Int) -> Bool {
  piece.x <= x < piece.x + piece.width and piece.y <= y < piece.y + piece.depth
}

// A pen's fence is what's within a square of its inside, and isn't its inside.
pub spec fn has_fence_on(piece: Piece, x: Int, y: Int) -> Bool {
  match piece.kind {
    :fence => covers(piece, x, y)
    :pen => piece.x - 1 <= x <= piece.x + piece.width
      and piece.y - 1 <= y <= piece.y + piece.depth
      and not covers(piece, x, y)
    else => false
  }
}

// Whether the height `z` is above the roof of each tunnel that covers a square.
pub spec fn is_above_tunnels(pieces: [Piece], x: Int, y: Int, z: Int) -> Bool {
  every piece in pieces {
    if piece.kind is :tunnel and covers(piece, x, y) { piece.high < z }
  }
}

pub spec fn is_open(shelter: Piece, side: Side) -> Bool {
  if shelter.kind is :hideout { return side == shelter.opening }
  (side is :north | :south) == (shelter.opening is :north | :south)
}

spec fn Body.is_across_side_of(self, shelter: Piece) -> Bool {
  (west, north) = (shelter.x, shelter.y)
  (east, south) = (shelter.x + shelter.width, shelter.y + shelter.depth)
  (not is_open(shelter, :north) and @is_over(west, north, east, north))
    or (not is_open(shelter, :east) and @is_over(east, north, east, south))
    or (not is_open(shelter, :south) and @is_over(west, south, east, south))
    or (not is_open(shelter, :west) and @is_over(west, north, west, south))
}

pub spec fn Body.hits(self, piece: Piece, drawn: Plan) -> Bool {
  opaque
  match piece.kind {
    :furniture => @is_over_piece(piece) and @is_level_with(piece.low, piece.high)
    :hideout | :tunnel => (@is_over_piece(piece) and @is_level_with(piece.low, piece.high))
      or (@is_across_side_of(piece) and @is_level_with(0, piece.high))
    :pen | :fence => @is_level_with(0, piece.high) and any x: Int, y: Int {
      has_fence_on(piece, x, y)
        and @is_over_square(x, y)
        and is_above_tunnels(drawn.pieces, x, y, min(@head, piece.high))
    }
    :wall => @is_over_piece(piece) and @is_level_with(0, drawn.room.ceiling)
    :cable | :plant => false
  }
}

// A piece stops his nose wherever it would stop his body, unless it has bars.
pub spec fn has_bars(piece: Piece) -> Bool {
  piece.kind is :pen | :fence and piece.fencing is :bars
}

pub spec fn Body.stands_on(self, piece: Piece) -> Bool {
  piece.kind is :furniture | :hideout | :tunnel and @feet == piece.high and @is_over_piece(piece)
}

// How many squares of 10 cm it takes to cover his smallest gap.
pub spec fn rabbit_squares(drawn: Plan) -> Int { (drawn.rabbit.smallest_gap + 9) / 10 }
