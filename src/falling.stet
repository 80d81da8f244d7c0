// Cables and plants fall when a change takes away what they rest on.
import ./plan { Cm, Piece, Plan }
import ./rules { has_fallen, hits_nothing, rests_at, sliver_under }
import ./world { World }

// Whether the floor or a solid is right under the height `z`, on one of a hazard's squares.
spec fn is_held_at(space: World, hazard: Piece, z: Int) -> Bool {
  z == 0 or any solid in space.solids {
    solid.low < z <= solid.high and solid.area.shares_square_with(hazard.area())
  }
}

proof fn resting_agrees(space: World, drawn: Plan, hazard: Piece, z: Int) {
  require space.is_of(drawn)
  claim is_held_at(space, hazard, z) == rests_at(drawn, hazard, z)

  // If a solid is under the hazard at all, it's under the north-west square that they share.
  prove every solid in space.solids {
    if solid.low < z <= solid.high and solid.area.shares_square_with(hazard.area()) {
      sliver = sliver_under(max(solid.area.left, hazard.x), max(solid.area.top, hazard.y), z)
      solid.is_hit_by(sliver) and not hits_nothing(drawn, sliver)
    }
  }
}

// The height of a hazard's lowest point once it has fallen as far as it can.
fn landing_height(space: World, hazard: Piece) -> Cm {
  claim result <= hazard.low and is_held_at(space, hazard, result)
  claim every z in result + 1..=hazard.low { not is_held_at(space, hazard, z) }

  var landing: Cm = 0
  for solid in space.solids {
    top = min(solid.high, hazard.low)
    if solid.low < top and solid.area.shares_square_with(hazard.area()) {
      landing = max(landing, top)
    }
  }

  landing
}

// Whether the floor or something solid is right under its lowest point, on any one of its squares.
pub fn rests(space: World, hazard: Piece) -> Bool {
  claim result == is_held_at(space, hazard, hazard.low)

  landing_height(space, hazard) == hazard.low
}

// For each piece, whether it's a hazard that rests.
pub fn resting(drawn: Plan) -> List<Bool> {
  claim result.size == drawn.pieces.size
  claim every i, piece in drawn.pieces {
    result[i] == (piece.kind is :cable | :plant and rests_at(drawn, piece, piece.low))
  }

  space = World.of(drawn)
  prove every piece in drawn.pieces {
    is_held_at(space, piece, piece.low) == rests_at(drawn, piece, piece.low)
  } by {
    resting_agrees(space, drawn, piece, piece.low)
  }

  drawn.pieces.map(piece => piece.kind.is_hazard and rests(space, piece))
}

fn fallen(space: World, hazard: Piece) -> Piece {
  claim every drawn: Plan {
    if space.is_of(drawn) { has_fallen(drawn, hazard, result) }
  }

  prove every drawn: Plan, z: Int {
    if space.is_of(drawn) { is_held_at(space, hazard, z) == rests_at(drawn, hazard, z) }
  } by {
    resting_agrees(space, drawn, hazard, z)
  }

  low = landing_height(space, hazard)
  Piece { ..hazard, low, high: hazard.high - hazard.low + low }
}

// `rested` says which of the pieces rested before the change. A new piece is past its end.
pub fn let_fall(changed: Plan, rested: [Bool]) -> Plan {
  claim result == Plan { ..changed, pieces: result.pieces }
  claim result.pieces.size == changed.pieces.size
  claim every i, piece in changed.pieces {
    if rested.get(i) == true {
      has_fallen(changed, piece, result.pieces[i])
    } else {
      result.pieces[i] == piece
    }
  }

  space = World.of(changed)
  var pieces = List<Piece>()
  for index, piece in changed.pieces {
    pieces.push(if rested.get(index) == true { fallen(space, piece) } else { piece })
  }

  Plan { ..changed, pieces }
}
