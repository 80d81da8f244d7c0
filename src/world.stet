// The plan as the rabbit meets it: a set of solid blocks, and a body that has to get between them.
part proofs/world

import ./area { Area, Side, square_cm }
import ./plan { Cm, Piece, Plan, Position, PositiveCm, Squares, StandingCm, StretchCm }
import ./shapes { Body, covers, has_bars, has_fence_on, is_above_tunnels, rabbit_squares }

// A block that fills `area` between two heights. `piece` is its position in the plan's list.
pub data Solid {
  area: Area,
  low: Cm,
  high: Cm,
  can_stand_on: Bool,
  has_bars: Bool = false,
  piece: Size,
}

// The rabbit's body is a box that just fits through his smallest gap. It's `body_height` tall, and
// as many squares wide and long as it takes to cover that gap.
pub data World {
  floor: Area,
  ceiling: PositiveCm,
  solids: List<Solid>,
  body_width: Squares,
  body_height: PositiveCm,
  jump_height: Cm,
  jump_length: Cm,
  standing_height: StandingCm,
  stretch_length: StretchCm,
}

// The north-west square of his body, and the height of his feet. One square can have several
// places, such as the floor under a sofa and its seat.
pub data Place { x: Position, y: Position, z: Cm }

pub spec fn Solid.is_hit_by(self, body: Body) -> Bool {
  body.is_over(@area.left, @area.top, @area.right, @area.bottom) and body.is_level_with(@low, @high)
}

pub spec fn Solid.holds_up(self, body: Body) -> Bool {
  @can_stand_on
    and body.feet == @high
    and body.is_over(@area.left, @area.top, @area.right, @area.bottom)
}

// The solids are in the way of just what the pieces are, with their bars or without them, and hold
// up just what they do.
pub spec fn have_same_shape(solids: [Solid], pieces: [Piece], drawn: Plan) -> Bool {
  (every solid in solids {
    solid.area.left <= solid.area.right and solid.area.top <= solid.area.bottom
  })
    and (every body: Body {
      if body.has_size() {
        (any solid in solids { solid.is_hit_by(body) })
          == (any piece in pieces { body.hits(piece, drawn) })
      }
    })
    and (every body: Body {
      if body.has_size() {
        (any solid in solids { not solid.has_bars and solid.is_hit_by(body) })
          == (any piece in pieces { not has_bars(piece) and body.hits(piece, drawn) })
      }
    })
    and (every body: Body {
      (any solid in solids { solid.holds_up(body) })
        == (any piece in pieces { body.stands_on(piece) })
    })
}

// Whether this is the room that was drawn, with the abilities that were entered.
pub spec fn World.is_of(self, drawn: Plan) -> Bool {
  @floor == Area { left: 0, top: 0, right: drawn.room.width, bottom: drawn.room.depth }
    and @ceiling == drawn.room.ceiling
    and @jump_height == drawn.rabbit.jump_height
    and @jump_length == drawn.rabbit.jump_length
    and @standing_height == drawn.rabbit.standing_height
    and @stretch_length == drawn.rabbit.stretch_length
    and @body_height == drawn.rabbit.smallest_gap
    and @body_width == rabbit_squares(drawn)
    and have_same_shape(@solids, drawn.pieces, drawn)
}

pub fn World.of(drawn: Plan) -> World {
  claim result.is_of(drawn)

  var solids = List<Solid>()
  for index, piece in drawn.pieces { solids.append(solids_of(piece, index, drawn)) }

  World {
    floor: drawn.room.area(),
    ceiling: drawn.room.ceiling,
    solids,
    body_width: drawn.rabbit.smallest_gap.ceil_div(square_cm),
    body_height: drawn.rabbit.smallest_gap,
    jump_height: drawn.rabbit.jump_height,
    jump_length: drawn.rabbit.jump_length,
    standing_height: drawn.rabbit.standing_height,
    stretch_length: drawn.rabbit.stretch_length,
  }
}

fn solids_of(piece: Piece, index: Size, drawn: Plan) -> List<Solid> {
  claim have_same_shape(result, [piece], drawn)

  inside = piece.area()
  block = Solid { area: inside, low: piece.low, high: piece.high, can_stand_on: true, piece: index }
  barrier = Solid { ..block, low: 0, can_stand_on: false }
  match piece.kind {
    :furniture => [block]
    :hideout | :tunnel =>
      [block] + closed_sides(piece).map(side => Solid { ..barrier, area: inside.beside(side, 0) })
    :pen | :fence => {
      parts = fence_solids(piece, index, drawn.pieces)
      proof fence_has_same_shape(parts, piece, drawn)
      parts
    }
    :wall => [Solid { ..barrier, high: drawn.room.ceiling }]
    :cable | :plant => []
  }
}

// What's left of a pen or a fence once each tunnel among `pieces` has gone through it.
fn fence_solids(fence: Piece, index: Size, pieces: [Piece]) -> List<Solid> {
  proved require fence.kind is :pen | :fence
  claim are_left_of(result, fence, pieces)

  var parts = fence.fence_strips().map(area => Solid {
    area,
    low: 0,
    high: fence.high,
    can_stand_on: false,
    has_bars: fence.fencing is :bars,
    piece: index,
  })

  for at, piece in pieces {
    invariant are_left_of(parts, fence, pieces[..at])

    if piece.kind is :tunnel { parts = all_opened_by(parts, piece) }
  }

  parts
}

fn all_opened_by(parts: [Solid], tunnel: Piece) -> List<Solid> {
  proved require every part in parts { part.area.has_size() }
  claim every part in result {
    part.area.has_size() and any whole in parts {
      part.high == whole.high
        and part.can_stand_on == whole.can_stand_on
        and part.has_bars == whole.has_bars
    }
  }

  claim every x: Int, y: Int, body: Body {
    (any part in result { part.begins_below(x, y, body) }) == any whole in parts {
      whole.begins_below(x, y, body)
        and not (covers(tunnel, x, y) and min(body.head, whole.high) <= tunnel.high)
    }
  }

  parts.flat_map(part => part.opened_by(tunnel))
}

// What's left of a part of a fence: all that's beside the tunnel, and what's above its roof.
fn Solid.opened_by(self, tunnel: Piece) -> List<Solid> {
  proved require @area.has_size()
  claim every part in result {
    part.area.has_size()
      and part.high == @high
      and part.can_stand_on == @can_stand_on
      and part.has_bars == @has_bars
  }

  claim every x: Int, y: Int, body: Body {
    (any part in result { part.begins_below(x, y, body) })
      == (@begins_below(x, y, body)
        and not (covers(tunnel, x, y) and min(body.head, @high) <= tunnel.high))
  }

  if not @area.overlaps(tunnel.area()) { return [self] }
  hole = @area.within(tunnel.area())
  var parts = @area.around(hole).map(area => Solid { ..self, area })
  if tunnel.high < @high {
    parts.push(Solid { ..self, area: hole, low: max(@low, tunnel.high) })
  }

  parts
}

// The sides of a hideout or a tunnel that he can't go through.
pub fn closed_sides(piece: Piece) -> List<Side> {
  Side.all.filter(side => {
    side != piece.opening and not (piece.kind is :tunnel and side == piece.opening.opposite())
  })
}

pub fn World.footprint(self, place: Place) -> Area {
  Area { left: place.x, top: place.y, right: place.x + @body_width, bottom: place.y + @body_width }
}

// Whether his body meets nothing as his feet go straight up from `place` to the height `peak`.
pub spec fn World.has_headroom(self, place: Place, peak: Int) -> Bool {
  place.z <= peak and peak + @body_height <= @ceiling and every solid in @solids {
    not (solid.area.overlaps(@footprint(place))
      and solid.low < peak + @body_height
      and place.z < solid.high)
  }
}

// Whether he can be at rest there: in the room, with space for his body and something underfoot.
pub spec fn World.is_place(self, place: Place) -> Bool {
  @floor.contains(@footprint(place))
    and @has_headroom(place, place.z)
    and (place.z == 0 or any solid in @solids {
      solid.can_stand_on and solid.high == place.z and solid.area.overlaps(@footprint(place))
    })
}

pub fn World.can_rise(self, place: Place, peak: Int) -> Bool {
  claim result == @has_headroom(place, peak)

  body = @footprint(place)
  top = peak + @body_height
  if peak < place.z or top > @ceiling { return false }
  not @solids.any(solid => solid.low < top and place.z < solid.high and solid.area.overlaps(body))
}

// Every place at one square, from the lowest up.
pub fn World.places_at(self, x: Position, y: Position) -> List<Place> {
  claim every place in result { result[0].z <= place.z }
  claim every place in result { place.x == x and place.y == y and @is_place(place) }
  claim every place: Place {
    if place.x == x and place.y == y and @is_place(place) { result.has(place) }
  }

  ground = Place { x, y, z: 0 }
  body = @footprint(ground)
  var places = List<Place>()
  if not @floor.contains(body) { return places }
  if @can_rise(ground, 0) { places.push(ground) }
  for at, solid in @solids {
    invariant every done in @solids[..at] {
      if done.can_stand_on
          and done.area.overlaps(body)
          and @is_place(Place { x, y, z: done.high }) {
        places.has(Place { x, y, z: done.high })
      }
    }

    on_top = Place { x, y, z: solid.high }
    if solid.can_stand_on and solid.area.overlaps(body) and @can_rise(on_top, on_top.z) {
      places.push_unique(on_top)
    }
  }

  places.sorted_by(place => place.z)
}

// Whether the floor or a top is under his north-west square, and not just under the rest of him.
pub fn World.is_grounded(self, place: Place) -> Bool {
  square = Area.square(place.x, place.y)
  place.z == 0 or @solids.any(solid => {
    solid.can_stand_on and solid.high == place.z and solid.area.overlaps(square)
  })
}

// Where he is when he's put on a square: the lowest place that's on that square's floor or tops.
pub fn World.start_at(self, x: Position, y: Position) -> Place? {
  claim if result is some(start) {
    start.x == x and start.y == y and @is_place(start) and @is_grounded(start)
  }

  claim every place: Place {
    if place.x == x and place.y == y and @is_place(place) and @is_grounded(place) {
      result is some(start) and start.z <= place.z
    }
  }

  @places_at(x, y).filter(place => @is_grounded(place)).min_by(place => place.z)
}

// The nearest thing over his head.
pub fn World.roof_over(self, place: Place) -> Solid? {
  body = @footprint(place)
  @solids
    .filter(solid => solid.low > place.z and solid.area.overlaps(body))
    .min_by(solid => solid.low)
}

// Whether the solids leave no gap on a square, from the height `low` up to and including `high`.
fn are_unbroken(solids: [Solid], square: Area, low: Int, high: Int) -> Bool {
  var z = low
  while z <= high {
    around = solids.first_where(
      solid => solid.low <= z < solid.high and solid.area.contains(square)
    ) else return false
    z = around.high
  }

  true
}

// Whether all of a hazard is inside solids, which is more likely a slip than a way to protect it.
pub fn World.encloses(self, hazard: Piece) -> Bool {
  // What reaches the ceiling has no open top for a hazard to lie on.
  (low, high) = (min(hazard.low, @ceiling - 1), min(hazard.high, @ceiling - 1))
  hazard.area().squares().all(((x, y)) => are_unbroken(@solids, Area.square(x, y), low, high))
}
