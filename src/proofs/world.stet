part of world

// Whether it stands on a square, and some of it is below the top of `body`.
spec fn Solid.begins_below(self, x: Int, y: Int, body: Body) -> Bool {
  @area.has_square(x, y) and @low < body.head
}

// Whether these are the parts of a pen or a fence that the tunnels among `pieces` leave standing.
spec fn are_left_of(parts: [Solid], fence: Piece, pieces: [Piece]) -> Bool {
  (every part in parts {
    part.area.has_size()
      and part.high == fence.high
      and not part.can_stand_on
      and part.has_bars == has_bars(fence)
  })
    and every x: Int, y: Int, body: Body {
      (any part in parts { part.begins_below(x, y, body) })
        == (has_fence_on(fence, x, y)
          and 0 < body.head
          and is_above_tunnels(pieces, x, y, min(body.head, fence.high)))
    }
}

// A body is over an area just when it's over one of the area's squares.
proof fn is_over_a_square(body: Body, area: Area) {
  require body.has_size(), area.has_size()
  claim body.is_over(area.left, area.top, area.right, area.bottom)
    == any x: Int, y: Int { area.has_square(x, y) and body.is_over_square(x, y) }

  spec first_x = max(area.left, body.west.floor_div(body.parts))
  spec first_y = max(area.top, body.north.floor_div(body.parts))
  prove if body.is_over(area.left, area.top, area.right, area.bottom) {
    area.has_square(first_x, first_y) and body.is_over_square(first_x, first_y)
  }
}

proof fn fence_is_hit_alike(parts: [Solid], fence: Piece, drawn: Plan, body: Body) {
  require fence.kind is :pen | :fence, are_left_of(parts, fence, drawn.pieces), body.has_size()
  claim (any part in parts { part.is_hit_by(body) }) == body.hits(fence, drawn)

  prove every part in parts {
    part.is_hit_by(body)
      == (body.feet < fence.high
        and any x: Int, y: Int { part.begins_below(x, y, body) and body.is_over_square(x, y) })
  } by {
    is_over_a_square(body, part.area)
  }
}

proof fn fence_has_same_shape(parts: [Solid], fence: Piece, drawn: Plan) {
  require fence.kind is :pen | :fence, are_left_of(parts, fence, drawn.pieces)
  claim have_same_shape(parts, [fence], drawn)

  prove every body: Body {
    if body.has_size() {
      (any part in parts { part.is_hit_by(body) }) == body.hits(fence, drawn)
    }
  } by {
    fence_is_hit_alike(parts, fence, drawn, body)
  }
}
