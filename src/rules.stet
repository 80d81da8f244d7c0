// How the rabbit moves in the plan as it was drawn, for claims. It's written from README.md and
// NOTES.md, and must use none of the program's code. So a slip in something that the search shares
// with its own claims, such as `Area.overlaps`, makes the two disagree and fails a proof.
import ./moves { Instant, Move }
import ./plan { Plan }
import ./shapes { Body, rabbit_squares }
import ./world { Place }

// All the space that he takes up as his feet go straight up from `place` to the height `peak`.
pub spec fn rising(drawn: Plan, place: Place, peak: Int) -> Body {
  Body {
    parts: 1,
    west: place.x,
    north: place.y,
    east: place.x + rabbit_squares(drawn),
    south: place.y + rabbit_squares(drawn),
    feet: place.z,
    head: peak + drawn.rabbit.smallest_gap,
  }
}

// His body at one instant of going across, with his feet at `height`.
pub spec fn crossing(drawn: Plan, from: Place, to: Place, height: Int, at: Instant) -> Body {
  west = from.x * at.whole + (to.x - from.x) * at.part
  north = from.y * at.whole + (to.y - from.y) * at.part
  Body {
    parts: at.whole,
    west,
    north,
    east: west + rabbit_squares(drawn) * at.whole,
    south: north + rabbit_squares(drawn) * at.whole,
    feet: height,
    head: height + drawn.rabbit.smallest_gap,
  }
}

pub spec fn hits_nothing(drawn: Plan, body: Body) -> Bool {
  not any piece in drawn.pieces { body.hits(piece, drawn.room.ceiling) }
}

pub spec fn may_rise(drawn: Plan, place: Place, peak: Int) -> Bool {
  body = rising(drawn, place, peak)
  place.z <= peak and body.head <= drawn.room.ceiling and hits_nothing(drawn, body)
}

pub spec fn may_rest(drawn: Plan, place: Place) -> Bool {
  body = rising(drawn, place, place.z)
  body.east <= drawn.room.width
    and body.south <= drawn.room.depth
    and may_rise(drawn, place, place.z)
    and (place.z == 0 or any piece in drawn.pieces { body.stands_on(piece) })
}

pub spec fn may_cross(drawn: Plan, from: Place, to: Place, height: Int) -> Bool {
  every at: Instant {
    if at.is_in_slide() { hits_nothing(drawn, crossing(drawn, from, to, height, at)) }
  }
}

pub spec fn may_move(drawn: Plan, move: Move) -> Bool {
  opaque
  (from, to) = (move.from, move.to)
  (east_cm, south_cm) = (10 * (to.x - from.x), 10 * (to.y - from.y))
  may_rest(drawn, from) and may_rest(drawn, to) and match move.gait {
    :step => from.z == to.z
      and -10 <= east_cm <= 10
      and -10 <= south_cm <= 10
      and may_cross(drawn, from, to, from.z)
    :jump(peak) => peak <= from.z + drawn.rabbit.jump_height
      and east_cm * east_cm + south_cm * south_cm
        <= drawn.rabbit.jump_length * drawn.rabbit.jump_length
      and may_rise(drawn, from, peak)
      and may_cross(drawn, from, to, peak)
      and may_rise(drawn, to, peak)
  }
}
