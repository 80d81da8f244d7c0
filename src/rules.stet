// How the rabbit moves in the plan as it was drawn, for claims. It's written from README.md and
// NOTES.md, and must use none of the program's code. So a slip in something that the search shares
// with its own claims, such as `Area.overlaps`, makes the two disagree and fails a proof.
import ./area { Side }
import ./escapes { Finding, Route }
import ./finishes { Finish, Nose, Pose }
import ./moves { Instant, Move }
import ./plan { Piece, Plan, Rabbit }
import ./shapes { Body, covers, has_bars, has_fence_on, is_open, rabbit_squares }
import ./world { Place }

// All the space that he takes up as his feet go straight up from `place` to the height `peak`.
pub spec fn rising(drawn: Plan, place: Place, peak: Int) -> Body {
  Body {
    parts: 1,
    west: place.x,
    north: place.y,
    east: place.x + rabbit_squares(drawn),
    south: place.y + rabbit_squares(drawn),
    feet: place.z,
    head: peak + drawn.rabbit.smallest_gap,
  }
}

// His body at one instant of going across, with his feet at `height`.
pub spec fn crossing(drawn: Plan, from: Place, to: Place, height: Int, at: Instant) -> Body {
  west = from.x * at.whole + (to.x - from.x) * at.part
  north = from.y * at.whole + (to.y - from.y) * at.part
  Body {
    parts: at.whole,
    west,
    north,
    east: west + rabbit_squares(drawn) * at.whole,
    south: north + rabbit_squares(drawn) * at.whole,
    feet: height,
    head: height + drawn.rabbit.smallest_gap,
  }
}

pub spec fn hits_nothing(drawn: Plan, body: Body) -> Bool {
  not any piece in drawn.pieces { body.hits(piece, drawn) }
}

pub spec fn may_rise(drawn: Plan, place: Place, peak: Int) -> Bool {
  body = rising(drawn, place, peak)
  place.z <= peak and body.head <= drawn.room.ceiling and hits_nothing(drawn, body)
}

pub spec fn may_rest(drawn: Plan, place: Place) -> Bool {
  body = rising(drawn, place, place.z)
  body.east <= drawn.room.width
    and body.south <= drawn.room.depth
    and may_rise(drawn, place, place.z)
    and (place.z == 0 or any piece in drawn.pieces { body.stands_on(piece) })
}

pub spec fn may_cross(drawn: Plan, from: Place, to: Place, height: Int) -> Bool {
  every at: Instant {
    if at.is_in_slide() { hits_nothing(drawn, crossing(drawn, from, to, height, at)) }
  }
}

pub spec fn may_move(drawn: Plan, move: Move) -> Bool {
  opaque
  (from, to) = (move.from, move.to)
  (east_cm, south_cm) = (10 * (to.x - from.x), 10 * (to.y - from.y))
  may_rest(drawn, from) and may_rest(drawn, to) and match move.gait {
    :step => from.z == to.z
      and -10 <= east_cm <= 10
      and -10 <= south_cm <= 10
      and may_cross(drawn, from, to, from.z)
    :jump(peak) => peak <= from.z + drawn.rabbit.jump_height
      and east_cm * east_cm + south_cm * south_cm
        <= drawn.rabbit.jump_length * drawn.rabbit.jump_length
      and may_rise(drawn, from, peak)
      and may_cross(drawn, from, to, peak)
      and may_rise(drawn, to, peak)
  }
}

// Whether he can take `path` from `start` to `end`, one move after another.
pub spec fn may_take(drawn: Plan, start: Place, path: [Move], end: Place) -> Bool {
  if path.size == 0 { return start == end }
  path[0].from == start
    and path[path.size - 1].to == end
    and (every move in path { may_move(drawn, move) })
    and (every i in 1..path.size { path[i - 1].to == path[i].from })
}

// All the space that he takes up as he lies, stands up or leaps straight up.
pub spec fn posing(drawn: Plan, place: Place, pose: Pose) -> Body {
  match pose {
    :lie => rising(drawn, place, place.z)
    :stand(head) => Body { ..rising(drawn, place, place.z), head }
    :leap(peak) => rising(drawn, place, peak)
  }
}

pub spec fn may_pose(drawn: Plan, place: Place, pose: Pose) -> Bool {
  match pose {
    :lie => true
    :stand(head) => drawn.rabbit.smallest_gap <= head - place.z <= drawn.rabbit.standing_height
      and head <= drawn.room.ceiling
      and hits_nothing(drawn, posing(drawn, place, pose))
    :leap(peak) => peak <= place.z + drawn.rabbit.jump_height and may_rise(drawn, place, peak)
  }
}

// All the space that his nose passes through, from his own square to the hazard's.
pub spec fn stretching(nose: Nose) -> Body {
  Body {
    parts: 1,
    west: min(nose.from_x, nose.to_x),
    north: min(nose.from_y, nose.to_y),
    east: max(nose.from_x, nose.to_x) + 1,
    south: max(nose.from_y, nose.to_y) + 1,
    feet: nose.z,
    head: nose.z + 3,
  }
}

// All the space that his nose passes through on the hazard's square, as he lowers it.
pub spec fn lowering(nose: Nose) -> Body {
  Body {
    parts: 1,
    west: nose.to_x,
    north: nose.to_y,
    east: nose.to_x + 1,
    south: nose.to_y + 1,
    feet: nose.z - nose.lowered_by,
    head: nose.z + 3,
  }
}

pub spec fn hits_only_bars(drawn: Plan, way: Body) -> Bool {
  not any piece in drawn.pieces { not has_bars(piece) and way.hits(piece, drawn) }
}

// It goes from a square of `body` along one row, between his feet and his head, and through nothing
// but bars.
pub spec fn may_stretch(drawn: Plan, body: Body, nose: Nose) -> Bool {
  way = stretching(nose)
  (east_cm, south_cm) = (10 * (way.east - way.west - 1), 10 * (way.south - way.north - 1))
  body.is_over_square(nose.from_x, nose.from_y)
    and min(east_cm, south_cm) == 0
    and 10 <= max(east_cm, south_cm) <= drawn.rabbit.stretch_length
    and body.feet <= way.feet
    and way.head <= body.head
    and hits_only_bars(drawn, way)
}

// From level with his feet, it goes at most 10 cm down, and through nothing but bars.
pub spec fn may_lower(drawn: Plan, body: Body, nose: Nose) -> Bool {
  way = lowering(nose)
  nose.z == body.feet and max(body.feet - 10, 0) <= way.feet and hits_only_bars(drawn, way)
}

// A hazard's heights are both part of it, so he touches a cable that lies at his feet.
pub spec fn may_chew(drawn: Plan, place: Place, finish: Finish, hazard: Piece) -> Bool {
  body = posing(drawn, place, finish.pose)
  may_pose(drawn, place, finish.pose) and match finish.nose {
    some(nose) => may_stretch(drawn, body, nose)
      and (nose.lowered_by == 0 or may_lower(drawn, body, nose))
      and covers(hazard, nose.to_x, nose.to_y)
      and lowering(nose).is_level_with(hazard.low, hazard.high + 1)
    none => body.is_over_piece(hazard) and body.is_level_with(hazard.low, hazard.high + 1)
  }
}

pub spec fn is_escape(drawn: Plan, start: Place, route: Route, hazard: Piece) -> Bool {
  opaque
  may_take(drawn, start, route.path, route.end) and may_chew(drawn, route.end, route.finish, hazard)
}

// A last leap is a jump too.
pub spec fn jumps_on(route: Route) -> Int {
  route.path.count(move => move.gait is :jump(_))
    + if route.finish.pose is :leap(_) { 1 } else { 0 }
}

// Rules 1 and 2 of NOTES.md, for one hazard. None means that it's safe.
pub spec fn is_right_answer(drawn: Plan, start: Place, answer: Route?, hazard: Piece) -> Bool {
  (if answer is some(route) { is_escape(drawn, start, route, hazard) }) and every other: Route {
    if is_escape(drawn, start, other, hazard) {
      answer is some(route) and jumps_on(route) <= jumps_on(other)
    }
  }
}

// Each cable and plant is listed once, with the right answer, and nothing else is listed.
pub spec fn are_right_findings(drawn: Plan, start: Place, findings: [Finding]) -> Bool {
  (every i, piece in drawn.pieces {
    findings.count(finding => finding.piece == i)
      == if piece.kind is :cable | :plant { 1 } else { 0 }
  })
    and every finding in findings {
      finding.piece < drawn.pieces.size
        and is_right_answer(drawn, start, finding.route, drawn.pieces[finding.piece])
    }
}

// Whether this is one of the places on the square where he was put. If he's wider than that square,
// something that's only beside it doesn't count.
pub spec fn may_start(drawn: Plan, place: Place) -> Bool {
  place.x == drawn.rabbit.x
    and place.y == drawn.rabbit.y
    and may_rest(drawn, place)
    and is_grounded(drawn, place)
}

// Whether the floor or a top is right under the square that the map shows him on.
pub spec fn is_grounded(drawn: Plan, place: Place) -> Bool {
  square = Body { ..rising(drawn, place, place.z), east: place.x + 1, south: place.y + 1 }
  place.z == 0 or any piece in drawn.pieces { square.stands_on(piece) }
}

// The centimetre of one square that's right under the height `z`.
pub spec fn sliver_under(x: Int, y: Int, z: Int) -> Body {
  Body { parts: 1, west: x, north: y, east: x + 1, south: y + 1, feet: z - 1, head: z }
}

// Whether a hazard would rest with its lowest point at the height `z`.
pub spec fn rests_at(drawn: Plan, hazard: Piece, z: Int) -> Bool {
  z == 0 or any x in hazard.x..hazard.x + hazard.width {
    any y in hazard.y..hazard.y + hazard.depth { not hits_nothing(drawn, sliver_under(x, y, z)) }
  }
}

// Whether it has gone straight down, keeping its own height, to the first height where it rests.
pub spec fn has_fallen(drawn: Plan, from: Piece, to: Piece) -> Bool {
  to == Piece { ..from, low: to.low, high: to.high }
    and to.low <= from.low
    and to.high - to.low == from.high - from.low
    and rests_at(drawn, from, to.low)
    and every z in to.low + 1..=from.low { not rests_at(drawn, from, z) }
}

// The rest is about what must never happen, in case a rule above is wrong.

spec fn is_at(drawn: Plan, place: Place, piece: Piece) -> Bool {
  rising(drawn, place, place.z).is_over_piece(piece)
}

// Whether his nose stays above a piece until it's clear of it, and only then comes down.
spec fn comes_down_beside(place: Place, finish: Finish, piece: Piece) -> Bool {
  finish.nose is some(nose)
    and piece.high <= place.z
    and nose.lowered_by > 0
    and not covers(piece, nose.to_x, nose.to_y)
}

// No single move goes between the space under a sofa and its seat, or anywhere above that.
pub proof fn no_move_through_sofa(drawn: Plan, move: Move, sofa: Piece) {
  require drawn.pieces.has(sofa), sofa.kind is :furniture | :hideout | :tunnel, sofa.low < sofa.high
  require may_move(drawn, move), is_at(drawn, move.from, sofa), is_at(drawn, move.to, sofa)
  claim (move.from.z < sofa.high) == (move.to.z < sofa.high)
}

// From under a sofa he can't get at what's on it, nor from its seat at what's under it. What's
// lower than the seat, he only gets where it lies beside the sofa.
pub proof fn no_chewing_through_sofa(
  drawn: Plan,
  place: Place,
  finish: Finish,
  sofa: Piece,
  hazard: Piece,
) {
  require drawn.pieces.has(sofa), sofa.kind is :furniture | :hideout | :tunnel, sofa.low < sofa.high
  require may_rest(drawn, place), is_at(drawn, place, sofa)
  require place.z < sofa.high <= hazard.low or hazard.high < sofa.high <= place.z
  claim if may_chew(drawn, place, finish, hazard) { comes_down_beside(place, finish, sofa) }
}

// Whether all of a hazard is behind one side of a piece, and all of him is in front of that side or
// the other way round.
spec fn is_screened(drawn: Plan, place: Place, piece: Piece, side: Side, hazard: Piece) -> Bool {
  body = rising(drawn, place, place.z)
  (east, south) = (hazard.x + hazard.width, hazard.y + hazard.depth)
  match side {
    :west | :east => {
      line = if side is :west { piece.x } else { piece.x + piece.width }
      (body.east <= line <= hazard.x or east <= line <= body.west)
        and piece.y <= hazard.y
        and south <= piece.y + piece.depth
    }
    :north | :south => {
      line = if side is :north { piece.y } else { piece.y + piece.depth }
      (body.south <= line <= hazard.y or south <= line <= body.north)
        and piece.x <= hazard.x
        and east <= piece.x + piece.width
    }
  }
}

// He gets nothing that a wall, furniture, or a closed side of a hideout or a tunnel hides from him,
// unless he stretches right over it. There's no stretching over a wall.
pub proof fn no_chewing_through_a_side(
  drawn: Plan,
  place: Place,
  finish: Finish,
  piece: Piece,
  side: Side,
  hazard: Piece,
) {
  require drawn.pieces.has(piece),
    may_rest(drawn, place),
    is_screened(drawn, place, piece, side, hazard)
  require match piece.kind {
    :wall => true
    :furniture => piece.low <= hazard.low and hazard.high < piece.high and hazard.low <= hazard.high
    :hideout | :tunnel =>
      not is_open(piece, side) and hazard.high < piece.high and piece.low < piece.high
    else => false
  }

  claim if may_chew(drawn, place, finish, hazard) {
    piece.kind is not :wall and comes_down_beside(place, finish, piece)
  }
}

// Nor anything that's lower than a solid fence and behind it, unless a tunnel goes through, or he
// rests as high as its top and lowers his nose beyond it.
pub proof fn no_chewing_through_a_solid_fence(
  drawn: Plan,
  place: Place,
  finish: Finish,
  fence: Piece,
  side: Side,
  hazard: Piece,
) {
  require drawn.pieces.has(fence), fence.fencing is :solid, hazard.high < fence.high
  require may_rest(drawn, place), is_screened(drawn, place, fence, side, hazard)
  require every x: Int, y: Int {
    not (has_fence_on(fence, x, y)
      and any tunnel in drawn.pieces { tunnel.kind is :tunnel and covers(tunnel, x, y) })
  }

  require fence.kind is :fence | :pen
  claim if may_chew(drawn, place, finish, hazard) {
    fence.high <= place.z
      and finish.nose is some(nose)
      and nose.lowered_by > 0
      and not has_fence_on(fence, nose.to_x, nose.to_y)
  }

  // A nose that crosses that side passes this square, which is outside a pen and inside a fence.
  if finish.nose is some(nose) {
    spec out = if fence.kind is :pen { 1 } else { 0 }
    spec x = match side {
      :west => fence.x - out
      :east => fence.x + fence.width - 1 + out
      else => nose.to_x
    }

    spec y = match side {
      :north => fence.y - out
      :south => fence.y + fence.depth - 1 + out
      else => nose.to_y
    }

    prove if may_chew(drawn, place, finish, hazard) {
      has_fence_on(fence, x, y) and stretching(nose).is_over_square(x, y)
    }
  }
}

// What's below his feet he only gets with his nose, within 10 cm of them, and on a square where no
// top is between the two. That goes for the top that he stands on too.
pub proof fn no_lowering_through_a_top(drawn: Plan, place: Place, finish: Finish, hazard: Piece) {
  require may_chew(drawn, place, finish, hazard), hazard.high < place.z
  claim place.z - hazard.high <= 10
  claim finish.nose is some(nose) and every top in drawn.pieces {
    if top.kind is :furniture | :hideout | :tunnel and top.low < top.high {
      not (covers(top, nose.to_x, nose.to_y) and hazard.high < top.high <= place.z)
    }
  }
}

// Whether two plans differ only in that he stands as tall and stretches as far in the second, or
// more.
spec fn cranes_farther(drawn: Plan, abler: Plan) -> Bool {
  Rabbit { standing_height, stretch_length, .. } = abler.rabbit
  abler == Plan { ..drawn, rabbit: Rabbit { ..drawn.rabbit, standing_height, stretch_length } }
    and drawn.rabbit.standing_height <= standing_height
    and drawn.rabbit.stretch_length <= stretch_length
}

proof fn same_moves(drawn: Plan, abler: Plan, move: Move) {
  require cranes_farther(drawn, abler)
  claim may_move(drawn, move) == may_move(abler, move)

  prove every body: Body { hits_nothing(drawn, body) == hits_nothing(abler, body) }
}

// Craning doesn't change where he starts or where he can go.
pub proof fn craning_moves_him_nowhere(
  drawn: Plan,
  abler: Plan,
  start: Place,
  path: [Move],
  end: Place,
) {
  require cranes_farther(drawn, abler)
  claim may_start(drawn, start) == may_start(abler, start)
  claim may_take(drawn, start, path, end) == may_take(abler, start, path, end)

  prove every move in path { may_move(drawn, move) == may_move(abler, move) } by {
    same_moves(drawn, abler, move)
  }
}

// Standing taller or stretching farther never makes a hazard safe, or adds a jump.
pub proof fn craning_farther_is_never_safer(
  drawn: Plan,
  abler: Plan,
  start: Place,
  route: Route,
  answer: Route?,
  hazard: Piece,
) {
  require cranes_farther(drawn, abler), is_escape(drawn, start, route, hazard)
  require is_right_answer(abler, start, answer, hazard)
  claim answer is some(found) and jumps_on(found) <= jumps_on(route)

  craning_moves_him_nowhere(drawn, abler, start, route.path, route.end)
}

// With both at 0, he only gets what he touches as he lies or leaps.
pub proof fn no_craning_at_zero(drawn: Plan, place: Place, finish: Finish, hazard: Piece) {
  require drawn.rabbit.standing_height == 0, drawn.rabbit.stretch_length == 0
  require may_chew(drawn, place, finish, hazard)
  claim finish.nose is none and finish.pose is not :stand(_)
}

// No move leaves him higher than he jumps from where he was.
pub proof fn no_move_is_too_high(drawn: Plan, move: Move) {
  require may_move(drawn, move)
  claim move.to.z - move.from.z <= drawn.rabbit.jump_height
}

// He never rests under anything with less room than his smallest gap.
pub proof fn no_gap_is_too_small(drawn: Plan, place: Place, roof: Piece) {
  require drawn.pieces.has(roof), roof.kind is :furniture | :hideout | :tunnel
  require may_rest(drawn, place), is_at(drawn, place, roof), place.z < roof.high
  claim roof.low - place.z >= drawn.rabbit.smallest_gap
}

// A fence stops him on each of its squares, unless a tunnel covers that very square and he's no
// higher than its roof, or the fence is no higher.
pub proof fn no_hole_but_a_tunnel(drawn: Plan, body: Body, fence: Piece, x: Int, y: Int) {
  require drawn.pieces.has(fence), has_fence_on(fence, x, y)
  require body.is_over_square(x, y), body.is_level_with(0, fence.high), hits_nothing(drawn, body)
  claim any tunnel in drawn.pieces {
    tunnel.kind is :tunnel and covers(tunnel, x, y) and min(body.head, fence.high) <= tunnel.high
  }
}

// No fence is in his way while all of him is inside a tunnel.
pub proof fn no_fence_in_a_tunnel(drawn: Plan, place: Place, tunnel: Piece, fence: Piece) {
  require drawn.pieces.has(tunnel), tunnel.kind is :tunnel, fence.kind is :fence | :pen

  spec body = rising(drawn, place, place.z)

  require covers(tunnel, body.west, body.north), covers(tunnel, body.east - 1, body.south - 1)
  require body.head <= tunnel.high

  claim not body.hits(fence, drawn)
}
