// How the rabbit gets at a hazard from a place where he rests. The spec functions are the rules,
// and the rest finds the best finish that they allow. Standing up, stretching and lowering his nose
// are together called craning.
part proofs/finishes

import ./area { Area, Side, square_cm }
import ./plan { Cm, Piece, Position }
import ./world { Place, Solid, World }

const nose_cm = 3
const max_lowering_cm = 10

// He stays as he is, stands up until the top of his head is at the height `head`, or leaps straight
// up until his feet are at `peak`.
pub type Pose = lie | stand(head: Int) | leap(peak: Int)

// A stretch from a square of his body to one of a hazard's. `z` is the underside of his nose as it
// goes across, and `lowered_by` is how far it then goes down on the hazard's square.
pub data Nose {
  from_x: Position,
  from_y: Position,
  to_x: Position,
  to_y: Position,
  z: Cm,
  lowered_by: Cm = 0,
}

// He gets at a hazard in some pose, by touching it with his nose if he stretches, or else his body.
pub data Finish { pose: Pose, nose: Nose? = none }

pub fn Nose.squares(self) -> Int { (@to_x - @from_x).abs() + (@to_y - @from_y).abs() }

pub fn Nose.side(self) -> Side {
  if @to_x != @from_x {
    return if @to_x > @from_x { :east } else { :west }
  }

  if @to_y > @from_y { :south } else { :north }
}

// The squares that it passes, with both ends.
fn Nose.way(self) -> Area {
  Area.square(@from_x, @from_y).joined(Area.square(@to_x, @to_y))
}

pub fn Nose.meets(self, solid: Solid) -> Bool {
  solid.low < @z + nose_cm and @z < solid.high and solid.area.overlaps(@way())
}

// The same for all of its way down on the hazard's square.
pub fn Nose.is_lowered_into(self, solid: Solid) -> Bool {
  solid.low < @z + nose_cm
    and @z - @lowered_by < solid.high
    and solid.area.overlaps(Area.square(@to_x, @to_y))
}

// Whether it's ever at one of a hazard's heights.
fn Nose.is_level_with(self, hazard: Piece) -> Bool {
  hazard.low < @z + nose_cm and @z - @lowered_by <= hazard.high
}

pub fn Pose.jumps(self) -> Int {
  if self is :leap(_) { 1 } else { 0 }
}

pub fn Finish.jumps(self) -> Int { @pose.jumps() }

// Of two routes with equally few jumps, he takes the one whose finish is less of a strain. The
// fields are compared in order, so he minds lowering his nose most, and standing up least.
pub data Strain { lowers_nose: Bool = false, stretch_squares: Int = 0, only_stands: Bool = false }

pub Strain is Ordered

// If he stretches, he doesn't mind which pose that takes.
pub fn Finish.strain(self) -> Strain {
  match @nose {
    some(nose) => Strain { lowers_nose: nose.lowered_by > 0, stretch_squares: nose.squares() }
    none => Strain { only_stands: @pose is :stand(_) }
  }
}

// How high the top of his head gets.
pub spec fn head_in(space: World, place: Place, pose: Pose) -> Int {
  match pose {
    :lie => place.z + space.body_height
    :stand(head) => head
    :leap(peak) => peak + space.body_height
  }
}

pub spec fn can_pose(space: World, place: Place, pose: Pose) -> Bool {
  match pose {
    :lie => true
    :stand(head) => head - place.z <= space.standing_height
      and space.has_headroom(place, head - space.body_height)
    :leap(peak) => peak - place.z <= space.jump_height and space.has_headroom(place, peak)
  }
}

pub spec fn is_clear(space: World, nose: Nose) -> Bool {
  every solid in space.solids { solid.has_bars or not nose.meets(solid) }
}

// Whether he can lower his nose as far as it says, at the end of its stretch.
spec fn can_lower(space: World, place: Place, nose: Nose) -> Bool {
  nose.z == place.z
    and nose.lowered_by <= min(max_lowering_cm, place.z)
    and every solid in space.solids { solid.has_bars or not nose.is_lowered_into(solid) }
}

fn is_straight_and_short(space: World, nose: Nose) -> Bool {
  (nose.from_x == nose.to_x) != (nose.from_y == nose.to_y)
    and nose.squares() * square_cm <= space.stretch_length
}

// Whether his nose gets the hazard, so long as he can raise his head to it.
pub spec fn can_stretch(space: World, place: Place, nose: Nose, hazard: Piece) -> Bool {
  space.footprint(place).has_square(nose.from_x, nose.from_y)
    and hazard.area().has_square(nose.to_x, nose.to_y)
    and is_straight_and_short(space, nose)
    and place.z <= nose.z
    and nose.is_level_with(hazard)
    and is_clear(space, nose)
    and (nose.lowered_by == 0 or can_lower(space, place, nose))
}

pub spec fn gets_at(space: World, place: Place, finish: Finish, hazard: Piece) -> Bool {
  head = head_in(space, place, finish.pose)
  can_pose(space, place, finish.pose) and match finish.nose {
    some(nose) => can_stretch(space, place, nose, hazard) and nose.z + nose_cm <= head
    none => space.footprint(place).overlaps(hazard.area())
      and place.z <= hazard.high
      and hazard.low < head
  }
}

// The easiest pose that gets the top of his head up to the height `head`.
fn pose_up_to(space: World, place: Place, head: Int) -> Pose? {
  claim if result is some(pose) {
    can_pose(space, place, pose) and head <= head_in(space, place, pose)
  }

  claim every pose: Pose {
    if can_pose(space, place, pose) and head <= head_in(space, place, pose) {
      result is some(found) and found.jumps() <= pose.jumps()
    }
  }

  peak = head - space.body_height
  if peak <= place.z { return :lie }
  if head - place.z <= space.standing_height and space.can_rise(place, peak) { return :stand(head) }
  if peak - place.z <= space.jump_height and space.can_rise(place, peak) { return :leap(peak) }
  none
}

// The nose at the lowest height where its way is clear, from its own up to `highest`.
fn lowest_clear(space: World, first: Nose, highest: Cm) -> Nose? {
  claim if result is some(nose) {
    nose == Nose { ..first, z: nose.z } and first.z <= nose.z <= highest and is_clear(space, nose)
  }

  claim every z: Cm {
    if first.z <= z <= highest and is_clear(space, Nose { ..first, z }) {
      result is some(nose) and nose.z <= z
    }
  }

  var z = first.z
  while z <= highest {
    // Whatever is in the way blocks every height up to its top, so none is skipped in error.
    invariant every below in first.z..z { not is_clear(space, Nose { ..first, z: below }) }

    nose = Nose { ..first, z }
    obstacle =
      space.solids.first_where(solid => not solid.has_bars and nose.meets(solid)) else return nose
    z = obstacle.high
  }

  none
}

// From a square to the nearest of the hazard's, as low as would touch it from `place`.
fn aimed_at(hazard: Piece, place: Place, x: Position, y: Position) -> Nose {
  target = hazard.area().nearest_to(Area.square(x, y))
  Nose {
    from_x: x,
    from_y: y,
    to_x: target.left,
    to_y: target.top,
    z: max(place.z, hazard.low + 1 - nose_cm),
  }
}

// The lowest stretch from one square of his body.
fn stretch_from(space: World, place: Place, hazard: Piece, x: Position, y: Position) -> Nose? {
  proved require space.footprint(place).has_square(x, y)
  proved require place.z <= hazard.high and not space.footprint(place).overlaps(hazard.area())
  claim if result is some(nose) { can_stretch(space, place, nose, hazard) }
  claim every other: Nose {
    if can_stretch(space, place, other, hazard) and front_square(space, place, other) == (x, y) {
      result is some(nose) and nose.z <= other.z
    }
  }

  first = aimed_at(hazard, place, x, y)
  if is_straight_and_short(space, first) { lowest_clear(space, first, hazard.high) } else { none }
}

// A stretch from farther back on his body, or farther into the hazard, would only have more in its
// way. Of the rest, the lowest needs the easiest pose.
fn lowest_stretch(space: World, place: Place, hazard: Piece) -> Nose? {
  proved require place.z <= hazard.high and not space.footprint(place).overlaps(hazard.area())
  claim if result is some(nose) { can_stretch(space, place, nose, hazard) }
  claim every other: Nose {
    if can_stretch(space, place, other, hazard) { result is some(nose) and nose.z <= other.z }
  }

  front = space.footprint(place).nearest_to(hazard.area())

  // Every stretch leaves his body by one of these squares.
  prove every other: Nose {
    if can_stretch(space, place, other, hazard) {
      front.has_square(front_square(space, place, other).0, front_square(space, place, other).1)
    }
  }

  var lowest: Nose? = none
  squares = front.squares()
  for at, square in squares {
    invariant if lowest is some(nose) { can_stretch(space, place, nose, hazard) }
    invariant every other: Nose {
      if can_stretch(space, place, other, hazard)
          and squares[..at].has(front_square(space, place, other)) {
        lowest is some(nose) and nose.z <= other.z
      }
    }

    prove squares.has((square.0, square.1))
    nose = stretch_from(space, place, hazard, square.0, square.1) else continue
    if lowest is not some(known) or nose.z < known.z { lowest = nose }
  }

  lowest
}

// A stretch by (dx, dy) from any square of his body, after which he lowers his nose onto the
// hazard.
fn lowering_after(space: World, place: Place, hazard: Piece, dx: Int, dy: Int) -> Nose? {
  proved require (dx == 0) != (dy == 0) and (dx + dy).abs() * square_cm <= space.stretch_length
  proved require 0 < place.z - hazard.high <= max_lowering_cm
  claim if result is some(nose) { can_stretch(space, place, nose, hazard) }
  claim every other: Nose {
    if can_stretch(space, place, other, hazard) and other.goes_by(dx, dy) { result is not none }
  }

  (z, lowered_by) = (place.z, place.z - hazard.high)
  ends = hazard.area().within(space.footprint(place).moved_by(dx, dy)).squares()
  prove every other: Nose {
    if can_stretch(space, place, other, hazard) and other.goes_by(dx, dy) {
      ends.has((other.to_x, other.to_y))
    }
  }

  for (x, y) in ends {
    prove ends.has((x, y))
    nose = Nose { from_x: x - dx, from_y: y - dy, to_x: x, to_y: y, z, lowered_by }
    is_blocked = space.solids.any(
      solid => not solid.has_bars and (nose.meets(solid) or nose.is_lowered_into(solid))
    )
    if nose.is_level_with(hazard) and not is_blocked { return nose }
  }

  none
}

// The shortest stretch to a hazard that's below his feet. Its nearest square may be covered where a
// farther one isn't, so each one in reach is tried.
fn nearest_lowering(space: World, place: Place, hazard: Piece) -> Nose? {
  proved require 0 < place.z - hazard.high <= max_lowering_cm
  claim if result is some(nose) { can_stretch(space, place, nose, hazard) }
  claim every other: Nose {
    if can_stretch(space, place, other, hazard) { result is not none }
  }

  for squares in 1..=space.stretch_length / square_cm {
    for side in Side.all {
      if lowering_after(space, place, hazard, squares * side.dx, squares * side.dy) is some(nose) {
        return nose
      }
    }
  }

  none
}

// This only saves time, since most places are nowhere near a hazard.
fn is_near(space: World, place: Place, hazard: Piece) -> Bool {
  range = space.stretch_length / square_cm
  hazard.x - space.body_width - range < place.x < hazard.x + hazard.width + range
    and hazard.y - space.body_width - range < place.y < hazard.y + hazard.depth + range
}

pub fn finish_from(space: World, place: Place, hazard: Piece) -> Finish? {
  claim if result is some(finish) { gets_at(space, place, finish, hazard) }
  claim every finish: Finish {
    if gets_at(space, place, finish, hazard) {
      result is some(found) and found.jumps() <= finish.jumps()
    }
  }

  if place.z - hazard.high > max_lowering_cm or not is_near(space, place, hazard) { return none }
  is_below = hazard.high < place.z

  // Right at a hazard, his body touches all that a level nose could.
  if not is_below and space.footprint(place).overlaps(hazard.area()) {
    return Finish { pose: try pose_up_to(space, place, hazard.low + 1) }
  }

  nose = try if is_below {
    nearest_lowering(space, place, hazard)
  } else {
    lowest_stretch(space, place, hazard)
  }

  Finish { pose: try pose_up_to(space, place, nose.z + nose_cm), nose }
}
