// The moves that the rabbit can make. The spec functions are the rules, and the rest finds the move
// that they allow between two places.
part proofs/moves

import ./area { Area, square_cm }
import ./world { Place, Solid, World }

// A step goes to one of the eight neighbouring squares, at the same height. A jump goes straight up
// until his feet are at `peak`, across in a straight line, and straight down.
pub type Gait = step | jump(peak: Int)

pub data Move { from: Place, to: Place, gait: Gait }

pub fn Gait.jumps(self) -> Int {
  if self is :step { 0 } else { 1 }
}

// Whether `body` overlaps `obstacle` once it has gone `part / whole` of the way along (dx, dy).
spec fn overlaps_midway(
  body: Area,
  dx: Int,
  dy: Int,
  obstacle: Area,
  part: Int,
  whole: Int,
) -> Bool {
  body.left * whole + dx * part < obstacle.right * whole
    and obstacle.left * whole < body.right * whole + dx * part
    and body.top * whole + dy * part < obstacle.bottom * whole
    and obstacle.top * whole < body.bottom * whole + dy * part
}

// `part / whole` of the way through a slide.
pub spec data Instant { part: Int, whole: Int }

pub spec fn Instant.is_in_slide(self) -> Bool { 0 <= @part <= @whole and 0 < @whole }

// Whether `body` overlaps `obstacle` at any moment as it slides by (dx, dy). If it doesn't, a line
// separates them, and that runs along the x axis, the y axis or the slide.
pub fn sweeps_into(body: Area, dx: Int, dy: Int, obstacle: Area) -> Bool {
  claim every at: Instant {
    if at.is_in_slide() and overlaps_midway(body, dx, dy, obstacle, at.part, at.whole) { result }
  } by {
    overlap_is_never_separated(body, dx, dy, obstacle, at.part, at.whole)
  }

  // Nothing that it misses counts as a hit. The obstacle may be a line, but the body can't be.
  claim if result
      and body.width() > 0
      and body.depth() > 0
      and obstacle.width() >= 0
      and obstacle.depth() >= 0 {
    any at: Instant {
      at.is_in_slide() and overlaps_midway(body, dx, dy, obstacle, at.part, at.whole)
    }
  } by {
    unseparated_areas_meet(body, dx, dy, obstacle)
  }

  if obstacle.right <= body.left + min(dx, 0) or body.right + max(dx, 0) <= obstacle.left {
    return false
  }

  if obstacle.bottom <= body.top + min(dy, 0) or body.bottom + max(dy, 0) <= obstacle.top {
    return false
  }

  if dx == 0 or dy == 0 { return true }

  // These are twice the distances between the centres, which keeps them whole numbers.
  apart_x = obstacle.left + obstacle.right - body.left - body.right
  apart_y = obstacle.top + obstacle.bottom - body.top - body.bottom
  (dx * apart_y - dy * apart_x).abs()
    < dy.abs() * (body.width() + obstacle.width()) + dx.abs() * (body.depth() + obstacle.depth())
}

// Whether `solid` is in his way if he goes across with his feet at `height`.
pub spec fn is_in_the_way(space: World, solid: Solid, from: Place, to: Place, height: Int) -> Bool {
  solid.low < height + space.body_height
    and height < solid.high
    and sweeps_into(space.footprint(from), to.x - from.x, to.y - from.y, solid.area)
}

pub spec fn can_cross(space: World, from: Place, to: Place, height: Int) -> Bool {
  every solid in space.solids { not is_in_the_way(space, solid, from, to, height) }
}

pub spec fn is_legal(space: World, move: Move) -> Bool {
  opaque
  from = move.from
  to = move.to
  dx = to.x - from.x
  dy = to.y - from.y
  space.is_place(from) and space.is_place(to) and match move.gait {
    :step =>
      from.z == to.z and -1 <= dx <= 1 and -1 <= dy <= 1 and can_cross(space, from, to, from.z)
    :jump(peak) => peak - from.z <= space.jump_height
      and (dx * dx + dy * dy) * square_cm * square_cm <= space.jump_length * space.jump_length
      and space.has_headroom(from, peak)
      and can_cross(space, from, to, peak)
      and space.has_headroom(to, peak)
  }
}

pub fn are_neighbours(from: Place, to: Place) -> Bool {
  from.z == to.z and (to.x - from.x).abs() <= 1 and (to.y - from.y).abs() <= 1
}

// The top of something that's in his way at `height`, or none if the way is clear.
fn obstacle_top(space: World, from: Place, to: Place, height: Int) -> Int? {
  claim (result is none) == can_cross(space, from, to, height)
  claim if result is some(top) {
    height < top and every above in height..top { not can_cross(space, from, to, above) }
  }

  body = space.footprint(from)
  for solid in space.solids {
    if solid.low < height + space.body_height
        and height < solid.high
        and sweeps_into(body, to.x - from.x, to.y - from.y, solid.area) {
      return solid.high
    }
  }

  none
}

pub fn can_step(space: World, from: Place, to: Place) -> Bool {
  are_neighbours(from, to) and obstacle_top(space, from, to, from.z) is none
}

// The lowest height at which he can jump across. A higher one would only need more headroom.
fn lowest_crossing(space: World, from: Place, to: Place) -> Int? {
  claim if result is some(peak) {
    max(from.z, to.z) <= peak <= from.z + space.jump_height and can_cross(space, from, to, peak)
  }

  claim every height in max(from.z, to.z)..=from.z + space.jump_height {
    if can_cross(space, from, to, height) { result is some(peak) and peak <= height }
  }

  var peak = max(from.z, to.z)
  while peak <= from.z + space.jump_height {
    // Whatever is in the way blocks every height up to its top, so none is skipped in error.
    invariant every height in max(from.z, to.z)..peak { not can_cross(space, from, to, height) }

    peak = obstacle_top(space, from, to, peak) else return peak
  }

  none
}

// How he gets from one place to another in one move. He only jumps if he can't step.
pub fn gait_between(space: World, from: Place, to: Place) -> Gait? {
  proved require space.is_place(from) and space.is_place(to)
  claim if result is some(gait) { is_legal(space, Move { from, to, gait }) }
  claim every gait: Gait {
    if is_legal(space, Move { from, to, gait }) {
      result is some(found) and found.jumps() <= gait.jumps()
    }
  }

  if can_step(space, from, to) { return :step }
  east = (to.x - from.x) * square_cm
  south = (to.y - from.y) * square_cm
  if east * east + south * south > space.jump_length * space.jump_length { return none }
  peak = try lowest_crossing(space, from, to)
  if space.can_rise(from, peak) and space.can_rise(to, peak) { :jump(peak) } else { none }
}
