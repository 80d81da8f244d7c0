part of moves

// If they overlap at some moment, none of the three lines in `sweeps_into` separates them.
proof fn overlap_is_never_separated(
  body: Area,
  dx: Int,
  dy: Int,
  obstacle: Area,
  part: Int,
  whole: Int,
) {
  require 0 <= part <= whole, overlaps_midway(body, dx, dy, obstacle, part, whole)

  spec apart_x = obstacle.left + obstacle.right - body.left - body.right
  spec apart_y = obstacle.top + obstacle.bottom - body.top - body.bottom
  spec widths = body.width() + obstacle.width()
  spec depths = body.depth() + obstacle.depth()
  claim body.left + min(dx, 0) < obstacle.right and obstacle.left < body.right + max(dx, 0)
  claim body.top + min(dy, 0) < obstacle.bottom and obstacle.top < body.bottom + max(dy, 0)
  claim if dx != 0 and dy != 0 {
    magnitude(dx * apart_y - dy * apart_x) < magnitude(dy) * widths + magnitude(dx) * depths
  }
}

spec fn magnitude(n: Int) -> Int { max(n, -n) }

// If none of the three lines separates them, they overlap just after they've met along both axes.
proof fn unseparated_areas_meet(body: Area, dx: Int, dy: Int, obstacle: Area) {
  spec apart_x = obstacle.left + obstacle.right - body.left - body.right
  spec apart_y = obstacle.top + obstacle.bottom - body.top - body.bottom
  spec widths = body.width() + obstacle.width()
  spec depths = body.depth() + obstacle.depth()

  require widths > 0, depths > 0
  require body.left + min(dx, 0) < obstacle.right and obstacle.left < body.right + max(dx, 0)
  require body.top + min(dy, 0) < obstacle.bottom and obstacle.top < body.bottom + max(dy, 0)
  require if dx != 0 and dy != 0 {
    magnitude(dx * apart_y - dy * apart_x) < magnitude(dy) * widths + magnitude(dx) * depths
  }

  claim any at: Instant {
    at.is_in_slide() and overlaps_midway(body, dx, dy, obstacle, at.part, at.whole)
  }

  // Mirrored so that it slides east and south, they overlap along an axis from `near` to `far`.
  spec near_x = if dx < 0 { body.left - obstacle.right } else { obstacle.left - body.right }
  spec near_y = if dy < 0 { body.top - obstacle.bottom } else { obstacle.top - body.bottom }
  meeting_is_in_both(magnitude(dx), near_x, near_x + widths, magnitude(dy), near_y, near_y + depths)
}

spec fn meeting(dx: Int, near_x: Int, dy: Int, near_y: Int) -> Instant {
  opaque
  if near_x < 0 and near_y < 0 { return Instant { part: 0, whole: 1 } }
  if dy == 0 { return Instant { part: 2 * near_x + 1, whole: 2 * dx } }
  if dx == 0 { return Instant { part: 2 * near_y + 1, whole: 2 * dy } }
  Instant { part: 2 * max(near_x * dy, near_y * dx) + 1, whole: 2 * dx * dy }
}

proof fn meeting_is_in_both(dx: Int, near_x: Int, far_x: Int, dy: Int, near_y: Int, far_y: Int) {
  require 0 <= dx, near_x < dx, 0 < far_x, near_x < far_x
  require 0 <= dy, near_y < dy, 0 < far_y, near_y < far_y
  require if dx > 0 and dy > 0 { near_x * dy < far_y * dx and near_y * dx < far_x * dy }

  spec at = meeting(dx, near_x, dy, near_y)
  claim at.is_in_slide()
  claim near_x * at.whole < dx * at.part < far_x * at.whole
  claim near_y * at.whole < dy * at.part < far_y * at.whole
}
