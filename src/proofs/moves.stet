part of moves

// If they overlap at some moment, none of the three lines in `sweeps_into` separates them.
proof fn overlap_is_never_separated(
  body: Area,
  dx: Int,
  dy: Int,
  obstacle: Area,
  part: Int,
  whole: Int,
) {
  require 0 <= part <= whole, overlaps_midway(body, dx, dy, obstacle, part, whole)

  spec apart_x = obstacle.left + obstacle.right - body.left - body.right
  spec apart_y = obstacle.top + obstacle.bottom - body.top - body.bottom
  spec widths = body.width() + obstacle.width()
  spec depths = body.depth() + obstacle.depth()
  claim body.left + min(dx, 0) < obstacle.right and obstacle.left < body.right + max(dx, 0)
  claim body.top + min(dy, 0) < obstacle.bottom and obstacle.top < body.bottom + max(dy, 0)
  claim if dx != 0 and dy != 0 {
    magnitude(dx * apart_y - dy * apart_x) < magnitude(dy) * widths + magnitude(dx) * depths
  }
}

spec fn magnitude(n: Int) -> Int { max(n, -n) }
