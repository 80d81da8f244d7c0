part of moves

// If they overlap at some moment, none of the three lines in `sweeps_into` separates them.
proof fn overlap_is_never_separated(
  body: Area,
  dx: Int,
  dy: Int,
  obstacle: Area,
  part: Int,
  whole: Int,
) {
  require 0 <= part <= whole, overlaps_midway(body, dx, dy, obstacle, part, whole)

  spec apart_x = obstacle.left + obstacle.right - body.left - body.right
  spec apart_y = obstacle.top + obstacle.bottom - body.top - body.bottom
  spec widths = body.width() + obstacle.width()
  spec depths = body.depth() + obstacle.depth()
  claim body.left + min(dx, 0) < obstacle.right and obstacle.left < body.right + max(dx, 0)
  claim body.top + min(dy, 0) < obstacle.bottom and obstacle.top < body.bottom + max(dy, 0)
  claim if dx != 0 and dy != 0 {
    magnitude(dx * apart_y - dy * apart_x) < magnitude(dy) * widths + magnitude(dx) * depths
  }

  stays_in_range(body.left, body.right, obstacle.left, obstacle.right, dx, part, whole)
  stays_in_range(body.top, body.bottom, obstacle.top, obstacle.bottom, dy, part, whole)
  if dx != 0 and dy != 0 {
    stays_near_line(dx, dy, apart_x, apart_y, widths, depths, part, whole)
  }
}

spec fn magnitude(n: Int) -> Int { max(n, -n) }

proof fn stays_in_range(
  start: Int,
  end: Int,
  low: Int,
  high: Int,
  shift: Int,
  part: Int,
  whole: Int,
) {
  require 0 <= part <= whole
  require start * whole + shift * part < high * whole, low * whole < end * whole + shift * part
  claim start + min(shift, 0) < high and low < end + max(shift, 0)

  prove min(shift, 0) * whole <= shift * part <= max(shift, 0) * whole
}

proof fn stays_near_line(
  dx: Int,
  dy: Int,
  x: Int,
  y: Int,
  widths: Int,
  depths: Int,
  part: Int,
  whole: Int,
) {
  require whole > 0, dx != 0, dy != 0
  require magnitude(x * whole - 2 * dx * part) < widths * whole
  require magnitude(y * whole - 2 * dy * part) < depths * whole
  claim magnitude(dx * y - dy * x) < magnitude(dy) * widths + magnitude(dx) * depths

  spec off_x = x * whole - 2 * dx * part
  spec off_y = y * whole - 2 * dy * part
  scales(dy, off_x, widths * whole)
  scales(dx, off_y, depths * whole)
  prove (dx * y - dy * x) * whole == dx * off_y - dy * off_x
  cancels(dx * y - dy * x, magnitude(dy) * widths + magnitude(dx) * depths, whole)
}

proof fn scales(factor: Int, n: Int, bound: Int) {
  require factor != 0, magnitude(n) < bound
  claim magnitude(factor * n) < magnitude(factor) * bound
}

proof fn cancels(n: Int, bound: Int, factor: Int) {
  require factor > 0, magnitude(n * factor) < bound * factor
  claim magnitude(n) < bound
}
