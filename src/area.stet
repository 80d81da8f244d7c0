// Rectangles on the floor plan, which is a grid of squares. x grows to the east and y to the south.

pub const square_cm = 10

// This leaves space for anything that sticks out of the largest room.
pub type GridLine = Int where -1000 <= it <= 1000

// The squares from `left` up to but not including `right`, and likewise from `top` to `bottom`. An
// area with no width or no depth is a line between squares, such as the side of a tunnel.
pub data Area { left: GridLine, top: GridLine, right: GridLine, bottom: GridLine }

pub fn Area.square(x: Int, y: Int) -> Area { Area { left: x, top: y, right: x + 1, bottom: y + 1 } }

pub fn Area.width(self) -> Int { @right - @left }
pub fn Area.depth(self) -> Int { @bottom - @top }

pub fn Area.has_size(self) -> Bool { @left < @right and @top < @bottom }

pub spec fn Area.has_square(self, x: Int, y: Int) -> Bool {
  @left <= x < @right and @top <= y < @bottom
}

// Areas that only share an edge don't overlap.
pub fn Area.overlaps(self, other: Area) -> Bool {
  @left < other.right and other.left < @right and @top < other.bottom and other.top < @bottom
}

// A line between squares shares none, even with an area that lies across it.
pub fn Area.shares_square_with(self, other: Area) -> Bool {
  max(@left, other.left) < min(@right, other.right)
    and max(@top, other.top) < min(@bottom, other.bottom)
}

pub fn Area.contains(self, inner: Area) -> Bool {
  @left <= inner.left and inner.right <= @right and @top <= inner.top and inner.bottom <= @bottom
}

// Each square's x and y, row by row.
pub fn Area.squares(self) -> List<(Int, Int)> {
  claim every x: Int, y: Int {
    result.has((x, y)) == (@left <= x < @right and @top <= y < @bottom)
  }

  var squares = List<(Int, Int)>()
  for y in @top..@bottom {
    for x in @left..@right {
      invariant every column: Int, row: Int {
        squares.has((column, row))
          == (@left <= column < @right and (@top <= row < y or (row == y and column < x)))
      }

      squares.push((x, y))
    }
  }

  squares
}

pub fn Area.moved_by(self, dx: Int, dy: Int) -> Area {
  Area { left: @left + dx, top: @top + dy, right: @right + dx, bottom: @bottom + dy }
}

// The smallest area that contains both.
pub fn Area.joined(self, other: Area) -> Area {
  Area {
    left: min(@left, other.left),
    top: min(@top, other.top),
    right: max(@right, other.right),
    bottom: max(@bottom, other.bottom),
  }
}

// The part of this area that's in `other`. It has no squares unless they overlap.
pub fn Area.within(self, other: Area) -> Area {
  Area {
    left: max(@left, other.left),
    top: max(@top, other.top),
    right: min(@right, other.right),
    bottom: min(@bottom, other.bottom),
  }
}

// The squares of this area that are nearest to `other`: an edge's, a corner or those that they
// share.
pub fn Area.nearest_to(self, other: Area) -> Area {
  Area {
    left: min(max(@left, other.left), @right - 1),
    top: min(max(@top, other.top), @bottom - 1),
    right: max(min(@right, other.right), @left + 1),
    bottom: max(min(@bottom, other.bottom), @top + 1),
  }
}

// The rest of this area, in up to four parts, once a hole that it contains is cut out.
pub fn Area.around(self, hole: Area) -> List<Area> {
  claim every part in result { part.has_size() }
  claim every x: Int, y: Int {
    if @contains(hole) and hole.has_size() {
      (any part in result { part.has_square(x, y) })
        == (@has_square(x, y) and not hole.has_square(x, y))
    }
  }

  parts = [
    Area { ..self, bottom: hole.top },
    Area { ..self, top: hole.bottom },
    Area { ..hole, left: @left, right: hole.left },
    Area { ..hole, left: hole.right, right: @right },
  ]
  parts.filter(part => part.has_size())
}

pub table Side | dx: Int | dy: Int {
  north        | 0       | -1
  east         | 1       | 0
  south        | 0       | 1
  west         | -1      | 0
}

pub table Side.clockwise(self) -> Side {
  :north => :east
  :east  => :south
  :south => :west
  :west  => :north
}

pub fn Side.opposite(self) -> Side { @clockwise().clockwise() }

// The strip that lies just outside one side of the area. With no thickness, it's the edge itself.
pub fn Area.beside(self, side: Side, thickness: Int) -> Area {
  match side {
    :north => Area { ..self, top: @top - thickness, bottom: @top }
    :east => Area { ..self, left: @right, right: @right + thickness }
    :south => Area { ..self, top: @bottom, bottom: @bottom + thickness }
    :west => Area { ..self, left: @left - thickness, right: @left }
  }
}

// The four strips of squares that lie just outside the area, which include the corners.
pub fn Area.ring(self) -> List<Area> {
  wide = Area { ..self, left: @left - 1, right: @right + 1 }
  [wide.beside(:north, 1), wide.beside(:south, 1), @beside(:west, 1), @beside(:east, 1)]
}

expect not Area.square(0, 0).overlaps(Area.square(1, 0))
expect Area.square(3, 1).joined(Area.square(0, 2)) == Area { left: 0, top: 1, right: 4, bottom: 3 }

test "a line overlaps only what lies across it" {
  line = Area.square(0, 0).beside(:east, 0)
  expect not line.overlaps(Area.square(0, 0)) and not line.overlaps(Area.square(1, 0))
  expect line.overlaps(Area.square(0, 0).joined(Area.square(1, 0)))
}
