part of finishes

// The last square of his body that a stretch passes.
spec fn front_square(space: World, place: Place, nose: Nose) -> (Int, Int) {
  last = space.body_width - 1
  (min(max(nose.to_x, place.x), place.x + last), min(max(nose.to_y, place.y), place.y + last))
}

spec fn Nose.goes_by(self, dx: Int, dy: Int) -> Bool {
  @to_x == @from_x + dx and @to_y == @from_y + dy
}
