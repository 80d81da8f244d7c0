// A route as a row of points, one for each square that he walks on, flies over or stretches to, and
// one each for standing up and lowering his nose.
import ./area { Side }
import ./escapes { Route }
import ./finishes { Finish }
import ./moves
import ./world { Place }

pub data Point {
  // Where his feet are.
  place: Place,
  is_in_air: Bool = false,
  // The number of the jump that ends at this point.
  landing: Int? = none,
  // The height of the top of his head, if he's standing up.
  head: Int? = none,
  // Where his nose has got to and which way it's going, if he's stretching.
  nose: (Place, Side)? = none,
  // How far he has lowered his nose to get it there.
  lowered_by: Int = 0,
}

pub fn Point.is_craning(self) -> Bool { @head is not none or @nose is not none }

// Where the part of him that leads is: his nose, the top of his head or else his feet.
pub fn Point.tip(self) -> Place {
  if @nose is some((tip, _)) { tip } else { Place { ..@place, z: @head else @place.z } }
}

// The nearest whole number to `part / whole` of the way from one number to another.
fn between(from: Int, to: Int, part: Int, whole: Int) -> Int {
  from + (2 * (to - from) * part + whole).floor_div(2 * whole)
}

pub fn trail_of(route: Route) -> List<Point> {
  var points: List<Point> = [Point { place: route.path.first()?.from else route.end }], jumps = 0
  for move in route.path {
    :jump(peak) = move.gait else {
      points.push(Point { place: move.to })
      continue
    }

    squares = max(max((move.to.x - move.from.x).abs(), (move.to.y - move.from.y).abs()), 1)
    for at in 0..=squares {
      x = between(move.from.x, move.to.x, at, squares)
      y = between(move.from.y, move.to.y, at, squares)
      points.push(Point { place: Place { x, y, z: peak }, is_in_air: true })
    }

    jumps += 1
    points.push(Point { place: move.to, landing: jumps })
  }

  if route.finish.pose is :leap(peak) {
    points.push(Point {
      place: Place { ..route.end, z: peak },
      is_in_air: true,
      landing: jumps + 1,
    })
  }

  if route.finish.pose is :stand(head) { points.push(Point { place: route.end, head }) }
  if route.finish.nose is some(nose) {
    (posed, side) = (points[points.size - 1], nose.side())
    for at in 1..=nose.squares() {
      tip = Place { x: nose.from_x + at * side.dx, y: nose.from_y + at * side.dy, z: nose.z }
      points.push(Point { ..posed, landing: none, nose: (tip, side) })
    }

    if nose.lowered_by > 0 {
      tip = Place { x: nose.to_x, y: nose.to_y, z: nose.z - nose.lowered_by }
      points.push(Point { ..posed, landing: none, nose: (tip, side), lowered_by: nose.lowered_by })
    }
  }

  points
}

test "a jump goes up, across and down" {
  (from, to) = (Place { x: 4, y: 0, z: 0 }, Place { x: 1, y: 1, z: 20 })
  route = Route {
    path: [moves.Move { from, to, gait: :jump(30) }],
    end: to,
    finish: Finish { pose: :leap(45) },
  }

  expect trail_of(route).map(point => "{point.place.x},{point.place.y},{point.place.z}").join(" ")
    == "4,0,0 4,0,30 3,0,30 2,1,30 1,1,30 1,1,20 1,1,45"
  expect trail_of(route).filter_map(point => point.landing) == [1, 2]
}
