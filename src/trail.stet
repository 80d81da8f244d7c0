// A route as a row of points, one for each square that he walks on, flies over or stretches to, and
// one each for standing up and lowering his nose.
import ./escapes { Route }
import ./finishes { Finish, Nose, Pose }
import ./moves { Move }
import ./world { Place }

// What he does at a point. A route's jumps are numbered from 1, and a last leap is one of them.
pub type Action =
  | walk  // or start
  | fly
  | land(jump: Int)
  | leap(jump: Int)
  | stand(head: Int)
  | stretch(Pose, so_far: Nose)

// `place` is where his feet are.
pub data Point { place: Place, action: Action }

pub fn Point.is_craning(self) -> Bool { @action is :stand(_) | :stretch(_, _) }

// The number of the jump that ends at this point.
pub fn Point.jump(self) -> Int? {
  if @action is :land(number) | :leap(number) { number } else { none }
}

// The height of the top of his head, if he's standing up.
pub fn Point.head(self) -> Int? {
  if @action is :stand(head) | :stretch(:stand(head), _) { head } else { none }
}

// Where the part of him that leads is: his nose, the top of his head or else his feet.
pub fn Point.tip(self) -> Place {
  match @action {
    :stretch(_, nose) => Place { x: nose.to_x, y: nose.to_y, z: nose.z - nose.lowered_by }
    :stand(head) => Place { ..@place, z: head }
    :walk | :fly | :land(_) | :leap(_) => @place
  }
}

// The nearest whole number to `part / whole` of the way from one number to another.
fn between(from: Int, to: Int, part: Int, whole: Int) -> Int {
  from + (2 * (to - from) * part + whole).floor_div(2 * whole)
}

fn flight(move: Move, peak: Int) -> List<Point> {
  squares = max(max((move.to.x - move.from.x).abs(), (move.to.y - move.from.y).abs()), 1)
  List.filled_by(squares + 1, at => {
    x = between(move.from.x, move.to.x, at, squares)
    y = between(move.from.y, move.to.y, at, squares)
    Point { place: Place { x, y, z: peak }, action: :fly }
  })
}

// His nose at each square of its way across, and then once it's lowered.
fn stages_of(nose: Nose) -> List<Nose> {
  side = nose.side()
  var stages = List<Nose>()
  for at in 1..=nose.squares() {
    (to_x, to_y) = (nose.from_x + at * side.dx, nose.from_y + at * side.dy)
    stages.push(Nose { ..nose, to_x, to_y, lowered_by: 0 })
  }

  if nose.lowered_by > 0 { stages.push(nose) }
  stages
}

pub fn trail_of(route: Route) -> List<Point> {
  start = route.path.first()?.from else route.end
  var points: List<Point> = [Point { place: start, action: :walk }], jumps = 0
  for move in route.path {
    match move.gait {
      :step => points.push(Point { place: move.to, action: :walk })
      :jump(peak) => {
        jumps += 1
        points.append(flight(move, peak))
        points.push(Point { place: move.to, action: :land(jumps) })
      }
    }
  }

  pose = route.finish.pose
  place = if pose is :leap(peak) { Place { ..route.end, z: peak } } else { route.end }
  match pose {
    :lie => {}
    :stand(head) => points.push(Point { place, action: :stand(head) })
    :leap(_) => points.push(Point { place, action: :leap(jumps + 1) })
  }

  if route.finish.nose is some(nose) {
    for so_far in stages_of(nose) { points.push(Point { place, action: :stretch(pose, so_far) }) }
  }

  points
}

test "a jump goes up, across and down" {
  (from, to) = (Place { x: 4, y: 0, z: 0 }, Place { x: 1, y: 1, z: 20 })
  route = Route {
    path: [Move { from, to, gait: :jump(30) }],
    end: to,
    finish: Finish { pose: :leap(45) },
  }

  expect trail_of(route).map(point => "{point.place.x},{point.place.y},{point.place.z}").join(" ")
    == "4,0,0 4,0,30 3,0,30 2,1,30 1,1,30 1,1,20 1,1,45"
  expect trail_of(route).filter_map(point => point.jump()) == [1, 2]
}
