// The longest straight line that the rabbit can run without a jump.
import ./area { square_cm }
import ./moves { can_step }
import ./plan { Position }
import ./world { Place, World }

// `cm` is from his tail at the start to his nose at the end.
pub data Run { from: Place, to: Place, cm: Int }

// The other four directions are these runs backwards.
const directions = [(1, 0), (0, 1), (1, 1), (1, -1)]

fn step_from(space: World, places: Set<Place>, from: Place, dx: Int, dy: Int) -> Place? {
  to = Place { x: try Position.of(from.x + dx), y: try Position.of(from.y + dy), z: from.z }
  if places.has(to) and can_step(space, from, to) { to } else { none }
}

fn Run.between(space: World, from: Place, to: Place) -> Run {
  east = (to.x - from.x) * square_cm
  south = (to.y - from.y) * square_cm
  Run { from, to, cm: (east * east + south * south).isqrt() + space.body_width * square_cm }
}

// The longest run among `places`, along the grid or its diagonals. They have to include `start`.
pub fn longest_run(space: World, start: Place, places: Set<Place>) -> Run {
  var longest = Run.between(space, start, start)
  for from in places {
    for (dx, dy) in directions {
      if step_from(space, places, from, -dx, -dy) is not none { continue }
      var to = from
      while step_from(space, places, to, dx, dy) is some(next) { to = next }
      run = Run.between(space, from, to)
      if run.cm > longest.cm { longest = run }
    }
  }

  longest
}
