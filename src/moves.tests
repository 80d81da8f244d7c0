import ./helpers { piece, room_with }
import ./plan { Piece }

// Both places are (x, y, z). He jumps 50 cm high and 60 cm far, and fits through 10 cm.
fn gait(pieces: [Piece], from: (Int, Int, Int), to: (Int, Int, Int)) -> Gait? {
  space = World.of(room_with(12, 12, pieces))
  start = Place { x: from.0, y: from.1, z: from.2 }
  end = Place { x: to.0, y: to.1, z: to.2 }
  expect space.places_at(start.x, start.y).has(start) and space.places_at(end.x, end.y).has(end)
  gait_between(space, start, end)
}

test "he steps to a neighbouring square, and jumps as far as he can but no further" {
  expect gait([], (0, 0, 0), (1, each(0, 1), 0)) == :step
  expect gait([], (0, 0, 0), each((6, 0, 0), (4, 4, 0))) == :jump(0)
  expect gait([], (0, 0, 0), each((7, 0, 0), (6, 1, 0))) is none
}

test "he clears a fence of just his height, measured from where he takes off" {
  expect gait([piece(:fence, (1, 0, 1, 12), 0, 50)], (0, 0, 0), (2, 0, 0)) == :jump(50)
  higher = piece(:fence, (1, 0, 1, 12), 0, 51)
  expect gait([higher], (0, 0, 0), (2, 0, 0)) is none
  expect gait([higher, piece(:furniture, (0, 0, 1, 1), 0, 1)], (0, 0, 1), (2, 0, 0)) == :jump(51)
}

test "he can't go between the space under a sofa and its seat" {
  sofa = piece(:furniture, (2, 2, 4, 4), 12, 40)
  expect gait([sofa], (2, 2, 0), (each(2, 3), 2, 40)) is none
  expect gait([sofa], (2, 2, 40), (each(2, 3), 2, 0)) is none
  expect gait([sofa], (1, 2, 0), (2, 2, 0)) == :step
  expect gait([sofa], (1, 2, 0), (2, 2, 40)) == :jump(40)
}

test "he needs room for his body between a fence and a shelf above it" {
  fence = piece(:fence, (1, 0, 1, 12), 0, 30)
  expect gait([fence, piece(:furniture, (0, 0, 3, 12), 40, 42)], (0, 0, 0), (2, 0, 0)) == :jump(30)
  expect gait([fence, piece(:furniture, (0, 0, 3, 12), 39, 42)], (0, 0, 0), (2, 0, 0)) is none
}

test "he drops from any height" {
  expect gait([piece(:furniture, (0, 0, 1, 1), 0, 200)], (0, 0, 200), (1, 0, 0)) == :jump(200)
}

test "he can't slip between two corners that touch" {
  walls = [piece(:wall, (1, 0, 1, 1), 0, 0), piece(:wall, (0, 1, 1, 1), 0, 0)]
  expect gait(walls, (0, 0, 0), (1, 1, 0)) is none
}

test "a tunnel is open at both ends, and a hideout only at its door" {
  tunnel = piece(:tunnel, (2, 2, 1, 3), 20, 22)
  expect gait([tunnel], (2, 1, 0), (2, 2, 0)) == :step
    and gait([tunnel], (2, 5, 0), (2, 4, 0)) == :step
  expect gait([tunnel], (each(1, 3), 3, 0), (2, 3, 0)) is none

  hideout = piece(:hideout, (2, 2, 1, 3), 20, 22)
  expect gait([hideout], (2, 1, 0), (2, 2, 0)) is none
  expect gait([hideout], (2, 5, 0), (2, 4, 0)) == :step
}

test "a slide hits just what its body overlaps somewhere along the way" {
  // Overlaps begin and end at multiples of 1 / (dx * dy), so these moments fall inside each one.
  for dx in -4..=4 {
    for dy in -4..=4 {
      moments = 2 * max(dx.abs(), 1) * max(dy.abs(), 1)
      for size in 1..=2 {
        for corner in 0..121 {
          (left, top) = (corner % 11 - 5, corner / 11 - 5)
          for (width, depth) in [(1, 1), (0, 2), (3, 0), (2, 3)] {
            var hits = false
            for at in 0..=moments {
              (x, y) = (dx * at - left * moments, dy * at - top * moments)
              if -size * moments < x < width * moments and -size * moments < y < depth * moments {
                hits = true
              }
            }

            body = Area { left: 0, top: 0, right: size, bottom: size }
            obstacle = Area { left, top, right: left + width, bottom: top + depth }
            expect sweeps_into(body, dx, dy, obstacle) == hits
          }
        }
      }
    }
  }
}
