// A tunnel opens a fence or a pen that it goes through.
import ./driver { Driver, has_row }
import ./helpers { cable_at, dividing_fence, piece, usual_room }
import ./plan { Piece, Position, PositiveCm }

fn tunnel_at(x: Position) -> Piece {
  Piece { ..piece(:tunnel, (x, 4, 7, 2), 18, 20), opening: :east }
}

// The usual room, with a cable at its east end.
fn with_cable(pieces: [Piece], smallest_gap: PositiveCm = 9) -> Driver {
  var drawn = usual_room(pieces + [cable_at(18, 1)])
  drawn.rabbit.smallest_gap = smallest_gap
  Driver(drawn)
}

test "he walks through a tunnel that's drawn through a fence or a pen, in either order" {
  barrier = each(dividing_fence(), piece(:pen, (0, 0, 10, 10), 0, 100))
  var user = with_cable(each([barrier, tunnel_at(7)], [tunnel_at(7), barrier]))
  screen = user.press("")
  expect has_row(screen, "Cable", "no jumps") and screen.contains("going in Tunnel")
  expect has_row(screen, "without a jump", "200 cm") and has_row(screen, "anywhere", "200 cm")
  expect screen.contains("Fence panels: 2 ")
}

test "a tunnel has to reach through the fence and fit him, and opens no wall" {
  hideout = Piece { ..tunnel_at(4), kind: :hideout, opening: :west }
  var shut = each(
    with_cable([dividing_fence(), tunnel_at(7)], smallest_gap: 19),
    with_cable([Piece { ..dividing_fence(), kind: :wall }, tunnel_at(7)]),
    with_cable([dividing_fence(), tunnel_at(3)]),
    with_cable([dividing_fence(), hideout]),
  )
  expect has_row(shut.press(""), "Cable", "safe")

  var just_through = with_cable([dividing_fence(), tunnel_at(4)])
  expect has_row(just_through.press(""), "Cable", "no jumps")
}
