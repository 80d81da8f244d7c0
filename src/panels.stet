// The fence panels that a plan needs.
import ./area { Area, Side, square_cm }
import ./plan { Cm, Piece, Plan, PositiveCm }

// A straight length of fence, which is built from whole panels.
pub data Stretch { cm: Size, panels: Size }

// All the stretches of one height.
pub data Order { height: Cm, stretches: List<Stretch> }

pub fn Order.panels(self) -> Int { @stretches.sum(stretch => stretch.panels) }

// One square of fence, on a line that runs east along the row `line`, or south down that column.
data Post { runs_east: Bool, line: Int, along: Int }

fn panels_for(cm: Size, panel_width: PositiveCm) -> Size {
  // They cover the length, and one fewer wouldn't.
  claim (result - 1) * panel_width < cm <= result * panel_width

  cm.ceil_div(panel_width)
}

// The straight lines of a pen or a fence, and whether each runs east. A pen's sides meet at its
// corners, so they're as long as its inside.
fn lines_of(piece: Piece) -> List<(Area, Bool)> {
  match piece.kind {
    :pen => Side.all.map(side => (piece.area().beside(side, 1), side is :north | :south))
    :fence => [(piece.area(), piece.depth == 1)]
    else => []
  }
}

// The height of each square of fence. Where fences share a line the tallest does for all, and where
// there's a wall no fence is needed.
fn post_heights(drawn: Plan) -> Map<Post, Cm> {
  walls = drawn.pieces.filter(piece => piece.kind is :wall).map(wall => wall.area())
  var heights = Map<Post, Cm>()
  for piece in drawn.pieces {
    for (strip, runs_east) in lines_of(piece) {
      for (x, y) in strip.squares() {
        square = Area.square(x, y)
        if not drawn.room.area().contains(square) or walls.any(wall => wall.contains(square)) {
          continue
        }

        post = if runs_east {
          Post { runs_east, line: y, along: x }
        } else {
          Post { runs_east, line: x, along: y }
        }

        edit height = heights.get_or_insert(post, 0)
        height = max(height, piece.high)
      }
    }
  }

  heights
}

// One order for each height of fence, from the tallest down.
pub fn panels_needed(drawn: Plan) -> List<Order> {
  heights = post_heights(drawn)
  var by_height = Map<Cm, List<Stretch>>()
  for post, height in heights {
    if heights.get(Post { ..post, along: post.along - 1 }) == height { continue }
    var squares = 1
    while heights.get(Post { ..post, along: post.along + squares }) == height { squares += 1 }
    cm = squares * square_cm
    by_height.get_or_insert(height, [])
      .push(Stretch { cm, panels: panels_for(cm, drawn.panel_width) })
  }

  by_height
    .map((height, stretches) => Order { height, stretches })
    .sorted_by(order => -order.height)
}
