// The fence panels that a plan needs.
part proofs/panels

import ./area { Area, square_cm }
import ./plan { Cm, Fencing, Piece, Plan, PositiveCm }

// A straight length of fence, which is built from whole panels.
pub data Length { first: Post, cm: Size, panels: Size }

// All the lengths of one height and one kind.
pub data Order { height: Cm, fencing: Fencing, lengths: List<Length> }

pub fn Order.panels(self) -> Int { @lengths.sum(length => length.panels) }

// One square of fence, on a line that runs east along the row `line`, or south down that column.
// Where both kinds of fence share a square, each has a post of its own.
pub data Post { fencing: Fencing, runs_east: Bool, line: Int, along: Int }

fn Post.at(x: Int, y: Int, runs_east: Bool, fencing: Fencing) -> Post {
  if runs_east {
    Post { fencing, runs_east, line: y, along: x }
  } else {
    Post { fencing, runs_east, line: x, along: y }
  }
}

spec fn Post.x(self) -> Int {
  if @runs_east { @along } else { @line }
}

spec fn Post.y(self) -> Int {
  if @runs_east { @line } else { @along }
}

spec fn Length.covers(self, post: Post) -> Bool {
  post.fencing == @first.fencing
    and post.runs_east == @first.runs_east
    and post.line == @first.line
    and @first.along <= post.along
    and 10 * (post.along + 1 - @first.along) <= @cm
}

// Whether a pen or a fence was drawn with this post. A fence of one square is taken to run east.
spec fn has_post(piece: Piece, post: Post) -> Bool {
  (x, y) = (post.x(), post.y())
  (east, south) = (piece.x + piece.width, piece.y + piece.depth)
  post.fencing == piece.fencing and match piece.kind {
    :fence => piece.x <= x < east and piece.y <= y < south and post.runs_east == (piece.depth == 1)
    :pen if post.runs_east => piece.x - 1 <= x <= east and (y == piece.y - 1 or y == south)
    :pen => piece.y - 1 <= y <= south and (x == piece.x - 1 or x == east)
    else => false
  }
}

// Whether a square is in the room, with no wall on it.
spec fn is_bare(drawn: Plan, x: Int, y: Int) -> Bool {
  0 <= x < drawn.room.width and 0 <= y < drawn.room.depth and not any wall in drawn.pieces {
    wall.kind is :wall and wall.x <= x < wall.x + wall.width and wall.y <= y < wall.y + wall.depth
  }
}

// Whether a pen or a fence stands on a square that's bare. A pen stands on its corners too.
spec fn fences_square(drawn: Plan, piece: Piece, x: Int, y: Int) -> Bool {
  (east, south) = (piece.x + piece.width, piece.y + piece.depth)
  is_inside = piece.x <= x < east and piece.y <= y < south
  is_bare(drawn, x, y) and match piece.kind {
    :fence => is_inside
    :pen => piece.x - 1 <= x <= east and piece.y - 1 <= y <= south and not is_inside
    else => false
  }
}

spec fn is_fenced(drawn: Plan, x: Int, y: Int) -> Bool {
  any piece in drawn.pieces { fences_square(drawn, piece, x, y) }
}

// A pen's sides meet at its corners, so a side only needs one if there's more fence beyond it, of
// either kind.
spec fn needs(drawn: Plan, piece: Piece, post: Post) -> Bool {
  (x, y) = (post.x(), post.y())
  has_post(piece, post)
    and is_bare(drawn, x, y)
    and if post.runs_east {
      (if x < piece.x { is_fenced(drawn, x - 1, y) })
        and if x >= piece.x + piece.width { is_fenced(drawn, x + 1, y) }
    } else {
      (if y < piece.y { is_fenced(drawn, x, y - 1) })
        and if y >= piece.y + piece.depth { is_fenced(drawn, x, y + 1) }
    }
}

// Rule 6 of NOTES.md. Each square of fence is in a length that's tall enough and of its kind, and
// each length has the fewest panels that cover it.
pub spec fn are_enough(orders: [Order], drawn: Plan) -> Bool {
  (every piece in drawn.pieces {
    every post: Post {
      if needs(drawn, piece, post) {
        any order in orders {
          order.height >= piece.high
            and order.fencing == piece.fencing
            and any length in order.lengths { length.covers(post) }
        }
      }
    }
  })
    and every order in orders {
      every length in order.lengths {
        (length.panels - 1) * drawn.panel_width < length.cm <= length.panels * drawn.panel_width
      }
    }
}

spec fn is_between_fences(drawn: Plan, x: Int, y: Int) -> Bool {
  (is_fenced(drawn, x - 1, y) and is_fenced(drawn, x + 1, y))
    or (is_fenced(drawn, x, y - 1) and is_fenced(drawn, x, y + 1))
}

// A line of fence that's drawn unbroken is listed with no hole in it, whichever pieces make it up.
pub spec fn leave_no_hole(orders: [Order], drawn: Plan) -> Bool {
  every piece in drawn.pieces {
    every x: Int, y: Int {
      if fences_square(drawn, piece, x, y) and is_between_fences(drawn, x, y) {
        any order in orders {
          order.height >= piece.high
            and order.fencing == piece.fencing
            and any length in order.lengths {
              length.covers(Post { fencing: piece.fencing, runs_east: true, line: y, along: x })
                or length.covers(Post {
                  fencing: piece.fencing,
                  runs_east: false,
                  line: x,
                  along: y,
                })
            }
        }
      }
    }
  }
}

// No length goes where no fence of its height and kind was drawn, or through a wall.
pub spec fn are_all_drawn(orders: [Order], drawn: Plan) -> Bool {
  every order in orders {
    every length in order.lengths {
      every post: Post {
        if length.covers(post) {
          any piece in drawn.pieces {
            needs(drawn, piece, post)
              and piece.high == order.height
              and piece.fencing == order.fencing
          }
        }
      }
    }
  }
}

fn panels_for(cm: Size, panel_width: PositiveCm) -> Size {
  // They cover the length, and one fewer wouldn't.
  claim (result - 1) * panel_width < cm <= result * panel_width

  cm.ceil_div(panel_width)
}

// The straight lines of a pen or a fence, and whether each runs east. Each corner of a pen is on
// two of them.
fn lines_of(piece: Piece) -> List<(Area, Bool)> {
  claim every post: Post {
    has_post(piece, post)
      == (post.fencing == piece.fencing and any line in result { is_on(line, post) })
  }

  inside = piece.area()
  wide = Area { ..inside, left: inside.left - 1, right: inside.right + 1 }
  deep = Area { ..inside, top: inside.top - 1, bottom: inside.bottom + 1 }
  match piece.kind {
    :pen => [
      (wide.beside(:north, 1), true),
      (deep.beside(:east, 1), false),
      (wide.beside(:south, 1), true),
      (deep.beside(:west, 1), false),
    ]
    :fence => [(inside, piece.depth == 1)]
    else => []
  }
}

fn posts_on(strip: Area, runs_east: Bool, fencing: Fencing) -> List<Post> {
  claim every post: Post {
    result.has(post) == (post.fencing == fencing and is_on((strip, runs_east), post))
  }

  squares = strip.squares()
  posts = squares.map(((x, y)) => Post.at(x, y, runs_east, fencing))
  prove every post: Post {
    posts.has(post)
      == (post.fencing == fencing
        and post.runs_east == runs_east
        and squares.has((post.x(), post.y())))
  }

  posts
}

fn Post.square(self) -> Area {
  if @runs_east { Area.square(@along, @line) } else { Area.square(@line, @along) }
}

// Where there's a wall, no fence is needed.
fn is_clear(drawn: Plan, walls: [Area], post: Post) -> Bool {
  proved require are_walls_of(walls, drawn)
  claim result == is_bare(drawn, post.x(), post.y())

  square = post.square()
  prove every wall in walls { wall.contains(square) == is_in(wall, post.x(), post.y()) }

  drawn.room.area().contains(square) and not walls.any(wall => wall.contains(square))
}

// Whether some pen or fence stands on a post's square, whichever way it runs.
fn meets_fence(drawn: Plan, walls: [Area], post: Post) -> Bool {
  proved require are_walls_of(walls, drawn)
  claim result == is_fenced(drawn, post.x(), post.y())

  square = post.square()
  is_clear(drawn, walls, post) and drawn.pieces.any(piece => piece.has_fence_at(square))
}

// If a post is on a corner of a pen, this is the next one along, outside the pen.
fn beyond_corner(piece: Piece, post: Post) -> Post? {
  (first, squares) = if post.runs_east { (piece.x, piece.width) } else { (piece.y, piece.depth) }
  if post.along < first { return Post { ..post, along: post.along - 1 } }
  if post.along >= first + squares { Post { ..post, along: post.along + 1 } } else { none }
}

fn posts_of(drawn: Plan, walls: [Area], piece: Piece) -> List<Post> {
  proved require are_walls_of(walls, drawn)
  claim every post: Post { result.has(post) == needs(drawn, piece, post) }

  posts =
    lines_of(piece).flat_map(((strip, runs_east)) => posts_on(strip, runs_east, piece.fencing))
  prove every post: Post { posts.has(post) == has_post(piece, post) }

  var needed = List<Post>()
  for at, post in posts {
    invariant every other: Post {
      needed.has(other) == (posts[..at].has(other) and needs(drawn, piece, other))
    }

    if beyond_corner(piece, post) is some(next) and not meets_fence(drawn, walls, next) { continue }
    if is_clear(drawn, walls, post) { needed.push(post) }
  }

  needed
}

// The height of each square of fence. Where fences of one kind share a line, the tallest does for
// all.
fn post_heights(drawn: Plan) -> Map<Post, Cm> {
  claim every piece in drawn.pieces { has_posts_of(result, drawn, piece) }
  claim are_all_needed(result, drawn)

  walls = drawn.pieces.filter(piece => piece.kind is :wall).map(wall => wall.area())
  var heights = Map<Post, Cm>()
  for at, piece in drawn.pieces {
    invariant are_all_needed(heights, drawn)
    invariant every done in drawn.pieces[..at] { has_posts_of(heights, drawn, done) }

    posts = posts_of(drawn, walls, piece)
    for count, post in posts {
      invariant are_all_needed(heights, drawn)
      invariant every done in drawn.pieces[..at] { has_posts_of(heights, drawn, done) }
      invariant every done in posts[..count] {
        heights.get(done) is some(tall) and tall >= piece.high
      }

      edit height = heights.get_or_insert(post, 0)
      height = max(height, piece.high)
    }
  }

  heights
}

// One order for each height and kind of fence, from the tallest down, and with bars first.
pub fn panels_needed(drawn: Plan) -> List<Order> {
  claim are_enough(result, drawn)
  claim are_all_drawn(result, drawn)
  claim leave_no_hole(result, drawn)

  heights = post_heights(drawn)
  var groups = Map<(Cm, Fencing), List<Length>>()
  for post, height in heights {
    invariant every group, lengths in groups {
      every length in lengths {
        length.first.fencing == group.1 and is_whole(length, group.0, heights, drawn.panel_width)
      }
    }

    invariant every first, tall in heights {
      if not _rest.has(first) and begins_length(first, heights) {
        groups.get((tall, first.fencing)) is some(lengths)
          and any length in lengths { length.first == first }
      }
    }

    if heights.get(Post { ..post, along: post.along - 1 }) == height { continue }
    var squares = 1
    while heights.get(Post { ..post, along: post.along + squares }) == height {
      invariant every along in post.along..post.along + squares {
        heights.get(Post { ..post, along }) == height
      }

      squares += 1
    }

    cm = squares * square_cm
    groups.get_or_insert((height, post.fencing), [])
      .push(Length { first: post, cm, panels: panels_for(cm, drawn.panel_width) })
  }

  orders = groups
    .map((group, lengths) => Order { height: group.0, fencing: group.1, lengths })
    .sorted_by(order => (-order.height, Int(order.fencing)))
  prove every post, height in heights {
    any order in orders {
      order.height == height and any length in order.lengths { length.covers(post) }
    }
  } by {
    is_in_a_length(heights, orders, drawn.panel_width, post)
  }

  // This follows from `are_enough` alone, and is much quicker to prove apart from the loop.
  proof enough_leave_no_hole(orders, drawn)

  orders
}
