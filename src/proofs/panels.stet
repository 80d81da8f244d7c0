part of panels

// `heights` has each post that `piece` needs, and at least as tall.
spec fn has_posts_of(heights: Map<Post, Cm>, drawn: Plan, piece: Piece) -> Bool {
  every post: Post {
    if needs(drawn, piece, post) { heights.get(post) is some(height) and height >= piece.high }
  }
}

// Each post is there for a piece of just its height.
spec fn are_all_needed(heights: Map<Post, Cm>, drawn: Plan) -> Bool {
  every post, height in heights {
    any piece in drawn.pieces { needs(drawn, piece, post) and piece.high == height }
  }
}

spec fn is_in(part: Area, x: Int, y: Int) -> Bool {
  part.left <= x < part.right and part.top <= y < part.bottom
}

spec fn are_walls_of(walls: [Area], drawn: Plan) -> Bool {
  every x: Int, y: Int {
    (any wall in walls { is_in(wall, x, y) }) == any wall in drawn.pieces {
      wall.kind is :wall and wall.x <= x < wall.x + wall.width and wall.y <= y < wall.y + wall.depth
    }
  }
}

spec fn is_on(line: (Area, Bool), post: Post) -> Bool {
  line.1 == post.runs_east and is_in(line.0, post.x(), post.y())
}

// A length of at least one square, which stops where the fence of its height does.
spec fn is_whole(length: Length, height: Int, heights: Map<Post, Cm>, panel_width: Int) -> Bool {
  length.cm >= 10
    and length.cm % 10 == 0
    and (length.panels - 1) * panel_width < length.cm <= length.panels * panel_width
    and every post: Post {
      if post == Post { ..length.first, along: post.along } {
        (if length.covers(post) { heights.get(post) == height })
          and if 10 * (post.along - length.first.along) == length.cm { heights.get(post) != height }
      }
    }
}

spec fn begins_length(post: Post, heights: Map<Post, Cm>) -> Bool {
  post.along <= 0 or heights.get(Post { ..post, along: post.along - 1 }) != heights.get(post)
}

// Each post is in the length that begins at it, or else in that of the post before it.
proof fn is_in_a_length(heights: Map<Post, Cm>, orders: [Order], panel_width: Int, post: Post) {
  require every order in orders {
    every length in order.lengths { is_whole(length, order.height, heights, panel_width) }
  }

  require every first, height in heights {
    if begins_length(first, heights) {
      any order in orders {
        order.height == height and any length in order.lengths { length.first == first }
      }
    }
  }

  require heights.has(post)
  claim any order in orders {
    heights.get(post) == order.height and any length in order.lengths { length.covers(post) }
  }

  decreases max(post.along, 0)

  if not begins_length(post, heights) {
    is_in_a_length(heights, orders, panel_width, Post { ..post, along: post.along - 1 })
  }
}

proof fn enough_leave_no_hole(orders: [Order], drawn: Plan) {
  require are_enough(orders, drawn)
  claim leave_no_hole(orders, drawn)

  // A square between two others is needed in one direction or the other, even if it's a corner.
  prove every piece in drawn.pieces {
    every x: Int, y: Int {
      if fences_square(drawn, piece, x, y) and is_between_fences(drawn, x, y) {
        needs(drawn, piece, Post { fencing: piece.fencing, runs_east: true, line: y, along: x })
          or needs(drawn, piece, Post {
            fencing: piece.fencing,
            runs_east: false,
            line: x,
            along: y,
          })
      }
    }
  }
}
