// A slow and obvious rabbit, written from the rules in README.md. It calls none of the program's
// code, and tries every height to the centimetre.
import ./plan { Plan }

// x and y are in squares, and z in centimetres.
data Block { x: (Int, Int), y: (Int, Int), z: (Int, Int), is_surface: Bool, has_bars: Bool = false }

// x, y and z
type Spot = (Int, Int, Int)

pub type Model { drawn: Plan, blocks: List<Block>, size: Int, gap: Int }

// What stands of a fence on one square. It's open up to the roof of any tunnel that's there.
fn fence_on(drawn: Plan, x: Int, y: Int, fence: plan.Piece) -> List<Block> {
  var bottom = 0
  for piece in drawn.pieces {
    is_there = piece.x <= x < piece.x + piece.width and piece.y <= y < piece.y + piece.depth
    if piece.kind is :tunnel and is_there { bottom = max(bottom, piece.high) }
  }

  if bottom >= fence.high { return [] }
  has_bars = fence.fencing is :bars
  [Block { x: (x, x + 1), y: (y, y + 1), z: (bottom, fence.high), is_surface: false, has_bars }]
}

pub fn Model.new(drawn: Plan) -> Model {
  var blocks = List<Block>()
  for piece in drawn.pieces {
    west: Int = piece.x
    north: Int = piece.y
    (east, south) = (west + piece.width, north + piece.depth)
    body = Block {
      x: (west, east),
      y: (north, south),
      z: (piece.low, piece.high),
      is_surface: true,
    }

    upright = Block { ..body, z: (0, piece.high), is_surface: false }
    match piece.kind {
      :furniture => blocks.push(body)
      :fence => for x in west..east {
        for y in north..south { blocks.append(fence_on(drawn, x, y, piece)) }
      }
      :wall => blocks.push(Block { ..upright, z: (0, drawn.room.ceiling) })
      :pen => for x in west - 1..=east {
        for y in north - 1..=south {
          if x < west or x == east or y < north or y == south {
            blocks.append(fence_on(drawn, x, y, piece))
          }
        }
      }
      :hideout | :tunnel => {
        blocks.push(body)
        open = match (piece.kind, piece.opening) {
          (:tunnel, :north | :south) => "north south"
          (:tunnel, _) => "east west"
          else => piece.opening.name
        }

        if not open.contains("north") { blocks.push(Block { ..upright, y: (north, north) }) }
        if not open.contains("south") { blocks.push(Block { ..upright, y: (south, south) }) }
        if not open.contains("west") { blocks.push(Block { ..upright, x: (west, west) }) }
        if not open.contains("east") { blocks.push(Block { ..upright, x: (east, east) }) }
      }
      :cable | :plant => {}
    }
  }

  Model {
    drawn,
    blocks,
    size: (drawn.rabbit.smallest_gap + 9) / 10,
    gap: drawn.rabbit.smallest_gap,
  }
}

// x and y are in `parts` of a square.
fn Model.is_over(self, block: Block, x: Int, y: Int, parts: Int = 1) -> Bool {
  (block.x.0 - @size) * parts < x < block.x.1 * parts
    and (block.y.0 - @size) * parts < y < block.y.1 * parts
}

fn Model.fits(self, x: Int, y: Int, z: Int, parts: Int = 1) -> Bool {
  z + @gap <= @drawn.room.ceiling
    and not @blocks.any(block => block.z.0 - @gap < z < block.z.1 and @is_over(block, x, y, parts))
}

pub fn Model.spots(self) -> List<Spot> {
  var spots = List<Spot>()
  for x in 0..=@drawn.room.width - @size {
    for y in 0..=@drawn.room.depth - @size {
      for z in 0..@drawn.room.ceiling {
        is_held =
          @blocks.any(block => block.is_surface and block.z.1 == z and @is_over(block, x, y))
        if (z == 0 or is_held) and @fits(x, y, z) { spots.push((x, y, z)) }
      }
    }
  }

  spots
}

fn Model.can_slide(self, from: Spot, to: Spot, z: Int) -> Bool {
  (dx, dy) = (to.0 - from.0, to.1 - from.1)
  parts = 2 * max(dx.abs(), 1) * max(dy.abs(), 1)
  for at in 0..=parts {
    if not @fits(from.0 * parts + dx * at, from.1 * parts + dy * at, z, parts) { return false }
  }

  true
}

// The jumps that the best single move takes.
fn Model.move_cost(self, from: Spot, to: Spot) -> Int? {
  squared = (to.0 - from.0).pow(2) + (to.1 - from.1).pow(2)
  if squared <= 2 and from.2 == to.2 and @can_slide(from, to, from.2) { return 0 }
  if squared * 100 > @drawn.rabbit.jump_length * @drawn.rabbit.jump_length { return none }
  for z in min(from.2, to.2)..=from.2 + @drawn.rabbit.jump_height {
    if z >= from.2 and not @fits(from.0, from.1, z) { return none }
    if z >= to.2 and not @fits(to.0, to.1, z) { return none }
    if z >= from.2 and z >= to.2 and @can_slide(from, to, z) { return 1 }
  }

  none
}

// The fewest jumps to each spot that he can get to. It's empty if he doesn't fit where he starts.
pub fn Model.jumps(self) -> Map<Spot, Int> {
  spots = @spots()
  var jumps = Map<Spot, Int>(), changed = Deque<Spot>()
  (x, y) = (@drawn.rabbit.x, @drawn.rabbit.y)
  tops = @blocks.filter(block => {
    block.is_surface and block.x.0 <= x < block.x.1 and block.y.0 <= y < block.y.1
  })

  start = spots.first_where(spot => {
    spot.0 == x and spot.1 == y and (spot.2 == 0 or tops.any(top => top.z.1 == spot.2))
  }) else return jumps

  jumps[start] = 0
  changed.push_back(start)
  while changed.pop_front() is some(from) {
    so_far = jumps.get(from) else panic("it was reached")
    for to in spots {
      known = jumps.get(to) else 999
      if known > so_far and @move_cost(from, to) is some(cost) and so_far + cost < known {
        jumps[to] = so_far + cost
        changed.push_back(to)
      }
    }
  }

  jumps
}

// One way to get a hazard. They're ordered as he prefers them.
pub data Way { jumps: Int, needs_craning: Bool, lowers_nose: Bool = false, stretch_cm: Int = 0 }

pub Way is Ordered

// Each height that the top of his head gets to at a spot, the jumps that it takes, and whether he
// has to stand up.
fn Model.heads(self, spot: Spot) -> List<(Int, Int, Bool)> {
  (x, y, feet) = spot
  var heads: List<(Int, Int, Bool)> = [(feet + @gap, 0, false)]
  for head in feet + @gap + 1..=@drawn.room.ceiling {
    if not @fits(x, y, head - @gap) { break }
    if head - feet <= @drawn.rabbit.standing_height { heads.push((head, 0, true)) }
    if head - @gap - feet <= @drawn.rabbit.jump_height { heads.push((head, 1, false)) }
  }

  heads
}

// Whether his nose gets from the middle of one square to the middle of another. It's followed in
// half squares, so that it meets the sides of hideouts and tunnels too.
fn Model.can_stretch(self, x: Int, y: Int, dx: Int, dy: Int, squares: Int, z: Int) -> Bool {
  for at in 0..=2 * squares {
    for block in @blocks {
      if not block.has_bars
          and 2 * block.x.0 <= 2 * x + 1 + at * dx <= 2 * block.x.1
          and 2 * block.y.0 <= 2 * y + 1 + at * dy <= 2 * block.y.1
          and block.z.0 - 3 < z < block.z.1 {
        return false
      }
    }
  }

  true
}

// Whether his nose touches the target as he lowers it from the height of his feet, on one square.
fn Model.can_lower(self, x: Int, y: Int, feet: Int, target: Block) -> Bool {
  for down in 1..=10 {
    z = feet - down
    if z < 0 or not @can_stretch(x, y, 0, 0, 0, z) { return false }
    if target.z.0 - 3 < z <= target.z.1 { return true }
  }

  false
}

// Each stretch from a square to the target: whether he lowers his nose, its length, and how high
// the top of his nose gets.
fn Model.stretches(self, x: Int, y: Int, feet: Int, target: Block) -> List<(Bool, Int, Int)> {
  var stretches = List<(Bool, Int, Int)>()
  for (dx, dy) in [(0, -1), (1, 0), (0, 1), (-1, 0)] {
    for squares in 1..=@drawn.rabbit.stretch_length / 10 {
      if target.x.0 <= x + dx * squares < target.x.1
          and target.y.0 <= y + dy * squares < target.y.1 {
        for z in feet..=target.z.1 {
          if target.z.0 < z + 3 and @can_stretch(x, y, dx, dy, squares, z) {
            stretches.push((false, 10 * squares, z + 3))
          }
        }

        if @can_stretch(x, y, dx, dy, squares, feet)
            and @can_lower(x + dx * squares, y + dy * squares, feet, target) {
          stretches.push((true, 10 * squares, feet + 3))
        }
      }
    }
  }

  stretches
}

pub fn Model.best_way(self, hazard: plan.Piece, jumps: Map<Spot, Int>) -> Way? {
  target = Block {
    x: (hazard.x, hazard.x + hazard.width),
    y: (hazard.y, hazard.y + hazard.depth),
    z: (hazard.low, hazard.high),
    is_surface: false,
  }

  var ways = List<Way>()
  for (x, y, feet), count in jumps {
    var stretches = List<(Bool, Int, Int)>()
    for column in x..x + @size {
      for row in y..y + @size { stretches.append(@stretches(column, row, feet, target)) }
    }

    for (head, leaps, stands) in @heads((x, y, feet)) {
      if @is_over(target, x, y) and hazard.low < head and feet <= hazard.high {
        ways.push(Way { jumps: count + leaps, needs_craning: stands })
      }

      if stretches.filter(stretch => stretch.2 <= head).min()
          is some((lowers_nose, stretch_cm, _)) {
        ways.push(Way { jumps: count + leaps, needs_craning: true, lowers_nose, stretch_cm })
      }
    }
  }

  ways.min()
}

pub fn Model.jumps_to(self, hazard: plan.Piece, jumps: Map<Spot, Int>) -> Int? {
  @best_way(hazard, jumps)?.jumps
}

// Whether each centimetre of each square of a hazard is in a block. What's at the ceiling goes by
// the centimetre below it.
pub fn Model.is_buried(self, hazard: plan.Piece) -> Bool {
  for x in hazard.x..hazard.x + hazard.width {
    for y in hazard.y..hazard.y + hazard.depth {
      around = @blocks.filter(block => block.x.0 <= x < block.x.1 and block.y.0 <= y < block.y.1)
      for height in hazard.low..=hazard.high {
        z = if height == @drawn.room.ceiling { height - 1 } else { height }
        if not around.any(block => block.z.0 <= z < block.z.1) { return false }
      }
    }
  }

  true
}

// Whether the floor or a block fills the centimetre below a hazard, on one of its squares.
pub fn Model.rests(self, hazard: plan.Piece) -> Bool {
  for x in hazard.x..hazard.x + hazard.width {
    for y in hazard.y..hazard.y + hazard.depth {
      around = @blocks.filter(block => block.x.0 <= x < block.x.1 and block.y.0 <= y < block.y.1)
      if around.any(block => block.z.0 <= hazard.low - 1 < block.z.1) { return true }
    }
  }

  hazard.low == 0
}

// Lowers a hazard a centimetre at a time until it rests.
pub fn Model.dropped(self, take hazard: plan.Piece) -> plan.Piece {
  var falling = hazard
  while not @rests(falling) {
    (falling.low, falling.high) = (falling.low - 1, falling.high - 1)
  }

  falling
}

// Tries every pair of spots that took at most `max_jumps` to reach.
pub fn Model.longest_run(self, jumps: Map<Spot, Int>, max_jumps: Int) -> Int {
  var longest = 0
  for from, count in jumps {
    for to, _ in jumps {
      (dx, dy) = (to.0 - from.0, to.1 - from.1)
      if count > max_jumps or to.2 != from.2 or (dx != 0 and dy != 0 and dx.abs() != dy.abs()) {
        continue
      }

      var is_held = true
      for i in 0..max(dx.abs(), dy.abs()) {
        if not jumps.has((from.0 + i * dx.sign(), from.1 + i * dy.sign(), from.2)) {
          is_held = false
        }
      }

      if is_held and @can_slide(from, to, from.2) {
        longest = max(longest, (100 * (dx * dx + dy * dy)).isqrt() + 10 * @size)
      }
    }
  }

  longest
}
