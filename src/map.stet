// The room from above, with the chosen route on it.
import extra/tui { Frame, Style }
import ./app { App }
import ./area { Area, Side }
import ./plan { Piece }
import ./runs { Run }
import ./sheet { Cells, Look, Sheet, faint_color, look_of, piece_look, rabbit_color, route_color }
import ./sketch
import ./survey { Survey }

const label_style = Style { color: :numbered(254) }
const sketch_look = Look { glyph: "+", color: :numbered(51), background: :numbered(24) }

// A cell is twice as tall as it's wide. So close up a square is two cells side by side, and from
// afar a cell holds two squares, one above the other. `left` and `top` are the room's corner.
data Camera { is_close: Bool, left: Int = 0, top: Int = 0 }

fn Camera.cells(self, part: Area) -> Cells {
  (across, down) = if @is_close { (2, 1) } else { (1, 2) }
  Cells {
    left: @left + part.left * across,
    top: @top + part.top.floor_div(down),
    right: @left + part.right * across,
    bottom: @top + part.bottom.ceil_div(down),
  }
}

// The first square that a cell shows.
fn Camera.square_at(self, column: Int, row: Int) -> (Int, Int) {
  if @is_close { ((column - @left) / 2, row - @top) } else { (column - @left, (row - @top) * 2) }
}

// Where a room of `length` cells begins in `space` cells. It's centred if it fits with its walls,
// and otherwise scrolled to keep `focus` near the middle.
fn offset(length: Int, space: Int, focus: Int) -> Int {
  if length + 2 <= space {
    (space - length) / 2
  } else {
    (space / 2 - focus).clamp(space - length - 1, 1)
  }
}

fn rabbit_square(state: App) -> Area {
  at = state.replay else return Area.square(state.study.plan.rabbit.x, state.study.plan.rabbit.y)
  place = state.chosen_trail()[at].place
  Area.square(place.x, place.y)
}

// The room is shown close up if all of it fits that way. The zoom key picks the other scale.
fn camera_for(state: App, columns: Int, rows: Int) -> Camera {
  room = state.study.plan.room
  fits = 2 * room.width + 2 <= columns and room.depth + 2 <= rows
  plain = Camera { is_close: fits != state.is_zoomed }
  whole = plain.cells(room.area())
  focus =
    plain.cells(if state.replay is none { state.cursor_square() } else { rabbit_square(state) })
  Camera {
    ..plain,
    left: offset(whole.right, columns, focus.left),
    top: offset(whole.bottom, rows, focus.top),
  }
}

// Where pieces share a cell, the one with the greatest rank shows. The fields are compared in
// order.
data Rank { is_wall: Bool, is_brought_out: Bool, height: Int, is_solid_fence: Bool }

Rank is Ordered

// The floor's view brings out a board along the foot of a taller fence.
fn rank_of(piece: Piece, shows_floor: Bool) -> Rank {
  Rank {
    is_wall: piece.kind is :wall,
    is_brought_out: shows_floor and piece.is_solid_fence(),
    height: piece.high,
    is_solid_fence: piece.is_solid_fence(),
  }
}

// Each layer is painted over those before it.
pub fn draw(state: App, columns: Size, rows: Size) -> Frame {
  camera = camera_for(state, columns, rows)
  pieces = state.study.plan.pieces.sorted_by(piece => rank_of(piece, state.shows_floor))
  var picture = Sheet.new(columns, rows)
  draw_floor(edit picture, camera, state)
  draw_obstacles(edit picture, camera, state, pieces)
  draw_labels(edit picture, camera, pieces)
  draw_hazards(edit picture, camera, state, pieces)
  if state.study.survey is some(found) {
    if state.shows_runs {
      draw_run(edit picture, camera, found.longest_run)
      draw_run(edit picture, camera, found.home_run)
    } else {
      draw_route(edit picture, camera, state, found)
    }
  }

  draw_rabbit(edit picture, camera, state)
  if state.mode is :drawing(kind, anchor) {
    picture.fill(camera.cells(sketch.span(kind, anchor, state.cursor_square())), sketch_look)
  }

  draw_cursor(edit picture, camera, state)
  picture.frame
}

// Ground is green where he can walk, amber where he can get by jumping, and dark elsewhere.
fn ground_look(jumps: Size?) -> Look {
  match jumps {
    some(0) => Look { glyph: "·", color: :numbered(28), background: :numbered(22) }
    some(_) => Look { glyph: ":", color: :numbered(94), background: :numbered(235) }
    none => Look { glyph: " ", color: faint_color, background: :numbered(233) }
  }
}

// Paints each cell of `part` that's in view, by the fewest jumps that get him there at height `z`.
fn shade(
  edit picture: Sheet,
  camera: Camera,
  state: App,
  part: Area,
  z: Int,
  look: fn(Size?) -> Look,
) {
  shown = picture.visible(camera.cells(part))
  for row in shown.top..shown.bottom {
    for column in shown.left..shown.right {
      (x, y) = camera.square_at(column, row)
      jumps = if state.study.survey is some(found) {
        found.jumps_onto(x, max(y, part.top), z)
      } else {
        none
      }

      picture.fill(
        Cells { left: column, top: row, right: column + 1, bottom: row + 1 },
        look(jumps),
      )
    }
  }
}

fn draw_floor(edit picture: Sheet, camera: Camera, state: App) {
  floor = state.study.plan.room.area()
  inside = camera.cells(floor)
  walls = Cells {
    left: inside.left - 1,
    top: inside.top - 1,
    right: inside.right + 1,
    bottom: inside.bottom + 1,
  }

  picture.fill(walls, look_of(:wall))
  shade(edit picture, camera, state, floor, 0, ground_look)
}

fn draw_obstacles(edit picture: Sheet, camera: Camera, state: App, pieces: [Piece]) {
  for piece in pieces {
    if not piece.kind.is_hazard { draw_piece(edit picture, camera, state, piece) }
  }
}

// These go behind any wall or fence that shows.
fn draw_labels(edit picture: Sheet, camera: Camera, pieces: [Piece]) {
  for piece in pieces {
    if piece.kind is :furniture | :hideout | :tunnel { draw_name(edit picture, camera, piece) }
    if piece.kind is :hideout { draw_door(edit picture, camera, piece) }
  }
}

// These have a layer of their own, so that they show even under furniture.
fn draw_hazards(edit picture: Sheet, camera: Camera, state: App, pieces: [Piece]) {
  for piece in pieces {
    if piece.kind.is_hazard { draw_piece(edit picture, camera, state, piece) }
  }
}

fn draw_piece(edit picture: Sheet, camera: Camera, state: App, piece: Piece) {
  look = piece_look(piece)
  match piece.kind {
    :pen | :fence => for strip in piece.fence_strips() {
      floor = state.study.plan.room.area()
      if strip.overlaps(floor) { picture.fill(camera.cells(strip.within(floor)), look) }
    }
    :wall | :cable | :plant => picture.fill(camera.cells(piece.area()), look)
    :furniture | :hideout | :tunnel => if state.shows_floor and piece.low > 0 {
      shade(edit picture, camera, state, piece.area(), 0, jumps => Look {
        ..ground_look(jumps),
        glyph: look.glyph,
      })
    } else {
      shade(edit picture, camera, state, piece.area(), piece.high, jumps => {
        if jumps is none {
          Look { ..look, color: faint_color, background: :numbered(239) }
        } else {
          look
        }
      })
    }
  }
}

fn middle_row(cells: Cells) -> Int { (cells.top + cells.bottom - 1) / 2 }

// The name, with the height if both fit.
fn draw_name(edit picture: Sheet, camera: Camera, piece: Piece) {
  cells = camera.cells(piece.area())
  width = cells.right - cells.left
  if width <= 2 { return }
  full = "{piece.name} {piece.high}"
  name = if tui.display_width(full) <= width { full } else { tui.truncate(piece.name, width) }
  column = cells.left + (width - tui.display_width(name)) / 2
  picture.label(column, middle_row(cells), name, label_style)
}

// An arrow just outside the door, which points in.
fn draw_door(edit picture: Sheet, camera: Camera, hideout: Piece) {
  cells = camera.cells(hideout.area())
  (column, row) = ((cells.left + cells.right) / 2, middle_row(cells))
  match hideout.opening {
    :north => picture.label(column, cells.top - 1, "▾", label_style)
    :east => picture.label(cells.right, row, "◂", label_style)
    :south => picture.label(column, cells.bottom, "▴", label_style)
    :west => picture.label(cells.left - 1, row, "▸", label_style)
  }
}

table nose_arrow(side: Side) -> Str {
  :north => "↑"
  :east  => "→"
  :south => "↓"
  :west  => "←"
}

fn draw_route(edit picture: Sheet, camera: Camera, state: App, found: Survey) {
  points = state.chosen_trail()
  style = Style { color: route_color, bold: true }
  for point in points {
    cells = camera.cells(Area.square(point.tip().x, point.tip().y))
    glyph = match point.action {
      :walk | :land(_) => if found.space.roof_over(point.place) is none { "●" } else { "○" }
      :fly | :leap(_) => "*"
      :stand(_) => "▲"
      :stretch(_, nose) => nose_arrow(nose.side())
    }

    picture.mark(cells.left, cells.top, glyph, style)
  }

  for point in points {
    cells = camera.cells(Area.square(point.place.x, point.place.y))
    if point.jump() is some(number) {
      picture.mark(cells.left, cells.top, "{number}", Style { ..style, reverse: true })
    }
  }
}

// While he acts out a route, he stands up and stretches as far as he has got.
fn draw_rabbit(edit picture: Sheet, camera: Camera, state: App) {
  style = Style { color: rabbit_color, bold: true }
  done = if state.replay is some(at) { state.chosen_trail()[..at + 1] } else { [] }
  for point in done {
    :stretch(_, nose) = point.action else continue
    cells = camera.cells(Area.square(nose.to_x, nose.to_y))
    picture.mark(cells.left, cells.top, if nose.side() is :east | :west { "═" } else { "║" }, style)
  }

  home = camera.cells(rabbit_square(state))
  picture.mark(home.left, home.top, if done.last()?.head() is none { "R" } else { "▲" }, style)
}

fn draw_run(edit picture: Sheet, camera: Camera, run: Run) {
  (dx, dy) = (run.to.x - run.from.x, run.to.y - run.from.y)
  steps = max(dx.abs(), dy.abs())
  style = Style { color: route_color, bold: true }
  for at in 0..=steps {
    cells = camera.cells(Area.square(run.from.x + at * dx.sign(), run.from.y + at * dy.sign()))
    picture.mark(cells.left, cells.top, "»", style)
  }

  middle = camera.cells(Area.square(run.from.x + dx / 2, run.from.y + dy / 2))
  picture.mark(middle.left, middle.top, "{run.cm}", Style { ..style, reverse: true })
}

// From afar the cursor fills the half of its cell that it's in.
fn draw_cursor(edit picture: Sheet, camera: Camera, state: App) {
  cells = camera.cells(state.cursor_square())
  glyph = if camera.is_close { "[]" } else if state.y % 2 == 0 { "▀" } else { "▄" }
  picture.mark(cells.left, cells.top, glyph, Style { color: :numbered(51), bold: true })
}
