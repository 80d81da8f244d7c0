// The chosen route from the side, unrolled into a straight line, with all that he passes over and
// under.
import extra/tui { Color, Frame, Style }
import ./area { Area }
import ./plan { Piece }
import ./sheet { Cells, Look, Sheet, faint_color, look_of, piece_look, rabbit_color, route_color }
import ./trail { Point }
import ./world { Solid, World }

const axis_columns = 4
const max_columns_per_point = 5

// The glyphs for his body and his head as he cranes, and for his nose as it goes across and down.
data CraningLook { body: Str, head: Str, across: Str, down: Str, color: Color }

const route_look = CraningLook { body: "│", head: "▲", across: "→", down: "↓", color: route_color }

const rabbit_look = CraningLook {
  body: "R",
  head: "R",
  across: "═",
  down: "║",
  color: rabbit_color,
}

// How `count` points and `cm` of height are spread over `columns` and `rows`. The floor is below
// those rows. At the last `craning` of the points, he stays where he is and cranes.
data Scale { count: Int, craning: Int, columns: Int, cm: Int, rows: Int }

// However long the way there is, craning gets two columns a point if there's room.
fn Scale.column(self, point: Int) -> Int {
  per_craning_point = min(max(@columns / @count, 2), @columns / (@craning + 1))
  (moving, moving_columns) = (@count - @craning, @columns - @craning * per_craning_point)
  axis_columns
    + min(point, moving) * moving_columns / moving
    + max(point - moving, 0) * per_craning_point
}

// The row of something that rests at height `z`. Whatever it rests on ends in the row below.
fn Scale.row(self, z: Int) -> Int { @rows - 1 - (z * @rows).ceil_div(@cm) }

// The cells at a point between two heights. Even the thinnest thing gets one.
fn Scale.cells(self, point: Int, low: Int, high: Int) -> Cells {
  top = @row(high) + 1
  left = @column(point)
  Cells { left, top, right: max(@column(point + 1), left + 1), bottom: max(@row(low), top) + 1 }
}

// Solid fences come last, so that a board shows in front of bars.
fn solids_at(space: World, pieces: [Piece], point: Point) -> List<Solid> {
  ground = if point.action is :stretch(_, nose) {
    Area.square(nose.to_x, nose.to_y)
  } else {
    space.footprint(point.place)
  }

  space.solids
    .filter(solid => solid.area.overlaps(ground))
    .sorted_by(solid => pieces[solid.piece].is_solid_fence())
}

// `rabbit` is the point that he's at.
pub fn draw(
  space: World,
  pieces: [Piece],
  hazard: Piece,
  points: [Point],
  rabbit: Size,
  columns: Size,
  rows: Size,
) -> Frame {
  var picture = Sheet.new(columns, rows)
  if columns <= axis_columns or rows < 4 { return picture.frame }
  highest = points.map(point => point.tip().z).max() else panic("a trail has a start")
  scale = Scale {
    count: points.size,
    craning: points.count(point => point.is_craning()),
    columns: min(columns - axis_columns, points.size * max_columns_per_point),
    cm: max(highest, 60) * 5 / 4,
    rows: rows - 2,
  }

  draw_axes(edit picture, scale, points)
  draw_solids(edit picture, scale, space, pieces, points)
  draw_trail(edit picture, scale, points[..points.size - scale.craning])
  draw_craning(edit picture, scale, points, route_look)
  done = points[..rabbit + 1]
  draw_craning(edit picture, scale, done, rabbit_look)
  last = points.size - 1
  end = scale.cells(last, 0, 0)
  row = scale.row(points[last].tip().z)
  picture.fill(
    Cells { left: end.right - 1, top: row, right: end.right, bottom: row + 1 },
    look_of(hazard.kind),
  )
  picture.mark(scale.column(body_at(done)), scale.row(points[rabbit].place.z), "R", Style {
    color: rabbit_color,
    bold: true,
  })

  picture.frame
}

// The sky, the floor, and each height that he rests at, jumps to, stands up to or stretches at.
fn draw_axes(edit picture: Sheet, scale: Scale, points: [Point]) {
  whole = Cells { left: axis_columns, top: 0, right: scale.column(points.size), bottom: scale.rows }
  picture.fill(whole, Look { glyph: " ", color: faint_color, background: :numbered(233) })
  picture.fill(Cells { ..whole, top: scale.rows, bottom: scale.rows + 1 }, look_of(:wall))
  for point in points {
    picture.mark(0, scale.row(point.tip().z), "{point.tip().z}".pad_start(axis_columns - 1), Style {
      dim: true,
    })
  }
}

// Each piece is named below the floor where it first appears, if there's room.
fn draw_solids(edit picture: Sheet, scale: Scale, space: World, pieces: [Piece], points: [Point]) {
  var named = Set<Size>(), free_column = 0
  for index, point in points {
    for solid in solids_at(space, pieces, point) {
      piece = pieces[solid.piece]
      cells = scale.cells(index, solid.low, solid.high)
      picture.fill(Cells { ..cells, bottom: min(cells.bottom, scale.rows) }, piece_look(piece))
      width = tui.display_width(piece.name)
      column = min(cells.left, picture.frame.columns - width)
      if not named.has(solid.piece) and column >= free_column {
        named.add(solid.piece)
        picture.mark(column, scale.rows + 1, piece.name, Style {})
        free_column = column + width + 1
      }
    }
  }
}

fn draw_trail(edit picture: Sheet, scale: Scale, points: [Point]) {
  style = Style { color: route_color, bold: true }
  for index, point in points {
    (column, row) = (scale.column(index), scale.row(point.place.z))
    before = scale.row(points[max(index - 1, 0)].place.z)
    for between in min(row, before) + 1..max(row, before) {
      picture.mark(
        if row < before { scale.column(index - 1) } else { column },
        between,
        if row < before { "↑" } else { "↓" },
        style,
      )
    }

    for at in column..scale.cells(index, 0, 0).right {
      picture.mark(at, row, if point.action is :fly | :leap(_) { "*" } else { "•" }, style)
    }
  }

  for index, point in points {
    if point.jump() is some(number) {
      picture.mark(scale.column(index), scale.row(point.place.z), "{number}", Style {
        ..style,
        reverse: true,
      })
    }
  }
}

// The point where his body is once he has got to the last of them, since it stays as he stretches.
fn body_at(points: [Point]) -> Size {
  points.find_last_where(point => point.action is not :stretch(_, _))
    else panic("a trail has a start")
}

// How he cranes at the last of the points.
fn draw_craning(edit picture: Sheet, scale: Scale, points: [Point], look: CraningLook) {
  style = Style { color: look.color, bold: true }
  point = points[points.size - 1]
  (column, feet) = (scale.column(body_at(points)), scale.row(point.place.z))
  if point.head() is some(head) {
    for row in scale.row(head)..=feet { picture.mark(column, row, look.body, style) }
    picture.mark(column, scale.row(head), look.head, style)
  } else if point.action is :stretch(_, nose) {
    for row in scale.row(nose.z)..feet { picture.mark(column, row, look.body, style) }
  }

  :stretch(_, nose) = point.action else return
  (level, tip) = (scale.row(nose.z), scale.row(point.tip().z))
  end = scale.column(points.size) - 1
  for at in column + 1..=end { picture.mark(at, level, look.across, style) }
  for row in level..tip { picture.mark(end, row, look.down, style) }

  // Less than a row down is shown just before the hazard.
  if nose.lowered_by > 0 and tip == level { picture.mark(end - 1, level, look.down, style) }
}
