// A picture that's painted in layers, where a mark keeps the background that's under it.
import extra/tui { Color, Frame, Style }
import ./plan { Kind, Piece }

// The cells from `left` and `top` up to but not including `right` and `bottom`.
pub data Cells { left: Int, top: Int, right: Int, bottom: Int }

pub type Sheet { pub readonly frame: Frame, backgrounds: List<Color>, barriers: List<Bool> }

pub const route_color = Color.numbered(226)
pub const rabbit_color = Color.numbered(231)
pub const faint_color = Color.numbered(244)

// A barrier is a wall or a fence, in which any gap would look like a way through.
pub data Look { glyph: Str, color: Color, background: Color, is_barrier: Bool = false }

// Each kind has a glyph of its own, for terminals without colour.
pub fn look_of(kind: Kind) -> Look {
  (glyph, color, background) = match kind {
    :furniture => ("░", 103, 60)
    :hideout => ("^", 137, 95)
    :tunnel => ("=", 73, 30)
    :pen | :fence => ("#", 252, 238)
    :wall => ("█", 244, 244)
    :cable => ("~", 231, 160)
    :plant => ("♣", 231, 28)
  }

  Look {
    glyph,
    color: :numbered(u8(color)),
    background: :numbered(u8(background)),
    is_barrier: kind is :pen | :fence | :wall,
  }
}

// A solid fence has a glyph of its own too. Taller furniture is lighter, so that a backrest stands
// out from its seat.
pub fn piece_look(piece: Piece) -> Look {
  look = look_of(piece.kind)
  if piece.is_solid_fence() { return Look { ..look, glyph: "▓", color: :numbered(180) } }
  if piece.kind is not :furniture { return look }
  Look {
    ..look,
    background: :numbered(if piece.high < 60 { 60 } else if piece.high < 100 { 61 } else { 97 }),
  }
}

pub fn Sheet.new(columns: Size, rows: Size) -> Sheet {
  Sheet {
    frame: Frame.new((columns, rows)),
    backgrounds: List.filled(columns * rows, Color.usual),
    barriers: List.filled(columns * rows, false),
  }
}

// The part of `cells` that's on the sheet.
pub fn Sheet.visible(self, cells: Cells) -> Cells {
  Cells {
    left: max(cells.left, 0),
    top: max(cells.top, 0),
    right: min(cells.right, @frame.columns),
    bottom: min(cells.bottom, @frame.rows),
  }
}

pub fn Sheet.fill(edit self, cells: Cells, look: Look) {
  shown = @visible(cells)
  for row in shown.top..shown.bottom {
    for column in shown.left..shown.right {
      @backgrounds[row * @frame.columns + column] = look.background
      @barriers[row * @frame.columns + column] = look.is_barrier
      @frame.put(column, row, look.glyph, Style { color: look.color, background: look.background })
    }
  }
}

// Writes on the background of the first cell, unless that's off the sheet.
pub fn Sheet.mark(edit self, column: Int, row: Int, text: Str, style: Style) {
  if 0 <= column < @frame.columns and 0 <= row < @frame.rows {
    @frame.put(column, row, text, Style {
      ..style,
      background: @backgrounds[row * @frame.columns + column],
    })
  }
}

// Like `mark`, but the text goes behind any barrier that's showing.
pub fn Sheet.label(edit self, column: Int, row: Int, text: Str, style: Style) {
  if not (0 <= column < @frame.columns and 0 <= row < @frame.rows) { return }
  first_cell = row * @frame.columns
  end = min(column + tui.display_width(text), @frame.columns)
  var start = column
  while start < end {
    width = @barriers[first_cell + start..first_cell + end].find(true) else (end - start)

    // A frame of its own cuts the text off cleanly, even in the middle of a wide letter.
    var part = Frame.new((width, 1))
    part.put(column - start, 0, text, Style {
      ..style,
      background: @backgrounds[first_cell + start],
    })

    @frame.put_frame(start, row, part)
    start += width + 1
  }
}
