// What each key does.
import extra/tui { Key, Mods }
import ./app { App }
import ./area { Side }

// How far an arrow goes with Shift.
const long_stride = 5

table side_of(key: Key) -> Side? {
  :up    => :north
  :right => :east
  :down  => :south
  :left  => :west
  else   => none
}

pub type Outcome = handled | ignored | quit

pub fn press(edit state: App, key: Key, mods: Mods) -> Outcome {
  if mods is not :plain | :shift { return :ignored }
  match state.mode {
    :browsing => return browse(edit state, key, mods)
    :listing_panels => {
      if key is :page_up | :page_down { return :ignored }
      state.mode = :browsing
    }
  }

  :handled
}

fn browse(edit state: App, key: Key, mods: Mods) -> Outcome {
  if side_of(key) is some(side) {
    state.move_cursor(side, if mods.has_shift { long_stride } else { 1 })
    return :handled
  }

  match key {
    :char('z') => state.is_zoomed = not state.is_zoomed
    :char('g') => state.shows_floor = not state.shows_floor
    :tab => state.choose_next(if mods.has_shift { -1 } else { 1 })
    :char('b') => state.mode = :listing_panels
    :char('q') => return :quit
    else => return :ignored
  }

  :handled
}
