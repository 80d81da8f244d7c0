// What each key does.
import extra/tui { Key, Mods }
import ./app { App }

pub type Outcome = handled | ignored | quit

pub fn press(edit state: App, key: Key, mods: Mods) -> Outcome {
  if mods is not :plain | :shift { return :ignored }
  match state.mode {
    :browsing => return browse(edit state, key, mods)
    :listing_panels => {
      if key is :page_up | :page_down { return :ignored }
      state.mode = :browsing
    }
  }

  :handled
}

fn browse(edit state: App, key: Key, mods: Mods) -> Outcome {
  match key {
    :tab => state.choose_next(if mods.has_shift { -1 } else { 1 })
    :char('b') => state.mode = :listing_panels
    :char('q') => return :quit
    else => return :ignored
  }

  :handled
}
