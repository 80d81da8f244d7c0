// Runs the view with no terminal.
import extra/term_ui as ui
import ./app { App }
import ./plan { Plan }
import ./view

pub type Driver { pub state: App, pub session: ui.Session }

pub fn Driver.new(drawn: Plan, size: (Int, Int) = (80, 24)) -> Driver {
  Driver { state: App.new(drawn), session: ui.Session.new(size) }
}

// Returns the text on the screen after these keys. ← ↑ → ↓ stand for the arrows, ⇒ for Shift-Right,
// ⌦ for Delete and ⎋ for Esc.
pub fn Driver.press(edit self, keys: Str) -> Text {
  for key in keys.chars {
    match key {
      '←' => @session.send_event(:key(:left, :plain))
      '↑' => @session.send_event(:key(:up, :plain))
      '→' => @session.send_event(:key(:right, :plain))
      '↓' => @session.send_event(:key(:down, :plain))
      '⇒' => @session.send_event(:key(:right, :shift))
      '⌦' => @session.send_event(:key(:delete, :plain))
      '⎋' => @session.send_event(:key(:escape, :plain))
      else => @session.send_keys("{key}")
    }
  }

  edit state = @state
  @session.render((edit provider) => with ui.View = edit provider { view.show(edit state) }).text()
}

// Whether some row of the screen has both texts.
pub fn has_row(screen: Str, first: Str, second: Str) -> Bool {
  screen.lines().any(line => line.contains(first) and line.contains(second))
}
