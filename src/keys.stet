// What each key does.
import extra/tui { Key, Mods }
import ./app { App }
import ./area { Area, Side }
import ./form { Form }
import ./plan { Kind, Plan }

// How far an arrow goes with Shift.
const long_stride = 5

table side_of(key: Key) -> Side? {
  :up    => :north
  :right => :east
  :down  => :south
  :left  => :west
  else   => none
}

pub type Outcome = handled | ignored | quit

table kind_drawn_by(key: Key) -> Kind? {
  :char('f') => :furniture
  :char('h') => :hideout
  :char('t') => :tunnel
  :char('p') => :pen
  :char('n') => :fence
  :char('w') => :wall
  :char('c') => :cable
  :char('l') => :plant
  else       => none
}

pub fn press(edit state: App, key: Key, mods: Mods) -> Outcome {
  // Every change to the plan is noticed, and none is forgotten, so that it's rescued.
  claim state.has_changed == ((old state).has_changed or state.study.plan != (old state).study.plan)

  state.list_file = none

  // Ctrl-C and Ctrl-Z are left to the event loop, and the page keys to whatever scrolls.
  if mods is not :plain | :shift or key is :page_up | :page_down { return :ignored }
  state.notice.clear()
  state.replay = none
  dispatch(edit state, key, mods) catch refusal {
    state.notice = refusal.message
    :handled
  }
}

fn dispatch(edit state: App, key: Key, mods: Mods) -> Outcome {
  match state.mode {
    :browsing => return browse(edit state, key, mods)
    :drawing(kind, anchor) => draw(edit state, kind, anchor, key, mods)
    :moving(piece, before) => move(edit state, piece, before, key, mods)
    :filling(answers) => fill_in(edit state, answers, key, mods)
    :listing_panels if key is :char('k') => state.request_list_file()
    :listing_panels | :helping => state.mode = :browsing
  }

  :handled
}

fn stride(mods: Mods) -> Size {
  if mods.has_shift { long_stride } else { 1 }
}

fn draw(edit state: App, kind: Kind, anchor: Area, key: Key, mods: Mods) {
  if side_of(key) is some(side) { state.move_cursor(side, stride(mods)) }
  if key is :enter { state.finish_drawing(kind, anchor) }
  if key is :escape { state.mode = :browsing }
}

fn move(edit state: App, piece: Size, before: Plan, key: Key, mods: Mods) {
  if side_of(key) is some(side) { state.slide(piece, before, side, stride(mods)) }
  if key is :enter | :char('m') { state.put_down(piece, before) }
  if key is :escape { state.put_back(before) }
}

fn fill_in(edit state: App, take before: Form, key: Key, mods: Mods) {
  var answers = before
  match key {
    :enter => return state.submit(answers)
    :escape => {
      state.mode = :browsing
      return
    }
    :up => answers.go_to_next(-1)
    :down => answers.go_to_next(1)
    :tab => answers.go_to_next(if mods.has_shift { -1 } else { 1 })
    :backspace => answers.erase_char()
    :char(char) => answers.type_char(char)
    else => {}
  }

  state.mode = :filling(answers)
}

fn browse(edit state: App, key: Key, mods: Mods) -> Outcome {
  if side_of(key) is some(side) {
    state.move_cursor(side, stride(mods))
    return :handled
  }

  if kind_drawn_by(key) is some(kind) {
    state.mode = :drawing(kind, state.cursor_square())
    return :handled
  }

  match key {
    :char('z') => state.is_zoomed = not state.is_zoomed
    :char('v') => state.shows_side = not state.shows_side
    :char('d') => state.shows_runs = not state.shows_runs
    :char('?') => state.mode = :helping
    :char('j') => state.start_replay()
    :char('g') => state.shows_floor = not state.shows_floor
    :tab => state.choose_next(if mods.has_shift { -1 } else { 1 })
    :char('b') => state.mode = :listing_panels
    :char('k') => state.request_list_file()
    :char('a') => state.mode = :filling(Form.for_rabbit(state.study.plan))
    :char('s') => state.mode = :filling(Form.for_room(state.study.plan))
    :char(' ') => state.layer += 1
    :enter | :char('e') => state.edit_selected()
    :char('m') => state.pick_up()
    :char('o') => state.turn_selected()
    :delete | :char('x') => state.remove_selected()
    :char('r') => state.place_rabbit()
    :char('u') => state.undo()
    :char('q') => return :quit
    else => return :ignored
  }

  :handled
}
