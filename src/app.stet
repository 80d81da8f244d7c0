// The state of the interface, and what the user can do to it. It knows nothing about the screen.
import ./area { Area, Side }
import ./escapes { Finding }
import ./form { Form }
import ./panels { Order, panels_needed }
import ./plan { Invalid, Kind, Plan, Position }
import ./sketch
import ./survey { Survey }

// A plan with all that's worked out from it. They're only made together, so what's shown is never
// about an earlier plan.
pub type Study {
  pub readonly plan: Plan,
  pub readonly survey: Survey?,
  pub readonly orders: List<Order>,
}

fn study_of(drawn: Plan) -> Frozen<Study> {
  Frozen.of(Study { plan: drawn, survey: Survey.of(drawn), orders: panels_needed(drawn) })
}

pub type Mode = browsing | drawing(Kind, anchor: Area) | filling(Form) | listing_panels

pub data App {
  // This is shared, since the whole App is copied for each key.
  study: Frozen<Study>,
  mode: Mode = :browsing,
  // Which of the findings has its route shown.
  chosen: Size = 0,
  // The cursor's square.
  x: Position,
  y: Position,
  // The plans that undo goes back through, with the latest last.
  history: List<Frozen<Plan>> = [],
  // Why the last key did nothing.
  notice: Text = "",
  is_zoomed: Bool = false,
  // Whether the map shows the floor under things, or else their tops.
  shows_floor: Bool = false,
}

pub fn App.new(drawn: Plan) -> App {
  App { study: study_of(drawn), x: drawn.room.width / 2, y: drawn.room.depth / 2 }
}

pub fn App.findings(self) -> [Finding] {
  if @study.survey is some(found) { found.findings } else { [] }
}

pub fn App.chosen_finding(self) -> read Finding? { @findings().get(@chosen) }

pub fn App.choose_next(edit self, direction: Int) {
  count = @findings().size
  if count > 0 { @chosen = (@chosen + direction).floor_mod(count) }
}

pub fn App.cursor_square(self) -> Area { Area.square(@x, @y) }

// The cursor stops at the walls.
pub fn App.move_cursor(edit self, side: Side, squares: Size) {
  room = @study.plan.room
  @x = (@x + side.dx * squares).clamp(0, room.width - 1)
  @y = (@y + side.dy * squares).clamp(0, room.depth - 1)
}

fn App.show_plan(edit self, drawn: Plan) {
  @study = study_of(drawn)
  @chosen = min(@chosen, max(@findings().size - 1, 0))
  @x = min(@x, drawn.room.width - 1)
  @y = min(@y, drawn.room.depth - 1)
}

// Makes a change that can be undone, or else fails with `Invalid` and changes nothing.
fn App.change_to(edit self, drawn: Plan) {
  drawn.check()
  if drawn == @study.plan { return }
  @history.push(Frozen.of(@study.plan))
  @show_plan(drawn)
}

pub fn App.undo(edit self) {
  earlier = @history.pop() else fail Invalid { message: "There's nothing to undo." }
  @show_plan(earlier.value)
}

pub fn App.submit(edit self, answers: Form) {
  @change_to(answers.filled_in())
  @mode = :browsing
}

pub fn App.place_rabbit(edit self) {
  var drawn = copy @study.plan
  (drawn.rabbit.x, drawn.rabbit.y) = (@x, @y)
  @change_to(drawn)
}

// Nothing is added until the form that this opens is submitted.
pub fn App.finish_drawing(edit self, kind: Kind, anchor: Area) {
  var draft = copy @study.plan
  part = sketch.span(kind, anchor, @cursor_square())
  draft.pieces.push(sketch.new_piece(draft, kind, part, @shows_floor))
  @mode = :filling(Form.for_piece(draft, draft.pieces.size - 1))
}
