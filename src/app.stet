// The state of the interface, and what the user can do to it. It knows nothing about the screen.
import ./area { Area, Side }
import ./escapes { Finding }
import ./falling { let_fall, resting }
import ./form { Form }
import ./panels { Order, are_all_drawn, are_enough, leave_no_hole, panels_needed }
import ./plan { Invalid, Kind, Piece, Plan, Position }
import ./sketch
import ./survey { Survey, is_survey_of }
import ./trail { Point, trail_of }

// A plan with all that's worked out from it. They're only made together, so what's shown is never
// about an earlier plan.
pub type Study {
  pub readonly plan: Plan,
  pub readonly survey: Survey?,
  pub readonly orders: List<Order>,
}
  claim is_survey_of(@survey, @plan)
  claim are_enough(@orders, @plan)
  claim are_all_drawn(@orders, @plan)
  claim leave_no_hole(@orders, @plan)

fn study_of(drawn: Plan) -> Frozen<Study> {
  Frozen.of(Study { plan: drawn, survey: Survey.of(drawn), orders: panels_needed(drawn) })
}

pub type Mode =
  | browsing
  | drawing(Kind, anchor: Area)
  | moving(piece: Size, before: Plan)
  | filling(Form)
  | listing_panels
  | helping

// What has come of asking for the panel list in a file. It's written before the next key is read.
pub type ListFile = requested | not_needed | written(name: Text) | failed(problem: Text)

pub data App {
  // This is shared, since the whole App is copied for each key.
  study: Frozen<Study>,
  mode: Mode = :browsing,
  // Which of the findings has its route shown.
  chosen: Size = 0,
  // The cursor's square.
  x: Position,
  y: Position,
  // How many times the user has asked for the next piece at the cursor.
  layer: Size = 0,
  // The plans that undo goes back through, with the latest last.
  history: List<Frozen<Plan>> = [],
  // Whether the plan has ever differed from the one that was opened. Nothing takes this back.
  has_changed: Bool = false,
  // Why the last key did nothing.
  notice: Text = "",
  // Why the plan isn't in its file.
  save_problem: Text? = none,
  // This is none unless the last key asked for the panel list in a file.
  list_file: ListFile? = none,
  // The point of the trail that the rabbit has got to, while he's acting it out.
  replay: Size? = none,
  // Whether the map shows his longest runs in place of a route.
  shows_runs: Bool = false,
  shows_side: Bool = false,
  is_zoomed: Bool = false,
  // Whether the map shows the floor under things, or else their tops.
  shows_floor: Bool = false,
}

pub fn App.new(drawn: Plan) -> App {
  App { study: study_of(drawn), x: drawn.room.width / 2, y: drawn.room.depth / 2 }
}

pub fn App.findings(self) -> [Finding] {
  if @study.survey is some(found) { found.findings } else { [] }
}

pub fn App.chosen_finding(self) -> read Finding? { @findings().get(@chosen) }

// This is empty if no route is shown.
pub fn App.chosen_trail(self) -> List<Point> {
  if @chosen_finding()?.route is some(route) { trail_of(route) } else { [] }
}

pub fn App.start_replay(edit self) {
  if @chosen_trail().is_empty() { fail Invalid { message: "There's no route to follow." } }
  @shows_runs = false
  @replay = 0
}

pub fn App.advance_replay(edit self) {
  at = @replay else return
  @replay = if at + 1 < @chosen_trail().size { at + 1 } else { none }
}

pub fn App.choose_next(edit self, direction: Int) {
  @shows_runs = false
  count = @findings().size
  if count > 0 { @chosen = (@chosen + direction).floor_mod(count) }
}

pub fn App.request_list_file(edit self) {
  @list_file = if @study.orders.is_empty() { :not_needed } else { :requested }
  @mode = :browsing
}

pub fn App.cursor_square(self) -> Area { Area.square(@x, @y) }

// The cursor stops at the walls.
pub fn App.move_cursor(edit self, side: Side, squares: Size) {
  room = @study.plan.room
  @layer = 0
  @x = (@x + side.dx * squares).clamp(0, room.width - 1)
  @y = (@y + side.dy * squares).clamp(0, room.depth - 1)
}

fn App.show_plan(edit self, drawn: Plan) {
  if drawn != @study.plan { @has_changed = true }
  @study = study_of(drawn)
  @chosen = min(@chosen, max(@findings().size - 1, 0))
  @x = min(@x, drawn.room.width - 1)
  @y = min(@y, drawn.room.depth - 1)
}

// Makes a change that can be undone, or else fails with `Invalid` and changes nothing. `rested`
// says which of the changed plan's pieces fall if they no longer rest.
fn App.change_to(edit self, changed: Plan, rested: [Bool]) {
  changed.check()
  drawn = let_fall(changed, rested)
  if drawn == @study.plan { return }
  @history.push(Frozen.of(@study.plan))
  @show_plan(drawn)
}

pub fn App.undo(edit self) {
  earlier = @history.pop() else fail Invalid { message: "There's nothing to undo." }
  @show_plan(earlier.value)
}

pub fn App.submit(edit self, answers: Form) {
  var rested = resting(@study.plan)
  if answers.piece_with_typed_height() is some(index) { rested[index] = false }
  @change_to(answers.filled_in(), rested)
  @mode = :browsing
}

pub fn App.place_rabbit(edit self) {
  var drawn = copy @study.plan
  (drawn.rabbit.x, drawn.rabbit.y) = (@x, @y)
  @change_to(drawn, resting(@study.plan))
}

// Nothing is added until the form that this opens is submitted.
pub fn App.finish_drawing(edit self, kind: Kind, anchor: Area) {
  part = sketch.span(kind, anchor, @cursor_square())
  @mode = :filling(Form.for_new_piece(@study.plan, kind, part, @shows_floor))
}

// The positions of the pieces at the cursor. The smallest is first, since it's the hardest to hit.
pub fn App.pieces_at_cursor(self) -> List<Size> {
  pieces = @study.plan.pieces
  square = @cursor_square()
  var found = List<Size>()
  for index, piece in pieces {
    if piece.area().contains(square) or piece.has_fence_at(square) { found.push(index) }
  }

  found.sorted_by(index => pieces[index].width * pieces[index].depth)
}

pub fn App.selected(self) -> Size? {
  if @mode is :moving(piece, _) { return piece }
  stack = @pieces_at_cursor()
  if stack.is_empty() { none } else { stack[@layer % stack.size] }
}

fn App.selected_or_refuse(self) -> Size {
  @selected() else fail Invalid { message: "There's no piece at the cursor." }
}

pub fn App.edit_selected(edit self) {
  @mode = :filling(Form.for_piece(@study.plan, @selected_or_refuse()))
}

pub fn App.remove_selected(edit self) {
  index = @selected_or_refuse()
  var drawn = copy @study.plan, rested = resting(@study.plan)
  _ = drawn.pieces.remove(index)
  _ = rested.remove(index)
  @change_to(drawn, rested)
}

// A quarter turn about the cursor, so that the cursor stays on the piece.
pub fn App.turn_selected(edit self) {
  var drawn = copy @study.plan
  edit piece = drawn.pieces[@selected_or_refuse()]
  x = @x + @y - (piece.y + piece.depth - 1)
  y = @y - @x + piece.x
  turned = Piece {
    ..piece,
    width: piece.depth,
    depth: piece.width,
    opening: piece.opening.clockwise(),
  }

  piece = put_at(turned, x, y)
  @change_to(drawn, resting(@study.plan))
}

fn put_at(piece: Piece, x: Int, y: Int) -> Piece {
  (some(left), some(top)) = (Position.of(x), Position.of(y))
    else fail Invalid { message: "{piece.name} would stick out of the room." }

  Piece { ..piece, x: left, y: top }
}

pub fn App.pick_up(edit self) { @mode = :moving(@selected_or_refuse(), @study.plan) }

// The findings follow the piece as it moves. It stops at the walls. Each step starts again from the
// plan `before` it was picked up, so what fell on the way comes back.
pub fn App.slide(edit self, index: Size, before: Plan, side: Side, squares: Size) {
  var drawn = copy before
  piece = @study.plan.pieces[index]
  x = (piece.x + side.dx * squares).clamp(0, drawn.room.width - piece.width)
  y = (piece.y + side.dy * squares).clamp(0, drawn.room.depth - piece.depth)
  @move_cursor(side, (x - piece.x).abs() + (y - piece.y).abs())
  drawn.pieces[index] = Piece { ..before.pieces[index], x, y }
  @show_plan(let_fall(drawn, resting(before)))
}

// However far a piece was moved, one undo takes it back.
pub fn App.put_down(edit self, index: Size, before: Plan) {
  if before != @study.plan { @history.push(Frozen.of(before)) }
  @mode = :browsing
  if @pieces_at_cursor().find(index) is some(layer) { @layer = layer }
}

pub fn App.put_back(edit self, before: Plan) {
  @show_plan(before)
  @mode = :browsing
}
