// The state of the interface, and what the user can do to it. It knows nothing about the screen.
import ./area { Area, Side }
import ./escapes { Finding }
import ./panels { Order, panels_needed }
import ./plan { Plan, Position }
import ./survey { Survey }

// A plan with all that's worked out from it. They're only made together, so what's shown is never
// about an earlier plan.
pub type Study {
  pub readonly plan: Plan,
  pub readonly survey: Survey?,
  pub readonly orders: List<Order>,
}

fn study_of(drawn: Plan) -> Frozen<Study> {
  Frozen.of(Study { plan: drawn, survey: Survey.of(drawn), orders: panels_needed(drawn) })
}

pub type Mode = browsing | listing_panels

pub data App {
  // This is shared, since the whole App is copied for each key.
  study: Frozen<Study>,
  mode: Mode = :browsing,
  // Which of the findings has its route shown.
  chosen: Size = 0,
  // The cursor's square.
  x: Position,
  y: Position,
  is_zoomed: Bool = false,
  // Whether the map shows the floor under things, or else their tops.
  shows_floor: Bool = false,
}

pub fn App.new(drawn: Plan) -> App {
  App { study: study_of(drawn), x: drawn.room.width / 2, y: drawn.room.depth / 2 }
}

pub fn App.findings(self) -> [Finding] {
  if @study.survey is some(found) { found.findings } else { [] }
}

pub fn App.chosen_finding(self) -> read Finding? { @findings().get(@chosen) }

pub fn App.choose_next(edit self, direction: Int) {
  count = @findings().size
  if count > 0 { @chosen = (@chosen + direction).floor_mod(count) }
}

pub fn App.cursor_square(self) -> Area { Area.square(@x, @y) }

// The cursor stops at the walls.
pub fn App.move_cursor(edit self, side: Side, squares: Size) {
  room = @study.plan.room
  @x = (@x + side.dx * squares).clamp(0, room.width - 1)
  @y = (@y + side.dy * squares).clamp(0, room.depth - 1)
}
