// The state of the interface, and what the user can do to it. It knows nothing about the screen.
import ./escapes { Finding }
import ./panels { Order, panels_needed }
import ./plan { Plan }
import ./survey { Survey }

// A plan with all that's worked out from it. They're only made together, so what's shown is never
// about an earlier plan.
pub type Study {
  pub readonly plan: Plan,
  pub readonly survey: Survey?,
  pub readonly orders: List<Order>,
}

fn study_of(drawn: Plan) -> Frozen<Study> {
  Frozen.of(Study { plan: drawn, survey: Survey.of(drawn), orders: panels_needed(drawn) })
}

pub type Mode = browsing | listing_panels

pub data App {
  // This is shared, since the whole App is copied for each key.
  study: Frozen<Study>,
  mode: Mode = :browsing,
  // Which of the findings has its route shown.
  chosen: Size = 0,
}

pub fn App.new(drawn: Plan) -> App { App { study: study_of(drawn) } }

pub fn App.findings(self) -> [Finding] {
  if @study.survey is some(found) { found.findings } else { [] }
}

pub fn App.chosen_finding(self) -> read Finding? { @findings().get(@chosen) }

pub fn App.choose_next(edit self, direction: Int) {
  count = @findings().size
  if count > 0 { @chosen = (@chosen + direction).floor_mod(count) }
}
