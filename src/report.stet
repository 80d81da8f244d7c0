// The findings in words: the hazards, the route to the chosen one, his run and the panels.
import extra/term_ui as ui
import extra/tui { Style }
import ./app { App, Study }
import ./area { Area, square_cm }
import ./escapes { Finding }
import ./falling
import ./panel_list
import ./plan { Piece }
import ./rules { jumps_on }
import ./story
import ./survey { Survey }

const page_rows = 6

const heading = Style { bold: true, color: :cyan }
const danger = Style { bold: true, color: :red }
const safe = Style { color: :green }
const doubt = Style { color: :yellow }
const muted = Style { dim: true }

spec fn says_jumps(text: [u8], count: Int) -> Bool {
  if count == 0 { return text == "no jumps" }
  text == decimal_with_commas(count) + if count == 1 { " jump" } else { " jumps" }
}

pub fn jumps_text(count: Int) -> Text {
  claim if count >= 0 { says_jumps(result, count) }

  if count == 0 { "no jumps" } else { count.with_noun("jump", "jumps") }
}

pub fn size_text(part: Area) -> Text {
  "{part.width() * square_cm} × {part.depth() * square_cm} cm"
}

pub fn piece_text(piece: Piece) -> Text {
  heights = match piece.kind {
    :furniture => "top {piece.high} cm, gap beneath {piece.low} cm"
    :hideout | :tunnel => "roof {piece.high} cm, {piece.low} cm inside"
    :pen | :fence => "{piece.high} cm high, {piece.fencing.adjective}"
    :wall => "up to the ceiling"
    :cable | :plant if piece.low == piece.high => "at {piece.low} cm"
    :cable | :plant => "from {piece.low} up to {piece.high} cm"
  }

  "{piece.name}: {size_text(piece.area())}, {heights}"
}

pub fn sidebar(edit state: App, rows: Size) {
  study = state.study
  if study.survey is some(found) {
    // These come before the list of hazards, which would otherwise take the page keys.
    if state.chosen_finding() is some(finding) {
      if ui.is_pressed(:page_down) { ui.scroll_by(route_name(finding), page_rows) }
      if ui.is_pressed(:page_up) { ui.scroll_by(route_name(finding), -page_rows) }
    }

    hazard_list(edit state, study, found, max(rows / 4, 2))
    if state.chosen_finding() is some(finding) {
      route_steps(study, found, finding)
    } else {
      ui.spacer()
    }

    ui.separator()
    ui.label("Longest run without a jump: {found.home_run.cm} cm")
    ui.label("Longest run anywhere: {found.longest_run.cm} cm")
  } else {
    ui.text("The rabbit doesn't fit where he starts. Move the cursor and press r.", style: doubt)
    ui.spacer()
  }

  ui.label("Fence panels: {panel_list.total(study)} (b lists them)")
}

fn hazard_list(edit state: App, study: Study, found: Survey, max_rows: Size) {
  count = found.findings.size
  if count == 0 {
    return ui.text("There are no hazards yet. Press c to draw a cable, or l for a plant.")
  }

  reached = found.findings.count(finding => finding.route is not none)
  ui.label("He reaches {reached} of {count.with_noun("hazard", "hazards")}", style: heading)
  state.chosen = ui.list(
    "hazards",
    count,
    state.chosen,
    takes_focus: false,
    height: :fixed(min(count, max_rows)),
    i => {
      finding = found.findings[i]
      (verdict, style) = verdict_on(study, found, finding)
      ui.row(gap: 1, () => {
        ui.label(study.plan.pieces[finding.piece].name, width: :fill)
        ui.label(verdict, style: style)
      })
    },
  )
}

fn verdict_on(study: Study, found: Survey, finding: Finding) -> (Text, Style) {
  // A hazard with a route has that route's jumps beside it, and only one with none can be safe.
  claim if finding.route is some(route) {
    says_jumps(result.0, jumps_on(route))
  } else {
    result.0 == "safe" or result.0 == "buried?"
  }

  if finding.route is some(route) { return (jumps_text(route.jumps()), danger) }
  if found.space.encloses(study.plan.pieces[finding.piece]) {
    ("buried?", doubt)
  } else {
    ("safe", safe)
  }
}

fn route_steps(study: Study, found: Survey, finding: Finding) {
  hazard = study.plan.pieces[finding.piece]
  ui.label("Route to {hazard.name}", style: heading)
  route = finding.route else {
    if found.space.encloses(hazard) {
      ui.text("None, but it's drawn inside something solid. Check its position and height.")
    } else {
      ui.text("None. No chain of moves gets him there.")
      if not falling.rests(found.space, hazard) {
        ui.text("It hangs in mid-air at {hazard.low} cm.", style: doubt)
      }
    }

    return ui.spacer()
  }

  lines = story.tell(found.space, study.plan.pieces, route, hazard)
  ui.scroll_list(route_name(finding), lines.size, takes_focus: false, i => {
    line = lines[i]
    ui.row(gap: 1, () => {
      number = if line.jump is some(jump) { "{jump}" } else { "·" }
      ui.label(number, style: doubt, align: :right, width: :fixed(2))
      ui.text(line.text, style: if line.jump is none { muted } else { Style {} }, width: :fill)
    })
  })
}

// Each hazard's route has a list of its own, so that it starts at the top.
fn route_name(finding: Finding) -> Text { "route {finding.piece}" }

pub fn panel_dialog(study: Study) {
  ui.dialog("panels", "Fence panels", width: :fixed(60), () => {
    if study.orders.is_empty() {
      ui.text("None are needed. Press p to draw a pen, or n for a fence.")
    }

    for line in panel_list.lines(study) {
      ui.label(line.text, style: if line.is_heading { heading } else { Style {} })
    }
  })
}
