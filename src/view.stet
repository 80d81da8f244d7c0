// The layout of the screen.
import extra/term_ui as ui
import extra/tui { Frame, Style }
import ./app { App, ListFile }
import ./area { square_cm }
import ./form { Form }
import ./help
import ./keys
import ./map
import ./report
import ./side_view
import ./sketch
import ./story

const sidebar_columns = 36
const replay_interval = 90ms
const craning_interval = 450ms
const bold = Style { bold: true }
const muted = Style { dim: true }
const warning = Style { color: :red, bold: true }

// This runs again after every key or timer, so it changes the state only inside a handler.
pub fn show(edit state: App) {
  ui.intercept_keys(event => {
    :key(key, mods) = event else return false
    outcome = keys.press(edit state, key, mods)
    if outcome is :quit { ui.quit() }
    outcome is not :ignored
  })

  // Craning takes only a few points, so it's slowed down to be seen.
  if state.replay is some(at) {
    is_due = if state.chosen_trail()[at].is_craning() {
      ui.every("craning", craning_interval)
    } else {
      ui.every("replay", replay_interval)
    }

    if is_due { state.advance_replay() }
  }

  title_bar(state)
  ui.with_size((_, rows) => ui.row(height: :fill, gap: 1, () => {
    ui.canvas((edit frame) => frame.put_frame(0, 0, picture(state, frame.columns, frame.rows)))
    ui.column(width: :fixed(sidebar_columns), () => report.sidebar(edit state, rows))
  }))

  if state.list_file is some(outcome) {
    list_message(outcome)
  } else if state.notice.is_empty() or state.mode is :filling(_) {
    ui.label(places_at_cursor(state))
  } else {
    ui.label(state.notice, style: warning)
  }

  key_hints(state)
  match state.mode {
    :filling(answers) => form_dialog(answers, state.notice)
    :helping => help.dialog()
    :listing_panels => report.panel_dialog(state.study)
    else => {}
  }
}

// The map comes back while a piece is drawn or moved, and when there's no route to see from the
// side.
fn picture(state: App, columns: Size, rows: Size) -> Frame {
  if state.shows_side
      and not state.shows_runs
      and state.mode is not :drawing(_, _) | :moving(_, _)
      and state.study.survey is some(found)
      and state.chosen_finding() is some(finding)
      and finding.route is not none {
    pieces = state.study.plan.pieces
    return side_view.draw(
      found.space,
      pieces,
      pieces[finding.piece],
      state.chosen_trail(),
      state.replay else 0,
      columns,
      rows,
    )
  }

  map.draw(state, columns, rows)
}

// These wrap, so that a long path doesn't hide the file's name or what went wrong.
fn list_message(outcome: ListFile) {
  match outcome {
    :requested => {}
    :not_needed => ui.text("No panels are needed", style: bold)
    :written(name) => ui.text("Wrote the panel list to {name}", style: bold)
    :failed(problem) => ui.text("The panel list can't be written: {problem}", style: warning)
  }
}

fn key_hints(state: App) {
  match state.mode {
    :drawing(kind, anchor) => {
      ui.label(
        "{kind.title}: {report.size_text(sketch.span(kind, anchor, state.cursor_square()))}",
        style: bold,
      )
      ui.label("Arrows to the other corner  Enter done  Esc cancel", style: muted)
    }
    :moving(index, _) => {
      ui.label("Moving {state.study.plan.pieces[index].name}", style: bold)
      ui.label("Arrows move it  Enter done  Esc put it back", style: muted)
    }
    else => if state.selected() is some(index) {
      count = state.pieces_at_cursor().size
      others = if count > 1 { "  (Space: next of {count} here)" } else { "" }
      ui.label("{report.piece_text(state.study.plan.pieces[index])}{others}", style: bold)
      ui.label(
        "e edit  m move  o turn  x delete  u undo  Tab next hazard  ? all keys  q quit",
        style: muted,
      )
    } else {
      ui.label(
        "Draw: f furniture  h hideout  t tunnel  p pen  n fence  w wall  c cable  l plant",
        style: muted,
      )
      ui.label(
        "Tab next hazard  v side view  j watch  a abilities  s room  ? all keys  q quit",
        style: muted,
      )
    }
  }
}

fn form_dialog(answers: Form, problem: Str) {
  ui.dialog("form", answers.title, () => {
    for index, field in answers.fields {
      is_current = index == answers.current
      caret = if is_current and not answers.is_fresh { "▏" } else { "" }
      ui.row(gap: 1, () => {
        ui.label(
          "{if is_current { "▸" } else { " " }} {field.label}",
          style: Style { bold: is_current },
          width: :fixed(25),
        )
        ui.label("{field.text}{caret}", style: Style { reverse: is_current and answers.is_fresh })
        ui.label(field.hint(), style: muted)
      })
    }

    ui.text(problem, style: warning)
    ui.label("↑↓ field  Enter done  Esc cancel", style: muted)
  })
}

fn title_bar(state: App) {
  if state.save_problem is some(problem) { return ui.label("Not saved: {problem}", style: warning) }
  rabbit = state.study.plan.rabbit
  abilities = "jumps {rabbit.jump_height} cm high and {rabbit.jump_length} cm far, fits through {rabbit.smallest_gap} cm"
  ui.row(gap: 2, padding: (1, 0), style: Style { reverse: true }, () => {
    ui.label("Rabbit-Proof", style: bold)
    ui.label("He {abilities}", align: :right, width: :fill)
  })
}

// Each place at the cursor's square, and whether he can get to it.
fn places_at_cursor(state: App) -> Text {
  position = "{state.x * square_cm}, {state.y * square_cm} cm"
  some(found) = state.study.survey else return position
  places = found.space.places_at(state.x, state.y).map(place => {
    name = story.place_name(found.space, state.study.plan.pieces, place)
    verdict = if found.jumps.get(place) is some(count) {
      report.jumps_text(count)
    } else {
      "out of reach"
    }

    "{name}: {verdict}"
  })

  "{position}  {if places.is_empty() { "no place for him" } else { places.join(" | ") }}"
}
