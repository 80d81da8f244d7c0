// The layout of the screen.
import extra/term_ui as ui
import extra/tui { Style }
import ./app { App }
import ./keys
import ./report

const sidebar_columns = 36

// This runs again after every key or timer, so it changes the state only inside a handler.
pub fn show(edit state: App) {
  ui.intercept_keys(event => {
    :key(key, mods) = event else return false
    outcome = keys.press(edit state, key, mods)
    if outcome is :quit { ui.quit() }
    outcome is not :ignored
  })

  title_bar(state)
  ui.with_size((_, rows) => ui.row(height: :fill, gap: 1, () => {
    ui.spacer()
    ui.column(width: :fixed(sidebar_columns), () => report.sidebar(edit state, rows))
  }))

  ui.label("Tab next hazard  q quit", style: Style { dim: true })
  if state.mode is :listing_panels { report.panel_dialog(state.study) }
}

fn title_bar(state: App) {
  rabbit = state.study.plan.rabbit
  abilities = "jumps {rabbit.jump_height} cm high and {rabbit.jump_length} cm far, fits through {rabbit.smallest_gap} cm"
  ui.row(gap: 2, padding: (1, 0), style: Style { reverse: true }, () => {
    ui.label("Rabbit-Proof", style: Style { reverse: true, bold: true })
    ui.label("He {abilities}", style: Style { reverse: true }, align: :right, width: :fill)
  })
}
