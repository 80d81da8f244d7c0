// rabbitproof FILE [--example]
//
// Plans a room on the terminal. The plan is saved in FILE as it changes.
import cli
import io
import screen_io { ScreenIo }
import system { Setting }
import terminal
import extra/term_ui as ui
import ./app { App }
import ./example
import ./panel_list
import ./plan { Plan }
import ./plan_file { PlanFile }
import ./view

// Shows how a rabbit could reach the cables and plants in a room. The plan is kept in FILE.
data Options {
  file: cli.File,
  example: Bool,  // start a new FILE with an example room
}

Options is cli.Cli { file as "FILE" }

// Files are only written to save the plan, to rescue it or to list the panels. Only a save replaces
// anything.
claim never uses files except [
  PlanFile.open,
  PlanFile.save,
  PlanFile.save_and_check,
  plan_file.rescue,
  plan_file.write_list,
]

// How long the program has to finish after a signal such as SIGTERM. It's killed after that, with
// no rescue, so this has to outlast the searches for any keys that it has already read.
const time_to_stop = 5m
const save_interval = 500ms

type Failure { message: LogLine }

type State { app: App, file: PlanFile }

fn load(path: Path, wants_example: Bool) -> State {
  file = PlanFile.open(path) catch e {
    fail Failure {
      message: match e {
        io.Error(problem) => "can't read the plan: {problem}"
        plan.Invalid(problem) => "that file doesn't hold a valid plan: {problem.message}"
      },
    }
  }

  if wants_example and file.saved is not none {
    fail Failure { message: "that file already has a plan, so give --example a new name" }
  }

  drawn = file.saved else if wants_example { example.living_room() } else { Plan.new() }
  State { app: App.new(drawn), file }
}

// After a failure the user can go on drawing, and the save is tried again. The warning only changes
// along with the timer, since the screen is then drawn again.
fn autosave(path: Path, edit state: State) {
  if not state.file.has_saved(state.app.study.plan) and ui.every("save", save_interval) {
    state.app.save_problem = none
    state.file.save(path, state.app.study.plan) catch e { state.app.save_problem = "{e}" }
  }
}

fn write_requested_list(plan_name: Setting, edit state: App) {
  // It's only written on request and once for each, for the room that's shown, which it leaves
  // alone.
  claim before plan_file.write_list(_, list) {
    (old state).list_file == :requested and list == panel_list.file_text((old state).study)
  }

  claim state.list_file != :requested
  claim state == App { ..old state, list_file: state.list_file }

  // The file that's named has all of the list, and a failure is only reported if there was one.
  claim if (old state).list_file == :requested {
    match state.list_file {
      some(:written(name)) => any plan_file.write_list(_, list) returned target {
        name == shown_name(target) and list == panel_list.file_text(state.study)
      }
      some(:failed(_)) => plan_file.write_list failed _
      else => false
    }
  } else {
    state.list_file == (old state).list_file
  }

  if state.list_file != :requested { return }
  target = plan_file.write_list(plan_name, panel_list.file_text(state.study)) catch e {
    state.list_file = :failed(e.unquoted())
    return
  }

  state.list_file = :written(shown_name(target))
}

// A numbered name prints with ./ in front.
fn shown_name(path: Path) -> Text { path.display().trim_prefix("./") }

fn run(plan_name: Setting, wants_example: Bool) -> ui.Ending {
  claim if succeeds { save_at_exit returned _ }

  path: Path = "{plan_name}"
  var state = load(path, wants_example)
  (ending, received) = terminal.full_screen(time_to_stop, screen => with ScreenIo = screen.io() {
    ui.run(
      edit state,
      ui.Options { uses_mouse: false, uses_alt: false },
      (edit draft, edit provider) => with ui.View = edit provider {
        view.show(edit draft.app)
        write_requested_list(plan_name, edit draft.app)
        autosave(path, edit draft)
      },
    )
  }) catch e {
    // The terminal may have gone away just after a change.
    if state.app.has_changed { save_at_exit(path, edit state) }
    fail Failure { message: "can't use the terminal: {e}" }
  }

  // This takes effect when main returns.
  if received is some(signal) { Signals.exit_with_signal(signal) }
  save_at_exit(path, edit state)
  ending
}

fn save_at_exit(path: Path, edit state: State) {
  // The plan is saved, rescued or printed. One that has changed is only printed as a last resort.
  claim if succeeds {
    if state.app.has_changed {
      any PlanFile.save_and_check(_, target, checked) returned _ {
        target == path and checked == state.app.study.plan
      }
    } else {
      state.file.has_saved(state.app.study.plan)
    }
  }

  claim if fails {
    Console.print called
      or any plan_file.rescue(_, rescued) returned _ { rescued == state.app.study.plan }
  }

  claim before Console.print(_) { not (old state).app.has_changed or plan_file.rescue failed _ }

  drawn = state.app.study.plan
  if not state.app.has_changed {
    state.file.save(path, drawn) catch e { fail print_plan(drawn, e) }
    return
  }

  state.file.save_and_check(path, drawn) catch e {
    rescued = plan_file.rescue(path, drawn) catch _ { fail print_plan(drawn, e) }
    fail Failure { message: "can't save the plan ({e}), so it's been rescued to {rescued}" }
  }
}

fn print_plan(drawn: Plan, problem: io.Error) -> Failure {
  Console.print(drawn.to_json())
  Failure { message: "can't save the plan, so it's printed above: {problem}" }
}

fn main() -> u8 {
  options = cli.read<Options>("rabbitproof") catch e { return cli.report(e) }
  ending = run(options.file.setting(), options.example) catch failure {
    return io.report(1, "rabbitproof: {failure.message}")
  }

  match ending {
    :quit => 0
    :interrupted => 130  // as a shell reports Ctrl-C
  }
}
