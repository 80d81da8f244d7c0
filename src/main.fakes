// Runs the real main on a fake terminal and disk, for any test file that says `with main`. Time is
// simulated, so waiting takes no time.
import sockets { FakeSignals }
import system { FakeDisk, FakeEnv, FakeLog, FakeStdin, FakeStdout }
import tasks
import unix { FakeTerminal }
import extra/tui

with Env = FakeEnv { vars: Map(), arguments: ["room.json"] },
  Fs, Disk, FileInfo, FileControl = FakeDisk.new(),
  Log = FakeLog.new(),
  Signals = FakeSignals.new(),
  Stdin = FakeStdin { input: [], stays_open: true },
  Stdout, Console = FakeStdout.new(),
  Terminal = FakeTerminal.new()

pub type Exit = quit | ctrl_c | end_of_input | sigterm | sigint | closed_terminal

// What the user types, and how and when the program is ended. Every time is from its start.
pub data Script { keys: List<(Duration, Text)>, exit: Exit = :quit, end: Duration }

pub type Timer { start: MonotonicTime }

pub fn Timer.wait_until(self, time: Duration) { _ = tasks.sleep(@start + time - Clock.monotonic()) }

// Returns main's exit code.
pub fn Script.run(self) -> u8 {
  @run_while(_ => {}).0
}

// The same, while `meanwhile` looks at the screen or meddles with the files. This returns its
// result too.
pub fn Script.run_while<T>(
  self,
  meanwhile: concurrent fn(Timer) -> T fails io.Error | plan.Invalid,
) -> (u8, T) {
  // If the last key or the signal were lost, the program would rightly keep running.
  run_as_written()
  for (time, keys) in @keys { Stdin.after(time, keys) }
  match @exit {
    :quit => Stdin.after(@end, "q")
    :ctrl_c => Stdin.after(@end, "\x03")
    :end_of_input => {
      Stdin.after(@end, "z")
      Stdin.stays_open = false
    }
    :sigterm => Signals.after(@end, :term)
    :sigint => Signals.after(@end, :int)
    // The fake doesn't wake an idle program for a signal that's scheduled while it waits.
    :closed_terminal => Signals.after(@end + 1ms, :hup)
  }

  timer = Timer { start: Clock.monotonic() }
  tasks.all(
    () => main(),
    () => {
      outcome = meanwhile(timer)
      if @exit is :closed_terminal {
        timer.wait_until(@end)
        (Terminal.attached, Stdout.lost) = (false, true)
      }

      outcome
    },
  )
}

pub fn screen_now() -> Text {
  var pane = tui.Pane.new(80, 24, 0)
  _ = pane.push(Stdout.out)
  pane.frame(0).text()
}

pub fn put_plan(drawn: Plan, name: Str = "room.json") {
  Fs.files[name] = drawn.to_json().into_bytes()
}

pub fn saved_plan(path: Path = "room.json") -> Plan {
  PlanFile.open(path).saved else panic("nothing was saved")
}

pub fn saved_names(path: Path = "room.json") -> List<Text> {
  saved_plan(path).pieces.map(piece => piece.name)
}

// What may become of the plan's file while the program runs.
pub type Mishap = deleted | emptied | shopping_list | other_plan | folder

pub fn befall(mishap: Mishap) {
  io.remove("room.json")
  match mishap {
    :deleted => {}
    :emptied => io.save("room.json", "")
    :shopping_list => io.save("room.json", "shopping")
    :other_plan => io.save("room.json", example.living_room().to_json())
    :folder => io.make_folders("room.json")
  }
}
