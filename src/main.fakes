// Runs the real main on a fake terminal, for main.tests and the tests in sessions/. Time is
// simulated, so waiting takes no time.
import clock { FakeClock }
import sockets { FakeSignals }
import system { FakeDisk, FakeEnv, FakeLog, FakeStdin, FakeStdout }
import tasks
import unix { FakeProcess, FakeTerminal, Process }
import extra/tui
import ./screen/keys { ctrl_c, ctrl_q }

with Clock = FakeClock.new(),
  Env = FakeEnv.new(),
  Fs, Disk, FileInfo, FileControl = FakeDisk.new(),
  Log = FakeLog.new(),
  Process = FakeProcess.new(),
  Signals = FakeSignals.new(),
  Stdin = FakeStdin { input: [], stays_open: true },
  Stdout, Console = FakeStdout.new(),
  Terminal = FakeTerminal.new()

// Each `use_` function adds to the options of the session that's run next.
pub fn use_option(name: Str, value: Str) { Env.arguments += [name, value] }

pub fn use_keep_alive(seconds: Str) { use_option("--keep-alive", seconds) }

pub fn use_dictionary(dictionary: Str) {
  io.save("team.txt", dictionary)
  use_option("--dictionary", "team.txt")
}

pub fn use_procedure(procedure: Str) {
  io.save("steps.txt", procedure)
  use_option("--procedure", "steps.txt")
}

// Runs a session, and returns its exit code. Its input is never damaged, since the program would
// rightly keep running if the key or the signal that ends it were lost.
pub fn run_console() -> u8 {
  run_as_written()
  main()
}

// Runs a session, and also returns what the screen showed at this time.
pub fn run_and_look(time: Duration) -> (u8, Text) {
  tasks.all(run_console, () => {
    _ = tasks.sleep(time)
    screen()
  })
}

// Runs a session in which, at this time, `gap` passes with no tick, as in a sleep or a suspend.
// test/suspend.py does that with a real Ctrl-Z.
pub fn run_with_gap(time: Duration, gap: Duration) -> u8 {
  (exit_code, _) = tasks.all(run_console, () => {
    _ = tasks.sleep(time)
    Process.time_asleep += gap
  })

  exit_code
}

// Runs a session of less than a second, with the keys in one burst. Returns its last screen.
pub fn rehearse(keys: Str) -> Text {
  Stdin.after(500ms, keys)
  Stdin.after(900ms, ctrl_q)
  (exit_code, shown) = run_and_look(800ms)
  expect exit_code == 0 and logged().all(line => line.starts_with("T+0:00:00 "))
  shown
}

// Checks that the console stops with just this message, before it writes to the log.
pub fn expect_no_start(message: Str, exit_code: u8 = 1) {
  Stdin.after(1s, ctrl_q)
  expect run_console() == exit_code and Log.lines == ["console: {message}"]
  expect not io.exists("uplink.log")
}

pub fn stop_in_each_way(time: Duration) {
  match each("Ctrl-Q", "Ctrl-C", "SIGTERM") {
    "Ctrl-Q" => Stdin.after(time, ctrl_q)
    "Ctrl-C" => Stdin.after(time, ctrl_c)
    else => Signals.after(time, :term)
  }
}

// Returns the text that the terminal shows at this moment.
pub fn screen() -> Text {
  var pane = tui.Pane.new(80, 24, 0)
  _ = pane.push(Stdout.out)
  pane.frame(0).text()
}

// Returns the session's lines in the log, after the one that starts it. `before` is what the file
// held already.
pub fn logged(path: Path = "uplink.log", before: Str = "") -> List<Text> {
  text = io.read_text(path)
  expect text.starts_with("{before}Session started at ")
  text[before.size..].lines()[1..].map(line => copy line)
}

// Returns the same lines without their times.
pub fn debrief() -> List<Text> { logged().map(line => copy line["T+0:00:00 ".size..]) }
