// These tests run the real main on a fake terminal. Time is simulated, so waiting takes no time.
import clock { FakeClock }
import sockets { FakeSignals }
import system { FakeDisk, FakeEnv, FakeLog, FakeStdin, FakeStdout }
import tasks
import unix { FakeProcess, FakeTerminal, Process }
import extra/tui
import ./screen/keys { ctrl_c, ctrl_d, ctrl_n, ctrl_o, ctrl_q, ctrl_u, ctrl_x, down, escape, up }

with Env = FakeEnv.new(),
  Fs, Disk, FileInfo, FileControl = FakeDisk.new(),
  Log = FakeLog.new(),
  Process = FakeProcess.new(),
  Signals = FakeSignals.new(),
  Stdin = FakeStdin { input: [], stays_open: true },
  Stdout, Console = FakeStdout.new(),
  Terminal = FakeTerminal.new()

// Each `use_` function adds to the options of the session that's run next.
fn use_option(name: Str, value: Str) { Env.arguments += [name, value] }

fn use_keep_alive(seconds: Str) { use_option("--keep-alive", seconds) }

fn use_dictionary(dictionary: Str) {
  io.save("team.txt", dictionary)
  use_option("--dictionary", "team.txt")
}

fn use_procedure(procedure: Str) {
  io.save("steps.txt", procedure)
  use_option("--procedure", "steps.txt")
}

// Runs a session, and returns its exit code. Its input is never damaged, since the program would
// rightly keep running if the key or the signal that ends it were lost.
fn run_console() -> u8 {
  run_as_written()
  main()
}

// Runs a session, and also returns what the screen showed at this time.
fn run_and_look(time: Duration) -> (u8, Text) {
  tasks.all(run_console, () => {
    _ = tasks.sleep(time)
    screen()
  })
}

// Runs a session in which, at this time, `gap` passes with no tick, as in a sleep or a suspend.
// test/suspend.py does that with a real Ctrl-Z.
fn run_with_gap(time: Duration, gap: Duration) -> u8 {
  (exit_code, _) = tasks.all(run_console, () => {
    _ = tasks.sleep(time)
    Process.time_asleep += gap
  })

  exit_code
}

// Runs a session of less than a second, with the keys in one burst. Returns its last screen.
fn rehearse(keys: Str) -> Text {
  Stdin.after(500ms, keys)
  Stdin.after(900ms, ctrl_q)
  (exit_code, shown) = run_and_look(800ms)
  expect exit_code == 0 and logged().all(line => line.starts_with("T+0:00:00 "))
  shown
}

// Checks that the console stops with just this message, before it writes to the log.
fn expect_no_start(message: Str, exit_code: u8 = 1) {
  Stdin.after(1s, ctrl_q)
  expect run_console() == exit_code and Log.lines == ["console: {message}"]
  expect not io.exists("uplink.log")
}

fn stop_in_each_way(time: Duration) {
  match each("Ctrl-Q", "Ctrl-C", "SIGTERM") {
    "Ctrl-Q" => Stdin.after(time, ctrl_q)
    "Ctrl-C" => Stdin.after(time, ctrl_c)
    else => Signals.after(time, :term)
  }
}

// Returns the text that the terminal shows at this moment.
fn screen() -> Text {
  var pane = tui.Pane.new(80, 24, 0)
  _ = pane.push(Stdout.out)
  pane.frame(0).text()
}

// Returns the session's lines in the log, after the one that starts it. `before` is what the file
// held already.
fn logged(path: Path = "uplink.log", before: Str = "") -> List<Text> {
  text = io.read_text(path)
  expect text.starts_with("{before}Session started at ")
  text[before.size..].lines()[1..].map(line => copy line)
}

// Returns the same lines without their times.
fn debrief() -> List<Text> { logged().map(line => copy line["T+0:00:00 ".size..]) }

test "Ctrl-Q quits, and the terminal is put back" {
  Stdin.after(2s, ctrl_q)
  expect run_console() == 0 and Terminal.mode is :normal
  expect Stdout.out.contains("OBC_PING")
}

test "Ctrl-C isn't a success" {
  Stdin.after(1s, ctrl_c)
  expect run_console() == 130
}

test "the terminal is put back after SIGTERM" {
  Signals.after(1s, :term)
  _ = run_console()
  expect Terminal.mode is :normal and Signals.exit_signal == :term
}

test "it says so if there's no terminal" {
  Terminal.attached = false
  expect main() == 1 and Log.lines.any(line => line.contains("can't use the terminal"))
}

test "the log is saved, after that of an earlier session" {
  io.save("uplink.log", "earlier\n")
  Stdin.after(1500ms, "obc_ping\r\r{escape}obc_reboot\r\r")
  Stdin.after(12500ms, ctrl_x + ctrl_q)
  expect run_console() == 0
  expect logged(before: "earlier\n") == [
    "T+0:00:01 SENT #1 OBC_PING [eb900001000100200a6df4]",
    "T+0:00:01 DONE #1 OBC_PING: acknowledged",
    "T+0:00:01 ARMED OBC_REBOOT",
    "T+0:00:11 DISARMED OBC_REBOOT: the window closed",
    "T+0:00:12 REFUSED OBC_REBOOT: the 10s arming window has closed",
  ]
}

test "setting the computer's clock neither stretches the window nor cuts it short"
    with Clock = FakeClock.new(), Process = FakeProcess.new() {
  Stdin.after(1050ms, "obc_reboot\r\r")
  Clock.jump_after(5s, each(-1h, -3s, 3s, 1h))
  (time, last_line) = each(
    (11_040ms, "T+0:00:11 DONE #1 OBC_REBOOT: restarted in safe mode"),
    (11_060ms, "T+0:00:11 REFUSED OBC_REBOOT: the 10s arming window has closed"),
  )

  Stdin.after(time, ctrl_x + ctrl_q)
  expect run_console() == 0 and logged().last() == last_line
}

test "the time that the computer spends asleep counts toward the window" {
  (nap, last_line) = each(
    (7900ms, "T+0:00:10 DONE #1 OBC_REBOOT: restarted in safe mode"),
    (8100ms, "T+0:00:11 REFUSED OBC_REBOOT: the 10s arming window has closed"),
    (8h, "T+8:00:03 REFUSED OBC_REBOOT: the 10s arming window has closed"),
  )

  Stdin.after(1050ms, "obc_reboot\r\r")
  Stdin.after(3050ms, ctrl_x + ctrl_q)
  expect run_with_gap(2s, nap) == 0 and logged().last() == last_line
}

test "a team's own dictionary replaces the built-in one" {
  use_dictionary("0x7 | WAVE | any | | Say hello\n")
  use_option("--log", "team.log")
  Stdin.after(500ms, "\r\r{ctrl_q}")
  expect run_console() == 0 and not Stdout.out.contains("OBC_PING")
  expect logged("team.log")[0] == "T+0:00:00 SENT #1 WAVE [eb9000010007007650ca72]"
}

test "it doesn't start without a valid dictionary and a log" {
  io.save("bad.txt", "\n0x7 | WAVE | any | hazardus |\n")
  io.save("good.txt", "")
  (arguments, message) = each(
    ("--dictionary bad.txt", "line 2 of the dictionary: the only flags are hazardous and retired"),
    ("--dictionary missing.txt", "can't read the dictionary"),
    ("--log missing/uplink.log", "can't write the log"),
    ("--dictionary good.txt --log good.txt", "the log and the dictionary are the same file"),
  )

  Env.arguments = arguments.words().map(word => copy word)
  expect main() == 1 and Log.lines.any(line => line.contains(message))
  expect io.read_text("good.txt") == ""
}

test "what a full disk can't take is shown as a warning, and printed at the end" {
  Fs.free_bytes = 60
  Stdin.after(1s, "obc_ping\r\r")
  Stdin.after(5s, ctrl_q)
  expect run_console() == 1 and Stdout.out.contains("The log isn't being saved")
  expect Stdout.out.ends_with("DONE #1 OBC_PING: acknowledged\n")
}

test "each time that saving fails, it catches up within a second of there being room" {
  outage = each(2200ms, 3200ms)
  (exit_code, _) = tasks.all(run_console, () => {
    _ = tasks.sleep(100ms)
    Stdin.after(0s, "obc_ping\r")
    for sequence in 1..=2 {
      Fs.free_bytes = 0
      Stdin.after(100ms, "\r")
      _ = tasks.sleep(outage)
      expect screen().contains("The log isn't being saved")
      expect logged().size == 2 * sequence - 2

      Fs.free_bytes = 1000
      _ = tasks.sleep(1s)
      expect not screen().contains("The log isn't being saved")
      expect logged().size == 2 * sequence
      expect debrief()[2 * sequence - 2].starts_with("SENT #{sequence} OBC_PING [")
    }

    Stdin.after(0s, ctrl_q)
  })

  expect exit_code == 0
}

test "the log says that an arming ended with its session, however the program is stopped" {
  Stdin.after(1200ms, "obc_reboot\r\r")
  stop_in_each_way(3500ms)
  _ = run_console()
  expect logged()
    == ["T+0:00:01 ARMED OBC_REBOOT", "T+0:00:03 DISARMED OBC_REBOOT: the session ended"]
}

test "what's unsaved is tried once more, however the program is stopped" {
  Stdin.after(1200ms, "obc_ping\r\r")
  stop_in_each_way(1500ms)

  // The room comes back too late for a retry.
  Fs.free_bytes = 60
  _ = tasks.all(run_console, () => {
    _ = tasks.sleep(1400ms)
    expect logged().is_empty()
    Fs.free_bytes = 1000
  })

  expect logged() == [
    "T+0:00:01 SENT #1 OBC_PING [eb900001000100200a6df4]",
    "T+0:00:01 DONE #1 OBC_PING: acknowledged",
  ]
}

test "while another program holds the log's lock, Ctrl-X still fires within the window" {
  Stdin.after(1s, "obc_reboot\r\r")
  Stdin.after(10_500ms, ctrl_x)
  Stdin.after(15s, ctrl_q)
  (exit_code, _) = tasks.all(run_console, () => {
    _ = tasks.sleep(500ms)
    _lock = io.lock("uplink.log")
    _ = tasks.sleep(13s)
  })

  expect exit_code == 0
  expect logged().last() == "T+0:00:10 DONE #1 OBC_REBOOT: restarted in safe mode"
}

fn fire_dictionary(flags: Str) -> Text {
  "0x0301 | FIRE | any | {flags} | Fire\n  duration decimal 0.1..30.0 s\n  does burn\n"
}

fn boom_dictionary(flags: Str) -> Text {
  """
    0x0001 | PING | any | | Ask
    0x0203 | BOOM | any | {flags} | Release the boom
      does deploy boom
    """
}

// Checks that the console won't start with this dictionary, and names this line and reason.
fn expect_mistake(dictionary: Str, number: Int, reason: Str) {
  use_dictionary(dictionary)
  expect_no_start("line {number} of the dictionary: {reason}")
}

test "it doesn't start if a burn or a deployment isn't hazardous, even a retired one" {
  dictionary = each(fire_dictionary(""), boom_dictionary(""), boom_dictionary("retired"))
  expect_mistake(dictionary, 3, "a command that burns or deploys must be hazardous")
}

test "a team's hazardous burn is only armed by Enter, and fires at Ctrl-X" {
  (key, outcome) = each(
    ("", "DISARMED FIRE duration=1.5: the session ended"),
    (ctrl_x, "SENT #1 FIRE duration=1.5 [eb9000010301010000000f35f9e061]"),
  )

  use_dictionary(fire_dictionary("hazardous"))
  _ = rehearse("\r1.5\r{key}")
  expect debrief()[..2] == ["ARMED FIRE duration=1.5", outcome]
}

test "a deployment that's hazardous and retired loads, and isn't offered" {
  use_dictionary(boom_dictionary("hazardous retired"))
  _ = rehearse("")
  expect debrief().is_empty()
  expect Stdout.out.contains("PING") and not Stdout.out.contains("BOOM")
}

test "a reboot that isn't marked hazardous needs no arming" {
  use_dictionary("0x0003 | REBOOT | any | | Restart\n  does reboot\n")
  _ = rehearse("\r\r")
  expect debrief()
    == ["SENT #1 REBOOT [eb900001000300123c0f76]", "DONE #1 REBOOT: restarted in safe mode"]
}

const builtin_text: Str = embed "dictionary/commands.txt"

const commented_out = "the heading above this line is commented out"

// Returns the built-in dictionary, with these lines commented out.
fn builtin_without(numbers: [Int]) -> Text {
  var text = ""
  for index, line in builtin_text.lines() {
    text.add(if numbers.has(index + 1) { "# {line}\n" } else { "{line}\n" })
  }

  text
}

test "it doesn't start if an effect is left under a heading that's commented out" {
  expect builtin_text.lines()[212].contains("| EPS_HARD_RESET |")
  expect_mistake(builtin_without([213]), 214, commented_out)
}

test "nor if a parameter is, whether or not the comment is indented" {
  dictionary = """
    0x0001 | PING | any | | Ask
    {each("", "  ")}#0x0002 | SET_POWER | any | | Set the power

    # in watts
      level int 0..5
    """

  expect_mistake(dictionary, 5, commented_out)
}

test "a command that's commented out whole isn't offered, and the one above it is unchanged" {
  use_dictionary(builtin_without([213, 214]))
  _ = rehearse("eps_hard_reset\r\r{ctrl_u}eps_balance_cells\r\r")
  expect debrief().size == 2 and debrief()[1] == "DONE #1 EPS_BALANCE_CELLS: acknowledged"
}

test "commands go out as written around one that's commented out, and a comment with three bars" {
  dictionary = """
    0x0001 | PING | any | | Ask
    # 0x0002 | SET_POWER | any | | Set the power
    #   level int 0..5
    0x0003 | SET_RATE | any | | Set the rate
    # 0 is off | 1 is slow | 5 is usual | 9 is fast
      rate int 0..9 1/s
    """

  use_dictionary(dictionary)
  _ = rehearse("ping\r\r{escape}set_rate\r3\r")
  expect debrief() == [
    "SENT #1 PING [eb900001000100200a6df4]",
    "DONE #1 PING: acknowledged",
    "SENT #2 SET_RATE rate=3 [eb90000200030100000003cee0103f]",
    "DONE #2 SET_RATE: acknowledged",
  ]
}

fn climb_dictionary(range: Str) -> Text { "0x0001 | GO | any | | Climb\n  alt int {range} m\n" }

test "it doesn't start if a bound has a space in it" {
  reason = "a bound can't have a space in it, and a unit can't begin with a number on its own"
  expect_mistake(climb_dictionary("0..1 000"), 2, reason)
}

test "without the space, a value within that bound goes out" {
  use_dictionary(climb_dictionary("0..1000"))
  _ = rehearse("\r500\r")
  expect debrief()[0] == "SENT #1 GO alt=500 [eb900001000101000001f43765e029]"
}

test "a mistake in a procedure stops the console, before it writes to the log" {
  (line, reason) = each(
    ("OBC_SET_WATCHDOG timeout=9", "timeout must be 10 to 3600 s"),
    ("PROP_FIRE_THRUSTER duration=1.55 nozzle=aft", "duration must be in steps of 0.1 s"),
    ("PROP_FIRE_THRUSTER duration=1.5", "nozzle is missing"),
    ("OBC_SET_WATCHDOG timeout=10 timeout=10", "timeout is given twice"),
    ("OBC_PING count=1", "OBC_PING has no parameter named count"),
    ("PROP_FIRE_PULSE", "PROP_FIRE_PULSE is retired"),
    ("OBC_PONG", "OBC_PONG isn't in the dictionary"),
    ("wait 0", "expected wait SECONDS, a whole number from 1 to 86400"),
    (
      "check mode cruise",
      "expected check mode MODE, one of safe/detumble/nominal/science/maneuver",
    ),
    ("check battery 101", "expected check battery PERCENT, a whole number from 0 to 100"),
  )

  use_procedure("# Wake up\nOBC_PING\n{line}\n")
  expect_no_start("line 3 of the procedure: {reason}")
}

test "it doesn't start if the procedure is unreadable, has no steps or is the log" {
  io.save("empty.txt", "# Nothing yet\n\n")
  io.save("binary.txt", [0xff])
  io.save("no_ping.txt", "0x7 | WAVE | any | | Say hello\n")
  io.save("uplink.log", "OBC_PING\n")
  (arguments, message) = each(
    ("missing.txt", "can't read the procedure"),
    ("binary.txt", "can't read the procedure"),
    ("empty.txt", "the procedure has no steps"),
    ("uplink.log", "the log and the procedure are the same file"),
    ("uplink.log --log ./uplink.log", "the log and the procedure are the same file"),
    ("uplink.log --log a.log --dictionary no_ping.txt", "OBC_PING isn't in the dictionary"),
  )

  Env.arguments = "--procedure {arguments}".words().map(word => copy word)
  expect main() == 1 and Log.lines.any(line => line.contains(message))
  expect io.read_text("uplink.log") == "OBC_PING\n"
}

test "the log gets the procedure's counts, however the program is stopped" {
  use_procedure("OBC_PING\nwait 2\nOBC_PING")
  Stdin.after(1210ms, "obc_ping\r\r")

  // No tick comes between the wait's end and the session's.
  stop_in_each_way(3250ms)
  _ = run_console()
  expect logged()[2..] == [
    "T+0:00:01 STEP 1 DONE OBC_PING",
    "T+0:00:03 STEP 2 DONE wait 2",
    "T+0:00:03 PROCEDURE ENDED: 2 done, 0 skipped, 1 left, 0 off-procedure",
  ]
}

test "a wait goes by the arming window's clock"
    with Clock = FakeClock.new(), Process = FakeProcess.new() {
  use_procedure("wait 60\nwait 60")
  Clock.jump_after(1s, each(-1h, 1h))
  Stdin.after(5500ms, ctrl_q)
  expect run_with_gap(2s, 100s) == 0
    and logged() == [
      "T+0:01:00 STEP 1 DONE wait 60",
      "T+0:01:45 PROCEDURE ENDED: 1 done, 0 skipped, 1 left, 0 off-procedure",
    ]
}

const wake_up = "# Wake up\nOBC_PING\n\ncheck mode safe\n"

test "Ctrl-N alone sends nothing and logs nothing" {
  use_procedure(wake_up)
  expect rehearse(ctrl_n).contains("Step 1 of 2  OBC_PING")
  expect debrief() == ["PROCEDURE ENDED: 0 done, 0 skipped, 2 left, 0 off-procedure"]
}

test "after the last step, no frame is off-procedure, and the counts aren't logged again" {
  counts = "PROCEDURE ENDED: 2 done, 0 skipped, 0 left, 0 off-procedure"
  use_procedure(wake_up)
  expect rehearse("{ctrl_n}\r{ctrl_n}\r").contains(counts)
  expect debrief() == [
    "SENT #1 OBC_PING [eb900001000100200a6df4]",
    "DONE #1 OBC_PING: acknowledged",
    "STEP 1 DONE OBC_PING",
    "STEP 2 DONE check mode safe",
    counts,
    "SENT #2 OBC_PING [eb90000200010032bfc21a]",
    "DONE #2 OBC_PING: acknowledged",
  ]
}

test "a burn of 15 for 1.5 is off-procedure, and its step stays current" {
  use_procedure("MODE_NOMINAL\nMODE_MANEUVER\nPROP_FIRE_THRUSTER nozzle=AFT duration=1.50\n")
  wrong_burn = "{up}{ctrl_u}15\r\r{ctrl_x}"
  _ = rehearse("{ctrl_n}\r{ctrl_n}\r{ctrl_n}{ctrl_x}{wrong_burn}{ctrl_n}\r{ctrl_n}{ctrl_x}")
  expect debrief()[6..] == [
    "REFUSED PROP_FIRE_THRUSTER duration=1.5 nozzle=aft: it's hazardous, and isn't armed",
    "ARMED PROP_FIRE_THRUSTER duration=15.0 nozzle=aft",
    "SENT #3 PROP_FIRE_THRUSTER duration=15.0 nozzle=aft [eb9000030301020000009600000001e656d6a0]",
    "DONE #3 PROP_FIRE_THRUSTER: fired for 15s",
    "OFF-PROCEDURE #3 PROP_FIRE_THRUSTER",
    "ARMED PROP_FIRE_THRUSTER duration=1.5 nozzle=aft",
    "SENT #4 PROP_FIRE_THRUSTER duration=1.5 nozzle=aft [eb9000040301020000000f000000014ed87a4e]",
    "DONE #4 PROP_FIRE_THRUSTER: fired for 1.5s",
    "STEP 3 DONE PROP_FIRE_THRUSTER duration=1.5 nozzle=aft",
    "PROCEDURE ENDED: 3 done, 0 skipped, 0 left, 1 off-procedure",
  ]
}

test "a step that was refused and then failed is done by hand, after two recovery commands" {
  by_hand = "{escape}cam_power_on\r\r{escape}cam_capture_test_pattern\r\r"
  use_procedure("CAM_CAPTURE_TEST_PATTERN")
  _ = rehearse("{ctrl_n}\r{escape}mode_nominal\r\r{ctrl_n}\r{by_hand}")
  expect debrief().filter(line => not line.starts_with("SENT")) == [
    "REFUSED CAM_CAPTURE_TEST_PATTERN: not allowed in safe mode, only in nominal/science",
    "DONE #1 MODE_NOMINAL: in nominal mode",
    "OFF-PROCEDURE #1 MODE_NOMINAL",
    "FAILED #2 CAM_CAPTURE_TEST_PATTERN: the camera is off",
    "DONE #3 CAM_POWER_ON: camera on",
    "OFF-PROCEDURE #3 CAM_POWER_ON",
    "DONE #4 CAM_CAPTURE_TEST_PATTERN: 1 image stored",
    "STEP 1 DONE CAM_CAPTURE_TEST_PATTERN",
    "PROCEDURE ENDED: 1 done, 0 skipped, 0 left, 2 off-procedure",
  ]
}

test "a check that isn't met stays current, until it's skipped" {
  use_procedure("check battery 80\ncheck battery 81\ncheck mode nominal\nOBC_PING\n")
  _ = rehearse(ctrl_n + ctrl_n + ctrl_o + ctrl_n)
  expect debrief() == [
    "STEP 1 DONE check battery 80",
    "STEP 2 NOT MET check battery 81: the battery is at 80%",
    "STEP 2 SKIPPED check battery 81",
    "STEP 3 NOT MET check mode nominal: the craft is in safe mode",
    "PROCEDURE ENDED: 1 done, 1 skipped, 2 left, 0 off-procedure",
  ]
}

test "a wait ends by itself, and a frame that's sent during it doesn't count for the next step" {
  use_procedure("OBC_PING\nwait 2\nOBC_PING\n")

  // The session starts a little after the test does, once its files are open.
  Stdin.after(3050ms, "{ctrl_n}\r")
  Stdin.after(4050ms, "{ctrl_n}\r")
  Stdin.after(6s, ctrl_q)
  (exit_code, _) = tasks.all(run_console, () => {
    _ = tasks.sleep(5s)
    expect logged().last() == "T+0:00:04 OFF-PROCEDURE #2 OBC_PING"

    _ = tasks.sleep(200ms)
    expect logged().last() == "T+0:00:05 STEP 2 DONE wait 2"
    expect screen().contains("Step 3 of 3  OBC_PING")
  })

  expect exit_code == 0
  expect debrief().last() == "PROCEDURE ENDED: 2 done, 0 skipped, 1 left, 1 off-procedure"
}

test "skipping a step disarms it, so that it can't be executed as the next" {
  use_procedure("DEPLOY_ANTENNA\nDEPLOY_ANTENNA\n")
  shown = rehearse("{ctrl_n}\r{ctrl_o}{ctrl_x}")
  expect shown.contains("Step 2 of 2")
    and debrief() == [
      "ARMED DEPLOY_ANTENNA",
      "DISARMED DEPLOY_ANTENNA: the operator disarmed it",
      "STEP 1 SKIPPED DEPLOY_ANTENNA",
      "REFUSED DEPLOY_ANTENNA: it's hazardous, and isn't armed",
      "PROCEDURE ENDED: 0 done, 1 skipped, 1 left, 0 off-procedure",
    ]
}

const sample_procedure: Str = embed "../procedures/first_image.txt"

test "README.md's walk through the sample procedure downlinks an image" {
  use_procedure(sample_procedure)
  Stdin.after(1s, "{ctrl_n}\r{ctrl_n}")
  Stdin.after(7s, "{ctrl_n}\r{ctrl_x}".repeat(2) + ctrl_n + "{ctrl_n}\r".repeat(8) + ctrl_q)
  expect run_console() == 0
  expect debrief().has("DONE #10 COMM_DOWNLINK_IMAGES: 1 image sent")
  expect debrief().last() == "PROCEDURE ENDED: 14 done, 0 skipped, 0 left, 0 off-procedure"
}

fn keep_alive_lines() -> List<Text> { logged().filter(line => line.contains("KEEP-ALIVE")) }

test "a quiet link is pinged, but only with --keep-alive" {
  has_option = each(true, false)
  if has_option { use_keep_alive("2") }
  Stdin.after(5s, ctrl_q)
  expect run_console() == 0

  pings: List<Text> = [
    "T+0:00:02 SENT #1 OBC_PING [eb900001000100200a6df4]",
    "T+0:00:02 DONE #1 OBC_PING: acknowledged",
    "T+0:00:02 KEEP-ALIVE #1",
    "T+0:00:04 SENT #2 OBC_PING [eb90000200010032bfc21a]",
    "T+0:00:04 DONE #2 OBC_PING: acknowledged",
    "T+0:00:04 KEEP-ALIVE #2",
  ]

  expect logged() == if has_option { pings } else { [] }
}

test "a frame starts the count again, a refusal doesn't, and the form keeps its answer" {
  use_keep_alive("3")
  Stdin.after(2050ms, "mode_nominal\r\r")
  Stdin.after(4050ms, "{escape}obc_set_watchdog\r9\r")
  Stdin.after(6s, ctrl_q)
  (exit_code, shown) = run_and_look(5500ms)

  expect exit_code == 0 and keep_alive_lines() == ["T+0:00:05 KEEP-ALIVE #2"]
  expect shown.contains("KEEP-ALIVE #2")
  expect shown.contains("│REFUSED: timeout must be 10 to 3600 s")
}

test "a value is typed on both sides of a keep-alive" {
  use_keep_alive("2")
  Stdin.after(1s, "obc_set_watchdog\r6")
  Stdin.after(3s, "0\r{ctrl_q}")
  expect run_console() == 0
  expect debrief()[2..4]
    == ["KEEP-ALIVE #1", "SENT #2 OBC_SET_WATCHDOG timeout=60 [eb9000020006010000003c284bacb1]"]
}

test "a keep-alive doesn't do a step of OBC_PING" {
  use_procedure("OBC_PING")
  use_keep_alive("2")
  Stdin.after(3s, "{ctrl_n}\r{ctrl_q}")
  expect run_console() == 0
  expect debrief() == [
    "SENT #1 OBC_PING [eb900001000100200a6df4]",
    "DONE #1 OBC_PING: acknowledged",
    "KEEP-ALIVE #1",
    "SENT #2 OBC_PING [eb90000200010032bfc21a]",
    "DONE #2 OBC_PING: acknowledged",
    "STEP 1 DONE OBC_PING",
    "PROCEDURE ENDED: 1 done, 0 skipped, 0 left, 0 off-procedure",
  ]
}

test "a keep-alive during a wait isn't off-procedure" {
  use_procedure("wait 3")
  use_keep_alive("2")
  Stdin.after(5s, ctrl_q)
  expect run_console() == 0
  expect logged().filter(line => not line.contains("OBC_PING")) == [
    "T+0:00:02 KEEP-ALIVE #1",
    "T+0:00:03 STEP 1 DONE wait 3",
    "T+0:00:03 PROCEDURE ENDED: 1 done, 0 skipped, 0 left, 0 off-procedure",
    "T+0:00:04 KEEP-ALIVE #2",
  ]
}

test "one keep-alive goes out after a sleep, and setting the clock changes nothing"
    with Clock = FakeClock.new(), Process = FakeProcess.new() {
  use_keep_alive("2")
  Clock.jump_after(500ms, each(0s, -1h, 1h))
  Stdin.after(4s, ctrl_q)
  expect run_with_gap(1050ms, 8s) == 0
  expect keep_alive_lines() == ["T+0:00:09 KEEP-ALIVE #1", "T+0:00:11 KEEP-ALIVE #2"]
}

test "a keep-alive is neither early nor a tenth of a second late, wherever the ticks fall" {
  use_keep_alive("1")
  sent_at = 500ms + each(0..10) * 11ms
  Stdin.after(sent_at, "obc_ping\r\r")
  Stdin.after(2s, ctrl_q)
  (exit_code, _) = tasks.all(run_console, () => {
    _ = tasks.sleep(sent_at + 999ms)
    expect keep_alive_lines().is_empty()

    _ = tasks.sleep(101ms)
    expect keep_alive_lines() == ["T+0:00:01 KEEP-ALIVE #2"]
  })

  expect exit_code == 0
}

test "a keep-alive waits for an arming to end, however it does" {
  use_keep_alive("2")
  (key, ending, ping) = each(
    (ctrl_x, "T+0:00:05 SENT #1 OBC_REBOOT [eb900001000300123c0f76]", "T+0:00:07 KEEP-ALIVE #2"),
    (ctrl_d, "T+0:00:05 DISARMED OBC_REBOOT: the operator disarmed it", "T+0:00:05 KEEP-ALIVE #1"),
    ("", "T+0:00:11 DISARMED OBC_REBOOT: the window closed", "T+0:00:11 KEEP-ALIVE #1"),
  )

  Stdin.after(1500ms, "obc_reboot\r\r")
  if not key.is_empty() { Stdin.after(5500ms, key) }
  Stdin.after(12s, ctrl_q)
  expect run_console() == 0 and logged()[..2] == ["T+0:00:01 ARMED OBC_REBOOT", ending]
  expect keep_alive_lines()[0] == ping
}

test "SECONDS may be 1 or 3600" {
  (seconds, count) = each(("1", 1), ("3600", 0))
  use_keep_alive(seconds)
  Stdin.after(1500ms, ctrl_q)
  expect run_console() == 0 and keep_alive_lines().size == count
}

test "any other SECONDS stops the console, with the reason" {
  (seconds, reason) = each(
    ("0", "must be 1 to 3600"),
    ("3601", "must be 1 to 3600"),
    ("1.5", "has to be an integer"),
    ("soon", "has to be an integer"),
  )

  use_keep_alive(seconds)
  expect_no_start("--keep-alive {reason} (see --help)", exit_code: 2)
}

test "a dictionary with no fit OBC_PING stops the console, but only with --keep-alive" {
  (definition, reason) = each(
    ("PING | any | | Ask for a reply", "isn't in the dictionary"),
    ("OBC_PING | safe nominal | | Ask for a reply", "isn't allowed in every mode"),
    ("OBC_PING | any | hazardous | Ask for a reply", "is hazardous"),
    ("OBC_PING | any | retired | Ask for a reply", "is retired"),
    ("OBC_PING | any | | Ask for a reply\n  count int 1..3", "has parameters"),
    (
      "OBC_PING | any | | Ask for a reply\n  does {each("reboot", "enter safe", "off camera", "capture")}",
      "has an effect other than report",
    ),
  )

  use_dictionary("0x0001 | {definition}")
  if each(true, false) {
    use_keep_alive("5")
    expect_no_start("can't keep the link alive: OBC_PING {reason}")
  } else if definition.contains("does") {
    _ = rehearse("\r\r")
    expect debrief()[0] == "SENT #1 OBC_PING [eb900001000100200a6df4]"
  } else {
    _ = rehearse("")
    expect debrief().is_empty()
  }
}

const stray_text = "it has no parameters, but text was typed"

test "text that's typed in a form with no parameters is refused, and the form says so" {
  rows = rehearse("obc_report_health\rping\r").lines().map(row => copy row.cut_text("││").0)
  expect rows[9..11].map(row => row.trim_prefix("│").trim()).join(" ") == "REFUSED: {stray_text}"
}

test "the command goes out once it's opened afresh, and an arrow doesn't count as text" {
  _ = rehearse("obc_report_health\rping\r{escape}obc_report_health\r{down}\r")
  expect debrief() == [
    "REFUSED OBC_REPORT_HEALTH: {stray_text}",
    "SENT #1 OBC_REPORT_HEALTH [eb9000010002000b273e37]",
    "DONE #1 OBC_REPORT_HEALTH: battery 80%, 120.0 g, 0 images",
  ]
}

// Esc, O, B is also how a terminal sends Down.
test "a search whose Esc is lost or forgotten doesn't send the open form's command" {
  _ = rehearse("obc_report_health\r{each(escape, "")}OBC_PING\r\r")
  expect debrief() == List.filled(2, "REFUSED OBC_REPORT_HEALTH: {stray_text}")
}

test "nor does it arm or execute a hazardous one" {
  _ = rehearse("deploy_antenna\r{each(escape, "")}OBC_REBOOT\r\r{ctrl_x}")
  expect debrief() == List.filled(3, "REFUSED DEPLOY_ANTENNA: {stray_text}")
}

test "text that's typed after an arming stops its execution, and cancels it" {
  _ = rehearse("deploy_antenna\r\rx{ctrl_x}{escape}deploy_antenna\r\r{ctrl_x}")
  expect debrief() == [
    "ARMED DEPLOY_ANTENNA",
    "DISARMED DEPLOY_ANTENNA: its execution was refused",
    "REFUSED DEPLOY_ANTENNA: {stray_text}",
    "ARMED DEPLOY_ANTENNA",
    "SENT #1 DEPLOY_ANTENNA [eb900001020100238eb99a]",
    "DONE #1 DEPLOY_ANTENNA: antenna deployed",
  ]
}

// Types the keys in the first second, and then stops the session at the end of a suspend.
fn stop_after_gap(keys: Str, gap: Duration) {
  Stdin.after(500ms, keys)
  stop_in_each_way(840ms)
  _ = run_with_gap(830ms, gap)
}

// Returns the keys for five commands that run the battery low in 86 seconds.
fn drain_battery() -> Text {
  names = [
    "mode_nominal", "mode_science", "comm_transmitter_on", "cam_power_on", "thermal_heater_on",
  ]
  names.map(name => "{name}\r\r{escape}").join("")
}

test "a session that ends while it's suspended logs an arming's true end, and sends nothing" {
  if each(false, true) { use_keep_alive("2") }
  (gap, ending) = each(
    (30s, "T+0:00:30 DISARMED OBC_REBOOT: the window closed"),
    (4s, "T+0:00:04 DISARMED OBC_REBOOT: the session ended"),
  )

  stop_after_gap("obc_reboot\r\r", gap)
  expect logged() == ["T+0:00:00 ARMED OBC_REBOOT", ending]
}

test "it also logs a battery that ran low meanwhile" {
  stop_after_gap(drain_battery(), 120s)
  expect logged().last()
    == "T+0:02:00 ALERT the battery ran low at T+0:01:26, so the craft is in safe mode"
}

test "an OBC_PING that only reports can keep the link alive" {
  use_dictionary("0x0001 | OBC_PING | any | | Ask for a reply\n  does report\n")
  use_keep_alive("1")
  Stdin.after(1500ms, ctrl_q)
  expect run_console() == 0
  expect debrief()[1..] == ["DONE #1 OBC_PING: battery 80%, 120.0 g, 0 images", "KEEP-ALIVE #1"]
}

test "the last message about an unsaved log has the file's name as it is" {
  use_option("--log", "lim.log")
  Fs.max_file_size = 1024
  Stdin.after(500ms, "obc_ping\r" + "\r".repeat(16) + ctrl_q)
  expect run_console() == 1 and Stdout.out.ends_with("DONE #16 OBC_PING: acknowledged\n")
  expect Log.lines
    == [`console: can't save the end of the log, so it's printed above: "lim.log": it's too large`]
}

test "every message about a file has its name as it is, and so does the warning on the screen" {
  name = each("a.txt", "pass 2.txt", "débrief.txt", "it's-{"n".repeat(20)}")
  (option, path, start, reason) = each(
    ("--dictionary", name, "can't read the dictionary", "no such file or folder"),
    ("--procedure", name, "can't read the procedure", "no such file or folder"),
    ("--log", "none/{name}", "can't write the log", "no such file or folder"),
    ("--log", name, "can't save the end of the log, so it's printed above", "it's too large"),
  )

  use_option(option, path)
  Fs.max_file_size = 60
  Stdin.after(500ms, "obc_ping\r\r")
  Stdin.after(900ms, ctrl_q)
  (exit_code, shown) = run_and_look(800ms)

  problem = "\"{path}\": {reason}"
  expect exit_code == 1 and Log.lines == ["console: {start}: {problem}"]
  expect shown.contains("The log isn't being saved: {problem}") == (reason == "it's too large")
}

// Each bound has this many places.
fn trim_dictionary(places: Size) -> Text {
  zeros = "0".repeat(places)
  "0x0001 | TRIM | any | | Trim the bias\n  bias decimal 0.{zeros}..0.{zeros[1..]}1\n"
}

test "it doesn't start if a decimal has 19 places, and gives the limit" {
  expect_mistake(trim_dictionary(19), 2, "a decimal has at most 18 places")
}

test "with 18 places, it loads and the value goes out" {
  use_dictionary(trim_dictionary(18))
  _ = rehearse("\r1e-18\r")
  expect debrief()[0].starts_with("SENT #1 TRIM bias=0.000000000000000001 [eb90000100010100000001")
}

test "Ctrl-D after the window has closed does nothing, and only one Ctrl-X is told of the window" {
  Stdin.after(500ms, "obc_reboot\r\r")
  Stdin.after(11_200ms, "{ctrl_d}{ctrl_x}{ctrl_x}{ctrl_q}")
  expect run_console() == 0
  expect logged() == [
    "T+0:00:00 ARMED OBC_REBOOT",
    "T+0:00:10 DISARMED OBC_REBOOT: the window closed",
    "T+0:00:11 REFUSED OBC_REBOOT: the 10s arming window has closed",
    "T+0:00:11 REFUSED OBC_REBOOT: it's hazardous, and isn't armed",
  ]
}

test "a command that was armed by hand during a wait does the step that follows" {
  use_procedure("wait 2\nOBC_REBOOT")
  Stdin.after(500ms, "obc_reboot\r\r")
  Stdin.after(3200ms, ctrl_x + ctrl_q)
  expect run_console() == 0
  expect logged() == [
    "T+0:00:00 ARMED OBC_REBOOT",
    "T+0:00:02 STEP 1 DONE wait 2",
    "T+0:00:03 SENT #1 OBC_REBOOT [eb900001000300123c0f76]",
    "T+0:00:03 DONE #1 OBC_REBOOT: restarted in safe mode",
    "T+0:00:03 STEP 2 DONE OBC_REBOOT",
    "T+0:00:03 PROCEDURE ENDED: 2 done, 0 skipped, 0 left, 0 off-procedure",
  ]
}

test "a session that ends while it's suspended logs a wait, the battery and an arming, in order" {
  use_procedure("wait 5\nOBC_PING")
  use_keep_alive("2")
  stop_after_gap(drain_battery() + "obc_reboot\r\r", 120s)
  expect logged().last_items(5) == [
    "T+0:00:00 ARMED OBC_REBOOT",
    "T+0:00:05 STEP 1 DONE wait 5",
    "T+0:02:00 ALERT the battery ran low at T+0:01:26, so the craft is in safe mode",
    "T+0:02:00 DISARMED OBC_REBOOT: the window closed",
    "T+0:02:00 PROCEDURE ENDED: 1 done, 0 skipped, 1 left, 5 off-procedure",
  ]
}

test "stray text doesn't stop a keep-alive, and neither that nor a check clears it" {
  use_procedure("check mode safe\nOBC_PING")
  use_keep_alive("2")
  Stdin.after(500ms, "obc_ping\rx")
  Stdin.after(3200ms, "{ctrl_n}\r{ctrl_n}\r{ctrl_q}")
  expect run_console() == 0
  expect logged() == [
    "T+0:00:02 SENT #1 OBC_PING [eb900001000100200a6df4]",
    "T+0:00:02 DONE #1 OBC_PING: acknowledged",
    "T+0:00:02 KEEP-ALIVE #1",
    "T+0:00:03 STEP 1 DONE check mode safe",
    "T+0:00:03 REFUSED OBC_PING: {stray_text}",
    "T+0:00:03 SENT #2 OBC_PING [eb90000200010032bfc21a]",
    "T+0:00:03 DONE #2 OBC_PING: acknowledged",
    "T+0:00:03 STEP 2 DONE OBC_PING",
    "T+0:00:03 PROCEDURE ENDED: 2 done, 0 skipped, 0 left, 0 off-procedure",
  ]
}

test "of a range's several mistakes, only the first is named" {
  (range, reason) = each(
    (
      "decimal ten..1e3",
      "expected LOW..HIGH, with LOW no higher than HIGH and both within 32 bits",
    ),
    (
      "decimal 0.0000000000000000000..1e3",
      "a decimal's bounds show its places, so they can't have an exponent",
    ),
    (
      "int 1e0001..2.5",
      "an int has no decimal places, and a decimal's bounds have the same number",
    ),
  )

  expect_mistake("0x0001 | TRIM | any | | Trim the bias\n  bias {range}\n", 2, reason)
}

test "the dictionary's mistake is named first, then the procedure's, the ping's and the log's" {
  (name, flag, step, message) = each(
    (
      "PING",
      "hazardus",
      "PONG",
      "line 1 of the dictionary: the only flags are hazardous and retired",
    ),
    ("PING", "", "PONG", "line 1 of the procedure: PONG isn't in the dictionary"),
    ("PING", "", "wait 1", "can't keep the link alive: OBC_PING isn't in the dictionary"),
    ("OBC_PING", "", "wait 1", `can't write the log: "none/a.log": no such file or folder`),
  )

  io.save("d.txt", "0x0001 | {name} | any | {flag} | Ask for a reply")
  io.save("p.txt", step)
  Env.arguments = [
    "--dictionary", "d.txt", "--procedure", "p.txt", "--keep-alive", "5", "--log", "none/a.log",
  ]
  expect main() == 1 and Log.lines == ["console: {message}"]
}
