import extra/tui
import /src/dictionary/dictionary { Entry }
import /src/dictionary/file
import /src/mission/procedure_file
import ./keys {
  backspace, ctrl_a, ctrl_d, ctrl_n, ctrl_o, ctrl_u, ctrl_x, down, escape, left, page_down, page_up,
  up,
}

// The app on a screen of 80 by 24, with no terminal.
type Operator { app: App, session: ui.Session, now: Duration = 0s }

fn Operator.new() -> Operator {
  Operator { app: App.new(file.builtin()), session: ui.Session.new((80, 24)) }
}

fn Operator.render(edit self) -> tui.Frame {
  @session.render((edit provider) => with ui.View = edit provider { show(edit @app, @now) })
}

// Types the keys, and returns the text on the screen.
fn Operator.press(edit self, keys: Str) -> Text {
  @session.send_keys(keys, uses_alt: false)
  @render().text()
}

fn Operator.wait(edit self, time: Duration) -> Text {
  @now += time
  @session.advance(time)
  @render().text()
}

// Returns the names of the commands that have reached the craft.
fn Operator.sent(self) -> List<Text> { @app.mission.replies.map(reply => reply.name) }

// Returns an operator whose craft is in maneuver mode, and who has just armed a burn.
fn with_burn_armed() -> Operator {
  var operator = Operator.new()
  _ = operator.press("mode_nominal\r\r{escape}mode_maneuver\r\r{escape}fire\r1.5\raft\r")
  operator
}

test "typing narrows the list" {
  var operator = Operator.new()
  expect operator.press("").contains("OBC_PING")

  screen = operator.press("fire")
  expect screen.contains("PROP_FIRE_THRUSTER hazardous") and not screen.contains("OBC_PING")
  expect screen.contains("Fire the cold-gas thruster")
}

test "the arrows move the selection, and typing moves it back to the best match" {
  var operator = Operator.new()
  _ = operator.press(down)
  expect ui.highlighted_text(operator.render()).contains("OBC_REPORT_HEALTH")

  _ = operator.press("ping")
  expect ui.highlighted_text(operator.render()).contains("OBC_PING")
}

test "Enter opens the command that's highlighted" (downs: u8, ups: u8) {
  var operator = Operator.new()
  _ = operator.press(each("", "deploy") + down.repeat(1 + downs % 20) + up.repeat(ups % 3))
  highlighted = copy ui.highlighted_text(operator.render()).words().first() else ""

  _ = operator.press("\r")
  expect operator.app.form?.order.entry.name == highlighted
}

test "the command that's moved to is the one that's sent, with no pause between the keys" {
  var operator = Operator.new()
  _ = operator.press("{down}\r\r{escape}\r\r")
  expect operator.sent() == ["OBC_REPORT_HEALTH", "OBC_PING"]
}

test "a command is marked only while the mode doesn't allow it" {
  var operator = Operator.new()
  expect operator.press("mode_science").contains("MODE_SCIENCE (not in safe)")

  screen = operator.press("{ctrl_u}mode_nominal\r\r{escape}mode_science")
  expect screen.contains("MODE_SCIENCE") and not screen.contains("MODE_SCIENCE (")
}

test "the summary is that of the highlighted command" {
  var operator = Operator.new()
  expect operator.press(down + down).contains("Restart the computer, in safe mode")
}

test "a retired command can't be found" {
  var operator = Operator.new()
  expect operator.press("mode_ground_test").contains("No command matches.")
}

test "Enter does nothing when nothing matches" {
  var operator = Operator.new()
  expect operator.press("qqq\r\r").contains("No command matches.") and operator.sent().is_empty()
}

test "a command is chosen, and then sent" {
  var operator = Operator.new()
  expect operator.press("obc_ping\r").contains("No parameters") and operator.sent().is_empty()
  expect operator.press("\r").contains("DONE #1 OBC_PING: acknowledged")
  expect operator.press(escape).contains("Type part of a name")
}

test "the form shows each range, and only Enter in its last field sends a command" {
  var operator = Operator.new()
  screen = operator.press("obc_set_clock\r1\r2{up}\r{ctrl_x}")
  expect screen.contains("0 to 9999") and screen.contains("0 to 86399 s")
  expect operator.app.mission.log.is_empty()
  expect operator.press("\r").contains("SENT #1 OBC_SET_CLOCK day=1")
}

test "the newest result is at the top" {
  var operator = Operator.new()
  screen = operator.press("obc_ping\r" + "\r".repeat(20))
  lines = screen.lines()
  title = lines.find_where(line => line.contains("Results")) else panic("there's no panel")
  expect lines[title + 1].contains("│#20 OBC_PING") and lines[title + 3].contains("│#19 OBC_PING")
}

test "a refusal is shown in the form, where the value can be put right" {
  var operator = Operator.new()
  _ = operator.press("mode_nominal\r\r{escape}mode_science\r\r{escape}cam_capture\r")
  expect operator.press("501{down}red\r").contains("REFUSED: exposure must be 0.05 to 500.00 ms")
  expect not operator.press("{up}{ctrl_u}50").contains("REFUSED: ")
  _ = operator.press("\r\r")
  expect operator.sent().last() == "CAM_CAPTURE"
}

test "Enter arms, however long it's held, and Ctrl-X executes once" {
  var operator = with_burn_armed()
  expect operator.press("\r\r\r")
    .contains("ARMED 10.0 s  PROP_FIRE_THRUSTER duration=1.5 nozzle=aft")
  expect operator.wait(2500ms).contains("ARMED 7.5 s") and operator.sent().size == 2

  expect operator.press(ctrl_x + ctrl_x).contains("Nothing is armed")
  expect operator.sent()[2..] == ["PROP_FIRE_THRUSTER"]
}

test "the window closes" {
  var operator = with_burn_armed()
  expect operator.wait(10s).contains("Nothing is armed")
  expect operator.press(ctrl_x).contains("REFUSED: the 10s arming window has closed")
}

test "the window runs from the key that arms to the key that executes, wherever the ticks fall" {
  var operator = with_burn_armed()
  _ = operator.wait(each(30ms, 99ms, 100ms))
  _ = operator.press("\r")

  // Any tick that's due comes in the first wait, so the second one ends between two ticks.
  _ = operator.wait(10s - 1ms)
  (rest, fires) = each((999us, true), (1ms, false))
  _ = operator.wait(rest)
  _ = operator.press(ctrl_x)
  expect operator.sent().has("PROP_FIRE_THRUSTER") == fires
}

test "a changed value, another command or Ctrl-D stops the execution" {
  var operator = with_burn_armed()
  keys =
    each("{up}{ctrl_u}1.6", "{escape}obc_ping\r\r{escape}fire\r1.5\raft", ctrl_d, escape + ctrl_d)
  expect operator.press(keys + ctrl_x).contains("Nothing is armed")
  expect not operator.sent().has("PROP_FIRE_THRUSTER")
}

// `keys` go from the picker to the last field of the form.
table Hazard | keys: Str         | words: Str {
  short_burn | "fire\r0.1\raft"  | "PROP_FIRE_THRUSTER duration=0.1 nozzle=aft"
  other_burn | "fire\r.10\rFORE" | "PROP_FIRE_THRUSTER duration=0.1 nozzle=fore"
}

// `look` opens another command's form, and sends nothing.
type Move = arm(Hazard) | execute(Hazard) | execute_last | ping | arm_too_long | disarm | look
type Tenths = Int where 1 <= it <= 101
type Moves = List<(Move, Tenths)> where it.size <= 10

test "the banner shows just what Ctrl-X would fire, and for how long" (moves: Moves) {
  set_time_limit(120s)
  var operator = Operator.new(), last = Hazard.short_burn, tenths_left = 0
  _ = operator.press("mode_nominal\r\r{escape}mode_maneuver\r\r")
  for (move, pause) in [(Move.arm(last), Tenths(1))] + moves {
    (keys, fires) = match move {
      :arm(hazard) => (hazard.keys + "\r", false)
      :execute(hazard) => (hazard.keys + ctrl_x, hazard == last and tenths_left > 0)
      :execute_last => (last.keys + ctrl_x, tenths_left > 0)
      :ping => ("obc_ping\r\r", false)
      :arm_too_long => ("fire\r30.1\raft\r", false)
      :disarm => (copy ctrl_d, false)
      :look => ("obc_reboot\r", false)
    }

    fuel = operator.app.mission.craft.propellant_milligrams
    _ = operator.press(escape + keys)
    expect fuel - operator.app.mission.craft.propellant_milligrams == if fires { 100 } else { 0 }

    if move is :arm(hazard) {
      (last, tenths_left) = (hazard, 100)
    } else if move is not :look {
      tenths_left = 0
    }

    tenths_left -= pause
    banner = if tenths_left > 0 {
      "ARMED {tenths_left / 10}.{tenths_left % 10} s  {last.words}"
    } else {
      "Nothing is armed"
    }

    expect operator.wait(pause * 100ms).lines().any(line => line.trim() == banner)
  }
}

test "Ctrl-D disarms from the picker too" {
  var operator = with_burn_armed()
  expect operator.press(escape).contains("ARMED 10.0 s")
  expect operator.press(ctrl_d).contains("Nothing is armed")
}

test "the panels follow the craft's mode, power and results" {
  var operator = Operator.new()
  first = operator.press("")
  expect first.contains("Mode     SAFE") and first.contains("Battery  80%")

  screen = operator.press("mode_nominal\r\r{escape}transmitter_on\r\r{escape}")
  expect screen.contains("Mode     NOMINAL") and screen.contains("2.5 in, 6.0 out")
  expect screen.contains("Powered  transmitter") and screen.contains("✓ transmitter on")

  later = operator.wait(260s)
  expect later.contains("Mode     SAFE") and later.contains("% LOW")
  expect later.contains("eclipse for 100 s") and later.contains("ALERT the battery ran low")
}

test "the log follows its end, and Page Up goes back through it" {
  var operator = Operator.new()
  screen = operator.press("obc_ping\r" + "\r".repeat(20) + each("", escape + "a"))
  expect screen.contains("SENT #20 ") and not screen.contains("SENT #1 ")
  expect operator.press(page_up.repeat(20)).contains("SENT #1 ")
  expect operator.press(page_down.repeat(20)).contains("SENT #20 ")
}

test "no keys break the screen at any size, and only Ctrl-X fires" (
  choices: List<u8>,
  columns: u8,
  rows: u8,
) {
  var operator = with_burn_armed()
  operator.session.resize((columns, rows))
  _ = operator.render()
  for choice in choices.first_items(30) {
    events = operator.session.active_events()
    event = events[Int(choice) % events.size]
    fuel = operator.app.mission.craft.propellant_milligrams
    operator.session.send_event(event)
    _ = operator.wait(100ms)
    expect event == :key(:char('x'), :ctrl)
      or operator.app.mission.craft.propellant_milligrams == fuel
  }
}

test "the help says what Enter does, and fits on the screen" {
  var operator = with_burn_armed()
  expect operator.press("")
    .contains("Enter arm  Ctrl-X execute  Esc back  Ctrl-D disarm  PgUp/Dn log  Ctrl-Q quit")
  expect operator.press(up).contains("Enter next")
  expect operator.press(escape).contains("Enter choose")
  expect operator.press("obc_ping\r").contains("Enter send  Esc back")
}

fn Operator.has_logged(self, line: Str) -> Bool {
  @app.mission.log.any(record => record.event.line() == line)
}

test "a value that's too fine isn't armed, but trailing zeros don't count" {
  var operator = Operator.new()
  screen = operator.press("mode_nominal\r\r{escape}mode_maneuver\r\r{escape}fire\r1.55\raft\r")
  reason = "duration must be in steps of 0.1 s"
  expect operator.has_logged("REFUSED PROP_FIRE_THRUSTER duration=\"1.55\" nozzle=aft: {reason}")
  expect screen.contains("REFUSED: {reason}") and screen.contains("Nothing is armed")

  _ = operator.press("{up}{ctrl_u}1.50\r\r")
  expect operator.has_logged("ARMED PROP_FIRE_THRUSTER duration=1.5 nozzle=aft")
}

test "an int goes in steps of 1" {
  var operator = Operator.new()
  screen = operator.press("obc_set_watchdog\r30.5\r")
  expect screen.contains("REFUSED: timeout must be in steps of 1 s")

  _ = operator.press("{ctrl_u}30.0\r")
  expect operator.has_logged("SENT #1 OBC_SET_WATCHDOG timeout=30 [eb9000010006010000001e73a4eab6]")
}

test "with no unit, the reason ends at the step" {
  var operator = Operator.new()
  _ = operator.press("adcs_magnetometer_x_calibrate\r0\r1.0005\r")
  expect operator.has_logged(
    `REFUSED ADCS_MAGNETOMETER_X_CALIBRATE offset=0 scale="1.0005": scale must be in steps of 0.001`
  )
}

test "the form and the log say what's wrong with a number" {
  (typed, logged, reason) = each(
    ("5 s", `"5 s"`, "offset must be a number, with no unit"),
    ("1,5", `"1,5"`, "offset must be a number, with no unit"),
    ("60.001", "60.001", "offset must be -60.000 to 60.000 s"),
    ("99999999999999999999999", `"99999999999999999999999"`, "offset must be -60.000 to 60.000 s"),
    ("", `""`, "offset must be -60.000 to 60.000 s"),
    ("60.0005", `"60.0005"`, "offset must be in steps of 0.001 s"),
  )

  var operator = Operator.new()
  expect operator.press("obc_adjust_clock\r{typed}\r").contains("REFUSED: {reason}")
  expect operator.has_logged("REFUSED OBC_ADJUST_CLOCK offset={logged}: {reason}")
}

test "executing a value that's too fine is refused as that, and cancels the arming" {
  var operator = with_burn_armed()
  expect operator.press("{up}{ctrl_u}1.55{ctrl_x}")
    .contains("REFUSED: duration must be in steps of 0.1 s")

  screen = operator.press("{ctrl_u}1.5{ctrl_x}")
  expect screen.contains("REFUSED: it's hazardous, and isn't armed")
  expect screen.contains("Fuel     120.0 g")
}

test "a long negative number keeps its sign in the form" {
  var operator = Operator.new()
  expect operator.press("mem_write_word\r4\r-1000000000").contains("value   -1000000000 ")
}

type Width = Int where 1 <= it <= 60

test "a field shows all that's in it, or else a mark" (name_width: Width, typed_width: Width) {
  dictionary = file.parse("0x1 | SET | any | |\n  {"n".repeat(name_width)} int 0..1")
  var operator = Operator { app: App.new(dictionary), session: ui.Session.new((80, 24)) }
  typed = "-" + "7".repeat(typed_width - 1)

  // It may have been longer a moment ago.
  extra = each(0, 30)
  _ = operator.press("\r{typed}{"8".repeat(extra)}")
  screen = operator.press(backspace.repeat(extra))
  row = screen.lines().first_where(line => line.starts_with("│n")) else panic("there's no field")

  // No value needs more than this.
  if typed_width <= "-0.000000002147483648".size {
    expect row.contains(" {typed} ") and not row.contains("…")
  } else {
    expect row.contains("…7777777777")
  }
}

test "a field's range is red just when its text would be refused" {
  (typed, is_red) = each(
    ("", false),
    ("10", false),
    ("3600", false),
    ("9", true),
    ("3601", true),
    ("30.5", true),
    ("x", true),
  )

  var operator = Operator.new()
  _ = operator.press("obc_set_watchdog\r{typed}")
  runs = operator.render().runs().flat_map(row => copy row)
  range = runs.first_where(run => run.text.contains("10 to 3600 s")) else panic("there's no range")
  expect (range.style == styles.bad) == is_red
}

fn following(procedure: Str, dictionary: Dictionary = file.builtin()) -> Operator {
  app = App.new(dictionary, procedure_file.parse(procedure, dictionary))
  Operator { app, session: ui.Session.new((80, 24)) }
}

test "the screen shows the step, a wait's countdown and the next step, and then the counts" {
  var operator = following("OBC_PING\nwait 2\nOBC_SET_WATCHDOG timeout=3e1")
  expect operator.press("").contains(" Step 1 of 3  OBC_PING\n Next: wait 2\n")

  _ = operator.wait(3s)
  expect operator.press("\r\r")
    .contains(" Step 2 of 3  wait 2  2.0 s left\n Next: OBC_SET_WATCHDOG timeout=30\n")
  expect operator.wait(1500ms).contains("wait 2  0.5 s left")
  expect operator.wait(500ms).contains(" Step 3 of 3  OBC_SET_WATCHDOG timeout=30\n Next: the end")

  // The form shows the craft's answer, and not the procedure's lines that follow it in the log.
  expect operator.press("\r").contains("│DONE #2 OBC_PING: acknowledged")
  expect operator.press("{escape}obc_set_watchdog\r30\r").contains("│DONE #3 OBC_SET_WATCHDOG")
  expect operator.wait(1m)
    .contains("\n PROCEDURE ENDED: 3 done, 0 skipped, 0 left, 1 off-procedure\n")
}

test "a procedure takes no room from the form, the picker, the craft's panel or the banner" {
  keys = each("", "fire\r1.5\raft\r", "obc_reboot\r\r")
  var with_steps = following("OBC_PING"), without = Operator.new()
  (shown, before) = (with_steps.press(keys), without.press(keys))
  expect shown.lines()[..13] == before.lines()[..13] and shown.lines()[23] == before.lines()[23]
  expect not before.contains("Step ") and not before.contains("PROCEDURE")
}

test "every built-in command is shown whole, as the step and as the next" {
  for entry in file.builtin().entries {
    if entry.is_retired or entry.parameters.size < 2 { continue }

    settings = entry.parameters.map(one => {
      (low, high) = (one.write(one.low), one.write(one.high))
      "{one.name}={if low.size > high.size { low } else { high }}"
    })

    line = "{entry.name} {settings.join(" ")}"
    var operator = following("{line}\n".repeat(100))
    expect operator.press("").contains(" Step 1 of 100  {line}\n Next: {line}\n")
  }
}

// A command that has this many parameters, and a line that gives each its position as its value.
fn long_command(count: Size) -> (Dictionary, Text) {
  parameters = List.filled_by(count, at => "  p{at} int 0..999\n").join("")
  settings = List.filled_by(count, at => " p{at}={at}").join("")
  (file.parse("0x1 | SET | any | |\n{parameters}0x2 | PING | any | |"), "SET{settings}")
}

test "a long step wraps, and Page Up still misses no line of the shorter log" {
  (count, ending) = each((1, "p0=0"), (16, "p15=15"), (255, "…"))
  (dictionary, line) = long_command(count)
  var operator = following(line, dictionary)
  var seen = operator.press("ping\r" + "\r".repeat(9))
  expect seen.contains("{ending}\n Next: the end")

  for _ in 0..20 { seen.add(operator.press(page_up)) }
  for record in operator.app.mission.log {
    expect record.event.line().split('[').all(part => seen.contains(part))
  }
}

test "Ctrl-N opens the step's form in place of any other, with the cursor after its last value" {
  var operator = following("OBC_SET_CLOCK second=2e1 day=7")
  _ = operator.press(
    each(
      "",
      "fire",
      "obc_ping\r",
      "obc_set_watchdog\r9\r",
      "cam_set_window\r1\r2\r3\r4",
      "{ctrl_n}{up}5",
      "{ctrl_n}{ctrl_a}",
    )
  )

  (records, has_pause) = (operator.app.mission.log.size, each(true, false))
  if has_pause {
    screen = operator.press(ctrl_n)
    expect screen.contains("│day    7 ") and screen.contains("│second 20 ")
    expect screen.contains("Enter send") and not screen.contains("REFUSED: ")
    expect operator.app.mission.log.size == records
  }

  _ = operator.press(if has_pause { "9\r" } else { "{ctrl_n}9\r" })
  expect operator.app.mission.log[records].event is :sent(1, "OBC_SET_CLOCK day=7 second=209", _)
}

test "the last field is in view, however many there are" {
  (dictionary, line) = long_command(255)
  var operator = following(line, dictionary)
  _ = operator.press(each("", "set\r", ctrl_n + up.repeat(30)))
  expect operator.press(ctrl_n).contains("│p254 254 ")
  expect operator.press("\r").contains("PROCEDURE ENDED: 1 done")
}

test "the hints name the two keys, beside all the others" {
  var operator = following(each("OBC_PING", "wait 5", "check mode safe"))
  lines = operator.press("obc_reboot\r\r").lines()
  expect lines[22..] == [
    "Ctrl-N open or check the step  Ctrl-O skip it",
    "Enter arm  Ctrl-X execute  Esc back  Ctrl-D disarm  PgUp/Dn log  Ctrl-Q quit",
  ]
}

test "the two keys do nothing after the last step, or without a procedure" {
  var operator = if each(true, false) { following("OBC_PING") } else { Operator.new() }
  _ = operator.press("\r\r{escape}obc_reboot\r\r{each("", escape)}")
  before = operator.render()
  expect before.text().contains("ARMED 10.0 s") and not before.text().contains("Ctrl-N")

  _ = operator.press(ctrl_n + ctrl_o)
  expect operator.render().runs() == before.runs()
}

test "the two keys and the clock never arm or send anything" (moves: List<(Bool, Tenths)>) {
  var operator = following("OBC_PING\nOBC_REBOOT\nwait 1\ncheck mode safe\n".repeat(3))
  _ = operator.press("obc_reboot\r\r")
  for (skips, pause) in moves.first_items(20) {
    _ = operator.press(if skips { ctrl_o } else { ctrl_n })
    _ = operator.wait(pause * 100ms)
  }

  expect operator.sent().is_empty()
  expect operator.app.mission.log.count(record => record.event is :armed(_)) == 1
}

fn keeping_alive() -> Operator {
  app = App.new(file.builtin(), keep_alive: KeepAlive(file.builtin(), 1))
  Operator { app, session: ui.Session.new((80, 24)) }
}

test "a keep-alive shows in the log and among the results" {
  var operator = keeping_alive()
  _ = operator.press("")
  expect not operator.wait(950ms).contains("KEEP-ALIVE")

  screen = operator.wait(50ms)
  expect screen.contains("T+0:00:01 KEEP-ALIVE #1")
  expect screen.contains("│#1 OBC_PING") and screen.contains("│ ✓ acknowledged")
}

test "keep-alives leave the search, the form, the cursor and the arming as they were" {
  (first_keys, last_keys) = each(
    ("mode{down}{down}{left}", "\r\r"),
    ("obc_pg{left}", "in\r\r"),
    ("obc_set_clock\r13\r2{up}{left}", "2\r\r"),
    ("obc_set_watchdog\r9\r", "0\r"),
    ("obc_ping\r\r", "\r"),
    ("obc_reboot\r\r{escape}obc_reb", "\r{ctrl_x}"),
  )

  var operator = keeping_alive(), without = Operator.new()
  _ = (operator.press(first_keys), without.press(first_keys))
  for _ in 0..3 {
    _ = (operator.wait(1s), without.wait(1s))

    // These rows have all that's above the log.
    (shown, expected) = (operator.render(), without.render())
    expect shown.runs()[..13] == expected.runs()[..13] and shown.cursor == expected.cursor
  }

  pings = if without.app.mission.countdown() is none { 3 } else { 0 }
  _ = (operator.press(last_keys), without.press(last_keys))
  expect operator.sent().size == without.sent().size + pings
  expect operator.app.form?.order == without.app.form?.order
  expect operator.app.mission.replies.last()?.outcome is some(:done(_))
}

// Returns the rows of the log's panel, without the results that are beside it.
fn log_rows(screen: Str) -> List<Text> {
  screen.lines()[13..].map(row => copy row.cut_text("││").0)
}

test "a keep-alive doesn't move a log that's been scrolled back" {
  var operator = keeping_alive()
  _ = operator.press("obc_ping\r" + "\r".repeat(20))
  before = log_rows(operator.press(page_up.repeat(3)))
  expect before.any(row => row.contains("SENT")) and log_rows(operator.wait(1s)) == before
  expect operator.has_logged("KEEP-ALIVE #21")
}

// What a terminal may send, and whether the operator typed any text in it.
table Input      | bytes: [u8]                | is_text: Bool {
  letter         | "x"                        | true
  capital        | "Q"                        | true
  digit          | "7"                        | true
  space          | " "                        | true
  wide_letter    | "界"                       | true
  latin_1_letter | [0xb5]                     | true
  paste          | "\x1b[200~ping\x1b[201~"   | true
  pasted_break   | "\x1b[200~\r\x1b[201~"     | true
  escape_o       | "\x1bO"                    | true
  escape_on      | "\x1bON"                   | true
  escape_obc     | "\x1bOBC"                  | true
  empty_paste    | "\x1b[200~\x1b[201~"       | false
  arrows         | "\x1b[A\x1bOB\x1b[C\x1bOD" | false
  word_left      | "\x1b[1;5D"                | false
  home_and_end   | "\x1b[H\x1b[F"             | false
  pages          | "\x1b[5~\x1b[6~"           | false
  tab            | "\t"                       | false
  back_tab       | "\x1b[Z"                   | false
  erasers        | "\x7f\x1b[3~\x15"          | false
  function_key   | "\x1bOP"                   | false
  keypad_middle  | "\x1b[E"                   | false
  window_focus   | "\x1b[O\x1b[I"             | false
}

// The bytes are read as the console reads them, and needn't be UTF-8.
fn Operator.input(edit self, input: Input) {
  var parser = tui.InputParser.new(100)
  parser.push(input.bytes)
  parser.flush()
  while parser.next_without_alt() is some(event) { @session.send_event(event) }
}

// `pause` is the only gesture before which the screen is drawn, so the others come in bursts.
type Gesture = input(Input) | enter | execute | disarm | reopen | open_step | pause
type Gestures = List<Gesture> where it.size <= 20

// Makes the gestures in the form of a command that has no parameters, and checks how each attempt
// ends against the ticket's rule.
fn check_attempts(gestures: [Gesture], is_hazardous: Bool, is_legal: Bool) {
  heading = "0x1 | GO | {if is_legal { "any" } else { "science" }} |"
  dictionary = file.parse("{heading} {if is_hazardous { "hazardous" } else { "" }} |")
  var operator = following("GO\n".repeat(30), dictionary), expected = List<Text>()
  var has_text = false, is_armed = false
  for gesture in [Gesture.open_step] + gestures {
    match gesture {
      :input(input) => operator.input(input)
      :enter => operator.session.send_keys("\r")
      :execute => operator.session.send_keys(ctrl_x)
      :disarm => operator.session.send_keys(ctrl_d)
      :reopen => operator.session.send_keys("{escape}go\r", uses_alt: false)
      :open_step => operator.session.send_keys(ctrl_n)
      :pause => _ = operator.wait(100ms)
    }

    if gesture is :input(input) and input.is_text { has_text = true }
    if gesture is :reopen | :open_step { has_text = false }
    if gesture is :disarm { is_armed = false }
    if gesture is :enter or (gesture is :execute and is_hazardous) {
      answer = if has_text {
        "it has no parameters, but text was typed"
      } else if not is_legal {
        "not allowed in safe mode, only in science"
      } else if gesture is :enter {
        if is_hazardous { "armed" } else { "sent" }
      } else {
        if is_armed { "sent" } else { "it's hazardous, and isn't armed" }
      }

      expected.push(answer)
      is_armed = answer == "armed"
    }
  }

  _ = operator.render()
  expect operator.answers() == expected
  expect (operator.app.mission.countdown() is not none) == is_armed
}

// Returns how each attempt ended: "sent", "armed" or the reason for its refusal.
fn Operator.answers(self) -> List<Text> {
  @app.mission.log.filter_map(record => match record.event {
    :sent(_, _, _) => "sent"
    :armed(_) => "armed"
    :refused(_, reason) => reason
    else => none
  })
}

test "in a form with no parameters, all text stops every attempt, and no other key stops any" {
  input = Gesture.input(each(Input.all))
  (is_hazardous, is_legal) = each((false, true), (true, true), (true, false))
  gestures: List<Gesture> = [
    :enter,
    input,
    :execute,
    :enter,
    :pause,
    :execute,
    :reopen,
    input,
    :enter,
    :open_step,
    :enter,
  ]
  check_attempts(gestures, is_hazardous, is_legal)
}

test "that lasts until the command is opened afresh, whatever the operator does" (
  gestures: Gestures,
) {
  check_attempts([Gesture.input(:letter)] + gestures + [Gesture.enter], each(true, false), true)
}

test "no built-in command goes out or is armed from a form in which a search was typed" {
  for entry in file.builtin().entries {
    if entry.is_retired { continue }

    var dictionary = Dictionary.new()
    dictionary.add(Entry { ..entry, modes: [:safe] })
    settings = entry.parameters.map(one => " {one.name}={one.write(one.low)}").join("")
    var operator = following(entry.name + settings, dictionary)
    _ = operator.press("{ctrl_n}{escape}OBC_PING\r\r{ctrl_x}")
    expect operator.answers().size >= 2
    expect not operator.answers().has("sent") and not operator.answers().has("armed")
  }
}

test "a form with fields keeps a letter, after any other key and on a screen of any size" {
  (dictionary, line) = long_command(each(1, 12))
  var operator = following(line, dictionary)
  operator.session.resize(each((80, 24), (10, 3)))
  _ = operator.press(ctrl_n)
  operator.input(each(Input.all))
  _ = operator.press("z" + "\r".repeat(12))
  expect operator.app.form is some(form) and form.order.typed.any(text => text.contains("z"))
  expect operator.sent().is_empty()
}
