import ./keys { ctrl_a, ctrl_d, ctrl_n, ctrl_o, ctrl_u, ctrl_x, down, escape, left, page_up, up }

// The banner and the arming window

test "Enter arms, however long it's held, and Ctrl-X executes once" {
  var operator = with_burn_armed()
  expect operator.press("\r\r\r")
    .contains("ARMED 10.0 s  PROP_FIRE_THRUSTER duration=1.5 nozzle=aft")
  expect operator.wait(2500ms).contains("ARMED 7.5 s") and operator.sent().size == 2

  expect operator.press(ctrl_x + ctrl_x).contains("Nothing is armed")
  expect operator.sent()[2..] == ["PROP_FIRE_THRUSTER"]
}

test "once the window closes, the banner goes and Ctrl-X is refused" {
  var operator = with_burn_armed()
  expect operator.wait(10s).contains("Nothing is armed")
  expect operator.press(ctrl_x).contains("REFUSED: the 10s arming window has closed")
}

test "the window runs from the key that arms to the key that executes, wherever the ticks fall" {
  var operator = with_burn_armed()
  _ = operator.wait(each(30ms, 99ms, 100ms))
  _ = operator.press("\r")

  // Any tick that's due comes in the first wait, so the second one ends between two ticks.
  _ = operator.wait(10s - 1ms)
  (rest, fires) = each((999us, true), (1ms, false))
  _ = operator.wait(rest)
  _ = operator.press(ctrl_x)
  expect operator.sent().has("PROP_FIRE_THRUSTER") == fires
}

test "a changed value, another command or Ctrl-D stops the execution" {
  var operator = with_burn_armed()
  keys =
    each("{up}{ctrl_u}1.6", "{escape}obc_ping\r\r{escape}fire\r1.5\raft", ctrl_d, escape + ctrl_d)
  expect operator.press(keys + ctrl_x).contains("Nothing is armed")
  expect not operator.sent().has("PROP_FIRE_THRUSTER")
}

test "Ctrl-D disarms from the picker too" {
  var operator = with_burn_armed()
  expect operator.press(escape).contains("ARMED 10.0 s")
  expect operator.press(ctrl_d).contains("Nothing is armed")
}

// `keys` go from the picker to the last field of the form.
table Hazard | keys: Str         | words: Str {
  short_burn | "fire\r0.1\raft"  | "PROP_FIRE_THRUSTER duration=0.1 nozzle=aft"
  other_burn | "fire\r.10\rFORE" | "PROP_FIRE_THRUSTER duration=0.1 nozzle=fore"
}

// `look` opens another command's form, and sends nothing.
type Move = arm(Hazard) | execute(Hazard) | execute_last | ping | arm_too_long | disarm | look
type Tenths = Int where 1 <= it <= 101
type Moves = List<(Move, Tenths)> where it.size <= 10

test "the banner shows just what Ctrl-X would fire, and for how long" (moves: Moves) {
  set_time_limit(120s)
  var operator = Operator.new(), last = Hazard.short_burn, tenths_left = 0
  _ = operator.press("mode_nominal\r\r{escape}mode_maneuver\r\r")
  for (move, pause) in [(Move.arm(last), Tenths(1))] + moves {
    (keys, fires) = match move {
      :arm(hazard) => (hazard.keys + "\r", false)
      :execute(hazard) => (hazard.keys + ctrl_x, hazard == last and tenths_left > 0)
      :execute_last => (last.keys + ctrl_x, tenths_left > 0)
      :ping => ("obc_ping\r\r", false)
      :arm_too_long => ("fire\r30.1\raft\r", false)
      :disarm => (copy ctrl_d, false)
      :look => ("obc_reboot\r", false)
    }

    fuel = operator.app.mission.craft.propellant_milligrams
    _ = operator.press(escape + keys)
    expect fuel - operator.app.mission.craft.propellant_milligrams == if fires { 100 } else { 0 }

    if move is :arm(hazard) {
      (last, tenths_left) = (hazard, 100)
    } else if move is not :look {
      tenths_left = 0
    }

    tenths_left -= pause
    banner = if tenths_left > 0 {
      "ARMED {tenths_left / 10}.{tenths_left % 10} s  {last.words}"
    } else {
      "Nothing is armed"
    }

    expect operator.wait(pause * 100ms).lines().any(line => line.trim() == banner)
  }
}

// Any key, and the help

test "no keys break the screen at any size, and only Ctrl-X fires" (
  choices: List<u8>,
  columns: u8,
  rows: u8,
) {
  var operator = with_burn_armed()
  operator.session.resize((columns, rows))
  _ = operator.render()
  for choice in choices.first_items(30) {
    events = operator.session.active_events()
    event = events[Int(choice) % events.size]
    fuel = operator.app.mission.craft.propellant_milligrams
    operator.session.send_event(event)
    _ = operator.wait(100ms)
    expect event == :key(:char('x'), :ctrl)
      or operator.app.mission.craft.propellant_milligrams == fuel
  }
}

test "the help says what Enter does, and fits on the screen" {
  var operator = with_burn_armed()
  expect operator.press("")
    .contains("Enter arm  Ctrl-X execute  Esc back  Ctrl-D disarm  PgUp/Dn log  Ctrl-Q quit")
  expect operator.press(up).contains("Enter next")
  expect operator.press(escape).contains("Enter choose")
  expect operator.press("obc_ping\r").contains("Enter send  Esc back")
}

test "the hints name Ctrl-N and Ctrl-O, beside all the other keys" {
  var operator = Operator.new(each("OBC_PING", "wait 5", "check mode safe"))
  lines = operator.press("obc_reboot\r\r").lines()
  expect lines[22..] == [
    "Ctrl-N open or check the step  Ctrl-O skip it",
    "Enter arm  Ctrl-X execute  Esc back  Ctrl-D disarm  PgUp/Dn log  Ctrl-Q quit",
  ]
}

// A procedure's keys

test "Ctrl-N opens the step's form in place of any other, with the cursor after its last value" {
  var operator = Operator.new("OBC_SET_CLOCK second=2e1 day=7")
  _ = operator.press(
    each(
      "",
      "fire",
      "obc_ping\r",
      "obc_set_watchdog\r9\r",
      "cam_set_window\r1\r2\r3\r4",
      "{ctrl_n}{up}5",
      "{ctrl_n}{ctrl_a}",
    )
  )

  (records, has_pause) = (operator.app.mission.log.size, each(true, false))
  if has_pause {
    screen = operator.press(ctrl_n)
    expect screen.contains("│day    7 ") and screen.contains("│second 20 ")
    expect screen.contains("Enter send") and not screen.contains("REFUSED: ")
    expect operator.app.mission.log.size == records
  }

  _ = operator.press(if has_pause { "9\r" } else { "{ctrl_n}9\r" })
  expect operator.app.mission.log[records].event is :sent(1, "OBC_SET_CLOCK day=7 second=209", _)
}

test "the last field is in view, however many there are" {
  (dictionary, line) = long_command(255)
  var operator = Operator.new(line, dictionary)
  _ = operator.press(each("", "set\r", ctrl_n + up.repeat(30)))
  expect operator.press(ctrl_n).contains("│p254 254 ")
  expect operator.press("\r").contains("PROCEDURE ENDED: 1 done")
}

test "Ctrl-N and Ctrl-O do nothing after the last step, or without a procedure" {
  var operator = if each(true, false) { Operator.new("OBC_PING") } else { Operator.new() }
  _ = operator.press("\r\r{escape}obc_reboot\r\r{each("", escape)}")
  before = operator.render()
  expect before.text().contains("ARMED 10.0 s") and not before.text().contains("Ctrl-N")

  _ = operator.press(ctrl_n + ctrl_o)
  expect operator.render().runs() == before.runs()
}

test "Ctrl-N, Ctrl-O and the clock never arm or send anything" (moves: List<(Bool, Tenths)>) {
  var operator = Operator.new("OBC_PING\nOBC_REBOOT\nwait 1\ncheck mode safe\n".repeat(3))
  _ = operator.press("obc_reboot\r\r")
  for (skips, pause) in moves.first_items(20) {
    _ = operator.press(if skips { ctrl_o } else { ctrl_n })
    _ = operator.wait(pause * 100ms)
  }

  expect operator.sent().is_empty()
  expect operator.app.mission.log.count(record => record.event is :armed(_)) == 1
}

// Keep-alives

// Returns the rows of the log's panel, without the results that are beside it.
fn log_rows(screen: Str) -> List<Text> {
  screen.lines()[13..].map(row => copy row.cut_text("││").0)
}

test "a keep-alive shows in the log and among the results" {
  var operator = Operator.new(keep_alive: 1)
  _ = operator.press("")
  expect not operator.wait(950ms).contains("KEEP-ALIVE")

  screen = operator.wait(50ms)
  expect screen.contains("T+0:00:01 KEEP-ALIVE #1")
  expect screen.contains("│#1 OBC_PING") and screen.contains("│ ✓ acknowledged")
}

test "keep-alives leave the search, the form, the cursor and the arming as they were" {
  (first_keys, last_keys) = each(
    ("mode{down}{down}{left}", "\r\r"),
    ("obc_pg{left}", "in\r\r"),
    ("obc_set_clock\r13\r2{up}{left}", "2\r\r"),
    ("obc_set_watchdog\r9\r", "0\r"),
    ("obc_ping\r\r", "\r"),
    ("obc_reboot\r\r{escape}obc_reb", "\r{ctrl_x}"),
  )

  var operator = Operator.new(keep_alive: 1), without = Operator.new()
  _ = (operator.press(first_keys), without.press(first_keys))
  for _ in 0..3 {
    _ = (operator.wait(1s), without.wait(1s))

    // These rows have all that's above the log.
    (shown, expected) = (operator.render(), without.render())
    expect shown.runs()[..13] == expected.runs()[..13] and shown.cursor == expected.cursor
  }

  pings = if without.app.mission.countdown() is none { 3 } else { 0 }
  _ = (operator.press(last_keys), without.press(last_keys))
  expect operator.sent().size == without.sent().size + pings
  expect operator.order() == without.order()
  expect operator.app.mission.replies.last()?.outcome is some(:done(_))
}

test "a keep-alive doesn't move a log that's been scrolled back" {
  var operator = Operator.new(keep_alive: 1)
  _ = operator.press("obc_ping\r" + "\r".repeat(20))
  before = log_rows(operator.press(page_up.repeat(3)))
  expect before.any(row => row.contains("SENT")) and log_rows(operator.wait(1s)) == before
  expect operator.has_logged("KEEP-ALIVE #21")
}
