import /src/dictionary/dictionary { Dictionary }
import /src/dictionary/file
import ./keys { backspace, ctrl_d, ctrl_n, ctrl_u, ctrl_x, down, escape, up }
import ./view { Operator, long_command, with_burn_armed }

// Filling in a form

test "a command is chosen, and then sent" {
  var operator = Operator.new()
  expect operator.press("obc_ping\r").contains("No parameters") and operator.sent().is_empty()
  expect operator.press("\r").contains("DONE #1 OBC_PING: acknowledged")
  expect operator.press(escape).contains("Type part of a name")
}

test "the form shows each range, and only Enter in its last field sends a command" {
  var operator = Operator.new()
  screen = operator.press("obc_set_clock\r1\r2{up}\r{ctrl_x}")
  expect screen.contains("0 to 9999") and screen.contains("0 to 86399 s")
  expect operator.app.mission.log.is_empty()
  expect operator.press("\r").contains("SENT #1 OBC_SET_CLOCK day=1")
}

test "a long negative number keeps its sign in the form" {
  var operator = Operator.new()
  expect operator.press("mem_write_word\r4\r-1000000000").contains("value   -1000000000 ")
}

type Width = Int where 1 <= it <= 60

test "a field shows all that's in it, or else a mark" (name_width: Width, typed_width: Width) {
  dictionary = file.parse("0x1 | SET | any | |\n  {"n".repeat(name_width)} int 0..1")
  var operator = Operator.new(dictionary: dictionary)
  typed = "-" + "7".repeat(typed_width - 1)

  // It may have been longer a moment ago.
  extra = each(0, 30)
  _ = operator.press("\r{typed}{"8".repeat(extra)}")
  screen = operator.press(backspace.repeat(extra))
  row = screen.lines().first_where(line => line.starts_with("│n")) else panic("there's no field")

  // No value needs more than this.
  if typed_width <= "-0.000000002147483648".size {
    expect row.contains(" {typed} ") and not row.contains("…")
  } else {
    expect row.contains("…7777777777")
  }
}

test "a field's range is red just when its text would be refused" {
  (typed, is_red) = each(
    ("", false),
    ("10", false),
    ("3600", false),
    ("9", true),
    ("3601", true),
    ("30.5", true),
    ("x", true),
  )

  var operator = Operator.new()
  _ = operator.press("obc_set_watchdog\r{typed}")
  runs = operator.render().runs().flat_map(row => copy row)
  range = runs.first_where(run => run.text.contains("10 to 3600 s")) else panic("there's no range")
  expect (range.style == styles.bad) == is_red
}

// Refusals

test "a refusal is shown in the form, where the value can be put right" {
  var operator = Operator.new()
  _ = operator.press("mode_nominal\r\r{escape}mode_science\r\r{escape}cam_capture\r")
  expect operator.press("501{down}red\r").contains("REFUSED: exposure must be 0.05 to 500.00 ms")
  expect not operator.press("{up}{ctrl_u}50").contains("REFUSED: ")
  _ = operator.press("\r\r")
  expect operator.sent().last() == "CAM_CAPTURE"
}

test "a value that's too fine isn't armed, but trailing zeros don't count" {
  var operator = Operator.new()
  screen = operator.press("mode_nominal\r\r{escape}mode_maneuver\r\r{escape}fire\r1.55\raft\r")
  reason = "duration must be in steps of 0.1 s"
  expect operator.has_logged("REFUSED PROP_FIRE_THRUSTER duration=\"1.55\" nozzle=aft: {reason}")
  expect screen.contains("REFUSED: {reason}") and screen.contains("Nothing is armed")

  _ = operator.press("{up}{ctrl_u}1.50\r\r")
  expect operator.has_logged("ARMED PROP_FIRE_THRUSTER duration=1.5 nozzle=aft")
}

test "an int goes in steps of 1" {
  var operator = Operator.new()
  screen = operator.press("obc_set_watchdog\r30.5\r")
  expect screen.contains("REFUSED: timeout must be in steps of 1 s")

  _ = operator.press("{ctrl_u}30.0\r")
  expect operator.has_logged("SENT #1 OBC_SET_WATCHDOG timeout=30 [eb9000010006010000001e73a4eab6]")
}

test "a refusal for a number that's too fine ends at the step, if there's no unit" {
  var operator = Operator.new()
  _ = operator.press("adcs_magnetometer_x_calibrate\r0\r1.0005\r")
  expect operator.has_logged(
    `REFUSED ADCS_MAGNETOMETER_X_CALIBRATE offset=0 scale="1.0005": scale must be in steps of 0.001`
  )
}

test "the form and the log say what's wrong with a number" {
  (typed, logged, reason) = each(
    ("5 s", `"5 s"`, "offset must be a number, with no unit"),
    ("1,5", `"1,5"`, "offset must be a number, with no unit"),
    ("60.001", "60.001", "offset must be -60.000 to 60.000 s"),
    ("99999999999999999999999", `"99999999999999999999999"`, "offset must be -60.000 to 60.000 s"),
    ("", `""`, "offset must be -60.000 to 60.000 s"),
    ("60.0005", `"60.0005"`, "offset must be in steps of 0.001 s"),
  )

  var operator = Operator.new()
  expect operator.press("obc_adjust_clock\r{typed}\r").contains("REFUSED: {reason}")
  expect operator.has_logged("REFUSED OBC_ADJUST_CLOCK offset={logged}: {reason}")
}

test "executing a value that's too fine is refused as that, and cancels the arming" {
  var operator = with_burn_armed()
  expect operator.press("{up}{ctrl_u}1.55{ctrl_x}")
    .contains("REFUSED: duration must be in steps of 0.1 s")

  screen = operator.press("{ctrl_u}1.5{ctrl_x}")
  expect screen.contains("REFUSED: it's hazardous, and isn't armed")
  expect screen.contains("Fuel     120.0 g")
}

// Stray text

// What a terminal may send, and whether the operator typed any text in it.
table Input      | bytes: [u8]                | is_text: Bool {
  letter         | "x"                        | true
  capital        | "Q"                        | true
  digit          | "7"                        | true
  space          | " "                        | true
  wide_letter    | "界"                       | true
  latin_1_letter | [0xb5]                     | true
  paste          | "\x1b[200~ping\x1b[201~"   | true
  pasted_break   | "\x1b[200~\r\x1b[201~"     | true
  escape_o       | "\x1bO"                    | true
  escape_on      | "\x1bON"                   | true
  escape_obc     | "\x1bOBC"                  | true
  empty_paste    | "\x1b[200~\x1b[201~"       | false
  arrows         | "\x1b[A\x1bOB\x1b[C\x1bOD" | false
  word_left      | "\x1b[1;5D"                | false
  home_and_end   | "\x1b[H\x1b[F"             | false
  pages          | "\x1b[5~\x1b[6~"           | false
  tab            | "\t"                       | false
  back_tab       | "\x1b[Z"                   | false
  erasers        | "\x7f\x1b[3~\x15"          | false
  function_key   | "\x1bOP"                   | false
  keypad_middle  | "\x1b[E"                   | false
  window_focus   | "\x1b[O\x1b[I"             | false
}

// The bytes are read as the console reads them, and needn't be UTF-8.
fn Operator.input(edit self, input: Input) {
  var parser = tui.InputParser.new(100)
  parser.push(input.bytes)
  parser.flush()
  while parser.next_without_alt() is some(event) { @session.send_event(event) }
}

// Returns how each attempt ended: "sent", "armed" or the reason for its refusal.
fn Operator.answers(self) -> List<Text> {
  @app.mission.log.filter_map(record => match record.event {
    :sent(_, _, _) => "sent"
    :armed(_) => "armed"
    :refused(_, reason) => reason
    else => none
  })
}

// `pause` is the only gesture before which the screen is drawn, so the others come in bursts.
type Gesture = input(Input) | enter | execute | disarm | reopen | open_step | pause
type Gestures = List<Gesture> where it.size <= 20

// Makes the gestures in the form of a command that has no parameters, and checks how each attempt
// ends against README.md's rule on stray text.
fn check_attempts(gestures: [Gesture], is_hazardous: Bool, is_legal: Bool) {
  heading = "0x1 | GO | {if is_legal { "any" } else { "science" }} |"
  dictionary = file.parse("{heading} {if is_hazardous { "hazardous" } else { "" }} |")
  var operator = Operator.new("GO\n".repeat(30), dictionary), expected = List<Text>()
  var has_text = false, is_armed = false
  for gesture in [Gesture.open_step] + gestures {
    match gesture {
      :input(input) => operator.input(input)
      :enter => operator.session.send_keys("\r")
      :execute => operator.session.send_keys(ctrl_x)
      :disarm => operator.session.send_keys(ctrl_d)
      :reopen => operator.session.send_keys("{escape}go\r", uses_alt: false)
      :open_step => operator.session.send_keys(ctrl_n)
      :pause => _ = operator.wait(100ms)
    }

    if gesture is :input(input) and input.is_text { has_text = true }
    if gesture is :reopen | :open_step { has_text = false }
    if gesture is :disarm { is_armed = false }
    if gesture is :enter or (gesture is :execute and is_hazardous) {
      answer = if has_text {
        "it has no parameters, but text was typed"
      } else if not is_legal {
        "not allowed in safe mode, only in science"
      } else if gesture is :enter {
        if is_hazardous { "armed" } else { "sent" }
      } else {
        if is_armed { "sent" } else { "it's hazardous, and isn't armed" }
      }

      expected.push(answer)
      is_armed = answer == "armed"
    }
  }

  _ = operator.render()
  expect operator.answers() == expected
  expect (operator.app.mission.countdown() is not none) == is_armed
}

test "in a form with no parameters, all text stops every attempt, and no other key stops any" {
  input = Gesture.input(each(Input.all))
  (is_hazardous, is_legal) = each((false, true), (true, true), (true, false))
  gestures: List<Gesture> = [
    :enter,
    input,
    :execute,
    :enter,
    :pause,
    :execute,
    :reopen,
    input,
    :enter,
    :open_step,
    :enter,
  ]
  check_attempts(gestures, is_hazardous, is_legal)
}

test "stray text stops every attempt until the command is opened afresh" (gestures: Gestures) {
  check_attempts([Gesture.input(:letter)] + gestures + [Gesture.enter], each(true, false), true)
}

test "no built-in command goes out or is armed from a form in which a search was typed" {
  for entry in file.builtin().entries {
    if entry.is_retired { continue }

    var dictionary = Dictionary.new()
    dictionary.add(Entry { ..entry, modes: [:safe] })
    settings = entry.parameters.map(one => " {one.name}={one.write(one.low)}").join("")
    var operator = Operator.new(entry.name + settings, dictionary)
    _ = operator.press("{ctrl_n}{escape}OBC_PING\r\r{ctrl_x}")
    expect operator.answers().size >= 2
    expect not operator.answers().has("sent") and not operator.answers().has("armed")
  }
}

test "a form with fields keeps a letter, after any other key and on a screen of any size" {
  (dictionary, line) = long_command(each(1, 12))
  var operator = Operator.new(line, dictionary)
  operator.session.resize(each((80, 24), (10, 3)))
  _ = operator.press(ctrl_n)
  operator.input(each(Input.all))
  _ = operator.press("z" + "\r".repeat(12))
  expect operator.order() is some(order) and order.typed.any(text => text.contains("z"))
  expect operator.sent().is_empty()
}
