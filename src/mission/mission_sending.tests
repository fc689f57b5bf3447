import codec
import decimal
import /src/dictionary/dictionary { Entry }
import /src/dictionary/file

// Frames and their lines

test "a frame and its result are logged" {
  var mission = after_sending([])
  mission.send(typed("MODE_NOMINAL"), 3723s)
  expect mission.craft.mode == :nominal
  expect mission.lines() == [
    "T+1:02:03 SENT #1 MODE_NOMINAL [eb90000101030013fe6541]",
    "T+1:02:03 DONE #1 MODE_NOMINAL: in nominal mode",
  ]
}

test "a record has the exact time of its order, and its line has the second that had begun" {
  var mission = after_sending([])
  mission.send(typed("OBC_PING"), 1999ms)
  expect mission.log.map(record => record.time) == [1999ms, 1999ms]
  expect mission.lines()[0].starts_with("T+0:00:01 ")
}

const brackets = ascii_set("[]")

// This reads the line as a person would, with README.md's table, and with none of the program's
// code.
test "a SENT line's number and words are what its bytes say, for every built-in command" {
  is_low = each(true, false)
  var dictionary = Dictionary.new()
  for entry in file.builtin().entries {
    dictionary.add(Entry { ..entry, modes: Mode.all, is_retired: false })
  }

  var mission = Mission.new(dictionary)
  for entry in dictionary.entries {
    values = entry.parameters.map(
      each_one => each_one.write(if is_low { each_one.low } else { each_one.high })
    )
    order = Order { entry, typed: values }
    if entry.is_hazardous { mission.arm(order, 0s) }
    mission.send(order, 0s)
    line = mission.log[mission.log.size - 2].line()
    words = line.words().list()
    bytes =
      codec.from_hex(words[words.size - 1].trim_chars(brackets)) else panic("{line} has no bytes")

    expect words[1] == "SENT" and words[2] == "#{bytes.be16(2) else panic("it's too short")}"
    expect words[3] == entry.name and bytes.be16(4) == entry.opcode
    expect words.size == 5 + entry.parameters.size and Int(bytes[6]) == entry.parameters.size
    for at, parameter in entry.parameters {
      (name, some(value)) = words[4 + at].cut('=') else panic("{line} lacks a value")
      count = match parameter.notation {
        :number(_, _) => value.replace(".", "").to_int()
        :choice(names) => names.find_where(choice => choice == value)
      }

      expect name == parameter.name
        and count == bytes.be32(7 + 4 * at).map(bits => Int(i32.wrap(bits)))
    }
  }
}

test "a command that fails on board is logged as that" {
  mission = after_sending(["MODE_NOMINAL", "MODE_SCIENCE", "CAM_CAPTURE 2 Red"])
  expect mission.lines()[4].contains("SENT #3 CAM_CAPTURE exposure=2.00 filter=red [")
  expect mission.last_line() == "FAILED #3 CAM_CAPTURE: the camera is off"
}

test "frames are numbered from 1 to 65535, and then from 0, and a refusal takes no number" {
  var mission = after_sending(["OBC_REBOOT"])
  ping = typed("OBC_PING")
  for expected in List.filled_by(65535, at => at + 1) + [0, 1] {
    mission.send(ping, 0s)
    expect mission.log[mission.log.size - 2].event is :sent(sequence, _, bytes)
      and sequence == expected
      and frame.decode(bytes).sequence == expected
    expect mission.replies.last()?.sequence == u16(expected)
  }
}

// Refusals

test "a refusal is logged with its reason, and nothing is sent" {
  (line, expected) = each(
    ("MODE_MANEUVER", "MODE_MANEUVER: not allowed in science mode, only in nominal"),
    (
      "CAM_CAPTURE 500.01 red",
      "CAM_CAPTURE exposure=500.01 filter=red: exposure must be 0.05 to 500.00 ms",
    ),
    (
      "CAM_CAPTURE 1 \x07",
      `CAM_CAPTURE exposure=1.00 filter="\u0007": filter must be clear/red/green/blue/infrared`,
    ),
    ("OBC_REBOOT", "OBC_REBOOT: it's hazardous, and isn't armed"),
    ("MODE_GROUND_TEST", "MODE_GROUND_TEST: it's retired"),
  )

  var mission = after_sending(["MODE_NOMINAL", "MODE_SCIENCE"])
  mission.send(typed(line), 0s)
  expect mission.last_line() == "REFUSED {expected}" and mission.replies.size == 2
}

test "the mode is the one that the craft has fallen back to, though nobody was watching" {
  var mission = after_sending(["MODE_NOMINAL", "MODE_SCIENCE", "COMM_TRANSMITTER_ON"])
  mission.send(typed("CAM_POWER_ON"), 200s)
  expect mission.lines()[6..] == [
    "T+0:03:20 ALERT the battery ran low at T+0:03:01, so the craft is in safe mode",
    "T+0:03:20 REFUSED CAM_POWER_ON: not allowed in safe mode, only in nominal/science",
  ]
}

test "text that isn't a value is named first, then the mode, and then a value that's out of range" {
  (line, reason) = each(
    ("ADCS_MAGNETOMETER_X_CALIBRATE 5001 1.0005", "scale must be in steps of 0.001"),
    ("ADCS_MAGNETOMETER_X_CALIBRATE x 1.0005", "offset must be a number, with no unit"),
    ("ADCS_MAGNETOMETER_X_CALIBRATE 5001 2", "offset must be -5000 to 5000 nT"),
    ("ADCS_MAGNETOMETER_X_CALIBRATE 5000 2", "scale must be 0.900 to 1.100"),
    ("PROP_FIRE_THRUSTER 1.55 aft", "duration must be in steps of 0.1 s"),
    ("PROP_FIRE_THRUSTER 1e30 aft", "duration must be 0.1 to 30.0 s"),
    ("PROP_FIRE_THRUSTER 31 1.55", "nozzle must be fore/aft"),
    ("PROP_FIRE_THRUSTER 31 aft", "not allowed in safe mode, only in maneuver"),
  )

  expect after_sending([line]).last_line().ends_with(": {reason}")
}

// Numbers, however they're spelled

// Where a drawn number lies, counted in its parameter's last place.
type Position = near_low(Nudge) | near_high(Nudge) | anywhere(i128)
type Nudge = Int where -2 <= it <= 2

// One of the many ways to write a number. With an exponent, the point moves to make up for it.
data Spelling { exponent: Exponent?, exponent_width: Padding, zeros: Padding, has_plus: Bool }

type Exponent = Int where -1100 <= it <= 1100
type Padding = Int where 0 <= it <= 4

// Writes the number that has these digits, of which the last `places` come after the point.
fn Spelling.write(self, is_negative: Bool, digits: Str, places: Int) -> Text {
  shift = places + (@exponent else 0)
  padded = "0".repeat(max(shift - digits.size, 0) + @zeros) + digits + "0".repeat(max(-shift, 0))
  point = padded.size - max(shift, 0)
  sign = if is_negative { "-" } else if @has_plus { "+" } else { "" }
  fraction = padded[point..] + "0".repeat(@zeros)
  plain = "{sign}{padded[..point]}{if fraction.is_empty() { "" } else { "." }}{fraction}"

  exponent = @exponent else return plain
  "{plain}e{if exponent < 0 { "-" } else { "" }}{@exponent_digits()}"
}

fn Spelling.exponent_digits(self) -> Text {
  if @exponent is some(exponent) { exponent.abs().zero_pad(@exponent_width) } else { "" }
}

type Action = send | arm | execute

// Returns the mission once the text has been given to a command whose one parameter is `n`.
fn after_typing(text: Str, definition: Str, action: Action) -> Mission {
  flags = if action == :send { "" } else { "hazardous" }
  var mission = Mission.new(file.parse("0x1 | SET | any | {flags} |\n  n {definition}"))
  order = Order { entry: mission.dictionary.entries[0], typed: [text] }
  if action != :send { mission.arm(order, 0s) }
  if action != :arm { mission.send(order, 0s) }
  mission
}

// The text is built from a known number, so what's true of it is known without reading it back.
// `finer` has the digits that go beyond the parameter's last place.
test "a number goes out exactly as typed, or is refused for a condition that it breaks" (
  places: decimal.Places,
  bounds: (i32, i32),
  position: Position,
  finer: u8,
  spelling: Spelling,
  has_unit: Bool,
  action: Action,
) {
  (low, high) = (min(bounds.0, bounds.1), max(bounds.0, bounds.1))
  (low_text, high_text) = (decimal.text(low, places), decimal.text(high, places))
  unit = if has_unit { " m per s" } else { "" }
  definition = "{if places == 0 { "int" } else { "decimal" }} {low_text}..{high_text}{unit}"
  step = if places == 0 { "1" } else { "0.{"0".repeat(places - 1)}1" }

  count: i128 = match position {
    :near_low(nudge) => low + nudge
    :near_high(nudge) => high + nudge
    :anywhere(any_count) => any_count
  }

  extra_digits = each("", "{finer}")
  slip = each("", " s", ",5")
  digits = "{count}".trim_prefix("-") + extra_digits
  text = spelling.write(count < 0, digits, places + extra_digits.size) + slip
  mission = after_typing(text, definition, action)

  broken: Text? = if not slip.is_empty() {
    "be a number, with no unit"
  } else if not extra_digits.is_empty() and finer != 0 {
    "be in steps of {step}{unit}"
  } else if count < low or count > high {
    "be {low_text} to {high_text}{unit}"
  } else if spelling.exponent_digits().size > 3 {
    "have an exponent of at most 3 digits"
  } else {
    none
  }

  if broken is some(condition) {
    expect mission.log[mission.log.size - 1].event is :refused(_, reason)
      and reason == "n must {condition}"
    expect mission.replies.is_empty() and mission.countdown() is none
  } else if action == :arm {
    expect mission.gate.armed?.command == Command { opcode: 1, values: [i32(count)] }
  } else {
    expect mission.log[mission.log.size - 2].event is :sent(_, _, bytes)
      and frame.decode(bytes).command == Command { opcode: 1, values: [i32(count)] }
  }
}
