import codec
import decimal
import /src/dictionary/dictionary { Entry }
import /src/dictionary/file
import ./procedure_file

// Makes an order from a name and values, with spaces between them.
fn typed(line: Str) -> Order {
  words = line.words().map(word => copy word)
  entries = file.builtin().entries
  entry = entries.first_where(entry => entry.name == words[0]) else panic("there's no {line}")
  Order { entry, typed: copy words[1..] }
}

fn Mission.lines(self) -> List<Text> { @log.map(record => record.line()) }
fn Mission.last_line(self) -> Text { @log[@log.size - 1].event.line() }

// Returns a mission that has sent these commands at its start.
fn after_sending(lines: [Str]) -> Mission {
  var mission = Mission.new(file.builtin())
  for line in lines { mission.send(typed(line), 0s) }
  mission
}

test "a frame and its result are logged" {
  var mission = after_sending([])
  mission.send(typed("MODE_NOMINAL"), 3723s)
  expect mission.craft.mode == :nominal
  expect mission.lines() == [
    "T+1:02:03 SENT #1 MODE_NOMINAL [eb90000101030013fe6541]",
    "T+1:02:03 DONE #1 MODE_NOMINAL: in nominal mode",
  ]
}

test "a record has the exact time of its order, and its line has the second that had begun" {
  var mission = after_sending([])
  mission.send(typed("OBC_PING"), 1999ms)
  expect mission.log.map(record => record.time) == [1999ms, 1999ms]
  expect mission.lines()[0].starts_with("T+0:00:01 ")
}

const brackets = ascii_set("[]")

// This reads the line as a person would, with README.md's table, and with none of the program's
// code.
test "a SENT line's number and words are what its bytes say, for every built-in command" {
  is_low = each(true, false)
  var dictionary = Dictionary.new()
  for entry in file.builtin().entries {
    dictionary.add(Entry { ..entry, modes: Mode.all, is_retired: false })
  }

  var mission = Mission.new(dictionary)
  for entry in dictionary.entries {
    values = entry.parameters.map(
      each_one => each_one.write(if is_low { each_one.low } else { each_one.high })
    )
    order = Order { entry, typed: values }
    if entry.is_hazardous { mission.arm(order, 0s) }
    mission.send(order, 0s)
    line = mission.log[mission.log.size - 2].line()
    words = line.words().list()
    bytes =
      codec.from_hex(words[words.size - 1].trim_chars(brackets)) else panic("{line} has no bytes")

    expect words[1] == "SENT" and words[2] == "#{bytes.be16(2) else panic("it's too short")}"
    expect words[3] == entry.name and bytes.be16(4) == entry.opcode
    expect words.size == 5 + entry.parameters.size and Int(bytes[6]) == entry.parameters.size
    for at, parameter in entry.parameters {
      (name, some(value)) = words[4 + at].cut('=') else panic("{line} lacks a value")
      count = match parameter.notation {
        :number(_, _) => value.replace(".", "").to_int()
        :choice(names) => names.find_where(choice => choice == value)
      }

      expect name == parameter.name
        and count == bytes.be32(7 + 4 * at).map(bits => Int(i32.wrap(bits)))
    }
  }
}

test "a command that fails on board is logged as that" {
  mission = after_sending(["MODE_NOMINAL", "MODE_SCIENCE", "CAM_CAPTURE 2 Red"])
  expect mission.lines()[4].contains("SENT #3 CAM_CAPTURE exposure=2.00 filter=red [")
  expect mission.last_line() == "FAILED #3 CAM_CAPTURE: the camera is off"
}

test "a refusal is logged with its reason, and nothing is sent" {
  (line, expected) = each(
    ("MODE_MANEUVER", "MODE_MANEUVER: not allowed in science mode, only in nominal"),
    (
      "CAM_CAPTURE 500.01 red",
      "CAM_CAPTURE exposure=500.01 filter=red: exposure must be 0.05 to 500.00 ms",
    ),
    (
      "CAM_CAPTURE 1 \x07",
      `CAM_CAPTURE exposure=1.00 filter="\u0007": filter must be clear/red/green/blue/infrared`,
    ),
    ("OBC_REBOOT", "OBC_REBOOT: it's hazardous, and isn't armed"),
    ("MODE_GROUND_TEST", "MODE_GROUND_TEST: it's retired"),
  )

  var mission = after_sending(["MODE_NOMINAL", "MODE_SCIENCE"])
  mission.send(typed(line), 0s)
  expect mission.last_line() == "REFUSED {expected}" and mission.replies.size == 2
}

test "the mode is the one that the craft has fallen back to, though nobody was watching" {
  var mission = after_sending(["MODE_NOMINAL", "MODE_SCIENCE", "COMM_TRANSMITTER_ON"])
  mission.send(typed("CAM_POWER_ON"), 200s)
  expect mission.lines()[6..] == [
    "T+0:03:20 ALERT the battery ran low at T+0:03:01, so the craft is in safe mode",
    "T+0:03:20 REFUSED CAM_POWER_ON: not allowed in safe mode, only in nominal/science",
  ]
}

test "frames are numbered from 1 to 65535, and then from 0, and a refusal takes no number" {
  var mission = after_sending(["OBC_REBOOT"])
  ping = typed("OBC_PING")
  for expected in List.filled_by(65535, at => at + 1) + [0, 1] {
    mission.send(ping, 0s)
    expect mission.log[mission.log.size - 2].event is :sent(sequence, _, bytes)
      and sequence == expected
      and frame.decode(bytes).sequence == expected
    expect mission.replies.last()?.sequence == u16(expected)
  }
}

const burn = "PROP_FIRE_THRUSTER 1.5 aft"
const burn_summary = "PROP_FIRE_THRUSTER duration=1.5 nozzle=aft"

// Returns a mission that armed the burn at its start.
fn armed_mission() -> Mission {
  var mission = after_sending(["MODE_NOMINAL", "MODE_MANEUVER"])
  mission.arm(typed(burn), 0s)
  mission
}

test "an armed burn fires, however its values are spelled" {
  var mission = armed_mission()
  expect mission.last_line() == "ARMED {burn_summary}"
  mission.advance(4s)
  expect mission.countdown() == (burn_summary, 6s)

  mission.send(typed("PROP_FIRE_THRUSTER 1.50 AFT"), 9s)
  mission.advance(20s)
  expect mission.last_line() == "DONE #3 PROP_FIRE_THRUSTER: fired for 1.5s"
  expect not mission.lines().any(line => line.contains("DISARMED"))
}

test "a closed window is logged once, and is the reason for a late refusal" {
  var mission = armed_mission()
  mission.advance(10s)
  mission.send(typed(burn), 11s)
  expect mission.lines()[5..] == [
    "T+0:00:10 DISARMED {burn_summary}: the window closed",
    "T+0:00:11 REFUSED {burn_summary}: the 10s arming window has closed",
  ]
}

test "any other command cancels the arming, even one that can't be read" {
  var mission = armed_mission()
  other = typed(each("OBC_PING", "OBC_REBOOT", "PROP_FIRE_THRUSTER 1.6 aft", "CAM_CAPTURE x y"))
  arms_other = each(false, true)
  if arms_other { mission.arm(other, 1s) } else { mission.send(other, 1s) }
  expect mission.lines()[5] == "T+0:00:01 DISARMED {burn_summary}: another command came in between"

  mission.send(typed(burn), 2s)
  has_other_burn = arms_other and other.entry.name == "PROP_FIRE_THRUSTER"
  reason = if has_other_burn {
    "it was armed with different values"
  } else {
    "it's hazardous, and isn't armed"
  }

  expect mission.last_line() == "REFUSED {burn_summary}: {reason}"
}

test "arming the same command again isn't logged as another command" {
  var mission = armed_mission()
  mission.arm(typed("PROP_FIRE_THRUSTER 1.50 AFT"), 1s)
  expect mission.lines()[5..] == [
    "T+0:00:01 DISARMED {burn_summary}: the operator asked to arm it again",
    "T+0:00:01 ARMED {burn_summary}",
  ]
}

test "an order with stray text isn't logged as another command, if it names the armed one" {
  var mission = after_sending([])
  mission.arm(typed("OBC_REBOOT"), 0s)
  order = Order { ..typed("OBC_REBOOT"), has_stray_text: true }
  is_arming = each(true, false)
  if is_arming { mission.arm(order, 1s) } else { mission.send(order, 1s) }

  cause = if is_arming { "the operator asked to arm it again" } else { "its execution was refused" }
  expect mission.lines()[1] == "T+0:00:01 DISARMED OBC_REBOOT: {cause}"
}

test "the operator can disarm" {
  var mission = armed_mission()
  mission.disarm(1s)
  expect mission.last_line() == "DISARMED {burn_summary}: the operator disarmed it"
  mission.send(typed(burn), 2s)
  expect mission.craft.propellant_text() == "120.0 g"
}

test "a burn is refused if the craft falls back to safe mode inside the window" {
  var mission = after_sending(["MODE_NOMINAL", "MODE_MANEUVER", "COMM_TRANSMITTER_ON"])
  mission.arm(typed(burn), 160s)
  mission.send(typed(burn), 169s)
  expect mission.lines()[8..] == [
    "T+0:02:49 DISARMED {burn_summary}: its execution was refused",
    "T+0:02:49 REFUSED {burn_summary}: not allowed in safe mode, only in maneuver",
  ]
}

// The model's own account of a few orders. `modes` are those in which the order is legal as typed.
table Sample     | line: Str                     | modes: Str                       | is_hazardous: Bool {
  short_burn     | "PROP_FIRE_THRUSTER 0.1 aft"  | "maneuver"                       | true
  long_burn      | "PROP_FIRE_THRUSTER 30 aft"   | "maneuver"                       | true
  excessive_burn | "PROP_FIRE_THRUSTER 30.1 aft" | ""                               | true
  garbled_burn   | "PROP_FIRE_THRUSTER x aft"    | ""                               | true
  boom           | "DEPLOY_BOOM"                 | "nominal"                        | true
  nominal        | "MODE_NOMINAL"                | "safe detumble science maneuver" | false
  maneuver       | "MODE_MANEUVER"               | "nominal"                        | false
}

// Each step comes after a pause. `repeat` sends the order of the step before.
type Move = arm(Sample) | send(Sample) | repeat
type Pause = Int where 0 <= it <= 12

test "exactly the frames that the spec allows go out" (steps: List<(Pause, Move)>) {
  var mission = after_sending(["MODE_NOMINAL", "MODE_MANEUVER"]), now = 0s
  var previous = Sample.short_burn, was_armed = false
  for (pause, step) in steps {
    now += pause * 1s
    mission.advance(now)
    sample = match step {
      :arm(chosen) | :send(chosen) => chosen
      :repeat => previous
    }

    is_legal = sample.modes.contains(mission.craft.mode.name)
    is_armed = was_armed and previous == sample and pause < 10
    frames_before = mission.replies.size

    if step is :arm(_) {
      mission.arm(typed(sample.line), now)
    } else {
      mission.send(typed(sample.line), now)
    }

    goes_out = step is not :arm(_) and is_legal and (is_armed or not sample.is_hazardous)
    was_armed = step is :arm(_) and is_legal and sample.is_hazardous
    previous = sample
    expect mission.replies.size == frames_before + (if goes_out { 1 } else { 0 })
    expect (mission.countdown() is not none) == was_armed
    expect mission.last_line().starts_with("REFUSED") == not (goes_out or was_armed)
  }
}

test "each arming ends in its own frame, or in one line with the true cause" (
  steps: List<(Pause, Sample, Bool)>,
) {
  var mission = after_sending(["MODE_NOMINAL", "MODE_MANEUVER"]), now = 0s
  var armed: Sample? = Sample.short_burn
  mission.arm(typed(Sample.short_burn.line), now)
  for (pause, sample, is_arming) in steps {
    now += pause * 1s
    (old_lines, old_frames) = (mission.log.size, mission.replies.size)
    if is_arming {
      mission.arm(typed(sample.line), now)
    } else {
      mission.send(typed(sample.line), now)
    }

    var expected = List<Text>()
    if armed is some(earlier) {
      start = "DISARMED {typed(earlier.line).summary()}"
      if pause >= 10 {
        expected.push("{start}: the window closed")
      } else if sample != earlier {
        expected.push("{start}: another command came in between")
      } else if is_arming {
        expected.push("{start}: the operator asked to arm it again")
      } else if mission.replies.size == old_frames {
        expected.push("{start}: its execution was refused")
      }
    }

    lines = mission.log[old_lines..].map(record => record.event.line())
    expect lines.filter(line => line.starts_with("DISARMED")) == expected
    armed = if mission.last_line().starts_with("ARMED") { sample } else { none }
  }
}

test "text that isn't a value is named first, then the mode, and then a value that's out of range" {
  (line, reason) = each(
    ("ADCS_MAGNETOMETER_X_CALIBRATE 5001 1.0005", "scale must be in steps of 0.001"),
    ("ADCS_MAGNETOMETER_X_CALIBRATE x 1.0005", "offset must be a number, with no unit"),
    ("ADCS_MAGNETOMETER_X_CALIBRATE 5001 2", "offset must be -5000 to 5000 nT"),
    ("ADCS_MAGNETOMETER_X_CALIBRATE 5000 2", "scale must be 0.900 to 1.100"),
    ("PROP_FIRE_THRUSTER 1.55 aft", "duration must be in steps of 0.1 s"),
    ("PROP_FIRE_THRUSTER 1e30 aft", "duration must be 0.1 to 30.0 s"),
    ("PROP_FIRE_THRUSTER 31 1.55", "nozzle must be fore/aft"),
    ("PROP_FIRE_THRUSTER 31 aft", "not allowed in safe mode, only in maneuver"),
  )

  expect after_sending([line]).last_line().ends_with(": {reason}")
}

// Where a drawn number lies, counted in its parameter's last place.
type Position = near_low(Nudge) | near_high(Nudge) | anywhere(i128)
type Nudge = Int where -2 <= it <= 2

// One of the many ways to write a number. With an exponent, the point moves to make up for it.
data Spelling { exponent: Exponent?, exponent_width: Padding, zeros: Padding, has_plus: Bool }
type Exponent = Int where -1100 <= it <= 1100
type Padding = Int where 0 <= it <= 4

// Writes the number that has these digits, of which the last `places` come after the point.
fn Spelling.write(self, is_negative: Bool, digits: Str, places: Int) -> Text {
  shift = places + (@exponent else 0)
  padded = "0".repeat(max(shift - digits.size, 0) + @zeros) + digits + "0".repeat(max(-shift, 0))
  point = padded.size - max(shift, 0)
  sign = if is_negative { "-" } else if @has_plus { "+" } else { "" }
  fraction = padded[point..] + "0".repeat(@zeros)
  plain = "{sign}{padded[..point]}{if fraction.is_empty() { "" } else { "." }}{fraction}"

  exponent = @exponent else return plain
  "{plain}e{if exponent < 0 { "-" } else { "" }}{@exponent_digits()}"
}

fn Spelling.exponent_digits(self) -> Text {
  if @exponent is some(exponent) { exponent.abs().zero_pad(@exponent_width) } else { "" }
}

// Returns the mission once the text has been given to a command whose one parameter is `n`.
fn after_typing(text: Str, definition: Str, action: Action) -> Mission {
  flags = if action == :send { "" } else { "hazardous" }
  var mission = Mission.new(file.parse("0x1 | SET | any | {flags} |\n  n {definition}"))
  order = Order { entry: mission.dictionary.entries[0], typed: [text] }
  if action != :send { mission.arm(order, 0s) }
  if action != :arm { mission.send(order, 0s) }
  mission
}

type Action = send | arm | execute

// The text is built from a known number, so what's true of it is known without reading it back.
// `finer` has the digits that go beyond the parameter's last place.
test "a number goes out exactly as typed, or is refused for a condition that it breaks" (
  places: decimal.Places,
  bounds: (i32, i32),
  position: Position,
  finer: u8,
  spelling: Spelling,
  has_unit: Bool,
  action: Action,
) {
  (low, high) = (min(bounds.0, bounds.1), max(bounds.0, bounds.1))
  (low_text, high_text) = (decimal.text(low, places), decimal.text(high, places))
  unit = if has_unit { " m per s" } else { "" }
  definition = "{if places == 0 { "int" } else { "decimal" }} {low_text}..{high_text}{unit}"
  step = if places == 0 { "1" } else { "0.{"0".repeat(places - 1)}1" }

  count: i128 = match position {
    :near_low(nudge) => low + nudge
    :near_high(nudge) => high + nudge
    :anywhere(any_count) => any_count
  }

  extra_digits = each("", "{finer}")
  slip = each("", " s", ",5")
  digits = "{count}".trim_prefix("-") + extra_digits
  text = spelling.write(count < 0, digits, places + extra_digits.size) + slip
  mission = after_typing(text, definition, action)

  broken: Text? = if not slip.is_empty() {
    "be a number, with no unit"
  } else if not extra_digits.is_empty() and finer != 0 {
    "be in steps of {step}{unit}"
  } else if count < low or count > high {
    "be {low_text} to {high_text}{unit}"
  } else if spelling.exponent_digits().size > 3 {
    "have an exponent of at most 3 digits"
  } else {
    none
  }

  if broken is some(condition) {
    expect mission.log[mission.log.size - 1].event is :refused(_, reason)
      and reason == "n must {condition}"
    expect mission.replies.is_empty() and mission.countdown() is none
  } else if action == :arm {
    expect mission.gate.armed?.command == Command { opcode: 1, values: [i32(count)] }
  } else {
    expect mission.log[mission.log.size - 2].event is :sent(_, _, bytes)
      and frame.decode(bytes).command == Command { opcode: 1, values: [i32(count)] }
  }
}

fn following(procedure: Str) -> Mission {
  Mission.new(file.builtin(), procedure_file.parse(procedure, file.builtin()))
}

// Returns the log's lines, without their times or the frames that were sent.
fn Mission.debrief(self) -> List<Text> {
  @log.map(record => record.event.line()).filter(line => not line.starts_with("SENT"))
}

test "a step is done by its own command and values, and any other frame is off-procedure" {
  var mission = following("OBC_SET_WATCHDOG timeout=30\nOBC_PING")
  for line in ["OBC_PING", "OBC_SET_WATCHDOG 300", "OBC_SET_WATCHDOG 3e1", "OBC_PING", "OBC_PING"] {
    mission.send(typed(line), 0s)
    expect mission.verdict() is some(:replied(reply)) and reply == mission.replies.last()
  }

  mission.end(0s)
  expect mission.debrief() == [
    "DONE #1 OBC_PING: acknowledged",
    "OFF-PROCEDURE #1 OBC_PING",
    "DONE #2 OBC_SET_WATCHDOG: acknowledged",
    "OFF-PROCEDURE #2 OBC_SET_WATCHDOG",
    "DONE #3 OBC_SET_WATCHDOG: acknowledged",
    "STEP 1 DONE OBC_SET_WATCHDOG timeout=30",
    "DONE #4 OBC_PING: acknowledged",
    "STEP 2 DONE OBC_PING",
    "PROCEDURE ENDED: 2 done, 0 skipped, 0 left, 2 off-procedure",
    "DONE #5 OBC_PING: acknowledged",
  ]
}

test "a step stays current if it's refused or fails, and another frame that fails is marked" {
  var mission = following("CAM_CAPTURE_TEST_PATTERN")
  capture = "CAM_CAPTURE_TEST_PATTERN"
  for line in [capture, "CAM_POWER_ON", "MODE_NOMINAL", capture, "COMM_DOWNLINK_IMAGES"] {
    mission.send(typed(line), 0s)
  }

  expect mission.procedure.number() == 1
    and mission.debrief()[2..] == [
      "DONE #1 MODE_NOMINAL: in nominal mode",
      "OFF-PROCEDURE #1 MODE_NOMINAL",
      "FAILED #2 CAM_CAPTURE_TEST_PATTERN: the camera is off",
      "FAILED #3 COMM_DOWNLINK_IMAGES: the antenna is stowed",
      "OFF-PROCEDURE #3 COMM_DOWNLINK_IMAGES",
    ]
}

test "arming doesn't do a step, and the session's end gives the counts once" {
  var mission = following("OBC_REBOOT\nOBC_PING")
  mission.arm(typed("OBC_REBOOT"), 0s)
  mission.end(0s)
  mission.end(0s)
  expect mission.debrief() == [
    "ARMED OBC_REBOOT",
    "DISARMED OBC_REBOOT: the session ended",
    "PROCEDURE ENDED: 0 done, 0 skipped, 2 left, 0 off-procedure",
  ]
}

test "a check tests the craft as it is at that moment, though nobody was watching" {
  var mission = following("check mode science\ncheck mode science\ncheck battery 20")
  for line in ["MODE_NOMINAL", "MODE_SCIENCE", "COMM_TRANSMITTER_ON"] {
    mission.send(typed(line), 0s)
  }

  expect mission.try_step(180s) is none and mission.try_step(181s) is none
  mission.skip_step(181s)
  expect mission.try_step(181s) is none and mission.try_step(200s) is none
  expect mission.debrief()[6..] == [
    "STEP 1 DONE check mode science",
    "ALERT the battery ran low at T+0:03:01, so the craft is in safe mode",
    "STEP 2 NOT MET check mode science: the craft is in safe mode",
    "STEP 2 SKIPPED check mode science",
    "STEP 3 NOT MET check battery 20: the battery is at 19%",
    "STEP 3 DONE check battery 20",
    "PROCEDURE ENDED: 2 done, 1 skipped, 0 left, 3 off-procedure",
  ]
}

test "trying a step leaves an arming, and skipping one disarms, until the procedure has ended" {
  var mission = following("check mode safe\nOBC_REBOOT")
  mission.arm(typed("OBC_REBOOT"), 0s)
  expect mission.try_step(1s) is none and mission.try_step(1s) == typed("OBC_REBOOT")
  expect mission.countdown() == ("OBC_REBOOT", 9s)

  mission.skip_step(2s)
  mission.arm(typed("OBC_REBOOT"), 3s)
  mission.skip_step(4s)
  expect mission.try_step(4s) is none and mission.countdown() == ("OBC_REBOOT", 9s)
  expect mission.debrief() == [
    "ARMED OBC_REBOOT",
    "STEP 1 DONE check mode safe",
    "DISARMED OBC_REBOOT: the operator disarmed it",
    "STEP 2 SKIPPED OBC_REBOOT",
    "PROCEDURE ENDED: 1 done, 1 skipped, 0 left, 0 off-procedure",
    "ARMED OBC_REBOOT",
  ]
}

test "a wait runs from when it becomes current, and a frame counts for the step at its own time" {
  var mission = following("OBC_PING\nwait 2\nOBC_PING")
  for time in [3s, 5s - 1us, 5s] { mission.send(typed("OBC_PING"), time) }
  expect mission.debrief()[3..7] == [
    "OFF-PROCEDURE #2 OBC_PING",
    "STEP 2 DONE wait 2",
    "DONE #3 OBC_PING: acknowledged",
    "STEP 3 DONE OBC_PING",
  ]
}

test "waits that ran out unnoticed are logged with their own times, even at the session's end" {
  var mission = following("wait 2\nwait 3\nwait 86400")
  mission.arm(typed("OBC_REBOOT"), 0s)
  mission.end(1h)
  expect mission.lines()[1..] == [
    "T+0:00:02 STEP 1 DONE wait 2",
    "T+0:00:05 STEP 2 DONE wait 3",
    "T+1:00:00 DISARMED OBC_REBOOT: the window closed",
    "T+1:00:00 PROCEDURE ENDED: 2 done, 0 skipped, 1 left, 0 off-procedure",
  ]
}

// The model's own account of a few steps.
table Written | text: Str {
  ping        | "OBC_PING"
  nominal     | "MODE_NOMINAL"
  antenna     | "DEPLOY_ANTENNA"
  watchdog    | "OBC_SET_WATCHDOG timeout=10"
  wait        | "wait 2"
  is_safe     | "check mode safe"
  is_charged  | "check battery 80"
}

// What an operator can do. `arm`, `execute` and `fire` are for the antenna, and `fire` does both of
// the others at once. It fails on board the second time.
type Act =
  | ping
  | nominal
  | watchdog
  | other_watchdog
  | refused
  | arm
  | execute
  | fire
  | disarm
  | try_step
  | skip
  | idle

fn Mission.act(edit self, act: Act, now: Duration) {
  match act {
    :ping => @send(typed("OBC_PING"), now)
    :nominal => @send(typed("MODE_NOMINAL"), now)
    :watchdog => @send(typed("OBC_SET_WATCHDOG 10.0"), now)
    :other_watchdog => @send(typed("OBC_SET_WATCHDOG 100"), now)
    :refused => @send(typed("OBC_SET_WATCHDOG 9"), now)
    :arm => @arm(typed("DEPLOY_ANTENNA"), now)
    :execute => @send(typed("DEPLOY_ANTENNA"), now)
    :fire => {
      @act(:arm, now)
      @act(:execute, now)
    }
    :disarm => @disarm(now)
    :try_step => _ = @try_step(now)
    :skip => @skip_step(now)
    :idle => {}
  }
}

type HalfSeconds = Int where 0 <= it <= 9

// What README.md says of a procedure, followed from the frames' lines and the craft's panel.
type Debriefer {
  left: List<Written>,
  lines: List<Text> = [],
  done: Int = 0,
  skipped: Int = 0,
  off_procedure: Int = 0,
  waited: Int = 0,
}

fn Debriefer.note(edit self, what: Str, reason: Str = "") {
  @lines.push("STEP {@done + @skipped + 1} {what} {@left[0].text}{reason}")
}

fn Debriefer.sum_up(edit self) {
  counts = "{@done} done, {@skipped} skipped, {@left.size} left, {@off_procedure} off-procedure"
  @lines.push("PROCEDURE ENDED: {counts}")
}

fn Debriefer.end_step(edit self, is_done: Bool) {
  @note(if is_done { "DONE" } else { "SKIPPED" })
  if is_done { @done += 1 } else { @skipped += 1 }
  _ = @left.remove(0)
  @waited = 0
  if @left.is_empty() { @sum_up() }
}

fn Debriefer.pass_half_second(edit self) {
  @waited += 1
  if @left.first() == Written.wait and @waited == 4 { @end_step(true) }
}

fn Debriefer.hear(edit self, command: Str, reply: Reply) {
  if @left[0].text != command {
    @off_procedure += 1
    @lines.push("OFF-PROCEDURE #{reply.sequence} {reply.name}")
  } else if reply.outcome is :done(_) {
    @end_step(true)
  }
}

fn Debriefer.try_step(edit self, craft: Craft) {
  match @left[0] {
    :is_safe if craft.mode != :safe => @note("NOT MET", ": the craft is in nominal mode")
    :is_charged if craft.battery.percent() < 80 =>
      @note("NOT MET", ": the battery is at {craft.battery.percent()}%")
    :is_safe | :is_charged => @end_step(true)
    else => {}
  }
}

test "the debrief agrees with a plain model of the procedure, whatever the operator does" (
  steps: List<Written>,
  acts: List<(HalfSeconds, Act)>,
) {
  var mission = following(steps.map(step => step.text).join("\n")), now = 0s
  var model = Debriefer { left: steps }

  // The transmitter drains the battery to below 80%.
  mission.send(typed("COMM_TRANSMITTER_ON"), now)
  if not steps.is_empty() { model.hear("COMM_TRANSMITTER_ON", mission.replies[0]) }

  for (pause, act) in acts.first_items(30) {
    now += pause * 500ms
    for _ in 0..pause { model.pass_half_second() }

    frames_before = mission.replies.size
    mission.act(act, now)

    if model.left.is_empty() { continue }
    if act == :try_step { model.try_step(mission.craft) }
    if act == :skip { model.end_step(false) }
    if mission.replies.size > frames_before {
      some(:sent(_, command, _)) = mission.log.last_where(
        record => record.event is :sent(_, _, _)
      )?.event else panic("no frame")
      model.hear(command, mission.replies[frames_before])
    }
  }

  mission.end(now)
  if not model.left.is_empty() { model.sum_up() }

  kinds = ["STEP", "OFF-PROCEDURE", "PROCEDURE"]
  expect mission.debrief().filter(line => kinds.any(kind => line.starts_with(kind))) == model.lines
  expect mission.log.map(record => record.time).is_sorted()
}

fn keeping_alive(
  seconds: keep_alive.Interval,
  procedure: Str = "",
  dictionary: Dictionary = file.builtin(),
) -> Mission {
  steps = procedure_file.parse(procedure, dictionary)
  Mission.new(dictionary, steps, KeepAlive.new(dictionary, seconds))
}

fn Mission.keep_alive_times(self) -> List<Duration> {
  @log.filter(record => record.event is :kept_alive(_)).map(record => record.time)
}

test "a keep-alive counts from when the last frame went out, and missed ones aren't made up" {
  var mission = keeping_alive(3600)
  for time in [1h - 1us, 1h, 1h, 50h + 1ms, 50h + 1ms, 51h, 51h + 1ms] {
    mission.keep_link_alive(time)
  }

  expect mission.keep_alive_times() == [1h, 50h + 1ms, 51h + 1ms]
}

test "a frame that fails on board starts the count again, and a refusal or an arming doesn't" {
  var mission = keeping_alive(3)
  mission.send(typed("MODE_NOMINAL"), 1s)
  mission.send(typed("CAM_CAPTURE_TEST_PATTERN"), 2s)
  mission.send(typed("OBC_SET_WATCHDOG 9"), 3s)
  mission.arm(typed("OBC_REBOOT"), 3s)
  mission.disarm(4s)
  for second in 4..=6 { mission.keep_link_alive(second * 1s) }
  expect mission.replies[1].outcome is :failed(_) and mission.keep_alive_times() == [5s]
}

test "a keep-alive waits for an arming, which can be executed until its window closes" {
  var mission = keeping_alive(1)
  mission.arm(typed("OBC_REBOOT"), 0s)
  mission.keep_link_alive(10s - 1us)
  mission.send(typed("OBC_REBOOT"), 10s - 1us)
  mission.keep_link_alive(10s)
  expect mission.debrief() == ["ARMED OBC_REBOOT", "DONE #1 OBC_REBOOT: restarted in safe mode"]
}

test "it goes out once the window has closed, which is still the reason for a late refusal" {
  var mission = keeping_alive(2)
  mission.arm(typed("OBC_REBOOT"), 0s)
  mission.keep_link_alive(10s)
  mission.send(typed("OBC_REBOOT"), 11s)
  expect mission.lines()[1..] == [
    "T+0:00:10 DISARMED OBC_REBOOT: the window closed",
    "T+0:00:10 SENT #1 OBC_PING [eb900001000100200a6df4]",
    "T+0:00:10 DONE #1 OBC_PING: acknowledged",
    "T+0:00:10 KEEP-ALIVE #1",
    "T+0:00:11 REFUSED OBC_REBOOT: the 10s arming window has closed",
  ]
}

test "a team's ping has its own opcode, and may report" {
  var mission = keeping_alive(1, "", file.parse("0x0777 | OBC_PING | any | |\n  does report"))
  mission.keep_link_alive(1s)
  expect mission.log[0].event is :sent(1, _, bytes) and frame.decode(bytes).command.opcode == 0x0777
  expect mission.debrief() == ["DONE #1 OBC_PING: battery 80%, 120.0 g, 0 images", "KEEP-ALIVE #1"]
}

// Returns the log's lines without the keep-alives, or anything that has a frame's number in it.
fn Mission.operators_story(self) -> List<Text> {
  var story = List<Text>()
  for record in @log {
    time = log.clock_text(record.time)
    match record.event {
      :kept_alive(_) => story.truncate(story.size - 2)
      :sent(_, command, _) => story.push("{time} SENT {command}")
      :replied(reply) => story.push("{time} {reply.name} {reply.outcome}")
      :off_procedure(_, name) => story.push("{time} OFF-PROCEDURE {name}")
      else => story.push(record.line())
    }
  }

  story
}

type ShortInterval = Int where 1 <= it <= 12

test "keep-alives go out when the link is quiet and nothing is armed, and change nothing else" (
  seconds: ShortInterval,
  steps: List<Written>,
  acts: List<(Pause, Act)>,
) {
  procedure = steps.map(step => step.text).join("\n")
  var mission = keeping_alive(seconds, procedure), without = following(procedure)
  var now = 0s, quiet = 0s, expected = List<Duration>()
  for (pause, act) in acts.first_items(30) {
    for _ in 0..pause {
      now += 1s
      quiet += 1s
      mission.keep_link_alive(now)
      without.advance(now)
      if quiet >= seconds * 1s and without.countdown() is none {
        expected.push(now)
        quiet = 0s
      }
    }

    frames_before = without.replies.size
    mission.act(act, now)
    without.act(act, now)
    if without.replies.size > frames_before { quiet = 0s }
  }

  mission.end(now)
  without.end(now)
  expect mission.keep_alive_times() == expected
  expect mission.operators_story() == without.operators_story()
  expect mission.craft == without.craft
}

test "a session's end logs what a tick just before it would have, with or without a procedure" (
  steps: List<Written>,
  acts: List<(Pause, Act)>,
  gap: u8,
) {
  var mission = keeping_alive(1, each("", steps.map(step => step.text).join("\n"))), now = 0s

  // These run the battery down within two minutes.
  for line in ["MODE_NOMINAL", "COMM_TRANSMITTER_ON", "CAM_POWER_ON", "THERMAL_HEATER_ON"] {
    mission.send(typed(line), now)
  }

  for (pause, act) in acts.first_items(10) {
    now += pause * 1s
    mission.act(act, now)
  }

  now += gap * 1s
  var watched = copy mission
  watched.advance(now)
  watched.end(now)
  mission.end(now)
  expect mission.lines() == watched.lines()
}
