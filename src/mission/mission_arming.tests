const burn = "PROP_FIRE_THRUSTER 1.5 aft"
const burn_summary = "PROP_FIRE_THRUSTER duration=1.5 nozzle=aft"

// Returns a mission that armed the burn at its start.
fn armed_mission() -> Mission {
  var mission = after_sending(["MODE_NOMINAL", "MODE_MANEUVER"])
  mission.arm(typed(burn), 0s)
  mission
}

test "an armed burn fires, however its values are spelled" {
  var mission = armed_mission()
  expect mission.last_line() == "ARMED {burn_summary}"
  mission.advance(4s)
  expect mission.countdown() == (burn_summary, 6s)

  mission.send(typed("PROP_FIRE_THRUSTER 1.50 AFT"), 9s)
  mission.advance(20s)
  expect mission.last_line() == "DONE #3 PROP_FIRE_THRUSTER: fired for 1.5s"
  expect not mission.lines().any(line => line.contains("DISARMED"))
}

test "a closed window is logged once, and is the reason for a late refusal" {
  var mission = armed_mission()
  mission.advance(10s)
  mission.send(typed(burn), 11s)
  expect mission.lines()[5..] == [
    "T+0:00:10 DISARMED {burn_summary}: the window closed",
    "T+0:00:11 REFUSED {burn_summary}: the 10s arming window has closed",
  ]
}

test "any other command cancels the arming, even one that can't be read" {
  var mission = armed_mission()
  other = typed(each("OBC_PING", "OBC_REBOOT", "PROP_FIRE_THRUSTER 1.6 aft", "CAM_CAPTURE x y"))
  arms_other = each(false, true)
  if arms_other { mission.arm(other, 1s) } else { mission.send(other, 1s) }
  expect mission.lines()[5] == "T+0:00:01 DISARMED {burn_summary}: another command came in between"

  mission.send(typed(burn), 2s)
  has_other_burn = arms_other and other.entry.name == "PROP_FIRE_THRUSTER"
  reason = if has_other_burn {
    "it was armed with different values"
  } else {
    "it's hazardous, and isn't armed"
  }

  expect mission.last_line() == "REFUSED {burn_summary}: {reason}"
}

test "arming the same command again isn't logged as another command" {
  var mission = armed_mission()
  mission.arm(typed("PROP_FIRE_THRUSTER 1.50 AFT"), 1s)
  expect mission.lines()[5..] == [
    "T+0:00:01 DISARMED {burn_summary}: the operator asked to arm it again",
    "T+0:00:01 ARMED {burn_summary}",
  ]
}

test "an order with stray text isn't logged as another command, if it names the armed one" {
  var mission = after_sending([])
  mission.arm(typed("OBC_REBOOT"), 0s)
  order = Order { ..typed("OBC_REBOOT"), has_stray_text: true }
  is_arming = each(true, false)
  if is_arming { mission.arm(order, 1s) } else { mission.send(order, 1s) }

  cause = if is_arming { "the operator asked to arm it again" } else { "its execution was refused" }
  expect mission.lines()[1] == "T+0:00:01 DISARMED OBC_REBOOT: {cause}"
}

test "the operator can disarm" {
  var mission = armed_mission()
  mission.disarm(1s)
  expect mission.last_line() == "DISARMED {burn_summary}: the operator disarmed it"
  mission.send(typed(burn), 2s)
  expect mission.craft.propellant_text() == "120.0 g"
}

test "a burn is refused if the craft falls back to safe mode inside the window" {
  var mission = after_sending(["MODE_NOMINAL", "MODE_MANEUVER", "COMM_TRANSMITTER_ON"])
  mission.arm(typed(burn), 160s)
  mission.send(typed(burn), 169s)
  expect mission.lines()[8..] == [
    "T+0:02:49 DISARMED {burn_summary}: its execution was refused",
    "T+0:02:49 REFUSED {burn_summary}: not allowed in safe mode, only in maneuver",
  ]
}

// Models of arming

// The model's own account of a few orders. `modes` are those in which the order is legal as typed.
table Sample     | line: Str                     | modes: Str                       | is_hazardous: Bool {
  short_burn     | "PROP_FIRE_THRUSTER 0.1 aft"  | "maneuver"                       | true
  long_burn      | "PROP_FIRE_THRUSTER 30 aft"   | "maneuver"                       | true
  excessive_burn | "PROP_FIRE_THRUSTER 30.1 aft" | ""                               | true
  garbled_burn   | "PROP_FIRE_THRUSTER x aft"    | ""                               | true
  boom           | "DEPLOY_BOOM"                 | "nominal"                        | true
  nominal        | "MODE_NOMINAL"                | "safe detumble science maneuver" | false
  maneuver       | "MODE_MANEUVER"               | "nominal"                        | false
}

// Each step comes after a pause. `repeat` sends the order of the step before.
type Move = arm(Sample) | send(Sample) | repeat

test "exactly the frames that the spec allows go out" (steps: List<(Pause, Move)>) {
  var mission = after_sending(["MODE_NOMINAL", "MODE_MANEUVER"]), now = 0s
  var previous = Sample.short_burn, was_armed = false
  for (pause, step) in steps {
    now += pause * 1s
    mission.advance(now)
    sample = match step {
      :arm(chosen) | :send(chosen) => chosen
      :repeat => previous
    }

    is_legal = sample.modes.contains(mission.craft.mode.name)
    is_armed = was_armed and previous == sample and pause < 10
    frames_before = mission.replies.size

    if step is :arm(_) {
      mission.arm(typed(sample.line), now)
    } else {
      mission.send(typed(sample.line), now)
    }

    goes_out = step is not :arm(_) and is_legal and (is_armed or not sample.is_hazardous)
    was_armed = step is :arm(_) and is_legal and sample.is_hazardous
    previous = sample
    expect mission.replies.size == frames_before + (if goes_out { 1 } else { 0 })
    expect (mission.countdown() is not none) == was_armed
    expect mission.last_line().starts_with("REFUSED") == not (goes_out or was_armed)
  }
}

test "each arming ends in its own frame, or in one line with the true cause" (
  steps: List<(Pause, Sample, Bool)>,
) {
  var mission = after_sending(["MODE_NOMINAL", "MODE_MANEUVER"]), now = 0s
  var armed: Sample? = Sample.short_burn
  mission.arm(typed(Sample.short_burn.line), now)
  for (pause, sample, is_arming) in steps {
    now += pause * 1s
    (old_lines, old_frames) = (mission.log.size, mission.replies.size)
    if is_arming {
      mission.arm(typed(sample.line), now)
    } else {
      mission.send(typed(sample.line), now)
    }

    var expected = List<Text>()
    if armed is some(earlier) {
      start = "DISARMED {typed(earlier.line).summary()}"
      if pause >= 10 {
        expected.push("{start}: the window closed")
      } else if sample != earlier {
        expected.push("{start}: another command came in between")
      } else if is_arming {
        expected.push("{start}: the operator asked to arm it again")
      } else if mission.replies.size == old_frames {
        expected.push("{start}: its execution was refused")
      }
    }

    lines = mission.log[old_lines..].map(record => record.event.line())
    expect lines.filter(line => line.starts_with("DISARMED")) == expected
    armed = if mission.last_line().starts_with("ARMED") { sample } else { none }
  }
}
