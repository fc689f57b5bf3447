test "a step is done by its own command and values, and any other frame is off-procedure" {
  var mission = following("OBC_SET_WATCHDOG timeout=30\nOBC_PING")
  for line in ["OBC_PING", "OBC_SET_WATCHDOG 300", "OBC_SET_WATCHDOG 3e1", "OBC_PING", "OBC_PING"] {
    mission.send(typed(line), 0s)
    expect mission.verdict() is some(:replied(reply)) and reply == mission.replies.last()
  }

  mission.end(0s)
  expect mission.debrief() == [
    "DONE #1 OBC_PING: acknowledged",
    "OFF-PROCEDURE #1 OBC_PING",
    "DONE #2 OBC_SET_WATCHDOG: acknowledged",
    "OFF-PROCEDURE #2 OBC_SET_WATCHDOG",
    "DONE #3 OBC_SET_WATCHDOG: acknowledged",
    "STEP 1 DONE OBC_SET_WATCHDOG timeout=30",
    "DONE #4 OBC_PING: acknowledged",
    "STEP 2 DONE OBC_PING",
    "PROCEDURE ENDED: 2 done, 0 skipped, 0 left, 2 off-procedure",
    "DONE #5 OBC_PING: acknowledged",
  ]
}

test "a step stays current if it's refused or fails, and another frame that fails is marked" {
  var mission = following("CAM_CAPTURE_TEST_PATTERN")
  capture = "CAM_CAPTURE_TEST_PATTERN"
  for line in [capture, "CAM_POWER_ON", "MODE_NOMINAL", capture, "COMM_DOWNLINK_IMAGES"] {
    mission.send(typed(line), 0s)
  }

  expect mission.procedure.number() == 1
    and mission.debrief()[2..] == [
      "DONE #1 MODE_NOMINAL: in nominal mode",
      "OFF-PROCEDURE #1 MODE_NOMINAL",
      "FAILED #2 CAM_CAPTURE_TEST_PATTERN: the camera is off",
      "FAILED #3 COMM_DOWNLINK_IMAGES: the antenna is stowed",
      "OFF-PROCEDURE #3 COMM_DOWNLINK_IMAGES",
    ]
}

test "arming doesn't do a step, and the session's end gives the counts once" {
  var mission = following("OBC_REBOOT\nOBC_PING")
  mission.arm(typed("OBC_REBOOT"), 0s)
  mission.end(0s)
  mission.end(0s)
  expect mission.debrief() == [
    "ARMED OBC_REBOOT",
    "DISARMED OBC_REBOOT: the session ended",
    "PROCEDURE ENDED: 0 done, 0 skipped, 2 left, 0 off-procedure",
  ]
}

test "a check tests the craft as it is at that moment, though nobody was watching" {
  var mission = following("check mode science\ncheck mode science\ncheck battery 20")
  for line in ["MODE_NOMINAL", "MODE_SCIENCE", "COMM_TRANSMITTER_ON"] {
    mission.send(typed(line), 0s)
  }

  expect mission.try_step(180s) is none and mission.try_step(181s) is none
  mission.skip_step(181s)
  expect mission.try_step(181s) is none and mission.try_step(200s) is none
  expect mission.debrief()[6..] == [
    "STEP 1 DONE check mode science",
    "ALERT the battery ran low at T+0:03:01, so the craft is in safe mode",
    "STEP 2 NOT MET check mode science: the craft is in safe mode",
    "STEP 2 SKIPPED check mode science",
    "STEP 3 NOT MET check battery 20: the battery is at 19%",
    "STEP 3 DONE check battery 20",
    "PROCEDURE ENDED: 2 done, 1 skipped, 0 left, 3 off-procedure",
  ]
}

test "trying a step leaves an arming, and skipping one disarms, until the procedure has ended" {
  var mission = following("check mode safe\nOBC_REBOOT")
  mission.arm(typed("OBC_REBOOT"), 0s)
  expect mission.try_step(1s) is none and mission.try_step(1s) == typed("OBC_REBOOT")
  expect mission.countdown() == ("OBC_REBOOT", 9s)

  mission.skip_step(2s)
  mission.arm(typed("OBC_REBOOT"), 3s)
  mission.skip_step(4s)
  expect mission.try_step(4s) is none and mission.countdown() == ("OBC_REBOOT", 9s)
  expect mission.debrief() == [
    "ARMED OBC_REBOOT",
    "STEP 1 DONE check mode safe",
    "DISARMED OBC_REBOOT: the operator disarmed it",
    "STEP 2 SKIPPED OBC_REBOOT",
    "PROCEDURE ENDED: 1 done, 1 skipped, 0 left, 0 off-procedure",
    "ARMED OBC_REBOOT",
  ]
}

test "a wait runs from when it becomes current, and a frame counts for the step at its own time" {
  var mission = following("OBC_PING\nwait 2\nOBC_PING")
  for time in [3s, 5s - 1us, 5s] { mission.send(typed("OBC_PING"), time) }
  expect mission.debrief()[3..7] == [
    "OFF-PROCEDURE #2 OBC_PING",
    "STEP 2 DONE wait 2",
    "DONE #3 OBC_PING: acknowledged",
    "STEP 3 DONE OBC_PING",
  ]
}

test "waits that ran out unnoticed are logged with their own times, even at the session's end" {
  var mission = following("wait 2\nwait 3\nwait 86400")
  mission.arm(typed("OBC_REBOOT"), 0s)
  mission.end(1h)
  expect mission.lines()[1..] == [
    "T+0:00:02 STEP 1 DONE wait 2",
    "T+0:00:05 STEP 2 DONE wait 3",
    "T+1:00:00 DISARMED OBC_REBOOT: the window closed",
    "T+1:00:00 PROCEDURE ENDED: 2 done, 0 skipped, 1 left, 0 off-procedure",
  ]
}

// A model of the debrief

type HalfSeconds = Int where 0 <= it <= 9

// What README.md says of a procedure, followed from the frames' lines and the craft's panel.
type Debriefer {
  left: List<Written>,
  lines: List<Text> = [],
  done: Int = 0,
  skipped: Int = 0,
  off_procedure: Int = 0,
  waited: Int = 0,
}

fn Debriefer.note(edit self, what: Str, reason: Str = "") {
  @lines.push("STEP {@done + @skipped + 1} {what} {@left[0].text}{reason}")
}

fn Debriefer.sum_up(edit self) {
  counts = "{@done} done, {@skipped} skipped, {@left.size} left, {@off_procedure} off-procedure"
  @lines.push("PROCEDURE ENDED: {counts}")
}

fn Debriefer.end_step(edit self, is_done: Bool) {
  @note(if is_done { "DONE" } else { "SKIPPED" })
  if is_done { @done += 1 } else { @skipped += 1 }
  _ = @left.remove(0)
  @waited = 0
  if @left.is_empty() { @sum_up() }
}

fn Debriefer.pass_half_second(edit self) {
  @waited += 1
  if @left.first() == Written.wait and @waited == 4 { @end_step(true) }
}

fn Debriefer.hear(edit self, command: Str, reply: Reply) {
  if @left[0].text != command {
    @off_procedure += 1
    @lines.push("OFF-PROCEDURE #{reply.sequence} {reply.name}")
  } else if reply.outcome is :done(_) {
    @end_step(true)
  }
}

fn Debriefer.try_step(edit self, craft: Craft) {
  match @left[0] {
    :is_safe if craft.mode != :safe => @note("NOT MET", ": the craft is in nominal mode")
    :is_charged if craft.battery.percent() < 80 =>
      @note("NOT MET", ": the battery is at {craft.battery.percent()}%")
    :is_safe | :is_charged => @end_step(true)
    else => {}
  }
}

test "the debrief agrees with a plain model of the procedure, whatever the operator does" (
  steps: List<Written>,
  acts: List<(HalfSeconds, Act)>,
) {
  var mission = following(steps.map(step => step.text).join("\n")), now = 0s
  var model = Debriefer { left: steps }

  // The transmitter drains the battery to below 80%.
  mission.send(typed("COMM_TRANSMITTER_ON"), now)
  if not steps.is_empty() { model.hear("COMM_TRANSMITTER_ON", mission.replies[0]) }

  for (pause, act) in acts.first_items(30) {
    now += pause * 500ms
    for _ in 0..pause { model.pass_half_second() }

    frames_before = mission.replies.size
    mission.act(act, now)

    if model.left.is_empty() { continue }
    if act == :try_step { model.try_step(mission.craft) }
    if act == :skip { model.end_step(false) }
    if mission.replies.size > frames_before {
      some(:sent(_, command, _)) = mission.log.last_where(
        record => record.event is :sent(_, _, _)
      )?.event else panic("no frame")
      model.hear(command, mission.replies[frames_before])
    }
  }

  mission.end(now)
  if not model.left.is_empty() { model.sum_up() }

  kinds = ["STEP", "OFF-PROCEDURE", "PROCEDURE"]
  expect mission.debrief().filter(line => kinds.any(kind => line.starts_with(kind))) == model.lines
  expect mission.log.map(record => record.time).is_sorted()
}
