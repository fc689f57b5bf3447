import /src/dictionary/file

fn Mission.keep_alive_times(self) -> List<Duration> {
  @log.filter(record => record.event is :kept_alive(_)).map(record => record.time)
}

// Returns the log's lines without the keep-alives, or anything that has a frame's number in it.
fn Mission.operators_story(self) -> List<Text> {
  var story = List<Text>()
  for record in @log {
    time = log.clock_text(record.time)
    match record.event {
      :kept_alive(_) => story.truncate(story.size - 2)
      :sent(_, command, _) => story.push("{time} SENT {command}")
      :replied(reply) => story.push("{time} {reply.name} {reply.outcome}")
      :off_procedure(_, name) => story.push("{time} OFF-PROCEDURE {name}")
      else => story.push(record.line())
    }
  }

  story
}

type ShortInterval = Int where 1 <= it <= 12

test "a keep-alive counts from when the last frame went out, and missed ones aren't made up" {
  var mission = keeping_alive(3600)
  for time in [1h - 1us, 1h, 1h, 50h + 1ms, 50h + 1ms, 51h, 51h + 1ms] {
    mission.keep_link_alive(time)
  }

  expect mission.keep_alive_times() == [1h, 50h + 1ms, 51h + 1ms]
}

test "a frame that fails on board puts a keep-alive off, and a refusal or an arming doesn't" {
  var mission = keeping_alive(3)
  mission.send(typed("MODE_NOMINAL"), 1s)
  mission.send(typed("CAM_CAPTURE_TEST_PATTERN"), 2s)
  mission.send(typed("OBC_SET_WATCHDOG 9"), 3s)
  mission.arm(typed("OBC_REBOOT"), 3s)
  mission.disarm(4s)
  for second in 4..=6 { mission.keep_link_alive(second * 1s) }
  expect mission.replies[1].outcome is :failed(_) and mission.keep_alive_times() == [5s]
}

test "a keep-alive waits for an arming, which can be executed until its window closes" {
  var mission = keeping_alive(1)
  mission.arm(typed("OBC_REBOOT"), 0s)
  mission.keep_link_alive(10s - 1us)
  mission.send(typed("OBC_REBOOT"), 10s - 1us)
  mission.keep_link_alive(10s)
  expect mission.debrief() == ["ARMED OBC_REBOOT", "DONE #1 OBC_REBOOT: restarted in safe mode"]
}

test "a keep-alive goes out once the window has closed, which is still a late refusal's reason" {
  var mission = keeping_alive(2)
  mission.arm(typed("OBC_REBOOT"), 0s)
  mission.keep_link_alive(10s)
  mission.send(typed("OBC_REBOOT"), 11s)
  expect mission.lines()[1..] == [
    "T+0:00:10 DISARMED OBC_REBOOT: the window closed",
    "T+0:00:10 SENT #1 OBC_PING [eb900001000100200a6df4]",
    "T+0:00:10 DONE #1 OBC_PING: acknowledged",
    "T+0:00:10 KEEP-ALIVE #1",
    "T+0:00:11 REFUSED OBC_REBOOT: the 10s arming window has closed",
  ]
}

test "a team's ping has its own opcode, and may report" {
  var mission = keeping_alive(1, "", file.parse("0x0777 | OBC_PING | any | |\n  does report"))
  mission.keep_link_alive(1s)
  expect mission.log[0].event is :sent(1, _, bytes) and frame.decode(bytes).command.opcode == 0x0777
  expect mission.debrief() == ["DONE #1 OBC_PING: battery 80%, 120.0 g, 0 images", "KEEP-ALIVE #1"]
}

test "keep-alives go out when the link is quiet and nothing is armed, and change nothing else" (
  seconds: ShortInterval,
  steps: List<Written>,
  acts: List<(Pause, Act)>,
) {
  procedure = steps.map(step => step.text).join("\n")
  var mission = keeping_alive(seconds, procedure), without = following(procedure)
  var now = 0s, quiet = 0s, expected = List<Duration>()
  for (pause, act) in acts.first_items(30) {
    for _ in 0..pause {
      now += 1s
      quiet += 1s
      mission.keep_link_alive(now)
      without.advance(now)
      if quiet >= seconds * 1s and without.countdown() is none {
        expected.push(now)
        quiet = 0s
      }
    }

    frames_before = without.replies.size
    mission.act(act, now)
    without.act(act, now)
    if without.replies.size > frames_before { quiet = 0s }
  }

  mission.end(now)
  without.end(now)
  expect mission.keep_alive_times() == expected
  expect mission.operators_story() == without.operators_story()
  expect mission.craft == without.craft
}
