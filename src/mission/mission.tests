// The helpers that the tests of the mission's parts share, and the test of a session's end.
import /src/dictionary/file
import ./procedure_file

// Makes an order from a name and values, with spaces between them.
fn typed(line: Str) -> Order {
  words = line.words().map(word => copy word)
  entries = file.builtin().entries
  entry = entries.first_where(entry => entry.name == words[0]) else panic("there's no {line}")
  Order { entry, typed: copy words[1..] }
}

// Returns a mission that has sent these commands at its start.
fn after_sending(lines: [Str]) -> Mission {
  var mission = Mission.new(file.builtin())
  for line in lines { mission.send(typed(line), 0s) }
  mission
}

fn following(procedure: Str) -> Mission {
  Mission.new(file.builtin(), procedure_file.parse(procedure, file.builtin()))
}

fn keeping_alive(
  seconds: keep_alive.Interval,
  procedure: Str = "",
  dictionary: Dictionary = file.builtin(),
) -> Mission {
  steps = procedure_file.parse(procedure, dictionary)
  Mission.new(dictionary, steps, KeepAlive.new(dictionary, seconds))
}

fn Mission.lines(self) -> List<Text> { @log.map(record => record.line()) }

fn Mission.last_line(self) -> Text { @log[@log.size - 1].event.line() }

// Returns the log's lines, without their times or the frames that were sent.
fn Mission.debrief(self) -> List<Text> {
  @log.map(record => record.event.line()).filter(line => not line.starts_with("SENT"))
}

// The model's own account of a few steps.
table Written | text: Str {
  ping        | "OBC_PING"
  nominal     | "MODE_NOMINAL"
  antenna     | "DEPLOY_ANTENNA"
  watchdog    | "OBC_SET_WATCHDOG timeout=10"
  wait        | "wait 2"
  is_safe     | "check mode safe"
  is_charged  | "check battery 80"
}

// How many seconds pass before an act.
type Pause = Int where 0 <= it <= 12

// What an operator can do. `arm`, `execute` and `fire` are for the antenna, and `fire` does both of
// the others at once. It fails on board the second time.
type Act =
  | ping
  | nominal
  | watchdog
  | other_watchdog
  | refused
  | arm
  | execute
  | fire
  | disarm
  | try_step
  | skip
  | idle

fn Mission.act(edit self, act: Act, now: Duration) {
  match act {
    :ping => @send(typed("OBC_PING"), now)
    :nominal => @send(typed("MODE_NOMINAL"), now)
    :watchdog => @send(typed("OBC_SET_WATCHDOG 10.0"), now)
    :other_watchdog => @send(typed("OBC_SET_WATCHDOG 100"), now)
    :refused => @send(typed("OBC_SET_WATCHDOG 9"), now)
    :arm => @arm(typed("DEPLOY_ANTENNA"), now)
    :execute => @send(typed("DEPLOY_ANTENNA"), now)
    :fire => {
      @act(:arm, now)
      @act(:execute, now)
    }
    :disarm => @disarm(now)
    :try_step => _ = @try_step(now)
    :skip => @skip_step(now)
    :idle => {}
  }
}

test "a session's end logs what a tick just before it would have, with or without a procedure" (
  steps: List<Written>,
  acts: List<(Pause, Act)>,
  gap: u8,
) {
  var mission = keeping_alive(1, each("", steps.map(step => step.text).join("\n"))), now = 0s

  // These run the battery down within two minutes.
  for line in ["MODE_NOMINAL", "COMM_TRANSMITTER_ON", "CAM_POWER_ON", "THERMAL_HEATER_ON"] {
    mission.send(typed(line), now)
  }

  for (pause, act) in acts.first_items(10) {
    now += pause * 1s
    mission.act(act, now)
  }

  now += gap * 1s
  var watched = copy mission
  watched.advance(now)
  watched.end(now)
  mission.end(now)
  expect mission.lines() == watched.lines()
}
