import /src/dictionary/file

// Makes an order from a name and values, with spaces between them.
fn typed(line: Str) -> Order {
  words = line.words().map(word => copy word)
  entries = file.builtin().entries
  entry = entries.first_where(entry => entry.name == words[0]) else panic("there's no {line}")
  Order { entry, typed: copy words[1..] }
}

fn Mission.lines(self) -> List<Text> { @log.map(record => record.line()) }
fn Mission.last_line(self) -> Text { @log[@log.size - 1].event.line() }

// Returns a mission that has sent these commands at its start.
fn after_sending(lines: [Str]) -> Mission {
  var mission = Mission.new(file.builtin())
  for line in lines { mission.send(typed(line), 0s) }
  mission
}

test "a frame and its result are logged" {
  var mission = after_sending([])
  mission.send(typed("MODE_NOMINAL"), 3723s)
  expect mission.craft.mode == :nominal
  expect mission.lines() == [
    "T+1:02:03 SENT #1 MODE_NOMINAL [eb90000101030013fe6541]",
    "T+1:02:03 DONE #1 MODE_NOMINAL: in nominal mode",
  ]
}

test "a command that fails on board is logged as that" {
  mission = after_sending(["MODE_NOMINAL", "MODE_SCIENCE", "CAM_CAPTURE 2 Red"])
  expect mission.lines()[4].contains("SENT #3 CAM_CAPTURE exposure=2.00 filter=red [")
  expect mission.last_line() == "FAILED #3 CAM_CAPTURE: the camera is off"
}

test "a refusal is logged with its reason, and nothing is sent" {
  (line, expected) = each(
    ("MODE_MANEUVER", "MODE_MANEUVER: not allowed in science mode, only in nominal"),
    (
      "CAM_CAPTURE 500.01 red",
      "CAM_CAPTURE exposure=500.01 filter=red: exposure must be 0.05 to 500.00 ms",
    ),
    (
      "CAM_CAPTURE 1 \x07",
      `CAM_CAPTURE exposure=1.00 filter="\u0007": filter must be clear/red/green/blue/infrared`,
    ),
    ("OBC_REBOOT", "OBC_REBOOT: it's hazardous, and isn't armed"),
    ("MODE_GROUND_TEST", "MODE_GROUND_TEST: it's retired"),
  )

  var mission = after_sending(["MODE_NOMINAL", "MODE_SCIENCE"])
  mission.send(typed(line), 0s)
  expect mission.last_line() == "REFUSED {expected}" and mission.replies.size == 2
}

test "the mode is the one that the craft has fallen back to, though nobody was watching" {
  var mission = after_sending(["MODE_NOMINAL", "MODE_SCIENCE", "COMM_TRANSMITTER_ON"])
  mission.send(typed("CAM_POWER_ON"), 200s)
  expect mission.lines()[6..] == [
    "T+0:03:20 ALERT the battery ran low at T+0:03:01, so the craft is in safe mode",
    "T+0:03:20 REFUSED CAM_POWER_ON: not allowed in safe mode, only in nominal/science",
  ]
}

test "the sequence number wraps" {
  var mission = Mission { dictionary: file.builtin(), next_sequence: 0xffff }
  for _ in 0..2 { mission.send(typed("OBC_PING"), 0s) }
  expect mission.replies.map(reply => reply.sequence) == [0xffff, 0]
}
