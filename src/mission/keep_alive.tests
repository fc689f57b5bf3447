import /src/dictionary/file

test "the ping is found by its name, and its modes may be written out" {
  modes = each("any", "maneuver science nominal detumble safe")
  dictionary = file.parse("0x0001 | PING | any | |\n0x0777 | OBC_PING | {modes} | |")
  expect KeepAlive.new(dictionary, 5).ping.opcode == 0x0777
}

test "a ping that could be refused is turned down, with the reason" {
  (text, expected) = each(
    ("", Problem.missing),
    ("0x1 | OBC_PING_2 | any | |", Problem.missing),
    ("0x1 | OBC_PING | any | retired |", Problem.retired),
    ("0x1 | OBC_PING | safe | hazardous retired |", Problem.retired),
    ("0x1 | OBC_PING | any | hazardous |", Problem.hazardous),
    ("0x1 | OBC_PING | any | |\n  count int 1..1", Problem.has_parameters),
    ("0x1 | OBC_PING | safe safe safe safe safe | |", Problem.limited_modes),
  )

  expect KeepAlive.new(file.parse(text), 5) fails problem and problem == expected
}

test "a ping that could change the craft is turned down, after any other reason" {
  effect = each("enter safe", "on gps", "off gps", "capture", "downlink", "reboot")
  (modes_and_flags, parameter, expected) = each(
    ("any |", "", Problem.has_effect),
    ("any | retired", "", Problem.retired),
    ("any | hazardous", "", Problem.hazardous),
    ("any |", "  count int 1..1", Problem.has_parameters),
    ("safe |", "", Problem.limited_modes),
  )

  dictionary = file.parse("0x1 | OBC_PING | {modes_and_flags} |\n{parameter}\n  does {effect}")
  expect KeepAlive.new(dictionary, 5) fails problem and problem == expected
}

test "no mode may be left out" {
  left_out = each(Mode.all)
  modes = Mode.all.filter(mode => mode != left_out).map(mode => mode.name).join(" ")
  expect KeepAlive.new(file.parse("0x1 | OBC_PING | {modes} | |"), 5) fails :limited_modes
}
