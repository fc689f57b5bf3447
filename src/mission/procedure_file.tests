import /src/dictionary/file

fn texts(procedure: Str, dictionary: Dictionary = file.builtin()) -> List<Text> {
  parse(procedure, dictionary).map(step => step.text())
}

test "each kind of step is read, and blank lines and comments don't count" {
  lines = ["# Wake up", "OBC_PING", "", " \t", "  # wait 1", "\twait  86400 ", "check mode science"]
  expect texts(each("", "\u{feff}") + lines.join(each("\n", "\r\n")))
    == ["OBC_PING", "wait 86400", "check mode science"]
}

test "a wait and a battery check take both ends of their ranges" {
  line = each("wait 1", "wait 86400", "check battery 0", "check battery 100")
  expect texts(line) == [line]
}

test "parameters come in any order, and their values are kept as the log writes them" {
  settings =
    each("duration=1.5 nozzle=aft", "nozzle=AFT duration=1.50", "nozzle=Aft duration=15e-1")
  expect parse("PROP_FIRE_THRUSTER {settings}", file.builtin()) is [:command(order)]
    and order.typed == ["1.5", "aft"]
}

test "every built-in command that's in use is read as the log writes it, whatever its modes" {
  is_low = each(true, false)
  var lines = List<Text>()
  for entry in file.builtin().entries {
    if entry.is_retired { continue }
    typed = entry.parameters.map(one => one.write(if is_low { one.low } else { one.high }))
    lines.push(Order { entry, typed }.summary())
  }

  expect texts(lines.join("\n")) == lines
}

test "a team's names are read, even if they have = in them or look like another kind of step" {
  dictionary = file.parse("0x1 | WAIT | any | |\n  n choice a=b c\n  n=x int 0..9")
  expect texts("WAIT n=x=3 n=A=B\nwait 3", dictionary) == ["WAIT n=a=b n=x=3", "wait 3"]
}

const bad_wait = "expected wait SECONDS, a whole number from 1 to 86400"
const bad_mode = "expected check mode MODE, one of safe/detumble/nominal/science/maneuver"
const bad_battery = "expected check battery PERCENT, a whole number from 0 to 100"

const mistakes: [(Str, Str)] = [
  ("OBC_PONG", "OBC_PONG isn't in the dictionary"),
  ("obc_ping", "obc_ping isn't in the dictionary"),
  ("PROP_FIRE_PULSE", "PROP_FIRE_PULSE is retired"),
  ("PROP_FIRE_THRUSTER duration=1.5", "nozzle is missing"),
  ("OBC_SET_WATCHDOG timeout=10 timeout=10", "timeout is given twice"),
  ("OBC_PING count=1", "OBC_PING has no parameter named count"),
  ("OBC_PING # Wake up", "expected PARAMETER=VALUE, but found #"),
  ("OBC_SET_WATCHDOG =10", "expected PARAMETER=VALUE, but found =10"),
  ("OBC_SET_WATCHDOG timeout=10 s", "expected PARAMETER=VALUE, but found s"),
  ("OBC_SET_WATCHDOG timeout=9", "timeout must be 10 to 3600 s"),
  ("OBC_SET_WATCHDOG timeout=3601", "timeout must be 10 to 3600 s"),
  ("OBC_SET_WATCHDOG timeout=", "timeout must be 10 to 3600 s"),
  ("OBC_SET_WATCHDOG timeout=10s", "timeout must be a number, with no unit"),
  ("OBC_SET_WATCHDOG timeout=1e0001", "timeout must have an exponent of at most 3 digits"),
  ("PROP_FIRE_THRUSTER duration=1.55 nozzle=aft", "duration must be in steps of 0.1 s"),
  ("PROP_FIRE_THRUSTER duration=31 nozzle=up", "nozzle must be fore/aft"),
  ("wait", bad_wait),
  ("wait 0", bad_wait),
  ("wait -1", bad_wait),
  ("wait 1.5", bad_wait),
  ("wait 86401", bad_wait),
  ("wait 99999999999999999999", bad_wait),
  ("wait 1 000", bad_wait),
  ("check mode", bad_mode),
  ("check mode cruise", bad_mode),
  ("check mode safe nominal", bad_mode),
  ("check battery 101", bad_battery),
  ("check battery 80%", bad_battery),
  ("check battery 8 0", bad_battery),
  ("check fuel 10", "expected check mode MODE or check battery PERCENT"),
]

test "the first mistake is named, with the number of its line in the file" {
  (line, reason) = each(mistakes)
  expect texts("# Wake up\n\nOBC_PING\n{line}\nOBC_PONG") fails bad_line
    and bad_line == BadLine { number: 4, reason }
}

const beginnings: [Str] = ["", "wait ", "check battery ", "SET ", "SET n=", "SET n=1 side"]

test "any line is a mistake, or has steps that read back the same" (rest: Text) {
  dictionary = file.parse("0x1 | SET | any | |\n  n decimal -9.0..9.0\n  side choice a b")
  steps = parse(each(beginnings) + rest, dictionary) catch _ { return }
  expect parse(steps.map(step => step.text()).join("\n"), dictionary) == steps
}
