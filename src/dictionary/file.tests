const ping = "0x0001 | PING | any | | Ask for a reply\n"

// Returns the line and the problem that the text is rejected for.
fn mistake(text: Str) -> (Int, Problem)? {
  _ = parse(text) catch e { return (e.number, e.problem) }
  none
}

test "a heading gives the opcode, name, modes, flags and summary" {
  loaded = parse("# A comment\n\n0x0A01 | FIRE_2 | nominal maneuver | retired hazardous | Go\r\n")
  expect loaded.entries == [
    Entry {
      opcode: 0x0a01,
      name: "FIRE_2",
      summary: "Go",
      modes: [:nominal, :maneuver],
      is_hazardous: true,
      is_retired: true,
    },
  ]
}

test "a command is found by its opcode" {
  loaded = parse(ping)
  expect loaded.find(1)?.name == "PING" and loaded.find(2) is none
  expect loaded.entries[0].modes.size == 5
}

expect mistake(ping + "0x0002 | A | any | Text") == (2, :bad_heading)
expect mistake("{each("0x10000", "12", "0x", "0x-1")} | A | any | |") == (1, :bad_opcode)
expect mistake("0x1 | {each("", "ping", "A B")} | any | |") == (1, :bad_name)
expect mistake("0x1 | A | {each("", "safe asleep", "any safe")} | |") == (1, :bad_modes)
expect mistake("0x1 | A | any | hazardus |") == (1, :bad_flag)
expect mistake(ping + "0x1 | PONG | any | retired |") == (2, :repeated_opcode)
expect mistake(ping + "0x2 | PING | any | |") == (2, :repeated_name)

test "the built-in dictionary has hundreds of commands, and every burn or deployment is hazardous" {
  loaded = builtin()
  expect loaded.entries.size >= 200 and loaded.find(1)?.name == "OBC_PING"
  for entry in loaded.entries {
    if entry.effect is some(:burn | :deploy(_)) { expect entry.is_hazardous }
  }
}

test "indented lines are the parameters, in order" {
  loaded = parse(ping + "  count int -5..5\n\tgain decimal 0.25..1.50 V per m\n  side choice a b\n")
  expect loaded.entries[0].parameters == [
    Parameter { name: "count", low: -5, high: 5, notation: :number(0, "") },
    Parameter { name: "gain", low: 25, high: 150, notation: :number(2, "V per m") },
    Parameter { name: "side", low: 0, high: 1, notation: :choice(["a", "b"]) },
  ]
}

expect mistake("  n int 0..1") == (1, :no_heading)
expect mistake(ping + each("  n", "  n int", "  n choice", "  n real 0..1")) == (2, :bad_parameter)
expect mistake(ping + "  n int 5") == (2, :no_range)
expect mistake(ping + "  n int 0..") == (2, :bound_not_number)
expect mistake(ping + "  n int 0..2147483648") == (2, :bound_too_large)
expect mistake(ping + "  n int 2..1") == (2, :low_above_high)
expect Problem.no_range.message.unquoted().starts_with("expected LOW..HIGH,")

expect mistake(ping + "  n " + each("int 0.0..1.0", "decimal 0.1..1")) == (2, :bad_places)
expect mistake(ping + "  n decimal 0..1") == (2, :too_few_places)
expect mistake(ping + "  n int 0..1e" + "9".repeat(each(3, 4, 30))) == (2, :bound_too_large)

test "an exponent's digit isn't taken for a decimal place" {
  expect mistake(ping + "  n decimal " + each("1.5e3..2.5e3", "0.00..1.0E1"))
    == (2, :exponent_in_decimal)
  expect parse(ping + "  n int 0..1e3").entries[0].parameters[0].high == 1000
}

expect mistake(ping + "  n choice on off ON") == (2, :repeated_choice)
expect mistake(ping + "  n int 0..1\n  n choice a") == (3, :repeated_parameter)

test "the words of a comment don't become choices" {
  expect mistake(ping + "  nozzle choice fore aft # never up") == (2, :trailing_comment)
}

// What a team means by a command, from which the test writes the dictionary's text.
data Draft { modes: (Mode, List<Mode>), flags: List<Flag>, ranges: Ranges }
type Flag = hazardous | retired
type Ranges = List<(i32, i32, decimal.Places)> where it.size <= 3
type Drafts = List<Draft> where it.size <= 4

test "every mode, flag and range is read as written, for the command that it's under" (
  drafts: Drafts,
) {
  var text = "", expected = List<Entry>()
  for at, draft in drafts {
    modes = [draft.modes.0] + draft.modes.1
    mode_words = modes.map(mode => mode.name).join(" ")
    flag_words = draft.flags.map(flag => flag.name).join(" ")
    text.add("0x{at}F | C{at} | {mode_words} | {flag_words} | Is #{at} hazardous or retired?\n")

    var entry = Entry {
      opcode: u16(16 * at + 15),
      name: "C{at}",
      summary: "Is #{at} hazardous or retired?",
      modes,
      is_hazardous: draft.flags.has(:hazardous),
      is_retired: draft.flags.has(:retired),
    }

    for index, (one, other, places) in draft.ranges {
      (low, high) = (min(one, other), max(one, other))
      kind = if places == 0 { "int" } else { "decimal" }
      text.add(
        "\n  # A comment\n  p{index} {kind} {decimal.text(low, places)}..{decimal.text(high, places)}\n"
      )
      entry.parameters.push(Parameter {
        name: "p{index}",
        low,
        high,
        notation: :number(places, ""),
      })
    }

    expected.push(entry)
  }

  expect parse(text).entries == expected
}

// A frame's scale is agreed with the craft by reading the dictionary, so it has to be plain to see.
test "however a decimal's bound is spelled, it's refused or sent as its digits without the point" {
  var bounds: List<Text> = [""]
  for _ in 0..5 {
    bounds = bounds.flat_map(bound => "03.eE+-".char_list().map(c => "{bound}{c}"))
    for bound in bounds {
      loaded = parse("{ping}  n decimal {bound}..{bound}") catch _ { continue }
      parameter = loaded.entries[0].parameters[0]
      expect parameter.read(bound) == parameter.low
      expect bound.replace(".", "").to_int() == Int(parameter.low)
    }
  }
}

test "a comment after any kind of indented line is refused, and one on its own line isn't" {
  line = each("n int 0..1", "n decimal 0.0..1.0 m per s", "n choice a c#", "does report")
  comment = each("#", "#note", "# two words", "## 5")
  space = each(" ", "\t")
  expect mistake("{ping}  {line}{space}{comment}") == (2, :trailing_comment)
  expect parse("{ping}  {line}\n{space}{comment}").entries == parse("{ping}  {line}").entries
}

test "no line makes the reader panic" (line: Text) {
  _ = mistake(each("", ping, ping + "  n decimal ", ping + "  n choice ") + line)
}

test "a command has no more parameters than a frame can carry" {
  fullest = ping + List.filled_by(255, n => "  p{n} int 0..1\n").join("")
  expect mistake(fullest) is none
  expect mistake(fullest + "  extra int 0..1") == (257, :too_many_parameters)
}

expect parse(ping + "  does enter science").entries[0].effect == :enter(:science)
expect mistake(ping + "  does " + each("", "fly", "on toaster", "reboot now")) == (2, :bad_effect)
expect mistake(ping + "  does report\n  does reboot") == (3, :repeated_effect)

test "a burn needs a duration in seconds" {
  fire = "0x0301 | FIRE | any | hazardous | Fire\n"
  expect mistake(fire + "  t int 1..5 s\n  does burn") is none
  first = each("", "  t int 1..5 ms", "  t int -1..5 s", "  t choice a")
  expect mistake(fire + first + "\n  does burn") == (3, :bad_burn)
}

test "only a burn or a deployment has to be hazardous" {
  (words, is_dangerous) = each(
    ("burn", true),
    ("deploy {each("antenna", "panels", "boom")}", true),
    ("enter {each(Mode.all).name}", false),
    ("{each("on", "off")} heater", false),
    (each("capture", "downlink", "reboot", "report"), false),
  )

  flags = each("", "retired", "hazardous", "retired hazardous")
  text = "0x1 | A | any | {flags} |\n  t int 1..5 s\n  does {words}\n  n int 0..1"
  if is_dangerous and not flags.contains("hazardous") {
    expect mistake(text) == (3, :unmarked_hazard)
  } else {
    expect parse(text).entries[0].is_hazardous == flags.contains("hazardous")
  }
}

test "a byte-order mark from a Windows editor is skipped" {
  expect mistake("\u{feff}" + ping) is none
}

// A command as a team might leave it, with any of its lines commented out.
data Edited { heading: Marking, details: Details, effect_at: u8? }
type Details = List<(Filler, Marking)> where it.size <= 3

table Marking | prefix: Str {
  in_use      | ""
  spaced      | "# "
  tight       | "#"
  indented    | " \t## "
}

table Filler | text: Str {
  nothing    | ""
  blank      | " \n"
  remark     | "# in watts\n"
  three_bars | "  # off | slow | usual | fast\n"
}

// Returns each command's name, the names of its parameters, and whether it has an effect.
fn outline(text: Str) -> List<(Text, List<Text>, Bool)> {
  parse(text).entries.map(
    entry => (entry.name, entry.parameters.map(each_one => each_one.name), entry.effect is not none)
  )
}

test "whichever lines are commented out, a command has only what's under its own heading" (
  commands: List<Edited>,
) {
  var text = "", expected = List<(Text, List<Text>, Bool)>(), stray_lines = List<Int>()
  for at, command in commands {
    text.add("{command.heading.prefix}0x{at} | C{at} | any | | Go\n")
    var names = List<Text>(), has_effect = false
    for index, (filler, marking) in command.details {
      is_effect = command.effect_at is some(place) and place % 3 == index
      detail = if is_effect { "does reboot" } else { "p{at}_{index} int 0..1" }
      text.add("{filler.text}{marking.prefix}  {detail}\n")
      if marking != :in_use { continue }

      if command.heading != :in_use { stray_lines.push(text.count("\n")) }
      if is_effect { has_effect = true } else { names.push("p{at}_{index}") }
    }

    if command.heading == :in_use { expected.push(("C{at}", names, has_effect)) }
  }

  if stray_lines.first() is some(first) {
    expect mistake(text) == (first, :commented_heading)
  } else {
    expect outline(text) == expected
  }
}

test "it takes four or more bars for a comment to end a command, wherever they are" {
  bars = each(0..=6)
  comment = each("#", "  # a ") + each("|", " | b").repeat(bars)
  expect mistake("{ping}  m int 0..1\n{comment}\n  n int 0..1")
    == if bars >= 4 { (4, Problem.commented_heading) } else { none }
}

test "commenting out any one built-in heading changes no other command" {
  lines = builtin_text.lines()
  all_entries = builtin().entries
  for at, line in lines {
    if not line.starts_with("0x") { continue }

    text = lines[..at].join("\n") + "\n# " + lines[at..].join("\n")
    if lines.get(at + 1) is some(next) and next.starts_with(" ") {
      expect mistake(text) == (at + 2, :commented_heading)
    } else {
      expect parse(text).entries == all_entries.filter(entry => not line.contains(" {entry.name} "))
    }
  }
}

test "a space anywhere inside a range is refused, so part of a bound never passes for a unit" (
  bounds: (i32, i32),
  drawn_places: decimal.Places,
) {
  (low, high) = (min(bounds.0, bounds.1), max(bounds.0, bounds.1))
  places = each(0, drawn_places)
  start = "{ping}  n {if places == 0 { "int" } else { "decimal" }}"
  range = "{decimal.text(low, places)}..{decimal.text(high, places)}"
  unit = each("", " m", "\u{a0}m", " 1/s")
  for at in 1..range.size {
    for space in [" ", "\t", " \u{a0}", "\u{a0}", "\u{202f}"] {
      expect mistake("{start} {range[..at]}{space}{range[at..]}{unit}")?.0 == 2
    }
  }
}

test "a unit may have digits in it, and a choice may be a number" {
  unit = each("1/s", "10ms", "m2", "per 10 s", "0.5 dB", "%")
  loaded = parse("{ping}  n int 0..9 {unit}\n  baud choice 1200 9600")
  expect loaded.entries[0].parameters.map(parameter => parameter.range_text())
    == ["0 to 9 {unit}", "1200/9600"]
}

// What's true of some bounds. `count` is the number in its last place, or none if it's no number.
table KnownBound | text: Str                | count: Int? | places: Int | exponent_digits: Int {
  lowest         | "-2147483648"            | -2147483648 | 0           | 0
  one            | "1"                      | 1           | 0           | 0
  too_high       | "2147483648"             | 2147483648  | 0           | 0
  tenths         | "-0.5"                   | -5          | 1           | 0
  too_many       | "214748364.8"            | 2147483648  | 1           | 0
  finest         | "0.000000000000000001"   | 1           | 18          | 0
  too_fine       | "0.0000000000000000001"  | 1           | 19          | 0
  far_finer      | "0.00000000000000000000" | 0           | 20          | 0
  thousand       | "1e3"                    | 1000        | 0           | 1
  fraction       | "15e-1"                  | 15          | 1           | 1
  padded         | "1e0001"                 | 10          | 0           | 4
  missing        | ""                       | none        | 0           | 0
  word           | "ten"                    | none        | 0           | 0
  with_unit      | "1.5m2"                  | none        | 1           | 0
}

// Returns the message for each of README.md's conditions that this range breaks.
fn broken_conditions(is_whole: Bool, low: KnownBound, high: KnownBound) -> List<Str> {
  bounds = [low, high]
  conditions = [
    (
      "expected LOW..HIGH, with LOW no higher than HIGH and both within 32 bits",
      bounds.any(bound => bound.count is not some(-2147483648..=2147483647))
        or (low.places == high.places and low.count is some(a) and high.count is some(b) and a > b),
    ),
    (
      "an int has no decimal places, and a decimal's bounds have the same number",
      if is_whole { bounds.any(bound => bound.places > 0) } else { low.places != high.places },
    ),
    (
      "a decimal's bounds show its places, so they can't have an exponent",
      not is_whole and bounds.any(bound => bound.exponent_digits > 0),
    ),
    ("an exponent has at most 3 digits", bounds.any(bound => bound.exponent_digits > 3)),
    ("a decimal has at least 1 place", not is_whole and bounds.any(bound => bound.places == 0)),
    ("a decimal has at most 18 places", not is_whole and bounds.any(bound => bound.places > 18)),
  ]

  conditions.filter(condition => condition.1).map(condition => condition.0)
}

test "a range loads, or is refused for a condition that it really breaks" {
  (kind, low, high) = (each("int", "decimal"), each(KnownBound.all), each(KnownBound.all))
  broken = broken_conditions(kind == "int", low, high)
  if mistake("{ping}  n {kind} {low.text}..{high.text}") is some((_, problem)) {
    expect broken.has(problem.message.unquoted())
  } else {
    expect broken.is_empty()
  }
}

test "a range's mistakes are named in a fixed order" {
  (definition, first) = each(
    ("int ten 000", Problem.no_range),
    ("int ten..1 000", Problem.spaced_bound),
    ("decimal 1e3..ten", Problem.bound_not_number),
    ("decimal 0.{"0".repeat(19)}..1e3", Problem.exponent_in_decimal),
    ("decimal 1..0.{"0".repeat(19)}", Problem.too_many_places),
    ("decimal 2147483648..0.5", Problem.bad_places),
    ("decimal 2147483648..0", Problem.too_few_places),
    ("int 2147483648..1.e3", Problem.bad_places),
    ("int 2147483648..15e-1", Problem.bound_too_large),
    ("int 15e-1..1e0001", Problem.bad_places),
    ("int 1e0001..15e-1", Problem.too_many_exponent_digits),
    ("int 1..-2147483649", Problem.bound_too_large),
  )

  expect mistake("{ping}  n {definition}") == (2, first)
}

test "a decimal with more than 18 places in either bound is told that, whatever the other has" {
  (long, other) = ("1.{"0".repeat(each(19, 20, 1000))}", each("1", "0.5", "0.{"0".repeat(19)}"))
  range = each("{long}..{other}", "{other}..{long}")
  expect mistake("{ping}  n decimal {range}")?.1.message.unquoted()
    == "a decimal has at most 18 places"
}
