// Whole sessions with a team's own dictionary.
import /src/main {
  debrief, expect_no_start, logged, rehearse, run_console, use_dictionary, use_option,
}
import /src/screen/keys { ctrl_q, ctrl_u, ctrl_x, escape }

with main

const builtin_text: Str = embed "../dictionary/commands.txt"
const commented_out = "the heading above this line is commented out"

// Returns the built-in dictionary, with these lines commented out.
fn builtin_without(numbers: [Int]) -> Text {
  var text = ""
  for index, line in builtin_text.lines() {
    text.add(if numbers.has(index + 1) { "# {line}\n" } else { "{line}\n" })
  }

  text
}

fn fire_dictionary(flags: Str) -> Text {
  "0x0301 | FIRE | any | {flags} | Fire\n  duration decimal 0.1..30.0 s\n  does burn\n"
}

fn boom_dictionary(flags: Str) -> Text {
  """
    0x0001 | PING | any | | Ask
    0x0203 | BOOM | any | {flags} | Release the boom
      does deploy boom
    """
}

fn climb_dictionary(range: Str) -> Text { "0x0001 | GO | any | | Climb\n  alt int {range} m\n" }

// Each bound has this many places.
fn trim_dictionary(places: Size) -> Text {
  zeros = "0".repeat(places)
  "0x0001 | TRIM | any | | Trim the bias\n  bias decimal 0.{zeros}..0.{zeros[1..]}1\n"
}

// Checks that the console won't start with this dictionary, and names this line and reason.
fn expect_mistake(dictionary: Str, number: Int, reason: Str) {
  use_dictionary(dictionary)
  expect_no_start("line {number} of the dictionary: {reason}")
}

test "a team's own dictionary replaces the built-in one" {
  use_dictionary("0x7 | WAVE | any | | Say hello\n")
  use_option("--log", "team.log")
  Stdin.after(500ms, "\r\r{ctrl_q}")
  expect run_console() == 0 and not Stdout.out.contains("OBC_PING")
  expect logged("team.log")[0] == "T+0:00:00 SENT #1 WAVE [eb9000010007007650ca72]"
}

// Hazards

test "a burn or a deployment that isn't hazardous stops the console, even if it's retired" {
  dictionary = each(fire_dictionary(""), boom_dictionary(""), boom_dictionary("retired"))
  expect_mistake(dictionary, 3, "a command that burns or deploys must be hazardous")
}

test "a team's hazardous burn is only armed by Enter, and fires at Ctrl-X" {
  (key, outcome) = each(
    ("", "DISARMED FIRE duration=1.5: the session ended"),
    (ctrl_x, "SENT #1 FIRE duration=1.5 [eb9000010301010000000f35f9e061]"),
  )

  use_dictionary(fire_dictionary("hazardous"))
  _ = rehearse("\r1.5\r{key}")
  expect debrief()[..2] == ["ARMED FIRE duration=1.5", outcome]
}

test "a deployment that's hazardous and retired loads, and isn't offered" {
  use_dictionary(boom_dictionary("hazardous retired"))
  _ = rehearse("")
  expect debrief().is_empty()
  expect Stdout.out.contains("PING") and not Stdout.out.contains("BOOM")
}

test "a reboot that isn't marked hazardous needs no arming" {
  use_dictionary("0x0003 | REBOOT | any | | Restart\n  does reboot\n")
  _ = rehearse("\r\r")
  expect debrief()
    == ["SENT #1 REBOOT [eb900001000300123c0f76]", "DONE #1 REBOOT: restarted in safe mode"]
}

// Headings that are commented out

test "an effect that's left under a commented-out heading stops the console" {
  expect builtin_text.lines()[212].contains("| EPS_HARD_RESET |")
  expect_mistake(builtin_without([213]), 214, commented_out)
}

test "a parameter under a commented-out heading stops the console, wherever the comment starts" {
  dictionary = """
    0x0001 | PING | any | | Ask
    {each("", "  ")}#0x0002 | SET_POWER | any | | Set the power

    # in watts
      level int 0..5
    """

  expect_mistake(dictionary, 5, commented_out)
}

test "a command that's commented out whole isn't offered, and the one above it is unchanged" {
  use_dictionary(builtin_without([213, 214]))
  _ = rehearse("eps_hard_reset\r\r{ctrl_u}eps_balance_cells\r\r")
  expect debrief().size == 2 and debrief()[1] == "DONE #1 EPS_BALANCE_CELLS: acknowledged"
}

test "commands go out as written around one that's commented out, and a comment with three bars" {
  dictionary = """
    0x0001 | PING | any | | Ask
    # 0x0002 | SET_POWER | any | | Set the power
    #   level int 0..5
    0x0003 | SET_RATE | any | | Set the rate
    # 0 is off | 1 is slow | 5 is usual | 9 is fast
      rate int 0..9 1/s
    """

  use_dictionary(dictionary)
  _ = rehearse("ping\r\r{escape}set_rate\r3\r")
  expect debrief() == [
    "SENT #1 PING [eb900001000100200a6df4]",
    "DONE #1 PING: acknowledged",
    "SENT #2 SET_RATE rate=3 [eb90000200030100000003cee0103f]",
    "DONE #2 SET_RATE: acknowledged",
  ]
}

// Ranges

test "a bound with a space in it stops the console" {
  reason = "a bound can't have a space in it, and a unit can't begin with a number on its own"
  expect_mistake(climb_dictionary("0..1 000"), 2, reason)
}

test "a value within a bound of 1000, written with no space, goes out" {
  use_dictionary(climb_dictionary("0..1000"))
  _ = rehearse("\r500\r")
  expect debrief()[0] == "SENT #1 GO alt=500 [eb900001000101000001f43765e029]"
}

test "a decimal with 19 places stops the console, which gives the limit" {
  expect_mistake(trim_dictionary(19), 2, "a decimal has at most 18 places")
}

test "a decimal with 18 places loads, and its value goes out" {
  use_dictionary(trim_dictionary(18))
  _ = rehearse("\r1e-18\r")
  expect debrief()[0].starts_with("SENT #1 TRIM bias=0.000000000000000001 [eb90000100010100000001")
}

test "of a range's several mistakes, only the first is named" {
  (range, reason) = each(
    (
      "decimal ten..1e3",
      "expected LOW..HIGH, with LOW no higher than HIGH and both within 32 bits",
    ),
    (
      "decimal 0.0000000000000000000..1e3",
      "a decimal's bounds show its places, so they can't have an exponent",
    ),
    (
      "int 1e0001..2.5",
      "an int has no decimal places, and a decimal's bounds have the same number",
    ),
  )

  expect_mistake("0x0001 | TRIM | any | | Trim the bias\n  bias {range}\n", 2, reason)
}
