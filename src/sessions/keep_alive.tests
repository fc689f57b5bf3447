// Whole sessions with --keep-alive.
import tasks
import /src/main {
  debrief, expect_no_start, logged, rehearse, run_and_look, run_console, run_with_gap,
  use_dictionary, use_keep_alive, use_procedure,
}
import /src/screen/keys { ctrl_d, ctrl_n, ctrl_q, ctrl_x, escape }

with main

fn keep_alive_lines() -> List<Text> { logged().filter(line => line.contains("KEEP-ALIVE")) }

// Starting

test "--keep-alive may be 1 or 3600" {
  (seconds, count) = each(("1", 1), ("3600", 0))
  use_keep_alive(seconds)
  Stdin.after(1500ms, ctrl_q)
  expect run_console() == 0 and keep_alive_lines().size == count
}

test "--keep-alive stops the console unless it's a whole number from 1 to 3600" {
  (seconds, reason) = each(
    ("0", "must be 1 to 3600"),
    ("3601", "must be 1 to 3600"),
    ("1.5", "has to be an integer"),
    ("soon", "has to be an integer"),
  )

  use_keep_alive(seconds)
  expect_no_start("--keep-alive {reason} (see --help)", exit_code: 2)
}

// Without the option, `by_hand` is the first line that's logged when the operator tries the
// command.
test "a dictionary with no fit OBC_PING stops the console, but only with --keep-alive" {
  effect = each("reboot", "enter safe", "off camera", "capture")
  sent = "SENT #1 OBC_PING [eb900001000100200a6df4]"
  (definition, reason, by_hand) = each<(Text, Text, Text?)>(
    ("PING | any | | Ask", "isn't in the dictionary", "SENT #1 PING [eb900001000100200a6df4]"),
    ("OBC_PING | safe nominal | | Ask", "isn't allowed in every mode", sent),
    ("OBC_PING | any | hazardous | Ask", "is hazardous", "ARMED OBC_PING"),
    ("OBC_PING | any | retired | Ask", "is retired", none),
    (
      "OBC_PING | any | | Ask\n  count int 1..3",
      "has parameters",
      `REFUSED OBC_PING count="": count must be 1 to 3`,
    ),
    ("OBC_PING | any | | Ask\n  does {effect}", "has an effect other than report", sent),
  )

  use_dictionary("0x0001 | {definition}")
  if each(true, false) {
    use_keep_alive("5")
    expect_no_start("can't keep the link alive: OBC_PING {reason}")
  } else {
    _ = rehearse("\r\r")
    expect debrief().first() == by_hand
  }
}

test "an OBC_PING that only reports can keep the link alive" {
  use_dictionary("0x0001 | OBC_PING | any | | Ask for a reply\n  does report\n")
  use_keep_alive("1")
  Stdin.after(1500ms, ctrl_q)
  expect run_console() == 0
  expect debrief()[1..] == ["DONE #1 OBC_PING: battery 80%, 120.0 g, 0 images", "KEEP-ALIVE #1"]
}

// When a keep-alive goes out

test "a quiet link is pinged, but only with --keep-alive" {
  has_option = each(true, false)
  if has_option { use_keep_alive("2") }
  Stdin.after(5s, ctrl_q)
  expect run_console() == 0

  pings: List<Text> = [
    "T+0:00:02 SENT #1 OBC_PING [eb900001000100200a6df4]",
    "T+0:00:02 DONE #1 OBC_PING: acknowledged",
    "T+0:00:02 KEEP-ALIVE #1",
    "T+0:00:04 SENT #2 OBC_PING [eb90000200010032bfc21a]",
    "T+0:00:04 DONE #2 OBC_PING: acknowledged",
    "T+0:00:04 KEEP-ALIVE #2",
  ]

  expect logged() == if has_option { pings } else { [] }
}

test "a frame puts a keep-alive off, a refusal doesn't, and the form keeps its answer" {
  use_keep_alive("3")
  Stdin.after(2050ms, "mode_nominal\r\r")
  Stdin.after(4050ms, "{escape}obc_set_watchdog\r9\r")
  Stdin.after(6s, ctrl_q)
  (exit_code, shown) = run_and_look(5500ms)

  expect exit_code == 0 and keep_alive_lines() == ["T+0:00:05 KEEP-ALIVE #2"]
  expect shown.contains("KEEP-ALIVE #2")
  expect shown.contains("│REFUSED: timeout must be 10 to 3600 s")
}

test "one keep-alive goes out after a sleep, and setting the clock changes nothing" {
  use_keep_alive("2")
  Clock.jump_after(500ms, each(0s, -1h, 1h))
  Stdin.after(4s, ctrl_q)
  expect run_with_gap(1050ms, 8s) == 0
  expect keep_alive_lines() == ["T+0:00:09 KEEP-ALIVE #1", "T+0:00:11 KEEP-ALIVE #2"]
}

test "a keep-alive is neither early nor a tenth of a second late, wherever the ticks fall" {
  use_keep_alive("1")
  sent_at = 500ms + each(0..10) * 11ms
  Stdin.after(sent_at, "obc_ping\r\r")
  Stdin.after(2s, ctrl_q)
  (exit_code, _) = tasks.all(run_console, () => {
    _ = tasks.sleep(sent_at + 999ms)
    expect keep_alive_lines().is_empty()

    _ = tasks.sleep(101ms)
    expect keep_alive_lines() == ["T+0:00:01 KEEP-ALIVE #2"]
  })

  expect exit_code == 0
}

test "a keep-alive waits for an arming to end, however it does" {
  use_keep_alive("2")
  (key, ending, ping) = each(
    (ctrl_x, "T+0:00:05 SENT #1 OBC_REBOOT [eb900001000300123c0f76]", "T+0:00:07 KEEP-ALIVE #2"),
    (ctrl_d, "T+0:00:05 DISARMED OBC_REBOOT: the operator disarmed it", "T+0:00:05 KEEP-ALIVE #1"),
    ("", "T+0:00:11 DISARMED OBC_REBOOT: the window closed", "T+0:00:11 KEEP-ALIVE #1"),
  )

  Stdin.after(1500ms, "obc_reboot\r\r")
  if not key.is_empty() { Stdin.after(5500ms, key) }
  Stdin.after(12s, ctrl_q)
  expect run_console() == 0 and logged()[..2] == ["T+0:00:01 ARMED OBC_REBOOT", ending]
  expect keep_alive_lines()[0] == ping
}

// What it leaves alone

test "a value is typed on both sides of a keep-alive" {
  use_keep_alive("2")
  Stdin.after(1s, "obc_set_watchdog\r6")
  Stdin.after(3s, "0\r{ctrl_q}")
  expect run_console() == 0
  expect debrief()[2..4]
    == ["KEEP-ALIVE #1", "SENT #2 OBC_SET_WATCHDOG timeout=60 [eb9000020006010000003c284bacb1]"]
}

test "a keep-alive doesn't do a step of OBC_PING" {
  use_procedure("OBC_PING")
  use_keep_alive("2")
  Stdin.after(3s, "{ctrl_n}\r{ctrl_q}")
  expect run_console() == 0
  expect debrief() == [
    "SENT #1 OBC_PING [eb900001000100200a6df4]",
    "DONE #1 OBC_PING: acknowledged",
    "KEEP-ALIVE #1",
    "SENT #2 OBC_PING [eb90000200010032bfc21a]",
    "DONE #2 OBC_PING: acknowledged",
    "STEP 1 DONE OBC_PING",
    "PROCEDURE ENDED: 1 done, 0 skipped, 0 left, 0 off-procedure",
  ]
}

test "a keep-alive during a wait isn't off-procedure" {
  use_procedure("wait 3")
  use_keep_alive("2")
  Stdin.after(5s, ctrl_q)
  expect run_console() == 0
  expect logged().filter(line => not line.contains("OBC_PING")) == [
    "T+0:00:02 KEEP-ALIVE #1",
    "T+0:00:03 STEP 1 DONE wait 3",
    "T+0:00:03 PROCEDURE ENDED: 1 done, 0 skipped, 0 left, 0 off-procedure",
    "T+0:00:04 KEEP-ALIVE #2",
  ]
}
