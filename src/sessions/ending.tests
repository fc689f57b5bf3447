// What the log says of a session's end, however that comes.
import /src/main {
  logged, run_console, run_with_gap, stop_in_each_way, use_keep_alive, use_procedure,
}
import /src/screen/keys { escape }

with main

// Types the keys in the first second, and then stops the session at the end of a suspend.
fn stop_after_gap(keys: Str, gap: Duration) {
  Stdin.after(500ms, keys)
  stop_in_each_way(840ms)
  _ = run_with_gap(830ms, gap)
}

// Returns the keys for five commands that run the battery low in 86 seconds.
fn drain_battery() -> Text {
  names = [
    "mode_nominal", "mode_science", "comm_transmitter_on", "cam_power_on", "thermal_heater_on",
  ]
  names.map(name => "{name}\r\r{escape}").join("")
}

test "the log says that an arming ended with its session, however the program is stopped" {
  Stdin.after(1200ms, "obc_reboot\r\r")
  stop_in_each_way(3500ms)
  _ = run_console()
  expect logged()
    == ["T+0:00:01 ARMED OBC_REBOOT", "T+0:00:03 DISARMED OBC_REBOOT: the session ended"]
}

test "the log gets the procedure's counts, however the program is stopped" {
  use_procedure("OBC_PING\nwait 2\nOBC_PING")
  Stdin.after(1210ms, "obc_ping\r\r")

  // No tick comes between the wait's end and the session's.
  stop_in_each_way(3250ms)
  _ = run_console()
  expect logged()[2..] == [
    "T+0:00:01 STEP 1 DONE OBC_PING",
    "T+0:00:03 STEP 2 DONE wait 2",
    "T+0:00:03 PROCEDURE ENDED: 2 done, 0 skipped, 1 left, 0 off-procedure",
  ]
}

test "a session that ends while it's suspended logs an arming's true end, and sends nothing" {
  if each(false, true) { use_keep_alive("2") }
  (gap, ending) = each(
    (30s, "T+0:00:30 DISARMED OBC_REBOOT: the window closed"),
    (4s, "T+0:00:04 DISARMED OBC_REBOOT: the session ended"),
  )

  stop_after_gap("obc_reboot\r\r", gap)
  expect logged() == ["T+0:00:00 ARMED OBC_REBOOT", ending]
}

test "a session that ends while it's suspended logs a battery that ran low meanwhile" {
  stop_after_gap(drain_battery(), 120s)
  expect logged().last()
    == "T+0:02:00 ALERT the battery ran low at T+0:01:26, so the craft is in safe mode"
}

test "a session that ends while it's suspended logs a wait, the battery and an arming, in order" {
  use_procedure("wait 5\nOBC_PING")
  use_keep_alive("2")
  stop_after_gap(drain_battery() + "obc_reboot\r\r", 120s)
  expect logged().last_items(5) == [
    "T+0:00:00 ARMED OBC_REBOOT",
    "T+0:00:05 STEP 1 DONE wait 5",
    "T+0:02:00 ALERT the battery ran low at T+0:01:26, so the craft is in safe mode",
    "T+0:02:00 DISARMED OBC_REBOOT: the window closed",
    "T+0:02:00 PROCEDURE ENDED: 1 done, 0 skipped, 1 left, 5 off-procedure",
  ]
}
