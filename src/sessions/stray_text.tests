// Whole sessions in which text is typed in a form that has no parameters.
import /src/main { debrief, logged, rehearse, run_console, use_keep_alive, use_procedure }
import /src/screen/keys { ctrl_n, ctrl_q, ctrl_x, down, escape }

with main

const stray_text = "it has no parameters, but text was typed"

test "text that's typed in a form with no parameters is refused, and the form says so" {
  rows = rehearse("obc_report_health\rping\r").lines().map(row => copy row.cut_text("││").0)
  expect rows[9..11].map(row => row.trim_prefix("│").trim()).join(" ") == "REFUSED: {stray_text}"
}

test "after stray text, a command goes out once it's opened afresh, and an arrow isn't text" {
  _ = rehearse("obc_report_health\rping\r{escape}obc_report_health\r{down}\r")
  expect debrief() == [
    "REFUSED OBC_REPORT_HEALTH: {stray_text}",
    "SENT #1 OBC_REPORT_HEALTH [eb9000010002000b273e37]",
    "DONE #1 OBC_REPORT_HEALTH: battery 80%, 120.0 g, 0 images",
  ]
}

// Esc, O, B is also how a terminal sends Down.
test "a search whose Esc is lost or forgotten doesn't send the open form's command" {
  _ = rehearse("obc_report_health\r{each(escape, "")}OBC_PING\r\r")
  expect debrief() == List.filled(2, "REFUSED OBC_REPORT_HEALTH: {stray_text}")
}

test "a search whose Esc is lost or forgotten doesn't arm or execute the open form's command" {
  _ = rehearse("deploy_antenna\r{each(escape, "")}OBC_REBOOT\r\r{ctrl_x}")
  expect debrief() == List.filled(3, "REFUSED DEPLOY_ANTENNA: {stray_text}")
}

test "text that's typed after an arming stops its execution, and cancels it" {
  _ = rehearse("deploy_antenna\r\rx{ctrl_x}{escape}deploy_antenna\r\r{ctrl_x}")
  expect debrief() == [
    "ARMED DEPLOY_ANTENNA",
    "DISARMED DEPLOY_ANTENNA: its execution was refused",
    "REFUSED DEPLOY_ANTENNA: {stray_text}",
    "ARMED DEPLOY_ANTENNA",
    "SENT #1 DEPLOY_ANTENNA [eb900001020100238eb99a]",
    "DONE #1 DEPLOY_ANTENNA: antenna deployed",
  ]
}

test "stray text doesn't stop a keep-alive, and neither that nor a check clears it" {
  use_procedure("check mode safe\nOBC_PING")
  use_keep_alive("2")
  Stdin.after(500ms, "obc_ping\rx")
  Stdin.after(3200ms, "{ctrl_n}\r{ctrl_n}\r{ctrl_q}")
  expect run_console() == 0
  expect logged() == [
    "T+0:00:02 SENT #1 OBC_PING [eb900001000100200a6df4]",
    "T+0:00:02 DONE #1 OBC_PING: acknowledged",
    "T+0:00:02 KEEP-ALIVE #1",
    "T+0:00:03 STEP 1 DONE check mode safe",
    "T+0:00:03 REFUSED OBC_PING: {stray_text}",
    "T+0:00:03 SENT #2 OBC_PING [eb90000200010032bfc21a]",
    "T+0:00:03 DONE #2 OBC_PING: acknowledged",
    "T+0:00:03 STEP 2 DONE OBC_PING",
    "T+0:00:03 PROCEDURE ENDED: 2 done, 0 skipped, 0 left, 0 off-procedure",
  ]
}
