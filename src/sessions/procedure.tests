// Whole sessions that follow a procedure.
import tasks
import /src/main {
  debrief, expect_no_start, logged, rehearse, run_console, run_with_gap, screen, use_procedure,
}
import /src/screen/keys { ctrl_n, ctrl_o, ctrl_q, ctrl_u, ctrl_x, escape, up }

with main

const wake_up = "# Wake up\nOBC_PING\n\ncheck mode safe\n"
const sample_procedure: Str = embed "../../procedures/first_image.txt"

test "a mistake in a procedure stops the console, before it writes to the log" {
  (line, reason) = each(
    ("OBC_SET_WATCHDOG timeout=9", "timeout must be 10 to 3600 s"),
    ("PROP_FIRE_THRUSTER duration=1.55 nozzle=aft", "duration must be in steps of 0.1 s"),
    ("PROP_FIRE_THRUSTER duration=1.5", "nozzle is missing"),
    ("OBC_SET_WATCHDOG timeout=10 timeout=10", "timeout is given twice"),
    ("OBC_PING count=1", "OBC_PING has no parameter named count"),
    ("PROP_FIRE_PULSE", "PROP_FIRE_PULSE is retired"),
    ("OBC_PONG", "OBC_PONG isn't in the dictionary"),
    ("wait 0", "expected wait SECONDS, a whole number from 1 to 86400"),
    (
      "check mode cruise",
      "expected check mode MODE, one of safe/detumble/nominal/science/maneuver",
    ),
    ("check battery 101", "expected check battery PERCENT, a whole number from 0 to 100"),
  )

  use_procedure("# Wake up\nOBC_PING\n{line}\n")
  expect_no_start("line 3 of the procedure: {reason}")
}

test "README.md's walk through the sample procedure downlinks an image" {
  use_procedure(sample_procedure)
  Stdin.after(1s, "{ctrl_n}\r{ctrl_n}")
  Stdin.after(7s, "{ctrl_n}\r{ctrl_x}".repeat(2) + ctrl_n + "{ctrl_n}\r".repeat(8) + ctrl_q)
  expect run_console() == 0
  expect debrief().has("DONE #10 COMM_DOWNLINK_IMAGES: 1 image sent")
  expect debrief().last() == "PROCEDURE ENDED: 14 done, 0 skipped, 0 left, 0 off-procedure"
}

// Commands and checks

test "Ctrl-N alone sends nothing and logs nothing" {
  use_procedure(wake_up)
  expect rehearse(ctrl_n).contains("Step 1 of 2  OBC_PING")
  expect debrief() == ["PROCEDURE ENDED: 0 done, 0 skipped, 2 left, 0 off-procedure"]
}

test "after the last step, no frame is off-procedure, and the counts aren't logged again" {
  counts = "PROCEDURE ENDED: 2 done, 0 skipped, 0 left, 0 off-procedure"
  use_procedure(wake_up)
  expect rehearse("{ctrl_n}\r{ctrl_n}\r").contains(counts)
  expect debrief() == [
    "SENT #1 OBC_PING [eb900001000100200a6df4]",
    "DONE #1 OBC_PING: acknowledged",
    "STEP 1 DONE OBC_PING",
    "STEP 2 DONE check mode safe",
    counts,
    "SENT #2 OBC_PING [eb90000200010032bfc21a]",
    "DONE #2 OBC_PING: acknowledged",
  ]
}

test "a burn of 15 for 1.5 is off-procedure, and its step stays current" {
  use_procedure("MODE_NOMINAL\nMODE_MANEUVER\nPROP_FIRE_THRUSTER nozzle=AFT duration=1.50\n")
  wrong_burn = "{up}{ctrl_u}15\r\r{ctrl_x}"
  _ = rehearse("{ctrl_n}\r{ctrl_n}\r{ctrl_n}{ctrl_x}{wrong_burn}{ctrl_n}\r{ctrl_n}{ctrl_x}")
  expect debrief()[6..] == [
    "REFUSED PROP_FIRE_THRUSTER duration=1.5 nozzle=aft: it's hazardous, and isn't armed",
    "ARMED PROP_FIRE_THRUSTER duration=15.0 nozzle=aft",
    "SENT #3 PROP_FIRE_THRUSTER duration=15.0 nozzle=aft [eb9000030301020000009600000001e656d6a0]",
    "DONE #3 PROP_FIRE_THRUSTER: fired for 15s",
    "OFF-PROCEDURE #3 PROP_FIRE_THRUSTER",
    "ARMED PROP_FIRE_THRUSTER duration=1.5 nozzle=aft",
    "SENT #4 PROP_FIRE_THRUSTER duration=1.5 nozzle=aft [eb9000040301020000000f000000014ed87a4e]",
    "DONE #4 PROP_FIRE_THRUSTER: fired for 1.5s",
    "STEP 3 DONE PROP_FIRE_THRUSTER duration=1.5 nozzle=aft",
    "PROCEDURE ENDED: 3 done, 0 skipped, 0 left, 1 off-procedure",
  ]
}

test "a step that was refused and then failed is done by hand, after two recovery commands" {
  by_hand = "{escape}cam_power_on\r\r{escape}cam_capture_test_pattern\r\r"
  use_procedure("CAM_CAPTURE_TEST_PATTERN")
  _ = rehearse("{ctrl_n}\r{escape}mode_nominal\r\r{ctrl_n}\r{by_hand}")
  expect debrief().filter(line => not line.starts_with("SENT")) == [
    "REFUSED CAM_CAPTURE_TEST_PATTERN: not allowed in safe mode, only in nominal/science",
    "DONE #1 MODE_NOMINAL: in nominal mode",
    "OFF-PROCEDURE #1 MODE_NOMINAL",
    "FAILED #2 CAM_CAPTURE_TEST_PATTERN: the camera is off",
    "DONE #3 CAM_POWER_ON: camera on",
    "OFF-PROCEDURE #3 CAM_POWER_ON",
    "DONE #4 CAM_CAPTURE_TEST_PATTERN: 1 image stored",
    "STEP 1 DONE CAM_CAPTURE_TEST_PATTERN",
    "PROCEDURE ENDED: 1 done, 0 skipped, 0 left, 2 off-procedure",
  ]
}

test "a check that isn't met stays current, until it's skipped" {
  use_procedure("check battery 80\ncheck battery 81\ncheck mode nominal\nOBC_PING\n")
  _ = rehearse(ctrl_n + ctrl_n + ctrl_o + ctrl_n)
  expect debrief() == [
    "STEP 1 DONE check battery 80",
    "STEP 2 NOT MET check battery 81: the battery is at 80%",
    "STEP 2 SKIPPED check battery 81",
    "STEP 3 NOT MET check mode nominal: the craft is in safe mode",
    "PROCEDURE ENDED: 1 done, 1 skipped, 2 left, 0 off-procedure",
  ]
}

test "skipping a step disarms it, so that it can't be executed as the next" {
  use_procedure("DEPLOY_ANTENNA\nDEPLOY_ANTENNA\n")
  shown = rehearse("{ctrl_n}\r{ctrl_o}{ctrl_x}")
  expect shown.contains("Step 2 of 2")
    and debrief() == [
      "ARMED DEPLOY_ANTENNA",
      "DISARMED DEPLOY_ANTENNA: the operator disarmed it",
      "STEP 1 SKIPPED DEPLOY_ANTENNA",
      "REFUSED DEPLOY_ANTENNA: it's hazardous, and isn't armed",
      "PROCEDURE ENDED: 0 done, 1 skipped, 1 left, 0 off-procedure",
    ]
}

// Waits

test "a wait ends by itself, and a frame that's sent during it doesn't count for the next step" {
  use_procedure("OBC_PING\nwait 2\nOBC_PING\n")

  // The session starts a little after the test does, once its files are open.
  Stdin.after(3050ms, "{ctrl_n}\r")
  Stdin.after(4050ms, "{ctrl_n}\r")
  Stdin.after(6s, ctrl_q)
  (exit_code, _) = tasks.all(run_console, () => {
    _ = tasks.sleep(5s)
    expect logged().last() == "T+0:00:04 OFF-PROCEDURE #2 OBC_PING"

    _ = tasks.sleep(200ms)
    expect logged().last() == "T+0:00:05 STEP 2 DONE wait 2"
    expect screen().contains("Step 3 of 3  OBC_PING")
  })

  expect exit_code == 0
  expect debrief().last() == "PROCEDURE ENDED: 2 done, 0 skipped, 1 left, 1 off-procedure"
}

test "a wait goes by the arming window's clock" {
  use_procedure("wait 60\nwait 60")
  Clock.jump_after(1s, each(-1h, 1h))
  Stdin.after(5500ms, ctrl_q)
  expect run_with_gap(2s, 100s) == 0
    and logged() == [
      "T+0:01:00 STEP 1 DONE wait 60",
      "T+0:01:45 PROCEDURE ENDED: 1 done, 0 skipped, 1 left, 0 off-procedure",
    ]
}

test "a command that was armed by hand during a wait does the step that follows" {
  use_procedure("wait 2\nOBC_REBOOT")
  Stdin.after(500ms, "obc_reboot\r\r")
  Stdin.after(3200ms, ctrl_x + ctrl_q)
  expect run_console() == 0
  expect logged() == [
    "T+0:00:00 ARMED OBC_REBOOT",
    "T+0:00:02 STEP 1 DONE wait 2",
    "T+0:00:03 SENT #1 OBC_REBOOT [eb900001000300123c0f76]",
    "T+0:00:03 DONE #1 OBC_REBOOT: restarted in safe mode",
    "T+0:00:03 STEP 2 DONE OBC_REBOOT",
    "T+0:00:03 PROCEDURE ENDED: 2 done, 0 skipped, 0 left, 0 off-procedure",
  ]
}
