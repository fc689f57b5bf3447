// Whole sessions that test the log's file, and what happens when it can't be saved.
import io
import tasks
import /src/main {
  debrief, logged, run_and_look, run_console, screen, stop_in_each_way, use_option,
}
import /src/screen/keys { ctrl_q, ctrl_x, escape }

with main

test "the log is saved, after that of an earlier session" {
  io.save("uplink.log", "earlier\n")
  Stdin.after(1500ms, "obc_ping\r\r{escape}obc_reboot\r\r")
  Stdin.after(12500ms, ctrl_x + ctrl_q)
  expect run_console() == 0
  expect logged(before: "earlier\n") == [
    "T+0:00:01 SENT #1 OBC_PING [eb900001000100200a6df4]",
    "T+0:00:01 DONE #1 OBC_PING: acknowledged",
    "T+0:00:01 ARMED OBC_REBOOT",
    "T+0:00:11 DISARMED OBC_REBOOT: the window closed",
    "T+0:00:12 REFUSED OBC_REBOOT: the 10s arming window has closed",
  ]
}

test "what a full disk can't take is shown as a warning, and printed at the end" {
  Fs.free_bytes = 60
  Stdin.after(1s, "obc_ping\r\r")
  Stdin.after(5s, ctrl_q)
  expect run_console() == 1 and Stdout.out.contains("The log isn't being saved")
  expect Stdout.out.ends_with("DONE #1 OBC_PING: acknowledged\n")
}

test "each time that saving fails, the log catches up within a second of there being room" {
  outage = each(2200ms, 3200ms)
  (exit_code, _) = tasks.all(run_console, () => {
    _ = tasks.sleep(100ms)
    Stdin.after(0s, "obc_ping\r")
    for sequence in 1..=2 {
      Fs.free_bytes = 0
      Stdin.after(100ms, "\r")
      _ = tasks.sleep(outage)
      expect screen().contains("The log isn't being saved")
      expect logged().size == 2 * sequence - 2

      Fs.free_bytes = 1000
      _ = tasks.sleep(1s)
      expect not screen().contains("The log isn't being saved")
      expect logged().size == 2 * sequence
      expect debrief()[2 * sequence - 2].starts_with("SENT #{sequence} OBC_PING [")
    }

    Stdin.after(0s, ctrl_q)
  })

  expect exit_code == 0
}

test "what's unsaved is tried once more, however the program is stopped" {
  Stdin.after(1200ms, "obc_ping\r\r")
  stop_in_each_way(1500ms)

  // The room comes back too late for a retry.
  Fs.free_bytes = 60
  _ = tasks.all(run_console, () => {
    _ = tasks.sleep(1400ms)
    expect logged().is_empty()
    Fs.free_bytes = 1000
  })

  expect logged() == [
    "T+0:00:01 SENT #1 OBC_PING [eb900001000100200a6df4]",
    "T+0:00:01 DONE #1 OBC_PING: acknowledged",
  ]
}

test "the last message about an unsaved log has the file's name as it is" {
  use_option("--log", "lim.log")
  Fs.max_file_size = 1024
  Stdin.after(500ms, "obc_ping\r" + "\r".repeat(16) + ctrl_q)
  expect run_console() == 1 and Stdout.out.ends_with("DONE #16 OBC_PING: acknowledged\n")
  expect Log.lines
    == [`console: can't save the end of the log, so it's printed above: "lim.log": it's too large`]
}

test "every message about a file has its name as it is, and so does the warning on the screen" {
  name = each("a.txt", "pass 2.txt", "débrief.txt", "it's-{"n".repeat(20)}")
  (option, path, start, reason) = each(
    ("--dictionary", name, "can't read the dictionary", "no such file or folder"),
    ("--procedure", name, "can't read the procedure", "no such file or folder"),
    ("--log", "none/{name}", "can't write the log", "no such file or folder"),
    ("--log", name, "can't save the end of the log, so it's printed above", "it's too large"),
  )

  use_option(option, path)
  Fs.max_file_size = 60
  Stdin.after(500ms, "obc_ping\r\r")
  Stdin.after(900ms, ctrl_q)
  (exit_code, shown) = run_and_look(800ms)

  problem = "\"{path}\": {reason}"
  expect exit_code == 1 and Log.lines == ["console: {start}: {problem}"]
  expect shown.contains("The log isn't being saved: {problem}") == (reason == "it's too large")
}
