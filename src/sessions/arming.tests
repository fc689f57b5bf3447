// Whole sessions that test an arming's window, and the clock that it goes by.
import io
import tasks
import /src/main { logged, run_console, run_with_gap }
import /src/screen/keys { ctrl_d, ctrl_q, ctrl_x }

with main

test "setting the computer's clock neither stretches the window nor cuts it short" {
  Stdin.after(1050ms, "obc_reboot\r\r")
  Clock.jump_after(5s, each(-1h, -3s, 3s, 1h))
  (time, last_line) = each(
    (11_040ms, "T+0:00:11 DONE #1 OBC_REBOOT: restarted in safe mode"),
    (11_060ms, "T+0:00:11 REFUSED OBC_REBOOT: the 10s arming window has closed"),
  )

  Stdin.after(time, ctrl_x + ctrl_q)
  expect run_console() == 0 and logged().last() == last_line
}

test "the time that the computer spends asleep counts toward the window" {
  (nap, last_line) = each(
    (7900ms, "T+0:00:10 DONE #1 OBC_REBOOT: restarted in safe mode"),
    (8100ms, "T+0:00:11 REFUSED OBC_REBOOT: the 10s arming window has closed"),
    (8h, "T+8:00:03 REFUSED OBC_REBOOT: the 10s arming window has closed"),
  )

  Stdin.after(1050ms, "obc_reboot\r\r")
  Stdin.after(3050ms, ctrl_x + ctrl_q)
  expect run_with_gap(2s, nap) == 0 and logged().last() == last_line
}

test "while another program holds the log's lock, Ctrl-X still fires within the window" {
  Stdin.after(1s, "obc_reboot\r\r")
  Stdin.after(10_500ms, ctrl_x)
  Stdin.after(15s, ctrl_q)
  (exit_code, _) = tasks.all(run_console, () => {
    _ = tasks.sleep(500ms)
    _lock = io.lock("uplink.log")
    _ = tasks.sleep(13s)
  })

  expect exit_code == 0
  expect logged().last() == "T+0:00:10 DONE #1 OBC_REBOOT: restarted in safe mode"
}

test "Ctrl-D after the window has closed does nothing, and only one Ctrl-X is told of the window" {
  Stdin.after(500ms, "obc_reboot\r\r")
  Stdin.after(11_200ms, "{ctrl_d}{ctrl_x}{ctrl_x}{ctrl_q}")
  expect run_console() == 0
  expect logged() == [
    "T+0:00:00 ARMED OBC_REBOOT",
    "T+0:00:10 DISARMED OBC_REBOOT: the window closed",
    "T+0:00:11 REFUSED OBC_REBOOT: the 10s arming window has closed",
    "T+0:00:11 REFUSED OBC_REBOOT: it's hazardous, and isn't armed",
  ]
}
