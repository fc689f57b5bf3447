import /src/dictionary/file
import ./keys { escape, page_up }
import ./view { Operator, long_command }

test "the screen shows the step, a wait's countdown and the next step, and then the counts" {
  var operator = Operator.new("OBC_PING\nwait 2\nOBC_SET_WATCHDOG timeout=3e1")
  expect operator.press("").contains(" Step 1 of 3  OBC_PING\n Next: wait 2\n")

  _ = operator.wait(3s)
  expect operator.press("\r\r")
    .contains(" Step 2 of 3  wait 2  2.0 s left\n Next: OBC_SET_WATCHDOG timeout=30\n")
  expect operator.wait(1500ms).contains("wait 2  0.5 s left")
  expect operator.wait(500ms).contains(" Step 3 of 3  OBC_SET_WATCHDOG timeout=30\n Next: the end")

  // The form shows the craft's answer, and not the procedure's lines that follow it in the log.
  expect operator.press("\r").contains("│DONE #2 OBC_PING: acknowledged")
  expect operator.press("{escape}obc_set_watchdog\r30\r").contains("│DONE #3 OBC_SET_WATCHDOG")
  expect operator.wait(1m)
    .contains("\n PROCEDURE ENDED: 3 done, 0 skipped, 0 left, 1 off-procedure\n")
}

test "a procedure takes no room from the form, the picker, the craft's panel or the banner" {
  keys = each("", "fire\r1.5\raft\r", "obc_reboot\r\r")
  var with_steps = Operator.new("OBC_PING"), without = Operator.new()
  (shown, before) = (with_steps.press(keys), without.press(keys))
  expect shown.lines()[..13] == before.lines()[..13] and shown.lines()[23] == before.lines()[23]
  expect not before.contains("Step ") and not before.contains("PROCEDURE")
}

test "every built-in command is shown whole, as the step and as the next" {
  for entry in file.builtin().entries {
    if entry.is_retired or entry.parameters.size < 2 { continue }

    settings = entry.parameters.map(one => {
      (low, high) = (one.write(one.low), one.write(one.high))
      "{one.name}={if low.size > high.size { low } else { high }}"
    })

    line = "{entry.name} {settings.join(" ")}"
    var operator = Operator.new("{line}\n".repeat(100))
    expect operator.press("").contains(" Step 1 of 100  {line}\n Next: {line}\n")
  }
}

test "a long step wraps, and Page Up still misses no line of the shorter log" {
  (count, ending) = each((1, "p0=0"), (16, "p15=15"), (255, "…"))
  (dictionary, line) = long_command(count)
  var operator = Operator.new(line, dictionary)
  var seen = operator.press("ping\r" + "\r".repeat(9))
  expect seen.contains("{ending}\n Next: the end")

  for _ in 0..20 { seen.add(operator.press(page_up)) }
  for record in operator.app.mission.log {
    expect record.event.line().split('[').all(part => seen.contains(part))
  }
}
