import ./keys { escape, page_down, page_up }
import ./view { Operator }

test "the panels follow the craft's mode, power and results" {
  var operator = Operator.new()
  first = operator.press("")
  expect first.contains("Mode     SAFE") and first.contains("Battery  80%")

  screen = operator.press("mode_nominal\r\r{escape}transmitter_on\r\r{escape}")
  expect screen.contains("Mode     NOMINAL") and screen.contains("2.5 in, 6.0 out")
  expect screen.contains("Powered  transmitter") and screen.contains("✓ transmitter on")

  later = operator.wait(260s)
  expect later.contains("Mode     SAFE") and later.contains("% LOW")
  expect later.contains("eclipse for 100 s") and later.contains("ALERT the battery ran low")
}

test "the newest result is at the top" {
  var operator = Operator.new()
  screen = operator.press("obc_ping\r" + "\r".repeat(20))
  lines = screen.lines()
  title = lines.find_where(line => line.contains("Results")) else panic("there's no panel")
  expect lines[title + 1].contains("│#20 OBC_PING") and lines[title + 3].contains("│#19 OBC_PING")
}

test "the log follows its end, and Page Up goes back through it" {
  var operator = Operator.new()
  screen = operator.press("obc_ping\r" + "\r".repeat(20) + each("", escape + "a"))
  expect screen.contains("SENT #20 ") and not screen.contains("SENT #1 ")
  expect operator.press(page_up.repeat(20)).contains("SENT #1 ")
  expect operator.press(page_down.repeat(20)).contains("SENT #20 ")
}
