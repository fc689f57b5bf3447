import ./keys { ctrl_u, down, escape, up }
import ./view { Operator }

test "typing narrows the list" {
  var operator = Operator.new()
  expect operator.press("").contains("OBC_PING")

  screen = operator.press("fire")
  expect screen.contains("PROP_FIRE_THRUSTER hazardous") and not screen.contains("OBC_PING")
  expect screen.contains("Fire the cold-gas thruster")
}

test "the arrows move the selection, and typing moves it back to the best match" {
  var operator = Operator.new()
  _ = operator.press(down)
  expect ui.highlighted_text(operator.render()).contains("OBC_REPORT_HEALTH")

  _ = operator.press("ping")
  expect ui.highlighted_text(operator.render()).contains("OBC_PING")
}

test "Enter opens the command that's highlighted" (downs: u8, ups: u8) {
  var operator = Operator.new()
  _ = operator.press(each("", "deploy") + down.repeat(1 + downs % 20) + up.repeat(ups % 3))
  highlighted = copy ui.highlighted_text(operator.render()).words().first() else ""

  _ = operator.press("\r")
  expect operator.order()?.entry.name == highlighted
}

test "the command that's moved to is the one that's sent, with no pause between the keys" {
  var operator = Operator.new()
  _ = operator.press("{down}\r\r{escape}\r\r")
  expect operator.sent() == ["OBC_REPORT_HEALTH", "OBC_PING"]
}

test "a command is marked only while the mode doesn't allow it" {
  var operator = Operator.new()
  expect operator.press("mode_science").contains("MODE_SCIENCE (not in safe)")

  screen = operator.press("{ctrl_u}mode_nominal\r\r{escape}mode_science")
  expect screen.contains("MODE_SCIENCE") and not screen.contains("MODE_SCIENCE (")
}

test "the summary is that of the highlighted command" {
  var operator = Operator.new()
  expect operator.press(down + down).contains("Restart the computer, in safe mode")
}

test "a retired command can't be found" {
  var operator = Operator.new()
  expect operator.press("mode_ground_test").contains("No command matches.")
}

test "Enter does nothing when nothing matches" {
  var operator = Operator.new()
  expect operator.press("qqq\r\r").contains("No command matches.") and operator.sent().is_empty()
}
