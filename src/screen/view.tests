import extra/tui
import /src/dictionary/file

const down = "\x1b[B"

// The app on a screen of 80 by 24, with no terminal.
type Operator { app: App, session: ui.Session }

fn Operator.new() -> Operator {
  Operator { app: App.new(file.builtin()), session: ui.Session.new((80, 24)) }
}

fn Operator.render(edit self) -> tui.Frame {
  @session.render((edit provider) => with ui.View = edit provider { show(edit @app) })
}

// Types the keys, and returns the text on the screen.
fn Operator.press(edit self, keys: Str) -> Text {
  @session.send_keys(keys, uses_alt: false)
  @render().text()
}

test "typing narrows the list" {
  var operator = Operator.new()
  expect operator.press("").contains("OBC_PING")

  screen = operator.press("fire")
  expect screen.contains("PROP_FIRE_THRUSTER hazardous") and not screen.contains("OBC_PING")
  expect screen.contains("Fire the cold-gas thruster")
}

test "the arrows move the selection, and typing moves it back to the best match" {
  var operator = Operator.new()
  _ = operator.press(down)
  expect ui.highlighted_text(operator.render()).contains("OBC_REPORT_HEALTH")

  _ = operator.press("ping")
  expect ui.highlighted_text(operator.render()).contains("OBC_PING")
}

test "a retired command can't be found" {
  var operator = Operator.new()
  expect operator.press("mode_ground_test").contains("No command matches.")
}
