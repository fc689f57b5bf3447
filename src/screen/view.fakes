// An operator who presses keys and reads the screen, for the tests of this folder.
import extra/tui
import /src/dictionary/file
import /src/mission/keep_alive { Interval }
import /src/mission/order { Order }
import /src/mission/procedure_file
import ./keys { escape }

// The app on a screen of 80 by 24, with no terminal.
pub type Operator { pub readonly app: App, pub session: ui.Session, now: Duration = 0s }

pub fn Operator.new(
  procedure: Str = "",
  dictionary: Dictionary = file.builtin(),
  keep_alive: Interval? = none,
) -> Operator {
  steps = procedure_file.parse(procedure, dictionary)
  app = App.new(dictionary, steps, keep_alive.map(seconds => KeepAlive.new(dictionary, seconds)))
  Operator { app, session: ui.Session.new((80, 24)) }
}

pub fn Operator.render(edit self) -> tui.Frame {
  @session.render((edit provider) => with ui.View = edit provider { show(edit @app, @now) })
}

// Types the keys, and returns the text on the screen.
pub fn Operator.press(edit self, keys: Str) -> Text {
  @session.send_keys(keys, uses_alt: false)
  @render().text()
}

pub fn Operator.wait(edit self, time: Duration) -> Text {
  @now += time
  @session.advance(time)
  @render().text()
}

// Returns what's in the form, if one is open.
pub fn Operator.order(self) -> Order? { @app.form?.order }

// Returns the names of the commands that have reached the craft.
pub fn Operator.sent(self) -> List<Text> { @app.mission.replies.map(reply => reply.name) }

pub fn Operator.has_logged(self, line: Str) -> Bool {
  @app.mission.log.any(record => record.event.line() == line)
}

// Returns an operator whose craft is in maneuver mode, and who has just armed a burn.
pub fn with_burn_armed() -> Operator {
  var operator = Operator.new()
  _ = operator.press("mode_nominal\r\r{escape}mode_maneuver\r\r{escape}fire\r1.5\raft\r")
  operator
}

// A command that has this many parameters, and a line that gives each its position as its value.
pub fn long_command(count: Size) -> (Dictionary, Text) {
  parameters = List.filled_by(count, at => "  p{at} int 0..999\n").join("")
  settings = List.filled_by(count, at => " p{at}={at}").join("")
  (file.parse("0x1 | SET | any | |\n{parameters}0x2 | PING | any | |"), "SET{settings}")
}
