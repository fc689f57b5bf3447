// Types into the built program, PROGRAM, on a terminal of its own, and checks what it draws.
import exec
import net
import settings
import tasks
import extra/tui

// The rehearsal in README.md. Each step is some keys, and the text that they should bring up.
const rehearsal: [(Str, Str)] = [
  ("", "Type part of a name"),
  ("fire\r1.5\raft\r", "REFUSED: not allowed in safe mode"),
  ("\x1bnominal\r\r", "Mode     NOMINAL"),
  ("\x1bmaneuver\r\r", "Mode     MANEUVER"),
  ("\x1bfire\r1.5\raft\r", "s  PROP_FIRE_THRUSTER duration=1.5 nozzle=aft"),
  ("\x18", "Fuel     118.5 g"),
]

// Plays the program's output on `screen`, which is a terminal emulator, until that shows `text`.
fn wait_for(terminal: net.Conn, edit screen: tui.Pane, text: Str) {
  // The clock on the screen keeps the output coming, so a limit on each wait would never be
  // reached.
  deadline = Clock.monotonic() + 30s
  while not screen.frame(0).text().contains(text) {
    output = tasks.limit_waits(deadline - Clock.monotonic(), () => terminal.next()) catch _ { none }
    _ = screen.push(output else panic("it didn't show {text}, but {screen.frame(0).text()}"))
  }
}

fn main() {
  program = settings.program("PROGRAM") else panic("PROGRAM isn't set")
  options = exec.Start {
    input: :terminal,
    output: :terminal,
    rows: 24,
    columns: 80,
    input_permit: exec.any_input(),
  }

  :started(child) = exec.start(program, options) else panic("it didn't start")
  terminal = Exec.stream(child, :input) else panic("it has no terminal")
  var screen = tui.Pane.new(80, 24, 0)
  for (keys, text) in rehearsal {
    terminal.add(keys.bytes)
    wait_for(terminal, edit screen, text)
  }

  terminal.add("\x11".bytes)

  // Read to the end, since it can't end while the terminal's buffer is full.
  while tasks.limit_waits(10s, () => terminal.next()) is not none {}
  if not exec.wait_for_end(child) is :exited(0) { panic("it didn't end cleanly") }
}
