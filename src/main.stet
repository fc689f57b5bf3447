// console
//
// Sends commands from a dictionary to a simulated spacecraft.
import cli
import io
import screen_io { ScreenIo }
import terminal
import extra/term_ui as ui
import ./dictionary/file as dictionary_file
import ./screen/view { App }

// Sends commands to a simulated spacecraft.
data Options is cli.Cli {}

// How long the program has to finish after a signal such as SIGTERM.
const time_to_stop = 5s

// Takes over the terminal, runs the view until it ends, and then puts the terminal back.
fn run_on_screen(edit app: App) -> ui.Ending {
  // A change to the computer's clock mustn't stretch an arming's window.
  start = Clock.monotonic()

  // Without Alt, a letter that's typed straight after Esc is still a letter. Without the mouse, the
  // terminal can select text from the log.
  options = ui.Options { uses_alt: false, uses_mouse: false }
  (ending, received) = terminal.full_screen(time_to_stop, screen => with ScreenIo = screen.io() {
    // Undoing an event after a panic would bring back an arming that had been used.
    ui.run_without_undo(options, (edit provider) => with ui.View = edit provider {
      view.show(edit app, Clock.monotonic() - start)
    })
  })

  // If a signal stopped the program, it exits by that signal once main has returned.
  if received is some(signal) { Signals.exit_with_signal(signal) }
  ending
}

fn main() -> u8 {
  _ = cli.read<Options>("console") catch e { return cli.report(e) }
  var app = App.new(dictionary_file.builtin())
  ending = run_on_screen(edit app) catch e {
    return io.report(1, "console: can't use the terminal: {e}")
  }

  match ending {
    :quit => 0
    :interrupted => 130  // as a shell reports Ctrl-C
  }
}
