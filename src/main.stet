// console [--dictionary FILE] [--procedure FILE] [--log FILE] [--keep-alive SECONDS]
//
// Sends commands from a dictionary to a simulated spacecraft.
import cli
import io
import screen_io { ScreenIo }
import system
import terminal
import unix { Process }
import extra/term_ui as ui
import ./craft/craft { Craft }
import ./dictionary/dictionary { Dictionary }
import ./dictionary/file as dictionary_file
import ./log_file { LogFile }
import ./mission/keep_alive { Interval, KeepAlive }
import ./mission/mission { Mission }
import ./mission/procedure { Procedure }
import ./mission/procedure_file
import ./mission/step { Step }
import ./screen/view { App }
import ./uplink/gate { Gate }

// The claims on these three methods cover every frame and every arming, since there's no way round
// them.
claim never uses Craft.receive except [Mission.send, Mission.keep_link_alive]
claim never uses Gate.arm except [Mission.arm]

// Likewise, the mission's condition for calling a step done covers every step.
claim never uses Procedure.end_step except [Mission.end_step]

// And the view's claims about keys and times cover every order.
claim never uses Mission.send except [view.show]
claim never uses Mission.arm except [view.show]
claim never uses Mission.keep_link_alive except [view.show]

// Sends commands to a simulated spacecraft.
data Options {
  dictionary: cli.File?,  // load this command dictionary in place of the built-in one
  procedure: cli.File?,   // follow this written procedure
  log: cli.File?,         // add the log to this file in place of uplink.log
  keep_alive: Interval?,  // send OBC_PING whenever the link has been quiet for this long
}

Options is cli.Cli { keep_alive as "--keep-alive SECONDS" }

// How long the program has to finish after a signal such as SIGTERM.
const time_to_stop = 5s
const log_retry_interval = 1s

type Failure { message: LogLine }

fn load_dictionary(options: Options) -> Dictionary {
  path = options.dictionary?.path() else return dictionary_file.builtin()
  text = io.read_text(path) catch e { fail Failure { message: "can't read the dictionary: {e}" } }
  dictionary_file.parse(text) catch e {
    fail Failure { message: "line {e.number} of the dictionary: {e.problem.message}" }
  }
}

fn load_procedure(options: Options, dictionary: Dictionary) -> List<Step> {
  path = options.procedure?.path() else return []
  text = io.read_text(path) catch e { fail Failure { message: "can't read the procedure: {e}" } }
  steps = procedure_file.parse(text, dictionary) catch e {
    fail Failure { message: "line {e.number} of the procedure: {system.unquoted_line(e.reason)}" }
  }

  if steps.is_empty() { fail Failure { message: "the procedure has no steps" } }
  steps
}

fn load_keep_alive(options: Options, dictionary: Dictionary) -> KeepAlive? {
  KeepAlive(dictionary, try options.keep_alive) catch problem {
    fail Failure { message: "can't keep the link alive: {problem.message}" }
  }
}

fn open_log(options: Options) -> LogFile {
  path: Path = options.log?.path() else "uplink.log"
  {
    if options.dictionary is some(file) and io.is_same_file(file.path(), path) {
      fail Failure { message: "the log and the dictionary are the same file" }
    }

    if options.procedure is some(file) and io.is_same_file(file.path(), path) {
      fail Failure { message: "the log and the procedure are the same file" }
    }

    LogFile.open(path, Clock.now())
  } catch io.Error(e) {
    fail Failure { message: "can't write the log: {e}" }
  }
}

// Takes over the terminal, runs the view until it ends, and then puts the terminal back.
fn run_on_screen(edit app: App, edit log: LogFile, start_nanos: Int) -> ui.Ending {
  // A change to the computer's clock mustn't stretch an arming's window.
  claim never uses Clock.now
  claim never uses view.show except [show_now]

  // A key is timed when it's handled, so it's never kept waiting for another program's lock.
  claim before io.append_lines(_, _, _, wait) { wait == 0s }
  claim never uses files except [io.append_lines]

  // Without Alt, a letter that's typed straight after Esc is still a letter. Without the mouse, the
  // terminal can select text from the log.
  options = ui.Options { uses_alt: false, uses_mouse: false }
  (ending, received) = terminal.full_screen(time_to_stop, screen => with ScreenIo = screen.io() {
    // Undoing an event after a panic would bring back an arming that had been used.
    ui.run_without_undo(options, (edit provider) => {
      claim after show_now returned _ { keep_log called }

      with ui.View = edit provider {
        show_now(edit app, start_nanos)
        keep_log(app, edit log)
      }
    })
  })

  // If a signal stopped the program, it exits by that signal once main has returned.
  if received is some(signal) { Signals.exit_with_signal(signal) }
  ending
}

// A window has to close on time, whatever happens meanwhile. `Clock.monotonic` may stop while the
// computer sleeps, and `ui.elapsed` stops at Ctrl-Z too.
fn show_now(edit app: App, start_nanos: Int) {
  claim before view.show(_, now) {
    last Process.read_clock(:since_boot) returned nanos
      and now.micros() == (nanos - start_nanos) / 1000
  }

  view.show(edit app, time_since(start_nanos))
}

fn time_since(start_nanos: Int) -> Duration {
  (Process.read_clock(:since_boot) - start_nanos) / 1000 * 1us
}

// Saves each record before the screen shows it, or else shows a warning.
fn keep_log(app: App, edit log: LogFile) {
  if log.problem is none or ui.every("retry", log_retry_interval) {
    log.catch_up(app.mission.log, wait: 0s)
  }

  if log.problem is some(problem) { view.warn("The log isn't being saved: {problem}") }
}

fn run(options: Options) -> ui.Ending {
  // Even if the terminal fails, what's unsaved is saved or printed.
  claim after run_on_screen returned _ { finish_log called }
  claim after run_on_screen failed _ { finish_log called }

  dictionary = load_dictionary(options)
  steps = load_procedure(options, dictionary)
  keep_alive = load_keep_alive(options, dictionary)
  var app = App.new(dictionary, steps, keep_alive), log = open_log(options)
  start_nanos = Process.read_clock(:since_boot)
  ending = run_on_screen(edit app, edit log, start_nanos) catch e {
    finish_log(edit app, edit log, time_since(start_nanos))
    fail Failure { message: "can't use the terminal: {e}" }
  }

  finish_log(edit app, edit log, time_since(start_nanos))
  ending
}

fn finish_log(edit app: App, edit log: LogFile, now: Duration) {
  app.end(now)
  log.catch_up(app.mission.log)
  if log.problem is some(problem) {
    Console.print(log.unsaved(app.mission.log).trim_end())
    fail Failure { message: "can't save the end of the log, so it's printed above: {problem}" }
  }
}

fn main() -> u8 {
  options = cli.read<Options>("console") catch e { return cli.report(e) }
  ending = run(options) catch failure { return io.report(1, "console: {failure.message}") }
  match ending {
    :quit => 0
    :interrupted => 130  // as a shell reports Ctrl-C
  }
}
