// What the screen shows, and what each key does.
pub module

import extra/term_ui as ui
import /src/dictionary/dictionary { Dictionary }
import /src/mission/keep_alive { KeepAlive }
import /src/mission/mission { Mission }
import /src/mission/step { Step, are_from }
import ./command_form { Form }
import ./command_picker { Search }
import ./procedure_bar
import ./styles
import ./telemetry

// The countdown shows tenths of a second.
const tick = 100ms

// A keep-alive is due within a tenth of a second, so this leaves room for a timer that runs late.
const keep_alive_poll = 50ms

// The picker is showing whenever there's no form.
pub type App {
  pub readonly mission: Mission,
  search: Search,
  form: Form? = none,
  // How many forms Ctrl-N has opened. Each gets a new name, so it has none of the last one's
  // cursors.
  filled_count: Size = 0,
}
  // The picker lists, and the form opens, only commands of the loaded dictionary that aren't
  // retired.
  claim @search.offers_from(@mission.dictionary)
  claim if @form is some(form) {
    @mission.dictionary.entries.has(form.order.entry) and not form.order.entry.is_retired
  }

pub fn App.new(
  take dictionary: Dictionary,
  take steps: List<Step> = [],
  take keep_alive: KeepAlive? = none,
) -> App {
  proved require are_from(steps, dictionary)
  proved require if keep_alive is some(chosen) { chosen.suits(dictionary) }

  App { search: Search.new(dictionary), mission: Mission.new(dictionary, steps, keep_alive) }
}

pub fn App.end(edit self, now: Duration) { @mission.end(now) }

// This runs again after every key or timer, so it changes the state only inside handlers. `now` is
// the time since the session began.
pub fn show(edit app: App, now: Duration) {
  // A key acts at its own time. The mission's time is that of the last tick, which may be from
  // before a window closed.
  claim before Mission.arm(_, _, time) { time == now }
  claim before Mission.send(_, _, time) { time == now }
  claim before Mission.disarm(_, time) { time == now }
  claim before Mission.advance(_, time) { time == now }
  claim before Mission.keep_link_alive(_, time) { time == now }

  // Only Ctrl-X executes a hazardous command.
  claim before Mission.send(_, order, _) {
    not order.entry.is_hazardous or last ui.is_pressed(:char('x'), :ctrl, _) returned true
  }

  // No one key both arms a command and fires it.
  claim Mission.arm never called or Mission.send never called

  // Every order comes from the form.
  claim never uses Mission.arm except [command_form.show]
  claim never uses Mission.send except [command_form.show]

  // The mission isn't swapped for a new or an earlier one, which would lose records.
  claim (old app.mission.log).is_prefix_of(app.mission.log)

  if ui.every("tick", tick) { app.mission.advance(now) }
  if app.mission.keep_alive is not none and ui.every("keep-alive", keep_alive_poll) {
    app.mission.keep_link_alive(now)
  }

  ui.row(height: :weighted(6), () => {
    command_panel(edit app, now)
    telemetry.craft_panel(app.mission.craft)
  })

  arming_banner(edit app.mission, now)

  // The procedure takes its rows from the panels that scroll, since the others have none to spare.
  ui.column(height: :weighted(5), () => {
    procedure_bar.show(app.mission.procedure, app.mission.now)
    ui.row(height: :fill, () => {
      telemetry.log_panel(app.mission.log)
      telemetry.results_panel(app.mission.replies)
    })

    procedure_keys(edit app, now)
  })

  if ui.is_pressed(:char('q'), mods: :ctrl) { ui.quit() }
  key_help(app)
}

fn procedure_keys(edit app: App, now: Duration) {
  if app.mission.procedure.current() is none { return }

  ui.label("Ctrl-N open or check the step  Ctrl-O skip it")
  if ui.is_pressed(:char('o'), mods: :ctrl) { app.mission.skip_step(now) }
  if ui.is_pressed(:char('n'), mods: :ctrl) and app.mission.try_step(now) is some(order) {
    app.form = Form.filled(order)
    app.filled_count += 1
    command_form.focus_last_field(order)
  }
}

// The library's own help would leave out Enter and the arrows, which belong to the fields.
fn key_help(app: App) {
  panel_keys = if app.form is some(form) { form.key_help() } else { "↑↓ select  Enter choose" }
  disarm = if app.mission.countdown() is none { "" } else { "  Ctrl-D disarm" }
  ui.label("{panel_keys}{disarm}  PgUp/Dn log  Ctrl-Q quit")
}

fn command_panel(edit app: App, now: Duration) {
  if edit app.form is some(form) {
    ui.component(
      "form {app.filled_count}",
      () => command_form.show(edit form, edit app.mission, now),
    )
    if ui.is_pressed(:escape) {
      app.form = none
      app.search = Search.new(app.mission.dictionary)
    }
  } else if command_picker.show(edit app.search, app.mission) is some(entry) {
    app.form = Form.new(entry)
  }
}

// The time comes first, so that a long command can't push it off the screen.
fn arming_banner(edit mission: Mission, now: Duration) {
  (command, left) =
    mission.countdown() else return ui.label(" Nothing is armed", style: styles.muted)
  ui.row(
    style: styles.alarm,
    () => ui.label(" ARMED {left.float_seconds().to_fixed(1)} s  {command}"),
  )
  if ui.is_pressed(:char('d'), mods: :ctrl) { mission.disarm(now) }
}

// Adds a row at the bottom of the screen.
pub fn warn(message: Str) { ui.label(message, style: styles.alarm) }
