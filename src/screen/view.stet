// What the screen shows, and what each key does.
pub module

import extra/term_ui as ui
import /src/dictionary/dictionary { Dictionary }
import /src/mission/mission { Mission }
import ./command_form { Form }
import ./command_picker { Search }
import ./styles

// The countdown shows tenths of a second.
const tick = 100ms

// The picker is showing whenever there's no form.
pub type App { pub readonly mission: Mission, search: Search, form: Form? = none }

pub fn App.new(take dictionary: Dictionary) -> App {
  App { search: Search.new(dictionary), mission: Mission.new(dictionary) }
}

// This runs again after every key or timer, so it changes the state only inside handlers. `now` is
// the time since the session began.
pub fn show(edit app: App, now: Duration) {
  if ui.every("tick", tick) { app.mission.advance(now) }

  command_panel(edit app, now)
  arming_banner(edit app.mission, now)
  if ui.is_pressed(:char('q'), mods: :ctrl, help: "quit") { ui.quit() }
  ui.key_help()
}

fn command_panel(edit app: App, now: Duration) {
  if edit app.form is some(form) {
    command_form.show(edit form, edit app.mission, now)
    if ui.is_pressed(:escape, help: "back") {
      app.form = none
      app.search = Search.new(app.mission.dictionary)
    }
  } else if command_picker.show(edit app.search, app.mission) is some(entry) {
    app.form = Form.new(entry)
  }
}

// The time comes first, so that a long command can't push it off the screen.
fn arming_banner(edit mission: Mission, now: Duration) {
  (command, left) =
    mission.countdown() else return ui.label(" Nothing is armed", style: styles.muted)
  ui.row(
    style: styles.alarm,
    () => ui.label(" ARMED {left.float_seconds().to_fixed(1)} s  {command}"),
  )
  if ui.is_pressed(:char('d'), mods: :ctrl, help: "disarm") { mission.disarm(now) }
}
