// What the screen shows, and what each key does.
pub module

import extra/term_ui as ui
import /src/dictionary/dictionary { Dictionary }
import ./command_picker { Search }

pub type App { dictionary: Dictionary, search: Search }

pub fn App.new(take dictionary: Dictionary) -> App {
  App { search: Search.new(dictionary), dictionary }
}

// This runs again after every key or timer, so it changes the state only inside handlers.
pub fn show(edit app: App) {
  command_picker.show(edit app.search, app.dictionary)
  if ui.is_pressed(:char('q'), mods: :ctrl, help: "quit") { ui.quit() }
  ui.key_help()
}
