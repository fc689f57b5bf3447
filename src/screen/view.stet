// What the screen shows, and what each key does.
pub module

import extra/term_ui as ui
import /src/dictionary/dictionary { Dictionary }

// This runs again after every key or timer, so it changes the state only inside handlers.
pub fn show(dictionary: Dictionary) {
  ui.panel("Commands", height: :fill, () => {
    ui.scroll_list("commands", dictionary.entries.size, at => ui.label(dictionary.entries[at].name))
  })

  if ui.is_pressed(:char('q'), mods: :ctrl, help: "quit") { ui.quit() }
  ui.key_help()
}
