// The search field, and the commands that match it.
import extra/term_ui as ui
import extra/tui { Run, Style }
import /src/dictionary/dictionary { Dictionary, Entry, Mode }
import /src/dictionary/picker
import /src/mission/mission { Mission }
import ./styles

pub type Search { typed: Text = "", matches: List<Size>, selected: Size = 0 }

// Every row of the list is a command of this dictionary that's still in use.
pub spec fn Search.offers_from(self, dictionary: Dictionary) -> Bool {
  every at in @matches {
    at < dictionary.entries.size and not dictionary.entries[at].is_retired
  }
}

pub fn Search.new(dictionary: Dictionary) -> Search {
  claim result.offers_from(dictionary)

  Search { matches: picker.search(dictionary, "") }
}

// Returns the selected command when Enter is pressed.
pub fn show(edit search: Search, mission: Mission) -> Entry? {
  dictionary = mission.dictionary
  var is_entered = false
  ui.panel("Commands ({search.matches.size})", width: :fill, height: :fill, () => {
    is_entered = ui.text_input("search", edit search.typed, placeholder: "Type part of a name")
    if ui.has_changed("search", search.typed) {
      search.matches = picker.search(dictionary, search.typed)
      search.selected = 0
    }

    count = search.matches.size
    search.selected = ui.list("matches", count, search.selected, takes_focus: false, row => {
      entry_row(dictionary.entries[search.matches[row]], search.typed, mission.craft.mode)
    })

    summary = if search.matches.get(search.selected) is some(at) {
      dictionary.entries[at].summary[..]
    } else {
      "No command matches."
    }

    ui.label(summary, style: styles.muted)
  })

  if not is_entered { return none }
  dictionary.entries[try search.matches.get(search.selected)]
}

fn entry_row(entry: Entry, typed: Str, mode: Mode) {
  is_legal = entry.modes.has(mode)
  matched = picker.matched_offsets(entry.name, typed)
  var runs = List<Run>()
  for at, letter in entry.name.bytes {
    style = if matched.has(at) { styles.accent } else { Style { dim: not is_legal } }
    runs.push(Run { text: "{Char(letter)}", style })
  }

  if entry.is_hazardous { runs.push(Run { text: " hazardous", style: styles.bad }) }

  if not is_legal {
    runs.push(Run { text: " (not in {mode.name})", style: styles.muted })
  }

  ui.styled_text(runs, wraps: false)
}
