// The search field, and the commands that match it.
import extra/term_ui as ui
import extra/tui { Run, Style }
import /src/dictionary/dictionary { Dictionary, Entry }
import /src/dictionary/picker

pub type Search { typed: Text = "", matches: List<Size>, selected: Size = 0 }

pub fn Search.new(dictionary: Dictionary) -> Search {
  Search { matches: picker.search(dictionary, "") }
}

pub fn show(edit search: Search, dictionary: Dictionary) {
  ui.panel("Commands ({search.matches.size})", width: :fill, height: :fill, () => {
    _ = ui.text_input("search", edit search.typed, placeholder: "Type part of a name")
    if ui.has_changed("search", search.typed) {
      search.matches = picker.search(dictionary, search.typed)
      search.selected = 0
    }

    count = search.matches.size
    search.selected = ui.list("matches", count, search.selected, takes_focus: false, row => {
      entry_row(dictionary.entries[search.matches[row]], search.typed)
    })

    summary = if search.matches.get(search.selected) is some(at) {
      dictionary.entries[at].summary[..]
    } else {
      "No command matches."
    }

    ui.label(summary, style: ui.theme().muted)
  })
}

fn entry_row(entry: Entry, typed: Str) {
  matched = picker.matched_offsets(entry.name, typed)
  var runs = List<Run>()
  for at, letter in entry.name.bytes {
    style = if matched.has(at) { Style { color: :cyan, bold: true } } else { Style {} }
    runs.push(Run { text: "{Char(letter)}", style })
  }

  if entry.is_hazardous {
    runs.push(Run { text: " hazardous", style: Style { color: :red } })
  }

  ui.styled_text(runs, wraps: false)
}
