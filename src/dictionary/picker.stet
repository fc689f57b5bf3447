// Finds commands by fragments of their names.
pub module

import extra/fuzzy
import ./dictionary { Dictionary }

// Returns the positions in the dictionary of the commands to offer, with the best match first.
pub fn search(dictionary: Dictionary, typed: Str) -> List<Size> {
  claim every at in result {
    at < dictionary.entries.size and not dictionary.entries[at].is_retired
  }

  var positions = List<Size>(), names = List<Text>()
  for at, entry in dictionary.entries {
    if entry.is_retired { continue }
    positions.push(at)
    names.push(entry.name)
  }

  query(typed).best_match_indexes(names, names.size).map(index => positions[index])
}

// Returns the offsets in a name of the letters that matched.
pub fn matched_offsets(name: Str, typed: Str) -> List<Size> { query(typed).match_offsets(name) }

// Names are in capitals, so "Fire" would match nothing if its capital made case count.
fn query(typed: Str) -> fuzzy.Query { fuzzy.query(typed.lower_ascii()) }
