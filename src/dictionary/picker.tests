import ./dictionary { Entry }
import ./file

fn offered(dictionary: Dictionary, typed: Str) -> List<Text> {
  search(dictionary, typed).map(at => dictionary.entries[at].name)
}

test "fragments find a command, in any case and order" {
  typed = each("fire", "Fire", "pfthr", "thrust prop", "PROP_FIRE_THRUSTER")
  expect offered(file.builtin(), typed).first() == "PROP_FIRE_THRUSTER"
}

expect offered(file.builtin(), "qqq").is_empty()

test "a retired command isn't offered, even for its exact name" {
  expect file.builtin().entries.any(entry => entry.name == "MODE_GROUND_TEST")
  expect offered(file.builtin(), "MODE_GROUND_TEST").is_empty()
}

test "with nothing typed, every command in use is offered in order" (are_retired: List<Bool>) {
  var dictionary = Dictionary.new(), expected = List<Text>()
  for at, is_retired in are_retired {
    dictionary.add(Entry { opcode: u16(at), name: "C{at}", modes: [], is_retired })
    if not is_retired { expected.push("C{at}") }
  }

  expect offered(dictionary, "") == expected
}

test "every built-in command in use is the best match for its own name" {
  dictionary = file.builtin()
  for entry in dictionary.entries {
    names = offered(dictionary, entry.name)
    expect if entry.is_retired { not names.has(entry.name) } else { names.first() == entry.name }
  }
}
