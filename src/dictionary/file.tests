const ping = "0x0001 | PING | any | | Ask for a reply\n"

// Returns the line and the problem that the text is rejected for.
fn mistake(text: Str) -> (Int, Problem)? {
  _ = parse(text) catch e { return (e.number, e.problem) }
  none
}

test "a heading gives the opcode, name, modes, flags and summary" {
  loaded = parse("# A comment\n\n0x0A01 | FIRE_2 | nominal maneuver | retired hazardous | Go\r\n")
  expect loaded.entries == [
    Entry {
      opcode: 0x0a01,
      name: "FIRE_2",
      summary: "Go",
      modes: [:nominal, :maneuver],
      is_hazardous: true,
      is_retired: true,
    },
  ]
}

test "a command is found by its opcode" {
  loaded = parse(ping)
  expect loaded.find(1)?.name == "PING" and loaded.find(2) is none
  expect loaded.entries[0].modes.size == 5
}

expect mistake(ping + "0x0002 | A | any | Text") == (2, :bad_heading)
expect mistake("{each("0x10000", "12", "0x", "0x-1")} | A | any | |") == (1, :bad_opcode)
expect mistake("0x1 | {each("", "ping", "A B")} | any | |") == (1, :bad_name)
expect mistake("0x1 | A | {each("", "safe asleep", "any safe")} | |") == (1, :bad_modes)
expect mistake("0x1 | A | any | hazardus |") == (1, :bad_flag)
expect mistake(ping + "0x1 | PONG | any | retired |") == (2, :repeated_opcode)
expect mistake(ping + "0x2 | PING | any | |") == (2, :repeated_name)

test "the built-in dictionary loads" { expect builtin().find(1)?.name == "OBC_PING" }
