// Reads a dictionary from its text. README.md describes the format.
pub module

import ./dictionary { Clash, Dictionary, Entry, Mode }

pub data BadLine { number: Int, problem: Problem }

pub table Problem | message: Str {
  bad_heading     | "expected OPCODE | NAME | MODES | FLAGS | SUMMARY"
  bad_opcode      | "an opcode is a number from 0x0000 to 0xFFFF"
  bad_name        | "a command's name is made of capital letters, digits and underscores"
  bad_modes       | "expected any, or some of safe, detumble, nominal, science and maneuver"
  bad_flag        | "the only flags are hazardous and retired"
  repeated_opcode | "an earlier command has this opcode"
  repeated_name   | "an earlier command has this name"
}

const builtin_text: Str = embed "commands.txt"
const name_characters = ascii_set_where(c => c is 'A'..='Z' | '0'..='9' | '_')

// The dictionary that comes with the program.
pub fn builtin() -> Dictionary {
  parse(builtin_text) catch e { panic("line {e.number} of the built-in dictionary is wrong") }
}

// One mistake rejects the whole text, since a misspelled flag could hide a hazard.
pub fn parse(text: Str) -> Dictionary {
  var dictionary = Dictionary.new()
  for index, line in text.lines() {
    if line.is_blank() or line.trim().starts_with("#") { continue }

    entry = parse_heading(line) catch problem { fail BadLine { number: index + 1, problem } }
    dictionary.add(entry) catch clash {
      fail BadLine { number: index + 1, problem: clash_problem(clash) }
    }
  }

  dictionary
}

table clash_problem(clash: Clash) -> Problem {
  :opcode => :repeated_opcode
  :name   => :repeated_name
}

fn parse_heading(line: Str) -> Entry {
  columns = line.split('|').map(column => column.trim())
  [opcode, name, modes, flag_words, summary] = columns else fail Problem.bad_heading
  if name.is_empty() or not name.bytes.all(c => name_characters.has(c)) { fail Problem.bad_name }

  flags = flag_words.words().list()
  if not flags.all(flag => flag is "hazardous" | "retired") { fail Problem.bad_flag }

  Entry {
    opcode: parse_opcode(opcode) else fail Problem.bad_opcode,
    name,
    summary,
    modes: parse_modes(modes),
    is_hazardous: flags.has("hazardous"),
    is_retired: flags.has("retired"),
  }
}

fn parse_opcode(text: Str) -> u16? {
  digits = try text.strip_prefix("0x")
  u16.of(try digits.parse_digits(16))
}

fn parse_modes(text: Str) -> List<Mode> {
  if text == "any" { return copy Mode.all }
  if text.is_empty() { fail Problem.bad_modes }
  text.words().map(word => Mode.from_name(word) else fail Problem.bad_modes)
}
