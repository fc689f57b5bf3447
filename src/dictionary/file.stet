// Reads a dictionary from its text. README.md describes the format.
pub module

import decimal { Places, Unbounded }
import unicode
import ./dictionary { Dictionary, Entry, Mode, max_parameters }
import ./effect
import ./numeral
import ./parameter { Parameter }
import ./text_file

pub data BadLine { number: Int, problem: Problem }

pub table Problem          | message: LogLine {
  bad_heading              | "expected OPCODE | NAME | MODES | FLAGS | SUMMARY"
  bad_opcode               | "an opcode is a number from 0x0000 to 0xFFFF"
  bad_name                 | "a command's name is made of capital letters, digits and underscores"
  bad_modes                | "expected any, or some of safe, detumble, nominal, science and maneuver"
  bad_flag                 | "the only flags are hazardous and retired"
  repeated_opcode          | "an earlier command has this opcode"
  repeated_name            | "an earlier command has this name"
  no_heading               | "an indented line needs a command above it"
  commented_heading        | "the heading above this line is commented out"
  trailing_comment         | "a comment needs a line to itself"
  bad_parameter            | "expected a name, and then int RANGE, decimal RANGE or choice NAMES"
  no_range                 | range_format
  bound_not_number         | range_format
  bound_too_large          | range_format
  low_above_high           | range_format
  bad_places               | "an int has no decimal places, and a decimal's bounds have the same number"
  too_few_places           | "a decimal has at least 1 place"
  too_many_places          | "a decimal has at most 18 places"
  too_many_exponent_digits | "an exponent has at most 3 digits"
  exponent_in_decimal      | "a decimal's bounds show its places, so they can't have an exponent"
  spaced_bound             | "a bound can't have a space in it, and a unit can't begin with a number on its own"
  repeated_choice          | "two choices have the same name"
  repeated_parameter       | "the command already has a parameter with this name"
  too_many_parameters      | "a frame has room for only 255 parameters"
  bad_effect               | "the simulated craft has no such effect"
  repeated_effect          | "the command already has an effect"
  bad_burn                 | "a burn needs a first parameter above it, with the unit s and no negative values"
  unmarked_hazard          | "a command that burns or deploys must be hazardous"
}

const range_format: LogLine =
  "expected LOW..HIGH, with LOW no higher than HIGH and both within 32 bits"

const builtin_text: Str = embed "commands.txt"
const heading_bars = 4
const name_characters = ascii_set_where(c => c is 'A'..='Z' | '0'..='9' | '_')

// The dictionary that comes with the program.
pub fn builtin() -> Dictionary {
  parse(builtin_text) catch e { panic("line {e.number} of the built-in dictionary is wrong") }
}

// One mistake rejects the whole text, since a misspelled flag could hide a hazard.
pub fn parse(text: Str) -> Dictionary {
  // Each entry, with the number of its first line.
  var entries = List<(Int, Entry)>(), is_heading_commented_out = false
  for index, line in text_file.lines(text) {
    if line.is_blank() { continue }

    number = index + 1
    {
      if line.trim().starts_with("#") {
        // It may have been a heading, so what follows can't be given to the command above it.
        if line.count("|") >= heading_bars { is_heading_commented_out = true }
      } else if line[0].is_space() {
        if is_heading_commented_out { fail Problem.commented_heading }
        if entries.is_empty() { fail Problem.no_heading }
        parse_detail(edit entries[entries.size - 1].1, line.words().list())
      } else {
        entries.push((number, parse_heading(line)))
        is_heading_commented_out = false
      }
    } catch problem {
      fail BadLine { number, problem }
    }
  }

  var dictionary = Dictionary.new()
  for (number, entry) in take entries {
    dictionary.add(entry) catch clash {
      problem: Problem = match clash {
        :opcode => :repeated_opcode
        :name => :repeated_name
      }

      fail BadLine { number, problem }
    }
  }

  dictionary
}

fn parse_heading(line: Str) -> Entry {
  columns = line.split('|').map(column => column.trim())
  [opcode, name, modes, flag_words, summary] = columns else fail Problem.bad_heading
  if name.is_empty() or not name.bytes.all(c => name_characters.has(c)) { fail Problem.bad_name }

  flags = flag_words.words().list()
  if not flags.all(flag => flag is "hazardous" | "retired") { fail Problem.bad_flag }

  Entry {
    opcode: parse_opcode(opcode) else fail Problem.bad_opcode,
    name,
    summary,
    modes: parse_modes(modes),
    is_hazardous: flags.has("hazardous"),
    is_retired: flags.has("retired"),
  }
}

fn parse_opcode(text: Str) -> u16? {
  digits = try text.strip_prefix("0x")
  u16.of(try digits.parse_digits(16))
}

fn parse_modes(text: Str) -> List<Mode> {
  if text == "any" { return copy Mode.all }
  if text.is_empty() { fail Problem.bad_modes }
  text.words().map(word => Mode.from_name(word) else fail Problem.bad_modes)
}

// Adds what an indented line says to the entry above it.
fn parse_detail(edit entry: Entry, words: [Str]) {
  // Its words would otherwise pass for more choices, or for a unit.
  if words.any(word => word.starts_with("#")) { fail Problem.trailing_comment }

  parameter = match words {
    ["does", ..] => return set_effect(edit entry, words[1..])
    [name, "int" | "decimal", range, ..] => {
      parse_number(name, words[1] == "int", range, words[3..].join(" "))
    }
    [name, "choice", _, ..] => parse_choice(name, words[2..])
    else => fail Problem.bad_parameter
  }

  if entry.parameters.any(other => other.name == parameter.name) { fail Problem.repeated_parameter }
  if entry.parameters.size == max_parameters { fail Problem.too_many_parameters }
  entry.parameters.push(parameter)
}

fn set_effect(edit entry: Entry, words: [Str]) {
  if entry.effect is not none { fail Problem.repeated_effect }
  chosen = effect.parse(words) else fail Problem.bad_effect
  if chosen.needs_arming() and not entry.is_hazardous { fail Problem.unmarked_hazard }
  if chosen is :burn {
    duration = entry.parameters.first() else fail Problem.bad_burn
    if duration.milliseconds(duration.low) is none { fail Problem.bad_burn }
  }

  entry.effect = chosen
}

// Of several mistakes, the first that's tested here is named.
fn parse_number(name: Str, is_whole: Bool, range: Str, unit: Str) -> Parameter {
  (low_text, some(high_text)) = range.cut_text("..") else fail Problem.no_range
  if begins_with_number(unit) { fail Problem.spaced_bound }

  (low_bound, high_bound) = (Bound.read(low_text), Bound.read(high_text))
  places = if is_whole {
    int_places(low_bound, high_bound)
  } else {
    decimal_places(low_bound, high_bound)
  }

  (low, high) = (low_bound.value(places), high_bound.value(places))
  if low > high { fail Problem.low_above_high }
  Parameter { name, low, high, notation: :number(places, unit) }
}

// The 000 of "0..1 000 m" would be shown as part of the bound, with a no-break space too.
fn begins_with_number(unit: Str) -> Bool {
  unicode.words(unit).first() is some(word) and word.bytes.all(c => c.is_digit())
}

// One end of a range. `places` counts all the digits that are written after its point.
type Bound { text: Str, number: Unbounded, places: Int }

fn Bound.read(text: Str) -> Bound {
  number = Unbounded.read(text) else fail Problem.bound_not_number
  after_point = text.cut('.').1 else ""
  Bound { text, number, places: after_point.bytes.count(c => c.is_digit()) }
}

fn Bound.has_exponent(self) -> Bool { @text.find_in(numeral.exponent_marks) is not none }

fn int_places(low: Bound, high: Bound) -> Places {
  if low.places > 0 or high.places > 0 { fail Problem.bad_places }
  0
}

// The bounds say how many places the number has, so 0.0..1.0 goes in tenths.
fn decimal_places(low: Bound, high: Bound) -> Places {
  if low.has_exponent() or high.has_exponent() { fail Problem.exponent_in_decimal }

  places = Places.of(max(low.places, high.places)) else fail Problem.too_many_places
  if low.places != high.places { fail Problem.bad_places }
  if places == 0 { fail Problem.too_few_places }
  places
}

// Returns the bound as a frame carries it, which is how an operator's number is read too.
fn Bound.value(self, places: Places) -> i32 {
  if numeral.read(@text, places) is some(value) { return value }

  // Only an int has come this far with an exponent, as in 15e-1 or 1e0001.
  if @has_exponent() {
    if @is_fraction() { fail Problem.bad_places }
    if @is_32_bit_int() { fail Problem.too_many_exponent_digits }
  }

  fail Problem.bound_too_large
}

fn Bound.is_fraction(self) -> Bool { @number.size().1 > 0 }
fn Bound.is_32_bit_int(self) -> Bool { @number.int() is some(whole) and i32.of(whole) is not none }

fn parse_choice(name: Str, choices: [Str]) -> Parameter {
  // The operator may type a choice in either case.
  if Set.of(choices.map(choice => choice.lower_ascii())).size < choices.size {
    fail Problem.repeated_choice
  }

  names: List<Text> = choices.map(choice => copy choice)
  Parameter { name, low: 0, high: i32(names.size - 1), notation: :choice(names) }
}
