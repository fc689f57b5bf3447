// Reads a procedure from its text. README.md describes the format.
pub module

import /src/dictionary/dictionary { Dictionary, Entry, Mode }
import /src/dictionary/text_file
import /src/uplink/gate
import ./order { Order }
import ./step { Percent, Seconds, Step, are_from }

pub data BadLine { number: Int, reason: Text }

type Mistake { reason: Text }

// One mistake rejects the whole text, so that it isn't met halfway through a rehearsal.
pub fn parse(text: Str, dictionary: Dictionary) -> List<Step> {
  claim if succeeds { are_from(result, dictionary) }

  var steps = List<Step>()
  for index, line in text_file.lines(text) {
    words = line.words().list()
    if words.is_empty() or words[0].starts_with("#") { continue }

    step = parse_step(words, dictionary) catch mistake {
      fail BadLine { number: index + 1, reason: mistake.reason }
    }

    steps.push(step)
  }

  steps
}

// A command's name is in capitals, so it can't be mistaken for `wait` or `check`.
fn parse_step(words: [Str], dictionary: Dictionary) -> Step {
  match words {
    ["wait", ..] => parse_wait(words[1..])
      else fail Mistake { reason: "expected wait SECONDS, a whole number from 1 to 86400" }
    ["check", "mode", ..] => parse_mode_check(words[2..]) else fail Mistake {
      reason: "expected check mode MODE, one of {Mode.all.map(mode => mode.name).join("/")}",
    }
    ["check", "battery", ..] => parse_battery_check(words[2..])
      else fail Mistake { reason: "expected check battery PERCENT, a whole number from 0 to 100" }
    ["check", ..] => fail Mistake { reason: "expected check mode MODE or check battery PERCENT" }
    else => :command(parse_command(words[0], words[1..], dictionary))
  }
}

fn parse_wait(words: [Str]) -> Step? {
  [digits] = words else return none
  :wait(try Seconds.of(try digits.parse_digits(10)))
}

fn parse_mode_check(words: [Str]) -> Step? {
  [name] = words else return none
  :check(:mode(try Mode.from_name(name)))
}

fn parse_battery_check(words: [Str]) -> Step? {
  [digits] = words else return none
  :check(:battery(try Percent.of(try digits.parse_digits(10))))
}

// The order has its values as the log writes them, however the procedure spells them.
fn parse_command(name: Str, settings: [Str], dictionary: Dictionary) -> Order {
  entry = dictionary.find_by_name(name)
    else fail Mistake { reason: "{name} isn't in the dictionary" }
  if entry.is_retired { fail Mistake { reason: "{name} is retired" } }

  var order = Order { entry, typed: typed_values(entry, settings) }
  {
    command = order.command()
    gate.check_ranges(entry, command)
    for at, parameter in entry.parameters { order.typed[at] = parameter.write(command.values[at]) }
  } catch refusal {
    fail Mistake { reason: order.explain(refusal) }
  }

  order
}

// Returns the text that's given for each parameter, in the dictionary's order.
fn typed_values(entry: Entry, settings: [Str]) -> List<Text> {
  var given = Map<Str, Str>()
  for setting in settings {
    (name, value) = split_setting(entry, setting)
    if given.has(name) { fail Mistake { reason: "{name} is given twice" } }
    given[name] = value
  }

  entry.parameters.map(parameter => {
    copy (given.get(parameter.name) else fail Mistake { reason: "{parameter.name} is missing" })
  })
}

// A dictionary may have `=` in a parameter's name or in a choice, so the longest name is taken.
fn split_setting(entry: Entry, setting: Str) -> (Str, Str) {
  for at in reverse 0..setting.size {
    if setting[at] != '=' { continue }

    name = setting[..at]
    if entry.parameters.any(parameter => parameter.name == name) {
      return (name, setting[at + 1..])
    }
  }

  (unknown, value) = setting.cut('=')
  if value is none or unknown.is_empty() {
    fail Mistake { reason: "expected PARAMETER=VALUE, but found {setting}" }
  }

  fail Mistake { reason: "{entry.name} has no parameter named {unknown}" }
}
