// A command as the operator has typed it, before anything is checked.
pub module

import json
import /src/dictionary/dictionary { Entry }
import /src/dictionary/parameter { Parameter }
import /src/uplink/frame { Command }
import /src/uplink/gate { Refusal }

pub data Order {
  entry: Entry,
  // The text of each parameter.
  typed: List<Text>,
  // Text was typed with no parameter to take it, so the operator may have meant another command.
  has_stray_text: Bool = false,
} where typed.size == entry.parameters.size and (typed.is_empty() or not has_stray_text)

pub fn Order.blank(take entry: Entry) -> Order {
  Order { typed: List.filled(entry.parameters.size, Text()), entry }
}

// The command is the one that the operator picked, with the values that they typed, and they typed
// nothing else.
pub spec fn asks_for(order: Order, command: Command) -> Bool {
  command.opcode == order.entry.opcode
    and not order.has_stray_text
    and command.values.size == order.typed.size
    and every at, value in command.values {
      order.entry.parameters[at].read(order.typed[at]) == value
    }
}

// So each value in a frame is exactly what was typed for it, and is never rounded.
pub proof fn nothing_is_rounded(order: Order, command: Command) {
  require asks_for(order, command)
  claim every at, value in command.values {
    order.entry.parameters[at].stands_for(order.typed[at], value)
  }
}

// How the log and the banner put a command into words. It starts from the values, and not from what
// was typed.
pub spec fn in_words(entry: Entry, values: [i32]) -> [u8] {
  last = values.last() else return entry.name.bytes
  parameter = entry.parameters.get(values.size - 1) else return []
  in_words(entry, values[..values.size - 1]) + " {parameter.name}={parameter.write(last)}".bytes
}

// Text that can't be read as a value is refused here, before the gate checks the mode and ranges.
pub fn Order.command(self) -> Command {
  claim if succeeds { asks_for(self, result) }
  claim if fails refusal {
    if @has_stray_text {
      refusal == :stray_text
    } else {
      refusal is :unreadable(at)
        and at < @typed.size
        and @entry.parameters[at].read(@typed[at]) is none
    }
  }

  claim every command: Command {
    if asks_for(self, command) { succeeds and result == command }
  }

  if @has_stray_text { fail Refusal.stray_text }

  var values = List<i32>()
  for at, parameter in @entry.parameters {
    values.push(parameter.read(@typed[at]) else fail Refusal.unreadable(at))
  }

  Command { opcode: @entry.opcode, values }
}

// Returns whether the two orders ask for the same command and values, however they're spelled.
pub fn Order.is_same_as(self, other: Order) -> Bool {
  claim every command: Command {
    if asks_for(other, command) { result == asks_for(self, command) }
  }

  (@command() == other.command()) catch _ { false }
}

// Returns the name and the values, as in "PROP_FIRE_THRUSTER duration=1.5 nozzle=aft".
pub fn Order.summary(self) -> Text {
  claim every command: Command {
    if asks_for(self, command) { result.bytes == in_words(@entry, command.values) }
  }

  var text = copy @entry.name
  for at, parameter in @entry.parameters {
    invariant every command: Command {
      if asks_for(self, command) { text.bytes == in_words(@entry, command.values[..at]) }
    }

    text.add(" {parameter.name}={value_text(parameter, @typed[at])}")
  }

  text
}

// What can't be read is quoted and escaped, so that it can't pass for a value or break a log's
// line.
fn value_text(parameter: Parameter, typed: Str) -> Text {
  if parameter.read(typed) is some(value) { parameter.write(value) } else { json.quote(typed) }
}

pub fn Order.explain(self, refusal: Refusal) -> Text {
  match refusal {
    :unknown_command => "it isn't in the dictionary"
    :retired => "it's retired"
    :wrong_count => "it has the wrong number of values"
    :stray_text => "it has no parameters, but text was typed"
    :unreadable(at) => {
      parameter = @entry.parameters[at]
      "{parameter.name} must {parameter.broken_condition(@typed[at])}"
    }
    :out_of_range(at) => "{@entry.parameters[at].name} must be {@entry.parameters[at].range_text()}"
    :wrong_mode(mode) => "not allowed in {mode.name} mode, only in {@entry.modes_text()}"
    :not_hazardous => "it isn't hazardous, so it needs no arming"
    :not_armed => "it's hazardous, and isn't armed"
    :window_closed => "the {gate.window} arming window has closed"
    :values_differ => "it was armed with different values"
  }
}
