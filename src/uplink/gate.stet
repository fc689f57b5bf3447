// Decides whether a command may go out. It's the only way to make a frame.
pub module

import /src/dictionary/dictionary { Dictionary, Entry, Mode }
import ./frame { Command, Frame }

// A command that has passed every check. Only this module can make one or look inside it, and
// making its frame uses it up.
pub sealed Cleared

fn contents(cleared: Cleared<Command>) -> Command { reveal cleared }

pub type Refusal =
  | unknown_command
  | retired
  | wrong_count
  | out_of_range(parameter: Size)
  | wrong_mode(Mode)
  | not_armed

// The command is in use, every value is in its range, and it's legal in this mode.
pub spec fn is_legal(entry: Entry, command: Command, mode: Mode) -> Bool {
  entry.opcode == command.opcode
    and not entry.is_retired
    and entry.modes.has(mode)
    and command.values.size == entry.parameters.size
    and every at, parameter in entry.parameters {
      parameter.low <= command.values[at] <= parameter.high
    }
}

// Returns the command, ready to uplink, or fails with the reason that it can't go out.
pub fn clear(dictionary: Dictionary, command: Command, mode: Mode) -> Cleared<Command> {
  claim succeeds
    == any entry in dictionary.entries { is_legal(entry, command, mode) and not entry.is_hazardous }

  claim if succeeds { contents(result) == command }

  entry = dictionary.find(command.opcode) else fail Refusal.unknown_command
  check_legal(entry, command, mode)
  if entry.is_hazardous { fail Refusal.not_armed }
  Cleared(copy command)
}

fn check_legal(entry: Entry, command: Command, mode: Mode) {
  proved require entry.opcode == command.opcode
  claim succeeds == is_legal(entry, command, mode)

  if entry.is_retired { fail Refusal.retired }
  if not entry.modes.has(mode) { fail Refusal.wrong_mode(mode) }
  if command.values.size != entry.parameters.size { fail Refusal.wrong_count }
  for at, parameter in entry.parameters {
    if not parameter.allows(command.values[at]) { fail Refusal.out_of_range(at) }
  }
}

pub fn to_frame(take cleared: Cleared<Command>, sequence: u16) -> List<u8> {
  claim frame.spells(result, Frame { sequence, command: contents(cleared) })

  frame.encode(Frame { sequence, command: contents(cleared) })
}
