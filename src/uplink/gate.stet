// Decides whether a command may go out. It's the only way to make a frame.
pub module

import /src/dictionary/dictionary { Dictionary, Entry, Mode }
import ./frame { Command, Frame }

// A command that has passed every check. Only this module can make one or look inside it, and
// making its frame uses it up.
pub sealed Cleared

fn contents(cleared: Cleared<Command>) -> Command { reveal cleared }

pub type Refusal =
  | unknown_command
  | retired
  | wrong_count
  | stray_text
  | unreadable(parameter: Size)
  | out_of_range(parameter: Size)
  | wrong_mode(Mode)
  | not_hazardous
  | not_armed
  | window_closed
  | values_differ

pub const window = 10s

// Times are counted from the start of the session, on a clock that never goes back. `summary` is
// the command in words, for the banner and the log. The gate goes only by `command`.
pub data Arming { command: Command, summary: Text, time: Duration }

// Returns none once the window has closed.
pub fn Arming.time_left(self, now: Duration) -> Duration? {
  age = now - @time
  if 0s <= age < window { window - age } else { none }
}

// An arming stays here after its window has closed, so that a late execution can be told why it's
// refused.
pub type Gate { pub readonly armed: Arming? = none }

// The command is in use, every value is in its range, and it's legal in this mode.
pub spec fn is_legal(entry: Entry, command: Command, mode: Mode) -> Bool {
  entry.opcode == command.opcode
    and not entry.is_retired
    and entry.modes.has(mode)
    and command.values.size == entry.parameters.size
    and every at, parameter in entry.parameters {
      parameter.low <= command.values[at] <= parameter.high
    }
}

// This very command was armed, less than 10 seconds before `now`.
pub spec fn is_armed(armed: Arming?, command: Command, now: Duration) -> Bool {
  armed is some(arming) and arming.command == command and 0s <= now - arming.time < 10s
}

pub spec fn may_arm(dictionary: Dictionary, command: Command, mode: Mode) -> Bool {
  any entry in dictionary.entries { is_legal(entry, command, mode) and entry.is_hazardous }
}

pub spec fn may_go_out(
  dictionary: Dictionary,
  armed: Arming?,
  command: Command,
  mode: Mode,
  now: Duration,
) -> Bool {
  any entry in dictionary.entries {
    is_legal(entry, command, mode) and (not entry.is_hazardous or is_armed(armed, command, now))
  }
}

// The condition that the refusal names is one that this command really breaks.
pub spec fn is_deserved(
  refusal: Refusal,
  dictionary: Dictionary,
  armed: Arming?,
  command: Command,
  mode: Mode,
  now: Duration,
) -> Bool {
  entry = dictionary.find(command.opcode) else return refusal == :unknown_command
  match refusal {
    :unknown_command | :stray_text | :unreadable(_) => false
    :retired => entry.is_retired
    :wrong_count => command.values.size != entry.parameters.size
    :out_of_range(at) => entry.parameters.get(at) is some(parameter)
      and command.values.get(at) is some(value)
      and (value < parameter.low or value > parameter.high)
    :wrong_mode(named) => named == mode and not entry.modes.has(mode)
    :not_hazardous => not entry.is_hazardous
    :not_armed => entry.is_hazardous and armed?.command.opcode != command.opcode
    :window_closed => armed is some(arming)
      and arming.command.opcode == command.opcode
      and not 0s <= now - arming.time < 10s
    :values_differ => armed is some(arming)
      and arming.command.opcode == command.opcode
      and arming.command.values != command.values
  }
}

pub fn Gate.new() -> Gate { Gate {} }

// Arms a hazardous command, in place of any other. If it's refused, nothing is left armed.
pub fn Gate.arm(
  edit self,
  dictionary: Dictionary,
  command: Command,
  summary: Text,
  mode: Mode,
  now: Duration,
) {
  claim succeeds == may_arm(dictionary, command, mode)
  claim if fails refusal {
    is_deserved(refusal, dictionary, old @armed, command, mode, now)
  }

  claim if succeeds { @armed == Arming { command, summary, time: now } } else { @armed is none }

  @armed = none
  entry = dictionary.find(command.opcode) else fail Refusal.unknown_command
  check_legal(entry, command, mode)
  if not entry.is_hazardous { fail Refusal.not_hazardous }
  @armed = Arming { command, summary, time: now }
}

pub fn Gate.disarm(edit self) { @armed = none }

// Returns the command, ready to uplink, or fails with the reason that it can't go out. Either way,
// nothing is left armed. An armed command is checked afresh, since the mode may have changed.
pub fn Gate.clear(
  edit self,
  dictionary: Dictionary,
  command: Command,
  mode: Mode,
  now: Duration,
) -> Cleared<Command> {
  claim succeeds == may_go_out(dictionary, old @armed, command, mode, now)
  claim if fails refusal {
    is_deserved(refusal, dictionary, old @armed, command, mode, now)
  }

  claim if succeeds { contents(result) == command }
  claim @armed is none

  run_checks(dictionary, @armed.take(), command, mode, now)
}

// Clears a keep-alive, with the same checks as any other command. It waits until no window is open,
// so it has no arming to cancel. A closed window stays, as the reason for a late refusal.
pub fn Gate.clear_keep_alive(
  self,
  dictionary: Dictionary,
  ping: Command,
  mode: Mode,
  now: Duration,
) -> Cleared<Command> {
  proved require not (@armed is some(arming) and is_armed(@armed, arming.command, now))
  claim succeeds == may_go_out(dictionary, none, ping, mode, now)
  claim if succeeds { contents(result) == ping }

  run_checks(dictionary, @armed, ping, mode, now)
}

fn run_checks(
  dictionary: Dictionary,
  armed: Arming?,
  command: Command,
  mode: Mode,
  now: Duration,
) -> Cleared<Command> {
  entry = dictionary.find(command.opcode) else fail Refusal.unknown_command
  check_legal(entry, command, mode)
  if entry.is_hazardous { check_armed(armed, command, now) }
  Cleared(copy command)
}

fn check_armed(armed: Arming?, command: Command, now: Duration) {
  arming = armed else fail Refusal.not_armed
  if arming.command.opcode != command.opcode { fail Refusal.not_armed }
  if arming.time_left(now) is none { fail Refusal.window_closed }
  if arming.command.values != command.values { fail Refusal.values_differ }
}

fn check_legal(entry: Entry, command: Command, mode: Mode) {
  proved require entry.opcode == command.opcode
  claim succeeds == is_legal(entry, command, mode)

  if entry.is_retired { fail Refusal.retired }
  if not entry.modes.has(mode) { fail Refusal.wrong_mode(mode) }
  check_ranges(entry, command)
}

pub fn check_ranges(entry: Entry, command: Command) {
  if command.values.size != entry.parameters.size { fail Refusal.wrong_count }
  for at, parameter in entry.parameters {
    if not parameter.allows(command.values[at]) { fail Refusal.out_of_range(at) }
  }
}

pub fn to_frame(take cleared: Cleared<Command>, sequence: u16) -> List<u8> {
  claim frame.spells(result, Frame { sequence, command: contents(cleared) })

  frame.encode(Frame { sequence, command: contents(cleared) })
}

// The harm that arming is there to prevent: whatever was armed before, a hazardous command can't go
// out straight after anything but its own arming. That includes itself, so it can't fire twice.
pub fn nothing_fires_unasked(
  take gate: Gate,
  dictionary: Dictionary,
  other: Command,
  hazard: Command,
  modes: (Mode, Mode),
  times: (Duration, Duration),
  arms_other: Bool,
) -> Bool {
  require dictionary.find(hazard.opcode)?.is_hazardous == true
  require not (arms_other and other == hazard)
  claim result

  if arms_other {
    gate.arm(dictionary, other, "another command", modes.0, times.0) catch _ {}
  } else {
    { _ = gate.clear(dictionary, other, modes.0, times.0) } catch _ {}
  }

  _ = gate.clear(dictionary, hazard, modes.1, times.1) catch _ { return true }
  false
}
