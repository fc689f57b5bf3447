// The commands that the spacecraft knows, and the conditions on each.
pub module

import ./effect { Effect }
import ./parameter { Parameter }

pub type Mode = safe | detumble | nominal | science | maneuver

// A frame counts its values in one byte.
pub const max_parameters = 255
pub type Parameters = List<Parameter> where it.size <= max_parameters

pub data Entry {
  opcode: u16,
  name: Text,
  summary: Text = "",
  // The modes in which the command is legal.
  modes: List<Mode>,
  is_hazardous: Bool = false,
  is_retired: Bool = false,
  parameters: Parameters = [],
  // With none, the craft only acknowledges the command.
  effect: Effect? = none,
} where is_hazardous or not (effect is some(chosen) and chosen.needs_arming())

pub fn Entry.modes_text(self) -> Text { @modes.map(mode => mode.name).join("/") }

pub type Dictionary {
  pub readonly entries: List<Entry> = [],
  position_by_opcode: Map<u16, Size> = Map(),
  position_by_name: Map<Text, Size> = Map(),
}
  // An opcode leads to the one entry that has it, so a frame can't mean two commands.
  claim every at, entry in @entries { @position_by_opcode.get(entry.opcode) == at }
  claim every opcode, at in @position_by_opcode {
    at < @entries.size and @entries[at].opcode == opcode
  }

pub type Clash = opcode | name

pub fn Dictionary.new() -> Dictionary { Dictionary {} }

// A retired entry keeps its opcode and its name, so that old logs still mean what they did.
pub fn Dictionary.add(edit self, take entry: Entry) {
  if @position_by_opcode.has(entry.opcode) { fail Clash.opcode }
  if @position_by_name.has(entry.name) { fail Clash.name }

  @position_by_opcode[entry.opcode] = @entries.size
  @position_by_name[entry.name] = @entries.size
  @entries.push(entry)
}

pub fn Dictionary.find(self, opcode: u16) -> read Entry? {
  claim if result is some(found) { found.opcode == opcode and @entries.has(found) }
  claim every entry in @entries {
    if entry.opcode == opcode { result == entry }
  }

  @entries[try @position_by_opcode.get(opcode)]
}

pub fn Dictionary.find_by_name(self, name: Str) -> read Entry? {
  @entries[try @position_by_name.get(name)]
}
