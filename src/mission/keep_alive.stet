// The ping that the console sends by itself, when the link has been quiet.
pub module

import /src/dictionary/dictionary { Dictionary, Entry, Mode }

pub type Interval = Int where 1 <= it <= 3600

pub data KeepAlive { ping: Entry, seconds: Interval }

// Why a dictionary can't be used for keep-alives.
pub table Problem | message: LogLine {
  missing         | "OBC_PING isn't in the dictionary"
  retired         | "OBC_PING is retired"
  hazardous       | "OBC_PING is hazardous"
  has_parameters  | "OBC_PING has parameters"
  limited_modes   | "OBC_PING isn't allowed in every mode"
  has_effect      | "OBC_PING has an effect other than report"
}

// The ping is one of this dictionary's commands, can never be refused, and changes nothing.
pub spec fn KeepAlive.suits(self, dictionary: Dictionary) -> Bool {
  dictionary.entries.has(@ping)
    and not @ping.is_retired
    and not @ping.is_hazardous
    and @ping.parameters.is_empty()
    and @ping.effect is none | some(:report)
    and every mode: Mode { @ping.modes.has(mode) }
}

pub fn KeepAlive.new(dictionary: Dictionary, seconds: Interval) -> KeepAlive {
  claim if succeeds { result.suits(dictionary) and result.seconds == seconds }

  ping = dictionary.find_by_name("OBC_PING") else fail Problem.missing
  if ping.is_retired { fail Problem.retired }
  if ping.is_hazardous { fail Problem.hazardous }
  if not ping.parameters.is_empty() { fail Problem.has_parameters }
  if not Mode.all.all(mode => ping.modes.has(mode)) { fail Problem.limited_modes }
  if ping.effect is some(effect) and effect != :report { fail Problem.has_effect }
  KeepAlive { ping, seconds }
}
