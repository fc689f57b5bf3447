// What a command does to the simulated craft. The dictionary names it, so that a team's own
// commands can drive the simulation.
pub module

import ./dictionary { Mode }

pub type Device = transmitter | camera | heater | wheels | gps
pub type Deployable = antenna | panels | boom

pub type Effect =
  | enter(Mode)
  | switch_on(Device)
  | switch_off(Device)
  | deploy(Deployable)
  // Fires the thruster for as many seconds as the first parameter says.
  | burn
  | capture
  | downlink
  | reboot
  | report

// A command with such an effect has to be hazardous. For any other, that's the team's choice.
pub fn Effect.needs_arming(self) -> Bool { self is :burn | :deploy(_) }

// Reads the words that follow `does` in a dictionary.
internal fn parse(words: [Str]) -> Effect? {
  match words {
    ["enter", mode] => :enter(try Mode.from_name(mode))
    ["on", device] => :switch_on(try Device.from_name(device))
    ["off", device] => :switch_off(try Device.from_name(device))
    ["deploy", part] => :deploy(try Deployable.from_name(part))
    ["burn"] => :burn
    ["capture"] => :capture
    ["downlink"] => :downlink
    ["reboot"] => :reboot
    ["report"] => :report
    else => none
  }
}
