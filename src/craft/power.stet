// The power budget, in milliwatts and millijoules. The orbit is short and the battery is small, so
// that a rehearsal meets an eclipse and a low battery within minutes.
pub module

import /src/dictionary/dictionary { Mode }
import /src/dictionary/effect { Device }

const orbit_seconds = 360
const sunlit_seconds = 240
const capacity = 1_500_000

// Below this, the craft protects itself.
pub const low_percent = 20

pub type Battery { charge: Int = capacity * 80 / 100 }
  claim 0 <= @charge <= capacity

pub fn Battery.new() -> Battery { Battery {} }
pub fn Battery.percent(self) -> Size { @charge * 100 / capacity }
pub fn Battery.is_low(self) -> Bool { @percent() < low_percent }

// Charges or drains it for one second. What a full battery can't take is lost.
pub fn Battery.run_second(edit self, net_milliwatts: Int) {
  @charge = (@charge + net_milliwatts).clamp(0, capacity)
}

pub fn is_sunlit(second: Size) -> Bool { second % orbit_seconds < sunlit_seconds }

// Returns the seconds until the next sunrise or sunset.
pub fn seconds_to_crossing(second: Size) -> Int {
  (if is_sunlit(second) { sunlit_seconds } else { orbit_seconds }) - second % orbit_seconds
}

pub table solar_input(is_sunlit: Bool, has_panels_out: Bool) -> Int {
  false | _     => 0
  true  | false => 2500
  true  | true  => 9000
}

pub table mode_load(mode: Mode) -> Int {
  :safe     => 1000
  :detumble => 2500
  :nominal  => 2000
  :science  => 3500
  :maneuver => 4000
}

pub table device_load(device: Device) -> Int {
  :transmitter => 4000
  :camera      => 2500
  :heater      => 3000
  :wheels      => 1500
  :gps         => 800
}
