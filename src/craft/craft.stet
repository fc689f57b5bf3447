// The simulated spacecraft.
pub module

import /src/dictionary/dictionary { Mode }
import /src/dictionary/effect { Deployable, Device }
import ./power { Battery }

// It starts as it leaves the launcher: in safe mode, with everything stowed and off.
pub type Craft {
  // How far the simulation has run.
  pub readonly second: Size = 0,
  pub readonly mode: Mode = :safe,
  pub readonly battery: Battery = Battery.new(),
  pub readonly powered: Set<Device> = Set(),
  pub readonly deployed: Set<Deployable> = Set(),
}

pub fn Craft.new() -> Craft { Craft {} }

pub fn Craft.solar_milliwatts(self) -> Int {
  power.solar_input(power.is_sunlit(@second), @deployed.has(:panels))
}

pub fn Craft.load_milliwatts(self) -> Int {
  power.mode_load(@mode) + @powered.keys().sum(device => power.device_load(device))
}

// Runs the simulation up to this time. If a low battery made the craft fall back to safe mode,
// returns when. That happens at most once, since nothing but a command leaves safe mode.
pub fn Craft.advance(edit self, now: Duration) -> Duration? {
  var fell_back: Duration? = none
  while @second < now.seconds() {
    @battery.run_second(@solar_milliwatts() - @load_milliwatts())
    @second += 1
    if @battery.is_low() and (@mode != :safe or not @powered.is_empty()) {
      @enter_safe_mode()
      fell_back = @second * 1s
    }
  }

  fell_back
}

fn Craft.enter_safe_mode(edit self) {
  @mode = :safe
  @powered.clear()
}
