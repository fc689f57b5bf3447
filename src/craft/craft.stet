// The simulated spacecraft. Like the real one, it hears from the ground only through frames.
pub module

import decimal
import /src/dictionary/dictionary { Dictionary, Entry, Mode }
import /src/dictionary/effect { Deployable, Device }
import /src/uplink/frame
import ./power { Battery }

// The thruster uses 1 mg of propellant in each millisecond.
const full_tank_milligrams = 120_000

pub type Outcome = done(Text) | failed(Text)

// It starts as it leaves the launcher: in safe mode, with everything stowed and off.
pub type Craft {
  // How far the simulation has run.
  pub readonly second: Size = 0,
  pub readonly mode: Mode = :safe,
  pub readonly battery: Battery = Battery.new(),
  pub readonly powered: Set<Device> = Set(),
  pub readonly deployed: Set<Deployable> = Set(),
  pub readonly propellant_milligrams: Size = full_tank_milligrams,
  pub readonly images: Size = 0,
}

pub fn Craft.new() -> Craft { Craft {} }

pub fn Craft.solar_milliwatts(self) -> Int {
  power.solar_input(power.is_sunlit(@second), @deployed.has(:panels))
}

pub fn Craft.load_milliwatts(self) -> Int {
  power.mode_load(@mode) + @powered.keys().sum(device => power.device_load(device))
}

// Runs the simulation up to this time. If a low battery made the craft fall back to safe mode,
// returns when. That happens at most once, since nothing but a command leaves safe mode.
pub fn Craft.advance(edit self, now: Duration) -> Duration? {
  // A low battery leaves it in safe mode with everything off, and nothing else changes its mode.
  claim if @second > old @second and @battery.is_low() { @mode == :safe and @powered.is_empty() }
  claim @mode == if result is none { old @mode } else { :safe }
  claim (result is not none) == (Craft.enter_safe_mode called)
  claim before Craft.enter_safe_mode(craft) { craft.battery.is_low() }

  var fell_back: Duration? = none
  while @second < now.seconds() {
    @battery.run_second(@solar_milliwatts() - @load_milliwatts())
    @second += 1
    if @battery.is_low() and (@mode != :safe or not @powered.is_empty()) {
      @enter_safe_mode()
      fell_back = @second * 1s
    }
  }

  fell_back
}

fn Craft.enter_safe_mode(edit self) {
  @mode = :safe
  @powered.clear()
}

// Decodes a frame and carries out its command. Ranges, modes and arming are for the ground to
// check.
pub fn Craft.receive(edit self, dictionary: Dictionary, bytes: [u8]) -> Outcome {
  received = frame.decode(bytes) catch damage { return :failed(damage.message) }
  entry = dictionary.find(received.command.opcode) else return :failed("unknown opcode")
  effect = entry.effect else return :done("acknowledged")
  match effect {
    :enter(mode) => @enter(mode)
    :switch_on(device) => @switch_on(device)
    :switch_off(device) => {
      _ = @powered.swap_remove(device)
      :done("{device.name} off")
    }
    :deploy(part) => {
      if @deployed.has(part) { return :failed("{part.name} already deployed") }
      @deployed.add(part)
      :done("{part.name} deployed")
    }
    :burn => @burn(
      burn_milliseconds(entry, received.command.values) else return :failed("no valid duration")
    )
    :capture => @capture()
    :downlink => @downlink()
    :reboot => {
      @enter_safe_mode()
      :done("restarted in safe mode")
    }
    :report => :done("battery {@battery.percent()}%, {@propellant_text()}, {@images_text()}")
  }
}

pub fn Craft.propellant_text(self) -> Text { "{decimal.text(@propellant_milligrams / 100, 1)} g" }
pub fn Craft.images_text(self) -> Text { @images.with_noun("image", "images") }

fn Craft.enter(edit self, mode: Mode) -> Outcome {
  if mode == :safe {
    @enter_safe_mode()
  } else {
    if @battery.is_low() { return :failed("battery too low") }
    @mode = mode
  }

  :done("in {mode.name} mode")
}

fn Craft.switch_on(edit self, device: Device) -> Outcome {
  if @battery.is_low() { return :failed("battery too low") }
  @powered.add(device)
  :done("{device.name} on")
}

fn burn_milliseconds(entry: Entry, values: [i32]) -> Int? {
  (try entry.parameters.first()).milliseconds(try values.first())
}

fn Craft.burn(edit self, milliseconds: Int) -> Outcome {
  if milliseconds > @propellant_milligrams { return :failed("only {@propellant_text()} left") }
  @propellant_milligrams -= milliseconds
  :done("fired for {milliseconds * 1ms}")
}

fn Craft.capture(edit self) -> Outcome {
  if not @powered.has(:camera) { return :failed("the camera is off") }
  @images += 1
  :done("{@images_text()} stored")
}

fn Craft.downlink(edit self) -> Outcome {
  if not @deployed.has(:antenna) { return :failed("the antenna is stowed") }
  if not @powered.has(:transmitter) { return :failed("the transmitter is off") }
  sent = @images_text()
  @images = 0
  :done("{sent} sent")
}
