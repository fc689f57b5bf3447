import /src/dictionary/file
import /src/uplink/frame { Command, Frame }

test "the battery charges in sunlight and drains in eclipse" {
  var craft = Craft.new()
  _ = craft.advance(100s)
  expect craft.battery.percent() == 90

  _ = craft.advance(240s)
  expect craft.battery.percent() == 100 and craft.solar_milliwatts() == 0

  _ = craft.advance(360s)
  expect craft.battery.percent() == 92 and craft.solar_milliwatts() == 2500
}

test "left alone in safe mode, it never runs low" {
  var craft = Craft.new()
  expect craft.advance(24h) is none and not craft.battery.is_low()
}

fn hungry_craft() -> Craft {
  Craft { mode: :science, powered: Set.of([Device.transmitter]) }
}

test "a low battery brings safe mode, with every device off, and then it recovers" {
  // It loses 5 W, from 1,200 J down to below 300 J.
  var craft = hungry_craft()
  expect craft.advance(180s) is none
  expect craft.advance(200s) == 181s
  expect craft.mode == :safe and craft.powered.is_empty()
  expect craft.advance(1h) is none and craft.battery.percent() > 80
}

test "the craft falls back from a mode with nothing on, and from safe mode with a device on" {
  var craft = each(Craft { mode: :maneuver }, Craft { powered: Set.of([Device.transmitter]) })
  expect craft.advance(1h) is not none and craft.mode == :safe and craft.powered.is_empty()
}

test "how often it's advanced makes no difference" (steps: List<u16>) {
  var often = hungry_craft(), once = hungry_craft(), now = 0s
  for step in steps {
    now += Int(step) * 1ms
    _ = often.advance(now)
  }

  _ = once.advance(now)
  expect often == once
}

fn Craft.run(edit self, name: Str, values: [i32] = []) -> Outcome {
  dictionary = file.builtin()
  entry =
    dictionary.entries.first_where(each_entry => each_entry.name == name) else panic("no {name}")
  command = Command { opcode: entry.opcode, values: copy values }
  @receive(dictionary, frame.encode(Frame { sequence: 0, command }))
}

test "a damaged frame changes nothing" (bytes: List<u8>) {
  var craft = Craft.new()
  expect craft.receive(file.builtin(), bytes) is :failed(_) and craft == Craft.new()
}

test "the panels deploy once, and bring more power" {
  var craft = Craft.new()
  expect craft.run("DEPLOY_SOLAR_PANELS") == :done("panels deployed")
  expect craft.solar_milliwatts() == 9000
  expect craft.run("DEPLOY_SOLAR_PANELS") == :failed("panels already deployed")
}

test "a burn uses propellant, and doesn't start without enough" {
  var craft = Craft { propellant_milligrams: 2000 }
  expect craft.run("PROP_FIRE_THRUSTER", [15, 0]) == :done("fired for 1.5s")
  expect craft.run("PROP_FIRE_THRUSTER", [6, 0]) == :failed("only 0.5 g left")
  expect craft.run("PROP_FIRE_THRUSTER", [5, 0]) is :done(_) and craft.propellant_milligrams == 0
}

test "an image needs the camera, and a downlink needs the antenna and the transmitter" {
  var craft = Craft.new()
  expect craft.run("CAM_CAPTURE", [5, 0]) == :failed("the camera is off")
  expect craft.run("CAM_POWER_ON") == :done("camera on")
  expect craft.run("CAM_CAPTURE", [5, 0]) == :done("1 image stored")
  expect craft.run("CAM_POWER_OFF") == :done("camera off") and craft.powered.is_empty()
  expect craft.run("OBC_REPORT_HEALTH") == :done("battery 80%, 120.0 g, 1 image")

  expect craft.run("COMM_DOWNLINK_IMAGES") == :failed("the antenna is stowed")
  _ = craft.run("DEPLOY_ANTENNA")
  expect craft.run("COMM_DOWNLINK_IMAGES") == :failed("the transmitter is off")
  _ = craft.run("COMM_TRANSMITTER_ON")
  expect craft.run("COMM_DOWNLINK_IMAGES") == :done("1 image sent") and craft.images == 0
}

test "a reboot or a commanded safe mode switches everything off" {
  var craft = hungry_craft()
  expect craft.run(each("OBC_REBOOT", "MODE_SAFE")) is :done(_)
  expect craft.mode == :safe and craft.powered.is_empty()
}

test "on a low battery, it won't leave safe mode or switch a device on" {
  var craft = hungry_craft()
  _ = craft.advance(181s)
  expect craft.run(each("MODE_NOMINAL", "COMM_TRANSMITTER_ON")) == :failed("battery too low")
  expect craft.run("MODE_SAFE") == :done("in safe mode")
}
