test "the battery charges in sunlight and drains in eclipse" {
  var craft = Craft.new()
  _ = craft.advance(100s)
  expect craft.battery.percent() == 90

  _ = craft.advance(240s)
  expect craft.battery.percent() == 100 and craft.solar_milliwatts() == 0

  _ = craft.advance(360s)
  expect craft.battery.percent() == 92 and craft.solar_milliwatts() == 2500
}

test "left alone in safe mode, it never runs low" {
  var craft = Craft.new()
  expect craft.advance(24h) is none and not craft.battery.is_low()
}

fn hungry_craft() -> Craft {
  Craft { mode: :science, powered: Set.of([Device.transmitter]) }
}

test "a low battery brings safe mode, with every device off, and then it recovers" {
  // It loses 5 W, from 1,200 J down to below 300 J.
  var craft = hungry_craft()
  expect craft.advance(180s) is none
  expect craft.advance(200s) == 181s
  expect craft.mode == :safe and craft.powered.is_empty()
  expect craft.advance(1h) is none and craft.battery.percent() > 80
}

test "how often it's advanced makes no difference" (steps: List<u16>) {
  var often = hungry_craft(), once = hungry_craft(), now = 0s
  for step in steps {
    now += Int(step) * 1ms
    _ = often.advance(now)
  }

  _ = once.advance(now)
  expect often == once
}
