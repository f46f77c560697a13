import ./eeprom { Eeprom, FakeEeprom }

test "a power cut shuts the valves, and the boiler runs down while the power is off" {
  var bench = Bench { settings: Settings {} }
  bench.plant.demand = true
  with Eeprom = FakeEeprom {} {
    bench.power_on((_, _) => {})
    bench.wait(600, (_, _) => {})
    expect bench.plant.is_alight() and bench.plant.inputs().fan_at_speed
    bench.power_off()
    bench.wait(3, (_, _) => {})
  }

  expect not bench.plant.is_alight() and not bench.plant.inputs().fan_at_speed
}
