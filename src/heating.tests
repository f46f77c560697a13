test "from a power-up, the heat comes on the last tick that the claim allows" (settings: Settings) {
  var boiler = SoundBoiler.power_up(settings, Memory.new(), Plant.new())
  for _ in 1..settings.purge + 304 { _ = boiler.tick(true, false) }
  expect not boiler.rig.plant.is_alight()
  expect boiler.tick(true, false) == :entered(:settle)
  expect boiler.rig.plant.is_alight()
}
