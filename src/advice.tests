import ./diagnosis { Part }

fn parts(findings: [Finding]) -> List<Part> { findings.map(finding => finding.part) }

test "tried parts move to the end, in the order that they had" {
  var memory = Memory.new()
  memory.record_failure(Start {}, :no_gas, 5)
  expect parts(check_first(memory)) == [:gas_supply, :inlet_valve, :gas_switch]

  memory.record_visit(:inlet_valve, :sound)
  memory.record_visit(:gas_supply, :mended)
  expect parts(check_first(memory)) == [:gas_supply, :gas_switch, :inlet_valve]

  memory.record_failure(Start {}, :no_gas, 5)
  expect parts(check_first(memory)) == [:gas_switch, :gas_supply, :inlet_valve]

  memory.record_visit(:gas_switch, :sound)
  expect parts(check_first(memory)) == [:gas_supply, :inlet_valve, :gas_switch]
}

test "a mended part that has heated isn't tried, even once that start has left the ring" {
  var memory = Memory.new()
  memory.record_visit(:air_switch, :mended)
  memory.record_success(Start {})
  for _ in 0..20 {
    memory.record_failure(Start {}, :no_air, 5)
    expect parts(check_first(memory)) == [:air_switch, :flue]
  }
}

test "a poor reading is worth a look only if it was taken after the part's record" {
  slow = Start { light_ticks: 24 }
  var memory = Memory.new()
  memory.record_success(slow)
  memory.record_visit(:igniter, each(:mended, :sound))
  expect worth_a_look(memory).is_empty()

  // This one doesn't get as far as lighting, so the old reading is still the latest.
  memory.record_failure(Start {}, :no_air, 5)
  expect worth_a_look(memory).is_empty()

  memory.record_success(slow)
  expect parts(worth_a_look(memory)).has(:igniter)
}

test "a failure that comes back after a record is worth a look, with the older clues" {
  var memory = Memory.new()
  memory.record_success(Start { fan_ticks: 30 })
  memory.record_failure(Start {}, :no_fan, 5)
  memory.record_visit(:fan, :mended)
  memory.record_failure(Start {}, :air_wont_open, 5)
  expect worth_a_look(memory).is_empty()

  memory.record_failure(Start {}, :no_fan, 5)
  memory.record_failure(Start {}, :air_wont_open, 5)
  expect worth_a_look(memory).map(finding => finding.clues)
    == [[:failure(:no_fan), :reading(:fan, 30)]]
}
