import ./starts { Failure, Start }

fn after_failure(failure: Failure, allowed: Int) -> Memory {
  var memory = Memory.new()
  memory.record_failure(Start {}, failure, allowed)
  memory
}

// The desk's list for just this boiler.
pub fn line_for(memory: Memory) -> Text { write([Flat { folder: "flat", memory }]) }

test "jobs come in the order of their states, and ties as given" {
  var worn = Memory.new(), was_reset = after_failure(:outlet_leak, 3)
  worn.record_success(Start { light_ticks: 24, flame: 20 })
  was_reset.reset()
  expect write([
    Flat { folder: "z", memory: Memory.new() },
    Flat { folder: "worn", memory: worn },
    Flat { folder: "air", memory: after_failure(:no_air, 3) },
    Flat { folder: "cold", memory: after_failure(:no_flame, 1) },
    Flat { folder: "gone", memory: none },
    Flat { folder: "reset", memory: was_reset },
    Flat { folder: "a", memory: Memory.new() },
    Flat { folder: "leak", memory: after_failure(:inlet_leak, 3) },
    Flat { folder: "z", memory: Memory.new() },
  ]) == """
    reset: URGENT, check outlet_valve
    leak: URGENT, check inlet_valve
    gone: unreadable
    cold: no heat, check igniter
    air: failing, check air_switch
    worn: watch, check igniter
    z: ok
    a: ok
    z: ok

    """
}

test "a job moves on with each visit" {
  var memory = after_failure(:no_air, 5)
  memory.record_visit(:fan, :mended)
  expect line_for(memory) == "flat: failing, check air_switch\n"

  // The mended part needn't be the first.
  memory.record_visit(:flue, :mended)
  expect line_for(memory) == "flat: failing, try a start\n"

  memory.record_failure(Start {}, :no_air, 5)
  memory.record_visit(:air_switch, :sound)
  expect line_for(memory) == "flat: failing, recheck air_switch\n"

  memory.record_visit(:flue, none)
  memory.reset()
  expect line_for(memory) == "flat: failing, check flue\n"

  memory.record_success(Start {})
  expect line_for(memory) == "flat: watch, check flue\n"

  memory.record_visit(:flue, :mended)
  expect line_for(memory) == "flat: ok\n"
}

test "a part to watch is checked, even if it was found sound" {
  var memory = Memory.new()
  memory.record_visit(:igniter, :sound)
  if each(true, false) {
    memory.record_success(Start { light_ticks: 24 })
  } else {
    memory.record_failure(Start {}, :no_flame, 3)
    memory.record_success(Start {})
  }

  expect line_for(memory) == "flat: watch, check igniter\n"
}
