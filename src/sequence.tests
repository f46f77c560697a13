const blowing = Inputs { demand: true, fan_at_speed: true, air_switch: true }
const pressed = Inputs { ..blowing, gas_switch: true }

fn verdict_of(
  phase: Phase,
  ticks: Ticks,
  inputs: Inputs,
  signal: Signal = :dark,
  dark_ticks: Ticks = 0,
) -> Verdict {
  Situation { phase, ticks, dark_ticks, inputs, signal }.verdict(Settings {})
}

test "every sensor has to be at rest before the fan starts" {
  expect verdict_of(:rest_check, 29, blowing) == :stay
  expect verdict_of(:rest_check, 30, Inputs {}) == :go(:fan_check)
  expect verdict_of(:rest_check, 30, Inputs { fan_at_speed: true }) == :abort(:fan_wont_stop)
  expect verdict_of(:rest_check, 30, Inputs { air_switch: true }) == :abort(:air_wont_open)
  expect verdict_of(:rest_check, 30, Inputs {}, :leakage) == :abort(:leakage)
}

test "the fan and the air switch each get five seconds" {
  expect verdict_of(:fan_check, 49, Inputs {}) == :stay
  expect verdict_of(:fan_check, 50, Inputs {}) == :abort(:no_fan)
  expect verdict_of(:fan_check, 50, blowing) == :go(:air_check)
  expect verdict_of(:air_check, 49, Inputs { fan_at_speed: true }) == :stay
  expect verdict_of(:air_check, 50, Inputs { fan_at_speed: true }) == :abort(:no_air)
  expect verdict_of(:air_check, 1, blowing) == :go(:vent)
}

test "the gas switch has to move both ways, and each valve has to hold" {
  expect verdict_of(:vent, 29, pressed) == :stay
  expect verdict_of(:vent, 30, pressed) == :abort(:wont_vent)
  expect verdict_of(:vent, 30, blowing) == :go(:inlet_test)
  expect verdict_of(:inlet_test, 40, pressed) == :abort(:inlet_leak)
  expect verdict_of(:inlet_test, 40, blowing) == :go(:fill)
  expect verdict_of(:fill, 30, blowing) == :abort(:no_gas)
  expect verdict_of(:fill, 30, pressed) == :go(:outlet_test)
  expect verdict_of(:outlet_test, 40, blowing) == :abort(:outlet_leak)
  expect verdict_of(:outlet_test, 40, pressed) == :go(:purge)
}

test "a space that fills sooner than an empty one can is a possible leak" {
  expect verdict_of(:fill, 3, blowing) == :stay
  expect verdict_of(:fill, 3, pressed) == :abort(:wasnt_empty)
  expect verdict_of(:fill, 4, pressed) == :stay
}

test "the gauge is compared on the last tick of each valve's test, and only one way" {
  (phase, inputs, leak, failure, next) = each(
    (Phase.inlet_test, blowing, 1, Failure.inlet_leak, Phase.fill),
    (Phase.outlet_test, pressed, -1, Failure.outlet_leak, Phase.purge),
  )
  moved = Inputs { ..inputs, gas_pressure: leak }
  expect verdict_of(phase, 39, moved) == :stay
  expect verdict_of(phase, 40, moved) == :abort(failure)
  expect verdict_of(phase, 40, Inputs { ..moved, air_switch_sticks: true }) == :abort(failure)
  expect verdict_of(phase, 40, Inputs { ..inputs, gas_pressure: -leak }) == :go(next)
}

test "the filled space has to hold its pressure until the gas comes on" {
  (phase, ticks) = each((Phase.purge, 1), (Phase.purge, 150), (Phase.spark, 1), (Phase.spark, 5))
  expect verdict_of(phase, u32(ticks), blowing) == :abort(:outlet_leak)
}

test "a possible leak comes before another failure on the same tick" {
  (phase, gas_switch, failure) = each(
    (Phase.vent, true, Failure.wont_vent),
    (Phase.inlet_test, true, Failure.inlet_leak),
    (Phase.outlet_test, false, Failure.outlet_leak),
    (Phase.purge, false, Failure.outlet_leak),
  )
  inputs = Inputs { gas_switch, fan_at_speed: each(true, false) }
  expect verdict_of(phase, 30, inputs, each(Signal.dark, Signal.leakage)) == :abort(failure)
}

test "losing the air on the purge's last tick stops the start" {
  expect verdict_of(:purge, 149, pressed) == :stay
  expect verdict_of(:purge, 150, pressed) == :go(:spark)
  expect verdict_of(:purge, 150, Inputs { ..pressed, air_switch: false }) == :abort(:air_lost)
  expect verdict_of(:purge, 150, Inputs { ..pressed, fan_at_speed: false }) == :abort(:no_fan)
}

test "a stuck air switch comes after the failures that lock out at once, and before any other" {
  stuck = Inputs { air_switch_sticks: true }
  expect verdict_of(:trial, 1, Inputs { ..stuck, fails_self_check: true }) == :abort(:circuit_stuck)
  expect verdict_of(:purge, 1, stuck, :flame) == :abort(:false_flame)
  expect verdict_of(:purge, 1, stuck) == :abort(:outlet_leak)
  for phase in [Phase.fan_check, Phase.air_check, Phase.fill, Phase.trial, Phase.burning] {
    expect verdict_of(phase, 50, stuck, :leakage, dark_ticks: 8) == :abort(:air_stuck)
  }
}

test "damp that comes after the rest check still stops the start before the gas" {
  phase = each(Phase.purge, Phase.spark)
  expect verdict_of(phase, 1, pressed, :leakage) == :abort(:leakage)
}

test "losing the gas pressure stops a flame that hasn't settled yet" {
  expect verdict_of(:settle, 9, blowing, :flame) == :abort(:gas_lost)
}

test "a trial that doesn't light says what the rod showed" {
  expect verdict_of(:trial, 29, pressed) == :stay
  expect verdict_of(:trial, 30, pressed, :flame) == :go(:settle)
  expect verdict_of(:trial, 30, pressed) == :abort(:no_flame)
  expect verdict_of(:trial, 30, pressed, :faint) == :abort(:faint_flame)
  expect verdict_of(:trial, 30, pressed, :leakage) == :abort(:leakage)
}

test "a trial that ends dark and without pressure had no gas" {
  expect verdict_of(:trial, 29, blowing) == :stay
  expect verdict_of(:trial, 30, blowing) == :abort(:no_gas)
}

test "an earlier dip in the pressure renames only a trial in which the burner didn't light" {
  dipped = Situation {
    phase: :trial,
    ticks: 30,
    dark_ticks: 30,
    inputs: pressed,
    signal: :dark,
    readings: PhaseReadings { has_gas_dipped: true },
  }

  expect dipped.verdict(Settings {}) == :abort(:no_gas)
  expect Situation { ..dipped, ticks: 29 }.verdict(Settings {}) == :stay
  expect Situation { ..dipped, signal: :flame }.verdict(Settings {}) == :go(:settle)
  expect Situation { ..dipped, signal: :faint }.verdict(Settings {}) == :abort(:faint_flame)
  expect Situation { ..dipped, signal: :leakage }.verdict(Settings {}) == :abort(:leakage)

  glowed = PhaseReadings { ..dipped.readings, last_glow: 30 }
  expect Situation { ..dipped, readings: glowed }.verdict(Settings {}) == :abort(:faint_flame)
}

test "a flame that only the photocell saw was too faint, unless there's damp or no gas" {
  (inputs, signal, failure) = each(
    (pressed, Signal.dark, Failure.faint_flame),
    (pressed, Signal.leakage, Failure.leakage),
    (blowing, Signal.dark, Failure.no_gas),
  )
  (ticks, last_glow) = each((u32(12), u32(4)), (u32(30), u32(30)))
  readings = PhaseReadings { last_glow }
  situation = Situation { phase: :trial, ticks, dark_ticks: ticks, inputs, signal, readings }
  expect situation.verdict(Settings {}) == :abort(failure)
}

test "a flame may flicker only once it has settled" {
  phase = each(Phase.burning, Phase.steady)
  expect verdict_of(:settle, 9, pressed, dark_ticks: 1) == :abort(:flame_lost)
  expect verdict_of(phase, 9, pressed, dark_ticks: 7) == :stay
  expect verdict_of(phase, 9, pressed, dark_ticks: 8) == :abort(:flame_lost)
  expect verdict_of(phase, 9, blowing, :flame) == :abort(:gas_lost)
}

test "a flame with the gas off is false in every phase, after two seconds of lingering" {
  phase = each(Phase.all)
  has_gas = phase is :trial | :settle | :burning | :steady
  expect (verdict_of(phase, 21, pressed, :flame) == :abort(:false_flame)) == not has_gas
  expect verdict_of(:post_purge, 20, pressed, :flame) == :stay
}
