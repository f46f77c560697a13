import ./flame { Rod }

// What a sound boiler that answers as soon as it can would show on the next tick.
fn Controller.sound_inputs(self) -> Inputs {
  outputs = @outputs()
  Inputs {
    demand: true,
    fan_at_speed: outputs.fan,
    air_switch: outputs.fan,
    gas_switch: if @phase == :fill { @ticks >= 3 } else { @phase is not (:vent | :inlet_test) },
    rod: if outputs.feeds_burner() { Rod { forward: 50, reverse: 2 } } else { Rod {} },
  }
}

fn Controller.run_to(edit self, phase: Phase) {
  for _ in 0..2000 {
    if @phase == phase { return }
    _ = @tick(@sound_inputs())
  }

  panic("it never reached {phase}")
}

fn controller_at(phase: Phase, settings: Settings = Settings {}) -> Controller {
  var controller = Controller.power_up(settings, Memory.new())
  controller.run_to(phase)
  controller
}

fn Controller.tick_dark(edit self) -> Event? { @tick(Inputs { ..@sound_inputs(), rod: Rod {} }) }

test "a sound start passes through each phase once, and is timed" {
  var controller = controller_at(:standby), phases = List<Phase>()
  for _ in 0..2000 {
    if controller.tick(controller.sound_inputs()) is some(:entered(phase)) { phases.push(phase) }
  }

  expect phases == Phase.all.filter(phase => phase is not (:standby | :post_purge))
  expect controller.saved().starts.newest_first()
    == [Start { fan_ticks: 1, air_ticks: 1, gas_ticks: 4, light_ticks: 1, flame: 48, leakage: 0 }]
}

test "a lost flame shuts both valves on the set tick" (settings: Settings) {
  var controller = controller_at(:burning, Settings { ..settings, purge: 100 })
  for _ in 1..settings.flame_loss { expect controller.tick_dark() is none }
  expect controller.tick_dark() == :failed(:flame_lost)
  expect controller.outputs() == Outputs { fan: true }
}

test "a flame that keeps going out uses up the attempts, and nothing starts again" {
  var controller = controller_at(:standby)
  for _ in 0..3 {
    controller.run_to(:burning)
    for _ in 0..8 { _ = controller.tick_dark() }
  }

  expect controller.memory.latch == :locked(:flame_lost)
  controller.run_to(:standby)
  for _ in 0..70_000 { expect controller.tick(controller.sound_inputs()) is none }
}

test "a power cut during ignition uses an attempt, and at any other time it doesn't" {
  phase = each(Phase.all)
  failed = if phase is :spark | :trial | :settle { 1 } else { 0 }
  expect controller_at(phase).saved().latch == :open(failed)
}

test "the end of the demand stops any phase, and uses an attempt only during ignition" {
  phase = each(Phase.all.filter(phase => phase != :standby))
  var controller = controller_at(phase)
  _ = controller.tick(Inputs { ..controller.sound_inputs(), demand: false })
  expect controller.outputs() == Outputs { fan: true }
  expect controller.memory.latch == :open(if phase is :spark | :trial | :settle { 1 } else { 0 })
}

test "an air switch that sticks once the fan is on uses one attempt, even as the demand ends" {
  phase = each(Phase.all)
  var controller = controller_at(phase)
  inputs = Inputs {
    ..controller.sound_inputs(),
    air_switch_sticks: true,
    demand: each(true, false),
  }

  is_checked = phase is not (:standby | :rest_check | :post_purge)
  expect (controller.tick(inputs) == :failed(:air_stuck)) == is_checked

  // The shutdown that follows adds no failure.
  for _ in 0..20 { _ = controller.tick(Inputs { air_switch_sticks: true }) }
  expect controller.saved().latch == :open(if is_checked { 1 } else { 0 })
}

test "a minute of flame, or a demand that's met, gives the attempts back" {
  var controller = Controller.power_up(Settings {}, controller_at(:trial).saved())
  controller.run_to(:burning)
  expect controller.saved().latch == :open(1)
  if each(true, false) {
    controller.run_to(:steady)
  } else {
    _ = controller.tick(Inputs { ..controller.sound_inputs(), demand: false })
  }

  expect controller.saved().latch == :open(0)
}

test "a false flame is recorded once, and keeps the fan running" {
  var controller = controller_at(:standby)
  for _ in 0..500 { _ = controller.tick(Inputs { rod: Rod { forward: 50 } }) }
  expect controller.memory.starts.newest_first()
    == [Start { failure: :false_flame, locked_out: true }]
  expect controller.outputs() == Outputs { fan: true }
}

const stuck = Inputs { rod: Rod { forward: 50, reverse: 2 }, fails_self_check: true }

test "a circuit that sticks with the gas on is recorded once, with the readings so far" {
  (phase, start) = each(
    (Phase.trial, Start {}),
    (Phase.settle, Start { light_ticks: 1 }),
    (Phase.burning, Start { light_ticks: 1, flame: 48 }),
    (Phase.steady, Start { light_ticks: 1, flame: 48 }),
  )
  var controller = controller_at(phase, Settings { attempts: 5 })
  expect controller.tick(stuck) == :failed(:circuit_stuck)
  if each(true, false) {
    controller = Controller.power_up(Settings {}, controller.saved())
  }

  for _ in 0..500 { expect controller.tick(stuck) is none }

  timed = Start { ..start, fan_ticks: 1, air_ticks: 1, gas_ticks: 4, leakage: 0 }
  expect controller.saved().starts.newest_first()
    == [Start { ..timed, failure: :circuit_stuck, locked_out: true }]
}

fn stuck_controller() -> Controller {
  var controller = controller_at(:burning)
  _ = controller.tick(stuck)
  controller
}

test "the fan runs on until a stuck circuit is mended, even if damp hides its false flame" {
  var controller = stuck_controller()
  inputs = Inputs { ..stuck, rod: each(stuck.rod, Rod { forward: 150, reverse: 102 }) }
  for _ in 0..500 { _ = controller.tick(inputs) }
  expect controller.outputs() == Outputs { fan: true }
  expect controller.tick(Inputs {}) == :entered(:standby)
  expect controller.tick(inputs) is none
}

test "a circuit that's still stuck after a reset is a false flame" {
  var controller = stuck_controller()
  _ = controller.tick(stuck)
  for _ in 0..30 { _ = controller.tick(Inputs { ..stuck, reset_button: true }) }
  expect controller.tick(stuck) == :reset
  expect controller.tick(stuck) == :failed(:false_flame)
}

test "a stuck circuit's lockout doesn't hide a false flame once the circuit is mended" {
  var controller = stuck_controller()
  controller.run_to(:standby)
  expect controller.tick(Inputs { ..stuck, fails_self_check: false }) == :failed(:false_flame)
}

fn locked_controller() -> Controller {
  var memory = Memory.new()
  memory.record_failure(Start {}, :inlet_leak, 3)
  Controller.power_up(Settings {}, memory)
}

fn Controller.hold_button(edit self, ticks: Int) {
  for _ in 0..ticks { _ = @tick(Inputs { reset_button: true }) }
}

test "a deliberate press ends a lockout, and the boiler can light again" {
  var controller = locked_controller()
  _ = controller.tick(Inputs {})
  controller.hold_button(30)
  expect controller.memory.is_locked()
  expect controller.tick(Inputs {}) == :reset
  controller.run_to(:burning)
}

test "a button that's down at power-up doesn't reset" {
  var controller = locked_controller()
  controller.hold_button(50)
  _ = controller.tick(Inputs {})
  expect controller.memory.is_locked()
}

test "a press before the lockout gives no attempts back" {
  var controller = Controller.power_up(Settings {}, controller_at(:trial).saved())
  _ = controller.tick(Inputs {})
  controller.hold_button(50)
  _ = controller.tick(Inputs {})
  expect controller.memory.latch == :open(1)
}

test "a start that's refused for damp records how much leaked" {
  var controller = controller_at(:rest_check)
  damp = Inputs { demand: true, rod: Rod { forward: 60, reverse: 60 } }
  for _ in 0..30 { _ = controller.tick(damp) }
  expect controller.memory.starts.newest_first() == [Start { leakage: 60, failure: :leakage }]
}
