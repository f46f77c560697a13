import ./advice
import ./eeprom { FakeEeprom, NotStored }
import ./plant { Fault, Percent, Plant }
import ./sequence { FlameLossTicks }
import ./starts { Failure }

with Eeprom = FakeEeprom {}

fn calling_for_heat() -> Plant {
  var plant = Plant.new()
  plant.demand = true
  plant
}

// Powers up with the stored memory, runs, and cuts the power.
fn run_for(edit plant: Plant, ticks: Int) {
  with Board = edit plant {
    var controller = power_up(Settings {})
    for _ in 0..ticks { _ = tick(edit controller) }
    Board.drive(Outputs {})
  }
}

test "a sound boiler lights at the first attempt" {
  var plant = calling_for_heat()
  run_for(edit plant, 600)
  expect plant.is_alight() and Eeprom.memory.latch == :open(0)
}

const causes: List<(Fault, Percent, Failure)> = [
  (:fan_worn, 100, :no_fan),
  (:fan_sensor_stuck, 100, :fan_wont_stop),
  (:flue_blocked, 100, :no_air),
  (:air_switch_stuck_open, 100, :no_air),
  (:air_switch_stuck_closed, 100, :air_wont_open),
  (:gas_low, 100, :no_gas),
  (:gas_low, 35, :gas_lost),
  (:gas_switch_stuck_open, 100, :no_gas),
  (:gas_switch_stuck_closed, 100, :wont_vent),
  (:inlet_leak, 100, :inlet_leak),
  (:inlet_stuck_shut, 100, :no_gas),
  (:outlet_leak, 100, :outlet_leak),
  (:outlet_stuck_shut, 100, :wont_vent),
  (:igniter_worn, 100, :no_flame),
  (:rod_dirty, 90, :faint_flame),
  (:rod_dirty, 100, :faint_flame),
  (:rod_damp, 100, :leakage),
  (:flame_circuit_stuck, 100, :false_flame),
  (:draught, 100, :no_flame),
]

test "each fault ends in a stored lockout that names its symptom" {
  (fault, degree, failure) = each(causes)
  var plant = calling_for_heat()
  plant.set_fault(fault, degree)
  run_for(edit plant, 2000)
  expect Eeprom.memory.latch == :locked(failure)
}

// Each set of faults, the lowest supply that still shows its leak to a new boiler, and any lower
// one that sparks. README.md gives these limits.
const leak_limits: List<(List<Fault>, Percent, Percent?)> = [
  ([:inlet_leak], 96, none),
  ([:inlet_leak, :outlet_leak], 96, none),
  ([:inlet_leak, :outlet_leak, :inlet_stuck_shut], 96, none),
  ([:outlet_leak], 41, none),
  ([:inlet_leak, :outlet_stuck_shut], 48, 49),
  ([:inlet_leak, :outlet_leak, :outlet_stuck_shut], 41, none),
]

test "a leak locks out at the first attempt, unless the supply is too low to show it" {
  (faults, limit, sparks_at) = each(leak_limits)
  for degree in 0..=100 {
    Eeprom.memory = Memory.new()
    var plant = calling_for_heat()
    for fault in faults { plant.set_fault(fault, 100) }
    plant.set_fault(:gas_low, degree)
    run_for(edit plant, 445)
    expect Eeprom.memory.is_locked() == (degree <= limit)

    // A start that gets as far as its spark is stored as cut short.
    has_sparked = Eeprom.memory.starts.get(0)?.failure == :cut_short
    expect has_sparked == (sparks_at == degree)
  }
}

test "however often the power is cut, a dead igniter sparks three times" {
  period = each(470, 485, 495, 520, 700, 2000)
  var plant = calling_for_heat(), sparks = 0
  plant.set_fault(:igniter_worn, 100)
  for _ in 0..6 {
    for _ in 0..50 { plant.advance() }
    with Board = edit plant {
      var controller = power_up(Settings {})
      for _ in 0..period {
        if tick(edit controller) == :entered(:spark) { sparks += 1 }
      }

      Board.drive(Outputs {})
    }
  }

  expect sparks == 3 and Eeprom.memory.is_locked()
}

test "a memory that can't be stored switches everything off, and never sparks" {
  var plant = calling_for_heat()
  var controller = with Board = edit plant { power_up(Settings {}) }
  while controller.phase != :purge {
    _ = with Board = edit plant { tick(edit controller) }
  }

  Eeprom.is_broken = true
  var failures = 0
  for _ in 0..1000 {
    _ = with Board = edit plant { tick(edit controller) } catch NotStored(_) {
      failures += 1
      expect plant.outputs == Outputs {}
    }

    expect not plant.outputs.igniter
  }

  expect failures > 0
}

test "a memory that doesn't answer counts as one that wasn't stored" {
  var plant = calling_for_heat()
  with Board = edit plant {
    var controller = power_up(Settings {})
    for _ in 1..445 { _ = tick(edit controller) }
    Eeprom.store.answer_next(each(:timed_out, :canceled, :malformed))
    expect tick(edit controller) fails NotStored { reason: "it didn't answer" }
    expect controller.memory.latch == :open(1)
  }

  expect plant.outputs == Outputs {}
}

test "a day's burn stops to prove the sensors, and catches one that has stuck meanwhile" {
  var plant = calling_for_heat()
  var controller = with Board = edit plant { power_up(Settings {}) }
  with Board = edit plant {
    while controller.phase != :steady { _ = tick(edit controller) }
  }

  plant.set_fault(:fan_sensor_stuck, 100)
  with Board = edit plant {
    for _ in 1..864_000 { expect tick(edit controller) is none }
    expect tick(edit controller) == :entered(:post_purge)
    for _ in 0..600 { _ = tick(edit controller) }
  }

  expect Eeprom.memory.latch == :locked(:fan_wont_stop)
}

test "whenever the supply dips in a trial, it lights or the supply is a part to check first" {
  // How low it is before the dip, during it and after it.
  (earlier, low, later) = (each(0, 30, 45), each(60, 100), each(0, 30))
  var ready = calling_for_heat()
  ready.set_fault(:gas_low, earlier)
  var lighting = with Board = edit ready { power_up(Settings {}) }
  with Board = edit ready {
    while lighting.phase != :trial { _ = tick(edit lighting) }
  }

  for from in 0..30 {
    for until in from..=30 {
      var plant = copy ready, controller = copy lighting
      while controller.phase == :trial {
        if controller.ticks == from { plant.set_fault(:gas_low, low) }
        if controller.ticks == until { plant.set_fault(:gas_low, later) }
        _ = with Board = edit plant { tick(edit controller) }
      }

      expect controller.phase == :settle
        or advice.check_first(Eeprom.memory).any(finding => finding.part == :gas_supply)
    }
  }
}

type Upset = fault(Fault, Percent) | fix(Fault) | toggle_demand | power_cut

// Watches the simulated burner itself. Each upset comes so many ticks after the one before.
fn check_unlit_gas(flame_loss: FlameLossTicks, upsets: [(Upset, Int)]) {
  Eeprom.memory = Memory.new()
  settings = Settings { flame_loss }
  var plant = calling_for_heat(), unlit_ticks = 0, has_lit = false
  var controller = with Board = edit plant { power_up(settings) }
  for (upset, ticks) in upsets {
    for _ in 0..ticks {
      had_gas = plant.outputs.feeds_burner()
      _ = with Board = edit plant { tick(edit controller) }
      has_lit = had_gas and (has_lit or plant.is_alight())
      unlit_ticks = if had_gas and not plant.is_alight() { unlit_ticks + 1 } else { 0 }
      if unlit_ticks >= (if has_lit { flame_loss } else { 30 }) {
        expect not plant.outputs.inlet and not plant.outputs.outlet
      }
    }

    expect Eeprom.memory == controller.saved()
    match upset {
      :fault(fault, degree) => plant.set_fault(fault, degree)
      :fix(fault) => plant.set_fault(fault, 0)
      :toggle_demand => plant.demand = not plant.demand
      :power_cut => controller = with Board = edit plant { power_up(settings) }
    }
  }
}

test "whatever breaks, gas flows unlit for no longer than it's allowed" (
  flame_loss: FlameLossTicks,
  upsets: List<(Upset, u8)>,
) {
  check_unlit_gas(flame_loss, upsets.map(((upset, seconds)) => (upset, Int(seconds) * 10)))
}

// The gas comes on at tick 450. The flame lights at 454, is proven at 484 and is steady at 1084.
test "no fault hides a flame that's blown out, or that never lights" {
  fault = each(Fault.all)
  for at in [0, 449, 450, 453, 454, 483, 484, 1084] {
    for gap in [0, 1, 5, 25] {
      for flame_loss in [1, 8, 10] {
        upsets: List<(Upset, Int)> = [
          (:fault(fault, 100), at),
          (:fault(:draught, 100), gap),
          (:power_cut, 50),
        ]
        check_unlit_gas(u32(flame_loss), upsets)
      }
    }
  }
}
