// The valve rule, proved of the simulated valves and not of what the pressure switch says.
//
// A test can't find a fault that comes after it, so this is about starts in which the faults on the
// gas side stay as they were. The others may come and go. The program doesn't run this code, but
// its bench claims to run the same ticks.
import ./board { Outputs }
import ./controller { Controller }
import ./memory { Memory }
import ./plant { Fault, Percent, Plant }
import ./rig { Rig }
import ./sequence { Settings }

spec data GasFaults {
  inlet_leaks: Bool,
  outlet_leaks: Bool,
  is_supply_low: Bool,
  switch_stuck_open: Bool,
  switch_stuck_closed: Bool,
}

spec fn gas_faults(plant: Plant) -> GasFaults {
  GasFaults {
    inlet_leaks: plant.has(:inlet_leak),
    outlet_leaks: plant.has(:outlet_leak),
    is_supply_low: plant.has(:gas_low),
    switch_stuck_open: plant.has(:gas_switch_stuck_open),
    switch_stuck_closed: plant.has(:gas_switch_stuck_closed),
  }
}

// How things have been since just before the fan started.
spec data Steady {
  faults: GasFaults? = none,  // None if they've changed.
  gas_low: Percent? = none,   // None if it has changed, or the inlet valve has been stuck shut.
}

spec fn Steady.after_tick(self, driven: Outputs, plant: Plant) -> Steady {
  faults = gas_faults(plant)
  gas_low = plant.degree(:gas_low)
  is_level = not driven.fan or @gas_low == gas_low
  Steady {
    faults: if not driven.fan or @faults == faults { faults } else { none },
    gas_low: if is_level and not plant.has(:inlet_stuck_shut) { gas_low } else { none },
  }
}

spec fn is_lighting_or_burning(outputs: Outputs) -> Bool {
  outputs.igniter or (outputs.inlet and outputs.outlet)
}

pub type Valves { rig: Rig, steady: ProofOnly<Steady> }
  // **Leaks.** With a full supply, there's no spark and the burner gets no gas if either valve
  // leaks. A low supply can hide a leaking inlet, but not an outlet that leaks alone. A stuck
  // pressure switch hides nothing, since it stops the start too.
  claim if @steady.faults is some(faults) and is_lighting_or_burning(@rig.plant.outputs) {
    not (faults.switch_stuck_open or faults.switch_stuck_closed)
      and (not faults.inlet_leaks or faults.is_supply_low)
      and (not faults.outlet_leaks or faults.inlet_leaks)
  }

  // **Escapes.** Gas can only get out through the outlet, so the boiler never lights while that
  // leaks, even if the inlet leaks too. The supply may be at any one level, if the inlet can open.
  claim if @steady.faults is some(faults) and @steady.gas_low is not none {
    not (faults.outlet_leaks and is_lighting_or_burning(@rig.plant.outputs))
  }

  // The rest carry the proof from tick to tick.
  claim @rig.is_wired()
  claim if @rig.controller.memory.latch is :locked(_) { @rig.controller.phase.stage == :idle }
  claim if @steady.faults is some(faults) {
    pressure_agrees(@rig.controller, @rig.plant.gas_pressure, faults)
  }
  claim if @steady.faults is some(faults) and @steady.gas_low is some(gas_low) {
    not (faults.inlet_leaks and faults.outlet_leaks)
      or faults.switch_stuck_open
      or two_leaks_agree(@rig.controller, @rig.plant.gas_pressure, gas_low)
  }

// After a power cut it begins here again, with the boiler in any state.
pub fn Valves.power_up(settings: Settings, memory: Memory, plant: Plant) -> Valves {
  Valves { rig: Rig.power_up(settings, memory, plant), steady: proof_only(Steady {}) }
}

pub fn Valves.set_fault(edit self, fault: Fault, degree: Percent) {
  @rig.plant.set_fault(fault, degree)
}

pub fn Valves.tick(edit self, demand: Bool, reset_button: Bool) {
  driven = @rig.plant.outputs
  (rig, _) = @rig.with_controls(demand, reset_button).after_tick()
  @steady = proof_only(@steady.after_tick(driven, rig.plant))
  @rig = rig
}

// The switch closes at 500. Below that, a leaking inlet raises the pressure by at least 8 a tick,
// even if the outlet leaks too. Above it, an outlet that leaks alone lowers it by at least 12.
spec fn pressure_agrees(controller: Controller, pressure: Int, faults: GasFaults) -> Bool {
  ticks = controller.ticks
  will_rise = faults.inlet_leaks and not faults.is_supply_low
  will_fall = faults.outlet_leaks and not faults.inlet_leaks
  can_open = not faults.switch_stuck_closed
  is_inlet_cleared = can_open and not faults.switch_stuck_open and not will_rise
  match controller.phase {
    :standby | :rest_check | :fan_check | :air_check | :post_purge => true
    :vent => not will_rise or pressure >= min(10 * ticks, 200)
    :inlet_test => can_open and (not will_rise or pressure >= min(200 + 8 * ticks, 500))
    :fill => can_open and (not will_rise or faults.switch_stuck_open)
    :outlet_test => is_inlet_cleared and (not will_fall or pressure <= 1000 - 12 * ticks)
    :purge => is_inlet_cleared and (not will_fall or pressure <= 520 - 12 * ticks)
    :spark | :trial | :settle | :burning | :steady => is_inlet_cleared and not will_fall
  }
}

// Two leaks settle at about three fifths of the supply. If that's at most a quarter low, the space
// reaches 400 in the inlet's test, and then fills too soon. If it's lower, the filled space drains.
spec fn two_leaks_agree(controller: Controller, pressure: Int, gas_low: Percent) -> Bool {
  ticks = controller.ticks
  will_drain = gas_low > 25
  match controller.phase {
    :standby | :rest_check | :fan_check | :air_check | :post_purge => true
    :vent => will_drain or pressure >= min(7 * ticks, 200)
    :inlet_test => will_drain or pressure >= min(min(200 + 10 * ticks, 260 + 4 * ticks), 400)
    :fill => will_drain or (ticks < 3 and pressure >= min(400 + 40 * ticks, 475))
    :outlet_test => will_drain and pressure <= 1000 - 10 * ticks
    :purge => will_drain and pressure <= 600 - 3 * ticks
    :spark | :trial | :settle | :burning | :steady => false
  }
}
