// The purge rule, proved of the air in the simulated flue and not of what its sensors say.
//
// It takes two faults to hide a lack of air. The switch has to stick closed after the fan starts,
// since one that's stuck before then is caught at rest, and something else has to stop the air
// without the fan sensor showing it. The program doesn't run this code, but its bench claims to run
// the same ticks.
import ./board { Outputs }
import ./controller { Controller }
import ./memory { Memory }
import ./plant { Fault, Percent, Plant }
import ./rig { Rig }
import ./sequence { Settings }

// What has really happened in this start.
spec data Air {
  was_switch_free: Bool = false,   // It wasn't stuck closed, just before the fan was switched on.
  has_second_fault: Bool = false,  // Since then, the flue has been blocked or the fan sensor stuck.
  purged: Int = 0,                 // Ticks in a row of airflow, with both valves shut.
}

spec fn has_gas(outputs: Outputs) -> Bool { outputs.inlet and outputs.outlet }

spec fn Air.flows_or_is_hidden(self, plant: Plant) -> Bool {
  plant.air_pressure >= 600
    or (plant.has(:air_switch_stuck_closed) and @was_switch_free and @has_second_fault)
}

spec fn Air.after_tick(self, driven: Outputs, plant: Plant) -> Air {
  if not driven.fan {
    return Air { was_switch_free: not plant.has(:air_switch_stuck_closed) }
  }

  is_faulty = plant.has(:flue_blocked) or plant.has(:fan_sensor_stuck)
  air = Air { ..self, has_second_fault: @has_second_fault or is_faulty }
  is_purging = air.flows_or_is_hidden(plant) and not driven.inlet and not driven.outlet
  Air { ..air, purged: if is_purging { @purged + 1 } else { 0 } }
}

pub type Flue { rig: Rig, air: ProofOnly<Air> }
  // These carry the proof from tick to tick.
  claim @rig.is_wired() and @air.purged >= 0
  claim if @rig.controller.memory.latch is :locked(_) { @rig.controller.phase.stage == :idle }
  claim counts_agree(@rig.controller, @rig.plant, @air)

// After a power cut it begins here again, with the boiler in any state.
pub fn Flue.power_up(settings: Settings, memory: Memory, plant: Plant) -> Flue {
  Flue { rig: Rig.power_up(settings, memory, plant), air: proof_only(Air {}) }
}

pub fn Flue.set_fault(edit self, fault: Fault, degree: Percent) {
  @rig.plant.set_fault(fault, degree)
}

pub fn Flue.tick(edit self, demand: Bool, reset_button: Bool) {
  spec earlier = (old @rig).plant.outputs
  spec purge = (old @rig).controller.settings.purge

  // The spark begins only after a full purge with real airflow, and so does the burner's gas.
  claim if @rig.plant.outputs.igniter and not earlier.igniter { @air.purged >= purge }
  claim if has_gas(@rig.plant.outputs) and not has_gas(earlier) { @air.purged >= purge }

  // Neither goes on without it.
  claim if @rig.plant.outputs.igniter or has_gas(@rig.plant.outputs) {
    @air.flows_or_is_hidden(@rig.plant)
  }

  driven = @rig.plant.outputs
  (rig, _) = @rig.with_controls(demand, reset_button).after_tick()
  @air = proof_only(@air.after_tick(driven, rig.plant))
  @rig = rig
}

spec fn counts_agree(controller: Controller, plant: Plant, air: Air) -> Bool {
  is_drawing = air.was_switch_free and (air.has_second_fault or plant.air_pressure >= 600)
  match controller.phase {
    :standby | :rest_check | :post_purge => true
    :fan_check | :air_check => air.was_switch_free
    :vent => air.was_switch_free
      and (air.has_second_fault or plant.air_pressure >= min(25 * controller.ticks, 600))
    :purge => is_drawing and air.purged >= controller.ticks
    :spark => is_drawing and air.purged >= controller.settings.purge
    :inlet_test | :fill | :outlet_test | :trial | :settle | :burning | :steady => is_drawing
  }
}
