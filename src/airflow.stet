// The purge rule, proved of the air in the simulated flue and not of what its sensors say.
//
// It covers any faults at any times. The program doesn't run this code, but its bench claims to run
// the same ticks.
import ./board { Outputs }
import ./controller { Controller, Event }
import ./memory { Memory }
import ./plant { Fault, Percent, Plant }
import ./rig { Rig }
import ./sequence { Settings }

// What has really happened in this start.
spec data Air {
  purged: Int = 0,  // Ticks in a row of airflow, with the fan on and both valves shut.
}

spec fn has_gas(outputs: Outputs) -> Bool { outputs.inlet and outputs.outlet }
spec fn has_airflow(plant: Plant) -> Bool { plant.air_pressure >= 600 }

spec fn Air.after_tick(self, driven: Outputs, plant: Plant) -> Air {
  is_purging = has_airflow(plant) and driven.fan and not driven.inlet and not driven.outlet
  Air { purged: if is_purging { @purged + 1 } else { 0 } }
}

pub type Flue { rig: Rig, air: ProofOnly<Air> }
  // These carry the proof from tick to tick.
  claim @rig.is_wired() and @air.purged >= 0
  claim if @rig.controller.memory.latch is :locked(_) { @rig.controller.phase.stage == :idle }
  claim counts_agree(@rig.controller, @rig.plant, @air)

// After a power cut it begins here again, with the boiler in any state.
pub fn Flue.power_up(settings: Settings, memory: Memory, plant: Plant) -> Flue {
  Flue { rig: Rig.power_up(settings, memory, plant), air: proof_only(Air {}) }
}

pub fn Flue.set_fault(edit self, fault: Fault, degree: Percent) {
  @rig.plant.set_fault(fault, degree)
}

pub fn Flue.tick(edit self, demand: Bool, reset_button: Bool) -> Event? {
  spec earlier = (old @rig).plant.outputs
  spec purge = (old @rig).controller.settings.purge

  // The spark begins only after a full purge with real airflow, and so does the burner's gas.
  claim if @rig.plant.outputs.igniter and not earlier.igniter { @air.purged >= purge }
  claim if has_gas(@rig.plant.outputs) and not has_gas(earlier) { @air.purged >= purge }

  // Neither goes on without it.
  claim if @rig.plant.outputs.igniter or has_gas(@rig.plant.outputs) { has_airflow(@rig.plant) }

  // A switch that's stuck closed stops the start on that tick, from the fan's first until the
  // shutdown. Only a failure that locks out at once is reported in its place.
  claim if @rig.plant.has(:air_switch_stuck_closed)
      and earlier.fan
      and (old @rig).controller.phase != :post_purge {
    @rig.plant.outputs == Outputs { fan: true }
      and result is some(:failed(failure))
      and (failure == :air_stuck or failure.is_dangerous())
  }

  // A switch that works is never reported as stuck, during a start or at rest.
  claim if result is some(:failed(:air_stuck | :air_wont_open)) {
    @rig.plant.has(:air_switch_stuck_closed)
  }

  driven = @rig.plant.outputs
  (rig, event) = @rig.with_controls(demand, reset_button).after_tick()
  @air = proof_only(@air.after_tick(driven, rig.plant))
  @rig = rig
  event
}

spec fn counts_agree(controller: Controller, plant: Plant, air: Air) -> Bool {
  match controller.phase {
    :rest_check => plant.fan_speed <= max(1000 - 40 * controller.ticks, 0)
    :purge => air.purged >= controller.ticks
    :spark => air.purged >= controller.settings.purge
    else => true
  }
}
