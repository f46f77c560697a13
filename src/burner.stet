// The flame and damp rules, proved of the simulated burner itself and not of what its sensors say.
//
// Each tick is given a boiler in any state at all, so this covers any faults at any times. The
// program doesn't run this code, but its driver claims to run the same ticks.
import ./board { Outputs }
import ./controller { Controller, Event }
import ./memory { Memory }
import ./plant { Plant }
import ./sequence { Settings }

// What has really happened since the gas came on.
spec data Burn {
  has_lit: Bool = false,
  unlit: Int = 0,                     // Ticks in a row with no flame, up to the latest.
  has_lacked_pressure: Bool = false,  // The gas switch has been open.
}

spec fn has_gas(outputs: Outputs) -> Bool { outputs.inlet and outputs.outlet }

spec fn Burn.after_tick(self, outputs: Outputs, plant: Plant) -> Burn {
  if not has_gas(outputs) { return Burn {} }
  Burn {
    has_lit: @has_lit or plant.is_alight(),
    unlit: if plant.is_alight() { 0 } else { @unlit + 1 },
    has_lacked_pressure: @has_lacked_pressure or not plant.inputs().gas_switch,
  }
}

pub type Burner { controller: Controller, burn: ProofOnly<Burn> }
  // These carry the proof from tick to tick.
  claim if @controller.phase == :spark { @burn == Burn {} }
  claim if @controller.memory.latch is :locked(_) { @controller.phase.stage == :idle }
  claim if has_gas(@controller.outputs()) { counts_agree(@controller, @burn) }

// A power cut shuts the valves, and then it begins here again.
pub fn Burner.power_up(settings: Settings, memory: Memory) -> Burner {
  Burner { controller: Controller.power_up(settings, memory), burn: proof_only(Burn {}) }
}

pub fn Burner.tick(edit self, plant: Plant) -> Event? {
  // Both valves shut within the set ticks of the flame going out, or within three seconds if it
  // never lights.
  claim if @burn.unlit >= (if @burn.has_lit { (old @controller).settings.flame_loss } else { 30 }) {
    not @controller.outputs().inlet and not @controller.outputs().outlet
  }

  // Damp is never taken for a flame. The spark only gives way to a burner that's really alight, and
  // a false flame is a real one or a stuck circuit.
  claim if (old @controller).outputs().igniter and not @controller.outputs().igniter {
    plant.is_alight() or not has_gas(@controller.outputs())
  }

  claim if result == :failed(:false_flame) { plant.is_alight() or plant.has(:flame_circuit_stuck) }

  // The burner is never said not to have lit if it did, or to have had a faint flame if it didn't.
  claim if result == :failed(:no_flame) { not @burn.has_lit }
  claim if result == :failed(:faint_flame) { @burn.has_lit }

  // Nor is it said not to have lit unless it had pressure on every tick, or to have had none if so.
  claim if result == :failed(:no_flame) { not @burn.has_lacked_pressure }
  claim if result == :failed(:no_gas) and has_gas((old @controller).outputs()) {
    @burn.has_lacked_pressure
  }

  // A circuit that's stuck with the gas on leaves only the fan running, and locks out.
  claim if plant.has(:flame_circuit_stuck) and has_gas((old @controller).outputs()) {
    @controller.outputs() == Outputs { fan: true }
      and @controller.saved().latch == :locked(:circuit_stuck)
  }

  // A circuit that works is never reported as stuck.
  claim if result == :failed(:circuit_stuck) { plant.has(:flame_circuit_stuck) }
  claim if @controller.saved().latch == :locked(:circuit_stuck) {
    plant.has(:flame_circuit_stuck) or (old @controller).memory.latch == :locked(:circuit_stuck)
  }

  // It's the same tick that the driver claims to run.
  claim (@controller, result) == (old @controller).after_tick(plant.inputs())

  @burn = proof_only(@burn.after_tick(@controller.outputs(), plant))
  @controller.tick(plant.inputs())
}

spec fn counts_agree(controller: Controller, burn: Burn) -> Bool {
  if controller.phase != :trial { return burn.has_lit and burn.unlit <= controller.dark_ticks }
  burn.has_lit == (controller.readings.last_glow is not none)
    and burn.has_lacked_pressure == controller.readings.has_gas_dipped
    and burn.unlit <= controller.ticks - (controller.readings.last_glow else 0)
}
