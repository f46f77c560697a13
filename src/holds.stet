// Each valve's four-second test, proved of the real gas between the simulated valves.
//
// Any fault may come or go on any tick, so the pressure switch may say anything. The program
// doesn't run this code, but its bench claims to run the same ticks.
import ./controller { Controller, Event }
import ./memory { Memory }
import ./plant { Fault, Percent, Plant }
import ./rig { Rig }
import ./sequence { Settings }

// What has really happened since the tick on which a valve's test was logged.
spec data Hold {
  pressure: Int = 0,  // On that tick.
  ticks: Int = 0,
  has_either_leaked: Bool = false,  // On any tick.
  outlet_leaks_alone: Bool = true,  // On every tick.
}

spec fn Hold.after_tick(self, plant: Plant) -> Hold {
  (inlet_leaks, outlet_leaks) = (plant.has(:inlet_leak), plant.has(:outlet_leak))
  Hold {
    pressure: @pressure,
    ticks: @ticks + 1,
    has_either_leaked: @has_either_leaked or inlet_leaks or outlet_leaks,
    outlet_leaks_alone: @outlet_leaks_alone and outlet_leaks and not inlet_leaks,
  }
}

// The supply that the inlet has leaked from on every tick since venting began. It's 0 if the leak
// has stopped, the supply has changed or the outlet has been stuck shut.
spec data InletLeak { supply: Int = 0 }

spec fn InletLeak.of(plant: Plant) -> InletLeak {
  InletLeak { supply: 1000 - 10 * plant.degree(:gas_low) }
}

spec fn InletLeak.after_tick(self, plant: Plant) -> InletLeak {
  is_same = plant.has(:inlet_leak) and self == InletLeak.of(plant)
  if is_same and not plant.has(:outlet_stuck_shut) { self } else { InletLeak {} }
}

pub type Holds { rig: Rig, hold: ProofOnly<Hold>, leak: ProofOnly<InletLeak> }
  // These carry the proof from tick to tick.
  claim @rig.is_wired()
  claim if @rig.controller.memory.latch is :locked(_) { @rig.controller.phase.stage == :idle }
  claim if @rig.controller.phase is :inlet_test | :outlet_test {
    hold_agrees(@rig.controller, @rig.plant.gas_pressure, @hold)
  }
  claim if @leak.supply >= 250 {
    leak_agrees(@rig.controller, @rig.plant.gas_pressure, @hold, @leak.supply)
  }

// After a power cut it begins here again, with the boiler in any state.
pub fn Holds.power_up(settings: Settings, memory: Memory, plant: Plant) -> Holds {
  rig = Rig.power_up(settings, memory, plant)
  Holds { rig, hold: proof_only(Hold {}), leak: proof_only(InletLeak {}) }
}

pub fn Holds.set_fault(edit self, fault: Fault, degree: Percent) {
  @rig.plant.set_fault(fault, degree)
}

pub fn Holds.tick(edit self, demand: Bool, reset_button: Bool) -> Event? {
  spec hold = (old @hold).after_tick((old @rig).plant)
  spec leak = (old @leak).after_tick((old @rig).plant)
  spec ends_inlet_test = (old @rig).controller.phase == :inlet_test and hold.ticks >= 40
  spec ends_outlet_test = (old @rig).controller.phase == :outlet_test and hold.ticks >= 40

  // **Moving gas.** Any rise in the inlet's test locks out, and so does any fall in the outlet's.
  // Only a false flame, which is as urgent, is reported in its place.
  claim if ends_inlet_test and @rig.plant.gas_pressure > hold.pressure {
    @rig.controller.memory.latch is :locked(:inlet_leak | :false_flame)
  }

  claim if ends_outlet_test and @rig.plant.gas_pressure < hold.pressure {
    @rig.controller.memory.latch is :locked(:outlet_leak | :false_flame)
  }

  // **Leaks.** So a quarter of the supply is enough to find a leaking inlet, even if the outlet
  // leaks too, and a twenty-fifth of full pressure is enough to find an outlet that leaks alone.
  claim if ends_inlet_test and leak.supply >= 250 {
    @rig.controller.memory.latch is :locked(:inlet_leak | :false_flame)
  }

  claim if ends_outlet_test and hold.outlet_leaks_alone and hold.pressure >= 40 {
    @rig.controller.memory.latch is :locked(:outlet_leak | :false_flame)
  }

  // **No false alarms.** Only the switch can fail valves that don't leak.
  claim if not hold.has_either_leaked {
    (result != :failed(:inlet_leak) or @rig.plant.inputs().gas_switch)
      and (result != :failed(:outlet_leak) or not @rig.plant.inputs().gas_switch)
  }

  (rig, event) = @rig.with_controls(demand, reset_button).after_tick()
  is_new_test = event is some(:entered(:inlet_test | :outlet_test))
  @hold = proof_only(if is_new_test { Hold { pressure: rig.plant.gas_pressure } } else { hold })
  @leak = proof_only(if event == :entered(:vent) { InletLeak.of(rig.plant) } else { leak })
  @rig = rig
  event
}

spec fn hold_agrees(controller: Controller, pressure: Int, hold: Hold) -> Bool {
  will_fall = hold.outlet_leaks_alone and hold.pressure >= 40
  hold.ticks == controller.ticks
    and hold.ticks < 40
    and controller.readings.entry_pressure == hold.pressure
    and (pressure == hold.pressure or (hold.has_either_leaked and hold.ticks > 0))
    and (not will_fall or hold.ticks == 0 or pressure < hold.pressure)
}

// Venting draws the space down toward 35% of a leaking inlet's supply. Once the outlet shuts, it
// climbs toward at least three fifths, even if that leaks too.
spec fn leak_agrees(controller: Controller, pressure: Int, hold: Hold, supply: Int) -> Bool {
  ticks = controller.ticks
  match controller.phase {
    :vent => ticks < 30 and 20 * (pressure - most_left(ticks)) <= 7 * supply
    :inlet_test => 20 * (hold.pressure - most_left(30)) <= 7 * supply
      and (ticks == 0 or pressure > hold.pressure)
    else => true
  }
}

// How far above that 35% the pressure can still be, after so many ticks of venting.
spec fn most_left(ticks: Int) -> Int {
  if ticks <= 0 { 1000 } else { most_left(ticks - 1) * 885 / 1000 + 3 }
}
