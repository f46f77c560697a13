// A sound boiler lights, and stays alight. Without this, a controller that never started would keep
// every other rule.
//
// The demand and the button may do anything. The program doesn't run this code, but its bench
// claims to run the same ticks.
import ./controller { Controller, Event }
import ./memory { Memory }
import ./plant { Fault, Plant }
import ./rig { Rig }
import ./sequence { Settings }

// Each count is of ticks in a row, up to the latest.
spec data Tenant {
  cold: Int = 0,  // Calling for heat, with no lockout, and not getting it.
  warm: Int = 0,  // Getting it.
}

// The burner is really alight, with gas and without the spark.
spec fn gives_heat(plant: Plant) -> Bool {
  plant.is_alight() and plant.outputs.inlet and plant.outputs.outlet and not plant.outputs.igniter
}

spec fn Tenant.after_tick(self, is_entitled: Bool, plant: Plant) -> Tenant {
  if gives_heat(plant) { return Tenant { warm: @warm + 1 } }
  Tenant { cold: if is_entitled and @warm == 0 { @cold + 1 } else { 0 } }
}

spec fn is_sound(plant: Plant) -> Bool {
  every fault: Fault { not plant.has(fault) }
}

pub type SoundBoiler { rig: Rig, tenant: ProofOnly<Tenant> }
  // **Lighting.** Nobody waits for heat for longer than the purge and 30.4 seconds.
  claim @tenant.cold < @rig.controller.settings.purge + 304

  // The rest carry the proof from tick to tick.
  claim @rig.is_wired() and is_sound(@rig.plant)
  claim if @rig.controller.memory.latch is :locked(_) { @rig.controller.phase.stage == :idle }
  claim is_on_course(@rig.controller, @rig.plant)
  claim counts_agree(@rig.controller, @tenant)

// It may begin with any memory, and with the fan, the gas and the flame as a power cut left them.
pub fn SoundBoiler.power_up(settings: Settings, memory: Memory, plant: Plant) -> SoundBoiler {
  proved require is_sound(plant)

  SoundBoiler { rig: Rig.power_up(settings, memory, plant), tenant: proof_only(Tenant {}) }
}

pub fn SoundBoiler.tick(edit self, demand: Bool, reset_button: Bool) -> Event? {
  // **Burning.** The heat goes on for as long as it's wanted, until the restart after a day.
  claim if demand and 0 < (old @tenant).warm < 864_000 { gives_heat(@rig.plant) }
  claim @tenant.warm <= 864_630

  // **No false alarms.** The only failure is an ignition that the demand cut short, and there's no
  // lockout without a failure.
  claim if result is some(:failed(failure)) { failure == :cut_short and not demand }
  claim if result is not some(:failed(_) | :reset) {
    (@rig.controller.memory.latch is :open(_)) == ((old @rig).controller.memory.latch is :open(_))
  }

  // The boiler reads these by their degrees, so the prover has to be pointed at them.
  prove not (@rig.plant.has(:fan_worn) or @rig.plant.has(:flue_blocked) or @rig.plant.has(:gas_low))
  prove not (@rig.plant.has(:igniter_worn)
    or @rig.plant.has(:rod_dirty)
    or @rig.plant.has(:rod_damp))

  is_entitled = demand and @rig.controller.memory.latch is :open(_)
  (rig, event) = @rig.with_controls(demand, reset_button).after_tick()
  prove is_on_course(rig.controller, rig.plant) by { cases @rig.controller.phase }
  @tenant = proof_only(@tenant.after_tick(is_entitled, rig.plant))
  @rig = rig
  event
}

// How far the fan, the air, the gas and the flame have got in each phase.
spec fn is_on_course(controller: Controller, plant: Plant) -> Bool {
  ticks = controller.ticks
  (fan, air, gas) = (plant.fan_speed, plant.air_pressure, plant.gas_pressure)
  is_blowing = fan >= 900 and air >= 600
  is_ready = is_blowing and not plant.is_alight()
  match controller.phase {
    :post_purge => plant.flame_ticks <= max(3 - ticks, 0)
    :standby => not plant.is_alight()
    :rest_check => not plant.is_alight() and ticks < 30 and fan <= max(1000 - 40 * ticks, 0)
    :fan_check => not plant.is_alight() and ticks < 18 and fan == 50 * ticks and air == 25 * ticks
    :air_check => not plant.is_alight() and ticks < 6 and fan >= 900 and air == 450 + 25 * ticks
    :vent => is_ready and ticks < 30 and gas <= most_while_venting(ticks)
    :inlet_test =>
      is_ready and ticks < 40 and gas <= 180 and gas == controller.readings.entry_pressure
    :fill => is_ready and ticks < 30 and min(30 * ticks, 500) <= gas <= most_while_filling(ticks)
    :outlet_test =>
      is_ready and ticks < 40 and gas >= 500 and gas == controller.readings.entry_pressure
    :purge => is_ready and ticks < controller.settings.purge and gas >= 500
    :spark => is_ready and ticks < 5 and gas >= 500
    :trial => is_ready
      and ticks < 4
      and gas >= 500
      and plant.spark_ticks == ticks
      and controller.readings.last_glow is none
    :settle => is_blowing and plant.is_alight() and gas >= 500 and ticks < 30
    :burning => is_blowing and plant.is_alight() and gas >= 500 and ticks < 600
    :steady => is_blowing and plant.is_alight() and gas >= 500 and ticks < 864_000
  }
}

// The gas pressure falls ever more slowly, so it takes three straight lines to bound it.
spec fn most_while_venting(ticks: Int) -> Int {
  max(1000 - 45 * ticks, max(820 - 25 * ticks, 570 - 13 * ticks))
}

// It's still short of the switch's 500 after three ticks, so a sound boiler never fills too soon.
spec fn most_while_filling(ticks: Int) -> Int {
  match ticks {
    0 => 180
    1 => 303
    2 => 407
    3 => 495
    else => 1000
  }
}

spec fn counts_agree(controller: Controller, tenant: Tenant) -> Bool {
  ticks = controller.ticks
  purge = controller.settings.purge
  is_waiting = tenant.warm == 0 and (tenant.cold == 0 or controller.memory.latch is :open(_))
  match controller.phase {
    // A reset on its last tick makes it one longer.
    :post_purge => is_waiting and tenant.cold <= min(ticks, 99)
    :standby => is_waiting and tenant.cold <= 100
    :rest_check => is_waiting and tenant.cold <= 101 + ticks
    :fan_check => is_waiting and tenant.cold <= 131 + ticks
    :air_check => is_waiting and tenant.cold <= 149 + ticks
    :vent => is_waiting and tenant.cold <= 155 + ticks
    :inlet_test => is_waiting and tenant.cold <= 185 + ticks
    :fill => is_waiting and tenant.cold <= 225 + ticks
    :outlet_test => is_waiting and tenant.cold <= 255 + ticks
    :purge => is_waiting and tenant.cold <= 295 + ticks
    :spark => is_waiting and tenant.cold <= 295 + purge + ticks
    :trial => is_waiting and tenant.cold <= 300 + purge + ticks
    :settle => tenant == Tenant { warm: 1 + ticks }
    :burning => tenant == Tenant { warm: 31 + ticks }
    :steady => tenant == Tenant { warm: 631 + ticks }
  }
}
