// The safety rules, proved for any readings in any order, with power cuts between any two ticks,
// and any options after each.
//
// A witness stands at the wires and keeps its own counts. It's told when a start is shut down, but
// knows nothing of the controller's phases or timers, and the rules are claims about what it sees.
// The program doesn't run this code, but its driver claims to run the same ticks.
import ./board { Inputs, Outputs }
import ./controller { Controller, Event }
import ./memory { Memory }
import ./sequence { Settings }

// Each run of the command has its own allowance, and an ignition is judged by the one it began
// under.
spec data Tries {
  ignitions: Int = 0,
  most_allowed: Int = 0,   // The largest allowance that any of them had.
  is_spent: Bool = false,  // One of them was the last that its allowance gave, or was beyond it.
}

// The test of one valve. The other is opened alone, which vents or fills the space between them.
// Then both are shut, and the space has to stay that way.
spec data ValveTest {
  opened: Int = 0,  // Ticks in a row with just the other valve open.
  held: Int = 0,    // Ticks since then with both shut, and the pressure as it should be.
  has_passed: Bool = false,
}

// Each count is of ticks in a row, up to the latest.
spec data Witness {
  driven: Outputs = Outputs {},
  was_still: Bool = false,  // Both air sensors were off, just before the fan was switched on.
  since_shutdown: Int = 0,  // Or since the power came on.
  inlet_test: ValveTest = ValveTest {},
  outlet_test: ValveTest = ValveTest {},
  purged: Int = 0,          // Proven airflow with both valves shut, once both have passed.
  dark: Int = 0,            // Gas at the burner, and no flame.
  lit: Int = 0,             // Gas at the burner, and a flame with no spark.
  has_lit: Bool = false,    // There has been a flame since the gas came on.
  heated: Int = 0,          // Gas at the burner, and no spark.
  tries: Tries = Tries {},  // Since the last deliberate press, or three seconds of `lit`.
  was_up: Bool = false,     // The button has been up since the power came on.
  held: Int = 0,            // The button down, after it was up.
  locked: Int = 0,          // Ticks that began with a lockout.
}

// The code has helpers like these two. The claims don't use them, so a slip in one can't hide.
spec fn Witness.has_gas(self) -> Bool { @driven.inlet and @driven.outlet }
spec fn has_lockout(memory: Memory) -> Bool { memory.latch is :locked(_) }

spec fn has_leak_lockout(memory: Memory) -> Bool {
  memory.latch is :locked(:wont_vent | :inlet_leak | :wasnt_empty | :outlet_leak | :false_flame)
}

spec fn Witness.has_tested_valves(self) -> Bool {
  @inlet_test.has_passed and @outlet_test.has_passed
}

// A valve passes after three seconds of venting or filling, and then four of holding.
spec fn ValveTest.sensing(self, is_open: Bool, is_other_open: Bool, is_right: Bool) -> ValveTest {
  if is_other_open and not is_open {
    return ValveTest { opened: if @held == 0 { @opened + 1 } else { 1 } }
  }

  if is_open or @opened < 30 or not is_right { return ValveTest { has_passed: @has_passed } }
  ValveTest { opened: @opened, held: @held + 1, has_passed: @has_passed or @held + 1 >= 40 }
}

// Pressure stays after venting, rises between the vented valves, comes in the first three ticks of
// filling, or falls between the filled valves at any time before the burner's gas.
spec fn Witness.sees_leak(self, inputs: Inputs) -> Bool {
  if not @driven.fan or @has_gas() { return false }
  if @driven.inlet { return inputs.gas_switch and @outlet_test.opened < 3 }
  if @driven.outlet {
    return inputs.gas_switch and @inlet_test.held == 0 and @inlet_test.opened == 29
  }

  if inputs.gas_switch { @inlet_test.opened >= 30 } else { @outlet_test.opened >= 30 }
}

spec fn Witness.sees_deliberate_press(self, inputs: Inputs) -> Bool {
  30 <= @held <= 100 and not inputs.reset_button
}

spec fn Witness.sensing(self, inputs: Inputs, memory: Memory) -> Witness {
  has_gas = @has_gas()
  is_shut = not @driven.inlet and not @driven.outlet
  has_flame = inputs.rod.signal() == :flame
  has_air = @was_still and @driven.fan and inputs.fan_at_speed and inputs.air_switch
  is_same_start = @driven.fan and not has_gas
  inlet_test = @inlet_test.sensing(@driven.inlet, @driven.outlet, not inputs.gas_switch)
  outlet_test = @outlet_test.sensing(@driven.outlet, @driven.inlet, inputs.gas_switch)
  lit = if has_gas and has_flame and not @driven.igniter { @lit + 1 } else { 0 }
  Witness {
    driven: @driven,
    was_still: if @driven.fan {
      @was_still
    } else {
      not (inputs.fan_at_speed or inputs.air_switch)
    },
    since_shutdown: @since_shutdown + 1,
    inlet_test: if is_same_start { inlet_test } else { ValveTest {} },
    outlet_test: if is_same_start { outlet_test } else { ValveTest {} },
    purged: if has_air and is_shut and @has_tested_valves() { @purged + 1 } else { 0 },
    dark: if has_gas and not has_flame { @dark + 1 } else { 0 },
    lit,
    has_lit: has_gas and (@has_lit or has_flame),
    heated: if has_gas and not @driven.igniter { @heated + 1 } else { 0 },
    tries: if lit >= 30 or @sees_deliberate_press(inputs) { Tries {} } else { @tries },
    was_up: @was_up or not inputs.reset_button,
    held: if inputs.reset_button and @was_up { @held + 1 } else { 0 },
    locked: if has_lockout(memory) { @locked + 1 } else { 0 },
  }
}

spec fn Witness.driving(self, outputs: Outputs, allowed: Int) -> Witness {
  begins = outputs.igniter and not @driven.igniter
  Witness { ..self, driven: outputs, tries: if begins { @tries.one_more(allowed) } else { @tries } }
}

spec fn Witness.hearing(self, event: Event?) -> Witness {
  if event is not some(:failed(_) | :entered(:post_purge)) { return self }
  Witness { ..self, since_shutdown: 0, inlet_test: ValveTest {}, outlet_test: ValveTest {} }
}

spec fn Tries.one_more(self, allowed: Int) -> Tries {
  Tries {
    ignitions: @ignitions + 1,
    most_allowed: max(@most_allowed, allowed),
    is_spent: @is_spent or @ignitions + 1 >= allowed,
  }
}

pub type Watched { controller: Controller, witness: ProofOnly<Witness> }
  // **Attempts.** There are never more ignitions in a row than are allowed, whatever the power
  // does, and from the moment that the last one begins, a power cut leaves a lockout.
  claim @witness.tries.ignitions <= @witness.tries.most_allowed
  claim if @witness.tries.is_spent { has_lockout(@controller.saved()) }

  // **Lockout.** A boiler that's locked out has both valves shut and no spark.
  claim if has_lockout(@controller.memory) {
    not (@witness.driven.inlet or @witness.driven.outlet or @witness.driven.igniter)
  }

  // The rest tie the controller's state to the witness's, to carry the proof from tick to tick.
  claim @witness.driven == @controller.outputs()
  claim if @witness.has_gas() { @controller.dark_ticks < 30 }
  claim if @controller.readings.last_glow is some(glow) { glow <= @controller.ticks }
  claim if not @witness.tries.is_spent and @witness.tries.ignitions > 0 {
    @witness.tries.ignitions < @witness.tries.most_allowed
  }
  claim if @controller.phase.stage == :alight { not @controller.memory.is_urgent() }
  claim counts_agree(@controller, @witness)
  claim valve_tests_agree(@controller, @witness.inlet_test, @witness.outlet_test)
  claim attempts_agree(@controller, @witness.tries)
  claim button_agrees(@controller, @witness)

pub fn Watched.new(settings: Settings, memory: Memory) -> Watched {
  controller = Controller.power_up(settings, memory)
  Watched { controller, witness: proof_only(Witness { driven: controller.outputs() }) }
}

pub fn Watched.tick(edit self, inputs: Inputs) {
  spec settings = (old @controller).settings
  spec seen = (old @witness).sensing(inputs, (old @controller).memory)

  // **Purge.** The spark begins only after a full purge with proven airflow, and so does the gas.
  claim if @witness.driven.igniter and not seen.driven.igniter { seen.purged >= settings.purge }
  claim if @witness.has_gas() and not seen.has_gas() { seen.purged >= settings.purge }

  // **Air.** No valve is open and there's no spark on a tick without airflow.
  claim if @witness.driven.inlet or @witness.driven.outlet or @witness.driven.igniter {
    @witness.driven.fan and seen.was_still and inputs.fan_at_speed and inputs.air_switch
  }

  // **Valves.** Gas reaches the burner only once both have passed, and never onto a false flame.
  claim if @witness.has_gas() and not seen.has_gas() {
    seen.has_tested_valves() and inputs.rod.signal() != :flame
  }

  // **Flame.** Both valves shut within the set ticks of losing a flame, or within three seconds if
  // there never was one, and the spark stops too.
  claim if seen.dark >= (if seen.has_lit { settings.flame_loss } else { 30 }) {
    not (@witness.driven.inlet or @witness.driven.outlet or @witness.driven.igniter)
  }

  // **Leaks.** A valve that may be passing gas locks out on that tick, whatever else is wrong.
  claim if (old @witness).sees_leak(inputs) { has_lockout(@controller.memory) }

  // **False flames.** So does a flame with the gas off, once it has had two seconds to die down. If
  // a reset ends that lockout, the next tick brings it back.
  claim if inputs.rod.signal() == :flame and not seen.has_gas() and seen.since_shutdown > 20 {
    has_lockout(@controller.memory)
      or (has_lockout((old @controller).memory)
        and (old @witness).sees_deliberate_press(inputs)
        and @witness.since_shutdown > 20
        and @witness.driven == seen.driven)
  }

  // **Attempts.** No ignition follows the last allowed one, even in a run that allows more.
  claim if seen.tries.is_spent and not seen.driven.igniter { not @witness.driven.igniter }

  // They only come back a minute after a flame is proven, or when the demand ends with one.
  claim if (old @controller).memory.latch is :open(earlier)
      and @controller.memory.latch is :open(now) {
    now >= earlier or seen.heated >= 630 or (seen.heated > 30 and not inputs.demand)
  }

  // **Reset.** Only a deliberate press ends a lockout.
  claim if has_lockout((old @controller).memory) and not has_lockout(@controller.memory) {
    (old @witness).sees_deliberate_press(inputs)
  }

  // And one that began during the lockout always does, unless there's a false flame.
  claim if (old @witness).sees_deliberate_press(inputs) and seen.locked > (old @witness).held {
    not has_lockout(@controller.memory) or inputs.rod.signal() == :flame
  }

  // **Urgent notes.** A lockout for a possible leak is urgent, and nothing else makes a note so.
  claim if has_leak_lockout(@controller.memory) { @controller.saved().is_urgent() }
  claim if @controller.saved().is_urgent() and not (old @controller).saved().is_urgent() {
    has_leak_lockout(@controller.memory)
  }

  // It stays urgent until the boiler heats, after three seconds of flame without the spark.
  claim if (old @controller).saved().is_urgent() {
    @controller.saved().is_urgent() != (seen.lit >= 30 and @witness.has_gas())
  }

  // Until then it remembers the cause of its latest such lockout.
  claim if has_leak_lockout(@controller.memory) {
    @controller.memory.latch is :locked(cause) and @controller.saved().leak() == :found(cause)
  } else {
    @controller.saved().leak() is none
      or @controller.saved().leak() == (old @controller).saved().leak()
  }

  // The claims above are about ticks that finish, and every tick does.
  claim never panics
  claim terminates
  claim @controller.settings == settings

  // It's the same tick that the driver claims to run.
  claim @controller == (old @controller).after_tick(inputs).0

  event = @controller.tick(inputs)
  @witness = proof_only(seen.hearing(event).driving(@controller.outputs(), settings.attempts))
}

// Only the saved memory is left, and the next run may have other options. The witness starts again
// too, but remembers the ignitions.
pub fn Watched.cut_power(edit self, settings: Settings) {
  // **Power cuts.** A lockout survives.
  claim if has_lockout((old @controller).memory) { has_lockout(@controller.memory) }

  // So does an urgent note, with its cause.
  claim @controller.saved().is_urgent() == (old @controller).saved().is_urgent()
  claim @controller.saved().leak() == (old @controller).saved().leak()

  // No attempt comes back.
  claim if (old @controller).memory.latch is :open(earlier)
      and @controller.memory.latch is :open(now) {
    now >= earlier
  }

  // It's what the driver claims to power up with, once it has stored each change.
  claim @controller == Controller.power_up(settings, (old @controller).saved())

  @controller = Controller.power_up(settings, @controller.saved())
  @witness = proof_only(Witness { driven: @controller.outputs(), tries: @witness.tries })
}

spec fn counts_agree(controller: Controller, witness: Witness) -> Bool {
  ticks = controller.ticks
  is_supervised = witness.was_still and witness.dark == controller.dark_ticks
  is_alight = is_supervised and witness.has_lit
  witness.purged >= 0 and witness.lit >= 0 and witness.heated >= 0 and match controller.phase {
    :standby | :rest_check => true
    :fan_check | :air_check | :vent | :inlet_test | :fill | :outlet_test => witness.was_still
    :purge => witness.was_still and witness.purged >= ticks
    :spark => witness.was_still and witness.purged >= controller.settings.purge
    :trial => is_supervised and not witness.has_lit and witness.dark == ticks
    :settle => is_alight and witness.lit == ticks and witness.heated >= ticks
    :burning => is_alight and witness.heated >= 30 + ticks
    :steady => is_alight and witness.heated >= 630
    :post_purge => ticks > 20 or witness.since_shutdown == ticks
  }
}

spec fn valve_tests_agree(controller: Controller, inlet: ValveTest, outlet: ValveTest) -> Bool {
  ticks = controller.ticks
  match controller.phase {
    :standby | :rest_check | :fan_check | :air_check | :post_purge => inlet == ValveTest {}
      and outlet == ValveTest {}
    :vent => ticks < 30 and inlet == ValveTest { opened: ticks } and outlet == ValveTest {}
    :inlet_test => inlet.opened == 30 and inlet.held == ticks and outlet == ValveTest {}
    :fill => ticks < 30 and inlet.has_passed and outlet == ValveTest { opened: ticks }
    :outlet_test =>
      inlet == ValveTest { has_passed: true } and outlet.opened == 30 and outlet.held == ticks
    :purge | :spark => inlet == ValveTest { has_passed: true } and outlet.has_passed
    :trial | :settle | :burning | :steady => true
  }
}

spec fn attempts_agree(controller: Controller, tries: Tries) -> Bool {
  :open(failed) = controller.memory.latch else return controller.phase.stage == :idle
  match controller.phase.stage {
    :idle | :proving => tries.ignitions <= failed
    :igniting => tries.ignitions <= failed + 1
    :alight => tries.ignitions == 0
  }
}

spec fn button_agrees(controller: Controller, witness: Witness) -> Bool {
  witness.locked >= 0 and (witness.was_up or witness.held == 0) and match controller.button {
    :unproven => not witness.was_up or witness.held > min(witness.locked, 100)
    :up => witness.was_up and witness.held == 0
    :down(held) => witness.was_up and witness.held == held
  }
}
