// The start sequence: what each phase switches on, how long it lasts, and what ends it.
import cli
import ./board { Inputs, Outputs }
import ./flame { Signal }
import ./memory { Attempts }
import ./starts { Failure, Ticks }

pub type PurgeTicks = Ticks where 100 <= it <= 6000
pub type FlameLossTicks = Ticks where 1 <= it <= 10

pub data Settings {
  purge: PurgeTicks = 150,         // how many ticks to purge for, at 10 a second
  flame_loss: FlameLossTicks = 8,  // shut the valves after this many ticks without flame
  attempts: Attempts = 3,          // lock out after this many failed attempts in a row
}

pub Settings is cli.Cli

const rest_ticks = 30  // Long enough for the fan to coast to a stop.
const sensor_timeout = 50
const valve_open_ticks = 30
const valve_hold_ticks = 40
const min_fill_ticks = 4  // What a full supply takes to close the gas switch, from an empty space.
const spark_ticks = 5
const trial_ticks = 30
const settle_ticks = 30
const steady_ticks = 600
const max_steady_ticks = 864_000  // A day. The sensors can only be proved by a new start.
const post_purge_ticks = 100
const afterburn_ticks = 20  // How long a flame may linger once the valves have shut.

pub type Stage = idle | proving | igniting | alight

// The valves are tested before the purge, so that it clears the gas that the test lets out.
pub table Phase | stage: Stage | fan: Bool | igniter: Bool | inlet: Bool | outlet: Bool {
  standby       | :idle        | false     | false         | false       | false
  rest_check    | :proving     | false     | false         | false       | false
  fan_check     | :proving     | true      | false         | false       | false
  air_check     | :proving     | true      | false         | false       | false
  vent          | :proving     | true      | false         | false       | true
  inlet_test    | :proving     | true      | false         | false       | false
  fill          | :proving     | true      | false         | true        | false
  outlet_test   | :proving     | true      | false         | false       | false
  purge         | :proving     | true      | false         | false       | false
  spark         | :igniting    | true      | true          | false       | false
  trial         | :igniting    | true      | true          | true        | true
  settle        | :igniting    | true      | false         | true        | true
  burning       | :alight      | true      | false         | true        | true
  steady        | :alight      | true      | false         | true        | true
  post_purge    | :idle        | true      | false         | false       | false
}

pub fn Phase.outputs(self) -> Outputs {
  Outputs { fan: @fan, igniter: @igniter, inlet: @inlet, outlet: @outlet }
}

pub type Verdict = stay | go(Phase) | abort(Failure)

// What's kept of the readings so far in a phase. Each phase begins with a new one.
pub data PhaseReadings {
  entry_pressure: Int = 0,  // The gauge's reading on the tick that the start reached this phase.
  last_glow: Ticks? = none,  // The last tick of the trial on which the photocell saw a flame.
  has_gas_dipped: Bool = false,  // The gas switch has been open on a tick of the trial.
}

// All that a verdict depends on. Both counts include the tick that's being judged.
pub data Situation {
  phase: Phase,
  ticks: Ticks,       // How long the phase has lasted.
  dark_ticks: Ticks,  // How long the burner has had gas and no flame.
  inputs: Inputs,
  signal: Signal,
  readings: PhaseReadings = PhaseReadings {},
}

// The checks that run on every tick come first, and then the phase's own. The dangerous failures
// come before the rest, so that a lesser one on the same tick can't put off a lockout.
pub fn Situation.verdict(self, settings: Settings) -> Verdict {
  if @inputs.fails_self_check and @phase.outputs().feeds_burner() { return :abort(:circuit_stuck) }
  if @has_false_flame() { return :abort(:false_flame) }
  if @valve_failure() is some(failure) { return :abort(failure) }
  if @airflow_failure() is some(failure) { return :abort(failure) }

  match @phase {
    :standby => if @inputs.demand { :go(:rest_check) } else { :stay }
    :rest_check => if @ticks < rest_ticks { :stay } else { @check_rest() }
    :fan_check => @wait_for(@inputs.fan_at_speed, :air_check, :no_fan)
    :air_check => @wait_for(@inputs.air_switch, :vent, :no_air)
    :vent => if @ticks < valve_open_ticks { :stay } else { :go(:inlet_test) }
    :inlet_test => if @ticks < valve_hold_ticks { :stay } else { :go(:fill) }
    :fill => @end_with(@inputs.gas_switch, :outlet_test, :no_gas)
    :outlet_test => if @ticks < valve_hold_ticks { :stay } else { :go(:purge) }
    :purge => @hold(@signal != :leakage, settings.purge, :spark, :leakage)
    :spark => @hold(@signal != :leakage, spark_ticks, :trial, :leakage)
    :trial if @signal == :flame => :go(:settle)
    :trial if @has_lost_unseen_flame(settings) => :abort(@flame_failure())
    :trial => if @ticks < trial_ticks { :stay } else { :abort(@flame_failure()) }
    :settle | :burning | :steady if not @inputs.gas_switch => :abort(:gas_lost)
    :settle => @hold(@signal == :flame, settle_ticks, :burning, @flame_failure())
    :burning | :steady if @dark_ticks >= settings.flame_loss => :abort(@flame_failure())
    :burning => if @ticks < steady_ticks { :stay } else { :go(:steady) }
    :steady => if @ticks < max_steady_ticks { :stay } else { :go(:post_purge) }
    :post_purge => if @ticks < post_purge_ticks { :stay } else { :go(:standby) }
  }
}

// Whether the fault behind a lockout is still there. Only these two can be seen without a start.
pub fn Situation.still_shows(self, cause: Failure) -> Bool {
  match cause {
    :circuit_stuck => @inputs.fails_self_check
    :false_flame => @has_false_flame()
    else => false
  }
}

fn Situation.has_false_flame(self) -> Bool {
  may_linger = @phase == :post_purge and @ticks <= afterburn_ticks
  @signal == :flame and not @phase.outputs().feeds_burner() and not may_linger
}

// A dirty or damp rod can miss a flame that lights, and so would miss its going out.
fn Situation.has_lost_unseen_flame(self, settings: Settings) -> Bool {
  @readings.last_glow is some(glow) and @ticks - glow >= settings.flame_loss
}

// The vented space has to stay empty, and the filled one has to stay full until the gas comes on.
// The switch can't tell empty from nearly half full, but the time that it takes to fill can. The
// gauge shows a leak that never moves the switch, by the end of each valve's test.
fn Situation.valve_failure(self) -> Failure? {
  is_last_tick = @ticks >= valve_hold_ticks
  match @phase {
    :vent if @ticks >= valve_open_ticks and @inputs.gas_switch => :wont_vent
    :inlet_test if @inputs.gas_switch => :inlet_leak
    :inlet_test if is_last_tick and @inputs.gas_pressure > @readings.entry_pressure => :inlet_leak
    :fill if @ticks < min_fill_ticks and @inputs.gas_switch => :wasnt_empty
    :outlet_test | :purge | :spark if not @inputs.gas_switch => :outlet_leak
    :outlet_test if is_last_tick and @inputs.gas_pressure < @readings.entry_pressure => :outlet_leak
    else => none
  }
}

// From the moment that the fan starts, the air switch has to be able to open. Once the airflow has
// been proven, it has to last until the burner is shut down.
fn Situation.airflow_failure(self) -> Failure? {
  if @phase is :standby | :rest_check | :post_purge { return none }
  if @inputs.air_switch_sticks { return :air_stuck }
  if @phase == :fan_check { return none }
  if not @inputs.fan_at_speed { return :no_fan }
  if @phase != :air_check and not @inputs.air_switch { return :air_lost }
  none
}

// A sensor that isn't at rest now can't prove anything later.
fn Situation.check_rest(self) -> Verdict {
  if @inputs.fan_at_speed { return :abort(:fan_wont_stop) }
  if @inputs.air_switch { return :abort(:air_wont_open) }
  if @signal == :leakage { return :abort(:leakage) }
  :go(:fan_check)
}

// Moves on as soon as a sensor has changed.
fn Situation.wait_for(self, has_changed: Bool, next: Phase, failure: Failure) -> Verdict {
  if has_changed { :go(next) } else if @ticks < sensor_timeout { :stay } else { :abort(failure) }
}

// Keeps a valve open for its full time, and then looks at the pressure.
fn Situation.end_with(self, is_right: Bool, next: Phase, failure: Failure) -> Verdict {
  if @ticks < valve_open_ticks { :stay } else if is_right { :go(next) } else { :abort(failure) }
}

// Moves on once a reading has been right on every tick of the phase.
fn Situation.hold(self, is_right: Bool, length: Ticks, next: Phase, failure: Failure) -> Verdict {
  if not is_right { :abort(failure) } else if @ticks < length { :stay } else { :go(next) }
}

// Names a missing flame by what the rod shows in its place, or else by a lack of gas, or else by
// whether the photocell saw the burner light. One that didn't may have lacked gas earlier on.
fn Situation.flame_failure(self) -> Failure {
  if @signal == :leakage { return :leakage }
  if @signal == :faint { return :faint_flame }
  if @phase != :trial { return :flame_lost }
  if not @inputs.gas_switch { return :no_gas }
  if @readings.last_glow is not none { return :faint_flame }
  if @readings.has_gas_dipped { :no_gas } else { :no_flame }
}
