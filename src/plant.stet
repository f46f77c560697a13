// The invented boiler: a fan, a flue, two gas valves, a burner and their sensors, with faults.
//
// Speeds and pressures are in thousandths of what a sound boiler reaches.
import ./board { Board, Inputs, Outputs }
import ./flame { Rod }

pub type Percent = Int where 0 <= it <= 100
type Level = Int where 0 <= it <= 1000
type SparkTicks = u8 where it <= 44  // The longest that a worn igniter takes.
type FlameTicks = u8 where it <= linger_ticks

// A fault that has degrees is total at 100%. Any other is either there or not.
pub table Fault | has_degrees: Bool = false {
  fan_worn      | true
  fan_sensor_stuck
  flue_blocked  | true
  air_switch_stuck_open
  air_switch_stuck_closed
  gas_low       | true
  gas_switch_stuck_open
  gas_switch_stuck_closed
  inlet_leak
  inlet_stuck_shut
  outlet_leak
  outlet_stuck_shut
  igniter_worn  | true
  rod_dirty     | true
  rod_damp      | true
  flame_circuit_stuck
  draught
}

const fault_count = Fault.all.size
const linger_ticks = 3

pub type Plant {
  pub demand: Bool = false,
  pub reset_button: Bool = false,
  pub outputs: Outputs = Outputs {},
  faults: [Percent; fault_count] = [0; fault_count],
  pub readonly fan_speed: Level = 0,
  pub readonly air_pressure: Level = 0,
  pub readonly gas_pressure: Level = 0,      // Between the valves.
  pub readonly spark_ticks: SparkTicks = 0,  // How long the igniter has been sparking into gas.
  pub readonly flame_ticks: FlameTicks = 0,  // How long the flame would last without more gas.
}

pub fn Plant.new() -> Plant {
  claim every fault: Fault { not result.has(fault) }

  Plant {}
}

pub fn Plant.set_fault(edit self, fault: Fault, degree: Percent) {
  // The proofs ask `has` what's broken, so it has to say just what the script did.
  claim @has(fault) == (degree > 0)
  claim every other: Fault { other == fault or @has(other) == (old self).has(other) }

  @faults[Int(fault)] = degree
}

pub fn Plant.degree(self, fault: Fault) -> Percent { @faults[Int(fault)] }

pub fn Plant.has(self, fault: Fault) -> Bool { @degree(fault) > 0 }

pub fn Plant.is_alight(self) -> Bool { @flame_ticks > 0 }

pub fn Plant.inputs(self) -> Inputs {
  claim never panics

  Inputs {
    demand: @demand,
    reset_button: @reset_button,
    fan_at_speed: @fan_speed >= 900 or @has(:fan_sensor_stuck),
    air_switch: @switch(@air_pressure >= 600, :air_switch_stuck_open, :air_switch_stuck_closed),
    gas_switch: @switch(@gas_pressure >= 500, :gas_switch_stuck_open, :gas_switch_stuck_closed),
    gas_pressure: @gas_pressure,
    rod: @rod(),
    photocell: @is_alight(),
    fails_self_check: @has(:flame_circuit_stuck),
    air_switch_sticks: @has(:air_switch_stuck_closed),
  }
}

// Lets one tick pass.
pub fn Plant.advance(edit self) {
  // No mix of faults takes a speed or a pressure out of range.
  claim never panics

  @move_air()
  @burn(@move_gas())
}

pub Plant is Board {
  fn next_tick(edit self) -> Inputs {
    @advance()
    @inputs()
  }

  fn drive(edit self, outputs: Outputs) { @outputs = outputs }
}

// What a fault leaves of a sound boiler's amount.
fn Plant.reduced(self, amount: Level, fault: Fault) -> Level {
  amount * (100 - @degree(fault)) / 100
}

fn Plant.switch(self, is_pressed: Bool, stuck_open: Fault, stuck_closed: Fault) -> Bool {
  @has(stuck_closed) or (is_pressed and not @has(stuck_open))
}

// A flame passes 5 µA forward and a twentieth of that back. Damp passes up to 10 µA each way.
fn Plant.rod(self) -> Rod {
  through_flame = if @is_alight() { @reduced(50, :rod_dirty) } else { 0 }
  forward = if @has(:flame_circuit_stuck) { 50 } else { through_flame }
  damp = @degree(:rod_damp)
  Rod { forward: u8(forward + damp), reverse: u8(forward / 20 + damp) }
}

// Wear slows the fan's run-up. A blockage slows the pressure's rise, and at worst halves it.
fn Plant.move_air(edit self) {
  run_up = if @outputs.fan { @reduced(50, :fan_worn) } else { 0 }
  @fan_speed = if run_up > 0 { min(@fan_speed + run_up, 1000) } else { max(@fan_speed - 40, 0) }
  ceiling = (@fan_speed + @reduced(@fan_speed, :flue_blocked)) / 2
  @air_pressure = min(@air_pressure + @reduced(25, :flue_blocked), ceiling)
}

// Each valve passes so many thousandths of the pressure across it in a tick. Returns the flow to
// the burner.
fn Plant.move_gas(edit self) -> Level {
  is_inlet_open = @outputs.inlet and not @has(:inlet_stuck_shut)
  is_outlet_open = @outputs.outlet and not @has(:outlet_stuck_shut)
  inlet = if is_inlet_open { 150 } else if @has(:inlet_leak) { 40 } else { 0 }
  outlet = if is_outlet_open { 75 } else if @has(:outlet_leak) { 25 } else { 0 }
  flow_in = (@reduced(1000, :gas_low) - @gas_pressure) * inlet / 1000
  flow_out = @gas_pressure * outlet / 1000
  @gas_pressure += flow_in - flow_out
  flow_out
}

// A worn igniter needs longer to light the gas, and a draught blows out any flame.
fn Plant.burn(edit self, gas_flow: Level) {
  has_fuel = gas_flow >= 30
  is_sparking = has_fuel and @outputs.igniter and @degree(:igniter_worn) < 100
  delay = u8(4 + @degree(:igniter_worn) * 4 / 10)
  @spark_ticks = if is_sparking { min(@spark_ticks + 1, delay) } else { 0 }
  if @has(:draught) {
    @flame_ticks = 0
  } else if has_fuel and (@is_alight() or @spark_ticks == delay) {
    @flame_ticks = linger_ticks
  } else if @is_alight() {
    @flame_ticks -= 1
  }
}
