// The wires between the controller and the boiler.
import ./flame { Rod }

pub data Inputs {
  demand: Bool = false,
  reset_button: Bool = false,
  fan_at_speed: Bool = false,
  air_switch: Bool = false,  // Closed by the air that the fan moves through the flue.
  gas_switch: Bool = false,  // Closed by pressure in the space between the two valves.
  gas_pressure: Int = 0,     // A gauge on that space, in thousandths of a full supply.
  rod: Rod = Rod {},
  photocell: Bool = false,  // Sees the flame. It can end a trial and name its failure, but no more.

  // On every tick, the flame circuit is cut off from the rod for an instant. A circuit that works
  // then shows no current, whatever the flame or the damp is doing.
  fails_self_check: Bool = false,

  // On every tick, the air switch is cut off from the flue for an instant, and should spring open.
  air_switch_sticks: Bool = false,
}

// The valves are in series: gas passes the inlet valve and then the outlet valve.
pub data Outputs {
  fan: Bool = false,
  igniter: Bool = false,
  inlet: Bool = false,
  outlet: Bool = false,
}

pub fn Outputs.feeds_burner(self) -> Bool { @inlet and @outlet }

pub port Board {
  // Lets one tick pass, and then reads the sensors.
  next_tick() -> Inputs

  // The outputs stay as they are until the next call.
  drive(outputs: Outputs)
}
