// What's remembered of the last few starts: how long each stage took, and how it ended.
import bytes { Bytes }
import ./flame { Current }

// A tick is a tenth of a second.
pub type Ticks = u32

pub type Severity =
  | attempt  // It uses up one attempt.
  | lockout  // It locks the boiler out at once.
  | leak     // It does that too, and the boiler is urgent, since gas may be passing a valve.

pub table Failure | severity: Severity | symptom: Str {
  fan_wont_stop   | :attempt           | "the fan read as running while it was off"
  air_wont_open   | :attempt           | "the air switch stayed closed while the fan was off"
  no_fan          | :attempt           | "the fan wasn't up to speed"
  no_air          | :attempt           | "the fan ran, but the air switch didn't close"
  air_lost        | :attempt           | "the air switch opened while the fan was running"
  wont_vent       | :leak              | "pressure stayed between the valves with the outlet open"
  inlet_leak      | :leak              | "pressure rose between the shut valves"
  no_gas          | :attempt           | "no pressure came with the inlet valve open"
  outlet_leak     | :leak              | "pressure fell between the shut valves"
  gas_lost        | :attempt           | "the gas pressure fell while the burner was alight"
  false_flame     | :leak              | "a flame was sensed with the gas off"
  leakage         | :attempt           | "current leaked both ways through the flame rod"
  no_flame        | :attempt           | "the burner didn't light"
  faint_flame     | :attempt           | "the flame current was too faint to trust"
  flame_lost      | :attempt           | "the flame went out"
  cut_short       | :attempt           | "the power or the demand stopped during ignition"
  memory_damaged  | :lockout           | "the controller's memory was damaged"
  circuit_stuck   | :lockout           | "the flame circuit was stuck on"
  wasnt_empty     | :leak              | "gas was already between the valves when the inlet opened"
  air_stuck       | :attempt           | "the air switch was stuck closed"
}

pub fn Failure.is_dangerous(self) -> Bool { @severity != :attempt }
pub fn Failure.may_be_leak(self) -> Bool { @severity == :leak }

// A measurement is none if the start didn't get that far.
pub data Start {
  fan_ticks: Ticks? = none,    // From switching the fan on until it's up to speed.
  air_ticks: Ticks? = none,    // From then until the air switch closes.
  gas_ticks: Ticks? = none,    // From opening the inlet valve until the gas switch closes.
  light_ticks: Ticks? = none,  // From opening both valves until there's a flame.
  flame: Current? = none,      // The one-way current once the flame has settled.
  leakage: Current? = none,    // The reverse current before the fan starts.
  failure: Failure? = none,
  locked_out: Bool = false,
}

pub const ring_size = 8

type Slot = Int where 0 <= it < ring_size

// The latest starts. A new one overwrites the oldest.
pub type Ring { slots: [Start?; ring_size] = [none; ring_size], next: Slot = 0 }

pub Ring is Bytes

pub fn Ring.new() -> Ring { Ring {} }

// Returns the start that came `age` starts before the latest.
pub fn Ring.get(self, age: Slot) -> Start? { @slots[(@next + ring_size - 1 - age) % ring_size] }

pub fn Ring.push(edit self, start: Start) {
  // The new start is the latest, and only the oldest is forgotten.
  claim @get(0) == start
  claim every age in 1..ring_size { @get(age) == (old self).get(age - 1) }

  @slots[@next] = start
  @next = (@next + 1) % ring_size
}

pub fn Ring.newest_first(self) -> List<Start> {
  claim if @get(0) is some(latest) { result.first() == latest }
  claim if self == Ring.new() { result.is_empty() }

  var starts = List<Start>()
  for age in 0..ring_size {
    if @get(age) is some(start) { starts.push(start) }
  }

  starts
}
