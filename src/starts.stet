// What's remembered of the last few starts: how long each stage took, and how it ended.
import bytes { Bytes }
import ./flame { Current }

// A tick is a tenth of a second.
pub type Ticks = u32

// A dangerous failure locks the boiler out at once. Any other uses up one attempt.
pub table Failure | is_dangerous: Bool | symptom: Str {
  fan_wont_stop   | false              | "the fan read as running while it was off"
  air_wont_open   | false              | "the air switch stayed closed while the fan was off"
  no_fan          | false              | "the fan wasn't up to speed"
  no_air          | false              | "the fan ran, but the air switch didn't close"
  air_lost        | false              | "the air switch opened while the fan was running"
  wont_vent       | true               | "pressure stayed between the valves with the outlet open"
  inlet_leak      | true               | "pressure rose between the shut valves"
  no_gas          | false              | "no pressure came with the inlet valve open"
  outlet_leak     | true               | "pressure fell between the shut valves"
  gas_lost        | false              | "the gas pressure fell while the burner was alight"
  false_flame     | true               | "a flame was sensed with the gas off"
  leakage         | false              | "current leaked both ways through the flame rod"
  no_flame        | false              | "the burner didn't light"
  faint_flame     | false              | "the flame current was too faint to trust"
  flame_lost      | false              | "the flame went out"
  cut_short       | false              | "the power or the demand stopped during ignition"
  memory_damaged  | true               | "the controller's memory was damaged"
  circuit_stuck   | true               | "the flame circuit was stuck on"
  wasnt_empty     | true               | "gas was already between the valves when the inlet opened"
  air_stuck       | false              | "the air switch was stuck closed"
}

// Gas may be passing a valve, so a lockout for this has an urgent note.
pub fn Failure.may_be_leak(self) -> Bool {
  @is_dangerous and self is not (:memory_damaged | :circuit_stuck)
}

// A measurement is none if the start didn't get that far.
pub data Start {
  fan_ticks: Ticks? = none,    // From switching the fan on until it's up to speed.
  air_ticks: Ticks? = none,    // From then until the air switch closes.
  gas_ticks: Ticks? = none,    // From opening the inlet valve until the gas switch closes.
  light_ticks: Ticks? = none,  // From opening both valves until there's a flame.
  flame: Current? = none,      // The one-way current once the flame has settled.
  leakage: Current? = none,    // The reverse current before the fan starts.
  failure: Failure? = none,
  locked_out: Bool = false,
}

pub const ring_size = 8

type Slot = Int where 0 <= it < ring_size

// The latest starts. A new one overwrites the oldest.
pub type Ring { slots: [Start?; ring_size] = [none; ring_size], next: Slot = 0 }

pub Ring is Bytes

pub fn Ring.new() -> Ring { Ring {} }

// Returns the start that came `age` starts before the latest.
pub fn Ring.get(self, age: Slot) -> Start? { @slots[(@next + ring_size - 1 - age) % ring_size] }

pub fn Ring.push(edit self, start: Start) {
  // The new start is the latest, and only the oldest is forgotten.
  claim @get(0) == start
  claim every age in 1..ring_size { @get(age) == (old self).get(age - 1) }

  @slots[@next] = start
  @next = (@next + 1) % ring_size
}

pub fn Ring.newest_first(self) -> List<Start> {
  claim if @get(0) is some(latest) { result.first() == latest }
  claim if self == Ring.new() { result.is_empty() }

  var starts = List<Start>()
  for age in 0..ring_size {
    if @get(age) is some(start) { starts.push(start) }
  }

  starts
}
