import ./bench
import ./eeprom { Eeprom, FakeEeprom }
import ./script
import ./sequence { Settings }

// Plays a script on a new boiler, and returns the starts that it stored.
fn starts_after(steps: Str, settings: Settings = Settings {}) -> List<Start> {
  var eeprom = FakeEeprom {}
  with Eeprom = edit eeprom {
    bench.play(script.parse(steps), settings, (_, _) => {})
  }

  eeprom.memory.starts.newest_first()
}

fn parts_after(steps: Str) -> List<Part> {
  diagnose(starts_after(steps)).map(finding => finding.part)
}

const call_for_heat = "demand on\nwait 4m\ndemand off\nwait 1m\n"
const press_reset = "button down\nwait 3s\nbutton up\nwait 1\n"

// Each fault, the part that mends it, and that part's place when the fault comes with no warning:
// before a new boiler's first start, and then in the middle of a burn.
const sudden_faults: List<(Text, Part, Int, Int)> = [
  ("fan_worn", :fan, 0, 0),
  ("fan_sensor_stuck", :fan, 0, 0),
  ("flue_blocked", :flue, 1, 1),
  ("air_switch_stuck_open", :air_switch, 0, 0),
  ("air_switch_stuck_closed", :air_switch, 0, 0),
  ("gas_low", :gas_supply, 0, 0),
  ("gas_switch_stuck_open", :gas_switch, 2, 2),
  ("gas_switch_stuck_closed", :gas_switch, 0, 0),
  ("inlet_leak", :inlet_valve, 0, 0),
  ("inlet_stuck_shut", :inlet_valve, 1, 1),
  ("outlet_leak", :outlet_valve, 0, 0),
  ("outlet_stuck_shut", :outlet_valve, 0, 0),
  ("igniter_worn", :igniter, 0, 0),
  ("rod_dirty", :flame_rod, 0, 0),
  ("rod_damp", :rod_seal, 0, 0),
  ("flame_circuit_stuck", :control_board, 0, 0),
  ("draught", :flue, 1, 0),
]

test "the part that mends a sudden fault is always among the first three, and usually first" {
  (fault, part, place_when_new, place_when_burning) = each(sudden_faults)
  expect parts_after("fault {fault}\n{call_for_heat}").find(part) == place_when_new
  expect parts_after("demand on\nwait 2m\nfault {fault}\n{call_for_heat.repeat(2)}").find(part)
    == place_when_burning
}

const slow_faults: List<(Text, Int, Part)> = [
  ("fan_worn", 50, :fan),
  ("flue_blocked", 50, :flue),
  ("gas_low", 20, :gas_supply),
  ("igniter_worn", 50, :igniter),
  ("rod_dirty", 60, :flame_rod),
  ("rod_damp", 10, :rod_seal),
]

test "a part that's wearing out is named before it fails, and comes first when it does" {
  (fault, degree, part) = each(slow_faults)
  wearing = "{call_for_heat}fault {fault} {degree}%\n{call_for_heat}"
  expect parts_after(wearing) == [part]
  expect parts_after("{wearing}fault {fault}\n{call_for_heat}").first() == part
  expect parts_after("{wearing}fix {fault}\n{call_for_heat}").is_empty()
}

// Each part is worn, but its readings are still sound.
const fair_wear = """
  fault fan_worn 20%
  fault flue_blocked 20%
  fault gas_low 3%
  fault igniter_worn 15%
  fault rod_dirty 40%
  fault rod_damp 5%
  """

// The first failure locks out, so no later attempt can make up for what it was blamed on.
fn check_blame(wear: Str, at: Int, fault: Str, part: Part) {
  steps = "{wear}\ndemand on\nwait {at}\nfault {fault}\nwait 1m"
  starts = starts_after(steps, Settings { attempts: 1 })
  if starts[0].failure is none { return }
  expect diagnose(starts).any(finding => finding.part == part and finding.explains_latest(starts))
}

test "whenever a part breaks and stops a start, it's among those to check first" {
  wear = each("", fair_wear)
  expect parts_after("{wear}\n{call_for_heat}").is_empty()

  (fault, part, _, _) = each(sudden_faults)
  for at in 130..500 { check_blame(wear, at, fault, part) }
}

test "however badly a part is worn, it's among those to check first if it stops a start" {
  wear = each("", fair_wear)
  (fault, _, part) = each(slow_faults)
  for degree in 1..=100 {
    for at in [0, 300, 600] { check_blame(wear, at, "{fault} {degree}%", part) }
  }
}

test "a sound boiler needs no parts" {
  expect parts_after("").is_empty()
  expect parts_after(call_for_heat.repeat(10)).is_empty()
}

test "a mended fault fades after a few good starts, and doesn't outrank a new one" {
  mended = "fault igniter_worn\n{call_for_heat}fix igniter_worn\n{press_reset}"
  expect parts_after("{mended}{call_for_heat.repeat(3)}").is_empty()
  expect parts_after("{mended}fault air_switch_stuck_open\n{call_for_heat}").first() == :air_switch
}

test "after any repair, the part for any new fault is still among its suspects" {
  (old_fault, _, _, _) = each(sudden_faults)
  mended = "fault {old_fault}\n{call_for_heat}fix {old_fault}\n{press_reset}"
  for (fault, part, _, _) in sudden_faults {
    expect parts_after("{mended}fault {fault}\n{call_for_heat}").has(part)
  }
}

test "each failure shares out all of its points, except a burner that didn't light" {
  failure = each(Failure.all.filter(failure => failure != :no_flame))
  expect suspects(failure).sum(suspect => suspect.1) == 100
}

test "a burner that didn't light doesn't name the rod" {
  expect suspects(:no_flame) == [(:igniter, 45), (:flue, 15), (:outlet_valve, 10)]
}

test "whatever came before, the parts that can explain the latest failure come first" (
  failure: Failure,
  earlier: [Start; 7],
) {
  expected = Set.of(suspects(failure).map(suspect => suspect.0))
  findings = diagnose([Start { failure, locked_out: true }] + copy earlier[..])
  expect Set.of(findings[..expected.size].map(finding => finding.part)) == expected
}
