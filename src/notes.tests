import ./desk { line_for }
import ./memory { Change, Repeats, apply }
import ./starts { Failure }

const sound = Start {
  fan_ticks: 18,
  air_ticks: 6,
  gas_ticks: 4,
  light_ticks: 4,
  flame: 48,
  leakage: 0,
}

test "a new boiler has nothing to report" {
  expect write(Memory.new()) == "Ready to heat.\n\nNo starts are on record.\n"
}

test "a lockout's note ranks the parts, gives the reasons and shows the timings" {
  var memory = Memory.new()
  memory.record_success(sound)
  memory.record_success(Start { ..sound, air_ticks: 32, flame: 20 })
  memory.record_failure(Start { fan_ticks: 18, leakage: 0 }, :no_air, 1)
  expect write(memory) == """
    LOCKED OUT: the fan ran, but the air switch didn't close.
    There's no heat until it's reset.

    Check first, in this order:
    1. flue (look for a blockage or a draught)
       - the fan ran, but the air switch didn't close
       - the airflow took 3.2 s, where at most 1.5 s is sound
    2. air pressure switch
       - the fan ran, but the air switch didn't close

    Worth a look:
    1. flame rod
       - the flame current was 2.0 µA, where at least 2.5 µA is sound

    Starts, newest first (! marks a poor reading):
         fan      air      gas    light    flame  leakage  result
       1.8 s        -        -        -        -   0.0 µA  the fan ran, but the air switch didn't close (lockout)
       1.8 s    3.2 s!   0.4 s    0.4 s   2.0 µA!  0.0 µA  heated
       1.8 s    0.6 s    0.4 s    0.4 s   4.8 µA   0.0 µA  heated

    """
}

test "only a possible gas leak is urgent" {
  failure = each(Failure.all)
  var memory = Memory.new()
  memory.record_failure(sound, failure, 1)
  expect write(memory).contains("URGENT")
    == (failure is :wont_vent | :inlet_leak | :wasnt_empty | :outlet_leak | :false_flame)
}

test "after a leak is reset, only another leak's lockout replaces the warning" {
  failure = each(Failure.all)
  var memory = Memory.new(), fresh = Memory.new()
  memory.record_failure(sound, :outlet_leak, 3)
  memory.reset()
  allowed = each(1, 3)
  memory.record_failure(sound, failure, allowed)
  fresh.record_failure(sound, failure, allowed)
  named = "Possible leak: pressure fell between the shut valves (outlet_valve, gas_switch).\n"
  warning = if fresh.is_urgent() { "" } else { reset_warning + named }
  expect status(memory) == warning + status(fresh)
}

// src/safety.stet proves when a memory is urgent.
test "the note is urgent just when the memory is, and says so once" (memory: Memory) {
  expect write(memory).count("URGENT") == if memory.is_urgent() { 1 } else { 0 }
}

test "failed attempts are reported before there's a lockout" {
  var memory = Memory.new()
  memory.record_failure(sound, :flame_lost, 3)
  expect write(memory).starts_with("Not locked out, but 1 attempt has failed.\n")
}

fn note_after(start: Start) -> Text {
  var memory = Memory.new()
  memory.record_success(start)
  write(memory)
}

test "readings that are just on their limits are sound" {
  note = note_after(Start {
    fan_ticks: 25,
    air_ticks: 15,
    gas_ticks: 5,
    light_ticks: 10,
    flame: 25,
    leakage: 5,
  })

  expect not note.contains("Worth a look") and note.count("!") == 1
}

test "a reading that's just past its limit names its part" {
  (start, part, reason) = each(
    (Start { fan_ticks: 26 }, "fan", "the fan took 2.6 s, where at most 2.5 s"),
    (Start { air_ticks: 16 }, "flue", "the airflow took 1.6 s, where at most 1.5 s"),
    (Start { gas_ticks: 6 }, "gas supply", "the gas pressure took 0.6 s, where at most 0.5 s"),
    (Start { light_ticks: 11 }, "igniter", "lighting took 1.1 s, where at most 1.0 s"),
    (Start { flame: 24 }, "flame rod\n", "the flame current was 2.4 µA, where at least 2.5 µA"),
    (Start { leakage: 6 }, "flame rod seal", "the rod leaked 0.6 µA, where at most 0.5 µA"),
  )
  note = note_after(start)
  expect note.contains("Worth a look:\n1. {part}") and note.contains("   - {reason} is sound\n")
}

test "the visits are listed above the starts, and only a part to check first is marked as tried" {
  var memory = Memory.new()
  memory.record_visit(:fan, :mended)
  memory.record_success(sound)
  memory.record_visit(:igniter, :mended)
  memory.record_visit(:air_switch, :mended)
  memory.record_failure(Start { ..sound, light_ticks: 24 }, :no_air, 3)
  memory.record_visit(:flue, :mended)
  expect write(memory).contains("""
    Check first, in this order:
    1. flue (look for a blockage or a draught)
       - the fan ran, but the air switch didn't close
    2. air pressure switch
       - the fan ran, but the air switch didn't close
       - already tried

    Worth a look:
    1. igniter
       - lighting took 2.4 s, where at most 1.0 s is sound

    Visits, newest first:
    - flue: mended, no start since
    - air_switch: mended, but still failing
    - igniter: mended, but still failing
    - fan: mended, and has heated

    Starts, newest first
    """)
}

test "a list that a record leaves empty has no heading" {
  var memory = Memory.new()
  memory.record_success(Start { ..sound, light_ticks: 24 })
  memory.record_visit(:igniter, :mended)
  expect write(memory)
    .starts_with("Ready to heat.\n\nVisits, newest first:\n- igniter: mended, no start since\n\n")
}

test "a boiler with no starts can have visits" {
  var memory = Memory.new()
  memory.record_visit(:wiring, :sound)
  expect write(memory)
    == "Ready to heat.\n\nVisits, newest first:\n- wiring: sound\n\nNo starts are on record.\n"
}

table leak_parts(failure: Failure) -> Str? {
  :wont_vent   => "gas_switch, outlet_valve, inlet_valve"
  :inlet_leak  => "inlet_valve, gas_switch"
  :wasnt_empty => "inlet_valve, outlet_valve, gas_switch"
  :outlet_leak => "outlet_valve, gas_switch"
  :false_flame => "control_board, inlet_valve, outlet_valve"
  else         => none
}

// `leak` is the latest urgent failure since the boiler last heated, and `latest` the latest of all.
fn check_leak_is_named(memory: Memory, leak: Failure?, latest: Failure?) {
  note = write(memory)
  job = line_for(memory)
  is_hidden = leak is not none and latest != leak
  expect note.contains("Possible leak") == is_hidden and job.contains("possible leak") == is_hidden

  cause = leak else return
  names = leak_parts(cause) else panic("it's urgent")
  if is_hidden {
    expect note.lines()[1] == "Possible leak: {cause.symptom} ({names})."
    expect job.ends_with(" (possible leak: {names})\n")
  } else {
    for name in names.split(',') {
      part = Part.from_name(name.trim()) else panic("it's a part")
      expect note.cut_text("Worth a look").0.contains(". {part.title}\n")
    }
  }
}

test "whatever follows a possible leak, the note names all of its parts until the boiler heats" (
  changes: List<(Change, Repeats)>,
) {
  first = each(Failure.all.filter(failure => leak_parts(failure) is not none))
  var memory = Memory.new(), leak: Failure? = first, latest: Failure? = first
  memory.record_failure(sound, first, 3)
  for (change, repeats) in changes {
    for _ in 0..repeats {
      match change {
        :failed(_, failure) => {
          // Only a false flame can come during a lockout.
          if memory.is_locked() and failure != :false_flame { memory.reset() }
          latest = failure
          if leak_parts(failure) is not none { leak = failure }
        }
        :heat(_) => {
          memory.reset()
          leak = none
        }
        :reset | :record(_, _) => {}
      }

      apply(edit memory, change)
    }

    check_leak_is_named(memory, leak, latest)
  }
}
