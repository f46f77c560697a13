// Other modules' tests generate lists of these, to put a memory through any history.
pub type Change = heat(Start) | failed(Start, Failure) | record(Part, Outcome?) | reset

// So that records can end, and a start can leave the ring.
pub type Repeats = Int where 1 <= it <= 9

pub fn apply(edit memory: Memory, change: Change) {
  match change {
    :heat(start) => {
      memory.record_proven_flame()
      memory.record_success(Start { ..start, failure: none })
    }
    :failed(start, failure) => memory.record_failure(start, failure, 3)
    :record(part, outcome) => memory.record_visit(part, outcome)
    :reset => memory.reset()
  }
}

test "the last allowed attempt locks out, and no earlier one does" (allowed: Attempts) {
  var memory = Memory.new()
  for failed in 0..allowed {
    expect memory.latch == :open(failed)
    memory.record_failure(Start {}, :no_flame, allowed)
  }

  expect memory.latch == :locked(:no_flame)
}

test "a leak or a false flame locks out at once" {
  failure = each(
    Failure.wont_vent, Failure.inlet_leak, Failure.wasnt_empty, Failure.outlet_leak,
    Failure.false_flame,
  )
  var memory = Memory.new()
  memory.record_failure(Start {}, failure, 5)
  expect memory.latch == :locked(failure)
}

test "of the other failures, only damage and a stuck flame circuit lock out at once" {
  failure = each(Failure.all.filter(failure => not failure.may_be_leak()))
  var memory = Memory.new()
  memory.record_failure(Start {}, failure, 5)
  expect memory.is_locked() == (failure is :memory_damaged | :circuit_stuck)
}

test "a good burn gives the attempts back, but only a reset ends a lockout" {
  var memory = Memory.new()
  memory.record_failure(Start {}, :no_air, 2)
  memory.restore_attempts()
  expect memory.latch == :open(0)

  memory.record_failure(Start {}, :inlet_leak, 2)
  memory.restore_attempts()
  expect memory.is_locked()

  memory.reset()
  expect memory.latch == :open(0)
  expect memory.starts.newest_first().filter_map(start => start.failure) == [:inlet_leak, :no_air]
}

test "lowering the allowance below the failures so far locks out at the next one" {
  var memory = Memory.new()
  for _ in 0..3 { memory.record_failure(Start {}, :no_flame, 5) }
  memory.record_failure(Start {}, :no_flame, 2)
  expect memory.is_locked()
}

test "a record counts the starts after it, and outlasts a reset" {
  var memory = Memory.new()
  memory.record_success(Start {})
  memory.record_visit(:flue, :mended)
  memory.record_failure(Start {}, :no_air, 1)
  memory.reset()
  memory.record_success(Start {})
  expect memory.visits.newest_first()
    == [visits.Visit { part: :flue, outcome: :mended, recent_starts: 2, good_starts: 1 }]
}
