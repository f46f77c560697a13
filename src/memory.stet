// What the controller keeps through a power cut: the failed attempts, the lockout, the starts,
// any possible leak that it hasn't heated since, and the desk's records of visits.
import bytes { Bytes }
import ./diagnosis { Measure, Part }
import ./starts { Failure, Ring, Start }
import ./visits { Outcome, Visits }

const max_attempts = 5

pub type Attempts = Int where 1 <= it <= max_attempts
type FailedAttempts = Int where 0 <= it < max_attempts

pub type Latch = open(failed: FailedAttempts) | locked(cause: Failure)

// What the possible leak was. Only an earlier version can have lost the cause.
pub type Leak = found(cause: Failure) | cause_lost

// A boiler is urgent from a lockout for a possible gas leak until it next proves a flame.
pub type Urgency =
  | not_urgent
  | locked_out(cause: Failure)  // That lockout still stands.
  | was_reset(Leak)             // It was reset, though another kind of lockout may have followed.

pub type Memory {
  pub readonly latch: Latch,
  pub readonly starts: Ring,
  leak_before_reset: Leak? = none,  // Takes over from `latch` at a reset. Ask `urgency` for both.
  pub readonly visits: Visits = Visits.new(),
}

pub Memory is Bytes {
  is_saved = true
  version = 2
  leak_before_reset as "reset_leak"

  fn upgrade(take old: MemoryV1) -> Memory {
    leak_before_reset: Leak? = if old.was_leak_reset { newest_leak(old.starts) } else { none }
    Memory { latch: old.latch, starts: old.starts, leak_before_reset, visits: old.visits }
  }
}

// As earlier versions saved it. A leak's cause was only in the starts.
type MemoryV1 {
  latch: Latch,
  starts: Ring,
  was_leak_reset: Bool = false,
  visits: Visits = Visits.new(),
}

pub MemoryV1 is Bytes

fn newest_leak(starts: Ring) -> Leak {
  for start in starts.newest_first() {
    if start.failure is some(cause) and cause.may_be_leak() { return :found(cause) }
  }

  :cause_lost
}

pub fn Memory.new() -> Memory { Memory { latch: :open(0), starts: Ring.new() } }

pub fn Memory.damaged() -> Memory {
  var starts = Ring.new()
  starts.push(Start { failure: :memory_damaged, locked_out: true })
  Memory { latch: :locked(:memory_damaged), starts }
}

pub fn Memory.is_locked(self) -> Bool { @latch is :locked(_) }

pub fn Memory.urgency(self) -> Urgency {
  if @latch is :locked(cause) and cause.may_be_leak() { return :locked_out(cause) }
  if @leak_before_reset is some(leak) { :was_reset(leak) } else { :not_urgent }
}

pub fn Memory.is_urgent(self) -> Bool { @urgency() != :not_urgent }

// The latest possible leak, while the boiler is urgent.
pub fn Memory.leak(self) -> Leak? {
  match @urgency() {
    :not_urgent => none
    :locked_out(cause) => :found(cause)
    :was_reset(leak) => leak
  }
}

// Only this ends an urgency, since a start that proves its flame has passed both valves' tests.
pub fn Memory.record_proven_flame(edit self) { @leak_before_reset = none }

pub fn Memory.record_success(edit self, start: Start) { @add_start(start) }

// Uses up an attempt, and locks out if it was the last or the failure is dangerous.
pub fn Memory.record_failure(edit self, start: Start, failure: Failure, allowed: Attempts) {
  @latch = match @latch {
    :open(failed) if failed + 1 < allowed and not failure.is_dangerous() => :open(failed + 1)
    else => :locked(failure)
  }

  @add_start(Start { ..start, failure, locked_out: @is_locked() })
}

fn Memory.add_start(edit self, start: Start) {
  // No part is left on record as sound once a reading of it is poor.
  claim every measure: Measure {
    if measure.of_start(start) is some(value) and measure.is_poor(value) {
      not @visits.says_sound(measure.part)
    }
  }

  @starts.push(start)
  @visits.count_start(start)
}

pub spec fn Memory.without_visits(self) -> Memory { Memory { ..self, visits: Visits.new() } }

// With no outcome, it forgets the part's record.
pub fn Memory.record_visit(edit self, part: Part, outcome: Outcome?) {
  @visits.record(part, outcome)
}

pub spec fn Memory.has_no_history(self) -> Bool {
  @starts == Ring.new() and @visits == Visits.new()
}

// Forgets the starts and the visits. The attempts are kept, since signing a job off doesn't show
// that the boiler is safe.
pub fn Memory.clear_history(edit self) {
  @starts = Ring.new()
  @visits = Visits.new()
}

// Gives the attempts back after a good burn. It can't end a lockout.
pub fn Memory.restore_attempts(edit self) {
  if not @is_locked() { @latch = :open(0) }
}

// The starts and the urgency are kept, since the repairs desk still needs them after a tenant has
// tried a reset.
pub fn Memory.reset(edit self) {
  @leak_before_reset = @leak()
  @latch = :open(0)
}
