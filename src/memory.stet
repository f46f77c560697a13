// What the controller keeps through a power cut: the failed attempts, the lockout, the starts,
// any possible leak that it hasn't heated since, and the desk's records of visits.
import bytes { Bytes }
import ./diagnosis { Measure, Part }
import ./starts { Failure, Ring, Start }
import ./visits { Outcome, Visits }

const max_attempts = 5

pub type Attempts = Int where 1 <= it <= max_attempts
type FailedAttempts = Int where 0 <= it < max_attempts

pub type Latch = open(failed: FailedAttempts) | locked(cause: Failure)

// Why a boiler is urgent. Only an earlier version can have lost the cause.
pub type Leak = found(cause: Failure) | cause_lost

pub type Memory {
  pub readonly latch: Latch,
  pub readonly starts: Ring,
  reset_leak: Leak? = none,  // The latest that was reset, if the boiler hasn't heated since.
  pub readonly visits: Visits = Visits.new(),
}

pub Memory is Bytes {
  is_saved = true
  version = 2

  fn upgrade(take old: MemoryV1) -> Memory {
    reset_leak: Leak? = if old.was_leak_reset { newest_leak(old.starts) } else { none }
    Memory { latch: old.latch, starts: old.starts, reset_leak, visits: old.visits }
  }
}

// As earlier versions saved it. A leak's cause was only in the starts.
type MemoryV1 {
  latch: Latch,
  starts: Ring,
  was_leak_reset: Bool = false,
  visits: Visits = Visits.new(),
}

pub MemoryV1 is Bytes

fn newest_leak(starts: Ring) -> Leak {
  for start in starts.newest_first() {
    if start.failure is some(cause) and cause.may_be_leak() { return :found(cause) }
  }

  :cause_lost
}

pub fn Memory.new() -> Memory { Memory { latch: :open(0), starts: Ring.new() } }

pub fn Memory.damaged() -> Memory {
  var starts = Ring.new()
  starts.push(Start { failure: :memory_damaged, locked_out: true })
  Memory { latch: :locked(:memory_damaged), starts }
}

pub fn Memory.is_locked(self) -> Bool { @latch is :locked(_) }

// The latest lockout for a possible leak, until the boiler has heated.
pub fn Memory.leak(self) -> Leak? {
  if @latch is :locked(cause) and cause.may_be_leak() { :found(cause) } else { @reset_leak }
}

pub fn Memory.is_urgent(self) -> Bool { @leak() is not none }

// A start that gets as far as a proven flame has passed both valves' tests.
pub fn Memory.clear_leak(edit self) { @reset_leak = none }

pub fn Memory.record_success(edit self, start: Start) { @add_start(start) }

// Uses up an attempt, and locks out if it was the last or the failure is dangerous.
pub fn Memory.record_failure(edit self, start: Start, failure: Failure, allowed: Attempts) {
  @latch = match @latch {
    :open(failed) if failed + 1 < allowed and not failure.is_dangerous() => :open(failed + 1)
    else => :locked(failure)
  }

  @add_start(Start { ..start, failure, locked_out: @is_locked() })
}

fn Memory.add_start(edit self, start: Start) {
  // No part is left on record as sound once a reading of it is poor.
  claim every measure: Measure {
    if measure.of_start(start) is some(value) and measure.is_poor(value) {
      not @visits.says_sound(measure.part)
    }
  }

  @starts.push(start)
  @visits.count_start(start)
}

pub spec fn Memory.without_visits(self) -> Memory { Memory { ..self, visits: Visits.new() } }

// With no outcome, it forgets the part's record.
pub fn Memory.record_visit(edit self, part: Part, outcome: Outcome?) {
  @visits.record(part, outcome)
}

pub spec fn Memory.has_no_history(self) -> Bool {
  @starts == Ring.new() and @visits == Visits.new()
}

// Forgets the starts and the visits. The attempts are kept, since signing a job off doesn't show
// that the boiler is safe.
pub fn Memory.clear_history(edit self) {
  @starts = Ring.new()
  @visits = Visits.new()
}

// Gives the attempts back after a good burn. It can't end a lockout.
pub fn Memory.restore_attempts(edit self) {
  if not @is_locked() { @latch = :open(0) }
}

// The starts and the urgency are kept, since the repairs desk still needs them after a tenant has
// tried a reset.
pub fn Memory.reset(edit self) {
  @reset_leak = @leak()
  @latch = :open(0)
}
