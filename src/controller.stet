// Steps through the start sequence, one tick at a time. It uses no ports and no heap.
import ./board { Inputs, Outputs }
import ./button { Button }
import ./memory { Memory }
import ./sequence { Phase, PhaseReadings, Settings, Situation }
import ./starts { Failure, Start, Ticks }

pub type Event = entered(Phase) | failed(Failure) | reset

pub type Controller {
  pub readonly settings: Settings,
  pub readonly memory: Memory,
  pub readonly phase: Phase = :post_purge,
  pub readonly ticks: Ticks = 0,
  pub readonly dark_ticks: Ticks = 0,
  pub readonly readings: PhaseReadings = PhaseReadings {},
  pub readonly button: Button = :unproven,
  start: Start = Start {},  // The start that's under way. It joins the ring when it ends.
}

// It begins with a post-purge, since a power cut may have left unburnt gas behind.
pub fn Controller.power_up(settings: Settings, memory: Memory) -> Controller {
  Controller { settings, memory }
}

pub fn Controller.outputs(self) -> Outputs { @phase.outputs() }

// The memory to wake up with if the power fails now. An ignition is written down as failed before
// it begins, and is only forgiven once its flame has settled, so a power cut can't hide an attempt.
pub fn Controller.saved(self) -> Memory {
  var memory = @memory
  match @phase.stage {
    :idle | :proving => {}
    :igniting => memory.record_failure(@start, :cut_short, @settings.attempts)
    :alight => memory.record_success(@start)
  }

  memory
}

// Takes this tick's readings, and says what changed. The caller then drives `outputs()`.
pub fn Controller.tick(edit self, inputs: Inputs) -> Event? {
  // The memory only needs storing after an event.
  claim if result is none { @saved() == (old self).saved() }

  // Every failure uses up an attempt or locks out, and the last allowed one locks out.
  claim if result is some(:failed(_)) and @memory.latch is :open(failed) {
    (old @memory).latch == :open(failed - 1) and failed < @settings.attempts
  }

  claim never allocates

  signal = inputs.rod.signal()

  // Standby has no end, and no check looks as far as the counter's limit.
  @ticks = @ticks.saturating_add(1)
  is_dark = @outputs().feeds_burner() and signal != :flame
  @dark_ticks = if is_dark { @dark_ticks + 1 } else { 0 }
  @measure(inputs)

  // Only a press that begins during the lockout can end it. The button is read before then too, so
  // that one can begin on the lockout's first tick.
  if not @memory.is_locked() { @button = :unproven }
  is_reset = @button.sample(inputs.reset_button)

  situation = Situation {
    phase: @phase,
    ticks: @ticks,
    dark_ticks: @dark_ticks,
    inputs,
    signal,
    readings: @readings,
  }

  // A fault that lasts through its own lockout mustn't fill the ring. The phase waits until it's
  // mended, so the fan runs on.
  if @memory.latch is :locked(cause) and situation.still_shows(cause) {
    return if is_reset { @reset() } else { none }
  }

  match situation.verdict(@settings) {
    :abort(failure) => @give_up(failure)
    _ if is_reset => @reset()
    _ if not inputs.demand and @phase.stage != :idle => @stop()
    :go(:post_purge) => @stop()
    :go(:rest_check) if @memory.is_locked() => none
    :go(next) => @advance(next, inputs)
    :stay => none
  }
}

// A tick as a value, for the claims which say that a caller runs just this one.
pub fn Controller.after_tick(self, inputs: Inputs) -> (Controller, Event?) {
  var next = copy self
  event = next.tick(inputs)
  (next, event)
}

spec fn Controller.without_visits(self) -> Controller {
  Controller { ..self, memory: @memory.without_visits() }
}

// Two controllers that differ only in their records of visits do the same, and go on differing only
// in those, through any tick and any power cut.
pub proof fn visits_are_ignored(a: Controller, b: Controller, inputs: Inputs) {
  require a.without_visits() == b.without_visits()

  claim a.outputs() == b.outputs()
  claim a.saved().without_visits() == b.saved().without_visits()
  claim if a.after_tick(inputs) returns next_a and b.after_tick(inputs) returns next_b {
    next_a.0.without_visits() == next_b.0.without_visits() and next_a.1 == next_b.1
  } by {
    cases a.phase
  }  // It's much slower without this.
}

pub proof fn visits_are_ignored_at_power_up(a: Memory, b: Memory, settings: Settings) {
  require a.without_visits() == b.without_visits()

  claim a.latch == b.latch and a.starts == b.starts and a.is_urgent() == b.is_urgent()
  claim Controller.power_up(settings, a).without_visits()
    == Controller.power_up(settings, b).without_visits()
}

// Takes the readings that don't wait for their phase to end well.
fn Controller.measure(edit self, inputs: Inputs) {
  if @phase == :rest_check { @start.leakage = inputs.rod.reverse }
  if @phase == :trial and inputs.photocell { @readings.last_glow = @ticks }
  if @phase == :trial and not inputs.gas_switch { @readings.has_gas_dipped = true }
  if @phase == :fill and inputs.gas_switch and @start.gas_ticks is none {
    @start.gas_ticks = @ticks
  }
}

fn Controller.advance(edit self, next: Phase, inputs: Inputs) -> Event {
  match @phase {
    :fan_check => @start.fan_ticks = @ticks
    :air_check => @start.air_ticks = @ticks
    :trial => @start.light_ticks = @ticks
    :settle => {
      @start.flame = inputs.rod.one_way()
      @memory.record_proven_flame()
    }
    :burning => @memory.restore_attempts()
    else => {}
  }

  @enter(next, PhaseReadings { entry_pressure: inputs.gas_pressure })
  :entered(next)
}

fn Controller.give_up(edit self, failure: Failure) -> Event {
  @memory.record_failure(@start, failure, @settings.attempts)
  @shut_down()
  :failed(failure)
}

// Leaves the same record as a power cut would, but a burn that ran its course was a good one.
fn Controller.stop(edit self) -> Event {
  stage = @phase.stage
  @memory = @saved()
  if stage == :alight { @memory.restore_attempts() }
  @shut_down()
  if stage == :igniting { :failed(:cut_short) } else { :entered(:post_purge) }
}

fn Controller.reset(edit self) -> Event {
  @memory.reset()
  :reset
}

fn Controller.shut_down(edit self) {
  @start = Start {}
  @enter(:post_purge, PhaseReadings {})
}

fn Controller.enter(edit self, phase: Phase, readings: PhaseReadings) {
  @phase = phase
  @ticks = 0
  @readings = readings
}
