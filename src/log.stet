// Words the lines that a run prints.
import ./controller { Controller, Event }
import ./memory { Memory }
import ./script { Step }
import ./sequence { Phase }

// A count of tenths, such as ticks as seconds.
pub fn tenths(count: Int) -> Text { "{count / 10}.{count % 10}" }

pub fn clock(ticks: Size) -> Text {
  "{ticks / 36_000}:{(ticks / 600 % 60).zero_pad(2)}:{tenths(ticks % 600).pad_start(4, '0')}"
}

// Repeats a step as a script would have it.
pub fn step_text(step: Step) -> Text {
  match step {
    :wait(ticks) => "wait {ticks}"
    :demand(is_on) => if is_on { "demand on" } else { "demand off" }
    :power(is_on) => if is_on { "power on" } else { "power off" }
    :button(is_down) => if is_down { "button down" } else { "button up" }
    :fault(fault, 0) => "fix {fault.name}"
    :fault(fault, 100) => "fault {fault.name}"
    :fault(fault, degree) => "fault {fault.name} {degree}%"
  }
}

pub fn power_up_text(memory: Memory) -> Text {
  match memory.latch {
    :open(0) => "powered up: clearing the flue"
    :open(failed) => "powered up after {failed.with_noun("failed attempt", "failed attempts")}"
    :locked(cause) => "powered up LOCKED OUT: {cause.symptom}"
  }
}

// The controller is as the event left it.
pub fn event_text(event: Event, controller: Controller) -> Text {
  match (event, controller.memory.latch) {
    (:entered(:standby), :locked(_)) => "waiting for a reset"
    (:entered(phase), _) => phase_text(phase)
    (:failed(failure), :open(failed)) =>
      "attempt {failed} of {controller.settings.attempts} failed: {failure.symptom}"
    (:failed(failure), :locked(_)) => "LOCKED OUT: {failure.symptom}"
    (:reset, _) => "reset"
  }
}

table phase_text(phase: Phase) -> Str {
  :standby     => "standing by"
  :rest_check  => "checking that the sensors are at rest"
  :fan_check   => "fan on"
  :air_check   => "fan up to speed"
  :vent        => "airflow proven: outlet valve open, to vent"
  :inlet_test  => "testing the inlet valve"
  :fill        => "inlet valve open, to fill"
  :outlet_test => "testing the outlet valve"
  :purge       => "both valves hold: purging"
  :spark       => "igniter on"
  :trial       => "gas on"
  :settle      => "flame seen: igniter off"
  :burning     => "flame proven: heating"
  :steady      => "flame steady for a minute"
  :post_purge  => "valves shut: clearing the flue"
}
