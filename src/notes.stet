// Writes the note that the repairs desk reads.
import ./advice
import ./diagnosis { Clue, Finding, Measure, Part }
import ./log { tenths }
import ./memory { Latch, Memory }
import ./starts { Start }
import ./visits { Visit }

const lockout_warning = "URGENT: gas may be passing a valve. Don't reset it before a visit.\n"
const reset_warning = "URGENT: it was reset after a possible gas leak, and hasn't heated since.\n"

pub fn write(memory: Memory) -> Text {
  sections = [
    status(memory),
    parts(
      "Check first, in this order:",
      advice.check_first(memory),
      part => memory.visits.is_tried(part),
    ),
    parts("Worth a look:", advice.worth_a_look(memory), _ => false),
    records(memory.visits.newest_first()),
    timings(memory.starts.newest_first()),
  ]
  sections.filter(section => not section.is_empty()).join("\n")
}

fn status(memory: Memory) -> Text {
  match memory.urgency() {
    :not_urgent => trouble(memory.latch) else "Ready to heat.\n"
    :locked_out(cause) => "LOCKED OUT: {cause.symptom}.\n{lockout_warning}"
    :was_reset(_) => reset_warning + leak_line(memory) + (trouble(memory.latch) else "")
  }
}

// Tells of any failed attempts, or of a lockout that isn't for a possible leak.
fn trouble(latch: Latch) -> Text? {
  match latch {
    :open(0) => none
    :open(failed) =>
      "Not locked out, but {failed.with_noun("attempt has", "attempts have")} failed.\n"
    :locked(cause) => "LOCKED OUT: {cause.symptom}.\nThere's no heat until it's reset.\n"
  }
}

fn leak_line(memory: Memory) -> Text {
  leak = advice.displaced_leak(memory) else return ""
  "Possible leak: {leak.cause.symptom} ({leak.part_names()}).\n"
}

fn parts(heading: Str, findings: [Finding], says_tried: fn(Part) -> Bool) -> Text {
  if findings.is_empty() { return "" }
  var text = "{heading}\n"
  for index, finding in findings {
    text.add("{index + 1}. {finding.part.title}\n")
    for clue in finding.clues { text.add("   - {clue_text(clue)}\n") }
    if says_tried(finding.part) { text.add("   - already tried\n") }
  }

  text
}

fn clue_text(clue: Clue) -> Text {
  match clue {
    :failure(failure) => failure.symptom
    :reading(measure, value) => {
      side = if measure.is_low_bad { "least" } else { "most" }
      limit = amount(measure, measure.limit)
      "{subject(measure)} {amount(measure, value)}, where at {side} {limit} is sound"
    }
  }
}

table subject(measure: Measure) -> Str {
  :fan     => "the fan took"
  :air     => "the airflow took"
  :gas     => "the gas pressure took"
  :light   => "lighting took"
  :flame   => "the flame current was"
  :leakage => "the rod leaked"
}

fn amount(measure: Measure, value: Int) -> Text {
  "{tenths(value)} {if measure is :flame | :leakage { "µA" } else { "s" }}"
}

fn records(newest_first: [Visit]) -> Text {
  if newest_first.is_empty() { return "" }
  var text = "Visits, newest first:\n"
  for visit in newest_first { text.add("- {visit.part.name}: {visit.state().text}\n") }
  text
}

fn timings(newest_first: [Start]) -> Text {
  if newest_first.is_empty() { return "No starts are on record.\n" }
  var text = "Starts, newest first (! marks a poor reading):\n"
  text.add(row(Measure.all.map(measure => "{measure.name} "), "result"))
  for start in newest_first {
    text.add(row(Measure.all.map(measure => cell(measure, start)), outcome(start)))
  }

  text
}

fn row(cells: [Text], last: Str) -> Text {
  "{cells.map(cell => cell.pad_start(9)).join("")} {last}\n"
}

fn cell(measure: Measure, start: Start) -> Text {
  value = measure.of_start(start) else return "- "
  "{amount(measure, value)}{if measure.is_poor(value) { "!" } else { " " }}"
}

fn outcome(start: Start) -> Text {
  failure = start.failure else return "heated"
  if start.locked_out { "{failure.symptom} (lockout)" } else { failure.symptom }
}
