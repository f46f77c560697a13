import ./diagnosis { Part }
import ./memory { Change, Repeats, apply }
import ./visits { Outcome }

fn parts(findings: [Finding]) -> List<Part> { findings.map(finding => finding.part) }

test "tried parts move to the end, in the order that they had" {
  var memory = Memory.new()
  memory.record_failure(Start {}, :no_gas, 5)
  expect parts(check_first(memory)) == [:gas_supply, :inlet_valve, :gas_switch]

  memory.record_visit(:inlet_valve, :sound)
  memory.record_visit(:gas_supply, :mended)
  expect parts(check_first(memory)) == [:gas_supply, :gas_switch, :inlet_valve]

  memory.record_failure(Start {}, :no_gas, 5)
  expect parts(check_first(memory)) == [:gas_switch, :gas_supply, :inlet_valve]

  memory.record_visit(:gas_switch, :sound)
  expect parts(check_first(memory)) == [:gas_supply, :inlet_valve, :gas_switch]
}

test "a mended part that has heated isn't tried, even once that start has left the ring" {
  var memory = Memory.new()
  memory.record_visit(:air_switch, :mended)
  memory.record_success(Start {})
  for _ in 0..20 {
    memory.record_failure(Start {}, :no_air, 5)
    expect parts(check_first(memory)) == [:air_switch, :flue]
  }
}

test "a poor reading is worth a look only if it was taken after the part's record" {
  slow = Start { light_ticks: 24 }
  var memory = Memory.new()
  memory.record_success(slow)
  memory.record_visit(:igniter, each(:mended, :sound))
  expect worth_a_look(memory).is_empty()

  // This one doesn't get as far as lighting, so the old reading is still the latest.
  memory.record_failure(Start {}, :no_air, 5)
  expect worth_a_look(memory).is_empty()

  memory.record_success(slow)
  expect parts(worth_a_look(memory)).has(:igniter)
}

test "a failure that comes back after a record is worth a look, with the older clues" {
  var memory = Memory.new()
  memory.record_success(Start { fan_ticks: 30 })
  memory.record_failure(Start {}, :no_fan, 5)
  memory.record_visit(:fan, :mended)
  memory.record_failure(Start {}, :air_wont_open, 5)
  expect worth_a_look(memory).is_empty()

  memory.record_failure(Start {}, :no_fan, 5)
  memory.record_failure(Start {}, :air_wont_open, 5)
  expect worth_a_look(memory).map(finding => finding.clues)
    == [[:failure(:no_fan), :reading(:fan, 30)]]
}

// The model keeps the whole history, and works everything out from that.

fn model_reads_poorly(start: Start, part: Part) -> Bool {
  match part {
    :fan => start.fan_ticks is some(ticks) and ticks > 25
    :flue => start.air_ticks is some(ticks) and ticks > 15
    :gas_supply => start.gas_ticks is some(ticks) and ticks > 5
    :igniter => start.light_ticks is some(ticks) and ticks > 10
    :flame_rod => start.flame is some(current) and current < 25
    :rod_seal => start.leakage is some(current) and current > 5
    else => false
  }
}

// The part's record, if it has one, and every start since then, newest first.
fn model_record(history: [Change], part: Part) -> (Outcome, List<Start>)? {
  var since = List<Start>()
  for change in history.reversed() {
    match change {
      :heat(start) => since.push(Start { ..start, failure: none })
      :failed(start, failure) => since.push(Start { ..start, failure })
      :record(recorded, outcome) if recorded == part => {
        if since.count(start => start.failure is none) >= 8 { return none }
        if outcome == :sound and since.any(start => model_reads_poorly(start, part)) { return none }
        return (try outcome, since)
      }
      else => {}
    }
  }

  none
}

fn model_state(history: [Change], part: Part) -> Text? {
  (outcome, since) = try model_record(history, part)
  if outcome == :sound { return "sound" }
  if since.is_empty() { return "mended, no start since" }
  if since.all(start => start.failure is not none) { return "mended, but still failing" }
  "mended, and has heated"
}

fn model_is_tried(history: [Change], part: Part) -> Bool {
  model_state(history, part) is some("sound" | "mended, but still failing")
}

fn model_is_worth_a_look(history: [Change], finding: Finding) -> Bool {
  (_, since) = model_record(history, finding.part) else return true
  finding.clues.any(clue => since.any(start => match clue {
    :failure(failure) => start.failure == failure
    :reading(measure, value) => measure.of_start(start) == value
  }))
}

// The last eight starts, newest first, without their marks for a lockout.
fn model_starts(history: [Change]) -> List<Start> {
  all_starts = history.reversed().filter_map(change => match change {
    :heat(start) => Start { ..start, failure: none, locked_out: false }
    :failed(start, failure) => Start { ..start, failure, locked_out: false }
    else => none
  })

  copy all_starts.first_items(8)
}

fn check_with_model(memory: Memory, history: [Change]) {
  recorded = Part.all.filter(part => model_state(history, part) is not none).sorted_by(part => {
    history.reversed().find_where(change => change is :record(other, _) and other == part)
      else panic("it has a record")
  })

  expect memory.visits.newest_first().map(visit => visit.part) == recorded
  for visit in memory.visits.newest_first() {
    expect model_state(history, visit.part) == "{visit.state().text}"
  }

  starts = memory.starts.newest_first()
  expect starts.map(start => Start { ..start, locked_out: false }) == model_starts(history)

  findings = diagnose(starts)
  expect check_first(memory)
    == findings
      .filter(finding => finding.explains_latest(starts))
      .sorted_by(finding => model_is_tried(history, finding.part))
  expect worth_a_look(memory) == findings.filter(finding => {
    not finding.explains_latest(starts) and model_is_worth_a_look(history, finding)
  })
}

// The model knows of nothing before these changes.
fn follow_with_model(edit memory: Memory, changes: [(Change, Repeats)]) {
  var history = List<Change>()
  for (change, repeats) in changes {
    for _ in 0..repeats {
      apply(edit memory, change)
      history.push(change)
    }

    check_with_model(memory, history)
  }
}

test "the records and both lists agree with a model" (changes: List<(Change, Repeats)>) {
  var memory = Memory.new()
  follow_with_model(edit memory, changes)
}

test "any start ends the records that the model says, and no others" (start: Start) {
  outcome = each(Outcome.all)
  var changes: List<(Change, Repeats)> = Part.all.map(part => (Change.record(part, outcome), 1))
  changes.push((each(Change.heat(start), Change.failed(start, :no_fan)), 1))
  var memory = Memory.new()
  follow_with_model(edit memory, changes)
}

test "once a boiler is cleared, only later starts and visits count" (
  earlier: Memory,
  changes: List<(Change, Repeats)>,
) {
  var memory = copy earlier
  memory.clear_history()
  check_with_model(memory, [])
  follow_with_model(edit memory, changes)
}
