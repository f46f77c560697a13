// Reads a script, which supplies the demand, the faults and the power, and says when time passes.
import ./plant { Fault, Percent }

pub type Step =
  | wait(ticks: Size)
  | demand(is_on: Bool)
  | power(is_on: Bool)
  | button(is_down: Bool)
  | fault(Fault, Percent)  // At 0%, it's fixed.

pub table Problem | message: Str {
  not_utf8        | "the line isn't UTF-8"
  unknown_step    | "expected wait TIME, demand on|off, power on|off, button down|up, fault NAME [N%] or fix NAME"
  bad_time        | "expected a number of ticks, or a time such as 30s, 5m, 2h or 7d"
  too_long        | "the script lasts longer than the clock can count"
  unknown_fault   | "there's no such fault (`boiler faults` lists them)"
  bad_percent     | "expected a degree from 1% to 100%"
  no_degrees      | "that fault has no degrees"
}

pub data BadLine { number: Int, problem: Problem }

// The waits of a script that's accepted add up to a Size.
pub fn parse(source: [u8]) -> List<Step> {
  var steps = List<Step>(), number = 0, length: Size = 0
  for line in source.split('\n') {
    number += 1
    parsed = parse_line(line) catch problem { fail BadLine { number, problem } }
    step = parsed else continue
    if step is :wait(ticks) {
      length = Size.of(length + ticks) else fail BadLine { number, problem: :too_long }
    }

    steps.push(step)
  }

  steps
}

// Returns none for a blank line or a comment.
fn parse_line(line: [u8]) -> Step? {
  text = line.cut('#').0.utf8() else fail Problem.not_utf8
  words = text.words().list()
  if words.is_empty() { return none }
  match words {
    ["wait", time] => :wait(parse_time(time))
    ["demand", "on"] => :demand(true)
    ["demand", "off"] => :demand(false)
    ["power", "on"] => :power(true)
    ["power", "off"] => :power(false)
    ["button", "down"] => :button(true)
    ["button", "up"] => :button(false)
    ["fault", name] => :fault(parse_fault(name), 100)
    ["fault", name, degree] => {
      fault = parse_fault(name)
      if not fault.has_degrees { fail Problem.no_degrees }
      :fault(fault, parse_degree(degree) else fail Problem.bad_percent)
    }
    ["fix", name] => :fault(parse_fault(name), 0)
    else => fail Problem.unknown_step
  }
}

table Unit | suffix: Str | ticks: Int {
  second   | "s"         | 10
  minute   | "m"         | 600
  hour     | "h"         | 36_000
  day      | "d"         | 864_000
  tick     | ""          | 1
}

fn parse_time(word: Str) -> Size {
  for unit in Unit.all {
    digits = word.strip_suffix(unit.suffix) else continue
    if digits.is_empty() or not digits.bytes.all(byte => byte.is_digit()) { break }
    count = digits.parse_digits(10) else fail Problem.too_long
    ticks = count.checked_mul(unit.ticks) else fail Problem.too_long
    return Size.of(ticks) else fail Problem.too_long
  }

  fail Problem.bad_time
}

fn parse_fault(name: Str) -> Fault { Fault.from_name(name) else fail Problem.unknown_fault }

fn parse_degree(word: Str) -> Percent? {
  number = try (try word.strip_suffix("%")).parse_digits(10)
  if number == 0 { none } else { Percent.of(number) }
}
