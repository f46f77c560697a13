test "each kind of step is read, and comments and blank lines are skipped" {
  source = """
    # A cold morning.
    demand on
      fault igniter_worn 40%  # It's getting old.

    fault draught
    power off
    power on\r
    button down
    button up
    fix draught
    demand off
    """
  expect parse(source) == [
    :demand(true),
    :fault(:igniter_worn, 40),
    :fault(:draught, 100),
    :power(false),
    :power(true),
    :button(true),
    :button(false),
    :fault(:draught, 0),
    :demand(false),
  ]
  expect parse("").is_empty()
}

test "a time is in ticks unless it has a unit" {
  expect parse("wait 0\nwait 7\nwait 2s\nwait 2m\nwait 2h\nwait 2d")
    == [:wait(0), :wait(7), :wait(20), :wait(1200), :wait(72_000), :wait(1_728_000)]
}

const mistakes: List<(Text, Problem)> = [
  ("demand", :unknown_step),
  ("demand on please", :unknown_step),
  ("wait -1", :bad_time),
  ("wait s", :bad_time),
  ("wait 5ms", :bad_time),
  ("wait 1.5s", :bad_time),
  ("wait 99999999999999999999", :too_long),
  ("wait 9999999999999999d", :too_long),
  ("wait 72057594037927936", :too_long),
  ("fault boiler", :unknown_fault),
  ("fix boiler", :unknown_fault),
  ("fault fan_worn 0%", :bad_percent),
  ("fault fan_worn 101%", :bad_percent),
  ("fault fan_worn 50", :bad_percent),
  ("fault inlet_leak 50%", :no_degrees),
]

test "a mistake is reported with its line" {
  (line, problem) = each(mistakes)
  expect parse("wait 1\n\n{line}\n") fails BadLine { number: 3, problem: found }
    and found == problem
}

test "a changed byte gives a script or a line number, and never a panic" (at: u8, byte: u8) {
  var source = copy "wait 30s\nfault rod_damp 40%\ndemand on".bytes
  source[at % source.size] = byte
  _ = parse(source) catch e { expect 1 <= e.number <= 4 }
}
