test "the ring keeps the last eight starts, newest first" (starts: List<Start>) {
  var ring = Ring.new()
  for start in starts { ring.push(start) }
  expect ring.newest_first() == starts.last_items(8).reversed()
}

test "the ring goes round more than once" {
  var ring = Ring.new()
  for ticks in 1..=20 { ring.push(Start { fan_ticks: u32(ticks) }) }
  expect ring.newest_first().filter_map(start => start.fan_ticks)
    == [20, 19, 18, 17, 16, 15, 14, 13]
}
