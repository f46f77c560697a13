test "a new record replaces the part's old one, begins afresh and is the newest" {
  var visits = Visits.new()
  visits.record(:fan, :mended)
  visits.record(:flue, :sound)
  visits.count_start(Start {})
  visits.record(:fan, :sound)
  expect visits.newest_first() == [
    Visit { part: :fan, outcome: :sound },
    Visit { part: :flue, outcome: :sound, recent_starts: 1, good_starts: 1 },
  ]
}

test "every part can have a record at once, and forgetting one leaves the others" {
  var visits = Visits.new()
  for part in Part.all { visits.record(part, :mended) }
  expect visits.newest_first().map(visit => visit.part) == Part.all.reversed()

  forgotten = each(Part.all)
  for _ in 0..2 {
    visits.record(forgotten, none)
    expect visits.newest_first().map(visit => visit.part)
      == Part.all.reversed().filter(part => part != forgotten)
  }
}

test "a record ends at the eighth good start, however many fail in between" {
  var visits = Visits.new()
  visits.record(:igniter, each(Outcome.all))
  for _ in 0..8 {
    for _ in 0..300 { visits.count_start(Start { failure: :no_flame }) }
    expect visits.newest_first().size == 1
    visits.count_start(Start {})
  }

  expect visits == Visits.new()
}
