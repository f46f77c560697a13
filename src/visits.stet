// What the repairs desk has recorded of each part, and how the boiler has started since.
import bytes { Bytes }
import ./diagnosis { Part }
import ./starts { Start, ring_size }

const max_good_starts = 8  // A record ends at this many.

pub type Outcome = mended | sound

type RecentStarts = Int where 0 <= it <= ring_size
type GoodStarts = Int where 0 <= it < max_good_starts

pub data Visit {
  part: Part,
  outcome: Outcome,
  recent_starts: RecentStarts = 0,  // How many of the starts in the ring came after it.
  good_starts: GoodStarts = 0,      // All the good ones since, even those that have left the ring.
}

pub table State | is_tried: Bool | text: Str {
  sound         | true           | "sound"
  untested      | false          | "mended, no start since"
  failing       | true           | "mended, but still failing"
  heated        | false          | "mended, and has heated"
}

pub fn Visit.state(self) -> State {
  if @outcome == :sound { return :sound }
  if @recent_starts == 0 { :untested } else if @good_starts == 0 { :failing } else { :heated }
}

fn Visit.after_start(self, start: Start) -> Visit? {
  if @outcome == :sound and @part.reads_poorly(start) { return none }
  good_starts = try GoodStarts.of(@good_starts + if start.failure is none { 1 } else { 0 })
  Visit { ..self, recent_starts: min(@recent_starts + 1, ring_size), good_starts }
}

const part_count = Part.all.size

// The newest comes first, and one that has ended leaves a gap. It's an array since the controller
// counts starts, and has no heap.
pub type Visits { slots: [Visit?; part_count] = [none; part_count] }

pub Visits is Bytes

pub fn Visits.new() -> Visits { Visits {} }

pub fn Visits.newest_first(self) -> List<Visit> { @slots.filter_map(slot => slot) }

pub fn Visits.get(self, part: Part) -> Visit? {
  @newest_first().first_where(visit => visit.part == part)
}

pub spec fn Visits.says_sound(self, part: Part) -> Bool {
  any slot in @slots {
    slot is some(visit) and visit.part == part and visit.outcome == :sound
  }
}

pub fn Visits.is_tried(self, part: Part) -> Bool {
  @get(part) is some(visit) and visit.state().is_tried
}

// Replaces any record of the part. With no outcome, it only forgets that one.
pub fn Visits.record(edit self, part: Part, outcome: Outcome?) {
  var kept = @newest_first().filter(visit => visit.part != part)
  if outcome is some(found) { kept.insert(0, Visit { part, outcome: found }) }
  for index in 0..part_count { @slots[index] = kept.get(index) }
}

pub fn Visits.count_start(edit self, start: Start) {
  for edit slot in @slots {
    if slot is some(visit) { slot = visit.after_start(start) }
  }
}
