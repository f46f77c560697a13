// The note's lists of parts: the diagnosis, in the light of the visits so far.
import ./diagnosis { Finding, Part, diagnose }
import ./memory { Memory }
import ./starts { Failure, Start }
import ./visits { Visits }

// The parts that can explain the latest start's failure. Those that were tried come last.
pub fn check_first(memory: Memory) -> List<Finding> {
  // Whatever is recorded, no part that can explain the failure is left out.
  claim if memory.starts.get(0) is some(latest) and latest.failure is some(failure) {
    every suspect in diagnosis.suspects(failure) {
      result.any(finding => finding.part == suspect.0)
    }
  }

  // An untried part never comes after a tried one.
  claim every later in 0..result.size {
    every earlier in 0..later {
      if memory.visits.is_tried(result[earlier].part) { memory.visits.is_tried(result[later].part) }
    }
  }

  starts = memory.starts.newest_first()
  findings = diagnose(starts).filter(finding => finding.explains_latest(starts))
  findings.filter(finding => not memory.visits.is_tried(finding.part))
    + findings.filter(finding => memory.visits.is_tried(finding.part))
}

pub fn worth_a_look(memory: Memory) -> List<Finding> {
  starts = memory.starts.newest_first()
  diagnose(starts).filter(finding => {
    not finding.explains_latest(starts) and not is_dealt_with(finding, starts, memory.visits)
  })
}

// An urgent boiler's possible leak, once a later start's failure has taken its place in
// `check_first`. Other starts and the visits have no say in its parts.
pub data DisplacedLeak { cause: Failure, parts: List<Part> }

pub fn displaced_leak(memory: Memory) -> DisplacedLeak? {
  :found(cause) = try memory.leak() else return none
  if memory.starts.get(0)?.failure == cause { return none }
  DisplacedLeak { cause, parts: diagnose([Start { failure: cause }]).map(finding => finding.part) }
}

pub fn DisplacedLeak.part_names(self) -> Text { @parts.map(part => part.name).join(", ") }

// While a boiler is urgent, one list or the other has every part that can explain its leak.
pub proof fn leak_is_always_named(memory: Memory) {
  claim if memory.leak() is some(:found(cause)) {
    every suspect in diagnosis.suspects(cause) {
      if displaced_leak(memory) is some(leak) {
        leak.cause == cause and leak.parts.has(suspect.0)
      } else {
        check_first(memory).any(finding => finding.part == suspect.0)
      }
    }
  }
}

// The part has had a visit, and no start since then points to it.
fn is_dealt_with(finding: Finding, newest_first: [Start], visits: Visits) -> Bool {
  visit = visits.get(finding.part) else return false
  not finding.clues.any(clue => clue.comes_from(newest_first.first_items(visit.recent_starts)))
}

// A boiler that has been cleared has no start or visit to list, and no part to suspect.
pub proof fn nothing_is_listed_once_cleared(memory: Memory) {
  require memory.has_no_history()

  claim memory.starts.newest_first().is_empty() and memory.visits.newest_first().is_empty()
  claim check_first(memory).is_empty() and worth_a_look(memory).is_empty()
}
