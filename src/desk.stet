// Lists the repairs desk's jobs, the most pressing first.
import ./advice { DisplacedLeak }
import ./memory { Memory }

// It has no memory if its folder can't be read.
pub data Flat { folder: Text, memory: Memory? }

// Jobs are listed in this order.
table State  | text: Str {
  urgent     | "URGENT"
  unreadable | "unreadable"
  no_heat    | "no heat"
  failing    | "failing"
  watch      | "watch"
  ok         | "ok"
}

data Job { folder: Text, state: State, next_step: Text? = none, leak: DisplacedLeak? = none }

pub fn write(flats: [Flat]) -> Text { jobs(flats).map(job => job.line()).join("") }

fn jobs(flats: [Flat]) -> List<Job> {
  // Each flat has one job, and no urgent one is below one that isn't.
  claim is_permutation(result, flats.map(flat => flat.job()))
  claim every below in 0..result.size {
    every above in 0..below {
      if result[below].state == :urgent { result[above].state == :urgent }
    }
  }

  flats.map(flat => flat.job()).sorted_by(job => Int(job.state))
}

fn Flat.job(self) -> Job {
  claim result.folder == @folder
  claim (result.state == :urgent) == (@memory is some(known) and known.is_urgent())

  memory = @memory else return Job { folder: @folder, state: :unreadable }
  if trouble(memory) is some(state) {
    return Job {
      folder: @folder,
      state,
      next_step: repair(memory),
      leak: advice.displaced_leak(memory),
    }
  }

  match advice.worth_a_look(memory).first() {
    some(finding) => Job { folder: @folder, state: :watch, next_step: "check {finding.part.name}" }
    none => Job { folder: @folder, state: :ok }
  }
}

fn trouble(memory: Memory) -> State? {
  if memory.is_urgent() { return :urgent }
  if memory.is_locked() { return :no_heat }
  latest = try memory.starts.get(0)
  if latest.failure is none { none } else { :failing }
}

fn repair(memory: Memory) -> Text? {
  parts = advice.check_first(memory).map(finding => finding.part)
  if parts.any(part => memory.visits.get(part) is some(visit) and visit.state() == :untested) {
    return "try a start"
  }

  first = try parts.first()
  "{if memory.visits.is_tried(first) { "recheck" } else { "check" }} {first.name}"
}

fn Job.line(self) -> Text {
  ending = if @next_step is some(step) { ", {step}" } else { "" }
  warning = if @leak is some(leak) { " (possible leak: {leak.part_names()})" } else { "" }
  "{@folder}: {@state.text}{ending}{warning}\n"
}
