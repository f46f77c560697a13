// Ranks the parts that could explain the starts in the ring.
//
// A failure often fits several parts. The timings decide between them: a part that's wearing out
// slows its own stage before it fails, while a switch that sticks gives no warning.
import ./starts { Failure, Start }

pub table Part  | title: Str {
  fan           | "fan"
  air_switch    | "air pressure switch"
  flue          | "flue (look for a blockage or a draught)"
  gas_supply    | "gas supply (check the meter and its credit)"
  gas_switch    | "gas pressure switch"
  inlet_valve   | "inlet gas valve"
  outlet_valve  | "outlet gas valve"
  igniter       | "igniter"
  flame_rod     | "flame rod"
  rod_seal      | "flame rod seal (dry it, and find the damp)"
  control_board | "control board"
  wiring        | "mains supply or thermostat"
}

// Each failure shares up to 100 points among the parts that can cause it.
pub fn suspects(failure: Failure) -> List<(Part, Int)> {
  claim every suspect in result { min_points <= suspect.1 <= 100 }

  match failure {
    :fan_wont_stop | :no_fan => [(:fan, 90), (:control_board, 10)]
    :air_wont_open | :air_stuck => [(:air_switch, 100)]
    :no_air => [(:air_switch, 55), (:flue, 45)]
    :air_lost => [(:flue, 55), (:air_switch, 45)]
    :wont_vent => [(:gas_switch, 45), (:outlet_valve, 40), (:inlet_valve, 15)]
    :inlet_leak => [(:inlet_valve, 90), (:gas_switch, 10)]
    :wasnt_empty => [(:inlet_valve, 60), (:outlet_valve, 30), (:gas_switch, 10)]
    :no_gas => [(:gas_supply, 50), (:inlet_valve, 30), (:gas_switch, 20)]
    :outlet_leak => [(:outlet_valve, 90), (:gas_switch, 10)]
    :gas_lost => [(:gas_supply, 55), (:inlet_valve, 25), (:gas_switch, 20)]
    :false_flame => [(:control_board, 70), (:inlet_valve, 15), (:outlet_valve, 15)]
    :leakage => [(:rod_seal, 80), (:flame_rod, 20)]
    :no_flame => [(:igniter, 45), (:flue, 15), (:outlet_valve, 10)]
    :faint_flame => [(:flame_rod, 90), (:gas_supply, 10)]
    :flame_lost => [(:flue, 45), (:flame_rod, 35), (:outlet_valve, 20)]
    :cut_short => [(:wiring, 100)]
    :memory_damaged | :circuit_stuck => [(:control_board, 100)]
  }
}

// A reading beyond its limit points to one part. Times are in ticks, and currents in tenths of a
// microamp.
pub table Measure | part: Part  | limit: Int | is_low_bad: Bool {
  fan             | :fan        | 25         | false
  air             | :flue       | 15         | false
  gas             | :gas_supply | 5          | false
  light           | :igniter    | 10         | false
  flame           | :flame_rod  | 25         | true
  leakage         | :rod_seal   | 5          | false
}

pub fn Measure.of_start(self, start: Start) -> Int? {
  match self {
    :fan => Int(try start.fan_ticks)
    :air => Int(try start.air_ticks)
    :gas => Int(try start.gas_ticks)
    :light => Int(try start.light_ticks)
    :flame => Int(try start.flame)
    :leakage => Int(try start.leakage)
  }
}

pub fn Measure.is_poor(self, value: Int) -> Bool {
  if @is_low_bad { value < @limit } else { value > @limit }
}

pub fn Part.reads_poorly(self, start: Start) -> Bool {
  Measure.all.any(measure => {
    measure.part == self and measure.of_start(start) is some(value) and measure.is_poor(value)
  })
}

const poor_reading_points = 25
const min_points = 10

pub type Clue = failure(Failure) | reading(Measure, value: Int)
pub data Finding { part: Part, points: Int = 0, clues: List<Clue> = [] }

pub fn Finding.explains_latest(self, newest_first: [Start]) -> Bool {
  latest = newest_first.first() else return false
  latest.failure is some(failure) and @clues.has(:failure(failure))
}

// A clue comes from the latest start that has its failure, or that has its kind of reading. So this
// needs all of the starts since some moment.
pub fn Clue.comes_from(self, latest_starts: [Start]) -> Bool {
  match self {
    :failure(failure) => latest_starts.any(start => start.failure == failure)
    :reading(measure, _) => latest_starts.any(start => measure.of_start(start) is not none)
  }
}

type Tally { findings: Map<Part, Finding> = Map() }
  claim every part, finding in @findings { finding.part == part and finding.points >= 0 }

// The part has the failure among its clues, and enough points to be listed.
spec fn Tally.blames(self, part: Part, failure: Failure) -> Bool {
  @findings.get(part) is some(finding)
    and finding.points >= min_points
    and finding.clues.has(:failure(failure))
}

spec fn Tally.keeps_blame(self, earlier: Tally) -> Bool {
  every part: Part, failure: Failure {
    if earlier.blames(part, failure) { @blames(part, failure) }
  }
}

spec fn Tally.explains(self, newest_first: [Start]) -> Bool {
  if newest_first.first() is some(latest) and latest.failure is some(failure) {
    every suspect in suspects(failure) { @blames(suspect.0, failure) }
  }
}

fn Tally.add(edit self, part: Part, points: Int, clue: Clue) {
  proved require points >= 0
  claim @keeps_blame(old self)
  claim if points >= min_points and clue is :failure(failure) { @blames(part, failure) }

  if points == 0 { return }
  edit finding = @findings.get_or_insert(part, Finding { part })
  finding.points += points
  finding.clues.push(clue)
}

// Each kind of failure counts once, since a retry that fails in the same way says nothing new. It
// counts for less with each newer kind, and for much less with each good start since.
fn Tally.add_failures(edit self, newest_first: [Start]) {
  claim @explains(newest_first)
  claim if newest_first.is_empty() { self == old self }

  var percent = 100, counted = Set<Failure>()
  for age, start in newest_first {
    invariant 0 <= percent <= 100
    invariant if age == 0 { percent == 100 and counted.is_empty() } else { @explains(newest_first) }

    match start.failure {
      none => percent /= 2
      some(failure) if counted.has(failure) => {}
      some(failure) => {
        // The boiler has been reset since, and this failure hasn't come back. It may be mended.
        if start.locked_out and age > 0 { percent /= 2 }
        counted.add(failure)
        causes = suspects(failure)
        for index, (part, points) in causes {
          invariant if age == 0 {
            every cause in causes[..index] { @blames(cause.0, failure) }
          } else {
            @explains(newest_first)
          }

          @add(part, points * percent / 100, :failure(failure))
        }

        percent = percent * 3 / 4
      }
    }
  }
}

// Only the latest reading of each kind counts, so a part that has been replaced is cleared.
fn Tally.add_readings(edit self, newest_first: [Start]) {
  claim @keeps_blame(old self)
  claim if newest_first.is_empty() { self == old self }

  for measure in Measure.all {
    readings = newest_first.filter_map(start => measure.of_start(start))
    if readings.first() is some(value) and measure.is_poor(value) {
      @add(measure.part, poor_reading_points, :reading(measure, value))
    }
  }
}

// Returns the likeliest part first. If the latest start failed, the parts that can explain that
// come before any others, and the rest of the ring only sets their order.
pub fn diagnose(newest_first: [Start]) -> List<Finding> {
  claim if newest_first.is_empty() { result.is_empty() }
  claim if newest_first.first() is some(latest) and latest.failure is some(failure) {
    every suspect in suspects(failure) {
      result.any(finding => finding.part == suspect.0 and finding.clues.has(:failure(failure)))
    }
  }

  var tally = Tally {}
  tally.add_failures(newest_first)
  tally.add_readings(newest_first)
  prove tally.explains(newest_first)
  prove every _, finding in tally.findings { tally.findings.values().has(finding) }
  var ranked = tally.findings.values().filter(finding => finding.points >= min_points)
  prove every _, finding in tally.findings {
    if finding.points >= min_points { ranked.has(finding) }
  }

  ranked.sort_by(finding => (not finding.explains_latest(newest_first), -finding.points))
  prove every _, finding in tally.findings {
    if finding.points >= min_points { ranked.has(finding) }
  }

  ranked
}
