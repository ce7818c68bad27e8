// Adds up the days of a change.
import ./comparison { Comparison, Part }
import ./degree_days { DegreeDays }

pub data Parts { revised: DegreeDays = 0, newly_covered: DegreeDays = 0, observed: DegreeDays = 0 }

pub data Totals { before: DegreeDays, after: DegreeDays, change: DegreeDays, parts: Parts }

pub spec fn moved_in(part: Part, days: [Comparison]) -> Int {
  days.sum(day => if day.part == part { day.after.units - day.before.units } else { 0 })
}

// Each day has been rounded already, and nothing is rounded here, so no remainder can arise.
pub fn of(days: [Comparison]) -> Totals {
  claim result.before.units == days.sum(day => day.before.units)
  claim result.after.units == days.sum(day => day.after.units)
  claim result.parts.revised.units == moved_in(:revised, days)
  claim result.parts.newly_covered.units == moved_in(:newly_covered, days)
  claim result.parts.observed.units == moved_in(:observed, days)

  // Nothing is unexplained, and nothing is explained twice.
  claim result.change == result.after - result.before
  claim result.change == result.parts.revised + result.parts.newly_covered + result.parts.observed

  var before: DegreeDays = 0, after: DegreeDays = 0, parts = Parts {}
  for day in days {
    before += day.before
    after += day.after
    match day.part {
      :revised => parts.revised += day.after - day.before
      :newly_covered => parts.newly_covered += day.after - day.before
      :observed => parts.observed += day.after - day.before
    }
  }

  Totals { before, after, change: after - before, parts }
}
