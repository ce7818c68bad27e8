// A slow, plain version of a change and of a run's demand, written from SPEC.md, README.md and
// NOTES.md. It uses none of the server's code. It doesn't round, so it checks how far the server's
// figures are from the true ones.
import ./posted { Posted, Run }

pub data Progress { received: Int = 0, expected: Int = 0, incomplete_cities: List<Text> = [] }

pub fn progress_of(posted: Posted, run: Run) -> Progress {
  var progress = Progress {}
  for city, _ in posted.region.populations {
    for day in run.first_day..=run.last_day {
      for member in 0..run.members {
        progress.expected += 1
        if posted.cell(run, city, day, member) is none {
          progress.incomplete_cities.push_unique(city)
        } else {
          progress.received += 1
        }
      }
    }
  }

  progress
}

fn mean_degree_days(base: Int, temperatures: [Int]) -> F64 {
  if temperatures.is_empty() { return 0.0 }
  temperatures.sum(it => max(F64(base - it) / 100.0, 0.0)) / F64(temperatures.size)
}

// The run that a change to `to` is from by default.
pub fn default_from(posted: Posted, to: Run) -> Run? {
  earlier = posted.runs.filter(run => run.issued() < to.issued())
  earlier.filter(run => posted.is_complete(run)).last() else earlier.last()
}

pub data Day { day: Int, part: Text, population: Int, before: F64, after: F64 }

pub fn compared_days(posted: Posted, earlier: Run, later: Run) -> List<Day> {
  is_partial = not posted.is_complete(earlier) or not posted.is_complete(later)
  var days = List<Day>()
  for day in 1..=31 {
    part = if day < later.first_day {
      "observed"
    } else if not earlier.covers(day) {
      "newly_covered"
    } else {
      "revised"
    }

    var population = 0, before = 0.0, after = 0.0
    for city, people in posted.region.populations {
      var was = List<Int>(), now = List<Int>()
      for member in 0..max(earlier.members, later.members) {
        (old_cell, new_cell) =
          (posted.cell(earlier, city, day, member), posted.cell(later, city, day, member))
        if is_partial and (old_cell is none or new_cell is none) { continue }
        if old_cell is some(temperature) { was.push(temperature) }
        if new_cell is some(temperature) { now.push(temperature) }
      }

      if part == "observed"
          and not was.is_empty()
          and posted.observed.get((city, day)) is some(actual) {
        now.push(actual)
      }

      if now.is_empty() { continue }
      population += people
      before += F64(people) * mean_degree_days(posted.region.base, was)
      after += F64(people) * mean_degree_days(posted.region.base, now)
    }

    if population == 0 { continue }
    days.push(Day {
      day,
      part,
      population,
      before: before / F64(population),
      after: after / F64(population),
    })
  }

  days
}

// The days of either run that aren't compared, each with the reason.
pub fn left_out(posted: Posted, earlier: Run, later: Run) -> List<(Int, Text)> {
  compared = compared_days(posted, earlier, later).map(it => it.day)
  var days = List<(Int, Text)>()
  for day in 1..=31 {
    if compared.has(day) or not (earlier.covers(day) or later.covers(day)) { continue }
    reason = if day > later.last_day {
      "beyond_later_run"
    } else if posted.is_complete(earlier) and posted.is_complete(later) {
      "awaiting_observations"
    } else {
      "run_incomplete"
    }

    days.push((day, reason))
  }

  days
}

// Whether a temperature or an observation that the change needs is still to come.
pub fn is_provisional(posted: Posted, earlier: Run, later: Run) -> Bool {
  for day in earlier.first_day..=earlier.last_day {
    for city, _ in posted.region.populations {
      if day < later.first_day and not posted.observed.has((city, day)) { return true }
    }
  }

  not posted.is_complete(earlier) or not posted.is_complete(later)
}

// Returns the population that has a temperature for the day, and its degree days.
pub fn demand(posted: Posted, run: Run, day: Int) -> (Int, F64)? {
  var population = 0, total = 0.0
  for city, people in posted.region.populations {
    temperatures = posted.members(run, city, day).filter_map(it => it)
    if temperatures.is_empty() { continue }
    population += people
    total += F64(people) * mean_degree_days(posted.region.base, temperatures)
  }

  if population == 0 { none } else { (population, total / F64(population)) }
}
