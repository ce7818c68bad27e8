// A slow, plain version of the reports, written from SPEC.md and NOTES.md. It uses none of the
// server's code, and doesn't round.

pub data Shape { issued: Text, first_day: Int, last_day: Int, members: Int }

fn Shape.has_day(self, day: Int) -> Bool { @first_day <= day <= @last_day }

pub data Area { base: F64 = 0.0, populations: Map<Text, Int> = Map() }

// A run is known by its time of issue. A cell is a run, a city, a day and a member.
pub data World {
  area: Area = Area {},  // the region that's being reported on
  earlier: Shape,
  later: Shape,
  cells: Map<(Text, Text, Int, Int), F64> = Map(),
  observed: Map<(Text, Int), F64> = Map(),
}

pub data Day { day: Int, part: Text, population: Int, before: F64, after: F64 }

fn World.cell(self, run: Shape, city: Str, day: Int, member: Int) -> F64? {
  @cells.get((run.issued, city, day, member))
}

pub data Progress { received: Int = 0, expected: Int = 0, incomplete_cities: List<Text> = [] }

pub fn World.progress(self, run: Shape) -> Progress {
  var progress = Progress {}
  for city, _ in @area.populations {
    for day in run.first_day..=run.last_day {
      for member in 0..run.members {
        progress.expected += 1
        if @cell(run, city, day, member) is none {
          progress.incomplete_cities.push_unique(city)
        } else {
          progress.received += 1
        }
      }
    }
  }

  progress
}

pub fn World.is_complete(self, run: Shape) -> Bool { @progress(run).incomplete_cities.is_empty() }

pub fn World.population(self) -> Int { @area.populations.values().sum() }

fn World.mean_degree_days(self, temperatures: [F64]) -> F64 {
  if temperatures.is_empty() { return 0.0 }
  temperatures.sum(temperature => max(@area.base - temperature, 0.0)) / F64(temperatures.size)
}

pub fn World.compared_days(self) -> List<Day> {
  is_partial = not @is_complete(@earlier) or not @is_complete(@later)
  var days = List<Day>()
  for day in 1..=31 {
    part = if day < @later.first_day {
      "observed"
    } else if not @earlier.has_day(day) {
      "newly_covered"
    } else {
      "revised"
    }

    var population = 0, before = 0.0, after = 0.0
    for city, people in @area.populations {
      var was = List<F64>(), now = List<F64>()
      for member in 0..max(@earlier.members, @later.members) {
        (old_cell, new_cell) =
          (@cell(@earlier, city, day, member), @cell(@later, city, day, member))
        if is_partial and (old_cell is none or new_cell is none) { continue }
        if old_cell is some(temperature) { was.push(temperature) }
        if new_cell is some(temperature) { now.push(temperature) }
      }

      if part == "observed" and not was.is_empty() and @observed.get((city, day)) is some(actual) {
        now.push(actual)
      }

      if now.is_empty() { continue }
      population += people
      before += F64(people) * @mean_degree_days(was)
      after += F64(people) * @mean_degree_days(now)
    }

    if population == 0 { continue }
    days.push(Day {
      day,
      part,
      population,
      before: before / F64(population),
      after: after / F64(population),
    })
  }

  days
}

// The days of either run that aren't compared, each with the reason.
pub fn World.left_out(self) -> List<(Int, Text)> {
  compared = @compared_days().map(it => it.day)
  var days = List<(Int, Text)>()
  for day in 1..=31 {
    if compared.has(day) or not (@earlier.has_day(day) or @later.has_day(day)) { continue }
    reason = if day > @later.last_day {
      "beyond_later_run"
    } else if @is_complete(@earlier) and @is_complete(@later) {
      "awaiting_observations"
    } else {
      "run_incomplete"
    }

    days.push((day, reason))
  }

  days
}

// Whether a temperature or an observation that the change needs is still to come.
pub fn World.is_provisional(self) -> Bool {
  for day in @earlier.first_day..=@earlier.last_day {
    for city, _ in @area.populations {
      if day < @later.first_day and not @observed.has((city, day)) { return true }
    }
  }

  not @is_complete(@earlier) or not @is_complete(@later)
}

// Returns the population that has a temperature for the day, and its degree days.
pub fn World.demand(self, run: Shape, day: Int) -> (Int, F64)? {
  var population = 0, total = 0.0
  for city, people in @area.populations {
    temperatures = List.filled_by(run.members, it => @cell(run, city, day, it)).filter_map(it => it)
    if temperatures.is_empty() { continue }
    population += people
    total += F64(people) * @mean_degree_days(temperatures)
  }

  if population == 0 { none } else { (population, total / F64(population)) }
}
