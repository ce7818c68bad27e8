// What a change has to be, for the claims in change.stet. None of this runs, and it's kept apart
// from the code so that one slip can't change both.
part of change

spec fn moved_in(part: Part, days: [DayChange]) -> Int {
  days.sum(day => if day.part == part { day.change.units } else { 0 })
}

// Whether an analyst who adds up the days of the reply gets its totals.
spec fn add_up_to(days: [DayChange], sums: Totals) -> Bool {
  sums.before.units == days.sum(day => day.before.units)
    and sums.after.units == days.sum(day => day.after.units)
    and sums.change.units == days.sum(day => day.change.units)
    and sums.parts.revised.units == moved_in(:revised, days)
    and sums.parts.newly_covered.units == moved_in(:newly_covered, days)
    and sums.parts.observed.units == moved_in(:observed, days)
}

spec fn times_listed(day: Date, days: [DayChange], left_out: [LeftOut]) -> Int {
  days.count(it => it.day == day) + left_out.count(it => it.day == day)
}

spec fn is_in_either(day: Date, earlier: Run, later: Run) -> Bool {
  earlier.first_day <= day <= earlier.last_day or later.first_day <= day <= later.last_day
}

// What the store has for each of the region's cities on that day.
spec fn stored_on(
  day: Date,
  state: State,
  region: Region,
  earlier: Forecast,
  later: Forecast,
) -> [CityDay] {
  region.cities.map(city => CityDay {
    population: city.population,
    earlier: earlier.stored(state, day, city.name),
    later: later.stored(state, day, city.name),
    observed: state.observations.row((day, city.name)),
  })
}

spec fn DayChange.comparison(self) -> Comparison {
  Comparison { part: @part, population: @population, before: @before, after: @after }
}

// Whether this is what the rules make of the store's rows for that day.
spec fn is_outcome_on(
  outcome: Outcome,
  day: Date,
  are_complete: Bool,
  state: State,
  region: Region,
  earlier: Forecast,
  later: Forecast,
) -> Bool {
  comparison.is_right(
    outcome,
    region.base,
    comparison.part_of(day, earlier.run, later.run),
    are_complete,
    stored_on(day, state, region, earlier, later),
  )
}

pub spec fn have_in_common(
  day: Date,
  state: State,
  region: Region,
  earlier: Forecast,
  later: Forecast,
) -> Bool {
  earlier.run.first_day <= day <= earlier.run.last_day
    and later.run.first_day <= day <= later.run.last_day
    and any city in stored_on(day, state, region, earlier, later) {
      ensemble.shared(city.later, city.earlier).size > 0
    }
}

// Whether the day is listed as it would be in a change while one of the runs is incomplete.
pub spec fn DayChange.is_on_shared(
  self,
  state: State,
  region: Region,
  earlier: Forecast,
  later: Forecast,
) -> Bool {
  is_outcome_on(:compared(@comparison()), @day, false, state, region, earlier, later)
    and @change.units == @after.units - @before.units
}

spec fn awaits_observation(
  day: Date,
  state: State,
  region: Region,
  earlier: Run,
  later: Run,
) -> Bool {
  earlier.first_day <= day <= earlier.last_day
    and day < later.first_day
    and any city in region.cities { state.observations.row((day, city.name)) is none }
}

spec fn falls_short(outcome: Outcome, region: Region) -> Bool {
  match outcome {
    :compared(day) => day.population < region.cities.sum(city => city.population)
    :left_out(reason) => reason is :awaiting_observations
  }
}

// Between complete runs, only a missing observation keeps a city out of a day.
proof fn only_observations_fall_short(
  outcome: Outcome,
  day: Date,
  state: State,
  region: Region,
  earlier: Forecast,
  later: Forecast,
) {
  require later.is_complete(state, region)
  require is_outcome_on(outcome, day, true, state, region, earlier, later)

  claim falls_short(outcome, region)
    == awaits_observation(day, state, region, earlier.run, later.run)

  spec cities = stored_on(day, state, region, earlier, later)
  spec part = comparison.part_of(day, earlier.run, later.run)
  if later.run.first_day <= day <= later.run.last_day {
    prove every city in region.cities {
      ensemble.has_member(later.stored(state, day, city.name), 0)
    }
  }

  comparison.who_is_compared(outcome, region.base, part, cities)
}
