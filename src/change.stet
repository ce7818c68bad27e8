// Explains how a region's heating demand changed from one run to a later one.
part change_rules

import json { Json }
import time { Date }
import ./comparison { CityDay, Comparison, Omission, Outcome, Part }
import ./degree_days { Daily, DegreeDays }
import ./ensemble
import ./forecast { Forecast, Progress }
import ./region { Region }
import ./run { Run }
import ./state { State }
import ./totals { Totals }

pub data DayChange {
  day: Date,
  part: Part,
  population: Int,
  before: Daily,
  after: Daily,
  change: DegreeDays,
}

pub data LeftOut { day: Date, reason: Omission }

pub data Change is Json {
  from: Progress,
  to: Progress,
  provisional: Bool,  // whether temperatures or observations are still to come
  population: Int,
  totals: Totals,
  days: List<DayChange>,
  left_out: List<LeftOut>,
}

pub fn report(state: State, region: Region, earlier: Forecast, later: Forecast) -> Change {
  claim add_up_to(result.days, result.totals)
  claim every day in result.days { day.change == day.after - day.before }
  claim result.totals.change == result.totals.after - result.totals.before
  claim result.totals.change
    == result.totals.parts.revised
      + result.totals.parts.newly_covered
      + result.totals.parts.observed

  // Each day of either run is listed just once, and no other day is.
  claim every day: Date {
    times_listed(day, result.days, result.left_out)
      == Int(is_in_either(day, earlier.run, later.run))
  }

  // Each run is called complete just if it is, and each day is compared or left out accordingly.
  spec are_stored = earlier.is_from(state) and later.is_from(state)
  spec called_complete = result.from.complete and result.to.complete
  claim result.from == earlier.progress(state, region)
    and result.to == later.progress(state, region)
  claim result.from.issued == earlier.issued and result.to.issued == later.issued
  claim if are_stored {
    result.from.complete == earlier.is_complete(state, region)
      and result.to.complete == later.is_complete(state, region)
  }

  claim every it in result.days {
    is_outcome_on(
      :compared(it.comparison()),
      it.day,
      called_complete,
      state,
      region,
      earlier,
      later,
    )
  }

  claim every it in result.left_out {
    is_outcome_on(:left_out(it.reason), it.day, called_complete, state, region, earlier, later)
  }

  // What hasn't arrived never looks like a change in the weather.
  claim if not called_complete {
    result.provisional and result.totals.change == result.totals.parts.revised
  }

  claim if not called_complete and every day: Date {
    comparison.runs_agree(stored_on(day, state, region, earlier, later))
  } {
    result.totals.change == 0
  }

  // A change is called final just if nothing that it needs is still to come.
  claim if are_stored and called_complete {
    result.provisional == any day: Date {
      awaits_observation(day, state, region, earlier.run, later.run)
    }
  }

  from = earlier.progress(state, region)
  to = later.progress(state, region)
  are_complete = from.complete and to.complete

  var days = List<DayChange>(), left_out = List<LeftOut>(), comparisons = List<Comparison>()
  dates = days_of_either(earlier, later)
  for at, day in dates {
    invariant comparisons == days.map(it => it.comparison())
    invariant every listed in days { listed.change == listed.after - listed.before }
    invariant every date: Date {
      times_listed(date, days, left_out) == dates[..at].count(it => it == date)
    }

    invariant every it in days {
      is_outcome_on(:compared(it.comparison()), it.day, are_complete, state, region, earlier, later)
    }

    invariant every it in left_out {
      is_outcome_on(:left_out(it.reason), it.day, are_complete, state, region, earlier, later)
    }

    invariant if not are_complete {
      every it in days { it.part is :revised }
    }

    invariant if not are_complete and every date: Date {
      comparison.runs_agree(stored_on(date, state, region, earlier, later))
    } {
      every it in days { it.before == it.after }
    }

    invariant if are_complete and are_stored {
      (days.any(it => it.population < region.cities.sum(city => city.population))
          or left_out.any(it => it.reason is :awaiting_observations))
        == dates[..at].any(date => awaits_observation(date, state, region, earlier.run, later.run))
    }

    match compare_on(day, are_complete, state, region, earlier, later) {
      :compared(found) => {
        Comparison { part, population, before, after } = found
        days.push(DayChange { day, part, population, before, after, change: after - before })
        comparisons.push(found)
      }
      :left_out(reason) => left_out.push(LeftOut { day, reason })
    }
  }

  population = region.population()
  provisional = not are_complete
    or days.any(day => day.population < population)
    or left_out.any(day => day.reason is :awaiting_observations)

  Change { from, to, provisional, population, totals: totals.of(comparisons), days, left_out }
}

// Compares one day on just what both runs contain. Returns none if they have nothing in common.
pub fn on_what_is_shared(
  day: Date,
  state: State,
  region: Region,
  earlier: Forecast,
  later: Forecast,
) -> DayChange? {
  claim (result is not none) == have_in_common(day, state, region, earlier, later)
  claim if result is some(it) {
    it.day == day and it.is_on_shared(state, region, earlier, later)
  }

  // What hasn't arrived never looks like a change in the weather.
  claim if result is some(it)
      and comparison.runs_agree(stored_on(day, state, region, earlier, later)) {
    it.change == 0
  }

  :compared(found) = compare_on(day, false, state, region, earlier, later) else return none
  Comparison { part, population, before, after } = found
  DayChange { day, part, population, before, after, change: after - before }
}

fn compare_on(
  day: Date,
  are_complete: Bool,
  state: State,
  region: Region,
  earlier: Forecast,
  later: Forecast,
) -> Outcome {
  claim is_outcome_on(result, day, are_complete, state, region, earlier, later)
  claim if not are_complete
      and result is :compared(found)
      and comparison.runs_agree(stored_on(day, state, region, earlier, later)) {
    found.before == found.after
  }

  claim if are_complete and later.is_complete(state, region) {
    falls_short(result, region) == awaits_observation(day, state, region, earlier.run, later.run)
  } by {
    only_observations_fall_short(result, day, state, region, earlier, later)
  }

  cities = region.cities.map(city => CityDay {
    population: city.population,
    earlier: earlier.ensemble(state, day, city.name),
    later: later.ensemble(state, day, city.name),
    observed: state.observations.get((day, city.name)),
  })

  prove cities == stored_on(day, state, region, earlier, later)
  part = comparison.part_of(day, earlier.run, later.run)
  comparison.compare_day(region.base, part, are_complete, cities)
}

fn days_of_either(earlier: Forecast, later: Forecast) -> List<Date> {
  claim every day: Date {
    result.count(it => it == day) == Int(is_in_either(day, earlier.run, later.run))
  }

  (first, second) = (earlier.run.days(), later.run.days())
  added = second.filter(day => not earlier.run.covers(day))
  prove every day: Date { first.count(it => it == day) == Int(earlier.run.covers(day)) }
  prove every day: Date { second.count(it => it == day) == Int(later.run.covers(day)) }
  prove every day: Date {
    added.count(it => it == day)
      == if earlier.run.covers(day) { 0 } else { second.count(it => it == day) }
  }

  both = first + added
  prove every day: Date {
    both.count(it => it == day) == Int(is_in_either(day, earlier.run, later.run))
  }

  both.sorted()
}
