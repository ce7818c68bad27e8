// Explains how a region's heating demand changed from one run to a later one.
import json { Json }
import time { Date }
import ./comparison { CityDay, Comparison, Omission, Part }
import ./degree_days { Daily, DegreeDays }
import ./forecast { Forecast, Progress }
import ./region { Region }
import ./state { State }
import ./totals { Totals }

pub data DayChange {
  day: Date,
  part: Part,
  population: Int,
  before: Daily,
  after: Daily,
  change: DegreeDays,
}

pub data LeftOut { day: Date, reason: Omission }

pub data Change is Json {
  from: Progress,
  to: Progress,
  provisional: Bool,  // whether temperatures or observations are still to come
  population: Int,
  totals: Totals,
  days: List<DayChange>,
  left_out: List<LeftOut>,
}

pub fn report(state: State, region: Region, earlier: Forecast, later: Forecast) -> Change {
  from = earlier.progress(state, region)
  to = later.progress(state, region)
  are_complete = from.complete and to.complete

  var days = List<DayChange>(), left_out = List<LeftOut>(), comparisons = List<Comparison>()
  for day in days_of_either(earlier, later) {
    cities = region.cities.map(city => CityDay {
      population: city.population,
      earlier: earlier.ensemble(state, day, city.name),
      later: later.ensemble(state, day, city.name),
      observed: state.observations.get((day, city.name)),
    })

    match comparison.compare_day(
      region.base,
      comparison.part_of(day, earlier.run, later.run),
      are_complete,
      cities,
    ) {
      :compared(found) => {
        Comparison { part, population, before, after } = found
        days.push(DayChange { day, part, population, before, after, change: after - before })
        comparisons.push(found)
      }
      :left_out(reason) => left_out.push(LeftOut { day, reason })
    }
  }

  population = region.population()
  provisional = not are_complete
    or days.any(day => day.population < population)
    or left_out.any(day => day.reason is :awaiting_observations)

  Change { from, to, provisional, population, totals: totals.of(comparisons), days, left_out }
}

fn days_of_either(earlier: Forecast, later: Forecast) -> List<Date> {
  (earlier.run.days() + later.run.days().filter(day => not earlier.run.covers(day))).sorted()
}
