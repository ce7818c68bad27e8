// Follows a region's heating demand over a fixed period from run to run.
import error
import json { Json }
import time { Date }
import ./degree_days { Daily, DegreeDays }
import ./figure { Day }
import ./forecast { Forecast }
import ./region { Region }
import ./state { State }

// `run` is the time of issue of the forecast in use.
pub data PeriodDay { day: Date, degree_days: Daily?, run: Moment?, observed_population: Int }

pub data Period {
  population: Int,
  days: List<PeriodDay>,
  total: DegreeDays?,
  settled: Bool,  // whether every day uses every city's observation
}

pub Period is Json { writes_null = true }
PeriodDay is Json { writes_null = true }

// `runs` are the model's, from its first to the one that was asked for.
pub fn report(state: State, region: Region, runs: [Forecast], dates: [Date]) -> Period {
  last = runs.find_last_where(it => it.has_arrived(state, region))
    else fail error.not_found("no run up to that one is complete")
  days = figure.as_of(state, region, runs[..last + 1], dates).map(day => listed(day))
  population = region.population()
  Period {
    population,
    days,
    total: total_of(days),
    settled: days.all(day => day.observed_population == population),
  }
}

fn listed(day: Day) -> PeriodDay {
  PeriodDay {
    day: day.date,
    degree_days: day.figure?.degree_days,
    run: day.figure?.forecast?.issued,
    observed_population: day.figure?.observed_population else 0,
  }
}

fn total_of(days: [PeriodDay]) -> DegreeDays? {
  var total: DegreeDays = 0
  for day in days { total += try day.degree_days }
  total
}
