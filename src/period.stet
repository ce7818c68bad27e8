// Follows a region's heating demand over a fixed period from run to run.
import error
import json { Json }
import time { Date }
import ./change { DayChange }
import ./comparison { Part }
import ./degree_days { Daily, DegreeDays }
import ./forecast { Forecast, Progress }
import ./region { Region }
import ./state { State }
import ./steps { Move, Step }

pub data PeriodDay {
  day: Date,
  degree_days: Daily?,
  part: Part?,
  change: DegreeDays,
  run: Moment?,  // the time of issue of the forecast in use
  observed_population: Int,
}

// How an incomplete run differs so far from the forecasts in use.
pub data Arriving { run: Progress, days: List<DayChange>, change: DegreeDays }

pub data Period {
  population: Int,
  steps: List<Step>,
  days: List<PeriodDay>,  // as of the last step
  total: DegreeDays?,
  settled: Bool,  // whether every day uses every city's observation
  arriving: Arriving?,
}

pub Period is Json { writes_null = true }
PeriodDay is Json { writes_null = true }

// `runs` are the model's, from its first to the one that was asked for.
pub fn report(
  state: State,
  region: Region,
  runs: [Forecast],
  dates: [Date],
  limit: steps.Limit,
) -> Period {
  followed = steps.to_last_complete(state, region, runs)
  if followed.is_empty() { fail error.not_found("no run up to that one is complete") }

  trail = steps.follow(state, region, followed, dates, limit)
  days = trail.moves.map(move => listed(move))
  population = region.population()
  to = runs[runs.size - 1]
  Period {
    population,
    steps: trail.steps,
    days,
    total: total_of(days),
    settled: days.all(day => day.observed_population == population),
    arriving: if followed.size == runs.size {
      none
    } else {
      so_far(state, region, to, trail.moves)
    },
  }
}

fn listed(move: Move) -> PeriodDay {
  day = move.day
  PeriodDay {
    day: day.date,
    degree_days: day.figure?.degree_days,
    part: move.part,
    change: move.change,
    run: day.figure?.forecast?.issued,
    observed_population: day.figure?.observed_population else 0,
  }
}

fn total_of(days: [PeriodDay]) -> DegreeDays? {
  var total: DegreeDays = 0
  for day in days { total += try day.degree_days }
  total
}

fn so_far(state: State, region: Region, arriving: Forecast, moves: [Move]) -> Arriving {
  var days = List<DayChange>(), total: DegreeDays = 0
  for move in moves {
    date = move.day.date
    in_use = move.day.figure?.forecast else continue
    if not arriving.run.covers(date) { continue }
    day = change.on_what_is_shared(date, state, region, in_use, arriving) else continue
    total += day.change
    days.push(day)
  }

  Arriving { run: arriving.progress(state, region), days, change: total }
}
