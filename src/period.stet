// Follows a region's heating demand over a fixed period from run to run.
part period_rules

import error
import json { Json }
import time { Date }
import ./change { DayChange }
import ./comparison { Part }
import ./degree_days { Daily, DegreeDays }
import ./figure
import ./forecast { Forecast, Progress }
import ./steps { Inputs, Move, Step }

pub data PeriodDay {
  day: Date,
  degree_days: Daily?,  // its figure, or else the normal
  part: Part?,
  change: DegreeDays,
  run: Moment?,  // the time of issue of the forecast in use
  observed_population: Int,
}

// How an incomplete run differs so far from the forecasts in use.
pub data Arriving { run: Progress, days: List<DayChange>, change: DegreeDays }

pub data Period {
  population: Int,
  steps: List<Step>,
  days: List<PeriodDay>,  // as of the last step
  total: DegreeDays?,
  settled: Bool,  // whether every day is over, and uses every city's observation
  arriving: Arriving?,
}

pub Period is Json { writes_null = true }
PeriodDay is Json { writes_null = true }

// The last of the inputs' runs is the one that was asked for.
pub fn report(inputs: Inputs, limit: steps.Limit, now: Moment) -> Period {
  // Apart from `arriving`, the reply depends only on the runs up to the last complete one.
  spec are_stored = inputs.are_stored()
  spec counted = inputs.first_forecasts(inputs.complete_end())
  claim if are_stored { fails == counted.forecasts.is_empty() }
  claim if succeeds {
    result.population == inputs.region.cities.sum(city => city.population)
  }

  claim if succeeds { result.days.map(it => it.day) == inputs.dates }
  claim if succeeds and are_stored {
    steps.are_last_steps(result.steps, counted, limit)
      and steps.add_up(result.steps)
      and every day in result.days { day.is_of(counted) }
  }

  claim if succeeds and are_stored {
    result.steps.last() is some(step) and step.totals.after.units == sum_of(result.days)
  }

  claim if succeeds {
    (result.total is not none) == (every day in result.days { day.degree_days is not none })
      and if result.total is some(total) { total.units == sum_of(result.days) }
  }

  claim if succeeds and inputs.normal is not none { result.total is not none }

  claim if succeeds and are_stored {
    every day in result.days { day.shows_its_source(counted) }
  }

  claim if succeeds and are_stored {
    result.settled == every date in inputs.dates {
      counted.basis_on(date).is_settled(inputs.state, inputs.region) and date < time.date(now)
    }
  }

  // Nobody is told to pay out on a day that isn't over.
  claim if succeeds and result.settled {
    every date in inputs.dates { date.start_of_day() + 24h <= now }
  }

  claim if succeeds and are_stored {
    inputs.forecasts.last() is some(last) and match result.arriving {
      none => last.is_complete(inputs.state, inputs.region)
      some(it) => not last.is_complete(inputs.state, inputs.region)
        and it.run == last.progress(inputs.state, inputs.region)
        and it.is_of(counted, last)
    }
  }

  followed = inputs.to_last_complete()
  if followed.forecasts.is_empty() { fail error.not_found("no run up to that one is complete") }

  trail = steps.follow(followed, limit)
  days = trail.moves.map(move => listed(move, inputs.normal))
  population = inputs.region.population()
  prove if are_stored {
    every day in days { day.is_of(counted) }
  }

  proof settled_is_right(days, counted)
  proof sources_are_shown(days, counted)
  to = inputs.forecasts[inputs.forecasts.size - 1]
  arriving: Arriving? = if followed.forecasts.size == inputs.forecasts.size {
    none
  } else {
    so_far(inputs, to, trail.moves)
  }

  prove if are_stored and arriving is some(it) { it.is_of(counted, to) } by {
    if arriving is some(found) { arriving_is_right(found, counted, trail.moves, to) }
  }

  Period {
    population,
    steps: trail.steps,
    days,
    total: total_of(days),
    settled: days.all(day => day.observed_population == population and day.day < time.date(now)),
    arriving,
  }
}

fn listed(move: Move, normal: Daily?) -> PeriodDay {
  day = move.day
  PeriodDay {
    day: day.date,
    degree_days: day.figure?.degree_days else normal,
    part: move.part,
    change: move.change,
    run: day.figure?.forecast?.issued,
    observed_population: day.figure?.observed_population else 0,
  }
}

fn total_of(days: [PeriodDay]) -> DegreeDays? {
  claim (result is not none) == every day in days { day.degree_days is not none }
  claim if result is some(total) { total.units == sum_of(days) }

  var total: DegreeDays = 0
  for day in days { total += try day.degree_days }
  total
}

fn so_far(inputs: Inputs, arriving: Forecast, moves: [Move]) -> Arriving {
  claim result.run == arriving.progress(inputs.state, inputs.region)
  claim result.compares(inputs, moves, arriving)

  var days = List<DayChange>(), total: DegreeDays = 0
  for move in moves {
    date = move.day.date
    in_use = move.day.figure?.forecast else continue
    if not arriving.run.covers(date) { continue }
    day = change.on_what_is_shared(date, inputs.state, inputs.region, in_use, arriving)
      else continue
    total += day.change
    days.push(day)
  }

  Arriving { run: arriving.progress(inputs.state, inputs.region), days, change: total }
}
