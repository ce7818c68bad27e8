// Explains how each complete run moved a period's days.
part steps_rules

import time { Date }
import ./comparison { Comparison, Part }
import ./degree_days { Daily, DegreeDays }
import ./figure { Day }
import ./forecast { Forecast }
import ./region { Region }
import ./state { State }
import ./totals { Totals }

pub const max_steps = 30

pub type Limit = Int where 1 <= it <= max_steps

pub data Step {
  issued: Moment,
  totals: Totals,
  covered: Int,  // the days with a figure
  skipped: Int,  // the incomplete runs since the step before
}

// A day after a step, and what that step did to it.
pub data Move { day: Day, part: Part? = none, change: DegreeDays = 0 }

// `moves` are those of the last step.
pub data Trail { steps: List<Step>, moves: List<Move> }

// Leaves off any incomplete runs at the end.
pub fn to_last_complete(state: State, region: Region, runs: [Forecast]) -> [Forecast] {
  claim result.size <= runs.size and result == runs[..result.size]
  claim if forecast.is_history(state, runs) {
    result.size == complete_end(state, region, runs) and figure.ends_complete(state, region, result)
  }

  last = runs.find_last_where(it => it.has_arrived(state, region)) else return runs[..0]
  runs[..last + 1]
}

// Works out the last `limit` steps of `runs`, whose last is complete. A day with no figure counts
// as `normal`, so the step that gives it one moves it by just the difference.
pub fn follow(
  state: State,
  region: Region,
  runs: [Forecast],
  dates: [Date],
  normal: Daily,
  limit: Size,
) -> Trail {
  require limit <= max_steps
  decreases limit
  spec are_stored = figure.ends_complete(state, region, runs)
  claim result.moves.map(it => it.day.date) == dates
  claim if are_stored {
    every it in result.moves { it.day.is_as_of(state, region, runs) }
  }

  claim if are_stored and limit > 0 and not runs.is_empty() {
    every it in result.moves { it.is_of(state, region, runs, normal) }
  }

  claim if are_stored {
    are_last_steps(result.steps, state, region, runs, dates, normal, limit)
  }

  claim if are_stored { add_up(result.steps) }
  claim if result.steps.last() is some(step) {
    step.totals.after.units == result.moves.sum(it => it.day.amount(normal).units)
  }

  if runs.is_empty() or limit == 0 {
    days = figure.as_of(state, region, runs, dates)
    return Trail { steps: [], moves: days.map(day => Move { day }) }
  }

  last = runs[runs.size - 1]
  earlier = to_last_complete(state, region, runs[..runs.size - 1])
  trail = follow(state, region, earlier, dates, normal, limit - 1)
  (step, moves) = take_step(state, region, trail.moves, last, runs.size - 1 - earlier.size, normal)
  prove if are_stored { are_moves_of(moves, state, region, runs, normal) } by {
    moves_are_right(state, region, runs, normal, trail.moves, moves)
  }

  prove if are_stored { step.is_of(state, region, runs, dates, normal) } by {
    step_is_right(state, region, runs, dates, normal, moves, step)
  }

  Trail { steps: trail.steps + [step], moves }
}

fn take_step(
  state: State,
  region: Region,
  before: [Move],
  next: Forecast,
  skipped: Int,
  normal: Daily,
) -> (Step, List<Move>) {
  claim result.1.size == before.size
  claim every i in 0..before.size {
    result.1[i].follows(state, region, before[i].day, next, normal)
  }

  claim result.0.issued == next.issued and result.0.skipped == skipped
  claim result.0.covered == result.1.count(it => it.day.figure is not none)
  claim are_sums_of(result.0.totals, result.1, normal)
  claim result.1.sum(it => it.day.amount(normal).units - it.change.units)
    == before.sum(it => it.day.amount(normal).units)

  moves = before.map(it => move(state, region, it.day, next, normal))
  step = Step {
    issued: next.issued,
    totals: totals_of(moves, region.population(), normal),
    covered: moves.count(it => it.day.figure is not none),
    skipped,
  }

  (step, moves)
}

fn move(state: State, region: Region, before: Day, next: Forecast, normal: Daily) -> Move {
  claim result.follows(state, region, before, next, normal)

  day = before.after(state, region, next)
  uses_observation = day.figure is some(now) and now.observed_population > 0
  part: Part? = if before.figure is none and day.figure is not none {
    :newly_covered
  } else if next.run.covers(day.date) {
    :revised
  } else if day.is_past and not before.is_past and uses_observation {
    :observed
  } else {
    none
  }

  Move { day, part, change: day.amount(normal) - before.amount(normal) }
}

// A day with no part counts the same before the step and after it.
fn totals_of(moves: [Move], population: Int, normal: Daily) -> Totals {
  claim are_sums_of(result, moves, normal)

  var moved = List<Comparison>(), kept: DegreeDays = 0
  for at, it in moves {
    invariant moved.sum(day => day.after.units) + kept.units
      == moves[..at].sum(done => done.day.amount(normal).units)
    invariant moved.sum(day => day.before.units) + kept.units == moves[..at].sum(
      done => done.day.amount(normal).units - if done.part is none { 0 } else { done.change.units }
    )
    invariant totals.moved_in(:revised, moved) == moved_in(:revised, moves[..at])
    invariant totals.moved_in(:newly_covered, moved) == moved_in(:newly_covered, moves[..at])
    invariant totals.moved_in(:observed, moved) == moved_in(:observed, moves[..at])

    after = it.day.amount(normal)
    match it.part {
      some(part) => moved.push(Comparison { part, population, before: after - it.change, after })
      none => kept += after
    }
  }

  sums = totals.of(moved)
  Totals { ..sums, before: sums.before + kept, after: sums.after + kept }
}
