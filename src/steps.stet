// Explains how each complete run moved a period's days.
part steps_rules

import time { Date }
import ./comparison { Comparison, Part }
import ./degree_days { Daily, DegreeDays }
import ./figure { Day }
import ./forecast { Forecast }
import ./history
import ./region { Region }
import ./state { State }
import ./totals { Totals }

pub const max_steps = 30

pub type Limit = Int where 1 <= it <= max_steps

// All that a period's steps are worked out from. `forecasts` are the model's, from its first to the
// one that the period is followed up to, so an earlier step's inputs differ only in having fewer.
pub data Inputs {
  state: read State,
  region: read Region,
  forecasts: [Forecast],
  dates: [Date],
  normal: Daily?,
}

pub data Step {
  issued: Moment,
  totals: Totals,
  covered: Int,  // the days with a figure
  skipped: Int,  // the incomplete runs since the step before
}

// A day after a step, and what that step did to it.
pub data Move { day: Day, part: Part? = none, change: DegreeDays = 0 }

// `moves` are those of the last step.
pub data Trail { steps: List<Step>, moves: List<Move> }

// Leaves off any incomplete runs at the end.
pub fn Inputs.to_last_complete(self) -> Inputs {
  claim result.forecasts.size <= @forecasts.size
    and identical(result, @first_forecasts(result.forecasts.size))
  claim if @are_stored() {
    result.forecasts.size == @complete_end() and result.ends_complete()
  }

  last = @forecasts.find_last_where(it => it.check_complete(@state, @region))
  Inputs {
    ..self,
    forecasts: if last is some(at) { @forecasts[..at + 1] } else { @forecasts[..0] },
  }
}

// Works out the last `limit` steps of inputs whose last run is complete. A day with no figure
// counts as the normal, so the step that gives it one moves it by just the difference.
pub fn follow(inputs: Inputs, limit: Size) -> Trail {
  require limit <= max_steps
  decreases limit
  spec ends_complete = inputs.ends_complete()
  claim result.moves.map(it => it.day.date) == inputs.dates
  claim if ends_complete {
    every it in result.moves { inputs.lead_to(it.day) }
  }

  claim if ends_complete and limit > 0 and not inputs.forecasts.is_empty() {
    every it in result.moves { it.is_of(inputs) }
  }

  claim if ends_complete { are_last_steps(result.steps, inputs, limit) }
  claim if ends_complete { add_up(result.steps) }
  claim if result.steps.last() is some(step) {
    step.totals.after.units == result.moves.sum(it => it.day.amount(inputs.normal).units)
  }

  forecasts = inputs.forecasts
  if forecasts.is_empty() or limit == 0 {
    days = figure.as_of(inputs.state, inputs.region, forecasts, inputs.dates)
    return Trail { steps: [], moves: days.map(day => Move { day }) }
  }

  last = forecasts[forecasts.size - 1]
  earlier = Inputs { ..inputs, forecasts: forecasts[..forecasts.size - 1] }.to_last_complete()
  trail = follow(earlier, limit - 1)
  (step, moves) = take_step(inputs, trail.moves, last, forecasts.size - 1 - earlier.forecasts.size)
  prove if ends_complete { are_moves_of(moves, inputs) } by {
    moves_are_right(inputs, trail.moves, moves)
  }

  prove if ends_complete { step.is_of(inputs) } by { step_is_right(inputs, moves, step) }

  Trail { steps: trail.steps + [step], moves }
}

fn take_step(inputs: Inputs, before: [Move], next: Forecast, skipped: Int) -> (Step, List<Move>) {
  claim result.1.size == before.size
  claim every i in 0..before.size { result.1[i].follows(inputs, before[i].day, next) }
  claim result.0.issued == next.issued and result.0.skipped == skipped
  claim result.0.covered == result.1.count(it => it.day.figure is not none)
  claim are_sums_of(result.0.totals, result.1, inputs.normal)
  claim result.1.sum(it => it.day.amount(inputs.normal).units - it.change.units)
    == before.sum(it => it.day.amount(inputs.normal).units)

  moves = before.map(it => move(inputs, it.day, next))
  step = Step {
    issued: next.issued,
    totals: totals_of(moves, inputs.region.population(), inputs.normal),
    covered: moves.count(it => it.day.figure is not none),
    skipped,
  }

  (step, moves)
}

fn move(inputs: Inputs, before: Day, next: Forecast) -> Move {
  claim result.follows(inputs, before, next)

  day = before.after(inputs.state, inputs.region, next)
  uses_observation = day.figure is some(now) and now.observed_population > 0
  part: Part? = if before.figure is none and day.figure is not none {
    :newly_covered
  } else if next.run.covers(day.date) {
    :revised
  } else if day.is_past and not before.is_past and uses_observation {
    :observed
  } else {
    none
  }

  Move { day, part, change: day.amount(inputs.normal) - before.amount(inputs.normal) }
}

// A day with no part counts the same before the step and after it.
fn totals_of(moves: [Move], population: Int, normal: Daily?) -> Totals {
  claim are_sums_of(result, moves, normal)

  var moved = List<Comparison>(), kept: DegreeDays = 0
  for at, it in moves {
    invariant moved.sum(day => day.after.units) + kept.units
      == moves[..at].sum(done => done.day.amount(normal).units)
    invariant moved.sum(day => day.before.units) + kept.units == moves[..at].sum(
      done => done.day.amount(normal).units - if done.part is none { 0 } else { done.change.units }
    )
    invariant totals.moved_in(:revised, moved) == moved_in(:revised, moves[..at])
    invariant totals.moved_in(:newly_covered, moved) == moved_in(:newly_covered, moves[..at])
    invariant totals.moved_in(:observed, moved) == moved_in(:observed, moves[..at])

    after = it.day.amount(normal)
    match it.part {
      some(part) => moved.push(Comparison { part, population, before: after - it.change, after })
      none => kept += after
    }
  }

  sums = totals.of(moved)
  Totals { ..sums, before: sums.before + kept, after: sums.after + kept }
}
