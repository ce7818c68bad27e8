// Explains how each complete run moved a period's days.
import time { Date }
import ./comparison { Comparison, Part }
import ./degree_days { DegreeDays }
import ./figure { Day }
import ./forecast { Forecast }
import ./region { Region }
import ./state { State }
import ./totals { Totals }

pub const max_steps = 30

pub type Limit = Int where 1 <= it <= max_steps

pub data Step {
  issued: Moment,
  totals: Totals,
  covered: Int,  // the days with a figure
  skipped: Int,  // the incomplete runs since the step before
}

// A day after a step, and what that step did to it.
pub data Move { day: Day, part: Part? = none, change: DegreeDays = 0 }

// `moves` are those of the last step.
pub data Trail { steps: List<Step>, moves: List<Move> }

// Leaves off any incomplete runs at the end.
pub fn to_last_complete(state: State, region: Region, runs: [Forecast]) -> [Forecast] {
  last = runs.find_last_where(it => it.has_arrived(state, region)) else return runs[..0]
  runs[..last + 1]
}

// Works out the last `limit` steps of `runs`, whose last is complete.
pub fn follow(state: State, region: Region, runs: [Forecast], dates: [Date], limit: Size) -> Trail {
  require limit <= max_steps
  decreases limit

  if runs.is_empty() or limit == 0 {
    days = figure.as_of(state, region, runs, dates)
    return Trail { steps: [], moves: days.map(day => Move { day }) }
  }

  last = runs[runs.size - 1]
  earlier = to_last_complete(state, region, runs[..runs.size - 1])
  trail = follow(state, region, earlier, dates, limit - 1)
  moves = trail.moves.map(it => move(state, region, it.day, last))
  step = Step {
    issued: last.issued,
    totals: totals_of(moves, region.population()),
    covered: moves.count(it => it.day.figure is not none),
    skipped: runs.size - 1 - earlier.size,
  }

  Trail { steps: trail.steps + [step], moves }
}

fn move(state: State, region: Region, before: Day, next: Forecast) -> Move {
  day = before.after(state, region, next)
  uses_observation = day.figure is some(now) and now.observed_population > 0
  part: Part? = if before.figure is none and day.figure is not none {
    :newly_covered
  } else if next.run.covers(day.date) {
    :revised
  } else if day.is_past and not before.is_past and uses_observation {
    :observed
  } else {
    none
  }

  Move { day, part, change: day.amount() - before.amount() }
}

// A day with no part counts the same before the step and after it.
fn totals_of(moves: [Move], population: Int) -> Totals {
  var moved = List<Comparison>(), kept: DegreeDays = 0
  for it in moves {
    after = it.day.amount()
    match it.part {
      some(part) => moved.push(Comparison { part, population, before: after - it.change, after })
      none => kept += after
    }
  }

  sums = totals.of(moved)
  Totals { ..sums, before: sums.before + kept, after: sums.after + kept }
}
