// What a period's steps have to be, for the claims in steps.stet and period.stet. None of this
// runs, and it's kept apart from the code so that one slip can't change both.
//
// A step is that of the last of `runs`. Nothing about it depends on a later run, or on a limit.
part of steps

spec fn before_last(runs: [Forecast]) -> [Forecast] { runs[..max(runs.size - 1, 0)] }

// The number of runs that are left once the incomplete ones at the end are left off.
pub spec fn complete_end(state: State, region: Region, runs: [Forecast]) -> Int {
  claim 0 <= result <= runs.size
  claim result == 0 or runs[result - 1].is_complete(state, region)
  claim every at in result..runs.size { not runs[at].is_complete(state, region) }

  last = runs.last() else return 0
  if last.is_complete(state, region) { return runs.size }
  complete_end(state, region, before_last(runs))
}

spec fn amount_on(
  date: Date,
  state: State,
  region: Region,
  runs: [Forecast],
  normal: Daily,
) -> Int {
  basis = figure.basis_of(state, region, runs, date)
  if basis.has_figure(state, region) { basis.amount(state, region) } else { normal.units }
}

pub spec fn change_on(
  date: Date,
  state: State,
  region: Region,
  runs: [Forecast],
  normal: Daily,
) -> Int {
  amount_on(date, state, region, runs, normal)
    - amount_on(date, state, region, before_last(runs), normal)
}

pub spec fn part_on(date: Date, state: State, region: Region, runs: [Forecast]) -> Part? {
  last = runs.last() else return none
  was = figure.basis_of(state, region, before_last(runs), date)
  now = figure.basis_of(state, region, runs, date)
  if now.has_figure(state, region) and not was.has_figure(state, region) { return :newly_covered }
  if last.run.first_day <= date <= last.run.last_day { return :revised }
  if now.is_past and not was.is_past and now.observed_population(state, region) > 0 {
    return :observed
  }

  none
}

pub spec fn Move.is_of(
  self,
  state: State,
  region: Region,
  runs: [Forecast],
  normal: Daily,
) -> Bool {
  @day.is_as_of(state, region, runs)
    and @part == part_on(@day.date, state, region, runs)
    and @change.units == change_on(@day.date, state, region, runs, normal)
}

spec fn moved_on(
  dates: [Date],
  part: Part,
  state: State,
  region: Region,
  runs: [Forecast],
  normal: Daily,
) -> Int {
  dates.sum(date => {
    if part_on(date, state, region, runs) == part {
      change_on(date, state, region, runs, normal)
    } else {
      0
    }
  })
}

spec fn Step.is_of(
  self,
  state: State,
  region: Region,
  runs: [Forecast],
  dates: [Date],
  normal: Daily,
) -> Bool {
  last = runs.last() else return false
  @issued == last.issued
    and @totals.before.units
      == dates.sum(date => amount_on(date, state, region, before_last(runs), normal))
    and @totals.after.units == dates.sum(date => amount_on(date, state, region, runs, normal))
    and @totals.change.units == @totals.after.units - @totals.before.units
    and @totals.parts.revised.units == moved_on(dates, :revised, state, region, runs, normal)
    and @totals.parts.newly_covered.units
      == moved_on(dates, :newly_covered, state, region, runs, normal)
    and @totals.parts.observed.units == moved_on(dates, :observed, state, region, runs, normal)
    and @covered
      == dates.count(date => figure.basis_of(state, region, runs, date).has_figure(state, region))
    and @skipped == runs.size - 1 - complete_end(state, region, before_last(runs))
}

// Whether these are the steps of the last `limit` complete runs, or of all if there are fewer.
pub spec fn are_last_steps(
  found: [Step],
  state: State,
  region: Region,
  runs: [Forecast],
  dates: [Date],
  normal: Daily,
  limit: Int,
) -> Bool {
  last = found.last() else return limit == 0 or runs.is_empty()
  earlier = runs[..complete_end(state, region, before_last(runs))]
  limit > 0
    and last.is_of(state, region, runs, dates, normal)
    and are_last_steps(found[..found.size - 1], state, region, earlier, dates, normal, limit - 1)
}

// Whether nothing goes unexplained, either within a step or between two.
pub spec fn add_up(found: [Step]) -> Bool {
  (every step in found {
    Totals { before, after, change, parts } = step.totals
    change.units == after.units - before.units
      and change.units == parts.revised.units + parts.newly_covered.units + parts.observed.units
  }) and every at in 1..found.size { found[at].totals.before == found[at - 1].totals.after }
}

spec fn moved_in(part: Part, moves: [Move]) -> Int {
  moves.sum(it => if it.part == part { it.change.units } else { 0 })
}

spec fn are_sums_of(sums: Totals, moves: [Move], normal: Daily) -> Bool {
  sums.after.units == moves.sum(it => it.day.amount(normal).units)
    and sums.parts.revised.units == moved_in(:revised, moves)
    and sums.parts.newly_covered.units == moved_in(:newly_covered, moves)
    and sums.parts.observed.units == moved_in(:observed, moves)
    and sums.change.units == sums.after.units - sums.before.units
    and sums.change.units
      == sums.parts.revised.units + sums.parts.newly_covered.units + sums.parts.observed.units
    and if every it in moves { it.part is not none or it.change == 0 } {
      sums.before.units == moves.sum(it => it.day.amount(normal).units - it.change.units)
    }
}

// Whether this is what the next complete run does to that day, whatever the day rested on.
spec fn Move.follows(
  self,
  state: State,
  region: Region,
  before: Day,
  next: Forecast,
  normal: Daily,
) -> Bool {
  @day.date == before.date
    and @change.units == @day.amount(normal).units - before.amount(normal).units
    and (@part is some(:newly_covered)) == (before.figure is none and @day.figure is not none)
    and (@part is some(:revised))
      == (@part is not some(:newly_covered) and next.run.covers(@day.date))
    and (@part is some(:observed))
      == (@part is not some(:newly_covered | :revised)
        and @day.is_past
        and not before.is_past
        and (@day.figure?.observed_population else 0) > 0)
    and every basis: figure.Basis {
      if before.rests_on(state, region, basis)
          and (basis.after(next).is_past or not basis.is_past) {
        @day.rests_on(state, region, basis.after(next))
      }
    }
}

proof fn move_is_right(
  state: State,
  region: Region,
  runs: [Forecast],
  normal: Daily,
  before: Day,
  found: Move,
) {
  require figure.ends_complete(state, region, runs) and not runs.is_empty()
  require before.is_as_of(state, region, runs[..complete_end(state, region, before_last(runs))])
  require found.follows(state, region, before, runs[runs.size - 1], normal)

  claim found.is_of(state, region, runs, normal)
  claim found.part is not none or found.change == 0

  spec earlier = before_last(runs)
  figure.incomplete_runs_count_for_nothing(
    state,
    region,
    earlier,
    complete_end(state, region, earlier),
    before.date,
  )
  figure.no_figure_is_lost(state, region, runs, before.date)
  spec was = figure.basis_of(state, region, earlier, before.date)
  spec now = figure.basis_of(state, region, runs, before.date)
  prove before.rests_on(state, region, was)
  prove now == was.after(runs[runs.size - 1])
  prove found.day.rests_on(state, region, now)
  figure.unobserved_day_stays(state, region, was, now)
}

spec fn are_moves_of(
  moves: [Move],
  state: State,
  region: Region,
  runs: [Forecast],
  normal: Daily,
) -> Bool {
  every it in moves {
    it.is_of(state, region, runs, normal) and (it.part is not none or it.change == 0)
  }
}

proof fn moves_are_right(
  state: State,
  region: Region,
  runs: [Forecast],
  normal: Daily,
  before: [Move],
  moves: [Move],
) {
  require figure.ends_complete(state, region, runs) and not runs.is_empty()
  require every it in before {
    it.day.is_as_of(state, region, runs[..complete_end(state, region, before_last(runs))])
  }

  require moves.size == before.size
  require every i in 0..moves.size {
    moves[i].follows(state, region, before[i].day, runs[runs.size - 1], normal)
  }

  claim are_moves_of(moves, state, region, runs, normal)

  prove every i in 0..moves.size {
    moves[i].is_of(state, region, runs, normal)
      and (moves[i].part is not none or moves[i].change == 0)
  } by {
    move_is_right(state, region, runs, normal, before[i].day, moves[i])
  }
}

proof fn step_is_right(
  state: State,
  region: Region,
  runs: [Forecast],
  dates: [Date],
  normal: Daily,
  moves: [Move],
  step: Step,
) {
  require runs.last() is some(last) and step.issued == last.issued
  require moves.map(it => it.day.date) == dates
  require are_moves_of(moves, state, region, runs, normal)
  require are_sums_of(step.totals, moves, normal)
  require step.covered == moves.count(it => it.day.figure is not none)
  require step.skipped == runs.size - 1 - complete_end(state, region, before_last(runs))

  claim step.is_of(state, region, runs, dates, normal)

  spec earlier = before_last(runs)
  prove every it in moves {
    it.day.amount(normal).units == amount_on(it.day.date, state, region, runs, normal)
  }

  prove moves.sum(it => it.day.amount(normal).units)
    == dates.sum(date => amount_on(date, state, region, runs, normal))
  prove moves.sum(it => it.day.amount(normal).units - it.change.units)
    == dates.sum(date => amount_on(date, state, region, earlier, normal))
  prove step.covered
    == dates.count(date => figure.basis_of(state, region, runs, date).has_figure(state, region))
  prove every part: Part {
    moved_in(part, moves) == moved_on(dates, part, state, region, runs, normal)
  }
}

proof fn each_step_is_of_a_run(
  found: [Step],
  state: State,
  region: Region,
  runs: [Forecast],
  dates: [Date],
  normal: Daily,
  end: Size,
  limit: Int,
  at: Size,
) {
  require end <= runs.size and at < found.size
  require are_last_steps(found, state, region, runs[..end], dates, normal, limit)

  claim any size in 1..=runs.size { found[at].is_of(state, region, runs[..size], dates, normal) }

  if at < found.size - 1 {
    spec earlier = complete_end(state, region, before_last(runs[..end]))
    each_step_is_of_a_run(
      found[..found.size - 1],
      state,
      region,
      runs,
      dates,
      normal,
      earlier,
      limit - 1,
      at,
    )
  }
}

// The steps of one reply, which follows the first `end` of the model's runs.
pub spec data Asked { steps: List<Step>, end: Size, limit: Int }

// A run's step is the same, whatever `to` and `limit` are.
pub proof fn replies_agree(
  state: State,
  region: Region,
  runs: [Forecast],
  dates: [Date],
  normal: Daily,
  a: Asked,
  b: Asked,
  i: Size,
  j: Size,
) {
  require forecast.is_history(state, runs) and a.end <= runs.size and b.end <= runs.size
  require are_last_steps(a.steps, state, region, runs[..a.end], dates, normal, a.limit)
  require are_last_steps(b.steps, state, region, runs[..b.end], dates, normal, b.limit)
  require i < a.steps.size and j < b.steps.size and a.steps[i].issued == b.steps[j].issued

  claim a.steps[i] == b.steps[j]

  each_step_is_of_a_run(a.steps, state, region, runs, dates, normal, a.end, a.limit, i)
  each_step_is_of_a_run(b.steps, state, region, runs, dates, normal, b.end, b.limit, j)
}
