// What a period's steps have to be, for the claims in steps.stet and period.stet. None of this
// runs, and it's kept apart from the code so that one slip can't change both.
//
// A step is that of the last run of its inputs. Nothing about it depends on a later run, or on a
// limit.
part of steps

pub spec fn Inputs.are_stored(self) -> Bool { history.are_stored_in_order(@state, @forecasts) }

pub spec fn Inputs.ends_complete(self) -> Bool { figure.ends_complete(@state, @region, @forecasts) }

pub spec fn Inputs.first_forecasts(self, count: Int) -> Inputs {
  require 0 <= count <= @forecasts.size

  Inputs { ..self, forecasts: @forecasts[..count] }
}

spec fn Inputs.before_last(self) -> Inputs { @first_forecasts(max(@forecasts.size - 1, 0)) }

// The number of runs that are left once the incomplete ones at the end are left off.
pub spec fn Inputs.complete_end(self) -> Int {
  decreases @forecasts.size
  claim 0 <= result <= @forecasts.size
  claim result == 0 or @forecasts[result - 1].is_complete(@state, @region)
  claim every at in result..@forecasts.size { not @forecasts[at].is_complete(@state, @region) }

  last = @forecasts.last() else return 0
  if last.is_complete(@state, @region) { return @forecasts.size }
  @before_last().complete_end()
}

// The inputs of the step before this one.
spec fn Inputs.previous(self) -> Inputs { @first_forecasts(@before_last().complete_end()) }

pub spec fn Inputs.basis_on(self, date: Date) -> figure.Basis {
  figure.basis_of(@state, @region, @forecasts, date)
}

pub spec fn Inputs.has_figure_on(self, date: Date) -> Bool {
  @basis_on(date).has_figure(@state, @region)
}

// Whether the day is just as these inputs make it.
pub spec fn Inputs.lead_to(self, day: Day) -> Bool { day.is_as_of(@state, @region, @forecasts) }

spec fn Inputs.amount_on(self, date: Date) -> Int {
  if @has_figure_on(date) { return @basis_on(date).amount(@state, @region) }
  if @normal is some(normal) { normal.units } else { 0 }
}

pub spec fn Inputs.change_on(self, date: Date) -> Int {
  @amount_on(date) - @before_last().amount_on(date)
}

pub spec fn Inputs.part_on(self, date: Date) -> Part? {
  last = @forecasts.last() else return none
  if @has_figure_on(date) and not @before_last().has_figure_on(date) { return :newly_covered }
  if last.run.first_day <= date <= last.run.last_day { return :revised }
  (was, now) = (@before_last().basis_on(date), @basis_on(date))
  if now.is_past and not was.is_past and now.observed_population(@state, @region) > 0 {
    return :observed
  }

  none
}

spec fn Inputs.change_in(self, part: Part) -> Int {
  @dates.sum(date => if @part_on(date) == part { @change_on(date) } else { 0 })
}

pub spec fn Move.is_of(self, inputs: Inputs) -> Bool {
  inputs.lead_to(@day)
    and @part == inputs.part_on(@day.date)
    and @change.units == inputs.change_on(@day.date)
}

spec fn Step.is_of(self, inputs: Inputs) -> Bool {
  last = inputs.forecasts.last() else return false
  @issued == last.issued
    and @totals.before.units == inputs.dates.sum(date => inputs.before_last().amount_on(date))
    and @totals.after.units == inputs.dates.sum(date => inputs.amount_on(date))
    and @totals.change.units == @totals.after.units - @totals.before.units
    and @totals.parts.revised.units == inputs.change_in(:revised)
    and @totals.parts.newly_covered.units == inputs.change_in(:newly_covered)
    and @totals.parts.observed.units == inputs.change_in(:observed)
    and @covered == inputs.dates.count(date => inputs.has_figure_on(date))
    and @skipped == inputs.forecasts.size - 1 - inputs.before_last().complete_end()
}

// Whether these are the steps of the last `limit` complete runs, or of all if there are fewer.
pub spec fn are_last_steps(found: [Step], inputs: Inputs, limit: Int) -> Bool {
  last = found.last() else return limit == 0 or inputs.forecasts.is_empty()
  limit > 0
    and last.is_of(inputs)
    and are_last_steps(found[..found.size - 1], inputs.previous(), limit - 1)
}

// Whether nothing goes unexplained, either within a step or between two.
pub spec fn add_up(found: [Step]) -> Bool {
  (every step in found {
    Totals { before, after, change, parts } = step.totals
    change.units == after.units - before.units
      and change.units == parts.revised.units + parts.newly_covered.units + parts.observed.units
  }) and every at in 1..found.size { found[at].totals.before == found[at - 1].totals.after }
}

spec fn moved_in(part: Part, moves: [Move]) -> Int {
  moves.sum(it => if it.part == part { it.change.units } else { 0 })
}

spec fn are_sums_of(sums: Totals, moves: [Move], normal: Daily?) -> Bool {
  sums.after.units == moves.sum(it => it.day.amount(normal).units)
    and sums.parts.revised.units == moved_in(:revised, moves)
    and sums.parts.newly_covered.units == moved_in(:newly_covered, moves)
    and sums.parts.observed.units == moved_in(:observed, moves)
    and sums.change.units == sums.after.units - sums.before.units
    and sums.change.units
      == sums.parts.revised.units + sums.parts.newly_covered.units + sums.parts.observed.units
    and if every it in moves { it.part is not none or it.change == 0 } {
      sums.before.units == moves.sum(it => it.day.amount(normal).units - it.change.units)
    }
}

// Whether this is what the next complete run does to that day, whatever the day rested on.
spec fn Move.follows(self, inputs: Inputs, before: Day, next: Forecast) -> Bool {
  @day.date == before.date
    and @change.units == @day.amount(inputs.normal).units - before.amount(inputs.normal).units
    and (@part is some(:newly_covered)) == (before.figure is none and @day.figure is not none)
    and (@part is some(:revised))
      == (@part is not some(:newly_covered) and next.run.covers(@day.date))
    and (@part is some(:observed))
      == (@part is not some(:newly_covered | :revised)
        and @day.is_past
        and not before.is_past
        and (@day.figure?.observed_population else 0) > 0)
    and every basis: figure.Basis {
      if before.rests_on(inputs.state, inputs.region, basis)
          and (basis.after(next).is_past or not basis.is_past) {
        @day.rests_on(inputs.state, inputs.region, basis.after(next))
      }
    }
}

proof fn move_is_right(inputs: Inputs, before: Day, found: Move) {
  require inputs.ends_complete() and not inputs.forecasts.is_empty()
  require inputs.previous().lead_to(before)
  require found.follows(inputs, before, inputs.forecasts[inputs.forecasts.size - 1])

  claim found.is_of(inputs)
  claim found.part is not none or found.change == 0

  spec earlier = inputs.before_last()
  figure.incomplete_runs_count_for_nothing(
    inputs.state,
    inputs.region,
    earlier.forecasts,
    earlier.complete_end(),
    before.date,
  )
  figure.no_figure_is_lost(inputs.state, inputs.region, inputs.forecasts, before.date)
  spec was = earlier.basis_on(before.date)
  spec now = inputs.basis_on(before.date)
  prove before.rests_on(inputs.state, inputs.region, was)
  prove now == was.after(inputs.forecasts[inputs.forecasts.size - 1])
  prove found.day.rests_on(inputs.state, inputs.region, now)
  figure.unobserved_day_stays(inputs.state, inputs.region, was, now)
}

spec fn are_moves_of(moves: [Move], inputs: Inputs) -> Bool {
  every it in moves { it.is_of(inputs) and (it.part is not none or it.change == 0) }
}

proof fn moves_are_right(inputs: Inputs, before: [Move], moves: [Move]) {
  require inputs.ends_complete() and not inputs.forecasts.is_empty()
  require every it in before { inputs.previous().lead_to(it.day) }
  require moves.size == before.size
  require every i in 0..moves.size {
    moves[i].follows(inputs, before[i].day, inputs.forecasts[inputs.forecasts.size - 1])
  }

  claim are_moves_of(moves, inputs)

  prove every i in 0..moves.size {
    moves[i].is_of(inputs) and (moves[i].part is not none or moves[i].change == 0)
  } by {
    move_is_right(inputs, before[i].day, moves[i])
  }
}

proof fn step_is_right(inputs: Inputs, moves: [Move], step: Step) {
  require inputs.forecasts.last() is some(last) and step.issued == last.issued
  require moves.map(it => it.day.date) == inputs.dates
  require are_moves_of(moves, inputs)
  require are_sums_of(step.totals, moves, inputs.normal)
  require step.covered == moves.count(it => it.day.figure is not none)
  require step.skipped == inputs.forecasts.size - 1 - inputs.before_last().complete_end()

  claim step.is_of(inputs)

  prove every it in moves {
    it.day.amount(inputs.normal).units == inputs.amount_on(it.day.date)
  }

  prove moves.sum(it => it.day.amount(inputs.normal).units)
    == inputs.dates.sum(date => inputs.amount_on(date))
  prove moves.sum(it => it.day.amount(inputs.normal).units - it.change.units)
    == inputs.dates.sum(date => inputs.before_last().amount_on(date))
  prove step.covered == inputs.dates.count(date => inputs.has_figure_on(date))
  prove every part: Part { moved_in(part, moves) == inputs.change_in(part) }
}

// The steps of one reply, which follows the first `end` of the model's runs.
pub spec data Asked { steps: List<Step>, end: Size, limit: Int }

pub spec fn Asked.is_of(self, inputs: Inputs) -> Bool {
  @end <= inputs.forecasts.size and are_last_steps(@steps, inputs.first_forecasts(@end), @limit)
}

proof fn each_step_is_of_a_run(inputs: Inputs, asked: Asked, at: Size) {
  require asked.is_of(inputs) and at < asked.steps.size
  decreases asked.steps.size

  claim any count in 1..=inputs.forecasts.size {
    asked.steps[at].is_of(inputs.first_forecasts(count))
  }

  if at < asked.steps.size - 1 {
    spec earlier = Asked {
      steps: asked.steps[..asked.steps.size - 1],
      end: inputs.first_forecasts(asked.end).before_last().complete_end(),
      limit: asked.limit - 1,
    }

    each_step_is_of_a_run(inputs, earlier, at)
  }
}

// A run's step is the same, whatever `to` and `limit` are.
pub proof fn replies_agree(inputs: Inputs, a: Asked, b: Asked, i: Size, j: Size) {
  require inputs.are_stored() and a.is_of(inputs) and b.is_of(inputs)
  require i < a.steps.size and j < b.steps.size and a.steps[i].issued == b.steps[j].issued

  claim a.steps[i] == b.steps[j]

  each_step_is_of_a_run(inputs, a, i)
  each_step_is_of_a_run(inputs, b, j)
}
