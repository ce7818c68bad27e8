// Each test breaks a rule in `State.rules` on purpose, so that it's noticed if the rule is
// weakened.
import ./region { Celsius }

const issued = Moment.epoch()

fn day(number: Int) -> Date { Date.of(1970, 1, number) else panic("that's a date") }

// Returns whether the rules allow a change to a run of one day and two members, one of which is in,
// and to one observation.
fn allows(change: fn(edit State)) -> Bool { allows_from(with_one_run(), change) }

fn with_one_run() -> State {
  var state = State {}
  declare(edit state)
  put_members(edit state, 1, [5, none])
  state.observations.put((day(1), "oslo"), 5)
  state
}

fn allows_from(before: State, change: fn(edit State)) -> Bool {
  var after = copy before, tx = saved_state.fake_tx("", issued)
  change(edit after)
  saved_state.run_rules(before, after, edit tx)
  tx.broken_rule is none
}

fn declare(edit state: State) {
  state.runs.insert(("gefs", issued), Run { first_day: day(1), last_day: day(1), members: 2 })
}

fn begin_removal(edit state: State) {
  state.runs.clear()
  state.removals.put(("gefs", issued), issued)
}

fn put_members(edit state: State, day_number: Int, take members: List<Celsius?>) {
  state.ensembles.put(("gefs", issued, day(day_number), "oslo"), Ensemble { members })
}

test "a run stays as declared, until it's removed with its temperatures" {
  expect not allows(state => {
    _ = state.runs.update(("gefs", issued), run => { run.members = 3 })
  })

  expect not allows(state => state.runs.clear())
  expect allows(state => begin_removal(edit state))
  expect allows(state => {
    state.runs.clear()
    state.ensembles.clear()
  })
}

test "a new run begins at most 300 days after its issue" {
  for (days_ahead, is_allowed) in [(300, true), (301, false)] {
    first_day = Date.from_day_number(days_ahead)
    run = Run { first_day, last_day: first_day, members: 1 }
    expect is_allowed == allows(state => state.runs.insert(("icon", issued), run))

    // One that's already stored may be as far ahead as it likes.
    var before = State {}
    before.runs.insert(("icon", issued), run)
    expect allows_from(before, state => state.runs.put(("icon", issued), run))
    expect allows_from(before, state => state.runs.clear())
  }
}

test "a temperature is for one of its run's days and members" {
  expect allows(state => put_members(edit state, 1, [5, 6]))
  expect not allows(state => put_members(edit state, 2, [5, 6]))
  expect not allows(state => put_members(edit state, 1, [5, 6, 7]))
  expect not allows(state => {
    state.ensembles.put(("icon", issued, day(1), "oslo"), Ensemble { members: [5, 6] })
  })
}

test "a temperature is kept for as long as its run" {
  expect allows(state => put_members(edit state, 1, [4, none]))
  expect not allows(state => put_members(edit state, 1, [none, 6]))
  expect not allows(state => state.ensembles.clear())
}

test "an observation may be corrected, but is never removed" {
  expect allows(state => state.observations.put((day(1), "oslo"), 4))
  expect allows(state => state.observations.put((day(2), "oslo"), 4))
  expect not allows(state => state.observations.remove((day(1), "oslo")))

  // Nor does it go with the run that it replaced.
  expect not allows(state => {
    state.runs.clear()
    state.ensembles.clear()
    state.observations.clear()
  })
}

test "a change removes no more than a full server can" {
  for (cities, is_allowed) in [(200, true), (201, false)] {
    var before = State {}
    declare(edit before)
    for city in 0..cities {
      before.ensembles.put(("gefs", issued, day(1), "city-{city}"), Ensemble { members: [5, 6] })
    }

    expect is_allowed == allows_from(before, state => {
      state.runs.clear()
      state.ensembles.clear()
    })
  }
}

test "what a removed run leaves is neither abandoned nor taken over" {
  var before = with_one_run()
  begin_removal(edit before)
  expect not allows_from(before, state => state.removals.clear())
  expect not allows_from(before, state => declare(edit state))
  expect allows_from(before, state => {
    state.ensembles.clear()
    state.removals.clear()
  })
}
