// The routes to which feeds post their pieces. A piece is saved whole or not at all.
import error
import json { Json }
import time { Date }
import server/http { Request, Response }
import server/verbs { Verbs }
import ./ensemble { Ensemble }
import ./region { Celsius, Name }
import ./repeat
import ./run { RunKey }
import ./state { database, Cell, State }
import ./writer { Writer }

// Other writers wait while a piece is saved.
const max_piece_size = 10_000

const max_city_days_in_run = 100_000

// An older day's observation is corrected only on request. This is under a year, to catch a
// mistyped one.
const max_days_to_correct = 300

pub fn add_routes(edit router: http.Router<Text>) {
  router.with(http.Options { max_body: 2 << 20, cpu: 1s }, group => {
    group.write("POST /models/:model/runs/:issued/temperatures", post_temperatures)
    group.write("POST /observations", post_observations)
  })
}

// Tells a feed what its piece did.
data Receipt is Json { added: Int = 0, corrected: Int = 0, unchanged: Int = 0 }

fn Receipt.count(edit self, stored: Celsius?, posted: Celsius) {
  match stored {
    none => @added += 1
    some(celsius) if celsius == posted => @unchanged += 1
    some(_) => @corrected += 1
  }
}

data Reading { city: Name, day: Date, member: Int, celsius: Celsius }
type Readings = List<Reading> where it.size <= max_piece_size
data ForecastPiece is Json { temperatures: Readings }

fn post_temperatures(
  writer: Writer,
  request: Request,
  model: Name,
  issued: Moment,
  piece: ForecastPiece,
) -> Response {
  key = (model, issued)
  repeat.write(
    request,
    writer,
    state => has_each(state, key, piece.temperatures),
    (state, _) => http.json_of(200, save_temperatures(edit state, key, piece.temperatures)),
  )
}

// Whether the run is stored, and has a value for each reading, though it may be a corrected one.
spec fn has_values(state: State, key: RunKey, readings: [Reading]) -> Bool {
  state.runs.row(key) is not none and every it in readings {
    state.temperature((key.0, key.1, it.day, it.city), it.member) is not none
  }
}

fn has_each(state: State, key: RunKey, readings: [Reading]) -> Bool {
  claim result == has_values(state, key, readings)

  // A deleted run's temperatures stay for a while.
  state.runs.has(key) and readings.all(it => {
    ensemble = state.ensembles.get((key.0, key.1, it.day, it.city)) else return false
    ensemble.temperature_of(it.member) is not none
  })
}

spec fn last_reading(key: RunKey, readings: [Reading], cell: Cell, member: Int) -> Celsius? {
  last = readings.last() else return none
  if (key.0, key.1, last.day, last.city) == cell and last.member == member { return last.celsius }
  last_reading(key, readings[..readings.size - 1], cell, member)
}

// Whether each temperature is the last one that the readings give, or else is as it was before.
spec fn has_taken(state: State, before: State, key: RunKey, readings: [Reading]) -> Bool {
  every cell: Cell, member: Int {
    state.temperature(cell, member)
      == (last_reading(key, readings, cell, member) else before.temperature(cell, member))
  }
}

spec fn fits_run(state: State, key: RunKey, readings: [Reading]) -> Bool {
  run = state.runs.row(key) else return false
  every reading in readings {
    run.first_day <= reading.day <= run.last_day and 0 <= reading.member < run.members
  }
}

// A failure may leave some of the readings in `state`, for the store to roll back.
fn save_temperatures(edit state: State, key: RunKey, readings: [Reading]) -> Receipt {
  claim if succeeds { has_taken(state, old state, key, readings) }
  claim if succeeds { has_values(state, key, readings) }
  claim every cell: Cell {
    (cell.0, cell.1) == key or state.ensembles.row(cell) == (old state).ensembles.row(cell)
  }

  // A piece is accepted if it fits a declared run, unless that leaves the run with too much.
  claim succeeds
    == (fits_run(old state, key, readings) and state.ensembles.count_under(key) <= 100_000)

  run = state.runs.get(key) else fail error.not_found("no such run")
  var receipt = Receipt {}
  for at, reading in readings {
    invariant every cell: Cell {
      if (old state).ensembles.row(cell) is some(was) {
        state.ensembles.row(cell) is some(now) and now.members.size == was.members.size
      }
    }

    if not run.covers(reading.day) {
      fail error.bad_request(
        "temperatures[{at}] is for a day that the run lacks",
        code: "no_such_day",
      )
    }

    if not 0 <= reading.member < run.members {
      fail error.bad_request(
        "temperatures[{at}] is for a member that the run lacks",
        code: "no_such_member",
      )
    }

    cell = (key.0, key.1, reading.day, reading.city)
    var ensemble = state.ensembles.get(cell) else Ensemble.awaiting(run.members)
    receipt.count(ensemble.temperature_of(reading.member), reading.celsius)
    ensemble.members[reading.member] = reading.celsius
    state.ensembles.put(cell, ensemble)
  }

  if state.ensembles.count_under(key) > max_city_days_in_run {
    fail error.conflict(
      "a run holds at most 100,000 pairs of a city and a day",
      code: "run_is_full",
    )
  }

  receipt
}

data Observation { city: Name, day: Date, celsius: Celsius }
type Observations = List<Observation> where it.size <= max_piece_size
data ObservedPiece is Json { observations: Observations, correct_old: Bool = false }

fn post_observations(writer: Writer, request: Request, piece: ObservedPiece) -> Response {
  database.write(request, writer.caller, (state, tx) => {
    today = time.date(tx.now)
    http.json_of(200, save_observations(edit state, today, piece.observations, piece.correct_old))
  })
}

spec fn last_observed(observations: [Observation], key: (Date, Text)) -> Celsius? {
  claim (result is not none) == any it in observations { (it.day, it.city) == key }

  last = observations.last() else return none
  if (last.day, last.city) == key { return last.celsius }
  last_observed(observations[..observations.size - 1], key)
}

// Whether each observation is the last one that the piece gives, or else is as it was before.
spec fn has_observed(state: State, before: State, observations: [Observation]) -> Bool {
  every key: (Date, Text) {
    state.observations.row(key)
      == (last_observed(observations, key) else before.observations.row(key))
  }
}

spec fn is_old(day: Date, today: Date) -> Bool { day.day_number() + 300 < today.day_number() }

// Whether the piece would leave that stored observation of an old day with another value.
spec fn alters_old(
  before: State,
  today: Date,
  observations: [Observation],
  key: (Date, Text),
) -> Bool {
  is_old(key.0, today)
    and before.observations.row(key) is some(was)
    and last_observed(observations, key) != some(was)
}

// A failure may leave some of the observations in `state`, for the store to roll back.
fn save_observations(
  edit state: State,
  today: Date,
  observations: [Observation],
  correct_old: Bool,
) -> Receipt {
  spec are_past = every observation in observations { observation.day <= today }
  spec is_unasked = not correct_old and any it in observations {
    alters_old(old state, today, observations, (it.day, it.city))
  }

  claim succeeds == (are_past and not is_unasked)
  claim (fails error.Error { code: "old_observation", .. }) == (are_past and is_unasked)
  claim if succeeds { has_observed(state, old state, observations) }

  // An old day's stored observation changes only when the feed asks for that.
  claim if succeeds and not correct_old {
    every key: (Date, Text) {
      if is_old(key.0, today) and (old state).observations.row(key) is some(was) {
        state.observations.row(key) == some(was)
      }
    }
  }

  before = copy state
  var receipt = Receipt {}
  for at, observation in observations {
    invariant has_observed(state, old state, observations[..at])

    // Today in UTC may be over already, in the far east.
    if observation.day > today {
      fail error.bad_request("observations[{at}] is for a day to come", code: "in_the_future")
    }

    key = (observation.day, observation.city)
    receipt.count(state.observations.get(key), observation.celsius)
    state.observations.put(key, observation.celsius)
  }

  // This comes last, since only the value that a piece leaves counts, and other faults come first.
  if not correct_old and first_old_altered(before, state, today, observations) is some(altered) {
    fail old_observation(altered)
  }

  receipt
}

fn first_old_altered(
  before: State,
  after: State,
  today: Date,
  observations: [Observation],
) -> Observation? {
  claim if has_observed(after, before, observations) {
    (result is not none)
      == any it in observations { alters_old(before, today, observations, (it.day, it.city)) }
  }

  observations.first_where(it => {
    time.days_between(it.day, today) > max_days_to_correct
      and before.observations.get((it.day, it.city)) is some(was)
      and after.observations.get((it.day, it.city)) != some(was)
  })
}

fn old_observation(observation: Observation) -> error.Error {
  error.with_sentence(
    error.conflict("an old day's observation would change", code: "old_observation"),
    `the observation of {city} on {day} is over 300 days old, so changing it takes correct_old`,
    [("city", observation.city), ("day", "{observation.day}")],
  )
}
