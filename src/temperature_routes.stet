// The route to which feeds post a run's temperatures.
part temperature_rules

import error
import json { Json }
import time { Date }
import server/http { Request, Response }
import server/verbs { Verbs }
import ./ensemble { Ensemble }
import ./pieces { Receipt }
import ./region { Celsius, Name }
import ./repeat
import ./run { RunKey }
import ./state { Cell, State }
import ./writer { Writer }

const max_city_days_in_run = 100_000

pub fn add_routes(edit router: http.Router<Text>) {
  router.with(pieces.route_options, group => {
    group.write("POST /models/:model/runs/:issued/temperatures", post_temperatures)
  })
}

data Reading { city: Name, day: Date, member: Int, celsius: Celsius }
type Readings = List<Reading> where it.size <= pieces.max_size
data ForecastPiece is Json { temperatures: Readings }

fn post_temperatures(
  writer: Writer,
  request: Request,
  model: Name,
  issued: Moment,
  piece: ForecastPiece,
) -> Response {
  key = (model, issued)
  repeat.write(
    request,
    writer,
    state => may_skip_repeat(state, key, piece.temperatures),
    (state, _) => http.json_of(200, save_temperatures(edit state, key, piece.temperatures)),
  )
}

// A piece that comes again under its key has to be stored again if a deletion has undone any of it.
fn may_skip_repeat(state: State, key: RunKey, readings: [Reading]) -> Bool {
  claim result == has_some_value_for_each(state, key, readings)

  // A deleted run's temperatures stay for a while.
  state.runs.has(key) and readings.all(it => {
    ensemble = state.ensembles.get((key.0, key.1, it.day, it.city)) else return false
    ensemble.temperature_of(it.member) is not none
  })
}

// A failure may leave some of the readings in `state`, for the store to roll back.
fn save_temperatures(edit state: State, key: RunKey, readings: [Reading]) -> Receipt {
  claim if succeeds { is_updated_with(state, old state, key, readings) }
  claim if succeeds { has_some_value_for_each(state, key, readings) }
  claim every cell: Cell {
    (cell.0, cell.1) == key or state.ensembles.row(cell) == (old state).ensembles.row(cell)
  }

  // A piece is accepted if it fits a declared run, unless that leaves the run with too much.
  claim succeeds
    == (fits_run(old state, key, readings) and state.ensembles.count_under(key) <= 100_000)

  run = state.runs.get(key) else fail error.not_found("no such run")
  var receipt = Receipt {}
  for at, reading in readings {
    invariant every cell: Cell {
      if (old state).ensembles.row(cell) is some(was) {
        state.ensembles.row(cell) is some(now) and now.members.size == was.members.size
      }
    }

    if not run.covers(reading.day) {
      fail error.bad_request(
        "temperatures[{at}] is for a day that the run lacks",
        code: "no_such_day",
      )
    }

    if not 0 <= reading.member < run.members {
      fail error.bad_request(
        "temperatures[{at}] is for a member that the run lacks",
        code: "no_such_member",
      )
    }

    cell = (key.0, key.1, reading.day, reading.city)
    var ensemble = state.ensembles.get(cell) else Ensemble.awaiting(run.members)
    receipt.count(ensemble.temperature_of(reading.member), reading.celsius)
    ensemble.members[reading.member] = reading.celsius
    state.ensembles.put(cell, ensemble)
  }

  if state.ensembles.count_under(key) > max_city_days_in_run {
    fail error.conflict(
      "a run holds at most 100,000 pairs of a city and a day",
      code: "run_is_full",
    )
  }

  receipt
}
