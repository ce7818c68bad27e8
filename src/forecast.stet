// Reads one stored run, as far as it has arrived.
import error
import time { Date }
import ./ensemble { Ensemble }
import ./region { Region }
import ./run { Run, RunKey }
import ./state { State }

pub data Forecast { model: Text, issued: Moment, run: Run }

pub spec fn Forecast.is_stored(self, state: State) -> Bool {
  state.runs.row((@model, @issued)) == some(@run)
}

// Finds the run that was issued at that time, or else the model's latest.
pub fn find(state: State, model: Str, issued: Moment?) -> Forecast {
  claim if succeeds { result.model == model and result.is_stored(state) }
  claim if issued is some(at) {
    if state.runs.row((model, at)) is none { fails } else { succeeds and result.issued == at }
  }

  at = issued else latest_issue(state, model)
  run = state.runs.get((model, at)) else fail error.not_found("no such run")
  Forecast { model, issued: at, run }
}

fn latest_issue(state: State, model: Str) -> Moment {
  [(_, issued)] = state.runs.all().under(model).reversed().limit(1).keys()
    else fail error.not_found("the model has no runs")
  issued
}

// Finds the run that a change to this one is from, unless another is named. That's the latest one
// before it that's complete for the region, or else the one just before it.
pub fn Forecast.baseline(self, state: State, region: Region) -> Forecast {
  claim if succeeds { result.model == @model and result.is_stored(state) }
  claim if succeeds { result.issued < @issued }

  // No complete run is passed over, and none gives way to an incomplete one.
  claim every other: Forecast {
    if other.model == @model
        and other.issued < @issued
        and other.is_from(state)
        and other.is_complete(state, region) {
      succeeds and result.is_complete(state, region) and other.issued <= result.issued
    }
  }

  // Any earlier run will do, and only a complete one is taken over a later one.
  claim every issued: Moment {
    if state.is_valid() and issued < @issued and state.runs.row((@model, issued)) is not none {
      succeeds and (issued <= result.issued or result.is_complete(state, region))
    }
  }

  just_before = @previous(state) else fail error.not_found("the model has no earlier run")
  var earlier = just_before
  while not earlier.has_arrived(state, region) {
    invariant earlier.model == @model and earlier.issued < @issued and earlier.is_stored(state)
    invariant every other: Forecast {
      if other.model == @model
          and other.issued < @issued
          and other.is_from(state)
          and other.is_complete(state, region) {
        other.issued <= earlier.issued
      }
    }

    earlier = earlier.previous(state) else return just_before
  }

  earlier
}

// Finds the run that the model issued just before this one.
fn Forecast.previous(self, state: State) -> Forecast? {
  claim if result is some(it) {
    it.model == @model and it.issued < @issued and it.is_stored(state)
  }

  claim every issued: Moment {
    if issued < @issued and state.runs.row((@model, issued)) is not none {
      result is some(it) and issued <= it.issued
    }
  }

  earlier_runs = state.runs.all().under(@model).before((@model, @issued))
  spec rows = earlier_runs.plan.rows
  prove every key: RunKey {
    if rows.get(key) is not none { key.0 == @model }
  }

  prove every key: RunKey {
    if rows.get(key) is not none { key.1 < @issued }
  }

  prove every issued: Moment {
    if issued < @issued and state.runs.row((@model, issued)) is not none {
      rows.get((@model, issued)) is not none
    }
  }

  keys = earlier_runs.reversed().limit(1).keys()
  prove every key in keys { rows.get(key) is not none }
  prove every key: RunKey {
    if rows.get(key) is not none { keys.size == 1 and key <= keys[0] }
  }

  [(_, issued)] = keys else return none
  run = state.runs.get((@model, issued)) else panic("a run that was listed is stored")
  Forecast { model: @model, issued, run }
}

// Whether these are runs of a store that has kept its rules, oldest first.
pub spec fn is_history(state: State, runs: [Forecast]) -> Bool {
  (every run in runs { run.is_from(state) }) and every later in 0..runs.size, earlier in 0..later {
    runs[earlier].issued < runs[later].issued
  }
}

// Lists the model's runs from its first to this one.
pub fn Forecast.history(self, state: State) -> List<Forecast> {
  claim every it in result {
    it.model == @model and it.issued <= @issued and it.is_stored(state)
  }

  claim every issued: Moment {
    if issued <= @issued and state.runs.row((@model, issued)) is not none {
      any it in result { it.issued == issued }
    }
  }

  claim if state.is_valid() { is_history(state, result) }

  keys = state.runs.all().under(@model).through((@model, @issued)).keys()
  prove every key in keys { key.0 == @model }
  prove every key in keys { key.1 <= @issued }
  prove every key in keys { state.runs.row(key) is not none }
  prove every issued: Moment {
    if issued <= @issued and state.runs.row((@model, issued)) is not none {
      keys.has((@model, issued))
    }
  }

  prove every later in 0..keys.size, earlier in 0..later { keys[earlier].1 < keys[later].1 }
  keys.map(key => {
    run = state.runs.get(key) else panic("a run that was listed is stored")
    Forecast { model: key.0, issued: key.1, run }
  })
}

pub spec fn Forecast.stored(self, state: State, day: Date, city: Str) -> Ensemble {
  state.ensembles.row((@model, @issued, day, city)) else Ensemble {}
}

pub fn Forecast.ensemble(self, state: State, day: Date, city: Str) -> Ensemble {
  claim result == @stored(state, day, city)

  state.ensembles.get((@model, @issued, day, city)) else Ensemble {}
}

// How much of a run is in, counting the temperatures of one region's cities.
pub data Progress {
  issued: Moment,
  complete: Bool,
  received: Int,
  expected: Int,
  incomplete_cities: List<Text>,
}

// Whether this is one of the store's runs, as it was declared, in a store that has kept its rules.
pub spec fn Forecast.is_from(self, state: State) -> Bool { state.is_valid() and @is_stored(state) }

spec fn Forecast.has_all_members(self, state: State, day: Date, city: Text) -> Bool {
  every member in 0..@run.members {
    state.temperature((@model, @issued, day, city), member) is not none
  }
}

spec fn Forecast.has_all_days(self, state: State, city: Text) -> Bool {
  every day: Date {
    if @run.first_day <= day <= @run.last_day { @has_all_members(state, day, city) }
  }
}

// Whether every city of the region has a temperature for every declared day and member.
pub spec fn Forecast.is_complete(self, state: State, region: Region) -> Bool {
  every city in region.cities { @has_all_days(state, city.name) }
}

fn Forecast.received_on(self, state: State, day: Date, city: Text) -> Int {
  claim if @is_from(state) {
    result <= @run.members and (result == @run.members) == @has_all_members(state, day, city)
  }

  @ensemble(state, day, city).received()
}

fn Forecast.received_of(self, state: State, days: [Date], city: Text) -> Int {
  claim if @is_from(state) {
    result <= days.size * @run.members
      and (result == days.size * @run.members)
        == every day in days { @has_all_members(state, day, city) }
  }

  var received = 0
  for at, day in days {
    invariant if @is_from(state) {
      received <= at * @run.members
        and (received == at * @run.members)
          == every done in days[..at] { @has_all_members(state, done, city) }
    }

    received += @received_on(state, day, city)
  }

  received
}

pub fn Forecast.progress(self, state: State, region: Region) -> Progress {
  claim result.issued == @issued
  claim if @is_from(state) { result.complete == @is_complete(state, region) }
  claim if @is_from(state) {
    result.incomplete_cities
      == region.cities.filter(city => not @has_all_days(state, city.name)).map(city => city.name)
  }

  claim if @is_from(state) {
    result.received <= result.expected and result.complete == (result.received == result.expected)
  }

  days = @run.days()
  expected_of_city = days.size * @run.members
  var received = 0, incomplete_cities = List<Text>()
  for at, city in region.cities {
    invariant if @is_from(state) {
      incomplete_cities
        == region.cities[..at].filter(it => not @has_all_days(state, it.name)).map(it => it.name)
    }

    invariant if @is_from(state) {
      received <= at * expected_of_city
        and incomplete_cities.is_empty() == (received == at * expected_of_city)
    }

    received_of_city = @received_of(state, days, city.name)
    prove if @is_from(state) {
      (received_of_city == expected_of_city) == @has_all_days(state, city.name)
    }

    received += received_of_city
    if received_of_city < expected_of_city { incomplete_cities.push(city.name) }
  }

  Progress {
    issued: @issued,
    complete: incomplete_cities.is_empty(),
    received,
    expected: expected_of_city * region.cities.size,
    incomplete_cities,
  }
}

// Says the same as `progress`, but stops at the first gap. It looks at the last day first, since
// that's usually the last to arrive.
pub fn Forecast.has_arrived(self, state: State, region: Region) -> Bool {
  claim if @is_from(state) { result == @is_complete(state, region) }

  days = @run.days()
  for at, day in reverse days {
    invariant if @is_from(state) {
      every done in days[at..], city in region.cities { @has_all_members(state, done, city.name) }
    }

    for city in region.cities {
      if @received_on(state, day, city.name) < @run.members { return false }
    }
  }

  true
}
