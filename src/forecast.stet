// Reads one stored run, as far as it has arrived.
import time { Date }
import ./ensemble { Ensemble }
import ./region { Region }
import ./run { Run }
import ./state { State }

// What a stored run's temperatures are read through. `run` is just its declaration. Keep that name
// for a Run, and call one of these `forecast`, or name it for its role, such as `earlier`.
pub data Forecast { model: Text, issued: Moment, run: Run }

pub spec fn Forecast.is_stored(self, state: State) -> Bool {
  state.runs.row((@model, @issued)) == some(@run)
}

pub spec fn Forecast.stored(self, state: State, day: Date, city: Str) -> Ensemble {
  state.ensembles.row((@model, @issued, day, city)) else Ensemble {}
}

pub fn Forecast.ensemble(self, state: State, day: Date, city: Str) -> Ensemble {
  claim result == @stored(state, day, city)

  state.ensembles.get((@model, @issued, day, city)) else Ensemble {}
}

// How much of a run is in, counting the temperatures of one region's cities.
pub data Progress {
  issued: Moment,
  complete: Bool,
  received: Int,
  expected: Int,
  incomplete_cities: List<Text>,
}

// Whether this is one of the store's runs, as it was declared, in a store that has kept its rules.
pub spec fn Forecast.is_from(self, state: State) -> Bool { state.is_valid() and @is_stored(state) }

spec fn Forecast.has_all_members(self, state: State, day: Date, city: Text) -> Bool {
  every member in 0..@run.members {
    state.temperature((@model, @issued, day, city), member) is not none
  }
}

spec fn Forecast.has_all_days(self, state: State, city: Text) -> Bool {
  every day: Date {
    if @run.first_day <= day <= @run.last_day { @has_all_members(state, day, city) }
  }
}

// Whether every city of the region has a temperature for every declared day and member.
pub spec fn Forecast.is_complete(self, state: State, region: Region) -> Bool {
  every city in region.cities { @has_all_days(state, city.name) }
}

fn Forecast.received_on(self, state: State, day: Date, city: Text) -> Int {
  claim if @is_from(state) {
    result <= @run.members and (result == @run.members) == @has_all_members(state, day, city)
  }

  @ensemble(state, day, city).received()
}

fn Forecast.received_of(self, state: State, days: [Date], city: Text) -> Int {
  claim if @is_from(state) {
    result <= days.size * @run.members
      and (result == days.size * @run.members)
        == every day in days { @has_all_members(state, day, city) }
  }

  var received = 0
  for at, day in days {
    invariant if @is_from(state) {
      received <= at * @run.members
        and (received == at * @run.members)
          == every done in days[..at] { @has_all_members(state, done, city) }
    }

    received += @received_on(state, day, city)
  }

  received
}

pub fn Forecast.progress(self, state: State, region: Region) -> Progress {
  claim result.issued == @issued
  claim if @is_from(state) { result.complete == @is_complete(state, region) }
  claim if @is_from(state) {
    result.incomplete_cities
      == region.cities.filter(city => not @has_all_days(state, city.name)).map(city => city.name)
  }

  claim if @is_from(state) {
    result.received <= result.expected and result.complete == (result.received == result.expected)
  }

  days = @run.days()
  expected_of_city = days.size * @run.members
  var received = 0, incomplete_cities = List<Text>()
  for at, city in region.cities {
    invariant if @is_from(state) {
      incomplete_cities
        == region.cities[..at].filter(it => not @has_all_days(state, it.name)).map(it => it.name)
    }

    invariant if @is_from(state) {
      received <= at * expected_of_city
        and incomplete_cities.is_empty() == (received == at * expected_of_city)
    }

    received_of_city = @received_of(state, days, city.name)
    prove if @is_from(state) {
      (received_of_city == expected_of_city) == @has_all_days(state, city.name)
    }

    received += received_of_city
    if received_of_city < expected_of_city { incomplete_cities.push(city.name) }
  }

  Progress {
    issued: @issued,
    complete: incomplete_cities.is_empty(),
    received,
    expected: expected_of_city * region.cities.size,
    incomplete_cities,
  }
}

// Works out `is_complete`. Unlike `progress`, it stops at the first gap, and it looks at the last
// day first, since that's usually the last to arrive.
pub fn Forecast.check_complete(self, state: State, region: Region) -> Bool {
  claim if @is_from(state) { result == @is_complete(state, region) }

  days = @run.days()
  for at, day in reverse days {
    invariant if @is_from(state) {
      every done in days[at..], city in region.cities { @has_all_members(state, done, city.name) }
    }

    for city in region.cities {
      if @received_on(state, day, city.name) < @run.members { return false }
    }
  }

  true
}
