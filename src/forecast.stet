// Reads one stored run, as far as it has arrived.
import error
import time { Date }
import ./ensemble { Ensemble }
import ./region { Region }
import ./run { Run }
import ./state { State }

pub data Forecast { model: Text, issued: Moment, run: Run }

// Finds the run that was issued at that time, or else the model's latest.
pub fn find(state: State, model: Str, issued: Moment?) -> Forecast {
  if issued is some(at) {
    run = state.runs.get((model, at)) else fail error.not_found("no such run")
    return Forecast { model, issued: at, run }
  }

  [((_, at), run)] = state.runs.all().under(model).reversed().limit(1).to_list()
    else fail error.not_found("the model has no runs")
  Forecast { model, issued: at, run }
}

// Finds the run that the model issued just before this one.
pub fn Forecast.previous(self, state: State) -> Forecast {
  earlier_runs = state.runs.all().under(@model).before((@model, @issued))
  [((_, issued), run)] = earlier_runs.reversed().limit(1).to_list()
    else fail error.not_found("the model has no earlier run")
  Forecast { model: @model, issued, run }
}

pub fn Forecast.ensemble(self, state: State, day: Date, city: Str) -> Ensemble {
  state.ensembles.get((@model, @issued, day, city)) else Ensemble {}
}

// How much of a run is in, counting the temperatures of one region's cities.
pub data Progress {
  issued: Moment,
  complete: Bool,
  received: Int,
  expected: Int,
  incomplete_cities: List<Text>,
}

pub fn Forecast.progress(self, state: State, region: Region) -> Progress {
  days = @run.days()
  expected_of_city = days.size * @run.members
  var received = 0, incomplete_cities = List<Text>()
  for city in region.cities {
    received_of_city = days.sum(day => @ensemble(state, day, city.name).temperatures().size)
    received += received_of_city
    if received_of_city < expected_of_city { incomplete_cities.push(city.name) }
  }

  Progress {
    issued: @issued,
    complete: incomplete_cities.is_empty(),
    received,
    expected: expected_of_city * region.cities.size,
    incomplete_cities,
  }
}
