// What a day comes to as of a complete run, from observations and the latest forecast of it.
part figure_rules

import time { Date }
import ./degree_days { Daily, Sample }
import ./ensemble
import ./forecast { Forecast }
import ./history
import ./region { Celsius, City, Region }
import ./state { State }

// `forecast` is the one in use, so a day has none once it uses every city's observation.
pub data Figure { degree_days: Daily, forecast: Forecast?, observed_population: Int }

pub data Day { date: Date, is_past: Bool, figure: Figure? }

// What the day adds to a sum. With neither a figure nor a normal, that's nothing.
pub fn Day.amount(self, normal: Daily?) -> Daily { @figure?.degree_days else normal else 0 }

// Whether the day is before the UTC date of the run's issue.
fn is_past_at(date: Date, forecast: Forecast) -> Bool {
  claim result == is_before_issue(date, forecast)

  date.start_of_day() + 24h <= forecast.issued
}

// The day has no figure if some city has neither an observation that counts nor a forecast.
fn work_out(state: State, region: Region, date: Date, is_past: Bool, forecast: Forecast?) -> Day {
  spec basis = Basis { date, is_past, forecast }
  claim result.rests_on(state, region, basis)

  var samples = List<Sample>(), observed_population = 0
  for at, city in region.cities {
    invariant every done in 0..at {
      samples[done].population == region.cities[done].population
        and samples[done].temperatures == basis.temperatures(state, region.cities[done])
    }

    invariant forecast is not none
      or every done in region.cities[..at] { basis.observation(state, done) is not none }
    invariant observed_population == region.cities[..at].sum(it => basis.observed_in(state, it))

    observed = if is_past { state.observations.get((date, city.name)) } else { none }
    temperatures: List<Celsius> = if observed is some(celsius) {
      observed_population += city.population
      [celsius]
    } else {
      in_use = forecast else return Day { date, is_past, figure: none }
      in_use.ensemble(state, date, city.name).temperatures()
    }

    samples.push(Sample { population: city.population, temperatures })
  }

  proof settled_when_all_are_observed(state, region, basis)
  prove samples.sum(it => it.population) == region.cities.sum(it => it.population)
  prove samples.sum(it => it.population * degree_days.city_mean(region.base, it.temperatures))
    == region.cities.sum(
      it => it.population * degree_days.city_mean(region.base, basis.temperatures(state, it))
    )
  figure = Figure {
    degree_days: degree_days.of_region(region.base, samples),
    forecast: if observed_population < region.population() { forecast } else { none },
    observed_population,
  }

  Day { date, is_past, figure }
}

// Works out the days as of the last of `forecasts`, which is complete. With no runs, none has a
// figure.
pub fn as_of(state: State, region: Region, forecasts: [Forecast], dates: [Date]) -> List<Day> {
  claim result.map(day => day.date) == dates
  claim if ends_complete(state, region, forecasts) {
    every day in result { day.is_as_of(state, region, forecasts) }
  }

  var days = dates.map(date => from_observations(state, region, forecasts, date))

  // No run is too old to look at, since one that's stored may begin any time after its issue.
  for at, forecast in reverse forecasts {
    invariant if ends_complete(state, region, forecasts) {
      every day in days { day.is_right_so_far(state, region, forecasts, at) }
    }

    spec before = days
    fill_from(edit days, state, region, forecast)
    proof all_one_run_further_back(state, region, forecasts, at, before, days)
  }

  days
}

fn from_observations(state: State, region: Region, forecasts: [Forecast], date: Date) -> Day {
  claim result.date == date
  claim if ends_complete(state, region, forecasts) {
    result.is_right_so_far(state, region, forecasts, forecasts.size)
  }

  is_past = forecasts.last() is some(last) and is_past_at(date, last)
  work_out(state, region, date, is_past, none)
}

// If the run is complete, it gives a figure to each day that it covers and that has none yet. Its
// temperatures aren't read unless there's such a day.
fn fill_from(edit days: List<Day>, state: State, region: Region, forecast: Forecast) {
  claim days.size == (old days).size
  claim every i in 0..days.size { days[i].date == (old days)[i].date }
  claim if forecast.is_from(state) {
    every i in 0..days.size { days[i].is_filled(state, region, (old days)[i], forecast) }
  }

  if not days.any(day => day.needs(forecast)) or not forecast.check_complete(state, region) {
    return
  }

  for edit day in days {
    if day.needs(forecast) {
      day = work_out(state, region, day.date, day.is_past, forecast)
    }
  }
}

fn Day.needs(self, forecast: Forecast) -> Bool { @figure is none and forecast.run.covers(@date) }

// Brings the day forward to the next complete run.
pub fn Day.after(self, state: State, region: Region, next: Forecast) -> Day {
  claim result.date == @date
  claim every basis: Basis {
    if @rests_on(state, region, basis) and (is_before_issue(@date, next) or not basis.is_past) {
      result.rests_on(state, region, basis.after(next))
    }
  }

  is_past = is_past_at(@date, next)
  if next.run.covers(@date) {
    work_out(state, region, @date, is_past, next)
  } else if is_past and not @is_past {
    work_out(state, region, @date, is_past, @figure?.forecast)
  } else {
    self
  }
}
