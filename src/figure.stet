// What a day comes to as of a complete run, from observations and the latest forecast of it.
import time { Date }
import ./degree_days { Daily, Sample }
import ./forecast { Forecast }
import ./region { Celsius, Region }
import ./state { State }

// `forecast` is the one in use, so a day has none once it uses every city's observation.
pub data Figure { degree_days: Daily, forecast: Forecast?, observed_population: Int }

pub data Day { date: Date, is_past: Bool, figure: Figure? }

// A day with no figure adds nothing to a sum.
pub fn Day.amount(self) -> Daily { @figure?.degree_days else 0 }

// Whether the day is before the UTC date of the run's issue.
fn is_past_at(date: Date, run: Forecast) -> Bool { date.start_of_day() + 24h <= run.issued }

// The day has no figure if some city has neither an observation that counts nor a forecast.
fn work_out(state: State, region: Region, date: Date, is_past: Bool, forecast: Forecast?) -> Day {
  var samples = List<Sample>(), observed_population = 0
  for city in region.cities {
    observed = if is_past { state.observations.get((date, city.name)) } else { none }
    temperatures: List<Celsius> = if observed is some(celsius) {
      observed_population += city.population
      [celsius]
    } else {
      run = forecast else return Day { date, is_past, figure: none }
      run.ensemble(state, date, city.name).temperatures()
    }

    samples.push(Sample { population: city.population, temperatures })
  }

  figure = Figure {
    degree_days: degree_days.of_region(region.base, samples),
    forecast: if observed_population < region.population() { forecast } else { none },
    observed_population,
  }

  Day { date, is_past, figure }
}

// Works out the days as of the last of `runs`, which is complete. With no runs, none has a figure.
pub fn as_of(state: State, region: Region, runs: [Forecast], dates: [Date]) -> List<Day> {
  var days = dates.map(date => {
    is_past = runs.last() is some(last) and is_past_at(date, last)
    work_out(state, region, date, is_past, none)
  })

  // No run is too old to look at, since one that's stored may begin any time after its issue. But
  // its temperatures are only read if a day needs them.
  for run in reverse runs {
    if days.any(day => day.needs(run)) and run.has_arrived(state, region) {
      for edit day in days {
        if day.needs(run) { day = work_out(state, region, day.date, day.is_past, run) }
      }
    }
  }

  days
}

fn Day.needs(self, forecast: Forecast) -> Bool { @figure is none and forecast.run.covers(@date) }

// Brings the day forward to the next complete run.
pub fn Day.after(self, state: State, region: Region, next: Forecast) -> Day {
  is_past = is_past_at(@date, next)
  if next.run.covers(@date) {
    work_out(state, region, @date, is_past, next)
  } else if is_past and not @is_past {
    work_out(state, region, @date, is_past, @figure?.forecast)
  } else {
    self
  }
}
