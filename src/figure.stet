// What a day comes to as of a complete run, from observations and the latest forecast of it.
import time { Date }
import ./degree_days { Daily, Sample }
import ./forecast { Forecast }
import ./region { Celsius, Region }
import ./state { State }

// `forecast` is the one in use, so a day has none once it uses every city's observation.
pub data Figure { degree_days: Daily, forecast: Forecast?, observed_population: Int }

pub data Day { date: Date, figure: Figure? }

// Whether the day is before the UTC date of that time.
pub fn is_past(date: Date, issued: Moment) -> Bool { date.start_of_day() + 24h <= issued }

// Returns none if some city has neither an observation that counts nor a forecast.
pub fn of(
  state: State,
  region: Region,
  date: Date,
  issued: Moment,
  forecast: Forecast?,
) -> Figure? {
  var samples = List<Sample>(), observed_population = 0
  for city in region.cities {
    observed = if is_past(date, issued) { state.observations.get((date, city.name)) } else { none }
    temperatures: List<Celsius> = if observed is some(celsius) {
      observed_population += city.population
      [celsius]
    } else {
      (try forecast).ensemble(state, date, city.name).temperatures()
    }

    samples.push(Sample { population: city.population, temperatures })
  }

  Figure {
    degree_days: degree_days.of_region(region.base, samples),
    forecast: if observed_population < region.population() { forecast } else { none },
    observed_population,
  }
}

// Works out the days as of the last of `runs`, which is complete.
pub fn as_of(state: State, region: Region, runs: [Forecast], dates: [Date]) -> List<Day> {
  require not runs.is_empty()

  issued = runs[runs.size - 1].issued
  var days = dates.map(date => Day { date, figure: of(state, region, date, issued, none) })

  // No run is too old to look at, since one that's stored may begin any time after its issue. But
  // its temperatures are only read if a day needs them.
  for forecast in reverse runs {
    if days.any(day => day.needs(forecast)) and forecast.has_arrived(state, region) {
      for edit day in days {
        if day.needs(forecast) { day.figure = of(state, region, day.date, issued, forecast) }
      }
    }
  }

  days
}

fn Day.needs(self, forecast: Forecast) -> Bool { @figure is none and forecast.run.covers(@date) }
