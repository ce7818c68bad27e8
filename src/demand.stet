// A region's heating demand, as one run forecasts it.
import json { Json }
import time { Date }
import ./degree_days { Daily, DegreeDays }
import ./forecast { Forecast, Progress }
import ./region { Region }
import ./state { State }

// `population` is that of the cities that have a temperature for the day.
pub data DayDemand { day: Date, population: Int, degree_days: Daily? }

// An incomplete run has no total, since what's missing would look like mild weather.
pub data Demand { run: Progress, population: Int, total: DegreeDays?, days: List<DayDemand> }
pub Demand is Json { writes_null = true }
DayDemand is Json { writes_null = true }

pub fn report(state: State, region: Region, forecast: Forecast) -> Demand {
  var days = List<DayDemand>(), total: DegreeDays = 0
  for day in forecast.run.days() {
    samples = region.cities.filter_map(city => {
      degree_days.sample_of(
        city.population,
        forecast.ensemble(state, day, city.name).temperatures(),
      )
    })

    demand = degree_days.of_region(region.base, samples)
    total += demand
    days.push(DayDemand {
      day,
      population: degree_days.population_of(samples),
      degree_days: if samples.is_empty() { none } else { demand },
    })
  }

  run = forecast.progress(state, region)
  Demand {
    run,
    population: region.population(),
    total: if run.complete { total } else { none },
    days,
  }
}
