// A region's heating demand, as one run forecasts it.
import json { Json }
import time { Date }
import ./degree_days { Counted, Daily, DegreeDays, Sample }
import ./ensemble
import ./forecast { Forecast, Progress }
import ./region { Celsius, Region }
import ./state { State }

// `population` is that of the cities that have a temperature for the day.
pub data DayDemand { day: Date, population: Int, degree_days: Daily? }

// An incomplete run has no total, since what's missing would look like mild weather.
pub data Demand { run: Progress, population: Int, total: DegreeDays?, days: List<DayDemand> }
pub Demand is Json { writes_null = true }
DayDemand is Json { writes_null = true }

// Every temperature that the run has for the region on that day.
spec fn stored_on(day: Date, state: State, region: Region, forecast: Forecast) -> [Counted] {
  region.cities.map(city => Counted {
    population: city.population,
    temperatures: ensemble.arrived(forecast.stored(state, day, city.name)),
  })
}

// A day has a figure just if some city has a temperature for it.
spec fn DayDemand.is_right(self, base: Celsius, cities: [Counted]) -> Bool {
  @population == degree_days.people_in(cities) and match @degree_days {
    some(amount) => @population > 0 and degree_days.is_demand_of(amount, base, cities)
    none => @population == 0
  }
}

spec fn total_of(days: [DayDemand]) -> Int {
  days.sum(day => if day.degree_days is some(amount) { amount.units } else { 0 })
}

pub fn report(state: State, region: Region, forecast: Forecast) -> Demand {
  claim result.run == forecast.progress(state, region)
  claim result.days.map(it => it.day) == forecast.run.days()
  claim every it in result.days {
    it.is_right(region.base, stored_on(it.day, state, region, forecast))
  }

  // There's a total just if the run is complete, and it's the sum of the days.
  claim (result.total is not none) == result.run.complete
  claim if forecast.is_from(state) { result.run.complete == forecast.is_complete(state, region) }
  claim if result.total is some(total) { total.units == total_of(result.days) }

  var days = List<DayDemand>(), total: DegreeDays = 0
  dates = forecast.run.days()
  for at, day in dates {
    invariant days.map(it => it.day) == dates[..at]

    samples = samples_on(day, state, region, forecast)
    proof degree_days.samples_add_up(region.base, samples, stored_on(day, state, region, forecast))
    demand = degree_days.of_region(region.base, samples)
    total += demand
    days.push(DayDemand {
      day,
      population: degree_days.population_of(samples),
      degree_days: if samples.is_empty() { none } else { demand },
    })
  }

  progress = forecast.progress(state, region)
  Demand {
    run: progress,
    population: region.population(),
    total: if progress.complete { total } else { none },
    days,
  }
}

fn samples_on(day: Date, state: State, region: Region, forecast: Forecast) -> List<Sample> {
  claim result.size <= region.cities.size
  claim degree_days.are_samples_of(result, stored_on(day, state, region, forecast))

  var samples = List<Sample>()
  for city in region.cities {
    temperatures = forecast.ensemble(state, day, city.name).temperatures()
    if degree_days.sample_of(city.population, temperatures) is some(sample) { samples.push(sample) }
  }

  samples
}
