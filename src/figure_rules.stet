// What a day's figure has to be, for the claims in figure.stet and steps.stet. None of this runs,
// and it's kept apart from the code so that one slip can't change both.
//
// `forecasts` is a model's history up to some run, and the day is as of the last complete one of
// those.
part of figure

// The latest complete run that covers the day.
pub spec fn forecast_of(
  state: State,
  region: Region,
  forecasts: [Forecast],
  date: Date,
) -> Forecast? {
  claim if result is some(found) {
    forecasts.has(found)
      and found.is_complete(state, region)
      and found.run.first_day <= date <= found.run.last_day
  }

  last = forecasts.last() else return none
  if last.is_complete(state, region) and last.run.first_day <= date <= last.run.last_day {
    return last
  }

  forecast_of(state, region, forecasts[..forecasts.size - 1], date)
}

spec fn is_before_issue(date: Date, forecast: Forecast) -> Bool {
  date.day_number() < forecast.issued.micros().floor_div(86_400_000_000)
}

pub spec fn has_passed(state: State, region: Region, forecasts: [Forecast], date: Date) -> Bool {
  claim if result {
    any forecast in forecasts { is_before_issue(date, forecast) }
  }

  last = forecasts.last() else return false
  if last.is_complete(state, region) { return is_before_issue(date, last) }
  has_passed(state, region, forecasts[..forecasts.size - 1], date)
}

// All that a day's figure may depend on, besides the store's rows for that day.
pub spec data Basis { date: Date, is_past: Bool, forecast: Forecast? }

pub spec fn basis_of(state: State, region: Region, forecasts: [Forecast], date: Date) -> Basis {
  Basis {
    date,
    is_past: has_passed(state, region, forecasts, date),
    forecast: forecast_of(state, region, forecasts, date),
  }
}

spec fn Basis.observation(self, state: State, city: City) -> Celsius? {
  if @is_past { state.observations.row((@date, city.name)) } else { none }
}

pub spec fn Basis.is_settled(self, state: State, region: Region) -> Bool {
  every city in region.cities { @observation(state, city) is not none }
}

pub spec fn Basis.has_figure(self, state: State, region: Region) -> Bool {
  @forecast is not none or @is_settled(state, region)
}

spec fn Basis.observed_in(self, state: State, city: City) -> Int {
  if @observation(state, city) is none { 0 } else { city.population }
}

pub spec fn Basis.observed_population(self, state: State, region: Region) -> Int {
  if not @has_figure(state, region) { return 0 }
  region.cities.sum(city => @observed_in(state, city))
}

pub spec fn Basis.forecast_in_use(self, state: State, region: Region) -> Forecast? {
  if @is_settled(state, region) { none } else { @forecast }
}

spec fn Basis.temperatures(self, state: State, city: City) -> [Celsius] {
  if @observation(state, city) is some(celsius) { return [celsius] }
  forecast = @forecast else return []
  ensemble.arrived(forecast.stored(state, @date, city.name))
}

// The day's figure in the units of DegreeDays, or zero if it has none. It's the mean over all of
// the region's population, with a half rounded up.
pub spec fn Basis.amount(self, state: State, region: Region) -> Int {
  people = region.cities.sum(city => city.population)
  if people <= 0 or not @has_figure(state, region) { return 0 }
  total = region.cities.sum(city => {
    city.population * degree_days.city_mean(region.base, @temperatures(state, city))
  })

  (2 * total + people) / (2 * people)
}

pub spec fn Day.rests_on(self, state: State, region: Region, basis: Basis) -> Bool {
  @date == basis.date and @is_past == basis.is_past and match @figure {
    none => not basis.has_figure(state, region)
    some(it) => basis.has_figure(state, region)
      and it.degree_days.units == basis.amount(state, region)
      and it.forecast == basis.forecast_in_use(state, region)
      and it.observed_population == basis.observed_population(state, region)
  }
}

pub spec fn Day.is_as_of(self, state: State, region: Region, forecasts: [Forecast]) -> Bool {
  @rests_on(state, region, basis_of(state, region, forecasts, @date))
}

// Whether `forecasts` is a model's history from its first run to a complete one, or is empty.
pub spec fn ends_complete(state: State, region: Region, forecasts: [Forecast]) -> Bool {
  history.are_stored_in_order(state, forecasts)
    and if forecasts.last() is some(last) { last.is_complete(state, region) }
}

pub spec fn Basis.after(self, next: Forecast) -> Basis {
  Basis {
    date: @date,
    is_past: is_before_issue(@date, next),
    forecast: if next.run.first_day <= @date <= next.run.last_day { next } else { @forecast },
  }
}

// Whether the day is right, or else has no figure, and any forecast of it is among
// `forecasts[..left]`.
spec fn Day.is_right_so_far(
  self,
  state: State,
  region: Region,
  forecasts: [Forecast],
  left: Int,
) -> Bool {
  basis = basis_of(state, region, forecasts, @date)
  if @figure is not none { return @rests_on(state, region, basis) }
  @is_past == basis.is_past
    and not basis.is_settled(state, region)
    and 0 <= left <= forecasts.size
    and basis.forecast == forecast_of(state, region, forecasts[..left], @date)
}

spec fn Day.is_filled(self, state: State, region: Region, before: Day, forecast: Forecast) -> Bool {
  if before.needs(forecast) and forecast.is_complete(state, region) {
    @rests_on(state, region, Basis { date: before.date, is_past: before.is_past, forecast })
  } else {
    self == before
  }
}

proof fn one_run_further_back(
  state: State,
  region: Region,
  forecasts: [Forecast],
  at: Size,
  before: Day,
  after: Day,
) {
  require at < forecasts.size and before.is_right_so_far(state, region, forecasts, at + 1)
  require after.is_filled(state, region, before, forecasts[at])

  claim after.is_right_so_far(state, region, forecasts, at)
}

proof fn all_one_run_further_back(
  state: State,
  region: Region,
  forecasts: [Forecast],
  at: Size,
  before: [Day],
  after: [Day],
) {
  require at < forecasts.size and before.size == after.size

  spec were_right = every day in before { day.is_right_so_far(state, region, forecasts, at + 1) }
  spec are_filled = every i in 0..after.size {
    after[i].is_filled(state, region, before[i], forecasts[at])
  }

  claim if were_right and are_filled {
    every day in after { day.is_right_so_far(state, region, forecasts, at) }
  }

  if were_right and are_filled {
    prove every i in 0..after.size { after[i].is_right_so_far(state, region, forecasts, at) } by {
      one_run_further_back(state, region, forecasts, at, before[i], after[i])
    }
  }
}

// Every city has somebody in it, so only all of them make up the region's population.
pub proof fn settled_when_all_are_observed(state: State, region: Region, basis: Basis) {
  claim basis.is_settled(state, region)
    == (basis.observed_population(state, region) == region.cities.sum(city => city.population))
  claim basis.observed_population(state, region) <= region.cities.sum(city => city.population)
}

// No city is left out of a figure, where it would look like mild weather.
pub proof fn every_city_counts(state: State, region: Region, forecasts: [Forecast], date: Date) {
  spec basis = basis_of(state, region, forecasts, date)
  claim if basis.has_figure(state, region) {
    every city in region.cities { basis.temperatures(state, city).size > 0 }
  }

  if basis.forecast is some(forecast) {
    prove every city in region.cities {
      ensemble.has_member(forecast.stored(state, date, city.name), 0)
    }
  }
}

// A run that's incomplete moves no figure.
pub proof fn incomplete_runs_count_for_nothing(
  state: State,
  region: Region,
  forecasts: [Forecast],
  from: Size,
  date: Date,
) {
  require from <= forecasts.size
  require every at in from..forecasts.size { not forecasts[at].is_complete(state, region) }

  claim basis_of(state, region, forecasts, date) == basis_of(state, region, forecasts[..from], date)

  if from < forecasts.size {
    incomplete_runs_count_for_nothing(state, region, forecasts[..forecasts.size - 1], from, date)
  }
}

// A day that was past stays past, and one that had a figure still has.
pub proof fn no_figure_is_lost(state: State, region: Region, forecasts: [Forecast], date: Date) {
  require history.are_stored_in_order(state, forecasts) and not forecasts.is_empty()

  spec was = basis_of(state, region, forecasts[..forecasts.size - 1], date)
  spec now = basis_of(state, region, forecasts, date)
  claim if was.is_past { now.is_past }
  claim if was.has_figure(state, region) { now.has_figure(state, region) }
}

// Becoming past does nothing to a day that uses no observation.
pub proof fn unobserved_day_stays(state: State, region: Region, was: Basis, now: Basis) {
  claim if was.date == now.date
      and was.forecast == now.forecast
      and not was.is_past
      and now.observed_population(state, region) <= 0 {
    now.amount(state, region) == was.amount(state, region)
  }
}
