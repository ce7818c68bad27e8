// Compares two runs on one day, and says which part of the change that day belongs to.
import time { Date }
import ./degree_days { Daily, Sample }
import ./ensemble { Ensemble }
import ./region { max_cities, Celsius, Population }
import ./run { Run }

pub type Part = revised | newly_covered | observed

// Returns none for a day that's in no part: one that neither run covers, or one beyond the later
// run's end.
pub fn part_of(day: Date, earlier: Run, later: Run) -> Part? {
  if later.covers(day) {
    if earlier.covers(day) { :revised } else { :newly_covered }
  } else if earlier.covers(day) and day < later.first_day {
    :observed
  } else {
    none
  }
}

// All that's known about one city on one day.
pub data CityDay { population: Population, earlier: Ensemble, later: Ensemble, observed: Celsius? }

// `population` is that of the cities that were compared.
pub data Comparison { part: Part, population: Int, before: Daily, after: Daily }

pub type Omission = run_incomplete | awaiting_observations | beyond_later_run
pub type Outcome = compared(Comparison) | left_out(Omission)

// `are_complete` says whether both runs have all their days and members, for all of the region.
pub fn compare_day(base: Celsius, part: Part?, are_complete: Bool, cities: [CityDay]) -> Outcome {
  require cities.size <= max_cities

  match (part, are_complete) {
    (none, _) => :left_out(:beyond_later_run)
    (some(:revised), false) => on_shared_members(base, cities)
    (some(_), false) => :left_out(:run_incomplete)
    (some(:revised), true) =>
      compared(base, :revised, earlier_samples(cities), later_samples(cities))
    (some(:newly_covered), true) => compared(base, :newly_covered, [], later_samples(cities))
    (some(:observed), true) => against_observations(base, cities)
  }
}

fn on_shared_members(base: Celsius, cities: [CityDay]) -> Outcome {
  before = cities.filter_map(city => {
    degree_days.sample_of(city.population, city.earlier.shared_with(city.later))
  })

  after = cities.filter_map(city => {
    degree_days.sample_of(city.population, city.later.shared_with(city.earlier))
  })

  if after.is_empty() {
    :left_out(:run_incomplete)
  } else {
    compared(base, :revised, before, after)
  }
}

// Observations come piece by piece too, so a city that has none is left out of both sides.
fn against_observations(base: Celsius, cities: [CityDay]) -> Outcome {
  after = cities.filter_map(city => {
    Sample { population: city.population, temperatures: [try city.observed] }
  })

  if after.is_empty() { return :left_out(:awaiting_observations) }
  compared(
    base,
    :observed,
    earlier_samples(cities.filter(city => city.observed is not none)),
    after,
  )
}

fn earlier_samples(cities: [CityDay]) -> List<Sample> {
  cities.filter_map(city => degree_days.sample_of(city.population, city.earlier.temperatures()))
}

fn later_samples(cities: [CityDay]) -> List<Sample> {
  cities.filter_map(city => degree_days.sample_of(city.population, city.later.temperatures()))
}

fn compared(base: Celsius, part: Part, before: [Sample], after: [Sample]) -> Outcome {
  :compared(Comparison {
    part,
    population: degree_days.population_of(after),
    before: degree_days.of_region(base, before),
    after: degree_days.of_region(base, after),
  })
}
