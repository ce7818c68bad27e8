// Compares two runs on one day, and says which part of the change that day belongs to.
import time { Date }
import ./degree_days { Daily, Sample }
import ./ensemble { Ensemble }
import ./region { max_cities, Celsius, Population }
import ./run { Run }

pub type Part = revised | newly_covered | observed

// Returns none for a day that's in no part: one that neither run covers, or one beyond the later
// run's end.
pub fn part_of(day: Date, earlier: Run, later: Run) -> Part? {
  if later.covers(day) {
    if earlier.covers(day) { :revised } else { :newly_covered }
  } else if earlier.covers(day) and day < later.first_day {
    :observed
  } else {
    none
  }
}

// All that's known about one city on one day.
pub data CityDay { population: Population, earlier: Ensemble, later: Ensemble, observed: Celsius? }

// `population` is that of the cities that were compared.
pub data Comparison { part: Part, population: Int, before: Daily, after: Daily }

pub type Omission = run_incomplete | awaiting_observations | beyond_later_run
pub type Outcome = compared(Comparison) | left_out(Omission)

spec fn runs_agree(cities: [CityDay]) -> Bool {
  every city in cities { ensemble.agree(city.earlier, city.later) }
}

// `are_complete` says whether both runs have all their days and members, for all of the region.
pub fn compare_day(base: Celsius, part: Part?, are_complete: Bool, cities: [CityDay]) -> Outcome {
  require cities.size <= max_cities
  claim if result is :compared(day) { part == day.part and (are_complete or day.part is :revised) }

  // A day that both runs cover is compared as soon as they have one temperature in common.
  claim if part is some(:revised) and not are_complete {
    (result is :compared(_))
      == any city in cities { ensemble.shared(city.later, city.earlier).size > 0 }
  }

  // What hasn't arrived never looks like a change in the weather.
  claim if not are_complete and result is :compared(day) and runs_agree(cities) {
    day.after == day.before
  }

  match (part, are_complete) {
    (none, _) => :left_out(:beyond_later_run)
    (some(:revised), false) => on_shared_members(base, cities)
    (some(_), false) => :left_out(:run_incomplete)
    (some(:revised), true) =>
      compared(base, :revised, earlier_samples(cities), later_samples(cities))
    (some(:newly_covered), true) => compared(base, :newly_covered, [], later_samples(cities))
    (some(:observed), true) => against_observations(base, cities)
  }
}

fn on_shared_members(base: Celsius, cities: [CityDay]) -> Outcome {
  claim if result is :compared(day) { day.part is :revised }
  claim if result is :compared(day) and runs_agree(cities) { day.after == day.before }

  before = cities.filter_map(city => {
    degree_days.sample_of(city.population, city.earlier.shared_with(city.later))
  })

  after = cities.filter_map(city => {
    degree_days.sample_of(city.population, city.later.shared_with(city.earlier))
  })

  prove every city in cities {
    if ensemble.agree(city.earlier, city.later) {
      city.earlier.shared_with(city.later) == city.later.shared_with(city.earlier)
    }
  } by {
    ensemble.agreeing_share_alike(city.earlier, city.later)
  }

  if after.is_empty() {
    :left_out(:run_incomplete)
  } else {
    compared(base, :revised, before, after)
  }
}

// Observations come piece by piece too, so a city that has none is left out of both sides.
fn against_observations(base: Celsius, cities: [CityDay]) -> Outcome {
  after = cities.filter_map(city => {
    Sample { population: city.population, temperatures: [try city.observed] }
  })

  if after.is_empty() { return :left_out(:awaiting_observations) }
  compared(
    base,
    :observed,
    earlier_samples(cities.filter(city => city.observed is not none)),
    after,
  )
}

fn earlier_samples(cities: [CityDay]) -> List<Sample> {
  cities.filter_map(city => degree_days.sample_of(city.population, city.earlier.temperatures()))
}

fn later_samples(cities: [CityDay]) -> List<Sample> {
  cities.filter_map(city => degree_days.sample_of(city.population, city.later.temperatures()))
}

fn compared(base: Celsius, part: Part, before: [Sample], after: [Sample]) -> Outcome {
  :compared(Comparison {
    part,
    population: degree_days.population_of(after),
    before: degree_days.of_region(base, before),
    after: degree_days.of_region(base, after),
  })
}

// Whether two versions of a city's day differ only in what one of the runs lacks, or in what was
// observed.
spec fn share_the_same(a: CityDay, b: CityDay) -> Bool {
  a.population == b.population
    and ensemble.shared(a.earlier, a.later) == ensemble.shared(b.earlier, b.later)
    and ensemble.shared(a.later, a.earlier) == ensemble.shared(b.later, b.earlier)
}

// While a run is incomplete, nothing but what both runs contain has any effect on a day.
pub proof fn only_what_is_shared_counts(
  base: Celsius,
  part: Part?,
  some_cities: [CityDay],
  others: [CityDay],
) {
  require some_cities.size == others.size <= max_cities
  require every at in 0..others.size { share_the_same(some_cities[at], others[at]) }

  claim compare_day(base, part, false, some_cities) == compare_day(base, part, false, others)
}
