// Compares two runs on one day, and says which part of the change that day belongs to.
part comparison_rules

import time { Date }
import ./degree_days { Counted, Daily, Sample }
import ./ensemble { Ensemble }
import ./region { max_cities, Celsius, Population }
import ./run { Run }

pub type Part = revised | newly_covered | observed

// Returns none for a day that's in no part: one that neither run covers, or one beyond the later
// run's end.
pub fn part_of(day: Date, earlier: Run, later: Run) -> Part? {
  spec is_in_earlier = earlier.first_day <= day <= earlier.last_day
  spec is_in_later = later.first_day <= day <= later.last_day
  claim (result is some(:revised)) == (is_in_earlier and is_in_later)
  claim (result is some(:newly_covered)) == (is_in_later and not is_in_earlier)
  claim (result is some(:observed)) == (is_in_earlier and day < later.first_day)

  if later.covers(day) {
    if earlier.covers(day) { :revised } else { :newly_covered }
  } else if earlier.covers(day) and day < later.first_day {
    :observed
  } else {
    none
  }
}

// All that's known about one city on one day.
pub data CityDay { population: Population, earlier: Ensemble, later: Ensemble, observed: Celsius? }

// `population` is that of the cities that were compared.
pub data Comparison { part: Part, population: Int, before: Daily, after: Daily }

pub type Omission = run_incomplete | awaiting_observations | beyond_later_run
pub type Outcome = compared(Comparison) | left_out(Omission)

// `are_complete` says whether both runs have all their days and members, for all of the region.
pub fn compare_day(base: Celsius, part: Part?, are_complete: Bool, cities: [CityDay]) -> Outcome {
  require cities.size <= max_cities
  claim is_right(result, base, part, are_complete, cities)
  claim if result is :compared(day) { part == day.part and (are_complete or day.part is :revised) }

  // A day that both runs cover is compared as soon as they have one temperature in common.
  claim if part is some(:revised) and not are_complete {
    (result is :compared(_))
      == any city in cities { ensemble.shared(city.later, city.earlier).size > 0 }
  }

  // What hasn't arrived never looks like a change in the weather.
  claim if not are_complete and result is :compared(day) and runs_agree(cities) {
    day.after == day.before
  }

  match (part, are_complete) {
    (none, _) => :left_out(:beyond_later_run)
    (some(:revised), false) => on_shared_members(base, cities)
    (some(_), false) => :left_out(:run_incomplete)
    (some(:revised), true) => on_all_members(base, cities)
    (some(:newly_covered), true) => from_nothing(base, cities)
    (some(:observed), true) => against_observations(base, cities)
  }
}

fn on_shared_members(base: Celsius, cities: [CityDay]) -> Outcome {
  require cities.size <= max_cities
  claim if result is :compared(day) {
    day.part is :revised and has_right_figures(day, base, false, cities)
  }

  claim if result is :compared(day) and runs_agree(cities) { day.after == day.before }

  before = cities.filter_map(city => {
    degree_days.sample_of(city.population, city.earlier.shared_with(city.later))
  })

  after = cities.filter_map(city => {
    degree_days.sample_of(city.population, city.later.shared_with(city.earlier))
  })

  prove every city in cities {
    if ensemble.agree(city.earlier, city.later) {
      city.earlier.shared_with(city.later) == city.later.shared_with(city.earlier)
    }
  } by {
    ensemble.agreeing_share_alike(city.earlier, city.later)
  }

  proof degree_days.samples_add_up(base, before, counted_before(:revised, false, cities))
  proof degree_days.samples_add_up(base, after, counted_after(:revised, false, cities))
  if after.is_empty() {
    :left_out(:run_incomplete)
  } else {
    compared(base, :revised, before, after)
  }
}

fn on_all_members(base: Celsius, cities: [CityDay]) -> Outcome {
  require cities.size <= max_cities
  claim result is :compared(day)
    and day.part is :revised
    and has_right_figures(day, base, true, cities)

  (before, after) = (earlier_samples(cities), later_samples(cities))
  proof degree_days.samples_add_up(base, before, counted_before(:revised, true, cities))
  proof degree_days.samples_add_up(base, after, counted_after(:revised, true, cities))
  compared(base, :revised, before, after)
}

fn from_nothing(base: Celsius, cities: [CityDay]) -> Outcome {
  require cities.size <= max_cities
  claim result is :compared(day)
    and day.part is :newly_covered
    and has_right_figures(day, base, true, cities)

  after = later_samples(cities)
  proof degree_days.samples_add_up(base, after, counted_after(:newly_covered, true, cities))
  compared(base, :newly_covered, [], after)
}

// Observations come piece by piece too, so a city that has none is left out of both sides.
fn against_observations(base: Celsius, cities: [CityDay]) -> Outcome {
  require cities.size <= max_cities
  claim if result is :compared(day) {
    day.part is :observed and has_right_figures(day, base, true, cities)
  }

  after = cities.filter_map(city => {
    Sample { population: city.population, temperatures: [try city.observed] }
  })

  if after.is_empty() { return :left_out(:awaiting_observations) }
  before = cities.filter_map(city => {
    if city.observed is none { return none }
    degree_days.sample_of(city.population, city.earlier.temperatures())
  })

  proof degree_days.samples_add_up(base, before, counted_before(:observed, true, cities))
  proof degree_days.samples_add_up(base, after, counted_after(:observed, true, cities))
  compared(base, :observed, before, after)
}

fn earlier_samples(cities: [CityDay]) -> List<Sample> {
  cities.filter_map(city => degree_days.sample_of(city.population, city.earlier.temperatures()))
}

fn later_samples(cities: [CityDay]) -> List<Sample> {
  cities.filter_map(city => degree_days.sample_of(city.population, city.later.temperatures()))
}

fn compared(base: Celsius, part: Part, before: [Sample], after: [Sample]) -> Outcome {
  :compared(Comparison {
    part,
    population: degree_days.population_of(after),
    before: degree_days.of_region(base, before),
    after: degree_days.of_region(base, after),
  })
}
