// Compares two runs on one day, and says which part of the change that day belongs to.
import time { Date }
import ./degree_days { Counted, Daily, Sample }
import ./ensemble { Ensemble }
import ./region { max_cities, Celsius, Population }
import ./run { Run }

pub type Part = revised | newly_covered | observed

// Returns none for a day that's in no part: one that neither run covers, or one beyond the later
// run's end.
pub fn part_of(day: Date, earlier: Run, later: Run) -> Part? {
  spec is_in_earlier = earlier.first_day <= day <= earlier.last_day
  spec is_in_later = later.first_day <= day <= later.last_day
  claim (result is some(:revised)) == (is_in_earlier and is_in_later)
  claim (result is some(:newly_covered)) == (is_in_later and not is_in_earlier)
  claim (result is some(:observed)) == (is_in_earlier and day < later.first_day)

  if later.covers(day) {
    if earlier.covers(day) { :revised } else { :newly_covered }
  } else if earlier.covers(day) and day < later.first_day {
    :observed
  } else {
    none
  }
}

// All that's known about one city on one day.
pub data CityDay { population: Population, earlier: Ensemble, later: Ensemble, observed: Celsius? }

// `population` is that of the cities that were compared.
pub data Comparison { part: Part, population: Int, before: Daily, after: Daily }

pub type Omission = run_incomplete | awaiting_observations | beyond_later_run
pub type Outcome = compared(Comparison) | left_out(Omission)

pub spec fn runs_agree(cities: [CityDay]) -> Bool {
  every city in cities { ensemble.agree(city.earlier, city.later) }
}

// What counts toward a day's figure before the change. A new day counts from nothing.
spec fn counted_before(part: Part, are_complete: Bool, cities: [CityDay]) -> [Counted] {
  cities.map(city => Counted {
    population: city.population,
    temperatures: match part {
      :revised => if are_complete {
        ensemble.arrived(city.earlier)
      } else {
        ensemble.shared(city.earlier, city.later)
      }
      :newly_covered => []
      :observed => if city.observed is none { [] } else { ensemble.arrived(city.earlier) }
    },
  })
}

spec fn counted_after(part: Part, are_complete: Bool, cities: [CityDay]) -> [Counted] {
  cities.map(city => Counted {
    population: city.population,
    temperatures: match part {
      :revised => if are_complete {
        ensemble.arrived(city.later)
      } else {
        ensemble.shared(city.later, city.earlier)
      }
      :newly_covered => ensemble.arrived(city.later)
      :observed => if city.observed is some(celsius) { [celsius] } else { [] }
    },
  })
}

spec fn has_right_figures(
  day: Comparison,
  base: Celsius,
  are_complete: Bool,
  cities: [CityDay],
) -> Bool {
  degree_days.is_demand_of(day.before, base, counted_before(day.part, are_complete, cities))
    and degree_days.is_demand_of(day.after, base, counted_after(day.part, are_complete, cities))
    and day.population == degree_days.people_in(counted_after(day.part, are_complete, cities))
}

// Why a day counts for nothing, or none if it has to be compared.
spec fn omission(part: Part?, are_complete: Bool, cities: [CityDay]) -> Omission? {
  if part is none { return :beyond_later_run }
  if not are_complete {
    has_shared = any city in cities { ensemble.shared(city.later, city.earlier).size > 0 }
    return if part is some(:revised) and has_shared { none } else { :run_incomplete }
  }

  is_observed = any city in cities { city.observed is not none }
  if part is some(:observed) and not is_observed { :awaiting_observations } else { none }
}

pub spec fn is_right(
  outcome: Outcome,
  base: Celsius,
  part: Part?,
  are_complete: Bool,
  cities: [CityDay],
) -> Bool {
  match outcome {
    :compared(day) => part == day.part
      and omission(part, are_complete, cities) is none
      and has_right_figures(day, base, are_complete, cities)
    :left_out(reason) => omission(part, are_complete, cities) == reason
  }
}

// `are_complete` says whether both runs have all their days and members, for all of the region.
pub fn compare_day(base: Celsius, part: Part?, are_complete: Bool, cities: [CityDay]) -> Outcome {
  require cities.size <= max_cities
  claim if result is :compared(day) { part == day.part and (are_complete or day.part is :revised) }

  claim is_right(result, base, part, are_complete, cities)

  // A day that both runs cover is compared as soon as they have one temperature in common.
  claim if part is some(:revised) and not are_complete {
    (result is :compared(_))
      == any city in cities { ensemble.shared(city.later, city.earlier).size > 0 }
  }

  // What hasn't arrived never looks like a change in the weather.
  claim if not are_complete and result is :compared(day) and runs_agree(cities) {
    day.after == day.before
  }

  match (part, are_complete) {
    (none, _) => :left_out(:beyond_later_run)
    (some(:revised), false) => on_shared_members(base, cities)
    (some(_), false) => :left_out(:run_incomplete)
    (some(:revised), true) => on_all_members(base, cities)
    (some(:newly_covered), true) => from_nothing(base, cities)
    (some(:observed), true) => against_observations(base, cities)
  }
}

fn on_shared_members(base: Celsius, cities: [CityDay]) -> Outcome {
  require cities.size <= max_cities
  claim if result is :compared(day) {
    day.part is :revised and has_right_figures(day, base, false, cities)
  }

  claim if result is :compared(day) and runs_agree(cities) { day.after == day.before }

  before = cities.filter_map(city => {
    degree_days.sample_of(city.population, city.earlier.shared_with(city.later))
  })

  after = cities.filter_map(city => {
    degree_days.sample_of(city.population, city.later.shared_with(city.earlier))
  })

  prove every city in cities {
    if ensemble.agree(city.earlier, city.later) {
      city.earlier.shared_with(city.later) == city.later.shared_with(city.earlier)
    }
  } by {
    ensemble.agreeing_share_alike(city.earlier, city.later)
  }

  proof degree_days.samples_add_up(base, before, counted_before(:revised, false, cities))
  proof degree_days.samples_add_up(base, after, counted_after(:revised, false, cities))
  if after.is_empty() {
    :left_out(:run_incomplete)
  } else {
    compared(base, :revised, before, after)
  }
}

fn on_all_members(base: Celsius, cities: [CityDay]) -> Outcome {
  require cities.size <= max_cities
  claim result is :compared(day)
    and day.part is :revised
    and has_right_figures(day, base, true, cities)

  (before, after) = (earlier_samples(cities), later_samples(cities))
  proof degree_days.samples_add_up(base, before, counted_before(:revised, true, cities))
  proof degree_days.samples_add_up(base, after, counted_after(:revised, true, cities))
  compared(base, :revised, before, after)
}

fn from_nothing(base: Celsius, cities: [CityDay]) -> Outcome {
  require cities.size <= max_cities
  claim result is :compared(day)
    and day.part is :newly_covered
    and has_right_figures(day, base, true, cities)

  after = later_samples(cities)
  proof degree_days.samples_add_up(base, after, counted_after(:newly_covered, true, cities))
  compared(base, :newly_covered, [], after)
}

// Observations come piece by piece too, so a city that has none is left out of both sides.
fn against_observations(base: Celsius, cities: [CityDay]) -> Outcome {
  require cities.size <= max_cities
  claim if result is :compared(day) {
    day.part is :observed and has_right_figures(day, base, true, cities)
  }

  after = cities.filter_map(city => {
    Sample { population: city.population, temperatures: [try city.observed] }
  })

  if after.is_empty() { return :left_out(:awaiting_observations) }
  before = cities.filter_map(city => {
    if city.observed is none { return none }
    degree_days.sample_of(city.population, city.earlier.temperatures())
  })

  proof degree_days.samples_add_up(base, before, counted_before(:observed, true, cities))
  proof degree_days.samples_add_up(base, after, counted_after(:observed, true, cities))
  compared(base, :observed, before, after)
}

fn earlier_samples(cities: [CityDay]) -> List<Sample> {
  cities.filter_map(city => degree_days.sample_of(city.population, city.earlier.temperatures()))
}

fn later_samples(cities: [CityDay]) -> List<Sample> {
  cities.filter_map(city => degree_days.sample_of(city.population, city.later.temperatures()))
}

fn compared(base: Celsius, part: Part, before: [Sample], after: [Sample]) -> Outcome {
  :compared(Comparison {
    part,
    population: degree_days.population_of(after),
    before: degree_days.of_region(base, before),
    after: degree_days.of_region(base, after),
  })
}

// Whether two versions of a city's day differ only in what one of the runs lacks, or in what was
// observed.
spec fn share_the_same(a: CityDay, b: CityDay) -> Bool {
  a.population == b.population
    and ensemble.shared(a.earlier, a.later) == ensemble.shared(b.earlier, b.later)
    and ensemble.shared(a.later, a.earlier) == ensemble.shared(b.later, b.earlier)
}

// While a run is incomplete, nothing but what both runs contain has any effect on a day.
pub proof fn only_what_is_shared_counts(
  base: Celsius,
  part: Part?,
  some_cities: [CityDay],
  others: [CityDay],
) {
  require some_cities.size == others.size <= max_cities
  require every at in 0..others.size { share_the_same(some_cities[at], others[at]) }

  claim compare_day(base, part, false, some_cities) == compare_day(base, part, false, others)

  prove counted_before(:revised, false, some_cities) == counted_before(:revised, false, others)
  prove counted_after(:revised, false, some_cities) == counted_after(:revised, false, others)

  if compare_day(base, part, false, some_cities) is :compared(a)
      and compare_day(base, part, false, others) is :compared(b) {
    // The same temperatures count in both, and they determine each figure.
    degree_days.demand_is_unique(a.before, b.before, base, counted_before(:revised, false, others))
    degree_days.demand_is_unique(a.after, b.after, base, counted_after(:revised, false, others))
  }
}

// Between complete runs, a day is compared on every city, except those yet to be observed.
pub proof fn who_is_compared(outcome: Outcome, base: Celsius, part: Part?, cities: [CityDay]) {
  require is_right(outcome, base, part, true, cities)
  require if part is some(:revised | :newly_covered) {
    every city in cities { ensemble.has_member(city.later, 0) }
  }

  claim if outcome is :compared(day) {
    (day.population < cities.sum(city => city.population))
      == (day.part is :observed and any city in cities { city.observed is none })
  }

  if outcome is :compared(day) {
    spec counted = counted_after(day.part, true, cities)
    prove counted.sum(city => city.population) == cities.sum(city => city.population)
  }
}
