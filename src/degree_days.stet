// Turns one day's temperatures into a region's heating degree days.
import ./region { max_cities, Celsius, Population }

// Two more places than a temperature has, so that one cold member in the largest ensemble still
// shows in its city's mean.
pub type DegreeDays = Decimal(4)

// What one day can come to, given the range of a temperature.
pub type Daily = DegreeDays where 0 <= it <= 200

pub const max_members = 200

// One city's temperatures for a day: one for each ensemble member, or just the one observed.
pub data Sample { population: Population, temperatures: List<Celsius> }
  where 1 <= temperatures.size <= max_members

// A city with no temperatures has no sample, so its population carries no weight.
pub fn sample_of(population: Population, take temperatures: List<Celsius>) -> Sample? {
  require temperatures.size <= max_members

  if temperatures.is_empty() { none } else { Sample { population, temperatures } }
}

// How far a day falls below the base, in the units of DegreeDays.
spec fn shortfall(base: Celsius, temperature: Celsius) -> Int {
  if temperature < base { (base.units - temperature.units) * 100 } else { 0 }
}

// Whether `mean` is the whole number nearest to total / count, with a half rounded up.
spec fn is_nearest(mean: Int, total: Int, count: Int) -> Bool {
  (2 * mean - 1) * count <= 2 * total < (2 * mean + 1) * count
}

fn rounded_mean(total: Int, count: Int) -> Daily {
  require 1 <= count <= max_cities * 1_000_000_000 and 0 <= total <= count * 2_000_000
  claim is_nearest(result.units, total, count)

  DegreeDays.units((2 * total + count) / (2 * count))
}

// The mean of the degree days of each temperature, rounded like `is_nearest`.
pub spec fn city_mean(base: Celsius, temperatures: [Celsius]) -> Int {
  if temperatures.is_empty() { return 0 }
  total = temperatures.sum(temperature => shortfall(base, temperature))
  (2 * total + temperatures.size) / (2 * temperatures.size)
}

// The mean of the members' degree days, which is more than the degree days of their mean
// temperature whenever they lie on both sides of the base.
pub fn of_city(base: Celsius, sample: Sample) -> Daily {
  claim is_nearest(
    result.units,
    sample.temperatures.sum(temperature => shortfall(base, temperature)),
    sample.temperatures.size,
  )

  claim result.units == city_mean(base, sample.temperatures)

  // Warm members never cancel a cold one, and without a cold one there's no demand.
  claim (result > 0) == sample.temperatures.any(temperature => temperature < base)

  total = sample.temperatures.sum(temperature => max(base.units - temperature.units, 0) * 100)
  rounded_mean(total, sample.temperatures.size)
}

pub fn population_of(samples: [Sample]) -> Int { samples.sum(sample => sample.population) }

// The mean of the cities' degree days, weighted by population. With no cities, it's zero.
pub fn of_region(base: Celsius, samples: [Sample]) -> Daily {
  require samples.size <= max_cities
  claim if samples.is_empty() {
    result == 0
  } else {
    is_nearest(
      result.units,
      samples.sum(sample => sample.population * of_city(base, sample).units),
      samples.sum(sample => sample.population),
    )
  }

  claim samples.is_empty()
    or is_nearest(
      result.units,
      samples.sum(sample => sample.population * city_mean(base, sample.temperatures)),
      samples.sum(sample => sample.population),
    )

  if samples.is_empty() { return 0 }
  total = samples.sum(sample => sample.population * of_city(base, sample).units)
  rounded_mean(total, population_of(samples))
}

// A city, and those of its temperatures that count toward a figure. There may be none.
pub spec data Counted { population: Int, temperatures: List<Celsius> }

// The population of the cities that have a temperature.
pub spec fn people_in(cities: [Counted]) -> Int {
  cities.sum(city => if city.temperatures.is_empty() { 0 } else { city.population })
}

// The spec's rule for a figure: degree days for each member, then their mean for each city, and
// then the cities' mean by population.
pub spec fn is_demand_of(amount: Daily, base: Celsius, cities: [Counted]) -> Bool {
  if people_in(cities) == 0 { return amount == 0 }
  total = cities.sum(city => city.population * city_mean(base, city.temperatures))
  is_nearest(amount.units, total, people_in(cities))
}

// The rule leaves no choice of figure.
pub proof fn demand_is_unique(a: Daily, b: Daily, base: Celsius, cities: [Counted]) {
  claim if is_demand_of(a, base, cities) and is_demand_of(b, base, cities) { a == b }
}

// Whether these are the samples of just those cities that have a temperature.
pub spec fn are_samples_of(samples: [Sample], cities: [Counted]) -> Bool {
  samples.map(it => Counted { population: it.population, temperatures: it.temperatures })
    == cities.filter(city => not city.temperatures.is_empty())
}

// A city with no temperatures adds nothing to either sum, so it needs no sample.
pub proof fn samples_add_up(base: Celsius, samples: [Sample], cities: [Counted]) {
  require are_samples_of(samples, cities)

  claim samples.sum(sample => sample.population) == people_in(cities)
  claim samples.sum(sample => sample.population * city_mean(base, sample.temperatures))
    == cities.sum(city => city.population * city_mean(base, city.temperatures))
  claim samples.is_empty() == (people_in(cities) == 0)

  spec present = cities.filter(city => not city.temperatures.is_empty())
  prove samples.sum(sample => sample.population) == present.sum(city => city.population)
  prove samples.sum(sample => sample.population * city_mean(base, sample.temperatures))
    == present.sum(city => city.population * city_mean(base, city.temperatures))
}

// A region is never colder than its coldest city, nor milder than its mildest.
pub proof fn region_lies_between_its_cities(
  base: Celsius,
  samples: [Sample],
  low: Daily,
  high: Daily,
) {
  require 1 <= samples.size <= max_cities
  require every sample in samples { low <= of_city(base, sample) <= high }

  claim low <= of_region(base, samples) <= high

  sum_le(
    samples,
    sample => low.units * sample.population,
    sample => sample.population * of_city(base, sample).units,
  )
  sum_le(
    samples,
    sample => sample.population * of_city(base, sample).units,
    sample => high.units * sample.population,
  )

  // Each bound comes out of its sum, which leaves the population that the mean divides by.
  prove samples.sum(sample => low.units * sample.population)
    == low.units * samples.sum(sample => sample.population)
  prove samples.sum(sample => high.units * sample.population)
    == high.units * samples.sum(sample => sample.population)
}
