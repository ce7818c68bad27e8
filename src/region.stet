// A region: the cities whose heating demand is added up, and the temperature at which it begins.
import json { Json }

// Names a region, a city or a model. There's one spelling of each, so that a feed's "Berlin" can't
// silently miss a region's "berlin".
pub type Name = Text where is_name(it), "must be 1 to 64 of a-z, 0-9, - and _"

const name_bytes = ascii_set("abcdefghijklmnopqrstuvwxyz0123456789-_")

fn is_name(text: Str) -> Bool {
  1 <= text.size <= 64 and text.bytes.all(b => name_bytes.has(b))
}

// The range refuses kelvins, and markers for missing data such as -999.
pub type Celsius = Decimal(2) where -100 <= it <= 100

pub const max_cities = 500

pub type Population = Int where 1 <= it <= 1_000_000_000

pub data City { name: Name, population: Population }

pub type Cities = List<City>
  where 1 <= it.size <= max_cities and has_distinct_names(it), "must list 1 to 500 different cities"

fn has_distinct_names(cities: [City]) -> Bool {
  Set.of(cities.map(city => city.name)).size == cities.size
}

pub data Region is Json { base: Celsius, cities: Cities }

pub fn Region.population(self) -> Int { @cities.sum(city => city.population) }
