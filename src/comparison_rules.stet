// What a day's comparison has to be, for the claims in comparison.stet. None of this runs, and it's
// kept apart from the code so that one slip can't change both.
part of comparison

pub spec fn runs_agree(cities: [CityDay]) -> Bool {
  every city in cities { ensemble.agree(city.earlier, city.later) }
}

// What counts toward a day's figure before the change. A new day counts from nothing.
spec fn counted_before(part: Part, are_complete: Bool, cities: [CityDay]) -> [Counted] {
  cities.map(city => Counted {
    population: city.population,
    temperatures: match part {
      :revised => if are_complete {
        ensemble.arrived(city.earlier)
      } else {
        ensemble.shared(city.earlier, city.later)
      }
      :newly_covered => []
      :observed => if city.observed is none { [] } else { ensemble.arrived(city.earlier) }
    },
  })
}

spec fn counted_after(part: Part, are_complete: Bool, cities: [CityDay]) -> [Counted] {
  cities.map(city => Counted {
    population: city.population,
    temperatures: match part {
      :revised => if are_complete {
        ensemble.arrived(city.later)
      } else {
        ensemble.shared(city.later, city.earlier)
      }
      :newly_covered => ensemble.arrived(city.later)
      :observed => if city.observed is some(celsius) { [celsius] } else { [] }
    },
  })
}

spec fn has_right_figures(
  day: Comparison,
  base: Celsius,
  are_complete: Bool,
  cities: [CityDay],
) -> Bool {
  degree_days.is_demand_of(day.before, base, counted_before(day.part, are_complete, cities))
    and degree_days.is_demand_of(day.after, base, counted_after(day.part, are_complete, cities))
    and day.population == degree_days.people_in(counted_after(day.part, are_complete, cities))
}

// Why a day counts for nothing, or none if it has to be compared.
spec fn omission(part: Part?, are_complete: Bool, cities: [CityDay]) -> Omission? {
  if part is none { return :beyond_later_run }
  if not are_complete {
    has_shared = any city in cities { ensemble.shared(city.later, city.earlier).size > 0 }
    return if part is some(:revised) and has_shared { none } else { :run_incomplete }
  }

  is_observed = any city in cities { city.observed is not none }
  if part is some(:observed) and not is_observed { :awaiting_observations } else { none }
}

pub spec fn is_right(
  outcome: Outcome,
  base: Celsius,
  part: Part?,
  are_complete: Bool,
  cities: [CityDay],
) -> Bool {
  match outcome {
    :compared(day) => part == day.part
      and omission(part, are_complete, cities) is none
      and has_right_figures(day, base, are_complete, cities)
    :left_out(reason) => omission(part, are_complete, cities) == reason
  }
}

// Whether two versions of a city's day differ only in what one of the runs lacks, or in what was
// observed.
spec fn share_the_same(a: CityDay, b: CityDay) -> Bool {
  a.population == b.population
    and ensemble.shared(a.earlier, a.later) == ensemble.shared(b.earlier, b.later)
    and ensemble.shared(a.later, a.earlier) == ensemble.shared(b.later, b.earlier)
}

// While a run is incomplete, nothing but what both runs contain has any effect on a day.
pub proof fn only_what_is_shared_counts(
  base: Celsius,
  part: Part?,
  some_cities: [CityDay],
  others: [CityDay],
) {
  require some_cities.size == others.size <= max_cities
  require every at in 0..others.size { share_the_same(some_cities[at], others[at]) }

  claim compare_day(base, part, false, some_cities) == compare_day(base, part, false, others)

  prove counted_before(:revised, false, some_cities) == counted_before(:revised, false, others)
  prove counted_after(:revised, false, some_cities) == counted_after(:revised, false, others)

  if compare_day(base, part, false, some_cities) is :compared(a)
      and compare_day(base, part, false, others) is :compared(b) {
    // The same temperatures count in both, and they determine the figure before the change.
    degree_days.demand_is_unique(a.before, b.before, base, counted_before(:revised, false, others))

    // They determine the one after it too.
    degree_days.demand_is_unique(a.after, b.after, base, counted_after(:revised, false, others))
  }
}

// Between complete runs, a day is compared on every city, except those yet to be observed.
pub proof fn who_is_compared(outcome: Outcome, base: Celsius, part: Part?, cities: [CityDay]) {
  require is_right(outcome, base, part, true, cities)
  require if part is some(:revised | :newly_covered) {
    every city in cities { ensemble.has_member(city.later, 0) }
  }

  claim if outcome is :compared(day) {
    (day.population < cities.sum(city => city.population))
      == (day.part is :observed and any city in cities { city.observed is none })
  }

  if outcome is :compared(day) {
    spec counted = counted_after(day.part, true, cities)
    prove counted.sum(city => city.population) == cities.sum(city => city.population)
  }
}
