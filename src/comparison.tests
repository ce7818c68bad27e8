fn january(day: Int) -> Date { Date.of(2027, 1, day) else panic("that's a date") }

fn parts_of_first_week(earlier: (Int, Int), later: (Int, Int)) -> Text {
  first = Run { first_day: january(earlier.0), last_day: january(earlier.1), members: 1 }
  second = Run { first_day: january(later.0), last_day: january(later.1), members: 1 }
  january(1)
    .through(january(7))
    .map(day => part_of(day, first, second)?.name[..1] else "-")
    .join("")
}

test "a day's part goes by which runs cover it" {
  expect parts_of_first_week((1, 5), (2, 6)) == "orrrrn-"
  expect parts_of_first_week((1, 7), (2, 4)) == "orrr---"
  expect parts_of_first_week((1, 2), (5, 6)) == "oo--nn-"
  expect parts_of_first_week((3, 4), (2, 5)) == "-nrrn--"
}

fn city(
  population: Population,
  take earlier: List<Celsius?>,
  take later: List<Celsius?>,
  observed: Celsius? = none,
) -> CityDay {
  CityDay {
    population,
    earlier: Ensemble { members: earlier },
    later: Ensemble { members: later },
    observed,
  }
}

fn moved(part: Part, population: Int, before: Daily, after: Daily) -> Outcome {
  :compared(Comparison { part, population, before, after })
}

test "complete runs are compared on all their members, even if one has more" {
  expect compare_day(18, :revised, true, [city(1, [10], [10, 6])]) == moved(:revised, 1, 8, 10)
}

test "an incomplete run is compared on the cities and members that both have" {
  cities = [
    city(3, [10, 0, none], [9, none, -20]),
    city(1, [14, 12, none], [14, 16, none]),
    city(50, [-30, none, none], [none, 25, none]),
    city(50, [-30, -30, -30], []),
  ]

  expect compare_day(18, :revised, false, cities) == moved(:revised, 4, 7.25, 7.5)
  expect compare_day(18, :revised, false, cities[2..]) == :left_out(:run_incomplete)
}

test "a new day counts in full, once both runs are complete" {
  cities = [city(1, [], [10, 6])]
  expect compare_day(18, :newly_covered, true, cities) == moved(:newly_covered, 1, 0, 10)
  expect compare_day(18, :newly_covered, false, cities) == :left_out(:run_incomplete)
}

test "a past day is compared on the cities that have been observed" {
  cities = [city(1, [10, 6], [], 5), city(9, [-30, -30], [])]
  expect compare_day(18, :observed, true, cities) == moved(:observed, 1, 10, 13)
  expect compare_day(18, :observed, true, cities[1..]) == :left_out(:awaiting_observations)
  expect compare_day(18, :observed, false, cities) == :left_out(:run_incomplete)
}
