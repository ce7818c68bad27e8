fn city(population: Population, take temperatures: List<Celsius>) -> Sample {
  Sample { population, temperatures }
}

test "a day counts by how far it falls below the base" {
  expect of_city(18, city(1, [-2.25])) == 20.25
  expect of_city(18, city(1, [18])) == 0
  expect of_city(18, city(1, [30])) == 0
}

test "a warm member doesn't cancel a cold one" { expect of_city(18, city(1, [8, 28])) == 5 }

test "a warm city doesn't cancel a cold one" {
  expect of_region(18, [city(1, [8]), city(1, [28])]) == 5
}

test "a city counts by its population, however many members it has" {
  expect of_region(18, [city(3, [8]), city(1, [16, 16, 16, 16])]) == 8
}

test "a mean is rounded to the nearest unit, and a half goes up" {
  expect of_city(18, city(1, [17, 18, 18])) == 0.3333
  expect of_city(18, city(1, [16, 18, 18])) == 0.6667
  expect of_region(18, [city(1, [17.99]), city(199, [18])]) == 0.0001
  expect of_region(18, [city(1, [17.99]), city(200, [18])]) == 0
}

test "the largest and coldest region fits" {
  coldest = city(1_000_000_000, List<Celsius>.filled(max_members, -100))
  expect of_region(100, List.filled(max_cities, coldest)) == 200
}
