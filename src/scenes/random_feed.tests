// Writes that are drawn at random, for the scenes that compare the server with a plain model.
import random
import ../plain/posted { Posted, Region, Run }
import ../region { Celsius }
import ./api { date, declare, define, delete, observation, observe, post, reading }

pub const model_cities: List<Text> = ["oslo", "bergen", "rome"]

pub fn any_celsius(edit rng: random.Rng) -> Celsius { Celsius.units(rng.below(4000) - 1000) }

// Gives the region any base, and some of the cities, which may differ hugely in size.
pub fn define_at_random(region: Str, edit rng: random.Rng) -> Region {
  var names = copy model_cities, cities = List<(Text, Int)>()
  rng.shuffle(edit names)
  for name in names[..1 + rng.below(names.size)] {
    most = if rng.below(4) == 0 { 1_000_000_000 } else { 9 }
    cities.push((name, 1 + rng.below(most)))
  }

  base = any_celsius(edit rng)
  define(region, base, cities)
  Region { base: base.units, populations: Map.of_pairs(cities) }
}

// These two change the server and `posted` alike.
pub fn add_run(edit posted: Posted, run: Run) {
  expect declare(run.issued(), date(run.first_day), date(run.last_day), run.members).status() == 201
  posted.add_run(run)
}

pub fn remove_run(edit posted: Posted, issued: Str) {
  expect delete(issued).status() == 204
  posted.remove_run(issued)
}

// Posts most of what a run has, or more often all of it. What's posted again is a correction.
pub fn post_at_random(edit posted: Posted, run: Run, edit rng: random.Rng) {
  has_gaps = rng.below(3) == 0
  var readings = List<Text>()
  for city in model_cities {
    for day in run.first_day..=run.last_day {
      for member in 0..run.members {
        if has_gaps and rng.below(3) == 0 { continue }
        celsius = any_celsius(edit rng)
        readings.push(reading(city, date(day), member, celsius))
        posted.cells[(run.issued(), city, day, member)] = celsius.units
      }
    }
  }

  expect post(run.issued(), readings).status() == 200
}

// A run may be issued before others that are stored, or take the place of one.
fn issue_at_random(edit posted: Posted, edit rng: random.Rng) {
  day = 2 + rng.below(6)
  first_day = day + rng.below(3)
  (last_day, members) = (first_day + rng.below(5), 1 + rng.below(3))
  run = Run { issue_day: day, issue_hour: 23 * rng.below(2), first_day, last_day, members }
  if posted.runs.any(it => it.issued() == run.issued()) { remove_run(edit posted, run.issued()) }
  add_run(edit posted, run)
  post_at_random(edit posted, run, edit rng)
}

fn observe_at_random(edit posted: Posted, edit rng: random.Rng) {
  var observations = List<Text>()
  for _ in 0..8 {
    (city, day, celsius) = (model_cities[rng.below(3)], 1 + rng.below(7), any_celsius(edit rng))
    observations.push(observation(city, date(day), celsius))
    posted.observed[(city, day)] = celsius.units
  }

  expect observe(observations).status() == 200
}

pub fn write_at_random(edit posted: Posted, edit rng: random.Rng) {
  match (rng.below(10), rng.choice(posted.runs)) {
    (0, _) => posted.region = define_at_random("north", edit rng)
    (1 | 2, _) => observe_at_random(edit posted, edit rng)
    (3, some(run)) => post_at_random(edit posted, run, edit rng)
    (4, some(run)) => remove_run(edit posted, run.issued())
    else => issue_at_random(edit posted, edit rng)
  }
}

// A run begins on the day of its issue or the next, so a later run may begin before an earlier one.
pub fn any_run_issued(day: Int, hour: Int, edit rng: random.Rng) -> Run {
  first_day = day + rng.below(2)
  Run {
    issue_day: day,
    issue_hour: hour,
    first_day,
    last_day: first_day + rng.below(4),
    members: 1 + rng.below(3),
  }
}

pub type Delivery =
  | forecast(issued: Text, city: Text, day: Int, member: Int)
  | observation(city: Text, day: Int)

// Everything that the feeds will send, in any order. A region may not have all of the cities.
pub fn shuffled_deliveries(earlier: Run, later: Run, edit rng: random.Rng) -> List<Delivery> {
  var deliveries = List<Delivery>()
  for city in model_cities {
    for day in 1..=4 { deliveries.push(:observation(city, day)) }
    for run in [earlier, later] {
      for day in run.first_day..=run.last_day {
        for member in 0..run.members { deliveries.push(:forecast(run.issued(), city, day, member)) }
      }
    }
  }

  // Some come again, as corrections.
  for _ in 0..5 { deliveries.push(deliveries[rng.below(deliveries.size)]) }
  rng.shuffle(edit deliveries)

  // A feed may lag behind the others, so that a whole run waits for the next, or for observations.
  lags = List.filled_by(3, _ => rng.below(2))
  deliveries.sort_by(delivery => match delivery {
    :forecast(issued, _, _, _) => if issued == earlier.issued() { lags[0] } else { lags[1] }
    :observation(_, _) => lags[2]
  })

  deliveries
}
