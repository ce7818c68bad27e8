// What scenes of several subjects begin with, and how they restart the server and set its clock.
import time
import server/scenarios { checkpoint, kill, move_clock, start }
import ../main { with_server }
import ../region { Celsius }
import ./api { date, declare, define, issued_on, post, reading, readings_in_both }

pub fn restart() {
  kill()
  start([])
}

pub fn set_clock(to: Moment) { move_clock(to - Moment.from_ms(checkpoint().at)) }

pub fn midnight_on(day: Int) -> Moment { time.parse(issued_on(day)) else panic("that's a time") }

pub const north =
  `{"base":18.00,"cities":[{"name":"oslo","population":3},{"name":"bergen","population":1}]}`

pub fn define_north() { define("north", 18, [("oslo", 3), ("bergen", 1)]) }

pub fn with_north(scenario: fn()) {
  with_server(() => {
    define_north()
    scenario()
  })
}

// Declares a run of one member, and gives both cities that temperature on all its days.
pub fn post_whole_run(
  issued: Str,
  first_day: Int,
  last_day: Int,
  celsius: Celsius,
  model: Str = "gefs",
) {
  expect declare(issued, date(first_day), date(last_day), model: model).status() == 201
  for day in first_day..=last_day {
    expect post(issued, readings_in_both(date(day), celsius), model).status() == 200
  }
}

// Two runs of one member revise January 2. The later one has nothing for Turku.
pub fn post_a_revision() {
  for day in [1, 2] { _ = declare(issued_on(day), date(2), date(2)) }
  _ = post(issued_on(1), [
    reading("oslo", date(2), 0, 10),
    reading("bergen", date(2), 0, 16),
    reading("turku", date(2), 0, 0),
  ])
  _ = post(issued_on(2), [reading("oslo", date(2), 0, 6), reading("bergen", date(2), 0, 14)])
}

// January 2's run is declared and never posted.
pub fn post_runs_around_an_outage() {
  post_whole_run(issued_on(1), 1, 4, 8)
  expect declare(issued_on(2), date(2), date(5)).status() == 201
  post_whole_run(issued_on(3), 3, 6, 2)
}

// A run of one day, with enough cities that it takes three batches to remove.
pub fn post_a_large_run() -> List<Text> {
  piece = List.filled_by(401, at => reading("city-{at}", date(1), 0, 5))
  expect declare(issued_on(1), date(1), date(1)).status() == 201
  expect post(issued_on(1), piece).int_at("added") == 401
  piece
}
