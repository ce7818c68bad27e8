// The change between two runs, and which two those are by default.
import random
import server/scenarios
import ../main { with_server }
import ../plain/change_model
import ../plain/posted { Posted, Region }
import ../region { Celsius }
import ./api {
  before_and_after, change, column, date, declare, define, delete, issued_on, observation,
  observations_in_both, observe, post, post_members, reading, readings_in_both, report_on,
}
import ./model_checks { expect_change_as_in, expect_demand_as_in }
import ./random_feed {
  add_run, any_celsius, any_run_issued, define_at_random, shuffled_deliveries, write_at_random,
}
import ./setups { post_runs_around_an_outage, with_north }

with scenarios

test "a change is explained at each stage of a new run's arrival" {
  with_north(() => {
    _ = declare(issued_on(1), date(1), date(2), members: 2)
    for day in [1, 2] {
      post_members(issued_on(1), "oslo", date(day), [8, 28])
      post_members(issued_on(1), "bergen", date(day), [17, 17])
    }

    _ = declare(issued_on(2), date(2), date(3), members: 2)
    empty = change()
    expect empty.json_at("totals.change") == "0.0000" and empty.int_at("left_out.size") == 3

    // Oslo's cold member comes first. It's compared with itself, and not with the old mean.
    post_members(issued_on(2), "oslo", date(2), [7])
    post_members(issued_on(2), "oslo", date(3), [10, 10])
    partial = change()
    expect partial.json_at("days")
      == `[{"day":"2027-01-02","part":"revised","population":3,"before":10.0000,"after":11.0000,"change":1.0000}]`
    expect partial.json_at("left_out.1") == `{"day":"2027-01-03","reason":"run_incomplete"}`

    post_members(issued_on(2), "oslo", date(2), [7, 28])
    for day in [2, 3] { post_members(issued_on(2), "bergen", date(day), [16, 16]) }
    complete = change()
    expect complete.json_at("totals.parts")
      == `{"revised":0.6250,"newly_covered":6.5000,"observed":0.0000}`
    expect complete.json_at("left_out") == `[{"day":"2027-01-01","reason":"awaiting_observations"}]`
    expect complete.json_at("provisional") == "true"

    _ = observe([observation("oslo", date(1), 15)])
    expect change().json_at("totals.parts.observed") == "-2.0000"
    expect change().json_at("provisional") == "true"

    _ = observe([observation("bergen", date(1), 19)])
    settled = change()
    expect settled.json_at("provisional") == "false"
    expect settled.json_at("totals")
      == `{"before":8.0000,"after":13.3750,"change":5.3750,"parts":{"revised":0.6250,"newly_covered":6.5000,"observed":-1.7500}}`

    // Later weather doesn't rewrite what these two runs disagreed about.
    _ = observe(observations_in_both(date(2), -20))
    expect change().body == settled.body
  })
}

test "runs that are issued on the same day are kept apart" {
  with_north(() => {
    // The run of 06:00 arrives first, and the one of 12:00 reaches a day further.
    for (hour, last_day, celsius) in [(6, 1, 8), (0, 1, 10), (12, 2, 7)] {
      issued = issued_on(1, hour)
      expect declare(issued, date(1), date(last_day)).status() == 201
      for day in 1..=last_day {
        piece = readings_in_both(date(day), Celsius.units(celsius * 100))
        expect post(issued, piece).int_at("added") == 2
      }
    }

    // Every run still covers this day, so its observation plays no part.
    _ = observe([observation("oslo", date(1), -20)])
    morning = change("&to={issued_on(1, 6)}")
    expect morning.text_at("from.issued") == issued_on(1, 0)
    expect morning.json_at("totals")
      == `{"before":8.0000,"after":10.0000,"change":2.0000,"parts":{"revised":2.0000,"newly_covered":0.0000,"observed":0.0000}}`
    expect morning.json_at("left_out") == "[]" and morning.json_at("provisional") == "false"
    expect change().json_at("totals.parts")
      == `{"revised":1.0000,"newly_covered":11.0000,"observed":0.0000}`
    expect change("&from={issued_on(1, 6)}&to={issued_on(1, 0)}").status() == 400

    expect delete(issued_on(1, 6)).status() == 204
    expect change().json_at("totals.parts")
      == `{"revised":3.0000,"newly_covered":11.0000,"observed":0.0000}`
  })
}

test "the server agrees with a plain model, in whatever order the pieces come" (seed: u64) {
  var rng = random.new(seed), posted = Posted {}
  earlier = any_run_issued(1, 0, edit rng)
  later = any_run_issued(1 + rng.below(3), 6 * (1 + rng.below(3)), edit rng)
  with_server(() => {
    names = ["north", "south"]
    var regions = Map<Text, Region>()
    for name in names { regions[name] = define_at_random(name, edit rng) }
    for run in [earlier, later] { add_run(edit posted, run) }

    for piece in shuffled_deliveries(earlier, later, edit rng).chunks(7) {
      var readings = Map<Text, List<Text>>(), observations = List<Text>()
      for delivery in piece {
        celsius = any_celsius(edit rng)
        match delivery {
          :forecast(issued, city, day, member) => {
            readings.get_or_insert(issued, []).push(reading(city, date(day), member, celsius))
            posted.cells[(issued, city, day, member)] = celsius.units
          }
          :observation(city, day) => {
            observations.push(observation(city, date(day), celsius))
            posted.observed[(city, day)] = celsius.units
          }
        }
      }

      for issued, of_run in readings { expect post(issued, of_run).status() == 200 }
      expect observe(observations).status() == 200
      if rng.below(4) == 0 {
        name = names[rng.below(2)]
        regions[name] = define_at_random(name, edit rng)
      }

      for name, region in regions {
        posted.region = region
        expect_change_as_in(posted, name, earlier, later)
        for run in posted.runs { expect_demand_as_in(posted, name, run) }
      }
    }
  })
}

test "the runs to compare are the model's last two, unless they're named" {
  with_north(() => {
    for model in ["gef", "gefs-ext"] {
      expect declare(issued_on(1), date(1), date(5), model: model).status() == 201
    }

    _ = declare(issued_on(4), date(4), date(5))
    expect change().status() == 404
    for day in [2, 3] { _ = declare(issued_on(day), date(day), date(5)) }
    for (query, from, to) in [
      ("", 3, 4),
      ("&to={issued_on(3)}", 2, 3),
      ("&from={issued_on(2)}", 2, 4),
    ] {
      reply = change(query)
      expect reply.text_at("from.issued") == issued_on(from)
      expect reply.text_at("to.issued") == issued_on(to)
    }

    expect change("&from={issued_on(4)}").status() == 400
    expect change("&from={issued_on(3)}&to={issued_on(2)}").status() == 400
    expect change("&from={issued_on(1)}").status() == 404
  })
}

test "the default change passes over a run that was abandoned" {
  with_north(() => {
    post_runs_around_an_outage()
    reply = change()
    expect reply.text_at("from.issued") == issued_on(1) and reply.json_at("provisional") == "true"
    expect reply.json_at("totals")
      == `{"before":20.0000,"after":64.0000,"change":44.0000,"parts":{"revised":12.0000,"newly_covered":32.0000,"observed":0.0000}}`
    expect column(reply, "left_out", "reason") == "awaiting_observations awaiting_observations"

    named = change("&from={issued_on(2)}")
    expect named.json_at("totals.change") == "0.0000" and named.json_at("days") == "[]"
  })
}

test "the default change is from the region's last complete run, or else from the run before" {
  with_north(() => {
    post_runs_around_an_outage()
    original = change().body
    for day in 2..=5 { post_members(issued_on(2), "oslo", date(day), [5]) }
    expect change().body == original

    define("east", 18, [("oslo", 3)])
    expect report_on("east", "change").text_at("from.issued") == issued_on(2)
    expect before_and_after("east") == "39.0000 64.0000"

    expect delete(issued_on(1)).status() == 204
    expect change().text_at("from.issued") == issued_on(2)
    expect before_and_after("north") == "39.0000 48.0000"
    expect column(change(), "days", "population") == "3 3 3"
  })
}

test "the default change is from the run that a plain model picks" (seed: u64) {
  var rng = random.new(seed), posted = Posted {}
  with_server(() => {
    posted.region = define_at_random("north", edit rng)
    for _ in 0..16 {
      write_at_random(edit posted, edit rng)
      to = rng.choice(posted.runs) else continue
      query = if posted.runs.last() == some(to) { "" } else { "&to={to.issued()}" }
      reply = change(query)
      if change_model.default_from(posted, to) is some(from) {
        expect reply.text_at("from.issued") == from.issued()
        expect reply.body == change("&from={from.issued()}&to={to.issued()}").body
      } else {
        expect reply.status() == 404
      }
    }
  })
}
