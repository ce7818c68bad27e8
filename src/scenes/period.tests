// Following a period from run to run. normal.tests has the days that a normal fills out.
import random
import tasks
import server/scenarios { Reply, anonymous }
import ../main { with_far_run, with_server }
import ../plain/period_model
import ../plain/posted { Posted, Run }
import ./api {
  analyst, change, column, date, declare, delete, demand, feed, is_refused, issued_on, observation,
  observations_in_both, observe, period, post, post_members, reading, readings_in_both, report_on,
  step_at,
}
import ./model_checks { expect_fields, expect_period_as_in }
import ./random_feed { add_run, define_at_random, model_cities, post_at_random, write_at_random }
import ./setups { define_north, midnight_on, post_whole_run, set_clock, with_north }

with scenarios

// Where each step ends and what's arriving, or else why there's no report.
fn outline(reply: Reply) -> Text {
  if reply.status() != 200 { return "{reply.status()} {reply.text_at("message")}" }
  ends = column(reply, "steps", "totals.after")
  if reply.json_at("arriving") == "null" { return ends }
  received = reply.int_at("arriving.run.received")
  "{ends}, with {received} in and {reply.json_at("arriving.change")} so far"
}

test "a period's day has the latest complete forecast of it, until it's past and observed" {
  with_north(() => {
    (long, short) = (issued_on(1), issued_on(3))
    post_whole_run(long, 1, 5, 8)
    _ = declare(issued_on(2), date(2), date(5))
    for day in 2..=5 { post_members(issued_on(2), "oslo", date(day), [-30]) }

    // This run begins on January 4, but January 3 isn't past, so its observation doesn't count.
    post_whole_run(short, 4, 4, 6)
    _ = observe([1, 2, 3].map(day => observation("bergen", date(day), 2)))
    _ = observe([observation("oslo", date(1), 20)])
    reply = period(date(1), date(5))
    expect column(reply, "days", "degree_days") == "4.0000 11.5000 10.0000 12.0000 10.0000"
    expect column(reply, "days", "run") == "null {long} {long} {short} {long}"
    expect column(reply, "days", "observed_population") == "4 1 0 0 0"
    expect reply.int_at("population") == 4 and reply.json_at("total") == "47.5000"
    expect reply.json_at("settled") == "false"
    expect period(date(1), date(1)).json_at("settled") == "true"
    expect period(date(1), date(6)).json_at("total") == "null"
    expect period(date(1), date(5), "&to={long}").json_at("total") == "50.0000"
  })
}

test "a period is followed through a short run, late observations, a slow run and a removal" {
  with_north(() => {
    (a, b) = (issued_on(1), issued_on(2))
    post_whole_run(a, 1, 4, 8)
    first = period(date(1), date(5))
    expect first.json_at("steps")
      == `[{"issued":"2027-01-01T00:00:00.000Z","totals":{"before":0.0000,"after":40.0000,"change":40.0000,"parts":{"revised":0.0000,"newly_covered":40.0000,"observed":0.0000}},"covered":4,"skipped":0}]`
    expect first.json_at("days.4")
      == `{"day":"2027-01-05","degree_days":null,"part":null,"change":0.0000,"run":null,"observed_population":0}`
    expect first.json_at("total") == "null" and first.json_at("settled") == "false"
    expect first.json_at("arriving") == "null"

    post_whole_run(b, 2, 3, 6)
    short = period(date(1), date(5))
    expect step_at(short, 1) == "40.0000 44.0000 4.0000 0.0000 0.0000"
    expect column(short, "days", "degree_days") == "10.0000 12.0000 12.0000 10.0000 null"
    expect column(short, "days", "run") == "{a} {b} {b} {a} null"
    expect column(short, "days", "part") == "null revised revised null null"

    _ = observe([observation("bergen", date(1), 2)])
    expect period(date(1), date(5)).json_at("days.0")
      == `{"day":"2027-01-01","degree_days":11.5000,"part":"observed","change":1.5000,"run":"2027-01-01T00:00:00.000Z","observed_population":1}`
    _ = observe([observation("oslo", date(1), 20)])
    _ = observe(observations_in_both(date(2), 7))
    observed = period(date(1), date(5))
    expect observed.json_at("days.0")
      == `{"day":"2027-01-01","degree_days":4.0000,"part":"observed","change":-6.0000,"run":null,"observed_population":4}`
    expect observed.json_at("days.1.degree_days") == "12.0000"
    expect observed.json_at("steps.0") == first.json_at("steps.0")
    expect step_at(observed, 1) == "40.0000 38.0000 4.0000 0.0000 -6.0000"

    _ = declare(issued_on(3), date(3), date(5), members: 2)
    for day in 3..=5 { post_members(issued_on(3), "oslo", date(day), [5]) }
    partial = period(date(1), date(5))
    for field in ["population", "steps", "days", "total", "settled"] {
      expect partial.json_at(field) == observed.json_at(field)
    }

    expect partial.json_at("arriving.run") == demand().json_at("run")
    expect (partial.int_at("arriving.run.received"), partial.int_at("arriving.run.expected"))
      == (3, 12)
    expect partial.json_at("arriving.change") == "4.0000"
    expect partial.json_at("arriving.days")
      == `[{"day":"2027-01-03","part":"revised","population":3,"before":12.0000,"after":13.0000,"change":1.0000},{"day":"2027-01-04","part":"revised","population":3,"before":10.0000,"after":13.0000,"change":3.0000}]`

    for day in 3..=5 {
      _ = post(issued_on(3), [reading("oslo", date(day), 1, 21)])
      post_members(issued_on(3), "bergen", date(day), [5, 5])
    }

    whole = period(date(1), date(5))
    expect column(whole, "days", "degree_days") == "4.0000 11.0000 8.1250 8.1250 8.1250"
    expect step_at(whole, 2) == "38.0000 39.3750 -5.7500 8.1250 -1.0000"
    expect column(whole, "steps", "covered") == "4 4 5"
    expect whole.json_at("total") == "39.3750" and whole.json_at("settled") == "false"
    expect whole.json_at("arriving") == "null"
    over = period(date(1), date(2))
    expect over.json_at("total") == "15.0000" and over.json_at("settled") == "true"
    expect period(date(1), date(5), "&to={b}&limit=1").json_at("steps")
      == "[{observed.json_at("steps.1")}]"

    expect delete(b).status() == 204
    expect declare(issued_on(2), date(2), date(3)).status() == 201
    without_b = period(date(1), date(5))
    expect column(without_b, "steps", "skipped") == "0 1"
    expect step_at(without_b, 1) == "40.0000 39.3750 -3.7500 8.1250 -5.0000"
    empty = period(date(1), date(5), "&to={b}")
    expect empty.json_at("steps") == first.json_at("steps")
    expect empty.json_at("arriving.days") == "[]" and empty.json_at("arriving.change") == "0.0000"
  })
}

test "a day isn't past on the date of issue, and with no forecast it needs every observation" {
  with_north(() => {
    post_whole_run(issued_on(1, 6), 1, 4, -30)
    post_whole_run(issued_on(1), 1, 2, 8, model: "b")
    post_whole_run(issued_on(1, 18), 2, 2, 9, model: "b")
    _ = observe([observation("oslo", date(1), 20), observation("bergen", date(1), 2)])
    _ = observe([observation("bergen", "2026-12-31", 14)])
    path = "/regions/north/period?model=b&first_day=2026-12-31&last_day=2027-01-02"
    waiting = analyst().get(path)
    expect step_at(waiting, 1) == "20.0000 19.0000 -1.0000 0.0000 0.0000"
    expect column(waiting, "days", "degree_days") == "null 10.0000 9.0000"
    expect column(waiting, "days", "observed_population") == "0 0 0"
    expect waiting.json_at("total") == "null"

    _ = observe([observation("oslo", "2026-12-31", 14)])
    observed = analyst().get(path)
    expect step_at(observed, 0) == "0.0000 24.0000 0.0000 24.0000 0.0000"
    expect observed.json_at("total") == "23.0000"
  })
}

test "a change can count a day as observed at an earlier run than a period does" {
  with_north(() => {
    post_whole_run(issued_on(1), 1, 3, 8)
    post_whole_run(issued_on(1, 12), 2, 4, 8)
    expect observe(observations_in_both(date(1), -2)).status() == 200
    expect change().json_at("totals")
      == `{"before":30.0000,"after":50.0000,"change":20.0000,"parts":{"revised":0.0000,"newly_covered":10.0000,"observed":10.0000}}`
    expect step_at(period(date(1), date(4)), 1) == "30.0000 40.0000 0.0000 10.0000 0.0000"
  })
}

test "a period isn't settled until its last day is over" {
  with_north(() => {
    set_clock(midnight_on(9) + 12h)
    expect observe(observations_in_both(date(8), 8) + observations_in_both(date(9), 8)).status()
      == 200
    post_whole_run(issued_on(10), 10, 10, 8)
    expect period(date(8), date(8)).json_at("settled") == "true"
    early = period(date(8), date(9))
    expect early.json_at("total") == "20.0000" and early.json_at("settled") == "false"

    set_clock(midnight_on(10) - 1s)
    expect period(date(8), date(9)).body == early.body
    set_clock(midnight_on(10))
    expect period(date(8), date(9)).body == early.body.replace(`"settled":false`, `"settled":true`)
  })
}

test "a period has its last ten steps, unless up to thirty are asked for" {
  with_north(() => {
    for day in 1..=31 { post_whole_run(issued_on(day), day, day, 8) }
    for (query, count) in [("", 10), ("&limit=1", 1), ("&limit=30", 30)] {
      reply = period(date(1), date(31), query)
      expect reply.int_at("steps.size") == count and reply.json_at("total") == "310.0000"
      expect reply.json_at("steps.0.totals.before") == "{310 - 10 * count}.0000"
    }
  })
}

test "a period's parameters are checked, and then its region, model and run are looked up" {
  first_five_days = "&first_day=2027-01-01&last_day=2027-01-05"
  with_north(() => {
    expect period(date(1), date(5)).status() == 404
    _ = declare(issued_on(1), date(1), date(1))
    post_members(issued_on(1), "oslo", date(1), [8])
    expect period(date(1), date(5)).status() == 404
      and period(date(1), date(5), "&normal=12.5").status() == 404
    post_whole_run(issued_on(2), 2, 3, 8)
    expect period(date(1), date(5)).status() == 200
      and period(date(1), date(5), "&to=").body == period(date(1), date(5)).body
    for day in [1, 3] {
      expect period(date(1), date(5), "&to={issued_on(day)}").status() == 404
    }

    expect period("2027-01-01", "2028-01-01").int_at("days.size") == 366
    for day in ["0000-01-01", "9999-12-31"] { expect period(day, day).int_at("days.size") == 1 }

    for region in ["north", "south", "North", "n".repeat(3900)] {
      for days in [(date(2), date(1)), (date(1), "2028-01-02"), ("0000-01-01", "9999-12-31")] {
        reply = report_on(region, "period", "&first_day={days.0}&last_day={days.1}")
        expect is_refused(reply, 400, "bad_period")
      }

      for query in [
        "&first_day={date(1)}",
        "&last_day={date(1)}",
        "&first_day={date(1)}&last_day=2027-02-29",
        "{first_five_days}&to=yesterday",
        "{first_five_days}&limit=0",
        "{first_five_days}&limit=31",
        "{first_five_days}&limit=",
        "{first_five_days}&normal=-1",
        "{first_five_days}&normal=200.0001",
        "{first_five_days}&normal=12.34567",
        "{first_five_days}&normal=12.50000",
        "{first_five_days}&normal=mild",
      ] {
        expect report_on(region, "period", query).status() == 400
      }

      expect report_on(region, "period", first_five_days).status()
        == if region == "north" { 200 } else { 404 }
    }

    for (model, status) in [("icon", 404), ("GEFS", 400), ("", 400)] {
      expect analyst().get("/regions/north/period?model={model}{first_five_days}").status()
        == status
    }

    path = "/regions/north/period?model=gefs{first_five_days}"
    expect anonymous().get(path).status() == 401 and feed().get(path).status() == 200
  })
}

test "a period uses a run that was stored too far ahead, however many have come since" {
  with_far_run(() => {
    define_north()
    far_day = "9999-12-30"
    _ = post(issued_on(1), readings_in_both(far_day, 2))
    for day in 2..=4 { post_whole_run(issued_on(day), day, day, 8) }
    reply = period(far_day, far_day, "&limit=1")
    expect step_at(reply, 0) == "16.0000 16.0000 0.0000 0.0000 0.0000"
    expect reply.text_at("days.0.run") == issued_on(1)
  })
}

test "an analyst who follows a period while feeds write sees it as it was at one moment" {
  with_north(() => {
    post_whole_run(issued_on(1), 1, 2, 8)
    _ = declare(issued_on(2), date(2), date(2))
    post_members(issued_on(2), "oslo", date(2), [6])
    replies = simulate(only: [], () => tasks.map_index(3, task => match task {
      0 => post(issued_on(2), [reading("bergen", date(2), 0, 2)])
      1 => delete(issued_on(1))
      else => period(date(1), date(5))
    }))

    // It sees neither write, just the post, just the removal, or both.
    expect outline(replies[2]) is "20.0000, with 1 in and 2.0000 so far" | "20.0000 23.0000"
      | "404 no run up to that one is complete" | "13.0000"
    expect outline(period(date(1), date(5))) == "13.0000"
  })
}

test "a period agrees with a plain model, as runs, observations and the region change" (seed: u64) {
  var rng = random.new(seed), posted = Posted {}
  with_server(() => {
    posted.region = define_at_random("north", edit rng)
    for _ in 0..16 {
      write_at_random(edit posted, edit rng)
      expect_period_as_in(posted, edit rng)
    }
  })
}

test "a period agrees with a plain model while its days go by, and feeds are early" (seed: u64) {
  var rng = random.new(seed), posted = Posted {}
  with_server(() => {
    posted.region = define_at_random("north", edit rng)
    for today in 1..=5 {
      set_clock(midnight_on(today) + [0s, 12h, 24h - 1m][rng.below(3)])
      for city in model_cities {
        if rng.below(8) == 0 { continue }
        expect observe([observation(city, date(today), 8)]).status() == 200
        posted.observed[(city, today)] = 800
      }

      // Tomorrow's run comes as early as it may.
      day = today + 1
      run = Run { issue_day: day, first_day: day, last_day: day, members: 1 }
      add_run(edit posted, run)
      post_at_random(edit posted, run, edit rng)
      for last_day in max(today - 1, 1)..=day {
        first_day = 1 + rng.below(last_day)
        reply = period(date(first_day), date(last_day))
        days = List.filled_by(last_day - first_day + 1, at => first_day + at)
        expect_fields(reply, period_model.report(posted, days, run, none, 10, today))
      }
    }
  })
}
