// These tests run the real server on a simulated network, disk and clock.
import random
import tasks
import server/scenarios { Reply, anonymous, start }
import ./before_the_limit
import ./plain/period_model
import ./plain/posted { Posted, Run }
import ./scenes/api {
  analyst, change, column, date, declare, delete, demand, feed, is_refused, issued_on, observation,
  observations_in_both, observe, period, post, post_members, reading, readings_in_both,
  refuses_parameter, region_body, report_on, signed_in, step_at,
}
import ./scenes/model_checks { expect_fields, expect_period_as_in }
import ./scenes/random_feed {
  add_run, define_at_random, model_cities, post_at_random, write_at_random,
}
import ./scenes/setups { define_north, midnight_on, north, post_whole_run, set_clock, with_north }

with scenarios

const tokens: List<Text> = [
  "WRITER_TOKENS=feed:feed-token-0123456789",
  "READER_TOKENS=analyst:analyst-token-0123456789",
]

pub fn with_server(scenario: fn()) { scenarios.run(main, settings: tokens, scenario) }

test "reading takes a token, and writing takes a writer's" {
  with_server(() => {
    expect anonymous().get("/regions/north").status() == 401
    expect signed_in("stranger").get("/regions/north").status() == 401
    expect anonymous().put("/regions/north", north).status() == 401
    expect analyst().put("/regions/north", north).status() == 403
  })
}

test "a reader can change nothing, and a stranger can see nothing" {
  with_server(() => {
    expect declare(issued_on(1), date(1), date(1), by: analyst()).status() == 403
    expect delete(issued_on(1), by: analyst()).status() == 403
    expect post(issued_on(1), [], by: analyst()).status() == 403
    expect observe([], by: analyst()).status() == 403
    for path in [
      "/models/gefs/runs", "/regions/north/demand?model=gefs", "/regions/north/change?model=gefs",
    ] {
      expect anonymous().get(path).status() == 401
    }
  })
}

test "a value at a limit is taken, and one just past it is refused" {
  with_server(() => {
    // A scene begins just after 09:00 on 2027-03-01.
    tomorrow = "2027-03-02"
    expect declare("2027-03-02T09:00:00Z", tomorrow, tomorrow).status() == 201
    expect declare("2027-03-02T09:05:00Z", tomorrow, tomorrow).status() == 400

    _ = declare(issued_on(1), date(1), date(1))
    for (celsius, status) in [("100", 200), ("-100", 200), ("100.01", 400), ("-100.01", 400)] {
      expect post(issued_on(1), [reading("oslo", date(1), 0, 5).replace("5.00", celsius)]).status()
        == status
      expect observe([observation("oslo", date(1), 5).replace("5.00", celsius)]).status() == status
    }

    cities = List.filled_by(501, at => ("city-{at}", 1))
    for (count, status) in [(501, 400), (500, 201)] {
      expect feed().put("/regions/north", region_body(18, cities[..count])).status() == status
    }
  })
}

fn main_on_old_data() -> u8 {
  if Env.get("OLD_DATA") == "save" {
    before_the_limit.save_far_run() catch e { panic("the old data wasn't saved: {e}") }
  }

  main()
}

// Starts on data from a build that had no limit on how far ahead a run may begin. It has a run of
// one member, which was issued on January 1 for 9999-12-30.
pub fn with_far_run(scenario: fn()) {
  scenarios.run(main_on_old_data, settings: tokens + ["OLD_DATA=save"], () => {
    start(["OLD_DATA=saved"])
    scenario()
  })
}

test "a period's day has the latest complete forecast of it, until it's past and observed" {
  with_north(() => {
    (long, short) = (issued_on(1), issued_on(3))
    post_whole_run(long, 1, 5, 8)
    _ = declare(issued_on(2), date(2), date(5))
    for day in 2..=5 { post_members(issued_on(2), "oslo", date(day), [-30]) }

    // This run begins on January 4, but January 3 isn't past, so its observation doesn't count.
    post_whole_run(short, 4, 4, 6)
    _ = observe([1, 2, 3].map(day => observation("bergen", date(day), 2)))
    _ = observe([observation("oslo", date(1), 20)])
    reply = period(date(1), date(5))
    expect column(reply, "days", "degree_days") == "4.0000 11.5000 10.0000 12.0000 10.0000"
    expect column(reply, "days", "run") == "null {long} {long} {short} {long}"
    expect column(reply, "days", "observed_population") == "4 1 0 0 0"
    expect reply.int_at("population") == 4 and reply.json_at("total") == "47.5000"
    expect reply.json_at("settled") == "false"
    expect period(date(1), date(1)).json_at("settled") == "true"
    expect period(date(1), date(6)).json_at("total") == "null"
    expect period(date(1), date(5), "&to={long}").json_at("total") == "50.0000"
  })
}

test "a period's parameters are checked, and then its region, model and run are looked up" {
  first_five_days = "&first_day=2027-01-01&last_day=2027-01-05"
  with_north(() => {
    expect period(date(1), date(5)).status() == 404
    _ = declare(issued_on(1), date(1), date(1))
    post_members(issued_on(1), "oslo", date(1), [8])
    expect period(date(1), date(5)).status() == 404
      and period(date(1), date(5), "&normal=12.5").status() == 404
    post_whole_run(issued_on(2), 2, 3, 8)
    expect period(date(1), date(5)).status() == 200
      and period(date(1), date(5), "&to=").body == period(date(1), date(5)).body
    for day in [1, 3] {
      expect period(date(1), date(5), "&to={issued_on(day)}").status() == 404
    }

    expect period("2027-01-01", "2028-01-01").int_at("days.size") == 366
    for day in ["0000-01-01", "9999-12-31"] { expect period(day, day).int_at("days.size") == 1 }

    for region in ["north", "south", "North", "n".repeat(3900)] {
      for days in [(date(2), date(1)), (date(1), "2028-01-02"), ("0000-01-01", "9999-12-31")] {
        reply = report_on(region, "period", "&first_day={days.0}&last_day={days.1}")
        expect is_refused(reply, 400, "bad_period")
      }

      for query in [
        "&first_day={date(1)}",
        "&last_day={date(1)}",
        "&first_day={date(1)}&last_day=2027-02-29",
        "{first_five_days}&to=yesterday",
        "{first_five_days}&limit=0",
        "{first_five_days}&limit=31",
        "{first_five_days}&limit=",
        "{first_five_days}&normal=-1",
        "{first_five_days}&normal=200.0001",
        "{first_five_days}&normal=12.34567",
        "{first_five_days}&normal=12.50000",
        "{first_five_days}&normal=mild",
      ] {
        expect report_on(region, "period", query).status() == 400
      }

      expect report_on(region, "period", first_five_days).status()
        == if region == "north" { 200 } else { 404 }
    }

    for (model, status) in [("icon", 404), ("GEFS", 400), ("", 400)] {
      expect analyst().get("/regions/north/period?model={model}{first_five_days}").status()
        == status
    }

    path = "/regions/north/period?model=gefs{first_five_days}"
    expect anonymous().get(path).status() == 401 and feed().get(path).status() == 200
  })
}

test "a period is followed through a short run, late observations, a slow run and a removal" {
  with_north(() => {
    (a, b) = (issued_on(1), issued_on(2))
    post_whole_run(a, 1, 4, 8)
    first = period(date(1), date(5))
    expect first.json_at("steps")
      == `[{"issued":"2027-01-01T00:00:00.000Z","totals":{"before":0.0000,"after":40.0000,"change":40.0000,"parts":{"revised":0.0000,"newly_covered":40.0000,"observed":0.0000}},"covered":4,"skipped":0}]`
    expect first.json_at("days.4")
      == `{"day":"2027-01-05","degree_days":null,"part":null,"change":0.0000,"run":null,"observed_population":0}`
    expect first.json_at("total") == "null" and first.json_at("settled") == "false"
    expect first.json_at("arriving") == "null"

    post_whole_run(b, 2, 3, 6)
    short = period(date(1), date(5))
    expect step_at(short, 1) == "40.0000 44.0000 4.0000 0.0000 0.0000"
    expect column(short, "days", "degree_days") == "10.0000 12.0000 12.0000 10.0000 null"
    expect column(short, "days", "run") == "{a} {b} {b} {a} null"
    expect column(short, "days", "part") == "null revised revised null null"

    _ = observe([observation("bergen", date(1), 2)])
    expect period(date(1), date(5)).json_at("days.0")
      == `{"day":"2027-01-01","degree_days":11.5000,"part":"observed","change":1.5000,"run":"2027-01-01T00:00:00.000Z","observed_population":1}`
    _ = observe([observation("oslo", date(1), 20)])
    _ = observe(observations_in_both(date(2), 7))
    observed = period(date(1), date(5))
    expect observed.json_at("days.0")
      == `{"day":"2027-01-01","degree_days":4.0000,"part":"observed","change":-6.0000,"run":null,"observed_population":4}`
    expect observed.json_at("days.1.degree_days") == "12.0000"
    expect observed.json_at("steps.0") == first.json_at("steps.0")
    expect step_at(observed, 1) == "40.0000 38.0000 4.0000 0.0000 -6.0000"

    _ = declare(issued_on(3), date(3), date(5), members: 2)
    for day in 3..=5 { post_members(issued_on(3), "oslo", date(day), [5]) }
    partial = period(date(1), date(5))
    for field in ["population", "steps", "days", "total", "settled"] {
      expect partial.json_at(field) == observed.json_at(field)
    }

    expect partial.json_at("arriving.run") == demand().json_at("run")
    expect (partial.int_at("arriving.run.received"), partial.int_at("arriving.run.expected"))
      == (3, 12)
    expect partial.json_at("arriving.change") == "4.0000"
    expect partial.json_at("arriving.days")
      == `[{"day":"2027-01-03","part":"revised","population":3,"before":12.0000,"after":13.0000,"change":1.0000},{"day":"2027-01-04","part":"revised","population":3,"before":10.0000,"after":13.0000,"change":3.0000}]`

    for day in 3..=5 {
      _ = post(issued_on(3), [reading("oslo", date(day), 1, 21)])
      post_members(issued_on(3), "bergen", date(day), [5, 5])
    }

    whole = period(date(1), date(5))
    expect column(whole, "days", "degree_days") == "4.0000 11.0000 8.1250 8.1250 8.1250"
    expect step_at(whole, 2) == "38.0000 39.3750 -5.7500 8.1250 -1.0000"
    expect column(whole, "steps", "covered") == "4 4 5"
    expect whole.json_at("total") == "39.3750" and whole.json_at("settled") == "false"
    expect whole.json_at("arriving") == "null"
    over = period(date(1), date(2))
    expect over.json_at("total") == "15.0000" and over.json_at("settled") == "true"
    expect period(date(1), date(5), "&to={b}&limit=1").json_at("steps")
      == "[{observed.json_at("steps.1")}]"

    expect delete(b).status() == 204
    expect declare(issued_on(2), date(2), date(3)).status() == 201
    without_b = period(date(1), date(5))
    expect column(without_b, "steps", "skipped") == "0 1"
    expect step_at(without_b, 1) == "40.0000 39.3750 -3.7500 8.1250 -5.0000"
    empty = period(date(1), date(5), "&to={b}")
    expect empty.json_at("steps") == first.json_at("steps")
    expect empty.json_at("arriving.days") == "[]" and empty.json_at("arriving.change") == "0.0000"
  })
}

test "a day isn't past on the date of issue, and with no forecast it needs every observation" {
  with_north(() => {
    post_whole_run(issued_on(1, 6), 1, 4, -30)
    post_whole_run(issued_on(1), 1, 2, 8, model: "b")
    post_whole_run(issued_on(1, 18), 2, 2, 9, model: "b")
    _ = observe([observation("oslo", date(1), 20), observation("bergen", date(1), 2)])
    _ = observe([observation("bergen", "2026-12-31", 14)])
    path = "/regions/north/period?model=b&first_day=2026-12-31&last_day=2027-01-02"
    waiting = analyst().get(path)
    expect step_at(waiting, 1) == "20.0000 19.0000 -1.0000 0.0000 0.0000"
    expect column(waiting, "days", "degree_days") == "null 10.0000 9.0000"
    expect column(waiting, "days", "observed_population") == "0 0 0"
    expect waiting.json_at("total") == "null"

    _ = observe([observation("oslo", "2026-12-31", 14)])
    observed = analyst().get(path)
    expect step_at(observed, 0) == "0.0000 24.0000 0.0000 24.0000 0.0000"
    expect observed.json_at("total") == "23.0000"
  })
}

test "a period has its last ten steps, unless up to thirty are asked for" {
  with_north(() => {
    for day in 1..=31 { post_whole_run(issued_on(day), day, day, 8) }
    for (query, count) in [("", 10), ("&limit=1", 1), ("&limit=30", 30)] {
      reply = period(date(1), date(31), query)
      expect reply.int_at("steps.size") == count and reply.json_at("total") == "310.0000"
      expect reply.json_at("steps.0.totals.before") == "{310 - 10 * count}.0000"
    }
  })
}

test "a period uses a run that was stored too far ahead, however many have come since" {
  with_far_run(() => {
    define_north()
    far_day = "9999-12-30"
    _ = post(issued_on(1), readings_in_both(far_day, 2))
    for day in 2..=4 { post_whole_run(issued_on(day), day, day, 8) }
    reply = period(far_day, far_day, "&limit=1")
    expect step_at(reply, 0) == "16.0000 16.0000 0.0000 0.0000 0.0000"
    expect reply.text_at("days.0.run") == issued_on(1)
  })
}

// The first run comes to 10 degree days on January 1 to 4, and the second to 12 on January 2 and 3.
fn post_a_long_run_and_a_short() {
  post_whole_run(issued_on(1), 1, 4, 8)
  post_whole_run(issued_on(2), 2, 3, 6)
}

test "a normal fills out just the days that have no figure, and isn't stored" {
  with_north(() => {
    post_a_long_run_and_a_short()
    filled = period(date(1), date(6), "&normal=12.5&limit=1")
    expect column(filled, "days", "degree_days")
      == "10.0000 12.0000 12.0000 10.0000 12.5000 12.5000"
    for day in [5, 6] {
      expect filled.json_at("days.{day - 1}")
        == `{"day":"DAY","degree_days":12.5000,"part":null,"change":0.0000,"run":null,"observed_population":0}`.replace(
          "DAY",
          date(day),
        )
    }

    expect step_at(filled, 0) == "65.0000 69.0000 4.0000 0.0000 0.0000"
    expect column(filled, "steps", "covered") == "4"
    expect filled.json_at("total") == "69.0000" and filled.json_at("settled") == "false"

    plain = period(date(1), date(6), "&limit=1")
    expect step_at(plain, 0) == "40.0000 44.0000 4.0000 0.0000 0.0000"
    expect column(plain, "days", "degree_days") == "10.0000 12.0000 12.0000 10.0000 null null"
    expect plain.json_at("total") == "null"
    expect period(date(1), date(6), "&normal=&limit=1").body == plain.body

    zero = period(date(1), date(6), "&normal=0&limit=1")
    expect zero.json_at("steps") == plain.json_at("steps") and zero.json_at("total") == "44.0000"
    expect column(zero, "days", "degree_days") == "10.0000 12.0000 12.0000 10.0000 0.0000 0.0000"

    expect period(date(1), date(4), "&normal=200&limit=1").body
      == period(date(1), date(4), "&limit=1").body

    beyond = period(date(10), date(12), "&normal=0.0001")
    for at in 0..2 {
      expect step_at(beyond, at) == "0.0003 0.0003 0.0000 0.0000 0.0000"
    }

    expect column(beyond, "steps", "covered") == "0 0" and beyond.json_at("total") == "0.0003"

    for query in ["&normal=12.5", "&normal=mild"] {
      expect refuses_parameter(demand(query), "normal")
      expect refuses_parameter(change(query), "normal")
    }
  })
}

test "a past day with no forecast counts as the normal until every city is observed" {
  with_north(() => {
    post_a_long_run_and_a_short()
    _ = observe([observation("bergen", "2026-12-31", 14)])
    waiting = period("2026-12-31", date(2), "&normal=12.5&limit=1")
    expect column(waiting, "days", "degree_days") == "12.5000 10.0000 12.0000"
    expect waiting.int_at("days.0.observed_population") == 0
    expect step_at(waiting, 0) == "32.5000 34.5000 2.0000 0.0000 0.0000"

    _ = observe([observation("oslo", "2026-12-31", 14)])
    observed = period("2026-12-31", date(2), "&normal=12.5&limit=1")
    expect column(observed, "days", "degree_days") == "4.0000 10.0000 12.0000"
    expect observed.int_at("days.0.observed_population") == 4
    expect step_at(observed, 0) == "24.0000 26.0000 2.0000 0.0000 0.0000"
    expect observed.json_at("total") == "26.0000"
  })
}

test "an arriving run isn't compared with the normal, and once it's in, moves a day from it" {
  with_north(() => {
    post_a_long_run_and_a_short()
    earlier = period(date(1), date(6), "&normal=12.5&limit=1")
    _ = declare(issued_on(3), date(3), date(5))
    for day in 3..=5 { post_members(issued_on(3), "oslo", date(day), [5]) }
    partial = period(date(1), date(6), "&normal=12.5&limit=1")
    for field in ["population", "steps", "days", "total", "settled"] {
      expect partial.json_at(field) == earlier.json_at(field)
    }

    expect column(partial, "arriving.days", "day") == "{date(3)} {date(4)}"
    expect partial.json_at("arriving.change") == "4.0000"
    expect partial.json_at("arriving") == period(date(1), date(6)).json_at("arriving")

    for day in 3..=5 { post_members(issued_on(3), "bergen", date(day), [5]) }
    whole = period(date(1), date(6), "&normal=12.5")
    expect step_at(whole, 0) == "75.0000 65.0000 0.0000 -10.0000 0.0000"
    expect step_at(whole, 1) == "65.0000 69.0000 4.0000 0.0000 0.0000"
    expect step_at(whole, 2) == "69.0000 73.5000 4.0000 0.5000 0.0000"
    expect column(whole, "steps", "totals.change") == "-10.0000 4.0000 4.5000"
    expect column(whole, "steps", "covered") == "4 4 5" and whole.json_at("total") == "73.5000"
    expect whole.json_at("days.4")
      == `{"day":"2027-01-05","degree_days":13.0000,"part":"newly_covered","change":0.5000,"run":"2027-01-03T00:00:00.000Z","observed_population":0}`
  })
}

// Where each step ends and what's arriving, or else why there's no report.
fn outline(reply: Reply) -> Text {
  if reply.status() != 200 { return "{reply.status()} {reply.text_at("message")}" }
  ends = column(reply, "steps", "totals.after")
  if reply.json_at("arriving") == "null" { return ends }
  received = reply.int_at("arriving.run.received")
  "{ends}, with {received} in and {reply.json_at("arriving.change")} so far"
}

test "an analyst who follows a period while feeds write sees it as it was at one moment" {
  with_north(() => {
    post_whole_run(issued_on(1), 1, 2, 8)
    _ = declare(issued_on(2), date(2), date(2))
    post_members(issued_on(2), "oslo", date(2), [6])
    replies = simulate(only: [], () => tasks.map_index(3, task => match task {
      0 => post(issued_on(2), [reading("bergen", date(2), 0, 2)])
      1 => delete(issued_on(1))
      else => period(date(1), date(5))
    }))

    // It sees neither write, just the post, just the removal, or both.
    expect outline(replies[2]) is "20.0000, with 1 in and 2.0000 so far" | "20.0000 23.0000"
      | "404 no run up to that one is complete" | "13.0000"
    expect outline(period(date(1), date(5))) == "13.0000"
  })
}

test "a period agrees with a plain model, as runs, observations and the region change" (seed: u64) {
  var rng = random.new(seed), posted = Posted {}
  with_server(() => {
    posted.region = define_at_random("north", edit rng)
    for _ in 0..16 {
      write_at_random(edit posted, edit rng)
      expect_period_as_in(posted, edit rng)
    }
  })
}

test "a period isn't settled until its last day is over" {
  with_north(() => {
    set_clock(midnight_on(9) + 12h)
    expect observe(observations_in_both(date(8), 8) + observations_in_both(date(9), 8)).status()
      == 200
    post_whole_run(issued_on(10), 10, 10, 8)
    expect period(date(8), date(8)).json_at("settled") == "true"
    early = period(date(8), date(9))
    expect early.json_at("total") == "20.0000" and early.json_at("settled") == "false"

    set_clock(midnight_on(10) - 1s)
    expect period(date(8), date(9)).body == early.body
    set_clock(midnight_on(10))
    expect period(date(8), date(9)).body == early.body.replace(`"settled":false`, `"settled":true`)
  })
}

test "a period agrees with a plain model while its days go by, and feeds are early" (seed: u64) {
  var rng = random.new(seed), posted = Posted {}
  with_server(() => {
    posted.region = define_at_random("north", edit rng)
    for today in 1..=5 {
      set_clock(midnight_on(today) + [0s, 12h, 24h - 1m][rng.below(3)])
      for city in model_cities {
        if rng.below(8) == 0 { continue }
        expect observe([observation(city, date(today), 8)]).status() == 200
        posted.observed[(city, today)] = 800
      }

      // Tomorrow's run comes as early as it may.
      day = today + 1
      run = Run { issue_day: day, first_day: day, last_day: day, members: 1 }
      add_run(edit posted, run)
      post_at_random(edit posted, run, edit rng)
      for last_day in max(today - 1, 1)..=day {
        first_day = 1 + rng.below(last_day)
        reply = period(date(first_day), date(last_day))
        days = List.filled_by(last_day - first_day + 1, at => first_day + at)
        expect_fields(reply, period_model.report(posted, days, run, none, 10, today))
      }
    }
  })
}
