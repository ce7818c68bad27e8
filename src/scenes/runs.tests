// Declaring and listing runs, and the limit on how far ahead one may begin.
import tasks
import time { Date }
import server/scenarios { Reply }
import ../main { with_far_run, with_server }
import ../region { Celsius }
import ./api {
  analyst, before_and_after, change, date, declare, define, delete, demand, is_refused, issued_on,
  post, post_members, reading, runs_listed,
}
import ./setups { post_a_large_run, post_a_revision, with_north }

with scenarios

fn is_too_far_ahead(reply: Reply) -> Bool { is_refused(reply, 400, "too_far_ahead") }

// What an analyst can see of the model's runs.
fn runs_and_reports() -> List<Text> {
  [analyst().get("/models/gefs/runs").body, demand().body, change().body]
}

// A run that's issued in 2024 to 2026, and how many years its feed is out by.
data Slip { day: Int, second: Int, days_ahead: Int, years: Int }
  where 0 <= day < 1096, 0 <= second < 86_400, 0 <= days_ahead <= 300, 1 <= years <= 2000

fn years_on(day: Date, years: Int) -> Date {
  day.plus_months(12 * years) else panic("it's in range")
}

test "a run can be declared again, but only as it was" {
  with_server(() => {
    expect declare(issued_on(1), date(1), date(3), members: 2).status() == 201
    expect declare(issued_on(1), date(1), date(3), members: 2).status() == 200
    expect declare(issued_on(1), date(1), date(4), members: 2).status() == 409
    expect declare(issued_on(1), date(1), date(3)).status() == 409
    same_moment = "2027-01-01T01:00:00+01:00"
    expect declare(same_moment, date(1), date(3), members: 2).status() == 200

    expect delete(issued_on(1)).status() == 204
    expect delete(issued_on(1)).status() == 404
    expect declare(issued_on(1), date(1), date(4), members: 2).status() == 201
  })
}

test "a run that makes no sense is refused" {
  with_server(() => {
    expect declare(issued_on(2), date(2), date(1), members: 2).status() == 400
    expect declare(issued_on(2), date(2), date(3), members: 0).status() == 400
    expect declare(issued_on(2), date(2), date(3), members: 201).status() == 400
    expect declare("2072-01-01T00:00:00.000Z", "2072-01-01", "2072-01-02", members: 2).status()
      == 400
    expect declare(issued_on(2), date(1), date(3), members: 2).status() == 400
    expect declare(issued_on(1), date(1), "2027-04-11", members: 2).status() == 400
    expect declare(issued_on(1), date(1), "2027-04-10", members: 200).status() == 201
  })
}

test "a model's runs are listed newest first, whichever came in first" {
  with_server(() => {
    for day in [2, 3, 1] {
      expect declare(issued_on(day), date(day), date(5), members: 2).status() == 201
    }

    page = analyst().get("/models/gefs/runs?limit=2")
    expect page.text_at("runs.0.issued") == issued_on(3)
    expect page.text_at("runs.1.issued") == issued_on(2)
    rest = analyst().get("/models/gefs/runs?cursor={page.text_at("next")}")
    expect rest.int_at("runs.size") == 1 and rest.text_at("runs.0.issued") == issued_on(1)
    expect analyst().get("/models/gef/runs").int_at("runs.size") == 0
  })
}

test "another model's runs, issued at the same times, neither show in a report nor go with a run" {
  with_north(() => {
    post_a_revision()
    original = change().body
    piece = [reading("oslo", date(2), 0, -30)]
    other = "gefs-ext"
    for issued in [issued_on(1), issued_on(2)] {
      expect declare(issued, date(2), date(2), model: other).status() == 201
      expect post(issued, piece, model: other).int_at("added") == 1
    }

    expect declare(issued_on(3), date(3), date(3), model: other).status() == 201
    expect change().body == original
    expect delete(issued_on(1), model: other).status() == 204
    expect change().body == original
    expect delete(issued_on(2)).status() == 204
    expect post(issued_on(2), piece, model: other).int_at("unchanged") == 1
  })
}

test "a run with a mistyped year is refused, and the feed can then send it right" {
  with_server(() => {
    define("north", 18, [("oslo", 1)])
    for (day, celsius) in [(1, 8), (2, 7)] {
      expect declare(issued_on(day), date(3), date(3)).status() == 201
      post_members(issued_on(day), "oslo", date(3), [Celsius.units(celsius * 100)])
    }

    last_year = "2026-01-03T00:00:00Z"
    refusal = declare(last_year, date(3), date(3))
    expect is_too_far_ahead(refusal) and refusal.text_at("message").contains("300 days")
    expect post(last_year, [reading("oslo", date(3), 0, 2)]).status() == 404
    expect runs_listed() == 2

    expect is_too_far_ahead(declare(issued_on(3), "2028-01-03", "2028-01-03"))
    expect before_and_after("north") == "10.0000 11.0000"
    expect change().json_at("provisional") == "false"

    expect declare(issued_on(3), date(3), date(3)).status() == 201
    post_members(issued_on(3), "oslo", date(3), [2])
    expect before_and_after("north") == "11.0000 16.0000"
    expect change().json_at("totals.parts.revised") == "5.0000"

    expect is_refused(declare(issued_on(3), "2028-01-03", "2028-01-03"), 409, "run_differs")
  })
}

test "a run may begin 300 days after the UTC date of its issue, and no later" {
  with_server(() => {
    for (issued, day_300, day_301, last_day) in [
      ("2026-01-01T23:59:59Z", "2026-10-28", "2026-10-29", "2027-02-04"),
      ("2026-01-01T00:00:00Z", "2026-10-28", "2026-10-29", "2026-10-30"),
      ("2026-01-01T23:30:00-05:00", "2026-10-29", "2026-10-30", "2026-10-30"),
      ("2026-01-02T00:30:00+01:00", "2026-10-28", "2026-10-29", "2026-10-29"),
      ("2024-01-01T12:00:00Z", "2024-10-27", "2024-10-28", "2024-10-28"),
      ("1969-12-31T23:59:59.999999Z", "1970-10-27", "1970-10-28", "1970-10-28"),
      // In UTC this is the day before the first that a Date can hold.
      ("0000-01-01T00:00:00+01:00", "0000-10-26", "0000-10-27", "0000-10-27"),
    ] {
      expect is_too_far_ahead(declare(issued, day_301, last_day))
      expect declare(issued, day_300, last_day).status() == 201
    }
  })
}

test "a run with any wrong year in one place is refused, and analysts see no sign" (slip: Slip) {
  issued_day = Date.from_day_number(19_723 + slip.day)  // from 2024-01-01
  issued = issued_day.start_of_day() + slip.second * 1s
  first_day = Date.from_day_number(issued_day.day_number() + slip.days_ahead)
  with_north(() => {
    post_a_revision()
    seen = runs_and_reports()
    for years in [-slip.years, -1, 1, slip.years] {
      wrong_issue = years_on(issued_day, years).start_of_day() + slip.second * 1s
      wrong_day = years_on(first_day, years)
      expect declare("{wrong_issue}", "{first_day}", "{first_day}").status() == 400
      expect declare("{issued}", "{wrong_day}", "{wrong_day}").status() == 400
    }

    expect runs_and_reports() == seen
    expect declare("{issued}", "{first_day}", "{first_day}").status() == 201
  })
}

test "a run that's too far ahead and wrong in another way gets the other error" {
  with_server(() => {
    next_year = "2028-06-01"
    expect is_refused(declare("2027-03-03T00:00:00Z", next_year, next_year), 400, "in_the_future")
    for (last_day, members) in [("2028-12-01", 1), (next_year, 0)] {
      reply = declare(issued_on(1), next_year, last_day, members)
      expect reply.status() == 400 and not is_too_far_ahead(reply)
    }
  })
}

test "a run that was stored too far ahead is used like any other, until it's deleted" {
  with_far_run(() => {
    far_day = "9999-12-30"
    expect analyst().get("/models/gefs/runs").text_at("runs.0.first_day") == far_day
    expect declare(issued_on(1), far_day, far_day).status() == 200
    expect is_refused(declare(issued_on(1), far_day, "9999-12-31"), 409, "run_differs")

    define("north", 18, [("oslo", 1)])
    expect post(issued_on(1), [reading("oslo", far_day, 0, 2)]).int_at("added") == 1
    expect demand().json_at("total") == "16.0000"
    _ = declare(issued_on(2), date(2), date(2))
    post_members(issued_on(2), "oslo", date(2), [8])
    expect change().json_at("left_out") == `[{"day":"9999-12-30","reason":"beyond_later_run"}]`

    expect delete(issued_on(1)).status() == 204
    expect is_too_far_ahead(declare(issued_on(1), far_day, far_day))
  })
}

test "a mistyped run that races a removal and a good declaration is never the one that's kept" {
  with_server(() => {
    piece = post_a_large_run()
    replies = simulate(only: [], () => tasks.map_index(3, task => match task {
      0 => delete(issued_on(1))
      1 => declare(issued_on(1), "2028-01-01", "2028-01-01")
      else => declare(issued_on(1), date(1), date(1))
    }))

    expect replies[0].status() == 204
    expect (replies[1].status(), replies[1].text_at("error")) is (400, "too_far_ahead")
      | (409, "run_differs" | "being_removed")
    expect declare(issued_on(1), date(1), date(1)).status()
      == if replies[2].status() == 201 { 200 } else { 201 }
    expect post(issued_on(1), piece).int_at("added") == 401
  })
}
