// Compares the server's reports with what the plain models make of what was posted.
import json
import random
import server/scenarios { Reply }
import ../degree_days { DegreeDays }
import ../plain/change_model
import ../plain/period_model
import ../plain/posted { Posted, Run }
import ./api { date, period, report_on }

fn amount_at(reply: Reply, path: Str) -> DegreeDays {
  DegreeDays.read(reply.json_at(path)) else panic("an amount has four places")
}

// A city's mean and then the region's are each rounded by at most half a unit.
fn is_within_rounding(amount: DegreeDays, exact: F64) -> Bool {
  (F64(amount) - exact).abs() <= 0.000100001
}

fn expect_progress_as_in(posted: Posted, run: Run, reply: Reply, path: Str) {
  progress = change_model.progress_of(posted, run)
  expect reply.text_at("{path}.issued") == run.issued()
  expect reply.json_at("{path}.complete") == "{posted.is_complete(run)}"
  expect reply.int_at("{path}.received") == progress.received
  expect reply.int_at("{path}.expected") == progress.expected
  expect reply.json_at("{path}.incomplete_cities") == json.encode(progress.incomplete_cities)
}

pub fn expect_demand_as_in(posted: Posted, region: Str, run: Run) {
  reply = report_on(region, "demand", "&run={run.issued()}")
  expect_progress_as_in(posted, run, reply, "run")
  expect reply.int_at("population") == posted.region.population()
  expect reply.int_at("days.size") == run.last_day - run.first_day + 1
  var total: DegreeDays = 0
  for day in run.first_day..=run.last_day {
    path = "days.{day - run.first_day}"
    expect reply.text_at("{path}.day") == date(day)
    if change_model.demand(posted, run, day) is some((population, exact)) {
      amount = amount_at(reply, "{path}.degree_days")
      expect reply.int_at("{path}.population") == population and is_within_rounding(amount, exact)
      total += amount
    } else {
      expect reply.int_at("{path}.population") == 0
      expect reply.json_at("{path}.degree_days") == "null"
    }
  }

  expect reply.json_at("total") == if posted.is_complete(run) { "{total}" } else { "null" }
}

pub fn expect_change_as_in(posted: Posted, region: Str, earlier: Run, later: Run) {
  reply = report_on(region, "change")
  expect_progress_as_in(posted, earlier, reply, "from")
  expect_progress_as_in(posted, later, reply, "to")
  expect reply.json_at("provisional") == "{change_model.is_provisional(posted, earlier, later)}"
  expect reply.int_at("population") == posted.region.population()

  left_out = change_model.left_out(posted, earlier, later)
  expect reply.int_at("left_out.size") == left_out.size
  for at, (day, reason) in left_out {
    expect reply.text_at("left_out.{at}.day") == date(day)
    expect reply.text_at("left_out.{at}.reason") == reason
  }

  days = change_model.compared_days(posted, earlier, later)
  expect reply.int_at("days.size") == days.size
  var before: DegreeDays = 0, after: DegreeDays = 0, parts = Map<Text, DegreeDays>()
  for at, day in days {
    expect reply.text_at("days.{at}.day") == date(day.day)
    expect reply.text_at("days.{at}.part") == day.part
    expect reply.int_at("days.{at}.population") == day.population
    (was, now) = (amount_at(reply, "days.{at}.before"), amount_at(reply, "days.{at}.after"))
    expect is_within_rounding(was, day.before) and is_within_rounding(now, day.after)
    expect amount_at(reply, "days.{at}.change") == now - was
    before += was
    after += now
    parts.get_or_insert(day.part, 0) += now - was
  }

  expect amount_at(reply, "totals.before") == before and amount_at(reply, "totals.after") == after
  expect amount_at(reply, "totals.change") == after - before
  for part in ["revised", "newly_covered", "observed"] {
    expect amount_at(reply, "totals.parts.{part}") == (parts.get(part) else 0)
  }
}

pub fn expect_fields(reply: Reply, fields: List<(Text, Text)>?) {
  expect reply.status() == if fields is none { 404 } else { 200 }
  for (path, value) in fields else [] { expect reply.json_at(path) == value }
}

// A scene begins on March 1, which is this day if January's numbers go on.
const scene_day = 60

pub fn expect_period_as_in(posted: Posted, edit rng: random.Rng) {
  latest = posted.runs.last() else return
  is_named = rng.below(2) == 0
  to = if is_named { posted.runs[rng.below(posted.runs.size)] } else { latest }
  (first_day, size, limit) = (1 + rng.below(6), 1 + rng.below(10), 1 + rng.below(4))
  query = "&limit={limit}" + if is_named { "&to={to.issued()}" } else { "" }

  // A small normal lies among the figures, and a large one above them.
  normals: List<Int?> = [none, rng.below(1 + [200_000, 2_000_000][rng.below(2)])]
  for normal in normals {
    given = if normal is some(units) { "&normal={DegreeDays.units(units)}" } else { "" }
    reply = period(date(first_day), date(first_day + size - 1), query + given)
    days = List.filled_by(size, at => first_day + at)
    expect_fields(reply, period_model.report(posted, days, to, normal, limit, today: scene_day))
  }
}
