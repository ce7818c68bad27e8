// The routes that analysts read. Each report is worked out from the store as it was at one moment.
import error
import time { Date }
import server/http { Request, SignedIn }
import server/verbs { Verbs }
import ./change { Change }
import ./degree_days { Daily }
import ./demand { Demand }
import ./history
import ./period { Period }
import ./region { Name, Region }
import ./state { database, State }
import ./steps

pub fn add_routes(edit router: http.Router<Text>) {
  // The largest reports need more than a request's usual CPU time, even while feeds are busy.
  router.with(http.Options { slow: :finish }, group => {
    group.read("GET /regions/:name/demand", show_demand)
    group.read("GET /regions/:name/change", show_change)
    group.read("GET /regions/:name/period", show_period)
  })
}

fn find_region(state: State, name: Str) -> Region {
  state.regions.get(name) else fail error.not_found("no such region")
}

// parameters.stet lets each route take just its query's fields, so list a new route's query there.
pub data WantedRun is http.Query { model: Name, run: Moment? }

fn show_demand(_: SignedIn<Text>, request: Request, name: Name, wanted: WantedRun) -> Demand {
  database.read(request, state => {
    demand.report(state, find_region(state, name), history.find(state, wanted.model, wanted.run))
  })
}

pub data WantedRuns is http.Query { model: Name, from: Moment?, to: Moment? }

fn show_change(_: SignedIn<Text>, request: Request, name: Name, wanted: WantedRuns) -> Change {
  database.read(request, state => {
    region = find_region(state, name)
    later = history.find(state, wanted.model, wanted.to)
    earlier = if wanted.from is none {
      history.baseline(state, region, later)
    } else {
      history.find(state, wanted.model, wanted.from)
    }

    if earlier.issued >= later.issued {
      fail error.bad_request("from must be an earlier run than to", code: "runs_out_of_order")
    }

    change.report(state, region, earlier, later)
  })
}

const max_days_in_period = 366

pub data WantedPeriod is http.Query {
  model: Name,
  first_day: Date,
  last_day: Date,
  to: Moment?,
  limit: steps.Limit = 10,
  normal: Daily?,
}

// The name isn't a Name, so that one that no region could have also gets its 404 after the checks.
fn show_period(_: SignedIn<Text>, request: Request, name: Str, wanted: WantedPeriod) -> Period {
  if not 0 <= time.days_between(wanted.first_day, wanted.last_day) < max_days_in_period {
    fail error.bad_request("a period must have 1 to {max_days_in_period} days", code: "bad_period")
  }

  dates = wanted.first_day.through(wanted.last_day)

  // The clock is read first, so that data from before midnight is never judged as of after it.
  now = Clock.now()
  database.read(request, state => {
    region = find_region(state, name)
    to = history.find(state, wanted.model, wanted.to)
    forecasts = history.through(state, to)
    inputs = steps.Inputs { state, region, forecasts, dates, normal: wanted.normal }
    period.report(inputs, wanted.limit, now)
  })
}
