// Query parameters that a route doesn't take.
import server/scenarios { anonymous, served_routes, stored_rows }
import ./api {
  analyst, change, date, demand, feed, forecast_body, is_refused, issued_on, observation,
  observed_body, period, readings_in_both, refuses_parameter, region_body, report_on, run_body,
  run_path, runs_listed,
}
import ./setups { post_runs_around_an_outage, with_north }

with scenarios

// The parameters that README.md gives each route.
table documented_parameters(method: Str, pattern: Str) -> List<Text> {
  "GET" | "/models/:model/runs"   => ["limit", "cursor"]
  "GET" | "/regions/:name/demand" => ["model", "run"]
  "GET" | "/regions/:name/change" => ["model", "from", "to"]
  "GET" | "/regions/:name/period" => ["model", "first_day", "last_day", "to", "limit", "normal"]
  _     | _                       => []
}

// A body with which the route would change what's stored.
table effective_body(method: Str, pattern: Str) -> Text {
  "PUT"  | "/regions/:name"              => region_body(12, [("oslo", 3), ("bergen", 1)])
  "PUT"  | "/models/:model/runs/:issued" => run_body(date(4), date(4), 1)
  "POST" | "/observations"               => observed_body([observation("oslo", date(1), 5)])
  "POST" | _                             => forecast_body(readings_in_both(date(3), -20))
  _      | _                             => ""
}

// The route's paths for things that are stored, that aren't, and that couldn't be.
fn paths_for(pattern: Str) -> List<Text> {
  [
    ("north", "gefs", issued_on(3)),
    ("south", "icon", issued_on(4)),
    ("North", "GEFS", "yesterday"),
  ].map(((name, model, issued)) => {
    pattern.replace(":name", name).replace(":model", model).replace(":issued", issued)
  })
}

test "a parameter that a route doesn't take is refused by name, and nothing is removed" {
  with_north(() => {
    post_runs_around_an_outage()
    first = "2027-01-01T00:00:00Z"
    expect refuses_parameter(demand("&to={first}"), "to")
    expect refuses_parameter(period(date(1), date(5), "&run={first}"), "run")
    expect refuses_parameter(period(date(1), date(5), "&normals=12.5"), "normals")
    expect refuses_parameter(change("&normal="), "normal")
    expect refuses_parameter(analyst().get("/models/gefs/runs?limt=1"), "limt")
    expect refuses_parameter(feed().delete("{run_path(issued_on(1))}?dry_run=1"), "dry_run")
    expect runs_listed() == 3

    expect refuses_parameter(report_on("south", "demand", "&to={first}"), "to")
    expect anonymous().get("/regions/north/demand?model=gefs&to={first}").status() == 401
    expect demand("&run=").status() == 200 and demand("&run=").body == demand().body
    expect anonymous().get("/healthz?probe=1").status() == 200
  })
}

test "every route takes its own parameters and refuses any other, once the token has passed" {
  with_north(() => {
    post_runs_around_an_outage()
    stored = stored_rows()
    routes = served_routes().filter(route => route.1 != "/healthz")
    expect routes.size >= 10
    var names: List<Text> = ["dry_run", "Model", "run[]", "name", "issued", "correct_old"]
    for (method, pattern) in routes {
      for name in documented_parameters(method, pattern) { names.push_unique(name) }
    }

    for (method, pattern) in routes {
      (own, body) = (documented_parameters(method, pattern), effective_body(method, pattern))
      for path in paths_for(pattern) {
        for name in names {
          for value in ["", "=", "=1"] {
            reply = feed().call(method, "{path}?{name.percent_encode()}{value}", body)
            expect own.has(name) or refuses_parameter(reply, name)
            expect reply.contains("unknown_parameter") == not own.has(name)
          }
        }

        expect anonymous().call(method, "{path}?dry_run=1", body).status() == 401
        expect analyst().call(method, "{path}?dry_run=1", body).status()
          == if method == "GET" { 400 } else { 403 }
      }
    }

    expect stored_rows() == stored
  })
}

test "a parameter is known by its decoded name, and an unknown one comes before other faults" {
  with_north(() => {
    post_runs_around_an_outage()
    expect demand("&r%75n={issued_on(1)}&&").text_at("run.issued") == issued_on(1)
    expect is_refused(demand("&=5"), 400, "unknown_parameter")
    expect refuses_parameter(analyst().get("/regions/north/demand?modle=gefs"), "modle")
    expect refuses_parameter(feed().post("/observations?force", "\{"), "force")
    expect feed().get("/region/north?force").status() == 404
  })
}

test "of several unknown parameters, the reply names the first" {
  with_north(() => {
    reply = demand("&zeta=1&alpha=1")
    expect is_refused(reply, 400, "unknown_parameter") and refuses_parameter(reply, "zeta")
  })
}
