// Defining a region, and what redefining it does to its reports.
import server/scenarios
import ../main { with_server }
import ./api {
  analyst, before_and_after, change, date, define, demand, feed, issued_on, observation,
  observations_in_both, observe, period, post, post_members, reading, report_on,
}
import ./setups { define_north, north, post_a_revision, post_whole_run, restart, with_north }

with scenarios

test "a region survives a crash, and can be redefined" {
  with_server(() => {
    expect analyst().get("/regions/north").status() == 404
    expect feed().put("/regions/north", north).status() == 201
    restart()
    expect analyst().get("/regions/north").body == north
    expect feed().put("/regions/north", north.replace("18.00", "15.5")).status() == 200
    expect analyst().get("/regions/north").json_at("base") == "15.50"
  })
}

test "a region that makes no sense is refused" {
  with_server(() => {
    for body in [
      north.replace("bergen", "oslo"),
      north.replace("bergen", "Bergen"),
      north.replace(":3", ":0"),
      north.replace("18.00", "291.15"),
      north.replace("18.00", "18.001"),
      `{"base":18,"cities":[]}`,
    ] {
      expect feed().put("/regions/north", body).status() == 400
    }

    expect analyst().get("/regions/north").status() == 404
  })
}

test "redefining a region changes its reports on old runs, and nothing that was posted" {
  with_north(() => {
    post_a_revision()
    original = change().body
    expect before_and_after("north") == "6.5000 10.0000"

    // Bergen was above this base in the earlier run.
    define("north", 15.5, [("oslo", 3), ("bergen", 1)])
    expect before_and_after("north") == "4.1250 7.5000" and demand().json_at("total") == "7.5000"

    define("north", 18, [("oslo", 1), ("bergen", 3)])
    expect before_and_after("north") == "3.5000 6.0000" and demand().json_at("total") == "6.0000"

    // A run that was complete isn't any more, and the new city doesn't look like a change.
    define("north", 18, [("oslo", 3), ("bergen", 1), ("turku", 100)])
    expect before_and_after("north") == "6.5000 10.0000" and demand().json_at("total") == "null"
    expect change().json_at("to.incomplete_cities") == `["turku"]`
    expect change().json_at("provisional") == "true"

    define_north()
    expect change().body == original
  })
}

test "adding a city takes away a settled period, until a run has that city" {
  with_north(() => {
    post_whole_run(issued_on(2), 2, 2, 8)
    _ = observe(observations_in_both(date(1), 8) + [observation("bodo", date(1), 3)])
    before = period(date(1), date(1))
    expect before.json_at("total") == "10.0000" and before.json_at("settled") == "true"

    define("north", 18, [("oslo", 3), ("bergen", 1), ("bodo", 1)])
    expect period(date(1), date(1)).status() == 404

    post_members(issued_on(2), "bodo", date(2), [8])
    after = period(date(1), date(1))
    expect after.json_at("total") == "11.0000" and after.json_at("settled") == "true"
    expect after.int_at("population") == 5
  })
}

test "regions that share a city each give it their own base and population" {
  with_north(() => {
    define("east", 12, [("turku", 3), ("oslo", 1)])
    post_a_revision()
    expect before_and_after("north") == "6.5000 10.0000"
    expect before_and_after("east") == "2.0000 6.0000"
    expect change().json_at("to.complete") == "true"
    expect report_on("east", "change").json_at("to.complete") == "false"

    _ = post(issued_on(2), [reading("turku", date(2), 0, 4), reading("oslo", date(2), 0, 2)])
    expect before_and_after("north") == "6.5000 13.0000"
    expect before_and_after("east") == "9.5000 8.5000"
    expect report_on("east", "demand").json_at("total") == "8.5000"
  })
}
