// These tests run the real server on a simulated network, disk and clock.
import json
import server/scenarios { Reply, TestClient, anonymous, as_user, kill, start }

with scenarios

const tokens: List<Text> = [
  "WRITER_TOKENS=feed:feed-token-0123456789",
  "READER_TOKENS=analyst:analyst-token-0123456789",
]

fn with_server(scenario: fn()) { scenarios.run(main, settings: tokens, scenario) }

fn signed_in(name: Str) -> TestClient {
  as_user(name).with_header("authorization", "Bearer {name}-token-0123456789")
}

fn feed() -> TestClient { signed_in("feed") }
fn analyst() -> TestClient { signed_in("analyst") }

fn restart() {
  kill()
  start([])
}

const north =
  `{"base":18.00,"cities":[{"name":"oslo","population":3},{"name":"bergen","population":1}]}`

test "a region survives a crash, and can be redefined" {
  with_server(() => {
    expect analyst().get("/regions/north").status() == 404
    expect feed().put("/regions/north", north).status() == 201
    restart()
    expect analyst().get("/regions/north").body == north
    expect feed().put("/regions/north", north.replace("18.00", "15.5")).status() == 200
    expect analyst().get("/regions/north").json_at("base") == "15.50"
  })
}

test "a region that makes no sense is refused" {
  with_server(() => {
    for body in [
      north.replace("bergen", "oslo"),
      north.replace("bergen", "Bergen"),
      north.replace(":3", ":0"),
      north.replace("18.00", "291.15"),
      north.replace("18.00", "18.001"),
      `{"base":18,"cities":[]}`,
    ] {
      expect feed().put("/regions/north", body).status() == 400
    }

    expect analyst().get("/regions/north").status() == 404
  })
}

test "reading takes a token, and writing takes a writer's" {
  with_server(() => {
    expect anonymous().get("/regions/north").status() == 401
    expect signed_in("stranger").get("/regions/north").status() == 401
    expect anonymous().put("/regions/north", north).status() == 401
    expect analyst().put("/regions/north", north).status() == 403
  })
}

// The tests' runs are all from one model, and their days are in January 2027.
fn date(day: Int) -> Text { "2027-01-{day.zero_pad(2)}" }
fn issued_on(day: Int) -> Text { "{date(day)}T00:00:00.000Z" }
fn run_path(issued: Int) -> Text { "/models/gefs/runs/{issued_on(issued)}" }

fn run_body(first_day: Str, last_day: Str, members: Int) -> Text {
  json.object()
    .put("first_day", first_day)
    .put("last_day", last_day)
    .put("members", members)
    .finish()
}

// Declares a run that begins on the day of its issue.
fn declare(issued: Int, last_day: Int, members: Int) -> Int {
  feed().put(run_path(issued), run_body(date(issued), date(last_day), members)).status()
}

test "a run can be declared again, but only as it was" {
  with_server(() => {
    expect declare(1, 3, 2) == 201
    expect declare(1, 3, 2) == 200
    expect declare(1, 4, 2) == 409
    expect declare(1, 3, 1) == 409
    same_moment = "/models/gefs/runs/2027-01-01T01:00:00+01:00"
    expect feed().put(same_moment, run_body(date(1), date(3), 2)).status() == 200

    expect feed().delete(run_path(1)).status() == 204
    expect feed().delete(run_path(1)).status() == 404
    expect declare(1, 4, 2) == 201
  })
}

test "a run that makes no sense is refused" {
  with_server(() => {
    expect declare(2, 1, 2) == 400
    expect declare(2, 3, 0) == 400
    expect declare(2, 3, 201) == 400
    expect feed().put(run_path(2), run_body(date(1), date(3), 2)).status() == 400
    expect feed().put(run_path(1), run_body(date(1), "2027-04-11", 2)).status() == 400
    expect feed().put(run_path(1), run_body(date(1), "2027-04-10", 200)).status() == 201
  })
}

test "a model's runs are listed newest first, whichever came in first" {
  with_server(() => {
    for issued in [2, 3, 1] { expect declare(issued, 5, 2) == 201 }
    page = analyst().get("/models/gefs/runs?limit=2")
    expect page.text_at("runs.0.issued") == issued_on(3)
    expect page.text_at("runs.1.issued") == issued_on(2)
    rest = analyst().get("/models/gefs/runs?cursor={page.text_at("next")}")
    expect rest.int_at("runs.size") == 1 and rest.text_at("runs.0.issued") == issued_on(1)
    expect analyst().get("/models/gef/runs").int_at("runs.size") == 0
  })
}
