// These tests run the real server on a simulated network, disk and clock.
import server/scenarios { Reply, TestClient, anonymous, as_user, kill, start }

with scenarios

const tokens: List<Text> = [
  "WRITER_TOKENS=feed:feed-token-0123456789",
  "READER_TOKENS=analyst:analyst-token-0123456789",
]

fn with_server(scenario: fn()) { scenarios.run(main, settings: tokens, scenario) }

fn signed_in(name: Str) -> TestClient {
  as_user(name).with_header("authorization", "Bearer {name}-token-0123456789")
}

fn feed() -> TestClient { signed_in("feed") }
fn analyst() -> TestClient { signed_in("analyst") }

fn restart() {
  kill()
  start([])
}

const north =
  `{"base":18.00,"cities":[{"name":"oslo","population":3},{"name":"bergen","population":1}]}`

test "a region survives a crash, and can be redefined" {
  with_server(() => {
    expect analyst().get("/regions/north").status() == 404
    expect feed().put("/regions/north", north).status() == 201
    restart()
    expect analyst().get("/regions/north").body == north
    expect feed().put("/regions/north", north.replace("18.00", "15.5")).status() == 200
    expect analyst().get("/regions/north").json_at("base") == "15.50"
  })
}

test "a region that makes no sense is refused" {
  with_server(() => {
    for body in [
      north.replace("bergen", "oslo"),
      north.replace("bergen", "Bergen"),
      north.replace(":3", ":0"),
      north.replace("18.00", "291.15"),
      north.replace("18.00", "18.001"),
      `{"base":18,"cities":[]}`,
    ] {
      expect feed().put("/regions/north", body).status() == 400
    }

    expect analyst().get("/regions/north").status() == 404
  })
}

test "reading takes a token, and writing takes a writer's" {
  with_server(() => {
    expect anonymous().get("/regions/north").status() == 401
    expect signed_in("stranger").get("/regions/north").status() == 401
    expect anonymous().put("/regions/north", north).status() == 401
    expect analyst().put("/regions/north", north).status() == 403
  })
}
