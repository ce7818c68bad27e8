// Starts the real server on a simulated network, disk and clock, and tests what goes for every
// route. scenes/ has a file of such tests for each subject, and plain/ has the slow models that
// some of them compare the server with.
import server/scenarios { anonymous, becomes_true, set_disk_fault, start }
import ./before_the_limit
import ./scenes/api {
  analyst, date, declare, delete, feed, issued_on, observation, observe, post, reading, region_body,
  signed_in,
}
import ./scenes/setups { north }

with scenarios

const tokens: List<Text> = [
  "WRITER_TOKENS=feed:feed-token-0123456789",
  "READER_TOKENS=analyst:analyst-token-0123456789",
]

pub fn with_server(scenario: fn()) { scenarios.run(main, settings: tokens, scenario) }

fn main_on_old_data() -> u8 {
  if Env.get("OLD_DATA") == "save" {
    before_the_limit.save_far_run() catch e { panic("the old data wasn't saved: {e}") }
  }

  main()
}

// Starts on data from a build that had no limit on how far ahead a run may begin. It has a run of
// one member, which was issued on January 1 for 9999-12-30.
pub fn with_far_run(scenario: fn()) {
  scenarios.run(main_on_old_data, settings: tokens + ["OLD_DATA=save"], () => {
    start(["OLD_DATA=saved"])
    scenario()
  })
}

test "reading takes a token, and writing takes a writer's" {
  with_server(() => {
    expect anonymous().get("/regions/north").status() == 401
    expect signed_in("stranger").get("/regions/north").status() == 401
    expect anonymous().put("/regions/north", north).status() == 401
    expect analyst().put("/regions/north", north).status() == 403
  })
}

test "a reader can change nothing, and a stranger can see nothing" {
  with_server(() => {
    expect declare(issued_on(1), date(1), date(1), by: analyst()).status() == 403
    expect delete(issued_on(1), by: analyst()).status() == 403
    expect post(issued_on(1), [], by: analyst()).status() == 403
    expect observe([], by: analyst()).status() == 403
    for path in [
      "/models/gefs/runs", "/regions/north/demand?model=gefs", "/regions/north/change?model=gefs",
    ] {
      expect anonymous().get(path).status() == 401
    }
  })
}

test "a value at a limit is taken, and one just past it is refused" {
  with_server(() => {
    // A scene begins just after 09:00 on 2027-03-01.
    tomorrow = "2027-03-02"
    expect declare("2027-03-02T09:00:00Z", tomorrow, tomorrow).status() == 201
    expect declare("2027-03-02T09:05:00Z", tomorrow, tomorrow).status() == 400

    _ = declare(issued_on(1), date(1), date(1))
    for (celsius, status) in [("100", 200), ("-100", 200), ("100.01", 400), ("-100.01", 400)] {
      expect post(issued_on(1), [reading("oslo", date(1), 0, 5).replace("5.00", celsius)]).status()
        == status
      expect observe([observation("oslo", date(1), 5).replace("5.00", celsius)]).status() == status
    }

    cities = List.filled_by(501, at => ("city-{at}", 1))
    for (count, status) in [(501, 400), (500, 201)] {
      expect feed().put("/regions/north", region_body(18, cities[..count])).status() == status
    }
  })
}

test "the health check passes while writes fail, and a write that got 503 can be sent again" {
  with_server(() => {
    piece = [observation("oslo", date(1), 5)]
    set_disk_fault(:error)
    expect observe(piece).status() == 503 and anonymous().get("/healthz").status() == 200
    set_disk_fault(:ok)
    expect becomes_true(1m, () => observe(piece).status() == 200)
  })
}
