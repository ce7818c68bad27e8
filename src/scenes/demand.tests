// One run's demand. The test in change.tests that has a plain model checks demands too.
import server/scenarios
import ../main { with_server }
import ./api { date, declare, demand, issued_on, post_members }
import ./setups { define_north }

with scenarios

test "a run's demand fills in as it arrives, and has a total once the region's cities are in" {
  with_server(() => {
    expect demand().status() == 404
    define_north()
    expect demand().status() == 404

    _ = declare(issued_on(1), date(1), date(2), members: 2)
    post_members(issued_on(1), "oslo", date(1), [8, 28])
    post_members(issued_on(1), "oslo", date(2), [10])
    post_members(issued_on(1), "rome", date(1), [0, 0])
    partial = demand()
    expect partial.json_at("total") == "null"
    expect partial.int_at("run.received") == 3 and partial.int_at("run.expected") == 8
    expect partial.json_at("days.0") == `{"day":"2027-01-01","population":3,"degree_days":5.0000}`

    post_members(issued_on(1), "oslo", date(2), [10, 12])
    post_members(issued_on(1), "bergen", date(1), [17, 17])
    expect demand().json_at("run.incomplete_cities") == `["bergen"]`
    post_members(issued_on(1), "bergen", date(2), [20, 20])
    expect demand().json_at("total") == "9.2500"  // (3 * 5 + 1) / 4 + (3 * 7 + 0) / 4

    _ = declare(issued_on(2), date(2), date(2), members: 2)
    expect demand().json_at("days") == `[{"day":"2027-01-02","population":0,"degree_days":null}]`
    expect demand("&run={issued_on(1)}").json_at("total") == "9.2500"
    expect demand("&run={issued_on(3)}").status() == 404
  })
}
