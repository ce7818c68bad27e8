// Filling out a period's days that have no figure.
import server/scenarios
import ./api {
  change, column, date, declare, delete, demand, issued_on, observation, observe, period,
  post_members, refuses_parameter, step_at,
}
import ./setups { post_whole_run, with_north }

with scenarios

// The first run comes to 10 degree days on January 1 to 4, and the second to 12 on January 2 and 3.
fn post_a_long_run_and_a_short() {
  post_whole_run(issued_on(1), 1, 4, 8)
  post_whole_run(issued_on(2), 2, 3, 6)
}

test "a normal fills out just the days that have no figure, and isn't stored" {
  with_north(() => {
    post_a_long_run_and_a_short()
    filled = period(date(1), date(6), "&normal=12.5&limit=1")
    expect column(filled, "days", "degree_days")
      == "10.0000 12.0000 12.0000 10.0000 12.5000 12.5000"
    for day in [5, 6] {
      expect filled.json_at("days.{day - 1}")
        == `{"day":"DAY","degree_days":12.5000,"part":null,"change":0.0000,"run":null,"observed_population":0}`.replace(
          "DAY",
          date(day),
        )
    }

    expect step_at(filled, 0) == "65.0000 69.0000 4.0000 0.0000 0.0000"
    expect column(filled, "steps", "covered") == "4"
    expect filled.json_at("total") == "69.0000" and filled.json_at("settled") == "false"

    plain = period(date(1), date(6), "&limit=1")
    expect step_at(plain, 0) == "40.0000 44.0000 4.0000 0.0000 0.0000"
    expect column(plain, "days", "degree_days") == "10.0000 12.0000 12.0000 10.0000 null null"
    expect plain.json_at("total") == "null"
    expect period(date(1), date(6), "&normal=&limit=1").body == plain.body

    zero = period(date(1), date(6), "&normal=0&limit=1")
    expect zero.json_at("steps") == plain.json_at("steps") and zero.json_at("total") == "44.0000"
    expect column(zero, "days", "degree_days") == "10.0000 12.0000 12.0000 10.0000 0.0000 0.0000"

    expect period(date(1), date(4), "&normal=200&limit=1").body
      == period(date(1), date(4), "&limit=1").body

    beyond = period(date(10), date(12), "&normal=0.0001")
    for at in 0..2 {
      expect step_at(beyond, at) == "0.0003 0.0003 0.0000 0.0000 0.0000"
    }

    expect column(beyond, "steps", "covered") == "0 0" and beyond.json_at("total") == "0.0003"

    for query in ["&normal=12.5", "&normal=mild"] {
      expect refuses_parameter(demand(query), "normal")
      expect refuses_parameter(change(query), "normal")
    }
  })
}

test "a past day with no forecast counts as the normal until every city is observed" {
  with_north(() => {
    post_a_long_run_and_a_short()
    _ = observe([observation("bergen", "2026-12-31", 14)])
    waiting = period("2026-12-31", date(2), "&normal=12.5&limit=1")
    expect column(waiting, "days", "degree_days") == "12.5000 10.0000 12.0000"
    expect waiting.int_at("days.0.observed_population") == 0
    expect step_at(waiting, 0) == "32.5000 34.5000 2.0000 0.0000 0.0000"

    _ = observe([observation("oslo", "2026-12-31", 14)])
    observed = period("2026-12-31", date(2), "&normal=12.5&limit=1")
    expect column(observed, "days", "degree_days") == "4.0000 10.0000 12.0000"
    expect observed.int_at("days.0.observed_population") == 4
    expect step_at(observed, 0) == "24.0000 26.0000 2.0000 0.0000 0.0000"
    expect observed.json_at("total") == "26.0000"
  })
}

test "a normal stands in for a day whose only forecast is deleted" {
  with_north(() => {
    post_whole_run(issued_on(1), 1, 2, 8)
    post_whole_run(issued_on(2), 2, 2, 8)
    expect period(date(1), date(2), "&normal=12.5").json_at("total") == "20.0000"

    expect delete(issued_on(1)).status() == 204
    filled = period(date(1), date(2), "&normal=12.5")
    expect filled.json_at("total") == "22.5000" and filled.json_at("days.0.run") == "null"
    expect step_at(filled, 0) == "25.0000 22.5000 0.0000 -2.5000 0.0000"
    expect column(filled, "steps", "covered") == "1"
  })
}

test "an arriving run isn't compared with the normal, and once it's in, moves a day from it" {
  with_north(() => {
    post_a_long_run_and_a_short()
    earlier = period(date(1), date(6), "&normal=12.5&limit=1")
    _ = declare(issued_on(3), date(3), date(5))
    for day in 3..=5 { post_members(issued_on(3), "oslo", date(day), [5]) }
    partial = period(date(1), date(6), "&normal=12.5&limit=1")
    for field in ["population", "steps", "days", "total", "settled"] {
      expect partial.json_at(field) == earlier.json_at(field)
    }

    expect column(partial, "arriving.days", "day") == "{date(3)} {date(4)}"
    expect partial.json_at("arriving.change") == "4.0000"
    expect partial.json_at("arriving") == period(date(1), date(6)).json_at("arriving")

    for day in 3..=5 { post_members(issued_on(3), "bergen", date(day), [5]) }
    whole = period(date(1), date(6), "&normal=12.5")
    expect step_at(whole, 0) == "75.0000 65.0000 0.0000 -10.0000 0.0000"
    expect step_at(whole, 1) == "65.0000 69.0000 4.0000 0.0000 0.0000"
    expect step_at(whole, 2) == "69.0000 73.5000 4.0000 0.5000 0.0000"
    expect column(whole, "steps", "totals.change") == "-10.0000 4.0000 4.5000"
    expect column(whole, "steps", "covered") == "4 4 5" and whole.json_at("total") == "73.5000"
    expect whole.json_at("days.4")
      == `{"day":"2027-01-05","degree_days":13.0000,"part":"newly_covered","change":0.5000,"run":"2027-01-03T00:00:00.000Z","observed_population":0}`
  })
}
