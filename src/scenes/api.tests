// How a scene calls the server and reads its replies, with one helper for each job.
import json
import server/scenarios { Reply, TestClient, as_user }
import ../region { Celsius }

pub fn signed_in(name: Str) -> TestClient {
  as_user(name).with_header("authorization", "Bearer {name}-token-0123456789")
}

pub fn feed() -> TestClient { signed_in("feed") }
pub fn analyst() -> TestClient { signed_in("analyst") }

// Unless a test says otherwise, its runs are from one model, and its days are in January 2027. A
// `day` that's a number is in that month, and `issued` is always a time.
pub fn date(day: Int) -> Text { "2027-01-{day.zero_pad(2)}" }
pub fn issued_on(day: Int, hour: Int = 0) -> Text { "{date(day)}T{hour.zero_pad(2)}:00:00.000Z" }

pub fn region_body(base: Celsius, cities: [(Text, Int)]) -> Text {
  listed = cities.map(((name, people)) => "\{\"name\":\"{name}\",\"population\":{people}}")
  "\{\"base\":{base},\"cities\":[{listed.join(",")}]}"
}

pub fn define(region: Str, base: Celsius, cities: [(Text, Int)]) {
  expect feed().put("/regions/{region}", region_body(base, cities)).status() is 200 | 201
}

pub fn run_path(issued: Str, model: Str = "gefs") -> Text { "/models/{model}/runs/{issued}" }

pub fn run_body(first_day: Str, last_day: Str, members: Int) -> Text {
  json.object()
    .put("first_day", first_day)
    .put("last_day", last_day)
    .put("members", members)
    .finish()
}

pub fn declare(
  issued: Str,
  first_day: Str,
  last_day: Str,
  members: Int = 1,
  model: Str = "gefs",
  by: TestClient = feed(),
) -> Reply {
  by.put(run_path(issued, model), run_body(first_day, last_day, members))
}

pub fn delete(issued: Str, model: Str = "gefs", by: TestClient = feed()) -> Reply {
  by.delete(run_path(issued, model))
}

pub fn runs_listed() -> Int { analyst().get("/models/gefs/runs").int_at("runs.size") }

pub fn reading(city: Str, day: Str, member: Int, celsius: Celsius) -> Text {
  json.object()
    .put("city", city)
    .put("day", day)
    .put("member", member)
    .put("celsius", celsius)
    .finish()
}

// Gives member 0 that temperature in Oslo and in Bergen.
pub fn readings_in_both(day: Str, celsius: Celsius) -> List<Text> {
  [reading("oslo", day, 0, celsius), reading("bergen", day, 0, celsius)]
}

pub fn forecast_body(readings: [Text]) -> Text { "\{\"temperatures\":[{readings.join(",")}]}" }

pub fn post(issued: Str, readings: [Text], model: Str = "gefs", by: TestClient = feed()) -> Reply {
  by.post("{run_path(issued, model)}/temperatures", forecast_body(readings))
}

// Posts all of a city's members for a day.
pub fn post_members(issued: Str, city: Str, day: Str, temperatures: [Celsius]) {
  readings = List.filled_by(temperatures.size, at => reading(city, day, at, temperatures[at]))
  expect post(issued, readings).status() == 200
}

pub fn observation(city: Str, day: Str, celsius: Celsius) -> Text {
  json.object().put("city", city).put("day", day).put("celsius", celsius).finish()
}

pub fn observations_in_both(day: Str, celsius: Celsius) -> List<Text> {
  [observation("oslo", day, celsius), observation("bergen", day, celsius)]
}

pub fn observed_body(observations: [Text], correct_old: Bool? = none) -> Text {
  word = if correct_old is some(it) { ",\"correct_old\":{it}" } else { "" }
  "\{\"observations\":[{observations.join(",")}]{word}}"
}

pub fn observe(observations: [Text], correct_old: Bool? = none, by: TestClient = feed()) -> Reply {
  by.post("/observations", observed_body(observations, correct_old))
}

pub fn report_on(region: Str, report: Str, query: Str = "") -> Reply {
  analyst().get("/regions/{region}/{report}?model=gefs{query}")
}

pub fn demand(query: Str = "") -> Reply { report_on("north", "demand", query) }

pub fn change(query: Str = "") -> Reply { report_on("north", "change", query) }

pub fn period(first_day: Str, last_day: Str, query: Str = "") -> Reply {
  report_on("north", "period", "&first_day={first_day}&last_day={last_day}{query}")
}

pub fn is_refused(reply: Reply, status: Int, code: Str) -> Bool {
  reply.status() == status and reply.text_at("error") == code
}

pub fn refuses_parameter(reply: Reply, name: Str) -> Bool {
  reply.status() == 400
    and reply.text_at("field") == name
    and reply.text_at("message").contains(name)
}

// One field of each item of a list in the reply, with no quotes.
pub fn column(reply: Reply, list: Str, field: Str) -> Text {
  values = List.filled_by(reply.int_at("{list}.size"), at => reply.json_at("{list}.{at}.{field}"))
  values.join(" ").replace("\"", "")
}

pub fn before_and_after(region: Str) -> Text {
  reply = report_on(region, "change")
  "{reply.json_at("totals.before")} {reply.json_at("totals.after")}"
}

// A step's total before and after, and then its revised, newly covered and observed parts.
pub fn step_at(reply: Reply, at: Int) -> Text {
  fields = ["before", "after", "parts.revised", "parts.newly_covered", "parts.observed"]
  fields.map(field => reply.json_at("steps.{at}.totals.{field}")).join(" ")
}
