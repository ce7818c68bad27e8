// Refuses a query parameter that its route doesn't take. The library would ignore it, and the route
// would then answer another question than the one that was asked.
import error
import url
import server/http

// These are the fields of each route's http.Query. A route that isn't listed takes none.
table taken_by(pattern: Str) -> List<Text> {
  "/models/:model/runs"   => ["cursor", "limit"]
  "/regions/:name/demand" => ["model", "run"]
  "/regions/:name/change" => ["model", "from", "to"]
  "/regions/:name/period" => ["model", "first_day", "last_day", "to", "limit", "normal"]
  else                    => []
}

// The library's usual order of refusals, with that one after the caller's. A health check never
// comes here.
pub data Checked {}

pub Checked is http.Order<Text> {
  fn answer(self, edit arrived: http.Arrived<Text>, steps: http.OrderSteps<Text>) -> http.Response {
    arrived.require_path()
    route = arrived.require_route()
    arrived.require_caller()
    refuse_unknown(arrived.request().target(), taken_by(arrived.pattern(route)))
    arrived.run(steps, route)
  }
}

fn refuse_unknown(target: Str, taken: [Text]) {
  query = target.cut('?').1 else return
  unknown = url.parse_query(query).first_where(it => not taken.has(it.name)) else return
  refusal = error.bad_request("isn't a parameter of this route", code: "unknown_parameter")
  fail error.with_field(refusal, unknown.name)
}
