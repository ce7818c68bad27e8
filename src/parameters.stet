// Refuses a query parameter that its route doesn't take. The library would ignore it, and the route
// would then answer another question than the one that was asked.
import error
import format
import url
import server/http
import ./report_routes { WantedPeriod, WantedRun, WantedRuns }
import ./run_routes { Paging }

// A route takes the fields of its http.Query. One that isn't listed here takes no parameter.
const taken_by_route: Map<Text, List<Text>> = Map.of_pairs([
  ("/models/:model/runs", fields_of<Paging>()),
  ("/regions/:name/demand", fields_of<WantedRun>()),
  ("/regions/:name/change", fields_of<WantedRuns>()),
  ("/regions/:name/period", fields_of<WantedPeriod>()),
])

fn fields_of<T: http.Query>() -> List<Text> {
  names = format.names_of<T, http.InQuery>() catch _ { panic("a query's fields have names") }
  names.map(name => copy name)
}

// The library's usual order of refusals, with that one after the caller's. A health check never
// comes here.
pub data Checked {}

pub Checked is http.Order<Text> {
  fn answer(self, edit arrived: http.Arrived<Text>, steps: http.OrderSteps<Text>) -> http.Response {
    arrived.require_path()
    route = arrived.require_route()
    arrived.require_caller()
    refuse_unknown(arrived.request().target(), taken_by_route.get(arrived.pattern(route)) else [])
    arrived.run(steps, route)
  }
}

fn refuse_unknown(target: Str, taken: [Text]) {
  query = target.cut('?').1 else return
  unknown = url.parse_query(query).first_where(it => not taken.has(it.name)) else return
  refusal = error.bad_request("isn't a parameter of this route", code: "unknown_parameter")
  fail error.with_field(refusal, unknown.name)
}
