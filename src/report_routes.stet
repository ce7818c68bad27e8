// The routes that analysts read. Each report is worked out from the store as it was at one moment.
import error
import server/http { Request, SignedIn }
import server/verbs { Verbs }
import ./demand { Demand }
import ./forecast
import ./region { Name, Region }
import ./state { database, State }

pub fn add_routes(edit router: http.Router<Text>) {
  router.read("GET /regions/:name/demand", show_demand)
}

fn find_region(state: State, name: Str) -> Region {
  state.regions.get(name) else fail error.not_found("no such region")
}

data WantedRun is http.Query { model: Name, run: Moment? }

fn show_demand(_: SignedIn<Text>, request: Request, name: Name, wanted: WantedRun) -> Demand {
  database.read(request, state => {
    demand.report(state, find_region(state, name), forecast.find(state, wanted.model, wanted.run))
  })
}
