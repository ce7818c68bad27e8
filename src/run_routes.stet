// The routes that declare, list and remove model runs.
import error
import json { Json }
import time { Date }
import server/http { Request, Response, SignedIn }
import server/verbs { Verbs }
import ./region { Name }
import ./removal
import ./run { Run }
import ./state { database }
import ./writer { Writer }

pub fn add_routes(edit router: http.Router<Text>) {
  // allow(mass-assignment): a writer declares all of a run.
  router.write("PUT /models/:model/runs/:issued", declare)
  router.read("GET /models/:model/runs", list)
  router.write("DELETE /models/:model/runs/:issued", remove)
  router.background(() => removal.run_in_background())
}

fn declare(writer: Writer, request: Request, model: Name, issued: Moment, run: Run) -> Response {
  // A day that was over when the run was issued is left to the observations.
  if run.first_day < time.date(issued) {
    fail error.bad_request("a run can't begin before the day of its issue", code: "day_is_past")
  }

  removal.finish(writer, (model, issued))
  database.write(request, writer.caller, (state, tx) => {
    // A mistyped year would otherwise stay the model's latest run. The day allows for bad clocks.
    if issued > tx.now + 24h {
      fail error.bad_request("the run's time of issue is still to come", code: "in_the_future")
    }

    if state.runs.get((model, issued)) is some(declared) {
      if declared != run {
        fail error.conflict("the run was declared with other days or members", code: "run_differs")
      }

      return http.json_of(200, run)
    }

    // Another caller may have removed the run since `finish` returned.
    if state.removals.has((model, issued)) {
      fail error.conflict("the run was removed just now, so try again", code: "being_removed")
    }

    state.runs.insert((model, issued), run)
    http.json_of(201, run)
  })
}

type PageSize = Int where 1 <= it <= 200
data Paging is http.Query { cursor: Text = "", limit: PageSize = 50 }

data ListedRun { issued: Moment, first_day: Date, last_day: Date, members: Int }
data RunList { runs: List<ListedRun>, next: Text? }
RunList is Json { writes_null = true }

fn list(_: SignedIn<Text>, request: Request, model: Name, paging: Paging) -> RunList {
  database.read(request, state => {
    newest_first = state.runs.all().under(model).reversed()
    page = newest_first.page(paging.cursor, paging.limit, ((_, issued), run) => {
      ListedRun { issued, first_day: run.first_day, last_day: run.last_day, members: run.members }
    })

    RunList { runs: page.items, next: page.next }
  })
}

fn remove(writer: Writer, request: Request, model: Name, issued: Moment) -> Response {
  database.write(request, writer.caller, (state, tx) => {
    removal.begin(edit state, edit tx, (model, issued))
    http.empty(204)
  })
}
