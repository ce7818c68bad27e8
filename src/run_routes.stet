// The routes that declare, list and remove model runs.
import error
import json { Json }
import time { Date }
import server/http { Request, Response, SignedIn }
import server/verbs { Verbs }
import ./region { Name }
import ./removal
import ./repeat
import ./run { Run, RunKey }
import ./state { database, State }
import ./writer { Writer }

// This is under a year, to catch a mistyped one, and leaves room for a seasonal forecast.
const max_days_ahead = 300

pub fn add_routes(edit router: http.Router<Text>) {
  // allow(mass-assignment): a writer declares all of a run.
  router.write("PUT /models/:model/runs/:issued", declare)
  router.read("GET /models/:model/runs", list)
  router.write("DELETE /models/:model/runs/:issued", remove)
  router.background(() => removal.run_in_background())
}

fn declare(writer: Writer, request: Request, model: Name, issued: Moment, run: Run) -> Response {
  // A day that was over when the run was issued is left to the observations.
  if run.first_day < time.date(issued) {
    fail error.bad_request("a run can't begin before the day of its issue", code: "day_is_past")
  }

  key = (model, issued)
  removal.finish(writer, key)
  repeat.write(
    request,
    writer,
    state => state.runs.get(key) == some(run),
    (state, tx) => {
      is_new = save_run(edit state, tx.now, key, run)
      http.json_of(if is_new { 201 } else { 200 }, run)
    },
  )
}

// Returns whether the run is new.
fn save_run(edit state: State, now: Moment, key: RunKey, run: Run) -> Bool {
  spec is_new = (old state).runs.row(key) is none
  spec is_free = is_new and (old state).removals.row(key) is none
  spec is_issued = key.1 <= now + 24h
  spec is_near = run.days_ahead(key.1) <= 300
  claim succeeds
    == (is_issued and ((old state).runs.row(key) == some(run) or (is_free and is_near)))
  claim (fails error.Error { code: "too_far_ahead", .. }) == (is_issued and is_free and not is_near)
  claim if succeeds { result == is_new and state.runs.row(key) == some(run) }
  claim state.runs.differs_only_at((old state).runs, key)
  claim identical(state, State { ..old state, runs: state.runs })
  claim if fails { identical(state, old state) }

  // A new run starts with no temperatures.
  claim if is_free and (old state).is_valid() { (old state).ensembles.count_under(key) == 0 }

  // The feed can't have meant a new run's first day in an earlier year, since that day was over.
  claim if succeeds and is_new {
    every meant: Date {
      if meant.year < run.first_day.year
          and (meant.month, meant.day) == (run.first_day.month, run.first_day.day) {
        meant.start_of_day() + 24h <= key.1
      }
    }
  }

  (_, issued) = key

  // A mistyped year would otherwise stay the model's latest run. The day allows for bad clocks.
  if issued > now + 24h {
    fail error.bad_request("the run's time of issue is still to come", code: "in_the_future")
  }

  if state.runs.get(key) is some(declared) {
    if declared != run {
      fail error.conflict("the run was declared with other days or members", code: "run_differs")
    }

    return false
  }

  // Another caller may have removed the run since `removal.finish` returned.
  if state.removals.has(key) {
    fail error.conflict("the run was removed just now, so try again", code: "being_removed")
  }

  // This comes last, since a run that was stored before there was a limit can be declared again.
  if run.days_ahead(issued) > max_days_ahead {
    fail error.bad_request(
      "a run may begin at most {max_days_ahead} days after the UTC date of its issue",
      code: "too_far_ahead",
    )
  }

  state.runs.insert(key, run)
  true
}

type PageSize = Int where 1 <= it <= 200

// parameters.stet lets each route take just its query's fields, so list a new route's query there.
pub data Paging is http.Query { cursor: Text = "", limit: PageSize = 50 }

data ListedRun { issued: Moment, first_day: Date, last_day: Date, members: Int }
data RunList { runs: List<ListedRun>, next: Text? }
RunList is Json { writes_null = true }

fn list(_: SignedIn<Text>, request: Request, model: Name, paging: Paging) -> RunList {
  database.read(request, state => {
    newest_first = state.runs.all().under(model).reversed()
    page = newest_first.page(paging.cursor, paging.limit, ((_, issued), run) => {
      ListedRun { issued, first_day: run.first_day, last_day: run.last_day, members: run.members }
    })

    RunList { runs: page.items, next: page.next }
  })
}

fn remove(writer: Writer, request: Request, model: Name, issued: Moment) -> Response {
  database.write(request, writer.caller, (state, tx) => {
    removal.begin(edit state, edit tx, (model, issued))
    http.empty(204)
  })
}
