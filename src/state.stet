// The stored data. Each change is synced to disk before its response is sent. Only what was posted
// is stored, so no report can be out of date.
import time { Date }
import server/saved_state { Tx }
import server/store
import ./ensemble { Ensemble }
import ./region { Celsius, Region }
import ./run { Run, RunKey }

// The key of an ensemble.
pub type Cell = (Text, Moment, Date, Text)

// A change takes memory for each row that it removes, and a full server has little to spare.
pub const max_removed_at_once = 200

pub data RemovalIndexes { due: store.Due }

pub RemovalIndexes is store.Indexes<RunKey, Moment> {
  fn add_keys(edit self, _key: RunKey, due: Moment) { @due.add(due) }
}

pub type State {
  pub regions: store.Table<Text, Region> = store.Table(),  // by name
  pub runs: store.Table<RunKey, Run> = store.Table(),
  // by run, day and city
  pub ensembles: store.Table<(Text, Moment, Date, Text), Ensemble> = store.Table(),
  pub observations: store.Table<(Date, Text), Celsius> = store.Table(),  // by day and city
  // The runs that were removed and still have ensembles, with when their next batch is due to go.
  pub removals: store.Table<RunKey, Moment, store.InMemory, RemovalIndexes> = store.Table(),
}

pub State is store.Tables

pub const database = saved_state.Database<State>.new()

pub spec fn State.temperature(self, cell: Cell, member: Int) -> Celsius? {
  try (try @ensembles.row(cell)).members.get(member)
}

// Every stored temperature is for one of the days and members of a stored run, or is being removed.
pub spec fn State.is_valid(self) -> Bool {
  every key: Cell {
    if @ensembles.row(key) is some(ensemble) {
      match @runs.row((key.0, key.1)) {
        some(run) => run.covers(key.2) and ensemble.members.size == run.members
        none => @removals.row((key.0, key.1)) is not none
      }
    }
  }
}

pub proof fn new_state_is_valid() { claim State {}.is_valid() }

pub State is saved_state.Stored {
  fn rules(before: State, after: State, edit tx: Tx) {
    State { regions: _, runs, ensembles, observations, removals } = after

    shapes_kept = runs.all_changes(before.runs, (key, old_run, new_run) => {
      if new_run is none {
        ensembles.count_under(key) == 0 or removals.has(key)
      } else {
        old_run is none or old_run == new_run
      }
    })

    keeps_runs = tx.keeps_rule(
      "a run stays as declared, until it's removed with its temperatures",
      shapes_kept,
    )
    proved require keeps_runs

    // A run that was stored before there was a limit stays, however far ahead it begins.
    begin_in_time = runs.all_changes(before.runs, ((_, issued), old_run, new_run) => {
      run = new_run else return true
      old_run is not none or run.days_ahead(issued) <= 300
    })

    keeps_near = tx.keeps_rule("a new run begins at most 300 days after its issue", begin_in_time)
    proved require keeps_near

    none_abandoned = removals.all_changes(before.removals, (key, _, due) => {
      due is not none or ensembles.count_under(key) == 0
    })

    keeps_removing = tx.keeps_rule("a removal goes on until nothing is left", none_abandoned)
    proved require keeps_removing

    begin_empty = runs.all_changes(before.runs, (key, old_run, _) => {
      old_run is not none or before.ensembles.count_under(key) == 0
    })

    tx.guard_rule("a run never takes over the temperatures of one that was removed", begin_empty)

    all_fit = ensembles.all_changes(
      before.ensembles,
      ((model, issued, day, _), _, new_ensemble) => {
        ensemble = new_ensemble else return true
        run = runs.get((model, issued)) else return false
        run.covers(day) and ensemble.members.size == run.members
      },
    )

    tx.guard_rule("a temperature is for one of its run's days and members", all_fit)

    none_lost = ensembles.all_changes(
      before.ensembles,
      ((model, issued, _, _), old_ensemble, new_ensemble) => {
        ensemble = new_ensemble else return not runs.has((model, issued))
        ensemble.keeps_members_of(old_ensemble else return true)
      },
    )

    keeps_temperatures = tx.keeps_rule("a temperature is kept for as long as its run", none_lost)
    proved require keeps_temperatures

    none_removed = observations.all_changes(before.observations, (_, _, now) => now is not none)
    keeps_observations =
      tx.keeps_rule("an observation may be corrected, but is never removed", none_removed)
    proved require keeps_observations

    is_small = before.ensembles.size() - ensembles.size() <= max_removed_at_once
    keeps_small = tx.keeps_rule("a change removes no more than a full server can", is_small)
    proved require keeps_small

    // The guarded rules can only be proved if the stored temperatures fit their runs.
    if not tx.skips_proof {
      proved require if before.is_valid() { after.is_valid() }
      proved require if before.is_valid() { all_fit }
      proved require if before.is_valid() { begin_empty }
    }
  }
}
