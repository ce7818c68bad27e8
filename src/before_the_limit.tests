// Stands in for a build that had no limit on how far ahead a run may begin.
import time { Date }
import server/rules
import server/saved_state
import server/store
import ./run { Run, RunKey }

type State { runs: store.Table<RunKey, Run> = store.Table() }

State is store.Tables

State is saved_state.Stored {
  fn rules(_before: State, _after: State, edit _tx: saved_state.Tx) {}
}

const database = saved_state.Database<State>.new()

// Saves a run of gefs in the server's data folder.
pub fn save_far_run() {
  issued = time.parse("2027-01-01T00:00:00Z") else panic("that's a time")
  day = Date.of(9999, 12, 30) else panic("that's a date")
  with saved_state.Store = database.open() {
    database.change(rules.no_caller(), (state, _) => {
      state.runs.insert(("gefs", issued), Run { first_day: day, last_day: day, members: 1 })
    })
  }
}
