// The stored data. Each change is synced to disk before its response is sent.
import server/saved_state { Tx }
import server/store
import ./region { Region }
import ./run { Run, RunKey }

pub type State {
  pub regions: store.Table<Text, Region> = store.Table(),  // by name
  pub runs: store.Table<RunKey, Run> = store.Table(),
}

pub State is store.Tables

pub const database = saved_state.Database<State>.new()

pub State is saved_state.Stored {
  fn rules(_before: State, after: State, edit _tx: Tx) { State { regions: _, runs: _ } = after }
}
