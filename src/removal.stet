// Removes runs. A server that's full has to be able to, so a run goes out of sight at once, and its
// temperatures follow in small batches.
import error
import server/jobs
import server/saved_state { Tx }
import ./run { RunKey }
import ./state { database, max_removed_at_once, Cell, State }
import ./writer { Writer }

spec fn keeps_other_runs(state: State, before: State, key: RunKey) -> Bool {
  (every other: RunKey {
    other == key or state.runs.row(other) == before.runs.row(other)
  })
    and every cell: Cell {
      (cell.0, cell.1) == key or state.ensembles.row(cell) == before.ensembles.row(cell)
    }
}

pub fn begin(edit state: State, edit tx: Tx, key: RunKey) {
  claim succeeds == ((old state).runs.row(key) is not none)
  claim state.runs.row(key) is none and keeps_other_runs(state, old state, key)

  if not state.runs.has(key) { fail error.not_found("no such run") }
  state.runs.remove(key)
  state.removals.put(key, tx.now)

  // Without a first batch, this change would add data, and a full server could refuse it.
  remove_batch(edit state, edit tx, key)
}

fn remove_batch(edit state: State, edit tx: Tx, key: RunKey) {
  claim keeps_other_runs(state, old state, key)

  due = state.removals.get(key) else return
  if state.runs.has(key) { panic("a run isn't declared until its removal is done") }

  tx.allow_when_full()
  batch = state.ensembles.all().under(key).limit(max_removed_at_once).keys()
  prove every cell in batch { (cell.0, cell.1) == key }
  for done, cell in batch {
    invariant state.ensembles.size() >= (old state).ensembles.size() - done
    invariant every other: Cell {
      identical(state.ensembles.row(other), (old state).ensembles.row(other))
        or (state.ensembles.row(other) is none and (other.0, other.1) == key)
    }

    state.ensembles.remove(cell)
  }

  if state.ensembles.count_under(key) == 0 {
    state.removals.remove(key)
  } else {
    state.removals.put(key, due + 1ms)
  }
}

// Carries on with every removal until the server stops, including any that a crash cut short.
pub fn run_in_background() {
  jobs.when_due(database, state => state.removals.times(it => it.due), remove_batch)
}

// Hurries a run's removal to its end, if it has one under way, so that it can be declared again.
pub fn finish(writer: Writer, key: RunKey) {
  while database.state().removals.has(key) {
    database.change(writer.caller, (state, tx) => remove_batch(edit state, edit tx, key))
  }
}
