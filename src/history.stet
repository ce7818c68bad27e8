// Chooses among a model's stored runs.
import error
import ./forecast { Forecast }
import ./region { Region }
import ./run { RunKey }
import ./state { State }

// Finds the run that was issued at that time, or else the model's latest.
pub fn find(state: State, model: Str, issued: Moment?) -> Forecast {
  claim if succeeds { result.model == model and result.is_stored(state) }
  claim if issued is some(at) {
    if state.runs.row((model, at)) is none { fails } else { succeeds and result.issued == at }
  }

  at = issued else latest_issue(state, model)
  run = state.runs.get((model, at)) else fail error.not_found("no such run")
  Forecast { model, issued: at, run }
}

fn latest_issue(state: State, model: Str) -> Moment {
  [(_, issued)] = state.runs.all().under(model).reversed().limit(1).keys()
    else fail error.not_found("the model has no runs")
  issued
}

// Finds the run that a change to `later` is from, unless another is named. That's the latest one
// before it that's complete for the region, or else the one just before it.
pub fn baseline(state: State, region: Region, later: Forecast) -> Forecast {
  claim if succeeds { result.model == later.model and result.is_stored(state) }
  claim if succeeds { result.issued < later.issued }

  // No complete run is passed over, and none gives way to an incomplete one.
  claim every other: Forecast {
    if other.model == later.model
        and other.issued < later.issued
        and other.is_from(state)
        and other.is_complete(state, region) {
      succeeds and result.is_complete(state, region) and other.issued <= result.issued
    }
  }

  // Any earlier run will do, and only a complete one is taken over a later one.
  claim every issued: Moment {
    if state.is_valid()
        and issued < later.issued
        and state.runs.row((later.model, issued)) is not none {
      succeeds and (issued <= result.issued or result.is_complete(state, region))
    }
  }

  just_before = previous(state, later) else fail error.not_found("the model has no earlier run")
  var earlier = just_before
  while not earlier.check_complete(state, region) {
    invariant earlier.model == later.model
      and earlier.issued < later.issued
      and earlier.is_stored(state)
    invariant every other: Forecast {
      if other.model == later.model
          and other.issued < later.issued
          and other.is_from(state)
          and other.is_complete(state, region) {
        other.issued <= earlier.issued
      }
    }

    earlier = previous(state, earlier) else return just_before
  }

  earlier
}

// Finds the run that the model issued just before `later`.
fn previous(state: State, later: Forecast) -> Forecast? {
  claim if result is some(it) {
    it.model == later.model and it.issued < later.issued and it.is_stored(state)
  }

  claim every issued: Moment {
    if issued < later.issued and state.runs.row((later.model, issued)) is not none {
      result is some(it) and issued <= it.issued
    }
  }

  earlier_runs = state.runs.all().under(later.model).before((later.model, later.issued))

  // The store's claims about a query are in terms of the rows that it selects. These three steps
  // show that those are the model's earlier runs: none is another model's, none is too late, and
  // none is missing.
  spec rows = earlier_runs.plan.rows
  prove every key: RunKey {
    if rows.get(key) is not none { key.0 == later.model }
  }

  prove every key: RunKey {
    if rows.get(key) is not none { key.1 < later.issued }
  }

  prove every issued: Moment {
    if issued < later.issued and state.runs.row((later.model, issued)) is not none {
      rows.get((later.model, issued)) is not none
    }
  }

  keys = earlier_runs.reversed().limit(1).keys()

  // These two show that the key that's read is one of those rows, and is the last if there are any.
  prove every key in keys { rows.get(key) is not none }
  prove every key: RunKey {
    if rows.get(key) is not none { keys.size == 1 and key <= keys[0] }
  }

  [(_, issued)] = keys else return none
  run = state.runs.get((later.model, issued)) else panic("a run that was listed is stored")
  Forecast { model: later.model, issued, run }
}

// Whether these are runs of a store that has kept its rules, oldest first.
pub spec fn are_stored_in_order(state: State, forecasts: [Forecast]) -> Bool {
  (every it in forecasts { it.is_from(state) })
    and every later in 0..forecasts.size, earlier in 0..later {
      forecasts[earlier].issued < forecasts[later].issued
    }
}

// Lists the model's runs from its first to `last`.
pub fn through(state: State, last: Forecast) -> List<Forecast> {
  claim every it in result {
    it.model == last.model and it.issued <= last.issued and it.is_stored(state)
  }

  claim every issued: Moment {
    if issued <= last.issued and state.runs.row((last.model, issued)) is not none {
      any it in result { it.issued == issued }
    }
  }

  claim if state.is_valid() { are_stored_in_order(state, result) }

  keys = state.runs.all().under(last.model).through((last.model, last.issued)).keys()

  // These steps show of the keys what the claims say of the runs that are read by them.
  prove every key in keys { key.0 == last.model }
  prove every key in keys { key.1 <= last.issued }
  prove every key in keys { state.runs.row(key) is not none }
  prove every issued: Moment {
    if issued <= last.issued and state.runs.row((last.model, issued)) is not none {
      keys.has((last.model, issued))
    }
  }

  prove every later in 0..keys.size, earlier in 0..later { keys[earlier].1 < keys[later].1 }
  keys.map(key => {
    run = state.runs.get(key) else panic("a run that was listed is stored")
    Forecast { model: key.0, issued: key.1, run }
  })
}
