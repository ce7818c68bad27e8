// What a piece of temperatures has to do, for the claims in temperature_routes.stet. None of this
// runs, and it's kept apart from the code so that one slip can't change both.
part of temperature_routes

spec fn fits_run(state: State, key: RunKey, readings: [Reading]) -> Bool {
  run = state.runs.row(key) else return false
  every reading in readings {
    run.first_day <= reading.day <= run.last_day and 0 <= reading.member < run.members
  }
}

spec fn last_reading(key: RunKey, readings: [Reading], cell: Cell, member: Int) -> Celsius? {
  last = readings.last() else return none
  if (key.0, key.1, last.day, last.city) == cell and last.member == member { return last.celsius }
  last_reading(key, readings[..readings.size - 1], cell, member)
}

// Whether each temperature is the last one that the readings give, or else is as it was before.
spec fn is_updated_with(state: State, before: State, key: RunKey, readings: [Reading]) -> Bool {
  every cell: Cell, member: Int {
    state.temperature(cell, member)
      == (last_reading(key, readings, cell, member) else before.temperature(cell, member))
  }
}

// Whether the run is stored, and has a value for each reading, though it may be a corrected one.
spec fn has_some_value_for_each(state: State, key: RunKey, readings: [Reading]) -> Bool {
  state.runs.row(key) is not none and every it in readings {
    state.temperature((key.0, key.1, it.day, it.city), it.member) is not none
  }
}
