// What a piece of observations has to do, for the claims in observation_routes.stet. None of this
// runs, and it's kept apart from the code so that one slip can't change both.
part of observation_routes

spec fn last_observed(observations: [Observation], key: (Date, Text)) -> Celsius? {
  claim (result is not none) == any it in observations { (it.day, it.city) == key }

  last = observations.last() else return none
  if (last.day, last.city) == key { return last.celsius }
  last_observed(observations[..observations.size - 1], key)
}

// Whether each observation is the last one that the piece gives, or else is as it was before.
spec fn is_updated_with(state: State, before: State, observations: [Observation]) -> Bool {
  every key: (Date, Text) {
    state.observations.row(key)
      == (last_observed(observations, key) else before.observations.row(key))
  }
}

spec fn is_old(day: Date, today: Date) -> Bool { day.day_number() + 300 < today.day_number() }

// Whether the piece would leave that stored observation of an old day with another value.
spec fn alters_old(
  before: State,
  today: Date,
  observations: [Observation],
  key: (Date, Text),
) -> Bool {
  is_old(key.0, today)
    and before.observations.row(key) is some(was)
    and last_observed(observations, key) != some(was)
}
