// The route to which feeds post observed temperatures.
part observation_rules

import error
import json { Json }
import time { Date }
import server/http { Request, Response }
import server/verbs { Verbs }
import ./pieces { Receipt }
import ./region { Celsius, Name }
import ./state { database, State }
import ./writer { Writer }

// An older day's observation is corrected only on request. This is under a year, to catch a
// mistyped one.
const max_days_to_correct = 300

pub fn add_routes(edit router: http.Router<Text>) {
  router.with(pieces.route_options, group => {
    group.write("POST /observations", post_observations)
  })
}

data Observation { city: Name, day: Date, celsius: Celsius }
type Observations = List<Observation> where it.size <= pieces.max_size
data ObservedPiece is Json { observations: Observations, correct_old: Bool = false }

fn post_observations(writer: Writer, request: Request, piece: ObservedPiece) -> Response {
  database.write(request, writer.caller, (state, tx) => {
    today = time.date(tx.now)
    http.json_of(200, save_observations(edit state, today, piece.observations, piece.correct_old))
  })
}

// A failure may leave some of the observations in `state`, for the store to roll back.
fn save_observations(
  edit state: State,
  today: Date,
  observations: [Observation],
  correct_old: Bool,
) -> Receipt {
  spec are_past = every observation in observations { observation.day <= today }
  spec is_unasked = not correct_old and any it in observations {
    alters_old(old state, today, observations, (it.day, it.city))
  }

  claim succeeds == (are_past and not is_unasked)
  claim (fails error.Error { code: "old_observation", .. }) == (are_past and is_unasked)
  claim if succeeds { is_updated_with(state, old state, observations) }

  // An old day's stored observation changes only when the feed asks for that.
  claim if succeeds and not correct_old {
    every key: (Date, Text) {
      if is_old(key.0, today) and (old state).observations.row(key) is some(was) {
        state.observations.row(key) == some(was)
      }
    }
  }

  before = copy state
  var receipt = Receipt {}
  for at, observation in observations {
    invariant is_updated_with(state, old state, observations[..at])

    // Today in UTC may be over already, in the far east.
    if observation.day > today {
      fail error.bad_request("observations[{at}] is for a day to come", code: "in_the_future")
    }

    key = (observation.day, observation.city)
    receipt.count(state.observations.get(key), observation.celsius)
    state.observations.put(key, observation.celsius)
  }

  // This comes last, since only the value that a piece leaves counts, and other faults come first.
  if not correct_old and first_old_altered(before, state, today, observations) is some(altered) {
    fail old_observation(altered)
  }

  receipt
}

fn first_old_altered(
  before: State,
  after: State,
  today: Date,
  observations: [Observation],
) -> Observation? {
  claim if is_updated_with(after, before, observations) {
    (result is not none)
      == any it in observations { alters_old(before, today, observations, (it.day, it.city)) }
  }

  observations.first_where(it => {
    time.days_between(it.day, today) > max_days_to_correct
      and before.observations.get((it.day, it.city)) is some(was)
      and after.observations.get((it.day, it.city)) != some(was)
  })
}

// The first message is for the log. The sentence quotes the feed, so it goes only in the reply,
// where `error_reply` in main.stet fills in its city and day.
fn old_observation(observation: Observation) -> error.Error {
  error.with_sentence(
    error.conflict("an old day's observation would change", code: "old_observation"),
    `the observation of {city} on {day} is over 300 days old, so changing it takes correct_old`,
    [("city", observation.city), ("day", "{observation.day}")],
  )
}
