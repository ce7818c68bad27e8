// Posting observations, and correcting those of old days.
import random
import tasks
import time { Date }
import server/scenarios { Reply, power_loss, start, stored_rows }
import ../main { with_server }
import ../region { Celsius }
import ./api {
  date, declare, is_refused, issued_on, observation, observations_in_both, observe, period, post,
  readings_in_both,
}
import ./random_feed { model_cities }
import ./setups { midnight_on, post_whole_run, restart, set_clock, with_north }

with scenarios

fn is_old_observation(reply: Reply) -> Bool { is_refused(reply, 409, "old_observation") }

// Days are numbered from 1970. Most are near the line between old and recent, or near today.
fn observed_at_random(today: Int, edit rng: random.Rng) -> ((Text, Int), Celsius) {
  ages = [365, 302, 301, 301, 300, 299, 0, rng.below(3) - 1]
  key = (model_cities[rng.below(2)], today - ages[rng.below(ages.size)])
  (key, if rng.below(2) == 0 { 2 } else { 8 })
}

fn as_observations(values: [((Text, Int), Celsius)]) -> List<Text> {
  values.map((((city, day), celsius)) => observation(city, "{Date.from_day_number(day)}", celsius))
}

test "an observation can be corrected, but not made ahead of time" {
  with_server(() => {
    // A scene begins on 2027-03-01.
    today = observation("oslo", "2027-03-01", 5)
    expect observe([today, observation("oslo", "2027-03-02", 5)]).status() == 400
    expect observe([today]).int_at("added") == 1
    restart()
    expect observe([today]).int_at("unchanged") == 1
    expect observe([observation("oslo", "2027-03-01", 4)]).int_at("corrected") == 1
  })
}

test "a piece with one bad observation neither adds nor corrects any" {
  with_server(() => {
    (stored, added) = (observation("oslo", date(1), 5), observation("bergen", date(1), 5))
    _ = observe([stored])
    for bad in [
      observation("oslo", "2027-03-02", 5),
      observation("oslo", "2027-02-29", 5),
      observation("Oslo", date(2), 5),
      added.replace("5.00", "-999"),
    ] {
      expect observe([observation("oslo", date(1), 4), added, bad]).status() == 400
    }

    expect observe([stored, added]).body == `{"added":1,"corrected":0,"unchanged":1}`
  })
}

test "an observation for a misspelled city is accepted, and the real one keeps its forecast" {
  with_north(() => {
    post_whole_run(issued_on(1), 1, 2, 8)
    post_whole_run(issued_on(2), 2, 2, 8)
    receipt = observe([observation("olso", date(1), -2), observation("bergen", date(1), 8)])
    expect receipt.status() == 200 and receipt.int_at("added") == 2
    waiting = period(date(1), date(1))
    expect waiting.json_at("total") == "10.0000" and waiting.json_at("settled") == "false"
    expect waiting.int_at("days.0.observed_population") == 1

    expect observe([observation("oslo", date(1), -2)]).status() == 200
    settled = period(date(1), date(1))
    expect settled.json_at("total") == "17.5000" and settled.json_at("settled") == "true"
  })
}

test "feeds that post observations at once lose nothing, and just one adds what they share" {
  with_server(() => {
    in_all = observation("bergen", date(1), 5)
    own = List.filled_by(3, at => observation("oslo", date(1 + at), 5))
    receipts = simulate(only: [], () => tasks.map_index(3, at => observe([own[at], in_all])))
    expect receipts.map(receipt => receipt.int_at("added")).sorted() == [1, 1, 2]
    expect observe(own + [in_all]).int_at("unchanged") == 4
  })
}

test "whatever fails, observations are saved whole or not at all, and kept once they're accepted" {
  with_server(() => {
    (older, corrected) = (observation("oslo", date(1), 5), observation("oslo", date(2), 6))
    expect observe([older, observation("oslo", date(2), 9)]).status() == 200
    piece = [corrected, observation("bergen", date(2), 7)]
    first_try = simulate(() => observe(piece))
    power_loss()
    start([])
    receipt = observe([older] + piece).body
    was_saved = receipt == `{"added":0,"corrected":0,"unchanged":3}`
    left_nothing = receipt == `{"added":1,"corrected":1,"unchanged":1}`
    expect was_saved or (left_nothing and first_try.end is not :status(200))
  })
}

test "an observation with last year's date overwrites an old one only if the feed says so" {
  with_north(() => {
    set_clock(midnight_on(9) + 12h)
    (issued, old_day) = ("2026-01-06T00:00:00Z", "2026-01-05")
    expect declare(issued, "2026-01-06", "2026-01-06").status() == 201
    expect post(issued, readings_in_both("2026-01-06", 8)).status() == 200
    expect observe(observations_in_both(old_day, 8)).status() == 200
    settled = period(old_day, old_day)
    expect settled.json_at("settled") == "true" and settled.json_at("total") == "10.0000"

    piece = observations_in_both(old_day, -2) + observations_in_both(date(5), -2)
    refusal = observe(piece)
    expect is_old_observation(refusal) and period(old_day, old_day).body == settled.body
    expect refusal.text_at("message").contains("oslo on 2026-01-05")

    expect observe(piece, correct_old: true).body == `{"added":2,"corrected":2,"unchanged":0}`
    expect period(old_day, old_day).json_at("total") == "20.0000"
    expect observe(piece).body == `{"added":0,"corrected":0,"unchanged":4}`
  })
}

test "a day is old after 300 days, and just the value that a piece leaves there counts" {
  with_north(() => {
    set_clock(midnight_on(9) + 12h)
    (old_day, recent_day) = ("2026-03-14", "2026-03-15")
    (stored, changed) = (observation("oslo", old_day, 8), observation("oslo", old_day, 2))
    expect observe([stored, observation("oslo", recent_day, 8)]).status() == 200
    expect observe([observation("oslo", recent_day, 2)]).status() == 200
    expect is_old_observation(observe([changed]))
    expect is_old_observation(observe([changed], correct_old: false))
    expect is_refused(observe([changed, observation("oslo", date(10), 2)]), 400, "in_the_future")
    expect observe([changed, stored]).status() == 200
    added = [observation("bergen", old_day, 8), observation("bergen", old_day, 2)]
    expect observe(added).status() == 200
    expect observe([stored, added[1]]).int_at("unchanged") == 2
  })
}

test "an old day's observation changes only when the feed asks, as the days go by" (seed: u64) {
  var rng = random.new(seed), stored = Map<(Text, Int), Celsius>()
  var today = 20_800 + rng.below(800)
  with_server(() => {
    for _ in 0..30 {
      today += Int(rng.below(6) == 0)
      set_clock(Date.from_day_number(today).start_of_day() + [0s, 12h, 24h - 1s][rng.below(3)])
      piece = List.filled_by(1 + rng.below(5), _ => observed_at_random(today, edit rng))
      var after = copy stored
      for (key, celsius) in piece { after[key] = celsius }
      lost = stored.keys().filter(key => today - key.1 > 300 and after.get(key) != stored.get(key))

      words: List<Bool?> = [none, true, false]
      correct_old = words[rng.below(3)]
      reply = observe(as_observations(piece), correct_old)
      if piece.any(((key, _)) => key.1 > today) {
        expect is_refused(reply, 400, "in_the_future")
      } else if correct_old != some(true) and not lost.is_empty() {
        expect is_old_observation(reply) and lost.any(((city, day)) => {
          reply.text_at("message").contains("{city} on {Date.from_day_number(day)}")
        })
      } else {
        expect reply.status() == 200
        stored = after
      }

      everything = as_observations(stored.map((key, celsius) => (key, celsius)))
      expect observe(everything).int_at("unchanged") == stored.size
      expect stored_rows("observations").size == stored.size
    }
  })
}

test "of feeds that give an old day different values at once, just the first is accepted" {
  with_north(() => {
    set_clock(midnight_on(9) + 12h)
    pieces = [2, 5, 8].map(it => [observation("oslo", "2026-01-05", Celsius.units(it * 100))])
    replies = simulate(only: [], () => tasks.map_index(3, at => observe(pieces[at])))
    expect replies.count(reply => is_old_observation(reply)) == 2
    accepted = replies.find_where(reply => reply.status() == 200)
    expect accepted is some(at) and observe(pieces[at]).int_at("unchanged") == 1
  })
}
