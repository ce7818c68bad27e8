// Posting a run's temperatures.
import tasks
import server/scenarios
import ../main { with_server }
import ./api { change, date, declare, issued_on, post, reading }
import ./setups { restart, with_north }

with scenarios

test "a feed is told what was new, corrected or repeated" {
  with_server(() => {
    _ = declare(issued_on(1), date(1), date(2), members: 2)
    expect post(issued_on(1), [reading("oslo", date(1), 0, 5), reading("oslo", date(1), 1, 6)])
        .int_at("added")
      == 2
    restart()
    receipt = post(issued_on(1), [
      reading("oslo", date(1), 0, 5),
      reading("oslo", date(1), 1, 7),
      reading("oslo", date(2), 1, 7),
    ])
    expect receipt.body == `{"added":1,"corrected":1,"unchanged":1}`
  })
}

test "a piece with one bad temperature leaves nothing behind" {
  with_server(() => {
    good = reading("oslo", date(2), 0, 5)
    expect post(issued_on(2), [good]).status() == 404
    _ = declare(issued_on(2), date(2), date(3), members: 2)
    for bad in [
      reading("oslo", date(1), 0, 5),
      reading("oslo", date(4), 0, 5),
      reading("oslo", date(2), 2, 5),
      reading("oslo", date(2), -1, 5),
      reading("Oslo", date(2), 0, 5),
      good.replace("5.00", "-999"),
    ] {
      expect post(issued_on(2), [good, bad]).status() == 400
    }

    expect post(issued_on(2), [good]).int_at("added") == 1
  })
}

test "feeds that post different members of one city at once lose nothing" {
  with_server(() => {
    _ = declare(issued_on(1), date(1), date(1), members: 3)
    readings = List.filled_by(3, member => reading("oslo", date(1), member, 5))
    _ = simulate(only: [], () => tasks.map_index(3, member => post(issued_on(1), [
      readings[member],
    ])))
    expect post(issued_on(1), readings).int_at("unchanged") == 3
  })
}

test "an analyst who reads while a piece is posted sees all of it or none" {
  with_north(() => {
    for day in [1, 2] { _ = declare(issued_on(day), date(day), date(2)) }
    _ = post(issued_on(1), [reading("oslo", date(2), 0, 10), reading("bergen", date(2), 0, 10)])
    piece = [reading("oslo", date(2), 0, 9), reading("bergen", date(2), 0, 5)]
    replies = simulate(only: [], () => tasks.map_index(2, task => if task == 0 {
      post(issued_on(2), piece)
    } else {
      change()
    }))

    seen = (replies[1].int_at("to.received"), replies[1].json_at("totals.change"))
    expect seen == (0, "0.0000") or seen == (2, "2.0000")
  })
}

test "whatever fails, a piece is saved whole or not at all, and kept once it's accepted" {
  with_server(() => {
    _ = declare(issued_on(1), date(1), date(2))
    piece = [reading("oslo", date(1), 0, 5), reading("bergen", date(2), 0, 6)]
    first_try = simulate(() => post(issued_on(1), piece))
    kept = post(issued_on(1), piece).int_at("unchanged")
    expect kept == 2 or (kept == 0 and first_try.end is not :status(200))
  })
}
