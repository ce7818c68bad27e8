// Writes that are sent again under an idempotency key.
import random
import tasks
import server/scenarios { Reply, TestClient, power_loss, set_disk_fault, start, wait }
import ../main { with_server }
import ../plain/posted { Posted, Region, Run }
import ../region { Celsius }
import ./api {
  date, declare, delete, demand, feed, is_refused, issued_on, observations_in_both, observe, period,
  post, reading, readings_in_both, runs_listed,
}
import ./model_checks { expect_demand_as_in }
import ./setups { post_a_large_run, post_whole_run, restart, with_north }

with scenarios

fn under_key(key: Str) -> TestClient { feed().with_header("idempotency-key", key) }

type Write = declaration(Run) | piece(day: Int, cities: List<Text>, celsius: Celsius) | deletion

// There are few of these, so that one often comes again.
fn any_write(edit rng: random.Rng) -> Write {
  day = 1 + rng.below(2)
  cities: List<Text> = ["oslo", "bergen"]
  match rng.below(7) {
    0 => :deletion
    1 | 2 => :declaration(Run { issue_day: 1, first_day: 1, last_day: day, members: 1 })
    else => :piece(day, cities[rng.below(2)..], if rng.below(2) == 0 { 2 } else { 8 })
  }
}

fn Write.send(self, client: TestClient) -> Reply {
  match self {
    :declaration(run) => declare(issued_on(1), date(1), date(run.last_day), by: client)
    :piece(day, cities, celsius) => {
      post(issued_on(1), cities.map(city => reading(city, date(day), 0, celsius)), by: client)
    }
    :deletion => delete(issued_on(1), by: client)
  }
}

// In these two, there's at most one run, which is the one that every write is for.
fn Posted.may_skip(self, write: Write) -> Bool {
  match write {
    :declaration(run) => @runs.has(run)
    :piece(day, cities, _) => cities.all(city => @cells.has((issued_on(1), city, day, 0)))
    :deletion => true
  }
}

// Makes a write that has no key, and returns its status.
fn Posted.make(edit self, write: Write) -> Int {
  match write {
    :declaration(run) => {
      if @runs.first() is some(stored) {
        return if stored == run { 200 } else { 409 }
      }

      @add_run(run)
      201
    }
    :piece(day, cities, celsius) => {
      run = @runs.first() else return 404
      if day > run.last_day { return 400 }
      for city in cities { @cells[(issued_on(1), city, day, 0)] = celsius.units }
      200
    }
    :deletion => {
      run = @runs.first() else return 404
      @remove_run(run.issued())
      204
    }
  }
}

// Posts a piece under a key, and then deletes its run and declares it again.
fn piece_to_repeat() -> Write {
  piece = Write.piece(1, ["oslo", "bergen"], 8)
  expect declare(issued_on(1), date(1), date(1)).status() == 201
  expect piece.send(under_key("k1")).status() == 200
  expect delete(issued_on(1)).status() == 204
  expect declare(issued_on(1), date(1), date(1)).status() == 201
  piece
}

test "a piece that's repeated under its key is stored if its run lacks it, and undoes no correction" {
  with_north(() => {
    (issued, piece, keyed) = (issued_on(1), readings_in_both(date(1), 8), under_key("k1"))
    expect declare(issued, date(1), date(2)).status() == 201
    expect post(issued, piece, by: keyed).status() == 200
    expect delete(issued).status() == 204
    expect post(issued, piece, by: keyed).status() == 404

    expect declare(issued, date(1), date(1)).status() == 201
    expect post(issued, piece, by: keyed).int_at("added") == 2
    expect demand().int_at("run.received") == 2 and demand().json_at("total") == "10.0000"

    expect post(issued, readings_in_both(date(1), 2)).int_at("corrected") == 2
    expect post(issued, piece, by: keyed).status() == 200
    expect demand().json_at("total") == "16.0000"
    expect is_refused(post(issued, readings_in_both(date(1), 5), by: keyed), 409, "key_reused")
  })
}

test "a deleted run is declared again under its key, and a repeated deletion leaves it" {
  with_north(() => {
    for _ in 0..2 {
      expect declare(issued_on(3), date(3), date(3), by: under_key("k2")).status() == 201
      expect runs_listed() == 1
      expect delete(issued_on(3), by: under_key("k3")).status() == 204
    }

    expect runs_listed() == 1
  })
}

test "observations that are repeated under their key after a crash undo no correction" {
  with_north(() => {
    post_whole_run(issued_on(2), 2, 2, 8)
    piece = observations_in_both(date(1), 8)
    expect observe(piece, by: under_key("k1")).int_at("added") == 2
    expect observe(observations_in_both(date(1), 2)).int_at("corrected") == 2
    restart()
    repeat = observe(piece, by: under_key("k1"))
    expect repeat.status() == 200 and repeat.int_at("added") == 2
    expect period(date(1), date(1)).json_at("total") == "16.0000"
  })
}

test "whatever a feed repeats, deletes or corrects, the run holds what it was told" (seed: u64) {
  var rng = random.new(seed), posted = Posted {}, writes = List<Write>(), first = Map<Int, Reply>()
  posted.region = Region { base: 1800, populations: Map.of_pairs([("oslo", 3), ("bergen", 1)]) }
  with_north(() => {
    for _ in 0..40 {
      write = any_write(edit rng)
      writes.push_unique(write)
      key = writes.find(write) else panic("it's in the list")
      has_key = rng.below(if write is :deletion { 2 } else { 4 }) > 0
      reply = write.send(if has_key { under_key("key-{key}") } else { feed() })
      is_skipped = has_key and first.has(key) and posted.may_skip(write)
      expect reply.contains("x-already-done") == is_skipped
      if is_skipped {
        expect first.get(key) is some(it) and (it.status(), it.body) == (reply.status(), reply.body)
      } else {
        expect reply.status() == posted.make(write)
        if has_key and reply.status() < 400 and not first.has(key) { first[key] = reply }
      }

      if posted.runs.first() is some(run) {
        expect_demand_as_in(posted, "north", run)
      } else {
        expect runs_listed() == 0
      }
    }
  })
}

test "repeats that race a correction to a new run are stored at most once, and never undo it" {
  with_north(() => {
    piece = piece_to_repeat()
    replies = simulate(only: [], () => tasks.map_index(3, task => if task == 0 {
      Write.piece(1, ["oslo", "bergen"], 2).send(feed())
    } else {
      piece.send(under_key("k1"))
    }))

    expect replies.all(reply => reply.status() == 200) and demand().json_at("total") == "16.0000"
    handled = replies.filter(reply => not reply.contains("x-already-done"))
    expect handled.sum(reply => reply.int_at("added")) == 2
  })
}

test "a repeat isn't skipped for temperatures that are waiting to be removed" {
  with_server(() => {
    _ = post_a_large_run()
    in_last_batch = Write.piece(1, ["city-99"], 5)
    expect in_last_batch.send(under_key("k1")).int_at("unchanged") == 1
    statuses = simulate(only: [], () => [
      delete(issued_on(1)).status(),
      in_last_batch.send(under_key("k1")).status(),
    ])

    expect statuses == [204, 404]
  })
}

test "whatever fails, a piece that's repeated into a new run is kept once it's accepted" {
  with_north(() => {
    piece = piece_to_repeat()
    reply = simulate(() => piece.send(under_key("k1")))
    power_loss()
    start([])
    received = demand().int_at("run.received")
    expect received == 2 or (received == 0 and reply.end is not :status(200))

    // A repeat that's skipped saves nothing, so it needs no room.
    expect piece.send(under_key("k1")).status() == 200
    set_disk_fault(:full, optional: true)
    expect piece.send(under_key("k1")).status() == 200 and demand().json_at("total") == "10.0000"
  })
}

test "a repeat isn't skipped for temperatures that a twin has yet to get onto the disk" {
  with_north(() => {
    piece = piece_to_repeat()
    set_disk_fault(:slow(2s))
    replies = tasks.map_index(3, task => {
      wait(task * 500ms)
      if task < 2 { return some(piece.send(under_key("k1"))) }
      power_loss()
      none
    })

    set_disk_fault(:ok)
    start([])
    was_accepted = replies.any(reply => reply?.end is some(:status(200)))
    expect demand().int_at("run.received") == 2 or not was_accepted
  })
}
