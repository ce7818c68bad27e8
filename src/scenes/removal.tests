// Deleting a run, whose temperatures then go in batches.
import tasks
import server/scenarios {
  becomes_true, consistently, power_loss, set_disk_fault, start, stored_rows,
}
import ../main { with_server }
import ./api { date, declare, delete, issued_on, post, reading, runs_listed }
import ./setups { post_a_large_run }

with scenarios

test "a run's temperatures are removed with it, and no other run's are" {
  with_server(() => {
    piece = [reading("oslo", date(2), 0, 5)]
    for day in [1, 2] {
      expect declare(issued_on(day), date(day), date(2)).status() == 201
      expect post(issued_on(day), piece).status() == 200
    }

    expect delete(issued_on(1)).status() == 204
    _ = declare(issued_on(1), date(1), date(2))
    expect post(issued_on(1), piece).int_at("added") == 1
    expect post(issued_on(2), piece).int_at("unchanged") == 1
  })
}

test "a large run is gone at once, and can be declared again at once, with nothing in it" {
  with_server(() => {
    piece = post_a_large_run()
    expect delete(issued_on(1)).status() == 204
    expect declare(issued_on(1), date(1), date(2), members: 3).status() == 201
    expect post(issued_on(1), piece).int_at("added") == 401

    expect delete(issued_on(1)).status() == 204
    expect runs_listed() == 0
    expect post(issued_on(1), piece).status() == 404 and delete(issued_on(1)).status() == 404
  })
}

test "a piece that's posted while its run is removed doesn't turn up in the next one" {
  with_server(() => {
    _ = declare(issued_on(1), date(1), date(1))
    piece = [reading("oslo", date(1), 0, 5)]
    replies = simulate(only: [], () => tasks.map_index(2, task => if task == 0 {
      post(issued_on(1), piece)
    } else {
      delete(issued_on(1))
    }))

    expect replies[0].status() is 200 | 404 and replies[1].status() == 204
    expect declare(issued_on(1), date(1), date(1)).status() == 201
    expect post(issued_on(1), piece).int_at("added") == 1
  })
}

test "a large run that's declared while it's removed keeps none of its temperatures" {
  with_server(() => {
    piece = post_a_large_run()
    statuses = simulate(only: [], () => tasks.map_index(3, task => if task == 0 {
      delete(issued_on(1)).status()
    } else {
      declare(issued_on(1), date(1), date(1)).status()
    }))

    expect statuses[0] == 204 and statuses[1..].all(status => status is 200 | 201 | 409)
    expect declare(issued_on(1), date(1), date(1)).status()
      == if statuses.has(201) { 200 } else { 201 }
    expect post(issued_on(1), piece).int_at("added") == 401
    expect consistently(5s, () => post(issued_on(1), piece[..1]).int_at("unchanged") == 1)
  })
}

test "whatever fails, a large run is kept whole or removed, and then its room is freed" {
  with_server(() => {
    piece = post_a_large_run()
    expect stored_rows("ensembles").size == 401
    first_try = simulate(() => delete(issued_on(1)))
    power_loss()
    start([])
    if runs_listed() == 1 {
      expect first_try.end is not :status(204)
        and post(issued_on(1), piece).int_at("unchanged") == 401
    } else {
      expect becomes_true(1m, () => stored_rows("ensembles").is_empty())
    }
  })
}

test "a removal that a crash cuts short is finished without another request" {
  with_server(() => {
    _ = post_a_large_run()
    set_disk_fault(:slow(1s))
    expect delete(issued_on(1)).status() == 204
    expect not stored_rows("ensembles").is_empty()
    power_loss()
    set_disk_fault(:ok)
    start([])
    expect becomes_true(1m, () => stored_rows("removals").is_empty())
    expect stored_rows("ensembles").is_empty()
  })
}
