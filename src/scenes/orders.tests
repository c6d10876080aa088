// Queuing single cuts and inspections, canceling them, and what their work shows.
import tasks
import server/scenarios { anonymous, becomes_true, day, move_clock, power_loss, start, wait }
import ../main { with_server }
import ./helpers {
  ann_at, cancel, cut, cut_to_cubes, inspect, queue, queued_ids, sign_up, start_order, step, steps,
  trainee, trial,
}

test "a cut takes two hours, even if the server is down for them" with scenarios {
  with_server(() => {
    ann = trainee("ann")
    expect cut(ann, 0, 0, 6_000).text_at("due_at").starts_with("2027-03-01T11:00")
    expect cut(ann, 180, 0, 6_000).text_at("due_at").starts_with("2027-03-01T13:00")
    before = ann.get("/stones/current")
    expect before.int_at("planned_estimate.weight_mg") < before.int_at("estimate.weight_mg")

    wait(119m, jumps: 2)
    expect ann.get("/stones/current").body == before.body
    wait(1m)
    expect ann.get("/stones/current").int_at("finished.size") == 1

    power_loss()
    move_clock(5h)
    start([])
    expect becomes_true(5s, () => ann.get("/stones/current").int_at("queue.size") == 0)
    after = ann.get("/stones/current")
    expect after.text_at("finished.1.finished_at") == before.text_at("queue.1.due_at")
    expect after.int_at("estimate.weight_mg") == before.int_at("planned_estimate.weight_mg")

    // Setting the clock back doesn't put the material back.
    move_clock(-6h)
    expect ann.get("/stones/current").body == after.body
  })
}

test "a stone can be measured and drawn" with scenarios {
  with_server(() => {
    ann = trainee("ann")
    cut_to_cubes([ann], 9_000)
    measured = ann.get("/stones/current/faces")
    expect measured.int_at("faces.size") == 6
    expect measured.json_at("faces.0.0") == "[-1000,1000,-1000]"
    expect ann.get("/stones/current/picture.svg")
      .header("content-type")
      .starts_with("image/svg+xml")
  })
}

test "flaws are hidden until the trainee's own work finds them" with scenarios {
  with_server(() => {
    (ann, bo) = (trainee("ann"), trainee("bo"))
    for (angle, index) in [(0, 0), (180, 0), (90, 0), (90, 24), (90, 48), (90, 72)] {
      expect inspect(ann, angle, index).status() == 201
    }

    expect ann.get("/stones/current").int_at("flaws.size") == 0
    wait(day, jumps: 10)
    (seen, unseen) = (ann.get("/stones/current"), bo.get("/stones/current"))
    expect seen.int_at("flaws.size") == 16 and seen.int_at("estimate.clarity") == 250
    expect unseen.int_at("flaws.size") == 0 and unseen.int_at("estimate.clarity") == 1_000
  })
}

test "an order can be canceled until the moment that it's due" with scenarios {
  with_server(() => {
    ann = trainee("ann")
    (first, second) = (cut(ann, 0, 0, 6_000).text_at("id"), cut(ann, 90, 0, 6_000).text_at("id"))
    move_clock(2h)
    expect cancel(ann, first).status() == 404
    expect cancel(ann, second).status() == 204
    stone = ann.get("/stones/current")
    expect stone.int_at("finished.size") == 1 and stone.int_at("queue.size") == 0
  })
}

test "an order that can't be done is refused, with the reason" with scenarios {
  with_server(() => {
    ann = trainee("ann")
    expect cut(sign_up("bo"), 0, 0, 6_000).status() == 404
    for (angle, index, depth) in [(181, 0, 6_000), (0, 96, 6_000), (0, 0, -1), (0, 0, 9_001)] {
      expect cut(ann, angle, index, depth).status() == 400
    }

    expect cut(ann, 0, 0, 100).contains("misses_stone")
    move_clock(day * 6 + 12h)  // That leaves three hours.
    expect inspect(ann, 0, 0).contains("no_time")
    expect cut(ann, 0, 0, 6_000).status() == 201
  })
}

test "a missing token is refused first, then a bad cut, and then a bad week" with scenarios {
  with_server(() => {
    ann = ann_at()
    expect cut(anonymous(), 181, 0, 7_000, "soon").status() == 401
    for (angle, status) in [(181, 400), (0, 404)] {
      expect cut(ann, angle, 0, 7_000, "soon").status() == status
      body = steps([step(angle, 0, 7_000)])
      expect queue(ann, body, "soon").status() == status
      expect trial(ann, body, "soon").status() == status
    }
  })
}

test "orders that arrive together take turns at the bench" with scenarios {
  with_server(() => {
    ann = trainee("ann")
    replies = simulate(only: [], () => tasks.map_index(3, i => cut(ann, 90, 24 * i, 6_000)))
    hours = replies.map(reply => copy reply.text_at("due_at")[11..13])
    expect hours.sorted() == ["11", "13", "15"]
  })
}

test "a whole week of cuts, queued at once, is finished and appraised" with scenarios {
  set_time_limit(2m)
  with_server(() => {
    move_clock(-9h + 1m)
    ann = trainee("ann")

    // These spiral around a ball, so each one keeps a face of its own.
    for at in 0..83 {
      expect cut(ann, 10 + at * 160 / 82, at * 37 % 96, 5_000).status() == 201
    }

    expect cut(ann, 0, 0, 9_000).contains("no_time")
    planned_weight = ann.get("/stones/current").int_at("planned_estimate.weight_mg")
    expect start_order(ann, queued_ids(ann)[82]).int_at("queue.size") == 83

    move_clock(day * 7)
    wait(5s)
    expect ann.get("/stones/2027-03-01").int_at("appraisal.weight_mg") == planned_weight
    expect ann.get("/stones/2027-03-01/faces").int_at("faces.size") == 83
    expect ann.get("/stones/2027-03-01/picture.svg").status() == 200
  })
}
