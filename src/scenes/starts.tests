// Starting an order ahead of the others.
import sim
import tasks
import server/scenarios { TestClient, anonymous, power_loss, start, wait }
import ../main { collect_from, main_with_rough, with_server }
import ./helpers {
  ann_at, cancel, collect, cut, cut_at, inspect, queue, queued_ids, refusal, replacing, set_clock,
  sign_up, small, start_order, step, steps, timetable, trainee, with_key,
}

// Sets the clock to a time such as "13:00" on the first Monday.
fn monday_at(clock: Str) { set_clock("2027-03-01T{clock}:00Z") }

// Queues four cuts at 10:00, and returns their ids.
fn queue_four(client: TestClient) -> (Text, Text, Text, Text) {
  monday_at("10:00")
  ids = [(0, 0), (180, 0), (90, 0), (90, 48)].map(
    ((angle, index)) => cut(client, angle, index, 7_000).text_at("id")
  )
  (ids[0], ids[1], ids[2], ids[3])
}

fn finished_by(client: TestClient) -> List<(Text, Text)> {
  timetable(client.get("/stones/current"), "finished", "finished_at")
}

test "an inspection is started ahead of a design, which still leaves the same gem" with scenarios {
  scenarios.run(main_with_rough, () => {
    // On some roughs the first cut finds a flaw inside the gem, which lowers the estimate.
    sim.set_max_delay(0ms)
    ann = sign_up("ann")
    expect collect_from(ann, "clear").status() == 201
    monday_at("10:00")
    cuts = timetable(queue(ann, steps(small)), "orders").map(((id, _)) => id)
    inspection = inspect(ann, 0, 0)
    expect inspection.text_at("due_at") == "2027-03-03T16:00:00.000Z"

    monday_at("13:00")
    started = start_order(ann, inspection.text_at("id"))
    expect started.status() == 200
    expect timetable(started).map(((id, _)) => id) == [inspection.text_at("id")] + cuts[1..]
    expect started.json_at("queue.0.work") == inspection.json_at("work")
    expect timetable(started)[..2].map(((_, due)) => due) == ["17:00", "19:00"]
    expect cut_at(started, "queue.1.work") == (138, 0, 7_360)
    expect cut_at(started, "queue.24.work") == (90, 84, 5_200)
    expect timetable(started)[24].1 == "2027-03-03T17:00"

    stone = ann.get("/stones/current")
    expect stone.json_at("queue") == started.json_at("queue")
    expect stone.json_at("planned_estimate")
      == `{"weight_mg":789,"clarity":1000,"light":655,"price":3385}`

    monday_at("16:00")
    wait(5s)
    expect finished_by(ann) == [(cuts[0], "12:00")]
  })
}

test "the order that was under way starts over, unless it's the one that's started" with scenarios {
  with_server(() => {
    ann = ann_at()
    (a, b, c, d) = queue_four(ann)
    monday_at("11:00")
    first = start_order(ann, c)
    expect timetable(first) == [(c, "13:00"), (a, "15:00"), (b, "17:00"), (d, "19:00")]

    monday_at("12:00")
    again = start_order(ann, c)
    expect again.status() == 200 and again.body == first.body

    monday_at("12:30")
    expect timetable(start_order(ann, a))
      == [(a, "14:30"), (c, "16:30"), (b, "18:30"), (d, "20:30")]
    expect finished_by(ann) == []
  })
}

test "an order whose time has come is finished, and can't be started" with scenarios {
  with_server(() => {
    ann = ann_at()
    (a, b, c, d) = queue_four(ann)
    noon = ann.get("/stones/current").text_at("queue.0.due_at")
    set_clock(noon)
    expect start_order(ann, a).status() == 404
    set_clock(noon)
    expect timetable(start_order(ann, d)) == [(d, "14:00"), (b, "16:00"), (c, "18:00")]
    expect finished_by(ann) == [(a, "12:00")]
  })
}

test "a cut that a deeper one has gone ahead of takes its hours, and does nothing" with scenarios {
  with_server(() => {
    ann = ann_at()
    (shallow, deep) = (cut(ann, 0, 0, 6_000).text_at("id"), cut(ann, 0, 0, 7_000).text_at("id"))
    monday_at("11:00")
    expect timetable(start_order(ann, deep)) == [(deep, "13:00"), (shallow, "15:00")]

    monday_at("14:00")
    wait(5s)
    (before, faces) = (ann.get("/stones/current"), ann.get("/stones/current/faces"))
    monday_at("15:00")
    wait(5s)
    after = ann.get("/stones/current")
    expect finished_by(ann) == [(deep, "13:00"), (shallow, "15:00")]
    expect after.json_at("finished.1.found") == "[]"
    expect after.json_at("estimate") == before.json_at("estimate")
    expect ann.get("/stones/current/faces").body == faces.body
  })
}

test "a started order is the one under way, for replacing and for canceling" with scenarios {
  with_server(() => {
    (ann, bob) = (ann_at(), trainee("bob"))
    ((_, _, anns_c, _), (a, b, c, d)) = (queue_four(ann), queue_four(bob))
    for (client, id) in [(ann, anns_c), (bob, c)] {
      monday_at("11:00")
      expect start_order(client, id).status() == 200
    }

    monday_at("11:30")
    added = queue(ann, replacing([step(90, 24, 7_000)])).text_at("orders.0.id")
    expect timetable(ann.get("/stones/current")) == [(anns_c, "13:00"), (added, "15:00")]

    monday_at("11:30")
    expect cancel(bob, c).status() == 204
    expect timetable(bob.get("/stones/current")) == [(a, "13:30"), (b, "15:30"), (d, "17:30")]
  })
}

test "a start outlasts a crash, and doesn't change the appraisal" with scenarios {
  with_server(() => {
    (ann, bob) = (ann_at(), trainee("bob"))
    ((a, b, c, d), _) = (queue_four(ann), queue_four(bob))
    monday_at("11:00")
    expect start_order(ann, c).status() == 200

    power_loss()
    monday_at("16:00")
    start([])
    wait(5s)
    expect finished_by(ann) == [(c, "13:00"), (a, "15:00")]
    expect timetable(ann.get("/stones/current")) == [(b, "17:00"), (d, "19:00")]

    set_clock("2027-03-08T00:00:00Z")
    expect start_order(ann, d, "2027-03-01").status() == 404
    wait(5s)
    expect ann.get("/stones/2027-03-01").json_at("appraisal")
      == bob.get("/stones/2027-03-01").json_at("appraisal")
  })
}

test "a trainee can start only an order that's in their own queue" with scenarios {
  with_server(() => {
    (ann, bob) = (ann_at(), sign_up("bob"))
    (a, b, c, d) = queue_four(ann)
    expect cancel(ann, b).status() == 204
    for (id, week) in [(b, "current"), ("made-up", "current"), (c, "2027-02-22"), (c, "soon")] {
      expect start_order(ann, id, week).status() == 404
    }

    expect start_order(bob, c).status() == 404
    expect collect(bob).status() == 201 and start_order(bob, c).status() == 404
    expect start_order(anonymous(), c).status() == 401
    expect timetable(ann.get("/stones/current")) == [(a, "12:00"), (c, "14:00"), (d, "16:00")]
  })
}

test "a start that would take the queue past the appraisal is refused" with scenarios {
  with_server(() => {
    ann = ann_at("2027-03-05T21:00:00Z")
    last = queue(ann, steps(small)).text_at("orders.24.id")
    set_clock("2027-03-05T21:59:59Z")
    expect timetable(start_order(ann, last))[24].1 == "2027-03-07T23:59:59"

    before = ann.get("/stones/current")
    set_clock("2027-03-05T22:00:01Z")
    expect refusal(start_order(ann, before.text_at("queue.1.id"))) == "409 no_time"
    expect start_order(ann, last).status() == 200
    expect ann.get("/stones/current").body == before.body

    set_clock("2027-03-08T00:00:00Z")
    wait(5s)
    expect ann.get("/stones/2027-03-01").int_at("appraisal.weight_mg") == 789
  })
}

test "a started cut is finished on time, though the order that it passed was due later"
    with scenarios {
  with_server(() => {
    ann = ann_at()
    expect inspect(ann, 0, 0).status() == 201
    id = cut(ann, 0, 0, 7_000).text_at("id")
    monday_at("10:30")
    expect start_order(ann, id).status() == 200
    wait(2h + 5s, jumps: 2)
    expect finished_by(ann) == [(id, "12:30")]
  })
}

test "starts and a cancellation that arrive together take turns, and lose no order" with scenarios {
  with_server(() => {
    ann = ann_at()
    (a, b, c, d) = queue_four(ann)
    statuses = simulate(only: [], () => {
      tasks.map_index(3, at => match at {
        0 => start_order(ann, c).status()
        1 => start_order(ann, d).status()
        else => cancel(ann, a).status()
      })
    })

    expect statuses == [200, 200, 204]
    expect queued_ids(ann) == [c, d, b] or queued_ids(ann) == [d, c, b]
  })
}

test "whatever fails, a start leaves the old queue or the new, and a retry is safe" with scenarios {
  with_server(() => {
    ann = ann_at()
    (a, b, c, d) = queue_four(ann)
    retrying = with_key(ann, "start")
    reply = simulate(() => start_order(retrying, c))
    expect queued_ids(ann) == [c, a, b, d]
      or (queued_ids(ann) == [a, b, c, d] and reply.end is not :status(200))

    // A repeat doesn't take the bench from an order that has been started since.
    retried = start_order(retrying, c)
    expect retried.json_at("queue") == ann.get("/stones/current").json_at("queue")
    expect start_order(ann, d).status() == 200
    expect start_order(retrying, c).body == retried.body and queued_ids(ann) == [d, c, a, b]
  })
}
