// Queuing a design, on top of the queue or in place of its cuts.
import tasks
import time
import server/scenarios { move_clock, wait }
import ../main { with_server }
import ./helpers {
  ann_at, box, cancel, cut, cut_at, inspect, queue, queue_size, refusal, replacing, set_clock,
  skipped_in, small, step, steps, trainee, trial, with_key,
}

test "a design is queued as ordinary orders, and again adds only what's missing" with scenarios {
  with_server(() => {
    ann = ann_at()
    queued = queue(ann, steps(small))
    expect queued.status() == 201 and queued.int_at("skipped") == 0
    expect queued.int_at("orders.size") == 25
    expect queued.json_at("orders") == ann.get("/stones/current").json_at("queue")
    for at in 0..25 {
      expect time.parse(queued.text_at("orders.{at}.due_at"))
        == time.parse("2027-03-01T12:00:00Z").map(noon => noon + 2h * at)
    }

    expect refusal(queue(ann, steps(small))) == "409 misses_stone"
    expect cancel(ann, queued.text_at("orders.24.id")).status() == 204
    again = queue(ann, steps(small))
    expect again.int_at("orders.size") == 1 and again.int_at("skipped") == 24
    expect cut_at(again, "orders.0.work") == (90, 84, 5_200)
    expect again.json_at("orders.0") == ann.get("/stones/current").json_at("queue.24")
  })
}

test "canceling a cut doesn't bring back one that it made a design skip, but queuing again does"
    with scenarios {
  with_server(() => {
    ann = ann_at()
    deep = cut(ann, 0, 0, 8_000).text_at("id")
    queued = queue(ann, steps(small))
    expect queued.int_at("orders.size") == 24 and queued.int_at("skipped") == 1
    expect cancel(ann, deep).status() == 204 and queue_size(ann) == 24

    again = queue(ann, steps(small))
    expect again.int_at("orders.size") == 1 and again.int_at("skipped") == 24
    expect cut_at(again, "orders.0.work") == (0, 0, 7_280)
    expect ann.get("/stones/current").int_at("planned_estimate.price") == 3_385
  })
}

test "a cut that a design's earlier cuts leave nothing for takes no time" with scenarios {
  with_server(() => {
    queued = queue(ann_at(), steps(box))
    expect queued.int_at("orders.size") == 6 and queued.int_at("skipped") == 2
    expect queued.text_at("orders.5.due_at") == "2027-03-01T22:00:00.000Z"
  })
}

test "a design that ends exactly at the appraisal counts in it" with scenarios {
  with_server(() => {
    ann = ann_at("2027-03-05T22:00:00Z")
    expect trial(ann, steps(small)).json_at("refusal") == "null"
    set_clock("2027-03-05T22:00:00Z")
    expect queue(ann, steps(small)).status() == 201
    set_clock("2027-03-08T00:00:00Z")
    for list in [small, [step(0, 0, 0)]] {
      expect refusal(queue(ann, steps(list), "2027-03-01")) == "409 no_time"
    }

    wait(5s)
    expect ann.get("/stones/2027-03-01").int_at("appraisal.weight_mg") == 789
    expect refusal(queue(ann, steps(small), "2027-03-01")) == "409 no_time"
  })
}

test "a design that would end a second later isn't begun" with scenarios {
  with_server(() => {
    ann = ann_at("2027-03-05T22:00:01Z")
    tried = trial(ann, steps(small))
    expect tried.text_at("refusal") == "no_time" and tried.int_at("estimate.price") == 3_385
    expect tried.text_at("done_at") == "2027-03-08T00:00:01.000Z"

    set_clock("2027-03-05T22:00:01Z")
    expect refusal(queue(ann, steps(small))) == "409 no_time" and queue_size(ann) == 0
  })
}

test "when two requests queue a design at once, it's queued once" with scenarios {
  with_server(() => {
    ann = trainee("ann")
    statuses = simulate(only: [], () => tasks.map_index(2, _ => queue(ann, steps(box)).status()))
    expect statuses.sorted() == [201, 409] and queue_size(ann) == 6
  })
}

test "whatever fails, a design is queued whole or not at all, and a retry is safe" with scenarios {
  with_server(() => {
    ann = with_key(trainee("ann"), "box")
    reply = simulate(() => queue(ann, steps(box)))
    expect queue_size(ann) == 6 or (queue_size(ann) == 0 and reply.end is not :status(201))

    retried = queue(ann, steps(box))
    expect retried.int_at("orders.size") == 6
    expect retried.json_at("orders") == ann.get("/stones/current").json_at("queue")
  })
}

test "replacing drops only the cuts that haven't begun, and a refusal drops none" with scenarios {
  with_server(() => {
    ann = ann_at()
    under_way = queue(ann, steps(small)).json_at("orders.1")
    inspection = inspect(ann, 0, 0).text_at("id")
    set_clock("2027-03-01T13:00:00Z")
    wait(5s)
    before = ann.get("/stones/current")
    expect refusal(queue(ann, replacing([step(0, 0, 7_280)]))) == "409 misses_stone"
    replacement = replacing([step(0, 0, 7_280), step(180, 0, 7_000)])
    tried = trial(ann, replacement)
    expect skipped_in(tried) == [0] and tried.text_at("done_at") == "2027-03-01T20:00:00.000Z"
    expect ann.get("/stones/current").body == before.body

    queued = queue(ann, replacement)
    expect queued.int_at("orders.size") == 1 and queued.int_at("skipped") == 1
    after = ann.get("/stones/current")
    expect after.int_at("finished.size") == 1 and after.int_at("queue.size") == 3
    expect after.json_at("planned_estimate") == tried.json_at("estimate")
    expect after.json_at("queue.0") == under_way and after.text_at("queue.1.id") == inspection
    expect cut_at(after, "queue.0.work") == (138, 0, 7_360)
    expect cut_at(after, "queue.2.work") == (180, 0, 7_000)
    expect [0, 1, 2].map(at => copy after.text_at("queue.{at}.due_at")[..19])
      == ["2027-03-01T14:00:00", "2027-03-01T18:00:00", "2027-03-01T20:00:00"]
  })
}

test "replacing keeps the cuts that are due, without waiting for the attendant" with scenarios {
  with_server(() => {
    ann = ann_at()
    under_way = queue(ann, steps(small)).json_at("orders.3")
    move_clock(7h)
    expect queue(ann, replacing([step(180, 0, 7_000)])).status() == 201
    after = ann.get("/stones/current")
    expect after.int_at("finished.size") == 3 and after.int_at("queue.size") == 2
    expect after.json_at("queue.0") == under_way
  })
}

test "a replacement that there's no time for leaves the queue as it was" with scenarios {
  with_server(() => {
    ann = ann_at("2027-03-05T22:00:00Z")
    expect inspect(ann, 0, 0).status() == 201 and cut(ann, 0, 0, 7_000).status() == 201
    before = ann.get("/stones/current")
    expect refusal(queue(ann, replacing(small))) == "409 no_time"
    expect ann.get("/stones/current").body == before.body and queue_size(ann) == 2
  })
}

test "whatever fails, a replacement leaves the old queue or the new one" with scenarios {
  with_server(() => {
    ann = trainee("ann")
    old_queue = queue(ann, steps([step(45, 0, 6_000, 3)])).json_at("orders")
    reply = simulate(() => queue(ann, replacing(box)))
    is_old = ann.get("/stones/current").json_at("queue") == old_queue
    expect queue_size(ann) == 7 or (is_old and reply.end is not :status(201))
  })
}
