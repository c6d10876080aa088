// Trying a design without queuing it.
import server/scenarios { day, move_clock, stored_rows, wait }
import ../main { collect_from, main_with_rough, with_server }
import ../samples
import ./helpers {
  SentStep, ann_at, box, cut, cut_at, inspect, queue, queued_ids, refusal, replacing, set_clock,
  sign_up, skipped_in, small, step, steps, trainee, trial, with_key,
}

test "a trial changes nothing, and shows the gem that queuing then makes" with scenarios {
  with_server(() => {
    ann = ann_at()
    (before, rows) = (ann.get("/stones/current"), stored_rows())
    set_clock("2027-03-01T10:00:00Z")
    tried = trial(with_key(ann, "small"), steps(small))
    expect tried.status() == 200 and tried.json_at("refusal") == "null"
    expect tried.int_at("cuts.size") == 25 and skipped_in(tried) == []
    expect tried.int_at("faces.size") == 25 and tried.int_at("flaws.size") == 0
    expect tried.text_at("done_at") == "2027-03-03T12:00:00.000Z"
    expect tried.json_at("estimate") == `{"weight_mg":789,"clarity":1000,"light":655,"price":3385}`
    expect tried.int_at("lowest_price") == 846
    expect ann.get("/stones/current").body == before.body and stored_rows() == rows

    set_clock("2027-03-01T10:00:00Z")
    queued = queue(ann, steps(small))
    expect queued.text_at("orders.24.due_at") == tried.text_at("done_at")
    for at in 0..25 {
      expect cut_at(queued, "orders.{at}.work") == cut_at(tried, "cuts.{at}")
    }

    expect ann.get("/stones/current").json_at("planned_estimate") == tried.json_at("estimate")
    again = trial(ann, steps(small))
    expect again.text_at("refusal") == "misses_stone" and skipped_in(again).size == 25
    expect again.text_at("done_at") == tried.text_at("done_at")

    set_clock("2027-03-03T12:00:00Z")
    wait(5s)
    expect ann.get("/stones/current/faces").json_at("faces") == tried.json_at("faces")
  })
}

test "a trial lists every cut, and marks those that would be skipped" with scenarios {
  with_server(() => {
    tried = trial(ann_at(), steps(box))
    expect List.filled_by(tried.int_at("cuts.size"), at => tried.int_at("cuts.{at}.index"))
      == [90, 18, 42, 66, 0, 48, 0, 0]
    expect skipped_in(tried) == [5, 7] and tried.int_at("faces.size") == 6
    expect tried.json_at("estimate") == `{"weight_mg":755,"clarity":1000,"light":56,"price":23}`
    expect tried.text_at("done_at") == "2027-03-01T22:00:00.000Z"
  })
}

test "once every flaw is found, a trial's lowest price is the price that it earns" with scenarios {
  with_server(() => {
    ann = ann_at()
    for side in samples.cube(0) { expect inspect(ann, side.angle, side.index).status() == 201 }
    move_clock(day)  // The trial doesn't wait for the attendant to finish them.
    tried = trial(ann, steps(small))
    expect tried.int_at("flaws.size") == 16
    expect tried.int_at("lowest_price") == tried.int_at("estimate.price")

    expect queue(ann, steps(small)).status() == 201
    after = ann.get("/stones/current")
    expect after.json_at("flaws") == tried.json_at("flaws")
    expect after.json_at("planned_estimate") == tried.json_at("estimate")

    move_clock(day * 6)
    wait(5s)
    expect ann.get("/stones/2027-03-01").int_at("appraisal.price") == tried.int_at("lowest_price")
  })
}

test "a trial's lowest price is the same wherever the unfound flaws lie" with scenarios {
  scenarios.run(main_with_rough, () => {
    ann = sign_up("ann")
    expect collect_from(ann, each("inside_small", "outside_small")).status() == 201
    expect inspect(ann, 0, 0).status() == 201
    move_clock(4h)

    tried = trial(ann, steps(small))
    expect tried.int_at("flaws.size") == 2
    expect tried.json_at("flaws.0")
      == `{"kind":"pinpoint","at":{"x":0,"y":0,"z":4000},"is_inside":true,"is_inside_plan":false}`
    expect tried.json_at("flaws.1")
      == `{"kind":"feather","at":{"x":0,"y":0,"z":2500},"is_inside":true,"is_inside_plan":true}`
    expect tried.int_at("estimate.clarity") == 714 and tried.int_at("estimate.price") == 2_416
    expect tried.int_at("lowest_price") == 856
  })
}

test "a trial or a batch needs that week's stone" with scenarios {
  with_server(() => {
    (ann, bo) = (trainee("ann"), sign_up("bo"))
    for (client, week) in [(bo, "current"), (ann, "2027-02-22"), (ann, "2027-03-02")] {
      expect trial(client, steps(small), week).status() == 404
      expect queue(client, steps(small), week).status() == 404
    }
  })
}

test "the way that a gem faces changes its light and its price, but not its weight" with scenarios {
  with_server(() => {
    ann = ann_at()
    for (index, light, price) in [
      (0, 655, 3_385),
      (1, 645, 3_282),
      (6, 688, 3_734),
      (12, 655, 3_385),
    ] {
      tried = trial(ann, steps(small.map(ring => SentStep { ..ring, index })))
      expect tried.int_at("estimate.weight_mg") == 789
      expect tried.int_at("estimate.light") == light and tried.int_at("estimate.price") == price
    }
  })
}

test "a replacement that would be refused is tried without the cuts that it would drop"
    with scenarios {
  with_server(() => {
    ann = ann_at()
    (top, bottom) = (cut(ann, 0, 0, 7_000), cut(ann, 180, 0, 7_000))
    body = replacing([step(0, 0, 7_000)])
    tried = trial(ann, body)
    expect tried.text_at("refusal") == "misses_stone"
    expect tried.text_at("done_at") == top.text_at("due_at")
    expect refusal(queue(ann, body)) == "409 misses_stone"
    expect queued_ids(ann) == [top.text_at("id"), bottom.text_at("id")]
  })
}
