// A scene runs the real server on a simulated network, disk and clock. Each begins on Monday
// 2027-03-01, just after 09:00 UTC.
import json
import sim
import tasks
import time
import server/access_test { Customer }
import server/request_search
import server/rules
import server/scenarios {
  Reply, TestClient, anonymous, as_user, becomes_true, day, kill, move_clock, power_loss,
  send_sigterm, set_disk_fault, start, stored_rows, wait,
}
import server/two_worlds
import ./flaws { Flaw, Kind }
import ./lap { Coordinate, Point }
import ./samples
import ./scenes/helpers {
  SentStep, WeekNumber, ann_at, box, cancel, collect, cut, cut_at, cut_to_cubes, design_names,
  discard, final_names, inspect, join, leave, log_in, log_out, login_form, mondays, named, queue,
  queue_size, refusal, rejoined, replacing, save, set_clock, sign_up, skipped_in, small,
  start_order, step, steps, time_in, time_until, trainee, trial, try_to_log_in, with_key,
}
import ./stone { Stone }
import ./weeks

pub fn with_server(scenario: fn()) { scenarios.run(main, scenario) }

// Leaves it to the scene to start the server, which will keep its data in the folder "lab".
pub fn before_first_start(scenario: fn()) {
  scenarios.run(main, autostart: false, settings: ["DATA=lab"], scenario)
}

test "the same cuts earn the same price at the week's appraisal, and it stands" with scenarios {
  with_server(() => {
    (ann, bo) = (trainee("ann"), trainee("bo"))
    expect inspect(bo, 0, 0).status() == 201
    for side in 0..4 {
      expect cut(ann, 138, 24 * side, 6_700).status() == 201
      expect cut(bo, 138, 72 - 24 * side, 6_700).status() == 201
    }

    move_clock(day * 6 + 14h + 58m)
    wait(1m)
    expect not ann.get("/stones/2027-03-01").contains(`"appraisal"`)
    wait(1m)
    stone = ann.get("/stones/2027-03-01")
    expect stone.json_at("appraisal") == bo.get("/stones/2027-03-01").json_at("appraisal")
    expect stone.int_at("appraisal.price") > 0 and stone.int_at("flaws.size") == 16
    expect inspect(ann, 0, 0, "2027-03-01").contains("no_time")

    kill()
    move_clock(day * 7)
    start([])
    wait(5s)
    expect ann.get("/stones/2027-03-01").body == stone.body
  })
}

test "the standings list a week's prices from the highest, until a trainee leaves" with scenarios {
  with_server(() => {
    (ann, bo, cy) = (trainee("ann"), trainee("bo"), trainee("cy"))
    for order in samples.brilliant() {
      expect cut(bo, order.angle, order.index, order.depth).status() == 201
    }

    expect cut(cy, 0, 0, 9_000).status() == 201 and cut(cy, 180, 0, 9_000).status() == 201
    expect ann.get("/standings/current").int_at("standings.size") == 0
    move_clock(day * 7)
    wait(5s)

    first = ann.get("/standings/2027-03-01?limit=2")
    expect first.text_at("standings.0.trainee") == "bo"
      and first.text_at("standings.1.trainee") == "ann"
    second = ann.get("/standings/2027-03-01?from={first.text_at("next").percent_encode()}")
    expect second.text_at("standings.0.trainee") == "cy"
    expect bo.get("/appraisals").int_at("appraisals.size") == 1
    expect bo.get("/appraisals").json_at("appraisals.0.appraisal")
      == first.json_at("standings.0.appraisal")

    // Bo leaves with work in his queue.
    expect collect(bo).status() == 201 and inspect(bo, 0, 0).status() == 201
    leave(bo, "bo")
    expect ann.get("/standings/2027-03-01").text_at("standings.0.trainee") == "ann"
    expect becomes_true(
      1m,
      () => stored_rows("benches").size == 2 and stored_rows("results").size == 2,
    )
  })
}

test "a date that isn't a Monday has no standings" with scenarios {
  with_server(() => {
    expect sign_up("ann").get("/standings/2027-02-28").status() == 404
  })
}

test "standings that are still being appraised don't pass for final ones" with scenarios {
  with_server(() => {
    ann = trainee("ann")
    nobody_took_part = ann.get("/standings/2027-02-22").body
    move_clock(day * 7)
    early = ann.get("/standings/2027-03-01")
    expect early.int_at("standings.size") == 0 and early.body != nobody_took_part

    // The new week is open though nobody has a stone yet, and its stones don't hold up the last.
    expect ann.get("/standings/current").json_at("is_final") == "false"
    expect collect(ann).status() == 201
    wait(5s)
    expect ann.get("/standings/2027-03-01").json_at("is_final") == "true"
  })
}

test "whatever fails, the standings list everyone or say that they aren't final" with scenarios {
  with_server(() => {
    lab = ["ann", "bo", "cy"].map(name => trainee(name))
    replies = simulate(() => {
      kill()
      move_clock(day * 7)
      start([])
      tasks.map_index(lab.size, at => lab[at].get("/standings/2027-03-01"))
    })

    for reply in replies {
      if reply.end is :status(200) {
        expect reply.contains(`"is_final":false`) == (reply.int_at("standings.size") < lab.size)
      }
    }
  })
}

test "whatever fails as the week ends, the work is finished and then appraised" with scenarios {
  with_server(() => {
    ann = trainee("ann")
    expect cut(ann, 0, 0, 6_000).status() == 201
    planned_weight = ann.get("/stones/current").int_at("planned_estimate.weight_mg")
    simulate(() => {
      move_clock(day * 7)
      wait(3s)
    })

    wait(2m)  // A step that failed is tried again within a minute.
    expect ann.get("/stones/2027-03-01").int_at("appraisal.weight_mg") == planned_weight
  })
}

fn inspect_once(client: TestClient, i: Int) -> Reply { inspect(with_key(client, "key-{i}"), 90, i) }

// This runs many times, with a crash, a power loss, a full disk or a failed sync at each write.
test "whatever fails, an accepted order is kept and a retry doesn't place it twice" with scenarios {
  with_server(() => {
    ann = trainee("ann")
    replies = simulate(() => tasks.map_index(2, i => inspect_once(ann, i)))
    saved = ann.get("/stones/current")
    for reply in replies {
      if reply.end is :status(201) { expect saved.contains(reply.text_at("id")) }
    }

    for i in 0..2 { expect inspect_once(ann, i).status() == 201 }
    expect ann.get("/stones/current").int_at("queue.size") == 2
  })
}

test "nobody else can tell what a trainee has ordered" with scenarios {
  set_time_limit(5m)
  two_worlds.run(with_server, worlds => {
    (ann, bo) = (trainee("ann"), trainee("bo"))

    // Every number in a reply is tried in every route, and a cube's measurements have few.
    cut_to_cubes([ann, bo], 8_000)
    _ = worlds.secretly(owner: ann, outsiders: [bo, anonymous()], () => cut(ann, 0, 0, 8_500))
  })
}

fn flaw(kind: Kind, x: Coordinate, y: Coordinate, z: Coordinate) -> Flaw {
  Flaw { kind, at: Point { x, y, z } }
}

// In the scene below, Ann sees the first through the loupe, and the second beneath a new face.
const top_flaw = flaw(:cloud, 0, 0, 3_000)
const side_flaw = flaw(:crystal, 3_500, 0, 0)

// The others are one that she grinds away, one just too deep to see, one that her queue will
// uncover, one that it will grind away, and one that her canceled inspection would have found.
const flawed = [
  flaw(:feather, 4_500, 0, 0),
  top_flaw,
  flaw(:feather, 2_900, 0, 0),
  flaw(:pinpoint, 0, 0, -3_500),
  side_flaw,
  flaw(:crystal, 0, 0, -4_500),
  flaw(:cloud, -3_000, 0, 0),
]

// Runs the real server, after saving the week's rough that the setting ROUGH names.
pub fn main_with_rough() -> u8 {
  if Env.get("ROUGH") is some(name) {
    save_rough(flaws_named(name)) catch _ { return 1 }
  }

  main()
}

fn flaws_named(name: Str) -> List<Flaw> {
  match name {
    "flawed" => copy flawed[..]
    "clear" => [top_flaw, side_flaw]
    "inside_small" => two_on_top_and_the_rest_at(-2_000)
    "outside_small" => two_on_top_and_the_rest_at(-4_500)
    else => panic("there's no such rough")
  }
}

// Four of each kind, of which an inspection from above finds a feather and a pinpoint.
fn two_on_top_and_the_rest_at(z: Coordinate) -> List<Flaw> {
  var all = List.filled_by(16, at => flaw(Kind.all[at % 4], 10 * at, 0, z))
  all[0] = flaw(:pinpoint, 0, 0, 4_000)
  all[3] = flaw(:feather, 0, 0, 2_500)
  all
}

fn save_rough(flaws: [Flaw]) {
  planted = rough.Rough(samples.cut_from(Stone {}, samples.cube(5_000)), flaws)
  with saved_state.Store = database.open() {
    database.change(rules.no_caller(), (state, tx) => {
      state.add_rough(weeks.containing(tx.now), planted)
    })
  }
}

pub fn collect_from(client: TestClient, rough_name: Str) -> Reply {
  kill()
  start(["ROUGH={rough_name}"])
  collect(client)
}

test "until the appraisal, nothing that a trainee is sent depends on an unfound flaw"
    with scenarios {
  set_time_limit(5m)
  two_worlds.run(
    scene => scenarios.run(main_with_rough, scene),
    worlds => {
      (ann, bo) = (sign_up("ann"), sign_up("bo"))
      _ = worlds.secretly_either(
        owner: bo,
        outsiders: [ann, anonymous()],
        () => collect_from(bo, "flawed"),
        () => collect_from(bo, "clear"),
      )

      // Bo finds some of the flaws that Ann doesn't.
      expect inspect(bo, 180, 0).status() == 201
      expect collect(ann).status() == 201 and collect(ann).status() == 409
      expect cut(ann, 90, 0, 6_000).status() == 201
      expect start_order(ann, inspect(ann, 0, 0).text_at("id")).status() == 200
      expect cut(ann, 90, 0, 5_500).contains("misses_stone")
      abandoned = inspect(ann, 90, 48).text_at("id")
      look_at_stone(ann)

      move_clock(9h)
      wait(5s)
      expect cancel(ann, abandoned).status() == 204
      expect cancel(ann, abandoned).status() == 404
      look_at_stone(ann)

      move_clock(day * 6 + 3h)  // That leaves three hours.
      expect inspect(ann, 180, 0).contains("no_time") and cut(ann, 180, 0, 6_000).status() == 201
      expect ann.get("/stones/current").int_at("flaws.size") == 2
      look_at_stone(ann)
    },
  )
}

fn look_at_stone(client: TestClient) {
  for part in ["", "/faces", "/picture.svg"] {
    expect client.get("/stones/current{part}").status() == 200
  }

  for body in [steps(box), replacing(box)] { expect trial(client, body).status() == 200 }
}

// A trainee who has one stone that's been appraised, and one on the bench.
fn set_up_customer(name: Str) -> Customer {
  past = collect(sign_up(name)).text_at("week")
  move_clock(day * 7)
  wait(3s)

  // This shows the tests how to delete an account from a session that's a week old.
  twin = anonymous().post("/join", login_form("{name}2", password_of: name), :form)
  leave(as_user("{name}2").with_login(twin), name)

  (owner, spare) = (log_in(name), log_in(name))
  expect owner.get("/standings/{past}").contains(name)
  expect collect(owner).status() == 201
  expect cut(owner, 0, 0, 6_000).status() == 201
  canceled = inspect(owner, 90, 0).text_at("id")
  expect start_order(owner, canceled).status() == 200
  expect cancel(owner, canceled).status() == 204
  for design in ["{name}-gem", "{name}-spare"] { expect save(owner, design, box).status() == 200 }
  expect discard(owner, "{name}-spare").status() == 204
  for body in [steps([step(90, 0, 6_000, 2)]), named("{name}-gem")] {
    expect trial(owner, body).status() == 200 and queue(owner, body).status() == 201
  }

  expect owner.get("/stones/{past}").status() == 200
  Customer { people: [owner], leavers: [(spare, spare.new_request("POST", "/logout", ""))] }
}

test "each route keeps trainees apart" with scenarios {
  set_time_limit(5m)

  // An angle is nobody's, though the test may take one for an id if another's stone has that
  // `light`.
  access_test.run(with_server, set_up_customer, [
    :shared_reply("GET /standings/:week"),
    :shared_input("PUT /designs/:name*", "angle"),
  ])
}

// This sends thousands of generated requests, and fails if one breaks a rule in state.stet, causes
// a panic or gets a 500.
test "no sequence of requests breaks a rule" (seed: request_search.Seed) with scenarios {
  set_time_limit(3m)
  request_search.run(with_server, seed, set_up_customer)
}

test "a design is queued as ordinary orders, and again adds only what's missing" with scenarios {
  with_server(() => {
    ann = ann_at()
    queued = queue(ann, steps(small))
    expect queued.status() == 201 and queued.int_at("skipped") == 0
    expect queued.int_at("orders.size") == 25
    expect queued.json_at("orders") == ann.get("/stones/current").json_at("queue")
    for at in 0..25 {
      expect time.parse(queued.text_at("orders.{at}.due_at"))
        == time.parse("2027-03-01T12:00:00Z").map(noon => noon + 2h * at)
    }

    expect refusal(queue(ann, steps(small))) == "409 misses_stone"
    expect cancel(ann, queued.text_at("orders.24.id")).status() == 204
    again = queue(ann, steps(small))
    expect again.int_at("orders.size") == 1 and again.int_at("skipped") == 24
    expect cut_at(again, "orders.0.work") == (90, 84, 5_200)
    expect again.json_at("orders.0") == ann.get("/stones/current").json_at("queue.24")
  })
}

test "a cut that a design's earlier cuts leave nothing for takes no time" with scenarios {
  with_server(() => {
    queued = queue(ann_at(), steps(box))
    expect queued.int_at("orders.size") == 6 and queued.int_at("skipped") == 2
    expect queued.text_at("orders.5.due_at") == "2027-03-01T22:00:00.000Z"
  })
}

test "a design that ends exactly at the appraisal counts in it" with scenarios {
  with_server(() => {
    ann = ann_at("2027-03-05T22:00:00Z")
    expect trial(ann, steps(small)).json_at("refusal") == "null"
    set_clock("2027-03-05T22:00:00Z")
    expect queue(ann, steps(small)).status() == 201
    set_clock("2027-03-08T00:00:00Z")
    for list in [small, [step(0, 0, 0)]] {
      expect refusal(queue(ann, steps(list), "2027-03-01")) == "409 no_time"
    }

    wait(5s)
    expect ann.get("/stones/2027-03-01").int_at("appraisal.weight_mg") == 789
    expect refusal(queue(ann, steps(small), "2027-03-01")) == "409 no_time"
  })
}

test "a design that would end a second later isn't begun" with scenarios {
  with_server(() => {
    ann = ann_at("2027-03-05T22:00:01Z")
    tried = trial(ann, steps(small))
    expect tried.text_at("refusal") == "no_time" and tried.int_at("estimate.price") == 3_385
    expect tried.text_at("done_at") == "2027-03-08T00:00:01.000Z"

    set_clock("2027-03-05T22:00:01Z")
    expect refusal(queue(ann, steps(small))) == "409 no_time" and queue_size(ann) == 0
  })
}

test "when two requests queue a design at once, it's queued once" with scenarios {
  with_server(() => {
    ann = trainee("ann")
    statuses = simulate(only: [], () => tasks.map_index(2, _ => queue(ann, steps(box)).status()))
    expect statuses.sorted() == [201, 409] and queue_size(ann) == 6
  })
}

test "whatever fails, a design is queued whole or not at all, and a retry is safe" with scenarios {
  with_server(() => {
    ann = with_key(trainee("ann"), "box")
    reply = simulate(() => queue(ann, steps(box)))
    expect queue_size(ann) == 6 or (queue_size(ann) == 0 and reply.end is not :status(201))

    retried = queue(ann, steps(box))
    expect retried.int_at("orders.size") == 6
    expect retried.json_at("orders") == ann.get("/stones/current").json_at("queue")
  })
}

test "replacing drops only the cuts that haven't begun, and a refusal drops none" with scenarios {
  with_server(() => {
    ann = ann_at()
    under_way = queue(ann, steps(small)).json_at("orders.1")
    inspection = inspect(ann, 0, 0).text_at("id")
    set_clock("2027-03-01T13:00:00Z")
    wait(5s)
    before = ann.get("/stones/current")
    expect refusal(queue(ann, replacing([step(0, 0, 7_280)]))) == "409 misses_stone"
    replacement = replacing([step(0, 0, 7_280), step(180, 0, 7_000)])
    tried = trial(ann, replacement)
    expect skipped_in(tried) == [0] and tried.text_at("done_at") == "2027-03-01T20:00:00.000Z"
    expect ann.get("/stones/current").body == before.body

    queued = queue(ann, replacement)
    expect queued.int_at("orders.size") == 1 and queued.int_at("skipped") == 1
    after = ann.get("/stones/current")
    expect after.int_at("finished.size") == 1 and after.int_at("queue.size") == 3
    expect after.json_at("planned_estimate") == tried.json_at("estimate")
    expect after.json_at("queue.0") == under_way and after.text_at("queue.1.id") == inspection
    expect cut_at(after, "queue.0.work") == (138, 0, 7_360)
    expect cut_at(after, "queue.2.work") == (180, 0, 7_000)
    expect [0, 1, 2].map(at => copy after.text_at("queue.{at}.due_at")[..19])
      == ["2027-03-01T14:00:00", "2027-03-01T18:00:00", "2027-03-01T20:00:00"]
  })
}

test "replacing keeps the cuts that are due, without waiting for the attendant" with scenarios {
  with_server(() => {
    ann = ann_at()
    under_way = queue(ann, steps(small)).json_at("orders.3")
    move_clock(7h)
    expect queue(ann, replacing([step(180, 0, 7_000)])).status() == 201
    after = ann.get("/stones/current")
    expect after.int_at("finished.size") == 3 and after.int_at("queue.size") == 2
    expect after.json_at("queue.0") == under_way
  })
}

test "a replacement that there's no time for leaves the queue as it was" with scenarios {
  with_server(() => {
    ann = ann_at("2027-03-05T22:00:00Z")
    expect inspect(ann, 0, 0).status() == 201 and cut(ann, 0, 0, 7_000).status() == 201
    before = ann.get("/stones/current")
    expect refusal(queue(ann, replacing(small))) == "409 no_time"
    expect ann.get("/stones/current").body == before.body and queue_size(ann) == 2
  })
}

test "whatever fails, a replacement leaves the old queue or the new one" with scenarios {
  with_server(() => {
    ann = trainee("ann")
    old_queue = queue(ann, steps([step(45, 0, 6_000, 3)])).json_at("orders")
    reply = simulate(() => queue(ann, replacing(box)))
    is_old = ann.get("/stones/current").json_at("queue") == old_queue
    expect queue_size(ann) == 7 or (is_old and reply.end is not :status(201))
  })
}

test "a trial changes nothing, and shows the gem that queuing then makes" with scenarios {
  with_server(() => {
    ann = ann_at()
    (before, rows) = (ann.get("/stones/current"), stored_rows())
    set_clock("2027-03-01T10:00:00Z")
    tried = trial(with_key(ann, "small"), steps(small))
    expect tried.status() == 200 and tried.json_at("refusal") == "null"
    expect tried.int_at("cuts.size") == 25 and skipped_in(tried) == []
    expect tried.int_at("faces.size") == 25 and tried.int_at("flaws.size") == 0
    expect tried.text_at("done_at") == "2027-03-03T12:00:00.000Z"
    expect tried.json_at("estimate") == `{"weight_mg":789,"clarity":1000,"light":655,"price":3385}`
    expect tried.int_at("lowest_price") == 846
    expect ann.get("/stones/current").body == before.body and stored_rows() == rows

    set_clock("2027-03-01T10:00:00Z")
    queued = queue(ann, steps(small))
    expect queued.text_at("orders.24.due_at") == tried.text_at("done_at")
    for at in 0..25 {
      expect cut_at(queued, "orders.{at}.work") == cut_at(tried, "cuts.{at}")
    }

    expect ann.get("/stones/current").json_at("planned_estimate") == tried.json_at("estimate")
    again = trial(ann, steps(small))
    expect again.text_at("refusal") == "misses_stone" and skipped_in(again).size == 25
    expect again.text_at("done_at") == tried.text_at("done_at")

    set_clock("2027-03-03T12:00:00Z")
    wait(5s)
    expect ann.get("/stones/current/faces").json_at("faces") == tried.json_at("faces")
  })
}

test "a trial lists every cut, and marks those that would be skipped" with scenarios {
  with_server(() => {
    tried = trial(ann_at(), steps(box))
    expect List.filled_by(tried.int_at("cuts.size"), at => tried.int_at("cuts.{at}.index"))
      == [90, 18, 42, 66, 0, 48, 0, 0]
    expect skipped_in(tried) == [5, 7] and tried.int_at("faces.size") == 6
    expect tried.json_at("estimate") == `{"weight_mg":755,"clarity":1000,"light":56,"price":23}`
    expect tried.text_at("done_at") == "2027-03-01T22:00:00.000Z"
  })
}

test "once every flaw is found, a trial's lowest price is the price that it earns" with scenarios {
  with_server(() => {
    ann = ann_at()
    for side in samples.cube(0) { expect inspect(ann, side.angle, side.index).status() == 201 }
    move_clock(day)  // The trial doesn't wait for the attendant to finish them.
    tried = trial(ann, steps(small))
    expect tried.int_at("flaws.size") == 16
    expect tried.int_at("lowest_price") == tried.int_at("estimate.price")

    expect queue(ann, steps(small)).status() == 201
    after = ann.get("/stones/current")
    expect after.json_at("flaws") == tried.json_at("flaws")
    expect after.json_at("planned_estimate") == tried.json_at("estimate")

    move_clock(day * 6)
    wait(5s)
    expect ann.get("/stones/2027-03-01").int_at("appraisal.price") == tried.int_at("lowest_price")
  })
}

test "a trial's lowest price is the same wherever the unfound flaws lie" with scenarios {
  scenarios.run(main_with_rough, () => {
    ann = sign_up("ann")
    expect collect_from(ann, each("inside_small", "outside_small")).status() == 201
    expect inspect(ann, 0, 0).status() == 201
    move_clock(4h)

    tried = trial(ann, steps(small))
    expect tried.int_at("flaws.size") == 2
    expect tried.json_at("flaws.0")
      == `{"kind":"pinpoint","at":{"x":0,"y":0,"z":4000},"is_inside":true,"is_inside_plan":false}`
    expect tried.json_at("flaws.1")
      == `{"kind":"feather","at":{"x":0,"y":0,"z":2500},"is_inside":true,"is_inside_plan":true}`
    expect tried.int_at("estimate.clarity") == 714 and tried.int_at("estimate.price") == 2_416
    expect tried.int_at("lowest_price") == 856
  })
}

test "a trial or a batch needs that week's stone" with scenarios {
  with_server(() => {
    (ann, bo) = (trainee("ann"), sign_up("bo"))
    for (client, week) in [(bo, "current"), (ann, "2027-02-22"), (ann, "2027-03-02")] {
      expect trial(client, steps(small), week).status() == 404
      expect queue(client, steps(small), week).status() == 404
    }
  })
}

test "designs need no stone, and are listed in ASCII order with each step's repeat" with scenarios {
  with_server(() => {
    ann = sign_up("ann")
    saved = save(ann, "a", small)
    expect saved.status() == 200 and saved.text_at("name") == "a"
    expect saved.json_at("steps") == json.encode([step(0, 0, 7_280, 1)][..] + small[1..])
    for name in ["aa", "z".repeat(40), "a0", "a-z", "10", "9", "-"] {
      expect save(ann, name, box).status() == 200
    }

    expect design_names(ann) == ["-", "10", "9", "a", "a-z", "a0", "aa", "z".repeat(40)]
    expect ann.get("/designs").json_at("designs.3") == saved.body
    for name in ["Small", "z".repeat(41), "a_b", "a%20b", "a%2Fb", "%C3%A9"] {
      expect save(ann, name, small).status() == 400
      expect discard(ann, name).status() == 404
    }

    expect discard(ann, "a").status() == 204 and discard(ann, "a").status() == 404
    expect design_names(ann).size == 7
  })
}

test "a trainee keeps 20 designs at most, and none once they've left" with scenarios {
  with_server(() => {
    (ann, bo) = (sign_up("ann"), sign_up("bo"))
    for at in 0..20 { expect save(ann, "gem-{at}", small).status() == 200 }
    expect refusal(save(ann, "gem-20", small)) == "409 too_many_designs"
    overwritten = save(ann, "gem-0", box)
    expect overwritten.status() == 200
    expect ann.get("/designs").json_at("designs.0") == overwritten.body
    expect save(bo, "gem-20", small).status() == 200

    leave(ann, "ann")
    expect design_names(sign_up("ann")) == []
    expect becomes_true(1m, () => stored_rows("designs").size == 1)
  })
}

test "when two designs race for the last place, only one is kept" with scenarios {
  with_server(() => {
    ann = sign_up("ann")
    for at in 0..19 { expect save(ann, "gem-{at}", box).status() == 200 }
    statuses = simulate(only: [], () => tasks.map_index(2, at => save(ann, "{at}", box).status()))
    expect statuses.sorted() == [200, 409] and design_names(ann).size == 20
  })
}

test "a design is its owner's alone, and outlasts its week and a crash" with scenarios {
  with_server(() => {
    (ann, bob) = (trainee("ann"), trainee("bob"))
    expect save(ann, "small", small).status() == 200 and design_names(bob) == []
    hers = ann.get("/designs").body
    expect trial(bob, named("small")).status() == 404 and queue(bob, named("small")).status() == 404
    expect discard(bob, "small").status() == 404
    expect save(bob, "small", box).status() == 200 and ann.get("/designs").body == hers
    expect trial(bob, named("small")).int_at("cuts.size") == 8

    power_loss()
    move_clock(day * 7)
    start([])
    expect collect(ann).status() == 201
    orders = queue(ann, named("small")).json_at("orders")
    expect queue_size(ann) == 25

    // Changing or deleting it changes no order.
    expect save(ann, "small", box).status() == 200 and discard(ann, "small").status() == 204
    expect ann.get("/stones/current").json_at("queue") == orders
    expect trial(ann, named("small")).status() == 404
  })
}

test "nobody else can tell what a trainee has designed" with scenarios {
  set_time_limit(5m)
  two_worlds.run(with_server, worlds => {
    (ann, bo) = (trainee("ann"), trainee("bo"))
    cut_to_cubes([ann, bo], 8_000)
    _ = worlds.secretly(owner: ann, outsiders: [bo, anonymous()], () => save(ann, "box", box))
    expect trial(bo, named("box")).status() == 404 and queue(bo, named("box")).status() == 404
  })
}

fn rings_of(repeats: [Int]) -> List<SentStep> { repeats.map(repeat => step(90, 0, 7_000, repeat)) }

test "an invalid design is refused, and changes nothing" with scenarios {
  with_server(() => {
    ann = trainee("ann")
    expect save(ann, "gem", small).status() == 200
    rows = stored_rows()
    for list in [[], rings_of([0]), rings_of([5]), [step(181, 0, 7_000)], rings_of([48, 32, 6])] {
      expect trial(ann, steps(list)).status() == 400 and queue(ann, steps(list)).status() == 400
      expect save(ann, "gem", list).status() == 400
    }

    both = json.object().put("steps", small).put("design", "gem").finish()
    for body in [both, `{}`, `{"replace":true}`, named("Gem"), `{"design":"gem","replace":1}`] {
      expect trial(ann, body).status() == 400 and queue(ann, body).status() == 400
    }

    expect stored_rows() == rows
    most = rings_of([48, 32, 4])
    expect trial(ann, steps(most)).status() == 200 and save(ann, "gem", most).status() == 200
  })
}

test "designs need a token" with scenarios {
  with_server(() => {
    stranger = anonymous()
    replies = [
      trial(stranger, steps(small)),
      queue(stranger, steps(small)),
      save(stranger, "small", small),
      stranger.get("/designs"),
      discard(stranger, "small"),
    ]
    expect replies.all(reply => reply.status() == 401)
  })
}

// Lets the first week end, and waits until 00:00:30.
fn pass_midnight() {
  set_clock("2027-03-08T00:00:00Z")
  wait(30s)
}

fn restart_at(moment: Str) {
  send_sigterm()
  set_clock(moment)
  start([])
}

test "a closed week stays closed when the clock is set back, even across a crash" with scenarios {
  with_server(() => {
    set_clock("2027-03-07T10:00:00Z")
    (bob, dee) = (trainee("bob"), rejoined(trainee("dee"), "dee"))
    pass_midnight()
    posted = bob.get("/standings/2027-03-01")
    expect final_names(posted) == ["bob"]

    set_clock("2027-03-07T23:50:00Z")
    cyd = sign_up("cyd")
    wait(5s)  // The attendant saves the time.
    for _ in 0..2 {
      rows = stored_rows()
      expect refusal(collect(dee)) == "409 no_time" and refusal(collect(cyd)) == "409 no_time"
      expect refusal(collect(bob)) == "409 already_collected"
      expect dee.get("/stones/2027-03-01").status() == 404 and stored_rows() == rows
      expect bob.get("/standings/2027-03-01").body == posted.body
      power_loss()
      start([])
    }

    set_clock("2027-03-08T00:01:00Z")
    expect bob.get("/standings/2027-03-01").body == posted.body
    for client in [bob, cyd, dee] { expect collect(client).status() == 201 }
  })
}

test "a closed week stays closed though all of its trainees have left" with scenarios {
  with_server(() => {
    set_clock("2027-03-07T10:00:00Z")
    dee = rejoined(trainee("dee"), "dee")
    pass_midnight()
    expect final_names(dee.get("/standings/2027-03-01")) == []

    restart_at("2027-03-07T23:50:00Z")
    expect refusal(collect(dee)) == "409 no_time"
  })
}

test "a clock that's set ahead leaves the running week closed, but not an empty one"
    with scenarios {
  with_server(() => {
    (ann, bob) = (trainee("ann"), sign_up("bob"))
    restart_at("2027-03-16T09:00:00Z")
    expect becomes_true(5s, () => ann.get("/stones/2027-03-01").contains(`"appraisal"`))
    expect becomes_true(5s, () => final_names(ann.get("/standings/2027-03-08")) == [])

    restart_at("2027-03-02T09:00:00Z")
    expect refusal(collect(bob)) == "409 no_time"
    expect final_names(ann.get("/standings/2027-03-08")) is none

    set_clock("2027-03-08T09:00:00Z")
    expect collect(ann).status() == 201 and collect(bob).status() == 201
  })
}

const regulars = ["ann", "bob", "cyd"]

type Regular = Int where 0 <= it < regulars.size

// A trainee comes for a stone, with the clock set to the start or the end of one of those weeks.
data Visit { week: WeekNumber, is_late: Bool, who: Regular, rejoins: Bool, loses_power: Bool }

test "whatever the clock does, a name gets one stone a week, and final standings gain nobody" (
  visits: [Visit; 8],
) with scenarios {
  set_time_limit(3m)
  with_server(() => {
    var lab = regulars.map(name => sign_up(name))

    // By week: the names that have collected, the accounts that have a stone, and whether it ended.
    var served = [Set<Int>(); 3], holders = [Set<Int>(); 3], has_ended = [false; 3]
    for visit in visits {
      Visit { week, is_late, who, rejoins, loses_power } = visit
      if loses_power { power_loss() }
      set_clock(time_in(week, if is_late { day * 7 - 10m } else { 30s }))
      if loses_power { start([]) }
      wait(5s)
      for past in 0..week { has_ended[past] = not served[past].is_empty() }

      if rejoins {
        lab[who] = rejoined(lab[who], regulars[who])
        for edit accounts in holders { _ = accounts.swap_remove(who) }
      }

      reply = collect(lab[who])
      if has_ended[week] and not holders[week].has(who) {
        expect refusal(reply) == "409 no_time"
      } else if served[week].add(who) {
        expect reply.status() == 201 and reply.text_at("week") == mondays[week]
        holders[week].add(who)
      } else {
        expect refusal(reply) == "409 already_collected"
      }

      for at, monday in mondays {
        listed = final_names(lab[who].get("/standings/{monday}")).map(names => names.sorted())
        expected = holders[at].keys().sorted().map(holder => copy regulars[holder])
        expect listed == if has_ended[at] or at < week { some(expected) } else { none }
      }
    }
  })
}

test "whatever fails as a week is closed, setting the clock back earns no stone" with scenarios {
  with_server(() => {
    (bob, dee, cyd) = (trainee("bob"), rejoined(trainee("dee"), "dee"), sign_up("cyd"))
    simulate(() => {
      set_clock("2027-03-08T00:00:00Z")
      wait(3s)
      kill()
      set_clock("2027-03-07T23:50:00Z")
      start([])
    })

    is_closed = bob.get("/stones/2027-03-01").contains(`"appraisal"`)
      or stored_rows("receipts").size < 2
      or final_names(bob.get("/standings/2027-03-01")) is not none
    if is_closed {
      expect refusal(collect(dee)) == "409 no_time" and refusal(collect(cyd)) == "409 no_time"
    } else {
      expect refusal(collect(dee)) == "409 already_collected" and collect(cyd).status() == 201
    }
  })
}

test "a week that an earlier release had closed is closed from the first request" with scenarios {
  // A rough is all that's left of a week whose trainees have left and been forgotten.
  scenarios.run(main_with_rough, settings: ["ROUGH=clear"], () => {
    dee = sign_up("dee")
    expect refusal(collect(dee)) == "409 no_time"
    expect final_names(dee.get("/standings/2027-03-01")) == []
  })
}

// Collects `early` before the week ends, on a disk that takes `delay` to save, while asking for the
// week's standings over and over. Returns the reply, and each list of names that was called final.
fn collect_at_the_last(
  client: TestClient,
  week: WeekNumber,
  early: Duration,
  delay: Duration,
) -> (Reply, List<List<Text>>) {
  set_disk_fault(:slow(delay))
  set_clock(time_in(week, day * 7 - early))
  outcome = tasks.all(
    () => collect(client.with_timeout(5m)),
    () => {
      replies = List.filled_by(20, _ => {
        wait(delay / 8 + 1ms)
        client.get("/standings/{mondays[week]}")
      })

      replies.filter_map(reply => final_names(reply))
    },
  )

  set_disk_fault(:ok)
  outcome
}

test "standings aren't final while the week's only stone is being saved" with scenarios {
  with_server(() => {
    sim.set_max_delay(0ms)
    ann = sign_up("ann")
    (reply, finals) = collect_at_the_last(ann, 0, 3ms, each(20ms, 8s))
    expect reply.status() == 201 and reply.text_at("week") == "2027-03-01"
    expect finals.all(names => names == ["ann"])

    wait(time_until("2027-03-08T00:00:30Z"))
    expect final_names(ann.get("/standings/2027-03-01")) == ["ann"]
  })
}

type Millis = Int where 0 <= it <= 3

table DiskSpeed | delay: Duration {
  quick         | 5ms
  slow          | 1s
  stalling      | 12s
}

type Earlier = nothing | bob_collected | bob_collected_and_left | clock_was_ahead

test "however late a stone is collected or saved, final standings list just the week's trainees" (
  early: Millis,
  disk: DiskSpeed,
  earlier: Earlier,
) with scenarios {
  set_time_limit(3m)
  with_server(() => {
    (ann, bob) = (sign_up("ann"), sign_up("bob"))
    if earlier is :clock_was_ahead {
      set_clock("2027-03-16T09:00:00Z")
      wait(5s)
    }

    set_clock("2027-03-14T10:00:00Z")
    wait(5s)
    if earlier is :bob_collected | :bob_collected_and_left { expect collect(bob).status() == 201 }
    if earlier is :bob_collected_and_left { leave(bob, "bob") }

    (reply, finals) = collect_at_the_last(ann, 1, 1ms * early, disk.delay)
    expect reply.status() == 201
    var trainees = List<Text>()
    if reply.text_at("week") == "2027-03-08" { trainees.push("ann") }
    if earlier is :bob_collected { trainees.push("bob") }
    expect finals.all(names => names.sorted() == trainees)

    wait(disk.delay + 5s)  // A save that began on the slow disk may still be under way.
    expect final_names(ann.get("/standings/2027-03-08"))?.sorted() == trainees
  })
}

test "whatever fails as the last stone is collected, final standings gain nobody" with scenarios {
  with_server(() => {
    ann = sign_up("ann")
    set_clock("2027-03-07T23:59:59.997Z")
    (_, replies) = simulate(() => {
      tasks.all(
        () => collect(ann),
        () => {
          [3ms, 1ms, 2s].map(pause => {
            wait(pause)
            ann.get("/standings/2027-03-01")
          })
        },
      )
    })

    wait(2m)  // A step that failed is tried again within a minute.
    has_stone = ann.get("/stones/2027-03-01").status() == 200
    posted = final_names(ann.get("/standings/2027-03-01"))
    expect posted == if has_stone { ["ann"] } else { [] }
    for reply in replies {
      if reply.end is :status(200) and final_names(reply) is some(names) { expect names == posted }
    }
  })
}

// Saves the design "one" under this many new keys, and returns the first reply.
fn use_keys(client: TestClient, count: Int) -> Reply {
  replies = List.filled_by(count, at => save(with_key(client, "key-{at}"), "one", box))
  expect replies.all(reply => reply.status() == 200)
  replies[0]
}

test "a trainee keeps 2,000 retry keys at most, each for a day" with scenarios {
  set_time_limit(3m)
  with_server(() => {
    (ann, bob) = (sign_up("ann"), trainee("bob"))
    first = use_keys(ann, 2_000)
    expect save(with_key(ann, "extra"), "two", box).status() == 429
    expect design_names(ann) == ["one"]

    repeated = save(with_key(ann, "key-0"), "one", box)
    expect repeated.status() == 200 and repeated.body == first.body
    expect save(ann, "two", box).status() == 200
    expect cut(with_key(bob, "extra"), 0, 0, 6_600).status() == 201

    move_clock(23h)
    wait(1m)
    expect save(with_key(ann, "extra"), "three", box).status() == 429
    wait(2h, jumps: 4)
    expect save(with_key(ann, "extra"), "three", box).status() == 200
  })
}

// Makes each write that a key covers, in an order in which they can all succeed.
fn keyed_writes(client: TestClient, order_id: Str) -> List<Reply> {
  [
    collect(with_key(client, "collect")),
    cut(with_key(client, "cut"), 0, 0, 6_600),
    inspect(with_key(client, "inspect"), 0, 0),
    queue(with_key(client, "queue"), steps(box)),
    start_order(with_key(client, "start"), order_id),
    cancel(with_key(client, "cancel"), order_id),
    save(with_key(client, "save"), "two", box),
    discard(with_key(client, "discard"), "one"),
  ]
}

test "no route, session, race or restart gets a trainee past the limit on keys" with scenarios {
  set_time_limit(3m)
  with_server(() => {
    ann = trainee("ann")
    order_id = inspect(ann, 90, 0).text_at("id")
    _ = use_keys(ann, 1_999)
    statuses = tasks.map_index(3, at => save(with_key(ann, "last-{at}"), "one", box).status())
    expect statuses.sorted() == [200, 429, 429]

    power_loss()
    start([])
    again = log_in("ann")
    before = (stored_rows("benches"), stored_rows("designs"))
    expect keyed_writes(again, order_id).all(reply => reply.status() == 429)
    expect (stored_rows("benches"), stored_rows("designs")) == before

    expect log_out(with_key(again, "out")).status() == 204
    expect with_key(ann, "leave").delete("/me").status() == 429
    leave(ann, "ann")
  })
}

test "a key covers each write to a stone or a design, but none to an account" with scenarios {
  with_server(() => {
    stranger = with_key(anonymous(), "join")
    expect join("ann", client: stranger).status() == 200
    expect refusal(join("ann", client: stranger)) == "409 taken"
    tokens = List.filled_by(2, _ => try_to_log_in("ann", stranger).text_at("token"))
    expect tokens[0] != tokens[1]

    ann = log_in("ann")
    expect collect(with_key(ann, "collect")).status() == 201
    expect save(ann, "one", box).status() == 200
    order_id = inspect(ann, 90, 0).text_at("id")
    first = keyed_writes(ann, order_id).map(reply => (reply.status(), reply.body))
    expect first.map(answer => answer.0) == [201, 201, 201, 201, 200, 204, 200, 204]
    rows = (stored_rows("benches"), stored_rows("designs"))
    expect keyed_writes(ann, order_id).map(reply => (reply.status(), reply.body)) == first
    expect (stored_rows("benches"), stored_rows("designs")) == rows

    (leaving, logging_out) = (with_key(ann, "leave"), with_key(log_in("ann"), "out"))
    for status in [204, 401] { expect log_out(logging_out).status() == status }
    for status in [204, 401] { expect leaving.delete("/me").status() == status }
  })
}
