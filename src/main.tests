// A scene runs the real server on a simulated network, disk and clock. Each begins on Monday
// 2027-03-01, just after 09:00 UTC.
import sim
import tasks
import server/access_test { Customer }
import server/request_search
import server/rules
import server/scenarios {
  Reply, TestClient, anonymous, as_user, becomes_true, day, kill, move_clock, power_loss,
  send_sigterm, set_disk_fault, start, stored_rows, wait,
}
import server/two_worlds
import ./flaws { Flaw, Kind }
import ./lap { Coordinate, Point }
import ./samples
import ./scenes/helpers {
  WeekNumber, box, cancel, collect, cut, cut_to_cubes, design_names, discard, final_names, inspect,
  join, leave, log_in, log_out, login_form, mondays, named, queue, refusal, rejoined, replacing,
  save, set_clock, sign_up, start_order, step, steps, time_in, time_until, trainee, trial,
  try_to_log_in, with_key,
}
import ./stone { Stone }
import ./weeks

pub fn with_server(scenario: fn()) { scenarios.run(main, scenario) }

// Leaves it to the scene to start the server, which will keep its data in the folder "lab".
pub fn before_first_start(scenario: fn()) {
  scenarios.run(main, autostart: false, settings: ["DATA=lab"], scenario)
}

test "the same cuts earn the same price at the week's appraisal, and it stands" with scenarios {
  with_server(() => {
    (ann, bo) = (trainee("ann"), trainee("bo"))
    expect inspect(bo, 0, 0).status() == 201
    for side in 0..4 {
      expect cut(ann, 138, 24 * side, 6_700).status() == 201
      expect cut(bo, 138, 72 - 24 * side, 6_700).status() == 201
    }

    move_clock(day * 6 + 14h + 58m)
    wait(1m)
    expect not ann.get("/stones/2027-03-01").contains(`"appraisal"`)
    wait(1m)
    stone = ann.get("/stones/2027-03-01")
    expect stone.json_at("appraisal") == bo.get("/stones/2027-03-01").json_at("appraisal")
    expect stone.int_at("appraisal.price") > 0 and stone.int_at("flaws.size") == 16
    expect inspect(ann, 0, 0, "2027-03-01").contains("no_time")

    kill()
    move_clock(day * 7)
    start([])
    wait(5s)
    expect ann.get("/stones/2027-03-01").body == stone.body
  })
}

test "the standings list a week's prices from the highest, until a trainee leaves" with scenarios {
  with_server(() => {
    (ann, bo, cy) = (trainee("ann"), trainee("bo"), trainee("cy"))
    for order in samples.brilliant() {
      expect cut(bo, order.angle, order.index, order.depth).status() == 201
    }

    expect cut(cy, 0, 0, 9_000).status() == 201 and cut(cy, 180, 0, 9_000).status() == 201
    expect ann.get("/standings/current").int_at("standings.size") == 0
    move_clock(day * 7)
    wait(5s)

    first = ann.get("/standings/2027-03-01?limit=2")
    expect first.text_at("standings.0.trainee") == "bo"
      and first.text_at("standings.1.trainee") == "ann"
    second = ann.get("/standings/2027-03-01?from={first.text_at("next").percent_encode()}")
    expect second.text_at("standings.0.trainee") == "cy"
    expect bo.get("/appraisals").int_at("appraisals.size") == 1
    expect bo.get("/appraisals").json_at("appraisals.0.appraisal")
      == first.json_at("standings.0.appraisal")

    // Bo leaves with work in his queue.
    expect collect(bo).status() == 201 and inspect(bo, 0, 0).status() == 201
    leave(bo, "bo")
    expect ann.get("/standings/2027-03-01").text_at("standings.0.trainee") == "ann"
    expect becomes_true(
      1m,
      () => stored_rows("benches").size == 2 and stored_rows("results").size == 2,
    )
  })
}

test "a date that isn't a Monday has no standings" with scenarios {
  with_server(() => {
    expect sign_up("ann").get("/standings/2027-02-28").status() == 404
  })
}

test "standings that are still being appraised don't pass for final ones" with scenarios {
  with_server(() => {
    ann = trainee("ann")
    nobody_took_part = ann.get("/standings/2027-02-22").body
    move_clock(day * 7)
    early = ann.get("/standings/2027-03-01")
    expect early.int_at("standings.size") == 0 and early.body != nobody_took_part

    // The new week is open though nobody has a stone yet, and its stones don't hold up the last.
    expect ann.get("/standings/current").json_at("is_final") == "false"
    expect collect(ann).status() == 201
    wait(5s)
    expect ann.get("/standings/2027-03-01").json_at("is_final") == "true"
  })
}

test "whatever fails, the standings list everyone or say that they aren't final" with scenarios {
  with_server(() => {
    lab = ["ann", "bo", "cy"].map(name => trainee(name))
    replies = simulate(() => {
      kill()
      move_clock(day * 7)
      start([])
      tasks.map_index(lab.size, at => lab[at].get("/standings/2027-03-01"))
    })

    for reply in replies {
      if reply.end is :status(200) {
        expect reply.contains(`"is_final":false`) == (reply.int_at("standings.size") < lab.size)
      }
    }
  })
}

test "whatever fails as the week ends, the work is finished and then appraised" with scenarios {
  with_server(() => {
    ann = trainee("ann")
    expect cut(ann, 0, 0, 6_000).status() == 201
    planned_weight = ann.get("/stones/current").int_at("planned_estimate.weight_mg")
    simulate(() => {
      move_clock(day * 7)
      wait(3s)
    })

    wait(2m)  // A step that failed is tried again within a minute.
    expect ann.get("/stones/2027-03-01").int_at("appraisal.weight_mg") == planned_weight
  })
}

fn inspect_once(client: TestClient, i: Int) -> Reply { inspect(with_key(client, "key-{i}"), 90, i) }

// This runs many times, with a crash, a power loss, a full disk or a failed sync at each write.
test "whatever fails, an accepted order is kept and a retry doesn't place it twice" with scenarios {
  with_server(() => {
    ann = trainee("ann")
    replies = simulate(() => tasks.map_index(2, i => inspect_once(ann, i)))
    saved = ann.get("/stones/current")
    for reply in replies {
      if reply.end is :status(201) { expect saved.contains(reply.text_at("id")) }
    }

    for i in 0..2 { expect inspect_once(ann, i).status() == 201 }
    expect ann.get("/stones/current").int_at("queue.size") == 2
  })
}

test "nobody else can tell what a trainee has ordered" with scenarios {
  set_time_limit(5m)
  two_worlds.run(with_server, worlds => {
    (ann, bo) = (trainee("ann"), trainee("bo"))

    // Every number in a reply is tried in every route, and a cube's measurements have few.
    cut_to_cubes([ann, bo], 8_000)
    _ = worlds.secretly(owner: ann, outsiders: [bo, anonymous()], () => cut(ann, 0, 0, 8_500))
  })
}

fn flaw(kind: Kind, x: Coordinate, y: Coordinate, z: Coordinate) -> Flaw {
  Flaw { kind, at: Point { x, y, z } }
}

// In the scene below, Ann sees the first through the loupe, and the second beneath a new face.
const top_flaw = flaw(:cloud, 0, 0, 3_000)
const side_flaw = flaw(:crystal, 3_500, 0, 0)

// The others are one that she grinds away, one just too deep to see, one that her queue will
// uncover, one that it will grind away, and one that her canceled inspection would have found.
const flawed = [
  flaw(:feather, 4_500, 0, 0),
  top_flaw,
  flaw(:feather, 2_900, 0, 0),
  flaw(:pinpoint, 0, 0, -3_500),
  side_flaw,
  flaw(:crystal, 0, 0, -4_500),
  flaw(:cloud, -3_000, 0, 0),
]

// Runs the real server, after saving the week's rough that the setting ROUGH names.
pub fn main_with_rough() -> u8 {
  if Env.get("ROUGH") is some(name) {
    save_rough(flaws_named(name)) catch _ { return 1 }
  }

  main()
}

fn flaws_named(name: Str) -> List<Flaw> {
  match name {
    "flawed" => copy flawed[..]
    "clear" => [top_flaw, side_flaw]
    "inside_small" => two_on_top_and_the_rest_at(-2_000)
    "outside_small" => two_on_top_and_the_rest_at(-4_500)
    else => panic("there's no such rough")
  }
}

// Four of each kind, of which an inspection from above finds a feather and a pinpoint.
fn two_on_top_and_the_rest_at(z: Coordinate) -> List<Flaw> {
  var all = List.filled_by(16, at => flaw(Kind.all[at % 4], 10 * at, 0, z))
  all[0] = flaw(:pinpoint, 0, 0, 4_000)
  all[3] = flaw(:feather, 0, 0, 2_500)
  all
}

fn save_rough(flaws: [Flaw]) {
  planted = rough.Rough(samples.cut_from(Stone {}, samples.cube(5_000)), flaws)
  with saved_state.Store = database.open() {
    database.change(rules.no_caller(), (state, tx) => {
      state.add_rough(weeks.containing(tx.now), planted)
    })
  }
}

pub fn collect_from(client: TestClient, rough_name: Str) -> Reply {
  kill()
  start(["ROUGH={rough_name}"])
  collect(client)
}

test "until the appraisal, nothing that a trainee is sent depends on an unfound flaw"
    with scenarios {
  set_time_limit(5m)
  two_worlds.run(
    scene => scenarios.run(main_with_rough, scene),
    worlds => {
      (ann, bo) = (sign_up("ann"), sign_up("bo"))
      _ = worlds.secretly_either(
        owner: bo,
        outsiders: [ann, anonymous()],
        () => collect_from(bo, "flawed"),
        () => collect_from(bo, "clear"),
      )

      // Bo finds some of the flaws that Ann doesn't.
      expect inspect(bo, 180, 0).status() == 201
      expect collect(ann).status() == 201 and collect(ann).status() == 409
      expect cut(ann, 90, 0, 6_000).status() == 201
      expect start_order(ann, inspect(ann, 0, 0).text_at("id")).status() == 200
      expect cut(ann, 90, 0, 5_500).contains("misses_stone")
      abandoned = inspect(ann, 90, 48).text_at("id")
      look_at_stone(ann)

      move_clock(9h)
      wait(5s)
      expect cancel(ann, abandoned).status() == 204
      expect cancel(ann, abandoned).status() == 404
      look_at_stone(ann)

      move_clock(day * 6 + 3h)  // That leaves three hours.
      expect inspect(ann, 180, 0).contains("no_time") and cut(ann, 180, 0, 6_000).status() == 201
      expect ann.get("/stones/current").int_at("flaws.size") == 2
      look_at_stone(ann)
    },
  )
}

fn look_at_stone(client: TestClient) {
  for part in ["", "/faces", "/picture.svg"] {
    expect client.get("/stones/current{part}").status() == 200
  }

  for body in [steps(box), replacing(box)] { expect trial(client, body).status() == 200 }
}

// A trainee who has one stone that's been appraised, and one on the bench.
fn set_up_customer(name: Str) -> Customer {
  past = collect(sign_up(name)).text_at("week")
  move_clock(day * 7)
  wait(3s)

  // This shows the tests how to delete an account from a session that's a week old.
  twin = anonymous().post("/join", login_form("{name}2", password_of: name), :form)
  leave(as_user("{name}2").with_login(twin), name)

  (owner, spare) = (log_in(name), log_in(name))
  expect owner.get("/standings/{past}").contains(name)
  expect collect(owner).status() == 201
  expect cut(owner, 0, 0, 6_000).status() == 201
  canceled = inspect(owner, 90, 0).text_at("id")
  expect start_order(owner, canceled).status() == 200
  expect cancel(owner, canceled).status() == 204
  for design in ["{name}-gem", "{name}-spare"] { expect save(owner, design, box).status() == 200 }
  expect discard(owner, "{name}-spare").status() == 204
  for body in [steps([step(90, 0, 6_000, 2)]), named("{name}-gem")] {
    expect trial(owner, body).status() == 200 and queue(owner, body).status() == 201
  }

  expect owner.get("/stones/{past}").status() == 200
  Customer { people: [owner], leavers: [(spare, spare.new_request("POST", "/logout", ""))] }
}

test "each route keeps trainees apart" with scenarios {
  set_time_limit(5m)

  // An angle is nobody's, though the test may take one for an id if another's stone has that
  // `light`.
  access_test.run(with_server, set_up_customer, [
    :shared_reply("GET /standings/:week"),
    :shared_input("PUT /designs/:name*", "angle"),
  ])
}

// This sends thousands of generated requests, and fails if one breaks a rule in state.stet, causes
// a panic or gets a 500.
test "no sequence of requests breaks a rule" (seed: request_search.Seed) with scenarios {
  set_time_limit(3m)
  request_search.run(with_server, seed, set_up_customer)
}

test "nobody else can tell what a trainee has designed" with scenarios {
  set_time_limit(5m)
  two_worlds.run(with_server, worlds => {
    (ann, bo) = (trainee("ann"), trainee("bo"))
    cut_to_cubes([ann, bo], 8_000)
    _ = worlds.secretly(owner: ann, outsiders: [bo, anonymous()], () => save(ann, "box", box))
    expect trial(bo, named("box")).status() == 404 and queue(bo, named("box")).status() == 404
  })
}

// Lets the first week end, and waits until 00:00:30.
fn pass_midnight() {
  set_clock("2027-03-08T00:00:00Z")
  wait(30s)
}

fn restart_at(moment: Str) {
  send_sigterm()
  set_clock(moment)
  start([])
}

test "a closed week stays closed when the clock is set back, even across a crash" with scenarios {
  with_server(() => {
    set_clock("2027-03-07T10:00:00Z")
    (bob, dee) = (trainee("bob"), rejoined(trainee("dee"), "dee"))
    pass_midnight()
    posted = bob.get("/standings/2027-03-01")
    expect final_names(posted) == ["bob"]

    set_clock("2027-03-07T23:50:00Z")
    cyd = sign_up("cyd")
    wait(5s)  // The attendant saves the time.
    for _ in 0..2 {
      rows = stored_rows()
      expect refusal(collect(dee)) == "409 no_time" and refusal(collect(cyd)) == "409 no_time"
      expect refusal(collect(bob)) == "409 already_collected"
      expect dee.get("/stones/2027-03-01").status() == 404 and stored_rows() == rows
      expect bob.get("/standings/2027-03-01").body == posted.body
      power_loss()
      start([])
    }

    set_clock("2027-03-08T00:01:00Z")
    expect bob.get("/standings/2027-03-01").body == posted.body
    for client in [bob, cyd, dee] { expect collect(client).status() == 201 }
  })
}

test "a closed week stays closed though all of its trainees have left" with scenarios {
  with_server(() => {
    set_clock("2027-03-07T10:00:00Z")
    dee = rejoined(trainee("dee"), "dee")
    pass_midnight()
    expect final_names(dee.get("/standings/2027-03-01")) == []

    restart_at("2027-03-07T23:50:00Z")
    expect refusal(collect(dee)) == "409 no_time"
  })
}

test "a clock that's set ahead leaves the running week closed, but not an empty one"
    with scenarios {
  with_server(() => {
    (ann, bob) = (trainee("ann"), sign_up("bob"))
    restart_at("2027-03-16T09:00:00Z")
    expect becomes_true(5s, () => ann.get("/stones/2027-03-01").contains(`"appraisal"`))
    expect becomes_true(5s, () => final_names(ann.get("/standings/2027-03-08")) == [])

    restart_at("2027-03-02T09:00:00Z")
    expect refusal(collect(bob)) == "409 no_time"
    expect final_names(ann.get("/standings/2027-03-08")) is none

    set_clock("2027-03-08T09:00:00Z")
    expect collect(ann).status() == 201 and collect(bob).status() == 201
  })
}

const regulars = ["ann", "bob", "cyd"]

type Regular = Int where 0 <= it < regulars.size

// A trainee comes for a stone, with the clock set to the start or the end of one of those weeks.
data Visit { week: WeekNumber, is_late: Bool, who: Regular, rejoins: Bool, loses_power: Bool }

test "whatever the clock does, a name gets one stone a week, and final standings gain nobody" (
  visits: [Visit; 8],
) with scenarios {
  set_time_limit(3m)
  with_server(() => {
    var lab = regulars.map(name => sign_up(name))

    // By week: the names that have collected, the accounts that have a stone, and whether it ended.
    var served = [Set<Int>(); 3], holders = [Set<Int>(); 3], has_ended = [false; 3]
    for visit in visits {
      Visit { week, is_late, who, rejoins, loses_power } = visit
      if loses_power { power_loss() }
      set_clock(time_in(week, if is_late { day * 7 - 10m } else { 30s }))
      if loses_power { start([]) }
      wait(5s)
      for past in 0..week { has_ended[past] = not served[past].is_empty() }

      if rejoins {
        lab[who] = rejoined(lab[who], regulars[who])
        for edit accounts in holders { _ = accounts.swap_remove(who) }
      }

      reply = collect(lab[who])
      if has_ended[week] and not holders[week].has(who) {
        expect refusal(reply) == "409 no_time"
      } else if served[week].add(who) {
        expect reply.status() == 201 and reply.text_at("week") == mondays[week]
        holders[week].add(who)
      } else {
        expect refusal(reply) == "409 already_collected"
      }

      for at, monday in mondays {
        listed = final_names(lab[who].get("/standings/{monday}")).map(names => names.sorted())
        expected = holders[at].keys().sorted().map(holder => copy regulars[holder])
        expect listed == if has_ended[at] or at < week { some(expected) } else { none }
      }
    }
  })
}

test "whatever fails as a week is closed, setting the clock back earns no stone" with scenarios {
  with_server(() => {
    (bob, dee, cyd) = (trainee("bob"), rejoined(trainee("dee"), "dee"), sign_up("cyd"))
    simulate(() => {
      set_clock("2027-03-08T00:00:00Z")
      wait(3s)
      kill()
      set_clock("2027-03-07T23:50:00Z")
      start([])
    })

    is_closed = bob.get("/stones/2027-03-01").contains(`"appraisal"`)
      or stored_rows("receipts").size < 2
      or final_names(bob.get("/standings/2027-03-01")) is not none
    if is_closed {
      expect refusal(collect(dee)) == "409 no_time" and refusal(collect(cyd)) == "409 no_time"
    } else {
      expect refusal(collect(dee)) == "409 already_collected" and collect(cyd).status() == 201
    }
  })
}

test "a week that an earlier release had closed is closed from the first request" with scenarios {
  // A rough is all that's left of a week whose trainees have left and been forgotten.
  scenarios.run(main_with_rough, settings: ["ROUGH=clear"], () => {
    dee = sign_up("dee")
    expect refusal(collect(dee)) == "409 no_time"
    expect final_names(dee.get("/standings/2027-03-01")) == []
  })
}

// Collects `early` before the week ends, on a disk that takes `delay` to save, while asking for the
// week's standings over and over. Returns the reply, and each list of names that was called final.
fn collect_at_the_last(
  client: TestClient,
  week: WeekNumber,
  early: Duration,
  delay: Duration,
) -> (Reply, List<List<Text>>) {
  set_disk_fault(:slow(delay))
  set_clock(time_in(week, day * 7 - early))
  outcome = tasks.all(
    () => collect(client.with_timeout(5m)),
    () => {
      replies = List.filled_by(20, _ => {
        wait(delay / 8 + 1ms)
        client.get("/standings/{mondays[week]}")
      })

      replies.filter_map(reply => final_names(reply))
    },
  )

  set_disk_fault(:ok)
  outcome
}

test "standings aren't final while the week's only stone is being saved" with scenarios {
  with_server(() => {
    sim.set_max_delay(0ms)
    ann = sign_up("ann")
    (reply, finals) = collect_at_the_last(ann, 0, 3ms, each(20ms, 8s))
    expect reply.status() == 201 and reply.text_at("week") == "2027-03-01"
    expect finals.all(names => names == ["ann"])

    wait(time_until("2027-03-08T00:00:30Z"))
    expect final_names(ann.get("/standings/2027-03-01")) == ["ann"]
  })
}

type Millis = Int where 0 <= it <= 3

table DiskSpeed | delay: Duration {
  quick         | 5ms
  slow          | 1s
  stalling      | 12s
}

type Earlier = nothing | bob_collected | bob_collected_and_left | clock_was_ahead

test "however late a stone is collected or saved, final standings list just the week's trainees" (
  early: Millis,
  disk: DiskSpeed,
  earlier: Earlier,
) with scenarios {
  set_time_limit(3m)
  with_server(() => {
    (ann, bob) = (sign_up("ann"), sign_up("bob"))
    if earlier is :clock_was_ahead {
      set_clock("2027-03-16T09:00:00Z")
      wait(5s)
    }

    set_clock("2027-03-14T10:00:00Z")
    wait(5s)
    if earlier is :bob_collected | :bob_collected_and_left { expect collect(bob).status() == 201 }
    if earlier is :bob_collected_and_left { leave(bob, "bob") }

    (reply, finals) = collect_at_the_last(ann, 1, 1ms * early, disk.delay)
    expect reply.status() == 201
    var trainees = List<Text>()
    if reply.text_at("week") == "2027-03-08" { trainees.push("ann") }
    if earlier is :bob_collected { trainees.push("bob") }
    expect finals.all(names => names.sorted() == trainees)

    wait(disk.delay + 5s)  // A save that began on the slow disk may still be under way.
    expect final_names(ann.get("/standings/2027-03-08"))?.sorted() == trainees
  })
}

test "whatever fails as the last stone is collected, final standings gain nobody" with scenarios {
  with_server(() => {
    ann = sign_up("ann")
    set_clock("2027-03-07T23:59:59.997Z")
    (_, replies) = simulate(() => {
      tasks.all(
        () => collect(ann),
        () => {
          [3ms, 1ms, 2s].map(pause => {
            wait(pause)
            ann.get("/standings/2027-03-01")
          })
        },
      )
    })

    wait(2m)  // A step that failed is tried again within a minute.
    has_stone = ann.get("/stones/2027-03-01").status() == 200
    posted = final_names(ann.get("/standings/2027-03-01"))
    expect posted == if has_stone { ["ann"] } else { [] }
    for reply in replies {
      if reply.end is :status(200) and final_names(reply) is some(names) { expect names == posted }
    }
  })
}

// Saves the design "one" under this many new keys, and returns the first reply.
fn use_keys(client: TestClient, count: Int) -> Reply {
  replies = List.filled_by(count, at => save(with_key(client, "key-{at}"), "one", box))
  expect replies.all(reply => reply.status() == 200)
  replies[0]
}

test "a trainee keeps 2,000 retry keys at most, each for a day" with scenarios {
  set_time_limit(3m)
  with_server(() => {
    (ann, bob) = (sign_up("ann"), trainee("bob"))
    first = use_keys(ann, 2_000)
    expect save(with_key(ann, "extra"), "two", box).status() == 429
    expect design_names(ann) == ["one"]

    repeated = save(with_key(ann, "key-0"), "one", box)
    expect repeated.status() == 200 and repeated.body == first.body
    expect save(ann, "two", box).status() == 200
    expect cut(with_key(bob, "extra"), 0, 0, 6_600).status() == 201

    move_clock(23h)
    wait(1m)
    expect save(with_key(ann, "extra"), "three", box).status() == 429
    wait(2h, jumps: 4)
    expect save(with_key(ann, "extra"), "three", box).status() == 200
  })
}

// Makes each write that a key covers, in an order in which they can all succeed.
fn keyed_writes(client: TestClient, order_id: Str) -> List<Reply> {
  [
    collect(with_key(client, "collect")),
    cut(with_key(client, "cut"), 0, 0, 6_600),
    inspect(with_key(client, "inspect"), 0, 0),
    queue(with_key(client, "queue"), steps(box)),
    start_order(with_key(client, "start"), order_id),
    cancel(with_key(client, "cancel"), order_id),
    save(with_key(client, "save"), "two", box),
    discard(with_key(client, "discard"), "one"),
  ]
}

test "no route, session, race or restart gets a trainee past the limit on keys" with scenarios {
  set_time_limit(3m)
  with_server(() => {
    ann = trainee("ann")
    order_id = inspect(ann, 90, 0).text_at("id")
    _ = use_keys(ann, 1_999)
    statuses = tasks.map_index(3, at => save(with_key(ann, "last-{at}"), "one", box).status())
    expect statuses.sorted() == [200, 429, 429]

    power_loss()
    start([])
    again = log_in("ann")
    before = (stored_rows("benches"), stored_rows("designs"))
    expect keyed_writes(again, order_id).all(reply => reply.status() == 429)
    expect (stored_rows("benches"), stored_rows("designs")) == before

    expect log_out(with_key(again, "out")).status() == 204
    expect with_key(ann, "leave").delete("/me").status() == 429
    leave(ann, "ann")
  })
}

test "a key covers each write to a stone or a design, but none to an account" with scenarios {
  with_server(() => {
    stranger = with_key(anonymous(), "join")
    expect join("ann", client: stranger).status() == 200
    expect refusal(join("ann", client: stranger)) == "409 taken"
    tokens = List.filled_by(2, _ => try_to_log_in("ann", stranger).text_at("token"))
    expect tokens[0] != tokens[1]

    ann = log_in("ann")
    expect collect(with_key(ann, "collect")).status() == 201
    expect save(ann, "one", box).status() == 200
    order_id = inspect(ann, 90, 0).text_at("id")
    first = keyed_writes(ann, order_id).map(reply => (reply.status(), reply.body))
    expect first.map(answer => answer.0) == [201, 201, 201, 201, 200, 204, 200, 204]
    rows = (stored_rows("benches"), stored_rows("designs"))
    expect keyed_writes(ann, order_id).map(reply => (reply.status(), reply.body)) == first
    expect (stored_rows("benches"), stored_rows("designs")) == rows

    (leaving, logging_out) = (with_key(ann, "leave"), with_key(log_in("ann"), "out"))
    for status in [204, 401] { expect log_out(logging_out).status() == status }
    for status in [204, 401] { expect leaving.delete("/me").status() == status }
  })
}
