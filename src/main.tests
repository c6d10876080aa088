// A scene runs the real server on a simulated network, disk and clock. Each begins on Monday
// 2027-03-01, just after 09:00 UTC.
import tasks
import server/access_test { Customer }
import server/request_search
import server/rules
import server/scenarios {
  Reply, TestClient, anonymous, as_user, day, kill, move_clock, power_loss, start, stored_rows,
  wait,
}
import server/two_worlds
import ./flaws { Flaw, Kind }
import ./lap { Coordinate, Point }
import ./samples
import ./scenes/helpers {
  box, cancel, collect, cut, cut_to_cubes, design_names, discard, inspect, join, leave, log_in,
  log_out, login_form, named, queue, refusal, replacing, save, sign_up, start_order, step, steps,
  trainee, trial, try_to_log_in, with_key,
}
import ./stone { Stone }
import ./weeks

pub fn with_server(scenario: fn()) { scenarios.run(main, scenario) }

// Leaves it to the scene to start the server, which will keep its data in the folder "lab".
pub fn before_first_start(scenario: fn()) {
  scenarios.run(main, autostart: false, settings: ["DATA=lab"], scenario)
}

fn inspect_once(client: TestClient, i: Int) -> Reply { inspect(with_key(client, "key-{i}"), 90, i) }

// This runs many times, with a crash, a power loss, a full disk or a failed sync at each write.
test "whatever fails, an accepted order is kept and a retry doesn't place it twice" with scenarios {
  with_server(() => {
    ann = trainee("ann")
    replies = simulate(() => tasks.map_index(2, i => inspect_once(ann, i)))
    saved = ann.get("/stones/current")
    for reply in replies {
      if reply.end is :status(201) { expect saved.contains(reply.text_at("id")) }
    }

    for i in 0..2 { expect inspect_once(ann, i).status() == 201 }
    expect ann.get("/stones/current").int_at("queue.size") == 2
  })
}

test "nobody else can tell what a trainee has ordered" with scenarios {
  set_time_limit(5m)
  two_worlds.run(with_server, worlds => {
    (ann, bo) = (trainee("ann"), trainee("bo"))

    // Every number in a reply is tried in every route, and a cube's measurements have few.
    cut_to_cubes([ann, bo], 8_000)
    _ = worlds.secretly(owner: ann, outsiders: [bo, anonymous()], () => cut(ann, 0, 0, 8_500))
  })
}

fn flaw(kind: Kind, x: Coordinate, y: Coordinate, z: Coordinate) -> Flaw {
  Flaw { kind, at: Point { x, y, z } }
}

// In the scene below, Ann sees the first through the loupe, and the second beneath a new face.
const top_flaw = flaw(:cloud, 0, 0, 3_000)
const side_flaw = flaw(:crystal, 3_500, 0, 0)

// The others are one that she grinds away, one just too deep to see, one that her queue will
// uncover, one that it will grind away, and one that her canceled inspection would have found.
const flawed = [
  flaw(:feather, 4_500, 0, 0),
  top_flaw,
  flaw(:feather, 2_900, 0, 0),
  flaw(:pinpoint, 0, 0, -3_500),
  side_flaw,
  flaw(:crystal, 0, 0, -4_500),
  flaw(:cloud, -3_000, 0, 0),
]

// Runs the real server, after saving the week's rough that the setting ROUGH names.
pub fn main_with_rough() -> u8 {
  if Env.get("ROUGH") is some(name) {
    save_rough(flaws_named(name)) catch _ { return 1 }
  }

  main()
}

fn flaws_named(name: Str) -> List<Flaw> {
  match name {
    "flawed" => copy flawed[..]
    "clear" => [top_flaw, side_flaw]
    "inside_small" => two_on_top_and_the_rest_at(-2_000)
    "outside_small" => two_on_top_and_the_rest_at(-4_500)
    else => panic("there's no such rough")
  }
}

// Four of each kind, of which an inspection from above finds a feather and a pinpoint.
fn two_on_top_and_the_rest_at(z: Coordinate) -> List<Flaw> {
  var all = List.filled_by(16, at => flaw(Kind.all[at % 4], 10 * at, 0, z))
  all[0] = flaw(:pinpoint, 0, 0, 4_000)
  all[3] = flaw(:feather, 0, 0, 2_500)
  all
}

fn save_rough(flaws: [Flaw]) {
  planted = rough.Rough(samples.cut_from(Stone {}, samples.cube(5_000)), flaws)
  with saved_state.Store = database.open() {
    database.change(rules.no_caller(), (state, tx) => {
      state.add_rough(weeks.containing(tx.now), planted)
    })
  }
}

pub fn collect_from(client: TestClient, rough_name: Str) -> Reply {
  kill()
  start(["ROUGH={rough_name}"])
  collect(client)
}

test "until the appraisal, nothing that a trainee is sent depends on an unfound flaw"
    with scenarios {
  set_time_limit(5m)
  two_worlds.run(
    scene => scenarios.run(main_with_rough, scene),
    worlds => {
      (ann, bo) = (sign_up("ann"), sign_up("bo"))
      _ = worlds.secretly_either(
        owner: bo,
        outsiders: [ann, anonymous()],
        () => collect_from(bo, "flawed"),
        () => collect_from(bo, "clear"),
      )

      // Bo finds some of the flaws that Ann doesn't.
      expect inspect(bo, 180, 0).status() == 201
      expect collect(ann).status() == 201 and collect(ann).status() == 409
      expect cut(ann, 90, 0, 6_000).status() == 201
      expect start_order(ann, inspect(ann, 0, 0).text_at("id")).status() == 200
      expect cut(ann, 90, 0, 5_500).contains("misses_stone")
      abandoned = inspect(ann, 90, 48).text_at("id")
      look_at_stone(ann)

      move_clock(9h)
      wait(5s)
      expect cancel(ann, abandoned).status() == 204
      expect cancel(ann, abandoned).status() == 404
      look_at_stone(ann)

      move_clock(day * 6 + 3h)  // That leaves three hours.
      expect inspect(ann, 180, 0).contains("no_time") and cut(ann, 180, 0, 6_000).status() == 201
      expect ann.get("/stones/current").int_at("flaws.size") == 2
      look_at_stone(ann)
    },
  )
}

fn look_at_stone(client: TestClient) {
  for part in ["", "/faces", "/picture.svg"] {
    expect client.get("/stones/current{part}").status() == 200
  }

  for body in [steps(box), replacing(box)] { expect trial(client, body).status() == 200 }
}

// A trainee who has one stone that's been appraised, and one on the bench.
fn set_up_customer(name: Str) -> Customer {
  past = collect(sign_up(name)).text_at("week")
  move_clock(day * 7)
  wait(3s)

  // This shows the tests how to delete an account from a session that's a week old.
  twin = anonymous().post("/join", login_form("{name}2", password_of: name), :form)
  leave(as_user("{name}2").with_login(twin), name)

  (owner, spare) = (log_in(name), log_in(name))
  expect owner.get("/standings/{past}").contains(name)
  expect collect(owner).status() == 201
  expect cut(owner, 0, 0, 6_000).status() == 201
  canceled = inspect(owner, 90, 0).text_at("id")
  expect start_order(owner, canceled).status() == 200
  expect cancel(owner, canceled).status() == 204
  for design in ["{name}-gem", "{name}-spare"] { expect save(owner, design, box).status() == 200 }
  expect discard(owner, "{name}-spare").status() == 204
  for body in [steps([step(90, 0, 6_000, 2)]), named("{name}-gem")] {
    expect trial(owner, body).status() == 200 and queue(owner, body).status() == 201
  }

  expect owner.get("/stones/{past}").status() == 200
  Customer { people: [owner], leavers: [(spare, spare.new_request("POST", "/logout", ""))] }
}

test "each route keeps trainees apart" with scenarios {
  set_time_limit(5m)

  // An angle is nobody's, though the test may take one for an id if another's stone has that
  // `light`.
  access_test.run(with_server, set_up_customer, [
    :shared_reply("GET /standings/:week"),
    :shared_input("PUT /designs/:name*", "angle"),
  ])
}

// This sends thousands of generated requests, and fails if one breaks a rule in state.stet, causes
// a panic or gets a 500.
test "no sequence of requests breaks a rule" (seed: request_search.Seed) with scenarios {
  set_time_limit(3m)
  request_search.run(with_server, seed, set_up_customer)
}

test "nobody else can tell what a trainee has designed" with scenarios {
  set_time_limit(5m)
  two_worlds.run(with_server, worlds => {
    (ann, bo) = (trainee("ann"), trainee("bo"))
    cut_to_cubes([ann, bo], 8_000)
    _ = worlds.secretly(owner: ann, outsiders: [bo, anonymous()], () => save(ann, "box", box))
    expect trial(bo, named("box")).status() == 404 and queue(bo, named("box")).status() == 404
  })
}

// Saves the design "one" under this many new keys, and returns the first reply.
fn use_keys(client: TestClient, count: Int) -> Reply {
  replies = List.filled_by(count, at => save(with_key(client, "key-{at}"), "one", box))
  expect replies.all(reply => reply.status() == 200)
  replies[0]
}

test "a trainee keeps 2,000 retry keys at most, each for a day" with scenarios {
  set_time_limit(3m)
  with_server(() => {
    (ann, bob) = (sign_up("ann"), trainee("bob"))
    first = use_keys(ann, 2_000)
    expect save(with_key(ann, "extra"), "two", box).status() == 429
    expect design_names(ann) == ["one"]

    repeated = save(with_key(ann, "key-0"), "one", box)
    expect repeated.status() == 200 and repeated.body == first.body
    expect save(ann, "two", box).status() == 200
    expect cut(with_key(bob, "extra"), 0, 0, 6_600).status() == 201

    move_clock(23h)
    wait(1m)
    expect save(with_key(ann, "extra"), "three", box).status() == 429
    wait(2h, jumps: 4)
    expect save(with_key(ann, "extra"), "three", box).status() == 200
  })
}

// Makes each write that a key covers, in an order in which they can all succeed.
fn keyed_writes(client: TestClient, order_id: Str) -> List<Reply> {
  [
    collect(with_key(client, "collect")),
    cut(with_key(client, "cut"), 0, 0, 6_600),
    inspect(with_key(client, "inspect"), 0, 0),
    queue(with_key(client, "queue"), steps(box)),
    start_order(with_key(client, "start"), order_id),
    cancel(with_key(client, "cancel"), order_id),
    save(with_key(client, "save"), "two", box),
    discard(with_key(client, "discard"), "one"),
  ]
}

test "no route, session, race or restart gets a trainee past the limit on keys" with scenarios {
  set_time_limit(3m)
  with_server(() => {
    ann = trainee("ann")
    order_id = inspect(ann, 90, 0).text_at("id")
    _ = use_keys(ann, 1_999)
    statuses = tasks.map_index(3, at => save(with_key(ann, "last-{at}"), "one", box).status())
    expect statuses.sorted() == [200, 429, 429]

    power_loss()
    start([])
    again = log_in("ann")
    before = (stored_rows("benches"), stored_rows("designs"))
    expect keyed_writes(again, order_id).all(reply => reply.status() == 429)
    expect (stored_rows("benches"), stored_rows("designs")) == before

    expect log_out(with_key(again, "out")).status() == 204
    expect with_key(ann, "leave").delete("/me").status() == 429
    leave(ann, "ann")
  })
}

test "a key covers each write to a stone or a design, but none to an account" with scenarios {
  with_server(() => {
    stranger = with_key(anonymous(), "join")
    expect join("ann", client: stranger).status() == 200
    expect refusal(join("ann", client: stranger)) == "409 taken"
    tokens = List.filled_by(2, _ => try_to_log_in("ann", stranger).text_at("token"))
    expect tokens[0] != tokens[1]

    ann = log_in("ann")
    expect collect(with_key(ann, "collect")).status() == 201
    expect save(ann, "one", box).status() == 200
    order_id = inspect(ann, 90, 0).text_at("id")
    first = keyed_writes(ann, order_id).map(reply => (reply.status(), reply.body))
    expect first.map(answer => answer.0) == [201, 201, 201, 201, 200, 204, 200, 204]
    rows = (stored_rows("benches"), stored_rows("designs"))
    expect keyed_writes(ann, order_id).map(reply => (reply.status(), reply.body)) == first
    expect (stored_rows("benches"), stored_rows("designs")) == rows

    (leaving, logging_out) = (with_key(ann, "leave"), with_key(log_in("ann"), "out"))
    for status in [204, 401] { expect log_out(logging_out).status() == status }
    for status in [204, 401] { expect leaving.delete("/me").status() == status }
  })
}
