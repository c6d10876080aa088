// A scene runs the real server on a simulated network, disk and clock. Each begins on Monday
// 2027-03-01, just after 09:00 UTC.
//
// The scenes are in scenes/, with a file for each subject. This file has the ways to start the
// server, and the two searches that go through every route.
import server/access_test { Customer }
import server/request_search
import server/rules
import server/scenarios {
  Reply, TestClient, anonymous, as_user, day, kill, move_clock, start, wait,
}
import ./flaws { Flaw, Kind }
import ./lap { Coordinate, Point }
import ./samples
import ./scenes/helpers {
  box, cancel, collect, cut, discard, inspect, leave, log_in, login_form, named, queue, save,
  sign_up, start_order, step, steps, trial,
}
import ./stone { Stone }
import ./weeks

pub fn with_server(scenario: fn()) { scenarios.run(main, scenario) }

// Leaves it to the scene to start the server, which will keep its data in the folder "lab".
pub fn before_first_start(scenario: fn()) {
  scenarios.run(main, autostart: false, settings: ["DATA=lab"], scenario)
}

// Runs the real server, after saving the week's rough that the setting ROUGH names.
pub fn main_with_rough() -> u8 {
  if Env.get("ROUGH") is some(name) {
    save_rough(flaws_named(name)) catch _ { return 1 }
  }

  main()
}

pub fn collect_from(client: TestClient, rough_name: Str) -> Reply {
  kill()
  start(["ROUGH={rough_name}"])
  collect(client)
}

fn save_rough(flaws: [Flaw]) {
  planted = rough.Rough(samples.cut_from(Stone {}, samples.cube(5_000)), flaws)
  with saved_state.Store = database.open() {
    database.change(rules.no_caller(), (state, tx) => {
      state.add_rough(weeks.containing(tx.now), planted)
    })
  }
}

fn flaws_named(name: Str) -> List<Flaw> {
  match name {
    "flawed" => copy flawed[..]
    "clear" => [top_flaw, side_flaw]
    "inside_small" => two_on_top_and_the_rest_at(-2_000)
    "outside_small" => two_on_top_and_the_rest_at(-4_500)
    else => panic("there's no such rough")
  }
}

fn flaw(kind: Kind, x: Coordinate, y: Coordinate, z: Coordinate) -> Flaw {
  Flaw { kind, at: Point { x, y, z } }
}

// In scenes/privacy.tests, Ann sees the first through the loupe, and the second beneath a new face.
const top_flaw = flaw(:cloud, 0, 0, 3_000)
const side_flaw = flaw(:crystal, 3_500, 0, 0)

// The others are one that she grinds away, one just too deep to see, one that her queue will
// uncover, one that it will grind away, and one that her canceled inspection would have found.
const flawed = [
  flaw(:feather, 4_500, 0, 0),
  top_flaw,
  flaw(:feather, 2_900, 0, 0),
  flaw(:pinpoint, 0, 0, -3_500),
  side_flaw,
  flaw(:crystal, 0, 0, -4_500),
  flaw(:cloud, -3_000, 0, 0),
]

// Four of each kind, of which an inspection from above finds a feather and a pinpoint.
fn two_on_top_and_the_rest_at(z: Coordinate) -> List<Flaw> {
  var all = List.filled_by(16, at => flaw(Kind.all[at % 4], 10 * at, 0, z))
  all[0] = flaw(:pinpoint, 0, 0, 4_000)
  all[3] = flaw(:feather, 0, 0, 2_500)
  all
}

// A trainee who has one stone that's been appraised, and one on the bench.
fn set_up_customer(name: Str) -> Customer {
  past = collect(sign_up(name)).text_at("week")
  move_clock(day * 7)
  wait(3s)

  // This shows the tests how to delete an account from a session that's a week old.
  twin = anonymous().post("/join", login_form("{name}2", password_of: name), :form)
  leave(as_user("{name}2").with_login(twin), name)

  (owner, spare) = (log_in(name), log_in(name))
  expect owner.get("/standings/{past}").contains(name)
  expect collect(owner).status() == 201
  expect cut(owner, 0, 0, 6_000).status() == 201
  canceled = inspect(owner, 90, 0).text_at("id")
  expect start_order(owner, canceled).status() == 200
  expect cancel(owner, canceled).status() == 204
  for design in ["{name}-gem", "{name}-spare"] { expect save(owner, design, box).status() == 200 }
  expect discard(owner, "{name}-spare").status() == 204
  for body in [steps([step(90, 0, 6_000, 2)]), named("{name}-gem")] {
    expect trial(owner, body).status() == 200 and queue(owner, body).status() == 201
  }

  expect owner.get("/stones/{past}").status() == 200
  Customer { people: [owner], leavers: [(spare, spare.new_request("POST", "/logout", ""))] }
}

test "each route keeps trainees apart" with scenarios {
  set_time_limit(5m)

  // An angle is nobody's, though the test may take one for an id if another's stone has that
  // `light`.
  access_test.run(with_server, set_up_customer, [
    :shared_reply("GET /standings/:week"),
    :shared_input("PUT /designs/:name*", "angle"),
  ])
}

// This sends thousands of generated requests, and fails if one breaks a rule in state.stet, causes
// a panic or gets a 500.
test "no sequence of requests breaks a rule" (seed: request_search.Seed) with scenarios {
  set_time_limit(3m)
  request_search.run(with_server, seed, set_up_customer)
}
