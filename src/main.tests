// These tests run the real server on a simulated network, disk and clock. Each begins on Monday
// 2027-03-01, just after 09:00 UTC.
import tasks
import server/access_test { Customer }
import server/request_search
import server/scenarios {
  Reply, TestClient, anonymous, as_user, day, kill, move_clock, start, wait,
}

fn with_server(scenario: fn()) { scenarios.run(main, scenario) }

fn sign_up(name: Str) -> TestClient {
  as_user(name).with_login(anonymous().post("/join", "name={name}&password={name}+password", :form))
}

fn log_in(name: Str) -> TestClient {
  as_user(name)
    .with_login(anonymous().post("/login", "name={name}&password={name}+password", :form))
}

// Signs up, and collects this week's stone.
fn trainee(name: Str) -> TestClient {
  client = sign_up(name)
  expect client.post("/stones", "").status() == 201
  client
}

test "a trainee gets one stone a week, even across a crash" with scenarios {
  with_server(() => {
    ann = sign_up("ann")
    expect ann.post("/stones", "").text_at("appraisal_at") == "2027-03-08T00:00:00.000Z"

    kill()
    start([])
    expect ann.post("/stones", "").status() == 409

    move_clock(day * 7)
    expect ann.post("/stones", "").text_at("week") == "2027-03-08"
  })
}

test "when two requests collect a stone at once, only one succeeds" with scenarios {
  with_server(() => {
    ann = sign_up("ann")
    statuses = simulate(only: [], () => tasks.map_index(2, _ => ann.post("/stones", "").status()))
    expect statuses.sorted() == [201, 409]
  })
}

test "trainees get the same rough in one week, and a new one in the next" with scenarios {
  with_server(() => {
    (ann, bo) = (trainee("ann"), sign_up("bo"))
    expect bo.get("/stones/current").status() == 404

    move_clock(day * 3)
    expect bo.post("/stones", "").status() == 201
    first = ann.get("/stones/current")
    expect bo.get("/stones/2027-03-01").body == first.body

    move_clock(day * 4)
    expect ann.post("/stones", "").status() == 201
    expect ann.get("/stones/current").int_at("estimate.weight_mg")
      != first.int_at("estimate.weight_mg")
    expect ann.get("/stones/{each("2027-03-02", "9999-12-27", "soon")}").status() == 404
  })
}

fn set_up_customer(name: Str) -> Customer {
  (owner, spare) = (trainee(name), log_in(name))
  expect owner.get("/stones/2027-03-01").status() == 200
  Customer { people: [owner], leavers: [(spare, spare.new_request("POST", "/logout", ""))] }
}

test "each route keeps trainees apart" with scenarios {
  set_time_limit(5m)
  access_test.run(with_server, set_up_customer)
}

// This sends thousands of generated requests, and fails if one breaks a rule in state.stet, causes
// a panic or gets a 500.
test "no sequence of requests breaks a rule" (seed: request_search.Seed) with scenarios {
  request_search.run(with_server, seed, set_up_customer)
}

test "an old session needs the password to delete the account" with scenarios {
  with_server(() => {
    ann = sign_up("ann")
    wait(day)
    expect ann.delete("/me").status() == 403
    expect ann.call("DELETE", "/me", `{"password":"ann password"}`).status() == 204
  })
}
