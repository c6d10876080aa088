// What the scenes share: one helper for each thing that a trainee can do, and ways to read the
// replies and set the clock. A helper that only one subject needs is at the top of that subject's
// file.
import json { Json }
import sim
import time
import server/scenarios { Reply, TestClient, anonymous, as_user, checkpoint, move_clock, wait }
import ../lap
import ../samples

// ---- Accounts ----

// The form for joining or logging in. A password is its owner's name and the word "password".
pub fn login_form(name: Str, password_of: Str? = none) -> Text {
  "name={name.percent_encode()}&password={(password_of else name).percent_encode()}+password"
}

pub fn join(name: Str, code: Str? = none, client: TestClient = anonymous()) -> Reply {
  form = login_form(name)
  client.post("/join", if code is some(sent) { "{form}&code={sent}" } else { form }, :form)
}

pub fn sign_up(name: Str) -> TestClient { as_user(name).with_login(join(name)) }

pub fn try_to_log_in(name: Str, client: TestClient = anonymous()) -> Reply {
  client.post("/login", login_form(name), :form)
}

pub fn log_in(name: Str) -> TestClient { as_user(name).with_login(try_to_log_in(name)) }

pub fn log_out(client: TestClient) -> Reply { client.post("/logout", "") }

pub fn try_to_leave(client: TestClient, name: Str) -> Reply {
  client.call("DELETE", "/me", json.object().put("password", "{name} password").finish())
}

pub fn leave(client: TestClient, name: Str) { expect try_to_leave(client, name).status() == 204 }

pub fn rejoined(client: TestClient, name: Str) -> TestClient {
  leave(client, name)
  sign_up(name)
}

pub fn with_key(client: TestClient, key: Str) -> TestClient {
  client.with_header("idempotency-key", key)
}

// ---- Stones and orders ----

pub fn collect(client: TestClient) -> Reply { client.post("/stones", "") }

// Signs up, and collects this week's stone.
pub fn trainee(name: Str) -> TestClient {
  client = sign_up(name)
  expect collect(client).status() == 201
  client
}

// Requests take a little time, so a scene sets the clock again for each one that's timed exactly.
pub fn ann_at(moment: Str = "2027-03-01T10:00:00Z") -> TestClient {
  sim.set_max_delay(0ms)
  ann = trainee("ann")
  set_clock(moment)
  ann
}

pub fn cut(client: TestClient, angle: Int, index: Int, depth: Int, week: Str = "current") -> Reply {
  body = json.object().put("angle", angle).put("index", index).put("depth", depth).finish()
  client.post("/stones/{week}/cuts", body)
}

pub fn inspect(client: TestClient, angle: Int, index: Int, week: Str = "current") -> Reply {
  body = json.object().put("angle", angle).put("index", index).finish()
  client.post("/stones/{week}/inspections", body)
}

pub fn cancel(client: TestClient, id: Str) -> Reply { client.delete("/stones/current/orders/{id}") }

pub fn start_order(client: TestClient, id: Str, week: Str = "current") -> Reply {
  client.post("/stones/{week}/orders/{id}/start", "")
}

pub fn cut_to_cubes(clients: [TestClient], depth: lap.Depth) {
  for client in clients {
    for side in samples.cube(depth) {
      expect cut(client, side.angle, side.index, side.depth).status() == 201
    }
  }

  move_clock(12h)
  wait(5s)
}

// ---- Designs ----

// Unlike the server's own type, this can hold a step that's invalid.
pub data SentStep is Json { angle: Int, index: Int, depth: Int, repeat: Int? }

pub fn step(angle: Int, index: Int, depth: Int, repeat: Int? = none) -> SentStep {
  SentStep { angle, index, depth, repeat }
}

pub fn steps(list: [SentStep]) -> Text { json.object().put("steps", list).finish() }

pub fn replacing(list: [SentStep]) -> Text {
  json.object().put("steps", list).put("replace", true).finish()
}

pub fn named(design: Str) -> Text { json.object().put("design", design).finish() }

// This lies inside every rough, so its numbers don't depend on the week.
pub const small: List<SentStep> = [
  step(0, 0, 7_280),
  step(138, 0, 7_360, 8),
  step(35, 0, 6_080, 8),
  step(90, 0, 5_200, 8),
]

// A box. Its top is cut three times, but only the first of those removes anything.
pub const box: List<SentStep> = [
  step(90, 90, 7_000, 4),
  step(0, 0, 7_000, 2),
  step(180, 0, 7_000),
  step(0, 0, 6_000),
]

pub fn queue(client: TestClient, body: Str, week: Str = "current") -> Reply {
  client.post("/stones/{week}/batches", body)
}

pub fn trial(client: TestClient, body: Str, week: Str = "current") -> Reply {
  client.post("/stones/{week}/trials", body)
}

pub fn save(client: TestClient, name: Str, list: [SentStep]) -> Reply {
  client.put("/designs/{name}", steps(list))
}

pub fn discard(client: TestClient, name: Str) -> Reply { client.delete("/designs/{name}") }

// ---- Reading replies ----

pub fn refusal(reply: Reply) -> Text { "{reply.status()} {reply.text_at("error")}" }

pub fn refusal_in_full(reply: Reply) -> Text { "{refusal(reply)}: {reply.text_at("message")}" }

// The angle, index and depth of the cut at this path.
pub fn cut_at(reply: Reply, path: Str) -> (Int, Int, Int) {
  (reply.int_at("{path}.angle"), reply.int_at("{path}.index"), reply.int_at("{path}.depth"))
}

// The id of each order in a list, and its time to the second, since a request may reach the store a
// millisecond after it's sent. A time on the first Monday is written as "13:00".
pub fn timetable(reply: Reply, list: Str = "queue", field: Str = "due_at") -> List<(Text, Text)> {
  List.filled_by(reply.int_at("{list}.size"), at => {
    moment = reply.text_at("{list}.{at}.{field}")
    clock = moment[..19].trim_prefix("2027-03-01T").trim_suffix(":00")
    (reply.text_at("{list}.{at}.id"), copy clock)
  })
}

pub fn queued_ids(client: TestClient) -> List<Text> {
  timetable(client.get("/stones/current")).map(((id, _)) => id)
}

pub fn queue_size(client: TestClient) -> Int { client.get("/stones/current").int_at("queue.size") }

// The places in a trial's list of the cuts that are skipped.
pub fn skipped_in(tried: Reply) -> List<Int> {
  List
    .filled_by(tried.int_at("cuts.size"), at => at)
    .filter(at => tried.json_at("cuts.{at}.is_skipped") == "true")
}

pub fn design_names(client: TestClient) -> List<Text> {
  listed = client.get("/designs")
  List.filled_by(listed.int_at("designs.size"), at => listed.text_at("designs.{at}.name"))
}

// The names in a reply's standings, or none if they aren't final.
pub fn final_names(reply: Reply) -> List<Text>? {
  if reply.json_at("is_final") == "false" { return none }
  List.filled_by(reply.int_at("standings.size"), at => reply.text_at("standings.{at}.trainee"))
}

// ---- The clock ----

pub fn set_clock(to: Str) { move_clock(time_until(to)) }

pub fn time_until(moment: Str) -> Duration {
  (time.parse(moment) else panic("it's a time")) - Moment.from_ms(checkpoint().at)
}

pub const mondays = ["2027-03-01", "2027-03-08", "2027-03-15"]

pub type WeekNumber = Int where 0 <= it < mondays.size

pub fn time_in(week: WeekNumber, since_monday: Duration) -> Text {
  "{(time.parse("{mondays[week]}T00:00:00Z") else panic("it's a time")) + since_monday}"
}
