// Which writes a retry key covers, and the limit on keys. That a batch or a start is safe to retry
// is tested with its other failures, in batches.tests and starts.tests.
import tasks
import server/scenarios {
  Reply, TestClient, anonymous, move_clock, power_loss, start, stored_rows, wait,
}
import ../main { with_server }
import ./helpers {
  box, cancel, collect, cut, design_names, discard, inspect, join, leave, log_in, log_out, queue,
  refusal, save, sign_up, start_order, steps, trainee, try_to_log_in, with_key,
}

fn inspect_once(client: TestClient, i: Int) -> Reply { inspect(with_key(client, "key-{i}"), 90, i) }

// Saves the design "one" under this many new keys, and returns the first reply.
fn use_keys(client: TestClient, count: Int) -> Reply {
  replies = List.filled_by(count, at => save(with_key(client, "key-{at}"), "one", box))
  expect replies.all(reply => reply.status() == 200)
  replies[0]
}

// Makes each write that a key covers, in an order in which they can all succeed.
fn keyed_writes(client: TestClient, order_id: Str) -> List<Reply> {
  [
    collect(with_key(client, "collect")),
    cut(with_key(client, "cut"), 0, 0, 6_600),
    inspect(with_key(client, "inspect"), 0, 0),
    queue(with_key(client, "queue"), steps(box)),
    start_order(with_key(client, "start"), order_id),
    cancel(with_key(client, "cancel"), order_id),
    save(with_key(client, "save"), "two", box),
    discard(with_key(client, "discard"), "one"),
  ]
}

test "a key covers each write to a stone or a design, but none to an account" with scenarios {
  with_server(() => {
    stranger = with_key(anonymous(), "join")
    expect join("ann", client: stranger).status() == 200
    expect refusal(join("ann", client: stranger)) == "409 taken"
    tokens = List.filled_by(2, _ => try_to_log_in("ann", stranger).text_at("token"))
    expect tokens[0] != tokens[1]

    ann = log_in("ann")
    expect collect(with_key(ann, "collect")).status() == 201
    expect save(ann, "one", box).status() == 200
    order_id = inspect(ann, 90, 0).text_at("id")
    first = keyed_writes(ann, order_id).map(reply => (reply.status(), reply.body))
    expect first.map(answer => answer.0) == [201, 201, 201, 201, 200, 204, 200, 204]
    rows = (stored_rows("benches"), stored_rows("designs"))
    expect keyed_writes(ann, order_id).map(reply => (reply.status(), reply.body)) == first
    expect (stored_rows("benches"), stored_rows("designs")) == rows

    (leaving, logging_out) = (with_key(ann, "leave"), with_key(log_in("ann"), "out"))
    for status in [204, 401] { expect log_out(logging_out).status() == status }
    for status in [204, 401] { expect leaving.delete("/me").status() == status }
  })
}

// This runs many times, with a crash, a power loss, a full disk or a failed sync at each write.
test "whatever fails, an accepted order is kept and a retry doesn't place it twice" with scenarios {
  with_server(() => {
    ann = trainee("ann")
    replies = simulate(() => tasks.map_index(2, i => inspect_once(ann, i)))
    saved = ann.get("/stones/current")
    for reply in replies {
      if reply.end is :status(201) { expect saved.contains(reply.text_at("id")) }
    }

    for i in 0..2 { expect inspect_once(ann, i).status() == 201 }
    expect ann.get("/stones/current").int_at("queue.size") == 2
  })
}

test "a trainee keeps 2,000 retry keys at most, each for a day" with scenarios {
  set_time_limit(3m)
  with_server(() => {
    (ann, bob) = (sign_up("ann"), trainee("bob"))
    first = use_keys(ann, 2_000)
    expect save(with_key(ann, "extra"), "two", box).status() == 429
    expect design_names(ann) == ["one"]

    repeated = save(with_key(ann, "key-0"), "one", box)
    expect repeated.status() == 200 and repeated.body == first.body
    expect save(ann, "two", box).status() == 200
    expect cut(with_key(bob, "extra"), 0, 0, 6_600).status() == 201

    move_clock(23h)
    wait(1m)
    expect save(with_key(ann, "extra"), "three", box).status() == 429
    wait(2h, jumps: 4)
    expect save(with_key(ann, "extra"), "three", box).status() == 200
  })
}

test "no route, session, race or restart gets a trainee past the limit on keys" with scenarios {
  set_time_limit(3m)
  with_server(() => {
    ann = trainee("ann")
    order_id = inspect(ann, 90, 0).text_at("id")
    _ = use_keys(ann, 1_999)
    statuses = tasks.map_index(3, at => save(with_key(ann, "last-{at}"), "one", box).status())
    expect statuses.sorted() == [200, 429, 429]

    power_loss()
    start([])
    again = log_in("ann")
    before = (stored_rows("benches"), stored_rows("designs"))
    expect keyed_writes(again, order_id).all(reply => reply.status() == 429)
    expect (stored_rows("benches"), stored_rows("designs")) == before

    expect log_out(with_key(again, "out")).status() == 204
    expect with_key(ann, "leave").delete("/me").status() == 429
    leave(ann, "ann")
  })
}
