// Saving designs by name, and which designs are valid.
import json
import tasks
import server/scenarios { anonymous, becomes_true, day, move_clock, power_loss, start, stored_rows }
import ../main { with_server }
import ./helpers {
  SentStep, box, collect, design_names, discard, leave, named, queue, queue_size, refusal_in_full,
  save, sign_up, small, step, steps, trainee, trial,
}

fn rings_of(repeats: [Int]) -> List<SentStep> { repeats.map(repeat => step(90, 0, 7_000, repeat)) }

test "designs need no stone, and are listed in ASCII order with each step's repeat" with scenarios {
  with_server(() => {
    ann = sign_up("ann")
    saved = save(ann, "a", small)
    expect saved.status() == 200 and saved.text_at("name") == "a"
    expect saved.json_at("steps") == json.encode([step(0, 0, 7_280, 1)][..] + small[1..])
    for name in ["aa", "z".repeat(40), "a0", "a-z", "10", "9", "-"] {
      expect save(ann, name, box).status() == 200
    }

    expect design_names(ann) == ["-", "10", "9", "a", "a-z", "a0", "aa", "z".repeat(40)]
    expect ann.get("/designs").json_at("designs.3") == saved.body
    for name in ["Small", "z".repeat(41), "a_b", "a%20b", "a%2Fb", "%C3%A9"] {
      expect save(ann, name, small).status() == 400
      expect discard(ann, name).status() == 404
    }

    expect discard(ann, "a").status() == 204 and discard(ann, "a").status() == 404
    expect design_names(ann).size == 7
  })
}

test "a trainee keeps 20 designs at most, and none once they've left" with scenarios {
  with_server(() => {
    (ann, bo) = (sign_up("ann"), sign_up("bo"))
    for at in 0..20 { expect save(ann, "gem-{at}", small).status() == 200 }
    expect refusal_in_full(save(ann, "gem-20", small))
      == "409 too_many_designs: You can keep 20 designs. Delete one first."
    overwritten = save(ann, "gem-0", box)
    expect overwritten.status() == 200
    expect ann.get("/designs").json_at("designs.0") == overwritten.body
    expect save(bo, "gem-20", small).status() == 200

    leave(ann, "ann")
    expect design_names(sign_up("ann")) == []
    expect becomes_true(1m, () => stored_rows("designs").size == 1)
  })
}

test "when two designs race for the last place, only one is kept" with scenarios {
  with_server(() => {
    ann = sign_up("ann")
    for at in 0..19 { expect save(ann, "gem-{at}", box).status() == 200 }
    statuses = simulate(only: [], () => tasks.map_index(2, at => save(ann, "{at}", box).status()))
    expect statuses.sorted() == [200, 409] and design_names(ann).size == 20
  })
}

test "a design is its owner's alone, and outlasts its week and a crash" with scenarios {
  with_server(() => {
    (ann, bob) = (trainee("ann"), trainee("bob"))
    expect save(ann, "small", small).status() == 200 and design_names(bob) == []
    hers = ann.get("/designs").body
    expect trial(bob, named("small")).status() == 404 and queue(bob, named("small")).status() == 404
    expect discard(bob, "small").status() == 404
    expect save(bob, "small", box).status() == 200 and ann.get("/designs").body == hers
    expect trial(bob, named("small")).int_at("cuts.size") == 8

    power_loss()
    move_clock(day * 7)
    start([])
    expect collect(ann).status() == 201
    orders = queue(ann, named("small")).json_at("orders")
    expect queue_size(ann) == 25

    // Changing or deleting it changes no order.
    expect save(ann, "small", box).status() == 200 and discard(ann, "small").status() == 204
    expect ann.get("/stones/current").json_at("queue") == orders
    expect trial(ann, named("small")).status() == 404
  })
}

test "an invalid design is refused, and changes nothing" with scenarios {
  with_server(() => {
    ann = trainee("ann")
    expect save(ann, "gem", small).status() == 200
    rows = stored_rows()
    for list in [[], rings_of([0]), rings_of([5]), [step(181, 0, 7_000)], rings_of([48, 32, 6])] {
      expect trial(ann, steps(list)).status() == 400 and queue(ann, steps(list)).status() == 400
      expect save(ann, "gem", list).status() == 400
    }

    both = json.object().put("steps", small).put("design", "gem").finish()
    for body in [both, `{}`, `{"replace":true}`, named("Gem"), `{"design":"gem","replace":1}`] {
      expect trial(ann, body).status() == 400 and queue(ann, body).status() == 400
    }

    expect stored_rows() == rows
    most = rings_of([48, 32, 4])
    expect trial(ann, steps(most)).status() == 200 and save(ann, "gem", most).status() == 200
  })
}

test "designs need a token" with scenarios {
  with_server(() => {
    stranger = anonymous()
    replies = [
      trial(stranger, steps(small)),
      queue(stranger, steps(small)),
      save(stranger, "small", small),
      stranger.get("/designs"),
      discard(stranger, "small"),
    ]
    expect replies.all(reply => reply.status() == 401)
  })
}
