// The appraisal, the standings that list it, and when those are final.
import sim
import tasks
import server/scenarios {
  Reply, TestClient, becomes_true, day, kill, move_clock, set_disk_fault, start, stored_rows, wait,
}
import ../main { with_server }
import ../samples
import ./helpers {
  WeekNumber, ann_at, collect, cut, final_names, inspect, leave, mondays, set_clock, sign_up,
  time_in, time_until, trainee,
}

// Follows `next` to the end of a list, with one item on each page.
fn pages_of_one(client: TestClient, path: Str, list: Str) -> List<Reply> {
  var pages = List<Reply>(), from = ""
  loop {
    page = client.get("{path}?limit=1&from={from.percent_encode()}")
    expect page.int_at("{list}.size") == 1
    pages.push(page)
    if not page.contains(`"next"`) { return pages }
    from = page.text_at("next")
  }
}

// Collects `early` before the week ends, on a disk that takes `delay` to save, while asking for the
// week's standings over and over. Returns the reply, and each list of names that was called final.
fn collect_at_the_last(
  client: TestClient,
  week: WeekNumber,
  early: Duration,
  delay: Duration,
) -> (Reply, List<List<Text>>) {
  set_disk_fault(:slow(delay))
  set_clock(time_in(week, day * 7 - early))
  outcome = tasks.all(
    () => collect(client.with_timeout(5m)),
    () => {
      replies = List.filled_by(20, _ => {
        wait(delay / 8 + 1ms)
        client.get("/standings/{mondays[week]}")
      })

      replies.filter_map(reply => final_names(reply))
    },
  )

  set_disk_fault(:ok)
  outcome
}

type Millis = Int where 0 <= it <= 3

table DiskSpeed | delay: Duration {
  quick         | 5ms
  slow          | 1s
  stalling      | 12s
}

type Earlier = nothing | bob_collected | bob_collected_and_left | clock_was_ahead

test "the same cuts earn the same price at the week's appraisal, and it stands" with scenarios {
  with_server(() => {
    (ann, bo) = (trainee("ann"), trainee("bo"))
    expect inspect(bo, 0, 0).status() == 201
    for side in 0..4 {
      expect cut(ann, 138, 24 * side, 6_700).status() == 201
      expect cut(bo, 138, 72 - 24 * side, 6_700).status() == 201
    }

    move_clock(day * 6 + 14h + 58m)
    wait(1m)
    expect not ann.get("/stones/2027-03-01").contains(`"appraisal"`)
    wait(1m)
    stone = ann.get("/stones/2027-03-01")
    expect stone.json_at("appraisal") == bo.get("/stones/2027-03-01").json_at("appraisal")
    expect stone.int_at("appraisal.price") > 0 and stone.int_at("flaws.size") == 16
    expect inspect(ann, 0, 0, "2027-03-01").contains("no_time")

    kill()
    move_clock(day * 7)
    start([])
    wait(5s)
    expect ann.get("/stones/2027-03-01").body == stone.body
  })
}

test "whatever fails as the week ends, the work is finished and then appraised" with scenarios {
  with_server(() => {
    ann = trainee("ann")
    expect cut(ann, 0, 0, 6_000).status() == 201
    planned_weight = ann.get("/stones/current").int_at("planned_estimate.weight_mg")
    simulate(() => {
      move_clock(day * 7)
      wait(3s)
    })

    wait(2m)  // A step that failed is tried again within a minute.
    expect ann.get("/stones/2027-03-01").int_at("appraisal.weight_mg") == planned_weight
  })
}

test "the standings list a week's prices from the highest, until a trainee leaves" with scenarios {
  with_server(() => {
    (ann, bo, cy) = (trainee("ann"), trainee("bo"), trainee("cy"))
    for order in samples.brilliant() {
      expect cut(bo, order.angle, order.index, order.depth).status() == 201
    }

    expect cut(cy, 0, 0, 9_000).status() == 201 and cut(cy, 180, 0, 9_000).status() == 201
    expect ann.get("/standings/current").int_at("standings.size") == 0
    move_clock(day * 7)
    wait(5s)

    first = ann.get("/standings/2027-03-01?limit=2")
    expect first.text_at("standings.0.trainee") == "bo"
      and first.text_at("standings.1.trainee") == "ann"
    second = ann.get("/standings/2027-03-01?from={first.text_at("next").percent_encode()}")
    expect second.text_at("standings.0.trainee") == "cy"
    expect bo.get("/appraisals").int_at("appraisals.size") == 1
    expect bo.get("/appraisals").json_at("appraisals.0.appraisal")
      == first.json_at("standings.0.appraisal")

    // Bo leaves with work in his queue.
    expect collect(bo).status() == 201 and inspect(bo, 0, 0).status() == 201
    leave(bo, "bo")
    expect ann.get("/standings/2027-03-01").text_at("standings.0.trainee") == "ann"
    expect becomes_true(
      1m,
      () => stored_rows("benches").size == 2 and stored_rows("results").size == 2,
    )
  })
}

test "past appraisals and tied standings are listed once each, a page at a time" with scenarios {
  with_server(() => {
    (ann, _, _) = (ann_at(), trainee("bob"), trainee("cyd"))
    set_clock("2027-03-08T10:00:00Z")
    expect collect(ann).status() == 201
    set_clock("2027-03-15T10:00:00Z")
    wait(5s)

    past = pages_of_one(ann, "/appraisals", "appraisals")
    expect past.map(page => page.text_at("appraisals.0.week")) == ["2027-03-08", "2027-03-01"]
    tied = pages_of_one(ann, "/standings/2027-03-01", "standings")
    expect tied.map(page => page.text_at("standings.0.trainee")).sorted() == ["ann", "bob", "cyd"]
    expect Set.of(tied.map(page => page.int_at("standings.0.appraisal.price"))).size == 1

    for path in ["/appraisals", "/standings/2027-03-01"] {
      expect [200, 0, 201].map(limit => ann.get("{path}?limit={limit}").status()) == [200, 400, 400]
    }
  })
}

test "a date that isn't a Monday has no standings" with scenarios {
  with_server(() => {
    expect sign_up("ann").get("/standings/2027-02-28").status() == 404
  })
}

test "standings that are still being appraised don't pass for final ones" with scenarios {
  with_server(() => {
    ann = trainee("ann")
    nobody_took_part = ann.get("/standings/2027-02-22").body
    move_clock(day * 7)
    early = ann.get("/standings/2027-03-01")
    expect early.int_at("standings.size") == 0 and early.body != nobody_took_part

    // The new week is open though nobody has a stone yet, and its stones don't hold up the last.
    expect ann.get("/standings/current").json_at("is_final") == "false"
    expect collect(ann).status() == 201
    wait(5s)
    expect ann.get("/standings/2027-03-01").json_at("is_final") == "true"
  })
}

test "whatever fails, the standings list everyone or say that they aren't final" with scenarios {
  with_server(() => {
    lab = ["ann", "bo", "cy"].map(name => trainee(name))
    replies = simulate(() => {
      kill()
      move_clock(day * 7)
      start([])
      tasks.map_index(lab.size, at => lab[at].get("/standings/2027-03-01"))
    })

    for reply in replies {
      if reply.end is :status(200) {
        expect reply.contains(`"is_final":false`) == (reply.int_at("standings.size") < lab.size)
      }
    }
  })
}

test "standings aren't final while the week's only stone is being saved" with scenarios {
  with_server(() => {
    sim.set_max_delay(0ms)
    ann = sign_up("ann")
    (reply, finals) = collect_at_the_last(ann, 0, 3ms, each(20ms, 8s))
    expect reply.status() == 201 and reply.text_at("week") == "2027-03-01"
    expect finals.all(names => names == ["ann"])

    wait(time_until("2027-03-08T00:00:30Z"))
    expect final_names(ann.get("/standings/2027-03-01")) == ["ann"]
  })
}

test "however late a stone is collected or saved, final standings list just the week's trainees" (
  early: Millis,
  disk: DiskSpeed,
  earlier: Earlier,
) with scenarios {
  set_time_limit(3m)
  with_server(() => {
    (ann, bob) = (sign_up("ann"), sign_up("bob"))
    if earlier is :clock_was_ahead {
      set_clock("2027-03-16T09:00:00Z")
      wait(5s)
    }

    set_clock("2027-03-14T10:00:00Z")
    wait(5s)
    if earlier is :bob_collected | :bob_collected_and_left { expect collect(bob).status() == 201 }
    if earlier is :bob_collected_and_left { leave(bob, "bob") }

    (reply, finals) = collect_at_the_last(ann, 1, 1ms * early, disk.delay)
    expect reply.status() == 201
    var trainees = List<Text>()
    if reply.text_at("week") == "2027-03-08" { trainees.push("ann") }
    if earlier is :bob_collected { trainees.push("bob") }
    expect finals.all(names => names.sorted() == trainees)

    wait(disk.delay + 5s)  // A save that began on the slow disk may still be under way.
    expect final_names(ann.get("/standings/2027-03-08"))?.sorted() == trainees
  })
}

test "whatever fails as the last stone is collected, final standings gain nobody" with scenarios {
  with_server(() => {
    ann = sign_up("ann")
    set_clock("2027-03-07T23:59:59.997Z")
    (_, replies) = simulate(() => {
      tasks.all(
        () => collect(ann),
        () => {
          [3ms, 1ms, 2s].map(pause => {
            wait(pause)
            ann.get("/standings/2027-03-01")
          })
        },
      )
    })

    wait(2m)  // A step that failed is tried again within a minute.
    has_stone = ann.get("/stones/2027-03-01").status() == 200
    posted = final_names(ann.get("/standings/2027-03-01"))
    expect posted == if has_stone { ["ann"] } else { [] }
    for reply in replies {
      if reply.end is :status(200) and final_names(reply) is some(names) { expect names == posted }
    }
  })
}
