// Collecting a stone. A name gets one a week, whatever becomes of its account.
import tasks
import server/scenarios {
  becomes_true, day, kill, move_clock, power_loss, start, stored_rows, wait,
}
import ../main { with_server }
import ./helpers { collect, leave, log_in, refusal, set_clock, sign_up, trainee, try_to_leave }

// Five different names, each spelled in two ways.
const spellings = [
  ["ann", "zoé", "voß", "voss", "\u{6cc}\u{200c}\u{646}"],
  ["ANN", "ZOE\u{301}", "VOẞ", "Voss", "\u{6cc}\u{646}"],
]

type Spelling = Int where 0 <= it < 2

type Event = all_collect | all_rejoin(Spelling) | power_cut | three_days_pass

test "a trainee gets one stone a week, even across a crash" with scenarios {
  with_server(() => {
    ann = sign_up("ann")
    expect collect(ann).text_at("appraisal_at") == "2027-03-08T00:00:00.000Z"

    kill()
    start([])
    expect collect(ann).status() == 409

    move_clock(day * 7)
    expect collect(ann).text_at("week") == "2027-03-08"
  })
}

test "trainees get the same rough in one week, and a new one in the next" with scenarios {
  with_server(() => {
    (ann, bo) = (trainee("ann"), sign_up("bo"))
    expect bo.get("/stones/current").status() == 404

    move_clock(day * 3)
    expect collect(bo).status() == 201
    first = ann.get("/stones/current")
    expect bo.get("/stones/2027-03-01").body == first.body

    move_clock(day * 4)
    expect collect(ann).status() == 201
    expect ann.get("/stones/current").int_at("estimate.weight_mg")
      != first.int_at("estimate.weight_mg")
    expect ann.get("/stones/{each("2027-03-02", "9999-12-27", "soon")}").status() == 404
  })
}

test "when two requests collect a stone at once, only one succeeds" with scenarios {
  with_server(() => {
    ann = sign_up("ann")
    statuses = simulate(only: [], () => tasks.map_index(2, _ => collect(ann).status()))
    expect statuses.sorted() == [201, 409]
  })
}

test "leaving and rejoining doesn't earn a second stone" with scenarios {
  with_server(() => {
    leave(trainee("ann"), "ann")
    ann = sign_up("Ann")
    expect refusal(collect(ann)) == "409 already_collected"
    expect ann.get("/stones/current").status() == 404
    expect ann.get("/appraisals").int_at("appraisals.size") == 0

    kill()
    start([])
    expect refusal(collect(ann)) == "409 already_collected"
    set_clock("2027-03-07T23:59:00Z")
    wait(5s)
    expect refusal(collect(ann)) == "409 already_collected"

    set_clock("2027-03-08T00:00:00Z")
    expect collect(ann).status() == 201
    wait(5s)
    past = ann.get("/standings/2027-03-01")
    expect past.json_at("is_final") == "true" and past.int_at("standings.size") == 0
  })
}

test "leaving before collecting doesn't use up the week's stone" with scenarios {
  with_server(() => {
    leave(sign_up("ann"), "ann")
    ann = trainee("ann")
    move_clock(day * 7)
    leave(ann, "ann")
    expect collect(sign_up("ann")).status() == 201
  })
}

test "all that's kept of a trainee who left is a receipt, until the week ends" with scenarios {
  with_server(() => {
    leave(trainee("annabel"), "annabel")
    wait(1m)
    kept = stored_rows().filter(row => "{row.key} {row.value}".contains("annabel"))
    expect kept.map(row => row.table) == ["receipts"] and stored_rows("benches").is_empty()

    move_clock(day * 7)
    expect becomes_true(1m, () => stored_rows("receipts").is_empty())
  })
}

test "whatever fails, collecting while leaving and rejoining earns one stone" with scenarios {
  with_server(() => {
    ann = sign_up("ann")
    (first, _) = simulate(() => tasks.all(() => collect(ann), () => ann.delete("/me")))
    _ = try_to_leave(ann, "ann")  // A fault may have stopped it.
    second = collect(sign_up("ann"))
    if first.end is :status(201) { expect refusal(second) == "409 already_collected" }
    if first.end is :status(400..=499) { expect second.status() == 201 }
  })
}

test "whatever becomes of its account, a name gets exactly one stone a week" (events: [Event; 10])
    with scenarios {
  set_time_limit(3m)
  with_server(() => {
    var lab = spellings[0]
    for name in lab { _ = sign_up(name) }

    var days = 0, weeks_served = Set<Int>()
    for event in events {
      match event {
        :all_collect => {
          expected = if weeks_served.add(days / 7) { 201 } else { 409 }
          for name in lab { expect collect(log_in(name)).status() == expected }
        }
        :all_rejoin(spelling) => {
          for name in lab { leave(log_in(name), name) }
          lab = spellings[spelling]
          for name in lab { _ = sign_up(name) }
        }
        :power_cut => {
          power_loss()
          start([])
        }
        :three_days_pass => {
          move_clock(day * 3)
          wait(3s)
          days += 3
        }
      }
    }
  })
}
