// A week that has been closed stays closed, whatever the clock does.
import server/scenarios {
  becomes_true, day, kill, power_loss, send_sigterm, start, stored_rows, wait,
}
import ../main { main_with_rough, with_server }
import ./helpers {
  WeekNumber, collect, cut, final_names, mondays, refusal, refusal_in_full, rejoined, set_clock,
  sign_up, start_order, time_in, trainee,
}

// Lets the first week end, and waits until 00:00:30.
fn pass_midnight() {
  set_clock("2027-03-08T00:00:00Z")
  wait(30s)
}

fn restart_at(moment: Str) {
  send_sigterm()
  set_clock(moment)
  start([])
}

const regulars = ["ann", "bob", "cyd"]

type Regular = Int where 0 <= it < regulars.size

// A trainee comes for a stone, with the clock set to the start or the end of one of those weeks.
data Visit { week: WeekNumber, is_late: Bool, who: Regular, rejoins: Bool, loses_power: Bool }

test "each refusal at the end of a week gives its own reason" with scenarios {
  with_server(() => {
    set_clock("2027-03-07T19:00:00Z")
    ann = trainee("ann")
    expect cut(ann, 0, 0, 7_000).status() == 201
    second = cut(ann, 180, 0, 7_000).text_at("id")

    set_clock("2027-03-07T20:30:00Z")
    expect refusal_in_full(cut(ann, 90, 0, 7_000))
      == "409 no_time: That wouldn't be finished before the appraisal."
    expect refusal_in_full(start_order(ann, second))
      == "409 no_time: Starting over would take your queue past the appraisal."
    expect refusal_in_full(collect(ann))
      == "409 already_collected: You already have this week's stone."
    again = rejoined(ann, "ann")
    expect refusal_in_full(collect(again))
      == "409 already_collected: This name has already had this week's stone."

    pass_midnight()
    set_clock("2027-03-07T23:50:00Z")
    expect refusal_in_full(collect(again)) == "409 no_time: This week has already been closed."
  })
}

test "a closed week stays closed when the clock is set back, even across a crash" with scenarios {
  with_server(() => {
    set_clock("2027-03-07T10:00:00Z")
    (bob, dee) = (trainee("bob"), rejoined(trainee("dee"), "dee"))
    pass_midnight()
    posted = bob.get("/standings/2027-03-01")
    expect final_names(posted) == ["bob"]

    set_clock("2027-03-07T23:50:00Z")
    cyd = sign_up("cyd")
    wait(5s)  // The attendant saves the time.
    for _ in 0..2 {
      rows = stored_rows()
      expect refusal(collect(dee)) == "409 no_time" and refusal(collect(cyd)) == "409 no_time"
      expect refusal(collect(bob)) == "409 already_collected"
      expect dee.get("/stones/2027-03-01").status() == 404 and stored_rows() == rows
      expect bob.get("/standings/2027-03-01").body == posted.body
      power_loss()
      start([])
    }

    set_clock("2027-03-08T00:01:00Z")
    expect bob.get("/standings/2027-03-01").body == posted.body
    for client in [bob, cyd, dee] { expect collect(client).status() == 201 }
  })
}

test "a closed week stays closed though all of its trainees have left" with scenarios {
  with_server(() => {
    set_clock("2027-03-07T10:00:00Z")
    dee = rejoined(trainee("dee"), "dee")
    pass_midnight()
    expect final_names(dee.get("/standings/2027-03-01")) == []

    restart_at("2027-03-07T23:50:00Z")
    expect refusal(collect(dee)) == "409 no_time"
  })
}

test "a clock that's set ahead leaves the running week closed, but not an empty one"
    with scenarios {
  with_server(() => {
    (ann, bob) = (trainee("ann"), sign_up("bob"))
    restart_at("2027-03-16T09:00:00Z")
    expect becomes_true(5s, () => ann.get("/stones/2027-03-01").contains(`"appraisal"`))
    expect becomes_true(5s, () => final_names(ann.get("/standings/2027-03-08")) == [])

    restart_at("2027-03-02T09:00:00Z")
    expect refusal(collect(bob)) == "409 no_time"
    expect final_names(ann.get("/standings/2027-03-08")) is none

    set_clock("2027-03-08T09:00:00Z")
    expect collect(ann).status() == 201 and collect(bob).status() == 201
  })
}

test "whatever the clock does, a name gets one stone a week, and final standings gain nobody" (
  visits: [Visit; 8],
) with scenarios {
  set_time_limit(3m)
  with_server(() => {
    var lab = regulars.map(name => sign_up(name))

    // By week: the names that have collected, the accounts that have a stone, and whether it ended.
    var served = [Set<Int>(); 3], holders = [Set<Int>(); 3], has_ended = [false; 3]
    for visit in visits {
      Visit { week, is_late, who, rejoins, loses_power } = visit
      if loses_power { power_loss() }
      set_clock(time_in(week, if is_late { day * 7 - 10m } else { 30s }))
      if loses_power { start([]) }
      wait(5s)
      for past in 0..week { has_ended[past] = not served[past].is_empty() }

      if rejoins {
        lab[who] = rejoined(lab[who], regulars[who])
        for edit accounts in holders { _ = accounts.swap_remove(who) }
      }

      reply = collect(lab[who])
      if has_ended[week] and not holders[week].has(who) {
        expect refusal(reply) == "409 no_time"
      } else if served[week].add(who) {
        expect reply.status() == 201 and reply.text_at("week") == mondays[week]
        holders[week].add(who)
      } else {
        expect refusal(reply) == "409 already_collected"
      }

      for at, monday in mondays {
        listed = final_names(lab[who].get("/standings/{monday}")).map(names => names.sorted())
        expected = holders[at].keys().sorted().map(holder => copy regulars[holder])
        expect listed == if has_ended[at] or at < week { some(expected) } else { none }
      }
    }
  })
}

test "whatever fails as a week is closed, setting the clock back earns no stone" with scenarios {
  with_server(() => {
    (bob, dee, cyd) = (trainee("bob"), rejoined(trainee("dee"), "dee"), sign_up("cyd"))
    simulate(() => {
      set_clock("2027-03-08T00:00:00Z")
      wait(3s)
      kill()
      set_clock("2027-03-07T23:50:00Z")
      start([])
    })

    is_closed = bob.get("/stones/2027-03-01").contains(`"appraisal"`)
      or stored_rows("receipts").size < 2
      or final_names(bob.get("/standings/2027-03-01")) is not none
    if is_closed {
      expect refusal(collect(dee)) == "409 no_time" and refusal(collect(cyd)) == "409 no_time"
    } else {
      expect refusal(collect(dee)) == "409 already_collected" and collect(cyd).status() == 201
    }
  })
}

test "a week that an earlier release had closed is closed from the first request" with scenarios {
  // A rough is all that's left of a week whose trainees have left and been forgotten.
  scenarios.run(main_with_rough, settings: ["ROUGH=clear"], () => {
    dee = sign_up("dee")
    expect refusal(collect(dee)) == "409 no_time"
    expect final_names(dee.get("/standings/2027-03-01")) == []
  })
}
