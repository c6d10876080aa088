// These tests break each rule in `State.rules` on purpose. The routes never do, so nothing else
// would notice if a rule were weakened or removed. Each names the rule that should stop it.
import error
import settings
import time
import server/members
import ./bench { Work }
import ./design { Step }
import ./discovery { Inspection }
import ./lap { Cut }
import ./samples { seeded_rough }
import ./weeks
import ./workshop

with settings.Given = settings.give<roster.Roster?>(none)

const week = time.Date { year: 2027, month: 3, day: 1 }
const next_week = time.Date { ..week, day: 8 }

// Returns the first rule that this edit breaks, or none if it's allowed. The edit is given the id
// of the user who makes it.
fn rule_broken(take tx: Tx, make_edit: fn(edit State, Str), before: State = lab()) -> Text? {
  var after = copy before
  make_edit(edit after, tx.user_id)
  saved_state.run_rules(before, after, edit tx)
  tx.broken_rule.map(rule => "{rule}")
}

// A State in which Ann has this bench, a receipt and a design.
fn lab(anns: Bench = new_bench()) -> State {
  var state = State {}
  state.add_rough(week, the_rough())
  collect(edit state, "ann", "ann")
  put_with_result(edit state, anns)
  add_design(edit state, "ann", "flat")
  state
}

// A change for this user, as the week ends unless another time is given.
fn by(user_id: Str, now: Moment = weeks.end_of(week)) -> Tx { saved_state.fake_tx(user_id, now) }

// A change by a new account with this name.
fn newcomer(name: Str, now: Moment = week.start_of_day()) -> Tx {
  var joining = by("", now)
  member = members.add_account(edit joining, name, members.no_password(), database)
  var tx = by(member.id, now)
  tx.members = joining.members
  tx
}

fn the_rough() -> Rough { seeded_rough(1, 2) }

fn new_bench() -> Bench { Bench(the_rough(), weeks.end_of(week)) }

// This work was ordered as the week began, and has been finished.
fn worked_bench(work: Work) -> Bench {
  var worked = new_bench()
  due_at = worked.place(Order { id: "a", work, placed_at: week.start_of_day() })
  worked.work_until(due_at, the_rough())
  worked
}

fn appraised_bench() -> Bench {
  var appraised = new_bench()
  appraised.appraise_if_due(weeks.end_of(week), the_rough())
  appraised
}

fn put_bench(edit state: State, trainee: Str, bench: Bench = new_bench()) {
  state.benches.put((trainee, week), Private(trainee, bench))
}

fn collect(edit state: State, trainee: Str, name: Str) {
  put_bench(edit state, trainee)
  state.receipts.put((names.key_of(name), week), ())
}

// Saves Ann's bench, and posts its appraisal if it has one.
fn put_with_result(edit state: State, bench: Bench) {
  put_bench(edit state, "ann", bench)
  if bench.appraisal is some(appraisal) {
    state.results.put(("ann", week), appraisal.valuation)
    state.close(week)
  } else {
    state.results.remove(("ann", week))
  }
}

fn add_design(edit state: State, trainee: Str, name: Str, owner: Str? = none) {
  flat_top = Design { steps: [Step { angle: 0, index: 0, depth: 6_000 }] }
  state.designs.put((trainee, name), Private(owner else trainee, flat_top))
}

test "a week's rough never changes" {
  rule = "a week's rough never changes"
  expect rule_broken(by("ann"), (state, _) => state.roughs.put(next_week, seeded_rough(1, 3)))
    is none
  expect rule_broken(by("ann"), (state, _) => state.roughs.put(week, seeded_rough(1, 3))) == rule
  expect rule_broken(by("ann"), (state, _) => state.roughs.remove(week)) == rule
}

test "a trainee can change only their own bench" {
  rule = "a trainee can change only their own bench"
  expect rule_broken(newcomer("bo"), (state, id) => collect(edit state, id, "bo")) is none
  expect rule_broken(newcomer("bo"), (state, _) => put_bench(edit state, "cy")) == rule
  expect rule_broken(newcomer("bo"), (state, _) => state.benches.remove(("ann", week))) == rule

  anns = Private("ann", new_bench())
  expect rule_broken(newcomer("bo"), (state, id) => state.benches.put((id, week), anns)) == rule
}

test "finished work is never undone" {
  worked = worked_bench(
    each(
      Work.cut(Cut { angle: 0, index: 0, depth: 6_000 }),
      Work.inspection(Inspection { angle: 0, index: 0 }),
    )
  )

  expect rule_broken(by("ann"), (state, _) => put_with_result(edit state, worked)) is none
  expect rule_broken(by("ann"), (state, _) => put_with_result(edit state, new_bench()), lab(worked))
    == "finished work is never undone"
}

test "nor is an appraisal, and a stone isn't swapped for another" {
  rule = "finished work is never undone"
  (appraised, swapped) = (appraised_bench(), Bench(seeded_rough(3, 2), weeks.end_of(week)))
  expect rule_broken(by("ann"), (state, _) => put_with_result(edit state, appraised)) is none
  expect rule_broken(
    by("ann"),
    (state, _) => put_with_result(edit state, new_bench()),
    lab(appraised),
  ) == rule
  expect rule_broken(by("ann"), (state, _) => put_with_result(edit state, swapped)) == rule
}

test "nothing is finished or appraised early" {
  inspected = worked_bench(:inspection(Inspection { angle: 0, index: 0 }))
  for (later, due_at) in [
    (inspected, inspected.finished[0].at),
    (appraised_bench(), weeks.end_of(week)),
  ] {
    expect rule_broken(by("ann", due_at), (state, _) => put_with_result(edit state, later)) is none
    expect rule_broken(by("ann", due_at - 1ms), (state, _) => put_with_result(edit state, later))
      == "nothing is finished or appraised early"
  }
}

test "the standings show just what was appraised" {
  rule = "the standings show just what was appraised"
  appraised = appraised_bench()
  earned = appraised.appraisal?.valuation else panic("it was due")
  (user, shown) = each(("ann", earned), ("ann", Valuation { ..earned, price: 1 }), ("bo", earned))
  broken = rule_broken(by(user), (state, _) => {
    put_bench(edit state, user, appraised)
    state.results.put(("ann", week), shown)
    state.close(week)
  })

  expect broken == if user == "ann" and shown == earned { none } else { rule }
  expect rule_broken(by("ann"), (state, _) => state.results.put(("ann", week), earned)) == rule
  expect rule_broken(by("ann"), (state, _) => state.results.remove(("ann", week)), lab(appraised))
    == rule
}

test "an appraisal can't be left out of the standings, or outlast its bench there" {
  rule = "every appraisal is in the standings"
  appraised = appraised_bench()
  expect rule_broken(by("ann"), (state, _) => put_with_result(edit state, appraised)) is none
  expect rule_broken(by("ann"), (state, _) => put_bench(edit state, "ann", appraised)) == rule
  expect rule_broken(by("ann"), (state, _) => state.benches.remove(("ann", week)), lab(appraised))
    == rule
}

test "each stone takes a new receipt for this week" {
  rule = "each stone takes a new receipt for this week"
  expect rule_broken(newcomer("ann"), (state, id) => collect(edit state, id, "Ann")) == rule
  expect rule_broken(newcomer("ann"), (state, id) => collect(edit state, id, "bo")) == rule
  expect rule_broken(newcomer("bo"), (state, id) => put_bench(edit state, id)) == rule

  late = newcomer("cy", weeks.end_of(week))
  expect rule_broken(late, (state, id) => collect(edit state, id, "cy")) == rule
}

test "a receipt needs a stone, and lasts its week" {
  rule = "a receipt needs a stone, and lasts its week"
  early = newcomer("ann", weeks.end_of(week) - 1ms)
  expect rule_broken(early, (state, _) => state.receipts.clear()) == rule
  forgets_in_time = rule_broken(by(""), (state, _) => {
    state.receipts.clear()
    state.close(week)
  })

  expect forgets_in_time is none
  expect rule_broken(
    newcomer("bo"),
    (state, _) => state.receipts.put((names.key_of("bo"), week), ()),
  ) == rule
  signs_for_two = rule_broken(newcomer("bo"), (state, id) => {
    for name in ["bo", "cy"] { collect(edit state, id, name) }
  })

  expect signs_for_two == rule
}

test "no unlisted name collects a stone" {
  with settings.Given = settings.give(some(roster.parse("garnet-2208-dop bo"))) {
    expect rule_broken(newcomer("Bo"), (state, id) => collect(edit state, id, "Bo")) is none
    expect rule_broken(newcomer("cy"), (state, id) => collect(edit state, id, "cy"))
      == "no unlisted name collects a stone"
  }
}

test "a closed week stays closed, and no stone is collected in it" {
  var closed = lab()
  closed.close(week)
  expect rule_broken(newcomer("bo"), (state, _) => state.closed_weeks.remove(week), closed)
    == "a closed week stays closed"
  expect rule_broken(newcomer("bo"), (state, id) => collect(edit state, id, "bo"), closed)
    == "no stone is collected in a closed week"
}

test "an appraisal closes its week, and so does forgetting a name" {
  left_open = rule_broken(by("ann"), (state, _) => {
    put_with_result(edit state, appraised_bench())
    state.closed_weeks.remove(week)
  })

  expect left_open == "an appraisal closes its week"
  expect rule_broken(by(""), (state, _) => state.receipts.clear())
    == "forgetting a name closes its week"
}

test "a change vouches only for its own time" {
  expect rule_broken(by(""), (state, _) => state.all_stones_saved_before = weeks.end_of(week))
    is none
  expect rule_broken(by(""), (state, _) => state.all_stones_saved_before = weeks.end_of(week) + 1ms)
    == "a change vouches only for its own time"
}

test "a trainee can change only their own designs" {
  rule = "a trainee can change only their own designs"
  expect rule_broken(by("bo"), (state, _) => add_design(edit state, "bo", "new")) is none
  expect rule_broken(by("bo"), (state, _) => add_design(edit state, "ann", "new")) == rule
  expect rule_broken(by("bo"), (state, _) => add_design(edit state, "ann", "flat", owner: "bo"))
    == rule
  expect rule_broken(by("bo"), (state, _) => add_design(edit state, "bo", "new", owner: "ann"))
    == rule
  expect rule_broken(by("ann"), (state, _) => state.designs.remove(("ann", "flat"))) is none
  expect rule_broken(by("bo"), (state, _) => state.designs.remove(("ann", "flat"))) == rule
}

test "nobody keeps too many designs" {
  (trainee, count) = each(("ann", 19), ("ann", 20), ("bo", 20))
  broken = rule_broken(by(trainee), (state, _) => {
    for at in 0..count { add_design(edit state, trainee, "{at}") }
  })

  expect broken
    == if (trainee, count) == ("ann", 20) { "nobody keeps too many designs" } else { none }
}

test "a removed trainee's rows are deleted, and nobody else's are" {
  var state = State {}, tx = by("ann")
  for trainee in ["ann", "bo"] {
    put_bench(edit state, trainee)
    add_design(edit state, trainee, "flat")
    state.results.put((trainee, week), Valuation { weight_mg: 1, clarity: 1, light: 1, price: 0 })
  }

  state.remove_member(edit tx, "ann")
  expect state.benches.all().keys() == [("bo", week)]
  expect state.results.all().keys() == [("bo", week)]
  expect state.designs.all().keys() == [("bo", "flat")]
}

// No scene can save such a stone, since the rules ask for a receipt.
test "a stone that's older than receipts still counts for its account" {
  var state = State {}
  state.add_rough(week, the_rough())
  put_bench(edit state, "ann")
  ann = access.writer_for(by("ann", week.start_of_day()))
  expect workshop.check_may_collect(state, ann, names.key_of("ann"), week) fails error.Error {
    status: 409,
    ..,
  }
}

// A scene can't hold the attendant between closing a week and forgetting a name.
test "in a closed week, a name that rejoined is out of time even before it's forgotten" {
  var state = lab()
  state.close(week)
  (holder, rejoined) = (access.writer_for(by("ann")), access.writer_for(by("ann again")))
  expect workshop.check_may_collect(state, holder, names.key_of("ann"), week) fails error.Error {
    code: "already_collected",
    ..,
  }

  expect workshop.check_may_collect(state, rejoined, names.key_of("ann"), week) fails error.Error {
    code: "no_time",
    ..,
  }
}

test "an earlier release's week is closed if it has an appraisal, or no trace of who collected" {
  var state = State {}
  for monday in [week, next_week] { state.add_rough(monday, the_rough()) }
  state.receipts.put((names.key_of("bo"), next_week), ())

  (has_receipt, stone) = (each(true, false), each(none, some(new_bench()), some(appraised_bench())))
  if has_receipt { state.receipts.put((names.key_of("ann"), week), ()) }
  if stone is some(bench) { put_with_result(edit state, bench) }
  state.closed_weeks.clear()

  state.close_old_weeks()
  has_ended = stone == appraised_bench() or (stone is none and not has_receipt)
  expect state.is_closed(week) == has_ended and not state.is_closed(next_week)
}
