// These tests break each rule in `State.rules` on purpose. The routes never do, so nothing else
// would notice if a rule were weakened or removed.
import time
import ./discovery { Inspection }
import ./lap { Cut }
import ./samples { seeded_rough }
import ./weeks

const week = time.Date { year: 2027, month: 3, day: 1 }

// Returns whether the rules let `user_id` make this edit, to a State in which Ann has a bench.
fn is_allowed(user_id: Str, make_edit: fn(edit State)) -> Bool {
  var before = State {}
  before.roughs.insert(week, seeded_rough(1, 2))
  add_bench(edit before, "ann")
  var after = copy before, tx = saved_state.fake_tx(user_id, weeks.end_of(week))
  make_edit(edit after)
  saved_state.run_rules(before, after, edit tx)
  tx.broken_rule is none
}

fn new_bench() -> Bench { Bench(seeded_rough(1, 2), weeks.end_of(week)) }

fn add_bench(edit state: State, trainee: Str) {
  state.benches.put((trainee, week), Private(trainee, new_bench()))
}

test "a week's rough never changes" {
  next_week = time.Date { ..week, day: 8 }
  expect is_allowed("ann", state => state.roughs.put(next_week, seeded_rough(1, 3)))
  expect not is_allowed("ann", state => state.roughs.put(week, seeded_rough(1, 3)))
  expect not is_allowed("ann", state => state.roughs.remove(week))
}

test "a trainee can change only their own bench" {
  expect is_allowed("bo", state => add_bench(edit state, "bo"))
  expect not is_allowed("bo", state => add_bench(edit state, "cy"))
  expect not is_allowed("bo", state => state.benches.remove(("ann", week)))
  expect not is_allowed("bo", state => state.benches.put(("bo", week), Private("ann", new_bench())))
}

fn put_with_result(edit state: State, bench: Bench) {
  state.benches.put(("ann", week), Private("ann", bench))
  if bench.appraisal is some(appraisal) { state.results.put(("ann", week), appraisal.valuation) }
}

// Returns whether the rules let Ann's bench go from one state to the other, with its result posted.
fn may_become(earlier: Bench, later: Bench, now: Moment = weeks.end_of(week)) -> Bool {
  var before = State {}, after = State {}, tx = saved_state.fake_tx("ann", now)
  put_with_result(edit before, earlier)
  put_with_result(edit after, later)
  saved_state.run_rules(before, after, edit tx)
  tx.broken_rule is none
}

test "finished work is never undone" {
  var worked = new_bench()
  work = each(
    bench.Work.cut(Cut { angle: 0, index: 0, depth: 6_000 }),
    bench.Work.inspection(Inspection { angle: 0, index: 0 }),
  )
  _ = worked.place(Order { id: "a", work, placed_at: week.start_of_day() })
  worked.work_until(weeks.end_of(week), seeded_rough(1, 2))
  expect may_become(new_bench(), worked) and not may_become(worked, new_bench())
}

test "nor is an appraisal, and a stone isn't swapped for another" {
  var appraised = new_bench()
  appraised.appraise_if_due(weeks.end_of(week), seeded_rough(1, 2))
  expect may_become(new_bench(), appraised) and not may_become(appraised, new_bench())
  expect not may_become(new_bench(), Bench(seeded_rough(3, 2), weeks.end_of(week)))
}

test "nothing is finished or appraised early" {
  var worked = new_bench(), appraised = new_bench()
  work = bench.Work.inspection(Inspection { angle: 0, index: 0 })
  due_at = worked.place(Order { id: "a", work, placed_at: week.start_of_day() })
  worked.work_until(due_at, seeded_rough(1, 2))
  expect may_become(new_bench(), worked, due_at)
  expect not may_become(new_bench(), worked, due_at - 1ms)

  appraised.appraise_if_due(weeks.end_of(week), seeded_rough(1, 2))
  expect not may_become(new_bench(), appraised, weeks.end_of(week) - 1ms)
}

test "the standings show just what was appraised" {
  var appraised = new_bench()
  appraised.appraise_if_due(weeks.end_of(week), seeded_rough(1, 2))
  earned = appraised.appraisal?.valuation else panic("it was due")
  (user, shown) = each(("ann", earned), ("ann", Valuation { ..earned, price: 1 }), ("bo", earned))
  is_saved = is_allowed(user, state => {
    state.benches.put((user, week), Private(user, appraised))
    state.results.put(("ann", week), shown)
  })

  expect is_saved == (user == "ann" and shown == earned)
  expect not is_allowed("ann", state => state.results.put(("ann", week), earned))
}

test "an appraisal can't be left out of the standings, or outlast its bench there" {
  var appraised = new_bench(), before = State {}, tx = saved_state.fake_tx("ann", Moment.epoch())
  appraised.appraise_if_due(weeks.end_of(week), seeded_rough(1, 2))
  expect is_allowed("ann", state => put_with_result(edit state, appraised))
  expect not is_allowed("ann", state => state.benches.put(("ann", week), Private("ann", appraised)))

  put_with_result(edit before, appraised)
  var after = copy before
  if each(true, false) {
    after.benches.remove(("ann", week))
  } else {
    after.results.remove(("ann", week))
  }

  saved_state.run_rules(before, after, edit tx)
  expect tx.broken_rule is not none
}

test "a removed trainee's rows are deleted, and nobody else's are" {
  var state = State {}, tx = saved_state.fake_tx("ann", Moment.epoch())
  for trainee in ["ann", "bo"] {
    add_bench(edit state, trainee)
    state.results.put((trainee, week), Valuation { weight_mg: 1, clarity: 1, light: 1, price: 0 })
  }

  state.remove_member(edit tx, "ann")
  expect state.benches.all().keys() == [("bo", week)]
  expect state.results.all().keys() == [("bo", week)]
}
