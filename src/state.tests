// These tests break each rule in `State.rules` on purpose. The routes never do, so nothing else
// would notice if a rule were weakened or removed.
import error
import settings
import time
import server/members
import ./design { Step }
import ./discovery { Inspection }
import ./lap { Cut }
import ./samples { seeded_rough }
import ./weeks
import ./workshop

with settings.Given = settings.give<roster.Roster?>(none)

const week = time.Date { year: 2027, month: 3, day: 1 }

// Returns the first rule that this edit breaks, of a State in which Ann has a bench, a receipt
// and a design. The edit is given the id of the user who makes it.
fn rule_broken(take tx: Tx, make_edit: fn(edit State, Str)) -> Text? {
  var before = State {}
  before.roughs.insert(week, seeded_rough(1, 2))
  collect(edit before, "ann", "ann")
  add_design(edit before, "ann", "flat")
  var after = copy before
  make_edit(edit after, tx.user_id)
  saved_state.run_rules(before, after, edit tx)
  tx.broken_rule.map(rule => "{rule}")
}

fn at_closing(user_id: Str) -> Tx { saved_state.fake_tx(user_id, weeks.end_of(week)) }

fn is_allowed(user_id: Str, make_edit: fn(edit State)) -> Bool {
  rule_broken(at_closing(user_id), (state, _) => make_edit(edit state)) is none
}

// A change by a new account with this name.
fn newcomer(name: Str, now: Moment = week.start_of_day()) -> Tx {
  var joining = saved_state.fake_tx("", now)
  member = members.add_account(edit joining, name, members.no_password(), database)
  var tx = saved_state.fake_tx(member.id, now)
  tx.members = joining.members
  tx
}

fn new_bench() -> Bench { Bench(seeded_rough(1, 2), weeks.end_of(week)) }

fn add_bench(edit state: State, trainee: Str) {
  state.benches.put((trainee, week), Private(trainee, new_bench()))
}

fn collect(edit state: State, trainee: Str, name: Str) {
  add_bench(edit state, trainee)
  state.receipts.put((names.key_of(name), week), ())
}

test "a week's rough never changes" {
  next_week = time.Date { ..week, day: 8 }
  expect is_allowed("ann", state => state.roughs.put(next_week, seeded_rough(1, 3)))
  expect not is_allowed("ann", state => state.roughs.put(week, seeded_rough(1, 3)))
  expect not is_allowed("ann", state => state.roughs.remove(week))
}

test "a trainee can change only their own bench" {
  rule = "a trainee can change only their own bench"
  expect rule_broken(newcomer("bo"), (state, id) => collect(edit state, id, "bo")) is none
  expect rule_broken(newcomer("bo"), (state, _) => add_bench(edit state, "cy")) == rule
  expect rule_broken(newcomer("bo"), (state, _) => state.benches.remove(("ann", week))) == rule

  anns = Private("ann", new_bench())
  expect rule_broken(newcomer("bo"), (state, id) => state.benches.put((id, week), anns)) == rule
}

test "each stone takes a new receipt for this week" {
  rule = "each stone takes a new receipt for this week"
  expect rule_broken(newcomer("ann"), (state, id) => collect(edit state, id, "Ann")) == rule
  expect rule_broken(newcomer("ann"), (state, id) => collect(edit state, id, "bo")) == rule
  expect rule_broken(newcomer("bo"), (state, id) => add_bench(edit state, id)) == rule

  late = newcomer("cy", weeks.end_of(week))
  expect rule_broken(late, (state, id) => collect(edit state, id, "cy")) == rule
}

test "a receipt needs a stone, and lasts its week" {
  rule = "a receipt needs a stone, and lasts its week"
  ann = newcomer("ann", weeks.end_of(week) - 1ms)
  expect rule_broken(ann, (state, _) => state.receipts.clear()) == rule
  expect is_allowed("", state => {
    state.receipts.clear()
    state.close(week)
  })

  expect rule_broken(
    newcomer("bo"),
    (state, _) => state.receipts.put((names.key_of("bo"), week), ()),
  ) == rule
  signs_for_two = rule_broken(newcomer("bo"), (state, id) => {
    for name in ["bo", "cy"] { collect(edit state, id, name) }
  })

  expect signs_for_two == rule
}

test "no unlisted name collects a stone" {
  with settings.Given = settings.give(some(roster.parse("garnet-2208-dop bo"))) {
    expect rule_broken(newcomer("Bo"), (state, id) => collect(edit state, id, "Bo")) is none
    expect rule_broken(newcomer("cy"), (state, id) => collect(edit state, id, "cy"))
      == "no unlisted name collects a stone"
  }
}

fn add_design(edit state: State, trainee: Str, name: Str, owner: Str? = none) {
  flat_top = Design { steps: [Step { angle: 0, index: 0, depth: 6_000 }] }
  state.designs.put((trainee, name), Private(owner else trainee, flat_top))
}

test "a trainee can change only their own designs" {
  expect is_allowed("bo", state => add_design(edit state, "bo", "new"))
  expect not is_allowed("bo", state => add_design(edit state, "ann", "new"))
  expect not is_allowed("bo", state => add_design(edit state, "ann", "flat", owner: "bo"))
  expect not is_allowed("bo", state => add_design(edit state, "bo", "new", owner: "ann"))
  expect is_allowed("ann", state => state.designs.remove(("ann", "flat")))
  expect not is_allowed("bo", state => state.designs.remove(("ann", "flat")))
}

test "nobody keeps too many designs" {
  (trainee, count) = each(("ann", 19), ("ann", 20), ("bo", 20))
  broken = rule_broken(at_closing(trainee), (state, _) => {
    for at in 0..count { add_design(edit state, trainee, "{at}") }
  })

  expect broken
    == if (trainee, count) == ("ann", 20) { "nobody keeps too many designs" } else { none }
}

fn put_with_result(edit state: State, bench: Bench) {
  state.benches.put(("ann", week), Private("ann", bench))
  if bench.appraisal is some(appraisal) {
    state.results.put(("ann", week), appraisal.valuation)
    state.close(week)
  }
}

// Returns whether the rules let Ann's bench go from one state to the other, with its result posted.
fn may_become(earlier: Bench, later: Bench, now: Moment = weeks.end_of(week)) -> Bool {
  var before = State {}, after = State {}, tx = saved_state.fake_tx("ann", now)
  put_with_result(edit before, earlier)
  put_with_result(edit after, later)
  saved_state.run_rules(before, after, edit tx)
  tx.broken_rule is none
}

test "finished work is never undone" {
  var worked = new_bench()
  work = each(
    bench.Work.cut(Cut { angle: 0, index: 0, depth: 6_000 }),
    bench.Work.inspection(Inspection { angle: 0, index: 0 }),
  )
  _ = worked.place(Order { id: "a", work, placed_at: week.start_of_day() })
  worked.work_until(weeks.end_of(week), seeded_rough(1, 2))
  expect may_become(new_bench(), worked) and not may_become(worked, new_bench())
}

test "nor is an appraisal, and a stone isn't swapped for another" {
  var appraised = new_bench()
  appraised.appraise_if_due(weeks.end_of(week), seeded_rough(1, 2))
  expect may_become(new_bench(), appraised) and not may_become(appraised, new_bench())
  expect not may_become(new_bench(), Bench(seeded_rough(3, 2), weeks.end_of(week)))
}

test "nothing is finished or appraised early" {
  var worked = new_bench(), appraised = new_bench()
  work = bench.Work.inspection(Inspection { angle: 0, index: 0 })
  due_at = worked.place(Order { id: "a", work, placed_at: week.start_of_day() })
  worked.work_until(due_at, seeded_rough(1, 2))
  expect may_become(new_bench(), worked, due_at)
  expect not may_become(new_bench(), worked, due_at - 1ms)

  appraised.appraise_if_due(weeks.end_of(week), seeded_rough(1, 2))
  expect not may_become(new_bench(), appraised, weeks.end_of(week) - 1ms)
}

test "the standings show just what was appraised" {
  var appraised = new_bench()
  appraised.appraise_if_due(weeks.end_of(week), seeded_rough(1, 2))
  earned = appraised.appraisal?.valuation else panic("it was due")
  (user, shown) = each(("ann", earned), ("ann", Valuation { ..earned, price: 1 }), ("bo", earned))
  broken = rule_broken(at_closing(user), (state, _) => {
    state.benches.put((user, week), Private(user, appraised))
    state.results.put(("ann", week), shown)
    state.close(week)
  })

  expect (broken is none) == (user == "ann" and shown == earned)
  expect broken is none or broken == "the standings show just what was appraised"
  expect not is_allowed("ann", state => state.results.put(("ann", week), earned))
}

test "an appraisal can't be left out of the standings, or outlast its bench there" {
  var appraised = new_bench(), before = State {}, tx = saved_state.fake_tx("ann", Moment.epoch())
  appraised.appraise_if_due(weeks.end_of(week), seeded_rough(1, 2))
  expect is_allowed("ann", state => put_with_result(edit state, appraised))
  expect not is_allowed("ann", state => state.benches.put(("ann", week), Private("ann", appraised)))

  put_with_result(edit before, appraised)
  var after = copy before
  if each(true, false) {
    after.benches.remove(("ann", week))
  } else {
    after.results.remove(("ann", week))
  }

  saved_state.run_rules(before, after, edit tx)
  expect tx.broken_rule is not none
}

test "a closed week stays closed, and no stone is collected in it" {
  var before = State {}, tx = newcomer("bo")
  before.close(week)
  var after = copy before
  reopens = each(true, false)
  if reopens { after.closed_weeks.remove(week) } else { collect(edit after, tx.user_id, "bo") }
  saved_state.run_rules(before, after, edit tx)
  expect tx.broken_rule.map(rule => "{rule}")
    == if reopens { "a closed week stays closed" } else { "no stone is collected in a closed week" }
}

test "an appraisal closes its week, and so does forgetting a name" {
  var appraised = new_bench()
  appraised.appraise_if_due(weeks.end_of(week), seeded_rough(1, 2))
  left_open = rule_broken(at_closing("ann"), (state, _) => {
    put_with_result(edit state, appraised)
    state.closed_weeks.remove(week)
  })

  expect left_open == "an appraisal closes its week"
  expect rule_broken(at_closing(""), (state, _) => state.receipts.clear())
    == "forgetting a name closes its week"
}

test "a change vouches only for its own time" {
  expect is_allowed("", state => state.saved_until = weeks.end_of(week))
  expect not is_allowed("", state => state.saved_until = weeks.end_of(week) + 1ms)
}

test "a removed trainee's rows are deleted, and nobody else's are" {
  var state = State {}, tx = saved_state.fake_tx("ann", Moment.epoch())
  for trainee in ["ann", "bo"] {
    add_bench(edit state, trainee)
    add_design(edit state, trainee, "flat")
    state.results.put((trainee, week), Valuation { weight_mg: 1, clarity: 1, light: 1, price: 0 })
  }

  state.remove_member(edit tx, "ann")
  expect state.benches.all().keys() == [("bo", week)]
  expect state.results.all().keys() == [("bo", week)]
  expect state.designs.all().keys() == [("bo", "flat")]
}

// No scene can save such a stone, since the rules ask for a receipt.
test "a stone that's older than receipts still counts for its account" {
  var state = State {}
  state.add_rough(week, seeded_rough(1, 2))
  add_bench(edit state, "ann")
  ann = access.writer_for(saved_state.fake_tx("ann", week.start_of_day()))
  expect workshop.hand_out(edit state, ann, week) fails error.Error { status: 409, .. }
}

test "an earlier release's week is closed if it has an appraisal, or no trace of who collected" {
  var state = State {}, appraised = new_bench()
  appraised.appraise_if_due(weeks.end_of(week), seeded_rough(1, 2))
  next_week = time.Date { ..week, day: 8 }
  for monday in [week, next_week] { state.add_rough(monday, seeded_rough(1, 2)) }
  state.receipts.put((names.key_of("bo"), next_week), ())

  (has_receipt, stone) = (each(true, false), each(none, some(new_bench()), some(appraised)))
  if has_receipt { state.receipts.put((names.key_of("ann"), week), ()) }
  if stone is some(bench) { put_with_result(edit state, bench) }
  state.closed_weeks.clear()

  state.close_old_weeks()
  has_ended = stone == appraised or (stone is none and not has_receipt)
  expect state.is_closed(week) == has_ended and not state.is_closed(next_week)
}
