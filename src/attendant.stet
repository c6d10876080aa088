// What the lab does by itself as time passes. It has three jobs:
// - `attend` finishes a bench's orders as they come due, and appraises its stone as the week ends.
// - `forget_receipt` forgets a name that collected, once its week is over.
// - `mark_each_week` saves the time as each week begins, in case nobody collected in the last.
//
// week_end.stet explains how they end a week between them.
import tasks
import server/http
import server/jobs
import server/rules
import server/saved_state { Operator, Tx }
import ./access { Viewer }
import ./state { BenchKey, ReceiptKey, State, database }
import ./weeks { Week }

pub fn add_to(edit router: http.Router<Text>) {
  database.background(edit router, operator => {
    jobs.when_due(
      database,
      state => state.benches.times(it => it.due),
      (state, tx, key) => { attend(edit state, edit tx, operator, key) },
    )
  })

  router.background(() => {
    jobs.when_due(database, state => state.receipts.times(it => it.expires), forget_receipt)
  })

  router.background(mark_each_week)
}

// Saves the time whenever the clock shows another week, even an earlier one. A scheduled job would
// miss the weeks that come again after a clock that was ahead is put right.
fn mark_each_week() {
  loop {
    if weeks.containing(Clock.now()) != weeks.containing(database.state().all_stones_saved_before) {
      database.change(rules.no_caller(), (state, tx) => {
        tx.allow_when_full()
        state.all_stones_saved_before = tx.now
      })
    }

    if tasks.sleep(1s) is not :woke { return }
  }
}

fn forget_receipt(edit state: State, edit tx: Tx, key: ReceiptKey) {
  if key.1 >= weeks.containing(tx.now) { panic("a receipt is only due once its week is over") }
  state.receipts.remove(key)
  state.close(key.1)
}

fn attend(edit state: State, edit tx: Tx, operator: Operator, key: BenchKey) {
  (trainee, week) = key
  tx.act_for(operator, trainee)
  catch_up(edit state, access.writer_for(tx), week, tx.now)
}

// Finishes the orders that are due at one bench, and then appraises its stone if the week is over.
pub fn catch_up(edit state: State, viewer: Viewer, week: Week, now: Moment) {
  spec key = viewer.key(week)

  claim state.carries_on(old state, key, now)
  claim state.orders_at(key) == (old state).orders_at(key)

  // Nothing that's due is left undone.
  claim access.bench_at(state, key) is some(bench) and bench.is_caught_up(now)
  claim if access.bench_at(state, key) is some(bench) and now >= bench.closes_at {
    bench.appraisal is some(appraisal) and state.results.row(key) == appraisal.valuation
  }

  var bench = access.find_bench(state, viewer, week) else panic("a row that's due is there")
  bench.work_until(now, state.rough_of(week))
  bench.appraise_if_due(now, state.rough_of(week))
  if bench.appraisal is some(appraisal) {
    state.results.insert(viewer.key(week), appraisal.valuation)
    state.close(week)
  }

  access.save_bench(edit state, viewer, week, bench)
}
