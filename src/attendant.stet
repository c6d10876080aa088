// What the lab does by itself as time passes: it finishes orders, and at the end of a week it
// appraises the stones and forgets who collected them. The first of those closes the week.
import tasks
import server/http
import server/jobs
import server/rules
import server/saved_state { Operator, Tx }
import ./access { Viewer }
import ./state { BenchKey, ReceiptKey, State, database }
import ./weeks { Week }

pub fn add_to(edit router: http.Router<Text>) {
  database.background(edit router, operator => {
    jobs.when_due(
      database,
      state => state.benches.times(it => it.due),
      (state, tx, key) => { attend(edit state, edit tx, operator, key) },
    )
  })

  router.background(() => {
    jobs.when_due(database, state => state.receipts.times(it => it.expires), forget_receipt)
  })

  router.background(mark_each_week)
}

// Saves the time whenever the clock shows another week, even an earlier one. A scheduled job would
// miss the weeks that come again after a clock that was ahead is put right.
fn mark_each_week() {
  loop {
    if weeks.containing(Clock.now()) != weeks.containing(database.state().saved_until) {
      database.change(rules.no_caller(), (state, tx) => {
        tx.allow_when_full()
        state.saved_until = tx.now
      })
    }

    if tasks.sleep(1s) is not :woke { return }
  }
}

// Settles the past weeks of new data, or of an earlier release's. This comes before the first
// request, since the clock may be set back into one of them.
pub fn settle_old_weeks() {
  if database.state().has_closed_old_weeks { return }
  database.change(rules.no_caller(), (state, tx) => {
    tx.allow_when_full()
    state.close_old_weeks()
    state.saved_until = tx.now
  })
}

fn forget_receipt(edit state: State, edit tx: Tx, key: ReceiptKey) {
  if key.1 >= weeks.containing(tx.now) { panic("a receipt is only due once its week is over") }
  state.receipts.remove(key)
  state.close(key.1)
}

fn attend(edit state: State, edit tx: Tx, operator: Operator, key: BenchKey) {
  (trainee, week) = key
  tx.act_for(operator, trainee)
  catch_up(edit state, access.writer_for(tx), week, tx.now)
}

// Finishes the orders that are due at one bench, and then appraises its stone if the week is over.
pub fn catch_up(edit state: State, viewer: Viewer, week: Week, now: Moment) {
  spec key = viewer.key(week)

  claim state.carries_on(old state, key, now)
  claim state.orders_at(key) == (old state).orders_at(key)

  // Nothing that's due is left undone.
  claim access.bench_at(state, key) is some(bench) and bench.is_caught_up(now)
  claim if access.bench_at(state, key) is some(bench) and now >= bench.closes_at {
    bench.appraisal is some(appraisal) and state.results.row(key) == appraisal.valuation
  }

  var bench = access.find_bench(state, viewer, week) else panic("a row that's due is there")
  bench.work_until(now, state.rough_of(week))
  bench.appraise_if_due(now, state.rough_of(week))
  if bench.appraisal is some(appraisal) {
    state.results.insert(viewer.key(week), appraisal.valuation)
    state.close(week)
  }

  access.save_bench(edit state, viewer, week, bench)
}
