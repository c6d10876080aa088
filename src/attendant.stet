// What the lab does by itself as time passes: it finishes orders, and appraises each week's stones.
import server/http
import server/jobs
import server/saved_state { Operator, Tx }
import ./access
import ./state { BenchKey, State, database }

pub fn add_to(edit router: http.Router<Text>) {
  database.background(edit router, operator => {
    jobs.when_due(
      database,
      state => state.benches.times(it => it.due),
      (state, tx, key) => { attend(edit state, edit tx, operator, key) },
    )
  })
}

fn attend(edit state: State, edit tx: Tx, operator: Operator, key: BenchKey) {
  (trainee, week) = key
  tx.act_for(operator, trainee)
  viewer = access.writer_for(tx)
  var bench = access.find_bench(state, viewer, week) else panic("a row that's due is there")
  bench.work_until(tx.now, state.rough_of(week))
  bench.appraise_if_due(tx.now, state.rough_of(week))
  if bench.appraisal is some(appraisal) { state.results.insert(key, appraisal.valuation) }
  access.save_bench(edit state, viewer, week, bench)
}
