// The rules that every change to the stored data has to follow, in the groups that `State.rules`
// runs. Each is checked at every change, and its `proved require` has `stet prove` show that no
// route or job can break it.
part of state

// Everyone who collects in one week gets the same rough.
fn keep_rough_rules(before: State, after: State, edit tx: Tx) {
  State { roughs, .. } = after

  rough_is_fixed = roughs.all_old_rows(before.roughs, _ => false)
  kept_rough_is_fixed = tx.keeps_rule("a week's rough never changes", rough_is_fixed)
  proved require kept_rough_is_fixed
}

// Who may change a bench, and how.
fn keep_bench_rules(before: State, after: State, edit tx: Tx) {
  State { benches, .. } = after

  only_own = benches.all_changes(before.benches, ((trainee, _), _, row) => {
    trainee == tx.user_id and (row?.owner else trainee) == trainee
  })

  kept_only_own = tx.keeps_rule("a trainee can change only their own bench", only_own)
  proved require kept_only_own

  writer = access.writer_for(tx)
  work_stands = benches.all_changes(before.benches, (_, earlier, later) => {
    (some(old_row), some(new_row)) = (earlier, later) else return true
    (some(old_bench), some(new_bench)) =
      (writer.open(old_row), writer.open(new_row)) else return false
    new_bench.continues(old_bench)
  })

  kept_work_stands = tx.keeps_rule("finished work is never undone", work_stands)
  proved require kept_work_stands

  on_time = benches.all_changes(before.benches, (_, earlier, later) => {
    new_row = later else return true
    new_bench = writer.open(new_row) else return false
    new_bench.is_on_time(if earlier is some(old_row) { writer.open(old_row) } else { none }, tx.now)
  })

  kept_on_time = tx.keeps_rule("nothing is finished or appraised early", on_time)
  proved require kept_on_time
}

// The results are a copy of the benches' appraisals.
fn keep_result_rules(before: State, after: State, edit tx: Tx) {
  State { benches, results, .. } = after
  writer = access.writer_for(tx)

  true_results = results.all_changes(before.results, ((trainee, week), _, result_row) => {
    trainee == tx.user_id
      and result_row == access.find_bench(after, writer, week)?.appraisal?.valuation
  })

  kept_true_results = tx.keeps_rule("the standings show just what was appraised", true_results)
  proved require kept_true_results

  // The rule above misses a bench that's appraised or removed while its result is left alone.
  all_posted = benches.all_changes(before.benches, (key, earlier, later) => {
    earned = writer.appraisal_in(later)
    earned == writer.appraisal_in(earlier) or results.get(key) == earned
  })

  kept_all_posted = tx.keeps_rule("every appraisal is in the standings", all_posted)
  proved require kept_all_posted
}

// Who may collect a stone, and the receipt that stops them from having a second.
fn keep_receipt_rules(before: State, after: State, edit tx: Tx) {
  State { benches, receipts, .. } = after
  writer = access.writer_for(tx)

  this_week = weeks.containing(tx.now)
  one_stone = benches.all_changes(before.benches, ((_, week), earlier, later) => {
    if earlier is not none or later is none { return true }
    name = access.writer_name(tx) else return false
    week == this_week and not before.receipts.has((name, week)) and receipts.has((name, week))
  })

  kept_one_stone = tx.keeps_rule("each stone takes a new receipt for this week", one_stone)
  proved require kept_one_stone

  true_receipts = receipts.all_changes(before.receipts, ((name, week), _, later) => {
    if later is none { return week < this_week }
    access.writer_name(tx) == name and benches.has(writer.key(week))
  })

  kept_true_receipts = tx.keeps_rule("a receipt needs a stone, and lasts its week", true_receipts)
  proved require kept_true_receipts

  enrolled = receipts.all_changes(before.receipts, ((name, _), _, later) => {
    later is none or roster.is_enrolled(name)
  })

  kept_enrolled = tx.keeps_rule("no unlisted name collects a stone", enrolled)
  proved require kept_enrolled
}

// When a week has to be closed, and what that rules out. week_end.stet gives the reasons.
fn keep_closing_rules(before: State, after: State, edit tx: Tx) {
  State { benches, results, receipts, closed_weeks, .. } = after

  stays_closed = closed_weeks.all_old_rows(before.closed_weeks, _ => false)
  kept_stays_closed = tx.keeps_rule("a closed week stays closed", stays_closed)
  proved require kept_stays_closed

  only_open = benches.all_changes(before.benches, ((_, week), earlier, _) => {
    earlier is not none or not closed_weeks.has(week)
  })

  kept_only_open = tx.keeps_rule("no stone is collected in a closed week", only_open)
  proved require kept_only_open

  appraisal_closes = results.all_changes(before.results, ((_, week), _, later) => {
    later is none or closed_weeks.has(week)
  })

  kept_appraisal_closes = tx.keeps_rule("an appraisal closes its week", appraisal_closes)
  proved require kept_appraisal_closes

  forgetting_closes = receipts.all_changes(before.receipts, ((_, week), _, later) => {
    later is not none or closed_weeks.has(week)
  })

  kept_forgetting_closes = tx.keeps_rule("forgetting a name closes its week", forgetting_closes)
  proved require kept_forgetting_closes

  true_time = after.all_stones_saved_before == before.all_stones_saved_before
    or after.all_stones_saved_before == tx.now
  kept_true_time = tx.keeps_rule("a change vouches only for its own time", true_time)
  proved require kept_true_time
}

// Who may change a design, and how many they may keep.
fn keep_design_rules(before: State, after: State, edit tx: Tx) {
  State { designs, .. } = after

  own_designs = designs.all_changes(before.designs, ((trainee, _), _, row) => {
    trainee == tx.user_id and (row?.owner else trainee) == trainee
  })

  kept_own_designs = tx.keeps_rule("a trainee can change only their own designs", own_designs)
  proved require kept_own_designs

  few_designs = designs.all_changes(before.designs, ((trainee, _), earlier, _) => {
    earlier is not none or designs.count_under(trainee) <= max_kept
  })

  kept_few_designs = tx.keeps_rule("nobody keeps too many designs", few_designs)
  proved require kept_few_designs
}
