// What's done once to a data folder, at its first start with a release that saves closed weeks.
// Nothing here runs after that.
part of state

// This comes before the first request, since the clock may be set back into an old week.
pub fn upgrade_once() {
  if database.state().has_closed_old_weeks { return }
  database.change(rules.no_caller(), (state, tx) => {
    tx.allow_when_full()
    state.close_old_weeks()

    // The attendant would set this a moment later. Until then, even on new data, the standings of
    // a past week in which nobody collected wouldn't be called final.
    state.all_stones_saved_before = tx.now
  })
}

// Earlier releases saved no closed weeks, so this finds them by what those releases left: an
// appraisal, or a rough with no trace of who collected it.
fn State.close_old_weeks(edit self) {
  appraised = Set.of(@results.all().keys().map(key => key.1))
  var remembered = Set.of(@receipts.all().keys().map(key => key.1))
  remembered.extend(@benches.all().keys().map(key => key.1))
  for week in @roughs.all().keys() {
    invariant every monday: Week {
      if (old self).is_closed(monday) { @is_closed(monday) }
    }

    if appraised.has(week) or not remembered.has(week) { @close(week) }
  }

  @has_closed_old_weeks = true
}
