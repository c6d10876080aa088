// How a week ends.
//
// The clock alone can't end a week. It may be set back, and a stone that was collected just before
// midnight may still be on its way to the disk. So the end is saved, in one of two ways.
//
// If anyone collected, the week is *closed*. From Monday at 00:00 UTC the attendant appraises each
// stone (`catch_up`) and forgets each name that collected (`forget_receipt`), one change at a time.
// Whichever of those comes first also adds the week to `closed_weeks`. It stays there whatever the
// clock says later, and nobody can collect in it, so a forgotten name can't have a second stone.
//
// If nobody collected, there's nothing to appraise or forget, and the week is never closed. That
// keeps a clock that's wrongly set ahead from using up the weeks to come. Instead, whenever the
// clock shows another week, the attendant saves the time in `all_stones_saved_before`
// (`mark_each_week`). Changes are saved in the order of their times, so a reader who sees that time
// also sees every stone that was collected before it.
//
// Either way the week then `has_all_stones`, and its standings are final once those have all been
// appraised (`is_final` in standings.stet). `keep_closing_rules` holds every change to this.
part of state

pub fn State.is_closed(self, week: Week) -> Bool { @closed_weeks.has(week) }

pub fn State.close(edit self, week: Week) {
  if not @is_closed(week) { @closed_weeks.insert(week, ()) }
}

// Whether the week's last stone has been collected and saved.
pub fn State.has_all_stones(self, week: Week) -> Bool {
  if @has_rough(week) {
    // Someone has collected, since the rough is saved with the first stone. Until the week is
    // closed, a clock that's set back would let another trainee do so.
    @is_closed(week)
  } else {
    // Nobody has, so the week will never be closed. But a first stone could still be being saved,
    // until a change from a later week has been.
    week < weeks.containing(@all_stones_saved_before)
  }
}
