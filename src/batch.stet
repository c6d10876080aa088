// Queuing a design's cuts together. Queuing follows a trial of them, so the two can't disagree.
part of bench

// If it `replaces`, the cuts that haven't begun are dropped first.
pub data Batch { cuts: List<Cut>, replaces: Bool = false }

pub data TriedCut { cut: Cut, is_skipped: Bool }

// What queuing a batch would do. If there's a refusal, the rest is what it would have done anyway.
pub data Trial {
  cuts: List<TriedCut>,
  stone: Stone,     // as it would be once the queue was empty
  done_at: Moment,  // when that would be
  refusal: Refusal?,
}

pub fn Bench.try_batch(self, batch: Batch, now: Moment) -> Trial {
  kept = @kept_by(batch)
  var stone = stone_after(kept, @stone)
  cuts = try_cuts(edit stone, batch.cuts)
  needed = unskipped(cuts)

  var done_at = if kept.is_empty() and needed.is_empty() {
    now
  } else {
    last_finish(kept, @free_at)
  }

  for cut in needed { done_at = max(done_at, now) + Work.cut(cut).duration() }

  refusal: Refusal? = if now >= @closes_at or @appraisal is not none or done_at > @closes_at {
    :no_time
  } else if needed.is_empty() {
    :misses_stone
  } else {
    none
  }

  Trial { cuts, stone, done_at, refusal }
}

// Adds the batch's cuts to the queue, apart from those that are skipped, and returns how many it
// added. They take their ids from the start of `ids`.
pub fn Bench.place_batch(edit self, batch: Batch, ids: [Text], now: Moment) -> Size {
  require ids.size >= batch.cuts.size

  trial = @try_batch(batch, now)
  if trial.refusal is some(refusal) { fail refusal }
  check_closed(trial.stone)

  needed = unskipped(trial.cuts)
  @queue = @kept_by(batch)
  for at, cut in needed {
    @queue.push(Order { id: ids[at], work: :cut(cut), placed_at: now })
  }

  needed.size
}

// The orders that the batch leaves in the queue. Once the bench has caught up, the first of them is
// the one that's under way.
fn Bench.kept_by(self, batch: Batch) -> List<Order> {
  if not batch.replaces or @queue.is_empty() { return @queue }
  @queue[..1] + @queue[1..].filter(order => order.work is :inspection(_))
}

// Grinds the stone with each cut in turn, and skips any that would remove nothing.
fn try_cuts(edit stone: Stone, cuts: [Cut]) -> List<TriedCut> {
  var tried = List<TriedCut>()
  for cut in cuts {
    is_skipped = not shape.leaves_new_face(cut.plane(), stone)
    if not is_skipped { stone.grind(cut.plane()) }
    tried.push(TriedCut { cut, is_skipped })
  }

  tried
}

fn unskipped(cuts: [TriedCut]) -> List<Cut> {
  cuts.filter_map(tried => if tried.is_skipped { none } else { tried.cut })
}
