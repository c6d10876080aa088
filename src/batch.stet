// Queuing a design's cuts together. Queuing follows a trial of them, so the two can't disagree.
part of bench

// If it `replaces`, the cuts that haven't begun are dropped first.
pub data Batch { cuts: List<Cut>, replaces: Bool = false }

pub data TriedCut { cut: Cut, is_skipped: Bool }

// What queuing a batch would do. If there's a refusal, the rest is what it would have done anyway.
pub data Trial {
  cuts: List<TriedCut>,
  stone: Stone,     // as it would be once the queue was empty
  done_at: Moment,  // when that would be
  refusal: Refusal?,
}

pub fn Bench.try_batch(self, batch: Batch, now: Moment) -> Trial {
  // Work that's due is finished first, so it's neither dropped nor taken for the order under way.
  proved require @is_caught_up(now)

  claim result.cuts.map(tried => tried.cut) == batch.cuts
  claim result.stone.planes
    == @stone.planes + planes_of(@kept_by(batch)) + planes_cut_by(unskipped(result.cuts))
  claim result.done_at
    == if @kept_by(batch).is_empty() and unskipped(result.cuts).is_empty() {
      now
    } else {
      end_of_cuts(unskipped(result.cuts).size, end_of_queue(@kept_by(batch), @free_at), now)
    }

  // There are just two reasons to refuse a batch.
  claim if now >= @closes_at or @appraisal is not none or result.done_at > @closes_at {
    result.refusal == :no_time
  } else if result.cuts.all(tried => tried.is_skipped) {
    result.refusal == :misses_stone
  } else {
    result.refusal is none
  }

  kept = @kept_by(batch)
  var stone = stone_after(kept, @stone)
  cuts = try_cuts(edit stone, batch.cuts)
  needed = unskipped(cuts)

  var done_at = if kept.is_empty() and needed.is_empty() {
    now
  } else {
    last_finish(kept, @free_at)
  }

  for cut in needed { done_at = max(done_at, now) + Work.cut(cut).duration() }

  refusal: Refusal? = if now >= @closes_at or @appraisal is not none or done_at > @closes_at {
    :no_time
  } else if needed.is_empty() {
    :misses_stone
  } else {
    none
  }

  Trial { cuts, stone, done_at, refusal }
}

// Adds the batch's cuts to the queue, apart from those that are skipped, and returns how many it
// added. They take their ids from the start of `ids`.
pub fn Bench.place_batch(edit self, batch: Batch, ids: [Text], now: Moment) -> Size {
  require ids.size >= batch.cuts.size
  proved require @is_caught_up(now)

  spec tried = (old self).try_batch(batch, now)
  spec added = unskipped(tried.cuts)

  // It's refused just as its trial is, and then nothing is added or dropped.
  claim match tried.refusal {
    none => succeeds
    some(:no_time) => fails :no_time
    some(_) => fails :misses_stone
  }

  claim if fails { identical(self, old self) }

  // Otherwise every cut that isn't skipped is queued, and ends as the trial said.
  claim if succeeds {
    result == added.size and @queue == (old self).kept_by(batch) + as_orders(added, ids, now)
  }

  claim if succeeds {
    @planned_planes() == tried.stone.planes and end_of_queue(@queue, @free_at) == tried.done_at
  }

  claim self == Bench { ..old self, queue: @queue }
  claim every order in @queue { order.placed_at == now or (old @queue).has(order) }

  trial = @try_batch(batch, now)
  if trial.refusal is some(refusal) { fail refusal }
  check_closed(trial.stone)

  needed = unskipped(trial.cuts)
  kept = @kept_by(batch)
  var queue = copy kept
  for at, cut in needed {
    invariant queue == kept + as_orders(needed[..at], ids, now)
    invariant end_of_queue(queue, @free_at) == end_of_cuts(at, end_of_queue(kept, @free_at), now)
    invariant planes_of(queue) == planes_of(kept) + planes_cut_by(needed[..at])

    queue.push(Order { id: ids[at], work: :cut(cut), placed_at: now })
  }

  @queue = queue
  needed.size
}

// The orders that the batch leaves in the queue. Once the bench has caught up, the first of them is
// the one that's under way.
pub fn Bench.kept_by(self, batch: Batch) -> List<Order> {
  claim if not batch.replaces { result == @queue }
  claim every order in result { @queue.has(order) }

  // Replacing keeps the order that's under way, and every inspection in its turn, and nothing else.
  claim result.first() == @queue.first()
  claim inspections_in(result) == inspections_in(@queue)
  claim if batch.replaces {
    every at in 1..result.size { result[at].work is :inspection(_) }
  }

  if not batch.replaces or @queue.is_empty() { return @queue }
  @queue[..1] + @queue[1..].filter(order => order.work is :inspection(_))
}

// Grinds the stone with each cut in turn, and skips any that would remove nothing.
fn try_cuts(edit stone: Stone, cuts: [Cut]) -> List<TriedCut> {
  claim result.map(tried => tried.cut) == cuts
  claim stone.planes == (old stone).planes + planes_cut_by(unskipped(result))

  var tried = List<TriedCut>()
  for cut in cuts {
    invariant stone.planes == (old stone).planes + planes_cut_by(unskipped(tried))

    is_skipped = not shape.leaves_new_face(cut.plane(), stone)
    if not is_skipped { stone.grind(cut.plane()) }
    tried.push(TriedCut { cut, is_skipped })
  }

  tried
}

pub fn unskipped(cuts: [TriedCut]) -> List<Cut> {
  cuts.filter_map(tried => if tried.is_skipped { none } else { tried.cut })
}
