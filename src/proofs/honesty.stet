// Proves that a trial tells the truth about what queuing would do. Nothing calls this code.
import ../access { Viewer }
import ../bench { Batch }
import ../report
import ../state { State }
import ../weeks { Week }
import ../workshop

// Queuing at the moment of a trial gets the trial's refusal, and changes nothing. Or, if there was
// none, it saves the trial's cuts, with its finishing time and its estimate.
pub fn queuing_does_as_tried(
  edit state: State,
  viewer: Viewer,
  week: Week,
  batch: Batch,
  ids: [Text],
  now: Moment,
) -> ProofOnly<Bool> fails nothing {
  require ids.size >= batch.cuts.size

  claim result

  tried = workshop.trial_of(state, viewer, week, batch, now) catch _ {
    return proof_only(access.bench_at(state, viewer.key(week)) is none)
  }

  queued = workshop.add_batch(edit state, viewer, week, batch, ids, now) catch e {
    return proof_only(
      tried.refusal is some(refusal)
        and identical(e, workshop.explained(refusal))
        and identical(state, old state)
    )
  }

  saved = access.find_bench(state, viewer, week) else return proof_only(false)
  shown = report.of(week, saved)
  spec added = bench.unskipped(tried.cuts.map(cut => cut.tried()))
  prove tried.refusal is none
  prove queued.orders.size == added.size and queued.skipped == tried.cuts.size - added.size
  prove queued.orders == shown.queue.last_items(added.size)
  prove every at, order in queued.orders { order.work == :cut(added[at]) }
  prove saved.schedule().last() == tried.done_at
  prove shown.queue.last()?.due_at == tried.done_at
  prove shown.planned_estimate == tried.estimate
  proof_only(
    tried.refusal is none
      and queued.orders.size == added.size
      and queued.skipped == tried.cuts.size - added.size
      and queued.orders == shown.queue.last_items(added.size)
      and shown.queue.last()?.due_at == tried.done_at
      and shown.planned_estimate == tried.estimate
      and every at, order in queued.orders { order.work == :cut(added[at]) },
  )
}
