// Proves that a trial tells the truth about what queuing would do. Nothing calls this code.
import ../access { Viewer }
import ../bench { Batch }
import ../report
import ../state { State }
import ../weeks { Week }
import ../workshop

// Queuing at the moment of a trial gets the trial's refusal, and changes nothing. Or, if there was
// none, it saves the trial's cuts, with its finishing time and its estimate.
pub fn queuing_does_as_tried(
  edit state: State,
  viewer: Viewer,
  week: Week,
  batch: Batch,
  ids: [Text],
  now: Moment,
) -> ProofOnly<Bool> fails nothing {
  require ids.size >= batch.cuts.size

  claim result

  tried = workshop.trial_of(state, viewer, week, batch, now) catch _ {
    return proof_only(access.bench_at(state, viewer.key(week)) is none)
  }

  queued = workshop.add_batch(edit state, viewer, week, batch, ids, now) catch e {
    return proof_only(
      tried.refusal is some(refusal)
        and identical(e, workshop.explained(refusal))
        and identical(state, old state)
    )
  }

  saved = access.find_bench(state, viewer, week) else return proof_only(false)
  shown = report.of(week, saved)
  spec added = bench.unskipped(tried.cuts.map(cut => cut.tried()))
  spec was_allowed = tried.refusal is none
  spec counts_agree =
    queued.orders.size == added.size and queued.skipped == tried.cuts.size - added.size
  spec is_saved = queued.orders == shown.queue.last_items(added.size)
  spec cuts_agree = every at, order in queued.orders { order.work == :cut(added[at]) }
  spec times_agree = shown.queue.last()?.due_at == tried.done_at
  spec estimates_agree = shown.planned_estimate == tried.estimate

  // The result is what's claimed. The prover gives up on all of it at once, so these steps take it
  // through the same facts one at a time.
  prove was_allowed
  prove counts_agree
  prove is_saved
  prove cuts_agree
  prove saved.schedule().last() == tried.done_at
  prove times_agree
  prove estimates_agree
  proof_only(
    was_allowed and counts_agree and is_saved and cuts_agree and times_agree and estimates_agree
  )
}
