// Proves that until the appraisal, a flaw that hasn't been found makes no difference to anything
// that's saved or sent. It covers the three functions that main.stet lets read a rough, so add a
// case to `Use` for any other. Nothing calls this code.
import error
import ../access { Viewer }
import ../attendant
import ../bench { Bench }
import ../rough { Rough }
import ../state { State }
import ../weeks { Week }
import ../workshop { Collected }

pub type Use = hand_out | bench_as_of | catch_up

type Outcome = collected(Collected) | opened(Bench) | caught_up | refused(error.Error)

fn outcome_of(use: Use, edit state: State, viewer: Viewer, week: Week, now: Moment) -> Outcome {
  match use {
    :hand_out => :collected(workshop.hand_out(edit state, viewer, week))
    :bench_as_of =>
      :opened(workshop.bench_as_of(state, viewer, week, now) catch e { return :refused(e) })
    :catch_up => {
      attendant.catch_up(edit state, viewer, week, now)
      :caught_up
    }
  }
}

// Two labs whose roughs differ only in unfound flaws give the same answer or the same refusal, and
// still have the same benches and results afterward.
pub fn unfound_flaws_change_no_outcome(
  use: Use,
  edit one: State,
  edit other: State,
  viewer: Viewer,
  week: Week,
  now: Moment,
) -> ProofOnly<Bool> fails nothing {
  claim result

  spec is_covered = one.looks_like(other) and differ_only_in_unfound(one, other, viewer, week, now)
  proof if is_covered
      and access.bench_at(one, viewer.key(week)) is some(was)
      and one.rough_at(week) is some(first)
      and other.rough_at(week) is some(second) {
    bench.unfound_flaws_change_nothing(was, now, first, second)
  }

  first = outcome_of(use, edit one, viewer, week, now)
  second = outcome_of(use, edit other, viewer, week, now)
  proof_only(not is_covered or (identical(first, second) and one.looks_like(other)))
}

// Whether the week isn't over, and its two roughs have one outline, and agree on each flaw that
// the viewer's work will have found by now in either lab.
spec fn differ_only_in_unfound(
  one: State,
  other: State,
  viewer: Viewer,
  week: Week,
  now: Moment,
) -> Bool {
  first = one.rough_at(week) else return false
  second = other.rough_at(week) else return false
  was = access.bench_at(one, viewer.key(week)) else return first.stone == second.stone
  at_first = was.after_work(now, first) else return false
  at_second = was.after_work(now, second) else return false
  now < was.closes_at and bench.differ_only_in_unfound(first, second, at_first, at_second)
}
