// Proofs about benches, and the lemmas behind their claims.
part of bench

// Two trainees who finish the same cuts on the same rough get the same appraisal, whatever the
// order and the times of those cuts, and whatever else they inspect or cancel.
pub proof fn same_cuts_earn_same_price(one: Bench, other: Bench, rough: Rough) {
  require one.is_made_from(rough), other.is_made_from(rough)
  require one.has_cuts_of(other), other.has_cuts_of(one)

  claim if one.appraisal is some(first) and other.appraisal is some(second) {
    first.valuation == second.valuation
  }

  valuation.order_of_cuts_is_ignored(one.stone, other.stone, rough.hidden_flaws())
}

// Two queues with the same plan, as before and after a start, leave the same solid and price.
pub proof fn same_plan_leaves_same_stone(
  one: Bench,
  other: Bench,
  first: Stone,
  second: Stone,
  flaws: [Flaw],
) {
  require one.has_plan_of(other)
  require first.planes == one.planned_planes(), second.planes == other.planned_planes()

  claim every point: Point { first.holds(point) == second.holds(point) }
  claim if valuation.of(first, flaws) returns ours {
    if valuation.of(second, flaws) returns theirs { ours == theirs }
  }

  valuation.order_of_cuts_is_ignored(first, second, flaws)
}

// When a stone comes to be appraised, slicing it doesn't panic.
pub proof fn is_closed_at_appraisal(bench: Bench, now: Moment) {
  require bench.plan_is_closed(), bench.is_caught_up(now), now >= bench.closes_at

  claim bench.queue.is_empty() and Shape(bench.stone) returns _

  ends_after_first(bench.queue, bench.free_at)
}

spec fn Bench.has_cuts_of(self, other: Bench) -> Bool {
  every theirs in other.finished {
    theirs.order.work is :inspection(_)
      or @finished.any(ours => ours.order.work == theirs.order.work)
  }
}

proof fn ends_after_first(orders: [Order], free_at: Moment) {
  claim if orders.size > 0 {
    end_of_queue(orders, free_at) == end_of_queue(orders[1..], end_of_queue(orders[..1], free_at))
  }
}

proof fn ends_sooner_if_free_sooner(orders: [Order], sooner: Moment, later: Moment) {
  claim if sooner <= later { end_of_queue(orders, sooner) <= end_of_queue(orders, later) }
}

proof fn ends_sooner_without(orders: [Order], at: Int, free_at: Moment) {
  require 0 <= at < orders.size

  claim end_of_queue(orders.without(at), free_at) <= end_of_queue(orders, free_at)
}
