// The terms that the claims about benches and batches use. None of this runs. Some of it says again
// what the code works out, as `end_of_queue` does for `last_finish`. Keep those apart, or one slip
// would change both the code and what it's checked against.
part of bench

// Whether each order that isn't among the earlier ones is timed from `now`.
pub spec fn Bench.backdates_nothing(self, earlier: [Order], now: Moment) -> Bool {
  every order in @orders() { order.placed_at == now or earlier.has(order) }
}

// Whether this bench still has each of the earlier one's orders whose time had come by `now`.
pub spec fn Bench.keeps_due_orders(self, earlier: Bench, now: Moment) -> Bool {
  count = earlier.finished_by(now)
  @orders().first_items(count) == earlier.orders().first_items(count)
}

// How many orders will have been finished by `now`.
spec fn Bench.finished_by(self, now: Moment) -> Int {
  @finished.size + count_due(@queue, @free_at, now)
}

// The stone is the rough less the finished cuts, every flaw that was found is one of the rough's,
// and any appraisal is that of this stone with all of the rough's flaws.
pub spec fn Bench.is_made_from(self, rough: Rough) -> Bool {
  opaque

  @stone.planes == rough.stone.planes + @finished.filter_map(done => done.order.work.plane())
    and @finished.all(done => done.found.all(flaw => rough.hidden_flaws().has(flaw)))
    and (@appraisal is none or @appraisal?.valuation == true_value(@stone, rough))
}

// The stone that the queue will leave has been sliced, and its faces closed.
pub spec fn Bench.plan_is_closed(self) -> Bool {
  every plan: Stone {
    if plan.planes == @planned_planes() { closed_shape(plan) is not none }
  }
}

// Whether the two queues will leave stones with the same planes, in whatever order.
pub spec fn Bench.has_plan_of(self, other: Bench) -> Bool {
  every plane: Plane {
    @planned_planes().has(plane) == other.planned_planes().has(plane)
  }
}

spec fn Bench.planned_planes(self) -> [Plane] {
  @stone.planes + @queue.filter_map(order => order.work.plane())
}

// These two are only for proofs, to which an optional is none if the call panics.
fn closed_shape(stone: Stone) -> Shape? { Shape(stone) }

fn true_value(stone: Stone, rough: Rough) -> Valuation? {
  valuation.of(stone, rough.hidden_flaws())
}

spec fn Bench.found_flaws(self) -> [Flaw] { @finished.flat_map(done => done.found) }

// Every order that was accepted and not canceled, whether it's finished or still waiting.
pub spec fn Bench.orders(self) -> [Order] { @finished.map(done => done.order) + @queue }

// Whether each order whose time has come has been finished, as it has after `work_until(now)`.
pub spec fn Bench.is_caught_up(self, now: Moment) -> Bool {
  @queue.is_empty() or now < end_of_queue(@queue[..1], @free_at)
}

// When a bench that's free at `free_at` will have finished all of these orders.
spec fn end_of_queue(orders: [Order], free_at: Moment) -> Moment {
  claim result >= free_at

  last = orders.last() else return free_at
  max(end_of_queue(orders[..orders.size - 1], free_at), last.placed_at) + last.work.duration()
}

// These orders, with the one at `at` moved to the front.
spec fn with_first(orders: [Order], at: Int) -> [Order] {
  require 0 <= at < orders.size

  [orders[at]] + orders.without(at)
}

spec fn count_due(orders: [Order], free_at: Moment, now: Moment) -> Int {
  claim 0 <= result <= orders.size

  if orders.is_empty() or now < end_of_queue(orders[..1], free_at) { return 0 }
  1 + count_due(orders[1..], end_of_queue(orders[..1], free_at), now)
}

// An order for each of these cuts, placed at `now`.
pub spec fn as_orders(cuts: [Cut], ids: [Text], now: Moment) -> [Order] {
  claim result.size == cuts.size
  claim every at, order in result { order.work == :cut(cuts[at]) and order.placed_at == now }

  last = cuts.last() else return []
  earlier = cuts[..cuts.size - 1]
  as_orders(earlier, ids, now)
    + [Order { id: ids.get(earlier.size) else "", work: :cut(last), placed_at: now }]
}

// When a bench that's free at `free_at` will have finished this many cuts that are placed at `now`.
spec fn end_of_cuts(count: Int, free_at: Moment, now: Moment) -> Moment {
  if count <= 0 { free_at } else { max(end_of_cuts(count - 1, free_at, now), now) + 2h }
}

spec fn planes_of(orders: [Order]) -> [Plane] { orders.filter_map(order => order.work.plane()) }

spec fn planes_cut_by(cuts: [Cut]) -> [Plane] { cuts.filter_map(cut => Work.cut(cut).plane()) }

spec fn inspections_in(orders: [Order]) -> [Order] {
  orders.filter(order => order.work is :inspection(_))
}
