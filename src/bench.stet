// One trainee's work on one week's stone. Orders are carried out one at a time, from the front of
// the queue.
part batch, proofs/bench, proofs/bench_terms, proofs/unfound

import json { Json }
import server/store
import ./discovery { Inspection }
import ./flaws { Flaw }
import ./lap { Cut, Plane, Point }
import ./rough { Rough }
import ./shape { Shape }
import ./stone { Stone }
import ./valuation { Valuation }

pub type Work = cut(Cut) | inspection(Inspection)
pub Work is Json { tag = :member("type") }

pub fn Work.duration(self) -> Duration {
  match self {
    :cut(_) => 2h
    :inspection(_) => 4h
  }
}

// Where the lap goes, if it's a cut.
fn Work.plane(self) -> Plane? {
  if self is :cut(cut) { cut.plane() } else { none }
}

pub data Order { id: Text, work: Work, placed_at: Moment }

// `found` has the flaws that the trainee didn't know of before this order.
pub data Finished { order: Order, at: Moment, found: List<Flaw> }

// `missed` has the rough's flaws that the trainee never found.
pub data Appraisal { valuation: Valuation, missed: List<Flaw> }

pub type Bench {
  pub readonly stone: Stone,
  pub readonly closes_at: Moment,
  pub readonly queue: List<Order> = [],
  pub readonly finished: List<Finished> = [],
  pub readonly appraisal: Appraisal? = none,
  free_at: Moment = Moment.epoch(),  // when the last order was finished, abandoned or put back
}
  // No order is finished sooner than its hours after it was placed, or after the one before it.
  claim every done in @finished {
    done.order.placed_at + done.order.work.duration() <= done.at <= @free_at
  }
  claim every at in 1..@finished.size {
    @finished[at - 1].at + @finished[at].order.work.duration() <= @finished[at].at
  }

  // The whole queue will be finished by closing time.
  claim @queue.size == 0 or last_finish(@queue, @free_at) <= @closes_at

  // Nothing that's done at a bench puts material back.
  claim every method {
    every point: Point {
      if @stone.holds(point) { (old @stone).holds(point) }
    }
  }

  // A stone that can't be sliced couldn't be appraised, so no change to the queue may lead to
  // one.
  claim every method {
    if (old self).plan_is_closed() { @plan_is_closed() }
  }

  // Finished work is never undone.
  claim every method { @continues(old self) }

  // Once a stone has been appraised, neither it nor its price ever changes.
  claim if @appraisal is not none { @queue.is_empty() }
  claim every method {
    if old @appraisal is not none { @appraisal == old @appraisal and @stone == old @stone }
  }

pub Bench is store.Row

pub fn Bench.new(rough: Rough, closes_at: Moment) -> Bench {
  claim result.is_made_from(rough) and result.closes_at == closes_at
  claim result.orders().is_empty() and result.appraisal is none
  claim result.plan_is_closed()

  check_closed(rough.stone)
  Bench { stone: rough.stone, closes_at }
}

pub type Refusal = no_time | no_time_to_start_over | misses_stone | no_such_order

// Adds an order to the queue, and returns when it will be finished.
pub fn Bench.place(edit self, take order: Order) -> Moment {
  spec promised = end_of_queue(old @queue + [old order], old @free_at)
  spec has_time = promised <= old @closes_at and old @appraisal is none
  spec misses = (old order).work is :cut(cut)
    and not Shape((old self).planned_stone()).is_reached_by(cut.plane())

  // There are just two reasons to refuse an order.
  claim if not has_time { fails :no_time } else if misses { fails :misses_stone } else { succeeds }
  claim if fails { identical(self, old self) }
  claim if succeeds {
    result == promised and self == Bench { ..old self, queue: old @queue + [old order] }
  }

  done_at = finish_time(order, last_finish(@queue, @free_at))
  if done_at > @closes_at or @appraisal is not none { fail Refusal.no_time }
  if order.work is :cut(cut) {
    var planned = @planned_stone()
    if not Shape(planned).is_reached_by(cut.plane()) { fail Refusal.misses_stone }
    planned.grind(cut.plane())
    check_closed(planned)
  }

  @queue.push(order)
  done_at
}

// Takes an order off the queue. If it had begun, its time is lost but the stone is unharmed.
pub fn Bench.cancel(edit self, id: Str, now: Moment) {
  // An order whose time has come can't be taken back.
  proved require @is_caught_up(now)

  // Any order that's waiting can be canceled, and the others keep their turns.
  claim succeeds == (old @queue).any(order => order.id == id)
  claim if fails { identical(self, old self) }
  claim if succeeds {
    any at in 0..(old @queue).size {
      (old @queue)[at].id == id and @queue == (old @queue).without(at)
    }
  }

  claim self == Bench { ..old self, queue: @queue, free_at: @free_at }

  // The next order gets none of the time that was spent, but the work ends no later.
  claim if (old @queue).first()?.id == id { @free_at >= now } else { @free_at == old @free_at }
  claim end_of_queue(@queue, @free_at) <= end_of_queue(old @queue, old @free_at)

  at = @queue.find_where(order => order.id == id) else fail Refusal.no_such_order
  proof ends_sooner_without(@queue, at, @free_at)
  proof ends_after_first(@queue, @free_at)
  proof ends_sooner_if_free_sooner(
    @queue[1..],
    max(@free_at, now),
    end_of_queue(@queue[..1], @free_at),
  )
  if at == 0 { @free_at = max(@free_at, now) }
  _ = @queue.remove(at)
  check_closed(@planned_stone())
}

// Moves an order to the front of the queue, and begins it. The one that was under way will start
// over, so the queue ends later by the time that it had taken.
pub fn Bench.start(edit self, id: Str, now: Moment) {
  // An order whose time has come is neither started nor put back.
  proved require @is_caught_up(now)

  // There are just two reasons to refuse, and the order that's under way is left to carry on.
  claim match (old @queue).find_where(order => order.id == id) {
    none => fails :no_such_order
    some(0) => succeeds and identical(self, old self)
    some(at) => if end_of_queue(with_first(old @queue, at), max(old @free_at, now))
        > old @closes_at {
      fails :no_time_to_start_over
    } else {
      succeeds and @queue == with_first(old @queue, at) and @free_at == max(old @free_at, now)
    }
  }

  claim if fails { identical(self, old self) }
  claim self == Bench { ..old self, queue: @queue, free_at: @free_at }

  // No order is lost, added or altered, and the queue will leave the same stone.
  claim is_permutation(@queue, old @queue)
  claim @has_plan_of(old self)

  at = @queue.find_where(order => order.id == id) else fail Refusal.no_such_order
  if at == 0 { return }

  queue = @queue[at..at + 1] + @queue[..at] + @queue[at + 1..]
  free_at = max(@free_at, now)
  if last_finish(queue, free_at) > @closes_at { fail Refusal.no_time_to_start_over }

  @queue = queue
  @free_at = free_at
  check_closed(@planned_stone())
}

// Panics if the stone's faces don't close. That would be a bug in the slicing, and it should fail
// the request that asked for such a stone, before anything is saved.
fn check_closed(stone: Stone) {
  claim closed_shape(stone) is not none

  _ = Shape(stone)
}

// Finishes each order whose time has come. The result is the same however late this is called.
pub fn Bench.work_until(edit self, now: Moment, rough: Rough) {
  // Every order is either finished or still waiting, and none is finished early.
  claim @orders() == (old self).orders()
  claim every at in (old @finished).size..@finished.size { @finished[at].at <= now }
  claim @is_caught_up(now) and @finished.size == (old self).finished_by(now)
  claim identical(some(self), (old self).after_work(now, rough))
  claim @planned_planes() == (old self).planned_planes()
  claim @appraisal == old @appraisal and @closes_at == old @closes_at
  claim if (old self).is_made_from(rough) { @is_made_from(rough) }

  while @next_finish() is some(at) and at <= now {
    invariant identical(@after_work(now, rough), (old self).after_work(now, rough))
    invariant @finished_by(now) == (old self).finished_by(now)

    @finish_first(rough)
  }
}

fn Bench.finish_first(edit self, rough: Rough) {
  require not @queue.is_empty()

  claim @queue == (old @queue)[1..] and @free_at == end_of_queue((old @queue)[..1], old @free_at)
  claim @finished.last() is some(done)
    and @finished == old @finished + [done]
    and done.order == (old @queue)[0]
    and done.at == @free_at
    and done.order.work.sight() is some(sight)
    and done.found
      == leaving_out((old self).found_flaws(), sight.finds(@stone, rough.hidden_flaws()))
  claim @stone.planes
    == (old @stone).planes + (old @queue)[..1].filter_map(order => order.work.plane())
  claim @planned_planes() == (old self).planned_planes()
  claim if (old self).is_made_from(rough) { @is_made_from(rough) }

  proof ends_after_first(@queue, @free_at)
  known = @known_flaws()
  order = @queue.remove(0)
  @free_at = finish_time(order, @free_at)
  seen = carry_out(order.work, edit @stone, rough.hidden_flaws())
  @finished.push(Finished { order, at: @free_at, found: seen.filter(flaw => not known.has(flaw)) })
}

// Values the stone, if its week is over and that hasn't been done.
pub fn Bench.appraise_if_due(edit self, now: Moment, rough: Rough) {
  proved require @is_caught_up(now)

  claim if now < @closes_at { identical(self, old self) }
  claim if now >= @closes_at { @appraisal is not none }
  claim self == Bench { ..old self, appraisal: @appraisal }
  claim if (old self).is_made_from(rough) { @is_made_from(rough) }

  // The appraisal is of this stone with all of the rough's flaws, and it shows them all.
  claim if old @appraisal is none and @appraisal is some(appraisal) {
    appraisal.valuation == valuation.of(@stone, rough.hidden_flaws())
      and every flaw in rough.hidden_flaws() {
        @found_flaws().has(flaw) != appraisal.missed.has(flaw)
      }
  }

  if now < @closes_at or @appraisal is not none { return }
  proof ends_after_first(@queue, @free_at)

  // Every flaw that's still inside counts, whether or not the trainee has found it.
  (flaws, known) = (rough.hidden_flaws(), @known_flaws())
  @appraisal = Appraisal {
    valuation: valuation.of(@stone, flaws),
    missed: flaws.filter(flaw => not known.has(flaw)),
  }
}

// Returns the flaws that the work shows.
fn carry_out(work: Work, edit stone: Stone, flaws: [Flaw]) -> List<Flaw> {
  claim stone.planes == (old stone).planes + if work.plane() is some(plane) { [plane] } else { [] }
  claim work.sight() is some(sight) and result == sight.finds(stone, flaws)

  match work {
    :cut(cut) => {
      stone.grind(cut.plane())
      discovery.by_cut(stone, cut.plane(), flaws)
    }
    :inspection(inspection) => discovery.by_inspection(stone, inspection, flaws)
  }
}

fn finish_time(order: Order, free_at: Moment) -> Moment {
  max(free_at, order.placed_at) + order.work.duration()
}

fn last_finish(orders: [Order], free_at: Moment) -> Moment {
  claim result == end_of_queue(orders, free_at)

  var end = free_at
  for order in orders { end = finish_time(order, end) }
  end
}

// When the bench next needs attention. That's none once the stone has been appraised.
pub fn Bench.next_due(self) -> Moment? {
  claim if @appraisal is none { result is some(at) and at <= @closes_at }

  // That time has come just when there's an order to finish or a stone to appraise.
  claim every now: Moment {
    (result is some(at) and at <= now)
      == (not @is_caught_up(now) or (@appraisal is none and @closes_at <= now))
  }

  if @appraisal is not none { none } else { @next_finish() else @closes_at }
}

fn Bench.next_finish(self) -> Moment? { finish_time(try @queue.first(), @free_at) }

// When each order in the queue will be finished.
pub fn Bench.schedule(self) -> List<Moment> {
  claim result.size == @queue.size
  claim every at, time in result { time == end_of_queue(@queue[..at + 1], @free_at) }
  claim if result.last() is some(time) { time == end_of_queue(@queue, @free_at) }

  var times = List<Moment>()
  for order in @queue { times.push(finish_time(order, times.last() else @free_at)) }
  times
}

// The stone as it will be once the queue is empty.
pub fn Bench.planned_stone(self) -> Stone {
  claim result.planes == @planned_planes()

  stone_after(@queue, @stone)
}

fn stone_after(orders: [Order], take stone: Stone) -> Stone {
  claim result.planes == (old stone).planes + planes_of(orders)

  for order in orders {
    if order.work is :cut(cut) { stone.grind(cut.plane()) }
  }

  stone
}

pub fn Bench.known_flaws(self) -> List<Flaw> {
  claim result == @found_flaws() + (@appraisal?.missed else [])

  found = @finished.flat_map(done => done.found)
  if @appraisal is some(appraisal) { found + appraisal.missed } else { found }
}

// Whether this bench has all the cuts, the finished work and any appraisal of the earlier one.
pub fn Bench.continues(self, earlier: Bench) -> Bool {
  @stone.planes.first_items(earlier.stone.planes.size) == earlier.stone.planes
    and @finished.first_items(earlier.finished.size) == earlier.finished
    and (earlier.appraisal is none or @appraisal == earlier.appraisal)
}

// Whether all that's been finished or appraised since the earlier bench, if any, was due by `now`.
pub fn Bench.is_on_time(self, earlier: Bench?, now: Moment) -> Bool {
  (@appraisal == earlier?.appraisal or @closes_at <= now)
    and every at in (earlier?.finished.size else 0)..@finished.size { @finished[at].at <= now }
}
