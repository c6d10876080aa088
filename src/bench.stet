// One trainee's work on one week's stone. Orders are carried out one at a time, in the order that
// they were placed.
import json { Json }
import server/store
import ./discovery { Inspection }
import ./flaws { Flaw }
import ./lap { Cut, Point }
import ./rough { Rough }
import ./shape { Shape }
import ./stone { Stone }
import ./valuation { Valuation }

pub type Work = cut(Cut) | inspection(Inspection)
pub Work is Json { tag = :member("type") }

pub fn Work.duration(self) -> Duration {
  match self {
    :cut(_) => 2h
    :inspection(_) => 4h
  }
}

pub data Order { id: Text, work: Work, placed_at: Moment }

// `found` has the flaws that the trainee didn't know of before this order.
pub data Finished { order: Order, at: Moment, found: List<Flaw> }

// `missed` has the rough's flaws that the trainee never found.
pub data Appraisal { valuation: Valuation, missed: List<Flaw> }

pub type Bench {
  pub readonly stone: Stone,
  pub readonly closes_at: Moment,
  pub readonly queue: List<Order> = [],
  pub readonly finished: List<Finished> = [],
  pub readonly appraisal: Appraisal? = none,
  free_at: Moment = Moment.epoch(),  // when the last order was finished or abandoned
}
  // No order is finished sooner than its hours after it was placed, or after the one before it.
  claim every done in @finished {
    done.order.placed_at + done.order.work.duration() <= done.at <= @free_at
  }
  claim every at in 1..@finished.size {
    @finished[at - 1].at + @finished[at].order.work.duration() <= @finished[at].at
  }

  // Nothing that's done at a bench puts material back.
  claim every method {
    every point: Point {
      if @stone.holds(point) { (old @stone).holds(point) }
    }
  }

  // Once a stone has been appraised, neither it nor its price ever changes.
  claim if @appraisal is not none { @queue.is_empty() }
  claim every method {
    if old @appraisal is not none { @appraisal == old @appraisal and @stone == old @stone }
  }

pub Bench is store.Row

pub fn Bench.new(rough: Rough, closes_at: Moment) -> Bench {
  claim result.stone == rough.stone

  Bench { stone: rough.stone, closes_at }
}

pub type Refusal = no_time | misses_stone | no_such_order

// Adds an order to the queue, and returns when it will be finished.
pub fn Bench.place(edit self, take order: Order) -> Moment {
  claim if succeeds { result <= @closes_at and @queue == old @queue + [old order] }
  claim if fails { identical(self, old self) }

  done_at = finish_time(order, @schedule().last() else @free_at)
  if done_at > @closes_at or @appraisal is not none { fail Refusal.no_time }
  if order.work is :cut(cut) and not Shape(@planned_stone()).is_reached_by(cut.plane()) {
    fail Refusal.misses_stone
  }

  @queue.push(order)
  done_at
}

// Takes an order off the queue. If it had begun, its time is lost but the stone is unharmed. Call
// `work_until(now)` first, so that an order whose time has come can't be taken back.
pub fn Bench.cancel(edit self, id: Str, now: Moment) {
  claim @stone == old @stone and @finished == old @finished

  at = @queue.find_where(order => order.id == id) else fail Refusal.no_such_order
  if at == 0 { @free_at = max(@free_at, now) }
  _ = @queue.remove(at)
}

// Finishes each order whose time has come. The result is the same however late this is called.
pub fn Bench.work_until(edit self, now: Moment, rough: Rough) {
  // Every order is either finished or still waiting, and none is finished early.
  claim @orders() == (old self).orders()
  claim every at in (old @finished).size..@finished.size { @finished[at].at <= now }
  claim not (@next_finish() is some(at) and at <= now)

  while @next_finish() is some(at) and at <= now {
    order = @queue.remove(0)
    known = @known_flaws()
    seen = carry_out(order.work, edit @stone, rough.hidden_flaws())
    @finished.push(Finished { order, at, found: seen.filter(flaw => not known.has(flaw)) })
    @free_at = at
  }
}

// Values the stone, if its week is over and that hasn't been done. Call `work_until(now)` first.
pub fn Bench.appraise_if_due(edit self, now: Moment, rough: Rough) {
  claim if now < @closes_at { identical(self, old self) }
  claim if now >= @closes_at { @appraisal is not none }

  if now < @closes_at or @appraisal is not none { return }
  if not @queue.is_empty() { panic("no order is accepted that would outlast its week") }

  // Every flaw that's still inside counts, whether or not the trainee has found it.
  (flaws, known) = (rough.hidden_flaws(), @known_flaws())
  @appraisal = Appraisal {
    valuation: valuation.of(@stone, flaws),
    missed: flaws.filter(flaw => not known.has(flaw)),
  }
}

// Returns the flaws that the work shows.
fn carry_out(work: Work, edit stone: Stone, flaws: [Flaw]) -> List<Flaw> {
  claim every point: Point {
    if stone.holds(point) { (old stone).holds(point) }
  }

  match work {
    :cut(cut) => {
      stone.grind(cut.plane())
      discovery.by_cut(stone, cut.plane(), flaws)
    }
    :inspection(inspection) => discovery.by_inspection(stone, inspection, flaws)
  }
}

fn finish_time(order: Order, free_at: Moment) -> Moment {
  max(free_at, order.placed_at) + order.work.duration()
}

// When the bench next needs attention. That's none once the stone has been appraised.
pub fn Bench.next_due(self) -> Moment? {
  if @appraisal is not none { none } else { @next_finish() else @closes_at }
}

fn Bench.next_finish(self) -> Moment? { finish_time(try @queue.first(), @free_at) }

// When each order in the queue will be finished.
pub fn Bench.schedule(self) -> List<Moment> {
  var times = List<Moment>()
  for order in @queue { times.push(finish_time(order, times.last() else @free_at)) }
  times
}

// The stone as it will be once the queue is empty.
pub fn Bench.planned_stone(self) -> Stone {
  var stone = copy @stone
  for order in @queue {
    if order.work is :cut(cut) { stone.grind(cut.plane()) }
  }

  stone
}

pub fn Bench.known_flaws(self) -> List<Flaw> {
  found = @finished.flat_map(done => done.found)
  if @appraisal is some(appraisal) { found + appraisal.missed } else { found }
}

// Whether this bench has all the cuts, the finished work and any appraisal of the earlier one.
pub fn Bench.continues(self, earlier: Bench) -> Bool {
  @stone.planes.first_items(earlier.stone.planes.size) == earlier.stone.planes
    and @finished.first_items(earlier.finished.size) == earlier.finished
    and (earlier.appraisal is none or @appraisal == earlier.appraisal)
}

spec fn Bench.orders(self) -> [Order] { @finished.map(done => done.order) + @queue }
