import sim
import tasks
import ./samples { CoarseCut, cube, cut_from }

const opening = Moment.from_seconds(1_800_000_000)
const high_flaw = Flaw { kind: :feather, at: Point { x: 0, y: 0, z: 3_500 } }
const low_flaw = Flaw { kind: :cloud, at: Point { x: 0, y: 0, z: -3_500 } }

// A cube that's 10 mm a side.
fn sample_rough() -> Rough {
  Rough(cut_from(Stone {}, cube(5_000)), [high_flaw, low_flaw])
}

fn new_bench() -> Bench { Bench(sample_rough(), opening + 24h) }

fn cut_top(depth: lap.Depth) -> Work { :cut(Cut { angle: 0, index: 0, depth }) }
fn look_from(angle: lap.Angle) -> Work { :inspection(Inspection { angle, index: 0 }) }

// Returns how long after the opening the order will be finished.
fn Bench.ask(edit self, id: Str, work: Work, after: Duration = 0s) -> Duration {
  @place(Order { id, work, placed_at: opening + after }) - opening
}

test "orders take their hours one after another, and idle time isn't banked" {
  var bench = new_bench()
  expect bench.ask("a", cut_top(6_000)) == 2h and bench.ask("b", look_from(180), 1h) == 6h

  bench.work_until(opening + 2h - 1ms, sample_rough())
  expect bench.finished.is_empty() and bench.stone == sample_rough().stone
  bench.work_until(opening + 2h, sample_rough())
  expect bench.finished.size == 1 and bench.known_flaws() == [high_flaw]

  bench.work_until(opening + 10h, sample_rough())
  expect bench.known_flaws() == [high_flaw, low_flaw]
  expect bench.ask("c", look_from(0), 10h) == 14h
}

test "a flaw is only found once" {
  var bench = new_bench()
  for id in ["a", "b"] { _ = bench.ask(id, look_from(0)) }
  bench.work_until(opening + 8h, sample_rough())
  expect bench.finished.map(done => done.found.size) == [1, 0]
}

test "a cut has to reach the stone that the queue will leave" {
  var bench = new_bench()
  expect bench.ask("a", cut_top(5_000)) fails :misses_stone
  expect bench.ask("a", cut_top(5_001)) == 2h
  expect bench.ask("b", cut_top(5_001)) fails :misses_stone
}

// Twelve fill the bench's day.
type Cuts = List<Cut> where it.size <= 12

test "a cut that would grind away a point is never refused" (cuts: Cuts, point: Point) {
  var bench = new_bench()
  for cut in cuts {
    plane = cut.plane()
    takes_point =
      bench.planned_stone().holds(point) and plane.normal.height_of(point) > plane.offset
    _ = bench.ask("a", :cut(cut)) catch refusal {
      expect refusal == :misses_stone and not takes_point
      continue
    }
  }
}

test "a stone whose faces don't close never reaches a bench" {
  // No cut makes this plane, which doubles the cube's top face.
  double = Plane { normal: lap.Direction { x: 0, y: 0, z: 5_000 }, offset: 25_000_000 }
  broken = Rough(Stone { planes: sample_rough().stone.planes + [double] }, [])
  sim.allow_panics(1)
  expect tasks.isolated(() => Bench(broken, opening)) fails _
}

test "an order has to be finished by the appraisal" {
  var bench = new_bench()
  expect bench.ask("a", look_from(0), 20h + 1ms) fails :no_time
  expect bench.ask("a", look_from(0), 20h) == 24h
  expect bench.ask("b", cut_top(6_000), 20h) fails :no_time
}

test "canceling moves later orders up, but doesn't give back the time that was spent" {
  var bench = new_bench()
  for id in ["a", "b", "c"] { _ = bench.ask(id, look_from(0)) }
  bench.cancel("b", opening + 1h)
  expect bench.schedule() == [opening + 4h, opening + 8h]
  bench.cancel("a", opening + 3h)
  expect bench.schedule() == [opening + 7h]
  expect bench.cancel("a", opening + 3h) fails :no_such_order
}

test "a started order begins now, and the one that was under way starts over" {
  var bench = new_bench()
  for id in ["a", "b", "c", "d"] { _ = bench.ask(id, look_from(0)) }
  bench.start("c", opening + 1h)
  expect bench.queue.map(order => order.id) == ["c", "a", "b", "d"]
  expect bench.schedule() == [opening + 5h, opening + 9h, opening + 13h, opening + 17h]

  before = copy bench
  bench.start("c", opening + 2h)
  expect bench.start("e", opening + 2h) fails :no_such_order
  expect bench == before
}

test "an order isn't started if the time that's lost would leave work undone at the appraisal" {
  var bench = new_bench()
  _ = (bench.ask("a", look_from(0), 17h), bench.ask("b", cut_top(6_000), 17h))
  before = copy bench
  expect bench.start("b", opening + 18h + 1ms) fails :no_time_to_start_over
  bench.start("a", opening + 20h)
  expect bench == before

  bench.start("b", opening + 18h)
  expect bench.schedule() == [opening + 20h, opening + 24h]
}

test "a start gains no time if the clock is set back" {
  var bench = new_bench()
  for id in ["a", "b", "c"] { _ = bench.ask(id, look_from(0)) }
  bench.work_until(opening + 4h, sample_rough())
  bench.start("c", opening + 1h)
  expect bench.schedule() == [opening + 8h, opening + 12h]
}

test "a cut that another has left nothing for takes its hours, and shows no flaws" {
  // The flaw is within 1 mm of the bevel's plane, which misses the stone once the top is cut.
  near_bevel = Flaw { kind: :cloud, at: Point { x: 4_990, y: 0, z: 1_990 } }
  rough = Rough(cut_from(Stone {}, cube(5_000)), [near_bevel])
  var bench = Bench(rough, opening + 24h)
  _ = bench.ask("bevel", :cut(Cut { angle: 45, index: 0, depth: 4_300 }))
  _ = bench.ask("top", cut_top(7_000))
  bench.start("top", opening + 1h)
  bench.work_until(opening + 3h, rough)
  topped = Shape(bench.stone)
  bench.work_until(opening + 5h, rough)
  expect bench.finished.map(done => done.at) == [opening + 3h, opening + 5h]
  expect Shape(bench.stone) == topped and bench.known_flaws().is_empty()
}

test "the appraisal counts the flaws that are left, found or not, and ends the work" {
  var bench = new_bench()
  _ = bench.ask("a", cut_top(7_000), 22h)
  bench.work_until(opening + 24h, sample_rough())
  bench.appraise_if_due(opening + 24h - 1ms, sample_rough())
  expect bench.appraisal is none and bench.known_flaws().is_empty()

  bench.appraise_if_due(opening + 24h, sample_rough())
  expect bench.appraisal?.valuation == valuation.of(bench.stone, [low_flaw])
  expect bench.known_flaws() == [high_flaw, low_flaw] and bench.next_due() is none
}

test "an appraised stone takes no orders, even if the clock is set back" {
  var bench = new_bench()
  bench.appraise_if_due(opening + 24h, sample_rough())
  expect bench.ask("a", cut_top(7_000)) fails :no_time
}

type Minutes = Int where 0 <= it <= 300
type Step = place(Work) | cancel_first | cancel_last | wait(Minutes)

test "every order that's kept is finished by the appraisal, no later than promised" (
  steps: [Step],
) {
  var bench = new_bench(), now = opening, promised = Map<Text, Moment>()
  for number, step in steps {
    match step {
      :place(work) => {
        order = Order { id: "{number}", work, placed_at: now }
        promised["{number}"] = bench.place(order) catch _ { continue }
      }
      :cancel_first | :cancel_last => {
        order = (if step is :cancel_first { bench.queue.first() } else { bench.queue.last() })
          else continue
        bench.cancel(order.id, now)
        _ = promised.swap_remove(order.id)
      }
      :wait(minutes) => {
        now += 1m * minutes
        bench.work_until(now, sample_rough())
      }
    }
  }

  planned = bench.planned_stone()
  bench.work_until(bench.closes_at, sample_rough())
  expect bench.stone == planned and bench.finished.size == promised.size
  expect bench.finished.all(done => promised.get(done.order.id) is some(at) and done.at <= at)
}

fn top_cuts(depths: [lap.Depth]) -> Batch {
  Batch { cuts: depths.map(depth => Cut { angle: 0, index: 0, depth }) }
}

// Returns how many orders were added, which are named "0", "1" and so on.
fn Bench.ask_all(edit self, batch: Batch, after: Duration = 0s) -> Int {
  @place_batch(batch, List.filled_by(batch.cuts.size, at => "{at}"), opening + after)
}

test "a batch skips the cuts that the queue and its own earlier cuts leave nothing for" {
  var bench = new_bench()
  _ = bench.ask("a", cut_top(6_000))
  batch = top_cuts([5_500, 6_000, 7_000, 6_500, 7_000, 7_001])
  trial = bench.try_batch(batch, opening + 1h)
  expect trial.cuts.map(tried => tried.is_skipped) == [true, true, false, true, true, false]
  expect trial.done_at == opening + 6h and trial.refusal is none

  expect bench.ask_all(batch, 1h) == 2 and bench.planned_stone() == trial.stone
  expect bench.queue.map(order => order.work) == [cut_top(6_000), cut_top(7_000), cut_top(7_001)]
  expect bench.schedule() == [opening + 2h, opening + 4h, opening + 6h]
  expect bench.ask_all(batch, 1h) fails :misses_stone
}

test "a batch's last cut has to be finished by the appraisal, or none is queued" {
  var bench = new_bench()
  batch = top_cuts([6_000, 7_000, 7_000])
  expect bench.ask_all(batch, 20h + 1ms) fails :no_time
  expect bench == new_bench()
  expect bench.try_batch(batch, opening + 20h + 1ms).done_at == opening + 24h + 1ms
  expect bench.ask_all(batch, 20h) == 2
}

test "a batch that misses the stone has no time either, once the week is over" {
  var bench = new_bench()
  expect bench.ask_all(top_cuts([0]), 24h - 1ms) fails :misses_stone
  expect bench.ask_all(top_cuts([0]), 24h) fails :no_time
  expect bench.try_batch(top_cuts([0]), opening + 30h).done_at == opening + 30h

  // That stands even if the clock is set back.
  bench.appraise_if_due(opening + 24h, sample_rough())
  expect bench.ask_all(top_cuts([each(0, 7_000)])) fails :no_time
}

test "replacing keeps the order that's under way, from the instant that it begins" {
  var bench = new_bench()
  for (id, depth) in [("a", 6_000), ("b", 6_100), ("c", 6_200)] {
    _ = bench.ask(id, cut_top(depth))
  }

  bench.work_until(opening + 2h, sample_rough())
  expect bench.ask_all(Batch { ..top_cuts([6_100, 6_150]), replaces: true }, 2h) == 1
  expect bench.queue.map(order => order.id) == ["b", "0"]
  expect bench.schedule() == [opening + 4h, opening + 6h]
}

// A slow model of a batch, which cancels and places single orders at a bench that never closes. It
// returns whether each cut was skipped.
fn one_at_a_time(edit bench: Bench, batch: Batch, ids: [Text], now: Moment) -> List<Bool> {
  (queue, schedule) = (copy bench.queue, bench.schedule())
  for at, order in queue {
    has_begun = schedule[at] - order.work.duration() <= now
    if batch.replaces and order.work is :cut(_) and not has_begun { bench.cancel(order.id, now) }
  }

  var skipped = List<Bool>()
  for cut in batch.cuts {
    id = ids[skipped.count(is_skipped => not is_skipped)]
    _ = bench.place(Order { id, work: :cut(cut), placed_at: now }) catch refusal {
      expect refusal == :misses_stone
      skipped.push(true)
      continue
    }

    skipped.push(false)
  }

  skipped
}

// Whole hours and coarse cuts, so that times tie and cuts repeat.
type Hours = Int where 0 <= it <= 6
type FewCuts = List<CoarseCut> where 1 <= it.size <= 8
type Move = queue(FewCuts) | replace(FewCuts) | inspect | cancel_first | wait(Hours)

test "a batch and its trial agree with placing its cuts one at a time" (moves: [Move]) {
  var bench = new_bench(), now = opening
  for number, move in moves {
    match move {
      :queue(cuts) | :replace(cuts) => {
        batch = Batch { cuts: cuts.map(coarse => coarse.cut()), replaces: move is :replace(_) }
        ids = List.filled_by(cuts.size, at => "{number}.{at}")
        bench = expect_like_model(bench, batch, ids, now)
      }
      :inspect => _ = bench.ask("i{number}", look_from(0), now - opening) catch _ { continue }
      :cancel_first => bench.cancel(bench.queue.first()?.id else continue, now)
      :wait(hours) => {
        now += 1h * hours
        bench.work_until(now, sample_rough())
      }
    }
  }
}

// Returns the bench that the batch leaves.
fn expect_like_model(before: Bench, batch: Batch, ids: [Text], now: Moment) -> Bench {
  var model = Bench { ..before, closes_at: opening + 10_000h }
  skipped = one_at_a_time(edit model, batch, ids, now)
  done_at = model.schedule().last() else now
  is_late = now >= before.closes_at or done_at > before.closes_at
  refusal: Refusal? = if is_late {
    :no_time
  } else if skipped.has(false) {
    none
  } else {
    :misses_stone
  }

  trial = before.try_batch(batch, now)
  expect trial.cuts.map(tried => tried.cut) == batch.cuts
  expect trial.cuts.map(tried => tried.is_skipped) == skipped
  expect trial.stone == model.planned_stone() and trial.done_at == done_at
  expect trial.refusal == refusal

  var bench = copy before
  added = bench.place_batch(batch, ids, now) catch reason {
    expect refusal == reason and bench == before
    return bench
  }

  expect refusal is none and added == skipped.count(is_skipped => not is_skipped)
  expect bench == Bench { ..model, closes_at: before.closes_at }
  bench
}

// A slow model of the queue, which is worked an hour at a time. `spent` is the time that the first
// order has had.
data HourlyBench {
  now: Moment = opening,
  spent: Duration = 0s,
  waiting: List<Order> = [],
  done: List<(Text, Moment)> = [],
}

fn HourlyBench.work_an_hour(edit self) {
  @now += 1h
  if @waiting.is_empty() { return }
  @spent += 1h
  if @spent == @waiting[0].work.duration() {
    @done.push((@waiting.remove(0).id, @now))
    @spent = 0s
  }
}

fn HourlyBench.started(self, at: Int) -> HourlyBench {
  var next = copy self
  order = next.waiting.remove(at)
  next.waiting.insert(0, order)
  if at > 0 { next.spent = 0s }
  next
}

// When each order will have been finished, if nothing else is asked.
fn HourlyBench.outcome(self) -> List<(Text, Moment)> {
  var later = copy self
  while not later.waiting.is_empty() { later.work_an_hour() }
  later.done
}

type Turn = Int where 0 <= it < 12
type Action = cut(CoarseCut) | inspect | start(Turn) | cancel(Turn) | wait(Hours)

test "starting agrees with working hour by hour, and never changes the planned stone" (
  first_cuts: FewCuts,
  actions: [Action],
) {
  // This rough is large enough for most coarse cuts to reach.
  rough = Rough(cut_from(Stone {}, cube(3_000)), [high_flaw, low_flaw])
  var bench = Bench(rough, opening + 24h), model = HourlyBench {}
  for number, action in first_cuts.map(coarse => Action.cut(coarse)) + actions {
    match action {
      :cut(_) | :inspect => {
        work: Work = if action is :cut(coarse) { :cut(coarse.cut()) } else { look_from(0) }
        order = Order { id: "{number}", work, placed_at: model.now }
        _ = bench.place(order) catch _ { continue }
        model.waiting.push(order)
      }
      :start(turn) => {
        if model.waiting.is_empty() { continue }
        (before, started) = (copy bench, model.started(turn % model.waiting.size))
        if started.outcome().any(((_, at)) => at > bench.closes_at) {
          expect bench.start(started.waiting[0].id, model.now) fails :no_time_to_start_over
          expect bench == before
        } else {
          bench.start(started.waiting[0].id, model.now)
          expect Shape(bench.planned_stone()) == Shape(before.planned_stone())
          model = started
        }
      }
      :cancel(turn) => {
        if model.waiting.is_empty() { continue }
        at = turn % model.waiting.size
        bench.cancel(model.waiting.remove(at).id, model.now)
        if at == 0 { model.spent = 0s }
      }
      :wait(hours) => {
        for _ in 0..hours { model.work_an_hour() }
        bench.work_until(model.now, rough)
      }
    }

    expect bench.queue == model.waiting
    expect bench.finished.map(done => done.at) + bench.schedule()
      == model.outcome().map(((_, at)) => at)
  }

  planned = bench.planned_stone()
  bench.work_until(bench.closes_at, rough)
  expect bench.stone == planned
  expect bench.finished.map(done => (copy done.order.id, done.at)) == model.outcome()
}
