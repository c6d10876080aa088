// The routes for a trainee's own stone.
import error
import json { Json }
import server/http { Created, Reply, Request, Response, SignedIn }
import server/marks
import server/saved_state { Tx }
import server/verbs { Verbs }
import ./access { Viewer }
import ./bench { Batch, Bench, Order, Refusal, Work }
import ./design { Design, Name, Steps }
import ./discovery { Inspection }
import ./lap { Cut }
import ./names { NameKey }
import ./picture
import ./report { Measurements, QueuedOrder, Report, TrialReport }
import ./roster
import ./rough
import ./state { State, database }
import ./weeks { Week }

pub fn add_routes(edit router: http.Router<Text>) {
  router.write("POST /stones", collect)
  router.read("GET /stones/:week", show)
  router.read("GET /stones/:week/faces", measure)
  router.read("GET /stones/:week/picture.svg", draw)
  router.write("POST /stones/:week/cuts", order_cut)
  router.write("POST /stones/:week/inspections", order_inspection)
  router.write("POST /stones/:week/batches", order_batch)
  router.read("POST /stones/:week/trials", try_design)
  router.write("DELETE /stones/:week/orders/:id", cancel)
  router.write("POST /stones/:week/orders/:id/start", start)
}

pub data Collected is Json { week: Week, appraisal_at: Moment }

// Hands the caller this week's rough. The first to ask has it invented.
fn collect(caller: SignedIn<Text>, request: Request) -> Response {
  database.write(request, caller, (state, tx) => {
    name = access.writer_name(tx) else panic("a write is refused once its account is gone")
    (viewer, week) = (access.writer_for(tx), weeks.containing(tx.now))
    check_may_collect(state, viewer, name, week)

    if not state.has_rough(week) { state.add_rough(week, rough.invent()) }
    state.receipts.insert((name, week), ())
    Created(hand_out(edit state, viewer, week)).respond()
  })
}

// These are all of the reasons to refuse a stone. Several may apply, and the first is the answer,
// so their sequence matters. In a closed week, an account that has the stone gets
// `already_collected`. But a name that left and rejoined gets `no_time`, and so its answer doesn't
// depend on whether the attendant has forgotten its receipt yet.
pub fn check_may_collect(state: State, viewer: Viewer, name: NameKey, week: Week) {
  if not roster.is_enrolled(name) {
    fail error.forbidden("Your name isn't on the lab's roster.", code: "not_enrolled")
  }

  if state.benches.has(viewer.key(week)) {
    fail error.conflict("You already have this week's stone.", code: "already_collected")
  }

  if state.is_closed(week) {
    fail error.conflict("This week has already been closed.", code: "no_time")
  }

  if state.receipts.has((name, week)) {
    fail error.conflict("This name has already had this week's stone.", code: "already_collected")
  }
}

// Gives the viewer the week's rough, which has to have been invented.
pub fn hand_out(edit state: State, viewer: Viewer, week: Week) -> Collected {
  appraisal_at = weeks.end_of(week)
  access.save_bench(edit state, viewer, week, Bench(state.rough_of(week), appraisal_at))
  Collected { week, appraisal_at }
}

fn show(caller: SignedIn<Text>, request: Request, week: Str) -> Report {
  read_bench(caller, request, week, report.of)
}

fn measure(caller: SignedIn<Text>, request: Request, week: Str) -> Measurements {
  read_bench(caller, request, week, (_, bench) => report.measurements(bench.stone))
}

fn draw(caller: SignedIn<Text>, request: Request, week: Str) -> Response {
  svg = read_bench(caller, request, week, (_, bench) => copy picture.of(bench).text().bytes)
  http.bytes(200, "image/svg+xml", svg)
}

fn read_bench<T: Copy + Owned>(
  caller: SignedIn<Text>,
  request: Request,
  week: Str,
  describe: pure fn(Week, Bench) -> T,
) -> T {
  monday = error.found(weeks.parse(week, Clock.now()))
  database.read(request, state => {
    describe(monday, error.found(access.find_bench(state, access.viewer_for(caller), monday)))
  })
}

type BenchChange =
  pure fn(edit State, edit Tx, Viewer, Week) -> Response fails error.Error allowing marks.InTx

// Makes a change to the caller's bench. The change's own time says which week is "current".
fn write_bench(
  caller: SignedIn<Text>,
  request: Request,
  week: Str,
  change: BenchChange,
) -> Response {
  database.write(request, caller, (state, tx) => {
    monday = error.found(weeks.parse(week, tx.now))
    change(edit state, edit tx, access.writer_for(tx), monday)
  })
}

fn order_cut(caller: SignedIn<Text>, request: Request, week: Str, cut: Cut) -> Response {
  place_order(caller, request, week, :cut(cut))
}

fn order_inspection(
  caller: SignedIn<Text>,
  request: Request,
  week: Str,
  view: Inspection,
) -> Response {
  place_order(caller, request, week, :inspection(view))
}

fn place_order(caller: SignedIn<Text>, request: Request, week: Str, work: Work) -> Response {
  write_bench(caller, request, week, (state, tx, viewer, monday) => {
    order = Order { id: tx.new_id(), work, placed_at: tx.now }
    Created(add_to_queue(edit state, viewer, monday, order)).respond()
  })
}

pub fn add_to_queue(edit state: State, viewer: Viewer, week: Week, order: Order) -> QueuedOrder {
  claim if succeeds {
    state.carries_on(old state, viewer.key(week), order.placed_at)
  }

  // An order that's accepted is saved, after all of the earlier ones.
  claim if succeeds {
    state.orders_at(viewer.key(week)) == (old state).orders_at(viewer.key(week)) + [order]
  }

  var bench = bench_as_of(state, viewer, week, order.placed_at)
  due_at = bench.place(order) catch refusal { fail explained(refusal) }
  access.save_bench(edit state, viewer, week, bench)
  QueuedOrder { id: order.id, work: order.work, due_at }
}

data BatchRequest is Json { steps: Steps?, design: Name?, replace: Bool = false }
  where (steps is none) != (design is none), "must have either steps or a design, and not both"

fn BatchRequest.batch(self, state: State, viewer: Viewer) -> Batch {
  chosen = if @design is some(name) {
    error.found(access.find_design(state, viewer, name))
  } else {
    Design { steps: @steps else panic("a request without a design has steps") }
  }

  Batch { cuts: chosen.cuts(), replaces: @replace }
}

pub data QueuedBatch is Json { orders: List<QueuedOrder>, skipped: Int }

fn order_batch(
  caller: SignedIn<Text>,
  request: Request,
  week: Str,
  wanted: BatchRequest,
) -> Response {
  write_bench(caller, request, week, (state, tx, viewer, monday) => {
    batch = wanted.batch(state, viewer)
    ids = batch.cuts.map(_ => tx.new_id())
    Created(add_batch(edit state, viewer, monday, batch, ids, tx.now)).respond()
  })
}

pub fn add_batch(
  edit state: State,
  viewer: Viewer,
  week: Week,
  batch: Batch,
  ids: [Text],
  now: Moment,
) -> QueuedBatch {
  claim if succeeds { state.carries_on(old state, viewer.key(week), now) }

  // No order is dropped unless the batch replaces, and never an inspection.
  claim every order in (old state).orders_at(viewer.key(week)) {
    state.orders_at(viewer.key(week)).has(order) or (batch.replaces and order.work is :cut(_))
  }

  var bench = bench_as_of(state, viewer, week, now)
  added = bench.place_batch(batch, ids, now) catch refusal { fail explained(refusal) }
  orders = copy report.queue_at(bench).last_items(added)
  access.save_bench(edit state, viewer, week, bench)
  QueuedBatch { orders, skipped: batch.cuts.size - added }
}

fn try_design(
  caller: SignedIn<Text>,
  request: Request,
  week: Str,
  wanted: BatchRequest,
) -> TrialReport {
  // A change is timed in whole milliseconds, and a trial has to see the same moment as it would.
  now = Clock.now().round_down(1ms)
  monday = error.found(weeks.parse(week, now))
  database.read(request, state => {
    viewer = access.viewer_for(caller)
    trial_of(state, viewer, monday, wanted.batch(state, viewer), now)
  })
}

pub fn trial_of(
  state: State,
  viewer: Viewer,
  week: Week,
  batch: Batch,
  now: Moment,
) -> TrialReport {
  bench = bench_as_of(state, viewer, week, now)
  report.of_trial(bench.try_batch(batch, now), bench)
}

fn cancel(caller: SignedIn<Text>, request: Request, week: Str, id: Str) -> Response {
  write_bench(caller, request, week, (state, tx, viewer, monday) => {
    take_off_queue(edit state, viewer, monday, id, tx.now)
    http.empty(204)
  })
}

pub fn take_off_queue(edit state: State, viewer: Viewer, week: Week, id: Str, now: Moment) {
  claim if succeeds { state.carries_on(old state, viewer.key(week), now) }

  // Only the order with that id is dropped.
  spec had = (old state).orders_at(viewer.key(week))
  claim if succeeds {
    any at in 0..had.size {
      had[at].id == id and state.orders_at(viewer.key(week)) == had.without(at)
    }
  }

  var bench = bench_as_of(state, viewer, week, now)
  bench.cancel(id, now) catch refusal { fail explained(refusal) }
  access.save_bench(edit state, viewer, week, bench)
}

pub data Queue is Json { queue: List<QueuedOrder> }

fn start(caller: SignedIn<Text>, request: Request, week: Str, id: Str) -> Response {
  write_bench(caller, request, week, (state, tx, viewer, monday) => {
    http.json_of(200, move_to_front(edit state, viewer, monday, id, tx.now))
  })
}

pub fn move_to_front(edit state: State, viewer: Viewer, week: Week, id: Str, now: Moment) -> Queue {
  spec key = viewer.key(week)

  claim if succeeds { state.carries_on(old state, key, now) }

  // The saved bench has the same orders and the same plan, and the answer is its queue.
  claim is_permutation(state.orders_at(key), (old state).orders_at(key))
  claim if succeeds {
    access.bench_at(old state, key) is some(was)
      and access.bench_at(state, key) is some(saved)
      and saved.has_plan_of(was)
      and saved.queue.first()?.id == id
      and result.queue == report.queue_at(saved)
  }

  var bench = bench_as_of(state, viewer, week, now)
  bench.start(id, now) catch refusal { fail explained(refusal) }
  queue = report.queue_at(bench)
  access.save_bench(edit state, viewer, week, bench)
  Queue { queue }
}

// The attendant may be running late, and that mustn't change the answer.
pub fn bench_as_of(state: State, viewer: Viewer, week: Week, now: Moment) -> Bench {
  var bench = error.found(access.find_bench(state, viewer, week))
  bench.work_until(now, state.rough_of(week))
  bench
}

pub fn explained(refusal: Refusal) -> error.Error {
  match refusal {
    :no_time => error.conflict("That wouldn't be finished before the appraisal.", code: "no_time")
    :no_time_to_start_over =>
      error.conflict("Starting over would take your queue past the appraisal.", code: "no_time")
    :misses_stone =>
      error.conflict("The lap wouldn't reach the stone. Cut deeper.", code: "misses_stone")
    :no_such_order => error.not_found("That order isn't in the queue.")
  }
}
