// What a trainee is told about their stone. It's made from their bench and never from the rough, so
// it can't give away a flaw that they haven't found.
import json { Json }
import ./bench { Bench, Refusal, Trial, TriedCut, Work }
import ./flaws { Flaw, Kind }
import ./lap { Angle, Cut, Depth, Index, Point }
import ./shape { Corner, Shape }
import ./stone { Stone }
import ./valuation { Valuation }
import ./weeks { Week }

pub data Report is Json {
  week: Week,
  appraisal_at: Moment,
  appraisal: Valuation?,
  estimate: Valuation,          // of the stone as it is, counting only the known flaws
  planned_estimate: Valuation,  // the same, once the queue is empty
  flaws: List<KnownFlaw>,
  queue: List<QueuedOrder>,
  finished: List<FinishedOrder>,
}

pub data KnownFlaw { kind: Kind, at: Point, is_inside: Bool, is_inside_plan: Bool }
pub data QueuedOrder is Json { id: Text, work: Work, due_at: Moment }
pub data FinishedOrder { id: Text, work: Work, finished_at: Moment, found: List<Flaw> }

pub fn of(week: Week, bench: Bench) -> Report {
  claim result.planned_estimate == valuation.of(bench.planned_stone(), bench.known_flaws())
  claim result.queue == queue_at(bench)

  (known, planned) = (bench.known_flaws(), bench.planned_stone())
  estimate = valuation.of(bench.stone, known)
  Report {
    week,
    appraisal_at: bench.closes_at,
    appraisal: bench.appraisal?.valuation,
    estimate,
    planned_estimate: if planned == bench.stone { estimate } else { valuation.of(planned, known) },
    flaws: flaws_at(bench, planned),
    queue: queue_at(bench),
    finished: bench.finished.map(done => FinishedOrder {
      id: done.order.id,
      work: done.order.work,
      finished_at: done.at,
      found: done.found,
    }),
  }
}

fn flaws_at(bench: Bench, planned: Stone) -> List<KnownFlaw> {
  bench.known_flaws().map(flaw => KnownFlaw {
    kind: flaw.kind,
    at: flaw.at,
    is_inside: bench.stone.holds(flaw.at),
    is_inside_plan: planned.holds(flaw.at),
  })
}

pub fn queue_at(bench: Bench) -> List<QueuedOrder> {
  claim result.map(queued => queued.work) == bench.queue.map(order => order.work)
  claim result.last()?.due_at == bench.schedule().last()

  schedule = bench.schedule()
  List.filled_by(bench.queue.size, at => QueuedOrder {
    id: bench.queue[at].id,
    work: bench.queue[at].work,
    due_at: schedule[at],
  })
}

// The last four are of the stone that the batch would leave, whether or not there's time to cut
// it.
pub data TrialReport {
  cuts: List<TrialCut>,
  done_at: Moment,
  refusal: Refusal?,
  estimate: Valuation,
  lowest_price: Int,
  flaws: List<KnownFlaw>,
  faces: List<List<[Int; 3]>>,
}

pub TrialReport is Json { writes_null = true }

pub data TrialCut { angle: Angle, index: Index, depth: Depth, is_skipped: Bool }

pub spec fn TrialCut.tried(self) -> TriedCut {
  TriedCut { cut: Cut { angle: @angle, index: @index, depth: @depth }, is_skipped: @is_skipped }
}

pub fn of_trial(trial: Trial, bench: Bench) -> TrialReport {
  claim result.cuts.map(cut => cut.tried()) == trial.cuts
  claim result.done_at == trial.done_at and result.refusal == trial.refusal
  claim result.estimate == valuation.of(trial.stone, bench.known_flaws())

  known = bench.known_flaws()
  estimate = valuation.of(trial.stone, known)
  TrialReport {
    cuts: trial.cuts.map(tried => TrialCut {
      angle: tried.cut.angle,
      index: tried.cut.index,
      depth: tried.cut.depth,
      is_skipped: tried.is_skipped,
    }),
    done_at: trial.done_at,
    refusal: trial.refusal,
    estimate,
    lowest_price: valuation.lowest_price(trial.stone, known, estimate),
    flaws: flaws_at(bench, trial.stone),
    faces: measurements(trial.stone).faces,
  }
}

// A stone's faces, for a trainee who plans their cuts by calculation. Each face is a list of
// its corners, to the nearest micrometre.
pub data Measurements is Json { faces: List<List<[Int; 3]>> }

pub fn measurements(stone: Stone) -> Measurements {
  Measurements { faces: Shape(stone).faces.map(face => face.corners.map(rounded)) }
}

fn rounded(corner: Corner) -> [Int; 3] {
  position = corner.position().map(F64.round)
  [Int(position.x), Int(position.y), Int(position.z)]
}
