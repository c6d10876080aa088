// What a trainee is told about their stone. It's made from their bench and never from the rough, so
// it can't give away a flaw that they haven't found.
import json { Json }
import ./bench { Bench, Work }
import ./flaws { Flaw, Kind }
import ./lap { Point }
import ./shape { Corner, Shape }
import ./valuation { Valuation }
import ./weeks { Week }

pub data Report is Json {
  week: Week,
  appraisal_at: Moment,
  appraisal: Valuation?,
  estimate: Valuation,          // of the stone as it is, counting only the known flaws
  planned_estimate: Valuation,  // the same, once the queue is empty
  flaws: List<KnownFlaw>,
  queue: List<QueuedOrder>,
  finished: List<FinishedOrder>,
}

pub data KnownFlaw { kind: Kind, at: Point, is_inside: Bool, is_inside_plan: Bool }
pub data QueuedOrder is Json { id: Text, work: Work, due_at: Moment }
pub data FinishedOrder { id: Text, work: Work, finished_at: Moment, found: List<Flaw> }

pub fn of(week: Week, bench: Bench) -> Report {
  (known, planned) = (bench.known_flaws(), bench.planned_stone())
  estimate = valuation.of(bench.stone, known)
  Report {
    week,
    appraisal_at: bench.closes_at,
    appraisal: bench.appraisal?.valuation,
    estimate,
    planned_estimate: if planned == bench.stone { estimate } else { valuation.of(planned, known) },
    flaws: known.map(flaw => KnownFlaw {
      kind: flaw.kind,
      at: flaw.at,
      is_inside: bench.stone.holds(flaw.at),
      is_inside_plan: planned.holds(flaw.at),
    }),
    queue: queue_at(bench),
    finished: bench.finished.map(done => FinishedOrder {
      id: done.order.id,
      work: done.order.work,
      finished_at: done.at,
      found: done.found,
    }),
  }
}

pub fn queue_at(bench: Bench) -> List<QueuedOrder> {
  schedule = bench.schedule()
  List.filled_by(bench.queue.size, at => QueuedOrder {
    id: bench.queue[at].id,
    work: bench.queue[at].work,
    due_at: schedule[at],
  })
}

// The stone as it is now, for a trainee who plans their cuts by calculation. Each face is a list of
// its corners, to the nearest micrometre.
pub data Measurements is Json { faces: List<List<[Int; 3]>> }

pub fn measurements(bench: Bench) -> Measurements {
  Measurements { faces: Shape(bench.stone).faces.map(face => face.corners.map(rounded)) }
}

fn rounded(corner: Corner) -> [Int; 3] {
  position = corner.position().map(F64.round)
  [Int(position.x), Int(position.y), Int(position.z)]
}
