// The routes for a trainee's own stone.
import error
import json { Json }
import server/http { Created, Reply, Request, Response, SignedIn }
import server/private_rows { Private }
import server/verbs { Verbs }
import ./access
import ./bench { Bench }
import ./rough
import ./state { database }
import ./valuation { Valuation }
import ./weeks { Week }

pub fn add_routes(edit router: http.Router<Text>) {
  router.write("POST /stones", collect)
  router.read("GET /stones/:week", show)
}

data Collected is Json { week: Week, appraisal_at: Moment }

// Hands the caller this week's rough. The first to ask has it invented.
fn collect(caller: SignedIn<Text>, request: Request) -> Response {
  database.write(request, caller, (state, tx) => {
    week = weeks.containing(tx.now)
    key = access.writer_for(tx).key(week)
    if state.benches.has(key) {
      fail error.conflict("You already have this week's stone.", code: "already_collected")
    }

    if not state.roughs.has(week) {
      state.roughs.insert(week, rough.invent(new_seed(), new_seed()))
    }

    bench = Bench(state.rough_of(week), weeks.end_of(week))
    state.benches.insert(key, Private(tx.user_id, bench))
    Created(Collected { week, appraisal_at: bench.closes_at }).respond()
  })
}

fn new_seed() -> u64 { Random.bytes(8).load_le64(0) }

data StoneReport is Json { week: Week, appraisal_at: Moment, estimate: Valuation }

fn show(caller: SignedIn<Text>, request: Request, week: Str) -> StoneReport {
  monday = error.found(weeks.parse(week, Clock.now()))
  database.read(request, state => {
    bench = error.found(access.find_bench(state, access.viewer_for(caller), monday))

    // An estimate counts only the flaws that the trainee has found.
    estimate = valuation.of(bench.stone, bench.known_flaws())
    StoneReport { week: monday, appraisal_at: bench.closes_at, estimate }
  })
}
