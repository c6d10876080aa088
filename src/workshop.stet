// The routes for a trainee's own stone.
import error
import json { Json }
import server/http { Created, Reply, Request, Response, SignedIn }
import server/private_rows { Private }
import server/verbs { Verbs }
import ./access
import ./bench { Bench }
import ./state { database }
import ./weeks { Week }

pub fn add_routes(edit router: http.Router<Text>) { router.write("POST /stones", collect) }

data Collected is Json { week: Week, appraisal_at: Moment }

// Hands the caller this week's rough.
fn collect(caller: SignedIn<Text>, request: Request) -> Response {
  database.write(request, caller, (state, tx) => {
    week = weeks.containing(tx.now)
    key = access.writer_for(tx).key(week)
    if state.benches.has(key) {
      fail error.conflict("You already have this week's stone.", code: "already_collected")
    }

    state.benches.insert(key, Private(tx.user_id, Bench { collected_at: tx.now }))
    Created(Collected { week, appraisal_at: weeks.end_of(week) }).respond()
  })
}
