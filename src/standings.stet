// The results of past appraisals: a week's table for the whole lab, and a trainee's own history.
import error
import json { Json }
import server/http { Request, SignedIn }
import server/saved_state
import server/verbs { Verbs }
import ./access
import ./state { State, database }
import ./valuation { Valuation }
import ./weeks { Week }

pub fn add_routes(edit router: http.Router<Text>) {
  router.read("GET /appraisals", history)
  router.read("GET /standings/:week", standings)
}

type PageSize = Int where 1 <= it <= 200
data Wanted is http.Query { from: Text = "", limit: PageSize = 50 }

data PastStone { week: Week, appraisal: Valuation }
data History is Json { appraisals: List<PastStone>, next: Text? }

// The latest comes first.
fn history(caller: SignedIn<Text>, request: Request, wanted: Wanted) -> History {
  database.read(request, state => {
    rows = state.results.all().under(access.viewer_for(caller).trainee()).reversed()
    page =
      rows.page(wanted.from, wanted.limit, ((_, week), appraisal) => PastStone { week, appraisal })
    History { appraisals: page.items, next: page.next }
  })
}

data Standing { trainee: Text, appraisal: Valuation }
data Standings is Json { is_final: Bool, standings: List<Standing>, next: Text? }

// The highest price comes first.
fn standings(_: SignedIn<Text>, request: Request, week: Str, wanted: Wanted) -> Standings {
  now = Clock.now()
  monday = error.found(weeks.parse(week, now))

  // The members are read second, so that they include everyone who's listed and hasn't left.
  saved = database.state()
  members = database.members()
  saved_state.read(request, saved, state => {
    rows = state.results.all_by(it => it.by_price).under(monday).reversed()
    page = rows.page(wanted.from, wanted.limit, ((id, _), appraisal) => {
      member = try members.get(id)  // A trainee's rows are deleted a moment after they leave.
      Standing { trainee: member.name, appraisal }
    })

    Standings { is_final: is_final(state, monday, now), standings: page.items, next: page.next }
  })
}

// Stones are appraised one at a time, so the standings take a while to fill after the week ends.
fn is_final(state: State, week: Week, now: Moment) -> Bool {
  // Final standings leave out nobody who collected a stone.
  claim if result and state.is_valid() {
    every trainee: Text {
      if state.benches.row((trainee, week)) is not none {
        state.results.row((trainee, week)) is not none
      }
    }
  }

  // Nor is another stone still to come, which `State.rules` proves of such a week.
  claim if result { state.has_all_stones(week) }
  claim if result and state.rough_at(week) is not none { state.is_closed(week) }

  is_over = state.is_closed(week) or now >= weeks.end_of(week)
  is_over and state.has_all_stones(week) and state.benches.count_by(it => it.unappraised, week) == 0
}
