// Who may see what. A trainee's bench is theirs alone, and handlers reach it only through here.
import server/http
import server/private_rows { Private, Reader }
import server/saved_state { Tx }
import ./bench { Bench }
import ./state { BenchKey, State }
import ./weeks { Week }

// Who is asking. The field is private, so that handlers can't read a row themselves.
pub check Viewer { reader: Reader }

pub fn viewer_for(caller: http.SignedIn<Text>) -> Viewer {
  claim result.reader.owner == caller.id

  Viewer { reader: private_rows.read_as(caller.id) }
}

// Who a change is for, which a handler can't set.
pub fn writer_for(tx: Tx) -> Viewer {
  claim result.reader.owner == tx.user_id

  Viewer { reader: private_rows.read_as(tx.user_id) }
}

pub fn Viewer.trainee(self) -> Str { @reader.owner }

pub fn Viewer.key(self, week: Week) -> BenchKey { (@reader.owner, week) }

// Returns none if the bench is someone else's.
pub fn Viewer.open(self, stored: Private<Bench>) -> Bench? {
  claim if result is not none { stored.owner == @reader.owner }

  stored.read(@reader)
}

// Returns none if the viewer didn't collect that week's stone.
pub fn find_bench(state: State, viewer: Viewer, week: Week) -> Bench? {
  viewer.open(try state.benches.get(viewer.key(week)))
}

pub fn save_bench(edit state: State, viewer: Viewer, week: Week, take bench: Bench) {
  state.benches.put(viewer.key(week), Private(viewer.reader.owner, bench))
}
