// Who may see what. A trainee's benches and designs are theirs alone, and handlers reach them only
// through here.
import server/http
import server/private_rows { Private, Reader }
import server/saved_state { Tx }
import ./bench { Bench }
import ./design { Design }
import ./names { NameKey }
import ./state { BenchKey, DesignKey, State }
import ./valuation { Valuation }
import ./weeks { Week }

// Who is asking. The field is private, so that handlers can't read a row themselves.
pub check Viewer { reader: Reader }

pub fn viewer_for(caller: http.SignedIn<Text>) -> Viewer {
  claim result.reader.owner == caller.id

  Viewer { reader: private_rows.read_as(caller.id) }
}

// Who a change is for, which a handler can't set.
pub fn writer_for(tx: Tx) -> Viewer {
  claim result.reader.owner == tx.user_id

  Viewer { reader: private_rows.read_as(tx.user_id) }
}

// The name of the account that a change is for, or none if there's no such account.
pub fn writer_name(tx: Tx) -> NameKey? { names.key_of(try tx.members.get(tx.user_id)?.name) }

pub fn Viewer.trainee(self) -> Str { @reader.owner }

pub fn Viewer.key(self, week: Week) -> BenchKey { (@reader.owner, week) }

// Returns none if the bench is someone else's.
pub fn Viewer.open(self, stored: Private<Bench>) -> Bench? {
  claim if result is not none { stored.owner == @reader.owner }

  stored.read(@reader)
}

// Returns none unless there's a bench, it's the viewer's, and it has been appraised.
pub fn Viewer.appraisal_in(self, stored: Private<Bench>?) -> Valuation? {
  @open(try stored)?.appraisal?.valuation
}

// Returns none if the viewer didn't collect that week's stone.
pub fn find_bench(state: State, viewer: Viewer, week: Week) -> Bench? {
  claim identical(result, bench_at(state, viewer.key(week)))

  viewer.open(try state.benches.get(viewer.key(week)))
}

pub fn save_bench(edit state: State, viewer: Viewer, week: Week, take bench: Bench) {
  // A bench begins as its week's rough, and stays true to it. The rough itself never changes.
  proved require state.rough_at(week) is some(rough)
    and (bench.is_made_from(rough)
      or (bench_at(state, viewer.key(week)) is some(was) and not was.is_made_from(rough)))

  // Its queue never leads to a stone that can't be sliced.
  proved require bench.plan_is_closed()
    or (bench_at(state, viewer.key(week)) is some(was) and not was.plan_is_closed())

  claim identical(bench_at(state, viewer.key(week)), some(old bench))
  claim state.benches.differs_only_at((old state).benches, viewer.key(week))

  state.benches.put(viewer.key(week), Private(viewer.reader.owner, bench))
}

// The bench that's stored under this key for its trainee. Only proofs can look at one like this.
pub spec fn bench_at(state: State, key: BenchKey) -> Bench? {
  stored = try state.benches.row(key)
  if stored.owner == key.0 { stored.read(private_rows.read_as(stored.owner)) } else { none }
}

pub fn Viewer.design_key(self, name: Str) -> DesignKey { (@reader.owner, name) }

// Returns none unless the viewer has a design of that name.
pub fn find_design(state: State, viewer: Viewer, name: Str) -> Design? {
  claim identical(result, design_at(state, viewer.design_key(name)))

  stored = try state.designs.get(viewer.design_key(name))
  stored.read(viewer.reader)
}

// The viewer's designs, in order of their names.
pub fn designs_of(state: State, viewer: Viewer) -> List<(Text, Design)> {
  claim every entry in result { design_at(state, viewer.design_key(entry.0)) == entry.1 }

  state.designs.all().under(viewer.trainee()).to_list().map((((_, name), stored)) => {
    design: Design = stored.read(viewer.reader) else panic("a design is saved under its owner's id")
    (copy name, design)
  })
}

pub fn save_design(edit state: State, viewer: Viewer, name: design.Name, take design: Design) {
  state.designs.put(viewer.design_key(name), Private(viewer.reader.owner, design))
}

// The design that's stored under this key for its trainee.
pub spec fn design_at(state: State, key: DesignKey) -> Design? {
  stored = try state.designs.row(key)
  if stored.owner == key.0 { stored.read(private_rows.read_as(stored.owner)) } else { none }
}
