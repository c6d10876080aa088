// The stored data, and the rules that every change to it has to follow.
import server/private_rows { Private }
import server/saved_state { Tx }
import server/store
import ./bench { Bench }
import ./weeks { Week }

// A trainee's id and a week.
pub type BenchKey = (Text, Week)

pub type State { pub benches: store.Table<BenchKey, Private<Bench>> = store.Table() }
pub State is store.Tables

pub const database = saved_state.Database<State>.new()

// Deletes a removed trainee's rows. The library calls it as that trainee.
pub fn State.remove_member(edit self, edit tx: Tx, _member_id: Str) {
  State { benches: _ } = self  // A new table won't compile until it's listed here.
  _ = @benches.remove_range(:under(tx.user_id))
}

pub State is saved_state.Stored {
  keeps_members = true

  fn rules(before: State, after: State, edit tx: Tx) {
    State { benches } = after  // A new table won't compile until it's listed here.

    only_own = benches.all_changes(before.benches, ((trainee, _), _, row) => {
      trainee == tx.user_id and (row?.owner else trainee) == trainee
    })

    tx.guard_rule("a trainee can change only their own bench", only_own)
  }
}
