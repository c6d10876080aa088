// The stored data. Every change to it has to pass `State.rules`, at the end of this file.
part state_rules, upgrade, week_end, proofs/state

import server/private_rows { Private }
import server/rules
import server/saved_state { Tx }
import server/store
import ./access
import ./bench { Bench, Order }
import ./design { Design, max_kept }
import ./names { NameKey }
import ./roster
import ./rough { Rough }
import ./valuation { Valuation }
import ./weeks { Week }

// A trainee's id and a week.
pub type BenchKey = (Text, Week)

pub data BenchIndexes { due: store.Due, unappraised: store.Index<Week> }

pub BenchIndexes is store.Indexes<BenchKey, Private<Bench>> {
  fn add_keys(edit self, key: BenchKey, stored: Private<Bench>) {
    bench = stored.read_for_index(@due)
    @due.add(bench.next_due())
    if bench.appraisal is none { @unappraised.add(key.1) }
  }
}

pub data ResultIndexes { by_price: store.Index<(Week, Int)> }

pub ResultIndexes is store.Indexes<BenchKey, Valuation> {
  fn add_keys(edit self, key: BenchKey, valuation: Valuation) {
    @by_price.add((key.1, valuation.price))
  }
}

pub type ReceiptKey = (NameKey, Week)

pub data ReceiptIndexes { expires: store.Due }

pub ReceiptIndexes is store.Indexes<ReceiptKey, ()> {
  fn add_keys(edit self, key: ReceiptKey, _receipt: ()) { @expires.add(weeks.end_of(key.1)) }
}

// A trainee's id and the design's name.
pub type DesignKey = (Text, Text)

pub type State {
  // This is private, so that main.stet can list the code that reads a rough.
  roughs: store.Table<Week, Rough> = store.Table(),
  pub benches: store.Table<BenchKey, Private<Bench>, store.InMemory, BenchIndexes> = store.Table(),

  // The part of each appraisal that the whole lab may see.
  pub results: store.Table<BenchKey, Valuation, store.InMemory, ResultIndexes> = store.Table(),

  // A receipt says only that a name has collected a week's stone.
  pub receipts: store.Table<ReceiptKey, (), store.InMemory, ReceiptIndexes> = store.Table(),
  pub designs: store.Table<DesignKey, Private<Design>> = store.Table(),

  // These two say which weeks have ended, as week_end.stet explains.
  pub closed_weeks: store.Table<Week, ()> = store.Table(),
  pub all_stones_saved_before: Moment = Moment.epoch(),

  // Whether upgrade.stet has run on this data.
  has_closed_old_weeks: Bool = false,
}

pub State is store.Tables { all_stones_saved_before as "saved_until" }

pub const database = saved_state.Database<State>.new()

// The rough of a week in which someone has a bench.
pub fn State.rough_of(self, week: Week) -> Rough {
  @roughs.get(week) else panic("a rough is saved with the week's first bench")
}

pub fn State.has_rough(self, week: Week) -> Bool { @roughs.has(week) }

pub fn State.add_rough(edit self, week: Week, take rough: Rough) { @roughs.insert(week, rough) }

// Deletes a removed trainee's rows. The library calls it as that trainee. Their name's receipt
// stays, or they could rejoin for a second stone.
pub fn State.remove_member(edit self, edit tx: Tx, _member_id: Str) {
  // A new table won't compile until it's listed here.
  State {
    roughs: _,
    benches: _,
    results: _,
    receipts: _,
    designs: _,
    closed_weeks: _,
    has_closed_old_weeks: _,
    all_stones_saved_before: _,
  } = self

  _ = @benches.remove_range(:under(tx.user_id))
  _ = @results.remove_range(:under(tx.user_id))
  _ = @designs.remove_range(:under(tx.user_id))
}

pub State is saved_state.Stored {
  keeps_members = true

  fn rules(before: State, after: State, edit tx: Tx) {
    // A new table won't compile until it's listed here, so that it's given its rules.
    State {
      roughs: _,
      benches: _,
      results: _,
      receipts: _,
      designs: _,
      closed_weeks: _,
      has_closed_old_weeks: _,
      all_stones_saved_before: _,
    } = after

    keep_rough_rules(before, after, edit tx)
    keep_bench_rules(before, after, edit tx)
    keep_result_rules(before, after, edit tx)
    keep_receipt_rules(before, after, edit tx)
    keep_closing_rules(before, after, edit tx)
    keep_design_rules(before, after, edit tx)

    // The tests of the rules above skip this, and package.stet keeps the routes from doing so.
    if not tx.skips_proof {
      proved require if before.is_valid() { after.is_valid() }
      proved require after.backdates_nothing(before, tx.now)
      proved require after.keeps_due_orders(before, tx.now)
      proof weeks.later_time_is_in_no_earlier_week(before.all_stones_saved_before, tx.now)
      proved require after.adds_no_late_stone(before, tx.now)
    }
  }
}
