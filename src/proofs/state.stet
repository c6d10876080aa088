// The terms that the claims about stored data use. None of this runs.
part of state

pub spec fn State.rough_at(self, week: Week) -> Rough? { @roughs.row(week) }

// Whether the two have the same rows, apart from their roughs.
pub spec fn State.looks_like(self, other: State) -> Bool {
  // A new table won't compile until it's listed here.
  State {
    roughs: _,
    benches,
    results,
    receipts,
    designs,
    closed_weeks,
    has_closed_old_weeks: _,
    all_stones_saved_before: _,
  } = self

  same_weeks = every week: Week { closed_weeks.row(week) == other.closed_weeks.row(week) }
  same_receipts = every key: ReceiptKey { receipts.row(key) == other.receipts.row(key) }
  same_designs = every key: DesignKey { identical(designs.row(key), other.designs.row(key)) }
  same_weeks and same_receipts and same_designs and every key: BenchKey {
    identical(benches.row(key), other.benches.row(key))
      and results.row(key) == other.results.row(key)
  }
}

// Each bench has a rough and closes when its week ends, and the results are just the benches'
// appraisals. `State.rules` proves that every change keeps this true.
pub spec fn State.is_valid(self) -> Bool {
  every key: BenchKey {
    if access.bench_at(self, key) is some(bench) {
      @roughs.row(key.1) is not none
        and bench.closes_at == weeks.end_of(key.1)
        and @results.row(key) == bench.appraisal?.valuation
    } else {
      @benches.row(key) is none and @results.row(key) is none
    }
  }
}

pub proof fn new_state_is_valid() { claim State {}.is_valid() }

// Whether every order that's been placed since `earlier` is timed from `now`.
spec fn State.backdates_nothing(self, earlier: State, now: Moment) -> Bool {
  every key: BenchKey {
    if access.bench_at(self, key) is some(bench) {
      bench.backdates_nothing(earlier.orders_at(key), now)
    }
  }
}

// Whether no bench has lost an order since `earlier` whose time had come by `now`.
spec fn State.keeps_due_orders(self, earlier: State, now: Moment) -> Bool {
  every key: BenchKey {
    if access.bench_at(self, key) is some(bench) and access.bench_at(earlier, key) is some(was) {
      bench.keeps_due_orders(was, now)
    }
  }
}

// Whether a week that had all of its stones has gained none, unless nobody had collected and the
// clock has been set back.
spec fn State.adds_no_late_stone(self, earlier: State, now: Moment) -> Bool {
  every key: BenchKey {
    is_new = earlier.benches.row(key) is none and @benches.row(key) is not none
    if is_new and earlier.has_all_stones(key.1) {
      earlier.rough_at(key.1) is none and now < earlier.all_stones_saved_before
    }
  }
}

pub spec fn State.orders_at(self, key: BenchKey) -> [Order] {
  bench = access.bench_at(self, key) else return []
  bench.orders()
}

// Whether this is `earlier` after some work at one bench, with any new appraisal posted.
pub spec fn State.carries_on(self, earlier: State, key: BenchKey, now: Moment) -> Bool {
  was = access.bench_at(earlier, key) else return false
  bench = access.bench_at(self, key) else return false
  is_posted = if identical(@results, earlier.results) {
    bench.appraisal == was.appraisal
  } else {
    @results.differs_only_at(earlier.results, key)
      and @results.row(key) == bench.appraisal?.valuation
  }

  identical(@roughs, earlier.roughs)
    and @benches.differs_only_at(earlier.benches, key)
    and bench.continues(was)
    and bench.is_on_time(was, now)
    and bench.backdates_nothing(was.orders(), now)
    and bench.keeps_due_orders(was, now)
    and bench.closes_at == was.closes_at
    and is_posted
}
