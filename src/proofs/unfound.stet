// Proves that work at a bench doesn't depend on the flaws that it doesn't find.
part of bench

// Whether the roughs differ only in flaws that neither bench has found.
pub spec fn differ_only_in_unfound(
  one: Rough,
  other: Rough,
  at_one: Bench,
  at_other: Bench,
) -> Bool {
  one.stone == other.stone and agree_on(one, other, at_one.found_flaws() + at_other.found_flaws())
}

spec fn agree_on(one: Rough, other: Rough, found: [Flaw]) -> Bool {
  among(found, one.hidden_flaws()) == among(found, other.hidden_flaws())
}

spec fn among(found: [Flaw], flaws: [Flaw]) -> [Flaw] { flaws.filter(flaw => found.has(flaw)) }

spec fn leaving_out(known: [Flaw], flaws: [Flaw]) -> [Flaw] {
  flaws.filter(flaw => not known.has(flaw))
}

// One bench ends up the same with either of two such roughs.
pub proof fn unfound_flaws_change_nothing(bench: Bench, now: Moment, one: Rough, other: Rough) {
  claim if bench.after_work(now, one) is some(at_one)
      and bench.after_work(now, other) is some(at_other)
      and differ_only_in_unfound(one, other, at_one, at_other) {
    identical(at_one, at_other)
  }

  if bench.after_work(now, one) is some(at_one)
      and bench.after_work(now, other) is some(at_other)
      and differ_only_in_unfound(one, other, at_one, at_other) {
    work_agrees(bench, now, one, other, at_one.found_flaws() + at_other.found_flaws())
  }
}

// What `work_until` leaves.
pub spec fn Bench.after_work(self, now: Moment, rough: Rough) -> Bench? {
  decreases @queue.size

  claim if result is some(later) {
    every flaw in @found_flaws() { later.found_flaws().has(flaw) }
  }

  if @is_caught_up(now) { return self }
  next = try @after_first(rough)
  next.after_work(now, rough)
}

// A claim can't call a function that edits its argument, so this makes the call on a copy.
fn Bench.after_first(self, rough: Rough) -> Bench? {
  var next = copy self
  next.finish_first(rough)
  next
}

// Where some work lets a trainee see.
type Sight = beneath(Plane) | through_loupe(lap.Direction)

spec fn Sight.finds(self, stone: Stone, flaws: [Flaw]) -> [Flaw] {
  flaws.filter(flaw => @shows(stone, flaw))
}

spec fn Sight.shows(self, stone: Stone, flaw: Flaw) -> Bool {
  match self {
    :beneath(plane) => discovery.cut_shows(stone, plane, flaw.at)
    :through_loupe(toward_loupe) => discovery.loupe_shows(stone, toward_loupe, flaw.at)
  }
}

// To a proof, this is none if the call panics.
fn Work.sight(self) -> Sight? {
  match self {
    :cut(cut) => :beneath(cut.plane())
    :inspection(inspection) => :through_loupe(lap.direction(inspection.angle, inspection.index))
  }
}

proof fn work_agrees(bench: Bench, now: Moment, one: Rough, other: Rough, found: [Flaw]) {
  require agree_on(one, other, found)
  require bench.after_work(now, one) is some(end) and end.found_flaws().all(flaw => found.has(flaw))
  require bench.after_work(now, other) is some(end)
    and end.found_flaws().all(flaw => found.has(flaw))
  decreases bench.queue.size

  claim identical(bench.after_work(now, one), bench.after_work(now, other))

  if not bench.is_caught_up(now) and bench.after_first(one) is some(next) {
    first_order_agrees(bench, one, other, found)
    work_agrees(next, now, one, other, found)
  }
}

proof fn first_order_agrees(bench: Bench, one: Rough, other: Rough, found: [Flaw]) {
  require agree_on(one, other, found), not bench.queue.is_empty()
  require bench.after_first(one) is some(next) and next.found_flaws().all(flaw => found.has(flaw))
  require bench.after_first(other) is some(next) and next.found_flaws().all(flaw => found.has(flaw))

  claim identical(bench.after_first(one), bench.after_first(other))

  if bench.after_first(one) is some(first)
      and bench.after_first(other) is some(second)
      and bench.queue[0].work.sight() is some(sight) {
    only_found_matter(sight, first.stone, one.hidden_flaws(), bench.found_flaws(), found)
    only_found_matter(sight, first.stone, other.hidden_flaws(), bench.found_flaws(), found)
  }
}

proof fn only_found_matter(
  sight: Sight,
  stone: Stone,
  flaws: [Flaw],
  known: [Flaw],
  found: [Flaw],
) {
  spec new = leaving_out(known, sight.finds(stone, flaws))

  require new.all(flaw => found.has(flaw))

  claim new == leaving_out(known, sight.finds(stone, among(found, flaws)))

  filters_commute(flaws, found, flaw => sight.shows(stone, flaw))
  filters_commute(sight.finds(stone, flaws), found, flaw => not known.has(flaw))
}

proof fn filters_commute(flaws: [Flaw], found: [Flaw], is_kept: fn(Flaw) -> Bool) {
  claim among(found, flaws).filter(is_kept) == among(found, flaws.filter(is_kept))

  if flaws.size > 0 { filters_commute(flaws[..flaws.size - 1], found, is_kept) }
}
