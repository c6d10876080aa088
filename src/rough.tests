import ./samples { seeded_rough }
import ./shape { Shape }
import ./weight

test "a rough is a sizable stone with its flaws inside" (outline_seed: u64, flaw_seed: u64) {
  rough = seeded_rough(outline_seed, flaw_seed)
  expect 3_500 < weight.of(Shape(rough.stone)) < 7_000
  expect rough.flaws.size == 16 and rough.flaws.all(flaw => rough.stone.holds(flaw.at))
  expect Kind.all.all(kind => rough.flaws.count(flaw => flaw.kind == kind) == 4)
}

test "one outline can hide different flaws" {
  expect seeded_rough(1, 2) == seeded_rough(1, 2)
  expect seeded_rough(1, 2).stone == seeded_rough(1, 3).stone
    and seeded_rough(1, 2).flaws != seeded_rough(1, 3).flaws
}

// Answers each call by its seed and its turn, but has other luck on the turn that's `rerolled`.
type Dice { seed: u64, rerolled: Int? = none, turns: Int = 0 }

fn Dice.roll(edit self) -> random.Rng {
  @turns += 1
  random.stream(@seed, if @rerolled == @turns { 0 } else { @turns })
}

Dice is Random {
  fn below(edit self, n: Int) -> Int { @roll().below(n) }
  fn bytes(edit self, n: Int) -> List<u8> { @roll().bytes(n) }
}

// Whether other luck could have made the same rough, but with just this flaw somewhere else.
fn could_be_elsewhere(seed: u64, unfound: Int) -> Bool {
  var dice = Dice { seed }
  rough = with Random = edit dice { invent() }
  for turn in 1..=dice.turns {
    other = with Random = Dice { seed, rerolled: turn } { invent() }
    moved = rough.flaws.filter(flaw => not other.flaws.has(flaw))
    if other.stone == rough.stone and moved == [rough.flaws[unfound]] { return true }
  }

  false
}

test "the outline and fifteen flaws don't give away the other" {
  expect could_be_elsewhere(1, each(0..flaw_count))
}
