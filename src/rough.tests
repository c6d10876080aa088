import ./shape { Shape }
import ./weight

test "a rough is a sizable stone with its flaws inside" (outline_seed: u64, flaw_seed: u64) {
  rough = invent(outline_seed, flaw_seed)
  expect 3_500 < weight.of(Shape(rough.stone)) < 7_000
  expect rough.flaws.size == 16 and rough.flaws.all(flaw => rough.stone.holds(flaw.at))
}

test "one outline can hide different flaws" {
  expect invent(1, 2) == invent(1, 2)
  expect invent(1, 2).stone == invent(1, 3).stone and invent(1, 2).flaws != invent(1, 3).flaws
}
