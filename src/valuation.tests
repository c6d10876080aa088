import random
import ./lap { Cut, Point }
import ./rough { Rough }
import ./samples { brilliant, cut_from, ring, seeded_rough }

expect price_of(2_000, 500, 700) == 4_900

fn value_after(cuts: [Cut], sample: Rough = seeded_rough(1, 2)) -> Valuation {
  of(cut_from(sample.stone, cuts), sample.hidden_flaws())
}

// If this fails, a change has moved prices, and the same cuts no longer earn what they did.
test "known cuts on a known rough earn a known price" {
  expect value_after([]) == Valuation { weight_mg: 5_091, clarity: 250, light: 144, price: 263 }
  expect value_after(brilliant())
    == Valuation { weight_mg: 1_541, clarity: 338, light: 652, price: 2_214 }
}

test "the same cuts earn the same price in any order, or done twice" (
  cuts: List<Cut>,
  outline_seed: u64,
  flaw_seed: u64,
  seed: u64,
) {
  sample = seeded_rough(outline_seed, flaw_seed)
  var shuffled = cuts + cuts.first_items(2), rng = random.new(seed)
  rng.shuffle(edit shuffled)
  expect value_after(shuffled, sample) == value_after(cuts, sample)
}

test "a flaw counts until the lap reaches it" {
  feather = [Flaw { kind: :feather, at: Point { x: 0, y: 0, z: 3_000 } }]
  expect clarity_of(cut_from(Stone {}, ring(1, 0, 6_999)), feather) == 714
  expect clarity_of(cut_from(Stone {}, ring(1, 0, 7_000)), feather) == 1_000
}

type FlawCount = Int where 0 <= it <= 16

test "the lowest price supposes that each unfound flaw is inside, so no appraisal is lower" (
  cuts: List<Cut>,
  flaw_seed: u64,
  found_count: FlawCount,
) {
  sample = seeded_rough(1, flaw_seed)
  (stone, flaws) =
    (cut_from(sample.stone, brilliant() + cuts.first_items(2)), sample.hidden_flaws())
  known = flaws[..found_count]
  lowest = lowest_price(stone, known, of(stone, known))

  at_centre = flaws[found_count..].map(flaw => Flaw { ..flaw, at: Point { x: 0, y: 0, z: 0 } })
  expect lowest == of(stone, known + at_centre).price and lowest <= of(stone, flaws).price
}
