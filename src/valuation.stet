// What a stone is worth. Nothing here can read a clock, a random number or anything else outside
// its arguments, so the same stone always earns the same price.
part proofs/lowest_price

import json { Json }
import ./flaws { Flaw, Kind, count_per_kind }
import ./lap { Point }
import ./light { PerMille }
import ./shape { Shape }
import ./stone { Stone }
import ./weight { Milligrams }

pub data Valuation is Json { weight_mg: Milligrams, clarity: PerMille, light: PerMille, price: Int }

pub fn of(stone: Stone, flaws: [Flaw]) -> Valuation uses nothing {
  // The flaws reach the price only through the clarity.
  claim result.clarity == clarity_of(stone, flaws)
  claim result.weight_mg == weight.of(Shape(stone))
  claim result.light == light.returned_by(Shape(stone))
  claim result.price == price_of(result.weight_mg, result.clarity, result.light)

  shape = Shape(stone)
  (weight_mg, light) = (weight.of(shape), light.returned_by(shape))
  clarity = clarity_of(stone, flaws)
  Valuation { weight_mg, clarity, light, price: price_of(weight_mg, clarity, light) }
}

// The blemish of all of a rough's flaws together.
const rough_blemish = count_per_kind * Kind.all.sum(kind => kind.blemish)

// The stone's price if every flaw that isn't known were inside it. `estimate` is any valuation of
// it, which saves weighing it and tracing its rays again.
pub fn lowest_price(stone: Stone, known: [Flaw], estimate: Valuation) -> Int uses nothing {
  removed = known.sum(flaw => if stone.holds(flaw.at) { 0 } else { flaw.kind.blemish })
  price_of(estimate.weight_mg, clarity_with(rough_blemish - removed), estimate.light)
}

// Light counts twice, so that cutting well is worth more than the weight that it costs.
fn price_of(weight_mg: Milligrams, clarity: PerMille, light: PerMille) -> Int {
  claim 0 <= result <= 10 * weight_mg

  weight_mg * clarity * light * light / 100_000_000
}

// This much blemish halves a stone's clarity.
const halving_blemish = 20

fn clarity_of(stone: Stone, flaws: [Flaw]) -> PerMille {
  // A stone is flawless exactly when no flaw lies inside what remains.
  claim (result == 1_000) == flaws.all(flaw => not stone.holds(flaw.at))

  clarity_with(flaws.sum(flaw => if stone.holds(flaw.at) { flaw.kind.blemish } else { 0 }))
}

fn clarity_with(blemish: Int) -> PerMille { 1_000 * halving_blemish / (halving_blemish + blemish) }

// The same cuts earn the same price in any order, on any rough.
pub proof fn order_of_cuts_is_ignored(one: Stone, other: Stone, flaws: [Flaw]) {
  require one.is_cut_like(other)

  claim if of(one, flaws) returns first {
    if of(other, flaws) returns second { first == second }
  }

  shape.order_of_cuts_is_ignored(one, other)
  prove every point: Point { one.holds(point) == other.holds(point) }
  prove clarity_of(one, flaws) == clarity_of(other, flaws)
}

// The flaws that have been ground away make no difference.
pub proof fn removed_flaws_cost_nothing(stone: Stone, flaws: [Flaw]) {
  claim clarity_of(stone, flaws) == clarity_of(stone, flaws.filter(flaw => stone.holds(flaw.at)))
}

// If one stone lies within another, as it does after a cut, it's at least as clear.
pub proof fn smaller_is_never_less_clear(before: Stone, after: Stone, flaws: [Flaw]) {
  require every flaw in flaws {
    if after.holds(flaw.at) { before.holds(flaw.at) }
  }

  claim clarity_of(after, flaws) >= clarity_of(before, flaws)
}
