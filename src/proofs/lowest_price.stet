// Proves that the lowest price is one that a trainee can count on.
part of valuation

// Wherever a rough's unfound flaws lie, the stone earns at least its lowest price. It earns just
// that if they're all inside, or if there are none left to find.
pub proof fn earns_its_lowest_price(stone: Stone, flaws: [Flaw], known: [Flaw], unfound: [Flaw]) {
  require is_permutation(flaws, known + unfound)
  require every kind: Kind { count_of(kind, flaws) == 4 }

  claim if of(stone, known) returns estimate {
    if of(stone, flaws) returns earned {
      if lowest_price(stone, known, estimate) returns lowest {
        lowest <= earned.price
          and (lowest == earned.price or unfound.any(flaw => not stone.holds(flaw.at)))
      }
    }
  }

  blemish_by_kind(flaws)
  prove flaws.sum(flaw => flaw.kind.blemish) == 60
  blemish_is_split(stone, flaws)
  permutation_sum(flaws, known + unfound, flaw => if stone.holds(flaw.at) {
    0
  } else {
    flaw.kind.blemish
  })

  prove blemish_outside(stone, flaws)
    == blemish_outside(stone, known) + blemish_outside(stone, unfound)
  prove blemish_inside(stone, flaws) == 60 - blemish_outside(stone, flaws)
  prove if unfound.all(flaw => stone.holds(flaw.at)) { blemish_outside(stone, unfound) == 0 }
  if of(stone, flaws) returns earned {
    more_blemish_earns_no_more(
      earned.weight_mg,
      earned.light,
      blemish_inside(stone, flaws),
      60 - blemish_outside(stone, known),
    )
  }
}

spec fn count_of(kind: Kind, flaws: [Flaw]) -> Int { flaws.count(flaw => flaw.kind == kind) }

spec fn blemish_inside(stone: Stone, flaws: [Flaw]) -> Int {
  claim result >= 0

  flaws.sum(flaw => if stone.holds(flaw.at) { flaw.kind.blemish } else { 0 })
}

spec fn blemish_outside(stone: Stone, flaws: [Flaw]) -> Int {
  claim result >= 0

  flaws.sum(flaw => if stone.holds(flaw.at) { 0 } else { flaw.kind.blemish })
}

proof fn more_blemish_earns_no_more(weight_mg: Milligrams, light: PerMille, less: Int, more: Int) {
  require 0 <= less <= more <= 60

  claim price_of(weight_mg, clarity_with(more), light)
    <= price_of(weight_mg, clarity_with(less), light)
}

proof fn blemish_by_kind(flaws: [Flaw]) {
  claim flaws.sum(flaw => flaw.kind.blemish)
    == count_of(:pinpoint, flaws)
      + 2 * count_of(:cloud, flaws)
      + 4 * count_of(:crystal, flaws)
      + 8 * count_of(:feather, flaws)
}

proof fn blemish_is_split(stone: Stone, flaws: [Flaw]) {
  claim flaws.sum(flaw => flaw.kind.blemish)
    == blemish_inside(stone, flaws) + blemish_outside(stone, flaws)
}
