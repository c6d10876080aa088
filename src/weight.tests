import random
import ./lap { Cut, Point }
import ./samples { cube, cut_from, ring }
import ./stone { Stone }

fn weight_after(cuts: [Cut]) -> Int { of(Shape(cut_from(Stone {}, cuts))) }

test "simple solids weigh what their formulas say" {
  expect weight_after([]) == 28_000
  expect weight_after(cube(5_000)) == 3_500
  expect weight_after(cube(9_000)) == 28

  // A pyramid that's 6.243 mm high on a base of 12.485 mm holds 324.4 cubic millimetres.
  expect weight_after(ring(4, 135, 7_000) + ring(1, 0, 8_000)) == 1_135
}

test "a cut never adds weight" (cuts: List<Cut>, last: Cut) {
  expect 0 < weight_after(cuts + [last]) <= weight_after(cuts)
}

// This counts points, and so shares nothing with the slicer.
test "the weight matches the share of the block's points that the stone holds" (cuts: List<Cut>) {
  stone = cut_from(Stone {}, cuts)
  var rng = random.new(1), held = 0
  for _ in 0..28_000 {
    at = List.filled_by(3, _ => rng.between(-9_999, 9_999))
    if stone.holds(Point { x: at[0], y: at[1], z: at[2] }) { held += 1 }
  }

  // Five standard deviations of the count.
  weight = weight_after(cuts)
  expect (held - weight).abs() <= 5 * (weight * (28_000 - weight) / 28_000).isqrt() + 5
}
