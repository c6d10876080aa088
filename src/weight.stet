// Weighs a shape. The sum is exact and is rounded only once, so the smallest cut can't seem to add
// a milligram.
import big { Integer }
import ./shape { Corner, Shape }

// The mineral weighs 3.5 mg a cubic millimetre.
const milligrams_per_cubic_centimetre = 3_500
const cubic_micrometres_per_cubic_centimetre = 1_000_000_000_000

// The whole block weighs the most.
pub type Milligrams = Int where 0 <= it <= 28_000

// Rounds down.
pub fn of(shape: Shape) -> Milligrams {
  // The centre is always inside, so the solid is made of a tetrahedron from there to each triangle
  // of its surface. This fraction is six times their volume.
  var numerator = Integer.from_int(0), denominator = Integer.from_int(1)
  for face in shape.faces {
    for at in 2..face.corners.size {
      (a, b, c) = (face.corners[0], face.corners[at - 1], face.corners[at])
      scale = Integer.from_i128(i128(a.w) * b.w).mul_int(c.w)
      numerator = numerator.mul(scale).add(determinant(a, b, c).mul(denominator))
      denominator = denominator.mul(scale)
    }
  }

  weight = numerator.mul_int(milligrams_per_cubic_centimetre)
    .div_rem_floor(denominator.mul_int(6 * cubic_micrometres_per_cubic_centimetre))
  Milligrams(weight?.quotient.to_int() else panic("a shape fits in the block"))
}

fn determinant(a: Corner, b: Corner, c: Corner) -> Integer {
  Integer.from_i128(i128(b.y) * c.z - i128(b.z) * c.y)
    .mul_int(a.x)
    .add(Integer.from_i128(i128(b.z) * c.x - i128(b.x) * c.z).mul_int(a.y))
    .add(Integer.from_i128(i128(b.x) * c.y - i128(b.y) * c.x).mul_int(a.z))
}
