import ./lap { Cut }
import ./samples { brilliant, cube, cut_from, ring, seeded_rough }
import ./stone { Stone }

fn shape_of(cuts: [Cut]) -> Shape { Shape(cut_from(Stone {}, cuts)) }

// What becomes of a ray that comes straight down, a millimetre from the axis.
fn fate_in(cuts: [Cut]) -> Fate {
  Gem(shape_of(cuts)).trace_ray(Ray { origin: vec3(1_000.0, 0.0, 10_000.0), heading: overhead })
}

// A flat top, over two faces that meet in a keel.
fn prism(angle: lap.Angle) -> List<Cut> { ring(1, 0, 9_000) + ring(2, angle, 7_000) }

test "light bends by Snell's law, and is trapped beyond the critical angle" {
  up = vec3(0.0, 0.0, 1.0)
  bent = refracted(vec3(0.6, 0.0, -0.8), up, 0.5) else panic("it enters")
  expect (bent.x - 0.3).abs() < 1e-12 and (bent.length() - 1.0).abs() < 1e-12 and bent.z < 0.0
  expect refracted(vec3(0.6, 0.0, -0.8), up, 1.6) is not none
  expect refracted(vec3(0.6, 0.0, -0.8), up, 1.7) is none
}

test "a ray's fate in a prism is what a hand calculation gives" {
  // Faces that slope by 42 degrees turn it 12 degrees short of straight back, and leaving the top
  // widens that to 27 degrees, whose sine is 1.8 quarters.
  expect fate_in(prism(138)) == :returned((-2, 0))

  // At 45 degrees it goes back into the lamp, and at 20 it leaks out of the bottom.
  expect fate_in(prism(135)) == :lost
  expect fate_in(prism(160)) == :lost
}

test "a beam covers the whole stone, and no more of it than there is" {
  // Seen from above, this is a square on its corner, which fills half of its box.
  gem = Gem(shape_of(ring(4, 90, 7_000, 12)))
  expect 760 <= gem.shine(overhead).count(fate => fate is not :missed) <= 840
}

test "one patch of the view counts for only a sixteenth of a beam" {
  expect rays_that_count(List.filled(160, Fate.returned((1, 1))) + [Fate.missed]) == 10
  expect rays_that_count(List.filled_by(160, at => Fate.returned((at % 4, at / 4 % 4)))) == 160
}

// The figures come from a separate tracer, which used unrounded planes and random rays.
test "a gem returns most when its pavilion is neither too steep nor too flat" {
  (pavilion_angle, expected) = each((120, 447), (138, 636), (155, 290))
  expect (returned_by(shape_of(brilliant(pavilion_angle))) - expected).abs() <= 25
}

test "a rough returns little" { expect returned_by(Shape(seeded_rough(1, 2).stone)) < 200 }

// Light that enters its top falls straight through. But each of the four rocked beams also enters
// a side, bounces off the bottom and fills one patch, which makes 4/5 of a sixteenth.
test "a cube is little more than a window" { expect returned_by(shape_of(cube(5_000))) == 50 }

test "any shape can be traced" (cuts: List<Cut>) { expect returned_by(shape_of(cuts)) <= 1_000 }
