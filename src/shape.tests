import ./lap { Cut, Point }
import ./samples { CoarseCut, cube, cut_from, ring }

fn shape_of(cuts: [Cut]) -> Shape { Shape(cut_from(Stone {}, cuts)) }

fn corner_counts(shape: Shape) -> List<Int> { shape.faces.map(face => face.corners.size).sorted() }

test "a cut across a cube's corner adds a triangle" {
  expect corner_counts(shape_of(cube(5_000))) == [4, 4, 4, 4, 4, 4]
  nick = Cut { angle: 55, index: 12, depth: 2_000 }
  expect corner_counts(shape_of(cube(5_000) + [nick])) == [3, 4, 4, 4, 5, 5, 5]
}

test "cuts that all meet in one point leave a clean tip" {
  pyramid = shape_of(ring(4, 135, 7_000) + ring(1, 0, 8_000))
  expect corner_counts(pyramid) == [3, 3, 3, 3, 4]
}

test "a plane that only grazes an edge or a face adds nothing" {
  plain = cut_from(Stone {}, cube(5_000))
  grazing = each(
    Plane { normal: Direction { x: 7_000, y: 7_000, z: 0 }, offset: 70_000_000 },
    Cut { angle: 0, index: 5, depth: 5_000 }.plane(),
  )
  expect not Shape(plain).is_reached_by(grazing)
  expect Shape(Stone { planes: plain.planes + [grazing] }).faces == Shape(plain).faces
  expect not leaves_new_face(grazing, plain)

  biting = Plane { ..grazing, offset: grazing.offset - 1 }
  expect Shape(plain).is_reached_by(biting) and leaves_new_face(biting, plain)
}

test "a shape with a face missing, doubled or turned over isn't closed" {
  faces = shape_of(cube(5_000)).faces
  expect is_closed(faces)
  expect not is_closed([])
  expect not is_closed(faces[1..])
  expect not is_closed(faces + [faces[0]])
  expect not is_closed(faces[1..] + [Face { ..faces[0], corners: faces[0].corners.reversed() }])
}

// Making the shape has already checked that it's closed.
fn expect_surface_of(cuts: [Cut]) {
  stone = cut_from(Stone {}, cuts)
  shape = Shape(stone)
  for face in shape.faces {
    for corner in face.corners {
      expect corner.side_of(face.plane) == 0
      expect (stone.planes + walls).all(plane => corner.side_of(plane) <= 0)
    }
  }

  for plane in stone.planes {
    expect face_left_by(plane, stone) == shape.faces.first_where(face => face.plane == plane)
  }

  expect shape_of(cuts.reversed()).faces == shape.faces
}

test "any cuts leave a closed surface on the stone, whatever their order" (cuts: List<Cut>) {
  expect_surface_of(cuts)
}

test "so do cuts that repeat and share corners" (cuts: List<CoarseCut>) {
  expect_surface_of(cuts.map(coarse => coarse.cut()))
}

// Real gems are cut in rings, whose faces meet exactly in the same tips and edges.
data Ring { count: Int where 1 <= it <= 16, angle: lap.Angle, depth: lap.Depth, is_turned: Bool }
type Rings = List<Ring> where it.size <= 6

fn Ring.cuts(self) -> List<Cut> {
  ring(@count, @angle, @depth, if @is_turned { 48 / @count } else { 0 })
}

test "so do rings of cuts" (rings: Rings) {
  expect_surface_of(rings.flat_map(each_ring => each_ring.cuts()))
}

test "so do cuts that are nearly parallel" {
  expect_surface_of(ring(96, 1, each(0, 9_000)) + ring(96, 2, 9_000) + ring(96, 179, 9_000))
}

test "the faces enclose just the points that the stone holds" (cuts: List<Cut>, point: Point) {
  expect shape_of(cuts).faces.all(face => face.plane.spares(point))
    == cut_from(Stone {}, cuts).holds(point)
}

// Tries each cut on the stone that the earlier ones left.
fn expect_one_face_tells(cuts: [Cut]) {
  var stone = Stone {}
  for cut in cuts {
    expect leaves_new_face(cut.plane(), stone) == Shape(stone).is_reached_by(cut.plane())
    stone.grind(cut.plane())
  }
}

test "a cut leaves a new face just when it reaches a corner" (
  cuts: List<Cut>,
  coarse_cuts: List<CoarseCut>,
  rings: Rings,
) {
  expect_one_face_tells(cuts)
  expect_one_face_tells(coarse_cuts.map(coarse => coarse.cut()))
  expect_one_face_tells(rings.flat_map(each_ring => each_ring.cuts()))
}

test "a cut that only touches a tip leaves no new face" {
  // These meet 5 mm above the centre.
  normals =
    [(5_000, 0), (-5_000, 0), (0, 5_000), (0, -5_000)].map(((x, y)) => Direction { x, y, z: 8_000 })
  pointed = Stone { planes: normals.map(normal => Plane { normal, offset: 40_000_000 }) }
  expect not leaves_new_face(Cut { angle: 0, index: 0, depth: 5_000 }.plane(), pointed)
  expect leaves_new_face(Cut { angle: 0, index: 0, depth: 5_001 }.plane(), pointed)
}
