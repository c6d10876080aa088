// A stone is the part of a block that every one of its planes has spared. A cut only adds a plane,
// so it can't add material.
import ./lap { Direction, Plane, Point, reach, unit }

// The block's six walls, which keep every stone bounded: +x, +y, +z, -x, -y and -z.
pub const walls: [Plane; 6] = [
  wall(unit, 0, 0),
  wall(0, unit, 0),
  wall(0, 0, unit),
  wall(-unit, 0, 0),
  wall(0, -unit, 0),
  wall(0, 0, -unit),
]

fn wall(x: lap.Component, y: lap.Component, z: lap.Component) -> Plane {
  Plane { normal: Direction { x, y, z }, offset: reach * unit }
}

pub data Stone { planes: List<Plane> = [] }

// Whether the point lies inside what remains.
pub fn Stone.holds(self, point: Point) -> Bool {
  is_in_block(point) and @planes.all(plane => plane.spares(point))
}

fn is_in_block(point: Point) -> Bool {
  point.x.abs() < reach and point.y.abs() < reach and point.z.abs() < reach
}

// Whether the stones have the same planes, in whatever order, and however often each is repeated.
pub spec fn Stone.is_cut_like(self, other: Stone) -> Bool {
  @planes.all(plane => other.planes.has(plane)) and other.planes.all(plane => @planes.has(plane))
}

pub fn Stone.grind(edit self, plane: Plane) {
  // A cut never adds material.
  claim every point: Point {
    if @holds(point) { (old self).holds(point) }
  }

  // It takes all that the lap reaches, and nothing else.
  claim every point: Point {
    if (old self).holds(point) { @holds(point) == plane.spares(point) }
  }

  @planes.push(plane)
}

// However it's cut, a stone keeps a solid cube at its centre.
pub proof fn keeps_its_core(stone: Stone, point: Point) {
  require point.x.abs() <= 300, point.y.abs() <= 300, point.z.abs() <= 300

  claim stone.holds(point)
}

// It has no hollow and never falls in two, since it holds every point between two that it holds.
// Here `point` is `near / (near + far)` of the way from `from` to `to`.
pub proof fn is_convex(stone: Stone, from: Point, to: Point, point: Point, near: Int, far: Int) {
  require stone.holds(from), stone.holds(to), near > 0, far > 0
  require (near + far) * point.x == far * from.x + near * to.x
  require (near + far) * point.y == far * from.y + near * to.y
  require (near + far) * point.z == far * from.z + near * to.z

  claim stone.holds(point)

  prove every plane in stone.planes { plane.spares(point) } by {
    spec normal = plane.normal
    blend_is_below(
      normal.height_of(point),
      normal.height_of(from),
      normal.height_of(to),
      near,
      far,
      plane.offset,
    )
  }
}

proof fn blend_is_below(blend: Int, from: Int, to: Int, near: Int, far: Int, limit: Int) {
  require near > 0,
    far > 0,
    from < limit,
    to < limit,
    (near + far) * blend == far * from + near * to

  claim blend < limit
}

test "a cut takes what the lap touches, and leaves what it doesn't" {
  var stone = Stone {}
  stone.grind(lap.Cut { angle: 0, index: 0, depth: 7_000 }.plane())
  expect stone.holds(Point { x: 500, y: 0, z: 2_999 })
  expect not stone.holds(Point { x: 500, y: 0, z: 3_000 })
}
