// The lap is the flat wheel that grinds a face. This module turns a trainee's settings into a plane
// with whole-number coefficients, so that every later question about the solid has an exact answer.
//
// Lengths are in micrometres. The stone's centre is the origin, and z points up.
import json { Json }
import math { pi, tau }
import vectors { Vec3, vec3 }

// How far from the centre the lap rests. A cut's depth is measured from there.
pub const reach = 10_000

// The lap stops this far from the centre, which is why a stone can't be ground away.
pub const core_radius = 1_000

// The length of a direction of 1, before its components are rounded.
pub const unit = 10_000

// Degrees from straight up. 0 is the top of the stone, 90 is its side and 180 is its bottom.
pub type Angle = Int where 0 <= it <= 180

// The gear that turns the stone has this many teeth.
pub const teeth = 96

// A tooth of that gear. 0 faces along x, and a quarter of the way round faces along y.
pub type Index = Int where 0 <= it < teeth

pub type Depth = Int where 0 <= it <= reach - core_radius

pub data Cut is Json { angle: Angle, index: Index, depth: Depth }

pub type Coordinate = Int where -reach <= it <= reach
pub data Point is Json { x: Coordinate, y: Coordinate, z: Coordinate }

pub fn Point.vector(self) -> Vec3<F64> { vec3(F64(@x), F64(@y), F64(@z)) }

// The square of the distance from the centre.
pub fn Point.distance_squared(self) -> Int { @x * @x + @y * @y + @z * @z }

pub type Component = Int where -unit <= it <= unit
pub data Direction { x: Component, y: Component, z: Component }

pub fn Direction.is_zero(self) -> Bool { @x == 0 and @y == 0 and @z == 0 }

pub fn Direction.vector(self) -> Vec3<F64> { vec3(F64(@x), F64(@y), F64(@z)) }

// A plane's distance from the centre, times `unit`.
pub type Offset = Int where core_radius * unit <= it <= reach * unit

// `normal` points out of the stone.
pub data Plane { normal: Direction, offset: Offset }

// How far the point lies in this direction, times `unit`.
pub fn Direction.height_of(self, point: Point) -> Int { @x * point.x + @y * point.y + @z * point.z }

// Whether a lap at this plane stops short of the point. A point that it touches is ground away.
pub fn Plane.spares(self, point: Point) -> Bool { @normal.height_of(point) < @offset }

pub fn Cut.plane(self) -> Plane {
  Plane { normal: direction(@angle, @index), offset: (reach - @depth) * unit }
}

pub fn direction(angle: Angle, index: Index) -> Direction {
  (x, y, z) = unrounded_direction(angle, index)
  Direction { x: rounded(x), y: rounded(y), z: rounded(z) }
}

fn unrounded_direction(angle: Angle, index: Index) -> (F64, F64, F64) {
  (tilt, turn) = (F64(angle) * pi / 180.0, F64(index) * tau / F64(teeth))
  (tilt.sin() * turn.cos() * F64(unit), tilt.sin() * turn.sin() * F64(unit), tilt.cos() * F64(unit))
}

fn rounded(component: F64) -> Component {
  component.round().to_int(-unit, unit) else panic("a sine is between -1 and 1")
}

expect direction(0, 17) == Direction { x: 0, y: 0, z: 10_000 }
expect direction(90, 24) == Direction { x: 0, y: 10_000, z: 0 }
expect direction(135, 48) == Direction { x: -7_071, y: 0, z: -7_071 }

// So a sine that's off in its last bits, on another machine or release, can't move a face.
test "no direction is close to rounding the other way" {
  for angle in 0..=180 {
    for index in 0..96 {
      (x, y, z) = unrounded_direction(angle, index)
      expect [x, y, z].all(component => (component - component.round()).abs() < 0.499_999)
    }
  }
}

// Slicing relies on this.
test "no direction is zero, and two that point the same way are equal" {
  var by_way = Map<(Int, Int, Int), Direction>()
  for angle in 0..=180 {
    for index in 0..96 {
      normal = direction(angle, index)
      expect not normal.is_zero()
      common = normal.x.gcd(normal.y).gcd(normal.z)
      way = (normal.x / common, normal.y / common, normal.z / common)
      expect by_way.get_or_insert(way, normal) == normal
    }
  }
}
