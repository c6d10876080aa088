// The geometry behind the claims on a face's corners.
part of shape

// A corner's numbers, in any terms and of any size.
spec data Exactly { x: Int, y: Int, z: Int, w: Int }

spec fn Corner.exactly(self) -> Exactly { Exactly { x: @x, y: @y, z: @z, w: @w } }

// This is positive beyond the plane, 0 on it, and negative on the stone's side.
pub spec fn Corner.beyond(self, plane: Plane) -> Int {
  opaque

  @exactly().beyond(plane)
}

spec fn Exactly.beyond(self, plane: Plane) -> Int {
  @x * plane.normal.x + @y * plane.normal.y + @z * plane.normal.z - @w * plane.offset
}

spec data Vector { x: Int, y: Int, z: Int }

spec fn normal_of(plane: Plane) -> Vector {
  Vector { x: plane.normal.x, y: plane.normal.y, z: plane.normal.z }
}

spec fn Vector.is_zero(self) -> Bool { @x == 0 and @y == 0 and @z == 0 }
spec fn Vector.dot(self, other: Vector) -> Int { @x * other.x + @y * other.y + @z * other.z }

spec fn Vector.cross(self, other: Vector) -> Vector {
  Vector {
    x: @y * other.z - @z * other.y,
    y: @z * other.x - @x * other.z,
    z: @x * other.y - @y * other.x,
  }
}

// The way from one point to another, times both of their denominators.
spec fn Exactly.toward(self, end: Exactly) -> Vector {
  Vector { x: end.x * @w - @x * end.w, y: end.y * @w - @y * end.w, z: end.z * @w - @z * end.w }
}

// Three planes meet in one point unless this is 0.
spec fn volume(a: Plane, b: Plane, c: Plane) -> Int {
  opaque

  normal_of(a).dot(normal_of(b).cross(normal_of(c)))
}

spec fn meet_in_line(a: Plane, b: Plane) -> Bool {
  opaque

  not normal_of(a).cross(normal_of(b)).is_zero()
}

spec fn Edge.is_on(self, plane: Plane) -> Bool {
  meet_in_line(plane, @border) and @start.beyond(plane) == 0 and @start.beyond(@border) == 0
}

spec fn Edge.runs_to(self, end: Corner, plane: Plane) -> Bool {
  @is_on(plane) and end.beyond(plane) == 0 and end.beyond(@border) == 0
}

// Each edge is on the plane, and runs along its border to the start of the next.
spec fn is_chain(edges: [Edge], plane: Plane) -> Bool {
  edges.all(edge => edge.is_on(plane))
    and every at in 1..edges.size { edges[at].start.beyond(edges[at - 1].border) == 0 }
}

spec fn is_outline(edges: [Edge], plane: Plane) -> Bool {
  edges.size > 0
    and is_chain(edges, plane)
    and edges[0].start.beyond(edges[edges.size - 1].border) == 0
}

spec fn is_within(edges: [Edge], plane: Plane) -> Bool {
  edges.all(edge => edge.start.beyond(plane) <= 0)
}

// What `trimmed` has kept, once it has followed `done` edges from the corner `first` to `next`.
spec fn is_trimmed_to(
  kept: [Edge],
  first: Corner,
  next: Corner,
  done: Int,
  plane: Plane,
  knife: Plane,
) -> Bool {
  last = kept.last() else return done == 0 or (first.beyond(knife) > 0 and next.beyond(knife) >= 0)
  is_chain(kept, plane)
    and (if first.beyond(knife) > 0 {
      kept[0].start.beyond(knife) == 0
    } else {
      kept[0].start == first
    })
    and (if next.beyond(knife) > 0 { last.border == knife } else { next.beyond(last.border) == 0 })
}

// An edge that passes through the knife meets it in one point, which lies between the edge's ends.
proof fn crossing_edge(edge: Edge, end: Corner, plane: Plane, knife: Plane) {
  require edge.runs_to(end, plane)

  spec (from, to) = (edge.start.beyond(knife), end.beyond(knife))
  spec crosses = (from < 0 and to > 0) or (from > 0 and to < 0)

  claim if crosses or (from == 0 and to > 0) {
    meet_in_line(plane, knife) and volume(plane, edge.border, knife) != 0
  }

  claim every corner: Corner {
    every other: Plane {
      if crosses
          and corner.beyond(plane) == 0
          and corner.beyond(edge.border) == 0
          and corner.beyond(knife) == 0
          and edge.start.beyond(other) <= 0
          and end.beyond(other) <= 0 {
        corner.beyond(other) <= 0
      }
    }
  }

  if crosses or (from == 0 and to > 0) {
    spec way = edge.start.exactly().toward(end.exactly())
    rise_along(edge.start.exactly(), end.exactly(), knife)
    prove way.dot(normal_of(knife)) != 0
    line_leaves_plane(way, normal_of(plane), normal_of(edge.border), normal_of(knife))
    prove every corner: Corner {
      every other: Plane {
        if crosses
            and corner.beyond(plane) == 0
            and corner.beyond(edge.border) == 0
            and corner.beyond(knife) == 0
            and edge.start.beyond(other) <= 0
            and end.beyond(other) <= 0 {
          corner.beyond(other) <= 0
        }
      }
    } by {
      if from < 0 {
        lies_between(
          corner.exactly(),
          edge.start.exactly(),
          end.exactly(),
          plane,
          edge.border,
          knife,
          other,
        )
      } else {
        lies_between(
          corner.exactly(),
          end.exactly(),
          edge.start.exactly(),
          plane,
          edge.border,
          knife,
          other,
        )
      }
    }
  }
}

proof fn rise_along(start: Exactly, end: Exactly, plane: Plane) {
  claim start.toward(end).dot(normal_of(plane))
    == start.w * end.beyond(plane) - end.w * start.beyond(plane)
}

// Cramer's rule, for any vector.
proof fn in_terms_of(way: Vector, a: Vector, b: Vector, c: Vector) {
  spec (bc, ca, ab) = (b.cross(c), c.cross(a), a.cross(b))

  claim way.x * a.dot(bc) == way.dot(a) * bc.x + way.dot(b) * ca.x + way.dot(c) * ab.x
  claim way.y * a.dot(bc) == way.dot(a) * bc.y + way.dot(b) * ca.y + way.dot(c) * ab.y
  claim way.z * a.dot(bc) == way.dot(a) * bc.z + way.dot(b) * ca.z + way.dot(c) * ab.z
}

proof fn line_leaves_plane(way: Vector, a: Vector, b: Vector, c: Vector) {
  require way.dot(a) == 0, way.dot(b) == 0, way.dot(c) != 0, not a.cross(b).is_zero()

  claim a.dot(b.cross(c)) != 0 and not a.cross(c).is_zero()

  in_terms_of(way, a, b, c)
  prove a.dot(b.cross(c)) == -b.dot(a.cross(c))
}

proof fn lies_between(
  point: Exactly,
  inner: Exactly,
  outer: Exactly,
  a: Plane,
  b: Plane,
  knife: Plane,
  other: Plane,
) {
  require point.w > 0, inner.w > 0, outer.w > 0, volume(a, b, knife) != 0
  require point.beyond(a) == 0, inner.beyond(a) == 0, outer.beyond(a) == 0
  require point.beyond(b) == 0, inner.beyond(b) == 0, outer.beyond(b) == 0
  require point.beyond(knife) == 0, inner.beyond(knife) < 0, outer.beyond(knife) > 0
  require inner.beyond(other) <= 0, outer.beyond(other) <= 0

  claim point.beyond(other) <= 0

  // This blend of the two ends is on all three planes, so it's the point.
  spec (s, t) = (outer.beyond(knife), -inner.beyond(knife))
  spec mixed = blend(inner, s, outer, t)

  // The blend is as far beyond any plane as the same blend of the ends' distances.
  blend_is_linear(inner, s, outer, t, a)
  blend_is_linear(inner, s, outer, t, b)
  blend_is_linear(inner, s, outer, t, knife)
  blend_is_linear(inner, s, outer, t, other)
  prove mixed.w > 0 and mixed.beyond(other) <= 0
  meet_only_once(point, mixed, a, b, knife)
  prove point.w * mixed.beyond(other) == mixed.w * point.beyond(other)
}

spec fn blend(a: Exactly, s: Int, b: Exactly, t: Int) -> Exactly {
  Exactly { x: s * a.x + t * b.x, y: s * a.y + t * b.y, z: s * a.z + t * b.z, w: s * a.w + t * b.w }
}

proof fn blend_is_linear(a: Exactly, s: Int, b: Exactly, t: Int, plane: Plane) {
  claim blend(a, s, b, t).beyond(plane) == s * a.beyond(plane) + t * b.beyond(plane)
}

proof fn meet_only_once(one: Exactly, other: Exactly, a: Plane, b: Plane, c: Plane) {
  require volume(a, b, c) != 0
  require one.beyond(a) == 0, one.beyond(b) == 0, one.beyond(c) == 0
  require other.beyond(a) == 0, other.beyond(b) == 0, other.beyond(c) == 0

  claim one.toward(other).is_zero()

  rise_along(one, other, a)
  rise_along(one, other, b)
  rise_along(one, other, c)
  in_terms_of(one.toward(other), normal_of(a), normal_of(b), normal_of(c))
}

proof fn divides_in_turn(a: Int, b: Int, c: Int) {
  claim if a > 0 and b % a == 0 and (if b == 0 { c == 0 } else { c % b == 0 }) { c % a == 0 }
}

proof fn stays_on_plane_when_reduced(point: Exactly, common: Int, plane: Plane) {
  require common != 0, point.beyond(plane) == 0
  require point.x % common == 0, point.y % common == 0, point.z % common == 0, point.w % common == 0

  spec reduced = Exactly {
    x: point.x / common,
    y: point.y / common,
    z: point.z / common,
    w: point.w / common,
  }

  claim reduced.beyond(plane) == 0
}
