// Slices a stone's planes into faces. Every corner is an exact fraction, so a cut that passes right
// through a corner or along an edge can't leave a crack or a sliver.
part proofs/shape, proofs/corners

import vectors { Vec3, vec3 }
import ./lap { Direction, Plane }
import ./stone { Stone, walls }

// The point (x/w, y/w, z/w), in lowest terms, so that `==` compares positions.
pub data Corner { x: Int, y: Int, z: Int, w: Int } where w > 0

// The corners go counterclockwise, as seen from outside.
pub data Face { plane: Plane, corners: List<Corner> }

// The faces are in order of their normals, so a shape doesn't depend on the order of its cuts.
pub type Shape { pub readonly faces: List<Face> }

// The stone's planes have to come from `Cut.plane`, whose normals are never zero, and are equal
// whenever they point the same way.
pub fn Shape.new(stone: Stone) -> Shape {
  claim is_closed(result.faces)

  // Each face is flat, and no corner is beyond a cut or outside the block.
  claim every face in result.faces { face.is_flat() }
  claim every face in result.faces {
    every plane in stone.planes + walls { face.is_within(plane) }
  }

  planes = innermost_planes(stone)
  shape = bounded_by(planes)
  prove every face in shape.faces {
    every plane in stone.planes + walls { face.is_within(plane) }
  } by {
    innermost_planes_suffice(face, plane, stone.planes + walls)
  }

  shape
}

fn bounded_by(planes: [Plane]) -> Shape {
  claim every face in result.faces {
    face.is_flat() and every plane in planes { face.is_within(plane) }
  }

  faces = planes.filter_map(plane => face_on(plane, planes))
  if not is_closed(faces) { panic("exact slicing leaves no gaps") }
  Shape { faces }
}

// The face that a cut at this plane has left on the stone, found without slicing the rest.
pub fn face_left_by(plane: Plane, stone: Stone) -> Face? {
  require not plane.normal.is_zero()

  claim never panics
  claim if result is some(face) { face.is_flat() }

  face_on(plane, innermost_planes(stone))
}

// Whether a lap at this plane would remove anything.
pub fn Shape.is_reached_by(self, plane: Plane) -> Bool {
  claim result == not @faces.all(face => face.is_within(plane))

  @faces.any(face => face.corners.any(corner => corner.side_of(plane) > 0))
}

// The same answer from one face in place of all of them, for when many cuts are tried in turn. A
// lap removes something just when it leaves a face where there wasn't one.
pub fn leaves_new_face(plane: Plane, stone: Stone) -> Bool {
  not stone.planes.has(plane) and not walls.has(plane) and face_left_by(plane, stone) is not none
}

pub fn Corner.position(self) -> Vec3<F64> { vec3(F64(@x), F64(@y), F64(@z)) / F64(@w) }

// Whether the faces seal one solid with no holes: each edge is met by exactly one that runs the
// other way, and the counts fit Euler's formula.
fn is_closed(faces: [Face]) -> Bool {
  var edges = Set<(Corner, Corner)>(), corners = Set<Corner>()
  for face in faces {
    for at, corner in face.corners {
      edge = (corner, face.corners[(at + 1) % face.corners.size])
      if edges.has(edge) { return false }
      edges.add(edge)
      corners.add(corner)
    }
  }

  edges.all(((from, to)) => edges.has((to, from)))
    and corners.size - edges.size / 2 + faces.size == 2
}

// The stone's planes and the block's, with only the deepest of those that face the same way.
fn innermost_planes(stone: Stone) -> List<Plane> {
  claim result.strictly_sorted(faces_earlier)
  claim every plane: Plane {
    result.has(plane) == is_innermost(plane, stone.planes + walls)
  }

  var planes = copy stone.planes
  planes.extend(walls)
  planes.sort_by(plane => (plane.normal.x, plane.normal.y, plane.normal.z, plane.offset))
  proof dedup_keeps_innermost(planes)
  planes.dedup_by(plane => plane.normal)
  planes
}

// One side of a polygon. It begins at `start`, and runs along the line where `border` crosses the
// polygon's own plane.
data Edge { start: Corner, border: Plane }

// Returns none if the other planes leave no area on this one.
fn face_on(plane: Plane, planes: [Plane]) -> Face? {
  require not plane.normal.is_zero()

  claim never panics
  claim if result is some(face) {
    face.plane == plane and face.is_flat() and every other in planes { face.is_within(other) }
  }

  var outline = outline_across_block(plane)
  for at, knife in planes {
    // The outline stays one ring of edges on the plane, inside each knife so far.
    invariant is_outline(outline, plane)
    invariant every other in planes[..at] { is_within(outline, other) }

    if outline.any(edge => edge.start.side_of(knife) > 0) {
      if outline.all(edge => edge.start.side_of(knife) >= 0) { return none }
      outline = trimmed(outline, plane, knife)
    }
  }

  Face { plane, corners: outline.map(edge => edge.start) }
}

// The parallelogram where the plane crosses the four walls around the axis that it faces most.
fn outline_across_block(plane: Plane) -> List<Edge> {
  proved require not plane.normal.is_zero()

  claim never panics
  claim is_outline(result, plane)

  normal = [plane.normal.x, plane.normal.y, plane.normal.z]
  axis = normal.find_max_by(component => component.abs()) else panic("there are three axes")
  (first, second) = ((axis + 1) % 3, (axis + 2) % 3)
  var borders = [walls[first], walls[second], walls[first + 3], walls[second + 3]]
  if normal[axis] < 0 { borders.reverse() }
  List.filled_by(4, at => Edge {
    start: meeting_of(plane, borders[(at + 3) % 4], borders[at]),
    border: borders[at],
  })
}

// The part of an outline on `plane` that the knife leaves. It has corners on both of its sides.
fn trimmed(outline: [Edge], plane: Plane, knife: Plane) -> List<Edge> {
  proved require is_outline(outline, plane)
  proved require outline.any(edge => edge.start.beyond(knife) < 0)

  claim never panics
  claim is_outline(result, plane) and is_within(result, knife)
  claim every other: Plane {
    if is_within(outline, other) { is_within(result, other) }
  }

  var kept = List<Edge>()
  for at, edge in outline {
    invariant is_trimmed_to(
      kept,
      outline[0].start,
      outline[at % outline.size].start,
      at,
      plane,
      knife,
    )
    invariant kept.size > 0 or outline[..at].all(done => done.start.beyond(knife) >= 0)

    end = outline[(at + 1) % outline.size].start
    proof crossing_edge(edge, end, plane, knife)
    match (edge.start.side_of(knife), end.side_of(knife)) {
      (-1, 1) => {
        kept.push(edge)
        kept.push(Edge { start: meeting_of(plane, edge.border, knife), border: knife })
      }
      (0, 1) => kept.push(Edge { ..edge, border: knife })
      (1, -1) => kept.push(Edge { ..edge, start: meeting_of(plane, edge.border, knife) })
      (1, _) => {}
      else => kept.push(edge)
    }
  }

  kept
}

// 1 if the corner is beyond the plane, 0 if it's on it, and -1 if it's on the stone's side.
fn Corner.side_of(self, plane: Plane) -> Int {
  claim never panics
  claim result == if @beyond(plane) > 0 { 1 } else if @beyond(plane) == 0 { 0 } else { -1 }

  normal = plane.normal
  height = i128(@x) * normal.x + i128(@y) * normal.y + i128(@z) * normal.z
  limit = i128(@w) * plane.offset
  if height > limit { 1 } else if height == limit { 0 } else { -1 }
}

// The one point on all three planes, by Cramer's rule.
fn meeting_of(a: Plane, b: Plane, c: Plane) -> Corner {
  proved require volume(a, b, c) != 0

  claim never panics
  claim result.beyond(a) == 0 and result.beyond(b) == 0 and result.beyond(c) == 0

  (bc, ca, ab) = (cross(b.normal, c.normal), cross(c.normal, a.normal), cross(a.normal, b.normal))
  x = a.offset * bc.0 + b.offset * ca.0 + c.offset * ab.0
  y = a.offset * bc.1 + b.offset * ca.1 + c.offset * ab.1
  z = a.offset * bc.2 + b.offset * ca.2 + c.offset * ab.2
  w = a.normal.x * bc.0 + a.normal.y * bc.1 + a.normal.z * bc.2
  prove w == volume(a, b, c)

  common = x.gcd(y).gcd(z).gcd(w) * w.sign()
  proof divides_in_turn(x.gcd(y).gcd(z).gcd(w), x.gcd(y).gcd(z), x.gcd(y))
  proof divides_in_turn(x.gcd(y).gcd(z).gcd(w), x.gcd(y).gcd(z), z)
  proof divides_in_turn(x.gcd(y).gcd(z).gcd(w), x.gcd(y), x)
  proof divides_in_turn(x.gcd(y).gcd(z).gcd(w), x.gcd(y), y)
  prove x % common == 0 and y % common == 0 and z % common == 0 and w % common == 0
  proof stays_on_plane_when_reduced(Exactly { x, y, z, w }, common, a)
  proof stays_on_plane_when_reduced(Exactly { x, y, z, w }, common, b)
  proof stays_on_plane_when_reduced(Exactly { x, y, z, w }, common, c)
  Corner { x: x / common, y: y / common, z: z / common, w: w / common }
}

fn cross(a: Direction, b: Direction) -> (Int, Int, Int) {
  (a.y * b.z - a.z * b.y, a.z * b.x - a.x * b.z, a.x * b.y - a.y * b.x)
}
