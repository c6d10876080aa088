// The two ways in which a trainee finds flaws: by looking through the loupe, and by cutting near
// one.
import json { Json }
import vectors { Vec3 }
import ./flaws { Flaw }
import ./lap { Angle, Direction, Index, Plane, Point }
import ./shape { Face }
import ./stone { Stone }

// Where the loupe looks from.
pub data Inspection is Json { angle: Angle, index: Index }

pub fn by_inspection(stone: Stone, inspection: Inspection, flaws: [Flaw]) -> List<Flaw> {
  claim every flaw in result { flaws.has(flaw) and stone.holds(flaw.at) }
  claim result == flaws.filter(
    flaw => loupe_shows(stone, lap.direction(inspection.angle, inspection.index), flaw.at)
  )

  toward_loupe = lap.direction(inspection.angle, inspection.index)
  flaws.filter(flaw => stone.holds(flaw.at) and is_in_view(flaw.at, toward_loupe))
}

// The loupe shows what's within 60 degrees of it, as measured at the stone's centre.
fn is_in_view(point: Point, toward_loupe: Direction) -> Bool {
  height = toward_loupe.height_of(point)
  height >= 0 and 4 * height * height >= point.distance_squared() * lap.unit * lap.unit
}

// How far into the stone a new face lets the trainee see, in micrometres.
const window_depth = 1_000.0

// The flaws near the face that a cut at `plane` has just left on the stone.
pub fn by_cut(stone: Stone, plane: Plane, flaws: [Flaw]) -> List<Flaw> {
  claim every flaw in result { flaws.has(flaw) and stone.holds(flaw.at) }
  claim result == flaws.filter(flaw => cut_shows(stone, plane, flaw.at))

  face = shape.face_left_by(plane, stone) else return []
  flaws.filter(flaw => stone.holds(flaw.at) and distance_to(face, flaw.at.vector()) <= window_depth)
}

// This is to the face itself, and not to its plane, so a nick opens only a small window.
fn distance_to(face: Face, point: Vec3<F64>) -> F64 {
  require not face.corners.is_empty()

  claim never panics

  normal = face.plane.normal.vector()
  corners = face.corners.map(corner => corner.position())
  var is_beneath = true, to_border = F64.infinity()
  for at, start in corners {
    (edge, to_point) = (corners[(at + 1) % corners.size] - start, point - start)
    if edge.cross(to_point).dot(normal) < 0.0 { is_beneath = false }
    along = (to_point.dot(edge) / edge.length_squared()).clamp(0.0, 1.0)
    to_border = min(to_border, (to_point - edge * along).length())
  }

  if is_beneath { (corners[0] - point).dot(normal).abs() / normal.length() } else { to_border }
}

// Whether a flaw is found depends only on where it is, and not on the other flaws.
pub spec fn loupe_shows(stone: Stone, toward_loupe: Direction, point: Point) -> Bool {
  opaque

  stone.holds(point) and is_in_view(point, toward_loupe)
}

pub spec fn cut_shows(stone: Stone, plane: Plane, point: Point) -> Bool {
  opaque

  stone.holds(point)
    and not plane.normal.is_zero()
    and shape.face_left_by(plane, stone) is some(face)
    and distance_to(face, point.vector()) <= window_depth
}
