// Traces rays through a shape, to measure how much light it sends back to someone above it.
//
// A price rests on this, so it uses only + - * / and sqrt, which round alike on every machine. Keep
// sines and the like out of it.
import vectors { Vec3, vec3 }
import ./shape { Shape }

type Vector = Vec3<F64>

pub type PerMille = Int where 0 <= it <= 1_000

const refractive_index = 2.2

// A ray that's still inside after meeting this many faces has been absorbed.
const max_bounces = 10

// A beam is a square of this many rays a side.
const beam_width = 40

// The stone is judged from straight above, and rocked by 16 degrees each way.
const overhead: Vector = vec3(0.0, 0.0, -1.0)

const beams: [Vector; 5] = [
  overhead,
  vec3(0.28, 0.0, -0.96),
  vec3(-0.28, 0.0, -0.96),
  vec3(0.0, 0.28, -0.96),
  vec3(0.0, -0.28, -0.96),
]

// Light is returned if it leaves within 60 degrees of straight up, but not within 14 degrees of the
// way it came, where the lamp itself is in the way. These are the cosines.
const edge_of_view = 0.5
const edge_of_lamp = 0.97

// The view is a grid of patches, and each counts for at most this fraction of a beam. So a stone
// has to sparkle in many directions. Without this, five cuts that make a mirror would beat any gem.
const patches_to_fill = 16

type Patch = (Int, Int)
type Fate = missed | lost | returned(Patch)

// The share of the rays that strike the stone which it returns, rounded down.
pub fn returned_by(shape: Shape) -> PerMille {
  gem = Gem(shape)
  var struck = 0, counted = 0
  for heading in beams {
    fates = gem.shine(heading)
    struck += fates.count(fate => fate is not :missed)
    counted += rays_that_count(fates)
  }

  if counted == 0 { 0 } else { 1_000 * counted / struck }
}

fn rays_that_count(beam: [Fate]) -> Int {
  var rays_in = Map<Patch, Int>()
  for fate in beam {
    if fate is :returned(patch) { rays_in.increment(patch) }
  }

  most = beam.count(fate => fate is not :missed) / patches_to_fill
  rays_in.values().sum(rays => min(rays, most))
}

fn patch_toward(heading: Vector) -> Patch {
  (Int((heading.x * 4.0).round()), Int((heading.y * 4.0).round()))
}

// `normal` has a length of 1, and `distance` is from the centre.
data Facet { normal: Vector, distance: F64 }

// A shape in floats, and the corners of the box around it.
data Gem { facets: List<Facet>, low: Vector, high: Vector }

fn Gem.new(shape: Shape) -> Gem {
  var gem = Gem { facets: [], low: Vec3.zero(), high: Vec3.zero() }
  for face in shape.faces {
    normal = face.plane.normal.vector()
    length = normal.length()
    gem.facets.push(Facet { normal: normal / length, distance: F64(face.plane.offset) / length })
    for corner in face.corners {
      gem.low = gem.low.min(corner.position())
      gem.high = gem.high.max(corner.position())
    }
  }

  gem
}

// Traces a grid of parallel rays that covers the whole gem, row by row.
fn Gem.shine(self, heading: Vector) -> List<Fate> {
  // The grid is level with the top of the box, and takes in where a ray to the bottom starts.
  drift = heading * ((@high.z - @low.z) / heading.z)
  (low, high) = (@low.min(@low + drift), @high.max(@high + drift))
  List.filled_by(beam_width * beam_width, at => {
    x = low.x + (high.x - low.x) * middle_of_cell(at % beam_width)
    y = low.y + (high.y - low.y) * middle_of_cell(at / beam_width)
    @trace_ray(Ray { origin: vec3(x, y, @high.z), heading })
  })
}

fn middle_of_cell(cell: Int) -> F64 { (F64(cell) + 0.5) / F64(beam_width) }

// `heading` has a length of 1.
data Ray { origin: Vector, heading: Vector }

// Where a ray's line crosses a facet's plane.
data Hit { distance: F64, normal: Vector }

fn Gem.trace_ray(self, incoming: Ray) -> Fate {
  entry = @entry_of(incoming) else return :missed
  var ray = Ray {
    origin: incoming.point_at(entry.distance),
    heading: refracted(incoming.heading, entry.normal, 1.0 / refractive_index)
      else panic("light can always enter a denser medium"),
  }

  for _ in 0..max_bounces {
    hit = @exit_of(ray)
    if refracted(ray.heading, -hit.normal, refractive_index) is some(leaving) {
      is_seen = leaving.z >= edge_of_view and -leaving.dot(incoming.heading) < edge_of_lamp
      return if is_seen { :returned(patch_toward(leaving)) } else { :lost }
    }

    ray = Ray { origin: ray.point_at(hit.distance), heading: reflected(ray.heading, hit.normal) }
  }

  :lost
}

fn Ray.point_at(self, distance: F64) -> Vector { @origin + @heading * distance }

// A line enters a convex solid at the last plane that faces it, unless it has left another by then.
fn Gem.entry_of(self, ray: Ray) -> Hit? {
  var last = Hit { distance: -F64.infinity(), normal: Vec3.zero() }
  for facet in @facets {
    (speed, gap) = (facet.normal.dot(ray.heading), facet.gap_to(ray.origin))
    if speed == 0.0 and gap < 0.0 { return none }
    if speed < 0.0 and gap / speed > last.distance {
      last = Hit { distance: gap / speed, normal: facet.normal }
    }
  }

  if last.distance < @exit_of(ray).distance { last } else { none }
}

// It leaves at the first plane that faces away. A closed solid has one for every heading.
fn Gem.exit_of(self, ray: Ray) -> Hit {
  var first = Hit { distance: F64.infinity(), normal: Vec3.zero() }
  for facet in @facets {
    (speed, gap) = (facet.normal.dot(ray.heading), facet.gap_to(ray.origin))
    if speed > 0.0 and gap / speed < first.distance {
      first = Hit { distance: gap / speed, normal: facet.normal }
    }
  }

  first
}

// How far the point is inside this facet's plane.
fn Facet.gap_to(self, point: Vector) -> F64 { @distance - @normal.dot(point) }

fn reflected(heading: Vector, normal: Vector) -> Vector {
  heading - normal * (2.0 * heading.dot(normal))
}

// Snell's law. `normal` faces the ray, and `ratio` is the index that it's leaving over the one that
// it's entering. Returns none if the ray is totally reflected.
fn refracted(heading: Vector, normal: Vector, ratio: F64) -> Vector? {
  cosine = -heading.dot(normal)
  bent_cosine_squared = 1.0 - ratio * ratio * (1.0 - cosine * cosine)
  if bent_cosine_squared < 0.0 { return none }
  heading * ratio + normal * (ratio * cosine - bent_cosine_squared.sqrt())
}
