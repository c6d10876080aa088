// Proofs about slicing.
part of shape

// The order of the cuts makes no difference to the faces, and nor does making one twice.
pub proof fn order_of_cuts_is_ignored(one: Stone, other: Stone) {
  require one.is_cut_like(other)

  claim if Shape(one) returns first {
    if Shape(other) returns second { identical(first, second) }
  }

  same_members_sorted(innermost_planes(one), innermost_planes(other), faces_earlier)
}

pub spec fn Face.is_flat(self) -> Bool {
  not @corners.is_empty() and @corners.all(corner => corner.beyond(@plane) == 0)
}

pub spec fn Face.is_within(self, plane: Plane) -> Bool {
  @corners.all(corner => corner.beyond(plane) <= 0)
}

proof fn innermost_planes_suffice(face: Face, plane: Plane, planes: [Plane]) {
  require planes.has(plane)
  require every other in planes {
    if is_innermost(other, planes) { face.is_within(other) }
  }

  decreases plane.offset

  claim face.is_within(plane)

  if planes.first_where(other => other.normal == plane.normal and other.offset < plane.offset)
      is some(deeper) {
    innermost_planes_suffice(face, deeper, planes)
  }
}

spec fn is_innermost(plane: Plane, planes: [Plane]) -> Bool {
  planes.has(plane)
    and planes.all(other => other.normal != plane.normal or plane.offset <= other.offset)
}

spec fn faces_earlier(a: Plane, b: Plane) -> Bool {
  (a.normal.x, a.normal.y, a.normal.z) < (b.normal.x, b.normal.y, b.normal.z)
}

proof fn dedup_keeps_innermost(planes: [Plane]) {
  require every j in 0..planes.size {
    every i in 0..j {
      faces_earlier(planes[i], planes[j])
        or (planes[i].normal == planes[j].normal and planes[i].offset <= planes[j].offset)
    }
  }

  spec kept = planes.deduped_by(plane => plane.normal)

  claim kept.strictly_sorted(faces_earlier)
  claim every plane: Plane { kept.has(plane) == is_innermost(plane, planes) }

  if planes.size > 0 { dedup_keeps_innermost(planes[..planes.size - 1]) }
}
