import ./lap { Cut }
import ./samples { cube, cut_from }

fn flaw_at(x: lap.Coordinate, y: lap.Coordinate, z: lap.Coordinate) -> Flaw {
  Flaw { kind: :cloud, at: Point { x, y, z } }
}

// Whether this cut, in a cube that's 10 mm a side, reveals the flaw.
fn reveals(cut: Cut, flaw: Flaw) -> Bool {
  by_cut(cut_from(Stone {}, cube(5_000) + [cut]), cut.plane(), [flaw]) == [flaw]
}

test "a new face reveals the flaws up to a millimetre beneath it" {
  top = Cut { angle: 0, index: 0, depth: 6_000 }
  expect reveals(top, flaw_at(100, 200, 3_999))
  expect reveals(top, flaw_at(100, 200, 3_000))
  expect not reveals(top, flaw_at(100, 200, 2_999))
  expect not reveals(top, flaw_at(100, 200, 4_000))  // This one has been ground away.
}

test "a shallow nick reveals what's beside it, but not all that's under its plane" {
  // This takes a sliver off the top, from x = 4,054 to the edge.
  nick = Cut { angle: 1, index: 0, depth: 4_930 }
  expect reveals(nick, flaw_at(3_500, 0, 4_500))
  expect not reveals(nick, flaw_at(3_000, 0, 4_500))
}

test "the loupe sees 60 degrees each way, and only what's still in the stone" {
  (near, wide, behind) = (flaw_at(1_732, 0, 1_000), flaw_at(1_733, 0, 1_000), flaw_at(0, 0, -900))
  flaws = [near, wide, behind, flaw_at(0, 0, 6_000)]
  stone = cut_from(Stone {}, cube(5_000))
  expect by_inspection(stone, Inspection { angle: 0, index: 0 }, flaws) == [near]
  expect by_inspection(stone, Inspection { angle: 180, index: 0 }, flaws) == [behind]
}

test "six inspections, one from each side, find every flaw" (flaw: Flaw) {
  views = cube(0).map(side => Inspection { angle: side.angle, index: side.index })
  expect views.any(view => by_inspection(Stone {}, view, [flaw]) == [flaw])
    == Stone {}.holds(flaw.at)
}
