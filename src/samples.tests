// Stones and cuts that several modules' tests use.
import random
import ./lap { Angle, Cut, Depth }
import ./rough { Rough }
import ./stone { Stone }

pub fn cut_from(take stone: Stone, cuts: [Cut]) -> Stone {
  for cut in cuts { stone.grind(cut.plane()) }
  stone
}

// `count` cuts spaced evenly around the stone, beginning at index `first`.
pub fn ring(count: Int, angle: Angle, depth: Depth, first: Int = 0) -> List<Cut> {
  List.filled_by(count, at => Cut { angle, index: first + at * 96 / count, depth })
}

// The six cuts that leave a cube.
pub fn cube(depth: Depth) -> List<Cut> {
  ring(4, 90, depth) + ring(1, 0, depth) + ring(1, 180, depth)
}

// A classic gem: a flat top, a sloping crown, an upright girdle and a pointed pavilion below.
pub fn brilliant(pavilion_angle: Angle = 138) -> List<Cut> {
  ring(1, 0, 6_600) + ring(8, 35, 5_100) + ring(8, 90, 4_000) + ring(8, pavilion_angle, 6_700)
}

// A cut with so few settings that cuts often repeat, and meet in the same corners and edges.
pub data CoarseCut { angle: Int where 0 <= it <= 4, index: Int where 0 <= it < 8, is_deep: Bool }

pub fn CoarseCut.cut(self) -> Cut {
  Cut { angle: @angle * 45, index: @index * 12, depth: if @is_deep { 5_000 } else { 0 } }
}

type SeededRandom { rng: random.Rng }

SeededRandom is Random {
  fn below(edit self, n: Int) -> Int { @rng.below(n) }
  fn bytes(edit self, n: Int) -> List<u8> { @rng.bytes(n) }
}

// A rough like the lab's, which the same seeds make again.
pub fn seeded_rough(outline_seed: u64, flaw_seed: u64) -> Rough {
  with Random = SeededRandom { rng: random.new(flaw_seed) } {
    rough.hide_flaws_in(rough.pebble(outline_seed))
  }
}
