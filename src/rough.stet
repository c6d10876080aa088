// The invented stone that every trainee receives in one week.
import random
import server/store
import ./flaws { Flaw, Kind, count_per_kind }
import ./lap { Cut, Point, teeth }
import ./stone { Stone }

// The flaws are private, so that main.stet can list the code that sees them.
pub type Rough { pub readonly stone: Stone, flaws: List<Flaw> }
pub Rough is store.Row

pub fn Rough.new(take stone: Stone, take flaws: List<Flaw>) -> Rough { Rough { stone, flaws } }

pub fn Rough.hidden_flaws(self) -> [Flaw] { @flaws }

const flaw_count = count_per_kind * Kind.all.size

// Flaws stay clear of the core, so that any of them can be ground out, at a cost.
const nearest_flaw = 2 * lap.core_radius

pub fn invent() -> Rough { hide_flaws_in(pebble(Random.bytes(8).load_le64(0))) }

// Each flaw is drawn afresh, so neither the outline nor the other flaws say where it is.
pub fn hide_flaws_in(take stone: Stone) -> Rough {
  flaws = List.filled_by(flaw_count, at => Flaw {
    kind: Kind.all[at % Kind.all.size],
    at: point_for_flaw(stone),
  })

  Rough { stone, flaws }
}

// Each is an angle, and how many of the rough's faces lie around the stone at about that angle.
const belts = [(12, 2), (40, 5), (72, 7), (108, 7), (140, 5), (168, 2)]

// A lumpy stone that's about 14 mm across.
pub fn pebble(seed: u64) -> Stone {
  var stone = Stone {}, rng = random.new(seed)
  for (angle, count) in belts {
    first = rng.below(teeth)
    for at in 0..count {
      cut = Cut {
        angle: angle + rng.between(-10, 10),
        index: (first + at * teeth / count + rng.below(6)) % teeth,
        depth: rng.between(2_600, 3_900),
      }

      stone.grind(cut.plane())
    }
  }

  stone
}

fn point_for_flaw(stone: Stone) -> Point {
  claim stone.holds(result)

  loop {
    point = Point { x: coordinate(), y: coordinate(), z: coordinate() }
    if stone.holds(point) and point.distance_squared() >= nearest_flaw * nearest_flaw {
      return point
    }
  }
}

// Flaws gather toward the middle, where they aren't simply lost with the stone's skin.
fn coordinate() -> lap.Coordinate { Random.below(9_001) - 4_500 }
