// A design describes a whole gem in a few steps, each of which is a ring of like cuts.
import json { Json }
import ./lap { Angle, Cut, Depth, Index, teeth }

// As many as fit in a week.
const max_cuts = 84

// A condition's message can't name a constant, so this one and the next spell out their numbers.
pub type Repeat = Int where 1 <= it <= teeth and teeth % it == 0, "must be a positive divisor of 96"

// It stands for `repeat` cuts, which are spaced evenly around the stone, beginning at `index`.
pub data Step is Json { angle: Angle, index: Index, depth: Depth, repeat: Repeat = 1 }

pub type Steps = List<Step>
  where 1 <= it.sum(step => step.repeat) <= max_cuts, "must come to between 1 and 84 cuts"

pub data Design is Json { steps: Steps }

pub fn Design.cuts(self) -> List<Cut> { @steps.flat_map(step => step.cuts()) }

fn Step.cuts(self) -> List<Cut> {
  List.filled_by(@repeat, turn => Cut {
    angle: @angle,
    index: (@index + turn * (teeth / @repeat)) % teeth,
    depth: @depth,
  })
}

// A trainee can keep this many designs, each under a name.
pub const max_kept = 20

pub type Name = Text
  where 1 <= it.size <= 40 and it.bytes.all(byte => byte is 'a'..='z' | '0'..='9' | '-')
