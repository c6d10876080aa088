// The tiny flaws inside a stone.
import json { Json }
import ./lap { Point }

// `blemish` is how much a flaw of that kind clouds the stone.
pub table Kind | blemish: Int {
  pinpoint     | 1
  cloud        | 2
  crystal      | 4
  feather      | 8
}

pub data Flaw is Json { kind: Kind, at: Point }

// Every rough has this many flaws of each kind, and that's no secret.
pub const count_per_kind = 4
