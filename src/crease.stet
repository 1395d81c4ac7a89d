// A crease as it's drawn, and the mistakes that can be made in drawing one.
import ./plane { Segment }
import ./wedge { Fold }

// `line` names the crease in failures. It's a line's number, or in a FOLD file an edge's index.
pub data Crease { line: Int, fold: Fold, segment: Segment }

// What a message calls a crease's `line`.
pub type Numbering = line | edge

pub type CreaseError =
  | outside(line: Int)
  | too_short(line: Int)
  | strung_out(line: Int)
  | opposite_overlap(line: Int, earlier_line: Int)
