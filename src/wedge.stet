// The paper around a vertex is a ring of wedges, listed counterclockwise.

// Angles are exact to a billionth of a degree, so adding and merging wedges never rounds.
pub type Degrees = Decimal(9)

// How far apart two angles may be and still count as equal. It's never zero, because an angle that
// was measured from coordinates has been rounded.
pub type Tolerance = Degrees where 0.000001 <= it <= 1, "must be from 0.000001 to 1 degree"

pub const default_tolerance: Tolerance = 0.01

pub type Fold = mountain | valley

// A crease's fold, and the angle from that crease to the next one.
pub data Wedge { fold: Fold, width: Degrees }
