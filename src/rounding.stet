// Rounding a crease's coordinates turns it, and turns a short crease more than a long one. This
// works out a tolerance that allows for that.
import ./plane { Segment }
import ./wedge { Degrees, Tolerance, default_tolerance }

// Even on the smallest sheet, rounding at a later place than these hardly turns a crease.
const powers_of_ten = [1e0, 1e1, 1e2, 1e3, 1e4, 1e5, 1e6, 1e7, 1e8, 1e9, 1e10, 1e11, 1e12]

// The value of the last decimal place that any of a segment's coordinates uses, or `coarsest` if
// that's less. A short number such as 0.5 may have been 0.500000, but it wasn't 0.54.
fn rounding_step(segment: Segment, coarsest: F64) -> F64 {
  coordinates = [segment.from.x, segment.from.y, segment.to.x, segment.to.y]
  for power in powers_of_ten {
    if power * coarsest <= 0.1 { continue }  // The next place gives the same answer.
    if coordinates.all(number => (number * power).round() / power == number) {
      return min(1.0 / power, coarsest)
    }
  }

  0.0
}

// How far rounding may have turned a segment, in radians.
pub fn possible_turn(segment: Segment, coarsest: F64) -> F64 {
  span = segment.span()
  rounding_step(segment, coarsest) * (span.x.abs() + span.y.abs()) / span.length_squared()
}

// The tolerance for a vertex whose creases may each have been turned by this many radians.
//
// This covers the worst that rounding can do to six creases. With more of them, their errors mostly
// cancel, and adding them all up would let real mistakes pass.
pub fn tolerance_for(turns: [F64]) -> Tolerance {
  claim result >= default_tolerance

  error = 4.0 * turns.sum(turn => turn * turn).sqrt().to_degrees()
  if error <= F64(default_tolerance) { return default_tolerance }  // This is the usual case.
  degrees = Degrees.from_float(error, :up) else panic("a crease is longer than its rounding")
  degrees.clamp(default_tolerance, 1)
}
