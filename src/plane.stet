// Points and straight segments.
import vectors { Vec2 }

pub type Point = Vec2<F64>
pub data Segment { from: Point, to: Point }

pub fn point(x: F64, y: F64) -> Point { Vec2 { x, y } }

// Keeps eight places, which is enough to tell vertices apart on the smallest sheet. Two ways to
// compute one coordinate can differ beyond those.
pub fn without_noise(number: F64) -> F64 { (number * 1e8).round() / 1e8 }

pub fn distance(a: Point, b: Point) -> F64 { (a - b).length() }

// The longer side of the box around the points.
pub fn extent(points: [Point]) -> F64 {
  require not points.is_empty()

  var low = points[0], high = points[0]
  for each_point in points {
    low = low.min(each_point)
    high = high.max(each_point)
  }

  (high - low).max_abs_component()
}

// The sides of the smallest convex shape around the points, going counterclockwise.
pub fn convex_hull(points: [Point]) -> List<Segment> {
  rightward = points.sorted_by(spot => (spot.x, spot.y))
  left_turns_through(rightward) + left_turns_through(rightward.reversed())
}

// A path from the first point to the last, which skips each point where it wouldn't turn left.
fn left_turns_through(points: [Point]) -> List<Segment> {
  var path = List<Segment>()
  for at in 1..points.size {
    var next = Segment { from: points[at - 1], to: points[at] }
    while path.last() is some(last) and last.span().cross(next.span()) <= 0.0 {
      next.from = last.from
      _ = path.pop()
    }

    path.push(next)
  }

  path
}

pub fn Segment.span(self) -> Vec2<F64> { @to - @from }

pub fn Segment.length(self) -> F64 { @span().length() }

pub fn Segment.reversed(self) -> Segment { Segment { from: @to, to: @from } }

// The point that's `fraction` of the way along.
pub fn Segment.at(self, fraction: F64) -> Point { @from + @span().scale(fraction) }

// How far a point is to the left of the segment's whole line. It's negative on the right.
pub fn Segment.offset(self, other: Point) -> F64 { @span().cross(other - @from) / @length() }

// How far a point is from the nearest point of the segment.
pub fn Segment.distance_to(self, other: Point) -> F64 {
  if @span().length_squared() == 0.0 { return distance(@from, other) }
  fraction = @span().dot(other - @from) / @span().length_squared()
  distance(@at(fraction.clamp(0.0, 1.0)), other)
}

// True if all of the other segment is within `radius` of this one.
pub fn Segment.covers(self, other: Segment, radius: F64) -> Bool {
  @distance_to(other.from) <= radius and @distance_to(other.to) <= radius
}

// Where two segments pass through each other. It's none if they're apart, or only touch.
pub fn Segment.crossing(self, other: Segment) -> Point? {
  if @span().cross(other.from - @from) * @span().cross(other.to - @from) >= 0.0 { return none }
  start = other.span().cross(@from - other.from)
  end = other.span().cross(@to - other.from)
  if start * end >= 0.0 { return none }
  @at(start / (start - end))
}

// The sine of the angle between two segments, from 0 if they're parallel to 1 at a right angle.
pub fn Segment.steepness(self, other: Segment) -> F64 {
  @span().cross(other.span()).abs() / (@length() * other.length())
}

test "distances are measured to the line for an offset, and else to the segment" {
  segment = Segment { from: point(0.0, 0.0), to: point(2.0, 0.0) }
  expect segment.offset(point(5.0, 4.0)) == 4.0
  expect segment.offset(point(1.0, -3.0)) == -3.0
  expect segment.distance_to(point(1.0, -3.0)) == 3.0
  expect segment.distance_to(point(each(5.0, -3.0), 4.0)) == 5.0
  expect Segment { from: segment.to, to: segment.to }.distance_to(point(5.0, 4.0)) == 5.0
}

test "a hull leaves out points that are inside it, on a side or repeated" {
  points = [(1, 1), (0, 0), (2, 2), (0, 0), (1, 0), (2, 0), (0, 1), (2, 2), (0, 2)]
  hull = convex_hull(points.map(((x, y)) => point(F64(x), F64(y))))
  expect hull.map(side => (side.from.x, side.from.y))
    == [(0.0, 0.0), (2.0, 0.0), (2.0, 2.0), (0.0, 2.0)]
}

test "segments cross only if each has an end on both sides of the other" {
  segment = Segment { from: point(0.0, 0.0), to: point(2.0, 0.0) }
  expect segment.crossing(Segment { from: point(0.0, -1.0), to: point(2.0, 3.0) })
    == point(0.5, 0.0)
  expect segment.crossing(Segment { from: point(1.0, 0.0), to: point(1.0, 1.0) }) is none
  expect segment.crossing(Segment { from: point(3.0, -1.0), to: point(3.0, 1.0) }) is none
}
