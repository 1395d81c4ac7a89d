// The outline of the paper, which says what's inside it and what's on its edge.
import ./outline { OutlineError, check_outline }
import ./plane { Point, Segment, convex_hull, extent, without_noise }

// Within these limits, a float's rounding is far smaller than the margin.
const max_coordinate = 1_000_000.0
const min_size = 0.01

// The margin, as a share of the sheet's size. It's 1.5 microns on a 15 cm square.
const margin_share = 0.00001

// The coarsest rounding of coordinates that's allowed for, as a share of the margin. It's six
// decimal places on a sheet that's 1 across.
const rounding_share = 0.1

// A convex polygon.
pub type Sheet {
  sides: List<Segment>,

  // Rounding can turn a short side so far that its line cuts into the paper. The hull bridges such
  // dents, so the paper is always on the left of its lines.
  hull: List<Segment>,

  // Things that are no farther apart than this are in the same place. Without it, creases with
  // rounded coordinates would just miss each other.
  pub readonly margin: F64,
}

pub table SheetError | message: Str {
  too_few_corners    | "a sheet needs at least three corners"
  too_far            | "a corner's coordinates must be from -1000000 to 1000000"
  too_small          | "a sheet must be at least 0.01 across"
  not_convex         | "the corners must go in order around a convex shape"
}

// The corners may go around in either direction.
pub fn Sheet.new(corners: [Point]) -> Sheet {
  if corners.size < 3 { fail SheetError.too_few_corners }
  size = size_within_limits(corners)
  margin = size * margin_share

  var area = 0.0
  for at, from in corners {
    area += (from - corners[0]).cross(corners[(at + 1) % corners.size] - corners[0]) / 2.0
  }

  // A repeated corner adds no side.
  ring = if area < 0.0 { corners.reversed() } else { copy corners }
  sides = List
    .filled_by(ring.size, at => Segment { from: ring[at], to: ring[(at + 1) % ring.size] })
    .filter(side => side.length() > 0.0)
  hull = hull_of(corners)

  if area.abs() <= size * margin or not sides.all(side => follows(side, hull, margin)) {
    fail SheetError.not_convex
  }

  Sheet { sides, hull, margin }
}

// The pieces may come in any order and direction, and may repeat or overlap.
pub fn Sheet.from_outline(pieces: [Segment]) -> Sheet {
  if pieces.is_empty() { fail OutlineError.missing }
  ends = pieces.map(piece => piece.from) + pieces.map(piece => piece.to)
  size = size_within_limits(ends)
  margin = size * margin_share

  hull = hull_of(ends)
  area = hull.sum(outer => (outer.from - hull[0].from).cross(outer.span()) / 2.0)
  if area <= size * margin { fail OutlineError.no_area }
  check_outline(pieces, hull, margin)

  // The edge follows the pieces into a dent, as it follows a list of corners.
  Sheet { sides: pieces, hull, margin }
}

fn size_within_limits(corners: [Point]) -> F64 {
  require not corners.is_empty()

  if not corners.all(
    corner => corner.x.abs() <= max_coordinate and corner.y.abs() <= max_coordinate
  ) {
    fail SheetError.too_far
  }

  size = extent(corners)
  if without_noise(size) < min_size { fail SheetError.too_small }
  size
}

fn hull_of(corners: [Point]) -> List<Segment> {
  convex_hull(corners).filter(outer => outer.length() > 0.0)
}

// True if a side lies along the hull, and goes its way or is too short to tell.
fn follows(side: Segment, hull: [Segment], margin: F64) -> Bool {
  is_tiny = side.length() <= margin
  hull.any(
    outer => (is_tiny or side.span().dot(outer.span()) > 0.0) and is_along(side, outer, margin)
  )
}

fn is_along(segment: Segment, outer: Segment, margin: F64) -> Bool {
  outer.offset(segment.from) <= margin and outer.offset(segment.to) <= margin
}

pub fn Sheet.coarsest_rounding(self) -> F64 { @margin * rounding_share }

// True if the point is inside the sheet or on its edge.
pub fn Sheet.contains(self, point: Point) -> Bool {
  // Being near the sides' lines isn't enough, since those stay close far beyond a sharp corner.
  @hull.all(outer => outer.offset(point) >= 0.0) or @is_near_a_side(point)
}

// True if the point is inside the sheet, and not on its edge.
pub fn Sheet.is_interior(self, point: Point) -> Bool {
  @hull.all(outer => outer.offset(point) > @margin) and not @is_near_a_side(point)
}

// Those of some points on the sheet that are on its edge. It's quick if they're close together.
pub fn Sheet.on_edge(self, points: [Point]) -> List<Point> {
  if points.is_empty() or @is_clear_of_edge(points[0], 2.0 * extent(points)) { return [] }
  points.filter(point => not @is_interior(point))
}

// If this is true, everything within `radius` of the point is interior. It needn't look at the
// sides, since no dent is deeper than the margin.
fn Sheet.is_clear_of_edge(self, point: Point, radius: F64) -> Bool {
  @hull.all(outer => outer.offset(point) > 2.0 * @margin + radius)
}

fn Sheet.is_near_a_side(self, point: Point) -> Bool {
  @sides.any(side => side.distance_to(point) <= @margin)
}

// True if no part of a segment on the sheet is in its interior.
pub fn Sheet.is_along_edge(self, segment: Segment) -> Bool {
  if @is_clear_of_edge(segment.from, 0.0) or @is_clear_of_edge(segment.to, 0.0) { return false }
  if @hull.any(outer => is_along(segment, outer, @margin))
      or @sides.any(side => side.covers(segment, @margin)) {
    return true
  }

  if @is_interior(segment.from) or @is_interior(segment.to) { return false }

  // It may follow several sides, so each half is tried by itself, until that's too short to matter.
  middle = segment.at(0.5)
  segment.length() <= 0.01 * @margin
    or (@is_along_edge(Segment { from: segment.from, to: middle })
      and @is_along_edge(Segment { from: middle, to: segment.to }))
}
