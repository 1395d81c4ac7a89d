// The outline of the paper, which says what's inside it and what's on its edge.
import ./outline { OutlineError, check_outline }
import ./plane { Point, Segment, convex_hull, extent, without_noise }

// Within these limits, a float's rounding is far smaller than the margin.
const max_coordinate = 1_000_000.0
const min_size = 0.01

// The margin, as a share of the sheet's size. It's 1.5 microns on a 15 cm square.
const margin_share = 0.00001

// The coarsest rounding of coordinates that's allowed for, as a share of the margin. It's six
// decimal places on a sheet that's 1 across.
const rounding_share = 0.1

// A convex polygon.
pub type Sheet {
  sides: List<Segment>,

  // Rounding can turn a short side so far that its line cuts into the paper. The hull bridges such
  // dents, so the paper is always on the left of its lines.
  hull: List<Segment>,

  // Things that are no farther apart than this are in the same place. Without it, creases with
  // rounded coordinates would just miss each other.
  pub readonly margin: F64,
}

pub table SheetError | message: Str {
  too_few_corners    | "a sheet needs at least three corners"
  too_far            | "a corner's coordinates must be from -1000000 to 1000000"
  too_small          | "a sheet must be at least 0.01 across"
  not_convex         | "the corners must go in order around a convex shape"
}

// The corners may go around in either direction.
pub fn Sheet.new(corners: [Point]) -> Sheet {
  if corners.size < 3 { fail SheetError.too_few_corners }
  bounds = bounds_around(corners)
  area = signed_area(corners)

  // A repeated corner adds no side.
  ring = if area < 0.0 { corners.reversed() } else { copy corners }
  sides = List
    .filled_by(ring.size, at => Segment { from: ring[at], to: ring[(at + 1) % ring.size] })
    .filter(side => side.length() > 0.0)

  if bounds.is_too_thin(area.abs()) or not sides.all(side => bounds.is_followed_by(side)) {
    fail SheetError.not_convex
  }

  Sheet { sides, hull: bounds.hull, margin: bounds.margin }
}

// The pieces may come in any order and direction, and may repeat or overlap.
pub fn Sheet.from_outline(pieces: [Segment]) -> Sheet {
  if pieces.is_empty() { fail OutlineError.missing }
  bounds = bounds_around(pieces.map(piece => piece.from) + pieces.map(piece => piece.to))
  if bounds.is_too_thin(bounds.hull_area()) { fail OutlineError.no_area }
  check_outline(pieces, bounds.hull, bounds.margin)

  // The edge follows the pieces into a dent, as it follows a list of corners.
  Sheet { sides: pieces, hull: bounds.hull, margin: bounds.margin }
}

// What a sheet's corners say about it, in whatever order they're joined.
data Bounds { size: F64, margin: F64, hull: List<Segment> }

// Fails if the corners are outside the limits on a sheet.
fn bounds_around(corners: [Point]) -> Bounds {
  require not corners.is_empty()

  if not corners.all(
    corner => corner.x.abs() <= max_coordinate and corner.y.abs() <= max_coordinate
  ) {
    fail SheetError.too_far
  }

  size = extent(corners)
  if without_noise(size) < min_size { fail SheetError.too_small }
  hull = convex_hull(corners).filter(outer => outer.length() > 0.0)
  Bounds { size, margin: size * margin_share, hull }
}

// True if a sheet with this area is no more than a strip that's one margin wide.
fn Bounds.is_too_thin(self, area: F64) -> Bool { area <= @size * @margin }

// This rounds differently from `signed_area`, so using that here would change the answer for some
// outlines that are exactly at the limit.
fn Bounds.hull_area(self) -> F64 {
  @hull.sum(outer => (outer.from - @hull[0].from).cross(outer.span()) / 2.0)
}

// The area inside a ring of corners. It's negative if they go clockwise.
fn signed_area(corners: [Point]) -> F64 {
  var area = 0.0
  for at, from in corners {
    area += (from - corners[0]).cross(corners[(at + 1) % corners.size] - corners[0]) / 2.0
  }

  area
}

// True if a side lies along the hull, and goes its way or is too short to tell.
fn Bounds.is_followed_by(self, side: Segment) -> Bool {
  is_tiny = side.length() <= @margin
  @hull.any(
    outer => (is_tiny or side.span().dot(outer.span()) > 0.0)
      and hugs_hull_line(side, outer, @margin)
  )
}

// True if the segment gets no more than the margin inside the line through one side of the hull.
fn hugs_hull_line(segment: Segment, outer: Segment, margin: F64) -> Bool {
  outer.offset(segment.from) <= margin and outer.offset(segment.to) <= margin
}

pub fn Sheet.coarsest_rounding(self) -> F64 { @margin * rounding_share }

// True if the point is inside the sheet or on its edge.
pub fn Sheet.contains(self, point: Point) -> Bool {
  // Being near the sides' lines isn't enough, since those stay close far beyond a sharp corner.
  @hull.all(outer => outer.offset(point) >= 0.0) or @touches_drawn_side(point)
}

// True if the point is inside the sheet, and not on its edge.
pub fn Sheet.is_interior(self, point: Point) -> Bool {
  @hull.all(outer => outer.offset(point) > @margin) and not @touches_drawn_side(point)
}

// Those of some points on the sheet that are on its edge. It's quick if they're close together.
pub fn Sheet.points_on_edge(self, points: [Point]) -> List<Point> {
  if points.is_empty() or @is_deep_inside(points[0], 2.0 * extent(points)) { return [] }
  points.filter(point => not @is_interior(point))
}

// If this is true, everything within `radius` of the point is interior. It needn't look at the
// sides, since no dent is deeper than the margin.
fn Sheet.is_deep_inside(self, point: Point, radius: F64) -> Bool {
  @hull.all(outer => outer.offset(point) > 2.0 * @margin + radius)
}

// True if the point is within the margin of a side as it was drawn, even in a dent.
fn Sheet.touches_drawn_side(self, point: Point) -> Bool {
  @sides.any(side => side.distance_to(point) <= @margin)
}

// True if no part of a segment on the sheet is in its interior.
pub fn Sheet.is_along_edge(self, segment: Segment) -> Bool {
  if @is_deep_inside(segment.from, 0.0) or @is_deep_inside(segment.to, 0.0) { return false }
  if @hull.any(outer => hugs_hull_line(segment, outer, @margin))
      or @sides.any(side => side.covers(segment, @margin)) {
    return true
  }

  if @is_interior(segment.from) or @is_interior(segment.to) { return false }

  // It may follow several sides, so each half is tried by itself, until that's too short to matter.
  middle = segment.at(0.5)
  segment.length() <= 0.01 * @margin
    or (@is_along_edge(Segment { from: segment.from, to: middle })
      and @is_along_edge(Segment { from: middle, to: segment.to }))
}
