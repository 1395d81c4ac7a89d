// Checks that loose pieces of boundary draw the whole outline of one convex sheet, and nothing
// else.
//
// Both checks are about the points that the pieces cover, and not about their ends or directions,
// so it can't matter where a piece is split.
import ./plane { Point, Segment }

// `piece` is a position in the list of pieces.
pub type OutlineError = missing | no_area | goes_inside(piece: Size) | gap_beside(piece: Size)

// `hull` is the smallest convex shape around the pieces. A dent, a hole or a second sheet puts a
// piece inside it, and a gap leaves some of it undrawn.
pub fn check_outline(pieces: [Segment], hull: [Segment], margin: F64) {
  if pieces.find_where(piece => goes_inside(piece, hull, margin)) is some(index) {
    fail OutlineError.goes_inside(index)
  }

  for side in hull {
    if find_gap(side, pieces, margin) is some(index) { fail OutlineError.gap_beside(index) }
  }
}

// True if some point of the piece is farther than `margin` from every side.
fn goes_inside(piece: Segment, hull: [Segment], margin: F64) -> Bool {
  var rest = piece
  for side in hull { rest = cut(rest, side, margin).deep else return false }
  true
}

// The part of a piece that's within the margin of a side's line, and the part that's beyond.
data Cut { shallow: Segment?, deep: Segment? }

fn cut(piece: Segment, side: Segment, margin: F64) -> Cut {
  (start, end) = (side.offset(piece.from), side.offset(piece.to))
  if start <= margin and end <= margin { return Cut { shallow: piece, deep: none } }
  if start > margin and end > margin { return Cut { shallow: none, deep: piece } }

  at = piece.at((margin - start) / (end - start))
  (first, second) = (Segment { from: piece.from, to: at }, Segment { from: at, to: piece.to })
  if start < end {
    Cut { shallow: first, deep: second }
  } else {
    Cut { shallow: second, deep: first }
  }
}

// The part of a piece that's near a side's line, and how far along the side it starts and ends.
data Stretch { piece: Size, part: Segment, start: F64, end: F64 }

// Returns the piece that comes after a gap in the side, if there's one that's wider than `margin`.
// Each end of the side is the end of a piece, so a gap always has a piece before and after it.
fn find_gap(side: Segment, pieces: [Segment], margin: F64) -> Size? {
  var stretches = List<Stretch>()
  for index, piece in pieces {
    part = cut(piece, side, margin).shallow else continue
    (from, to) = (along(side, part.from), along(side, part.to))
    stretches.push(Stretch { piece: index, part, start: min(from, to), end: max(from, to) })
  }

  stretches.sort_by(stretch => stretch.start)
  var covered = 0.0
  for at, stretch in stretches {
    if covered >= along(side, side.to) { break }
    if stretch.start > covered {
      nearby = stretches[at..].partition_point(later => later.start <= covered + margin)
      if not touch(stretches[..at], stretches[at..at + nearby], margin) { return stretch.piece }
    }

    covered = max(covered, stretch.end)
  }

  none
}

fn along(side: Segment, spot: Point) -> F64 { side.span().dot(spot - side.from) / side.length() }

// True if a stretch before a gap comes within `margin` of one after it. The last are the likeliest.
fn touch(before: [Stretch], after: [Stretch], margin: F64) -> Bool {
  before.last_where(
    earlier => after.any(
      later => has_end_near(earlier.part, later.part, margin)
        or has_end_near(later.part, earlier.part, margin)
    )
  ) is not none
}

fn has_end_near(part: Segment, other: Segment, margin: F64) -> Bool {
  other.distance_to(part.from) <= margin or other.distance_to(part.to) <= margin
}
