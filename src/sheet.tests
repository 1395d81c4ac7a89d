import ./helpers { points_of, turned_and_rounded }
import ./plane { point }

test "a point is inside, on the edge or outside, whichever way the corners go" {
  sheet = Sheet(points_of(each("0,0 10,0 0,10", "0,10 10,0 0,0", "0,0 5,0 10,0 0,10 0,0")))
  expect sheet.is_interior(point(1.0, 1.0)) and sheet.is_interior(point(5.0, 0.0002))
  for on_edge in points_of("0,0 5,0 0,5 5,5 3.33333,6.66666 5,0.00009 5,-0.00009") {
    expect sheet.contains(on_edge) and not sheet.is_interior(on_edge)
  }

  for outside in points_of("6,6 5,-0.0002 11,0 1e308,1e308 -1e308,1e308") {
    expect not sheet.contains(outside) and not sheet.is_interior(outside)
  }
}

test "a segment is along a straight side only if both its ends are" {
  sheet = Sheet(points_of("0,0 10,0 10,10 0,10"))
  expect sheet.is_along_edge(Segment { from: point(2.0, 0.0), to: point(10.0, 0.0) })
  expect not sheet.is_along_edge(Segment { from: point(2.0, 0.0), to: point(10.0, 1.0) })

  near = point(2.0, each(0.00009, -0.00009))
  expect sheet.is_along_edge(Segment { from: near, to: near + point(5.0, 0.0) })
  expect not sheet.is_along_edge(Segment { from: near, to: point(7.0, 0.00011) })
  expect not sheet.is_along_edge(Segment { from: point(7.0, 0.00011), to: near })
}

test "a segment that cuts a corner isn't along the edge, unless it stays near it" {
  sheet = Sheet(points_of("0,0 5,-0.0003 10,0 10,10 0,10"))
  expect not sheet.is_along_edge(Segment { from: point(0.0, 0.0), to: point(10.0, 0.0) })
  expect sheet.is_along_edge(Segment { from: point(3.5, -0.00021), to: point(6.5, -0.00021) })
  expect not sheet.is_along_edge(Segment { from: point(9.9995, 10.0), to: point(10.0, 9.9995) })
}

test "an outline that isn't a sheet is refused" {
  expect Sheet(points_of(each("", "0,0 1,1"))) fails :too_few_corners
  expect Sheet(points_of("0,0 1000001,0 0,1")) fails :too_far
  expect Sheet(points_of(each("0,0 0.009,0 0,0.009", "1,1 1,1 1,1"))) fails :too_small

  line = "0,0 1,1 2,2"
  bow_tie = "0,0 1,0 0,1 1,1"
  dart = "0,0 4,0 1,1 0,4"
  star = "0,10 6,-8 -9,3 9,3 -6,-8"
  expect Sheet(points_of(each(line, bow_tie, dart, star))) fails :not_convex

  // A dent is only allowed if it's no deeper than the margin.
  expect Sheet(points_of("0,0 5,{each("0.00004", "0.00009")} 10,0 10,10 0,10")) succeeds
  expect Sheet(points_of("0,0 5,0.00011 10,0 10,10 0,10")) fails :not_convex
}

test "a sheet that's just 0.01 across is allowed away from the origin" {
  expect Sheet(points_of("0.02,0.02 0.03,0.02 0.03,0.03 0.02,0.03")) succeeds
}

type Hundredths = Int where -100_000_000 <= it < 100_000_000

test "the least size is the same wherever a sheet is" (left: Hundredths, bottom: Hundredths) {
  (x, y) = (F64(left) / 100.0, F64(bottom) / 100.0)
  expect Sheet([point(x, y), point(F64(left + 1) / 100.0, y), point(x, y + 0.005)]) succeeds
  expect Sheet([point(x, y), point(x + 0.0099999, y), point(x, y + 0.005)]) fails :too_small
}

test "a corner that's rounded to six places on a straight side doesn't make a dent" {
  expect Sheet(points_of("0,0 0.02,0.006667 1,0.333333 0,1")) succeeds
}

test "an outline may end a hair from where it began" {
  hair = each("6e-17", "5e-324", "0.000003")
  sheet = Sheet(points_of("0,0 1,0 1,1 0,1 {each("", "-")}{hair},{each("", "-")}{hair}"))
  expect sheet.is_interior(point(0.1, 0.2)) and not sheet.is_interior(point(0.000005, 0.2))
}

test "the edge follows a dent" {
  sheet = Sheet(points_of("0,0 5,0.00004 10,0 10,10 0,10"))
  expect not sheet.is_interior(point(5.0, 0.00013)) and sheet.is_interior(point(5.0, 0.00015))
  expect sheet.contains(point(5.0, -0.00005)) and not sheet.contains(point(5.0, -0.00007))
}

test "a sharp corner doesn't reach beyond its tip" {
  sheet = Sheet(points_of("0,0 1,0 0,0.001"))
  expect sheet.contains(point(1.000009, 0.0)) and not sheet.is_interior(point(1.000009, 0.0))
  expect not sheet.contains(point(each(1.000011, 1.005), 0.0))
}

test "an edge is still an edge if it's drawn in steps that are shorter than the margin" {
  // The corner at 1,1 is cut off, in 200 steps.
  cut = List.filled_by(201, step => point(1.0 - F64(step) * 5e-6, 0.999 + F64(step) * 5e-6))
  sheet = Sheet(points_of("0,1 0,0 1,0") + cut)
  expect cut.all(spot => sheet.contains(spot) and not sheet.is_interior(spot))
  expect not sheet.contains(point(0.9999, 0.9999)) and sheet.is_interior(point(0.9994, 0.9994))
}

// The model works in whole numbers, and uses no side's direction to tell inside from outside.
data Spot { x: Int, y: Int }

fn Spot.turned(self, degrees: u8) -> Point {
  turned_and_rounded(point(F64(@x), F64(@y)), F64(degrees))
}

// A spot is inside if a ray from it crosses the outline an odd number of times.
fn Spot.is_inside(self, sides: [(Spot, Spot)]) -> Bool {
  crossed = sides.count(
    ((a, b)) => (a.y > @y) != (b.y > @y)
      and ((@x - a.x) * (b.y - a.y) < (b.x - a.x) * (@y - a.y)) == (b.y > a.y)
  )

  crossed % 2 == 1
}

fn Spot.distance_to(self, a: Spot, b: Spot) -> F64 {
  (x, y, run, rise) = (@x - a.x, @y - a.y, b.x - a.x, b.y - a.y)
  along = x * run + y * rise
  if along <= 0 { return F64(x).hypot(F64(y)) }
  if along >= run * run + rise * rise { return F64(x - run).hypot(F64(y - rise)) }
  F64(run * y - rise * x).abs() / F64(run).hypot(F64(rise))
}

// Any three or more of these make a convex shape.
const dial = [
  (5, 0),
  (4, 3),
  (3, 4),
  (0, 5),
  (-3, 4),
  (-4, 3),
  (-5, 0),
  (-4, -3),
  (-3, -4),
  (0, -5),
  (3, -4),
  (4, -3),
]

test "the edge is what's within the margin of the outline, on blunt and sharp sheets" (
  chosen: [Bool; 12],
  is_clockwise: Bool,
  degrees: u8,
) {
  height = each(100_000, 3000, 100)
  var corners = List<Spot>()
  for at, (x, y) in dial {
    if chosen[at] or at % 4 == 0 { corners.push(Spot { x: x * 100_000, y: y * height }) }
  }

  if is_clockwise { corners.reverse() }
  sides = List.filled_by(corners.size, at => (corners[at], corners[(at + 1) % corners.size]))
  sheet = Sheet(corners.map(corner => corner.turned(degrees)))

  // The spots are near each side's line, in the middle of the side, and at and beyond its end.
  for (a, b) in sides {
    for share in [50_000, 99_900, 100_000, 100_002, 100_020, 100_500] {
      for (right, up) in [(0, 0), (0, 4), (0, -7), (0, 13), (0, -13), (8, 8), (-12, 3), (12, -3)] {
        spot = Spot {
          x: a.x + (b.x - a.x) * share / 100_000 + right,
          y: a.y + (b.y - a.y) * share / 100_000 + up,
        }

        gap = sides.map(((from, to)) => spot.distance_to(from, to)).min() else panic("it has sides")
        if (gap - sheet.margin).abs() < 0.001 { continue }  // Rounding decides these.
        is_on_edge = gap < sheet.margin
        expect sheet.contains(spot.turned(degrees)) == (is_on_edge or spot.is_inside(sides))
        expect sheet.is_interior(spot.turned(degrees)) == (not is_on_edge and spot.is_inside(sides))
      }
    }
  }
}

test "the margin is 1/100,000 of the longer side of the box around the sheet" {
  sheet = Sheet(points_of(each("-3,1 1,1 0,2", "7,-3 8,0 7,1")))
  expect (sheet.margin - 0.00004).abs() < 1e-15
}

// Where a side is split, in ten-thousandths of its length.
type Cut = Int where 0 <= it <= 10_000

test "listing more points along the sides leaves the same sheet, however they're rounded" (
  cuts: List<Cut>,
  start: u8,
  is_clockwise: Bool,
  degrees: u8,
) {
  shape = points_of(each("0,0 1,0 1,1 0,1", "0,0 1,0.2 0.1,1", "0,0 1,0 1,0.01"))
  var outline = List<Point>()
  for at, from in shape {
    side = Segment { from, to: shape[(at + 1) % shape.size] }
    outline.push(from)
    for cut in cuts.sorted() { outline.push(side.at(F64(cut) / 10_000.0)) }
  }

  if is_clockwise { outline.reverse() }
  first = Int(start) % outline.size
  turned = turned_and_rounded(_, F64(degrees))
  sheet = Sheet((outline[first..] + outline[..first]).map(turned))

  for at, from in shape {
    side = Segment { from, to: shape[(at + 1) % shape.size] }
    expect sheet.is_along_edge(Segment { from: turned(side.from), to: turned(side.to) })

    inward = point(-side.span().y, side.span().x).scale(sheet.margin / side.length())
    for share in [0.1, 0.5, 0.9] {
      for depth in [-1.3, -0.7, 0.0, 0.7, 1.3] {
        spot = turned(side.at(share) + inward.scale(depth))
        expect sheet.contains(spot) == (depth > -1.0) and sheet.is_interior(spot) == (depth > 1.0)
      }
    }
  }
}

// A place along the bottom side, and a height there. Both are in hundredths of their range.
type Share = Int where 0 <= it <= 100
data Bend { along: Share, up: Share }

// The height of a path that goes from left to right.
fn height_at(path: [Point], x: F64) -> F64 {
  next = path[1..].find_where(spot => spot.x >= x) else panic("the path goes that far")
  (left, right) = (path[next], path[next + 1])
  left.y + (right.y - left.y) * (x - left.x) / (right.x - left.x)
}

test "a segment is along the edge just if it stays near it, however the side is divided" (
  bends: List<Bend>,
  start: Bend,
  end: Bend,
  degrees: u8,
) {
  if start.along == end.along { return }
  turn = point(F64(degrees).to_radians().cos(), F64(degrees).to_radians().sin())
  margin = Sheet(points_of("0,0 10,0 10,10 0,10").map(corner => corner.rotate(turn))).margin

  // The side bulges, is dented, or does both.
  lowest = each(-0.9, 0.0, -0.45)
  var inner = bends.filter(bend => 0 < bend.along < 100).sorted_by(bend => bend.along)
  inner.dedup_by(bend => bend.along)
  bottom = points_of("0,0")
    + inner.map(bend => point(F64(bend.along) / 10.0, (lowest + 0.009 * F64(bend.up)) * margin))
    + points_of("10,0")

  ends = [start, end].sorted_by(bend => bend.along).map(bend => {
    x = F64(bend.along) / 10.0
    point(x, height_at(bottom, x) + 0.018 * F64(bend.up - 50) * margin)
  })

  passed = bottom.filter(spot => ends[0].x <= spot.x <= ends[1].x)
  gap = passed.map(spot => height_at(ends, spot.x) - spot.y).max() else 0.0
  if (gap - margin).abs() < 0.001 * margin { return }  // Rounding decides these.

  corners = (bottom + points_of("10,10 0,10")).map(corner => corner.rotate(turn))
  pieces = List.filled_by(corners.size, at => Segment {
    from: corners[(at + 1) % corners.size],
    to: corners[at],
  })

  segment = Segment { from: ends[0].rotate(turn), to: ends[1].rotate(turn) }
  for sheet in [Sheet(corners), Sheet.from_outline(pieces)] {
    expect sheet.is_along_edge(segment) == (gap < margin)
  }
}

test "a disc is a sheet, however finely it's drawn" {
  steps = each(100, 5000, 50_000)
  rim = List.filled_by(
    steps,
    at => turned_and_rounded(point(0.5, 0.0), 360.0 * F64(at) / F64(steps)),
  )
  sheet = Sheet(rim)
  expect sheet.is_interior(point(0.0, 0.499)) and not sheet.contains(point(0.0, 0.501))
  for at in 0..steps by steps / 100 {
    expect sheet.contains(rim[at]) and not sheet.is_interior(rim[at])
  }
}

// The corners are on a small lattice, so any dent is far deeper than the margin.
type Place = Int where 0 <= it <= 3

test "an outline is a sheet just if no corner is on the wrong side of any of its sides" (
  places: List<(Place, Place)>,
) {
  size = each(3..8)
  for run in places.chunks(size) {
    var turns = Set<Int>()
    for at, (x, y) in run {
      (to_x, to_y) = run[(at + 1) % run.size]
      for (other_x, other_y) in run {
        turns.add(((to_x - x) * (other_y - y) - (to_y - y) * (other_x - x)).sign())
      }
    }

    corners = run.map(((x, y)) => point(F64(x), F64(y)))
    if turns.has(1) != turns.has(-1) {
      expect Sheet(corners) succeeds
    } else {
      expect Sheet(corners) fails _
    }
  }
}
