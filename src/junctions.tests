import ./helpers { points_of, turned_and_rounded }
import ./plane { point }

const snap = 0.0001

fn segments_of(text: Str) -> List<Segment> {
  points_of(text).chunks(2).map(ends => Segment { from: ends[0], to: ends[1] })
}

fn members_of(segments: [Segment]) -> List<List<Size>> {
  find_junctions(segments, snap).map(junction => junction.members)
}

test "ends, crossings and an end on another segment are all junctions" {
  junctions = find_junctions(segments_of("0,0 4,4  0,4 4,0  3,3 5,3"), snap)
  expect junctions.map(junction => junction.at) == points_of("0,0 0,4 2,2 3,3 4,0 4,4 5,3")
  expect junctions.map(junction => junction.members) == [[0], [1], [0, 1], [0, 2], [1], [0], [2]]
  expect members_of([]).is_empty()
}

test "an end joins a segment that it misses or overshoots by less than the snap distance" {
  near = each("2,0.00009", "2,-0.00009")
  expect members_of(segments_of("0,0 4,0  {near} 3,1")) == [[0], [0, 1], [1], [0]]
  expect members_of(segments_of("0,0 4,0  2,0.0002 3,1")) == [[0], [1], [1], [0]]
}

test "a shallow crossing that rounding has moved belongs to the junction that it came from" {
  // The first two cross at x = 0.005, which is fifty snap distances from the third.
  segments = segments_of("-4,0 4,0  -5,-0.05005 5,0.04995  0,-1 0,1")
  expect members_of(segments).filter(members => members.size > 1) == [[0, 1, 2]]
}

// The model works in whole numbers, on a lattice so small that segments often meet and overlap.
type Step = Int where 0 <= it <= 6
data Line { x: Step, y: Step, to_x: Step, to_y: Step }

// The point (x / over, y / over), in lowest terms.
data Exact { x: Int, y: Int, over: Int }

fn Line.holds(self, spot: Exact) -> Bool {
  (from_x, from_y) = (spot.x - @x * spot.over, spot.y - @y * spot.over)
  (to_x, to_y) = (spot.x - @to_x * spot.over, spot.y - @to_y * spot.over)
  from_x * to_y == from_y * to_x and from_x * to_x + from_y * to_y <= 0
}

fn exact_junctions(lines: [Line]) -> Set<Exact> {
  var spots = Set<Exact>()
  for a in lines {
    spots.add(Exact { x: a.x, y: a.y, over: 1 })
    spots.add(Exact { x: a.to_x, y: a.to_y, over: 1 })
    for b in lines {
      over = (a.to_x - a.x) * (b.to_y - b.y) - (a.to_y - a.y) * (b.to_x - b.x)
      if over <= 0 { continue }  // They're parallel, or they'll come up in the other order.
      along = (b.x - a.x) * (b.to_y - b.y) - (b.y - a.y) * (b.to_x - b.x)
      (x, y) = (a.x * over + along * (a.to_x - a.x), a.y * over + along * (a.to_y - a.y))
      common = x.gcd(y).gcd(over)
      spot = Exact { x: x / common, y: y / common, over: over / common }
      if a.holds(spot) and b.holds(spot) { spots.add(spot) }
    }
  }

  spots
}

test "the junctions are those of exact geometry, even after turning and rounding" (
  drawn: List<Line>,
  degrees: u8,
) {
  lines = drawn.filter(line => (line.x, line.y) != (line.to_x, line.to_y))
  turned = lines.map(line => Segment {
    from: turned_and_rounded(point(F64(line.x), F64(line.y)), F64(degrees)),
    to: turned_and_rounded(point(F64(line.to_x), F64(line.to_y)), F64(degrees)),
  })

  found = find_junctions(turned, snap)
  expected = exact_junctions(lines)
  expect found.size == expected.size
  for spot in expected {
    members = List.filled_by(lines.size, index => index).filter(index => lines[index].holds(spot))
    at = turned_and_rounded(
      point(F64(spot.x), F64(spot.y)).scale(1.0 / F64(spot.over)),
      F64(degrees),
    )
    expect found.any(junction => junction.members == members and distance(junction.at, at) < 0.001)
  }
}
