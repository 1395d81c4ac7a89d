import ./helpers { points_of, segments_of, turned_and_rounded }
import ./lattice { Line, exact_junctions }
import ./plane { point }

const margin = 0.0001

// The paper has no edge here.
fn edgeless_junctions(segments: [Segment]) -> List<Junction> {
  find_junctions(segments, margin, _ => [])
}

fn members_of(segments: [Segment]) -> List<List<Size>> {
  edgeless_junctions(segments).map(junction => junction.members)
}

test "ends, crossings and an end on another segment are all junctions" {
  junctions = edgeless_junctions(segments_of("0,0 4,4  0,4 4,0  3,3 5,3"))
  expect junctions.map(junction => junction.at) == points_of("0,0 0,4 2,2 3,3 4,0 4,4 5,3")
  expect junctions.map(junction => junction.members) == [[0], [1], [0, 1], [0, 2], [1], [0], [2]]
  expect members_of([]).is_empty()
}

test "an end joins a segment that it misses or overshoots by less than the margin" {
  near = each("2,0.00009", "2,-0.00009")
  expect members_of(segments_of("0,0 4,0  {near} 3,1")) == [[0], [0, 1], [1], [0]]
  expect members_of(segments_of("0,0 4,0  2,0.0002 3,1")) == [[0], [1], [1], [0]]
}

test "a shallow crossing that rounding has moved belongs to the junction that it came from" {
  // The first two cross at x = 0.005, which is fifty margins from the third.
  segments = segments_of("-4,0 4,0  -5,-0.05005 5,0.04995  0,-1 0,1")
  expect members_of(segments).filter(members => members.size > 1) == [[0, 1, 2]]
}

test "the junctions are those of exact geometry, even after turning and rounding" (
  drawn: List<Line>,
  degrees: u8,
) {
  lines = drawn.filter(line => line.has_length())
  turned = turned_and_rounded(_, F64(degrees))
  found = edgeless_junctions(lines.map(line => line.placed(turned)))
  expected = exact_junctions(lines)
  expect found.size == expected.size
  for spot in expected {
    members = List.filled_by(lines.size, index => index).filter(index => lines[index].holds(spot))
    at = turned(spot.as_point())
    expect found.any(junction => junction.members == members and distance(junction.at, at) < 0.001)
  }
}

test "two separate pieces of one line don't cross, though a float's rounding says so" {
  var seeming = 0
  for step in 1..2000 {
    along = point(F64(step).cos(), F64(step).sin())
    first = Segment { from: along.scale(0.1), to: along.scale(1.3) }
    second = Segment { from: along.scale(1.4), to: along.scale(3.9) }
    seeming += Int(first.crossing(second) is not none)
    expect edgeless_junctions([first, second]).size == 4
  }

  expect seeming > 0
}

fn is_spread(ends: [Point]) -> Bool {
  ends.any(end => ends.any(other => distance(end, other) > 2.0 * margin))
}

// The ends are in two clusters, on a lattice whose step is 0.45 of the margin.
test "among ends that nearly meet, no end or crossing is overlooked" (lines: List<Line>) {
  apart = point(each(10.0, -10.0) * margin, 0.0)
  var segments = List<Segment>()
  for line in lines {
    segments.push(Segment {
      from: point(F64(line.x), F64(line.y)).scale(0.45 * margin),
      to: point(F64(line.to_x), F64(line.to_y)).scale(0.45 * margin) + apart,
    })

    _ = edgeless_junctions(segments) catch _ {
      expect is_spread(segments.map(added => added.from))
        or is_spread(segments.map(added => added.to))
      _ = segments.pop()
    }
  }

  found = edgeless_junctions(segments)
  for junction in found {
    expect not is_spread(junction.spots)
    expect junction.spots.all(spot => distance(spot, junction.at) <= 2.0 * margin)
  }

  for index, segment in segments {
    for end in [segment.from, segment.to] {
      expect found.count(junction => junction.takes(end, margin)) == 1
    }

    for junction in found {
      expect junction.members.has(index)
        == junction.spots.any(spot => segment.distance_to(spot) <= margin)
    }

    for other, crossed in segments {
      if segment.crossing(crossed) is none { continue }
      expect found.any(junction => junction.members.has(index) and junction.members.has(other))
    }
  }
}
