// Sorts the ends of segments into the places where they meet. Only the distances between ends
// decide that, so it can't matter which way a drawing is turned, or which end comes first.
import ./grid { Grid }
import ./plane { Point, Segment, distance, point }

// Floats mustn't decide about ends that are exactly one or two margins apart, so the margin is
// padded by a millionth. That's 1e-11 of the sheet's size, and a coordinate is rounded by up to
// 1.1e-16 of itself. So it covers a sheet that's up to about 10,000 times its size from the origin.
// A box needs less, since it adds a separate allowance for large coordinates.
fn padded(margin: F64) -> F64 { margin * 1.000001 }

// The different points where the segments that meet at `at` really end.
pub data Cluster { at: Point, ends: List<Point> }

// An end of the segment at this position is in a row of ends that's too long for one vertex, and
// has no gap to divide it at.
pub data StrungOut { segment: Size }

// A point where segments end. `far_ends` has the other end of each, and `first` is one's position.
data Spot { at: Point, first: Size, far_ends: List<Point> }

// Ends within `margin` of one vertex can be twice that apart, so ends that are all that close to
// one another are a cluster. Failing that, only ends within `margin` of each other are chained
// together.
//
// `points_on_edge` picks out the points that are on the paper's edge.
pub fn find_clusters(
  segments: [Segment],
  margin: F64,
  points_on_edge: fn([Point]) -> List<Point>,
) -> List<Cluster> {
  require not segments.is_empty(), margin > 0.0

  var clusters = List<Cluster>()
  for group in chains(spots_of(segments), 2.0 * padded(margin)) {
    if group is [only] {
      clusters.push(Cluster { at: only.at, ends: [only.at] })
    } else if is_one_vertex(group, margin, points_on_edge) {
      ends = group.map(spot => spot.at)
      clusters.push(Cluster { at: middle_of(ends, margin), ends })
    } else {
      for chain in chains(group, padded(margin)) {
        clusters.push(cluster_of_chain(chain, margin, points_on_edge))
      }
    }
  }

  clusters
}

// True if the spots can be the scattered ends of one interior vertex, and nothing shows otherwise.
fn is_one_vertex(group: [Spot], margin: F64, points_on_edge: fn([Point]) -> List<Point>) -> Bool {
  are_within_two_margins(group, margin)
    and not has_exact_vertex(group)
    and not are_joints_side_by_side(group, margin)
    and points_on_edge(group.map(spot => spot.at)).is_empty()
}

// A chain with an end on the edge is placed there. This fails if it's too long to be one vertex.
fn cluster_of_chain(
  chain: [Spot],
  margin: F64,
  points_on_edge: fn([Point]) -> List<Point>,
) -> Cluster {
  ends = chain.map(spot => spot.at)
  edge_ends = points_on_edge(ends)

  // Nothing on the edge is judged, so there's nothing to guess there.
  if edge_ends.size < ends.size and not are_within_two_margins(chain, margin) {
    fail StrungOut { segment: chain[0].first }
  }

  Cluster { at: edge_ends.first() else middle_of(ends, margin), ends }
}

// They're in order of x and then y.
fn spots_of(segments: [Segment]) -> List<Spot> {
  var ends = List<(Point, Size, Point)>()
  for index, segment in segments {
    ends.push((segment.from, index, segment.to))
    ends.push((segment.to, index, segment.from))
  }

  ends.sort_by(((at, _, _)) => (at.x, at.y))
  var spots = List<Spot>()
  for (at, index, far_end) in ends {
    if spots.last()?.at != at { spots.push(Spot { at, first: index, far_ends: [] }) }
    spots[spots.size - 1].far_ends.push(far_end)
  }

  spots
}

// Groups the spots that are linked by steps of up to `step`. Each group keeps their order.
fn chains(spots: [Spot], step: F64) -> List<List<Spot>> {
  grid = Grid(spots.map(spot => Segment { from: spot.at, to: spot.at }), radius: step)
  var groups = List<List<Spot>>(), is_taken = List.filled(spots.size, false)
  for start in 0..spots.size {
    if is_taken[start] { continue }
    is_taken[start] = true

    var chain: List<Size> = [start], next = 0
    while chain.get(next) is some(index) {
      next += 1
      for other in grid.near(spots[index].at) {
        if not is_taken[other] and distance(spots[index].at, spots[other].at) <= step {
          is_taken[other] = true
          chain.push(other)
        }
      }
    }

    groups.push(chain.sorted().map(index => spots[index]))
  }

  groups
}

// True if no two of the spots are more than two margins apart.
fn are_within_two_margins(group: [Spot], margin: F64) -> Bool {
  group.all(spot => group.all(other => distance(spot.at, other.at) <= 2.0 * padded(margin)))
}

// Where three segments end at one point, that's the vertex, so it isn't somewhere between the
// spots.
fn has_exact_vertex(group: [Spot]) -> Bool { group.any(spot => spot.far_ends.size >= 3) }

// A guide that splits two neighboring creases leaves a joint in each, and doesn't make them meet.
fn are_joints_side_by_side(group: [Spot], margin: F64) -> Bool {
  [one, other] = group else return false
  line = one.straight_line(margin) else return false
  other_line = other.straight_line(margin) else return false
  passes_by(line, other.at, other_line, margin) and passes_by(other_line, one.at, line, margin)
}

// True if a line misses a joint, and doesn't cross the joint's own line within two margins of it.
fn passes_by(line: Segment, joint: Point, joint_line: Segment, margin: F64) -> Bool {
  gap = line.offset(joint).abs()

  // Along the joint's own line, the gap closes by the sine of the angle between the two.
  closed_in_two_margins = 2.0 * margin * line.steepness(joint_line)
  gap > margin and gap > closed_in_two_margins
}

// The line that the spot is a joint in, if just two segments end there, and they run straight on.
fn Spot.straight_line(self, margin: F64) -> Segment? {
  [from, to] = @far_ends else return none
  line = Segment { from, to }
  if line.distance_to(@at) <= margin { line } else { none }
}

// The first end that has all the others within the margin, or else their average.
fn middle_of(ends: [Point], margin: F64) -> Point {
  if ends.first_where(end => ends.all(other => distance(end, other) <= padded(margin)))
      is some(end) {
    return end
  }

  point(ends.sum(end => end.x), ends.sum(end => end.y)).scale(1.0 / F64(ends.size))
}
