// Finds every place where a segment ends or crosses another.
import ./clusters { find_clusters }
import ./grid { Grid }
import ./plane { Point, Segment, distance, without_noise }

// `spots` are the ends that meet at `at`, or just `at` itself if it's only a crossing. `members`
// are the positions of all the segments within the margin of any of those, in ascending order.
pub data Junction { at: Point, spots: List<Point>, members: List<Size> }

// True if a member's end belongs to this junction, and doesn't lead away from it.
pub fn Junction.takes(self, end: Point, margin: F64) -> Bool {
  @spots.any(spot => distance(spot, end) <= margin)
}

data Crossing { pair: (Size, Size), at: Point, steepness: F64 }

// Rounding scatters the ends and crossings that belong to one junction, so the most exact of them
// place it, and account for the others. Ends are the most exact, and then the steepest crossings.
// A shallow crossing can land well beyond the margin, so it's recognized by its two segments and
// not by its position.
//
// The junctions come back in order of x and then y. Each segment has to be longer than three times
// `margin`. `points_on_edge` picks out the points that are on the paper's edge.
pub fn find_junctions(
  segments: [Segment],
  margin: F64,
  points_on_edge: fn([Point]) -> List<Point>,
) -> List<Junction> {
  require margin > 0.0

  if segments.is_empty() { return [] }
  grid = Grid(segments, radius: margin)
  crossings = find_crossings(segments, grid, margin)
  var search = Search { open_pairs: Set.of(crossings.map(crossing => crossing.pair)) }

  for cluster in find_clusters(segments, margin, points_on_edge) {
    search.place(cluster.at, cluster.ends, segments, grid, margin)
  }

  for crossing in crossings.sorted_by(crossing => -crossing.steepness) {
    if search.open_pairs.has(crossing.pair) {
      search.place(crossing.at, [crossing.at], segments, grid, margin)
    }
  }

  search.junctions.sort_by(junction => (without_noise(junction.at.x), junction.at.y))
  search.junctions
}

// A pair may share several cells, so the crossings are gathered by pair.
fn find_crossings(segments: [Segment], grid: Grid, margin: F64) -> List<Crossing> {
  var crossings = Map<(Size, Size), Crossing>()
  for _, indexes in grid.cells {
    for position, first in indexes {
      for second in indexes[position + 1..] {
        at = segments[first].crossing(segments[second]) else continue

        // Rounding can make two separate pieces of one line seem to cross.
        if segments[second].distance_to(at) > margin { continue }
        steepness = segments[first].steepness(segments[second])
        crossings[(first, second)] = Crossing { pair: (first, second), at, steepness }
      }
    }
  }

  crossings.values()
}

type Search {
  junctions: List<Junction> = [],
  open_pairs: Set<(Size, Size)>,  // These segments cross, and don't share a junction yet.
}

fn Search.place(
  edit self,
  at: Point,
  spots: [Point],
  segments: [Segment],
  grid: Grid,
  margin: F64,
) {
  var members = List<Size>()
  for spot in spots {
    members.extend(grid.near(spot).filter(index => segments[index].distance_to(spot) <= margin))
    members.sort()
    members.dedup()
  }

  for position, index in members {
    for other in members[position + 1..] { @open_pairs.swap_remove((index, other)) }
  }

  @junctions.push(Junction { at, spots, members })
}
