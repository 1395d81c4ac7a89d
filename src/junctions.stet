// Finds every place where a segment ends or crosses another.
import ./grid { Grid }
import ./plane { Point, Segment, distance, without_noise }

// `members` are the positions of all the segments within the snap distance, in ascending order.
pub data Junction { at: Point, members: List<Size> }

data Crossing { pair: (Size, Size), at: Point, steepness: F64 }

// Rounding scatters the ends and crossings that belong to one junction, so the most exact of them
// places it, and accounts for the others. Ends are the most exact, and then the steepest crossings.
// A shallow crossing can land well beyond the snap distance, so it's recognized by its two segments
// and not by its position.
//
// The junctions come back in order of x and then y. Each segment has to be longer than `snap`.
pub fn find_junctions(segments: [Segment], snap: F64) -> List<Junction> {
  require snap > 0.0

  if segments.is_empty() { return [] }
  grid = Grid(segments, reach: snap)
  crossings = find_crossings(segments, grid, snap)
  var search = Search { open_pairs: Set.of(crossings.map(crossing => crossing.pair)) }

  // They're sorted so that the order of the segments doesn't choose among nearby ends.
  for end in ends_of(segments).sorted_by(end => (end.at.x, end.at.y)) {
    if not search.placed_ends.has((end.index, end.is_start)) {
      search.place(end.at, segments, grid, snap)
    }
  }

  for crossing in crossings.sorted_by(crossing => -crossing.steepness) {
    if search.open_pairs.has(crossing.pair) { search.place(crossing.at, segments, grid, snap) }
  }

  search.junctions.sort_by(junction => (without_noise(junction.at.x), junction.at.y))
  search.junctions
}

data End { index: Size, is_start: Bool, at: Point }

fn ends_of(segments: [Segment]) -> List<End> {
  var ends = List<End>()
  for index, segment in segments {
    ends.push(End { index, is_start: true, at: segment.from })
    ends.push(End { index, is_start: false, at: segment.to })
  }

  ends
}

// A pair may share several cells, so the crossings are gathered by pair.
fn find_crossings(segments: [Segment], grid: Grid, snap: F64) -> List<Crossing> {
  var crossings = Map<(Size, Size), Crossing>()
  for _, indexes in grid.cells {
    for position, first in indexes {
      for second in indexes[position + 1..] {
        at = segments[first].crossing(segments[second]) else continue

        // Rounding can make two separate pieces of one line seem to cross.
        if segments[second].distance_to(at) > snap { continue }
        steepness = segments[first].steepness(segments[second])
        crossings[(first, second)] = Crossing { pair: (first, second), at, steepness }
      }
    }
  }

  crossings.values()
}

type Search {
  junctions: List<Junction> = [],
  placed_ends: Set<(Size, Bool)> = Set(),
  open_pairs: Set<(Size, Size)>,  // These segments cross, and don't share a junction yet.
}

fn Search.place(edit self, at: Point, segments: [Segment], grid: Grid, snap: F64) {
  members = grid.near(at).filter(index => segments[index].distance_to(at) <= snap)
  for position, index in members {
    if distance(segments[index].from, at) <= snap { @placed_ends.add((index, true)) }
    if distance(segments[index].to, at) <= snap { @placed_ends.add((index, false)) }
    for other in members[position + 1..] { @open_pairs.swap_remove((index, other)) }
  }

  @junctions.push(Junction { at, members })
}
