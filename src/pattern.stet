// Turns the creases on a sheet into the vertices that have to be judged.
import ./junctions { Junction, find_junctions }
import ./plane { Point, Segment, distance }
import ./rounding { possible_turn, tolerance_for }
import ./sheet { Sheet }
import ./slivers { Drawing, WholeCrease, join_slivers }
import ./vertex { Vertex }
import ./wedge { Degrees, Fold, Tolerance, Wedge }

// `line` names the crease in failures. It's a line's number, or in a FOLD file an edge's index.
pub data Crease { line: Int, fold: Fold, segment: Segment }

// What a message calls a crease's `line`.
pub type Numbering = line | edge

// A vertex, with where it is, the creases that reach it, and a tolerance for their rounding.
pub data Site { at: Point, lines: List<Int>, vertex: Vertex, tolerance: Tolerance }

// Each line is greater than all those before it, so none is there twice.
pub spec fn ascend_without_repeats(lines: [Int]) -> Bool {
  every at, line in lines {
    every earlier in 0..at { lines[earlier] < line }
  }
}

pub type Pattern { pub readonly sheet: Sheet, pub readonly sites: List<Site> }
  claim every site in @sites { @sheet.is_interior(site.at) }
  claim every site in @sites { ascend_without_repeats(site.lines) }

pub type CreaseError =
  | outside(line: Int)
  | too_short(line: Int)
  | strung_out(line: Int)
  | opposite_overlap(line: Int, earlier_line: Int)

pub fn Pattern.new(take sheet: Sheet, creases: [Crease]) -> Pattern {
  // Every junction that's found in the interior becomes a site.
  claim if succeeds {
    every junction in junctions_of(inner_creases(sheet, Drawing(creases, sheet.snap)), sheet) {
      if result.sheet.is_interior(junction.at) {
        any site in result.sites { identical(site.at, junction.at) }
      }
    }
  }

  for crease in creases {
    if not sheet.contains(crease.segment.from) or not sheet.contains(crease.segment.to) {
      fail CreaseError.outside(crease.line)
    }
  }

  drawing = Drawing(creases, sheet.snap)
  inner = inner_creases(sheet, drawing)
  var sites = List<Site>()
  for junction in junctions_of(inner, sheet) {
    // This comes first because two creases may overlap all the way from edge to edge.
    arms = without_overlaps(arms_at(junction, inner, sheet), sheet.snap)
    if not sheet.is_interior(junction.at) { continue }
    lines = lines_at(junction, inner, drawing, sheet)
    tolerance = tolerance_for(arms.map(arm => arm.possible_turn))
    sites.push(Site { at: junction.at, lines, vertex: vertex_of(arms), tolerance })
  }

  Pattern { sheet, sites }
}

fn inner_creases(sheet: Sheet, drawing: Drawing) -> List<WholeCrease> {
  join_slivers(drawing).filter(crease => not sheet.is_along_edge(crease.segment))
}

fn junctions_of(creases: [WholeCrease], sheet: Sheet) -> List<Junction> {
  segments = creases.map(crease => crease.segment)
  find_junctions(segments, sheet.snap, ends => sheet.on_edge(ends)) catch e {
    fail CreaseError.strung_out(creases[e.segment].line)
  }
}

// The lines that draw a junction's creases, and any other piece that reaches it. One line can be
// found several times, as when two creases share a sliver.
fn lines_at(
  junction: Junction,
  creases: [WholeCrease],
  drawing: Drawing,
  sheet: Sheet,
) -> List<Int> {
  claim ascend_without_repeats(result)

  // No crease goes unnamed, even if another line draws it too.
  claim every index in junction.members { result.has(creases[index].line) }

  known =
    each_once(junction.members.flat_map(index => creases[index].lines_at(junction.at, sheet.snap)))
  missed =
    drawing.missed_at(junction.spots, known).filter(piece => not sheet.is_along_edge(piece.segment))
  if missed.is_empty() { known } else { each_once(known + missed.map(piece => piece.line)) }
}

fn each_once(take lines: List<Int>) -> List<Int> {
  claim ascend_without_repeats(result)
  claim every line in lines { result.has(line) }

  var ordered = lines.sorted()
  ordered.dedup()
  ordered
}

// The part of a crease that leads away from a junction. A crease that passes through has two.
data Arm {
  line: Int,
  fold: Fold,
  whole: Segment,  // the crease that it's part of
  end: Point,
  direction: Degrees,
  length: F64,
  possible_turn: F64,
}

fn arms_at(junction: Junction, creases: [WholeCrease], sheet: Sheet) -> List<Arm> {
  var arms = List<Arm>()
  for index in junction.members {
    crease = creases[index]

    // The direction comes from the whole crease, so that snapping never bends it.
    forward = direction_of(crease.segment)
    turn = possible_turn(crease.segment, sheet.coarsest_rounding())
    for (end, direction) in [
      (crease.segment.to, forward),
      (crease.segment.from, (forward + 180) % 360),
    ] {
      if not junction.takes(end, sheet.snap) {
        arms.push(Arm {
          line: crease.line,
          fold: crease.fold,
          whole: crease.segment,
          end,
          direction,
          length: distance(junction.at, end),
          possible_turn: turn,
        })
      }
    }
  }

  arms
}

// Counterclockwise from the x axis, from 0 up to but not including 360.
fn direction_of(segment: Segment) -> Degrees {
  radians = segment.span().y.atan2(segment.span().x)
  degrees = Degrees.from_float(radians.to_degrees(), :half_even) else panic("a crease is finite")
  (degrees + 360) % 360
}

// True if the arms lead the same way, and one stays within the snap distance of the other.
fn Arm.overlaps(self, other: Arm, snap: F64) -> Bool {
  difference = (@direction - other.direction).abs()
  angle = min(difference, 360 - difference)

  // The stub of a crease that overshoots a junction is close to everything there. So from a degree
  // up, the rest of its crease has to be close too.
  if angle >= 1 {
    return angle < 90 and (@whole.covers(other.whole, snap) or other.whole.covers(@whole, snap))
  }

  // Both arms count as starting at the junction, though each may miss it, on either side.
  F64(angle).to_radians() * min(@length, other.length) <= snap
    or @whole.distance_to(other.end) <= snap
    or other.whole.distance_to(@end) <= snap
}

// A crease that's drawn twice is one crease. The longer arm stays, as its direction is more exact.
fn without_overlaps(arms: [Arm], snap: F64) -> List<Arm> {
  // No arm is made up, and one is only dropped for an arm of the same fold that covers it.
  claim if succeeds {
    every other in result {
      any arm in arms { identical(arm, other) }
    }
  }

  claim if succeeds {
    every arm in arms {
      any other in result {
        identical(other, arm) or (other.fold == arm.fold and other.overlaps(arm, snap))
      }
    }
  }

  var kept = List<Arm>()
  for arm in arms.sorted_by(arm => -arm.length) {
    if kept.first_where(other => other.fold != arm.fold and other.overlaps(arm, snap))
        is some(other) {
      fail CreaseError.opposite_overlap(max(arm.line, other.line), min(arm.line, other.line))
    }

    if not kept.any(other => other.overlaps(arm, snap)) { kept.push(arm) }
  }

  kept
}

// How far it is counterclockwise from one arm to another. From an arm to itself is a whole turn.
spec fn sweep(from: Arm, to: Arm) -> Degrees {
  to.direction - from.direction + if to.direction > from.direction { 0 } else { 360 }
}

fn vertex_of(arms: [Arm]) -> Vertex {
  // Going counterclockwise, each wedge has its arm's fold, and ends at the next arm.
  spec in_order = arms.sorted_by(arm => arm.direction)

  claim result.wedges.size == arms.size
  claim every at, wedge in result.wedges {
    wedge.fold == in_order[at].fold
      and wedge.width == sweep(in_order[at], in_order[if at + 1 < arms.size { at + 1 } else { 0 }])
  }

  ring = arms.sorted_by(arm => arm.direction)
  wedges = List.filled_by(ring.size, at => {
    next = if at + 1 < ring.size { ring[at + 1].direction } else { ring[0].direction + 360 }
    Wedge { fold: ring[at].fold, width: next - ring[at].direction }
  })

  Vertex.of(wedges) else panic("a junction has arms, and they point in different directions")
}
