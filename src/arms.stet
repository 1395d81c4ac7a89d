// Measures the creases around a junction, and turns them into a vertex's wedges.
import ./crease { CreaseError }
import ./junctions { Junction }
import ./plane { Point, Segment, distance }
import ./rounding { possible_turn }
import ./sheet { Sheet }
import ./slivers { WholeCrease }
import ./vertex { Vertex }
import ./wedge { Degrees, Fold, Wedge }

// The part of a crease that leads away from a junction. A crease that passes through has two.
pub data Arm {
  line: Int,
  fold: Fold,
  whole: Segment,  // the crease that it's part of
  end: Point,
  direction: Degrees,
  length: F64,
  possible_turn: F64,
}

pub fn arms_at(junction: Junction, creases: [WholeCrease], sheet: Sheet) -> List<Arm> {
  var arms = List<Arm>()
  for index in junction.members {
    crease = creases[index].crease

    // The direction comes from the whole crease, so that an end that misses doesn't bend it.
    forward = direction_of(crease.segment)
    turn = possible_turn(crease.segment, sheet.coarsest_rounding())
    for (end, direction) in [
      (crease.segment.to, forward),
      (crease.segment.from, (forward + 180) % 360),
    ] {
      if not junction.takes(end, sheet.margin) {
        arms.push(Arm {
          line: crease.line,
          fold: crease.fold,
          whole: crease.segment,
          end,
          direction,
          length: distance(junction.at, end),
          possible_turn: turn,
        })
      }
    }
  }

  arms
}

// Counterclockwise from the x axis, from 0 up to but not including 360.
fn direction_of(segment: Segment) -> Degrees {
  radians = segment.span().y.atan2(segment.span().x)
  degrees = Degrees.from_float(radians.to_degrees(), :half_even) else panic("a crease is finite")
  (degrees + 360) % 360
}

// True if the arms lead the same way, and one stays within the margin of the other.
fn Arm.overlaps(self, other: Arm, margin: F64) -> Bool {
  difference = (@direction - other.direction).abs()
  angle = min(difference, 360 - difference)

  // The stub of a crease that overshoots a junction is close to everything there. So from a degree
  // up, the rest of its crease has to be close too.
  if angle >= 1 {
    return angle < 90 and (@whole.covers(other.whole, margin) or other.whole.covers(@whole, margin))
  }

  // Both arms count as starting at the junction, though each may miss it, on either side.
  F64(angle).to_radians() * min(@length, other.length) <= margin
    or @whole.distance_to(other.end) <= margin
    or other.whole.distance_to(@end) <= margin
}

// A crease that's drawn twice is one crease. The longer arm stays, as its direction is more exact.
pub fn without_overlaps(arms: [Arm], margin: F64) -> List<Arm> {
  // No arm is made up, and one is only dropped for an arm of the same fold that covers it.
  claim if succeeds {
    every other in result {
      any arm in arms { identical(arm, other) }
    }
  }

  claim if succeeds {
    every arm in arms {
      any other in result {
        identical(other, arm) or (other.fold == arm.fold and other.overlaps(arm, margin))
      }
    }
  }

  var kept = List<Arm>()
  for arm in arms.sorted_by(arm => -arm.length) {
    if kept.first_where(other => other.fold != arm.fold and other.overlaps(arm, margin))
        is some(other) {
      fail CreaseError.opposite_overlap(max(arm.line, other.line), min(arm.line, other.line))
    }

    if not kept.any(other => other.overlaps(arm, margin)) { kept.push(arm) }
  }

  kept
}

// How far it is counterclockwise from one arm to another. From an arm to itself is a whole turn.
spec fn sweep(from: Arm, to: Arm) -> Degrees {
  to.direction - from.direction + if to.direction > from.direction { 0 } else { 360 }
}

pub fn vertex_of(arms: [Arm]) -> Vertex {
  // Going counterclockwise, each wedge has its arm's fold, and ends at the next arm.
  spec in_order = arms.sorted_by(arm => arm.direction)

  claim result.wedges.size == arms.size
  claim every at, wedge in result.wedges {
    wedge.fold == in_order[at].fold
      and wedge.width == sweep(in_order[at], in_order[if at + 1 < arms.size { at + 1 } else { 0 }])
  }

  ring = arms.sorted_by(arm => arm.direction)
  wedges = List.filled_by(ring.size, at => {
    next = if at + 1 < ring.size { ring[at + 1].direction } else { ring[0].direction + 360 }
    Wedge { fold: ring[at].fold, width: next - ring[at].direction }
  })

  Vertex.of(wedges) else panic("a junction has arms, and they point in different directions")
}
