// Proves that a small change to a good vertex's angles is covered by as much more tolerance. The
// same crimps still work, since a crimp never makes the total change any larger.
import ./crimp { bulk, crimps_to, is_crimp, may_crimp, passes_final_test }
import ./wedge { Degrees, Tolerance, Wedge }

// The changes to the wedges of a ring, whatever their signs, added up.
pub spec fn total_change(ring: [Wedge], moved: [Wedge]) -> Degrees {
  claim result >= 0

  if ring.is_empty() or moved.is_empty() { return 0 }
  change = ring[ring.size - 1].width - moved[moved.size - 1].width
  total_change(ring[..ring.size - 1], moved[..moved.size - 1]) + max(change, -change)
}

// True if the rings have the same folds, and their wedges differ by at most `change` in all.
pub spec fn is_nudged(ring: [Wedge], moved: [Wedge], change: Degrees) -> Bool {
  moved.size == ring.size
    and every at in 0..ring.size { moved[at].fold == ring[at].fold }
    and total_change(ring, moved) <= change
}

proof fn changes_add_up(ring: [Wedge], moved: [Wedge], at: Int) {
  require ring.size == moved.size, 0 <= at <= ring.size
  decreases ring.size
  claim total_change(ring, moved)
    == total_change(ring[..at], moved[..at]) + total_change(ring[at..], moved[at..])

  if at < ring.size {
    changes_add_up(ring[..ring.size - 1], moved[..ring.size - 1], at)
  }
}

// What's left after crimping the second wedge.
spec fn crimped(ring: [Wedge]) -> [Wedge] {
  if ring.size < 3 { return ring }
  width = ring[0].width + ring[2].width - ring[1].width
  if not -360 <= width <= 360 { return ring }
  [Wedge { fold: ring[0].fold, width }] + ring[3..]
}

proof fn second_wedge_crimps(
  ring: [Wedge],
  next: [Wedge],
  moved: [Wedge],
  tight: Tolerance,
  loose: Tolerance,
) {
  require may_crimp(ring, 1, tight), is_crimp(ring, 1, next)
  require is_nudged(ring, moved, loose - tight), bulk(moved) <= 360
  claim may_crimp(moved, 1, loose) and is_crimp(moved, 1, crimped(moved))
  claim is_nudged(next, crimped(moved), loose - tight) and bulk(crimped(moved)) <= 360

  changes_add_up(ring, moved, 3)
  changes_add_up(ring[..3], moved[..3], 1)
  changes_add_up(ring[..3][1..], moved[..3][1..], 1)
  prove bulk(moved) == bulk(moved[..3]) + bulk(moved[3..]) and bulk(moved[3..]) >= 0
  prove -360 <= moved[0].width + moved[2].width - moved[1].width <= 360
  changes_add_up(next, crimped(moved), 1)
  prove next[1..] == ring[3..] and crimped(moved)[1..] == moved[3..]
}

// True if crimps can turn `moved` into a ring that's as close to `left` as it was to the first one.
spec fn follows(moved: [Wedge], left: [Wedge], tight: Tolerance, loose: Tolerance) -> Bool {
  any other: List<Wedge> {
    crimps_to(moved, other, loose) and is_nudged(left, other, loose - tight) and bulk(other) <= 360
  }
}

proof fn name_follower(
  moved: [Wedge],
  left: [Wedge],
  other: List<Wedge>,
  tight: Tolerance,
  loose: Tolerance,
) {
  require crimps_to(moved, other, loose), is_nudged(left, other, loose - tight), bulk(other) <= 360
  claim follows(moved, left, tight, loose)
}

proof fn follows_one_crimp(
  moved: [Wedge],
  left: [Wedge],
  at: Int,
  next: [Wedge],
  tight: Tolerance,
  loose: Tolerance,
) {
  require follows(moved, left, tight, loose), may_crimp(left, at, tight), is_crimp(left, at, next)
  claim follows(moved, next, tight, loose)

  spec start = if at == 0 { left.size - 1 } else { at - 1 }
  spec turned = left[start..] + left[..start]
  prove every other: List<Wedge> {
    if crimps_to(moved, other, loose)
        and is_nudged(left, other, loose - tight)
        and bulk(other) <= 360 {
      follows(moved, next, tight, loose)
    }
  } by {
    spec other_turned = other[start..] + other[..start]
    second_wedge_crimps(turned, next, other_turned, tight, loose)
    prove may_crimp(other, at, loose) and is_crimp(other, at, crimped(other_turned))
    name_follower(moved, next, crimped(other_turned), tight, loose)
  }
}

proof fn follows_every_crimp(
  ring: [Wedge],
  moved: List<Wedge>,
  left: [Wedge],
  tight: Tolerance,
  loose: Tolerance,
) {
  require crimps_to(ring, left, tight), is_nudged(ring, moved, loose - tight), bulk(moved) <= 360
  decreases max(ring.size - left.size, 0)
  claim follows(moved, left, tight, loose)

  if ring.size <= left.size { return }

  prove every previous: List<Wedge> {
    every at in 0..previous.size {
      if may_crimp(previous, at, tight)
          and is_crimp(previous, at, left)
          and crimps_to(ring, previous, tight) {
        follows(moved, left, tight, loose)
      }
    }
  } by {
    follows_every_crimp(ring, moved, previous, tight, loose)
    follows_one_crimp(moved, previous, at, left, tight, loose)
  }
}

pub proof fn nudged_rings_pass(
  ring: [Wedge],
  moved: List<Wedge>,
  tight: Tolerance,
  loose: Tolerance,
) {
  require is_nudged(ring, moved, loose - tight), bulk(moved) <= 360
  claim if passes_final_test(ring, tight) { passes_final_test(moved, loose) }

  prove every end: List<Wedge> {
    if crimps_to(ring, end, tight) and end.size == 2 and end[0].fold == end[1].fold {
      passes_final_test(moved, loose)
    }
  } by {
    follows_every_crimp(ring, moved, end, tight, loose)
  }
}
