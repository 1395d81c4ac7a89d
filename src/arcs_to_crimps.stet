// Proves that the search invents nothing: a ring whose arcs end well passes the final test. It
// starts from the last two wedges, and opens each merged one up again.
import ./crimp { crimps_to, is_crimp, may_crimp, passes_final_test }
import ./folded { Folded }
import ./wedge { Tolerance, Wedge }

// `crimps_to` adds crimps at the end of a series, and this adds one at the start.
proof fn crimp_first(
  ring: List<Wedge>,
  at: Int,
  next: [Wedge],
  left: [Wedge],
  tolerance: Tolerance,
) {
  require may_crimp(ring, at, tolerance), is_crimp(ring, at, next), crimps_to(next, left, tolerance)
  decreases max(next.size - left.size, 0)
  claim crimps_to(ring, left, tolerance)

  if next.size <= left.size { return }

  prove every previous: List<Wedge> {
    every last in 0..previous.size {
      if is_crimp(previous, last, left) and crimps_to(next, previous, tolerance) {
        crimps_to(ring, previous, tolerance)
      }
    }
  } by {
    crimp_first(ring, at, next, previous, tolerance)
  }
}

pub proof fn passes_before_crimp(ring: List<Wedge>, at: Int, next: [Wedge], tolerance: Tolerance) {
  require may_crimp(ring, at, tolerance), is_crimp(ring, at, next)
  require passes_final_test(next, tolerance)
  claim passes_final_test(ring, tolerance)

  prove every end: List<Wedge> {
    if crimps_to(next, end, tolerance) { crimps_to(ring, end, tolerance) }
  } by {
    crimp_first(ring, at, next, end, tolerance)
  }
}

pub proof fn pair_passes(ring: List<Wedge>, tolerance: Tolerance) {
  require ring.size == 2, ring[0].fold == ring[1].fold
  claim passes_final_test(ring, tolerance)
}

proof fn crimp_turned(front: [Wedge], back: [Wedge], at: Int, next: [Wedge], tolerance: Tolerance) {
  spec moved = if at < front.size { at + back.size } else { at - front.size }

  require may_crimp(front + back, at, tolerance), is_crimp(front + back, at, next)

  claim may_crimp(back + front, moved, tolerance) and is_crimp(back + front, moved, next)
}

proof fn crimps_turned(front: [Wedge], back: [Wedge], left: [Wedge], tolerance: Tolerance) {
  require crimps_to(front + back, left, tolerance), left.size < front.size + back.size
  decreases front.size + back.size - left.size
  claim crimps_to(back + front, left, tolerance)

  prove every previous: List<Wedge> {
    every at in 0..previous.size {
      if may_crimp(previous, at, tolerance)
          and is_crimp(previous, at, left)
          and crimps_to(front + back, previous, tolerance) {
        crimps_to(back + front, left, tolerance)
      }
    }
  } by {
    if previous.size < front.size + back.size {
      crimps_turned(front, back, previous, tolerance)
    } else {
      crimp_turned(front, back, at, left, tolerance)
    }
  }
}

// It doesn't matter which wedge comes first.
proof fn passes_turned(front: [Wedge], back: [Wedge], tolerance: Tolerance) {
  require passes_final_test(front + back, tolerance)
  claim passes_final_test(back + front, tolerance)

  prove every end: List<Wedge> {
    if crimps_to(front + back, end, tolerance) and end.size == 2 and end[0].fold == end[1].fold {
      passes_final_test(back + front, tolerance)
    }
  } by {
    if front.size + back.size > 2 { crimps_turned(front, back, end, tolerance) }
  }
}

spec fn wedges_of(ring: Folded, from: Int, crimps: Int) -> [Wedge] {
  if not ring.is_arc(from, crimps) { return [] }
  (ring.wedges + ring.wedges)[from..from + 2 * crimps + 1]
}

spec fn merged(ring: Folded, from: Int, crimps: Int) -> [Wedge] {
  if not ring.is_arc(from, crimps) { return [] }
  [Wedge { fold: ring.wedges[from].fold, width: ring.width_of(from, crimps) }]
}

// A ring that passes with an arc merged also passes with it opened up. It ends up at the back.
proof fn open_arc(ring: Folded, from: Int, crimps: Int, rest: [Wedge], tolerance: Tolerance) {
  require ring.merges(from, crimps, tolerance), 2 * crimps + rest.size < ring.wedges.size
  require passes_final_test(merged(ring, from, crimps) + rest, tolerance)
  decreases (crimps, 1)
  claim passes_final_test(rest + wedges_of(ring, from, crimps), tolerance)

  if crimps == 0 {
    passes_turned(merged(ring, from, 0), rest, tolerance)
    return
  }

  prove every first in 0..crimps {
    every second in 0..crimps - first {
      if ring.merge_as_three(from, first, second, crimps - 1 - first - second, tolerance) {
        passes_final_test(rest + wedges_of(ring, from, crimps), tolerance)
      }
    }
  } by {
    open_three(ring, from, first, second, crimps - 1 - first - second, rest, tolerance)
  }
}

proof fn open_three(
  ring: Folded,
  from: Int,
  first: Int,
  second: Int,
  third: Int,
  rest: [Wedge],
  tolerance: Tolerance,
) {
  spec crimps = first + second + third + 1

  require ring.merge_as_three(from, first, second, third, tolerance)
  require 2 * crimps + rest.size < ring.wedges.size
  require passes_final_test(merged(ring, from, crimps) + rest, tolerance)
  decreases (crimps, 0)

  claim passes_final_test(rest + wedges_of(ring, from, crimps), tolerance)

  spec middle = ring.end_of(from, first)
  spec last = ring.end_of(middle, second)
  ring.arcs_add_up(from, first, second, third)
  spec a = merged(ring, from, first)
  spec b = merged(ring, middle, second)
  spec c = merged(ring, last, third)
  passes_before_crimp(a + (b + c + rest), 1, merged(ring, from, crimps) + rest, tolerance)

  spec opened_a = wedges_of(ring, from, first)
  spec opened_b = wedges_of(ring, middle, second)

  // Each of the three is opened in turn, which brings the next to the front.
  open_arc(ring, from, first, b + c + rest, tolerance)
  open_arc(ring, middle, second, c + rest + opened_a, tolerance)
  open_arc(ring, last, third, rest + opened_a + opened_b, tolerance)
}

proof fn open_both(ring: Folded, from: Int, crimps: Int, tolerance: Tolerance) {
  require ring.ends_well(from, crimps, tolerance)
  claim passes_final_test(ring.wedges, tolerance)

  spec end = ring.end_of(from, crimps)
  spec others = ring.wedges.size / 2 - 1 - crimps

  // The last two wedges pass,
  pair_passes(merged(ring, from, crimps) + merged(ring, end, others), tolerance)
  open_arc(ring, from, crimps, merged(ring, end, others), tolerance)

  // and with both of them opened, they're the whole ring, starting at `from`.
  open_arc(ring, end, others, wedges_of(ring, from, crimps), tolerance)
  passes_turned(ring.wedges[from..], ring.wedges[..from], tolerance)
}

pub proof fn rings_that_end_well_pass(ring: Folded, tolerance: Tolerance) {
  claim if ring.can_end_well(tolerance) { passes_final_test(ring.wedges, tolerance) }

  prove every crimps in 0..ring.wedges.size / 2 {
    every from in 0..ring.wedges.size {
      if ring.ends_well(from, crimps, tolerance) { passes_final_test(ring.wedges, tolerance) }
    }
  } by {
    open_both(ring, from, crimps, tolerance)
  }
}
