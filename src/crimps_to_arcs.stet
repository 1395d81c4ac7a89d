// Proves that the search misses nothing: a ring that passes the final test has arcs that end well.
// Every ring that crimps lead to is made of arcs that merge, so the last one is too.
import ./crimp { crimps_to, is_crimp, may_crimp, passes_final_test }
import ./folded { Folded }
import ./wedge { Tolerance, Wedge }

data Arc { from: Size, crimps: Size }

// True if each wedge of `left` is a merged arc, and the arcs go around the ring once.
spec fn is_made_of(left: [Wedge], arcs: [Arc], ring: Folded, tolerance: Tolerance) -> Bool {
  arcs.size == left.size
    and 2 * arcs.sum(arc => arc.crimps) + arcs.size == ring.wedges.size
    and every at, arc in arcs {
      arc.from < ring.wedges.size
        and ring.merges(arc.from, arc.crimps, tolerance)
        and left[at].fold == ring.wedges[arc.from].fold
        and left[at].width == ring.width_of(arc.from, arc.crimps)
    }
    and are_joined(arcs, ring)
}

spec fn are_joined(arcs: [Arc], ring: Folded) -> Bool {
  every at in 0..arcs.size {
    every next in 0..arcs.size {
      if next == at + 1 or (next == 0 and at == arcs.size - 1) {
        arcs[next].from == ring.end_of(arcs[at].from, arcs[at].crimps)
      }
    }
  }
}

spec fn has_arcs(left: [Wedge], ring: Folded, tolerance: Tolerance) -> Bool {
  any arcs: List<Arc> { is_made_of(left, arcs, ring, tolerance) }
}

proof fn name_arcs(left: [Wedge], arcs: List<Arc>, ring: Folded, tolerance: Tolerance) {
  require is_made_of(left, arcs, ring, tolerance)
  claim has_arcs(left, ring, tolerance)
}

proof fn wedges_are_arcs(ring: Folded, tolerance: Tolerance) {
  claim has_arcs(ring.wedges, ring, tolerance)

  spec arcs = single_arcs(ring.wedges.size)
  prove every at in 0..arcs.size { ring.wedges[at].width == ring.width_of(at, 0) }
  prove are_joined(arcs, ring)
  name_arcs(ring.wedges, arcs, ring, tolerance)
}

spec fn single_arcs(count: Size) -> [Arc] {
  claim result.size == count and result.sum(arc => arc.crimps) == 0
  claim every at, arc in result { arc.from == at and arc.crimps == 0 }

  if count == 0 {
    []
  } else {
    single_arcs(count - 1) + [Arc { from: count - 1, crimps: 0 }]
  }
}

proof fn second_wedge_crimps(
  left: [Wedge],
  arcs: [Arc],
  next: [Wedge],
  ring: Folded,
  tolerance: Tolerance,
) {
  require is_made_of(left, arcs, ring, tolerance)
  require may_crimp(left, 1, tolerance), is_crimp(left, 1, next)
  claim has_arcs(next, ring, tolerance)

  spec crimps = arcs[0].crimps + arcs[1].crimps + arcs[2].crimps + 1
  prove arcs.sum(arc => arc.crimps) == crimps - 1 + arcs[3..].sum(arc => arc.crimps)
  prove arcs[3..].sum(arc => arc.crimps) >= 0
  prove arcs[1].from == ring.end_of(arcs[0].from, arcs[0].crimps)
  prove arcs[2].from == ring.end_of(arcs[1].from, arcs[1].crimps)
  ring.arcs_add_up(arcs[0].from, arcs[0].crimps, arcs[1].crimps, arcs[2].crimps)
  prove ring.may_lead(arcs[1].from, arcs[1].crimps, arcs[2].crimps, tolerance)
  spec merged = [Arc { from: arcs[0].from, crimps }] + arcs[3..]
  prove every at in 1..next.size { next[at] == left[at + 2] and merged[at] == arcs[at + 2] }
}

proof fn crimp_keeps_arcs(
  left: [Wedge],
  at: Int,
  next: [Wedge],
  ring: Folded,
  tolerance: Tolerance,
) {
  require has_arcs(left, ring, tolerance), may_crimp(left, at, tolerance), is_crimp(left, at, next)
  claim has_arcs(next, ring, tolerance)

  spec start = if at == 0 { left.size - 1 } else { at - 1 }
  spec turned = left[start..] + left[..start]
  prove every arcs: List<Arc> {
    if is_made_of(left, arcs, ring, tolerance) { has_arcs(next, ring, tolerance) }
  } by {
    second_wedge_crimps(turned, arcs[start..] + arcs[..start], next, ring, tolerance)
  }
}

proof fn crimps_keep_arcs(left: [Wedge], ring: Folded, tolerance: Tolerance) {
  require crimps_to(ring.wedges, left, tolerance)
  decreases max(ring.wedges.size - left.size, 0)
  claim has_arcs(left, ring, tolerance)

  if ring.wedges.size <= left.size {
    wedges_are_arcs(ring, tolerance)
    return
  }

  prove every previous: List<Wedge> {
    every at in 0..previous.size {
      if may_crimp(previous, at, tolerance)
          and is_crimp(previous, at, left)
          and crimps_to(ring.wedges, previous, tolerance) {
        has_arcs(left, ring, tolerance)
      }
    }
  } by {
    crimps_keep_arcs(previous, ring, tolerance)
    crimp_keeps_arcs(previous, at, left, ring, tolerance)
  }
}

pub proof fn passing_rings_end_well(ring: Folded, tolerance: Tolerance) {
  claim if passes_final_test(ring.wedges, tolerance) { ring.can_end_well(tolerance) }

  prove every end: List<Wedge> {
    if crimps_to(ring.wedges, end, tolerance) and end.size == 2 and end[0].fold == end[1].fold {
      ring.can_end_well(tolerance)
    }
  } by {
    crimps_keep_arcs(end, ring, tolerance)
  }
}
