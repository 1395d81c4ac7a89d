// The final test. Folding away one wedge, along with the creases on both sides of it, is a crimp.
import ./wedge { Degrees, Tolerance, Wedge }

// The spec's words for when the wedge at `at` may be crimped.
pub spec fn may_crimp(ring: [Wedge], at: Int, tolerance: Tolerance) -> Bool {
  if ring.size <= 2 or not 0 <= at < ring.size { return false }
  before = ring[if at == 0 { ring.size - 1 } else { at - 1 }]
  after = ring[if at == ring.size - 1 { 0 } else { at + 1 }]
  ring[at].fold != after.fold
    and ring[at].width <= before.width + tolerance
    and ring[at].width <= after.width + tolerance
}

// The spec's words for what a crimp leaves. The merged wedge comes first in `next`.
pub spec fn is_crimp(ring: [Wedge], at: Int, next: [Wedge]) -> Bool {
  if ring.size <= 2 or not 0 <= at < ring.size or next.size != ring.size - 2 { return false }
  start = if at == 0 { ring.size - 1 } else { at - 1 }
  turned = ring[start..] + ring[..start]
  next[0].fold == turned[0].fold
    and next[0].width == turned[0].width + turned[2].width - turned[1].width
    and next[1..] == turned[3..]
}

// True if some series of allowed crimps turns `ring` into `left`.
pub spec fn crimps_to(ring: [Wedge], left: [Wedge], tolerance: Tolerance) -> Bool {
  decreases max(ring.size - left.size, 0)

  if ring.size <= left.size { return ring == left }
  any previous: List<Wedge> {
    any at in 0..previous.size {
      may_crimp(previous, at, tolerance)
        and is_crimp(previous, at, left)
        and crimps_to(ring, previous, tolerance)
    }
  }
}

// True if some series of allowed crimps ends with two creases of the same type.
pub spec fn passes_final_test(ring: [Wedge], tolerance: Tolerance) -> Bool {
  any end: List<Wedge> {
    crimps_to(ring, end, tolerance) and end.size == 2 and end[0].fold == end[1].fold
  }
}

// How many more mountains there are than valleys.
pub spec fn surplus(ring: [Wedge]) -> Int {
  ring.count(wedge => wedge.fold == :mountain) - ring.count(wedge => wedge.fold == :valley)
}

// With the tolerance, a merged wedge's width can be negative. This total still never grows, which
// is why nothing overflows.
pub spec fn bulk(ring: [Wedge]) -> Degrees { ring.sum(wedge => max(wedge.width, -wedge.width)) }

fn index_before(size: Size, at: Size) -> Int {
  if at == 0 { size - 1 } else { at - 1 }
}

fn index_after(size: Size, at: Size) -> Int {
  if at + 1 == size { 0 } else { at + 1 }
}

// Chooses the wedge that's narrowest compared with its neighbors, so a crimp that needs the
// tolerance is only made when no exact one is left.
fn choose_crimp(ring: [Wedge], tolerance: Tolerance) -> Size? {
  require ring.size > 2
  proved require bulk(ring) <= 360
  claim never panics
  claim if result is some(at) { may_crimp(ring, at, tolerance) }
  claim if result is none {
    every at in 0..ring.size { not may_crimp(ring, at, tolerance) }
  }

  var best: Size? = none, least_excess: Degrees = tolerance
  for at, wedge in ring {
    invariant if best is none {
      least_excess == tolerance and every seen in 0..at { not may_crimp(ring, seen, tolerance) }
    }

    before = ring[index_before(ring.size, at)]
    after = ring[index_after(ring.size, at)]
    excess = wedge.width - min(before.width, after.width)
    if wedge.fold != after.fold and excess <= least_excess {
      best = at
      least_excess = excess
    }
  }

  best
}

fn crimp(ring: [Wedge], at: Size) -> List<Wedge> {
  require ring.size > 2, at < ring.size
  proved require bulk(ring) <= 360
  claim never panics
  claim is_crimp(ring, at, result) and bulk(result) <= 360
  claim if ring[at].fold != ring[index_after(ring.size, at)].fold {
    surplus(result) == surplus(ring)
  }

  start = index_before(ring.size, at)
  turned = ring[start..] + ring[..start]
  proof totals_add_up(ring[..start], ring[start..], ring)
  proof totals_add_up(ring[start..], ring[..start], turned)
  proof totals_add_up(turned[..3], turned[3..], turned)
  prove turned[1] == ring[at] and turned[2] == ring[index_after(ring.size, at)]
  prove turned[..3] == [turned[0], turned[1], turned[2]]
  width = turned[0].width + turned[2].width - turned[1].width
  [Wedge { fold: turned[0].fold, width }] + turned[3..]
}

proof fn totals_add_up(front: [Wedge], back: [Wedge], whole: [Wedge]) {
  require whole == front + back
  claim surplus(whole) == surplus(front) + surplus(back)
  claim bulk(whole) == bulk(front) + bulk(back) and bulk(back) >= 0
}

// Crimps until two creases are left or no wedge may be crimped, and returns what's left.
pub fn crimp_all(ring: [Wedge], tolerance: Tolerance) -> List<Wedge> {
  proved require bulk(ring) <= 360
  claim crimps_to(ring, result, tolerance)
  claim every at in 0..result.size { not may_crimp(result, at, tolerance) }
  claim surplus(result) == surplus(ring)
  claim terminates
  claim never panics

  var left = copy ring
  while left.size > 2 {
    // Each step is an allowed crimp, which removes one mountain and one valley.
    invariant crimps_to(ring, left, tolerance) and surplus(left) == surplus(ring)

    at = choose_crimp(left, tolerance) else break
    left = crimp(left, at)
  }

  left
}
