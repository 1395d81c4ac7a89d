// A quick way to see that no order of crimps finishes, which spares most stuck vertices the search.
//
// A pocket is a run of creases between two walls, which are creases that reach clearly farther out
// than any in the run. A crimp can only remove a wall if another takes its place, so the run's
// creases have to cancel each other, down to one at most. With two extra of one fold, they can't.
import ./folded { Folded, Reach }
import ./wedge { Degrees, Tolerance }

part pocket_proof

// A crimp may remove a crease that reaches this much farther than the one that takes its place.
fn slack(ring: Folded, tolerance: Tolerance) -> Degrees {
  tolerance + ring.reaches[ring.wedges.size].abs()
}

// True if no crease on the same side as `crease` reaches beyond `limit` by just the slack or less.
// Otherwise a series of crimps could wear a wall down, a little at a time.
fn is_clear_beyond(ring: Folded, crease: Size, limit: Reach, tolerance: Tolerance) -> Bool {
  claim result == is_gap(ring, crease, limit, tolerance)

  end = limit + slack(ring, tolerance)
  for other in 0..ring.wedges.size {
    if other % 2 == crease % 2 and limit < ring.reaches[other] <= end { return false }
  }

  true
}

// For each crease, the farthest that a pocket's creases on its side may reach if it's to be a wall.
fn wall_limits(ring: Folded, tolerance: Tolerance) -> List<Reach?> {
  claim result.size == ring.wedges.size
  claim every wall, found in result {
    if found is some(limit) { is_wall(ring, wall, limit, tolerance) }
  }

  var limits = List<Reach?>.filled(ring.wedges.size, none)
  for crease in 0..ring.wedges.size {
    reach = ring.reaches[crease]
    if not is_clear_beyond(ring, crease, reach, tolerance) { continue }
    for wall in 0..ring.wedges.size {
      if wall % 2 == crease % 2 and (limits[wall] else reach) <= reach < ring.reaches[wall] {
        limits[wall] = reach
      }
    }
  }

  limits
}

// This takes quadratic time at worst, as the crimps themselves do.
pub fn has_pocket(ring: Folded, tolerance: Tolerance) -> Bool {
  claim if result { not ring.can_end_well(tolerance) }

  limits = wall_limits(ring, tolerance)
  for wall, found in limits {
    near_limit = found else continue
    var farthest: [Reach; 2] = [-360, -360], surplus = 0  // The even creases' side comes first.
    for size in 1..ring.wedges.size {
      invariant surplus == run_surplus(ring, wall, size - 1) and -size < surplus < size
      invariant every crease in 0..ring.wedges.size {
        if 0 < steps(ring, wall, crease) < size { ring.reaches[crease] <= farthest[crease % 2] }
      }

      last = crease_after(ring, wall, size)
      farthest[last % 2] = max(farthest[last % 2], ring.reaches[last])
      if farthest[wall % 2] > near_limit { break }
      surplus += if ring.wedges[last].fold == :mountain { 1 } else { -1 }

      far_wall = crease_after(ring, wall, size + 1)
      far_limit = limits[far_wall] else continue
      if surplus.abs() >= 2 and farthest[far_wall % 2] <= far_limit {
        proof pockets_are_fatal(ring, Pocket { wall, size, near_limit, far_limit }, tolerance)
        return true
      }
    }
  }

  false
}

fn crease_after(ring: Folded, wall: Size, count: Size) -> Size {
  proved require wall < ring.wedges.size, count <= ring.wedges.size
  claim result == stepped(ring, wall, count)

  if wall + count < ring.wedges.size { wall + count } else { wall + count - ring.wedges.size }
}
