// Tries the final test's steps in every order. Crimps inside an arc don't affect those outside it,
// so each arc is settled just once, from the shorter ones. At worst that takes cubic time.
import ./arcs_to_crimps { rings_that_end_well_pass }
import ./crimp { passes_final_test }
import ./crimps_to_arcs { passing_rings_end_well }
import ./folded { Folded }
import ./wedge { Degrees, Tolerance }

// Where the arcs that merge by some number of crimps start.
type Starts = Set<Size>

// For each crease that starts two merged arcs in a row, of which the first may lead, the least
// width of that first arc. The narrower it is, the more arcs before it will let it be crimped.
type Leads = Map<Size, Degrees>

spec fn are_starts(starts: Starts, ring: Folded, crimps: Int, tolerance: Tolerance) -> Bool {
  every from: Size { starts.has(from) == ring.merges(from, crimps, tolerance) }
}

// The two arcs take `crimps` in all, and the first takes `first` of them.
spec fn is_pair(ring: Folded, from: Int, first: Int, crimps: Int, tolerance: Tolerance) -> Bool {
  ring.merges(from, first, tolerance)
    and ring.merges(ring.end_of(from, first), crimps - first, tolerance)
    and ring.may_lead(from, first, crimps - first, tolerance)
}

spec fn are_real(leads: Leads, ring: Folded, crimps: Int, tolerance: Tolerance) -> Bool {
  every from, width in leads {
    any first in 0..crimps + 1 {
      is_pair(ring, from, first, crimps, tolerance) and width == ring.width_of(from, first)
    }
  }
}

spec fn covers(leads: Leads, ring: Folded, from: Size, first: Int) -> Bool {
  leads.get(from) is some(width) and width <= ring.width_of(from, first)
}

spec fn are_leads(leads: Leads, ring: Folded, crimps: Int, tolerance: Tolerance) -> Bool {
  are_real(leads, ring, crimps, tolerance) and every first in 0..crimps + 1 {
    every from: Size {
      if is_pair(ring, from, first, crimps, tolerance) { covers(leads, ring, from, first) }
    }
  }
}

// Finds the pairs that take as many crimps as the longest arcs in `merged`.
fn next_leads(ring: Folded, merged: [Starts], tolerance: Tolerance) -> Leads {
  proved require every crimps, starts in merged { are_starts(starts, ring, crimps, tolerance) }
  claim are_leads(result, ring, merged.size - 1, tolerance)

  crimps = merged.size - 1
  var leads = Leads()
  for first, starts in merged {
    invariant are_real(leads, ring, crimps, tolerance)
    invariant every done in 0..first {
      every from: Size {
        if is_pair(ring, from, done, crimps, tolerance) { covers(leads, ring, from, done) }
      }
    }

    second = crimps - first
    for from in starts {
      invariant are_real(leads, ring, crimps, tolerance)
      invariant every done in 0..first + 1 {
        every other: Size {
          if is_pair(ring, other, done, crimps, tolerance)
              and (done < first or not _rest.has(other)) {
            covers(leads, ring, other, done)
          }
        }
      }

      end = ring.end(from, first)
      if not merged[second].has(end) or ring.wedges[from].fold == ring.wedges[end].fold { continue }
      width = ring.width(from, first)
      if width <= ring.width(end, second) + tolerance {
        prove is_pair(ring, from, first, crimps, tolerance)
        leads[from] = min(width, leads.get(from) else width)
      }
    }
  }

  leads
}

// True if the arc merges, with `first` of its crimps taken before the last one's middle wedge.
spec fn merges_after(
  ring: Folded,
  from: Int,
  first: Int,
  crimps: Int,
  tolerance: Tolerance,
) -> Bool {
  ring.merges(from, first, tolerance) and any second in 0..crimps - first {
    is_pair(ring, ring.end_of(from, first), second, crimps - 1 - first, tolerance)
      and ring.width_of(ring.end_of(from, first), second) <= ring.width_of(from, first) + tolerance
  }
}

// Finds the arcs that take one more crimp than the longest in `merged`.
fn next_starts(ring: Folded, merged: [Starts], pairs: [Leads], tolerance: Tolerance) -> Starts {
  require pairs.size == merged.size
  proved require 0 < 2 * merged.size < ring.wedges.size
  proved require every crimps, starts in merged { are_starts(starts, ring, crimps, tolerance) }
  proved require every crimps, leads in pairs { are_leads(leads, ring, crimps, tolerance) }
  claim are_starts(result, ring, merged.size, tolerance)

  crimps = merged.size
  var found = Starts()
  for first, starts in merged {
    invariant every from in found { ring.merges(from, crimps, tolerance) }
    invariant every done in 0..first {
      every from: Size {
        if merges_after(ring, from, done, crimps, tolerance) { found.has(from) }
      }
    }

    leads = pairs[crimps - 1 - first]
    for from in starts {
      invariant every other in found { ring.merges(other, crimps, tolerance) }
      invariant every done in 0..first + 1 {
        every other: Size {
          if merges_after(ring, other, done, crimps, tolerance)
              and (done < first or not _rest.has(other)) {
            found.has(other)
          }
        }
      }

      end = ring.end(from, first)
      prove are_leads(leads, ring, crimps - 1 - first, tolerance)
      prove every second in 0..crimps - first {
        if is_pair(ring, end, second, crimps - 1 - first, tolerance) {
          covers(leads, ring, end, second)
        }
      }

      is_found = leads.get(end) is some(middle) and middle <= ring.width(from, first) + tolerance
      prove is_found == merges_after(ring, from, first, crimps, tolerance)
      prove if is_found { ring.merges(from, crimps, tolerance) }
      if is_found { found.add(from) }
    }
  }

  prove every from: Size {
    if ring.merges(from, crimps, tolerance) {
      any first in 0..crimps { merges_after(ring, from, first, crimps, tolerance) }
    }
  }

  found
}

// True if some order of crimps ends with two creases of the same type.
pub fn some_order_passes(ring: Folded, tolerance: Tolerance) -> Bool {
  require ring.wedges.size > 0
  claim result == passes_final_test(ring.wedges, tolerance)

  proof passing_rings_end_well(ring, tolerance)
  proof rings_that_end_well_pass(ring, tolerance)

  total = ring.wedges.size / 2 - 1
  var merged = List<Starts>(), pairs = List<Leads>()
  merged.push(Set.of(List.filled_by(ring.wedges.size, from => Size(from))))
  for done in 0..total {
    invariant merged.size == done + 1 and pairs.size == done
    invariant every crimps, starts in merged { are_starts(starts, ring, crimps, tolerance) }

    pairs.push(next_leads(ring, merged, tolerance))
    merged.push(next_starts(ring, merged, pairs, tolerance))
  }

  for crimps, starts in merged {
    invariant every done in 0..crimps {
      every from in 0..ring.wedges.size { not ring.ends_well(from, done, tolerance) }
    }

    for from in starts {
      invariant every other: Size {
        if ring.ends_well(other, crimps, tolerance) { _rest.has(other) }
      }

      end = ring.end(from, crimps)
      prove merged[total - crimps].has(end) == ring.merges(end, total - crimps, tolerance)
      if merged[total - crimps].has(end) and ring.wedges[from].fold == ring.wedges[end].fold {
        prove ring.ends_well(from, crimps, tolerance)
        return true
      }

      prove not ring.ends_well(from, crimps, tolerance)
    }
  }

  false
}
