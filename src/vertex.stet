// The four conditions for one vertex to fold flat.
import ./crimp { crimp_all, crimps_to, may_crimp, passes_final_test, surplus }
import ./crimps_to_arcs { passing_rings_end_well }
import ./folded { Folded }
import ./nudged { is_nudged, nudged_rings_pass, total_change }
import ./pocket { has_pocket }
import ./search { some_order_passes }
import ./wedge { Degrees, Tolerance, Wedge }

// The wedges around a point inside the sheet, which fill one turn.
pub type Vertex { pub readonly wedges: List<Wedge> }
  claim @wedges.sum(wedge => wedge.width) == 360
  claim every wedge in @wedges { 0 < wedge.width <= 360 }

// Returns none unless every wedge has some width, and they add up to 360 degrees.
pub fn Vertex.of(wedges: [Wedge]) -> Vertex? {
  claim (result is not none)
    == (wedges.all(wedge => 0 < wedge.width <= 360) and wedges.sum(wedge => wedge.width) == 360)
  claim if result is some(vertex) { vertex.wedges == wedges }
  claim never panics

  if not wedges.all(wedge => 0 < wedge.width <= 360) { return none }

  // Stopping after one turn keeps the total from overflowing.
  var total: Degrees = 0
  for wedge in wedges {
    total += wedge.width
    if total > 360 { return none }
  }

  if total != 360 { return none }
  Vertex { wedges }
}

// Why a vertex can't fold flat.
pub type Flaw =
  | odd_count(creases: Int)
  | alternate_angles(sum: Degrees)  // The other wedges add up to 360 minus this.
  | fold_counts(mountains: Int, valleys: Int)
  | stuck(left: List<Wedge>)  // No order of steps finishes, and one of them leaves these wedges.

// The first, third, fifth and later wedges, added up.
spec fn every_other(ring: [Wedge]) -> Degrees {
  if ring.is_empty() { return 0 }
  last = ring.size - 1
  every_other(ring[..last]) + if last % 2 == 0 { ring[last].width } else { 0 }
}

spec fn has_flat_angles(ring: [Wedge], tolerance: Tolerance) -> Bool {
  180 - tolerance <= every_other(ring) <= 180 + tolerance
}

spec fn counts_differ_by_two(ring: [Wedge]) -> Bool { surplus(ring) == 2 or surplus(ring) == -2 }

// The spec's four conditions.
pub spec fn meets_every_condition(ring: [Wedge], tolerance: Tolerance) -> Bool {
  ring.size % 2 == 0
    and has_flat_angles(ring, tolerance)
    and counts_differ_by_two(ring)
    and passes_final_test(ring, tolerance)
}

// True if the flaw, with the numbers in it, describes a condition that the ring breaks.
pub spec fn is_true_of(flaw: Flaw, ring: [Wedge], tolerance: Tolerance) -> Bool {
  match flaw {
    :odd_count(creases) => creases == ring.size and creases % 2 == 1
    :alternate_angles(sum) => sum == every_other(ring) and not has_flat_angles(ring, tolerance)
    :fold_counts(mountains, valleys) => mountains + valleys == ring.size
      and mountains - valleys == surplus(ring)
      and not counts_differ_by_two(ring)
    :stuck(left) => not passes_final_test(ring, tolerance)
      and crimps_to(ring, left, tolerance)
      and left.size > 2
      and every at in 0..left.size { not may_crimp(left, at, tolerance) }
  }
}

// A wedge is no wider than the alternate sum that it's part of.
proof fn wedge_fits_its_sum(ring: [Wedge]) {
  require every wedge in ring { wedge.width > 0 }
  claim 0 <= every_other(ring) <= ring.sum(wedge => wedge.width)
  claim every at, wedge in ring {
    wedge.width
      <= if at % 2 == 0 {
        every_other(ring)
      } else {
        ring.sum(each_wedge => each_wedge.width) - every_other(ring)
      }
  }
}

// Two things that paper plainly can't do, stated without the four conditions.
pub proof fn impossible_vertices_fail(vertex: Vertex, tolerance: Tolerance) {
  // Fold flat around a point while more than half a turn of it stays uncreased.
  claim if vertex.wedges.any(wedge => wedge.width > 180 + tolerance) {
    vertex.flaw(tolerance) is not none
  }

  // Fold the same way at every one of three or more creases.
  claim if vertex.wedges.size > 2
      and vertex.wedges.all(wedge => wedge.fold == vertex.wedges[0].fold) {
    vertex.flaw(tolerance) is not none
  }

  wedge_fits_its_sum(vertex.wedges)
}

proof fn nudges_move_totals_little(ring: [Wedge], moved: [Wedge]) {
  require ring.size == moved.size, every at in 0..ring.size { moved[at].fold == ring[at].fold }
  decreases ring.size
  claim surplus(moved) == surplus(ring)
  claim -total_change(ring, moved)
    <= every_other(moved) - every_other(ring)
    <= total_change(ring, moved)

  if not ring.is_empty() {
    nudges_move_totals_little(ring[..ring.size - 1], moved[..ring.size - 1])
  }
}

// Rounding never fails a good vertex, as long as the tolerance has room for the total change.
pub proof fn rounded_vertices_pass(
  exact: Vertex,
  rounded: Vertex,
  tight: Tolerance,
  loose: Tolerance,
) {
  require meets_every_condition(exact.wedges, tight)
  require is_nudged(exact.wedges, rounded.wedges, loose - tight)
  claim rounded.flaw(loose) is none

  nudges_move_totals_little(exact.wedges, rounded.wedges)
  nudged_rings_pass(exact.wedges, rounded.wedges, tight, loose)
}

fn alternate_sum(ring: [Wedge]) -> Degrees {
  proved require ring.all(wedge => wedge.width > 0), ring.sum(wedge => wedge.width) <= 360
  claim result == every_other(ring)
  claim never panics

  var sum: Degrees = 0
  for at, wedge in ring {
    invariant sum == every_other(ring[..at]) and 0 <= sum <= ring[..at].sum(done => done.width)

    if at % 2 == 0 { sum += wedge.width }
  }

  sum
}

// Returns the first condition that the vertex breaks, in the spec's order, or none if it passes.
pub fn Vertex.flaw(self, tolerance: Tolerance) -> Flaw? {
  claim (result is none) == meets_every_condition(@wedges, tolerance)
  claim if result is some(flaw) { is_true_of(flaw, @wedges, tolerance) }
  claim terminates
  claim never panics

  if @wedges.size % 2 != 0 { return :odd_count(@wedges.size) }

  sum = alternate_sum(@wedges)
  if (sum - 180).abs() > tolerance { return :alternate_angles(sum) }

  mountains = @wedges.count(wedge => wedge.fold == :mountain)
  valleys = @wedges.count(wedge => wedge.fold == :valley)
  if (mountains - valleys).abs() != 2 { return :fold_counts(mountains, valleys) }

  // A crimp removes one crease of each kind, so if just two are left, they're of the same kind.
  left = crimp_all(@wedges, tolerance)
  if left.size <= 2 { return none }

  // Where wedges differ by about the tolerance, another order of crimps may get further.
  folded = Folded(@wedges)
  proof passing_rings_end_well(folded, tolerance)
  if has_pocket(folded, tolerance) or not some_order_passes(folded, tolerance) {
    return :stuck(left)
  }

  none
}
