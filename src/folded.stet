// A vertex's wedges, folded back and forth along one line. That gives the width of any merged
// wedge, whatever the order of the crimps that made it.
//
// An arc is the run of wedges that some number of crimps would merge into one. It's named by the
// crease that it starts from and that number, and it has one wedge and two more for each crimp.
import ./wedge { Degrees, Tolerance, Wedge }

// How far out a crease lands: to the right of the first crease if it's odd, and else to the left.
pub type Reach = Degrees where -360 <= it <= 360

// The last reach is the first crease's again, one turn later. It's 0 if the alternate sums are
// equal.
pub type Folded { pub readonly wedges: List<Wedge>, pub readonly reaches: List<Reach> }
  claim @wedges.size % 2 == 0 and @reaches.size == @wedges.size + 1 and @reaches[0] == 0
  claim every at, wedge in @wedges { wedge.width == @reaches[at] + @reaches[at + 1] }

// The wedges have to fit in one turn.
pub fn Folded.new(wedges: [Wedge]) -> Folded {
  require wedges.size % 2 == 0
  proved require wedges.all(wedge => wedge.width > 0), wedges.sum(wedge => wedge.width) <= 360
  claim never panics
  claim result.wedges == wedges

  var reaches: List<Reach> = [0]
  for at, wedge in wedges {
    invariant reaches.size == at + 1 and reaches[0] == 0

    invariant reaches[at].abs() <= wedges[..at].sum(done => done.width)

    reaches.push(wedge.width - reaches[at])
  }

  Folded { wedges, reaches }
}

// An arc leaves at least one wedge outside it.
pub spec fn Folded.is_arc(self, from: Int, crimps: Int) -> Bool {
  0 <= from < @wedges.size and 0 <= 2 * crimps < @wedges.size
}

pub spec fn Folded.end_of(self, from: Int, crimps: Int) -> Int {
  end = from + 2 * crimps + 1
  if end < @wedges.size { end } else { end - @wedges.size }
}

// The width of the wedge that an arc merges into.
pub spec fn Folded.width_of(self, from: Int, crimps: Int) -> Degrees {
  if not @is_arc(from, crimps) { return 0 }
  end = @end_of(from, crimps)
  width = @reaches[from] + @reaches[end]
  if end > from { return width }
  if end % 2 == 0 { width + @reaches[@wedges.size] } else { width - @reaches[@wedges.size] }
}

// True if allowed crimps can merge the arc, and leave the creases at its ends. The last of them
// merges three shorter arcs, which took `first`, `second` and the rest of the crimps.
pub spec fn Folded.merges(self, from: Int, crimps: Int, tolerance: Tolerance) -> Bool {
  decreases max(crimps, 0)

  if not @is_arc(from, crimps) { return false }
  crimps == 0 or any first in 0..crimps {
    any second in 0..crimps - first {
      @merges(from, first, tolerance)
        and @merges(@end_of(from, first), second, tolerance)
        and @merges(@end_of(@end_of(from, first), second), crimps - 1 - first - second, tolerance)
        and @may_lead(@end_of(from, first), second, crimps - 1 - first - second, tolerance)
        and @width_of(@end_of(from, first), second) <= @width_of(from, first) + tolerance
    }
  }
}

// One case of `merges`, for proofs to name.
pub spec fn Folded.merge_as_three(
  self,
  from: Int,
  first: Int,
  second: Int,
  third: Int,
  tolerance: Tolerance,
) -> Bool {
  middle = @end_of(from, first)
  @merges(from, first, tolerance)
    and @merges(middle, second, tolerance)
    and @merges(@end_of(middle, second), third, tolerance)
    and @may_lead(middle, second, third, tolerance)
    and @width_of(middle, second) <= @width_of(from, first) + tolerance
}

// True if a merged arc may be crimped, as far as its folds and the arc after it go.
pub spec fn Folded.may_lead(self, from: Int, crimps: Int, next: Int, tolerance: Tolerance) -> Bool {
  @is_arc(from, crimps)
    and @wedges[from].fold != @wedges[@end_of(from, crimps)].fold
    and @width_of(from, crimps) <= @width_of(@end_of(from, crimps), next) + tolerance
}

// True if an arc and the rest of the ring both merge, and meet at two creases of the same type.
pub spec fn Folded.ends_well(self, from: Int, crimps: Int, tolerance: Tolerance) -> Bool {
  @is_arc(from, crimps)
    and @merges(from, crimps, tolerance)
    and @merges(@end_of(from, crimps), @wedges.size / 2 - 1 - crimps, tolerance)
    and @wedges[from].fold == @wedges[@end_of(from, crimps)].fold
}

pub spec fn Folded.can_end_well(self, tolerance: Tolerance) -> Bool {
  any crimps in 0..@wedges.size / 2 {
    any from in 0..@wedges.size { @ends_well(from, crimps, tolerance) }
  }
}

pub fn Folded.end(self, from: Size, crimps: Size) -> Size {
  proved require @is_arc(from, crimps)
  claim result == @end_of(from, crimps)

  end = from + 2 * crimps + 1
  if end < @wedges.size { end } else { end - @wedges.size }
}

pub fn Folded.width(self, from: Size, crimps: Size) -> Degrees {
  proved require @is_arc(from, crimps)
  claim result == @width_of(from, crimps)

  end = @end(from, crimps)
  gap = if end > from { 0 } else { @reaches[@wedges.size] }
  @reaches[from] + @reaches[end] + if end % 2 == 0 { gap } else { -gap }
}

// Three arcs in a row make one, whose width is the outer ones' sum minus the middle one.
pub proof fn Folded.arcs_add_up(self, from: Int, first: Int, second: Int, third: Int) {
  spec crimps = first + second + third + 1
  spec middle = @end_of(from, first)
  spec last = @end_of(middle, second)

  require first >= 0, second >= 0, third >= 0, @is_arc(from, crimps)

  claim @is_arc(middle, second) and @is_arc(last, third)
  claim @end_of(from, crimps) == @end_of(last, third)
  claim @width_of(from, crimps)
    == @width_of(from, first) + @width_of(last, third) - @width_of(middle, second)
}
