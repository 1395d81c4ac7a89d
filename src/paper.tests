// A model of real paper, which knows none of the four conditions. It folds the wedges onto a line,
// and searches for a way to stack them in which the paper never passes through itself.
import ./vertex { Vertex }
import ./wedge { Degrees, Fold, Wedge }

// Wedge k runs from ends[k] to ends[k + 1], and lies face up if k is even.
type FlatPaper { folds: List<Fold>, ends: List<Int> }

// `stack` lists some of the wedges from the bottom up. Returns the lower and upper layers that a
// crease joins, if both are there.
fn FlatPaper.layers_joined(self, stack: [Int], crease: Int) -> (Int, Int)? {
  a = try stack.find((crease - 1).floor_mod(@folds.size))
  b = try stack.find(crease)
  (min(a, b), max(a, b))
}

fn FlatPaper.opens_rightward(self, crease: Int) -> Bool { @ends[crease + 1] > @ends[crease] }

fn FlatPaper.is_possible(self, stack: [Int]) -> Bool {
  for crease, fold in @folds {
    (low, high) = @layers_joined(stack, crease) else continue
    at = @ends[crease]

    // A valley brings the two front faces together, and a mountain the two backs.
    if (stack[low] % 2 == 0) != (fold == :valley) { return false }

    // No wedge passes through the crease.
    for wedge in stack[low + 1..high] {
      if (@ends[wedge] - at) * (@ends[wedge + 1] - at) < 0 { return false }
    }

    // Two creases in the same place are nested or apart.
    for other in 0..@folds.size {
      if @ends[other] != at or @opens_rightward(other) != @opens_rightward(crease) { continue }
      (other_low, other_high) = @layers_joined(stack, other) else continue
      if low < other_low < high < other_high { return false }
    }
  }

  true
}

fn FlatPaper.can_finish(self, stack: [Int]) -> Bool {
  if not @is_possible(stack) { return false }
  if stack.size == @folds.size { return true }
  for layer in 0..=stack.size {
    var taller = copy stack
    taller.insert(layer, stack.size)
    if @can_finish(taller) { return true }
  }

  false
}

pub fn paper_folds_flat(folds: [Fold], widths: [Int]) -> Bool {
  var ends: List<Int> = [0]
  for at, width in widths {
    ends.push(ends[at] + if at % 2 == 0 { width } else { -width })
  }

  // The paper has to come back to where it started, with the same face up.
  ends[widths.size] == 0 and widths.size % 2 == 0 and FlatPaper { folds, ends }.can_finish([])
}

fn passes(folds: [Fold], widths: [Degrees]) -> Bool {
  wedges = List.filled_by(folds.size, at => Wedge { fold: folds[at], width: widths[at] })
  (Vertex.of(wedges) else panic("the wedges fill one turn")).flaw(0.01) is none
}

// Calls `visit` for every vertex of up to eight creases whose angles are multiples of 30 degrees.
fn for_each_small_vertex(visit: fn([Fold], [Int])) {
  for cuts in 0..1 << 11 {
    var widths: List<Int> = [30]
    for bit in 0..11 {
      if ((cuts >> bit) & 1) == 1 { widths.push(30) } else { widths[widths.size - 1] += 30 }
    }

    if widths.size > 8 { continue }
    for marks in 0..1 << widths.size {
      visit(List.filled_by(widths.size, at => Fold.all[(marks >> at) & 1]), widths)
    }
  }
}

test "a vertex passes just when real paper folds flat, even with its creases slightly off" {
  set_time_limit(120s)
  var flat = 0, turn = 0
  for_each_small_vertex((folds, widths) => {
    expected = paper_folds_flat(folds, widths)
    flat += Int(expected)
    expect passes(folds, widths.map(width => Degrees(width))) == expected

    // Each crease is turned by up to a thousandth of a degree, which breaks the ties.
    var rounded = widths.map(width => Degrees(width))
    for at in 0..widths.size {
      turn = (turn * 31 + 7) % 2003
      nudge = Degrees.units((turn - 1001) * 999)
      rounded[at] += nudge
      rounded[(at + 1) % widths.size] -= nudge
    }

    expect passes(folds, rounded) == expected
  })

  expect flat > 1000
}
