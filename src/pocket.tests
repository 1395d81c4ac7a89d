// It's proved that a pocket is fatal. These check that pockets are found, which only saves time.
import ./helpers { near_ties, passes_in_some_order, ring_of }

test "a pocket may have two walls, or one that serves at both ends" {
  expect has_pocket(Folded(ring_of(each("M100 M30 M80 V150", "M30 M30 M150 V150"))), 0.01)
}

test "a wall has to stand out by more than the tolerance" {
  expect has_pocket(Folded(ring_of("M45 M45.011 V135 M134.989")), 0.01)
  expect not has_pocket(Folded(ring_of("M45 M45.01 V135 M134.99")), 0.01)
}

test "a stuck vertex has a pocket, unless wedges differ by about the tolerance" (seed: u64) {
  for ring in near_ties(seed, count: 20, noise: each(0, 1)) {
    expect has_pocket(Folded(ring), 0.01) == not passes_in_some_order(ring, 0.01)
  }
}
