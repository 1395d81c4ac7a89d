import ./helpers { near_ties, passes_in_some_order, ring_of }

fn passes(text: Str) -> Bool { some_order_passes(Folded(ring_of(text)), 0.01) }

test "the last two creases have to be of the same type" {
  expect passes(each("M180 M180", "M100 M30 V80 M150"))
  expect not passes(each("M180 V180", "M90 V90 M90 V90", "M100 M30 M80 V150"))
}

test "the search agrees with trying every order, where wedges nearly tie" (seed: u64) {
  for ring in near_ties(seed, count: 20) {
    expect some_order_passes(Folded(ring), 0.01) == passes_in_some_order(ring, 0.01)
  }
}
