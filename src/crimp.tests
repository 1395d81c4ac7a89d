import ./helpers { ring_of }

fn leaves(before: Str, after: Str) -> Bool { crimp_all(ring_of(before), 0.01) == ring_of(after) }

test "a crimp merges three wedges into the neighbors' sum minus the middle" {
  expect leaves("M100 M30 V80 M150", "M150 M150")
}

test "the ring wraps around at both ends" {
  expect leaves("M30 V80 M150 M100", "M150 M150")
  expect leaves("V80 M150 M100 M30", "M150 M150")
}

test "a wedge between equal folds, or wider than a neighbor, stays" {
  expect leaves("M100 M30 M80 V150", "M100 M30 M80 V150")
}

test "a wedge that ties with its neighbors is crimped" {
  expect leaves("M90 M90 M90 V90", "M90 M90")
}

test "a crimp can open the way to another, or to a dead end" {
  expect leaves("M80 M20 M10 V20 V90 M140", "M140 M140")
  expect leaves("V80 M20 M10 V20 M90 M140", "M30 M90 M140 V80")
}

test "a wedge may be wider than a neighbor by the tolerance, and no more" {
  expect leaves("M45 M45.01 V135 M134.99", "M134.99 M134.99")
  expect leaves("M45 M45.011 V135 M134.989", "M45 M45.011 V135 M134.989")
}

test "an exact crimp comes before one that needs the tolerance" {
  expect choose_crimp(ring_of("M45.005 V45 M134.995 M135"), 0.01) == 1
}
