import ./helpers { ring_of }
import ./plane { point }

test "each number and fold in a failure is put in its own place" {
  flaws: List<Flaw> = [
    :odd_count(5),
    :alternate_angles(179.5),
    :fold_counts(1, 5),
    :stuck(ring_of("M110 V20 V30 V40 V40 M120")),
  ]

  failures = flaws.map(flaw => Failure { at: point(-1.5, -0.25), lines: [7, 12], flaw })
  place = "vertex (-1.5, -0.25) on lines 7, 12"
  expect report(:not_foldable(failures), judged: 9).lines() == [
    "{place}: the number of creases is odd (5)",
    "{place}: alternate angles sum to 179.5 and 180.5 degrees, not 180",
    "{place}: mountains (1) and valleys (5) don't differ by two",
    "{place}: no wedge can be folded away with 6 creases left: "
      + "the narrowest (20 degrees) lies between two valleys",
    "Cannot fold flat (9 interior vertices, 4 failing).",
  ]
}
