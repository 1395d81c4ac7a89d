import ./format { parse }
import ./helpers { points_of, ring_of }
import ./lattice { Line }
import ./plane { point }
import ./verdict { check }

test "each number and fold in a failure is put in its own place" {
  flaws: List<Flaw> = [
    :odd_count(5),
    :alternate_angles(179.5),
    :fold_counts(1, 5),
    :stuck(ring_of("M110 V20 V30 V40 V40 M120")),
  ]

  failures = flaws.map(flaw => Failure { at: point(-1.5, -0.25), lines: [7, 12], flaw })
  place = "vertex (-1.5, -0.25) on lines 7, 12"
  expect report(:not_foldable(failures), judged: 9).lines() == [
    "{place}: the number of creases is odd (5)",
    "{place}: alternate angles sum to 179.5 and 180.5 degrees, not 180",
    "{place}: mountains (1) and valleys (5) don't differ by two",
    "{place}: no wedge can be folded away with 6 creases left: "
      + "the narrowest (20 degrees) lies between two valleys",
    "Cannot fold flat (9 interior vertices, 4 failing).",
  ]
}

test "a FOLD file's failures name edges" {
  edges: List<List<Int>> = [[4, 7], [0]]
  failures = edges.map(lines => Failure { at: point(1.0, 2.0), lines, flaw: :odd_count(1) })
  expect report(:not_foldable(failures), judged: 2, numbering: :edge).lines() == [
    "vertex (1, 2) on edges 4, 7: the number of creases is odd (1)",
    "vertex (1, 2) on edge 0: the number of creases is odd (1)",
    "Cannot fold flat (2 interior vertices, 2 failing).",
  ]
}

// The failing vertices' positions, as they're printed.
fn printed_positions(creases: Str) -> List<(F64, F64)> {
  pattern = parse("sheet 0,0 1,0 1,1 0,1\n{creases}")
  report(check(pattern), judged: pattern.sites.size).lines().filter_map(line => {
    position = (try line.strip_prefix("vertex (")).cut(')').0
    spot = points_of(position.replace(" ", ""))[0]
    (spot.x, spot.y)
  })
}

test "crossings on one upright crease are listed from the bottom up" {
  expect printed_positions("valley 0,0.1 0.7,0\nvalley 0,0.3 0.9,0.2\nmountain 0.3,0 0.3,1")
    == [(0.3, 0.05714286), (0.3, 0.26666667), (0.9, 0.2)]
}

fn spelled(x: Int, y: Int, steps: F64) -> Text { "{F64(x) / steps},{F64(y) / steps}" }

test "any drawing's failures are in order of x and then y, as they're printed" (lines: List<Line>) {
  steps = each(10.0, 7.0)
  creases = lines
    .filter(line => (line.x, line.y) != (line.to_x, line.to_y))
    .map(line => "valley {spelled(line.x, line.y, steps)} {spelled(line.to_x, line.to_y, steps)}\n")

  expect printed_positions(creases.join("")).is_sorted()
}
