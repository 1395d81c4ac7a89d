import ./format { parse }
import ./helpers { points_of, ring_of }
import ./lattice { Exact, Line, Step, exact_junctions }
import ./plane { point }
import ./verdict { check }

test "each number and fold in a failure is put in its own place" {
  flaws: List<Flaw> = [
    :odd_count(5),
    :alternate_angles(179.5),
    :fold_counts(1, 5),
    :stuck(ring_of("M110 V20 V30 V40 V40 M120")),
  ]

  failures = flaws.map(flaw => Failure { at: point(-1.5, -0.25), lines: [7, 12], flaw })
  place = "vertex (-1.5, -0.25) on lines 7, 12"
  expect report(:not_foldable(failures), judged: 9).lines() == [
    "{place}: the number of creases is odd (5)",
    "{place}: alternate angles sum to 179.5 and 180.5 degrees, not 180",
    "{place}: mountains (1) and valleys (5) don't differ by two",
    "{place}: no wedge can be folded away with 6 creases left: "
      + "the narrowest (20 degrees) lies between two valleys",
    "Cannot fold flat (9 interior vertices, 4 failing).",
  ]
}

test "a FOLD file's failures name edges" {
  edges: List<List<Int>> = [[4, 7], [0]]
  failures = edges.map(lines => Failure { at: point(1.0, 2.0), lines, flaw: :odd_count(1) })
  expect report(:not_foldable(failures), judged: 2, numbering: :edge).lines() == [
    "vertex (1, 2) on edges 4, 7: the number of creases is odd (1)",
    "vertex (1, 2) on edge 0: the number of creases is odd (1)",
    "Cannot fold flat (2 interior vertices, 2 failing).",
  ]
}

// The failing vertices' positions, as they're printed.
fn printed_positions(creases: Str) -> List<(F64, F64)> {
  pattern = parse("sheet 0,0 1,0 1,1 0,1\n{creases}")
  report(check(pattern), judged: pattern.sites.size).lines().filter_map(line => {
    position = (try line.strip_prefix("vertex (")).cut(')').0
    spot = points_of(position.replace(" ", ""))[0]
    (spot.x, spot.y)
  })
}

test "crossings on one upright crease are listed from the bottom up" {
  expect printed_positions("valley 0,0.1 0.7,0\nvalley 0,0.3 0.9,0.2\nmountain 0.3,0 0.3,1")
    == [(0.3, 0.05714286), (0.3, 0.26666667), (0.9, 0.2)]
}

fn spelled(x: Int, y: Int, steps: F64) -> Text { "{F64(x) / steps},{F64(y) / steps}" }

test "any drawing's failures are in order of x and then y, as they're printed" (lines: List<Line>) {
  steps = each(10.0, 7.0)
  creases = lines
    .filter(line => (line.x, line.y) != (line.to_x, line.to_y))
    .map(line => "valley {spelled(line.x, line.y, steps)} {spelled(line.to_x, line.to_y, steps)}\n")

  expect printed_positions(creases.join("")).is_sorted()
}

// The lattice's square, scaled by 1/7 and moved, so that few of its coordinates are round.
fn on_odd_sheet(x: Int, y: Int) -> Text { spelled(x - 2, y - 5, 7.0) }

fn is_within(number: Int, over: Int, a: Step, b: Step) -> Bool {
  min(a, b) * over <= number <= max(a, b) * over
}

// The box has `corners` as its diagonal. No junction of the lattice is in the margin around it.
fn is_exactly_in(spot: Exact, corners: Line) -> Bool {
  is_within(spot.x, spot.over, corners.x, corners.to_x)
    and is_within(spot.y, spot.over, corners.y, corners.to_y)
}

fn is_printed_at(line: Str, spot: Exact) -> Bool {
  position = (line.strip_prefix("vertex (") else return false).cut(')').0
  printed = points_of(position.replace(" ", ""))[0]
  (printed.x * 7.0 + 2.0 - F64(spot.x) / F64(spot.over)).abs() < 1e-6
    and (printed.y * 7.0 + 5.0 - F64(spot.y) / F64(spot.over)).abs() < 1e-6
}

test "a box's report is the whole report, less the vertices that exact geometry puts outside" (
  drawn: List<Line>,
  corners: Line,
) {
  lines = drawn.filter(line => (line.x, line.y) != (line.to_x, line.to_y)).first_items(each(2, 12))
  var text = "sheet"
  for (x, y) in [(0, 0), (6, 0), (6, 6), (0, 6)] { text.add(" {on_odd_sheet(x, y)}") }
  for line in lines {
    text.add("\nvalley {on_odd_sheet(line.x, line.y)} {on_odd_sheet(line.to_x, line.to_y)}")
  }

  pattern = parse(text)
  whole = report(check(pattern), judged: pattern.sites.size)
  inside = exact_junctions(lines)
    .filter(spot => 0 < spot.x < 6 * spot.over and 0 < spot.y < 6 * spot.over)
    .keys()
    .filter(spot => is_exactly_in(spot, corners))
  listed = whole.lines().filter(line => inside.any(spot => is_printed_at(line, spot)))

  counted =
    "{inside.size} interior {if inside.size == 1 { "vertex" } else { "vertices" }} in the box"
  closing = if not listed.is_empty() {
    "Cannot fold flat ({counted}, {listed.size} failing)."
  } else if whole.contains("vertex (") {
    "Cannot fold flat ({counted}, none failing). At least one vertex outside the box fails."
  } else {
    "Locally foldable ({counted}, none failing). "
      + "The whole sheet is unproven: distant layers might still collide."
  }

  box = UprightBox.read(
    "{on_odd_sheet(corners.x, corners.y)},{on_odd_sheet(corners.to_x, corners.to_y)}"
  ) else panic("that's a box")
  expect report_in_box(check(pattern), pattern, box).lines() == listed + [closing]
}

test "a failure's printed position, given twice, picks out that vertex" (drawn: List<Line>) {
  (low, size) = each((0.0, 0.01), (-1e6, 0.01), (-200.0, 400.0), (-1e6, 2e6))
  high = low + size
  var text = "sheet {low},{low} {high},{low} {high},{high} {low},{high}"
  for line in drawn.filter(line => (line.x, line.y) != (line.to_x, line.to_y)).first_items(6) {
    steps = [line.x, line.y, line.to_x, line.to_y].map(step => low + size * F64(step + 1) / 9.0)
    text.add("\nvalley {steps[0]},{steps[1]} {steps[2]},{steps[3]}")
  }

  pattern = parse(text)
  verdict = check(pattern)
  for line in report(verdict, judged: pattern.sites.size).lines() {
    position = (line.strip_prefix("vertex (") else continue).cut(')').0.replace(" ", "")
    box = UprightBox.read("{position},{position}") else panic("that's a box")
    expect report_in_box(verdict, pattern, box)
      == "{line}\nCannot fold flat (1 interior vertex in the box, 1 failing).\n"
  }
}
