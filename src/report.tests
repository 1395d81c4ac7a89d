import ./format { parse }
import ./helpers { points_of, ring_of, spelled }
import ./lattice { Exact, LatticeCrease, Line, Step, interior_junctions, lattice_text }
import ./plane { Point, Segment, point }
import ./verdict { check }

test "each number and fold in a failure is put in its own place" {
  flaws: List<Flaw> = [
    :odd_count(5),
    :alternate_angles(179.5),
    :fold_counts(1, 5),
    :stuck(ring_of("M110 V20 V30 V40 V40 M120")),
  ]

  failures = flaws.map(flaw => Failure { at: point(-1.5, -0.25), lines: [7, 12], flaw })
  place = "vertex (-1.5, -0.25) on lines 7, 12"
  expect report(:not_foldable(failures), judged: 9).lines() == [
    "{place}: the number of creases is odd (5)",
    "{place}: alternate angles sum to 179.5 and 180.5 degrees, not 180",
    "{place}: mountains (1) and valleys (5) don't differ by two",
    "{place}: no wedge can be folded away with 6 creases left: "
      + "the narrowest (20 degrees) lies between two valleys",
    "Cannot fold flat (9 interior vertices, 4 failing).",
  ]
}

test "a FOLD file's failures name edges" {
  edges: List<List<Int>> = [[4, 7], [0]]
  failures = edges.map(lines => Failure { at: point(1.0, 2.0), lines, flaw: :odd_count(1) })
  expect report(:not_foldable(failures), judged: 2, numbering: :edge).lines() == [
    "vertex (1, 2) on edges 4, 7: the number of creases is odd (1)",
    "vertex (1, 2) on edge 0: the number of creases is odd (1)",
    "Cannot fold flat (2 interior vertices, 2 failing).",
  ]
}

// The position that a line of a report gives, as "X,Y". The closing line has none.
fn printed_position(line: Str) -> Text? {
  (try line.strip_prefix("vertex (")).cut(')').0.replace(" ", "")
}

fn printed_positions(text: Str) -> List<(F64, F64)> {
  pattern = parse(text)
  printed = report(check(pattern), judged: pattern.sites.size).lines().filter_map(printed_position)
  points_of(printed.join(" ")).map(spot => (spot.x, spot.y))
}

test "crossings on one upright crease are listed from the bottom up" {
  creases = "valley 0,0.1 0.7,0\nvalley 0,0.3 0.9,0.2\nmountain 0.3,0 0.3,1"
  expect printed_positions("sheet 0,0 1,0 1,1 0,1\n{creases}")
    == [(0.3, 0.05714286), (0.3, 0.26666667), (0.9, 0.2)]
}

fn valleys_along(lines: [Line]) -> List<LatticeCrease> {
  lines.filter(line => line.has_length()).map(line => LatticeCrease { fold: :valley, line })
}

test "any drawing's failures are in order of x and then y, as they're printed" (lines: List<Line>) {
  steps = each(10.0, 7.0)
  corners = points_of("0,0 {steps},0 {steps},{steps} 0,{steps}")
  text = lattice_text(valleys_along(lines), spot => spot.map(step => step / steps), corners)
  expect printed_positions(text).is_sorted()
}

// The lattice's square, scaled by 1/7 and moved, so that few of its coordinates are round.
fn on_odd_sheet(spot: Point) -> Point { point((spot.x - 2.0) / 7.0, (spot.y - 5.0) / 7.0) }

fn is_within(number: Int, over: Int, a: Step, b: Step) -> Bool {
  min(a, b) * over <= number <= max(a, b) * over
}

// The box has `corners` as its diagonal. No junction of the lattice is in the margin around it.
fn is_exactly_in(spot: Exact, corners: Line) -> Bool {
  is_within(spot.x, spot.over, corners.x, corners.to_x)
    and is_within(spot.y, spot.over, corners.y, corners.to_y)
}

fn is_printed_at(line: Str, spot: Exact) -> Bool {
  printed = points_of(printed_position(line) else return false)[0]
  (printed.x * 7.0 + 2.0 - F64(spot.x) / F64(spot.over)).abs() < 1e-6
    and (printed.y * 7.0 + 5.0 - F64(spot.y) / F64(spot.over)).abs() < 1e-6
}

test "a box's report is the whole report, less the vertices that exact geometry puts outside" (
  drawn: List<Line>,
  corners: Line,
) {
  creases = copy valleys_along(drawn).first_items(each(2, 12))
  pattern = parse(lattice_text(creases, on_odd_sheet))
  whole = report(check(pattern), judged: pattern.sites.size)
  inside = interior_junctions(creases.map(crease => crease.line))
    .filter(spot => is_exactly_in(spot, corners))
  listed = whole.lines().filter(line => inside.any(spot => is_printed_at(line, spot)))

  counted =
    "{inside.size} interior {if inside.size == 1 { "vertex" } else { "vertices" }} in the box"
  closing = if not listed.is_empty() {
    "Cannot fold flat ({counted}, {listed.size} failing)."
  } else if whole.contains("vertex (") {
    "Cannot fold flat ({counted}, none failing). At least one vertex outside the box fails."
  } else {
    "Locally foldable ({counted}, none failing). "
      + "The whole sheet is unproven: distant layers might still collide."
  }

  Segment { from, to } = corners.placed(on_odd_sheet)
  box = UprightBox.read("{spelled(from)},{spelled(to)}") else panic("that's a box")
  expect report_in_box(check(pattern), pattern, box).lines() == listed + [closing]
}

test "a failure's printed position, given twice, picks out that vertex" (drawn: List<Line>) {
  (low, size) = each((0.0, 0.01), (-1e6, 0.01), (-200.0, 400.0), (-1e6, 2e6))

  // The sheet has nine steps a side, and the lattice starts one step in.
  text = lattice_text(
    valleys_along(drawn).first_items(6),
    spot => spot.map(step => low + size * (step + 1.0) / 9.0),
    points_of("-1,-1 8,-1 8,8 -1,8"),
  )

  pattern = parse(text)
  verdict = check(pattern)
  for line in report(verdict, judged: pattern.sites.size).lines() {
    position = printed_position(line) else continue
    box = UprightBox.read("{position},{position}") else panic("that's a box")
    expect report_in_box(verdict, pattern, box)
      == "{line}\nCannot fold flat (1 interior vertex in the box, 1 failing).\n"
  }
}
