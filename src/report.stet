// Puts a verdict into words.
import ./box { UprightBox }
import ./crease { Numbering }
import ./crimp { may_crimp }
import ./pattern { Pattern }
import ./plane { without_noise }
import ./verdict { Failure, Verdict }
import ./vertex { Flaw }
import ./wedge { Degrees, Tolerance, Wedge }

// A line for each failing vertex, and then a line that sums up. `judged` counts interior vertices.
pub fn report(verdict: Verdict, judged: Size, numbering: Numbering = :line) -> Text {
  // A pass always ends with the warning, and nothing else starts the way that a pass does.
  claim if verdict is :locally_foldable_sheet_unproven {
    result.ends_with("The whole sheet is unproven: distant layers might still collide.\n")
  }

  claim result.starts_with("Locally foldable") == (verdict is :locally_foldable_sheet_unproven)

  claim if verdict is :not_foldable(failures) {
    result.starts_with(failure_lines(failures, numbering))
  }

  vertices = interior_vertices(judged)
  match verdict {
    :locally_foldable_sheet_unproven => report_pass(vertices)
    :not_foldable(failures) => report_failures(failures, vertices, numbering)
  }
}

// Lists and counts only the vertices in the box. The verdict is still the whole pattern's, since
// "Locally foldable" may only be said when every vertex passes.
pub fn report_in_box(
  verdict: Verdict,
  pattern: Pattern,
  box: UprightBox,
  numbering: Numbering = :line,
) -> Text {
  // No box hides that a vertex fails, or drops the warning.
  claim result.starts_with("Locally foldable") == (verdict is :locally_foldable_sheet_unproven)
  claim if verdict is :locally_foldable_sheet_unproven {
    result.ends_with("The whole sheet is unproven: distant layers might still collide.\n")
  }

  // The failures in the box are listed as `report` lists them, and the closing line comes next.
  claim if verdict is :not_foldable(failures) {
    result.starts_with(
      failure_lines(
        failures.filter(failure => box.holds(failure.at, pattern.sheet.margin)),
        numbering,
      ) + "Cannot fold flat ("
    )
  }

  margin = pattern.sheet.margin
  vertices =
    "{interior_vertices(pattern.sites.count(site => box.holds(site.at, margin)))} in the box"
  :not_foldable(failures) = verdict else return report_pass(vertices)

  listed = failures.filter(failure => box.holds(failure.at, margin))
  if listed.is_empty() {
    "Cannot fold flat ({vertices}, none failing). At least one vertex outside the box fails.\n"
  } else {
    report_failures(listed, vertices, numbering)
  }
}

fn interior_vertices(count: Size) -> Text {
  count.with_noun("interior vertex", "interior vertices")
}

fn report_pass(vertices: Str) -> Text {
  "Locally foldable ({vertices}, none failing). "
    + "The whole sheet is unproven: distant layers might still collide.\n"
}

fn report_failures(failures: [Failure], vertices: Str, numbering: Numbering) -> Text {
  failure_lines(failures, numbering)
    + "Cannot fold flat ({vertices}, {failures.size.with_commas()} failing).\n"
}

fn failure_lines(failures: [Failure], numbering: Numbering) -> Text {
  failures.map(failure => describe(failure, numbering)).join("")
}

fn describe(failure: Failure, numbering: Numbering) -> Text {
  position = "({coordinate(failure.at.x)}, {coordinate(failure.at.y)})"
  noun = if failure.lines.size == 1 { "{numbering.name}" } else { "{numbering.name}s" }
  lines = failure.lines.map(line => "{line}").join(", ")
  "vertex {position} on {noun} {lines}: {reason(failure.flaw)}\n"
}

pub fn reason(flaw: Flaw) -> Text {
  match flaw {
    :odd_count(creases) => "the number of creases is odd ({creases})"
    :alternate_angles(sum) =>
      "alternate angles sum to {angle(sum)} and {angle(360 - sum)} degrees, not 180"
    :fold_counts(mountains, valleys) =>
      "mountains ({mountains}) and valleys ({valleys}) don't differ by two"
    :stuck(left) => {
      narrowest = left[narrowest_of(left)]
      "no wedge can be folded away with {left.size} creases left: the narrowest "
        + "({angle(narrowest.width)} degrees) lies between two {narrowest.fold.name}s"
    }
  }
}

fn narrowest_of(left: [Wedge]) -> Size {
  claim every wedge in left { left[result].width <= wedge.width }

  // It's no wider than its neighbors, so it can only have stayed because its folds are alike.
  claim every tolerance: Tolerance {
    if left.size > 2 and not may_crimp(left, result, tolerance) {
      left[result].fold == left[if result + 1 < left.size { result + 1 } else { 0 }].fold
    }
  }

  left.find_min_by(wedge => wedge.width) else panic("a stuck vertex has wedges left")
}

// Six places are enough to show any difference that's beyond the smallest tolerance.
fn angle(degrees: Degrees) -> Text { F64(degrees).to_fixed(6).without_trailing_zeros() }

fn coordinate(number: F64) -> Text {
  digits = without_noise(number).to_fixed(8).without_trailing_zeros()
  if digits == "-0" { "0" } else { digits }
}

test "numbers are printed without rounding noise" {
  expect [0.1 + 0.2, -1e-17, 100.0, -2.5].map(coordinate) == ["0.3", "0", "100", "-2.5"]
  expect angle(180.000001001) == "180.000001" and angle(29.999999999) == "30"
}
